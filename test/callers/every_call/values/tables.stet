// This `value_at` may panic, so the proofs can't suppose that it returns. And they have to allow
// for every stepping that the program has, so it has others.

part of main

type Value = Text
type Name = (Int, Text)
fn days() -> List<Text> { List.filled_by(30, day => "day {day.zero_pad(2)}") }

fn place_of(value: Value) -> Place {
  if days().find(value) is some(n) { :at(n) } else { :nowhere }
}

fn value_at(place: Int) -> Value { days()[place] }
fn name() -> Name { (7, "Ann") }

fn find(names: List<Text>, name: Text) -> Place {
  if names.find_where(other => other == name) is some(n) { :at(n) } else { :nowhere }
}

fn pick(names: List<Text>, place: Int) -> Text { names[place] }

fn wrapped(place: Int) -> Text {
  if place >= 30 { wrapped(place - 30) } else { value_at(place) }
}

fn steppings() -> List<Stepping<Value>> {
  [
    Stepping { place_of, value_at },
    Stepping { place_of: find(days(), _), value_at: pick(days(), _) },
    Stepping { place_of, value_at: wrapped },
  ]
}
