// The values and names are texts.

part of main

type Value = Text
type Name = Text

fn place_of(value: Value) -> Place {
  if value.to_int() is some(n) { :at(n) } else { :nowhere }
}

fn value_at(place: Int) -> Value { "{place}" }
fn name() -> Name { "Ann" }
fn steppings() -> List<Stepping<Value>> { [Stepping { place_of, value_at }] }
