# Completes every_call.txt for values and names of different kinds. They all give the same answers.

answers="2 present, 1 excused
6 missing, in [1, 1, 2, 2]
explained: [1]
clean: false, room for 2: true
[at(1), at(3), at(5), at(6), at(8), at(9)]
6 missing among mixed items"

whole_numbers='
type Value = Int
type Name = Int
fn place_of(value: Value) -> Place { :at(value) }
fn value_at(place: Int) -> Value { place }
fn name() -> Name { 7 }
fn steppings() -> List<Stepping<Value>> { [Stepping { place_of, value_at }] }'

texts='
type Value = Text
type Name = Text
fn place_of(value: Value) -> Place { if value.to_int() is some(n) { :at(n) } else { :nowhere } }
fn value_at(place: Int) -> Value { "{place}" }
fn name() -> Name { "Ann" }
fn steppings() -> List<Stepping<Value>> { [Stepping { place_of, value_at }] }'

# Here `==` isn't identity: it ignores a Set's order, and a NaN isn't equal to itself.
records='
data Value { number: Int, level: F64, tags: Set<Int> }
type Name = everyone | team(Text, List<Int>)
fn place_of(value: Value) -> Place { :at(value.number) }
fn value_at(number: Int) -> Value { Value { number, level: F64(number).ln(), tags: Set() } }
fn name() -> Name { :team("north", [1]) }
fn steppings() -> List<Stepping<Value>> { [Stepping { place_of, value_at }] }'

# This `value_at` may panic, so the proofs can't suppose that it returns. And they have to allow for
# every stepping that the program has, so it has others.
tables='
type Value = Text
type Name = (Int, Text)
fn days() -> List<Text> { List.filled_by(30, day => "day {day.zero_pad(2)}") }
fn place_of(value: Value) -> Place { if days().find(value) is some(n) { :at(n) } else { :nowhere } }
fn value_at(place: Int) -> Value { days()[place] }
fn name() -> Name { (7, "Ann") }
fn find(names: List<Text>, name: Text) -> Place {
  if names.find_where(other => other == name) is some(n) { :at(n) } else { :nowhere }
}
fn pick(names: List<Text>, place: Int) -> Text { names[place] }
fn wrapped(place: Int) -> Text { if place >= 30 { wrapped(place - 30) } else { value_at(place) } }
fn steppings() -> List<Stepping<Value>> {
  [
    Stepping { place_of, value_at },
    Stepping { place_of: find(days(), _), value_at: pick(days(), _) },
    Stepping { place_of, value_at: wrapped },
  ]
}'

# A Date has a `where`, which the proofs have to carry along.
dates='
import time { Date }
type Value = Date
type Name = Date
fn place_of(value: Value) -> Place { :at(value.day_number()) }
fn value_at(place: Int) -> Value { List.filled_by(30, day => Date.from_day_number(day))[place] }
fn name() -> Name { value_at(0) }
fn find(dates: List<Date>, date: Date) -> Place {
  if dates.find_where(other => other == date) is some(n) { :at(n) } else { :nowhere }
}
fn pick(dates: List<Date>, place: Int) -> Date { dates[place] }
fn steppings() -> List<Stepping<Value>> {
  calendar = List.filled_by(30, value_at)
  [
    Stepping { place_of, value_at },
    Stepping { place_of: find(calendar, _), value_at: pick(calendar, _) },
  ]
}'

with_claims() {
  grep '^import ' <<< "${!1}" || true
  cat test/callers/every_call.txt
  grep -v '^import ' <<< "${!1}"
}

without_claims() { with_claims "$1" | grep -v '^  claim '; }
