// A Date has a `where`, which the proofs have to carry along.

part of main

import time { Date }

type Value = Date
type Name = Date

fn place_of(value: Value) -> Place { :at(value.day_number()) }
fn value_at(place: Int) -> Value { List.filled_by(30, day => Date.from_day_number(day))[place] }
fn name() -> Name { value_at(0) }

fn find(dates: List<Date>, date: Date) -> Place {
  if dates.find_where(other => other == date) is some(n) { :at(n) } else { :nowhere }
}

fn pick(dates: List<Date>, place: Int) -> Date { dates[place] }

fn steppings() -> List<Stepping<Value>> {
  calendar = List.filled_by(30, value_at)
  [
    Stepping { place_of, value_at },
    Stepping { place_of: find(calendar, _), value_at: pick(calendar, _) },
  ]
}
