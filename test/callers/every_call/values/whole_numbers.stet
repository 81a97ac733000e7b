// The values and names are Ints.

part of main

type Value = Int
type Name = Int

fn place_of(value: Value) -> Place { :at(value) }
fn value_at(place: Int) -> Value { place }
fn name() -> Name { 7 }
fn steppings() -> List<Stepping<Value>> { [Stepping { place_of, value_at }] }
