// Here `==` isn't identity: it ignores a Set's order, and a NaN isn't equal to itself.

part of main

data Value { number: Int, level: F64, tags: Set<Int> }
type Name = everyone | team(Text, List<Int>)

fn place_of(value: Value) -> Place { :at(value.number) }
fn value_at(number: Int) -> Value { Value { number, level: F64(number).ln(), tags: Set() } }
fn name() -> Name { :team("north", [1]) }
fn steppings() -> List<Stepping<Value>> { [Stepping { place_of, value_at }] }
