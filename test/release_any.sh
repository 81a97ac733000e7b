#!/bin/bash
# Releases a program that makes every call, for values and names of different kinds, with and
# without claims of its own. They all have to release, and to give the same answers.
. test/callers/shared.sh

answers="2 present, 1 excused
6 missing, in [1, 1, 2, 2]
explained: [1]
clean: false, room for 2: true
[at(1), at(3), at(5), at(6), at(8), at(9)]
6 missing among mixed items"

whole_numbers='
type Value = Int
type Name = Int
fn place_of(value: Value) -> Place { :at(value) }
fn value_at(place: Int) -> Value { place }
fn name() -> Name { 7 }'

texts='
type Value = Text
type Name = Text
fn place_of(value: Value) -> Place { if value.to_int() is some(n) { :at(n) } else { :nowhere } }
fn value_at(place: Int) -> Value { "{place}" }
fn name() -> Name { "Ann" }'

# Here `==` isn't identity: it ignores a Set's order, and a NaN isn't equal to itself.
records='
data Value { number: Int, level: F64, tags: Set<Int> }
type Name = everyone | team(Text, List<Int>)
fn place_of(value: Value) -> Place { :at(value.number) }
fn value_at(number: Int) -> Value { Value { number, level: F64(number).ln(), tags: Set() } }
fn name() -> Name { :team("north", [1]) }'

# This `value_at` may panic, so the proofs can't suppose that it returns.
tables='
type Value = Text
type Name = (Int, Text)
fn days() -> List<Text> { List.filled_by(30, day => "day {day.zero_pad(2)}") }
fn place_of(value: Value) -> Place { if days().find(value) is some(n) { :at(n) } else { :nowhere } }
fn value_at(place: Int) -> Value { days()[place] }
fn name() -> Name { (7, "Ann") }'

with_claims() { cat test/callers/every_call.txt; echo "${!1}"; }
without_claims() { with_claims "$1" | grep -v '^  claim '; }

for kind in whole_numbers texts records; do
  releases "$kind" "$answers" < <(without_claims $kind)
  releases "$kind, with claims" "$answers" < <(with_claims $kind)
done

releases "tables, with claims" "$answers" < <(with_claims tables | grep -v 'claim never panics')

# These lines cover the package's code too.
for line in "must not panic" "must terminate"; do
  releases "texts, with \`$line\`" "$answers" < <(echo "$line"; without_claims texts)
done

exit $status
