#!/bin/bash
# Releases a program that makes every call, under the `must` lines that cover a package's code too.
. test/callers/shared.sh
. test/callers/every_call.sh

for line in "must not panic" "must terminate"; do
  releases "$line" "$answers" < <(echo "$line"; without_claims texts)
done

exit $status
