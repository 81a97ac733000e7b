#!/bin/bash
# Releases a program that has claims on every call, for values and names of different kinds. Each
# release proves the package's claims again, for that program's types and stepping functions.
. test/callers/shared.sh
. test/callers/every_call.sh

for kind in whole_numbers texts records; do
  releases "$kind" "$answers" < <(with_claims $kind)
done

releases tables "$answers" < <(with_claims tables | grep -v 'claim never panics')

exit $status
