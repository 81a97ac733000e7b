#!/bin/bash
# Releases a program that has claims on every call, for values and names of different kinds. Each
# release proves the package's claims again, for that program's types and stepping functions.
. test/callers/shared.sh
. test/callers/every_call.sh

for kind in whole_numbers texts records; do
  releases "$kind" "$answers" < <(with_claims $kind)
done

# These steppings can panic.
for kind in tables dates; do
  releases "$kind" "$answers" < <(with_claims $kind | grep -v 'claim never panics')
done

exit $status
