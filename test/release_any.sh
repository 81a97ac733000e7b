#!/bin/bash
# Releases a program that makes every call, for values and names of different kinds.
. test/callers/shared.sh
. test/callers/every_call.sh

for kind in whole_numbers texts records tables dates; do
  releases "$kind" "$answers" < <(without_claims $kind)
done

exit $status
