#!/bin/bash
# Does what test/release_claims.sh does, for the other kinds of values and names. It takes a couple
# of minutes. Run it from the package's folder after changing any claim or proof step, since a
# step that the package's own proofs don't need may be needed for these.
. test/callers/shared.sh
. test/callers/every_call.sh

for kind in whole_numbers texts; do
  releases "$kind" "$answers" < <(with_claims $kind)
done

# These steppings can panic.
for kind in tables dates; do
  releases "$kind" "$answers" < <(with_claims $kind | grep -v 'claim never panics')
done

exit $status
