#!/bin/bash
# Does what test/release_claims.sh does, for the other kinds of values and names. It takes a couple
# of minutes. Run it from the package's folder after changing any claim or proof step, since a
# step that the package's own proofs don't need may be needed for these.
#
# The stepping functions of tables and dates can panic, so those callers make no claim about that.
exec test/callers/every_call/release.sh \
  "claims_no_panic with_claims whole_numbers" \
  "claims_no_panic with_claims texts" \
  "ordinary with_claims tables" \
  "ordinary with_claims dates"
