#!/bin/bash
# Releases a program that has claims on every call. That proves the package's claims again, for the
# program's own types and stepping functions. slow/release_claims.sh tries more kinds of them.
. test/callers/shared.sh
. test/callers/every_call.sh

releases records "$answers" < <(with_claims records)

exit $status
