#!/bin/bash
# Releases a program that has claims on every call. That proves the package's claims again, for the
# program's own types and stepping functions. slow/release_claims.sh tries more kinds of them.
exec test/callers/every_call/release.sh \
  "claims_no_panic with_claims records"
