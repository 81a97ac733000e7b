#!/bin/bash
# Releases a program that makes every call, under the `must` lines that cover a package's code too.
exec test/callers/every_call/release.sh \
  "must_not_panic without_claims texts" \
  "must_terminate without_claims texts"
