#!/bin/bash
# Releases a program that makes every call, for values and names of different kinds.
exec test/callers/every_call/release.sh \
  "ordinary without_claims whole_numbers" \
  "ordinary without_claims texts" \
  "ordinary without_claims records" \
  "ordinary without_claims tables" \
  "ordinary without_claims dates"
