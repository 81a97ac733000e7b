#!/bin/bash
# Usage, from the package's folder: test/callers/every_call/release.sh 'MAIN CALLS VALUES'...
#
# Releases program.stet once for each argument, whose three words name a file in main/, one in
# calls/ and one in values/. All of them have to give the same answers.
. test/callers/shared.sh
here=test/callers/every_call

for caller in "$@"; do
  read -r main calls values <<< "$caller"
  new_caller
  cp "$here/program.stet" "$src/program.stet"
  cp "$here/main/$main.stet" "$src/main.stet"
  cp "$here/calls/$calls.stet" "$src/calls.stet"
  cp "$here/values/$values.stet" "$src/values.stet"
  release_caller "$caller" "$here/answers.txt"
done

exit $status
