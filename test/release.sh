#!/bin/bash
# Releases README.md's examples and the programs in callers/small/, as the package's users would. A
# release checks the package again for the caller's own types, so it can fail though all of the
# package's own checks pass.
. test/callers/shared.sh

# readme_block HEADING LANGUAGE
# Prints the code in that language that's under that heading of README.md.
readme_block() {
  awk -v heading="$1" -v fence='```'"$2" '
    /^#/ { in_section = ($0 == heading) }
    /^```/ { in_block = ($0 == fence); next }
    in_section && in_block' README.md
}

for heading in "## Running an audit" "### Sharing a table"; do
  new_caller
  readme_block "$heading" stet > "$src/main.stet"
  release_caller "README.md, $heading" <(readme_block "$heading" text)
done

for program in test/callers/small/*.stet; do
  new_caller
  cp "$program" "$src/main.stet"
  release_caller "$program" "${program%.stet}.txt"
done

exit $status
