# What the scripts that release a caller's program share. They start in the package's folder.
set -eu

package=$PWD
work=$(mktemp -d)
trap 'rm -rf "$work"' EXIT
status=0

# Start with an empty cache, as a user does. A proof left from another run can hide a failure.
export HOME=$work XDG_CACHE_HOME=$work/.cache

# releases TITLE OUTPUT < PROGRAM
# Puts the program in a fresh project that adds the package, releases it and compares what the
# released program prints. If anything goes wrong, it says so and sets `status` to 1.
releases() {
  caller=$(mktemp -d "$work/XXXXXX")
  cat > "$caller/program"
  if ! (
    cd "$caller" && stet new project tool empty && cd project \
      && stet add "$package" you/series && cp ../program src/main.stet \
      && stet release && out/main > ../printed
  ) > "$caller/log" 2>&1; then
    echo "$1: failed"
    cat "$caller/log"
    status=1
  elif printf '%s\n' "$2" | diff - "$caller/printed"; then
    echo "$1: right"
  else
    echo "$1: wrong"
    status=1
  fi
}
