# What the scripts that release a caller's program share. They start in the package's folder.
set -eu

package=$PWD
work=$(mktemp -d)
trap 'rm -rf "$work"' EXIT
status=0

# Start with an empty cache, as a user does. A proof left from another run can hide a failure.
export HOME=$work XDG_CACHE_HOME=$work/.cache

# Sets `src` to an empty folder, for the next caller's main.stet and any other files.
new_caller() {
  src=$(mktemp -d "$work/XXXXXX")/src
  mkdir "$src"
}

# release_caller TITLE ANSWERS_FILE
# Puts the files of `src` in a fresh project that adds the package, releases it and compares what
# the released program prints. If anything goes wrong, it says so and sets `status` to 1.
release_caller() {
  local folder
  folder=$(dirname "$src")
  if ! (
    cd "$folder" && stet new project tool empty && cd project \
      && stet add "$package" you/series && cp "$src"/*.stet src/ \
      && stet release && out/main > ../printed
  ) > "$folder/log" 2>&1; then
    echo "$1: failed"
    cat "$folder/log"
    status=1
  elif diff "$2" "$folder/printed"; then
    echo "$1: right"
  else
    echo "$1: wrong"
    status=1
  fi
}
