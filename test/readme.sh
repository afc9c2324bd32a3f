#!/bin/sh
# Runs README.md's examples against this folder. slow/importer.sh also releases them in an importer.
set -eu

mkdir -p tmp
example=tmp/readme_example.stet
trap 'rm -f "$example"' EXIT

# Runs the example with this number, and expects these lines of it.
check() {
  awk -v wanted="$1" '/^```/ { inside = /stet/ && ++seen == wanted; next } inside' README.md |
    sed 's|local/scratch|scratch|' > "$example"
  shift
  printed=$(stet run "$example")
  test "$printed" = "$(printf '%s\n' "$@")"
}

check 1 "rows that didn't fit in memory" "1 in use" "0 in use"
check 2 2bw 2bx 2cw 2cx 4dz "1 in use" "0 in use"
check 3 \
  "25 in use" "the job didn't finish" "0 in use" \
  "25 in use" "the job didn't finish" "0 in use" \
  "40 in use" "0 in use"
