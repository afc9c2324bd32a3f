#!/bin/sh
# Runs README.md's examples against this folder. slow/importer.sh also releases them in an importer.
set -eu

. test/readme_examples.sh

mkdir -p tmp
example=tmp/readme_example.stet
trap 'rm -f "$example"' EXIT

for number in $examples; do
  example_code "$number" | sed 's|local/scratch|scratch|' > "$example"
  printed=$(stet run "$example")
  if [ "$printed" != "$(example_output "$number")" ]; then
    printf "README.md's example %s printed this instead:\n%s\n" "$number" "$printed" >&2
    exit 1
  fi
done
