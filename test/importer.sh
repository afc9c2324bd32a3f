#!/bin/sh
# Adds the package to a new program as README.md says to, and releases the example that's there.
#
# A release proves the package's claims again, without proofs/. A proof that only just passes here
# can fail there, even though `stet prove deps` passes, and then no user can ship.
set -eu

package=$PWD
work=$(mktemp -d)
trap 'rm -rf "$work"' EXIT

stet new "$work/app" tool empty
cd "$work/app"
stet add "$package" local/scratch
echo '  may use Random' >> package.stet

sed -n '/^```stet$/,/^```$/{/^```/!p;}' "$package/README.md" > src/main.stet
stet release --fresh
test "$(out/main)" = "rows that didn't fit in memory
1 in use
0 in use"
