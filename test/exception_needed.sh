#!/bin/sh
# A count can pass its limit, so `begin` in test/never_panics.stet needs its exception.
set -eu

mkdir -p tmp
program=tmp/without_exception.stet
trap 'rm -f "$program"' EXIT

sed 's/ except \[counter\.next\]//' test/never_panics.stet > "$program"
if verdict=$(stet prove "$program" begin 2>&1); then
  echo "starting a query was proved never to panic" >&2
  exit 1
fi

case $verdict in
  *"couldn't rule out the panic at counter.stet"*) ;;
  *) printf 'the proof failed for another reason:\n%s\n' "$verdict" >&2; exit 1 ;;
esac
