#!/bin/sh
# Adds the package to a new program as README.md says to, and releases it. The program runs the
# README's examples, and makes every call, with claims of its own that rely on the package's.
#
# A release proves the package's claims again, without proofs/. A proof that only just passes here
# can fail there, even though `stet prove deps` passes, and then no user can ship.
set -eu

. test/readme_examples.sh

package=$PWD
work=$(mktemp -d)
trap 'rm -rf "$work"' EXIT

stet new "$work/app" tool empty
cd "$work/app"
stet add "$package" local/scratch
echo '  may use Random' >> package.stet

# Each of the README's examples becomes a module, and `examples.run` runs them all in order.
for number in $examples; do
  example_code "$number" | sed 's/^fn main/pub fn run/' > "src/example_$number.stet"
done

{
  printf 'import ./example_%s\n' $examples
  printf '\npub fn run() {\n'
  printf '  example_%s.run()\n' $examples
  printf '}\n'
} > src/examples.stet

# So does each program that claims that it never panics.
for name in any_calls never_panics; do
  sed 's|^import scratch|import local/scratch|; s/^fn main/pub fn run/' \
    "$package/test/$name.stet" > "src/$name.stet"
done

cat > src/main.stet <<'END'
import local/scratch { Error, File, FileSystem, Query }
import ./any_calls
import ./examples
import ./never_panics

trait Retryable { is_worth_retrying(self) -> Bool }

Error is Retryable {
  fn is_worth_retrying(self) -> Bool { self == :out_of_space }
}

fn spill(edit files: FileSystem, query: Query) -> Bool {
  require files.owns(query)
  claim if succeeds { files.status(query) == :running and result }

  var buffer = [u8(0); 3]
  file = files.create(query)
  files.write(file, "row")
  files.finish(file)
  added = files.add_reader(file)
  mark = files.set_mark(file.reader())
  _ = files.read(file.reader(), edit buffer)
  files.return_to(mark)
  files.release(mark)
  buffer = [u8(0); 3]
  found = files.read(file.reader(), edit buffer)
  files.close(file.reader())
  var again = [u8(0); 3]
  found_again = files.read(added, edit again)
  found == :bytes(3) and buffer[..] == "row".bytes and found_again == found and again == buffer
}

fn overflow(edit files: FileSystem, file: File, rival: Query) {
  require files.owns(file.query) and files.owns(rival) and rival != file.query
  claim if files.status(file.query) != :running { fails }
  claim if files.status(file.query) != (old files).status(file.query) { fails :out_of_space }
  claim if files.status(rival) != (old files).status(rival) {
    files.status(rival) == :out_of_space
      and (old files).blocks_held(rival) >= (old files).blocks_held(file.query)
  }

  files.write(file, "more than fits")
}

fn give_up(edit files: FileSystem, query: Query) {
  require files.owns(query)
  claim files.status(query) == :ended
  claim files.blocks_used() == (old files).blocks_used() - (old files).blocks_held(query)

  files.cancel(query)
  files.end_query(query)
}

fn main() {
  examples.run()
  any_calls.run()
  never_panics.run()

  var files = FileSystem.new(2, 4)
  query = files.start_query()
  Console.print("{spill(edit files, query)}")
  give_up(edit files, query)
  Console.print("{files.peak_blocks_used()} of {files.block_count()} by {files.block_size()}")

  file = files.create(files.start_query())
  overflow(edit files, file, query) catch error { Console.print("{error.is_worth_retrying()}") }
}
END

# The release runs this too.
cat > src/main.tests <<'END'
test "two file systems tell their handles apart in a generated test" (_any: u8) {
  var a = FileSystem.new(4, 64), b = FileSystem.new(4, 64)
  (mine, hers) = (a.start_query(), b.start_query())
  expect a.owns(mine) and b.owns(hers) and not a.owns(hers) and not b.owns(mine)
}
END

stet release
test "$(out/main)" = "$(for number in $examples; do example_output "$number"; done)
true
2 of 4 by 2
true"
