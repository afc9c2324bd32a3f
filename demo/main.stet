// A database console sorts a million numbers on a device that's barely larger than they are, and
// then a runaway join fills that device.

import random
import scratch { FileSystem }
import ./sort

const run_count = 16
const run_size = 65_536

fn sort_numbers(edit files: FileSystem) {
  query = files.start_query()
  var rng = random.new(1)
  runs = List.filled_by(run_count, _ => {
    sort.spill_run(edit files, query, List.filled_by(run_size, _ => u64(rng.below(1_000_000_000))))
  })

  Console.print("{runs.size} sorted runs take {files.blocks_used()} blocks")

  // The result has two readers: the screen, and an export.
  output = sort.merge(edit files, query, runs, readers: 2)
  (screen, exporter) = (output.reader(0), output.reader(1))
  Console.print("merging them peaks at {files.peak_blocks_used()} of {files.block_count()} blocks")

  first = List.filled_by(3, _ => sort.next_number(edit files, screen)).filter_map(row => row)
  files.close(screen)
  Console.print("the screen shows {first} and closes, leaving {files.blocks_used()} blocks")

  var exported = 0
  while sort.next_number(edit files, exporter) is not none { exported += 1 }
  Console.print("the export reads {exported} rows, leaving {files.blocks_used()} blocks")
  files.end_query(query)
}

fn run_out_of_space(edit files: FileSystem) {
  (join, lookup) = (files.start_query(), files.start_query())
  matches = files.create(join)
  files.write(matches, List.filled(files.block_size() * files.block_count(), u8(0)))
  Console.print("a join takes all {files.blocks_held(join)} blocks")

  files.write(files.create(lookup), "one small row")
  Console.print("a lookup spills one row, leaving {files.blocks_used()} block in use")
  files.write(matches, "more") catch error { Console.print("the join is told: {error}") }

  files.end_query(join)
  files.end_query(lookup)
}

fn main() {
  var files = FileSystem.new(block_size: 4096, block_count: 2100)
  sort_numbers(edit files)
  run_out_of_space(edit files)
}
