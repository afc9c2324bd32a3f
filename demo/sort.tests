import random

type BlockSize = Size where 1 <= it <= 40

fn all_numbers(edit files: FileSystem, reader: Reader) -> List<u64> {
  var numbers = List<u64>()
  while next_number(edit files, reader) is some(number) { numbers.push(number) }
  numbers
}

test "a merge needs only a block for each run beyond its data" (
  size: BlockSize,
  batches: List<List<u64>>,
) {
  data_blocks = batches.sum(batch => (batch.size * number_size).ceil_div(size))
  var files = FileSystem.new(size, max(1, data_blocks + batches.size))
  query = files.start_query()
  runs = batches.map(batch => spill_run(edit files, query, batch))
  output = merge(edit files, query, runs)
  expect all_numbers(edit files, output.reader()) == batches.flatten().sorted()
  expect files.blocks_used() == 0
}

test "the peak stays near the data's size through several passes of merging" {
  var files = FileSystem.new(64, 1000), rng = random.new(7)
  query = files.start_query()
  batches = List.filled_by(16, _ => List.filled_by(200, _ => rng.next()))
  var runs = batches.map(batch => spill_run(edit files, query, batch))
  expect files.blocks_used() == 400

  while runs.size > 1 {
    runs = runs.chunks(4).map(group => merge(edit files, query, group).reader())
  }

  expect files.peak_blocks_used() <= 400 + 4
  expect all_numbers(edit files, runs[0]) == batches.flatten().sorted()
}
