// An external merge sort of 64-bit numbers, as a database console might write it.

import scratch { File, FileSystem, Query, Reader }

const number_size = 8

// The next number of one run, during a merge.
type Head { number: u64, run: Reader }

// Sorts a batch that fits in memory, and spills it as one run.
pub fn spill_run(edit files: FileSystem, query: Query, take batch: List<u64>) -> Reader {
  batch.sort()
  var bytes = List<u8>()
  bytes.put_le64s(batch, number => number)

  file = files.create(query)
  files.write(file, bytes)
  files.finish(file)
  file.reader()
}

// Merges sorted runs into one file, which takes over their blocks as they're read.
pub fn merge(edit files: FileSystem, query: Query, runs: [Reader], readers: Size = 1) -> File {
  var heads = Heap<Head>()
  for run in runs {
    if next_number(edit files, run) is some(number) { heads.push(Head { number, run }, is_before) }
  }

  output = files.create(query, readers)
  while heads.peek() is some(head) {
    run = head.run
    files.write(output, head.number.le_bytes())
    if next_number(edit files, run) is some(number) {
      heads.replace_first(Head { number, run }, is_before)
    } else {
      heads.pop(is_before)
    }
  }

  for run in runs { files.close(run) }
  files.finish(output)
  output
}

// Returns the next number of a finished file, or none at its end.
pub fn next_number(edit files: FileSystem, reader: Reader) -> u64? {
  var buffer = [u8(0); number_size]
  match files.read(reader, edit buffer) {
    :bytes(count) if count == number_size => buffer.load_le64(0)
    :end => none
    :bytes(_) | :not_yet => panic("the file is finished, and holds whole numbers")
  }
}

fn is_before(a: Head, b: Head) -> Bool { a.number < b.number }
