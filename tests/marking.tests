// Worked examples of marks, with the blocks in use after each step.

import random
import scratch { FileSystem }
import ./helpers { next, with_finished_file, with_unfinished_file }

test "a reader goes back to its mark, even from the end" {
  var (files, file) = with_finished_file("abcdefghijkl")
  reader = file.reader()
  expect files.blocks_used() == 3
  expect next(edit files, reader, 5) == "abcde" and files.blocks_used() == 2
  mark = files.set_mark(reader)
  expect next(edit files, reader) == "fghijkl"
  expect next(edit files, reader) == "(end)" and files.blocks_used() == 2

  files.return_to(mark)
  expect next(edit files, reader, 3) == "fgh" and files.blocks_used() == 2
  files.release(mark)
  expect files.blocks_used() == 1
  expect next(edit files, reader) == "ijkl" and files.blocks_used() == 0
}

test "going forward to a mark frees the blocks on the way" {
  var (files, file) = with_finished_file("abcdefghijkl")
  early = files.set_mark(file.reader())
  expect next(edit files, file.reader(), 9) == "abcdefghi"
  late = files.set_mark(file.reader())
  files.return_to(early)
  files.release(early)
  expect files.blocks_used() == 3

  files.return_to(late)
  expect files.blocks_used() == 1
  expect next(edit files, file.reader()) == "jkl" and files.blocks_used() == 1
  files.release(late)
  expect files.blocks_used() == 0
}

test "a mark at the end of an unfinished file gets whatever comes next" {
  var files = FileSystem.new(4, 8)
  file = files.create(files.start_query())
  files.write(file, "abcdef")
  expect next(edit files, file.reader()) == "abcdef"
  mark = files.set_mark(file.reader())
  expect files.blocks_used() == 1

  if each(true, false) {
    files.write(file, "ghij")
    expect next(edit files, file.reader()) == "ghij" and files.blocks_used() == 2
    files.return_to(mark)
    expect next(edit files, file.reader()) == "ghij"
    expect next(edit files, file.reader()) == "(not yet)" and files.blocks_used() == 2
  } else {
    files.finish(file)
    expect files.blocks_used() == 0
    files.return_to(mark)
    expect next(edit files, file.reader()) == "(end)"
  }
}

test "a mark keeps a block that wasn't there when it was set" {
  var (files, file) = with_unfinished_file("abcd")
  expect files.blocks_used() == 1
  expect next(edit files, file.reader()) == "abcd" and files.blocks_used() == 0
  mark = files.set_mark(file.reader())
  expect files.blocks_used() == 0

  files.write(file, "ef")
  files.finish(file)
  expect next(edit files, file.reader()) == "ef" and files.blocks_used() == 1
  expect files.add_reader(file) fails :start_gone

  files.return_to(mark)
  files.release(mark)
  expect files.blocks_used() == 1
  expect next(edit files, file.reader()) == "ef" and files.blocks_used() == 0
}

test "closing a reader releases its marks, and leaves the other reader alone" {
  var (files, file) = with_finished_file("abcdefgh", readers: 2)
  marks = [files.set_mark(file.reader(0)), files.set_mark(file.reader(0))]
  expect marks[0] != marks[1] and next(edit files, file.reader(0)) == "abcdefgh"
  expect next(edit files, file.reader(1), 4) == "abcd" and files.blocks_used() == 2
  for _ in 0..2 { files.release(marks[0]) }
  expect files.blocks_used() == 2

  files.close(file.reader(0))
  expect files.blocks_used() == 1
  for mark in marks { expect files.return_to(mark) fails :reader_closed }
  expect files.set_mark(file.reader(0)) fails :reader_closed
  expect next(edit files, file.reader(1)) == "efgh" and files.blocks_used() == 0
}

test "the blocks that a mark keeps count against its query" {
  var (files, file) = with_finished_file("abcdefghijkl", block_count: 5)
  mark = files.set_mark(file.reader())
  expect next(edit files, file.reader()) == "abcdefghijkl" and files.blocks_used() == 3
  other = files.create(files.start_query())
  files.write(other, "12345678")
  expect files.blocks_used() == 5
  files.release(files.set_mark(file.reader()))
  expect files.status(file.query) == :running and files.status(other.query) == :running

  files.write(other, "9")
  expect files.status(file.query) == :out_of_space and files.blocks_used() == 3
  expect files.return_to(mark) fails :out_of_space
  files.release(mark)
  expect files.blocks_used() == 3 and next(edit files, other.reader()) == "123456789"
}

test "a stopped query is reported before a closed reader, and that before a released mark" {
  var (files, file) = with_finished_file("abcd")
  mark = files.set_mark(file.reader())
  files.release(mark)
  files.close(file.reader())
  expect files.return_to(mark) fails :reader_closed
  files.cancel(file.query)
  expect files.return_to(mark) fails :canceled
  expect files.set_mark(file.reader()) fails :canceled
  files.end_query(file.query)
  expect files.return_to(mark) fails :query_ended
  expect files.set_mark(file.reader()) fails :query_ended
}

test "a join that reads each group three times frees it on moving on" {
  var files = FileSystem.new(4096, 4000), buffer = List.filled(16_000, u8(0)), rng = random.new(1)
  groups = List.filled_by(1000, _ => rng.bytes(buffer.size))
  file = files.create(files.start_query())
  for group in groups { files.write(file, group) }
  files.finish(file)
  expect files.blocks_used() == 3907

  used = groups.map(group => {
    mark = files.set_mark(file.reader())
    for pass in 0..3 {
      if pass > 0 { files.return_to(mark) }
      expect files.read(file.reader(), edit buffer) == :bytes(group.size) and buffer == group
    }

    files.release(mark)
    files.blocks_used()
  })

  expect (used[0], used[499], used[999]) == (3904, 1954, 0) and files.peak_blocks_used() == 3907
}
