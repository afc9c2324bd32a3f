// Worked examples of added readers, with the blocks in use after each step.

import scratch { FileSystem }
import sim
import tasks
import ./helpers { next, with_finished_file, with_unfinished_file }

test "a reader that's added while the file is being written gets all of it" {
  var files = FileSystem.new(4, 8)
  file = files.create(files.start_query())
  files.write(file, "abcd")
  expect files.blocks_used() == 1
  added = files.add_reader(file)
  expect files.blocks_used() == 1
  files.write(file, "efgh")
  files.finish(file)
  expect files.blocks_used() == 2

  expect next(edit files, file.reader()) == "abcdefgh" and files.blocks_used() == 2
  expect next(edit files, added, 4) == "abcd" and files.blocks_used() == 1
  expect next(edit files, added) == "efgh" and files.blocks_used() == 0
  expect next(edit files, added) == "(end)"
}

test "a reader can be added to a finished file that another has begun" {
  var (files, file) = with_finished_file("abcdefghij")
  expect files.blocks_used() == 3
  expect next(edit files, file.reader(), 3) == "abc" and files.blocks_used() == 3
  added = files.add_reader(file)
  expect files.blocks_used() == 3
  expect next(edit files, file.reader()) == "defghij" and files.blocks_used() == 3
  expect next(edit files, added, 5) == "abcde" and files.blocks_used() == 2
  files.close(added)
  expect files.blocks_used() == 0
}

test "a file that declares no readers stores its bytes for an added one" {
  var files = FileSystem.new(4, 8)
  file = files.create(files.start_query(), readers: 0)
  added = files.add_reader(file)
  expect files.blocks_used() == 0
  files.write(file, "abcdef")
  expect files.blocks_used() == 2
  expect next(edit files, added) == "abcdef" and files.blocks_used() == 1
  expect next(edit files, added) == "(not yet)"
  files.finish(file)
  expect files.blocks_used() == 0 and next(edit files, added) == "(end)"
}

test "added readers are separate, even from closed ones, and can set marks" {
  var (files, file) = with_finished_file("abcdefgh")
  (a, b) = (files.add_reader(file), files.add_reader(file))
  files.close(file.reader())
  files.close(a)
  expect files.blocks_used() == 2
  c = files.add_reader(file)
  expect [a.number, b.number, c.number] == [1, 2, 3] and c.file == file
  for closed in [file.reader(), a] {
    expect next(edit files, closed) fails :reader_closed
    files.close(closed)
  }

  expect next(edit files, b, 4) == "abcd"
  mark = files.set_mark(b)
  expect next(edit files, b) == "efgh" and files.blocks_used() == 2
  files.close(c)
  expect files.blocks_used() == 1
  files.return_to(mark)
  expect next(edit files, b) == "efgh" and files.blocks_used() == 1
  files.release(mark)
  expect files.blocks_used() == 0
}

test "adding a reader on a full device cancels nobody" {
  var (files, file) = with_finished_file("abcdefgh", block_count: 3)
  other = files.create(files.start_query())
  files.write(other, "1234")
  added = files.add_reader(file)
  expect files.status(file.query) == :running and files.status(other.query) == :running
  expect files.blocks_used() == 3

  files.write(other, "5")
  expect files.status(file.query) == :out_of_space and files.blocks_used() == 2
  expect next(edit files, added) fails :out_of_space
  expect files.add_reader(file) fails :out_of_space
}

test "a stopped query's reason is given, even if the start had gone too" {
  var (files, file) = with_finished_file("abcdefgh")
  _ = next(edit files, file.reader(), each(1, 8))
  files.cancel(file.query)
  expect files.add_reader(file) fails :canceled
  files.end_query(file.query)
  expect files.add_reader(file) fails :query_ended
}

test "no reader is added once the first block is recycled, and the others carry on" {
  var (files, file) = with_finished_file("abcdefgh")
  expect next(edit files, file.reader(), 4) == "abcd"
  expect files.add_reader(file) fails :start_gone
  expect files.blocks_used() == 1
  expect next(edit files, file.reader()) == "efgh" and files.blocks_used() == 0
  expect files.add_reader(file) fails :start_gone
}

test "a mark in the first block keeps the start for a reader that's added later" {
  var (files, file) = with_finished_file("abcdefgh")
  expect next(edit files, file.reader(), 3) == "abc"
  mark = files.set_mark(file.reader())
  expect next(edit files, file.reader()) == "defgh"
  added = files.add_reader(file)
  files.release(mark)
  expect next(edit files, added) == "abcdefgh" and files.blocks_used() == 0
}

test "no reader is added to a file that had bytes and no open reader" {
  var files = FileSystem.new(4, 8)
  file = files.create(files.start_query())
  if each(true, false) { files.close(file.reader()) }
  files.write(file, "ab")
  files.close(file.reader())
  expect files.add_reader(file) fails :start_gone
  files.write(file, "cd")
  expect files.blocks_used() == 0
}

test "an empty file that has lost its own reader can take another" {
  var files = FileSystem.new(4, 8)
  file = files.create(files.start_query())
  files.close(file.reader())
  files.write(file, "")
  added = files.add_reader(file)
  expect added.number == 1

  files.write(file, "abc")
  expect files.blocks_used() == 1 and next(edit files, added) == "abc"
  expect next(edit files, file.reader()) fails :reader_closed
  expect files.blocks_used() == 1
  files.close(added)
  expect files.blocks_used() == 0
  expect files.add_reader(file) fails :start_gone
}

test "an added reader isn't a declared one" {
  var (files, file) = with_unfinished_file("", readers: 2)
  added = files.add_reader(file)
  expect added.number == 2 and file.readers == 2 and added.file.readers == 2

  sim.allow_panics(1)
  expect tasks.isolated(() => file.reader(added.number)) fails tasks.StopReport { .. }
}
