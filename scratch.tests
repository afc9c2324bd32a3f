import ./tests/helpers { finished_file, next, rest, unfinished_file, with_unfinished_file }

test "each declared reader gets the whole file, and then it has vanished" {
  var files = FileSystem.new(4, 8)
  file = files.create(files.start_query(), readers: 2)
  files.write(file, "hello, world")
  files.finish(file)
  expect rest(edit files, file.reader(1)) == "hello, world" and files.blocks_used() == 3
  expect rest(edit files, file.reader(0)) == "hello, world" and files.blocks_used() == 0
  expect files.peak_blocks_used() == 3
}

test "a reader that keeps up lets any amount pass through one block" {
  var files = FileSystem.new(2, 1), buffer = [u8(0); 2]
  file = files.create(files.start_query())
  for n in 0..1000 {
    files.write(file, u16(n).le_bytes())
    expect files.read(file.reader(), edit buffer) == :bytes(2) and buffer == u16(n).le_bytes()
    expect files.read(file.reader(), edit buffer) == :not_yet
  }
}

test "an empty write or buffer changes nothing, even on a full device" {
  var files = FileSystem.new(2, 1), nothing = List<u8>()
  query = files.start_query()
  reader = finished_file(edit files, query, "ab").reader()
  expect rest(edit files, finished_file(edit files, query, "").reader()) == ""
  expect files.read(reader, edit nothing) == :bytes(0)
  expect rest(edit files, reader) == "ab"
}

test "a read with no room says whether there's anything to read" {
  var (files, file) = with_unfinished_file(""), nothing = List<u8>()
  expect files.read(file.reader(), edit nothing) == :not_yet
  files.write(file, "ab")
  expect files.blocks_used() == 1
  expect files.read(file.reader(), edit nothing) == :bytes(0)
  expect next(edit files, file.reader()) == "ab" and files.blocks_used() == 1
  expect files.read(file.reader(), edit nothing) == :not_yet
  files.finish(file)
  expect files.blocks_used() == 0 and files.read(file.reader(), edit nothing) == :end
}

test "a finished file can't be written, and a closed reader can't be read" {
  var files = FileSystem.new(4, 8)
  file = files.create(files.start_query(), readers: 2)
  files.finish(file)

  // The answers are the same after the second close, when the file has been forgotten.
  for number in 0..2 {
    files.close(file.reader(number))
    files.finish(file)
    expect files.write(file, "a") fails :file_finished
    expect rest(edit files, file.reader(0)) fails :reader_closed
  }
}

test "canceling a query drops all of its files, and no other's" {
  var files = FileSystem.new(2, 8)
  (doomed, other) = (files.start_query(), files.start_query())
  finished = finished_file(edit files, doomed, "abc").reader()
  kept = finished_file(edit files, other, "kept").reader()
  unfinished = files.create(doomed)
  files.write(unfinished, "d")

  files.cancel(doomed)
  expect files.status(doomed) == :canceled and files.blocks_held(doomed) == 0
  expect files.blocks_used() == 2 and rest(edit files, kept) == "kept"
  expect rest(edit files, finished) fails :canceled
  expect files.write(unfinished, "e") fails :canceled
  expect files.finish(unfinished) fails :canceled
  expect files.create(doomed) fails :canceled
}

test "canceling a query drops what's left of its many files" {
  var files = FileSystem.new(4, 8)
  (doomed, other) = (files.start_query(), files.start_query())
  made = List.filled_by(100, _ => files.create(doomed))
  files.write(made[0], "ab")
  files.write(made[50], "cdefg")
  kept = unfinished_file(edit files, other, "kept")
  expect files.blocks_used() == 4

  for file in made[1..50] + made[51..] {
    files.finish(file)
    files.close(file.reader())
  }

  expect files.blocks_used() == 4
  newest = unfinished_file(edit files, doomed, "h")
  expect files.blocks_used() == 5

  files.cancel(doomed)
  expect files.blocks_used() == 1
  for file in [made[0], made[1], newest] { expect next(edit files, file.reader()) fails :canceled }
  expect next(edit files, kept.reader()) == "kept"
  expect files.blocks_used() == 0 and files.peak_blocks_used() == 5
}

test "ending a query frees its blocks, and leaves no entry behind" {
  var files = FileSystem.new(2, 8)
  query = files.start_query()
  _ = finished_file(edit files, query, "old")
  files.end_query(query)
  expect files.blocks_used() == 0 and files.queries.size() == 0
}

test "a full device cancels the query holding the most, counting all of its files" {
  var files = FileSystem.new(1, 9)
  (wide, long, writer) = (files.start_query(), files.start_query(), files.start_query())
  lost = finished_file(edit files, wide, "ab").reader()
  _ = finished_file(edit files, wide, "cd")
  kept = finished_file(edit files, long, "efg").reader()
  file = files.create(writer)
  files.write(file, "hi")
  expect files.status(wide) == :running  // Filling the device exactly cancels nobody.

  files.write(file, "j")
  files.finish(file)
  files.cancel(wide)  // This doesn't hide the first reason.
  expect rest(edit files, lost) fails :out_of_space
  expect rest(edit files, kept) == "efg" and rest(edit files, file.reader()) == "hij"
}

test "the writer is canceled if it holds the most, counting the write so far" {
  var files = FileSystem.new(1, 5)
  kept = finished_file(edit files, files.start_query(), "ab").reader()
  expect finished_file(edit files, files.start_query(), "cdef") fails :out_of_space
  expect files.blocks_used() == 2 and rest(edit files, kept) == "ab"
}

test "blocks that a query has given back don't count against it" {
  var files = FileSystem.new(1, 5), buffer = [u8(0); 4]
  (once_large, large) = (files.start_query(), files.start_query())
  expect files.read(finished_file(edit files, once_large, "abcde").reader(), edit buffer)
    == :bytes(4)
  _ = finished_file(edit files, large, "fghi")
  _ = finished_file(edit files, once_large, "j")
  expect files.status(large) == :out_of_space and files.status(once_large) == :running
}

test "of queries that tie, the one that started last is canceled" {
  var files = FileSystem.new(1, 2)
  (gone, older, younger) = (files.start_query(), files.start_query(), files.start_query())
  files.end_query(gone)  // This reorders the others in memory.
  for query in [younger, older] { _ = finished_file(edit files, query, "a") }
  _ = finished_file(edit files, files.start_query(), "b")
  expect files.status(older) == :running and files.status(younger) == :out_of_space
}

test "one write can cancel another query, and then its own" {
  var files = FileSystem.new(1, 7)
  (first, second) = (files.start_query(), files.start_query())
  _ = finished_file(edit files, first, "abcd")
  _ = finished_file(edit files, second, "efg")
  expect finished_file(edit files, files.start_query(), "12345") fails :out_of_space
  expect files.status(first) == :out_of_space
    and rest(edit files, finished_file(edit files, second, "h").reader()) == "h"
}

// Gives each of three queries a file, which fills a device of eight 4-byte blocks.
fn fill_device(edit files: FileSystem, p: Query, q: Query, r: Query) {
  _ = unfinished_file(edit files, p, "p".repeat(12))
  _ = unfinished_file(edit files, q, "q".repeat(12))
  _ = unfinished_file(edit files, r, "r".repeat(8))
  expect files.blocks_used() == 8
}

test "one write cancels two queries, if its own started first and so wins the ties" {
  var files = FileSystem.new(4, 8)
  [w, p, q, r] = List.filled_by(4, _ => files.start_query()) else never
  file = files.create(w)
  fill_device(edit files, p, q, r)

  files.write(file, "abcdefghijklmnop")
  expect files.blocks_used() == 6
  expect files.status(p) == :out_of_space and files.status(q) == :out_of_space
  expect files.status(r) == :running
  expect next(edit files, file.reader()) == "abcdefghijklmnop" and files.blocks_used() == 2
}

test "the same write cancels one query and then its own, if that started last" {
  var files = FileSystem.new(4, 8)
  [p, q, r, w] = List.filled_by(4, _ => files.start_query()) else never
  file = files.create(w)
  fill_device(edit files, p, q, r)

  expect files.write(file, "abcdefghijklmnop") fails :out_of_space
  expect files.blocks_used() == 5
  expect files.status(q) == :out_of_space and files.status(w) == :out_of_space
  expect files.status(p) == :running and files.status(r) == :running
}

test "a write that fits in its file's last block cancels nobody on a full device" {
  var files = FileSystem.new(4, 2)
  a = unfinished_file(edit files, files.start_query(), "abcd")
  b = unfinished_file(edit files, files.start_query(), "e")
  expect files.blocks_used() == 2
  files.write(b, "fgh")
  expect files.status(a.query) == :running and files.status(b.query) == :running
  expect files.blocks_used() == 2

  files.write(a, "i")
  expect files.status(b.query) == :out_of_space and files.blocks_used() == 2
  expect next(edit files, a.reader()) == "abcdi" and files.blocks_used() == 1
}

test "each failure says what went wrong" {
  expect "{Error.canceled}" == "the query was canceled"
  expect "{Error.out_of_space}"
    == "the query was canceled, as it held the most when scratch space ran out"
  expect "{Error.query_ended}" == "the query has ended"
  expect "{Error.file_finished}" == "the file is finished, and can't be written to"
  expect "{Error.reader_closed}" == "the reader is closed"
  expect "{Error.mark_released}" == "the mark has been released"
  expect "{Error.start_gone}" == "the start of the file has gone, so no reader can be added"
}
