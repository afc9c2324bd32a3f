// Makes a finished file with one reader.
fn FileSystem.spill(edit self, query: Query, text: Str) -> Reader {
  file = @create(query)
  @write(file, text)
  @finish(file)
  file.reader()
}

// Reads to the end of a finished file.
fn FileSystem.rest(edit self, reader: Reader) -> Text {
  var buffer = [u8(0); 3], bytes = List<u8>()
  while @read(reader, edit buffer) is :bytes(count) { bytes.extend(buffer[..count]) }
  expect @read(reader, edit buffer) == :end
  bytes.utf8_lossy()
}

test "each declared reader gets the whole file, and then it has vanished" {
  var files = FileSystem.new(4, 8)
  file = files.create(files.start_query(), readers: 2)
  files.write(file, "hello, world")
  files.finish(file)
  expect files.rest(file.reader(1)) == "hello, world" and files.blocks_used() == 3
  expect files.rest(file.reader(0)) == "hello, world" and files.blocks_used() == 0
  expect files.peak_blocks_used() == 3
}

test "a reader that keeps up lets any amount pass through one block" {
  var files = FileSystem.new(2, 1), buffer = [u8(0); 2]
  file = files.create(files.start_query())
  for n in 0..1000 {
    files.write(file, u16(n).le_bytes())
    expect files.read(file.reader(), edit buffer) == :bytes(2) and buffer == u16(n).le_bytes()
    expect files.read(file.reader(), edit buffer) == :not_yet
  }
}

test "an empty write or buffer changes nothing, even on a full device" {
  var files = FileSystem.new(2, 1), nothing = List<u8>()
  query = files.start_query()
  reader = files.spill(query, "ab")
  expect files.rest(files.spill(query, "")) == ""
  expect files.read(reader, edit nothing) == :bytes(0)
  expect files.rest(reader) == "ab"
}

test "a finished file can't be written, and a closed reader can't be read" {
  var files = FileSystem.new(4, 8)
  file = files.create(files.start_query(), readers: 2)
  files.finish(file)

  // The answers are the same after the second close, when the file has been forgotten.
  for number in 0..2 {
    files.close(file.reader(number))
    files.finish(file)
    expect files.write(file, "a") fails :file_finished
    expect files.rest(file.reader(0)) fails :reader_closed
  }
}

test "canceling a query drops all of its files, and no other's" {
  var files = FileSystem.new(2, 8)
  (doomed, other) = (files.start_query(), files.start_query())
  finished = files.spill(doomed, "abc")
  kept = files.spill(other, "kept")
  unfinished = files.create(doomed)
  files.write(unfinished, "d")

  files.cancel(doomed)
  expect files.status(doomed) == :canceled and files.blocks_held(doomed) == 0
  expect files.blocks_used() == 2 and files.rest(kept) == "kept"
  expect files.rest(finished) fails :canceled
  expect files.write(unfinished, "e") fails :canceled
  expect files.finish(unfinished) fails :canceled
  expect files.create(doomed) fails :canceled
}

test "an ended query's handles don't reach the query that takes its place" {
  var files = FileSystem.new(2, 8)
  ended = files.start_query()
  stale = files.spill(ended, "old")
  files.end_query(ended)
  expect files.blocks_used() == 0 and files.queries.size() == 0

  fresh = files.spill(files.start_query(), "new")
  files.close(stale)
  files.cancel(ended)
  files.end_query(ended)
  expect files.status(ended) == :ended
  expect files.rest(stale) fails :query_ended
  expect files.rest(fresh) == "new"
}

test "a full device cancels the query holding the most, counting all of its files" {
  var files = FileSystem.new(1, 9)
  (wide, long, writer) = (files.start_query(), files.start_query(), files.start_query())
  lost = files.spill(wide, "ab")
  _ = files.spill(wide, "cd")
  kept = files.spill(long, "efg")
  file = files.create(writer)
  files.write(file, "hi")
  expect files.status(wide) == :running  // Filling the device exactly cancels nobody.

  files.write(file, "j")
  files.finish(file)
  files.cancel(wide)  // This doesn't hide the first reason.
  expect files.rest(lost) fails :out_of_space
  expect files.rest(kept) == "efg" and files.rest(file.reader()) == "hij"
}

test "the writer is canceled if it holds the most, counting the write so far" {
  var files = FileSystem.new(1, 5)
  kept = files.spill(files.start_query(), "ab")
  expect files.spill(files.start_query(), "cdef") fails :out_of_space
  expect files.blocks_used() == 2 and files.rest(kept) == "ab"
}

test "blocks that a query has given back don't count against it" {
  var files = FileSystem.new(1, 5), buffer = [u8(0); 4]
  (once_large, large) = (files.start_query(), files.start_query())
  expect files.read(files.spill(once_large, "abcde"), edit buffer) == :bytes(4)
  _ = files.spill(large, "fghi")
  _ = files.spill(once_large, "j")
  expect files.status(large) == :out_of_space and files.status(once_large) == :running
}

test "of queries that tie, the one that started last is canceled" {
  var files = FileSystem.new(1, 2)
  (gone, older, younger) = (files.start_query(), files.start_query(), files.start_query())
  files.end_query(gone)  // This reorders the others in memory.
  for query in [younger, older] { _ = files.spill(query, "a") }
  _ = files.spill(files.start_query(), "b")
  expect files.status(older) == :running and files.status(younger) == :out_of_space
}

test "one write can cancel another query, and then its own" {
  var files = FileSystem.new(1, 7)
  (first, second) = (files.start_query(), files.start_query())
  _ = files.spill(first, "abcd")
  _ = files.spill(second, "efg")
  expect files.spill(files.start_query(), "12345") fails :out_of_space
  expect files.status(first) == :out_of_space and files.rest(files.spill(second, "h")) == "h"
}
