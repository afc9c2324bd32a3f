// The handle of an ended query, a forgotten file, a closed reader or a released mark reaches
// nothing newer.

import scratch { FileSystem }
import ./helpers { finished_file, next, rest, with_finished_file }

test "an ended query's handles don't reach the query that takes its place" {
  var files = FileSystem.new(2, 8)
  ended = files.start_query()
  stale = finished_file(edit files, ended, "old").reader()
  files.end_query(ended)
  expect files.blocks_used() == 0

  fresh = finished_file(edit files, files.start_query(), "new").reader()
  files.close(stale)
  files.cancel(ended)
  files.end_query(ended)
  expect files.status(ended) == :ended
  expect rest(edit files, stale) fails :query_ended
  expect rest(edit files, fresh) == "new"
}

test "forgotten files' handles don't reach the files that are made next" {
  var files = FileSystem.new(4, 1000)
  query = files.start_query()
  forgotten = List.filled_by(1000, _ => files.create(query))
  marks = forgotten.map(file => files.set_mark(file.reader()))
  for file in forgotten {
    files.finish(file)
    files.close(file.reader())
  }

  fresh = List.filled_by(1000, _ => files.create(query))
  for file in fresh { files.write(file, "abcd") }
  fresh_marks = fresh.map(file => files.set_mark(file.reader()))
  expect files.blocks_used() == 1000

  for at, file in forgotten {
    expect files.write(file, "more") fails :file_finished
    expect next(edit files, file.reader()) fails :reader_closed
    expect files.add_reader(file) fails :start_gone
    expect files.return_to(marks[at]) fails :reader_closed
    files.release(marks[at])
    files.close(file.reader())
    files.finish(file)
  }

  expect files.blocks_used() == 1000
  for at, file in fresh {
    files.return_to(fresh_marks[at])
    files.release(fresh_marks[at])
    expect next(edit files, file.reader()) == "abcd"
    expect next(edit files, file.reader()) == "(not yet)"
  }

  expect files.blocks_used() == 0
}

test "an empty file takes readers until it's forgotten, and never reaches the next file" {
  var (files, file) = with_finished_file("")
  added = files.add_reader(file)
  files.close(file.reader())
  expect next(edit files, added) == "(end)"
  files.close(added)

  files.write(files.create(file.query), "new")
  expect files.add_reader(file) fails :start_gone
}

test "a closed reader's handle and its mark's don't reach the next reader" {
  var (files, file) = with_finished_file("abcdefgh", block_count: 64)
  a = files.add_reader(file)
  m = files.set_mark(a)
  files.close(a)
  b = files.add_reader(file)
  n = files.set_mark(b)
  expect a.number == 1 and b.number == 2
  files.close(file.reader())
  expect next(edit files, b, 4) == "abcd" and files.blocks_used() == 2

  files.close(a)
  files.release(m)
  expect files.blocks_used() == 2
  expect next(edit files, a) fails :reader_closed
  expect files.return_to(m) fails :reader_closed

  files.return_to(n)
  files.release(n)
  expect files.blocks_used() == 2
  expect next(edit files, b) == "abcdefgh" and files.blocks_used() == 0
}

test "a released mark's handle doesn't reach a newer mark" {
  var (files, file) = with_finished_file("abcdefgh")
  released = files.set_mark(file.reader())
  expect next(edit files, file.reader(), 4) == "abcd"
  files.release(released)
  expect files.blocks_used() == 1

  newer = files.set_mark(file.reader())
  expect next(edit files, file.reader(), 2) == "ef"
  expect files.return_to(released) fails :mark_released
  files.release(released)
  expect next(edit files, file.reader()) == "gh" and files.blocks_used() == 1
  files.return_to(newer)
  expect next(edit files, file.reader()) == "efgh" and files.blocks_used() == 1
}
