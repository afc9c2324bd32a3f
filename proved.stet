// Laws about many calls. Nothing imports this file, which is only here for its proofs.

import ./marks { MarkId }
import ./scratch { File, FileSystem, Mark, Query, Reader }

pub type Call =
  | start_query
  | cancel(Query)
  | end_query(Query)
  | create(Query, Size)
  | add_reader(File)
  | write(File, List<u8>)
  | finish(File)
  | read(Reader, Size)
  | close(Reader)
  | set_mark(Reader)
  | return_to(Mark)
  | release(Mark)

// Creates a file, makes any calls on it and on other files and queries, and follows one of its
// readers until that's closed or its query stops. The reader's reads never fail. They give the
// bytes that were written, in order, and give all of them before they say :not_yet or :end.
//
// Only its own reads and returns move it. A return succeeds just if the mark hasn't been released,
// and puts it where it stood when that was set. No two of its marks ever have the same handle.
pub fn reader_gets_what_was_written(
  edit files: FileSystem,
  query: Query,
  readers: Size,
  number: Size,
  calls: [Call],
) -> Bool {
  require files.owns(query) and files.status(query) == :running and number < readers
  claim succeeds and result

  file = files.create(query, readers)
  follow(edit files, file, number, [], false, calls)
}

// The same goes for a reader that's added to a file, unless its first byte has gone. It gets the
// bytes that were written before it came, from the very first, and then the rest.
pub fn added_reader_gets_what_was_written(
  edit files: FileSystem,
  file: File,
  written: [u8],
  is_finished: Bool,
  calls: [Call],
) -> Bool {
  require files.owns(file.query)
  proved require files.stream(file) is some(stream)
    and stream.bytes == written
    and stream.is_finished == is_finished
  claim if (old files).stream(file) is some(was) and was.has_start((old files).block_size()) {
    succeeds and result
  } else {
    fails :start_gone
  }

  reader = files.add_reader(file)
  follow(edit files, reader.file, reader.number, written, is_finished, calls)
}

// Makes the calls, and says whether a reader that starts at the first byte got the right answers.
//
// The claims on each call are written with a proof-only stream. This keeps its own record of what
// went in and what came out, so it doesn't depend on that stream meaning what it should.
fn follow(
  edit files: FileSystem,
  file: File,
  number: Size,
  written_before: [u8],
  was_finished: Bool,
  calls: [Call],
) -> Bool {
  proved require files.owns(file.query)
  proved require files.stream(file) is some(stream)
    and stream.bytes == written_before
    and stream.is_finished == was_finished
    and stream.position(number) == 0
    and every id: MarkId { stream.mark_position(number, id) is none }
  claim succeeds and result

  query = file.query
  var written = copy written_before, received = List<u8>(), is_finished = was_finished
  var marked = Map<MarkId, Size>(), ever_marked = Set<MarkId>()
  for call in calls {
    invariant files.owns(query) and received.is_prefix_of(written)
    invariant files.stream(file) is some(stream)
      and stream.bytes == written
      and stream.is_finished == is_finished
      and stream.position(number) == received.size
      and (every id: MarkId { stream.mark_position(number, id) == marked.get(id) })
      and every id in ever_marked { id < stream.marks.size }
    invariant every _, position in marked { position <= written.size }

    match call {
      :start_query => _ = files.start_query()
      :cancel(target) => files.cancel(target)
      :end_query(target) => files.end_query(target)
      :create(target, count) => _ = files.create(target, count) catch _ {}
      :add_reader(target) => {
        added = files.add_reader(target) catch _ { continue }
        if is_reader_of(added, file, number) { return false }
      }
      :write(target, bytes) => {
        files.write(target, bytes)
        if target.is_same(file) { written.extend(bytes) }
      } catch _ {}
      :finish(target) => {
        files.finish(target) catch _ {}
        if target.is_same(file) { is_finished = true }
      }
      :read(reader, size) => {
        is_followed = is_reader_of(reader, file, number)
        var buffer = List.filled(size, u8(0))
        found = files.read(reader, edit buffer) catch _ {
          if is_followed { return false }
          continue
        }

        if not is_followed { continue }
        match found {
          :bytes(count) => {
            received.extend(buffer[..count])
            if not written.starts_with(received) or (count == 0 and size > 0) { return false }
          }
          :not_yet => if is_finished or received != written { return false }
          :end => if not is_finished or received != written { return false }
        }
      }
      :close(reader) => {
        if is_reader_of(reader, file, number) { break }
        files.close(reader)
      }
      :set_mark(reader) => {
        is_followed = is_reader_of(reader, file, number)
        mark = files.set_mark(reader) catch _ {
          if is_followed { return false }
          continue
        }

        if not is_followed { continue }
        if mark.reader != reader or ever_marked.has(mark.id) { return false }
        ever_marked.add(mark.id)
        marked[mark.id] = received.size
      }
      :return_to(mark) => {
        is_followed = is_reader_of(mark.reader, file, number)
        files.return_to(mark) catch error {
          if is_followed and (marked.has(mark.id) or error != :mark_released) { return false }
          continue
        }

        if not is_followed { continue }
        position = marked.get(mark.id) else return false
        received = copy written[..position]
      }
      :release(mark) => {
        files.release(mark)
        if is_reader_of(mark.reader, file, number) { marked.swap_remove(mark.id) }
      }
    }

    if files.status(query) != :running { break }

    // Taking one kind of call at a time keeps the search short.
    prove files.stream(file) is some(stream)
        and stream.position(number) == received.size
        and (every id: MarkId { stream.mark_position(number, id) == marked.get(id) })
        and every id in ever_marked { id < stream.marks.size } by {
      cases call
    }
  }

  true
}

// No call opens a closed reader or gives its handle to a new one, for as long as its file is
// remembered. So this holds for any number of calls.
pub fn closed_reader_stays_closed(edit files: FileSystem, closed: Reader, call: Call) -> Bool {
  require files.owns(closed.file.query)
  proved require files.stream(closed.file) is some(stream) and stream.has_closed(closed.number)
  claim if succeeds { result }
  claim if files.stream(closed.file) is some(stream) { stream.has_closed(closed.number) }

  not (make(edit files, call) is :reader(added) and is_reader_of(added, closed.file, closed.number))
}

// No call brings a forgotten file back or gives its handle to a new one, for as long as its query
// runs. So this too holds for any number of calls, and covers the file's readers and marks.
pub fn forgotten_file_stays_forgotten(edit files: FileSystem, gone: File, call: Call) -> Bool {
  require files.owns(gone.query) and files.status(gone.query) == :running
  proved require files.has_made(gone) and files.stream(gone) is none
  claim if succeeds { result }
  claim files.stream(gone) is none
  claim if files.status(gone.query) == :running { files.has_made(gone) }

  not (make(edit files, call) is :file(created) and created.is_same(gone))
}

type NewHandle = file(File) | reader(Reader) | neither

// Makes any call, and returns the file or the reader that it gave out.
fn make(edit files: FileSystem, call: Call) -> NewHandle {
  match call {
    :start_query => _ = files.start_query()
    :cancel(query) => files.cancel(query)
    :end_query(query) => files.end_query(query)
    :create(query, readers) => return :file(files.create(query, readers))
    :add_reader(file) => return :reader(files.add_reader(file))
    :write(file, bytes) => files.write(file, bytes)
    :finish(file) => files.finish(file)
    :read(reader, size) => {
      var buffer = List.filled(size, u8(0))
      _ = files.read(reader, edit buffer)
    }
    :close(reader) => files.close(reader)
    :set_mark(reader) => _ = files.set_mark(reader)
    :return_to(mark) => files.return_to(mark)
    :release(mark) => files.release(mark)
  }

  :neither
}

fn is_reader_of(reader: Reader, file: File, number: Size) -> Bool {
  reader.file.is_same(file) and reader.number == number
}
