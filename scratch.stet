// A temporary file system for query spills, on a simulated device.
//
// Each file belongs to a query and declares its readers, and can take more while it has its first
// byte. A block is reused as soon as the last of them has passed it, unless one has marked a place
// that needs it. When the device is full, the query holding the most blocks is canceled.

pub module

must only panic explicitly
must terminate

part running_out

import clock
import idmap { Id, IdMap }
import ./answers { FileError }
import ./counter
import ./device { Device }
import ./marks { MarkId }
import ./stream { Stream }
import ./workspace { FileId, Workspace }

pub type Positive = device.Positive
pub type Read = answers.Read

// These four are handles, which can be copied freely. One that has outlived what it stood for
// never reaches anything else. Each carries its file system's id, and any other refuses it.
pub type Query { system: Int, id: Id<Entry> }
pub type File { pub readonly query: Query, pub readonly readers: Size, id: FileId }
pub type Reader { pub readonly file: File, pub readonly number: Size }
pub type Mark { pub readonly reader: Reader, internal readonly id: MarkId }

Query is Equal
File is Equal
Reader is Equal
Mark is Equal

// This can't move to another module, since an importer couldn't give a trait to its alias here.
pub type Error =
  | canceled      // The query was canceled by a call of `cancel`.
  | out_of_space  // The query was canceled because it held the most blocks of a full device.
  | query_ended
  | file_finished
  | reader_closed
  | mark_released
  | start_gone  // The file's first bytes aren't stored, so it can't take another reader.

Error is Shown {
  fn text(self) -> Text {
    match self {
      :canceled => "the query was canceled"
      :out_of_space => "the query was canceled, as it held the most when scratch space ran out"
      :query_ended => "the query has ended"
      :file_finished => "the file is finished, and can't be written to"
      :reader_closed => "the reader is closed"
      :mark_released => "the mark has been released"
      :start_gone => "the start of the file has gone, so no reader can be added"
    }
  }
}

pub type Status = running | canceled | out_of_space | ended

// A canceled query keeps its entry, with an empty workspace, so that its calls can say why they
// fail. Only `end_query` removes one.
type Entry { status: Status = :running, workspace: Workspace } where status != :ended

pub unique type FileSystem {
  id: Int,  // It's random, since nothing else can tell two new file systems apart.
  device: Device,
  queries: IdMap<Entry> = IdMap.new(),
  queries_started: Size = 0,
}
  // Every block that a file holds is allocated to that file, so no other file has it.
  claim every id: Id<Entry> {
    if @queries.get(id) is some(entry) {
      entry.workspace.query <= @queries_started and entry.workspace.is_on(@device)
    }
  }
  claim every a: Id<Entry> {
    every b: Id<Entry> {
      if a != b and @queries.get(a) is some(first) and @queries.get(b) is some(second) {
        first.workspace.query != second.workspace.query
      }
    }
  }
  // No block is lost: those in use are as many as the queries hold.
  claim @device.used == @queries.values.sum(entry => entry.workspace.blocks_held)
  claim every entry in @queries.values {
    entry.status == :running or entry.workspace.blocks_held == 0
  }
  claim every method {
    @id == old @id
      and @block_size() == (old self).block_size()
      and @block_count() == (old self).block_count()
  }
  // No other call stops a query.
  claim every pub method except [start_query, write, cancel, end_query] {
    every query: Query {
      not @owns(query) or @status(query) == (old self).status(query)
    }
  }

// Makes an empty file system, on a device with this many blocks of this many bytes.
pub fn FileSystem.new(block_size: Positive, block_count: Positive) -> FileSystem uses Random {
  claim never panics
  claim result.block_size() == block_size and result.block_count() == block_count
  claim result.blocks_used() == 0

  // `Random.below` wouldn't do, as it repeats its answers in a test with generated parameters.
  FileSystem { id: clock.random_id(Int.max_value()), device: Device.new(block_size, block_count) }
}

pub fn FileSystem.block_size(self) -> Size { @device.block_size }
pub fn FileSystem.block_count(self) -> Size { @device.block_count }
pub fn FileSystem.blocks_used(self) -> Size { @device.used }

// The most blocks that have ever been in use at once.
pub fn FileSystem.peak_blocks_used(self) -> Size { @device.peak }

// Whether this file system started the query, even if it has ended since. Each call that takes a
// handle requires this, since another file system's handle would reach an unrelated query or file.
pub fn FileSystem.owns(self, query: Query) -> Bool { query.system == @id }

pub fn FileSystem.blocks_held(self, query: Query) -> Size {
  require @owns(query)
  claim never panics

  entry = @queries.get(query.id) else return 0
  entry.workspace.blocks_held
}

pub fn FileSystem.status(self, query: Query) -> Status {
  require @owns(query)
  claim never panics

  @queries.get(query.id)?.status else :ended
}

// Starts a query. Call `end_query` when it's over, even if it was canceled.
pub fn FileSystem.start_query(edit self) -> Query {
  claim never panics except [counter.next]
  claim @owns(result) and (old self).status(result) == :ended and @status(result) == :running
  claim @blocks_held(result) == 0 and @changed_only(result, old self)

  @queries_started = counter.next(@queries_started)
  Query { system: @id, id: @queries.add(Entry { workspace: Workspace.new(@queries_started) }) }
}

// Drops all of a running query's files. Whatever it tries next fails with `:canceled`.
pub fn FileSystem.cancel(edit self, query: Query) {
  require @owns(query)
  claim never panics
  claim @status(query)
    == if (old self).status(query) == :running { :canceled } else { (old self).status(query) }
  claim @dropped_only(query, old self)

  if @status(query) == :running { @stop(query, :canceled) }
}

// Drops any files that the query still has, and forgets it.
pub fn FileSystem.end_query(edit self, query: Query) {
  require @owns(query)
  claim never panics
  claim @status(query) == :ended and @dropped_only(query, old self)

  entry = remove_entry(edit @queries, query.id) else return
  entry.workspace.discard(edit @device)
}

// Makes an empty file. Each of its readers gets all of its bytes, and a block is kept until they
// have all passed it or closed, so close any that turn out not to be needed.
pub fn FileSystem.create(edit self, query: Query, readers: Size = 1) -> File fails Error {
  require @owns(query)
  claim never panics
  claim fails == (@status(query) != :running)
  claim if fails error {
    error == refusal(@status(query)) and identical(self, old self)
  }

  claim if succeeds {
    result.query == query
      and result.readers == readers
      and not (old self).has_made(result)
      and @has_made(result)
      and (old self).stream(result) is none
      and @stream(result) == Stream.empty(readers)
      and @changed_only_file(result, old self)
  }

  edit workspace = workspace_of(edit @queries, query)
  File { query, readers, id: workspace.create(readers) }
}

// Returns one of the file's declared readers, which are numbered from 0. Asking again gives the
// same reader, wherever it has got to.
pub fn File.reader(self, number: Size = 0) -> Reader {
  require number < @readers
  claim never panics
  claim result.file == self and result.number == number

  Reader { file: self, number }
}

// Returns a new reader, which starts at the file's first byte. No block is kept in case of this
// call, so it fails with `:start_gone` if the first one has been recycled, if bytes were written
// while no reader was open, or if the file is finished and has no open reader.
pub fn FileSystem.add_reader(edit self, file: File) -> Reader fails Error {
  require @owns(file.query)
  claim never panics except [counter.next]
  claim if fails error { error == (refusal(@status(file.query)) else :start_gone) }

  // A file that has its first byte gets one more reader, and nothing else changes.
  claim if (old self).stream(file) is some(was) and was.has_start(@block_size()) {
    succeeds
      and result.file == file
      and @stream(file) is some(now)
      and now.has_added(result.number, was)
  } else {
    fails and identical(self, old self)
  }

  claim @changed_only_file(file, old self) and @blocks_used() == (old self).blocks_used()

  edit workspace = workspace_of(edit @queries, file.query)
  number = workspace.add_reader(proof_only(@device), file.id) catch e { fail error_of(e) }
  Reader { file, number }
}

// Whether two handles reach one file. For the handles that `create` returns, that's just `==`.
internal fn File.is_same(self, other: File) -> Bool { @query == other.query and @id == other.id }

// Appends all of the bytes. Each time that it needs a block and none is free, it cancels the query
// holding the most. If that's the file's own query, it fails with `:out_of_space`.
pub fn FileSystem.write(edit self, file: File, bytes: [u8]) fails Error {
  require @owns(file.query)
  claim never panics

  // All of the bytes go on the end of the file, and no other file changes unless it's dropped.
  claim if (old self).stream(file) is some(was) and not was.is_finished {
    if succeeds { @stream(file) == was.appended(bytes) } else { fails :out_of_space }
  } else {
    fails and @stream(file) == (old self).stream(file) and @changed_only(file.query, old self)
  }

  claim @changed_only_file(file, old self)

  // It fails only because its query has stopped or its file is finished, and says which.
  claim if fails error { error == (refusal(@status(file.query)) else :file_finished) }

  // These are README.md's "Running out of space", in its order. running_out.stet defines them.
  spec needed = (old self).blocks_held_after(file, bytes.size)
  claim @canceled_nobody_if_it_fit(file, bytes.size, old self)
  claim @canceled_only_when_full(file.query, needed, old self)
  claim @canceled_the_largest(file.query, old self)
  claim @counted_the_write_so_far(file.query, old self)
  claim @stopped_only_for_space(file.query, old self)

  var rest = bytes
  loop {
    decreases @queries.values.count(entry => entry.status == :running)
    invariant @id == old @id and @block_count() == (old self).block_count()
    invariant @has_written_all_but(rest, file, bytes, old self)
    invariant @changed_only_file(file, old self)
    invariant @status(file.query) != :running or @blocks_held_after(file, rest.size) == needed
    invariant if (old self).has_room_for(file, bytes.size) {
      identical(self, old self) and rest == bytes
    }

    invariant @canceled_only_when_full(file.query, needed, old self)
    invariant @canceled_the_largest(file.query, old self)
    invariant @counted_the_write_so_far(file.query, old self)
    invariant @stopped_only_for_space(file.query, old self)

    edit workspace = workspace_of(edit @queries, file.query)
    count = workspace.append(edit @device, file.id, rest) catch e { fail error_of(e) }
    if count == rest.size { return }

    // This step shortens the search, which every importer's release repeats.
    prove (old self).stream(file) is some(was)
      and @stream(file) == was.appended(bytes[..bytes.size - rest.size + count])

    rest = rest[count..]
    @stop(@largest_query(), :out_of_space)
  }
}

// Says that nothing more will be written, so that the file's readers can reach its end.
pub fn FileSystem.finish(edit self, file: File) fails Error {
  require @owns(file.query)
  claim never panics except [counter.next]
  claim fails == (@status(file.query) != :running)
  claim if fails error { error == refusal(@status(file.query)) }
  claim @stream(file)
    == if (old self).stream(file) is some(was) { was.finished().unless_spent() } else { none }
  claim @changed_only_file(file, old self)

  edit workspace = workspace_of(edit @queries, file.query)
  workspace.finish(edit @device, file.id)
}

// Copies the reader's next bytes to the buffer. It fills the buffer unless there are too few.
pub fn FileSystem.read(edit self, reader: Reader, edit buffer: [u8]) -> Read fails Error {
  require @owns(reader.file.query)
  claim never panics except [counter.next]

  // A file that was dropped never seems to have ended.
  claim if (old self).status(reader.file.query) != :running { fails }
  claim if fails error {
    error == (refusal(@status(reader.file.query)) else :reader_closed)
  }

  // An open reader gets exactly its next bytes, and nothing changes but its position.
  claim if (old self).stream(reader.file) is some(was) and was.position(reader.number) is not none {
    succeeds
      and result.is_right(was, reader.number, buffer, old buffer)
      and @stream(reader.file) == was.advanced(reader.number, result.count())
  } else {
    fails and @stream(reader.file) == (old self).stream(reader.file) and buffer == old buffer
  }

  claim @changed_only_file(reader.file, old self)

  edit workspace = workspace_of(edit @queries, reader.file.query)
  workspace.read(edit @device, reader.file.id, reader.number, edit buffer) catch e {
    fail error_of(e)
  }
}

// Marks the byte where the reader stands. Until it's released, the mark keeps the blocks that a
// reader standing there would.
pub fn FileSystem.set_mark(edit self, reader: Reader) -> Mark fails Error {
  require @owns(reader.file.query)
  claim never panics except [counter.next]
  claim if fails error {
    error == (refusal(@status(reader.file.query)) else :reader_closed)
  }

  // An open reader gets a mark whose id the file has never given out, and nothing else changes.
  claim if (old self).stream(reader.file) is some(was) and was.position(reader.number) is not none {
    succeeds
      and result.reader == reader
      and result.id == was.marks.size
      and @stream(reader.file) == was.marked(reader.number)
  } else {
    fails and @stream(reader.file) == (old self).stream(reader.file)
  }

  claim @changed_only_file(reader.file, old self) and @blocks_used() == (old self).blocks_used()

  edit workspace = workspace_of(edit @queries, reader.file.query)
  id = workspace.set_mark(proof_only(@device), reader.file.id, reader.number) catch e {
    fail error_of(e)
  }

  Mark { reader, id }
}

// Moves the mark's reader to the marked byte, whether that's back or forward. The mark stays.
pub fn FileSystem.return_to(edit self, mark: Mark) fails Error {
  require @owns(mark.reader.file.query)
  claim never panics except [counter.next]

  // It succeeds if the mark is still there, and nothing changes but its reader's position.
  spec reader = mark.reader
  claim if (old self).stream(reader.file) is some(was) and was.position(reader.number) is not none {
    @stream(reader.file) == was.returned(reader.number, mark.id)
      and if was.mark_position(reader.number, mark.id) is none {
        fails :mark_released
      } else {
        succeeds
      }
  } else {
    fails error
      and error == (refusal(@status(reader.file.query)) else :reader_closed)
      and @stream(reader.file) == (old self).stream(reader.file)
  }

  claim @changed_only_file(reader.file, old self) and @blocks_used() <= (old self).blocks_used()

  Reader { file, number } = mark.reader
  edit workspace = workspace_of(edit @queries, file.query)
  workspace.return_to(edit @device, file.id, number, mark.id) catch e { fail error_of(e) }
}

// Gives up a mark, and leaves its reader where it is. It's safe to call at any time, and more than
// once.
pub fn FileSystem.release(edit self, mark: Mark) {
  require @owns(mark.reader.file.query)
  claim never panics except [counter.next]

  spec reader = mark.reader
  claim @stream(reader.file)
    == if (old self).stream(reader.file) is some(was) {
      was.released(reader.number, mark.id)
    } else {
      none
    }

  claim @changed_only_file(reader.file, old self) and @blocks_used() <= (old self).blocks_used()

  Reader { file, number } = mark.reader
  edit entry = @queries.get(file.query.id) else return
  entry.workspace.release(edit @device, file.id, number, mark.id)
}

// Gives up the reader's marks, and whatever it has yet to read. It's safe to call at any time, and
// more than once.
pub fn FileSystem.close(edit self, reader: Reader) {
  require @owns(reader.file.query)
  claim never panics except [counter.next]
  claim @stream(reader.file)
    == if (old self).stream(reader.file) is some(was) {
      was.closed(reader.number).unless_spent()
    } else {
      none
    }

  claim @changed_only_file(reader.file, old self)

  edit entry = @queries.get(reader.file.query.id) else return
  entry.workspace.close(edit @device, reader.file.id, reader.number)
}

// Between any two calls, a file holds a block exactly if an open reader or an unreleased mark has
// yet to pass it.
pub proof fn FileSystem.holds_just_what_it_needs(self, file: File, index: Int) {
  claim @holds_block(file, index)
    == (@stream(file) is some(stream) and stream.needs_block(index, @block_size()))

  if @queries.get(file.query.id) is some(entry) {
    entry.workspace.holds_just_what_it_needs(file.id, index, @device)
  }
}

// Returns a running query's files.
fn workspace_of(queries: IdMap<Entry>, query: Query) -> edit Workspace fails Error {
  edit entry = queries.get(query.id) else fail Error.query_ended
  match entry.status {
    :running => entry.workspace
    :canceled => fail Error.canceled
    :out_of_space => fail Error.out_of_space
    :ended => never
  }
}

table error_of(error: FileError) -> Error {
  :file_finished => :file_finished
  :reader_closed => :reader_closed
  :mark_released => :mark_released
  :start_gone    => :start_gone
}

fn remove_entry(edit queries: IdMap<Entry>, id: Id<Entry>) -> Entry? {
  // IdMap doesn't claim what becomes of its values, and an importer's release needs that.
  claim if (old queries).has(id) {
    identical(queries.values, (old queries).values.swap_removed((old queries).position_of(id)))
  }

  queries.remove(id)
}

// Returns the query that holds the most blocks. Of several, it's the one that started last.
fn FileSystem.largest_query(self) -> Query {
  require @queries.size() > 0

  position = @queries.values.find_max_by(
    entry => (entry.workspace.blocks_held, entry.workspace.query)
  ) else never
  Query { system: @id, id: @queries.id_at(position) }
}

fn FileSystem.stop(edit self, query: Query, status: Status) {
  proved require @owns(query) and @status(query) == :running and status is :canceled | :out_of_space
  proved require if status == :out_of_space {
    @blocks_used() == @block_count() and every other: Query {
      not @owns(other) or @blocks_held(other) <= @blocks_held(query)
    }
  }

  claim @queries.values.count(entry => entry.status == :running)
    < (old @queries).values.count(entry => entry.status == :running)

  edit entry = @queries.at(query.id)
  entry.status = status
  emptied = Workspace.new(entry.workspace.query)
  replace(edit entry.workspace, emptied).discard(edit @device)
}

// The stream of a file, unless it has been forgotten or its query has stopped.
internal spec fn FileSystem.stream(self, file: File) -> Stream? {
  entry = @queries.get(file.query.id) else return none
  if entry.status == :running { entry.workspace.stream(file.id) } else { none }
}

// Whether a running query has had this file, even if it has been forgotten since.
internal spec fn FileSystem.has_made(self, file: File) -> Bool {
  @queries.get(file.query.id) is some(entry) and entry.workspace.has_made(file.id)
}

spec fn FileSystem.holds_block(self, file: File, index: Int) -> Bool {
  @queries.get(file.query.id) is some(entry) and entry.workspace.holds_block(file.id, index)
}

// Whether every other file has the stream that it had in `before`, and every handle that had been
// given out is still taken, unless its query has stopped.
spec fn FileSystem.changed_only_file(self, file: File, before: FileSystem) -> Bool {
  every other: File {
    if @owns(other.query) and @status(other.query) == :running {
      (other.is_same(file) or @stream(other) == before.stream(other))
        and (@has_made(other) or not before.has_made(other))
    }
  }
}

// Whether all of one query's blocks have been freed since `before`, and every other query is as it
// was.
spec fn FileSystem.dropped_only(self, query: Query, before: FileSystem) -> Bool {
  @owns(query)
    and before.owns(query)
    and @blocks_held(query) == 0
    and @blocks_used() == before.blocks_used() - before.blocks_held(query)
    and @changed_only(query, before)
}

// Whether every query but one is as it was in `before`.
spec fn FileSystem.changed_only(self, query: Query, before: FileSystem) -> Bool {
  every other: Query {
    other.id == query.id or identical(@queries.get(other.id), before.queries.get(other.id))
  }
}

// What the calls of a query with this status fail with.
spec fn refusal(status: Status) -> Error? {
  match status {
    :running => none
    :canceled => :canceled
    :out_of_space => :out_of_space
    :ended => :query_ended
  }
}
