// The files that one query owns, and how many blocks they hold between them.
//
// A file is forgotten once it's finished and all of its readers have closed, so an id that finds
// nothing stands for such a file. No id is used twice.

import ./answers { FileError, Read }
import ./device { Block, Device, Owner }
import ./marks { MarkId }
import ./roster { Roster }
import ./spill { Spill }
import ./stream { Stream }

pub type FileId = roster.Number

// They're boxed, so that the gap that a forgotten file leaves is small.
type Files = Roster<Box<Spill>>

pub type Workspace {
  files: Files = Roster.new(),
  pub readonly blocks_held: Size = 0,
  pub readonly query: Size,  // Queries are numbered in the order that they start.
}
  claim @blocks_held == blocks_in(@files)
  claim every id: FileId {
    if @files.get(id) is some(file) { file.owner == Owner { query: @query, file: id } }
  }
  claim every method { @query == old @query }
  claim every method { @files.next_number() >= (old @files).next_number() }

// The stream of a file that hasn't been forgotten.
pub spec fn Workspace.stream(self, id: FileId) -> Stream? {
  if @files.get(id) is some(file) { file.stream } else { none }
}

// Whether `create` has returned this id, even if the file has been forgotten since.
pub spec fn Workspace.has_made(self, id: FileId) -> Bool { id < @files.next_number() }

pub spec fn Workspace.holds_block(self, id: FileId, index: Int) -> Bool {
  @files.get(id) is some(file) and file.holds_block(index)
}

// Whether every file but one is as it was in `before`.
pub spec fn Workspace.changed_only(self, id: FileId, before: Workspace) -> Bool {
  every other: FileId {
    other == id or identical(@files.get(other), before.files.get(other))
  }
}

// Whether every file is stored on this device, in blocks of its own.
pub spec fn Workspace.is_on(self, device: Device) -> Bool {
  opaque

  every id: FileId {
    if @files.get(id) is some(file) { file.is_on(device) }
  }
}

// Whether the device's count of blocks in use has moved just as this query's count has.
pub spec fn Workspace.accounts_for(
  self,
  device: Device,
  before: Workspace,
  device_before: Device,
) -> Bool {
  device.used - device_before.used == @blocks_held - before.blocks_held
}

// Whether every block that another query had in `before` is as it was.
pub spec fn spared_others(query: Size, device: Device, before: Device) -> Bool {
  device.block_size == before.block_size and every block: Block {
    if before.label(block) is some(label) and label.owner.query != query {
      device.kept(block, before)
    }
  }
}

pub fn Workspace.new(query: Size) -> Workspace { Workspace { query } }

pub fn Workspace.create(edit self, readers: Size) -> FileId {
  claim every device: Device {
    if (old self).is_on(device) { @is_on(device) }
  }

  claim (old self).stream(result) is none and @stream(result) == Stream.empty(readers)
  claim not (old self).has_made(result) and @has_made(result)
  claim @changed_only(result, old self)

  id = @files.next_number()
  @files.add(Box.of(Spill.new(readers, Owner { query: @query, file: id })))
  proof total_follows(@files, id, old @files)
  id
}

// Returns how many of the bytes the device had room for.
pub fn Workspace.append(edit self, edit device: Device, id: FileId, bytes: [u8]) -> Size
    fails FileError {
  proved require @is_on(device) and @blocks_held <= device.used
  claim @is_on(device) and spared_others(@query, device, old device) and @changed_only(id, old self)
  claim if (old self).stream(id) is some(was) and not was.is_finished {
    succeeds and result <= bytes.size and @stream(id) == was.appended(bytes[..result])
  } else {
    fails :file_finished and @stream(id) == (old self).stream(id)
  }

  claim if succeeds and result != bytes.size { device.used == device.block_count }
  claim if succeeds and (old self).stream(id) is some(was) {
    result == bytes.size
      or was.blocks_to_append(bytes.size, device.block_size) > device.block_count - old device.used
  }

  claim if succeeds and (old self).stream(id) is some(was) {
    @blocks_held - old @blocks_held == was.blocks_to_append(result, device.block_size)
  }

  claim @blocks_held >= old @blocks_held
  claim @accounts_for(device, old self, old device)

  @change_file(edit device, id, (edit file, edit disk) => {
    if file.is_finished { fail FileError.file_finished }
    file.append(edit disk, bytes)
  }) else fail :file_finished
}

pub fn Workspace.finish(edit self, edit device: Device, id: FileId) {
  proved require @is_on(device)
  claim @is_on(device) and spared_others(@query, device, old device) and @changed_only(id, old self)
  claim @stream(id)
    == if (old self).stream(id) is some(was) { was.finished().unless_spent() } else { none }
  claim @accounts_for(device, old self, old device)

  _ = @change_file(edit device, id, (edit file, edit disk) => file.finish(edit disk))
  @forget_if_spent(proof_only(device), id)
}

// Returns the new reader's number.
pub fn Workspace.add_reader(edit self, device: ProofOnly<Device>, id: FileId) -> Size
    fails FileError {
  proved require @is_on(device)
  claim @is_on(device) and @changed_only(id, old self) and @blocks_held == old @blocks_held
  claim if (old self).stream(id) is some(was) and was.has_start(device.block_size) {
    succeeds and @stream(id) is some(now) and now.has_added(result, was)
  } else {
    fails :start_gone and identical(self, old self)
  }

  edit file = @files.get(id) else fail :start_gone
  number = file.add_reader(device)
  proof total_follows(@files, id, old @files)
  number
}

pub fn Workspace.read(
  edit self,
  edit device: Device,
  id: FileId,
  reader: Size,
  edit buffer: [u8],
) -> Read fails FileError {
  proved require @is_on(device)
  claim @is_on(device) and spared_others(@query, device, old device) and @changed_only(id, old self)
  claim if (old self).stream(id) is some(was) and was.position(reader) is not none {
    succeeds
      and result.is_right(was, reader, buffer, old buffer)
      and @stream(id) == was.advanced(reader, result.count())
  } else {
    fails :reader_closed and @stream(id) == (old self).stream(id) and buffer == old buffer
  }

  claim @accounts_for(device, old self, old device)

  @change_file(edit device, id, (edit file, edit disk) => file.read(edit disk, reader, edit buffer))
    else fail :reader_closed
}

pub fn Workspace.set_mark(edit self, device: ProofOnly<Device>, id: FileId, reader: Size) -> MarkId
    fails FileError {
  proved require @is_on(device)
  claim @is_on(device) and @changed_only(id, old self)
  claim if (old self).stream(id) is some(was) and was.position(reader) is not none {
    succeeds and result == was.marks.size and @stream(id) == was.marked(reader)
  } else {
    fails :reader_closed and @stream(id) == (old self).stream(id)
  }

  edit file = @files.get(id) else fail :reader_closed
  mark = file.set_mark(device, reader)
  proof total_follows(@files, id, old @files)
  mark
}

pub fn Workspace.return_to(edit self, edit device: Device, id: FileId, reader: Size, mark: MarkId)
    fails FileError {
  proved require @is_on(device)
  claim @is_on(device) and spared_others(@query, device, old device) and @changed_only(id, old self)
  claim if (old self).stream(id) is some(was) and was.position(reader) is not none {
    @stream(id) == was.returned(reader, mark)
      and if was.mark_position(reader, mark) is none { fails :mark_released } else { succeeds }
  } else {
    fails :reader_closed and @stream(id) == (old self).stream(id)
  }

  claim @blocks_held <= old @blocks_held
  claim @accounts_for(device, old self, old device)

  @change_file(edit device, id, (edit file, edit disk) => file.return_to(edit disk, reader, mark))
    else fail :reader_closed
}

pub fn Workspace.release(edit self, edit device: Device, id: FileId, reader: Size, mark: MarkId) {
  proved require @is_on(device)
  claim @is_on(device) and spared_others(@query, device, old device) and @changed_only(id, old self)
  claim @stream(id)
    == if (old self).stream(id) is some(was) { was.released(reader, mark) } else { none }
  claim @blocks_held <= old @blocks_held
  claim @accounts_for(device, old self, old device)

  _ = @change_file(edit device, id, (edit file, edit disk) => file.release(edit disk, reader, mark))
}

pub fn Workspace.close(edit self, edit device: Device, id: FileId, reader: Size) {
  proved require @is_on(device)
  claim @is_on(device) and spared_others(@query, device, old device) and @changed_only(id, old self)
  claim @stream(id)
    == if (old self).stream(id) is some(was) { was.closed(reader).unless_spent() } else { none }
  claim @blocks_held <= old @blocks_held
  claim @accounts_for(device, old self, old device)

  _ = @change_file(edit device, id, (edit file, edit disk) => file.close(edit disk, reader))
  @forget_if_spent(proof_only(device), id)
}

// Gives back every block of every file.
pub fn Workspace.discard(take self, edit device: Device) {
  proved require @is_on(device)
  claim spared_others(@query, device, old device)
  claim device.used == old device.used - old @blocks_held

  ids = @files.numbers()
  proof @files.sum_by_numbers(ids, file => file.blocks_held())
  for at, id in ids {
    invariant device.used == old device.used - ids[..at].sum(done => blocks_of(@files, done))
    invariant every i in at..ids.size { @files.get(ids[i]) is some(left) and left.is_on(device) }

    file = @files.get(id) else never
    file.discard(edit device)
  }
}

// Makes a call on one file, and counts the blocks that it takes or frees. It returns none if the
// file has been forgotten.
inline fn Workspace.change_file<T, E>(
  edit self,
  edit device: Device,
  id: FileId,
  call: fn(edit Spill, edit Device) -> T fails E,
) -> T? fails E {
  proved require @is_on(device)

  edit file = try @files.get(id)
  before = file.blocks_held()
  answer = call(edit file, edit device) catch error {
    // A call that fails has taken and freed nothing.
    proof total_follows(@files, id, old @files)
    fail error
  }

  proof total_follows(@files, id, old @files)
  @blocks_held += file.blocks_held() - before
  answer
}

inline fn Workspace.forget_if_spent(edit self, device: ProofOnly<Device>, id: FileId) {
  proved require @is_on(device)
  claim @is_on(device) and @changed_only(id, old self) and @blocks_held == old @blocks_held
  claim @stream(id) == if (old self).stream(id) is some(was) { was.unless_spent() } else { none }

  file = @files.get(id) else return
  proof file.agrees_with_stream(device)
  if file.is_spent() {
    _ = @files.remove(id)

    // A spent file holds no blocks, so the total stands without it.
    proof total_follows(@files, id, old @files)
  }
}

spec fn blocks_in(files: Files) -> Int {
  opaque

  files.sum(file => file.blocks_held())
}

spec fn blocks_of(files: Files, id: Int) -> Int { files.amount_at(id, file => file.blocks_held()) }

// A change to one file changes the total by just that file's blocks.
proof fn total_follows(files: Files, id: FileId, before: Files) {
  require files.changed_only(id, before) and files.next_number() >= before.next_number()
  claim blocks_in(files) - blocks_of(files, id) == blocks_in(before) - blocks_of(before, id)
  claim blocks_in(files) >= 0

  files.sum_follows(id, before, file => file.blocks_held())
}

// A change to one query's blocks leaves every other query's files stored as they were.
pub proof fn Workspace.stays_on(self, query: Size, device: Device, before: Device) {
  about @is_on(before), spared_others(query, device, before)

  require @is_on(before) and spared_others(query, device, before) and query != @query

  claim @is_on(device)
}

pub proof fn Workspace.holds_just_what_it_needs(self, id: FileId, index: Int, device: Device) {
  require @is_on(device)
  claim @holds_block(id, index)
    == (@stream(id) is some(stream) and stream.needs_block(index, device.block_size))
  claim if @holds_block(id, index) { @blocks_held > 0 }

  prove blocks_of(@files, id) <= blocks_in(@files) by {
    prove id >= @files.next_number() or range_list(0, @files.next_number())[id] == id
  }

  if @files.get(id) is some(file) { file.holds_just_what_it_needs(index, device) }
}
