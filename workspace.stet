// The files that one query owns, and how many blocks they hold between them.
//
// A file is forgotten once it's finished and all of its readers have closed, so an id that finds
// nothing stands for such a file.

import idmap { Id, IdMap }
import ./device { Block, Device, Owner }
import ./marks { MarkId }
import ./spill { Read, Spill }
import ./stream { Stream }

pub type FileId = Id<Spill>

pub type Workspace {
  files: IdMap<Spill> = IdMap.new(),
  pub readonly blocks_held: Size = 0,
  pub readonly query: Size,  // Queries are numbered in the order that they start.
}
  claim @blocks_held == @files.values.sum(file => file.blocks_held())
  claim every id: FileId {
    if @files.get(id) is some(file) { file.owner == Owner { query: @query, file: id.number() } }
  }
  claim every method { @query == old @query }

// The stream of a file that hasn't been forgotten.
pub spec fn Workspace.stream(self, id: FileId) -> Stream? {
  if @files.get(id) is some(file) { file.stream } else { none }
}

pub spec fn Workspace.holds_block(self, id: FileId, index: Int) -> Bool {
  @files.get(id) is some(file) and file.holds_block(index)
}

// Whether every file but one is as it was in `before`.
pub spec fn Workspace.changed_only(self, id: FileId, before: Workspace) -> Bool {
  every other: FileId {
    other == id or identical(@files.get(other), before.files.get(other))
  }
}

// Whether every file is stored on this device, in blocks of its own.
pub spec fn Workspace.is_on(self, device: Device) -> Bool {
  opaque

  every id: FileId {
    if @files.get(id) is some(file) { file.is_on(device) }
  }
}

// Whether every block that another query had in `before` is as it was.
pub spec fn spared_others(query: Size, device: Device, before: Device) -> Bool {
  device.block_size == before.block_size and every block: Block {
    if before.label(block) is some(label) and label.owner.query != query {
      device.kept(block, before)
    }
  }
}

pub fn Workspace.new(query: Size) -> Workspace { Workspace { query } }

pub fn Workspace.create(edit self, readers: Size) -> FileId {
  claim every device: Device {
    if (old self).is_on(device) { @is_on(device) }
  }

  claim (old self).stream(result) is none and @stream(result) == Stream.empty(readers)
  claim @changed_only(result, old self)

  @files.add_by(id => Spill.new(readers, Owner { query: @query, file: id.number() }))
}

// Returns how many of the bytes the device had room for, or none if the file is finished.
pub fn Workspace.append(edit self, edit device: Device, id: FileId, bytes: [u8]) -> Size? {
  proved require @is_on(device) and @blocks_held <= device.used
  claim @is_on(device) and spared_others(@query, device, old device) and @changed_only(id, old self)
  claim if (old self).stream(id) is some(was) and not was.is_finished {
    result is some(count) and count <= bytes.size and @stream(id) == was.appended(bytes[..count])
  } else {
    result is none and @stream(id) == (old self).stream(id)
  }

  claim if result is some(count) and count != bytes.size { device.used == device.block_count }
  claim if (old self).stream(id) is some(was) and result is some(count) {
    count == bytes.size
      or was.blocks_to_append(bytes.size, device.block_size) > device.block_count - old device.used
  }

  claim if (old self).stream(id) is some(was) and result is some(count) {
    @blocks_held - old @blocks_held == was.blocks_to_append(count, device.block_size)
  }

  claim @blocks_held >= old @blocks_held
  claim device.used - @blocks_held == old device.used - old @blocks_held

  edit file = try @files.get(id)
  if file.is_finished { return none }

  before = file.blocks_held()
  count = file.append(edit device, bytes)
  @blocks_held += file.blocks_held() - before
  count
}

pub fn Workspace.finish(edit self, edit device: Device, id: FileId) {
  proved require @is_on(device)
  claim @is_on(device) and spared_others(@query, device, old device) and @changed_only(id, old self)
  claim @stream(id)
    == if (old self).stream(id) is some(was) { was.finished().unless_spent() } else { none }
  claim device.used - @blocks_held == old device.used - old @blocks_held

  edit file = @files.get(id) else return
  before = file.blocks_held()
  file.finish(edit device)
  @blocks_held -= before - file.blocks_held()
  proof file.agrees_with_stream(device)
  if file.is_spent() { forget(edit @files, id) }
}

// Returns the new reader's number, or none if the file's first byte has gone.
pub fn Workspace.add_reader(edit self, device: ProofOnly<Device>, id: FileId) -> Size? {
  proved require @is_on(device)
  claim @is_on(device) and @changed_only(id, old self) and @blocks_held == old @blocks_held
  claim if (old self).stream(id) is some(was) and was.has_start(device.block_size) {
    result is some(number) and @stream(id) is some(now) and now.has_added(number, was)
  } else {
    result is none and identical(self, old self)
  }

  edit file = try @files.get(id)
  file.add_reader(device)
}

// Returns none if the reader is closed.
pub fn Workspace.read(
  edit self,
  edit device: Device,
  id: FileId,
  reader: Size,
  edit buffer: [u8],
) -> Read? {
  proved require @is_on(device)
  claim @is_on(device) and spared_others(@query, device, old device) and @changed_only(id, old self)
  claim if (old self).stream(id) is some(was) and was.position(reader) is not none {
    result is some(found)
      and found.is_right(was, reader, buffer, old buffer)
      and @stream(id) == was.advanced(reader, found.count())
  } else {
    result is none and @stream(id) == (old self).stream(id) and buffer == old buffer
  }

  claim device.used - @blocks_held == old device.used - old @blocks_held

  edit file = try @files.get(id)
  before = file.blocks_held()
  found = file.read(edit device, reader, edit buffer)
  @blocks_held -= before - file.blocks_held()
  found
}

// Returns none if the reader is closed.
pub fn Workspace.set_mark(
  edit self,
  device: ProofOnly<Device>,
  id: FileId,
  reader: Size,
) -> MarkId? {
  proved require @is_on(device)
  claim @is_on(device) and @changed_only(id, old self)
  claim if (old self).stream(id) is some(was) and was.position(reader) is not none {
    result is some(mark) and mark == was.marks.size and @stream(id) == was.marked(reader)
  } else {
    result is none and @stream(id) == (old self).stream(id)
  }

  edit file = try @files.get(id)
  if not file.is_open(reader) { return none }

  file.set_mark(reader)
}

// Returns whether the mark was still there, or none if the reader is closed.
pub fn Workspace.return_to(
  edit self,
  edit device: Device,
  id: FileId,
  reader: Size,
  mark: MarkId,
) -> Bool? {
  proved require @is_on(device)
  claim @is_on(device) and spared_others(@query, device, old device) and @changed_only(id, old self)
  claim if (old self).stream(id) is some(was) and was.position(reader) is not none {
    result == (was.mark_position(reader, mark) is not none)
      and @stream(id) == was.returned(reader, mark)
  } else {
    result is none and @stream(id) == (old self).stream(id)
  }

  claim @blocks_held <= old @blocks_held
  claim device.used - @blocks_held == old device.used - old @blocks_held

  edit file = try @files.get(id)
  if not file.is_open(reader) { return none }

  before = file.blocks_held()
  has_returned = file.return_to(edit device, reader, mark)
  @blocks_held -= before - file.blocks_held()
  has_returned
}

pub fn Workspace.release(edit self, edit device: Device, id: FileId, reader: Size, mark: MarkId) {
  proved require @is_on(device)
  claim @is_on(device) and spared_others(@query, device, old device) and @changed_only(id, old self)
  claim @stream(id)
    == if (old self).stream(id) is some(was) { was.released(reader, mark) } else { none }
  claim @blocks_held <= old @blocks_held
  claim device.used - @blocks_held == old device.used - old @blocks_held

  edit file = @files.get(id) else return
  before = file.blocks_held()
  file.release(edit device, reader, mark)
  @blocks_held -= before - file.blocks_held()
}

pub fn Workspace.close(edit self, edit device: Device, id: FileId, reader: Size) {
  proved require @is_on(device)
  claim @is_on(device) and spared_others(@query, device, old device) and @changed_only(id, old self)
  claim @stream(id)
    == if (old self).stream(id) is some(was) { was.closed(reader).unless_spent() } else { none }
  claim @blocks_held <= old @blocks_held
  claim device.used - @blocks_held == old device.used - old @blocks_held

  edit file = @files.get(id) else return
  before = file.blocks_held()
  file.close(edit device, reader)
  @blocks_held -= before - file.blocks_held()
  proof file.agrees_with_stream(device)
  if file.is_spent() { forget(edit @files, id) }
}

// Gives back every block of every file.
pub fn Workspace.discard(take self, edit device: Device) {
  proved require @is_on(device)
  claim spared_others(@query, device, old device)
  claim device.used == old device.used - old @blocks_held

  proof @by_position(device)
  for at, file in @files.values {
    invariant device.used == old device.used - @files.values[..at].sum(done => done.blocks_held())
    invariant every i in at..@files.values.size { @files.values[i].is_on(device) }

    file.discard(edit device)
  }
}

fn forget(edit files: IdMap<Spill>, id: FileId) {
  proved require files.has(id)
  claim files.values.sum(file => file.blocks_held())
    == (old files).values.sum(file => file.blocks_held()) - (old files).at(id).blocks_held()

  spec (before, at) = (files.values, files.position_of(id))
  _ = files.remove(id)

  // IdMap doesn't claim what becomes of its values, and an importer's release needs these steps.
  prove identical(files.values, before.swap_removed(at)) by {
    prove every i in 0..files.values.size { i == at or identical(files.values[i], before[i]) }
    prove at == files.values.size or identical(files.values[at], before[before.size - 1])
  }
}

// What's known of the files by their ids is also known by their positions.
proof fn Workspace.by_position(self, device: Device) {
  require @is_on(device)
  claim every i in 0..@files.values.size {
    @files.values[i].is_on(device)
      and @files.values[i].owner == Owner { query: @query, file: @files.id_at(i).number() }
  } by {
    prove identical(@files.get(@files.id_at(i)), some(@files.values[i]))
  }

  claim every j in 0..@files.values.size {
    every i in 0..j { @files.id_at(i).number() != @files.id_at(j).number() }
  }
}

// A change to one query's blocks leaves every other query's files stored as they were.
pub proof fn Workspace.stays_on(self, query: Size, device: Device, before: Device) {
  about @is_on(before), spared_others(query, device, before)

  require @is_on(before) and spared_others(query, device, before) and query != @query

  claim @is_on(device)
}

pub proof fn Workspace.holds_just_what_it_needs(self, id: FileId, index: Int, device: Device) {
  require @is_on(device)
  claim @holds_block(id, index)
    == (@stream(id) is some(stream) and stream.needs_block(index, device.block_size))

  if @files.get(id) is some(file) { file.holds_just_what_it_needs(index, device) }
}
