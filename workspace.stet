// The files that one query owns, and how many blocks they hold between them.
//
// A file is forgotten once it's finished and all of its readers have closed, so an id that finds
// nothing stands for such a file.

import idmap { Id, IdMap }
import ./device { Device }
import ./spill { Read, Spill }

pub type FileId = Id<Spill>

pub type Workspace { files: IdMap<Spill> = IdMap.new(), pub readonly blocks_held: Size = 0 }
  claim @blocks_held == @files.values.sum(file => file.blocks_held())
  claim every file in @files.values { file.is_trimmed() }

pub fn Workspace.new() -> Workspace { Workspace {} }

pub fn Workspace.create(edit self, readers: Size) -> FileId { @files.add(Spill.new(readers)) }

// Returns how many of the bytes the device had room for, or none if the file is finished.
pub fn Workspace.append(edit self, edit device: Device, id: FileId, bytes: [u8]) -> Size? {
  claim if result is some(count) and count != bytes.size { device.used == device.block_count }
  claim @blocks_held >= old @blocks_held
  claim device.used - @blocks_held == old device.used - old @blocks_held

  edit file = try @files.get(id)
  if file.is_finished { return none }

  before = file.blocks_held()
  count = file.append(edit device, bytes)
  @blocks_held += file.blocks_held() - before
  count
}

pub fn Workspace.finish(edit self, edit device: Device, id: FileId) {
  claim device.used - @blocks_held == old device.used - old @blocks_held

  edit file = @files.get(id) else return
  before = file.blocks_held()
  file.finish(edit device)
  @blocks_held -= before - file.blocks_held()
  if file.is_spent() { _ = @files.remove(id) }
}

// Returns none if the reader is closed.
pub fn Workspace.read(
  edit self,
  edit device: Device,
  id: FileId,
  reader: Size,
  edit buffer: [u8],
) -> Read? {
  claim device.used - @blocks_held == old device.used - old @blocks_held

  edit file = try @files.get(id)
  if not file.is_open(reader) { return none }

  before = file.blocks_held()
  found = file.read(edit device, reader, edit buffer)
  @blocks_held -= before - file.blocks_held()
  found
}

pub fn Workspace.close(edit self, edit device: Device, id: FileId, reader: Size) {
  claim @blocks_held <= old @blocks_held
  claim device.used - @blocks_held == old device.used - old @blocks_held

  edit file = @files.get(id) else return
  before = file.blocks_held()
  file.close(edit device, reader)
  @blocks_held -= before - file.blocks_held()
  if file.is_spent() { _ = @files.remove(id) }
}

// Gives back every block of every file.
pub fn Workspace.discard(take self, edit device: Device) {
  claim device.used == old device.used - old @blocks_held

  for at, file in @files.values {
    invariant device.used == old device.used - @files.values[..at].sum(done => done.blocks_held())

    file.discard(edit device)
  }
}
