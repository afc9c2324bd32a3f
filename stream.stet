// What a file is to those who use it, with no device or counts. The claims about files are written
// in these terms, and none of it is compiled.

import ./device { Positive }

pub spec data Stream {
  bytes: List<u8>,        // All that has been written.
  positions: List<Int?>,  // How many bytes each reader has had, or none once it has closed.
  is_finished: Bool,
}

pub spec fn Stream.empty(readers: Size) -> Stream {
  Stream { bytes: [], positions: range_list(0, readers).map(_ => some(0)), is_finished: false }
}

pub spec fn Stream.position(self, reader: Int) -> Int? {
  if 0 <= reader < @positions.size { @positions[reader] } else { none }
}

pub spec fn Stream.appended(self, bytes: [u8]) -> Stream {
  Stream { ..self, bytes: @bytes + bytes }
}

pub spec fn Stream.finished(self) -> Stream { Stream { ..self, is_finished: true } }

pub spec fn Stream.advanced(self, reader: Int, count: Int) -> Stream {
  position = @position(reader) else return self
  Stream { ..self, positions: @positions.with_item_at(reader, some(position + count)) }
}

pub spec fn Stream.closed(self, reader: Int) -> Stream {
  if @position(reader) is none { return self }
  Stream { ..self, positions: @positions.with_item_at(reader, none) }
}

// The bytes that have been written and that the reader hasn't had.
pub spec fn Stream.unread(self, reader: Int) -> [u8] {
  if @position(reader) is some(at) and 0 <= at <= @bytes.size { @bytes[at..] } else { [] }
}

// A stream that nobody can write or read any more is forgotten.
pub spec fn Stream.unless_spent(self) -> Stream? {
  if @is_finished and every position in @positions { position is none } { none } else { self }
}

// Whether the block with this index has been written to, and an open reader has yet to pass it. A
// reader passes a block at its last byte, or at the last byte of a finished file.
pub spec fn Stream.needs_block(self, index: Int, block_size: Int) -> Bool {
  0 <= index * block_size < @bytes.size and any reader in 0..@positions.size {
    @positions[reader] is some(position)
      and position < (index + 1) * block_size
      and not (@is_finished and position == @bytes.size)
  }
}

// How many more blocks it takes to append this many bytes.
pub spec fn Stream.blocks_to_append(self, count: Int, block_size: Positive) -> Int {
  if every position in @positions { position is none } { return 0 }
  (@bytes.size + count).ceil_div(block_size) - @bytes.size.ceil_div(block_size)
}
