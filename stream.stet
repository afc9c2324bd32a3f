// What a file is to those who use it, with no device or counts. The claims about files are written
// in these terms, and none of it is compiled.

import ./device { Positive }

pub spec data Bookmark { reader: Int, position: Int }

pub spec data Stream {
  bytes: List<u8>,         // All that has been written.
  positions: List<Int?>,   // How many bytes are behind each reader, or none once it has closed.
  marks: List<Bookmark?>,  // Each mark that has been set, in order, or none once it's released.
  is_finished: Bool,
}

pub spec fn Stream.empty(readers: Size) -> Stream {
  Stream {
    bytes: [],
    positions: range_list(0, readers).map(_ => some(0)),
    marks: [],
    is_finished: false,
  }
}

pub spec fn Stream.position(self, reader: Int) -> Int? {
  if 0 <= reader < @positions.size { @positions[reader] } else { none }
}

// Whether the stream has had this reader, and it has closed.
pub spec fn Stream.has_closed(self, reader: Int) -> Bool {
  0 <= reader < @positions.size and @positions[reader] is none
}

pub spec fn Stream.appended(self, bytes: [u8]) -> Stream {
  Stream { ..self, bytes: @bytes + bytes }
}

pub spec fn Stream.finished(self) -> Stream { Stream { ..self, is_finished: true } }

pub spec fn Stream.with_new_reader(self) -> Stream {
  Stream { ..self, positions: @positions + [some(0)] }
}

// Whether the only change since `before` is a new reader at the first byte, with no marks and a
// number that no reader has had.
pub spec fn Stream.has_added(self, reader: Int, before: Stream) -> Bool {
  self == before.with_new_reader()
    and reader == before.positions.size
    and every mark: Int { @mark_position(reader, mark) is none }
}

pub spec fn Stream.advanced(self, reader: Int, count: Int) -> Stream {
  position = @position(reader) else return self
  Stream { ..self, positions: @positions.with_item_at(reader, some(position + count)) }
}

pub spec fn Stream.closed(self, reader: Int) -> Stream {
  if @position(reader) is none { return self }
  Stream { ..self, positions: @positions.with_item_at(reader, none) }
}

// Where one of a reader's marks is, unless it has been released or the reader has closed.
pub spec fn Stream.mark_position(self, reader: Int, mark: Int) -> Int? {
  if @position(reader) is none or not 0 <= mark < @marks.size { return none }
  if @marks[mark] is some(found) and found.reader == reader { found.position } else { none }
}

pub spec fn Stream.marked(self, reader: Int) -> Stream {
  position = @position(reader) else return self
  Stream { ..self, marks: @marks + [some(Bookmark { reader, position })] }
}

pub spec fn Stream.returned(self, reader: Int, mark: Int) -> Stream {
  position = @mark_position(reader, mark) else return self
  Stream { ..self, positions: @positions.with_item_at(reader, some(position)) }
}

pub spec fn Stream.released(self, reader: Int, mark: Int) -> Stream {
  if @mark_position(reader, mark) is none { return self }
  Stream { ..self, marks: @marks.with_item_at(mark, none) }
}

// The bytes that have been written and are ahead of the reader.
pub spec fn Stream.unread(self, reader: Int) -> [u8] {
  if @position(reader) is some(at) and 0 <= at <= @bytes.size { @bytes[at..] } else { [] }
}

// A stream that nobody can write or read any more is forgotten.
pub spec fn Stream.unless_spent(self) -> Stream? {
  if @is_finished and every position in @positions { position is none } { none } else { self }
}

// Whether the block with this index has been written to, and an open reader or an unreleased mark
// has yet to pass it.
pub spec fn Stream.needs_block(self, index: Int, block_size: Int) -> Bool {
  end = (index + 1) * block_size
  has_reader = any reader in 0..@positions.size { @has_yet_to_pass(@positions[reader], end) }
  has_mark = any reader: Size {
    any mark: Size { @has_yet_to_pass(@mark_position(reader, mark), end) }
  }

  0 <= index * block_size < @bytes.size and (has_reader or has_mark)
}

// Whether a new reader could have every byte: there are none yet, or the first block is still
// needed.
pub spec fn Stream.has_start(self, block_size: Int) -> Bool {
  @bytes.size == 0 or @needs_block(0, block_size)
}

// A block is passed at its end, or at the end of a finished file.
pub spec fn Stream.has_yet_to_pass(self, place: Int?, block_end: Int) -> Bool {
  place is some(position)
    and position < block_end
    and not (@is_finished and position == @bytes.size)
}

// How many more blocks it takes to append this many bytes.
pub spec fn Stream.blocks_to_append(self, count: Int, block_size: Positive) -> Int {
  if every position in @positions { position is none } { return 0 }
  (@bytes.size + count).ceil_div(block_size) - @bytes.size.ceil_div(block_size)
}
