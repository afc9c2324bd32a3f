// What it means for a file's blocks, cursors and marks to be those of its stream, and the lemmas
// about that. None of it is compiled.

part of spill

spec fn count_occupants(places: [Cursor?], marks: Marks, index: Int) -> Int {
  places.count(place => place is some(cursor) and cursor.index == index) + marks.count_in(index)
}

// Whether the oldest block that's held, if any, has an open reader or a mark in it.
spec fn Spill.is_trimmed(self) -> Bool {
  @held.size == 0 or count_occupants(@cursors.all, @marks, @recycled) > 0
}

// Whether the file is stored on this device, and keeps no block that it could have given back.
pub spec fn Spill.is_on(self, device: Device) -> Bool {
  opaque

  @has_blocks_on(device) and @is_settled(device.block_size)
}

// Whether the device's count of blocks in use has moved just as this file's count has.
pub spec fn Spill.accounts_for(self, device: Device, before: Spill, device_before: Device) -> Bool {
  device.used - device_before.used == @held.size - before.held.size
}

spec fn Spill.is_settled(self, block_size: Int) -> Bool {
  @is_laid_out(block_size)
    and @is_trimmed()
    and every reader in 0..@cursors.size { not @is_done_with_block(reader, block_size) }
    and has_marks_of(@marks, @stream, block_size)
}

// Whether the marks are those of the stream, cut into blocks of this size.
spec fn has_marks_of(marks: Marks, stream: Stream, block_size: Int) -> Bool {
  opaque

  every reader: Size {
    every mark: MarkId {
      if marks.place(reader, mark) is some(cursor) {
        stream.mark_position(reader, mark) is some(position)
          and stands_at(cursor, position, stream, block_size)
      } else {
        stream.mark_position(reader, mark) is none
      }
    }
  }
}

// Whether a cursor is at this position, and in the first block that it hasn't passed.
spec fn stands_at(cursor: Cursor, position: Int, stream: Stream, block_size: Int) -> Bool {
  start = cursor.index * block_size
  if stream.is_finished and position == stream.bytes.size {
    cursor.offset == 0 and position <= start
  } else {
    cursor.offset < block_size
      and position == start + cursor.offset
      and position <= stream.bytes.size
  }
}

// Whether each block that the file holds is allocated, to this file, for that very place in it, and
// has the bytes that were written there.
spec fn Spill.has_blocks_on(self, device: Device) -> Bool {
  every i in 0..@held.size { @is_stored(@held[i], @recycled + i, device) }
}

spec fn Spill.is_stored(self, held: Held, index: Int, device: Device) -> Bool {
  start = index * device.block_size
  device.label(held.block) == Label { owner: @owner, index }
    and held.size <= device.block_size
    and 0 <= start <= @stream.bytes.size - held.size
    and device.contents(held.block)[..held.size] == @stream.bytes[start..start + held.size]
}

// Whether the blocks' sizes and the cursors are those of the stream, cut into blocks of this size.
spec fn Spill.is_laid_out(self, block_size: Int) -> Bool {
  size = @stream.bytes.size
  @stream.is_finished == @is_finished
    and @stream.positions.size == @cursors.size
    and (size > 0 or (@recycled == 0 and not @has_unstored_bytes))
    and (if @has_unstored_bytes {
      @open_readers == 0
    } else {
      size <= (@recycled + @held.size) * block_size
    })
    and (every i in 0..@held.size {
      0 < @held[i].size == min(block_size, size - (@recycled + i) * block_size)
    })
    and every reader in 0..@cursors.size {
      if @cursors.all[reader] is some(cursor) {
        start = cursor.index * block_size
        if @is_finished and cursor.index == @recycled + @held.size {
          cursor.offset == 0 and @stream.positions[reader] == size
        } else {
          cursor.offset <= block_size
            and start + cursor.offset <= size
            and @stream.positions[reader] == start + cursor.offset
        }
      } else {
        @stream.positions[reader] is none
      }
    }
}

// Whether a reader has had every byte that the block it's in will ever hold.
spec fn Spill.is_done_with_block(self, reader: Int, block_size: Int) -> Bool {
  0 <= reader < @cursors.size
    and @cursors.all[reader] is some(cursor)
    and 0 <= cursor.index - @recycled < @held.size
    and cursor.offset == @held[cursor.index - @recycled].size
    and (cursor.offset == block_size or @is_finished)
}

// Whether the file still holds the block with this index, counting from its start.
pub spec fn Spill.holds_block(self, index: Int) -> Bool {
  @recycled <= index < @recycled + @held.size
}

// What the file's own fields say is what its stream says.
pub proof fn Spill.agrees_with_stream(self, device: Device) {
  require @is_on(device)
  claim if @is_spent() { @blocks_held() == 0 }
  claim @is_finished == @stream.is_finished and @is_spent() == (@stream.unless_spent() is none)
  claim every reader: Size {
    (@cursors.get(reader) is none) == (@stream.position(reader) is none)
  }

  if @open_readers == 0 { @has_no_blocks_without_readers(device) }
}

// A mark can't keep a block once every reader has closed, since its own reader is open.
proof fn Spill.has_no_blocks_without_readers(self, device: Device) {
  require @is_on(device) and @open_readers == 0
  claim @held.size == 0

  if @marks.count_in(@recycled) > 0 {
    (reader, mark) = @marks.one_in(@recycled)
    prove @stream.mark_position(reader, mark) is not none
  }
}

pub proof fn Spill.holds_just_what_it_needs(self, index: Int, device: Device) {
  require @is_on(device)
  claim @holds_block(index) == @stream.needs_block(index, device.block_size)

  if @holds_block(index) and @marks.count_in(@recycled) == 0 {
    prove @recycled * device.block_size <= index * device.block_size < @stream.bytes.size
    prove any reader in 0..@cursors.size {
      @stream.has_yet_to_pass(@stream.positions[reader], (index + 1) * device.block_size)
    }
  }

  if @holds_block(index) and @marks.count_in(@recycled) > 0 {
    (reader, mark) = @marks.one_in(@recycled)
    prove @recycled * device.block_size <= index * device.block_size < @stream.bytes.size
    prove @stream.has_yet_to_pass(
      @stream.mark_position(reader, mark),
      (index + 1) * device.block_size,
    )
  }
}

proof fn marks_survive_append(marks: Marks, stream: Stream, block_size: Int, bytes: [u8]) {
  require has_marks_of(marks, stream, block_size) and not stream.is_finished
  claim has_marks_of(marks, stream.appended(bytes), block_size)
}

proof fn marks_survive_read(
  marks: Marks,
  stream: Stream,
  block_size: Int,
  reader: Int,
  count: Int,
) {
  require has_marks_of(marks, stream, block_size)
  claim has_marks_of(marks, stream.advanced(reader, count), block_size)
}

// A change to one file's blocks leaves every other file stored as it was.
pub proof fn Spill.stays_on(self, owner: Owner, device: Device, before: Device) {
  about @is_on(before), device.changed_only(owner, before)

  require @is_on(before) and device.changed_only(owner, before) and owner != @owner

  claim @is_on(device)
}
