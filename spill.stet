// One temporary file: the blocks that it still holds, and where its readers and marks are.
//
// Each block counts its occupants, which are the open readers and the marks that are in it. A
// reader only goes back to a mark, and is only added while the first block is there. So the oldest
// block has been passed for good once its count is zero, and nothing has to search for the slowest
// reader or the earliest mark.
//
// The terms that its claims use are in spill_layout.stet, with their lemmas.

part spill_layout

import ./answers { FileError, Read }
import ./counter
import ./cursors { Cursor, Cursors }
import ./device { Block, Device, Label, Owner, Positive }
import ./marks { MarkId, Marks }
import ./shrinking { should_shrink }
import ./stream { Stream }

// A block of the file, with the number of bytes and of readers and marks that are in it.
type Held { block: Block, size: Size, occupants: Size }

pub type Spill {
  held: Deque<Held> = Deque(),
  most_held: Size = 0,  // How large `held` has been since it last shrank.
  recycled: Size = 0,   // How many blocks came before those in `held`.
  cursors: Cursors,
  marks: Marks = Marks.new(),
  open_readers: Size,
  caught_up: Size,  // How many readers and marks have passed every block, and wait at the next one.
  has_unstored_bytes: Bool = false,  // Whether any were written while no reader was open.
  pub readonly is_finished: Bool = false,
  pub readonly owner: ProofOnly<Owner>,
  pub readonly stream: ProofOnly<Stream>,
}
  // No open reader is in or before a recycled block.
  claim every place in @cursors.all {
    if place is some(cursor) { @recycled <= cursor.index <= @recycled + @held.size }
  }
  // Nor is any mark.
  claim every index: Int {
    @recycled <= index <= @recycled + @held.size or @marks.count_in(index) == 0
  }
  // The counts agree with the cursors and the marks.
  claim every i in 0..@held.size {
    @held[i].occupants == count_occupants(@cursors.all, @marks, @recycled + i)
  }
  claim @caught_up == count_occupants(@cursors.all, @marks, @recycled + @held.size)
  claim @open_readers == @cursors.all.count(place => place is not none)
  claim @marks.next_id() == @stream.marks.size
  // No mark waits for a reader that has yet to be added.
  claim every mark in @stream.marks {
    if mark is some(found) { found.reader < @cursors.size }
  }
  claim every method except [occupants_of] { @owner == old @owner }

pub fn Spill.new(readers: Size, owner: Owner) -> Spill {
  claim result.blocks_held() == 0 and result.owner == owner
  claim result.stream == Stream.empty(readers)
  claim every device: Device { result.is_on(device) }

  Spill {
    cursors: Cursors.new(readers),
    open_readers: readers,
    caught_up: readers,
    owner: proof_only(owner),
    stream: proof_only(Stream.empty(readers)),
  }
}

pub fn Spill.blocks_held(self) -> Size { @held.size }

// Whether nobody can write to the file or read it any more.
pub fn Spill.is_spent(self) -> Bool { @is_finished and @open_readers == 0 }

// Appends as many of the bytes as the device has room for, and returns how many that was.
pub fn Spill.append(edit self, edit device: Device, bytes: [u8]) -> Size {
  require not @is_finished
  proved require @is_on(device)
  claim @is_on(device) and device.changed_only(@owner, old device)
  claim result == bytes.size or (result < bytes.size and device.used == device.block_count)
  claim @stream == (old @stream).appended(bytes[..result])
  claim if (old @stream).blocks_to_append(bytes.size, device.block_size)
      <= device.block_count - old device.used {
    result == bytes.size
  }

  claim @blocks_held() >= (old self).blocks_held()
  claim @blocks_held() - (old self).blocks_held()
    == (old @stream).blocks_to_append(result, device.block_size)
  claim @accounts_for(device, old self, old device)

  // Nobody is left to read them, so they needn't be stored.
  if @open_readers == 0 {
    proof marks_survive_append(@marks, @stream, device.block_size, bytes)
    proof @has_no_blocks_without_readers(device)
    @stream = proof_only(@stream.appended(bytes))
    if not bytes.is_empty() { @has_unstored_bytes = true }
    return bytes.size
  }

  spec (block_size, end) = (device.block_size, @recycled + @held.size)

  // The stream ends in the last block that the file has taken.
  prove (end - 1) * block_size < @stream.bytes.size <= end * block_size
  prove @stream.bytes.size.ceil_div(block_size) == end

  var done = 0
  while done < bytes.size {
    decreases bytes.size - done
    invariant 0 <= done <= bytes.size and @stream == (old @stream).appended(bytes[..done])
    invariant @has_blocks_on(device) and device.changed_only(@owner, old device)
    invariant @is_settled(block_size)
    invariant @accounts_for(device, old self, old device)

    if @held.is_empty() or @held[@held.size - 1].size == device.block_size {
      prove @stream.bytes.size == (@recycled + @held.size) * block_size
      prove (old @stream.bytes.size + bytes.size).ceil_div(block_size) > @recycled + @held.size

      // This step shortens the search, which every importer's release repeats.
      prove (old @stream).blocks_to_append(bytes.size, block_size) > device.used - old device.used

      spec label = Label { owner: @owner, index: @recycled + @held.size }
      block = device.allocate(proof_only(label)) else break
      @held.push_back(Held { block, size: 0, occupants: replace(edit @caught_up, 0) })
    }

    // The last block is none of the others, so writing to it leaves them as they were.
    prove @has_blocks_on(device)
    prove every i in 0..@held.size - 1 { @held[i].block != @held[@held.size - 1].block }
    prove @stream.bytes.size
      == (@recycled + @held.size - 1) * block_size + @held[@held.size - 1].size
    edit last = @held[@held.size - 1]
    count: Positive = min(device.block_size - last.size, bytes.size - done)
    device.write(last.block, last.size, bytes[done..done + count])
    last.size += count
    proof marks_survive_append(@marks, @stream, block_size, bytes[done..done + count])
    @stream = proof_only(@stream.appended(bytes[done..done + count]))
    done += count
    prove @is_stored(@held[@held.size - 1], @recycled + @held.size - 1, device)
    prove every i in 0..@held.size - 1 { @is_stored(@held[i], @recycled + i, device) }
    prove @is_laid_out(block_size)
  }

  // These steps shorten the search, which every importer's release repeats.
  prove (@recycled + @held.size - 1) * block_size
    < @stream.bytes.size
    <= (@recycled + @held.size) * block_size
  prove @stream.bytes.size.ceil_div(block_size) == @recycled + @held.size
  done
}

// Ends the file. Its last block can't grow now, so whoever has read all of it has passed it.
pub fn Spill.finish(edit self, edit device: Device) {
  proved require @is_on(device)
  claim @is_on(device) and device.changed_only(@owner, old device)
  claim @blocks_held() <= (old self).blocks_held()
  claim @accounts_for(device, old self, old device)
  claim @stream == (old @stream).finished()

  if @is_finished { return }

  @is_finished = true
  @stream = proof_only(@stream.finished())
  if @marks.is_used() { @pass_marks_at_end(edit device) }
  readers = @cursors.readers()
  for at, reader in readers {
    invariant @is_laid_out(device.block_size) and @is_trimmed()
    invariant every other in 0..@cursors.size {
      if @is_done_with_block(other, device.block_size) { readers[at..].has(other) }
    }

    cursor = @cursors.get(reader) else continue
    if @held.get(cursor.index - @recycled)?.size == cursor.offset {
      @pass_block(edit device, reader)
    }
  }
}

// Adds a reader at the first byte, and returns its number.
pub fn Spill.add_reader(edit self, device: ProofOnly<Device>) -> Size fails FileError {
  proved require @is_on(device)
  claim @is_on(device) and @blocks_held() == (old self).blocks_held()
  claim if (old @stream).has_start(device.block_size) {
    succeeds and @stream.has_added(result, old @stream)
  } else {
    fails :start_gone and identical(self, old self)
  }

  proof @holds_just_what_it_needs(0, device)
  if @recycled > 0 or @has_unstored_bytes { fail :start_gone }

  number = @cursors.add()
  @stream = proof_only(@stream.with_new_reader())
  @open_readers = counter.next(@open_readers)
  @occupants_of(0) = counter.next(@occupants_of(0))
  number
}

// Fills as much of the buffer as it can with the reader's next bytes.
pub fn Spill.read(edit self, edit device: Device, reader: Size, edit buffer: [u8]) -> Read
    fails FileError {
  proved require @is_on(device)
  claim @is_on(device) and device.changed_only(@owner, old device)
  claim @blocks_held() <= (old self).blocks_held()
  claim @accounts_for(device, old self, old device)
  claim if (old @stream).position(reader) is not none {
    succeeds
      and result.is_right(old @stream, reader, buffer, old buffer)
      and @stream == (old @stream).advanced(reader, result.count())
  } else {
    fails :reader_closed and identical(self, old self) and buffer == old buffer
  }

  var cursor = @cursor_of(reader)
  var done = 0
  loop {
    invariant reader < @cursors.size and @cursors.all[reader] == cursor
    invariant @stream == (old @stream).advanced(reader, done)
    invariant done == 0 or 0 < done < buffer.size
    invariant buffer[..done] == (old @stream).unread(reader)[..done]
    invariant buffer[done..] == (old buffer)[done..]
    invariant @is_on(device) and device.changed_only(@owner, old device)

    Held { block, size, .. } = @held.get(cursor.index - @recycled) else break
    if cursor.offset == size { break }

    prove cursor.offset < size
    count = min(size - cursor.offset, buffer.size - done)
    device.read(block, cursor.offset, edit buffer[done..done + count])
    cursor.offset += count
    @cursors.set(reader, cursor)

    // This step shortens the search, which every importer's release repeats.
    proof marks_survive_read(@marks, @stream, device.block_size, reader, count)
    @stream = proof_only(@stream.advanced(reader, count))
    done += count
    if cursor.offset == size and (size == device.block_size or @is_finished) {
      @pass_block(edit device, reader)
    }

    if done == buffer.size { return :bytes(done) }
    cursor = @cursors.get(reader) else never
  }

  if done > 0 { :bytes(done) } else if @is_finished { :end } else { :not_yet }
}

// Marks the place where a reader stands.
pub fn Spill.set_mark(edit self, device: ProofOnly<Device>, reader: Size) -> MarkId
    fails FileError {
  proved require @is_on(device)
  claim @is_on(device) and @blocks_held() == (old self).blocks_held()
  claim if (old @stream).position(reader) is not none {
    succeeds and @stream == (old @stream).marked(reader) and result == old @stream.marks.size
  } else {
    fails :reader_closed and identical(self, old self)
  }

  cursor = @cursor_of(reader)
  @stream = proof_only(@stream.marked(reader))
  @occupants_of(cursor.index) = counter.next(@occupants_of(cursor.index))
  @marks.add(reader, cursor)
}

// Moves a reader to one of its marks.
pub fn Spill.return_to(edit self, edit device: Device, reader: Size, mark: MarkId) fails FileError {
  proved require @is_on(device)
  claim @is_on(device) and device.changed_only(@owner, old device)
  claim @blocks_held() <= (old self).blocks_held()
  claim @accounts_for(device, old self, old device)
  claim if (old @stream).position(reader) is none {
    fails :reader_closed and identical(self, old self)
  } else if (old @stream).mark_position(reader, mark) is none {
    fails :mark_released and identical(self, old self)
  } else {
    succeeds and @stream == (old @stream).returned(reader, mark)
  }

  from = @cursor_of(reader)
  to = @marks.get(reader, mark) else fail :mark_released
  proof @marks.counts(reader, mark)
  @stream = proof_only(@stream.returned(reader, mark))
  prove has_marks_of(@marks, @stream, device.block_size)
  @cursors.set(reader, to)
  @occupants_of(from.index) -= 1
  @occupants_of(to.index) = counter.next(@occupants_of(to.index))
  @recycle_passed(edit device)
}

// Releases a mark, so that no block waits for it. It does nothing if the mark has gone.
pub fn Spill.release(edit self, edit device: Device, reader: Size, mark: MarkId) {
  proved require @is_on(device)
  claim @is_on(device) and device.changed_only(@owner, old device)
  claim @blocks_held() <= (old self).blocks_held()
  claim @accounts_for(device, old self, old device)
  claim @stream == (old @stream).released(reader, mark)

  cursor = @marks.remove(reader, mark) else return
  @stream = proof_only(@stream.released(reader, mark))
  @occupants_of(cursor.index) -= 1
  @recycle_passed(edit device)
}

// Closes a reader and releases its marks. It does nothing if the reader is closed.
pub fn Spill.close(edit self, edit device: Device, reader: Size) {
  proved require @is_on(device)
  claim @is_on(device) and device.changed_only(@owner, old device)
  claim @stream == (old @stream).closed(reader) and @blocks_held() <= (old self).blocks_held()
  claim @accounts_for(device, old self, old device)

  cursor = @cursors.remove(reader) else return
  @stream = proof_only(@stream.closed(reader))
  @open_readers -= 1
  @occupants_of(cursor.index) -= 1
  if @marks.is_used() {
    released = @marks.remove_all(reader)
    for at, marked in released {
      invariant @held.size == old @held.size
      invariant every i in 0..@held.size {
        @held[i].block == (old @held)[i].block
          and @held[i].size == (old @held)[i].size
          and @held[i].occupants
            == count_occupants(@cursors.all, @marks, @recycled + i)
              + released[at..].count(left => left.index == @recycled + i)
      }

      invariant @caught_up
        == count_occupants(@cursors.all, @marks, @recycled + @held.size)
          + released[at..].count(left => left.index == @recycled + @held.size)

      prove (old @marks).count_in(marked.index) > @marks.count_in(marked.index)
      prove @recycled <= marked.index <= @recycled + @held.size
      prove released[at..].count(left => left.index == marked.index) > 0
      @occupants_of(marked.index) -= 1
    }
  }

  @recycle_passed(edit device)
}

// Gives every block back, whoever has yet to read it. The caller then drops the file.
pub fn Spill.discard(self, edit device: Device) {
  proved require @is_on(device)
  claim device.used == old device.used - @blocks_held()
  claim device.changed_only(@owner, old device)

  for at, held in @held {
    invariant every i in at..@held.size { device.kept(@held[i].block, old device) }

    device.recycle(held.block)
  }
}

// Where a reader stands. Each call that needs an open reader starts here.
inline fn Spill.cursor_of(self, reader: Size) -> Cursor fails FileError {
  @cursors.get(reader) else fail :reader_closed
}

// Moves a reader to the start of the next block.
fn Spill.pass_block(edit self, edit device: Device, reader: Size) {
  proved require @has_blocks_on(device) and @is_laid_out(device.block_size)
  proved require @is_done_with_block(reader, device.block_size)
  claim @has_blocks_on(device) and device.changed_only(@owner, old device)
  claim @is_laid_out(device.block_size) and @is_trimmed() and @held.size <= old @held.size
  claim @accounts_for(device, old self, old device)
  claim every other in 0..@cursors.size {
    if @is_done_with_block(other, device.block_size) {
      other != reader and (old self).is_done_with_block(other, device.block_size)
    }
  }

  Cursor { index, .. } = @cursors.get(reader) else never
  prove @recycled <= index < @recycled + @held.size and @held[index - @recycled].occupants > 0
  @cursors.set(reader, Cursor { index: counter.next(index), offset: 0 })
  @occupants_of(index) -= 1
  @occupants_of(index + 1) = counter.next(@occupants_of(index + 1))
  @recycle_passed(edit device)
}

// Moves the marks at the end of a file that has just been finished out of its last block.
fn Spill.pass_marks_at_end(edit self, edit device: Device) {
  proved require @has_blocks_on(device) and @is_laid_out(device.block_size) and @is_finished
  proved require has_marks_of(@marks, Stream { ..@stream, is_finished: false }, device.block_size)
  claim @has_blocks_on(device) and device.changed_only(@owner, old device)
  claim @is_laid_out(device.block_size) and @is_trimmed() and @held.size <= old @held.size
  claim @accounts_for(device, old self, old device)
  claim has_marks_of(@marks, @stream, device.block_size)

  last = @held.last() else return
  index = counter.add(@recycled, @held.size - 1)
  end = Cursor { index, offset: last.size }
  moved = @marks.move_all(end, Cursor { index: counter.next(index), offset: 0 })
  @occupants_of(index) -= moved
  @caught_up = counter.add(@caught_up, moved)
  @recycle_passed(edit device)
}

// The count of the readers and marks whose cursors have this index.
fn Spill.occupants_of(self, index: Size) -> edit Size {
  require @recycled <= index <= @recycled + @held.size

  if index - @recycled == @held.size { @caught_up } else { @held[index - @recycled].occupants }
}

fn Spill.recycle_passed(edit self, edit device: Device) {
  proved require @has_blocks_on(device) and @is_laid_out(device.block_size)
  claim @has_blocks_on(device) and device.changed_only(@owner, old device)
  claim @is_laid_out(device.block_size) and @is_trimmed() and @held.size <= old @held.size
  claim @accounts_for(device, old self, old device)
  claim @recycled >= old @recycled
    and @held.items() == (old @held).items()[@recycled - old @recycled..]

  @most_held = max(@most_held, @held.size)
  while @held.first() is some(oldest) and oldest.occupants == 0 {
    invariant @has_blocks_on(device) and device.changed_only(@owner, old device)

    spec held_before = @held.items()
    device.recycle(oldest.block)
    prove every i in 1..held_before.size { @is_stored(held_before[i], @recycled + i, device) }

    @held.pop_front()
    @recycled = counter.next(@recycled)
  }

  // A file can outlive its blocks by a whole query.
  if should_shrink(@held.size, @most_held) {
    @held.shrink_to_fit()
    @most_held = @held.size
  }
}
