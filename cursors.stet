// A place in a file, and where each of one file's open readers is.
//
// The declared readers keep their places in a list, which is the quickest to reach. There's no end
// to how many can be added, so those leave nothing behind when they close.

import ./counter
import ./roster { Roster }

// A reader's or a mark's place. The index counts blocks from the start of the file, even recycled
// ones.
pub data Cursor { index: Size, offset: Size }

const start = Cursor { index: 0, offset: 0 }

// The roster comes with the first added reader, which is its number 0. Most files never need one.
type Added = Box<Roster<Cursor>>?

pub type Cursors {
  declared: List<Cursor?>,
  added: Added = none,
  pub readonly size: Size,                     // How many readers there have been, open or closed.
  pub readonly all: ProofOnly<List<Cursor?>>,  // Each one's place, or none once it has closed.
}
  claim @all.size == @size and @size == @declared.size + (@added?.next_number() else 0)
  claim are_stored(@all, @declared, @added)

spec fn are_stored(all: [Cursor?], declared: [Cursor?], added: Added) -> Bool {
  opaque

  every reader in 0..all.size {
    if reader < declared.size {
      all[reader] == declared[reader]
    } else {
      added is some(cursors) and all[reader] == cursors.get(reader - declared.size)
    }
  }
}

pub fn Cursors.new(readers: Size) -> Cursors {
  claim result.size == readers and every place in result.all { place == start }

  declared = List.filled(readers, some(start))
  Cursors { size: readers, all: proof_only(declared), declared }
}

pub fn Cursors.get(self, reader: Size) -> Cursor? {
  claim result == if reader < @size { @all[reader] } else { none }

  if reader < @declared.size { return @declared[reader] }
  added = try @added
  added.get(reader - @declared.size)
}

// Moves an open reader.
pub fn Cursors.set(edit self, reader: Size, to: Cursor) {
  proved require reader < @size and @all[reader] is not none
  claim @all == (old @all).with_item_at(reader, some(to))

  if reader < @declared.size {
    @declared[reader] = to
  } else {
    edit added = @added else never
    edit cursor = added.get(reader - @declared.size) else never
    cursor = to
  }

  @all = proof_only(@all.with_item_at(reader, some(to)))
}

// Adds a reader at the first byte, and returns its number, which no reader has had.
pub fn Cursors.add(edit self) -> Size {
  claim result == old @size and @all == old @all + [some(start)]

  @size = counter.next(@size)
  if @added is none { @added = Box.of(Roster.new()) }
  edit added = @added else never
  added.add(start)
  @all = proof_only(@all + [some(start)])
  @size - 1
}

// Returns where the reader was, or none if it had already closed.
pub fn Cursors.remove(edit self, reader: Size) -> Cursor? {
  claim if reader < old @size {
    result == (old @all)[reader] and @all == (old @all).with_item_at(reader, none)
  } else {
    result is none and @all == old @all
  }

  if reader >= @size { return none }
  @all = proof_only(@all.with_item_at(reader, none))
  if reader < @declared.size { return @declared[reader].take() }
  edit added = @added else never
  added.remove(reader - @declared.size)
}

// Returns the declared readers, and the added ones that are open.
pub fn Cursors.readers(self) -> List<Size> {
  claim every reader in 0..@size { @all[reader] is none or result.has(reader) }

  var readers = List<Size>.filled_by(@declared.size, reader => reader)
  added = @added else return readers
  for number in added.numbers() { readers.push(@declared.size + number) }

  readers
}
