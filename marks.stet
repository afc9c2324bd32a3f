// The unreleased marks of one file, and where each of them is.
//
// They're grouped by reader, so that closing one doesn't search the others' marks. They aren't in
// an IdMap, since that never gives its memory back.

import ./counter
import ./cursors { Cursor }
import ./shrinking { remove_and_shrink }

// A file's marks are numbered in the order that they're set, so no number is used twice.
pub type MarkId = Size

type Group { cursors: Map<MarkId, Cursor> = Map(), most_cursors: Size = 0 }

type Table {
  groups: Map<Size, Group> = Map(),  // Only the readers that have a mark are here.
  most_groups: Size = 0,
  next_id: MarkId = 0,
}
  claim every _, group in @groups {
    every id, _ in group.cursors { id < @next_id }
  }

// The table comes with the first mark. Stored in every file, it would slow small ones by a sixth.
pub type Marks { boxed: Box<Table>? = none }

spec fn Group.count_in(self, index: Int) -> Int {
  @cursors.values().count(cursor => cursor.index == index)
}

// How many marks are in the block with this index.
pub spec fn Marks.count_in(self, index: Int) -> Int {
  opaque

  claim result >= 0

  table = @boxed else return 0
  table.groups.values().sum(group => group.count_in(index))
}

// Where a mark is, unless it has been removed.
pub spec fn Marks.place(self, reader: Size, id: MarkId) -> Cursor? {
  opaque

  table = try @boxed
  group = try table.groups.get(reader)
  try group.cursors.get(id)
}

pub spec fn Marks.next_id(self) -> MarkId { @boxed?.next_id else 0 }

// Whether every mark but one is where it was in `before`.
pub spec fn Marks.changed_only(self, reader: Size, id: MarkId, before: Marks) -> Bool {
  every r: Size {
    every other: MarkId {
      (r == reader and other == id) or @place(r, other) == before.place(r, other)
    }
  }
}

// Every mark is counted in its block.
pub proof fn Marks.counts(self, reader: Size, id: MarkId) {
  about @place(reader, id)

  claim if @place(reader, id) is some(cursor) { @count_in(cursor.index) > 0 }
}

// The reader and the id of some mark in the block with this index, if it has any.
pub spec fn Marks.one_in(self, index: Int) -> (Size, MarkId) {
  opaque

  claim if @count_in(index) > 0 { @place(result.0, result.1)?.index == index }

  table = @boxed else return (0, 0)
  at = table.groups.values().find_where(group => group.count_in(index) > 0) else return (0, 0)
  cursors = table.groups.value_at(at).cursors
  i = cursors.values().find_where(cursor => cursor.index == index) else return (0, 0)
  (table.groups.key_at(at), cursors.key_at(i))
}

pub fn Marks.new() -> Marks { Marks {} }

// Whether a mark has ever been set.
pub fn Marks.is_used(self) -> Bool { @boxed is not none }

pub fn Marks.get(self, reader: Size, id: MarkId) -> Cursor? {
  claim result == @place(reader, id)

  table = try @boxed
  group = try table.groups.get(reader)
  try group.cursors.get(id)
}

pub fn Marks.add(edit self, reader: Size, cursor: Cursor) -> MarkId {
  claim result == (old self).next_id() and @next_id() == result + 1
  claim @place(reader, result) == cursor and @changed_only(reader, result, old self)
  claim every index: Int {
    @count_in(index) == (old self).count_in(index) + Int(cursor.index == index)
  }

  if @boxed is none { @boxed = Box.of(Table {}) }
  edit table = @boxed else never
  id = table.next_id
  table.next_id = counter.next(id)
  table.groups.get_or_insert(reader, Group {}).cursors[id] = cursor
  id
}

// Returns where the mark was, or none if it had already gone.
pub fn Marks.remove(edit self, reader: Size, id: MarkId) -> Cursor? {
  claim result == (old self).place(reader, id) and @next_id() == (old self).next_id()
  claim @place(reader, id) is none and @changed_only(reader, id, old self)
  claim every index: Int {
    @count_in(index) == (old self).count_in(index) - Int(result?.index == index)
  }

  edit table = try @boxed
  edit group = try table.groups.get(reader)
  cursor = try remove_and_shrink(edit group.cursors, edit group.most_cursors, id)
  if group.cursors.is_empty() {
    _ = remove_and_shrink(edit table.groups, edit table.most_groups, reader)
  }

  cursor
}

// Removes all of a reader's marks, and returns where they were.
pub fn Marks.remove_all(edit self, reader: Size) -> List<Cursor> {
  claim @next_id() == (old self).next_id()
  claim every r: Size {
    every id: MarkId {
      @place(r, id) == if r == reader { none } else { (old self).place(r, id) }
    }
  }

  claim every index: Int {
    @count_in(index) == (old self).count_in(index) - result.count(cursor => cursor.index == index)
  }

  edit table = @boxed else return []
  group = remove_and_shrink(edit table.groups, edit table.most_groups, reader) else return []
  group.cursors.values()
}

// Moves every mark at one place to another, and returns how many that was. It looks at them all.
pub fn Marks.move_all(edit self, from: Cursor, to: Cursor) -> Size {
  claim @next_id() == (old self).next_id()
  claim every reader: Size {
    every id: MarkId {
      @place(reader, id)
        == if (old self).place(reader, id) == from { to } else { (old self).place(reader, id) }
    }
  }

  claim every index: Int {
    @count_in(index) == (old self).count_in(index) + gain(index, from, to, result)
  }

  edit table = @boxed else return 0
  var moved: Size = 0
  spec before = table.groups
  for at in 0..table.groups.size {
    invariant table.groups.size == before.size
    invariant every i in 0..before.size { table.groups.key_at(i) == before.key_at(i) }
    invariant every i in 0..at {
      table.groups.value_at(i).has_moved(from, to, before.value_at(i))
    }

    invariant every i in at..before.size { identical(table.groups.value_at(i), before.value_at(i)) }
    invariant every index: Int {
      table.groups.values().sum(group => group.count_in(index))
        == before.values().sum(group => group.count_in(index)) + gain(index, from, to, moved)
    }

    moved = counter.add(moved, table.groups.value_at(at).move_all(from, to))
  }

  moved
}

fn Group.move_all(edit self, from: Cursor, to: Cursor) -> Size {
  claim @has_moved(from, to, old self)
  claim every index: Int {
    @count_in(index) == (old self).count_in(index) + gain(index, from, to, result)
  }

  var moved: Size = 0
  for at in 0..@cursors.size {
    invariant moved <= at and @cursors.size == old @cursors.size
    invariant every i in 0..@cursors.size {
      was = (old @cursors).value_at(i)
      @cursors.key_at(i) == (old @cursors).key_at(i)
        and @cursors.value_at(i) == if i < at and was == from { to } else { was }
    }

    invariant every index: Int {
      @count_in(index) == (old self).count_in(index) + gain(index, from, to, moved)
    }

    if @cursors.value_at(at) == from {
      @cursors.value_at(at) = to
      moved += 1
    }
  }

  moved
}

spec fn Group.has_moved(self, from: Cursor, to: Cursor, before: Group) -> Bool {
  every id: MarkId {
    @cursors.get(id) == if before.cursors.get(id) == from { to } else { before.cursors.get(id) }
  }
}

// How many more marks a block has, once this many have moved from one place to another.
pub spec fn gain(index: Int, from: Cursor, to: Cursor, moved: Int) -> Int {
  (if index == to.index { moved } else { 0 }) - (if index == from.index { moved } else { 0 })
}
