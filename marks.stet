// The unreleased marks of one file, and where each of them is.
//
// They're grouped by reader, so that closing one doesn't search the others' marks. They aren't in
// an IdMap, since that never gives its memory back.

import ./counter

// A map with room for this few entries isn't worth shrinking.
const few_entries = 16

// A reader's or a mark's place. The index counts blocks from the start of the file, even recycled
// ones.
pub data Cursor { index: Size, offset: Size }

// A file's marks are numbered in the order that they're set, so no number is used twice.
pub type MarkId = Size

type Group { cursors: Map<MarkId, Cursor> = Map(), most_cursors: Size = 0 }

type Table {
  groups: Map<Size, Group> = Map(),  // Only the readers that have a mark are here.
  most_groups: Size = 0,
  next_id: MarkId = 0,
}

// The table comes with the first mark. Stored in every file, it would slow small ones by a sixth.
pub type Marks { boxed: Box<Table>? = none }

pub fn Marks.new() -> Marks { Marks {} }

// Whether a mark has ever been set.
pub fn Marks.is_used(self) -> Bool { @boxed is not none }

pub fn Marks.get(self, reader: Size, id: MarkId) -> Cursor? {
  table = try @boxed
  group = try table.groups.get(reader)
  try group.cursors.get(id)
}

pub fn Marks.add(edit self, reader: Size, cursor: Cursor) -> MarkId {
  if @boxed is none { @boxed = Box.of(Table {}) }
  edit table = @boxed else never
  id = table.next_id
  table.next_id = counter.next(id)
  table.groups.get_or_insert(reader, Group {}).cursors[id] = cursor
  id
}

// Returns where the mark was, or none if it had already gone.
pub fn Marks.remove(edit self, reader: Size, id: MarkId) -> Cursor? {
  edit table = try @boxed
  edit group = try table.groups.get(reader)
  cursor = try remove_and_shrink(edit group.cursors, edit group.most_cursors, id)
  if group.cursors.is_empty() {
    _ = remove_and_shrink(edit table.groups, edit table.most_groups, reader)
  }

  cursor
}

// Removes all of a reader's marks, and returns where they were.
pub fn Marks.remove_all(edit self, reader: Size) -> List<Cursor> {
  edit table = @boxed else return []
  group = remove_and_shrink(edit table.groups, edit table.most_groups, reader) else return []
  group.cursors.values()
}

// Moves every mark at one place to another, and returns how many that was. It looks at them all.
pub fn Marks.move_all(edit self, from: Cursor, to: Cursor) -> Size {
  edit table = @boxed else return 0
  var moved: Size = 0
  for at in 0..table.groups.size {
    edit cursors = table.groups.value_at(at).cursors
    for i in 0..cursors.size {
      if cursors.value_at(i) == from {
        cursors.value_at(i) = to
        moved = counter.next(moved)
      }
    }
  }

  moved
}

// A map keeps its memory as it empties. `most` is how large it has been since it last shrank, and
// waiting until three quarters have gone keeps the cost for each entry constant.
fn remove_and_shrink<V: Owned>(edit map: Map<Size, V>, edit most: Size, key: Size) -> V? {
  size = map.size
  value = try map.swap_remove(key)
  most = max(most, size)
  if most > few_entries and map.size < most / 4 {
    map.shrink_to_fit()
    most = map.size
  }

  value
}
