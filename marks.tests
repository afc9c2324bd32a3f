fn in_block(index: Size) -> Cursor { Cursor { index, offset: 1 } }

test "two marks at one place are separate, and a removed one's id isn't used again" {
  var marks = Marks.new()
  first = marks.add(0, in_block(3))
  second = marks.add(0, in_block(3))
  expect marks.remove(0, first) == in_block(3) and marks.remove(0, first) is none
  expect marks.remove(0, second) == in_block(3) and marks.boxed?.groups.size == 0

  third = marks.add(0, in_block(4))
  expect marks.get(0, first) is none and marks.get(0, second) is none
  expect marks.get(0, third) == in_block(4)
}

test "removing a reader's marks leaves another's" {
  var marks = Marks.new()
  gone = marks.add(0, in_block(1))
  kept = marks.add(1, in_block(2))
  _ = marks.add(0, in_block(3))
  expect marks.remove_all(0) == [in_block(1), in_block(3)] and marks.remove_all(0).is_empty()
  expect marks.get(0, gone) is none and marks.get(1, kept) == in_block(2)
}

test "only the marks at that very place are moved, whoever set them" {
  var marks = Marks.new()
  near = Cursor { index: 1, offset: 0 }
  ids = [marks.add(0, in_block(1)), marks.add(0, near), marks.add(1, in_block(1))]
  expect marks.move_all(in_block(1), in_block(2)) == 2
  expect marks.get(0, ids[0]) == in_block(2) and marks.get(1, ids[2]) == in_block(2)
  expect marks.get(0, ids[1]) == near
}

test "the marks that are left are still found after the maps shrink" {
  var marks = Marks.new()
  readers = each(1, 200)
  ids = List.filled_by(200, n => marks.add(n % readers, in_block(n)))
  for n, id in ids { expect marks.remove(n % readers, id) == in_block(n) }
  expect marks.boxed is some(table)
    and table.groups.is_empty()
    and table.most_groups <= shrinking.few_entries
}
