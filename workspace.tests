test "the count follows every way that a file takes or frees a block" {
  var device = Device.new(2, 10), workspace = Workspace.new(0), buffer = [u8(0); 3]
  first = workspace.create(1)
  second = workspace.create(1)
  expect workspace.append(edit device, first, "abc") == 3
  expect workspace.append(edit device, second, "defgh") == 5 and workspace.blocks_held == 5

  expect workspace.read(edit device, first, 0, edit buffer) == :bytes(3)
  expect workspace.blocks_held == 4
  workspace.finish(edit device, first)
  expect workspace.blocks_held == 3
  workspace.close(edit device, second, 0)
  expect workspace.blocks_held == 0 and device.used == 0
}

test "a file is forgotten once it's finished and closed, in either order" {
  var device = Device.new(2, 10), workspace = Workspace.new(0), buffer = [u8(0); 3]
  file = workspace.create(1)
  if each(true, false) {
    workspace.finish(edit device, file)
    workspace.close(edit device, file, 0)
  } else {
    workspace.close(edit device, file, 0)
    workspace.finish(edit device, file)
  }

  expect workspace.files.numbers().is_empty()

  // Its id doesn't reach the file that takes its place.
  expect workspace.append(edit device, workspace.create(1), "new") == 3
  expect workspace.append(edit device, file, "old") fails :file_finished
  expect workspace.read(edit device, file, 0, edit buffer) fails :reader_closed
}

test "discarding a workspace leaves another's blocks alone" {
  var device = Device.new(2, 10), doomed = Workspace.new(0), kept = Workspace.new(1)
  expect doomed.append(edit device, doomed.create(1), "abc") == 3
  expect kept.append(edit device, kept.create(1), "d") == 1
  expect doomed.append(edit device, doomed.create(2), "efg") == 3
  doomed.discard(edit device)
  expect device.used == 1
}
