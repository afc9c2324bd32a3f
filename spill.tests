fn new_spill(readers: Size) -> Spill { Spill.new(readers, Owner { query: 0, file: 0 }) }

// Reads up to `size` bytes, which have to be there.
fn Spill.next_text(edit self, edit device: Device, reader: Size, size: Size) -> Text {
  var buffer = List.filled(size, u8(0))
  :bytes(count) = @read(edit device, reader, edit buffer) else panic("there was nothing to read")
  buffer[..count].utf8_lossy()
}

test "bytes come back in order, however the writes and reads are cut" {
  var device = Device.new(each(1..=5), 10), spill = new_spill(1), text = ""
  for piece in "abcdefghij".bytes.chunks(each(1..=10)) {
    expect spill.append(edit device, piece) == piece.size
  }

  size = each(1..=11)
  while text.size < 10 { text.add(spill.next_text(edit device, 0, size)) }
  expect text == "abcdefghij"
}

test "a block is recycled just as the slowest reader leaves it" {
  var device = Device.new(4, 3), spill = new_spill(2)
  expect spill.append(edit device, "abcdefghijkl") == 12
  expect spill.next_text(edit device, 0, 12) == "abcdefghijkl" and device.used == 3
  expect spill.next_text(edit device, 1, 3) == "abc" and device.used == 3
  expect spill.next_text(edit device, 1, 1) == "d" and device.used == 2
  expect spill.next_text(edit device, 1, 8) == "efghijkl" and device.used == 0
}

test "closing the slowest reader frees the blocks up to the next one" {
  var device = Device.new(2, 3), spill = new_spill(2)
  expect spill.append(edit device, "abcdef") == 6
  expect spill.next_text(edit device, 1, 5) == "abcde"
  spill.close(edit device, 0)
  spill.close(edit device, 0)
  expect device.used == 1 and spill.next_text(edit device, 1, 5) == "f"
}

test "a partly filled block is kept until the file is finished" {
  var device = Device.new(4, 1), spill = new_spill(1), buffer = [u8(0); 4]
  expect spill.append(edit device, "ab") == 2
  expect spill.next_text(edit device, 0, 4) == "ab"
  expect spill.read(edit device, 0, edit buffer) == :not_yet and device.used == 1
  spill.finish(edit device)
  expect device.used == 0 and spill.read(edit device, 0, edit buffer) == :end
}

test "an append stops where the device fills, and can go on after a read" {
  var device = Device.new(2, 2), spill = new_spill(1)
  expect spill.append(edit device, "abcdef") == 4
  expect spill.next_text(edit device, 0, 2) == "ab"
  expect spill.append(edit device, "ef") == 2
  expect spill.next_text(edit device, 0, 9) == "cdef"
}

test "a file without readers stores nothing" {
  readers = each(0, 1)
  var device = Device.new(2, 1), spill = new_spill(readers)
  expect spill.append(edit device, "a") == 1
  spill.close(edit device, 0)
  expect spill.append(edit device, "bcdefg") == 6 and device.used == 0
}

test "discarding a file frees what nobody has read" {
  var device = Device.new(2, 3), spill = new_spill(2)
  expect spill.append(edit device, "abcde") == 5
  spill.discard(edit device)
  expect device.used == 0
}

test "a reader can return to any byte, however the blocks are cut" {
  (block_size, skipped) = (each(1..=5), each(1..10))
  var device = Device.new(block_size, 10), spill = new_spill(1)
  expect spill.append(edit device, "abcdefghij") == 10
  _ = spill.next_text(edit device, 0, skipped)
  used = device.used
  mark = spill.set_mark(proof_only(device), 0)
  for _ in 0..3 {
    expect spill.next_text(edit device, 0, 10) == "abcdefghij"[skipped..] and device.used == used
    spill.return_to(edit device, 0, mark)
  }

  spill.release(edit device, 0, mark)
  expect spill.return_to(edit device, 0, mark) fails :mark_released
  expect device.used == used
}

test "finishing a file passes the marks at its end, even if their reader has gone back" {
  var device = Device.new(4, 1), spill = new_spill(1), buffer = [u8(0); 4]
  expect spill.append(edit device, "ab") == 2
  start = spill.set_mark(proof_only(device), 0)
  expect spill.next_text(edit device, 0, 4) == "ab"
  ends = [spill.set_mark(proof_only(device), 0), spill.set_mark(proof_only(device), 0)]
  spill.return_to(edit device, 0, start)
  spill.finish(edit device)
  spill.return_to(edit device, 0, ends[each(0, 1)])
  expect device.used == 1
  spill.release(edit device, 0, start)
  expect device.used == 0 and spill.read(edit device, 0, edit buffer) == :end
}

test "closing a reader frees what its marks kept, and not what another's keep" {
  var device = Device.new(2, 3), spill = new_spill(2)
  expect spill.append(edit device, "abcdef") == 6
  _ = spill.set_mark(proof_only(device), 0)
  expect spill.next_text(edit device, 1, 4) == "abcd"
  kept = spill.set_mark(proof_only(device), 1)
  expect spill.next_text(edit device, 1, 4) == "ef"
  spill.close(edit device, 0)
  expect device.used == 1
  spill.return_to(edit device, 1, kept)
  expect spill.next_text(edit device, 1, 4) == "ef"
}

test "a reader can be added until the first block is passed, however the blocks are cut" {
  (block_size, skipped) = (each(1..=5), each(1..=10))
  var device = Device.new(block_size, 10), spill = new_spill(1)
  expect spill.append(edit device, "abcdefghij") == 10
  _ = spill.next_text(edit device, 0, skipped)
  if skipped < block_size {
    expect spill.add_reader(proof_only(device)) == 1
    spill.close(edit device, 0)
    expect spill.next_text(edit device, 1, 16) == "abcdefghij"
  } else {
    expect spill.add_reader(proof_only(device)) fails :start_gone
    expect spill.cursor_of(1) fails :reader_closed
  }
}

test "a reader can't be added once a byte has gone unstored" {
  var device = Device.new(4, 1), spill = new_spill(0)
  expect spill.append(edit device, "") == 0 and spill.add_reader(proof_only(device)) == 0
  spill.close(edit device, 0)
  expect spill.append(edit device, "a") == 1 and spill.append(edit device, "") == 0
  expect spill.add_reader(proof_only(device)) fails :start_gone
}
