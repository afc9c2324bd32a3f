fn Device.next_block(edit self) -> Block? {
  @allocate(proof_only(Label { owner: Owner { query: 0, file: 0 }, index: 0 }))
}

test "a full device has no block to give until one is recycled" {
  var device = Device.new(4, 2)
  expect device.next_block() == 0 and device.next_block() == 1 and device.next_block() is none
  device.recycle(0)
  expect device.used == 1 and device.peak == 2
  expect device.next_block() == 0 and device.next_block() is none
}

test "each block keeps its own bytes" {
  var device = Device.new(3, 2), buffer = [u8(0); 3]
  expect device.next_block() == 0 and device.next_block() == 1
  device.write(1, 0, "xyz")
  device.write(0, 0, "a")
  device.write(0, 1, "bc")

  device.read(0, 0, edit buffer)
  expect buffer[..] == "abc".bytes
  device.read(1, 1, edit buffer[..2])
  expect buffer[..] == "yzc".bytes
}

test "memory follows the peak, and not the device's size" {
  var device = Device.new(512, 1 << 40)
  for _ in 0..100 {
    device.recycle(device.next_block() else panic("the device is empty"))
  }

  expect device.bytes.size == 512 and device.peak == 1
}
