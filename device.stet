// A simulated block device, and the record of which of its blocks are free.
//
// It panics if a block is used or freed without being allocated, since that's a bug in the caller.

pub type Positive = Size where it >= 1

// A block's number on the device.
pub type Block = Size

pub type Device {
  pub readonly block_size: Positive,
  pub readonly block_count: Positive,
  pub readonly used: Size = 0,
  pub readonly peak: Size = 0,

  // These two cover only the blocks that have ever been allocated, so an idle device costs nothing.
  bytes: List<u8> = [],
  in_use: List<Bool> = [],

  // The block that was freed last is reused first, while it's still in the processor's cache.
  free: List<Block> = [],
}
  claim @used == @in_use.count(is_used => is_used) and @used <= @peak <= @block_count
  claim every block in @free { block < @in_use.size and not @in_use[block] }
  claim every j in 0..@free.size {
    every i in 0..j { @free[i] != @free[j] }
  }

pub fn Device.new(block_size: Positive, block_count: Positive) -> Device {
  Device { block_size, block_count }
}

pub fn Device.is_allocated(self, block: Block) -> Bool { block < @in_use.size and @in_use[block] }

// Returns a block that nobody is using, or none if the device is full.
pub fn Device.allocate(edit self) -> Block? {
  claim (result is none) == (old @used == @block_count)
  claim if result is some(block) {
    not (old self).is_allocated(block) and @is_allocated(block) and @used == old @used + 1
  } else {
    identical(self, old self)
  }

  claim every other: Block {
    result == other or @is_allocated(other) == (old self).is_allocated(other)
  }

  if @used == @block_count { return none }

  block = @free.pop() else {
    @bytes.grow_by(@block_size, 0)
    @in_use.push(false)
    @in_use.size - 1
  }

  @in_use[block] = true
  @used += 1
  @peak = max(@peak, @used)
  block
}

pub fn Device.recycle(edit self, block: Block) {
  require @is_allocated(block)
  claim @used == old @used - 1
  claim every other: Block {
    @is_allocated(other) == (other != block and (old self).is_allocated(other))
  }

  @in_use[block] = false
  @free.push(block)
  @used -= 1
}

pub fn Device.write(edit self, block: Block, offset: Size, bytes: [u8]) {
  require @is_allocated(block), offset + bytes.size <= @block_size

  start = block * @block_size + offset
  @bytes[start..start + bytes.size].copy_from(bytes)
}

pub fn Device.read(self, block: Block, offset: Size, edit buffer: [u8]) {
  require @is_allocated(block), offset + buffer.size <= @block_size

  start = block * @block_size + offset
  buffer.copy_from(@bytes[start..start + buffer.size])
}
