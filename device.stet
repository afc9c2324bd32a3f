// A simulated block device, and the record of which of its blocks are free.
//
// It panics if a block is used or freed without being allocated, since that's a bug in the caller.

pub type Positive = Size where it >= 1

// A block's number on the device.
pub type Block = Size

// A file, as its query's number and its own.
pub data Owner { query: Size, file: Int }

// What a block was allocated for: the block with this index, counting from the start of this file.
// A block has one label, so no two files can both show that it's theirs. Only proofs read it.
pub spec data Label { owner: Owner, index: Int }

pub type Device {
  pub readonly block_size: Positive,
  pub readonly block_count: Positive,
  pub readonly used: Size = 0,
  pub readonly peak: Size = 0,

  // These three cover only the blocks that have ever been allocated, so an idle device costs
  // nothing.
  bytes: List<u8> = [],
  in_use: List<Bool> = [],
  labels: ProofOnly<List<Label>> = proof_only([]),

  // The block that was freed last is reused first, while it's still in the processor's cache.
  free: List<Block> = [],
}
  claim @used == @in_use.count(is_used => is_used) and @used <= @peak <= @block_count
  claim every block in @free { block < @in_use.size and not @in_use[block] }
  claim every j in 0..@free.size {
    every i in 0..j { @free[i] != @free[j] }
  }
  claim @labels.size == @in_use.size and @bytes.size == @in_use.size * @block_size
  // Every freed block is reused before a new one is stored, so the device never outgrows its size.
  claim @free.size + @used == @in_use.size and @in_use.size == @peak
  claim every method {
    @block_size == old @block_size and @block_count == old @block_count
  }
  claim every method { @peak == max(old @peak, @used) }

pub fn Device.new(block_size: Positive, block_count: Positive) -> Device {
  Device { block_size, block_count }
}

pub fn Device.is_allocated(self, block: Block) -> Bool { block < @in_use.size and @in_use[block] }

// A free block has no label.
pub spec fn Device.label(self, block: Block) -> Label? {
  opaque
  if block < @in_use.size and @in_use[block] { @labels[block] } else { none }
}

// The bytes that are stored in a block, if it's allocated.
pub spec fn Device.contents(self, block: Block) -> [u8] {
  opaque

  claim @label(block) is none or result.size == @block_size

  if @label(block) is none { [] } else { @bytes[block * @block_size..(block + 1) * @block_size] }
}

// Whether a block is as it was in `before`.
pub spec fn Device.kept(self, block: Block, before: Device) -> Bool {
  @label(block) == before.label(block) and @contents(block) == before.contents(block)
}

// Whether every block that another file had in `before` is as it was.
pub spec fn Device.changed_only(self, owner: Owner, before: Device) -> Bool {
  @block_size == before.block_size and every block: Block {
    if before.label(block) is some(label) and label.owner != owner { @kept(block, before) }
  }
}

// Returns a block that nobody is using, or none if the device is full.
pub fn Device.allocate(edit self, label: ProofOnly<Label>) -> Block? {
  claim (result is none) == (old @used == @block_count)
  claim if result is some(block) {
    (old self).label(block) is none and @label(block) == label and @used == old @used + 1
  } else {
    identical(self, old self)
  }

  claim every other: Block { result == other or @kept(other, old self) }

  if @used >= @block_count { return none }

  block = @free.pop() else {
    @bytes.grow_by(@block_size, 0)
    @in_use.push(false)
    @labels = proof_only(@labels + [label])
    @in_use.size - 1
  }

  @in_use[block] = true
  @labels = proof_only(@labels.with_item_at(block, label))
  @used += 1
  @peak = max(@peak, @used)
  block
}

pub fn Device.recycle(edit self, block: Block) {
  require @is_allocated(block)
  claim @used == old @used - 1 and @label(block) is none
  claim every other: Block { other == block or @kept(other, old self) }

  @in_use[block] = false
  @free.push(block)
  @used -= 1
}

pub fn Device.write(edit self, block: Block, offset: Size, bytes: [u8]) {
  require @is_allocated(block), offset + bytes.size <= @block_size
  claim @label(block) == (old self).label(block)
  claim @contents(block)[..offset] == (old self).contents(block)[..offset]
  claim @contents(block)[offset..offset + bytes.size] == bytes
  claim every other: Block { other == block or @kept(other, old self) }

  start = block * @block_size + offset
  @bytes[start..start + bytes.size].copy_from(bytes)
}

pub fn Device.read(self, block: Block, offset: Size, edit buffer: [u8]) {
  require @is_allocated(block), offset + buffer.size <= @block_size
  claim buffer == @contents(block)[offset..offset + buffer.size]

  start = block * @block_size + offset
  buffer.copy_from(@bytes[start..start + buffer.size])
}
