// The simulated blocks. Bytes are stored in a chain of blocks that needn't be next to each other,
// so a write never fails because the free space is scattered. A block takes memory once it has been
// used, and its unused bytes are always zero.

// Blocks are numbered from 1.
pub type BlockNumber = u32

pub const no_block: BlockNumber = 0

pub type BlockCount = Int where 0 <= it < 1 << 32
pub type BlockSize = Int where 64 <= it <= 65_536

pub type Disk {
  pub readonly block_size: BlockSize,
  capacity: BlockCount,
  pub readonly used: Size = 0,
  bytes: List<u8> = [],

  // For each block, the next one in its chain or in the list of free blocks.
  links: List<BlockNumber> = [],
  first_free: BlockNumber = no_block,
}

pub fn Disk.new(capacity: BlockCount, block_size: BlockSize) -> Disk {
  Disk { block_size, capacity }
}

pub fn Disk.free(self) -> Size { @capacity - @used }

// Returns how many blocks it takes to hold this many bytes.
pub fn Disk.blocks_for(self, size: Size) -> Size { size.ceil_div(@block_size) }

pub fn Disk.block(self, number: BlockNumber) -> [u8] { @bytes.chunk(Int(number) - 1, @block_size) }

// Stores bytes in a new chain, and returns its first block.
pub fn Disk.write(edit self, contents: [u8]) -> BlockNumber {
  require not contents.is_empty(), @blocks_for(contents.size) <= @free()

  var first = no_block, last = no_block
  for piece in contents.chunks(@block_size) {
    number = @allocate()
    @bytes.chunk(Int(number) - 1, @block_size)[..piece.size].copy_from(piece)
    if last == no_block { first = number } else { @links[last - 1] = number }
    last = number
  }

  first
}

// Fills out with the bytes at the start of a chain.
pub fn Disk.read(self, first: BlockNumber, edit out: [u8]) {
  var number = first
  for start in 0..out.size by @block_size {
    size = min(@block_size, out.size - start)
    out[start..start + size].copy_from(@block(number)[..size])
    number = @links[number - 1]
  }
}

// Whether a chain starts with these bytes. It has to have been written with at least as many.
pub fn Disk.holds(self, first: BlockNumber, contents: [u8]) -> Bool {
  var number = first
  for piece in contents.chunks(@block_size) {
    if @block(number)[..piece.size] != piece { return false }
    number = @links[number - 1]
  }

  true
}

// Zeroes and frees a chain that was written with this many bytes.
pub fn Disk.erase(edit self, first: BlockNumber, size: Size) {
  var number = first
  for start in 0..size by @block_size {
    @bytes.chunk(Int(number) - 1, @block_size)[..min(@block_size, size - start)].fill(0)
    next = replace(edit @links[number - 1], @first_free)
    @first_free = number
    @used -= 1
    number = next
  }
}

fn Disk.allocate(edit self) -> BlockNumber {
  @used += 1
  if @first_free == no_block {
    @bytes.grow_by(@block_size, 0)
    @links.push(no_block)
    return u32(@links.size)
  }

  number = @first_free
  @first_free = replace(edit @links[number - 1], no_block)
  number
}
