// The simulated blocks. Bytes are stored in a chain of blocks that needn't be next to each other,
// so a write never fails because the free space is scattered. A block takes memory once it has been
// used, and its unused bytes are always zero.

part proofs/disk

import ./chunks { chunk_at, padded }

// Blocks are numbered from 1.
pub type BlockNumber = u32

pub const no_block: BlockNumber = 0

pub type BlockCount = Int where 0 <= it < 1 << 32
pub type BlockSize = Int where 64 <= it <= 65_536

// What proofs know of a block: the bytes from it to the end of its chain, which are empty if it's
// free, and the block before it in that chain.
spec data Note { rest: List<u8> = [], previous: BlockNumber = no_block }

pub type Disk {
  pub readonly block_size: BlockSize,
  pub readonly capacity: BlockCount,
  pub readonly used: BlockCount = 0,
  bytes: List<u8> = [],

  // For each block, the next one in its chain or in the list of free blocks.
  links: List<BlockNumber> = [],
  first_free: BlockNumber = no_block,
  notes: ProofOnly<List<Note>> = proof_only([]),
  free_list: ProofOnly<List<BlockNumber>> = proof_only([]),
}
  claim @notes.size == @links.size <= @capacity and @bytes.size == @links.size * @block_size

  // No block is lost: each is either in a chain, or in the free list just once.
  claim @used == @notes.count(note => note.rest.size > 0)
  claim @used + @free_list.size == @links.size
  claim is_free_list(@free_list, @first_free, @links, @notes)

  // The chains hold what the notes say, followed by zeros.
  claim are_chained(@notes, @links, @block_size)
  claim are_written(@notes, @bytes, @block_size)

pub fn Disk.new(capacity: BlockCount, block_size: BlockSize) -> Disk {
  claim result.capacity == capacity and result.block_size == block_size and result.used == 0
  claim every first: BlockNumber { result.chain(first).size == 0 }

  Disk { block_size, capacity }
}

// The bytes in the chain that starts at a block. They're empty if none starts there.
pub spec fn Disk.chain(self, first: BlockNumber) -> [u8] {
  if @notes.get(Int(first) - 1) is some(note) and note.previous == no_block {
    note.rest
  } else {
    []
  }
}

pub spec fn Disk.differs_only_in(self, first: BlockNumber, other: Disk) -> Bool {
  @block_size == other.block_size
    and @capacity == other.capacity
    and every number: BlockNumber { number == first or @chain(number) == other.chain(number) }
}

pub fn Disk.free(self) -> Size { @capacity - @used }

// Returns how many blocks it takes to hold this many bytes.
pub fn Disk.blocks_for(self, size: Size) -> Size { size.ceil_div(@block_size) }

// Returns the whole of a chain that has only one block.
pub fn Disk.only_block(self, first: BlockNumber) -> [u8] {
  proved require 0 < @chain(first).size <= @block_size
  claim result == padded(@chain(first), @block_size)

  @block(first)
}

// Stores bytes in a new chain, and returns its first block.
pub fn Disk.write(edit self, contents: [u8]) -> BlockNumber {
  require not contents.is_empty(), @blocks_for(contents.size) <= @free()
  claim (old self).chain(result).size == 0 and @chain(result) == contents
  claim @differs_only_in(result, old self)
  claim @used == old @used + @blocks_for(contents.size)

  // It starts from the end, so that what it has written so far is always a whole chain.
  var first = no_block, end = contents.size
  count = @blocks_for(contents.size)
  for i in reverse 0..count {
    invariant @differs_only_in(first, old self)
    invariant end == min(i * @block_size, contents.size) and @used == old @used + count - i
    invariant (old self).chain(first).size == 0 and @chain(first) == contents[end..]

    start = i * @block_size
    first = @add_first_block(contents[start..end], first)
    end = start
  }

  first
}

// Fills out with the bytes of a chain.
pub fn Disk.read(self, first: BlockNumber, edit out: [u8]) {
  proved require out.size == @chain(first).size
  claim out == @chain(first)

  var number = first, start = 0
  while start < out.size {
    invariant start == out.size or @rest_from(number) == @chain(first)[start..]

    size = min(@block_size, out.size - start)
    out[start..start + size].copy_from(@block(number)[..size])
    number = @next(number)
    start += size
  }
}

// Whether a chain has these bytes, given that it has as many.
pub fn Disk.holds(self, first: BlockNumber, contents: [u8]) -> Bool {
  proved require contents.size == @chain(first).size
  claim result == (@chain(first) == contents)

  var number = first, start = 0
  while start < contents.size {
    invariant 0 <= start <= contents.size and contents[..start] == @chain(first)[..start]
    invariant start == contents.size or @rest_from(number) == @chain(first)[start..]

    size = min(@block_size, contents.size - start)
    if @block(number)[..size] != contents[start..start + size] { return false }
    number = @next(number)
    start += size
  }

  true
}

// Zeroes and frees a chain that was written with this many bytes.
pub fn Disk.erase(edit self, first: BlockNumber, size: Size) {
  proved require size == @chain(first).size
  claim @chain(first).size == 0 and @differs_only_in(first, old self)
  claim @used == old @used - @blocks_for(size)

  var number = first, left = size
  while left > 0 {
    invariant @used - @blocks_for(left) == old @used - @blocks_for(size)
    invariant if left > 0 {
      @chain(number).size == left and (number == first or (old self).chain(number).size == 0)
    }

    invariant every other: BlockNumber {
      (left > 0 and other == number)
        or @chain(other) == if other == first { [] } else { (old self).chain(other) }
    }

    in_block = min(@block_size, left)
    number = @free_first_block(number, in_block)
    left -= in_block
  }
}

fn Disk.block(self, number: BlockNumber) -> [u8] {
  proved require @rest_from(number).size > 0
  claim result == first_block_of(@rest_from(number), @block_size)

  @bytes.chunk(Int(number) - 1, @block_size)
}

fn Disk.next(self, number: BlockNumber) -> BlockNumber {
  spec rest = @rest_from(number)
  proved require rest.size > 0
  claim if rest.size > @block_size { @rest_from(result) == rest[@block_size..] }

  @links[number - 1]
}

// Puts a block in front of a chain, or of no_block, and returns it.
fn Disk.add_first_block(edit self, piece: [u8], next: BlockNumber) -> BlockNumber {
  proved require @used < @capacity, 0 < piece.size <= @block_size
  proved require next == no_block or (piece.size == @block_size and @chain(next).size > 0)
  claim @used == old @used + 1
  claim (old self).chain(result).size == 0 and @chain(result) == piece + (old self).chain(next)
  claim every other: BlockNumber {
    other == result or @chain(other) == if other == next { [] } else { (old self).chain(other) }
  }

  if @first_free == no_block { @add_free_block() }
  spec before = self
  number = @first_free
  index = Int(number) - 1
  prove number == @free_list[0] and number != next
  @first_free = replace(edit @links[index], next)
  @bytes.chunk(index, @block_size)[..piece.size].copy_from(piece)
  @used += 1

  @free_list = proof_only(@free_list[1..])
  @notes = proof_only(
    with_previous(@notes, next, number)
      .with_item_at(index, Note { rest: piece + before.chain(next) })
  )
  proof chunks.other_chunks_stay(before.bytes, @bytes, @links.size, index, @block_size)
  prove chunk_at(before.bytes, index, @block_size) == padded([], @block_size)
  prove chunk_at(@bytes, index, @block_size) == padded(piece, @block_size)
  number
}

// Frees the first block of a chain, which has this many bytes in it. Returns the next, if any.
fn Disk.free_first_block(edit self, number: BlockNumber, size: Size) -> BlockNumber {
  spec whole = (old self).chain(number)
  proved require 0 < size and size == min(whole.size, @block_size)
  claim @used == old @used - 1
  claim (old self).chain(result).size == 0 and @chain(result) == whole[size..]
  claim every other: BlockNumber {
    other == result or @chain(other) == if other == number { [] } else { (old self).chain(other) }
  }

  index = Int(number) - 1
  proof chunks.chunk_is_inside(index, @links.size, @block_size)
  prove chunk_at(@bytes, index, @block_size) == padded(whole[..size], @block_size)
  @bytes.chunk(index, @block_size)[..size].fill(0)
  next = replace(edit @links[index], @first_free)
  @first_free = number
  @used -= 1

  @free_list = proof_only([number] + @free_list)
  @notes = proof_only(with_previous(@notes, next, no_block).with_item_at(index, Note {}))
  prove chunk_at(@bytes, index, @block_size) == padded([], @block_size)
  next
}

fn Disk.add_free_block(edit self) {
  proved require @first_free == no_block, @used < @capacity
  claim @first_free != no_block
  claim every first: BlockNumber { @chain(first) == (old self).chain(first) }

  @bytes.grow_by(@block_size, 0)
  @links.push(no_block)
  @first_free = u32(@links.size)

  @free_list = proof_only([@first_free])
  @notes = proof_only(@notes + [Note {}])
}
