// The values that have their own blocks. An entry refers to one by its digest, and this module
// knows which blocks that means. Each attribute of each file counts as one user of its value,
// whether or not its entry is in a shared block.

import sha256
import ./disk { BlockNumber }
import ./entries { Digest, Entry }
import ./pool { Lookup, Pool }

pub data Gained { lookup: Lookup, digest: Digest }

// The long values that a file gains and loses in one change. A value may appear several times, and
// on both sides.
pub data Exchange { gained: List<Gained> = [], lost: List<BlockNumber> = [] }

pub fn Exchange.blocks_needed(self, blocks: Pool) -> Int {
  var total = 0
  for i, value in @gained {
    is_repeat = @gained[..i].any(earlier => earlier.digest == value.digest)
    if value.lookup.found is none and not is_repeat {
      total += blocks.disk.blocks_for(value.lookup.bytes.size)
    }
  }

  total
}

pub fn Exchange.blocks_freed(self, blocks: Pool) -> Int {
  var total = 0
  for i, first in @lost {
    // This is true of one loss at most, even if the value is lost several times.
    is_last_user = blocks.users(first) == @lost[..i + 1].count(other => other == first)
    if is_last_user and not @gained.any(value => value.lookup.found == first) {
      total += blocks.block_count(first)
    }
  }

  total
}

// Each map is the inverse of the other.
pub type LongValues { first_blocks: Map<Digest, BlockNumber>, digests: Map<BlockNumber, Digest> }

pub fn LongValues.new() -> LongValues { LongValues { first_blocks: Map(), digests: Map() } }

// SHA-256 is ten times as slow as the pool's hash, so it's only run on a value that's new.
pub fn LongValues.look_up(self, blocks: Pool, value: [u8]) -> Gained {
  from value

  lookup = blocks.look_up(:long_value, value)
  digest = if lookup.found is some(first) { @digests[first] } else { sha256.sha256(value) }
  Gained { lookup, digest }
}

pub fn LongValues.first_block(self, reference: Entry) -> BlockNumber {
  @first_blocks[reference.digest()]
}

pub fn LongValues.read(self, blocks: Pool, reference: Entry) -> List<u8> {
  var value = List.filled(reference.value_size(), u8(0))
  blocks.disk.read(@first_block(reference), edit value)
  value
}

// Makes an exchange that there's room for, counting the blocks that it frees.
pub fn LongValues.apply(edit self, edit blocks: Pool, exchange: Exchange) {
  for value in exchange.gained {
    if value.lookup.found is some(first) { blocks.retain(first) }
  }

  for first in exchange.lost { @release(edit blocks, first) }
  for value in exchange.gained {
    if value.lookup.found is none { @add(edit blocks, value) }
  }
}

pub fn LongValues.release(edit self, edit blocks: Pool, first: BlockNumber) {
  blocks.release(first)
  if blocks.users(first) == 0 {
    @first_blocks.swap_remove(@digests.swap_remove(first) else panic("a long value has a digest"))
  }
}

fn LongValues.add(edit self, edit blocks: Pool, value: Gained) {
  // The same exchange may have just added it, for another of the file's attributes.
  if @first_blocks.get(value.digest) is some(first) {
    blocks.retain(first)
    return
  }

  first = blocks.add(value.lookup)
  @first_blocks[value.digest] = first
  @digests[first] = value.digest
}
