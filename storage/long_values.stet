// The values that have their own blocks. An entry refers to one by its digest, and this module
// knows which blocks that means. Each attribute of each file counts as one user of its value,
// whether or not its entry is in a shared block.

part proofs/long_values

import sha256
import ./disk { BlockNumber, BlockSize }
import ./entries { Digest, Entry }
import ./labels { Label }
import ./placement { digest_of, entry_for }
import ./pool { Contents, Lookup, Pool }
import ./space { blocks_for, blocks_of }

pub data Gained { digest: Digest, lookup: Lookup }

// The long values that a file gains and loses in one change. A value may appear several times, and
// on both sides.
pub data Exchange { gained: List<Gained> = [], lost: List<BlockNumber> = [] }

pub spec fn long_value(bytes: [u8]) -> Contents { Contents { kind: :long_value, bytes } }

pub spec fn is_long_value(blocks: Pool, first: BlockNumber) -> Bool {
  blocks.user_count(first) > 0 and blocks.contents(first).kind == :long_value
}

// Whether an entry is one for a label, and any long value that it refers to is stored.
pub spec fn stands_for(entry: Entry, label: Label, blocks: Pool) -> Bool {
  entry == entry_for(label, entry.is_reference)
    and (not entry.is_reference or blocks.users_of(long_value(label.value)) > 0)
}

pub spec fn Gained.is_current(self, blocks: Pool) -> Bool {
  @lookup.kind == :long_value
    and @lookup.can_be_added()
    and @lookup.found == blocks.copy_of(@lookup.contents())
    and @digest == digest_of(@lookup.bytes)
}

pub spec fn can_be_stored(lookup: Lookup, blocks: Pool) -> Bool {
  lookup.kind == :long_value
    and lookup.can_be_added()
    and blocks.copy_of(lookup.contents()) is none
    and blocks_of(lookup.contents(), blocks.disk.block_size) <= blocks.disk.free()
}

pub spec fn gains(gained: [Gained], contents: Contents) -> Int {
  gained.count(value => value.lookup.contents() == contents)
}

pub spec fn losses(lost: [BlockNumber], blocks: Pool, contents: Contents) -> Int {
  if blocks.copy_of(contents) is some(first) { lost.count_of(first) } else { 0 }
}

pub spec fn Exchange.is_current(self, blocks: Pool) -> Bool {
  (every value in @gained { value.is_current(blocks) })
    and every first in @lost { is_long_value(blocks, first) }
}

pub spec fn Exchange.is_possible(self, blocks: Pool) -> Bool {
  @is_current(blocks)
    and every contents: Contents { losses(@lost, blocks, contents) <= blocks.users_of(contents) }
}

// How many users some contents gain, less how many they lose.
pub spec fn Exchange.net_gain(self, blocks: Pool, contents: Contents) -> Int {
  gains(@gained, contents) - losses(@lost, blocks, contents)
}

// How many more blocks are in use afterward.
pub spec fn Exchange.growth(self, blocks: Pool) -> Int {
  blocks_for(@new_values(@gained.size), blocks.disk.block_size)
    - blocks_for(@freed_values(blocks, @lost.size), blocks.disk.block_size)
}

pub fn Exchange.blocks_needed(self, blocks: Pool) -> Int {
  proved require @is_current(blocks), @gained.size <= 1 << 18
  claim result == blocks_for(@new_values(@gained.size), blocks.disk.block_size)
  claim 0 <= result <= 1 << 60

  var total = 0
  for i, value in @gained {
    invariant total == blocks_for(@new_values(i), blocks.disk.block_size)
    invariant 0 <= total <= i * (1 << 42)

    if value.lookup.found is not none { continue }
    is_repeat = @gained[..i].any(earlier => earlier == value)
    proof which_are_new(self, i, value.lookup.contents())
    prove is_repeat == @new_values(i).has(value.lookup.contents())
    if not is_repeat { total += blocks.disk.blocks_for(value.lookup.bytes.size) }
  }

  total
}

pub fn Exchange.blocks_freed(self, blocks: Pool) -> Int {
  proved require @is_possible(blocks), @lost.size <= 1 << 18
  claim result == blocks_for(@freed_values(blocks, @lost.size), blocks.disk.block_size)
  claim 0 <= result <= 1 << 60

  var total = 0
  for i, first in @lost {
    // This is the total that release_lost goes on to free.
    invariant total == blocks_for(@freed_values(blocks, i), blocks.disk.block_size)
    invariant 0 <= total <= i * (1 << 42)

    proof a_value_is_freed_once(self, blocks, i)

    // This is true of one loss at most, even if the value is lost several times.
    is_last_user = blocks.users(first) == @lost[..i + 1].count(other => other == first)
    if is_last_user and not @gained.any(value => value.lookup.found == first) {
      total += blocks.block_count(first)
    }
  }

  total
}

// Each map is the inverse of the other.
pub type LongValues { first_blocks: Map<Digest, BlockNumber>, digests: Map<BlockNumber, Digest> }

pub fn LongValues.new() -> LongValues { LongValues { first_blocks: Map(), digests: Map() } }

pub fn LongValues.is_empty(self) -> Bool { @first_blocks.is_empty() }

pub fn LongValues.has_digest(self, digest: Digest) -> Bool { @first_blocks.has(digest) }

// Whether a digest leads to a block just when that's where a long value with that digest starts.
pub spec fn LongValues.agrees_with(self, blocks: Pool) -> Bool {
  (every digest: Digest {
    if @first_blocks.get(digest) is some(first) {
      is_long_value(blocks, first) and digest_of(blocks.contents(first).bytes) == digest
    }
  })
    and every first: BlockNumber {
      digest = digest_of(blocks.contents(first).bytes)
      if is_long_value(blocks, first) {
        @digests.get(first) == digest and @first_blocks.get(digest) == first
      }
    }
}

// SHA-256 is ten times as slow as the pool's hash, so it's only run on a value that's new.
pub inline fn LongValues.look_up(self, blocks: Pool, value: [u8]) -> Gained {
  from value
  require value.size > 0
  proved require @agrees_with(blocks)
  claim result.is_current(blocks) and result.lookup.contents() == long_value(value)

  lookup = blocks.look_up(:long_value, value)
  digest = if lookup.found is some(first) { @digests[first] } else { sha256.sha256(value) }
  Gained { lookup, digest }
}

pub spec fn LongValues.target_of(self, entry: Entry) -> BlockNumber? {
  if entry.is_reference { @first_blocks.get(entry.digest()) } else { none }
}

pub fn LongValues.first_block(self, reference: Entry) -> BlockNumber {
  proved require @target_of(reference) is not none
  claim result == @target_of(reference)

  @first_blocks[reference.digest()]
}

// Whether a reference from outside has the digest and the size of a value that's stored.
pub fn LongValues.has_value_for(self, reference: Entry, blocks: Pool) -> Bool {
  proved require @agrees_with(blocks), reference.is_reference

  @first_blocks.get(reference.digest()) is some(first)
    and blocks.size_of(first) == reference.value_size()
}

pub spec fn LongValues.value_of(self, entry: Entry, blocks: Pool) -> [u8] {
  if @target_of(entry) is some(first) { blocks.contents(first).bytes } else { entry.body }
}

pub fn LongValues.read(self, blocks: Pool, reference: Entry) -> List<u8> {
  proved require @target_of(reference) is some(first)
    and blocks.contents(first).bytes.size == reference.value_size()
  claim @target_of(reference) is some(first) and result == blocks.contents(first).bytes

  var value = List.filled(reference.value_size(), u8(0))
  blocks.disk.read(@first_block(reference), edit value)
  value
}

// Makes an exchange that there's room for, counting the blocks that it frees.
pub inline fn LongValues.apply(edit self, edit blocks: Pool, exchange: Exchange) {
  proved require @agrees_with(blocks), exchange.is_possible(blocks)
  proved require exchange.growth(blocks) <= blocks.disk.free()
  claim @agrees_with(blocks) and keeps_attribute_blocks(old blocks, blocks)
  claim blocks.disk.used == old blocks.disk.used + exchange.growth(old blocks)
  claim every contents: Contents {
    blocks.users_of(contents)
      == (old blocks).users_of(contents) + exchange.net_gain(old blocks, contents)
  } by {
    gains_are_of_one_kind(exchange, old blocks, contents)
  }

  if exchange.gained.is_empty() and exchange.lost.is_empty() { return }
  @retain_found(edit blocks, exchange)
  @release_lost(edit blocks, exchange, proof_only(old blocks))
  @add_new(edit blocks, exchange)
}

fn LongValues.retain_found(self, edit blocks: Pool, exchange: Exchange) {
  proved require @agrees_with(blocks), exchange.is_current(blocks)
  claim @agrees_with(blocks) and keeps_attribute_blocks(old blocks, blocks)
  claim is_partway(blocks, old blocks, exchange.gained, [])

  for i, value in exchange.gained {
    invariant @agrees_with(blocks) and keeps_attribute_blocks(old blocks, blocks)
    invariant is_partway(blocks, old blocks, exchange.gained[..i], [])

    if value.lookup.found is some(first) { blocks.retain(first) }
  }
}

fn LongValues.release_lost(
  edit self,
  edit blocks: Pool,
  exchange: Exchange,
  start: ProofOnly<Pool>,
) {
  proved require @agrees_with(blocks), exchange.is_possible(start), blocks.has_the_sizes_of(start)
  proved require is_partway(blocks, start, exchange.gained, [])
  claim @agrees_with(blocks) and keeps_attribute_blocks(old blocks, blocks)
  claim is_partway(blocks, start, exchange.gained, exchange.lost)
  claim old blocks.disk.used - blocks.disk.used
    == blocks_for(exchange.freed_values(start, exchange.lost.size), start.disk.block_size)

  for i, first in exchange.lost {
    invariant is_partway(blocks, start, exchange.gained, exchange.lost[..i])

    proof a_value_is_freed_once(exchange, start, i)
    proof a_lost_value_is_still_there(exchange, start, blocks, i)
    @release(edit blocks, first)
  }
}

fn LongValues.add_new(edit self, edit blocks: Pool, exchange: Exchange) {
  spec needed = blocks_for(exchange.new_values(exchange.gained.size), old blocks.disk.block_size)
  proved require @agrees_with(blocks), needed <= blocks.disk.free()
  proved require every value in exchange.gained {
    value.lookup.found is not none or value.is_current(blocks)
  }

  claim @agrees_with(blocks) and keeps_attribute_blocks(old blocks, blocks)
  claim blocks.disk.used == old blocks.disk.used + needed
  claim has_added(blocks, old blocks, exchange.gained)

  for i, value in exchange.gained {
    invariant @agrees_with(blocks) and keeps_attribute_blocks(old blocks, blocks)
    invariant blocks.disk.used - old blocks.disk.used
      == blocks_for(exchange.new_values(i), blocks.disk.block_size)
    invariant has_added(blocks, old blocks, exchange.gained[..i])

    proof a_value_is_added_once(exchange, i, blocks.disk.block_size)
    if value.lookup.found is none { @store_or_share(edit blocks, value) }
  }
}

fn LongValues.release(edit self, edit blocks: Pool, first: BlockNumber) {
  spec contents = (old blocks).contents(first)
  proved require @agrees_with(blocks), is_long_value(blocks, first)
  claim @agrees_with(blocks)
  claim blocks.has_the_sizes_of(old blocks) and blocks.differs_only_for(contents, old blocks)
  claim blocks.users_of(contents) == (old blocks).users_of(contents) - 1
  claim if blocks.users_of(contents) > 0 {
    blocks.copy_of(contents) == first and blocks.disk.used == old blocks.disk.used
  } else {
    blocks.disk.used == old blocks.disk.used - blocks_of(contents, blocks.disk.block_size)
  }

  if blocks.users(first) == 1 {
    @first_blocks.swap_remove(@digests.swap_remove(first) else never)
  }

  blocks.release(first)
}

// The same exchange may have just stored the value, for another of the file's attributes.
fn LongValues.store_or_share(edit self, edit blocks: Pool, value: Gained) {
  spec contents = value.lookup.contents()
  spec is_new = (old blocks).users_of(contents) == 0
  spec needed = if is_new { blocks_of(contents, old blocks.disk.block_size) } else { 0 }
  proved require @agrees_with(blocks), needed <= blocks.disk.free(), value.lookup.can_be_added()
  proved require contents.kind == :long_value, value.digest == digest_of(contents.bytes)
  claim @agrees_with(blocks)
  claim blocks.has_the_sizes_of(old blocks) and blocks.differs_only_for(contents, old blocks)
  claim blocks.users_of(contents) == (old blocks).users_of(contents) + 1
  claim blocks.disk.used == old blocks.disk.used + needed

  if @first_blocks.get(value.digest) is some(first) {
    if not blocks.holds(first, :long_value, value.lookup.bytes) {
      digests_collide(proof_only(blocks.contents(first)), proof_only(contents))
    }

    blocks.retain(first)
    return
  }

  _ = @store(edit blocks, value)
}

// Stores a value for one user. The caller has made sure that nothing has its digest yet.
pub fn LongValues.store(edit self, edit blocks: Pool, value: Gained) -> BlockNumber {
  proved require @agrees_with(blocks), can_be_stored(value.lookup, blocks)
  proved require value.digest == digest_of(value.lookup.bytes), not @has_digest(value.digest)
  claim @agrees_with(blocks) and blocks.has_added(value.lookup.contents(), result, old blocks)

  first = blocks.add(value.lookup)
  @first_blocks[value.digest] = first
  @digests[first] = value.digest
  first
}

// No such values are known. Carrying on would give one attribute another's value.
pub fn digests_collide(stored: ProofOnly<Contents>, added: ProofOnly<Contents>) -> never {
  proved require stored.bytes != added.bytes, digest_of(stored.bytes) == digest_of(added.bytes)

  panic("two different long values have the same SHA-256 digest")
}
