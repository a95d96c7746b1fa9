// Keeps one copy of each run of bytes on the disk, and counts its users. A copy is found by its
// hash, and then compared in full, so a collision only costs time. A copy is never edited, which is
// what keeps one user's change from reaching another.

import xxh
import ./disk { BlockNumber, Disk, no_block }

// The two kinds are never shared with each other, even if their bytes are the same.
pub type Kind = attribute_block | long_value

// Bytes that someone wants to store, and the first block of their copy if there already is one.
pub data Lookup { kind: Kind, bytes: [u8], hash: u64, found: BlockNumber? }

// Describes the copy that starts at a block. It has no users if no copy starts there.
data Stored {
  kind: Kind = :attribute_block,
  size: Size = 0,
  hash: u64 = 0,
  users: Size = 0,
  next_in_bucket: BlockNumber = no_block,
}

pub type Pool {
  pub readonly disk: Disk,

  // Indexed by block number.
  stored: List<Stored> = [],

  // A hash table with chaining. Its size is a power of two, and at least the size of stored.
  buckets: List<BlockNumber> = [no_block],
}

pub fn Pool.new(take disk: Disk) -> Pool { Pool { disk } }

pub fn Pool.look_up(self, kind: Kind, bytes: [u8]) -> Lookup {
  from bytes

  hash = xxh.xxh64(bytes)
  Lookup { kind, bytes, hash, found: @find(kind, bytes, hash) }
}

pub fn Pool.users(self, first: BlockNumber) -> Size { @stored[first].users }

pub fn Pool.block_count(self, first: BlockNumber) -> Size { @disk.blocks_for(@stored[first].size) }

// Adds a user to a copy that exists.
pub fn Pool.retain(edit self, first: BlockNumber) { @stored[first].users += 1 }

// Stores bytes that have no copy yet, for one user, and returns their first block.
pub fn Pool.add(edit self, lookup: Lookup) -> BlockNumber {
  first = @disk.write(lookup.bytes)
  if first >= @stored.size { @grow_to_hold(first) }
  @stored[first] = Stored {
    kind: lookup.kind,
    size: lookup.bytes.size,
    hash: lookup.hash,
    users: 1,
  }

  @link(first)
  first
}

// Takes a user from a copy, and frees the copy if that was its last.
pub fn Pool.release(edit self, first: BlockNumber) {
  @stored[first].users -= 1
  if @stored[first].users == 0 {
    @unlink(first)
    @disk.erase(first, @stored[first].size)
  }
}

fn Pool.find(self, kind: Kind, bytes: [u8], hash: u64) -> BlockNumber? {
  var first = @buckets[@bucket_of(hash)]
  while first != no_block {
    stored = @stored[first]
    is_alike = stored.hash == hash and stored.kind == kind and stored.size == bytes.size
    if is_alike and @disk.holds(first, bytes) { return first }
    first = stored.next_in_bucket
  }

  none
}

fn Pool.bucket_of(self, hash: u64) -> Int { Int(hash & u64(@buckets.size - 1)) }

fn Pool.link(edit self, first: BlockNumber) {
  bucket = @bucket_of(@stored[first].hash)
  @stored[first].next_in_bucket = replace(edit @buckets[bucket], first)
}

fn Pool.unlink(edit self, first: BlockNumber) {
  bucket = @bucket_of(@stored[first].hash)
  next = @stored[first].next_in_bucket
  var previous = @buckets[bucket]
  if previous == first {
    @buckets[bucket] = next
    return
  }

  while @stored[previous].next_in_bucket != first { previous = @stored[previous].next_in_bucket }
  @stored[previous].next_in_bucket = next
}

fn Pool.grow_to_hold(edit self, first: BlockNumber) {
  @stored.grow_to(Int(first) + 1, Stored {})
  if @stored.size <= @buckets.size { return }

  @buckets = List.filled(1 << @stored.size.bit_width(), no_block)
  for number in 0..@stored.size {
    if @stored[number].users > 0 { @link(u32(number)) }
  }
}
