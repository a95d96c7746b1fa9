// A new pool that's filled to take an old one's place, one user at a time. Nothing is freed on the
// way, so it only runs out of room if all that it's to hold wouldn't fit.

import ./disk { BlockNumber, Disk }
import ./entries { Entry }
import ./long_values { Gained, LongValues }
import ./pool { Pool }

pub type NoRoom {}

pub type Refill {
  old_pool: read Pool,
  old_values: read LongValues,
  pub readonly pool: Pool,
  pub readonly values: LongValues,
}

pub fn Refill.new(old_pool: Pool, old_values: LongValues) -> Refill {
  blocks = Pool(Disk(old_pool.disk.capacity, old_pool.disk.block_size))
  Refill { old_pool, old_values, pool: blocks, values: LongValues() }
}

// Adds a user of an attribute block, and returns its number in the new pool.
pub fn Refill.use_block(edit self, bytes: [u8]) -> BlockNumber fails NoRoom {
  lookup = @pool.look_up(:attribute_block, bytes)
  if lookup.found is some(block) {
    @pool.retain(block)
    return block
  }

  if @pool.disk.free() == 0 { fail NoRoom {} }
  @pool.add(lookup)
}

// Adds a user of one of the old pool's long values. Only the first user reads it, since a large
// value can have millions.
pub fn Refill.use_value(edit self, reference: Entry) fails NoRoom {
  if @values.has_value_for(reference, @pool) {
    @pool.retain(@values.first_block(reference))
    return
  }

  if @pool.disk.blocks_for(reference.value_size()) > @pool.disk.free() { fail NoRoom {} }
  bytes = @old_values.read(@old_pool, reference)
  value = Gained { digest: reference.digest(), lookup: @pool.look_up(:long_value, bytes) }
  _ = @values.insert(edit @pool, value)
}

pub fn Refill.finish(take self) -> (Pool, LongValues) { (take @pool, take @values) }
