// A new pool that's filled to take an old one's place, one user at a time. Nothing is freed on the
// way, so it only runs out of room if all that it's to hold wouldn't fit.

import ./disk { BlockNumber, Disk }
import ./entries { Entry }
import ./footprint { block_of, long_values_in }
import ./labels { Label }
import ./layout { Attribute, places_of }
import ./long_values { Gained, LongValues, long_value, stands_for }
import ./placement { entry_for }
import ./pool { Contents, Pool }
import ./space { blocks_for }
import ./trade { serves }

pub type NoRoom {}

pub type Refill {
  pub readonly old_pool: read Pool,
  old_values: read LongValues,
  pub readonly pool: Pool,
  values: LongValues,

  // What each user so far has asked for.
  pub readonly needs: ProofOnly<List<Contents>> = proof_only([]),
}
  claim @old_values.agrees_with(@old_pool) and @values.agrees_with(@pool)
  claim @pool.has_the_sizes_of(@old_pool) and serves(@pool, @needs)

  // So a digest means the same value in both pools.
  claim every each in @needs {
    each.kind == :attribute_block or @old_pool.users_of(each) > 0
  }

pub fn Refill.new(old_pool: Pool, old_values: LongValues) -> Refill {
  proved require old_values.agrees_with(old_pool)
  claim identical(result.old_pool, old_pool) and result.needs.size == 0

  blocks = Pool(Disk(old_pool.disk.capacity, old_pool.disk.block_size))
  Refill { old_pool, old_values, pool: blocks, values: LongValues() }
}

// Makes a file a user of its long values and its attribute block, and returns that block's number.
pub fn Refill.add_file(edit self, attributes: [Attribute], block: [u8]?) -> BlockNumber?
    fails NoRoom {
  spec list = places_of(attributes)
  spec wanted = footprint.needs(list)
  proved require block == block_of(list)?.bytes, (block?.size else 0) <= @pool.disk.block_size
  proved require every each in attributes {
    (each.entry.is_reference or not each.is_long) and stands_for(each.entry, each.label, @old_pool)
  }

  claim if succeeds { @has_added(wanted, old self) } else { (old self).has_no_room_for(wanted) }
  claim if succeeds {
    result == if block_of(list) is some(contents) { @pool.copy_of(contents) } else { none }
  }

  for i, attribute in attributes {
    invariant @has_added(long_values_in(list[..i]), old self)

    proof a_value_comes_next(old @needs, list, i, @pool.disk.block_size)
    if attribute.is_long { @use_value(attribute.entry, attribute.label) }
  }

  @use_block(try block)
}

pub fn Refill.finish(take self) -> (Pool, LongValues) {
  claim identical(result.0, old @pool) and result.1.agrees_with(result.0)

  (take @pool, take @values)
}

fn Refill.use_block(edit self, bytes: [u8]) -> BlockNumber fails NoRoom {
  spec contents = Contents { kind: :attribute_block, bytes }
  proved require 0 < bytes.size <= @pool.disk.block_size
  claim if succeeds {
    @has_added([contents], old self) and result == @pool.copy_of(contents)
  } else {
    (old self).has_no_room_for([contents])
  }

  lookup = @pool.look_up(:attribute_block, bytes)
  if lookup.found is some(block) {
    @pool.retain(block)
    @needs = proof_only(@needs + [contents])
    return block
  }

  if @pool.disk.free() == 0 { fail NoRoom {} }
  @needs = proof_only(@needs + [contents])
  @pool.add(lookup)
}

// Only a value's first user reads it, since a large one can have millions.
fn Refill.use_value(edit self, reference: Entry, label: ProofOnly<Label>) fails NoRoom {
  spec contents = long_value(label.value)
  proved require reference.is_reference, stands_for(reference, label, @old_pool)
  claim if succeeds {
    @has_added([contents], old self)
  } else {
    (old self).has_no_room_for([contents])
  }

  proof long_values.a_reference_leads_to_its_value(@old_values, @old_pool, label)
  proof a_digest_means_the_same(self, label)
  if @values.has_value_for(reference, @pool) {
    @pool.retain(@values.first_block(reference))
  } else {
    if @pool.disk.blocks_for(reference.value_size()) > @pool.disk.free() { fail NoRoom {} }
    bytes = @old_values.read(@old_pool, reference)
    value = Gained { digest: reference.digest(), lookup: @pool.look_up(:long_value, bytes) }
    _ = @values.store(edit @pool, value)
  }

  @needs = proof_only(@needs + [contents])
}

// Whether these have each gained a user, and no copy has moved.
pub spec fn Refill.has_added(self, wanted: [Contents], before: Refill) -> Bool {
  identical(@old_pool, before.old_pool)
    and @needs == before.needs + wanted
    and every contents: Contents {
      before.pool.users_of(contents) == 0
        or @pool.copy_of(contents) == before.pool.copy_of(contents)
    }
}

pub spec fn Refill.has_no_room_for(self, wanted: [Contents]) -> Bool {
  blocks_for(@needs + wanted, @pool.disk.block_size) > @pool.disk.capacity
}

proof fn a_digest_means_the_same(store: Refill, label: Label) {
  spec reference = entry_for(label, is_reference: true)

  require stands_for(reference, label, store.old_pool)

  claim store.values.target_of(reference) == store.pool.copy_of(long_value(label.value))

  if store.values.target_of(reference) is some(first) {
    prove store.needs.has(store.pool.contents(first))
    prove store.old_pool.users_of(store.pool.contents(first)) > 0
  }
}

proof fn a_value_comes_next(
  earlier: [Contents],
  list: [placement.Placed],
  i: Int,
  size: disk.BlockSize,
) {
  require 0 <= i < list.size

  spec so_far = long_values_in(list[..i + 1])
  claim so_far
    == long_values_in(list[..i])
      + if list[i].is_long { [long_value(list[i].label.value)] } else { [] }
  claim blocks_for(earlier + so_far, size) <= blocks_for(earlier + footprint.needs(list), size)

  prove long_values_in(list) == so_far + long_values_in(list[i + 1..])

  space.a_beginning_takes_no_more(earlier + footprint.needs(list), earlier.size + so_far.size, size)
}
