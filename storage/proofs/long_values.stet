// Why an exchange takes and frees just the blocks that were counted for it beforehand.

part of long_values

// Those of the first `count` gains that the pool doesn't have yet.
pub spec fn Exchange.new_values(self, count: Int) -> [Contents] {
  require 0 <= count <= @gained.size
  decreases count

  if count == 0 { return [] }
  lookup = @gained[count - 1].lookup
  if lookup.found is none {
    @new_values(count - 1) + [lookup.contents()]
  } else {
    @new_values(count - 1)
  }
}

// The values that the first `count` losses free.
pub spec fn Exchange.freed_values(self, blocks: Pool, count: Int) -> [Contents] {
  require 0 <= count <= @lost.size
  decreases count

  if count == 0 { return [] }
  earlier = @freed_values(blocks, count - 1)
  first = @lost[count - 1]
  if @has_freed(blocks, first, count) { earlier + [blocks.contents(first)] } else { earlier }
}

spec fn Exchange.has_freed(self, blocks: Pool, first: BlockNumber, count: Int) -> Bool {
  require 0 <= count <= @lost.size

  @lost[..count].count_of(first) == blocks.user_count(first)
    and gains(@gained, blocks.contents(first)) == 0
}

pub spec fn keeps_attribute_blocks(before: Pool, after: Pool) -> Bool {
  after.has_the_sizes_of(before) and every contents: Contents {
    contents.kind == :long_value or after.copy_of(contents) == before.copy_of(contents)
  }
}

spec fn gains_of_kind(gained: [Gained], contents: Contents, is_new: Bool) -> Int {
  gained.count(
    value => value.lookup.contents() == contents and (value.lookup.found is none) == is_new
  )
}

// Whether a pool has retained those of these gains that it had, and released these losses.
spec fn is_partway(blocks: Pool, start: Pool, gained: [Gained], lost: [BlockNumber]) -> Bool {
  every contents: Contents {
    blocks.users_of(contents) - start.users_of(contents)
        == gains_of_kind(gained, contents, is_new: false) - losses(lost, start, contents)
      and (blocks.users_of(contents) == 0 or blocks.copy_of(contents) == start.copy_of(contents))
  }
}

spec fn has_added(blocks: Pool, start: Pool, gained: [Gained]) -> Bool {
  every contents: Contents {
    blocks.users_of(contents) - start.users_of(contents)
      == gains_of_kind(gained, contents, is_new: true)
  }
}

proof fn which_are_new(exchange: Exchange, count: Int, contents: Contents) {
  require 0 <= count <= exchange.gained.size
  decreases count
  claim exchange.new_values(count).has(contents)
    == (gains_of_kind(exchange.gained[..count], contents, is_new: true) > 0)

  if count > 0 { which_are_new(exchange, count - 1, contents) }
}

proof fn no_more_losses_than_users(exchange: Exchange, blocks: Pool, i: Int) {
  require exchange.is_possible(blocks), 0 <= i < exchange.lost.size

  spec first = exchange.lost[i]
  claim is_long_value(blocks, first) and blocks.copy_of(blocks.contents(first)) == first
  claim exchange.lost[..i].count_of(first) + 1
    == exchange.lost[..i + 1].count_of(first)
    <= blocks.user_count(first)
}

proof fn which_are_freed(exchange: Exchange, blocks: Pool, count: Int, contents: Contents) {
  require exchange.is_possible(blocks), 0 <= count <= exchange.lost.size
  decreases count
  claim exchange.freed_values(blocks, count).has(contents)
    == (blocks.copy_of(contents) is some(first) and exchange.has_freed(blocks, first, count))

  if count > 0 { which_are_freed(exchange, blocks, count - 1, contents) }
}

pub proof fn what_comes_and_goes(exchange: Exchange, blocks: Pool, contents: Contents) {
  require exchange.is_possible(blocks)

  spec before = blocks.users_of(contents)
  spec after = before + exchange.net_gain(blocks, contents)
  claim exchange.new_values(exchange.gained.size).has(contents) == (before == 0 and after > 0)
  claim exchange.freed_values(blocks, exchange.lost.size).has(contents)
    == (before > 0 and after == 0)
  claim after >= 0 and (contents.kind == :long_value or after == before)

  which_are_new(exchange, exchange.gained.size, contents)
  which_are_freed(exchange, blocks, exchange.lost.size, contents)
  gains_are_of_one_kind(exchange, blocks, contents)
}

proof fn gains_are_of_one_kind(exchange: Exchange, blocks: Pool, contents: Contents) {
  require exchange.is_current(blocks)

  spec is_new = blocks.copy_of(contents) is none
  claim gains_of_kind(exchange.gained, contents, is_new) == gains(exchange.gained, contents)
  claim gains_of_kind(exchange.gained, contents, not is_new) == 0
}

proof fn a_value_is_freed_once(exchange: Exchange, blocks: Pool, i: Int) {
  require exchange.is_possible(blocks), 0 <= i < exchange.lost.size

  spec first = exchange.lost[i]
  spec size = blocks.disk.block_size
  claim blocks_for(exchange.freed_values(blocks, i + 1), size)
      - blocks_for(exchange.freed_values(blocks, i), size)
    == if exchange.has_freed(blocks, first, i + 1) {
      blocks_of(blocks.contents(first), size)
    } else {
      0
    }

  claim exchange.gained.any(value => value.lookup.found == first)
    == (gains(exchange.gained, blocks.contents(first)) > 0)

  no_more_losses_than_users(exchange, blocks, i)
  which_are_freed(exchange, blocks, i, blocks.contents(exchange.lost[i]))
}

proof fn a_lost_value_is_still_there(exchange: Exchange, start: Pool, blocks: Pool, i: Int) {
  require exchange.is_possible(start), 0 <= i < exchange.lost.size
  require is_partway(blocks, start, exchange.gained, exchange.lost[..i])

  spec first = exchange.lost[i]
  claim blocks.copy_of(start.contents(first)) == first
    and start.copy_of(start.contents(first)) == first
  claim (blocks.user_count(first) == 1) == exchange.has_freed(start, first, i + 1)

  no_more_losses_than_users(exchange, start, i)
  gains_are_of_one_kind(exchange, start, start.contents(exchange.lost[i]))
}

proof fn a_value_is_added_once(exchange: Exchange, i: Int, size: BlockSize) {
  require 0 <= i < exchange.gained.size
  decreases exchange.gained.size - i

  spec lookup = exchange.gained[i].lookup
  spec is_first =
    lookup.found is none and gains_of_kind(exchange.gained[..i], lookup.contents(), true) == 0
  spec so_far = blocks_for(exchange.new_values(i + 1), size)
  claim so_far - blocks_for(exchange.new_values(i), size)
    == if is_first { blocks_of(lookup.contents(), size) } else { 0 }
  claim so_far <= blocks_for(exchange.new_values(exchange.gained.size), size)

  which_are_new(exchange, i, exchange.gained[i].lookup.contents())
  if i + 1 < exchange.gained.size { a_value_is_added_once(exchange, i + 1, size) }
}

pub spec fn keeps_long_values(before: Pool, after: Pool) -> Bool {
  after.has_the_sizes_of(before) and every first: BlockNumber {
    if is_long_value(before, first) or is_long_value(after, first) {
      after.user_count(first) == before.user_count(first)
        and after.contents(first) == before.contents(first)
    }
  }
}

pub proof fn only_long_values_matter(exchange: Exchange, before: Pool, after: Pool) {
  require exchange.is_possible(before), keeps_long_values(before, after)
  claim exchange.is_possible(after) and exchange.growth(after) == exchange.growth(before)
  claim every contents: Contents {
    exchange.net_gain(after, contents) == exchange.net_gain(before, contents)
  }

  prove every contents: Contents {
    if contents.kind == :long_value { after.copy_of(contents) == before.copy_of(contents) }
  }

  prove every count in 0..exchange.lost.size + 1 {
    exchange.freed_values(after, count) == exchange.freed_values(before, count)
  }
}

pub proof fn a_reference_leads_to_its_value(values: LongValues, blocks: Pool, label: Label) {
  require values.agrees_with(blocks), blocks.users_of(long_value(label.value)) > 0
  claim values.target_of(entry_for(label, is_reference: true))
    == blocks.copy_of(long_value(label.value))
}

pub proof fn a_digest_has_a_value(values: LongValues, blocks: Pool, digest: Digest) {
  require values.agrees_with(blocks), values.has_digest(digest)
  claim any other: Contents {
    other.kind == :long_value and blocks.users_of(other) > 0 and digest_of(other.bytes) == digest
  }

  prove blocks.users_of(blocks.contents(values.first_blocks[digest])) > 0
}
