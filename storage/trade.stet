// All that one change to a file gives back to the pool, and takes from it.

import ./disk { BlockNumber }
import ./long_values { Exchange, LongValues }
import ./pool { Contents, Lookup, Pool }
import ./space { blocks_for }

pub data Trade { old_block: BlockNumber?, new_block: Lookup?, values: Exchange }

// Whether a pool has one user for each item in a list, and takes no more blocks than those do.
pub spec fn serves(blocks: Pool, needs: [Contents]) -> Bool {
  blocks.disk.used == blocks_for(needs, blocks.disk.block_size)
    and every contents: Contents { blocks.users_of(contents) == needs.count_of(contents) }
}

pub spec fn Trade.is_possible(self, blocks: Pool) -> Bool {
  @values.is_possible(blocks)
    and max(@values.gained.size, @values.lost.size) <= 1 << 18
    and (if @old_block is some(block) {
      blocks.user_count(block) > 0 and is_attribute_block(blocks.contents(block), blocks)
    })
    and if @new_block is some(lookup) {
      lookup.can_be_added()
        and lookup.found == blocks.copy_of(lookup.contents())
        and is_attribute_block(lookup.contents(), blocks)
    }
}

// How many users some contents gain, less how many they lose.
pub spec fn Trade.net_gain(self, blocks: Pool, contents: Contents) -> Int {
  @values.net_gain(blocks, contents)
    + Int(@new_block is some(lookup) and lookup.contents() == contents)
    - Int(@old_block is some(block) and blocks.contents(block) == contents)
}

// Returns how many more blocks would be in use afterward.
pub inline fn Trade.growth(self, blocks: Pool) -> Int {
  proved require @is_possible(blocks)
  claim result == @exact_growth(blocks)

  is_added = @new_block is some(lookup) and lookup.found is none
  is_freed = @old_block is some(block) and blocks.users(block) == 1 and @new_block?.found != block
  Int(is_added) + @values.blocks_needed(blocks) - Int(is_freed) - @values.blocks_freed(blocks)
}

pub spec fn Trade.exact_growth(self, blocks: Pool) -> Int {
  @values.growth(blocks) + @added_block().size - @freed_block(blocks).size
}

// Makes a trade that there's room for, and returns the number of the new attribute block.
pub inline fn Trade.make(self, edit blocks: Pool, edit values: LongValues) -> BlockNumber? {
  proved require values.agrees_with(blocks), @is_possible(blocks)
  proved require @exact_growth(blocks) <= blocks.disk.free()
  claim values.agrees_with(blocks) and moves_no_attribute_block(old blocks, blocks)
  claim blocks.disk.used == old blocks.disk.used + @exact_growth(old blocks)
  claim every contents: Contents {
    blocks.users_of(contents) == (old blocks).users_of(contents) + @net_gain(old blocks, contents)
  }

  claim result == if @new_block is some(lookup) { blocks.copy_of(lookup.contents()) } else { none }

  // What's kept is retained first, so that it isn't freed, and what's new is added last, so that it
  // can use the freed blocks.
  @leave_old_block(edit blocks)
  proof long_values.only_long_values_matter(@values, old blocks, blocks)
  prove every contents: Contents {
    contents.kind == :long_value or @values.net_gain(old blocks, contents) == 0
  } by {
    long_values.what_comes_and_goes(@values, old blocks, contents)
  }

  values.apply(edit blocks, @values)
  lookup = try @new_block
  lookup.found else blocks.add(lookup)
}

fn Trade.leave_old_block(self, edit blocks: Pool) {
  proved require @is_possible(blocks)
  claim long_values.keeps_long_values(old blocks, blocks)
  claim moves_no_attribute_block(old blocks, blocks)
  claim blocks.disk.used == old blocks.disk.used - @freed_block(old blocks).size
  claim every contents: Contents {
    blocks.users_of(contents) - (old blocks).users_of(contents)
      == Int(
        @new_block is some(lookup) and lookup.found is not none and lookup.contents() == contents
      ) - Int(@old_block is some(block) and (old blocks).contents(block) == contents)
  }

  if @new_block?.found is some(block) { blocks.retain(block) }
  if @old_block is some(block) { blocks.release(block) }
}

pub spec fn moves_no_attribute_block(before: Pool, after: Pool) -> Bool {
  after.has_the_sizes_of(before) and every contents: Contents {
    if contents.kind == :attribute_block
        and before.users_of(contents) > 0
        and after.users_of(contents) > 0 {
      after.copy_of(contents) == before.copy_of(contents)
    }
  }
}

spec fn is_attribute_block(contents: Contents, blocks: Pool) -> Bool {
  contents.kind == :attribute_block and 0 < contents.bytes.size <= blocks.disk.block_size
}

spec fn Trade.added_block(self) -> [Contents] {
  if @new_block is some(lookup) and lookup.found is none { [lookup.contents()] } else { [] }
}

spec fn Trade.freed_block(self, blocks: Pool) -> [Contents] {
  if @old_block is some(block) and blocks.user_count(block) == 1 and @new_block?.found != block {
    [blocks.contents(block)]
  } else {
    []
  }
}

// What's counted from one file's change is what counting the whole volume again would give.
pub proof fn growth_is_exact(trade: Trade, blocks: Pool, before: [Contents], after: [Contents]) {
  require trade.is_possible(blocks), serves(blocks, before)
  require every contents: Contents {
    after.count_of(contents) == before.count_of(contents) + trade.net_gain(blocks, contents)
  }

  claim blocks_for(after, blocks.disk.block_size) == blocks.disk.used + trade.exact_growth(blocks)

  size = blocks.disk.block_size
  new_values = trade.values.new_values(trade.values.gained.size)
  freed_values = trade.values.freed_values(blocks, trade.values.lost.size)
  added = new_values + trade.added_block()
  freed = freed_values + trade.freed_block(blocks)
  prove every contents: Contents {
    added.has(contents) == (after.has(contents) and not before.has(contents))
      and freed.has(contents) == (before.has(contents) and not after.has(contents))
      and (contents.kind == :long_value
        or not (new_values.has(contents) or freed_values.has(contents)))
  } by {
    long_values.what_comes_and_goes(trade.values, blocks, contents)
  }

  prove blocks_for(added, size) == blocks_for(new_values, size) + trade.added_block().size
  prove blocks_for(freed, size) == blocks_for(freed_values, size) + trade.freed_block(blocks).size
  space.parts_add_up(before + after, before, added, size)
  space.parts_add_up(before + after, after, freed, size)
}
