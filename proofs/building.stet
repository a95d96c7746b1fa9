// Why whatever a Builder makes keeps a Volume's claims.

part of xattr

// Whether a pool has just these copies, each with one user more than is wanted.
spec fn is_holding(blocks: Pool, copies: [Contents], wanted: [Contents]) -> Bool {
  blocks.disk.used == space.blocks_for(copies, blocks.disk.block_size)
    and every contents: Contents {
      blocks.users_of(contents) == Int(copies.has(contents)) + wanted.count_of(contents)
        and (copies.has(contents) or not wanted.has(contents))
    }
}

// Whether two pools differ only in how many users their copies have.
spec fn has_the_same_copies(blocks: Pool, before: Pool) -> Bool {
  blocks.has_the_sizes_of(before)
    and blocks.disk.used == before.disk.used
    and (every contents: Contents { blocks.copy_of(contents) == before.copy_of(contents) })
}

spec fn Builder.has_the_sizes_of(self, other: Builder) -> Bool {
  @pool.has_the_sizes_of(other.pool) and @records.record_size == other.records.record_size
}

// Whether there's one more copy, and the files and the sizes are as they were.
spec fn Builder.has_stored(self, contents: Contents, before: Builder) -> Bool {
  @copies == before.copies + [contents] and @has_the_files_of(before)
}

spec fn Builder.has_the_files_of(self, other: Builder) -> Bool {
  identical(@records, other.records)
    and @labels_by_record == other.labels_by_record
    and @has_the_sizes_of(other)
}

spec fn Builder.uses_every_copy(self) -> Bool {
  every each in @copies { all_needs(@labels_by_record, @room()).has(each) }
}

// Whether a pool has a file's long values, and has its attribute block at this number.
spec fn can_use_copies(blocks: Pool, attributes: [Attribute], block: BlockNumber?) -> Bool {
  (every each in attributes {
    not each.is_long or (each.entry.is_reference and stands_for(each.entry, each.label, blocks))
  })
    and if block_of(layout.places_of(attributes)) is some(contents) {
      block is not none and block == blocks.copy_of(contents)
    } else {
      block is none
    }
}

// A reference takes 44 bytes or more, so a record and a block hold under 3,000 of them.
proof fn a_file_needs_little(all: [Label], room: Room, contents: Contents) {
  require fits(placed(all, room), room)
  claim needs(placed(all, room)).count_of(contents) <= 3000

  list = placed(all, room)
  prove 44 * long_count(list, contents)
    <= placement.size_in(list, true) + placement.size_in(list, false)
}

proof fn files_need_little(label_lists: [List<Label>], room: Room, contents: Contents) {
  require every all in label_lists { fits(placed(all, room), room) }
  decreases label_lists.size
  claim all_needs(label_lists, room).count_of(contents) <= 3000 * label_lists.size

  if label_lists.last() is some(last) {
    a_file_needs_little(last, room, contents)
    files_need_little(label_lists[..label_lists.size - 1], room, contents)
  }
}

// A table of records has at most 2^44, so no image can make a count of users overflow.
proof fn users_are_few(builder: Builder, all: [Label]) {
  spec room = builder.room()

  require fits(placed(all, room), room)

  claim every contents: Contents {
    builder.pool.users_of(contents) + needs(placed(all, room)).count_of(contents) <= 1 << 56
  } by {
    // That many files with 3,000 uses each have fewer than 2^56.
    records.records_are_few(builder.records)
    a_file_needs_little(all, room, contents)
    files_need_little(builder.labels_by_record, room, contents)
  }
}

proof fn values_still_agree(values: LongValues, before: Pool, blocks: Pool) {
  require values.agrees_with(before), has_the_same_copies(blocks, before)
  claim values.agrees_with(blocks)

  prove every first: BlockNumber {
    (blocks.user_count(first) > 0) == (before.user_count(first) > 0)
      and if blocks.user_count(first) > 0 { blocks.contents(first) == before.contents(first) }
  } by {
    prove blocks.copy_of(before.contents(first)) == before.copy_of(before.contents(first))
    prove blocks.copy_of(blocks.contents(first)) == before.copy_of(blocks.contents(first))
  }
}

proof fn one_more_copy_keeps_the_claims(
  before: Builder,
  contents: Contents,
  first: BlockNumber,
  blocks: Pool,
) {
  spec copies = before.copies + [contents]

  require blocks.has_added(contents, first, before.pool)

  claim are_stored(before.labels_by_record, before.records.all, blocks, before.room())
  claim are_copies_of(before.held + [first], copies, blocks) and space.has_no_repeats(copies)
  claim is_holding(blocks, copies, all_needs(before.labels_by_record, before.room()))

  (label_lists, room) = (before.labels_by_record, before.room())
  prove every i in 0..label_lists.size {
    is_stored(label_lists[i], before.records.all[i], blocks, room)
  } by {
    one_file_changes(label_lists, i, [], room, contents)
  }
}

proof fn one_more_file_keeps_the_claims(
  before: Builder,
  all: [Label],
  table: [Record],
  blocks: Pool,
) {
  spec room = before.room()
  spec wanted = needs(placed(all, room))

  require table.size == before.labels_by_record.size + 1,
    table[..before.labels_by_record.size] == before.records.all
  require is_ordered(all), is_stored(all, table[before.labels_by_record.size], blocks, room)
  require has_the_same_copies(blocks, before.pool)
  require every contents: Contents {
    blocks.users_of(contents) == before.pool.users_of(contents) + wanted.count_of(contents)
      and (before.pool.users_of(contents) > 0 or not wanted.has(contents))
  }

  claim before.long_values.agrees_with(blocks)
    and are_stored(before.labels_by_record + [all], table, blocks, room)
  claim is_holding(blocks, before.copies, all_needs(before.labels_by_record + [all], room))

  label_lists = before.labels_by_record + [all]
  values_still_agree(before.long_values, before.pool, blocks)
  prove label_lists[..label_lists.size - 1] == before.labels_by_record
}

proof fn letting_go_leaves_a_volume(before: Builder, blocks: Pool) {
  spec room = before.room()
  spec wanted = all_needs(before.labels_by_record, room)

  require has_the_same_copies(blocks, before.pool), every each in before.copies { wanted.has(each) }
  require every contents: Contents { blocks.users_of(contents) == wanted.count_of(contents) }

  claim before.long_values.agrees_with(blocks) and serves(blocks, wanted)
  claim are_stored(before.labels_by_record, before.records.all, blocks, room)

  values_still_agree(before.long_values, before.pool, blocks)
  space.parts_add_up(before.copies, wanted, [], blocks.disk.block_size)
}
