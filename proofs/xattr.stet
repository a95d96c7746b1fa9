// How a Volume's bytes are tied to its files' labels, and why each call keeps them so.

part of xattr

spec fn are_stored(label_lists: [List<Label>], table: [Record], blocks: Pool, room: Room) -> Bool {
  label_lists.size == table.size
    and every i, all in label_lists { is_ordered(all) and is_stored(all, table[i], blocks, room) }
}

spec fn is_stored(all: [Label], record: Record, blocks: Pool, room: Room) -> Bool {
  opaque
  list = placed(all, room)
  (record.number > 0 or all.size == 0)
    and fits(list, room)
    and record.entries == bytes_in(list, in_record: true)
    and record.block == if block_of(list) is some(block) { blocks.copy_of(block) } else { none }
}

spec fn all_needs(label_lists: [List<Label>], room: Room) -> [Contents] {
  opaque

  decreases label_lists.size

  last = label_lists.last() else return []
  all_needs(label_lists[..label_lists.size - 1], room) + needs(placed(last, room))
}

spec fn no_labels() -> [Label] { [] }

spec fn Volume.places(self, file: File) -> [Placed] { placed(@labels(file), @room()) }

// The shortcut and the full layout both claim this. With the Volume's own claims, it decides every
// byte of the file's entries and of its block.
spec fn Volume.is_result_of(self, before: Volume, file: File, name: Str, value: [u8]?) -> Bool {
  before.records.lists(file)
    and @labels_by_record == before.labels_by_record.with_item_at(
      file.position,
      changed(before.labels(file), name, value),
    )
    and @records.differs_only_in(file, before.records)
    and @pool.has_the_sizes_of(before.pool)
    and every other: File { @records.lists(other) == before.records.lists(other) }
}

// How many more users some contents would have if a file had other labels.
spec fn Volume.net_gain(self, file: File, wanted: [Label], contents: Contents) -> Int {
  needs(placed(wanted, @room())).count_of(contents) - needs(@places(file)).count_of(contents)
}

spec fn can_read_block(record: Record, blocks: Pool) -> Bool {
  block = record.block else return true
  size = blocks.disk.block_size
  0 < blocks.disk.chain(block).size <= size
    and entries.block_header_size + padded(blocks.disk.chain(block), size).load_le16(0) <= size
}

proof fn each_long_value_is_lost(firsts: [BlockNumber], list: [Placed], blocks: Pool) {
  require are_copies_of(firsts, footprint.long_values_in(list), blocks)
  decreases list.size
  claim firsts.size <= list.size
    and every first in firsts { long_values.is_long_value(blocks, first) }
  claim every contents: Contents {
    losses(firsts, blocks, contents) == long_count(list, contents)
  }

  if list.last() is some(last) {
    each_long_value_is_lost(
      firsts[..firsts.size - Int(last.is_long)],
      list[..list.size - 1],
      blocks,
    )
  }
}

// Returns the file that has a record. A vacant record has no labels, and so needs nothing.
spec fn Volume.owner_of(self, position: Size) -> File? {
  opaque
  spec all = @labels_by_record[position]

  require position < @labels_by_record.size

  claim if result is some(file) {
    file.position == position and @records.listed().has(file) and @labels(file) == all
  } else {
    all == no_labels() and @records.all[position].number == 0
  }

  claim result is not none or needs(placed(all, @room())).size == 0

  proof footprint.small_labels_need_no_blocks([], @room())
  unfold is_stored(@labels_by_record[position], @records.all[position], @pool, @room())
  @records.file_at(position)
}

proof fn one_file_changes(
  label_lists: [List<Label>],
  position: Int,
  wanted: [Label],
  room: Room,
  contents: Contents,
) {
  require 0 <= position < label_lists.size
  decreases label_lists.size

  spec others = all_needs(label_lists, room).count_of(contents)
    - needs(placed(label_lists[position], room)).count_of(contents)
  claim others >= 0
  claim all_needs(label_lists.with_item_at(position, wanted), room).count_of(contents)
    == others + needs(placed(wanted, room)).count_of(contents)

  earlier = label_lists[..label_lists.size - 1]
  if position < earlier.size { one_file_changes(earlier, position, wanted, room, contents) }
}

// This is why one file's change can't free what another still uses.
proof fn what_is_needed_is_there(
  label_lists: [List<Label>],
  position: Int,
  blocks: Pool,
  room: Room,
) {
  require 0 <= position < label_lists.size, serves(blocks, all_needs(label_lists, room))
  claim every contents: Contents {
    needs(placed(label_lists[position], room)).count_of(contents) <= blocks.users_of(contents)
  } by {
    one_file_changes(label_lists, position, [], room, contents)
  }
}

proof fn a_file_is_stored(volume: Volume, file: File) {
  require volume.records.lists(file)

  spec list = volume.places(file)
  spec record = volume.records.all[file.position]
  claim fits(list, volume.room()) and record.entries == bytes_in(list, in_record: true)
  claim if block_of(list) is some(block) {
    record.block is not none and record.block == volume.pool.copy_of(block)
  } else {
    record.block is none
  }

  claim every contents: Contents { long_count(list, contents) <= volume.pool.users_of(contents) }

  what_is_needed_is_there(volume.labels_by_record, file.position, volume.pool, volume.room())
  unfold is_stored(
    volume.labels(file),
    volume.records.all[file.position],
    volume.pool,
    volume.room(),
  )
}

proof fn a_file_reads_back(volume: Volume, file: File) {
  require volume.records.lists(file)

  spec list = volume.places(file)
  spec record = volume.records.all[file.position]
  claim fits(list, volume.room()) and list.map(each => each.label) == volume.labels(file)
  claim record.entries == bytes_in(list, true)
    and (record.block is none) == (block_of(list) is none)
  claim can_read_block(record, volume.pool)
    and block_entries(volume.records, volume.pool, file) == bytes_in(list, false)
  claim every in_record: Bool {
    entries.is_readable(bytes_in(list, in_record))
      and entries.decoded(bytes_in(list, in_record)) == footprint.entries_in(list, in_record)
  }

  claim entries.interleaved(footprint.entries_in(list, true), footprint.entries_in(list, false))
    == footprint.entries_of(list)
  claim every each in list { stands_for(each.entry(), each.label, volume.pool) }

  a_file_is_stored(volume, file)
  each_entry_stands_for_its_label(volume, file)
  footprint.labels_read_back(volume.labels(file), volume.room())
  if block_of(volume.places(file)) is some(block) {
    entries.block_reads_back(
      bytes_in(volume.places(file), false),
      padded(block.bytes, volume.pool.disk.block_size),
    )
  }
}

proof fn each_entry_stands_for_its_label(volume: Volume, file: File) {
  require volume.records.lists(file)
  claim every each in volume.places(file) { stands_for(each.entry(), each.label, volume.pool) } by {
    a_file_is_stored(volume, file)
  }
}

// Whether a file's references are those of its new attributes and of the entry that was replaced.
spec fn Volume.has_just_the_references_in(
  self,
  file: File,
  attributes: [Attribute],
  replaced: Entry?,
) -> Bool {
  target = if replaced is some(entry) { @long_values.target_of(entry) } else { none }
  (if replaced?.is_reference == true {
    target is some(first) and long_values.is_long_value(@pool, first)
  })
    and (every each in attributes { stands_for(each.entry, each.label, @pool) })
    and every contents: Contents {
      long_count(@places(file), contents) - draft.reference_count(attributes, contents)
        == Int(target is not none and target == @pool.copy_of(contents))
    }
}

proof fn references_are_kept(
  volume: Volume,
  file: File,
  name: Str,
  value: [u8]?,
  unplaced: [Attribute],
  attributes: [Attribute],
  replaced: Entry?,
) {
  spec was = volume.places(file)
  spec span = span_of(volume.labels(file), name)

  require volume.records.lists(file), layout.have_the_same_entries(attributes, unplaced)
  require layout.labels_of(unplaced) == changed(volume.labels(file), name, value)
  require layout.keep_their_references(
    unplaced,
    was,
    span.0,
    span.1,
    span.0 + Int(value is not none),
  )
  require replaced == if span.0 < span.1 { some(was[span.0].entry()) } else { none }

  claim volume.has_just_the_references_in(file, attributes, replaced)

  each_entry_stands_for_its_label(volume, file)
  list = volume.places(file)
  (start, end) = span_of(volume.labels(file), name)
  new_end = start + Int(value is not none)
  prove every i in 0..attributes.size { attributes[i].label == layout.labels_of(unplaced)[i] }
  references_match(attributes[..start], list[..start])
  references_match(attributes[new_end..], list[end..])
  prove attributes == attributes[..start] + attributes[start..new_end] + attributes[new_end..]
  prove list == list[..start] + list[start..end] + list[end..]
}

proof fn references_match(attributes: [Attribute], list: [Placed]) {
  require attributes.size == list.size
  require every i, each in attributes {
    each.label == list[i].label and each.entry.is_reference == list[i].is_long
  }

  decreases list.size
  claim every contents: Contents {
    draft.reference_count(attributes, contents) == long_count(list, contents)
  }

  if list.size > 0 {
    references_match(attributes[..list.size - 1], list[..list.size - 1])
  }
}

// A trade that swaps a file's block and long values for those of the labels that it wants.
proof fn a_trade_is_for(volume: Volume, file: File, wanted: [Label], deal: Trade) {
  spec blocks = volume.pool
  spec after = placed(wanted, volume.room())

  require volume.records.lists(file), fits(after, volume.room())
  require deal.old_block == volume.records.all[file.position].block
  require deal.new_block?.contents() == block_of(after)
  require if deal.new_block is some(lookup) {
    lookup.can_be_added() and lookup.found == blocks.copy_of(lookup.contents())
  }

  require deal.values.is_current(blocks)
  require deal.values.gained.size + deal.values.lost.size
    <= volume.labels(file).size + wanted.size + 1
  require every contents: Contents {
    had = long_count(volume.places(file), contents)
    losses(deal.values.lost, blocks, contents) <= had
      and had + deal.values.net_gain(blocks, contents) == long_count(after, contents)
  }

  claim deal.is_possible(blocks)
  claim every contents: Contents {
    deal.net_gain(blocks, contents) == volume.net_gain(file, wanted, contents)
  }

  claim volume.blocks_for(volume.labels_by_record.with_item_at(file.position, wanted))
    == blocks.disk.used + deal.exact_growth(blocks)

  a_file_is_stored(volume, file)
  footprint.labels_are_few(volume.labels(file), volume.room(), "", none)
  footprint.labels_are_few(wanted, volume.room(), "", none)

  needs_follow_the_change(volume, file, wanted)
  trade.growth_is_exact(
    deal,
    volume.pool,
    all_needs(volume.labels_by_record, volume.room()),
    volume.needs_with(file, wanted),
  )
}

spec fn Volume.needs_with(self, file: File, wanted: [Label]) -> [Contents] {
  require @records.lists(file)

  all_needs(@labels_by_record.with_item_at(file.position, wanted), @room())
}

proof fn needs_follow_the_change(volume: Volume, file: File, wanted: [Label]) {
  require volume.records.lists(file)
  claim every contents: Contents {
    volume.needs_with(file, wanted).count_of(contents)
      == volume.pool.users_of(contents) + volume.net_gain(file, wanted, contents)
  } by {
    one_file_changes(volume.labels_by_record, file.position, wanted, volume.room(), contents)
  }
}

proof fn the_same_needs_take_the_same_blocks(volume: Volume, file: File, wanted: [Label]) {
  require volume.records.lists(file),
    needs(placed(wanted, volume.room())) == needs(volume.places(file))
  claim volume.blocks_for(volume.labels_by_record.with_item_at(file.position, wanted))
    == volume.pool.disk.used

  needs_follow_the_change(volume, file, wanted)
  space.parts_add_up(
    volume.needs_with(file, wanted),
    all_needs(volume.labels_by_record, volume.room()),
    [],
    volume.pool.disk.block_size,
  )
}

proof fn a_change_keeps_the_claims(
  before: Volume,
  file: File,
  wanted: [Label],
  table: [Record],
  blocks: Pool,
) {
  require before.records.lists(file), table.size == before.labels_by_record.size

  spec label_lists = before.labels_by_record.with_item_at(file.position, wanted)

  require every i, record in table { i == file.position or record == before.records.all[i] }
  require is_ordered(wanted), is_stored(wanted, table[file.position], blocks, before.room())
  require trade.moves_no_attribute_block(before.pool, blocks),
    blocks.disk.used == before.blocks_for(label_lists)
  require every contents: Contents {
    blocks.users_of(contents)
      == before.pool.users_of(contents) + before.net_gain(file, wanted, contents)
  }

  claim are_stored(label_lists, table, blocks, before.room())
    and serves(blocks, all_needs(label_lists, before.room()))

  room = before.room()
  after = before.labels_by_record.with_item_at(file.position, wanted)
  needs_follow_the_change(before, file, wanted)

  // The counts are still exact, so every other file's block still has a user, and hasn't moved.
  prove serves(blocks, all_needs(after, room))
  prove every i in 0..after.size {
    if i != file.position { is_stored(after[i], table[i], blocks, room) }
  } by {
    what_is_needed_is_there(before.labels_by_record, i, before.pool, room)
    what_is_needed_is_there(after, i, blocks, room)
    unfold is_stored(before.labels_by_record[i], before.records.all[i], before.pool, room)
    unfold is_stored(after[i], table[i], blocks, room)
  }
}

proof fn a_new_record_keeps_the_claims(
  before: Volume,
  table: [Record],
  label_lists: [List<Label>],
  position: Int,
) {
  require 0 <= position < table.size, table[position] == Record { number: table[position].number }
  require if position == before.labels_by_record.size {
    table == before.records.all + [table[position]]
      and label_lists == before.labels_by_record + [no_labels()]
  } else {
    before.records.all.get(position) == Record {}
      and table == before.records.all.with_item_at(position, table[position])
      and label_lists == before.labels_by_record
  }

  claim are_stored(label_lists, table, before.pool, before.room())
    and label_lists[position].size == 0
  claim all_needs(label_lists, before.room()) == all_needs(before.labels_by_record, before.room())
}

internal proof fn one_file_needs_it_all(volume: Volume, one: File) {
  require every file: File {
    volume.labels(file).size == 0 or volume.labels(file) == volume.labels(one)
  }

  claim volume.used_blocks() == volume.blocks_for([volume.labels(one)])
  claim if volume.labels(one).size == 0 { volume.used_blocks() == 0 }

  (all, room) = (volume.labels(one), volume.room())
  footprint.small_labels_need_no_blocks([], room)
  prove every i in 0..volume.labels_by_record.size {
    volume.labels_by_record[i] == no_labels() or volume.labels_by_record[i] == all
  } by {
    if volume.owner_of(i) is some(file) { prove volume.labels(file) == volume.labels_by_record[i] }
  }

  unfold all_needs([all], room) 2
  prove all_needs([all], room) == needs(placed(all, room))
  prove if all.size == 0 { all == no_labels() }
  prove every contents: Contents {
    all_needs(volume.labels_by_record, room).has(contents) == needs(placed(all, room)).has(contents)
  } by {
    copies_need_nothing_more(volume.labels_by_record, all, room, contents)
    if volume.records.lists(one) {
      one_file_changes(volume.labels_by_record, one.position, [], room, contents)
    }
  }

  space.parts_add_up(
    all_needs(volume.labels_by_record, room),
    all_needs([all], room),
    [],
    volume.pool.disk.block_size,
  )
}

proof fn copies_need_nothing_more(
  label_lists: [List<Label>],
  all: [Label],
  room: Room,
  contents: Contents,
) {
  require every each in label_lists { each == no_labels() or each == all }
  decreases label_lists.size
  claim if all_needs(label_lists, room).has(contents) { needs(placed(all, room)).has(contents) }

  footprint.small_labels_need_no_blocks([], room)
  if label_lists.size > 0 {
    copies_need_nothing_more(label_lists[..label_lists.size - 1], all, room, contents)
  }
}
