// Why opening reads labels rightly from any image, and never refuses a volume's own.

part of xattr

spec fn Builder.has_the_sizes_in(self, header: Header) -> Bool {
  @pool.disk.capacity == header.blocks
    and @pool.disk.block_size == header.block_size
    and @records.record_size == header.record_size
}

// Whether some attributes stand for the first entries in a list.
spec fn are_read_from(attributes: [Attribute], list: [Entry], blocks: Pool) -> Bool {
  attributes.size <= list.size
    and is_ordered(layout.labels_of(attributes))
    and every i, each in attributes {
      each.entry == list[i] and not each.is_long and stands_for(each.entry, each.label, blocks)
    }
}

proof fn entries_are_summable(attributes: [Attribute], list: [Entry]) {
  require attributes.size == list.size, every i, each in attributes { each.entry == list[i] }
  require list.sum(entry => entry.size()) <= 1 << 17
  claim layout.is_summable(layout.labels_of(attributes))

  all = layout.labels_of(attributes)
  prove every i in 0..all.size { all[i].name.size <= list[i].size() <= 1 << 17 }
}

spec fn is_image_body(body: Body, whole: Snapshot) -> Bool {
  whole.is_possible() and body.outline() == whole.outline()
}

spec fn all_stand_for(list: [Entry], all: [Label], blocks: Pool) -> Bool {
  is_ordered(all)
    and list.size == all.size
    and every i in 0..all.size { stands_for(list[i], all[i], blocks) }
}

// Whether these are a file's entries, and the long values that they refer to are stored.
spec fn are_entries_of(list: [Entry], file: NumberedFile, room: Room, blocks: Pool) -> Bool {
  file.is_possible(room)
    and list == footprint.entries_of(placed(file.labels, room))
    and all_stand_for(list, file.labels, blocks)
}

// Whether a record is the one that's saved for a file, and that file could come next.
spec fn Builder.is_ready_for(self, saved: SavedRecord, file: NumberedFile) -> Bool {
  opaque
  room = @room()
  file.is_possible(room)
    and file.number > @records.last_number
    and saved.row() == snapshot.row_of(file, @copies, room)
    and every each in needs(placed(file.labels, room)) { @copies.has(each) }
}

// Whether a record passes load_file's first checks, and leads to a file's entries and its block.
spec fn Builder.reads_back(
  self,
  saved: SavedRecord,
  copies: [SavedCopy],
  file: NumberedFile,
) -> Bool {
  room = @room()
  saved.number == file.number > @records.last_number
    and saved.block <= @held.size
    and (if block_of(placed(file.labels, room)) is some(contents) {
      saved.block > 0 and @pool.copy_of(contents) == @held[saved.block - 1]
    } else {
      saved.block == 0
    })
    and saved.entries_with(copies, room) is some(merged)
    and are_entries_of(merged.remaining(), file, room, @pool)
}

spec fn has_by_position(label_lists: [List<Label>], table: [Record], list: [NumberedFile]) -> Bool {
  label_lists.size == list.size and table.size == list.size and every i, each in list {
    label_lists[i] == each.labels and table[i].number == each.number
  }
}

spec fn Builder.has_loaded(self, list: [NumberedFile]) -> Bool {
  has_by_position(@labels_by_record, @records.all, list)
    and @records.last_number == (list.last()?.number else 0)
}

proof fn every_volume_is_possible(volume: Volume) {
  spec whole = volume.snapshot()
  claim whole.is_possible() and whole.outline().is_writable()

  prove whole.record_size <= whole.block_size and whole.room() == volume.room()
  prove whole.files == volume.numbered_files()
  the_copies_are_what_is_stored(volume)
  the_files_are_possible(volume)
  the_numbered_files_are_the_files(volume)
  records.each_file_is_listed_once(volume.records)
  records.records_are_few(volume.records)
  copies = whole.copies()
  space.parts_add_up(needs_of(whole.files, whole.room()), copies, [], whole.block_size)
  prove every each in copies { 0 < each.bytes.size <= 1 << 48 } by {
    prove volume.pool.copy_of(each) is some(first) and volume.pool.contents(first) == each
  }

  prove every a in copies {
    every b in copies { not snapshot.collide(a, b) }
  } by {
    prove volume.pool.copy_of(a) is not none
    prove volume.pool.copy_of(b) is not none
  }

  prove space.blocks_for(copies, whole.block_size) <= whole.blocks
  prove snapshot.can_all_be_stored(copies, whole.blocks, whole.block_size)
  prove whole.is_possible()
  prove every i in 0..whole.files.size {
    whole.outline().rows[i].is_writable(whole.record_size)
  } by {
    snapshot.a_file_has_its_copies(whole, i)
  }
}

proof fn a_record_reads_back(
  builder: Builder,
  saved: SavedRecord,
  copies: [SavedCopy],
  file: NumberedFile,
) {
  spec room = builder.room()
  spec list = placed(file.labels, room)

  require contents_of(copies) == builder.copies, builder.is_ready_for(saved, file)

  claim builder.reads_back(saved, copies, file)

  unfold builder.is_ready_for(saved, file)
  footprint.labels_read_back(file.labels, room)
  if block_of(list) is some(contents) {
    prove needs(list).has(contents)
    prove copies[saved.block - 1].contents() == contents
  }

  prove image.block_entries(saved, copies) == bytes_in(list, false)
  prove every i in 0..list.size { stands_for(list[i].entry(), file.labels[i], builder.pool) } by {
    prove not list[i].is_long or long_count(list, long_value(list[i].label.value)) > 0
    prove not list[i].is_long or needs(list).has(long_value(list[i].label.value))
  }
}

proof fn the_next_record_is_ready(builder: Builder, body: Body, whole: Snapshot, i: Int) {
  require is_image_body(body, whole), 0 <= i < body.records.size
  require builder.has_the_sizes_in(body.header), builder.copies == contents_of(body.copies)
  require builder.has_loaded(whole.files[..i])
  claim builder.is_ready_for(body.records[i], whole.files[i])

  snapshot.a_file_has_its_copies(whole, i)
}

proof fn every_copy_is_used(builder: Builder, whole: Snapshot) {
  spec room = builder.room()

  require room == whole.room(), builder.has_loaded(whole.files)

  claim every each in whole.copies() { all_needs(builder.labels_by_record, room).has(each) } by {
    some_file_needs_it(builder.labels_by_record, room, each)
    snapshot.some_file_needs_it(whole.files, room, each)
  }
}

proof fn the_positions_are_in_order(volume: Volume, list: [NumberedFile]) {
  require has_by_position(volume.labels_by_record, volume.records.all, list),
    snapshot.are_in_order(list)
  require every each in list { each.number > 0 }
  claim volume.numbered_files() == list

  the_numbered_files_are_the_files(volume)

  same_members_sorted(volume.numbered_files(), list, (x, y) => x.number < y.number)
}
