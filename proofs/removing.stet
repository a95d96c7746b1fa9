// Why storing every file afresh, without one name, keeps a Volume's claims.

part of xattr

spec fn labels_without(label_lists: [List<Label>], name: Str) -> [List<Label>] {
  opaque

  claim result.size == label_lists.size
    and every i, all in label_lists { result[i] == changed(all, name, none) }

  label_lists.map(all => changed(all, name, none))
}

// Picks these files' labels from a list that has some for each record.
spec fn at_records_of(files: [File], labels_by_record: [List<Label>]) -> [List<Label>] {
  opaque

  claim result.size == files.size and every i, file in files {
    file.position >= labels_by_record.size or result[i] == labels_by_record[file.position]
  }

  files.map(file => labels_by_record.get(file.position) else no_labels())
}

// Whether a volume has another's sizes, and its files in order, with no vacant records among them.
spec fn Volume.has_packed(self, other: Volume) -> Bool {
  @room() == other.room()
    and @pool.has_the_sizes_of(other.pool)
    and records.have_numbers_of(@records.all, other.records.listed())
}

spec fn Volume.can_hold(self, needed: [Contents]) -> Bool {
  space.blocks_for(needed, @pool.disk.block_size) <= @pool.disk.capacity
}

// Whether a builder has a volume's sizes, and has only stored what's needed. Its long values are
// all the volume's too.
spec fn Builder.is_copying(self, source: Volume, needed: [Contents]) -> Bool {
  @pool.has_the_sizes_of(source.pool)
    and @records.record_size == source.records.record_size
    and every each in @copies {
      needed.has(each) and (each.kind == :attribute_block or source.pool.users_of(each) > 0)
    }
}

// No two of the source's values have one digest, so the builder can go by digests alone.
proof fn a_digest_means_the_same(
  builder: Builder,
  source: Volume,
  needed: [Contents],
  label: Label,
) {
  spec reference = placement.entry_for(label, is_reference: true)

  require builder.is_copying(source, needed), stands_for(reference, label, source.pool)

  claim builder.long_values.has_digest(reference.digest())
    == builder.copies.has(long_value(label.value))

  if builder.long_values.target_of(reference) is some(first) {
    prove builder.copies.has(builder.pool.contents(first))
    prove source.pool.users_of(builder.pool.contents(first)) > 0
  }
}

// So a builder only runs out of room if the whole result wouldn't fit.
proof fn what_is_needed_takes_no_more(
  builder: Builder,
  source: Volume,
  needed: [Contents],
  next: Contents,
) {
  require builder.is_copying(source, needed), needed.has(next), not builder.copies.has(next)
  claim if source.can_hold(needed) {
    space.blocks_of(next, builder.pool.disk.block_size) <= builder.pool.disk.free()
  }

  stored = builder.copies + [next]
  space.parts_add_up(
    needed,
    stored,
    needed.filter(each => not stored.has(each)),
    builder.pool.disk.block_size,
  )
}

// Neither vacant records nor the order of the others make a difference to what's needed.
proof fn packing_keeps_the_needs(volume: Volume, name: Str) {
  spec wanted = labels_without(volume.labels_by_record, name)
  spec by_record = all_needs(wanted, volume.room())
  spec by_number = all_needs(at_records_of(volume.records.listed(), wanted), volume.room())
  spec size = volume.pool.disk.block_size
  claim every contents: Contents { by_number.count_of(contents) == by_record.count_of(contents) }
  claim space.blocks_for(by_number, size) == space.blocks_for(by_record, size)

  (files, room) = (volume.records.listed(), volume.room())
  prove every file in files { volume.records.lists(file) }
  prove every i, all in wanted { all == no_labels() or files.any(file => file.position == i) }

  prove every contents: Contents {
    by_number.count_of(contents) == by_record.count_of(contents)
  } by {
    each_file_is_counted_once(files, wanted, room, contents)
  }

  space.parts_add_up(by_number, by_record, [], size)
}

proof fn each_file_is_counted_once(
  files: [File],
  wanted: [List<Label>],
  room: Room,
  contents: Contents,
) {
  require every j in 0..files.size {
    files[j].position < wanted.size and every i in 0..j { files[i].position != files[j].position }
  }

  require every i, all in wanted { all == no_labels() or files.any(file => file.position == i) }
  decreases files.size
  claim all_needs(at_records_of(files, wanted), room).count_of(contents)
    == all_needs(wanted, room).count_of(contents)

  footprint.small_labels_need_no_blocks([], room)
  if files.last() is some(last) {
    (earlier, rest) = (files[..files.size - 1], wanted.with_item_at(last.position, no_labels()))
    each_file_is_counted_once(earlier, rest, room, contents)
    one_file_changes(wanted, last.position, [], room, contents)
    prove at_records_of(earlier, rest) == at_records_of(files, wanted)[..earlier.size]
  } else {
    copies_need_nothing_more(wanted, [], room, contents)
  }
}

proof fn unpacking_keeps_the_claims(before: Volume, name: Str, packed: Volume, table: [Record]) {
  spec files = before.records.listed()
  spec wanted = labels_without(before.labels_by_record, name)
  spec room = before.room()

  require packed.has_packed(before), packed.labels_by_record == at_records_of(files, wanted)
  require records.is_overwritten(table, before.records.all, files, packed.records.all)

  claim are_stored(wanted, table, packed.pool, room)
    and serves(packed.pool, all_needs(wanted, room))

  packing_keeps_the_needs(before, name)
  prove every i, all in wanted {
    is_ordered(all) and is_stored(all, table[i], packed.pool, room)
  } by {
    if before.owner_of(i) is none {
      footprint.small_labels_need_no_blocks([], room)
      unfold is_stored(before.labels_by_record[i], before.records.all[i], before.pool, room)
      unfold is_stored(all, table[i], packed.pool, room)
    }
  }
}

proof fn long_values_were_long(all: [Label], room: Room, name: Str) {
  spec start = span_of(all, name).0
  spec end = span_of(all, name).1
  spec list = placed(changed(all, name, none), room)
  claim every i in 0..list.size {
    if list[i].is_long {
      placed(all, room)[if i < start { i } else { i - start + end }].is_long
    }
  } by {
    if start < end { layout.a_removal_makes_nothing_long(all, start, i, room) }
  }
}

proof fn only_the_name_is_lost(after: Volume, name: Str, before: Volume) {
  require after.labels_by_record == labels_without(before.labels_by_record, name),
    after.has_the_files_of(before)
  claim after.has_lost(name, before)

  prove every file: File {
    after.value(file, name) is none and every other: Text {
      other == name or after.value(file, other) == before.value(file, other)
    }
  } by {
    labels.a_change_affects_one_name(before.labels(file), name, none)
  }
}

proof fn no_file_changes(volume: Volume, name: Str) {
  require every file in volume.records.listed() { volume.value(file, name) is none }
  claim volume.has_lost(name, volume)
    and labels_without(volume.labels_by_record, name) == volume.labels_by_record

  prove every file: File { volume.value(file, name) is none } by {
    prove volume.records.listed().has(file) == volume.records.lists(file)
  }

  prove every i in 0..volume.labels_by_record.size {
    changed(volume.labels_by_record[i], name, none) == volume.labels_by_record[i]
  } by {
    if volume.owner_of(i) is some(file) { prove volume.value(file, name) is none }
    all = volume.labels_by_record[i]
    prove every label in all { label.name != name }
    (start, end) = span_of(all, name)
    prove if start < end { all[start].name == name }
    prove start == end and all == all[..start] + all[start..]
  }
}
