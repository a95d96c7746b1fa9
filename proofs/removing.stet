// Why storing every file afresh, without one name, keeps a Volume's claims.

part of xattr

spec fn files_without(files: [List<Label>], name: Str) -> [List<Label>] {
  opaque

  claim result.size == files.size
    and every i, all in files { result[i] == changed(all, name, none) }

  files.map(all => changed(all, name, none))
}

// Whether the first `count` records are stored in the new pool, and the rest are as they were.
spec fn is_refilled_up_to(
  count: Int,
  table: [Record],
  store: Refill,
  wanted: [List<Label>],
  volume: Volume,
) -> Bool {
  0 <= count <= table.size
    and table.size == wanted.size == volume.records.all.size
    and store.needs == all_needs(wanted[..count], volume.room())
    and every i, record in table {
      record.serial == volume.records.all[i].serial
        and if i < count {
          is_stored(wanted[i], record, store.pool, volume.room())
        } else {
          record == volume.records.all[i]
        }
    }
}

proof fn the_next_file_needs(files: [List<Label>], position: Int, room: Room, size: BlockSize) {
  require 0 <= position < files.size
  decreases files.size - position

  spec so_far = all_needs(files[..position + 1], room)
  claim so_far == all_needs(files[..position], room) + needs(placed(files[position], room))
  claim space.blocks_for(so_far, size) <= space.blocks_for(all_needs(files, room), size)

  if position + 1 < files.size {
    the_next_file_needs(files, position + 1, room, size)
    space.a_beginning_takes_no_more(all_needs(files[..position + 2], room), so_far.size, size)
  }
}

proof fn one_more_is_refilled(
  position: Int,
  table: [Record],
  store: Refill,
  earlier_table: [Record],
  earlier: Refill,
  wanted: [List<Label>],
  volume: Volume,
) {
  spec room = volume.room()

  require is_refilled_up_to(position, earlier_table, earlier, wanted, volume), position < table.size
  require table == earlier_table.with_item_at(position, table[position]),
    table[position].serial == earlier_table[position].serial
  require store.has_added(needs(placed(wanted[position], room)), earlier)
  require is_stored(wanted[position], table[position], store.pool, room)

  claim is_refilled_up_to(position + 1, table, store, wanted, volume)

  prove every i in 0..position { is_stored(wanted[i], table[i], store.pool, room) } by {
    what_is_needed_is_there(wanted[..position], i, earlier.pool, room)
  }
}

proof fn a_vacant_record_is_refilled(
  position: Int,
  table: [Record],
  store: Refill,
  name: Str,
  volume: Volume,
) {
  spec wanted = files_without(volume.files, name)

  require is_refilled_up_to(position, table, store, wanted, volume),
    position < table.size,
    table[position].serial == 0

  claim is_refilled_up_to(position + 1, table, store, wanted, volume)

  room = volume.room()
  unfold is_stored(volume.files[position], table[position], volume.pool, room)
}

proof fn long_values_were_long(all: [Label], room: Room, name: Str) {
  spec start = span_of(all, name).0
  spec end = span_of(all, name).1
  spec list = placed(changed(all, name, none), room)
  claim every i in 0..list.size {
    if list[i].is_long {
      placed(all, room)[if i < start { i } else { i - start + end }].is_long
    }
  } by {
    if start < end { layout.a_removal_makes_nothing_long(all, start, i, room) }
  }
}

proof fn only_the_name_is_lost(after: Volume, name: Str, before: Volume) {
  require after.files == files_without(before.files, name), after.has_the_files_of(before)
  claim after.has_lost(name, before)

  prove every file: File {
    after.value(file, name) is none and every other: Text {
      other == name or after.value(file, other) == before.value(file, other)
    }
  } by {
    labels.a_change_affects_one_name(before.labels(file), name, none)
  }
}

proof fn no_file_changes(volume: Volume, name: Str) {
  require every file in volume.records.listed() { volume.value(file, name) is none }
  claim volume.has_lost(name, volume) and files_without(volume.files, name) == volume.files

  prove every file: File { volume.value(file, name) is none } by {
    prove volume.records.listed().has(file) == volume.records.lists(file)
  }

  prove every i in 0..volume.files.size {
    changed(volume.files[i], name, none) == volume.files[i]
  } by {
    unfold is_stored(volume.files[i], volume.records.all[i], volume.pool, volume.room())
    if volume.records.file_at(i) is some(file) { prove volume.value(file, name) is none }
    all = volume.files[i]
    prove every label in all { label.name != name }
    (start, end) = span_of(all, name)
    prove if start < end { all[start].name == name }
    prove start == end and all == all[..start] + all[start..]
  }
}
