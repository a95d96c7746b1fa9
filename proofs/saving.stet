// Why the image that's written from a volume's bytes is the one that its snapshot decides.

part of xattr

// Whether these are the first blocks of those contents, in the same order.
spec fn are_copies_of(firsts: [BlockNumber], list: [Contents], blocks: Pool) -> Bool {
  firsts.size == list.size and every i in 0..list.size { blocks.copy_of(list[i]) == firsts[i] }
}

spec fn Volume.numbered_files(self) -> [NumberedFile] {
  opaque

  claim result.size == @records.listed().size and every i, file in @records.listed() {
    result[i] == NumberedFile { number: number_of(file), labels: @labels(file) }
  }

  @records.listed().map(file => NumberedFile { number: number_of(file), labels: @labels(file) })
}

proof fn some_file_needs_it(label_lists: [List<Label>], room: Room, contents: Contents) {
  decreases label_lists.size
  claim all_needs(label_lists, room).has(contents)
    == label_lists.any(all => needs(placed(all, room)).has(contents))

  if label_lists.size > 0 {
    some_file_needs_it(label_lists[..label_lists.size - 1], room, contents)
  }
}

// It doesn't matter which record each file has.
proof fn the_copies_are_what_is_stored(volume: Volume) {
  spec copies = volume.snapshot().copies()
  spec size = volume.pool.disk.block_size
  claim every contents: Contents { copies.has(contents) == (volume.pool.users_of(contents) > 0) }
  claim copies.size <= copies.sum(each => space.blocks_of(each, size)) == volume.pool.disk.used
  claim space.blocks_for(needs_of(volume.numbered_files(), volume.room()), size)
    == volume.pool.disk.used

  (numbered, room) = (volume.numbered_files(), volume.room())
  prove every contents: Contents {
    needs_of(numbered, room).has(contents) == all_needs(volume.labels_by_record, room).has(contents)
  } by {
    the_same_files_need_it(volume, contents)
  }

  space.parts_add_up(
    needs_of(numbered, room),
    all_needs(volume.labels_by_record, room),
    [],
    volume.pool.disk.block_size,
  )
  prove every contents: Contents {
    copies.has(contents) == (volume.pool.users_of(contents) > 0)
  } by {
    prove copies.has(contents) == needs_of(numbered, room).has(contents)
    prove volume.pool.users_of(contents)
      == all_needs(volume.labels_by_record, room).count_of(contents)
  }

  prove every each in copies { space.blocks_of(each, size) >= 1 } by {
    prove volume.pool.copy_of(each) is some(first) and volume.pool.contents(first).bytes.size > 0
  }

  space.distinct_blocks_add_up(needs_of(numbered, room), volume.pool.disk.block_size)
}

proof fn the_same_files_need_it(volume: Volume, contents: Contents) {
  claim needs_of(volume.numbered_files(), volume.room()).has(contents)
    == all_needs(volume.labels_by_record, volume.room()).has(contents)

  (numbered, room) = (volume.numbered_files(), volume.room())
  some_file_needs_it(volume.labels_by_record, room, contents)
  snapshot.some_file_needs_it(numbered, room, contents)
  if volume.labels_by_record.find_where(all => needs(placed(all, room)).has(contents)) is some(i) {
    prove volume.owner_of(i) is not none
  }
}

proof fn one_more_copy(
  firsts: [BlockNumber],
  list: [Contents],
  first: BlockNumber,
  contents: Contents,
  blocks: Pool,
) {
  require are_copies_of(firsts, distinct(list), blocks), blocks.copy_of(contents) == first

  spec after = if firsts.has(first) { firsts } else { firsts + [first] }
  claim are_copies_of(after, distinct(list + [contents]), blocks)

  prove firsts.has(first) == distinct(list).has(contents)
}

// The list has each file once, so the files decide it.
proof fn the_numbered_files_are_the_files(volume: Volume) {
  claim snapshot.are_in_order(volume.numbered_files())
  claim every each: NumberedFile {
    volume.numbered_files().has(each) == (volume.labels_at(each.number) == each.labels)
  }
}

internal proof fn equivalence_is_the_same_snapshot(a: Volume, b: Volume) {
  claim a.is_equivalent_to(b) == (a.snapshot() == b.snapshot())

  the_numbered_files_are_the_files(a)
  the_numbered_files_are_the_files(b)
  if a.is_equivalent_to(b) {
    same_members_sorted(a.numbered_files(), b.numbered_files(), (x, y) => x.number < y.number)
  }

  if a.snapshot() == b.snapshot() {
    prove every number: FileNumber { a.labels_at(number) == b.labels_at(number) } by {
      if a.labels_at(number) is some(all) {
        prove a.numbered_files().has(NumberedFile { number, labels: all })
      }

      if b.labels_at(number) is some(all) {
        prove b.numbered_files().has(NumberedFile { number, labels: all })
      }
    }
  }
}

internal proof fn the_size_of_an_image(volume: Volume, bytes: [u8]) {
  spec whole = volume.snapshot()

  require volume.has_image(bytes)

  claim bytes.size
    == 56
      + volume.file_count() * whole.record_size
      + volume.used_blocks() * whole.block_size
      + 9 * whole.copies().size
  claim whole.copies().size <= volume.used_blocks()

  the_copies_are_what_is_stored(volume)
  records.each_file_is_listed_once(volume.records)
  the_files_are_possible(volume)
  image.size_of_copies(whole.copies(), whole.block_size)
  image.size_of_rows(whole.outline().rows, whole.record_size)
}

proof fn the_files_are_possible(volume: Volume) {
  claim every each in volume.numbered_files() {
    each.is_possible(volume.room()) and each.number <= volume.last_number()
  }
}
