// Why it makes no difference which records and blocks a volume's files have.

part of xattr

proof fn another_needs_it_too(
  a: Volume,
  b: Volume,
  number: FileNumber,
  wanted: [Label],
  contents: Contents,
) {
  require a.is_equivalent_to(b)
  claim if a.find_file(number) is some(in_a) and b.find_file(number) is some(in_b) {
    if a.needs_with(in_a, wanted).has(contents) { b.needs_with(in_b, wanted).has(contents) }
  }

  room = a.room()
  if a.find_file(number) is some(in_a) and b.find_file(number) is some(in_b) {
    of_a = a.labels_by_record.with_item_at(in_a.position, wanted)
    of_b = b.labels_by_record.with_item_at(in_b.position, wanted)
    some_file_needs_it(of_a, room, contents)
    some_file_needs_it(of_b, room, contents)
    if of_a.find_where(all => needs(placed(all, room)).has(contents)) is some(i)
        and i != in_a.position {
      unfold is_stored(a.labels_by_record[i], a.records.all[i], a.pool, room)
      prove a.labels_by_record[i] != no_labels()
      prove a.records.file_at(i) is some(file)
        and a.labels_at(number_of(file)) == of_a[i]
        and b.labels_at(number_of(file)) == of_a[i]
        and b.find_file(number_of(file)) is some(twin)
        and of_b[twin.position] == of_a[i]
    }
  }
}

internal proof fn refusals_are_the_same(
  a: Volume,
  in_a: File,
  b: Volume,
  in_b: File,
  name: Str,
  value: [u8]?,
) {
  require a.is_equivalent_to(b),
    a.has_file(in_a),
    b.has_file(in_b),
    number_of(in_a) == number_of(in_b)
  claim a.labels(in_a) == b.labels(in_b)
    and a.refusal(in_a, name, value) == b.refusal(in_b, name, value)

  number = number_of(in_a)
  prove a.find_file(number) == in_a and b.find_file(number) == in_b
  prove a.labels_at(number) == b.labels_at(number)
  wanted = changed(a.labels(in_a), name, value)
  prove every contents: Contents {
    a.needs_with(in_a, wanted).has(contents) == b.needs_with(in_b, wanted).has(contents)
  } by {
    another_needs_it_too(a, b, number, wanted, contents)
    another_needs_it_too(b, a, number, wanted, contents)
  }

  space.parts_add_up(
    a.needs_with(in_a, wanted),
    b.needs_with(in_b, wanted),
    [],
    a.pool.disk.block_size,
  )
}

internal proof fn counts_are_the_same(a: Volume, b: Volume) {
  require a.is_equivalent_to(b)
  claim a.used_blocks() == b.used_blocks() and a.file_count() == b.file_count()
  claim a.records.listed().map(file => number_of(file))
    == b.records.listed().map(file => number_of(file))

  equivalence_is_the_same_snapshot(a, b)
  the_copies_are_what_is_stored(a)
  the_copies_are_what_is_stored(b)
  records.each_file_is_listed_once(a.records)
}

// What a call that touches one file does to the attributes under each number.
internal proof fn one_number_changes(after: Volume, file: File, before: Volume) {
  require after.differs_only_in(file, before), before.has_file(file) or after.has_file(file)
  claim every number: FileNumber {
    after.labels_at(number)
      == if number != number_of(file) {
        before.labels_at(number)
      } else if after.has_file(file) {
        some(after.labels(file))
      } else {
        none
      }
  }
}

internal proof fn removals_are_the_same(a: Volume, b: Volume, name: Str) {
  require a.is_equivalent_to(b)
  claim a.count_with(name) == b.count_with(name)
  claim a.has_room_without(name) == b.has_room_without(name)

  equivalence_is_the_same_snapshot(a, b)
  prove a.records.listed().map(file => a.labels(file))
    == b.records.listed().map(file => b.labels(file))

  of_a = all_needs(labels_without(a.labels_by_record, name), a.room())
  of_b = all_needs(labels_without(b.labels_by_record, name), b.room())
  prove every contents: Contents { of_a.has(contents) == of_b.has(contents) } by {
    another_still_needs_it(a, b, name, contents)
    another_still_needs_it(b, a, name, contents)
  }

  space.parts_add_up(of_a, of_b, [], a.pool.disk.block_size)
}

proof fn another_still_needs_it(a: Volume, b: Volume, name: Str, contents: Contents) {
  spec room = a.room()
  spec of_a = labels_without(a.labels_by_record, name)
  spec of_b = labels_without(b.labels_by_record, name)

  require a.is_equivalent_to(b)

  claim if all_needs(of_a, room).has(contents) { all_needs(of_b, room).has(contents) }

  some_file_needs_it(of_a, room, contents)
  some_file_needs_it(of_b, room, contents)
  if of_a.find_where(all => needs(placed(all, room)).has(contents)) is some(i) {
    unfold is_stored(a.labels_by_record[i], a.records.all[i], a.pool, room)
    prove a.labels_by_record[i] != no_labels()
    prove a.records.file_at(i) is some(file)
      and a.labels_at(number_of(file)) == a.labels_by_record[i]
      and b.labels_at(number_of(file)) == a.labels_by_record[i]
      and b.find_file(number_of(file)) is some(twin)
      and of_b[twin.position] == of_a[i]
  }
}

internal proof fn a_removal_keeps_equivalence(
  a: Volume,
  was_a: Volume,
  b: Volume,
  was_b: Volume,
  name: Str,
) {
  require was_a.is_equivalent_to(was_b)
  require a.has_the_files_of(was_a), a.has_lost(name, was_a)
  require b.has_the_files_of(was_b), b.has_lost(name, was_b)
  claim a.is_equivalent_to(b)

  prove every number: FileNumber { a.labels_at(number) == b.labels_at(number) } by {
    prove a.find_file(number) == was_a.find_file(number)
    prove b.find_file(number) == was_b.find_file(number)
    if a.find_file(number) is some(in_a) and b.find_file(number) is some(in_b) {
      labels.the_values_decide_the_list(a.labels(in_a), b.labels(in_b))
    }
  }
}
