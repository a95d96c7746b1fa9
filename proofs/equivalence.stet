// Why it makes no difference which records and blocks a volume's files have.

part of xattr

// Whether these are labels for each record of two equivalent volumes, which give the same to files
// of one number, and none to a record that's vacant in the first.
spec fn match_by_number(a: Volume, of_a: [List<Label>], b: Volume, of_b: [List<Label>]) -> Bool {
  of_a.size == a.labels_by_record.size
    and of_b.size == b.labels_by_record.size
    and every i in 0..a.labels_by_record.size {
      if a.owner_of(i) is some(file) {
        b.find_file(number_of(file)) is some(twin) and of_b[twin.position] == of_a[i]
      } else {
        of_a[i] == no_labels()
      }
    }
}

proof fn another_needs_it_too(
  a: Volume,
  of_a: [List<Label>],
  b: Volume,
  of_b: [List<Label>],
  contents: Contents,
) {
  spec room = a.room()

  require match_by_number(a, of_a, b, of_b)

  claim if all_needs(of_a, room).has(contents) { all_needs(of_b, room).has(contents) }

  some_file_needs_it(of_a, room, contents)
  if of_a.find_where(all => needs(placed(all, room)).has(contents)) is some(i) {
    prove a.owner_of(i) is some(file)
      and b.find_file(number_of(file)) is some(twin)
      and of_b[twin.position] == of_a[i]
  }
}

proof fn matching_labels_take_the_same_blocks(
  a: Volume,
  of_a: [List<Label>],
  b: Volume,
  of_b: [List<Label>],
) {
  require a.is_equivalent_to(b),
    match_by_number(a, of_a, b, of_b),
    match_by_number(b, of_b, a, of_a)
  claim a.blocks_for(of_a) == b.blocks_for(of_b)

  (for_a, for_b) = (all_needs(of_a, a.room()), all_needs(of_b, b.room()))
  prove every contents: Contents { for_a.has(contents) == for_b.has(contents) } by {
    another_needs_it_too(a, of_a, b, of_b, contents)
    another_needs_it_too(b, of_b, a, of_a, contents)
  }

  space.parts_add_up(for_a, for_b, [], a.pool.disk.block_size)
}

proof fn each_file_has_a_twin(a: Volume, b: Volume) {
  require a.is_equivalent_to(b)
  claim match_by_number(a, a.labels_by_record, b, b.labels_by_record)
}

internal proof fn refusals_are_the_same(
  a: Volume,
  in_a: File,
  b: Volume,
  in_b: File,
  name: Str,
  value: [u8]?,
) {
  require a.is_equivalent_to(b),
    a.has_file(in_a),
    b.has_file(in_b),
    number_of(in_a) == number_of(in_b)
  claim a.labels(in_a) == b.labels(in_b)
    and a.refusal(in_a, name, value) == b.refusal(in_b, name, value)

  number = number_of(in_a)
  prove a.find_file(number) == in_a and b.find_file(number) == in_b
  prove a.labels_at(number) == b.labels_at(number)
  wanted = changed(a.labels(in_a), name, value)
  each_file_has_a_twin(a, b)
  each_file_has_a_twin(b, a)
  matching_labels_take_the_same_blocks(
    a,
    a.labels_by_record.with_item_at(in_a.position, wanted),
    b,
    b.labels_by_record.with_item_at(in_b.position, wanted),
  )
}

internal proof fn counts_are_the_same(a: Volume, b: Volume) {
  require a.is_equivalent_to(b)
  claim a.used_blocks() == b.used_blocks() and a.file_count() == b.file_count()
  claim a.records.listed().map(file => number_of(file))
    == b.records.listed().map(file => number_of(file))

  equivalence_is_the_same_snapshot(a, b)
  the_copies_are_what_is_stored(a)
  the_copies_are_what_is_stored(b)
  records.each_file_is_listed_once(a.records)
}

// What a call that touches one file does to the attributes under each number.
internal proof fn one_number_changes(after: Volume, file: File, before: Volume) {
  require after.differs_only_in(file, before), before.has_file(file) or after.has_file(file)
  claim every number: FileNumber {
    after.labels_at(number)
      == if number != number_of(file) {
        before.labels_at(number)
      } else if after.has_file(file) {
        some(after.labels(file))
      } else {
        none
      }
  }
}

internal proof fn removals_are_the_same(a: Volume, b: Volume, name: Str) {
  require a.is_equivalent_to(b)
  claim a.count_with(name) == b.count_with(name)
  claim a.has_room_without(name) == b.has_room_without(name)

  equivalence_is_the_same_snapshot(a, b)
  prove a.records.listed().map(file => a.labels(file))
    == b.records.listed().map(file => b.labels(file))

  // The labels match by number, and still do once each file has lost the name.
  each_file_has_a_twin(a, b)
  each_file_has_a_twin(b, a)
  matching_labels_take_the_same_blocks(
    a,
    labels_without(a.labels_by_record, name),
    b,
    labels_without(b.labels_by_record, name),
  )
}

internal proof fn a_removal_keeps_equivalence(
  a: Volume,
  was_a: Volume,
  b: Volume,
  was_b: Volume,
  name: Str,
) {
  require was_a.is_equivalent_to(was_b)
  require a.has_the_files_of(was_a), a.has_lost(name, was_a)
  require b.has_the_files_of(was_b), b.has_lost(name, was_b)
  claim a.is_equivalent_to(b)

  prove every number: FileNumber { a.labels_at(number) == b.labels_at(number) } by {
    prove a.find_file(number) == was_a.find_file(number)
    prove b.find_file(number) == was_b.find_file(number)
    if a.find_file(number) is some(in_a) and b.find_file(number) is some(in_b) {
      labels.the_values_decide_the_list(a.labels(in_a), b.labels(in_b))
    }
  }
}
