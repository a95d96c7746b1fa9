// Makes a volume from an image, which may have come from anyone.

part of xattr

// Returns the volume that was saved as these bytes. It refuses any that saving wouldn't give.
pub fn Volume.open(bytes: [u8]) -> Volume fails ImageProblem {
  claim terminates
  claim never panics
  claim if succeeds { result.has_image(bytes) }
  claim if not seal.is_intact(bytes) { fails :damaged }
  claim every saved: Volume {
    if saved.has_image(bytes) { succeeds and result.is_equivalent_to(saved) }
  }

  prove every saved: Volume {
    saved.snapshot().is_possible() and saved.snapshot().outline().is_writable()
  } by {
    every_volume_is_possible(saved)
  }

  volume = load(image.read(seal.body_of(bytes)))
  again = volume.save()
  prove every saved: Volume {
    if saved.has_image(bytes) { again == bytes and volume.is_equivalent_to(saved) }
  } by {
    equivalence_is_the_same_snapshot(volume, saved)
    seal.a_body_has_one_seal(again, bytes, saved.snapshot().outline().bytes())
  }

  // Loading only makes sure that the volume keeps its rules. This catches every other way of
  // writing the same volume, such as with its copies in another order, or with data in its padding.
  if again != bytes { fail :invalid }
  volume
}

fn load(body: Body) -> Volume fails ImageProblem {
  proved require body.header.record_size <= body.header.block_size
  claim every whole: Snapshot {
    if is_image_body(body, whole) { succeeds and result.snapshot() == whole }
  }

  var loader = Loader(body.header, body.copies)
  for i, saved in body.records {
    invariant every whole: Snapshot {
      if is_image_body(body, whole) { loader.has_loaded(whole.files[..i]) }
    }

    prove every whole: Snapshot {
      if is_image_body(body, whole) { loader.is_ready_for(saved, whole.files[i]) }
    } by {
      the_next_record_is_ready(loader, body, whole, i)
    }

    loader.add_file(saved, body.copies)
  }

  spec wanted = all_needs(loader.labels_by_record, room_of(loader.records, loader.pool))
  prove every whole: Snapshot {
    if is_image_body(body, whole) {
      every each in loader.copies { wanted.has(each) }
    }
  } by {
    every_copy_is_used(loader, whole)
  }

  volume = loader.finish(body.header.last_number)
  prove every whole: Snapshot {
    if is_image_body(body, whole) { volume.numbered_files() == whole.files }
  } by {
    the_positions_are_in_order(volume, whole.files)
  }

  volume
}

// A volume that's partly loaded. Setting its labels one at a time could run out of room on the way,
// so the copies are stored first, and each file then becomes a user of those that it needs. Until
// the end, the loader holds each copy as one more user.
type Loader {
  records: Records,
  pool: Pool,
  long_values: LongValues,
  draft: Draft,

  // The first block of each of the image's copies.
  held: List<BlockNumber>,
  copies: ProofOnly<List<Contents>>,
  labels_by_record: ProofOnly<List<List<Label>>> = proof_only([]),
}
  claim @draft.block_size() == @pool.disk.block_size
  claim @records.record_size <= @pool.disk.block_size
  claim @long_values.agrees_with(@pool)
  claim @labels_by_record.size == @records.all.size
    and every record in @records.all { record.number > 0 }
  claim are_stored(@labels_by_record, @records.all, @pool, room_of(@records, @pool))
  claim are_copies_of(@held, @copies, @pool) and space.has_no_repeats(@copies)
  claim is_holding(@pool, @copies, all_needs(@labels_by_record, room_of(@records, @pool)))

fn Loader.new(header: Header, copies: [SavedCopy]) -> Loader fails ImageProblem {
  spec list = contents_of(copies)
  proved require header.record_size <= header.block_size
  claim if succeeds {
    result.copies == list
      and result.labels_by_record.size == 0
      and result.records.last_number == 0
      and result.has_the_sizes_in(header)
  }

  claim if snapshot.can_all_be_stored(list, header.blocks, header.block_size) { succeeds }

  var blocks = Pool(Disk(header.blocks, header.block_size)), values = LongValues()
  var held = List<BlockNumber>()
  for i, saved in copies {
    invariant blocks.disk.capacity == header.blocks and blocks.disk.block_size == header.block_size
    invariant values.agrees_with(blocks) and is_holding(blocks, list[..i], [])

    proof space.a_beginning_takes_no_more(list, i + 1, header.block_size)
    held.push(store_copy(edit blocks, edit values, saved))
  }

  Loader {
    records: Records(header.record_size),
    pool: blocks,
    long_values: values,
    draft: Draft(header.block_size),
    held,
    copies: proof_only(list),
  }
}

fn store_copy(edit blocks: Pool, edit values: LongValues, saved: SavedCopy) -> BlockNumber
    fails ImageProblem {
  spec contents = saved.contents()
  proved require values.agrees_with(blocks)
  claim if succeeds {
    values.agrees_with(blocks) and blocks.has_added(contents, result, old blocks)
  }

  claim if contents.bytes.size > 0
      and (old blocks).users_of(contents) == 0
      and space.blocks_of(contents, old blocks.disk.block_size) <= (old blocks).disk.free()
      and (every other: Contents {
        (old blocks).users_of(other) == 0 or not snapshot.collide(other, contents)
      }) {
    succeeds
  }

  lookup = blocks.look_up(saved.kind, saved.bytes)
  if saved.bytes.is_empty() or lookup.found is not none { fail :invalid }
  if blocks.disk.blocks_for(saved.bytes.size) > blocks.disk.free() { fail :invalid }
  match saved.kind {
    :attribute_block => blocks.add(lookup)
    :long_value => values.add_if_distinct(edit blocks, lookup) else fail :invalid
  }
}

fn Loader.add_file(edit self, saved: SavedRecord, copies: [SavedCopy]) fails ImageProblem {
  proved require contents_of(copies) == @copies
  claim @copies == old @copies and @records.record_size == old @records.record_size
  claim @pool.has_the_sizes_of(old @pool)
  claim if succeeds {
    @records.last_number == saved.number
      and @records.all.last()?.number == saved.number
      and (old @records.all).is_prefix_of(@records.all)
  }

  claim every file: NumberedFile {
    if (old self).is_ready_for(saved, file) {
      succeeds
        and saved.number == file.number
        and @labels_by_record == old @labels_by_record + [file.labels]
    }
  }

  room = room_of(@records, @pool)
  prove every file: NumberedFile {
    if @is_ready_for(saved, file) { @reads_back(saved, copies, file) }
  } by {
    a_record_reads_back(self, saved, copies, file)
  }

  if saved.number <= @records.last_number or saved.block > copies.size { fail :invalid }
  block = if saved.block == 0 { none } else { some(@held[saved.block - 1]) }
  merged = saved.entries_with(copies, room) else fail :invalid

  // The file is laid out afresh, and has to come out with the long values and the block it names.
  attributes = laid_out(merged, room, @long_values, @pool) else fail :invalid
  _ = @draft.write(attributes, @long_values, @pool)
  if not is_block_for(@draft, block, @pool) { fail :invalid }

  spec all = layout.labels_of(attributes)
  proof users_are_few(self, all)
  use_copies(edit @pool, @long_values, attributes, block)
  @records.append(saved.number, block, @draft.record_entries())
  @labels_by_record = proof_only(@labels_by_record + [all])
  proof one_more_file_keeps_the_claims(old self, all, @records.all, @pool)
}

fn Loader.finish(take self, last_number: FileNumber) -> Volume fails ImageProblem {
  spec wanted = all_needs(old @labels_by_record, room_of(old @records, old @pool))
  claim succeeds
    == (last_number >= old @records.last_number and every each in old @copies { wanted.has(each) })
  claim if succeeds {
    result.labels_by_record == old @labels_by_record
      and result.records.all == old @records.all
      and result.last_number() == last_number
      and result.records.record_size == old @records.record_size
      and result.pool.has_the_sizes_of(old @pool)
  }

  if last_number < @records.last_number { fail :invalid }
  if @held.any(first => @pool.users(first) == 1) { fail :invalid }
  var Loader {
    records: table,
    pool: blocks,
    long_values: values,
    draft: scratch,
    held,
    copies,
    labels_by_record,
  } = take self

  table.skip_to(last_number)
  let_go(edit blocks, held, copies, proof_only(wanted))
  proof letting_go_leaves_a_volume(old self, blocks)
  Volume { records: table, pool: blocks, long_values: values, draft: scratch, labels_by_record }
}

// Places the attributes that these entries describe. Returns none unless they fit, with just the
// same values in their own blocks.
fn laid_out(merged: Merged, room: Room, values: LongValues, blocks: Pool) -> List<Attribute>? {
  from merged
  proved require values.agrees_with(blocks),
    merged.remaining().sum(entry => entry.size()) <= 1 << 17
  claim if result is some(attributes) {
    all = layout.labels_of(attributes)
    is_ordered(all)
      and fits(placed(all, room), room)
      and layout.places_of(attributes) == placed(all, room)
      and every each in attributes {
        each.is_long == each.entry.is_reference and stands_for(each.entry, each.label, blocks)
      }
  }

  claim every file: NumberedFile {
    if are_entries_of(merged.remaining(), file, room, blocks) {
      result is some(attributes) and layout.labels_of(attributes) == file.labels
    }
  }

  var attributes = attributes_of(merged, values, blocks) else return none
  proof entries_are_summable(attributes, merged.remaining())
  if not layout.arrange(edit attributes, room) { return none }
  if attributes.all(each => each.is_long == each.entry.is_reference) { attributes } else { none }
}

// Returns none unless each entry has a label, and they're in order.
fn attributes_of(merged: Merged, values: LongValues, blocks: Pool) -> List<Attribute>? {
  from merged
  spec list = merged.remaining()
  proved require values.agrees_with(blocks)
  claim if result is some(attributes) {
    attributes.size == list.size and are_read_from(attributes, list, blocks)
  }

  claim every file: NumberedFile {
    if all_stand_for(list, file.labels, blocks) {
      result is some(attributes) and layout.labels_of(attributes) == file.labels
    }
  }

  var attributes = List<Attribute>()
  for entry in copy merged {
    invariant attributes.size <= list.size and _rest.remaining() == list[attributes.size..]
    invariant are_read_from(attributes, list, blocks)
    invariant every file: NumberedFile {
      if all_stand_for(list, file.labels, blocks) {
        every i, each in attributes { each.label == file.labels[i] }
      }
    }

    prove entry == list[attributes.size]
    if attributes.last() is some(last) and not last.entry.name.less(entry.name) { return none }
    attributes.push(try attribute_for(entry, values, blocks))
  }

  attributes
}

// Returns none if the name isn't text, or a reference leads to no value. It doesn't read a long
// value, since a small block can refer to a large one many times.
fn attribute_for(entry: Entry, values: LongValues, blocks: Pool) -> Attribute? {
  from entry
  proved require values.agrees_with(blocks)
  claim if result is some(each) {
    each.entry == entry and not each.is_long and stands_for(entry, each.label, blocks)
  }

  claim every label: Label {
    if stands_for(entry, label, blocks) { result is some(each) and each.label == label }
  }

  prove every label: Label {
    if stands_for(entry, label, blocks) and entry.is_reference {
      values.target_of(entry) == blocks.copy_of(long_value(label.value))
    }
  } by {
    long_values.a_reference_leads_to_its_value(values, blocks, label)
  }

  name = try entry.name.utf8()
  if entry.is_reference and not values.has_value_for(entry, blocks) { return none }
  proof if entry.is_reference { entries.a_reference_is_its_parts(entry) }
  Attribute(entry, proof_only(Label { name, value: values.value_of(entry, blocks) }))
}

fn is_block_for(wanted: Draft, block: BlockNumber?, blocks: Pool) -> Bool {
  proved require if block is some(first) { blocks.user_count(first) > 0 }
  claim result
    == if wanted.block_bytes() is some(bytes) {
      block is not none and block == blocks.copy_of(Contents { kind: :attribute_block, bytes })
    } else {
      block is none
    }

  first = block else return wanted.block_bytes() is none
  wanted.block_bytes() is some(bytes) and blocks.holds(first, :attribute_block, bytes)
}

// Makes a file a user of its long values and its block.
fn use_copies(edit blocks: Pool, values: LongValues, attributes: [Attribute], block: BlockNumber?) {
  spec list = layout.places_of(attributes)
  proved require values.agrees_with(blocks)
  proved require every each in attributes {
    each.is_long == each.entry.is_reference and stands_for(each.entry, each.label, blocks)
  }

  proved require if block_of(list) is some(contents) {
    block is not none and block == blocks.copy_of(contents)
  } else {
    block is none
  }

  proved require every contents: Contents {
    blocks.users_of(contents) + needs(list).count_of(contents) <= 1 << 56
  }

  claim never panics
  claim has_the_same_copies(blocks, old blocks)
  claim every contents: Contents {
    blocks.users_of(contents) == (old blocks).users_of(contents) + needs(list).count_of(contents)
      and ((old blocks).users_of(contents) > 0 or not needs(list).has(contents))
  }

  for i, attribute in attributes {
    invariant has_the_same_copies(blocks, old blocks)
    invariant every contents: Contents {
      blocks.users_of(contents) == (old blocks).users_of(contents) + long_count(list[..i], contents)
        and ((old blocks).users_of(contents) > 0 or long_count(list[..i], contents) == 0)
    }

    prove list[..i + 1] == list[..i] + [attribute.place()]
    spec value = long_value(attribute.label.value)
    prove long_count(list[..i + 1], value) <= long_count(list, value)
    if attribute.is_long { blocks.retain(values.first_block(attribute.entry)) }
  }

  if block is some(first) { blocks.retain(first) }
}

// Takes the loader's own user from each copy. They all have others, so none is freed.
fn let_go(
  edit blocks: Pool,
  held: [BlockNumber],
  copies: ProofOnly<List<Contents>>,
  wanted: ProofOnly<List<Contents>>,
) {
  proved require are_copies_of(held, copies, blocks), space.has_no_repeats(copies)
  proved require is_holding(blocks, copies, wanted), every each in copies { wanted.has(each) }
  claim has_the_same_copies(blocks, old blocks)
  claim every contents: Contents { blocks.users_of(contents) == wanted.count_of(contents) }

  for i, first in held {
    invariant has_the_same_copies(blocks, old blocks)
    invariant every contents: Contents {
      blocks.users_of(contents) == Int(copies[i..].has(contents)) + wanted.count_of(contents)
    }

    prove blocks.copy_of(copies[i]) == first and not copies[i + 1..].has(copies[i])
    prove copies[i..] == [copies[i]] + copies[i + 1..]
    blocks.release(first)
  }
}
