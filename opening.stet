// Makes a volume from an image, which may have come from anyone.

part of xattr

// Returns the volume that was saved as these bytes. It refuses any that saving wouldn't give.
pub fn Volume.open(bytes: [u8]) -> Volume fails ImageProblem {
  claim terminates
  claim never panics
  claim if succeeds { result.has_image(bytes) }
  claim if not seal.is_intact(bytes) { fails :damaged }
  claim every saved: Volume {
    if saved.has_image(bytes) { succeeds and result.is_equivalent_to(saved) }
  }

  prove every saved: Volume {
    saved.snapshot().is_possible() and saved.snapshot().outline().is_writable()
  } by {
    every_volume_is_possible(saved)
  }

  volume = load(image.read(seal.body_of(bytes)))
  again = volume.save()
  prove every saved: Volume {
    if saved.has_image(bytes) { again == bytes and volume.is_equivalent_to(saved) }
  } by {
    equivalence_is_the_same_snapshot(volume, saved)
    seal.a_body_has_one_seal(again, bytes, saved.snapshot().outline().bytes())
  }

  // Loading only makes sure that the volume keeps its rules. This catches every other way of
  // writing the same volume, such as with its copies in another order, or with data in its padding.
  if again != bytes { fail :invalid }
  volume
}

fn load(body: Body) -> Volume fails ImageProblem {
  proved require body.header.record_size <= body.header.block_size
  claim every whole: Snapshot {
    if is_image_body(body, whole) { succeeds and result.snapshot() == whole }
  }

  var builder = builder_with(body.header, body.copies), scratch = Draft(body.header.block_size)
  for i, saved in body.records {
    invariant every whole: Snapshot {
      if is_image_body(body, whole) { builder.has_loaded(whole.files[..i]) }
    }

    prove every whole: Snapshot {
      if is_image_body(body, whole) { builder.is_ready_for(saved, whole.files[i]) }
    } by {
      the_next_record_is_ready(builder, body, whole, i)
    }

    builder.load_file(saved, body.copies, edit scratch)
  }

  prove every whole: Snapshot {
    if is_image_body(body, whole) { builder.uses_every_copy() }
  } by {
    every_copy_is_used(builder, whole)
  }

  if body.header.last_number < builder.records.last_number { fail :invalid }
  if builder.has_an_unused_copy() { fail :invalid }
  volume = builder.finish(body.header.last_number, scratch)
  prove every whole: Snapshot {
    if is_image_body(body, whole) { volume.numbered_files() == whole.files }
  } by {
    the_positions_are_in_order(volume, whole.files)
  }

  volume
}

fn builder_with(header: Header, copies: [SavedCopy]) -> Builder fails ImageProblem {
  spec list = contents_of(copies)
  proved require header.record_size <= header.block_size
  claim if succeeds {
    result.copies == list and result.has_loaded([]) and result.has_the_sizes_in(header)
  }

  claim if snapshot.can_all_be_stored(list, header.blocks, header.block_size) { succeeds }

  var builder = Builder(header.blocks, header.block_size, header.record_size)
  for i, saved in copies {
    invariant builder.copies == list[..i]
      and builder.has_loaded([])
      and builder.has_the_sizes_in(header)

    proof space.a_beginning_takes_no_more(list, i + 1, header.block_size)
    builder.load_copy(saved)
  }

  builder
}

fn Builder.load_copy(edit self, saved: SavedCopy) fails ImageProblem {
  spec contents = saved.contents()
  claim if succeeds { @has_stored(contents, old self) }
  claim if contents.bytes.size > 0
      and not (old @copies).has(contents)
      and space.blocks_of(contents, old @pool.disk.block_size) <= (old @pool).disk.free()
      and (every other in old @copies { not snapshot.collide(other, contents) }) {
    succeeds
  }

  if saved.bytes.is_empty() or not @has_room_for(saved.bytes.size) { fail :invalid }
  match saved.kind {
    :attribute_block => {
      lookup = @pool.look_up(:attribute_block, saved.bytes)
      if lookup.found is not none { fail :invalid }
      _ = @store_block(lookup)
    }
    :long_value => {
      value = @long_values.look_up(@pool, saved.bytes)
      if @long_values.has_digest(value.digest) {
        proof long_values.a_digest_has_a_value(@long_values, @pool, value.digest)
        fail :invalid
      }

      @store_value(value)
    }
  }
}

fn Builder.load_file(edit self, saved: SavedRecord, copies: [SavedCopy], edit scratch: Draft)
    fails ImageProblem {
  proved require contents_of(copies) == @copies, scratch.block_size() == @pool.disk.block_size
  claim @copies == old @copies and @has_the_sizes_of(old self)
  claim scratch.block_size() == (old scratch).block_size()
  claim if succeeds {
    @records.last_number == saved.number
      and @records.all.last()?.number == saved.number
      and (old @records.all).is_prefix_of(@records.all)
  }

  claim every file: NumberedFile {
    if (old self).is_ready_for(saved, file) {
      succeeds
        and saved.number == file.number
        and @labels_by_record == old @labels_by_record + [file.labels]
    }
  }

  room = @room()
  prove every file: NumberedFile {
    if @is_ready_for(saved, file) { @reads_back(saved, copies, file) }
  } by {
    a_record_reads_back(self, saved, copies, file)
  }

  if saved.number <= @records.last_number or saved.block > copies.size { fail :invalid }
  block = if saved.block == 0 { none } else { some(@held[saved.block - 1]) }
  merged = saved.entries_with(copies, room) else fail :invalid

  // The file is laid out afresh, and has to come out with the long values and the block it names.
  attributes = laid_out(merged, room, @long_values, @pool) else fail :invalid
  scratch.write_new_file(attributes, @long_values, @pool)
  if not is_block_for(scratch, block, @pool) { fail :invalid }
  @add_file(saved.number, attributes, scratch.record_entries(), block)
}

// Places the attributes that these entries describe. Returns none unless they fit, with just the
// same values in their own blocks.
fn laid_out(merged: Merged, room: Room, values: LongValues, blocks: Pool) -> List<Attribute>? {
  from merged
  proved require values.agrees_with(blocks),
    merged.remaining().sum(entry => entry.size()) <= 1 << 17
  claim if result is some(attributes) {
    all = layout.labels_of(attributes)
    is_ordered(all)
      and fits(placed(all, room), room)
      and layout.places_of(attributes) == placed(all, room)
      and every each in attributes {
        each.is_long == each.entry.is_reference and stands_for(each.entry, each.label, blocks)
      }
  }

  claim every file: NumberedFile {
    if are_entries_of(merged.remaining(), file, room, blocks) {
      result is some(attributes) and layout.labels_of(attributes) == file.labels
    }
  }

  var attributes = attributes_of(merged, values, blocks) else return none
  proof entries_are_summable(attributes, merged.remaining())
  if not layout.arrange(edit attributes, room) { return none }
  if attributes.all(each => each.is_long == each.entry.is_reference) { attributes } else { none }
}

// Returns none unless each entry has a label, and they're in order.
fn attributes_of(merged: Merged, values: LongValues, blocks: Pool) -> List<Attribute>? {
  from merged
  spec list = merged.remaining()
  proved require values.agrees_with(blocks)
  claim if result is some(attributes) {
    attributes.size == list.size and are_read_from(attributes, list, blocks)
  }

  claim every file: NumberedFile {
    if all_stand_for(list, file.labels, blocks) {
      result is some(attributes) and layout.labels_of(attributes) == file.labels
    }
  }

  var attributes = List<Attribute>()
  for entry in copy merged {
    invariant attributes.size <= list.size and _rest.remaining() == list[attributes.size..]
    invariant are_read_from(attributes, list, blocks)
    invariant every file: NumberedFile {
      if all_stand_for(list, file.labels, blocks) {
        every i, each in attributes { each.label == file.labels[i] }
      }
    }

    prove entry == list[attributes.size]
    if attributes.last() is some(last) and not last.entry.name.less(entry.name) { return none }
    attributes.push(try attribute_for(entry, values, blocks))
  }

  attributes
}

// Returns none if the name isn't text, or a reference leads to no value. It doesn't read a long
// value, since a small block can refer to a large one many times.
fn attribute_for(entry: Entry, values: LongValues, blocks: Pool) -> Attribute? {
  from entry
  proved require values.agrees_with(blocks)
  claim if result is some(each) {
    each.entry == entry and not each.is_long and stands_for(entry, each.label, blocks)
  }

  claim every label: Label {
    if stands_for(entry, label, blocks) { result is some(each) and each.label == label }
  }

  name = try entry.name.utf8()
  if entry.is_reference and not values.has_value_for(entry, blocks) { return none }
  proof if entry.is_reference { entries.a_reference_is_its_parts(entry) }
  Attribute(entry, proof_only(Label { name, value: values.value_of(entry, blocks) }))
}

fn is_block_for(wanted: Draft, block: BlockNumber?, blocks: Pool) -> Bool {
  proved require if block is some(first) { blocks.user_count(first) > 0 }
  claim result
    == if wanted.block_bytes() is some(bytes) {
      block is not none and block == blocks.copy_of(Contents { kind: :attribute_block, bytes })
    } else {
      block is none
    }

  first = block else return wanted.block_bytes() is none
  wanted.block_bytes() is some(bytes) and blocks.holds(first, :attribute_block, bytes)
}
