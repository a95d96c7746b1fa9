// Removes one name from all of a volume's files.

part of xattr

// Removes an attribute from every file that has it, and returns how many did. It can fail with
// :no_space, since files that shared a block may stop sharing it, and then nothing has changed.
pub fn Volume.remove_from_all(edit self, name: Str) -> ignorable Size fails Problem {
  claim terminates
  claim never panics
  claim if (old self).has_room_without(name) { succeeds } else { fails :no_space }
  claim if fails { identical(self, old self) } else { @has_lost(name, old self) }
  claim if succeeds { result == (old self).count_with(name) }
  claim @has_the_files_of(old self)

  files = @records.files()
  if not files.any(file => @find(file, name) is not none) {
    proof no_file_changes(self, name)
    return 0
  }

  (packed, count) = @packed_without(name, files)

  // Each file keeps the record that it has, so that handles still work.
  @records.overwrite(files, packed.records)
  proof unpacking_keeps_the_claims(old self, name, packed, @records.all)
  @pool = take packed.pool
  @long_values = take packed.long_values
  @labels_by_record = proof_only(labels_without(@labels_by_record, name))
  proof only_the_name_is_lost(self, name, old self)
  count
}

// Removing a name from one file at a time could run out of room halfway, even if the result would
// fit. So this stores every file afresh, on a volume that has no vacant records. It also returns
// how many files had the name.
fn Volume.packed_without(self, name: Str, files: [File]) -> (Volume, Size) fails Problem {
  spec wanted = at_records_of(files, labels_without(@labels_by_record, name))
  proved require files == @records.listed()
  claim if @has_room_without(name) { succeeds } else { fails :no_space }
  claim if succeeds {
    result.0.labels_by_record == wanted
      and result.0.has_packed(self)
      and result.1 == @count_with(name)
  }

  proof packing_keeps_the_needs(self, name)
  spec needed = all_needs(wanted, @room())
  var builder = Builder(@pool.disk.capacity, @pool.disk.block_size, @records.record_size)
  var scratch = copy @draft, count = 0
  for i, file in files {
    invariant scratch.block_size() == @pool.disk.block_size and builder.is_copying(self, needed)
    invariant builder.records.last_number == if i > 0 { number_of(files[i - 1]) } else { 0 }
    invariant records.have_numbers_of(builder.records.all, files[..i])
    invariant builder.labels_by_record == wanted[..i]
    invariant count == files[..i].count(each => @value(each, name) is not none)

    proof a_file_is_stored(self, file)
    proof layout.fewer_bytes_still_fit(@labels(file), @room(), name, none)
    (attributes, removed) = @arranged_with(file, @all_entries(file), name, none) else never
    if removed is not none { count += 1 }
    scratch.write_new_file(attributes, @long_values, @pool)

    prove layout.labels_of(attributes) == wanted[i]
    prove every each in needs(layout.places_of(attributes)) { needed.has(each) } by {
      some_file_needs_it(wanted, @room(), each)
    }

    block = builder.copy_what_is_missing(self, attributes, scratch, proof_only(needed))
    builder.add_file(records.number_of(file), attributes, scratch.record_entries(), block)
  }

  prove wanted[..wanted.size] == wanted and files[..files.size] == files
  (builder.finish(@records.last_number, scratch), count)
}

// An image lists its copies first, but here they're only known as each file is placed. This stores
// those that no earlier file needed, and returns the number of the file's attribute block.
fn Builder.copy_what_is_missing(
  edit self,
  source: Volume,
  attributes: [Attribute],
  written: Draft,
  needed: ProofOnly<List<Contents>>,
) -> BlockNumber? fails Problem {
  spec list = layout.places_of(attributes)
  proved require @is_copying(source, needed), every each in needs(list) { needed.has(each) }
  proved require written.has(list),
    every each in attributes {
      (each.entry.is_reference or not each.is_long)
        and stands_for(each.entry, each.label, source.pool)
    }

  claim if fails { fails :no_space and not source.can_hold(needed) }
  claim if succeeds {
    @is_copying(source, needed)
      and @has_the_files_of(old self)
      and can_use_copies(@pool, attributes, result)
  }

  for i, attribute in attributes {
    invariant @is_copying(source, needed) and @has_the_files_of(old self)
    invariant every each in attributes[..i] {
      not each.is_long or @copies.has(long_value(each.label.value))
    }

    if not attribute.is_long { continue }
    spec contents = long_value(attribute.label.value)
    prove long_count(list, contents) > 0 and needs(list).has(contents)
    proof a_digest_means_the_same(self, source, needed, attribute.label)
    if not @long_values.has_digest(attribute.entry.digest()) {
      @copy_value(source, attribute.entry, attribute.label, needed)
    }
  }

  lookup = @pool.look_up(:attribute_block, try written.block_bytes())
  if lookup.found is some(block) { return block }
  prove needs(list).has(lookup.contents())
  proof what_is_needed_takes_no_more(self, source, needed, lookup.contents())
  if not @has_room_for(lookup.bytes.size) { fail :no_space }
  @store_block(lookup)
}

// Only a value's first user reads it, since a large one can have millions. Its digest is known.
fn Builder.copy_value(
  edit self,
  source: Volume,
  reference: Entry,
  label: ProofOnly<Label>,
  needed: ProofOnly<List<Contents>>,
) fails Problem {
  spec contents = long_value(label.value)
  proved require @is_copying(source, needed), needed.has(contents), not @copies.has(contents)
  proved require reference.is_reference, stands_for(reference, label, source.pool)
  proved require not @long_values.has_digest(reference.digest())
  claim if succeeds {
    @has_stored(contents, old self)
  } else {
    fails :no_space and not source.can_hold(needed)
  }

  proof what_is_needed_takes_no_more(self, source, needed, contents)
  if not @has_room_for(reference.value_size()) { fail :no_space }
  proof long_values.a_reference_leads_to_its_value(source.long_values, source.pool, label)
  bytes = source.long_values.read(source.pool, reference)
  @store_value(Gained { digest: reference.digest(), lookup: @pool.look_up(:long_value, bytes) })
}
