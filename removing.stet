// Removes one name from all of a volume's files.

part of xattr

// Removes an attribute from every file that has it, and returns how many did. It can fail with
// :no_space, since files that shared a block may stop sharing it, and then nothing has changed.
pub fn Volume.remove_from_all(edit self, name: Str) -> ignorable Size fails Problem {
  claim terminates
  claim never panics except [pool.too_many_users]
  claim if (old self).has_room_without(name) { succeeds } else { fails :no_space }
  claim if fails { identical(self, old self) } else { @has_lost(name, old self) }
  claim if succeeds { result == (old self).count_with(name) }
  claim @has_the_files_of(old self)

  files = @records.files()
  count = files.count(file => @find(file, name) is not none)
  prove count == @count_with(name)
  proof if count == 0 { no_file_changes(self, name) }
  if count > 0 {
    packed = @packed_without(name, files) catch _ { fail :no_space }

    // Each file keeps the record that it has, so that handles still work.
    @records.overwrite(files, packed.records)
    proof unpacking_keeps_the_claims(old self, name, packed, @records.all)
    @pool = take packed.pool
    @long_values = take packed.long_values
    @labels_by_record = proof_only(labels_without(@labels_by_record, name))
    proof only_the_name_is_lost(self, name, old self)
  }

  count
}

// Removing a name from one file at a time could run out of room halfway, even if the result would
// fit. So this stores every file afresh, on a volume that has no vacant records.
fn Volume.packed_without(self, name: Str, files: [File]) -> Volume fails refill.NoRoom {
  spec wanted = at_records_of(files, labels_without(@labels_by_record, name))
  proved require files == @records.listed()
  claim succeeds == @has_room_without(name)
  claim if succeeds {
    result.labels_by_record == wanted and result.has_packed(self)
  }

  proof packing_keeps_the_needs(self, name)
  var table = Records(@records.record_size), scratch = copy @draft
  var store = Refill(@pool, @long_values)
  for i, file in files {
    invariant scratch.block_size() == @pool.disk.block_size and identical(store.old_pool, @pool)
    invariant table.record_size == @records.record_size
    invariant table.last_number == if i > 0 { number_of(files[i - 1]) } else { 0 }
    invariant is_refilled(files[..i], table.all, store, wanted[..i], @room())

    proof the_next_file_needs(wanted, i, @room(), @pool.disk.block_size)
    spec (earlier_table, earlier_store) = (table.all, store)
    proof a_file_is_stored(self, file)
    proof layout.fewer_bytes_still_fit(@labels(file), @room(), name, none)
    (attributes, _) = @arranged_with(file, @all_entries(file), name, none) else never
    _ = scratch.write(attributes, @long_values, @pool)
    block = store.add_file(attributes, scratch.block_bytes())
    table.append(records.number_of(file), block, scratch.record_entries())
    proof one_more_is_refilled(
      files,
      i,
      table.all,
      store,
      earlier_table,
      earlier_store,
      wanted,
      @room(),
    )
  }

  prove wanted[..wanted.size] == wanted and files[..files.size] == files
  (blocks, values) = store.finish()
  Volume {
    records: table,
    pool: blocks,
    long_values: values,
    draft: scratch,
    labels_by_record: proof_only(wanted),
  }
}
