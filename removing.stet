// Removes one name from all of a volume's files.

part of xattr

// Removes an attribute from every file that has it, and returns how many did. It can fail with
// :no_space, since files that shared a block may stop sharing it, and then nothing has changed.
pub fn Volume.remove_from_all(edit self, name: Str) -> ignorable Size fails Problem {
  count = @records.files().count(file => @find(file, name) is not none)
  if count > 0 {
    self = @without(name) catch _ { fail :no_space }
  }

  count
}

// Removing a name from one file at a time could run out of room halfway, even if the result would
// fit. So this stores every file afresh, with the record that it had, so that handles still work.
fn Volume.without(self, name: Str) -> Volume fails refill.NoRoom {
  var table = copy @records, scratch = copy @draft, store = Refill(@pool, @long_values)
  for position in 0..@records.record_count() {
    file = @records.file_at(position) else continue
    attributes = @attributes_without(file, name)
    _ = scratch.write(attributes, @long_values, @pool)
    for attribute in attributes {
      if attribute.is_long { store.use_value(attribute.entry) }
    }

    table.set_block(file, scratch.block_bytes().map(bytes => store.use_block(bytes)))
    table.set_entries(file, scratch.record_entries())
  }

  spec files = @files.map(all => changed(all, name, none))
  (blocks, values) = store.finish()
  Volume {
    records: table,
    pool: blocks,
    long_values: values,
    draft: scratch,
    files: proof_only(files),
  }
}

// Places a file's other attributes. They always fit, and each that's long was long already.
fn Volume.attributes_without(self, file: File, name: Str) -> List<Attribute> {
  from self, name

  var (attributes, _) =
    layout.with_change(@all_entries(file), name, none, proof_only(@places(file)))
  _ = layout.arrange(edit attributes, room_of(@records, @pool))
  attributes
}
