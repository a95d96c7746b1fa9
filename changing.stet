// Sets or removes one attribute of one file.

part of xattr

// Adds an attribute or replaces its value. If it fails, nothing has changed.
pub fn Volume.set(edit self, file: File, name: Str, value: [u8]) fails Problem {
  claim terminates
  claim never panics except [long_values.digests_collide, pool.too_many_users]
  claim if (old self).refusal(file, name, value) is some(problem) {
    fails problem
  } else {
    succeeds
  }

  claim if fails {
    @stores_the_same_as(old self)
  } else {
    @has_changed(file, name, value, old self)
  }

  claim @differs_only_in(file, old self) and @records.differs_only_in(file, old @records)

  if not @has_file(file) { fail :no_such_file }
  @change(file, name, value)
}

// Removes an attribute, and returns whether the file had it. If it fails, nothing has changed.
// It can fail with :no_space, since a file that stops sharing a block may need one of its own.
pub fn Volume.remove(edit self, file: File, name: Str) -> ignorable Bool fails Problem {
  claim terminates
  claim never panics except [long_values.digests_collide, pool.too_many_users]
  claim if (old self).refusal(file, name, none) is some(problem) { fails problem } else { succeeds }
  claim if fails { @stores_the_same_as(old self) } else { @has_changed(file, name, none, old self) }
  claim if succeeds { result == ((old self).value(file, name) is not none) }
  claim @differs_only_in(file, old self) and @records.differs_only_in(file, old @records)

  if not @has_file(file) { fail :no_such_file }
  if @find(file, name) is none { return false }

  @change(file, name, none)
  true
}

// Gives a name a value, or with none, removes it.
fn Volume.change(edit self, file: File, name: Str, value: [u8]?) fails Problem {
  proved require @records.lists(file)
  claim if (old self).refusal(file, name, value) is some(problem) {
    fails problem
  } else {
    succeeds
  }

  claim if fails {
    @stores_the_same_as(old self)
  } else {
    @has_changed(file, name, value, old self)
  }

  claim @differs_only_in(file, old self) and @records.differs_only_in(file, old @records)

  proof labels.a_change_affects_one_name(@labels(file), name, value)
  if not @change_within_record(file, name, value) { @rearrange(file, name, value) }
}

// A shortcut for a file whose values are all in its record, both before and after the change. For
// any other, it returns false and changes nothing.
fn Volume.change_within_record(edit self, file: File, name: Str, value: [u8]?) -> Bool {
  proved require @records.lists(file)
  claim if result {
    (old self).refusal(file, name, value) is none and @is_result_of(old self, file, name, value)
  } else {
    identical(self, old self)
  }

  proof a_file_reads_back(self, file)
  if @records.block(file) is not none { return false }
  current = Reader(@records.entries(file))
  (start, end) = current.span_among_short_values(name) else return false
  entry = value.map(body => Entry(name, body))
  new_size = current.rest.size - (end - start) + (entry?.size() else 0)
  if new_size > @records.spare_size() { return false }

  spec wanted = changed(@labels(file), name, value)
  proof labels.a_change_affects_one_name(@labels(file), name, value)
  proof footprint.a_splice_gives_the_full_layout(@labels(file), @room(), name, value)
  @records.splice(file, start, end, entry)
  @labels_by_record = proof_only(@labels_by_record.with_item_at(file.position, wanted))
  proof the_same_needs_take_the_same_blocks(old self, file, wanted)
  proof a_change_keeps_the_claims(old self, file, wanted, @records.all, @pool)
  true
}

// Makes a change by laying out all of the file's attributes again.
fn Volume.rearrange(edit self, file: File, name: Str, value: [u8]?) fails Problem {
  proved require @records.lists(file)
  claim if (old self).refusal(file, name, value) is some(problem) {
    fails problem
  } else {
    succeeds
  }

  claim if fails {
    @stores_the_same_as(old self)
  } else {
    @is_result_of(old self, file, name, value)
  }

  claim @records.differs_only_in(file, old @records)

  spec was = @places(file)
  spec wanted = changed(@labels(file), name, value)
  proof a_file_reads_back(self, file)

  in_record = @records.entries(file).size
  @old_entries.clear()
  @old_entries.extend(@records.entries(file))
  @old_entries.extend(block_entries(@records, @pool, file))
  prove @old_entries[..in_record] == bytes_in(was, true)
    and @old_entries[in_record..] == bytes_in(was, false)

  merged = entries.merge(@old_entries[..in_record], @old_entries[in_record..])
  (attributes, replaced) = @arranged_with(file, merged, name, value) else fail :too_many_attributes
  var exchange = @draft.write(attributes, @long_values, @pool)
  if replaced is some(entry) and entry.is_reference {
    exchange.lost.push(@long_values.first_block(entry))
  }

  new_block = if @draft.block_bytes() is some(bytes) {
    some(@pool.look_up(:attribute_block, bytes))
  } else {
    none
  }

  deal = Trade { old_block: @records.block(file), new_block, values: exchange }
  proof a_trade_is_for(old self, file, wanted, deal)
  if deal.growth(@pool) > @pool.disk.free() { fail :no_space }

  // Nothing has changed so far, and nothing fails from here on.
  @records.set_block(file, deal.make(edit @pool, edit @long_values))
  @records.set_entries(file, @draft.record_entries())
  @labels_by_record = proof_only(@labels_by_record.with_item_at(file.position, wanted))
  proof a_change_keeps_the_claims(old self, file, wanted, @records.all, @pool)
}

// Places a file's attributes as they'd be after a change, or returns none if they wouldn't fit.
// Also returns the entry that the name has now. They borrow from `current`, which has the file's
// entries or a copy of them. A removal never makes a value long.
inline fn Volume.arranged_with(
  self,
  file: File,
  current: Merged,
  name: Str,
  value: [u8]?,
) -> (List<Attribute>, Entry?)? {
  from current, name, value
  spec list = placed(changed(@labels(file), name, value), @room())
  proved require @records.lists(file), current.remaining() == footprint.entries_of(@places(file))
  claim (result is not none) == fits(list, @room())
  claim if result is some((attributes, replaced)) {
    layout.places_of(attributes) == list
      and (replaced is none) == (@value(file, name) is none)
      and @has_just_the_references_in(file, attributes, replaced)
      and every each in attributes {
        value is not none or each.entry.is_reference or not each.is_long
      }
  }

  proof a_file_reads_back(self, file)
  proof footprint.labels_are_few(@labels(file), @room(), name, value)
  var (attributes, replaced) = layout.with_change(current, name, value, proof_only(@places(file)))
  spec unplaced = attributes
  if not layout.arrange(edit attributes, room_of(@records, @pool)) { return none }
  proof references_are_kept(self, file, name, value, unplaced, attributes, replaced)
  proof long_values_were_long(@labels(file), @room(), name)
  (attributes, replaced)
}
