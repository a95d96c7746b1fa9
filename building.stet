// Fills a new volume one file at a time, for opening and for removing a name from all files.
//
// Neither can use `set`, which could run out of room on the way to a result that fits. Nor do they
// need its trades, since nothing is freed here. A copy is stored before any file uses it, and until
// the end, the builder holds it as one more user.

part of xattr

type Builder {
  records: Records,
  pool: Pool,
  long_values: LongValues,

  // The first block of each copy, in the order that they were stored.
  held: List<BlockNumber> = [],
  copies: ProofOnly<List<Contents>> = proof_only([]),
  labels_by_record: ProofOnly<List<List<Label>>> = proof_only([]),
}
  claim @records.record_size <= @pool.disk.block_size
  claim @long_values.agrees_with(@pool)
  claim @labels_by_record.size == @records.all.size
    and every record in @records.all { record.number > 0 }
  claim are_stored(@labels_by_record, @records.all, @pool, room_of(@records, @pool))
  claim are_copies_of(@held, @copies, @pool) and space.has_no_repeats(@copies)
  claim is_holding(@pool, @copies, all_needs(@labels_by_record, room_of(@records, @pool)))

fn Builder.new(blocks: BlockCount, block_size: BlockSize, record_size: RecordSize) -> Builder {
  proved require record_size <= block_size
  claim result.pool.disk.capacity == blocks and result.pool.disk.block_size == block_size
  claim result.records.record_size == record_size and result.records.last_number == 0
  claim result.copies.size == 0 and result.labels_by_record.size == 0

  Builder {
    records: Records(record_size),
    pool: Pool(Disk(blocks, block_size)),
    long_values: LongValues(),
  }
}

fn Builder.room(self) -> Room { room_of(@records, @pool) }

fn Builder.has_room_for(self, size: Size) -> Bool {
  @pool.disk.blocks_for(size) <= @pool.disk.free()
}

fn Builder.store_block(edit self, lookup: Lookup) -> BlockNumber {
  proved require lookup.kind == :attribute_block, lookup.can_be_added()
  proved require @pool.copy_of(lookup.contents()) is none, @has_room_for(lookup.bytes.size)
  claim @has_stored(lookup.contents(), old self) and result == @pool.copy_of(lookup.contents())

  first = @pool.add(lookup)
  @held.push(first)
  @copies = proof_only(@copies + [lookup.contents()])
  proof one_more_copy_keeps_the_claims(old self, lookup.contents(), first, @pool)
  first
}

fn Builder.store_value(edit self, value: Gained) {
  proved require value.is_current(@pool), not @long_values.has_digest(value.digest)
  proved require @has_room_for(value.lookup.bytes.size)
  claim @has_stored(value.lookup.contents(), old self)

  first = @long_values.store(edit @pool, value)
  @held.push(first)
  @copies = proof_only(@copies + [value.lookup.contents()])
  proof one_more_copy_keeps_the_claims(old self, value.lookup.contents(), first, @pool)
}

// Adds a file whose attributes are placed, and whose long values and block have been stored.
inline fn Builder.add_file(
  edit self,
  number: FileNumber,
  attributes: [Attribute],
  in_record: [u8],
  block: BlockNumber?,
) {
  spec all = layout.labels_of(attributes)
  spec list = layout.places_of(attributes)
  proved require number > @records.last_number, is_ordered(all)
  proved require list == placed(all, @room()),
    fits(list, @room()),
    in_record == bytes_in(list, true)
  proved require can_use_copies(@pool, attributes, block)
  claim @labels_by_record == old @labels_by_record + [all] and @records.last_number == number
  claim @records.all == old @records.all + [Record { number, block, entries: in_record }]
  claim @copies == old @copies and @has_the_sizes_of(old self)

  proof users_are_few(self, all)
  use_copies(edit @pool, @long_values, attributes, block)
  @records.append(number, block, in_record)
  @labels_by_record = proof_only(@labels_by_record + [all])
  proof one_more_file_keeps_the_claims(old self, all, @records.all, @pool)
}

fn Builder.has_an_unused_copy(self) -> Bool {
  claim result == not @uses_every_copy()

  @held.any(first => @pool.users(first) == 1)
}

// The volume keeps the draft for its changes.
fn Builder.finish(take self, last_number: FileNumber, take scratch: Draft) -> Volume {
  spec wanted = all_needs(old @labels_by_record, (old self).room())
  proved require last_number >= @records.last_number, @uses_every_copy()
  proved require scratch.block_size() == @pool.disk.block_size
  claim result.labels_by_record == old @labels_by_record and result.records.all == old @records.all
  claim result.last_number() == last_number
  claim result.records.record_size == old @records.record_size
    and result.pool.has_the_sizes_of(old @pool)

  var Builder {
    records: table,
    pool: blocks,
    long_values: values,
    held,
    copies,
    labels_by_record,
  } = take self

  table.skip_to(last_number)
  let_go(edit blocks, held, copies, proof_only(wanted))
  proof letting_go_leaves_a_volume(old self, blocks)
  Volume { records: table, pool: blocks, long_values: values, draft: scratch, labels_by_record }
}

// Makes a file a user of its long values and its block.
inline fn use_copies(
  edit blocks: Pool,
  values: LongValues,
  attributes: [Attribute],
  block: BlockNumber?,
) {
  spec list = layout.places_of(attributes)
  proved require values.agrees_with(blocks), can_use_copies(blocks, attributes, block)
  proved require every contents: Contents {
    blocks.users_of(contents) + needs(list).count_of(contents) <= 1 << 56
  }

  claim never panics
  claim has_the_same_copies(blocks, old blocks)
  claim every contents: Contents {
    blocks.users_of(contents) == (old blocks).users_of(contents) + needs(list).count_of(contents)
      and ((old blocks).users_of(contents) > 0 or not needs(list).has(contents))
  }

  for i, attribute in attributes {
    invariant has_the_same_copies(blocks, old blocks)
    invariant every contents: Contents {
      blocks.users_of(contents) == (old blocks).users_of(contents) + long_count(list[..i], contents)
        and ((old blocks).users_of(contents) > 0 or long_count(list[..i], contents) == 0)
    }

    prove list[..i + 1] == list[..i] + [attribute.place()]
    spec value = long_value(attribute.label.value)
    prove long_count(list[..i + 1], value) <= long_count(list, value)
    if attribute.is_long { blocks.retain(values.first_block(attribute.entry)) }
  }

  if block is some(first) { blocks.retain(first) }
}

// Takes the builder's own user from each copy. They all have others, so none is freed.
fn let_go(
  edit blocks: Pool,
  held: [BlockNumber],
  copies: ProofOnly<List<Contents>>,
  wanted: ProofOnly<List<Contents>>,
) {
  proved require are_copies_of(held, copies, blocks), space.has_no_repeats(copies)
  proved require is_holding(blocks, copies, wanted), every each in copies { wanted.has(each) }
  claim has_the_same_copies(blocks, old blocks)
  claim every contents: Contents { blocks.users_of(contents) == wanted.count_of(contents) }

  for i, first in held {
    invariant has_the_same_copies(blocks, old blocks)
    invariant every contents: Contents {
      blocks.users_of(contents) == Int(copies[i..].has(contents)) + wanted.count_of(contents)
    }

    prove blocks.copy_of(copies[i]) == first and not copies[i + 1..].has(copies[i])
    prove copies[i..] == [copies[i]] + copies[i + 1..]
    blocks.release(first)
  }
}
