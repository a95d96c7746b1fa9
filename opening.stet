// Makes a volume from an image, which may have come from anyone.

part of xattr

// Returns the volume that was saved as these bytes. It refuses any that saving wouldn't give.
pub fn Volume.open(bytes: [u8]) -> Volume fails ImageProblem {
  body = image.read(seal.body_of(bytes))
  var loader = Loader(body.header)
  for saved in body.copies { loader.add_copy(saved) }
  for saved in body.records { loader.add_file(saved, body.copies) }
  volume = loader.finish(body.header.last_number)

  // The loader only makes sure that the volume keeps its rules. This catches every other way of
  // writing the same volume, such as with its copies in another order, or with data in its padding.
  if volume.save() != bytes { fail :invalid }
  volume
}

// A volume that's partly loaded. Setting its labels one at a time could run out of room on the way,
// so the copies are stored first, and each file then becomes a user of those that it needs. Until
// the end, the loader holds each copy as one more user.
type Loader {
  records: Records,
  pool: Pool,
  long_values: LongValues,
  draft: Draft,

  // The first block of each of the image's copies.
  held: List<BlockNumber> = [],
  files: ProofOnly<List<List<Label>>> = proof_only([]),
}

fn Loader.new(header: Header) -> Loader {
  Loader {
    records: Records(header.record_size),
    pool: Pool(Disk(header.blocks, header.block_size)),
    long_values: LongValues(),
    draft: Draft(header.block_size),
  }
}

fn Loader.add_copy(edit self, saved: SavedCopy) fails ImageProblem {
  lookup = @pool.look_up(saved.kind, saved.bytes)
  if saved.bytes.is_empty() or lookup.found is not none { fail :invalid }
  if @pool.disk.blocks_for(saved.bytes.size) > @pool.disk.free() { fail :invalid }
  first = match saved.kind {
    :attribute_block => @pool.add(lookup)
    :long_value => @long_values.add_if_distinct(edit @pool, lookup) else fail :invalid
  }

  @held.push(first)
}

fn Loader.add_file(edit self, saved: SavedRecord, copies: [SavedCopy]) fails ImageProblem {
  if saved.number <= @records.last_serial or saved.block > copies.size { fail :invalid }
  block = if saved.block == 0 { none } else { some(@held[saved.block - 1]) }
  merged = saved.entries_with(copies) else fail :invalid
  var attributes = attributes_of(merged, @long_values, @pool) else fail :invalid

  // The file is laid out afresh, and has to come out with the long values and the block it names.
  if not layout.arrange(edit attributes, room_of(@records, @pool)) { fail :invalid }
  if attributes.any(each => each.is_long != each.entry.is_reference) { fail :invalid }
  _ = @draft.write(attributes, @long_values, @pool)
  if not is_block_for(@draft, block, @pool) { fail :invalid }

  use_copies(edit @pool, @long_values, attributes, block)
  @records.skip_to(saved.number - 1)
  file = @records.create()
  @records.set_block(file, block)
  @records.set_entries(file, @draft.record_entries())
  @files = proof_only(@files + [layout.labels_of(attributes)])
}

fn Loader.finish(take self, last_number: FileNumber) -> Volume fails ImageProblem {
  var Loader { records: table, pool: blocks, long_values: values, draft: scratch, held, files } =
    take self
  if last_number < table.last_serial { fail :invalid }
  table.skip_to(last_number)
  if held.any(first => blocks.users(first) == 1) { fail :invalid }
  for first in held { blocks.release(first) }
  Volume { records: table, pool: blocks, long_values: values, draft: scratch, files }
}

// Returns none unless the names are text and in order, and each reference leads to a value. It
// reads no long value, since a small block can refer to a large one many times.
fn attributes_of(merged: Merged, values: LongValues, blocks: Pool) -> List<Attribute>? {
  from merged

  var attributes = List<Attribute>()
  for entry in copy merged {
    name = try entry.name.utf8()
    if attributes.last() is some(last) and not last.entry.name.less(name) { return none }
    if entry.is_reference and not values.has_value_for(entry, blocks) { return none }
    attributes.push(
      Attribute(entry, proof_only(Label { name, value: values.value_of(entry, blocks) }))
    )
  }

  attributes
}

fn is_block_for(laid_out: Draft, block: BlockNumber?, blocks: Pool) -> Bool {
  first = block else return laid_out.block_bytes() is none
  laid_out.block_bytes() is some(bytes) and blocks.holds(first, :attribute_block, bytes)
}

fn use_copies(edit blocks: Pool, values: LongValues, attributes: [Attribute], block: BlockNumber?) {
  for attribute in attributes {
    if attribute.is_long { blocks.retain(values.first_block(attribute.entry)) }
  }

  if block is some(first) { blocks.retain(first) }
}
