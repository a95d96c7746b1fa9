// Attaches named values to the files of a simulated volume.

pub module

part opening
part removing
part saving
part proofs/equivalence
part proofs/opening
part proofs/removing
part proofs/reopening
part proofs/saving
part proofs/xattr

// This covers the modules in storage/ too.
must only panic explicitly

import ./storage/chunks { padded }
import ./storage/disk { BlockNumber, Disk }
import ./storage/draft { Draft }
import ./storage/entries { Entry, Merged, Reader }
import ./storage/footprint { block_of, bytes_in, long_count, needs, place_named }
import ./storage/image { Body, Header, SavedCopy, SavedRecord, contents_of }
import ./storage/labels { changed, is_ordered, span_of, value_in }
import ./storage/layout { Attribute }
import ./storage/long_values { Exchange, LongValues, long_value, losses }
import ./storage/placement { Placed, Room, fits, placed }
import ./storage/pool { Contents, Pool }
import ./storage/records { Record, Records }
import ./storage/refill { Refill }
import ./storage/seal
import ./storage/snapshot { NumberedFile, Snapshot, needs_of }
import ./storage/space { distinct }
import ./storage/trade { Trade, serves }

// Refers to a file. Use it only with the volume that created it.
pub type File = records.File

// Names a file for good. A volume's first file is 1, and no number is given out twice.
pub type FileNumber = u64

pub type BlockCount = disk.BlockCount
pub type BlockSize = disk.BlockSize
pub type RecordSize = records.RecordSize

// A name and its value, as claims see them.
pub type Label = labels.Label

// Where a value is kept.
pub type Place = record | attribute_block | own_blocks

// Why bytes can't be opened: :damaged, :unknown_version or :invalid.
pub type ImageProblem = seal.ImageProblem

pub type Problem = no_such_file | no_space | too_many_attributes

Problem is Shown {
  fn text(self) -> Text {
    match self {
      :no_such_file => "the file doesn't exist"
      :no_space => "the volume has too few free blocks"
      :too_many_attributes =>
        "the file's names and short values don't fit in its record and one block"
    }
  }
}

pub type Volume {
  records: Records,
  pool: Pool,
  long_values: LongValues,

  // Scratch space for a change. It works from a copy of the file's entries, since it may store one
  // of their values after it has freed the block that held them.
  old_entries: List<u8> = [],
  draft: Draft,

  // The labels that each record stands for. Only proofs keep them.
  labels_by_record: ProofOnly<List<List<Label>>> = proof_only([]),
}
  claim @draft.block_size() == @pool.disk.block_size
  claim @records.record_size <= @pool.disk.block_size
  claim @long_values.agrees_with(@pool)

  // Each file's record and block have the bytes that its labels alone decide.
  claim @labels_by_record.size == @records.all.size
  claim are_stored(@labels_by_record, @records.all, @pool, room_of(@records, @pool))

  // Each block and long value is stored once, and counts just the files and attributes that use it.
  claim serves(@pool, all_needs(@labels_by_record, room_of(@records, @pool)))

// Returns an empty volume that has this many blocks for attributes. A block takes no memory until
// it's used.
pub fn Volume.new(
  blocks: BlockCount,
  block_size: BlockSize = 4096,
  record_size: RecordSize = 128,
) -> Volume {
  require record_size <= block_size
  claim result.used_blocks() == 0 and result.free_blocks() == blocks
  claim result.room() == Room { record: record_size - 14, block: block_size - 2 }
  claim result.file_count() == 0 and every file: File { not result.has_file(file) }
  claim result.last_number() == 0

  Volume {
    records: Records(record_size),
    pool: Pool(Disk(blocks, block_size)),
    long_values: LongValues(),
    draft: Draft(block_size),
  }
}

pub fn Volume.used_blocks(self) -> Size {
  claim result == @blocks_for(@labels_by_record)

  @pool.disk.used
}

pub fn Volume.free_blocks(self) -> Size {
  claim result == @pool.disk.capacity - @used_blocks()

  @pool.disk.free()
}

// Returns a new file, which has no attributes. Its record takes none of the volume's blocks.
pub fn Volume.create_file(edit self) -> File {
  claim terminates
  claim never panics except [records.numbers_ran_out]
  claim @has_file(result) and @labels(result).size == 0
  claim not (old self).has_had(result) and @has_had(result)
  claim @differs_only_in(result, old self) and @used_blocks() == (old self).used_blocks()
  claim @file_count() == (old self).file_count() + 1
  claim number_of(result) == @last_number() == (old self).last_number() + 1

  file = @records.create()
  @labels_by_record = proof_only(
    if file.position == @labels_by_record.size {
      @labels_by_record + [no_labels()]
    } else {
      @labels_by_record
    }
  )
  proof a_new_record_keeps_the_claims(old self, @records.all, @labels_by_record, file.position)
  file
}

// Deletes a file and its attributes. It works even if the volume is full.
pub fn Volume.delete_file(edit self, file: File) fails Problem {
  claim terminates
  claim never panics
  claim if (old self).has_file(file) { succeeds } else { fails :no_such_file }
  claim if fails { @stores_the_same_as(old self) }
  claim not @has_file(file) and @file_count() == (old self).file_count() - Int(succeeds)
  claim @differs_only_in(file, old self) and @records.differs_only_in(file, old @records)

  if not @has_file(file) { fail :no_such_file }
  values = Exchange { lost: @long_values_of(file) }
  deletion = Trade { old_block: @records.block(file), new_block: none, values }
  proof a_trade_is_for(self, file, no_labels(), deletion)
  _ = deletion.make(edit @pool, edit @long_values)
  @records.delete(file)
  @labels_by_record = proof_only(@labels_by_record.with_item_at(file.position, no_labels()))
  proof a_change_keeps_the_claims(old self, file, no_labels(), @records.all, @pool)
}

pub fn Volume.has_file(self, file: File) -> Bool { @records.has(file) }

pub fn Volume.file_count(self) -> Size { @records.file_count() }

pub fn Volume.file_number(self, file: File) -> FileNumber fails Problem {
  claim terminates
  claim never panics
  claim if @has_file(file) { succeeds and result == number_of(file) } else { fails :no_such_file }

  if not @has_file(file) { fail :no_such_file }
  records.number_of(file)
}

// Returns the file that has a number, or none if it has been deleted or is yet to be created.
pub fn Volume.find_file(self, number: FileNumber) -> File? {
  claim terminates
  claim never panics
  claim every file: File {
    (result == file) == (@has_file(file) and number_of(file) == number)
  }

  @records.find(number)
}

// Returns the files in the order of their numbers.
pub fn Volume.list_files(self) -> List<File> {
  claim terminates
  claim never panics
  claim result == @records.listed() and every file: File { result.has(file) == @has_file(file) }
  claim every j in 0..result.size {
    every i in 0..j { number_of(result[i]) < number_of(result[j]) }
  }

  @records.files()
}

// Returns a copy of a value, or none if the file has no attribute of that name.
pub fn Volume.get(self, file: File, name: Str) -> List<u8>? fails Problem {
  claim terminates
  claim never panics
  claim if @has_file(file) {
    succeeds and result == @value(file, name)
  } else {
    fails :no_such_file
  }

  if not @has_file(file) { fail :no_such_file }
  proof a_file_reads_back(self, file)
  entry = try @find(file, name)
  if entry.is_reference { @long_values.read(@pool, entry) } else { copy entry.body }
}

// Returns the names of a file's attributes, in the order of their bytes.
pub fn Volume.names(self, file: File) -> List<Text> fails Problem {
  claim terminates
  claim never panics
  claim if @has_file(file) { succeeds } else { fails :no_such_file }
  claim if succeeds { result == @labels(file).map(label => label.name) }

  if not @has_file(file) { fail :no_such_file }
  var found = List<Text>()
  for entry in @all_entries(file) {
    invariant _rest.remaining() == footprint.entries_of(@places(file))[found.size..]

    prove entry.name == @labels(file)[found.size].name
    found.push(entry.name.utf8() else never)
  }

  found
}

// Returns where a value is kept for now. A change to the file's other attributes can move it.
pub fn Volume.place_of(self, file: File, name: Str) -> Place? fails Problem {
  claim terminates
  claim never panics
  claim if @has_file(file) { succeeds } else { fails :no_such_file }
  claim if succeeds { result == place_by_the_rule(@labels(file), @room(), name) }

  if not @has_file(file) { fail :no_such_file }
  proof a_file_reads_back(self, file)
  proof footprint.a_name_has_one_entry(@labels(file), @room(), name, true)
  if (try @find(file, name)).is_reference { return :own_blocks }
  in_record = Reader(@records.entries(file)).find(name) is not none
  if in_record { :record } else { :attribute_block }
}

// Returns all the bytes of a file's attribute block, or none if it doesn't need one.
pub fn Volume.attribute_block(self, file: File) -> [u8]? fails Problem {
  claim terminates
  claim never panics
  claim if @has_file(file) { succeeds } else { fails :no_such_file }
  claim if succeeds { result == block_by_the_rule(@labels(file), @room()) }

  if not @has_file(file) { fail :no_such_file }
  proof a_file_is_stored(self, file)
  @pool.disk.only_block(try @records.block(file))
}

// Adds an attribute or replaces its value. If it fails, nothing has changed.
pub fn Volume.set(edit self, file: File, name: Str, value: [u8]) fails Problem {
  claim terminates
  claim never panics except [long_values.digests_collide, pool.too_many_users]
  claim if (old self).refusal(file, name, value) is some(problem) {
    fails problem
  } else {
    succeeds
  }

  claim if fails {
    @stores_the_same_as(old self)
  } else {
    @has_changed(file, name, value, old self)
  }

  claim @differs_only_in(file, old self) and @records.differs_only_in(file, old @records)

  if not @has_file(file) { fail :no_such_file }
  @change(file, name, value)
}

// Removes an attribute, and returns whether the file had it. If it fails, nothing has changed.
// It can fail with :no_space, since a file that stops sharing a block may need one of its own.
pub fn Volume.remove(edit self, file: File, name: Str) -> ignorable Bool fails Problem {
  claim terminates
  claim never panics except [long_values.digests_collide, pool.too_many_users]
  claim if (old self).refusal(file, name, none) is some(problem) { fails problem } else { succeeds }
  claim if fails { @stores_the_same_as(old self) } else { @has_changed(file, name, none, old self) }
  claim if succeeds { result == ((old self).value(file, name) is not none) }
  claim @differs_only_in(file, old self) and @records.differs_only_in(file, old @records)

  if not @has_file(file) { fail :no_such_file }
  if @find(file, name) is none { return false }

  @change(file, name, none)
  true
}

// The terms that the claims above use.

// A file's attributes, in the order of their names. One that doesn't exist has none.
pub spec fn Volume.labels(self, file: File) -> [Label] {
  claim is_ordered(result)

  if @records.lists(file) { @labels_by_record[file.position] } else { [] }
}

pub spec fn Volume.value(self, file: File, name: Str) -> List<u8>? { value_in(@labels(file), name) }

// Whether the volume has ever created a file, even if that has been deleted since.
pub spec fn Volume.has_had(self, file: File) -> Bool { @records.has_issued(file) }

// It depends on the File alone, so no call can change it.
pub spec fn number_of(file: File) -> FileNumber { records.number_of(file) }

// The last number that was given out, or 0 if none has been.
pub spec fn Volume.last_number(self) -> FileNumber { @records.last_number }

// The attributes of the file that has a number, or none if no file has it.
pub spec fn Volume.labels_at(self, number: FileNumber) -> [Label]? {
  @labels(try @find_file(number))
}

// Whether two volumes have the same sizes, the same last number, and the same attributes under each
// number. proved.stet shows that no call can tell them apart.
pub spec fn Volume.is_equivalent_to(self, other: Volume) -> Bool {
  @pool.has_the_sizes_of(other.pool)
    and @room() == other.room()
    and @last_number() == other.last_number()
    and every number: FileNumber { @labels_at(number) == other.labels_at(number) }
}

// The volume's three sizes, its last number, and each file's number and labels.
internal spec fn Volume.snapshot(self) -> Snapshot {
  Snapshot {
    blocks: @pool.disk.capacity,
    block_size: @pool.disk.block_size,
    record_size: @records.record_size,
    last_number: @last_number(),
    files: @numbered_files(),
  }
}

// Whether these bytes are the volume's image. That depends on its snapshot alone.
pub spec fn Volume.has_image(self, bytes: [u8]) -> Bool {
  seal.seals(bytes, @snapshot().outline().bytes())
}

// How many bytes of entries fit in a record, and in a block.
internal spec fn Volume.room(self) -> Room { room_of(@records, @pool) }

// Why giving a name this value has to be refused, if it does. With none, the name is removed.
pub spec fn Volume.refusal(self, file: File, name: Str, value: [u8]?) -> Problem? {
  if not @records.lists(file) { return :no_such_file }
  wanted = changed(@labels(file), name, value)
  if not fits(placed(wanted, @room()), @room()) { return :too_many_attributes }
  blocks = @blocks_for(@labels_by_record.with_item_at(file.position, wanted))
  if blocks > @pool.disk.capacity { :no_space } else { none }
}

// Whether a name now has this value, and the file's other names have the values that they had.
pub spec fn Volume.has_changed(self, file: File, name: Str, value: [u8]?, before: Volume) -> Bool {
  @records.lists(file) and @value(file, name) == value and every other: Text {
    other == name or @value(file, other) == before.value(file, other)
  }
}

// Whether every other file is as it was, wherever its values are kept, and so are the sizes.
pub spec fn Volume.differs_only_in(self, file: File, before: Volume) -> Bool {
  @room() == before.room() and @pool.has_the_sizes_of(before.pool) and every other: File {
    (@has_had(other) or not before.has_had(other))
      and if other != file {
        @records.lists(other) == before.records.lists(other)
          and @labels(other) == before.labels(other)
      }
  }
}

// Whether two volumes are identical apart from their scratch space.
pub spec fn Volume.stores_the_same_as(self, other: Volume) -> Bool {
  @pool.has_the_sizes_of(other.pool)
    and identical(self, Volume { ..other, old_entries: @old_entries, draft: @draft })
}

// How many blocks files with these labels take, with each distinct block and long value stored
// once.
pub spec fn Volume.blocks_for(self, label_lists: [List<Label>]) -> Int {
  space.blocks_for(all_needs(label_lists, @room()), @pool.disk.block_size)
}

spec fn place_by_the_rule(all: [Label], room: Room, name: Str) -> Place? {
  place = try place_named(all, room, name)
  if place.is_long { :own_blocks } else if place.in_record { :record } else { :attribute_block }
}

spec fn block_by_the_rule(all: [Label], room: Room) -> [u8]? {
  padded((try block_of(placed(all, room))).bytes, entries.block_header_size + room.block)
}

fn room_of(table: Records, blocks: Pool) -> Room {
  Room { record: table.spare_size(), block: blocks.disk.block_size - entries.block_header_size }
}

fn Volume.find(self, file: File, name: Str) -> Entry? {
  from self
  proved require @records.lists(file)
  claim result == place_named(@labels(file), @room(), name)?.entry()

  proof a_file_reads_back(self, file)
  proof footprint.a_name_has_one_entry(@labels(file), @room(), name, true)
  proof footprint.a_name_has_one_entry(@labels(file), @room(), name, false)
  Reader(@records.entries(file)).find(name)
    else Reader(block_entries(@records, @pool, file)).find(name)
}

fn Volume.all_entries(self, file: File) -> Merged {
  proved require @records.lists(file)
  claim result.remaining() == footprint.entries_of(@places(file))

  proof a_file_reads_back(self, file)
  entries.merge(@records.entries(file), block_entries(@records, @pool, file))
}

fn block_entries(table: Records, blocks: Pool, file: File) -> [u8] {
  from blocks
  proved require table.lists(file), can_read_block(table.all[file.position], blocks)

  block = table.block(file) else return []
  entries.in_block(blocks.disk.only_block(block))
}

// Returns the first block of each of a file's long values.
fn Volume.long_values_of(self, file: File) -> List<BlockNumber> {
  proved require @records.lists(file)
  claim are_the_long_values_of(result, @places(file), @pool)
  claim are_copies_of(result, footprint.long_values_in(@places(file)), @pool)

  proof a_file_reads_back(self, file)
  if @long_values.is_empty() {
    prove every each in @places(file) { not each.is_long }
    prove footprint.long_values_in(@places(file)).size == 0
    return []
  }

  var firsts = List<BlockNumber>()
  spec var done = 0
  for entry in @all_entries(file) {
    invariant _rest.remaining() == footprint.entries_of(@places(file))[done..]
    invariant are_the_long_values_of(firsts, @places(file)[..done], @pool)
    invariant are_copies_of(firsts, footprint.long_values_in(@places(file)[..done]), @pool)

    prove entry == @places(file)[done].entry()
    if entry.is_reference { firsts.push(@long_values.first_block(entry)) }
    spec done += 1
  }

  firsts
}

// Gives a name a value, or with none, removes it.
fn Volume.change(edit self, file: File, name: Str, value: [u8]?) fails Problem {
  proved require @records.lists(file)
  claim if (old self).refusal(file, name, value) is some(problem) {
    fails problem
  } else {
    succeeds
  }

  claim if fails {
    @stores_the_same_as(old self)
  } else {
    @has_changed(file, name, value, old self)
  }

  claim @differs_only_in(file, old self) and @records.differs_only_in(file, old @records)

  proof labels.a_change_affects_one_name(@labels(file), name, value)
  if not @change_within_record(file, name, value) { @rearrange(file, name, value) }
}

// A shortcut for a file whose values are all in its record, both before and after the change. For
// any other, it returns false and changes nothing.
fn Volume.change_within_record(edit self, file: File, name: Str, value: [u8]?) -> Bool {
  proved require @records.lists(file)
  claim if result {
    (old self).refusal(file, name, value) is none and @is_result_of(old self, file, name, value)
  } else {
    identical(self, old self)
  }

  proof a_file_reads_back(self, file)
  if @records.block(file) is not none { return false }
  current = Reader(@records.entries(file))
  (start, end) = current.span_among_short_values(name) else return false
  entry = value.map(body => Entry(name, body))
  new_size = current.rest.size - (end - start) + (entry?.size() else 0)
  if new_size > @records.spare_size() { return false }

  spec wanted = changed(@labels(file), name, value)
  proof labels.a_change_affects_one_name(@labels(file), name, value)
  proof footprint.a_splice_gives_the_full_layout(@labels(file), @room(), name, value)
  @records.splice(file, start, end, entry)
  @labels_by_record = proof_only(@labels_by_record.with_item_at(file.position, wanted))
  proof the_same_needs_take_the_same_blocks(old self, file, wanted)
  proof a_change_keeps_the_claims(old self, file, wanted, @records.all, @pool)
  true
}

// Makes a change by laying out all of the file's attributes again.
fn Volume.rearrange(edit self, file: File, name: Str, value: [u8]?) fails Problem {
  proved require @records.lists(file)
  claim if (old self).refusal(file, name, value) is some(problem) {
    fails problem
  } else {
    succeeds
  }

  claim if fails {
    @stores_the_same_as(old self)
  } else {
    @is_result_of(old self, file, name, value)
  }

  claim @records.differs_only_in(file, old @records)

  spec was = @places(file)
  spec wanted = changed(@labels(file), name, value)
  proof a_file_reads_back(self, file)
  proof footprint.labels_are_few(@labels(file), @room(), name, value)

  in_record = @records.entries(file).size
  @old_entries.clear()
  @old_entries.extend(@records.entries(file))
  @old_entries.extend(block_entries(@records, @pool, file))
  prove @old_entries[..in_record] == bytes_in(was, true)
    and @old_entries[in_record..] == bytes_in(was, false)

  merged = entries.merge(@old_entries[..in_record], @old_entries[in_record..])
  var (attributes, replaced) = layout.with_change(merged, name, value, proof_only(was))
  spec unplaced = attributes
  if not layout.arrange(edit attributes, room_of(@records, @pool)) { fail :too_many_attributes }
  proof references_are_kept(old self, file, name, value, unplaced, attributes, replaced)

  var exchange = @draft.write(attributes, @long_values, @pool)
  if replaced is some(entry) and entry.is_reference {
    exchange.lost.push(@long_values.first_block(entry))
  }

  new_block = if @draft.block_bytes() is some(bytes) {
    some(@pool.look_up(:attribute_block, bytes))
  } else {
    none
  }

  deal = Trade { old_block: @records.block(file), new_block, values: exchange }
  proof a_trade_is_for(old self, file, wanted, deal)
  if deal.growth(@pool) > @pool.disk.free() { fail :no_space }

  // Nothing has changed so far, and nothing fails from here on.
  @records.set_block(file, deal.make(edit @pool, edit @long_values))
  @records.set_entries(file, @draft.record_entries())
  @labels_by_record = proof_only(@labels_by_record.with_item_at(file.position, wanted))
  proof a_change_keeps_the_claims(old self, file, wanted, @records.all, @pool)
}
