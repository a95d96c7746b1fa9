// The volume's table of file records. Each record has this layout, with little-endian numbers:
//
//   8 bytes   the file's number, or 0 if the record is vacant
//   4 bytes   the number of its attribute block, or 0 if it has none
//   2 bytes   how many of the spare bytes are in use
//   the rest  spare bytes, which hold entries and then zeros

part proofs/records

import ./chunks { chunk_at, padded }
import ./disk { BlockNumber, no_block }
import ./entries { Entry }
import ./position_set { PositionSet }

const block_offset = 8
const used_offset = 12
const header_size = 14

// How long the list of files may get before the deleted ones are swept from it. The first limit
// bounds its memory, and the second the time of a walk over it. That one is loose because sweeping
// sooner slows deleting down.
const max_listed_per_record = 2
const max_listed_per_file = 8

pub type RecordSize = Int where 16 <= it <= 65_536

// Numbers are never reused, so a deleted file can't be mistaken for the one that takes its record.
pub type File { pub readonly position: Size, number: u64 } where number > 0

File is Equal

// What a record's bytes say.
pub spec data Record { number: u64 = 0, block: BlockNumber? = none, entries: List<u8> = [] }

pub type Records {
  pub readonly record_size: RecordSize,
  record_count: Size = 0,
  bytes: List<u8> = [],
  pub readonly last_number: u64 = 0,

  // An index of the records whose number is 0, so that they can be reused or skipped unread.
  vacant: PositionSet = PositionSet(),

  // The files in the order of their numbers. Deleted ones stay here until the next sweep.
  by_number: List<File> = [],
  pub readonly all: ProofOnly<List<Record>> = proof_only([]),
}
  claim @record_count == @all.size == @vacant.limit() and @bytes.size == @all.size * @record_size
  claim every position, record in @all {
    record.is_written_as(chunk_at(@bytes, position, @record_size))
  }
  claim every record in @all { record.number <= @last_number }

  // The index has just the vacant records, and they're blank.
  claim every position, record in @all { @vacant.members.has(position) == (record.number == 0) }
  claim every position in @vacant.members { @all.get(position) == Record {} }
  claim @all.count(record => record.number > 0) + @vacant.members.size == @all.size

  // Every file is in by_number, so no two have the same number.
  claim are_in_order(@by_number)
    and every file in @by_number { file.number <= @last_number and file.position < @all.size }
  claim every position, record in @all {
    record.number == 0 or @by_number.has(File { position, number: record.number })
  }

  // So a walk over by_number takes time for the files that exist, however many have gone.
  claim @by_number.size <= 8 * (@all.size - @vacant.members.size + 1)

pub fn number_of(file: File) -> u64 { file.number }

pub spec fn are_in_order(files: [File]) -> Bool {
  every j in 0..files.size {
    every i in 0..j { files[i].number < files[j].number }
  }
}

pub fn Records.new(record_size: RecordSize) -> Records { Records { record_size } }

pub fn Records.spare_size(self) -> Size { @record_size - header_size }

pub fn Records.file_count(self) -> Size {
  claim result == @all.count(record => record.number > 0)

  @record_count - @vacant.members.size
}

pub fn Records.has(self, file: File) -> Bool {
  claim result == @lists(file)

  file.position < @record_count and @number_at(file.position) == file.number
}

pub spec fn Records.lists(self, file: File) -> Bool {
  @all.get(file.position)?.number == file.number
}

// Whether a file has been created, even if it has been deleted since.
pub spec fn Records.has_issued(self, file: File) -> Bool { file.number <= @last_number }

pub fn Records.find(self, number: u64) -> File? {
  claim if result is some(file) { @lists(file) and file.number == number }
  claim every file: File {
    if @lists(file) and file.number == number { result == file }
  }

  file = try @by_number.get(@by_number.partition_point(each => each.number < number))
  if file.number == number and @has(file) { file } else { none }
}

// Returns the file that has a record, if any does.
pub spec fn Records.file_at(self, position: Size) -> File? {
  require position < @all.size
  claim if result is some(file) {
    @lists(file) and file.position == position
  } else {
    @all[position].number == 0
  }

  number = @all[position].number
  if number > 0 { File { position, number } } else { none }
}

pub spec fn Records.listed(self) -> [File] {
  opaque

  claim are_in_order(result) and every file: File { result.has(file) == @lists(file) }

  @by_number.filter(file => @lists(file))
}

pub fn Records.files(self) -> List<File> {
  claim result == @listed()

  // The numbers alone would decide it, but reading them is slow when most records are vacant.
  @by_number.filter(file => {
    not @vacant.has(file.position) and @number_at(file.position) == file.number
  })
}

pub fn Records.create(edit self) -> File {
  claim @lists(result) and not (old self).has_issued(result)
  claim result.number == @last_number == old @last_number + 1
  claim every file: File {
    if (old self).has_issued(file) { @has_issued(file) }
  }

  claim if result.position == old @all.size {
    @all == old @all + [Record { number: result.number }]
  } else {
    (old @all).get(result.position) == Record {}
      and @all == (old @all).with_item_at(result.position, Record { number: result.number })
  }

  @last_number = @last_number.checked_add(1) else numbers_ran_out(proof_only(@last_number))
  var position = @record_count
  if @vacant.members.is_empty() {
    @bytes.grow_by(@record_size, 0)
    @vacant.grow()
    @record_count = Size.of(@record_count + 1) else never
    @all = proof_only(@all + [Record {}])
  } else {
    position = @vacant.pop()
  }

  spec before = @bytes
  prove every i, record in @all { record.is_written_as(chunk_at(before, i, @record_size)) }
  file = File { position, number: @last_number }
  proof chunks.chunk_is_inside(position, @all.size, @record_size)
  write_number(edit @bytes.chunk(position, @record_size), file.number)
  @by_number.push(file)
  @all = proof_only(@all.with_item_at(position, Record { number: file.number }))
  proof chunks.other_chunks_stay(before, @bytes, @all.size, position, @record_size)
  if @is_due_for_sweep() { @sweep() }
  file
}

// Treats every number up to this one as given out.
pub fn Records.skip_to(edit self, number: u64) {
  proved require number >= @last_number
  claim identical(self, Records { ..old self, last_number: number })

  @last_number = number
}

// Adds a file with a later number than any so far, to a table that has no vacant record.
pub fn Records.append(edit self, number: u64, block: BlockNumber?, entries: [u8]) {
  proved require number > @last_number, block != no_block, entries.size <= @spare_size()
  proved require every record in @all { record.number > 0 }
  claim never panics
  claim @all == old @all + [Record { number, block, entries }]
  claim @last_number == number and @record_size == old @record_size

  @skip_to(number - 1)
  file = @create()
  @set_block(file, block)
  @set_entries(file, entries)
}

// Gives each file the block and the entries that it has in a table with no vacant records.
pub fn Records.overwrite(edit self, files: [File], packed: Records) {
  proved require files == @listed(), packed.record_size == @record_size
  proved require have_numbers_of(packed.all, files)
  claim @record_size == old @record_size and @last_number == old @last_number
  claim is_overwritten(@all, old @all, files, packed.all)

  for i, file in files {
    // No two files have one record, so a later file never undoes an earlier one.
    invariant is_overwritten(@all, old @all, files[..i], packed.all)

    twin = File { ..file, position: i }
    @set_block(file, packed.block(twin))
    @set_entries(file, packed.entries(twin))
  }
}

pub spec fn have_numbers_of(table: [Record], files: [File]) -> Bool {
  table.size == files.size and every i, file in files { table[i].number == file.number }
}

// Whether these files have the records in `packed`, and no record has gained or lost a file.
pub spec fn is_overwritten(
  table: [Record],
  was: [Record],
  files: [File],
  packed: [Record],
) -> Bool {
  table.size == was.size
    and files.size <= packed.size
    and (every i, file in files { table.get(file.position) == packed[i] })
    and every position, record in was {
      table[position].number == record.number and (record.number > 0 or table[position] == record)
    }
}

pub fn numbers_ran_out(last_number: ProofOnly<u64>) -> never {
  proved require last_number == u64.max_value()

  panic("2^64 files have been created")
}

pub fn Records.delete(edit self, file: File) {
  proved require @lists(file)
  claim @all == (old @all).with_item_at(file.position, Record {})
  claim @differs_only_in(file, old self)

  if @is_due_for_sweep() { @sweep() }
  @bytes.chunk(file.position, @record_size).fill(0)
  @vacant.add(file.position)
  @all = proof_only(@all.with_item_at(file.position, Record {}))
  proof chunks.other_chunks_stay(old @bytes, @bytes, @all.size, file.position, @record_size)
}

// Returns the spare bytes that are in use.
pub fn Records.entries(self, file: File) -> [u8] {
  proved require @lists(file)
  claim result == @all[file.position].entries and result.size <= @spare_size()

  record = @record(file.position)
  record[header_size..header_size + Int(record.load_le16(used_offset))]
}

pub fn Records.set_entries(edit self, file: File, entries: [u8]) {
  require entries.size <= @spare_size()
  spec was = (old @all)[file.position]
  proved require @lists(file)
  claim @all == (old @all).with_item_at(file.position, Record { ..was, entries })
  claim @differs_only_in(file, old self)

  write_entries(edit @bytes.chunk(file.position, @record_size), entries, proof_only(was))
  @all = proof_only(@all.with_item_at(file.position, Record { ..was, entries }))
}

// Replaces a span of a file's entries with one entry, or with nothing.
pub fn Records.splice(edit self, file: File, start: Size, end: Size, entry: Entry?) {
  spec was = (old @all)[file.position]
  proved require @lists(file), start <= end <= was.entries.size
  proved require was.spliced(start, end, entry).entries.size <= @spare_size()
  claim @all == (old @all).with_item_at(file.position, was.spliced(start, end, entry))
  claim @differs_only_in(file, old self)

  proof chunks.chunk_is_inside(file.position, @all.size, @record_size)
  splice_entry(edit @bytes.chunk(file.position, @record_size), start, end, entry, proof_only(was))
  @all = proof_only(@all.with_item_at(file.position, was.spliced(start, end, entry)))
  proof chunks.other_chunks_stay(old @bytes, @bytes, @all.size, file.position, @record_size)
}

pub spec fn Record.spliced(self, start: Size, end: Size, entry: Entry?) -> Record {
  require start <= end <= @entries.size

  added = if entry is some(each) { each.bytes() } else { [] }
  Record { ..self, entries: @entries[..start] + added + @entries[end..] }
}

pub fn Records.block(self, file: File) -> BlockNumber? {
  proved require @lists(file)
  claim result == @all[file.position].block

  block = @record(file.position).load_le32(block_offset)
  if block == no_block { none } else { block }
}

pub fn Records.set_block(edit self, file: File, block: BlockNumber?) {
  spec was = (old @all)[file.position]
  proved require @lists(file), block != no_block
  claim @all == (old @all).with_item_at(file.position, Record { ..was, block })
  claim @differs_only_in(file, old self)

  write_block(edit @bytes.chunk(file.position, @record_size), block, proof_only(was))
  @all = proof_only(@all.with_item_at(file.position, Record { ..was, block }))
}

// Whether every byte outside one file's record is the same in both tables.
pub spec fn Records.differs_only_in(self, file: File, other: Records) -> Bool {
  start = file.position * @record_size
  @record_size == other.record_size
    and @last_number == other.last_number
    and @bytes.size == other.bytes.size
    and every at in 0..@bytes.size {
      start <= at < start + @record_size or @bytes[at] == other.bytes[at]
    }
}

fn Records.number_at(self, position: Size) -> u64 {
  proved require position < @all.size
  claim result == @all[position].number

  @record(position).load_le64(0)
}

fn Records.record(self, position: Size) -> [u8] {
  proved require position < @all.size
  claim result.size == @record_size and @all[position].is_written_as(result)

  @bytes.chunk(position, @record_size)
}

// Most of what a sweep then visits has been deleted, so it adds little to each call's time.
fn Records.is_due_for_sweep(self) -> Bool {
  files = @record_count - @vacant.members.size
  @by_number.size > min(max_listed_per_record * @record_count, max_listed_per_file * files)
}

fn Records.sweep(edit self) {
  claim identical(self, Records { ..old self, by_number: @by_number })
  claim @by_number.size == @file_count()

  proof each_file_is_listed_once(self)
  @by_number = @files()
}

// The functions from here on edit the bytes of one record.

fn write_number(edit record: [u8], number: u64) {
  proved require Record {}.is_written_as(record)
  claim Record { number }.is_written_as(record)

  record.store_le64(0, number)
}

fn write_block(edit record: [u8], block: BlockNumber?, was: ProofOnly<Record>) {
  proved require was.is_written_as(record), block != no_block
  claim Record { ..was, block }.is_written_as(record)

  record.store_le32(block_offset, block else no_block)
}

fn write_entries(edit record: [u8], entries: [u8], was: ProofOnly<Record>) {
  proved require was.is_written_as(record), header_size + entries.size <= record.size
  claim Record { ..was, entries }.is_written_as(record)

  used = Int(record.load_le16(used_offset))
  record.store_le16(used_offset, u16(entries.size))
  record[header_size..header_size + entries.size].copy_from(entries)
  if used > entries.size {
    record[header_size + entries.size..header_size + used].fill(0)
  }
}

fn splice_entry(edit record: [u8], start: Size, end: Size, entry: Entry?, was: ProofOnly<Record>) {
  proved require was.is_written_as(record), start <= end <= was.entries.size
  proved require header_size + was.spliced(start, end, entry).entries.size <= record.size
  claim was.spliced(start, end, entry).is_written_as(record)

  used = Int(record.load_le16(used_offset))
  new_end = start + (entry?.size() else 0)
  new_used = new_end + used - end
  record.store_le16(used_offset, u16(new_used))

  edit spare = record[header_size..]
  spare.copy_items(end, new_end, used - end)
  if entry is some(added) { _ = added.write(edit spare[start..]) }
  if used > new_used { spare[new_used..used].fill(0) }
}
