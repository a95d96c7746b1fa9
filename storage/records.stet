// The volume's table of file records. Each record has this layout, with little-endian numbers:
//
//   8 bytes   the file's serial number, or 0 if the record is vacant
//   4 bytes   the number of its attribute block, or 0 if it has none
//   2 bytes   how many of the spare bytes are in use
//   the rest  spare bytes, which hold entries and then zeros

import ./disk { BlockNumber, no_block }
import ./entries { Entry }

const block_offset = 8
const used_offset = 12
const header_size = 14

pub type RecordSize = Int where 16 <= it <= 65_536

// Serial numbers are never reused, so a deleted file can't be mistaken for the one that takes its
// record.
pub type File { position: Size, serial: u64 } where serial > 0

File is Equal

pub type Records {
  record_size: RecordSize,
  bytes: List<u8> = [],
  vacant: List<Size> = [],
  last_serial: u64 = 0,
}

pub fn Records.new(record_size: RecordSize) -> Records { Records { record_size } }

pub fn Records.spare_size(self) -> Size { @record_size - header_size }

pub fn Records.file_count(self) -> Size { @bytes.size / @record_size - @vacant.size }

pub fn Records.has(self, file: File) -> Bool {
  file.position < @bytes.size / @record_size and @bytes.load_le64(@start_of(file)) == file.serial
}

pub fn Records.create(edit self) -> File {
  position = @vacant.pop() else { @add_record() }
  @last_serial += 1
  file = File { position, serial: @last_serial }
  @bytes.store_le64(@start_of(file), file.serial)
  file
}

// The methods from here on are for a file that exists.

pub fn Records.delete(edit self, file: File) {
  claim @differs_only_in(file, old self)

  start = @start_of(file)
  @bytes[start..start + @record_size].fill(0)
  @vacant.push(file.position)
}

// Returns the spare bytes that are in use.
pub fn Records.entries(self, file: File) -> [u8] {
  start = @start_of(file)
  used = @bytes.load_le16(start + used_offset)
  @bytes[start + header_size..start + header_size + used]
}

pub fn Records.set_entries(edit self, file: File, entries: [u8]) {
  require entries.size <= @spare_size()
  claim @differs_only_in(file, old self)

  start = @start_of(file)
  edit record = @bytes[start..start + @record_size]
  used = Int(record.load_le16(used_offset))
  record.store_le16(used_offset, u16(entries.size))
  record[header_size..header_size + entries.size].copy_from(entries)
  if used > entries.size {
    record[header_size + entries.size..header_size + used].fill(0)
  }
}

// Replaces a span of a file's entries with one entry, or with nothing. The result has to fit.
pub fn Records.splice(edit self, file: File, start: Size, end: Size, entry: Entry?) {
  claim @differs_only_in(file, old self)

  edit record = @bytes.chunk(file.position, @record_size)
  used = Int(record.load_le16(used_offset))
  new_end = start + (entry?.size() else 0)
  new_used = new_end + used - end
  record.store_le16(used_offset, u16(new_used))

  edit spare = record[header_size..]
  spare.copy_items(end, new_end, used - end)
  if entry is some(added) { _ = added.write(edit spare[start..]) }
  if used > new_used { spare[new_used..used].fill(0) }
}

pub fn Records.block(self, file: File) -> BlockNumber? {
  number = @bytes.load_le32(@start_of(file) + block_offset)
  if number == no_block { none } else { number }
}

pub fn Records.set_block(edit self, file: File, number: BlockNumber?) {
  claim @differs_only_in(file, old self)

  @bytes.store_le32(@start_of(file) + block_offset, number else no_block)
}

// Whether every byte outside one file's record is the same in both tables.
pub spec fn Records.differs_only_in(self, file: File, other: Records) -> Bool {
  start = file.position * @record_size
  @record_size == other.record_size
    and @bytes.size == other.bytes.size
    and every at in 0..@bytes.size {
      start <= at < start + @record_size or @bytes[at] == other.bytes[at]
    }
}

fn Records.start_of(self, file: File) -> Int { file.position * @record_size }

fn Records.add_record(edit self) -> Size {
  position = @bytes.size / @record_size
  @bytes.grow_by(@record_size, 0)
  position
}
