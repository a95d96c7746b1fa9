// The body of an image: a header, the pool's copies, and the files' records. README.md gives the
// format.
//
// Copies and records are padded to the size that they have on a volume. Otherwise a small image
// could ask for a great deal of memory.

part proofs/image

import cursor { Cursor }
import ./chunks { padded }
import ./disk { BlockCount, BlockNumber, BlockSize }
import ./entries { Merged }
import ./placement { Room }
import ./pool { Contents, Kind, Pool }
import ./records { RecordSize }
import ./seal { ImageProblem }
import ./space { blocks_of }

const record_header_size = 14

pub data Header {
  blocks: BlockCount,
  block_size: BlockSize,
  record_size: RecordSize,
  last_number: u64,
  copy_count: u32,
  file_count: u64,
}

pub data SavedCopy { kind: Kind, bytes: [u8] }

// The block is a copy's number in the image, counting from 1, or 0 if the file has none.
pub data SavedRecord { number: u64, block: u32, entries: [u8] }

pub data Body { header: Header, copies: List<SavedCopy>, records: List<SavedRecord> }

pub fn put_header(edit out: List<u8>, header: Header) {
  claim out == old out + header.bytes()

  out.put_le32(u32(header.blocks))
  out.put_le32(u32(header.block_size))
  out.put_le32(u32(header.record_size))
  out.put_le64(header.last_number)
  out.put_le32(header.copy_count)
  out.put_le64(header.file_count)
}

pub fn put_copy(edit out: List<u8>, blocks: Pool, first: BlockNumber) {
  proved require blocks.user_count(first) > 0
  claim out == old out + copy_bytes(blocks.contents(first), blocks.disk.block_size)

  size = blocks.size_of(first)
  out.push(if blocks.kind_of(first) == :attribute_block { 0 } else { 1 })
  out.put_le64(u64(size))
  start = out.size
  out.grow_by(size.round_up(blocks.disk.block_size), 0)
  blocks.disk.read(first, edit out[start..start + size])
}

pub fn put_record(edit out: List<u8>, record: SavedRecord, record_size: RecordSize) {
  proved require record_header_size + record.entries.size <= record_size
  claim out == old out + record.row().bytes(record_size)

  out.put_le64(record.number)
  out.put_le32(record.block)
  out.put_le16(u16(record.entries.size))
  out.extend(record.entries)
  out.grow_by(record_size - record_header_size - record.entries.size, 0)
}

// Takes a body apart. It only checks what it needs to for that, so it doesn't look at padding, or
// at bytes that are left over.
pub fn read(bytes: [u8]) -> Body fails ImageProblem {
  claim if succeeds { result.header.record_size <= result.header.block_size }
  claim every outline: Outline {
    if outline.is_writable() and bytes == outline.bytes() {
      succeeds and result.outline() == outline
    }
  }

  var input = cursor.new(bytes)
  read_body(edit input) catch cursor.Error(_) { fail :invalid }
}

fn read_body(edit input: Cursor) -> Body fails ImageProblem | cursor.Error {
  claim if succeeds { result.header.record_size <= result.header.block_size }
  claim every outline: Outline {
    if outline.is_writable() and old input.rest == outline.bytes() {
      succeeds and result.outline() == outline
    }
  }

  header = read_header(edit input)
  copies = read_copies(edit input, header)
  Body { header, copies, records: read_records(edit input, header) }
}

// The lists only grow as their items are read, so a false count takes no memory.
fn read_copies(edit input: Cursor, header: Header) -> List<SavedCopy>
    fails ImageProblem | cursor.Error {
  claim every outline: Outline {
    if outline.is_writable()
        and outline.header == header
        and old input.rest == outline.after_copies(0) {
      succeeds
        and contents_of(result) == outline.copies
        and input.rest == rows_bytes(outline.rows, header.record_size)
    }
  }

  var copies = List<SavedCopy>()
  for i in 0..header.copy_count {
    invariant every outline: Outline {
      if outline.is_writable()
          and outline.header == header
          and old input.rest == outline.after_copies(0) {
        contents_of(copies) == outline.copies[..i] and input.rest == outline.after_copies(i)
      }
    }

    copies.push(read_copy(edit input, header.block_size))
  }

  copies
}

fn read_records(edit input: Cursor, header: Header) -> List<SavedRecord>
    fails ImageProblem | cursor.Error {
  spec size = header.record_size
  claim every outline: Outline {
    if outline.is_writable()
        and outline.header == header
        and old input.rest == rows_bytes(outline.rows, size) {
      succeeds and rows_of(result) == outline.rows
    }
  }

  var saved = List<SavedRecord>()
  for i in 0..header.file_count {
    invariant every outline: Outline {
      if outline.is_writable()
          and outline.header == header
          and old input.rest == rows_bytes(outline.rows, size) {
        rows_of(saved) == outline.rows[..i] and input.rest == rows_bytes(outline.rows[i..], size)
      }
    }

    saved.push(read_record(edit input, header.record_size))
  }

  saved
}

fn read_header(edit input: Cursor) -> Header fails ImageProblem | cursor.Error {
  claim if succeeds { result.record_size <= result.block_size }
  claim every header: Header {
    if header.record_size <= header.block_size and (old input.rest).starts_with(header.bytes()) {
      succeeds and result == header and old input.rest == header.bytes() + input.rest
    }
  }

  blocks = Int(input.le32())
  block_size = BlockSize.of(input.le32()) else fail :invalid
  record_size = RecordSize.of(input.le32()) else fail :invalid
  if record_size > block_size { fail :invalid }
  last_number = input.le64()
  copy_count = input.le32()
  Header { blocks, block_size, record_size, last_number, copy_count, file_count: input.le64() }
}

fn read_copy(edit input: Cursor, block_size: BlockSize) -> SavedCopy
    fails ImageProblem | cursor.Error {
  claim every contents: Contents {
    bytes = copy_bytes(contents, block_size)
    if contents.bytes.size <= 1 << 48 and (old input.rest).starts_with(bytes) {
      succeeds and result.contents() == contents and old input.rest == bytes + input.rest
    }
  }

  kind: Kind = match input.u8() {
    0 => :attribute_block
    1 => :long_value
    else => fail :invalid
  }

  size = Size.of(input.le64()) else fail :invalid
  SavedCopy { kind, bytes: input.bytes(size.round_up(block_size))[..size] }
}

fn read_record(edit input: Cursor, record_size: RecordSize) -> SavedRecord
    fails ImageProblem | cursor.Error {
  claim every row: Row {
    if row.is_writable(record_size) and (old input.rest).starts_with(row.bytes(record_size)) {
      succeeds and result.row() == row and old input.rest == row.bytes(record_size) + input.rest
    }
  }

  number = input.le64()
  block = input.le32()
  used = Int(input.le16())
  spare = input.bytes(record_size - record_header_size)
  SavedRecord { number, block, entries: spare.slice(0, used) else fail :invalid }
}

// Returns the entries of a record and its block, or none if they can't be read or are too large.
pub fn SavedRecord.entries_with(self, copies: [SavedCopy], room: Room) -> Merged? {
  spec block = block_entries(self, copies)
  claim (result is not none)
    == (block is some(bytes)
      and @entries.size <= room.record
      and bytes.size <= room.block
      and entries.is_readable(@entries)
      and entries.is_readable(bytes))
  claim if result is some(merged) {
    merged.remaining().sum(entry => entry.size()) <= 1 << 17
      and block is some(bytes)
      and merged.remaining()
        == entries.interleaved(entries.decoded(@entries), entries.decoded(bytes))
  }

  in_block = try block_entries(self, copies)
  if @entries.size > room.record or in_block.size > room.block { return none }
  if not entries.can_read(@entries) or not entries.can_read(in_block) { return none }
  proof entries.interleaving_keeps_the_sizes(entries.decoded(@entries), entries.decoded(in_block))
  entries.merge(@entries, in_block)
}

pub fn block_entries(record: SavedRecord, copies: [SavedCopy]) -> [u8]? {
  from copies

  if record.block == 0 { return some([]) }
  bytes = (try copies.get(record.block - 1)).bytes
  bytes.slice(entries.block_header_size, bytes.size)
}
