// The body of an image: a header, the pool's copies, and the files' records. README.md gives the
// format.
//
// Copies and records are padded to the size that they have on a volume. Otherwise a small image
// could ask for a great deal of memory.

import ./disk { BlockCount, BlockNumber, BlockSize }
import ./pool { Pool }
import ./records { RecordSize }

const record_header_size = 14

pub data Header {
  blocks: BlockCount,
  block_size: BlockSize,
  record_size: RecordSize,
  last_number: u64,
  copy_count: u32,
  file_count: u64,
}

// The block is a copy's number in the image, counting from 1, or 0 if the file has none.
pub data SavedRecord { number: u64, block: u32, entries: [u8] }

pub fn put_header(edit out: List<u8>, header: Header) {
  out.put_le32(u32(header.blocks))
  out.put_le32(u32(header.block_size))
  out.put_le32(u32(header.record_size))
  out.put_le64(header.last_number)
  out.put_le32(header.copy_count)
  out.put_le64(header.file_count)
}

pub fn put_copy(edit out: List<u8>, blocks: Pool, first: BlockNumber) {
  proved require blocks.user_count(first) > 0

  size = blocks.size_of(first)
  out.push(if blocks.kind_of(first) == :attribute_block { 0 } else { 1 })
  out.put_le64(u64(size))
  start = out.size
  out.grow_by(size.round_up(blocks.disk.block_size), 0)
  blocks.disk.read(first, edit out[start..start + size])
}

pub fn put_record(edit out: List<u8>, record: SavedRecord, record_size: RecordSize) {
  proved require record_header_size + record.entries.size <= record_size

  out.put_le64(record.number)
  out.put_le32(record.block)
  out.put_le16(u16(record.entries.size))
  out.extend(record.entries)
  out.grow_by(record_size - record_header_size - record.entries.size, 0)
}
