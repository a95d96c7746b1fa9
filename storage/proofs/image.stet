// The bytes of an image's body, written for claims.

part of image

pub spec data Row { number: u64, block: Int, entries: List<u8> }
pub spec data Outline { header: Header, copies: List<Contents>, rows: List<Row> }

pub spec fn Outline.bytes(self) -> [u8] {
  @header.bytes()
    + copies_bytes(@copies, @header.block_size)
    + rows_bytes(@rows, @header.record_size)
}

pub spec fn Header.bytes(self) -> [u8] {
  opaque

  claim result.size == 32

  four_bytes(@blocks)
    + four_bytes(@block_size)
    + four_bytes(@record_size)
    + eight_bytes(@last_number)
    + four_bytes(@copy_count)
    + eight_bytes(@file_count)
}

pub spec fn copies_bytes(copies: [Contents], block_size: BlockSize) -> [u8] {
  copies.flat_map(each => copy_bytes(each, block_size))
}

pub spec fn copy_bytes(contents: Contents, block_size: BlockSize) -> [u8] {
  opaque

  claim result.size == 9 + blocks_of(contents, block_size) * block_size

  [u8(Int(contents.kind == :long_value))]
    + eight_bytes(contents.bytes.size)
    + padded(contents.bytes, blocks_of(contents, block_size) * block_size)
}

pub spec fn rows_bytes(rows: [Row], record_size: RecordSize) -> [u8] {
  rows.flat_map(row => row.bytes(record_size))
}

pub spec fn Row.bytes(self, record_size: RecordSize) -> [u8] {
  opaque

  claim if record_header_size + @entries.size <= record_size { result.size == record_size }

  eight_bytes(@number)
    + four_bytes(@block)
    + two_bytes(@entries.size)
    + padded(@entries, record_size - record_header_size)
}

pub spec fn SavedRecord.row(self) -> Row {
  Row { number: @number, block: @block, entries: @entries }
}

spec fn two_bytes(number: Int) -> [u8] {
  claim result.size == 2 and if 0 <= number < 1 << 16 { result.load_le16(0) == number }

  u16(number.floor_mod(1 << 16)).le_bytes()[..]
}

spec fn four_bytes(number: Int) -> [u8] {
  opaque

  claim result.size == 4 and if 0 <= number < 1 << 32 { result.load_le32(0) == number }

  u32(number.floor_mod(1 << 32)).le_bytes()[..]
}

spec fn eight_bytes(number: Int) -> [u8] {
  opaque

  claim result.size == 8 and if 0 <= number < 1 << 64 { result.load_le64(0) == number }

  u64(number.floor_mod(1 << 64)).le_bytes()[..]
}

pub spec fn SavedCopy.contents(self) -> Contents { Contents { kind: @kind, bytes: @bytes } }

pub spec fn contents_of(copies: [SavedCopy]) -> [Contents] { copies.map(each => each.contents()) }

pub proof fn size_of_copies(copies: [Contents], block_size: BlockSize) {
  decreases copies.size
  claim copies_bytes(copies, block_size).size
    == 9 * copies.size + copies.sum(each => blocks_of(each, block_size)) * block_size

  if copies.size > 0 { size_of_copies(copies[..copies.size - 1], block_size) }
}

pub proof fn size_of_rows(rows: [Row], record_size: RecordSize) {
  require every row in rows { record_header_size + row.entries.size <= record_size }
  decreases rows.size
  claim rows_bytes(rows, record_size).size == rows.size * record_size

  if rows.size > 0 { size_of_rows(rows[..rows.size - 1], record_size) }
}

pub spec fn rows_of(saved: [SavedRecord]) -> [Row] { saved.map(each => each.row()) }

pub spec fn Body.outline(self) -> Outline {
  Outline { header: @header, copies: contents_of(@copies), rows: rows_of(@records) }
}

// Whether every number fits in its field, so that the bytes can be read back.
pub spec fn Outline.is_writable(self) -> Bool {
  @header.record_size <= @header.block_size
    and @header.copy_count == @copies.size
    and @header.file_count == @rows.size
    and (every each in @copies { each.bytes.size <= 1 << 48 })
    and every row in @rows { row.is_writable(@header.record_size) }
}

pub spec fn Row.is_writable(self, record_size: RecordSize) -> Bool {
  0 <= @block < 1 << 32 and record_header_size + @entries.size <= record_size
}

// The bytes that are left once a header and some copies have been read.
spec fn Outline.after_copies(self, count: Int) -> [u8] {
  require 0 <= count <= @copies.size

  copies_bytes(@copies[count..], @header.block_size) + rows_bytes(@rows, @header.record_size)
}
