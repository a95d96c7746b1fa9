// The format of attributes, which is the same in a record and in an attribute block. Entries follow
// each other with no padding, in the order of their names' bytes. Numbers are little-endian.
//
//   2 bytes   the size of the name
//   2 bytes   the size of the value, or 0xffff if the value has its own blocks
//   then      the name
//   then      the value, or a reference to it: 8 bytes for its size, and its SHA-256 digest
//
// A reference has a digest where a block number might be expected, because which blocks a value
// gets depends on what was stored before it, and an attribute block's bytes mustn't.
//
// An attribute block has two bytes for the size of its entries, then the entries, and then zeros.

pub const header_size = 4
pub const block_header_size = 2
pub const reference_size = 40

// No value in an entry is this long, since it wouldn't fit in the largest block.
const reference_mark: u16 = 0xffff

pub type Digest = [u8; 32]

// The body is the value or a reference to it.
pub data Entry { name: [u8], body: [u8], is_reference: Bool = false }

pub fn Entry.size(self) -> Int { header_size + @name.size + @body.size }

pub fn Entry.value_size(self) -> Size {
  if @is_reference { Int(@body.load_le64(0)) } else { @body.size }
}

pub fn Entry.digest(self) -> Digest {
  require @is_reference

  var digest = [u8(0); 32]
  digest.copy_from(@body[8..])
  digest
}

pub fn reference(value_size: Size, digest: Digest) -> [u8; reference_size] {
  var body = [u8(0); reference_size]
  body.store_le64(0, u64(value_size))
  body[8..].copy_from(digest)
  body
}

// Writes an entry at the start of out, and returns its size.
pub fn Entry.write(self, edit out: [u8]) -> Int {
  body_start = header_size + @name.size
  out.store_le16(0, u16(@name.size))
  out.store_le16(2, if @is_reference { reference_mark } else { u16(@body.size) })
  out[header_size..body_start].copy_from(@name)
  out[body_start..body_start + @body.size].copy_from(@body)
  @size()
}

// Goes through entries that Entry.write wrote. A volume is never loaded from outside, so it doesn't
// expect damage, and would panic on it.
pub data Reader { rest: [u8] }

pub Reader is Iterator {
  fn next(edit self) -> Entry? {
    if @rest.is_empty() { return none }
    body_start = header_size + Int(@rest.load_le16(0))
    is_reference = @rest.load_le16(2) == reference_mark
    end = body_start + if is_reference { reference_size } else { Int(@rest.load_le16(2)) }
    entry = Entry {
      name: @rest[header_size..body_start],
      body: @rest[body_start..end],
      is_reference,
    }

    @rest = @rest[end..]
    entry
  }
}

pub fn Reader.find(self, name: [u8]) -> Entry? {
  from self

  for entry in copy self {
    if entry.name == name { return entry }
  }

  none
}

// Returns where a name's entry starts and ends, or else the empty span where it belongs. Returns
// none if any entry is a reference.
pub fn Reader.span_among_short_values(self, name: [u8]) -> (Size, Size)? {
  var start = 0, size = 0
  for entry in copy self {
    if entry.is_reference { return none }
    if entry.name == name {
      size = entry.size()
    } else if entry.name.less(name) {
      start += entry.size()
    }
  }

  (start, start + size)
}

// Returns the entries of an attribute block.
pub fn in_block(block: [u8]) -> [u8] {
  block[block_header_size..block_header_size + Int(block.load_le16(0))]
}

// Goes through a record's entries and a block's together, in the order of their names.
pub type Merged { left: Reader, right: Reader, next_left: Entry?, next_right: Entry? }

pub fn merge(left_entries: [u8], right_entries: [u8]) -> Merged {
  var left = Reader { rest: left_entries }, right = Reader { rest: right_entries }
  next_left = left.next()
  next_right = right.next()
  Merged { left, right, next_left, next_right }
}

pub Merged is Iterator {
  fn next(edit self) -> Entry? {
    if @next_left is some(left)
        and not (@next_right is some(right) and right.name.less(left.name)) {
      replace(edit @next_left, @left.next())
    } else {
      replace(edit @next_right, @right.next())
    }
  }
}
