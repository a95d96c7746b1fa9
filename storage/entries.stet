// The format of attributes, which is the same in a record and in an attribute block. Entries follow
// each other with no padding, in the order of their names' bytes. Numbers are little-endian.
//
//   2 bytes   the size of the name
//   2 bytes   the size of the value
//   then      the name, and the value
//
// An attribute block has two bytes for the size of its entries, then the entries, and then zeros.

pub const header_size = 4
pub const block_header_size = 2

pub data Entry { name: [u8], body: [u8] }

pub fn Entry.size(self) -> Int { header_size + @name.size + @body.size }

// Writes an entry at the start of out, and returns its size.
pub fn Entry.write(self, edit out: [u8]) -> Int {
  body_start = header_size + @name.size
  out.store_le16(0, u16(@name.size))
  out.store_le16(2, u16(@body.size))
  out[header_size..body_start].copy_from(@name)
  out[body_start..body_start + @body.size].copy_from(@body)
  @size()
}

// Goes through entries that Entry.write wrote.
pub data Reader { rest: [u8] }

pub Reader is Iterator {
  fn next(edit self) -> Entry? {
    if @rest.is_empty() { return none }
    body_start = header_size + Int(@rest.load_le16(0))
    end = body_start + @rest.load_le16(2)
    entry = Entry { name: @rest[header_size..body_start], body: @rest[body_start..end] }
    @rest = @rest[end..]
    entry
  }
}

pub fn find(entries: [u8], name: [u8]) -> Entry? {
  from entries

  for entry in (Reader { rest: entries }) {
    if entry.name == name { return entry }
  }

  none
}

// Returns the entries of an attribute block.
pub fn in_block(block: [u8]) -> [u8] {
  block[block_header_size..block_header_size + Int(block.load_le16(0))]
}

// Goes through a record's entries and a block's together, in the order of their names.
pub type Merged { left: Reader, right: Reader, next_left: Entry?, next_right: Entry? }

pub fn merge(left_entries: [u8], right_entries: [u8]) -> Merged {
  var left = Reader { rest: left_entries }, right = Reader { rest: right_entries }
  next_left = left.next()
  next_right = right.next()
  Merged { left, right, next_left, next_right }
}

pub Merged is Iterator {
  fn next(edit self) -> Entry? {
    if @next_left is some(left)
        and not (@next_right is some(right) and right.name.less(left.name)) {
      replace(edit @next_left, @left.next())
    } else {
      replace(edit @next_right, @right.next())
    }
  }
}
