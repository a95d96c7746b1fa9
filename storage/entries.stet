// The format of attributes, which is the same in a record and in an attribute block. Entries follow
// each other with no padding, in the order of their names' bytes. Numbers are little-endian.
//
//   2 bytes   the size of the name
//   2 bytes   the size of the value
//   then      the name, and the value

pub const header_size = 4

pub data Entry { name: [u8], body: [u8] }

pub fn Entry.size(self) -> Int { header_size + @name.size + @body.size }

// Writes an entry at the start of out, and returns its size.
pub fn Entry.write(self, edit out: [u8]) -> Int {
  body_start = header_size + @name.size
  out.store_le16(0, u16(@name.size))
  out.store_le16(2, u16(@body.size))
  out[header_size..body_start].copy_from(@name)
  out[body_start..body_start + @body.size].copy_from(@body)
  @size()
}

// Goes through entries that Entry.write wrote.
pub data Reader { rest: [u8] }

pub Reader is Iterator {
  fn next(edit self) -> Entry? {
    if @rest.is_empty() { return none }
    body_start = header_size + Int(@rest.load_le16(0))
    end = body_start + @rest.load_le16(2)
    entry = Entry { name: @rest[header_size..body_start], body: @rest[body_start..end] }
    @rest = @rest[end..]
    entry
  }
}

pub fn find(entries: [u8], name: [u8]) -> Entry? {
  from entries

  for entry in (Reader { rest: entries }) {
    if entry.name == name { return entry }
  }

  none
}
