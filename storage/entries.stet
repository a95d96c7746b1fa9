// The format of attributes, which is the same in a record and in an attribute block. Entries follow
// each other with no padding, in the order of their names' bytes. Numbers are little-endian.
//
//   2 bytes   the size of the name
//   2 bytes   the size of the value, or 0xffff if the value has its own blocks
//   then      the name
//   then      the value, or a reference to it: 8 bytes for its size, and its SHA-256 digest
//
// A reference has a digest where a block number might be expected, because which blocks a value
// gets depends on what was stored before it, and an attribute block's bytes mustn't.
//
// An attribute block has two bytes for the size of its entries, then the entries, and then zeros.

part proofs/entries

import ./chunks { padded }

pub const header_size = 4
pub const block_header_size = 2
pub const reference_size = 40

// No value in an entry is this long, since it wouldn't fit in the largest block.
const reference_mark: u16 = 0xffff

pub type Digest = [u8; 32]

// The body is the value or a reference to it.
pub type Entry {
  pub readonly name: [u8],
  pub readonly body: [u8],
  pub readonly is_reference: Bool = false,
}
  claim if @is_reference { is_a_reference(@body) }

pub fn Entry.new(name: [u8], value: [u8]) -> Entry { Entry { name, body: value } }

pub fn Entry.referring(name: [u8], body: [u8]) -> Entry {
  proved require is_a_reference(body)

  Entry { name, body, is_reference: true }
}

// No list is longer than 1 << 48.
pub spec fn is_a_reference(body: [u8]) -> Bool {
  body.size == reference_size and body.load_le64(0) <= 1 << 48
}

pub spec fn reference_bytes(value_size: Size, digest: Digest) -> [u8] {
  opaque

  claim result.size == reference_size
    and result.load_le64(0) == value_size
    and result[8..] == digest

  u64(value_size).le_bytes()[..] + digest[..]
}

pub spec fn Entry.bytes(self) -> [u8] {
  claim result.size == @size()

  two_bytes(@name.size) + two_bytes(if @is_reference { 0xffff } else { @body.size }) + @name + @body
}

pub spec fn encoded(list: [Entry]) -> [u8] {
  claim result.size == list.sum(entry => entry.size())

  proof sizes_add_up(list)

  list.flat_map(entry => entry.bytes())
}

// An attribute block, without the zeros at its end.
pub spec fn with_block_header(bytes: [u8]) -> [u8] { two_bytes(bytes.size) + bytes }

spec fn two_bytes(number: Int) -> [u8] {
  [u8(number.floor_mod(256)), u8((number / 256).floor_mod(256))]
}

pub fn Entry.size(self) -> Int { header_size + @name.size + @body.size }

pub fn Entry.value_size(self) -> Size {
  claim result <= 1 << 48

  if @is_reference { Int(@body.load_le64(0)) } else { @body.size }
}

pub fn Entry.digest(self) -> Digest {
  require @is_reference
  claim result == @body[8..]

  var digest = [u8(0); 32]
  digest.copy_from(@body[8..])
  digest
}

pub fn reference(value_size: Size, digest: Digest) -> [u8; reference_size] {
  claim result == reference_bytes(value_size, digest)

  var body = [u8(0); reference_size]
  body[..8].copy_from(u64(value_size).le_bytes())
  body[8..].copy_from(digest)
  body
}

// Writes an entry at the start of out, and returns its size.
pub fn Entry.write(self, edit out: [u8]) -> Int {
  proved require @size() <= min(out.size, 0xffff)
  claim result == @size() and out == @bytes() + (old out)[result..]

  body_start = header_size + @name.size
  out.store_le16(0, u16(@name.size))
  out.store_le16(2, if @is_reference { reference_mark } else { u16(@body.size) })
  out[header_size..body_start].copy_from(@name)
  out[body_start..body_start + @body.size].copy_from(@body)
  @size()
}

// Whether bytes from outside are whole entries, which a Reader can go through.
pub fn can_read(bytes: [u8]) -> Bool {
  claim result == is_readable(bytes)

  var rest = bytes
  while rest.size >= header_size {
    invariant is_readable(rest) == is_readable(bytes)

    body_start = header_size + Int(rest.load_le16(0))
    is_reference = rest.load_le16(2) == reference_mark
    end = body_start + if is_reference { reference_size } else { Int(rest.load_le16(2)) }
    if end > rest.size or (is_reference and rest.load_le64(body_start) > 1 << 48) { return false }
    rest = rest[end..]
  }

  rest.is_empty()
}

// Goes through entries that Entry.write wrote or can_read has passed, so it doesn't look for
// damage.
pub type Reader { pub readonly rest: [u8] }
  claim is_readable(@rest)

pub fn Reader.new(bytes: [u8]) -> Reader {
  proved require is_readable(bytes)

  Reader { rest: bytes }
}

pub spec fn Reader.remaining(self) -> [Entry] { decoded(@rest) }

pub Reader is Iterator {
  fn next(edit self) -> Entry? {
    claim if result is some(entry) {
      (old self).remaining() == [entry] + @remaining()
    } else {
      (old self).remaining().size == 0 and @remaining().size == 0
    }

    claim result is none or @rest.size < old @rest.size

    if @rest.is_empty() { return none }
    body_start = header_size + Int(@rest.load_le16(0))
    is_reference = @rest.load_le16(2) == reference_mark
    end = body_start + if is_reference { reference_size } else { Int(@rest.load_le16(2)) }
    entry = Entry {
      name: @rest[header_size..body_start],
      body: @rest[body_start..end],
      is_reference,
    }

    @rest = @rest[end..]
    entry
  }
}

pub fn Reader.find(self, name: [u8]) -> Entry? {
  from self
  claim if result is some(entry) {
    entry.name == name and @remaining().has(entry)
  } else {
    every entry in @remaining() { entry.name != name }
  }

  for entry in copy self {
    if entry.name == name { return entry }
  }

  none
}

// Returns where a name's entry starts and ends, or else the empty span where it belongs. Returns
// none if any entry is a reference.
pub fn Reader.span_among_short_values(self, name: [u8]) -> (Size, Size)? {
  claim (result is none) == @remaining().any(entry => entry.is_reference)
  claim if result is some((start, end)) {
    start == size_before(@remaining(), name) and end == start + size_named(@remaining(), name)
  }

  var start = 0, size = 0
  for entry in copy self {
    invariant start >= 0 and size >= 0
    invariant start + size + _rest.remaining().sum(each => each.size()) <= @rest.size
    invariant start + size_before(_rest.remaining(), name) == size_before(@remaining(), name)
    invariant size + size_named(_rest.remaining(), name) == size_named(@remaining(), name)
    invariant _rest.remaining().any(each => each.is_reference)
      == @remaining().any(each => each.is_reference)

    if entry.is_reference { return none }
    if entry.name == name {
      size += entry.size()
    } else if entry.name.less(name) {
      start += entry.size()
    }
  }

  (start, start + size)
}

pub spec fn size_before(list: [Entry], name: [u8]) -> Int {
  list.sum(entry => if entry.name.less(name) { entry.size() } else { 0 })
}

pub spec fn size_named(list: [Entry], name: [u8]) -> Int {
  list.sum(entry => if entry.name == name { entry.size() } else { 0 })
}

// Returns the entries of an attribute block.
pub fn in_block(block: [u8]) -> [u8] {
  proved require block.size >= block_header_size,
    block_header_size + block.load_le16(0) <= block.size

  block[block_header_size..block_header_size + Int(block.load_le16(0))]
}

// Goes through a record's entries and a block's together, in the order of their names.
pub type Merged { left: Reader, right: Reader, next_left: Entry?, next_right: Entry? }

pub fn merge(left_entries: [u8], right_entries: [u8]) -> Merged {
  proved require is_readable(left_entries), is_readable(right_entries)
  claim result.remaining() == interleaved(decoded(left_entries), decoded(right_entries))

  var left = Reader(left_entries), right = Reader(right_entries)
  next_left = left.next()
  next_right = right.next()
  Merged { left, right, next_left, next_right }
}

pub spec fn Merged.remaining(self) -> [Entry] {
  interleaved(followed_by(@next_left, @left), followed_by(@next_right, @right))
}

pub Merged is Iterator {
  fn next(edit self) -> Entry? {
    claim if result is some(entry) {
      (old self).remaining() == [entry] + @remaining()
    } else {
      (old self).remaining().size == 0
    }

    if @next_left is some(left)
        and not (@next_right is some(right) and right.name.less(left.name)) {
      replace(edit @next_left, @left.next())
    } else {
      replace(edit @next_right, @right.next())
    }
  }
}
