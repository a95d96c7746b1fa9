// What a Reader and a Merged yield, and why that's what was written.

part of entries

spec fn first_entry(bytes: [u8]) -> Entry? {
  claim if result is some(entry) { header_size <= entry.size() <= bytes.size }

  if bytes.size < header_size { return none }
  body_start = header_size + Int(bytes[0]) + 256 * Int(bytes[1])
  size_or_mark = Int(bytes[2]) + 256 * Int(bytes[3])
  is_reference = size_or_mark == reference_mark
  end = body_start + if is_reference { reference_size } else { size_or_mark }
  if end > bytes.size or (is_reference and not is_a_reference(bytes[body_start..end])) {
    return none
  }

  Entry { name: bytes[header_size..body_start], body: bytes[body_start..end], is_reference }
}

pub spec fn is_readable(bytes: [u8]) -> Bool {
  decreases bytes.size

  if first_entry(bytes) is some(entry) {
    is_readable(bytes[entry.size()..])
  } else {
    bytes.size == 0
  }
}

pub spec fn decoded(bytes: [u8]) -> [Entry] {
  decreases bytes.size
  claim result.sum(entry => entry.size()) <= bytes.size

  if first_entry(bytes) is some(entry) { [entry] + decoded(bytes[entry.size()..]) } else { [] }
}

proof fn sizes_add_up(list: [Entry]) {
  decreases list.size
  claim list.flat_map(entry => entry.bytes()).size == list.sum(entry => entry.size())

  if list.size > 0 { sizes_add_up(list[1..]) }
}

pub proof fn entries_read_back(list: [Entry]) {
  require encoded(list).size <= 0xffff
  decreases list.size
  claim is_readable(encoded(list)) and decoded(encoded(list)) == list

  if list.size > 0 {
    prove encoded(list) == list[0].bytes() + encoded(list[1..])
    entry_reads_back(list[0], encoded(list[1..]))
    entries_read_back(list[1..])
  }
}

proof fn entry_reads_back(entry: Entry, rest: [u8]) {
  require entry.size() <= 0xffff
  claim first_entry(entry.bytes() + rest) == entry
}

pub proof fn block_reads_back(bytes: [u8], block: [u8]) {
  require block_header_size + bytes.size <= block.size <= 65_536
  require block == padded(with_block_header(bytes), block.size)
  claim block.load_le16(0) == bytes.size
  claim block[block_header_size..block_header_size + bytes.size] == bytes
}

pub spec fn interleaved(left: [Entry], right: [Entry]) -> [Entry] {
  decreases left.size + right.size

  if left.size > 0 and not (right.size > 0 and right[0].name.less(left[0].name)) {
    [left[0]] + interleaved(left[1..], right)
  } else if right.size > 0 {
    [right[0]] + interleaved(left, right[1..])
  } else {
    []
  }
}

spec fn followed_by(first: Entry?, reader: Reader) -> [Entry] {
  if first is some(entry) { [entry] + reader.remaining() } else { [] }
}

pub proof fn interleaving_keeps_the_sizes(left: [Entry], right: [Entry]) {
  decreases left.size + right.size
  claim interleaved(left, right).sum(entry => entry.size())
    == left.sum(entry => entry.size()) + right.sum(entry => entry.size())

  if left.size > 0 { interleaving_keeps_the_sizes(left[1..], right) }
  if right.size > 0 { interleaving_keeps_the_sizes(left, right[1..]) }
}

pub proof fn a_reference_is_its_parts(entry: Entry) {
  require entry.is_reference
  claim entry.body == reference_bytes(entry.value_size(), entry.digest())
}
