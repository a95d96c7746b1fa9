fn body_with(header: Header, rest: [u8]) -> List<u8> {
  var out = List<u8>()
  put_header(edit out, header)
  out.extend(rest)
  out
}

const empty = Header {
  blocks: 9,
  block_size: 64,
  record_size: 20,
  last_number: 7,
  copy_count: 0,
  file_count: 0,
}

test "a body is taken apart into its header, copies and records" {
  header = Header { ..empty, copy_count: 1, file_count: 1 }
  record = SavedRecord { number: 5, block: 1, entries: "abc" }
  var bytes = body_with(header, concat([[1], u64(65).le_bytes(), List.filled(128, u8('v'))]))
  put_record(edit bytes, record, header.record_size)

  body = read(bytes)
  expect body.header == header and body.records == [record]
  expect body.copies == [SavedCopy { kind: :long_value, bytes: "v".repeat(65) }]
  expect read(bytes[..each(0..bytes.size)]) fails :invalid
}

test "counts and sizes that the bytes don't bear out are refused" {
  expect read(body_with(Header { ..empty, record_size: 65 }, [])) fails :invalid
  expect read(body_with(Header { ..empty, file_count: u64.max_value() }, [])) fails :invalid
  huge = concat([[1], each(u64(1) << 56, u64.max_value()).le_bytes()])
  expect read(body_with(Header { ..empty, copy_count: 1 }, huge)) fails :invalid
}
