fn written(entries: [Entry]) -> List<u8> {
  var out = List.filled(entries.sum(entry => entry.size()), u8(0)), at = 0
  for entry in entries { at += entry.write(edit out[at..]) }
  out
}

test "the format, worked by hand" {
  bytes = written([Entry { name: "a", body: "xy" }, Entry { name: "bc", body: "" }])
  expect bytes == [1, 0, 2, 0, 'a', 'x', 'y', 2, 0, 0, 0, 'b', 'c']
}

test "entries read back as they were written" (pairs: List<(List<u8>, List<u8>)>) {
  entries = pairs.map(((name, body)) => Entry { name, body })
  bytes = written(entries)
  expect Reader { rest: bytes }.list() == entries
}

test "only a whole name is found" {
  bytes = written([Entry { name: "ab", body: "c" }])
  expect Reader { rest: bytes }.find("ab")?.body == "c".bytes
  expect Reader { rest: bytes }.find("a") is none and Reader { rest: bytes }.find("abc") is none
}
