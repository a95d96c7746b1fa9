test "a deleted file isn't mistaken for the one that takes its record" {
  var records = Records(32)
  first = records.create()
  records.set_entries(first, "secret")
  records.delete(first)
  expect not records.has(first) and records.file_count() == 0

  second = records.create()
  expect second.position == first.position
  expect records.has(second) and not records.has(first)
  expect records.entries(second).is_empty()
}

test "a full record leaves its neighbors alone" {
  var records = Records(16)
  files = List.filled_by(3, _ => records.create())
  records.set_entries(files[1], "ab")
  expect files.all(file => records.has(file))
  expect files.map(file => records.entries(file).size) == [0, 2, 0]
}

test "shorter entries leave nothing of the longer ones" {
  var records = Records(20)
  file = records.create()
  records.set_entries(file, "abcdef")
  records.set_entries(file, "x")
  expect records.bytes[used_offset..] == [1, 0, 'x', 0, 0, 0, 0, 0]
}

test "a file from a larger table isn't found" {
  var larger = Records(16)
  expect not Records(16).has(larger.create())
}

test "a splice moves the later entries, and leaves nothing of what it removes" {
  var records = Records(24)
  file = records.create()
  records.set_entries(file, "abcd")
  records.splice(file, 1, 2, Entry("n", "v"))
  expect records.bytes[used_offset..] == [9, 0, 'a', 1, 0, 1, 0, 'n', 'v', 'c', 'd', 0]
  records.splice(file, 1, 7, none)
  expect records.bytes[used_offset..] == [3, 0, 'a', 'c', 'd', 0, 0, 0, 0, 0, 0, 0]
}

test "deleted files don't pile up in the list by number" {
  var records = Records(16)
  kept = records.create()
  for _ in 0..100 { records.delete(records.create()) }
  expect records.by_number.size <= 4 and records.files() == [kept]
}

test "nor do they stay there when most of the files go" {
  var records = Records(16)
  files = List.filled_by(1000, _ => records.create())
  for file in files[1..999] { records.delete(file) }
  expect records.by_number.size <= 24 and records.files() == [files[0], files[999]]
  expect records.find(1000) == files[999] and records.find(999) is none
}
