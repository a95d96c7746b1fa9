test "a file exists until it's deleted" {
  var volume = Volume()
  file = volume.create_file()
  expect volume.has_file(file) and volume.file_count() == 1
  volume.delete_file(file)
  expect not volume.has_file(file) and volume.file_count() == 0
  expect volume.delete_file(file) fails :no_such_file
}

test "an attribute is set, replaced and removed" {
  var volume = Volume()
  file = volume.create_file()
  expect volume.get(file, "encoding") is none
  volume.set(file, "encoding", "latin-1")
  volume.set(file, "encoding", "utf-8")
  expect volume.get(file, "encoding") == some(copy "utf-8".bytes)
  expect volume.remove(file, "encoding")
  expect not volume.remove(file, "encoding")
  expect volume.get(file, "encoding") is none
}

test "an empty value or name isn't a missing one" {
  var volume = Volume()
  file = volume.create_file()
  volume.set(file, "", "")
  expect volume.get(file, "") is some([])
  expect volume.names(file) == [""]
}

test "names are listed in the order of their bytes" {
  var volume = Volume()
  file = volume.create_file()
  for name in ["é", "b", "ab", "B", "a"] { volume.set(file, name, "1") }
  expect volume.names(file) == ["B", "a", "ab", "b", "é"]
}

test "a deleted file can't read or change the file that takes its record" {
  var volume = Volume()
  deleted = volume.create_file()
  volume.delete_file(deleted)
  file = volume.create_file()
  volume.set(file, "a", "1")
  expect volume.get(deleted, "a") fails :no_such_file
  expect volume.names(deleted) fails :no_such_file
  expect volume.set(deleted, "a", "2") fails :no_such_file
  expect volume.remove(deleted, "a") fails :no_such_file
  expect volume.delete_file(deleted) fails :no_such_file
  expect volume.get(file, "a") is some(['1'])
}
