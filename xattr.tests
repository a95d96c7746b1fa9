test "a file exists until it's deleted" {
  var volume = Volume(blocks: 0)
  file = volume.create_file()
  expect volume.has_file(file) and volume.file_count() == 1
  volume.delete_file(file)
  expect not volume.has_file(file) and volume.file_count() == 0
  expect volume.delete_file(file) fails :no_such_file
}

test "an attribute is set, replaced and removed" {
  var volume = Volume(blocks: 0)
  file = volume.create_file()
  expect volume.get(file, "encoding") is none
  volume.set(file, "encoding", "latin-1")
  volume.set(file, "encoding", "utf-8")
  expect volume.get(file, "encoding") == some(copy "utf-8".bytes)
  expect volume.remove(file, "encoding")
  expect not volume.remove(file, "encoding")
  expect volume.get(file, "encoding") is none
}

test "an empty value or name isn't a missing one" {
  var volume = Volume(blocks: 0)
  file = volume.create_file()
  volume.set(file, "", "")
  expect volume.get(file, "") is some([])
  expect volume.names(file) == [""]
}

test "names are listed in the order of their bytes" {
  var volume = Volume(blocks: 0)
  file = volume.create_file()
  for name in ["é", "b", "ab", "B", "a"] { volume.set(file, name, "1") }
  expect volume.names(file) == ["B", "a", "ab", "b", "é"]
}

test "a deleted file can't read or change the file that takes its record" {
  var volume = Volume(blocks: 0)
  deleted = volume.create_file()
  volume.delete_file(deleted)
  file = volume.create_file()
  volume.set(file, "a", "1")
  expect volume.get(deleted, "a") fails :no_such_file
  expect volume.names(deleted) fails :no_such_file
  expect volume.set(deleted, "a", "2") fails :no_such_file
  expect volume.remove(deleted, "a") fails :no_such_file
  expect volume.delete_file(deleted) fails :no_such_file
  expect volume.get(file, "a") is some(['1'])
}

fn filler(size: Size, byte: u8 = 'x') -> List<u8> { List.filled(size, byte) }

// Returns a new file with two labels that are too large for its record.
fn Volume.labeled_file(edit self) -> File {
  file = @create_file()
  @set(file, "license", filler(300))
  @set(file, "origin", filler(200))
  file
}

test "the record is used first, and then the attribute block" {
  var volume = Volume(blocks: 1)
  file = volume.create_file()
  volume.set(file, "a", filler(109))
  expect volume.place_of(file, "a") == :record and volume.attribute_block(file) is none
  volume.set(file, "a", filler(110))
  expect volume.place_of(file, "a") == :attribute_block and volume.used_blocks() == 1
  volume.set(file, "a", "short")
  expect volume.place_of(file, "a") == :record and volume.used_blocks() == 0
  expect volume.place_of(file, "b") is none
}

test "an attribute block's bytes, worked by hand" {
  var volume = Volume(blocks: 1, block_size: 64, record_size: 20)
  file = volume.create_file()
  for (name, value) in [("c", "three"), ("b", "2"), ("a", "one")] { volume.set(file, name, value) }
  expected = concat([[18, 0], [1, 0, 3, 0], "aone", [1, 0, 5, 0], "cthree", filler(44, 0)])
  expect volume.attribute_block(file) == expected[..]
  expect volume.names(file) == ["a", "b", "c"]
}

test "files share a block until one of them changes" {
  var volume = Volume(blocks: 2)
  first = volume.labeled_file()
  second = volume.labeled_file()
  expect volume.used_blocks() == 1

  volume.set(second, "origin", filler(200, 'y'))
  expect volume.used_blocks() == 2 and volume.get(first, "origin") == filler(200)
  volume.set(second, "origin", filler(200))
  expect volume.used_blocks() == 1

  volume.delete_file(first)
  expect volume.get(second, "origin") == filler(200)
  volume.delete_file(second)
  expect volume.used_blocks() == 0
}

test "on a full volume, a shared block can't change, but one that isn't shared can" {
  var volume = Volume(blocks: 2)
  first = volume.labeled_file()
  second = volume.labeled_file()
  other = volume.create_file()
  volume.set(other, "a", filler(500))
  expect volume.set(first, "origin", filler(201)) fails :no_space
  expect volume.remove(first, "origin") fails :no_space
  expect volume.get(first, "origin") == filler(200)

  volume.delete_file(second)
  volume.set(first, "origin", filler(201))
  expect volume.get(first, "origin") == filler(201) and volume.free_blocks() == 0
}
