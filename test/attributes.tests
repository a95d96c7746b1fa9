// Sets, reads and removes attributes, one file at a time.

import xattr { Problem, Volume }
import ./labeling { Labels, file_with, filler }

test "a file exists until it's deleted" {
  var volume = Volume(blocks: 0)
  file = volume.create_file()
  expect volume.has_file(file) and volume.file_count() == 1
  volume.delete_file(file)
  expect not volume.has_file(file) and volume.file_count() == 0
  expect volume.delete_file(file) fails :no_such_file
}

test "an attribute is set, replaced and removed" {
  var volume = Volume(blocks: 0)
  file = volume.create_file()
  expect volume.get(file, "encoding") is none
  volume.set(file, "encoding", "latin-1")
  volume.set(file, "encoding", "utf-8")
  expect volume.get(file, "encoding") == some(copy "utf-8".bytes)
  expect volume.remove(file, "encoding")
  expect not volume.remove(file, "encoding")
  expect volume.get(file, "encoding") is none
}

test "an empty value or name isn't a missing one" {
  var volume = Volume(blocks: 0)
  file = volume.create_file()
  volume.set(file, "", "")
  expect volume.get(file, "") is some([])
  expect volume.names(file) == [""]
}

test "names are listed in the order of their bytes" {
  var volume = Volume(blocks: 0)
  file = volume.create_file()
  for name in ["é", "b", "ab", "B", "a"] { volume.set(file, name, "1") }
  expect volume.names(file) == ["B", "a", "ab", "b", "é"]
}

test "a deleted file can't read or change the file that takes its record" {
  var volume = Volume(blocks: 0)
  deleted = volume.create_file()
  volume.delete_file(deleted)
  file = volume.create_file()
  volume.set(file, "a", "1")
  expect volume.get(deleted, "a") fails :no_such_file
  expect volume.names(deleted) fails :no_such_file
  expect volume.place_of(deleted, "a") fails :no_such_file
  expect volume.attribute_block(deleted) fails :no_such_file
  expect volume.set(deleted, "a", "2") fails :no_such_file
  expect volume.remove(deleted, "a") fails :no_such_file
  expect volume.delete_file(deleted) fails :no_such_file
  expect volume.get(file, "a") is some(['1'])
}

test "files are numbered from 1, and a number isn't given out again" {
  var volume = Volume(blocks: 0)
  files = List.filled_by(3, _ => volume.create_file())
  expect files.map(file => volume.file_number(file)) == [1, 2, 3]
  volume.delete_file(files[0])
  volume.delete_file(files[2])
  expect volume.file_number(files[2]) fails :no_such_file

  fourth = volume.create_file()
  expect volume.file_number(fourth) == 4 and volume.list_files() == [files[1], fourth]
  expect volume.find_file(2) == files[1] and volume.find_file(4) == fourth
  expect volume.find_file(each(0, 1, 3, 5, u64.max_value())) is none
}

// These are too large for a record.
const block_labels: Labels = [("license", "x".repeat(300)), ("origin", "x".repeat(200))]

test "the record is used first, and then the attribute block" {
  var volume = Volume(blocks: 1)
  file = volume.create_file()
  volume.set(file, "a", filler(109))
  expect volume.place_of(file, "a") == :record and volume.attribute_block(file) is none
  volume.set(file, "a", filler(110))
  expect volume.place_of(file, "a") == :attribute_block and volume.used_blocks() == 1
  volume.set(file, "a", "short")
  expect volume.place_of(file, "a") == :record and volume.used_blocks() == 0
  expect volume.place_of(file, "b") is none
}

test "an attribute block's bytes, worked by hand" {
  var volume = Volume(blocks: 1, block_size: 64, record_size: 20)
  file = file_with(edit volume, [("c", "three"), ("b", "2"), ("a", "one")])
  expected = concat([[18, 0], [1, 0, 3, 0], "aone", [1, 0, 5, 0], "cthree", filler(44, 0)])
  expect volume.attribute_block(file) == expected[..]
  expect volume.names(file) == ["a", "b", "c"]
}

test "files share a block until one of them changes" {
  var volume = Volume(blocks: 2)
  first = file_with(edit volume, block_labels)
  second = file_with(edit volume, block_labels)
  expect volume.used_blocks() == 1

  volume.set(second, "origin", filler(200, 'y'))
  expect volume.used_blocks() == 2 and volume.get(first, "origin") == filler(200)
  volume.set(second, "origin", filler(200))
  expect volume.used_blocks() == 1

  volume.delete_file(first)
  expect volume.get(second, "origin") == filler(200)
  volume.delete_file(second)
  expect volume.used_blocks() == 0
}

test "on a full volume, a shared block can't change, but one that isn't shared can" {
  var volume = Volume(blocks: 2)
  first = file_with(edit volume, block_labels)
  second = file_with(edit volume, block_labels)
  other = volume.create_file()
  volume.set(other, "a", filler(500))
  expect volume.set(first, "origin", filler(201)) fails :no_space
  expect volume.remove(first, "origin") fails :no_space
  expect volume.get(first, "origin") == filler(200)

  volume.delete_file(second)
  volume.set(first, "origin", filler(201))
  expect volume.get(first, "origin") == filler(201) and volume.free_blocks() == 0
}

test "a value too long for the attribute block gets its own blocks" {
  var volume = Volume(blocks: 3)
  file = volume.create_file()
  volume.set(file, "a", filler(4089))
  expect volume.place_of(file, "a") == :attribute_block

  (size, blocks) = each((4090, 1), (4096, 1), (4097, 2), (12_288, 3))
  value = List.filled_by(size, i => u8(i % 251))
  volume.set(file, "a", value)
  expect volume.place_of(file, "a") == :own_blocks and volume.used_blocks() == blocks
  expect volume.get(file, "a") == value
  volume.remove(file, "a")
  expect volume.used_blocks() == 0
}

test "the longest value leaves a crowded block, and comes back when there's room" {
  var volume = Volume(blocks: 2)
  file = volume.create_file()
  volume.set(file, "a", filler(3000))
  volume.set(file, "b", filler(2000))
  expect volume.place_of(file, "a") == :own_blocks and volume.get(file, "a") == filler(3000)
  volume.remove(file, "b")
  expect volume.place_of(file, "a") == :attribute_block and volume.get(file, "a") == filler(3000)
  expect volume.used_blocks() == 1
}

test "a replacement that runs out of room leaves the old value" {
  var volume = Volume(blocks: 3)
  file = volume.create_file()
  size = each(5, 500, 5000)
  volume.set(file, "a", filler(size))
  used = volume.used_blocks()
  expect volume.set(file, "a", filler(12_289, 'y')) fails :no_space
  expect volume.get(file, "a") == filler(size) and volume.used_blocks() == used

  // This only fits in the space that the old value gives up.
  volume.set(file, "a", filler(12_288, 'y'))
  expect volume.get(file, "a") == filler(12_288, 'y')
}

test "a block's bytes don't depend on which blocks its long values got" {
  var forward = Volume(blocks: 9, record_size: 16), backward = Volume(blocks: 9, record_size: 16)
  labels: Labels = [("a", "a".repeat(5000)), ("b", "b".repeat(9000)), ("c", "x".repeat(9))]
  first = file_with(edit forward, labels)
  second = file_with(edit backward, labels.reversed())
  expect forward.attribute_block(first) is not none
  expect forward.attribute_block(first) == backward.attribute_block(second)
}

test "names that overflow the block are refused, however much of the volume is free" {
  var volume = Volume(blocks: 100)
  file = volume.create_file()

  // Each entry takes 10 bytes, so the record holds 11 and the block 409.
  for i in 0..420 { volume.set(file, i.zero_pad(5), "v") }
  expect volume.set(file, "extra", "v") fails :too_many_attributes
  expect volume.set(file, "00000", filler(5000)) fails :too_many_attributes
  expect volume.set(file, "n".repeat(70_000), "") fails :too_many_attributes
  expect volume.names(file).size == 420 and volume.get(file, "00000") is some(['v'])
  expect volume.used_blocks() == 1
}

test "the largest block holds a value whose size is close to the mark for a reference" {
  var volume = Volume(blocks: 1, block_size: 65_536)
  file = volume.create_file()
  size = each(65_529..=65_536)
  volume.set(file, "", filler(size))
  expect volume.get(file, "") == filler(size)
  expect (volume.place_of(file, "") == :attribute_block) == (size <= 65_530)
}

// This doesn't rely on the model's idea of the layout. The labels tie for the record's last place,
// and for being the longest value.
test "every order of setting the same labels gives the same block" {
  labels = [
    ("a", filler(60)),
    ("b", filler(60)),
    ("c", filler(2500, 'c')),
    ("d", filler(2500, 'd')),
    ("e", filler(5000)),
  ]

  var volume = Volume(blocks: 20), blocks = Set<List<u8>>()
  for order in 0..120 {
    file = volume.create_file()
    volume.set(file, "gone", filler(order * 50))
    var left = labels.list(), digits = order
    while not left.is_empty() {
      choices = left.size
      (name, value) = left.remove(digits % choices)
      digits /= choices
      volume.set(file, name, value)
    }

    volume.remove(file, "gone")
    blocks.add((try volume.attribute_block(file)).list())
  }

  expect blocks.size == 1 and volume.used_blocks() == 4
}

test "a long value that passes from one attribute to another isn't counted as freed" {
  var volume = Volume(blocks: 2)
  file = volume.create_file()
  sharer = volume.create_file()
  volume.set(sharer, "b", filler(3000))
  volume.set(file, "b", filler(3000))
  volume.set(file, "a", filler(3000))
  expect volume.place_of(file, "a") == :own_blocks and volume.free_blocks() == 0

  // Now b would be the longest, and would keep the value's block in use.
  expect volume.set(file, "a", filler(2000)) fails :no_space
  expect volume.get(file, "a") == filler(3000)
}

test "a long value that two attributes give up at once is counted as freed" {
  var volume = Volume(blocks: 2)
  file = volume.create_file()
  sharer = volume.create_file()
  crowding = "n".repeat(3000)
  for each_file in [sharer, file] { volume.set(each_file, crowding, "") }
  for name in ["a", "b"] { volume.set(file, name, filler(1500)) }
  expect volume.place_of(file, "b") == :own_blocks and volume.free_blocks() == 0

  // The file's new attribute block has to be the one that the value had.
  expect volume.remove(file, crowding)
  expect volume.get(file, "a") == filler(1500) and volume.get(file, "b") == filler(1500)
  expect volume.get(sharer, crowding) is some([])
}

test "a file holds 77 names of 10 bytes with long values, or 174 with values of 10 bytes" {
  (size, count, blocks) = each((5000, 77, 3), (10, 174, 1))
  var volume = Volume(blocks: 1000)
  value = "v".repeat(size)
  file = file_with(edit volume, List.filled_by(count, i => (i.zero_pad(10), value)))
  expect volume.used_blocks() == blocks
  expect volume.set(file, count.zero_pad(10), value) fails :too_many_attributes
}

test "a missing file is reported before too many attributes, and those before a lack of space" {
  var volume = Volume(blocks: 0)
  file = volume.create_file()
  long_name = "n".repeat(5000)
  expect volume.set(file, long_name, filler(5000)) fails :too_many_attributes
  expect volume.set(file, "n", filler(5000)) fails :no_space
  volume.delete_file(file)
  expect volume.set(file, long_name, filler(5000)) fails :no_such_file
}

test "values that each save a byte by moving out all come back when a name goes" {
  var volume = Volume(blocks: 1000)
  names = List.filled_by(69, i => i.zero_pad(16))
  file = file_with(edit volume, List.filled_by(69, i => (names[i], i.zero_pad(41))))
  expect names[..55].all(name => volume.place_of(file, name) == :own_blocks)
  expect names[55..].all(name => volume.place_of(file, name) == :attribute_block)
  expect volume.used_blocks() == 56

  volume.remove(file, names[0])
  expect volume.place_of(file, names[1]) == :record and volume.used_blocks() == 1
  expect names[2..].all(name => volume.place_of(file, name) == :attribute_block)
}

test "each problem with a file is shown in words" {
  expect "{Problem.no_such_file}" == "the file doesn't exist"
  expect "{Problem.no_space}" == "the volume has too few free blocks"
  expect "{Problem.too_many_attributes}"
    == "the file's names and short values don't fit in its record and one block"
}
