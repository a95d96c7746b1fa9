// Saves volumes, and opens their images.

import crc
import xattr { File, Volume }
import ./labeling { Labels, filler, icon, note, sample_volume, set_labels, three_labels }

fn le32(number: u32) -> [u8; 4] { number.le_bytes() }

fn le64(number: u64) -> [u8; 8] { number.le_bytes() }

fn numbered(volume: Volume, number: u64) -> File {
  volume.find_file(number) else panic("there's no file {number}")
}

fn create_files(edit volume: Volume, count: Int) {
  for _ in 0..count { _ = volume.create_file() }
}

test "an image's bytes, worked by hand" {
  var volume = Volume(blocks: 9, block_size: 64, record_size: 20)
  create_files(edit volume, 3)
  volume.delete_file(numbered(volume, 1))
  set_labels(edit volume, numbered(volume, 3), [("a", "one"), ("b", "2")])

  saved = volume.save()
  expect saved[..8] == "xattrvol" and saved.load_le32(8) == crc.crc32(0, saved[12..])
  expect saved[12..24] == concat([le32(1), le64(169)])
  expect saved[24..56] == concat([le32(9), le32(64), le32(20), le64(3), le32(1), le64(2)])
  expect saved[56..129] == concat([[0], le64(10), [8, 0], [1, 0, 3, 0], "aone", filler(54, 0)])
  expect saved[129..149] == concat([le64(2), le32(0), [0, 0], filler(6, 0)])
  expect saved[149..] == concat([le64(3), le32(1), [6, 0], [1, 0, 1, 0], "b2"])
}

test "order and history leave no trace in an image, but the last number does" {
  var first = Volume(blocks: 10), second = Volume(blocks: 10)
  create_files(edit first, 3)
  first.delete_file(numbered(first, 1))
  for number in [2, 3] {
    set_labels(edit first, numbered(first, u64(number)), three_labels)
  }

  secret = second.create_file()
  second.set(secret, "secret", filler(5000, 's'))
  second.delete_file(secret)
  create_files(edit second, 2)
  for number in [3, 2] {
    set_labels(edit second, numbered(second, u64(number)), three_labels.reversed())
  }

  expect first.save() == second.save()

  second.delete_file(second.create_file())
  expect first.save() != second.save()
  expect crc.crc32(0, first.save()) != crc.crc32(0, second.save())
}

fn numbers_in(volume: Volume) -> List<u64> {
  volume.list_files().map(file => volume.file_number(file))
}

test "an image opens with the same files, values, places and counts" {
  saved = sample_volume().save()
  opened = Volume.open(saved)
  expect numbers_in(opened) == [1, 2, 3] and opened.used_blocks() == 4 and opened.free_blocks() == 6
  expect opened.names(numbered(opened, 2)).is_empty()

  file = numbered(opened, each(1, 3))
  for (name, value) in three_labels { expect opened.get(file, name) == value.bytes }
  expect opened.place_of(file, "enc") == :record
  expect opened.place_of(file, "note") == :attribute_block
  expect opened.place_of(file, "icon") == :own_blocks
  expect opened.save() == saved
}

test "an opened volume shares and frees blocks, and leaves the saved one alone" {
  original = sample_volume()
  var opened = Volume.open(original.save())
  (first, third) = (numbered(opened, 1), numbered(opened, 3))
  opened.set(third, "note", filler(200, 'm'))
  expect opened.used_blocks() == 5 and opened.get(first, "note") == note.bytes
  opened.set(third, "note", note)
  expect opened.used_blocks() == 4
  opened.delete_file(first)
  expect opened.used_blocks() == 4 and opened.get(third, "icon") == icon.bytes
  opened.delete_file(third)
  expect opened.used_blocks() == 0
  expect original.file_count() == 3 and original.used_blocks() == 4
}

test "numbers carry on from where they were, with or without a save and an open" {
  var volume = Volume(blocks: 0)
  create_files(edit volume, 3)
  for number in [1, 3] { volume.delete_file(numbered(volume, u64(number))) }
  if each(true, false) { volume = Volume.open(volume.save()) }
  file = volume.create_file()
  expect volume.file_number(file) == 4 and numbers_in(volume) == [2, 4]
  expect volume.find_file(each(0, 1, 3, 5)) is none
}

test "a full volume opens, though its labels couldn't be set in order of number" {
  shared_labels: Labels = [("a", "a".repeat(200)), ("b", "b".repeat(200))]
  var volume = Volume(blocks: 2)
  create_files(edit volume, 3)
  for number in [2, 3] {
    set_labels(edit volume, numbered(volume, u64(number)), shared_labels)
  }

  set_labels(edit volume, numbered(volume, 1), [("c", "c".repeat(200))])
  expect volume.free_blocks() == 0

  var opened = Volume.open(volume.save())
  expect opened.set(numbered(opened, 3), "a", filler(200, 'z')) fails :no_space
  expect opened.free_blocks() == 0 and opened.get(numbered(opened, 1), "c") == filler(200, 'c')
  file = numbered(opened, each(2, 3))
  for (name, value) in shared_labels { expect opened.get(file, name) == value.bytes }
}

test "a long value with the bytes of an attribute block stays apart from it" {
  var volume = Volume(blocks: 3, block_size: 64, record_size: 64)
  create_files(edit volume, 2)
  set_labels(edit volume, numbered(volume, 1), [("a", "a".repeat(57))])
  block = (try volume.attribute_block(numbered(volume, 1))).list()
  volume.set(numbered(volume, 2), "b", block)
  opened = Volume.open(volume.save())
  expect opened.used_blocks() == 2 and opened.get(numbered(opened, 2), "b") == block
}

test "a volume with no files opens, at the smallest sizes and the largest" {
  (blocks, block_size, record_size) = each((0, 64, 16), ((1 << 32) - 1, 65_536, 65_536))
  opened = Volume.open(Volume(blocks, block_size, record_size).save())
  expect opened.file_count() == 0 and opened.free_blocks() == blocks
}
