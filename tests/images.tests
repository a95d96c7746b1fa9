// Saves volumes, and opens their images.

import crc
import xattr { File, Volume }

fn filler(size: Size, byte: u8) -> List<u8> { List.filled(size, byte) }

fn le32(number: u32) -> [u8; 4] { number.le_bytes() }

fn le64(number: u64) -> [u8; 8] { number.le_bytes() }

fn three_labels() -> List<(Text, List<u8>)> {
  [("enc", copy "utf-8".bytes), ("note", filler(200, 'n')), ("icon", filler(10_000, 'i'))]
}

fn numbered(volume: Volume, number: u64) -> File {
  volume.find_file(number) else panic("there's no file {number}")
}

fn create_files(edit volume: Volume, count: Int) {
  for _ in 0..count { _ = volume.create_file() }
}

fn label(edit volume: Volume, number: u64, labels: [(Text, List<u8>)]) {
  for (name, value) in labels { volume.set(numbered(volume, number), name, value) }
}

test "an image's bytes, worked by hand" {
  var volume = Volume(blocks: 9, block_size: 64, record_size: 20)
  create_files(edit volume, 3)
  volume.delete_file(numbered(volume, 1))
  label(edit volume, 3, [("a", copy "one".bytes), ("b", copy "2".bytes)])

  saved = volume.save()
  expect saved[..8] == "xattrvol" and saved.load_le32(8) == crc.crc32(0, saved[12..])
  expect saved[12..24] == concat([le32(1), le64(169)])
  expect saved[24..56] == concat([le32(9), le32(64), le32(20), le64(3), le32(1), le64(2)])
  expect saved[56..129] == concat([[0], le64(10), [8, 0], [1, 0, 3, 0], "aone", filler(54, 0)])
  expect saved[129..149] == concat([le64(2), le32(0), [0, 0], filler(6, 0)])
  expect saved[149..] == concat([le64(3), le32(1), [6, 0], [1, 0, 1, 0], "b2"])
}

test "order and history leave no trace in an image, but the last number does" {
  var first = Volume(blocks: 10), second = Volume(blocks: 10)
  create_files(edit first, 3)
  first.delete_file(numbered(first, 1))
  for number in [2, 3] { label(edit first, u64(number), three_labels()) }

  secret = second.create_file()
  second.set(secret, "secret", filler(5000, 's'))
  second.delete_file(secret)
  create_files(edit second, 2)
  for number in [3, 2] { label(edit second, u64(number), three_labels().reversed()) }
  expect first.save() == second.save()

  second.delete_file(second.create_file())
  expect first.save() != second.save()
  expect crc.crc32(0, first.save()) != crc.crc32(0, second.save())
}
