// Tries the package at sizes that are too large for its ordinary tests.

import xattr { Volume }

fn check_that(is_true: Bool, what: Str) {
  if not is_true { panic("expected that {what}") }
}

fn a_million_files_share_their_labels() {
  labels = [
    ("user.encoding", copy "utf-8".bytes),
    ("user.license", List.filled(300, u8('l'))),
    ("user.icon", List.filled(5000, u8('i'))),
  ]

  var volume = Volume(blocks: 4)
  files = List.filled_by(1_000_000, _ => volume.create_file())
  for number, file in files {
    for i in 0..labels.size {
      (name, value) = labels[(number + i) % labels.size]
      volume.set(file, name, value)
    }
  }

  check_that(volume.used_blocks() == 3, "they share an attribute block and the icon's two")
  volume.set(files[0], "user.license", List.filled(300, u8('m')))
  for file in files[1..] {
    check_that(
      labels.all(((name, value)) => volume.get(file, name) == value),
      "the rest are intact",
    )
    volume.delete_file(file)
  }

  check_that(volume.used_blocks() == 3, "only the first file's blocks are left")
}

fn one_value_fills_the_volume() {
  var volume = Volume(blocks: 1 << 14)
  file = volume.create_file()
  value = List.filled_by(1 << 26, i => u8(i % 251))
  volume.set(file, "a", value)
  check_that(volume.free_blocks() == 0 and volume.get(file, "a") == value, "64 MiB reads back")
}

fn names_fill_the_largest_block() {
  var volume = Volume(blocks: 1, block_size: 65_536, record_size: 65_536)
  file = volume.create_file()
  var count = 0
  loop {
    volume.set(file, count.zero_pad(5), "0123456") catch :too_many_attributes { break }
    count += 1
  }

  // Each entry takes 16 bytes, so the record and the block hold 4,095 each.
  check_that(count == 8190 and volume.names(file).size == count, "8,190 names fit")
}

fn main() {
  a_million_files_share_their_labels()
  one_value_fills_the_volume()
  names_fill_the_largest_block()
}
