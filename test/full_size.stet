// Tries the package at sizes that are too large for its ordinary tests.

import xattr { Volume }
import ./checks { check_that }
import ./labeling { file_with, three_labels }
import ./patching { with_copies_of_its_file }

fn a_million_files_share_their_labels() {
  labels = [
    ("user.encoding", copy "utf-8".bytes),
    ("user.license", List.filled(300, u8('l'))),
    ("user.icon", List.filled(5000, u8('i'))),
  ]

  var volume = Volume(blocks: 4)
  files = List.filled_by(1_000_000, _ => volume.create_file())
  for number, file in files {
    for i in 0..labels.size {
      (name, value) = labels[(number + i) % labels.size]
      volume.set(file, name, value)
    }
  }

  check_that(volume.used_blocks() == 3, "they share an attribute block and the icon's two")
  volume.set(files[0], "user.license", List.filled(300, u8('m')))
  for file in files[1..] {
    check_that(
      labels.all(((name, value)) => volume.get(file, name) == value),
      "the rest are intact",
    )
    volume.delete_file(file)
  }

  check_that(volume.used_blocks() == 3, "only the first file's blocks are left")
}

fn a_million_files_are_saved_and_opened() {
  var volume = Volume(blocks: (1 << 32) - 1)
  for _ in 0..1_000_000 { _ = file_with(edit volume, three_labels) }

  start = Clock.monotonic()
  image = volume.save()
  opened = Volume.open(image)
  for number in u64(1)..=1_000_000 {
    file = opened.find_file(number) else panic("file {number} is lost")
    check_that(opened.file_number(file) == number, "a number finds its own file")
  }

  check_that(Clock.monotonic() - start < 10s, "saving, opening and finding take under 10 s")
  check_that(image.size <= 128_017_640 and opened.used_blocks() == 4, "the labels are saved once")
}

fn a_million_files_lose_a_label() {
  var volume = Volume(blocks: 1000)
  labels = three_labels + [("origin", "o".repeat(200))]
  files = List.filled_by(1_000_000, _ => file_with(edit volume, labels))

  start = Clock.monotonic()
  check_that(volume.remove_from_all("origin") == 1_000_000, "every file had it")
  check_that(Clock.monotonic() - start < 10s, "removing it takes under 10 s")
  check_that(volume.used_blocks() == 4, "they still share their blocks")
  for file in files {
    check_that(volume.names(file) == ["enc", "icon", "note"], "only the other labels are left")
  }
}

// The image has 17 MB, but its files' values add up to 16 TB. So neither opening nor removing a
// name can afford to read a value for each attribute that has it.
fn one_value_has_a_million_users() {
  var volume = Volume(blocks: 5000, record_size: 16)
  value = List.filled_by(1 << 24, i => u8(i % 251))
  first = volume.create_file()
  for i in 0..80 { volume.set(first, "{i}", value) }

  var opened = with_copies_of_its_file(volume, 12_500)
  last = opened.find_file(12_500) else panic("the last file is lost")
  check_that(opened.get(last, "79") == value and opened.used_blocks() == 4097, "it's stored once")
  check_that(opened.remove_from_all("0") == 12_500, "every file loses a name")
  check_that(opened.get(last, "79") == value and opened.used_blocks() == 4097, "the value stays")
}

fn one_value_fills_the_volume() {
  var volume = Volume(blocks: 1 << 14)
  file = volume.create_file()
  value = List.filled_by(1 << 26, i => u8(i % 251))
  volume.set(file, "a", value)
  check_that(volume.free_blocks() == 0 and volume.get(file, "a") == value, "64 MiB reads back")
  opened = Volume.open(volume.save())
  check_that(opened.get(opened.list_files()[0], "a") == value, "it's saved and opened")
}

fn names_fill_the_largest_block() {
  var volume = Volume(blocks: 1, block_size: 65_536, record_size: 65_536)
  file = volume.create_file()
  var count = 0
  loop {
    volume.set(file, count.zero_pad(5), "0123456") catch :too_many_attributes { break }
    count += 1
  }

  // Each entry takes 16 bytes, so the record and the block hold 4,095 each.
  check_that(count == 8190 and volume.names(file).size == count, "8,190 names fit")
  opened = Volume.open(volume.save())
  check_that(opened.names(opened.list_files()[0]) == volume.names(file), "they're saved and opened")
}

fn main() {
  a_million_files_share_their_labels()
  a_million_files_are_saved_and_opened()
  a_million_files_lose_a_label()
  one_value_has_a_million_users()
  one_value_fills_the_volume()
  names_fill_the_largest_block()
}
