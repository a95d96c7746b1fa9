// Checks that files take no time once they've been deleted.

import xattr { File, Volume }
import ./checks { check_that }

fn check_10_000_rounds<E>(what: Str, round: fn() fails E) fails E {
  start = Clock.monotonic()
  for done in 1..=10_000 {
    round()
    check_that(Clock.monotonic() - start < 1s, "{done} rounds of {what} take under 1 s")
  }
}

fn an_emptied_volume_is_a_quick_queue() {
  var volume = Volume(blocks: 1000)
  for file in List.filled_by(1_000_000, _ => volume.create_file()) { volume.delete_file(file) }
  check_10_000_rounds("a queue", () => {
    file = volume.create_file()
    volume.set(file, "enc", "utf-8")
    check_that(volume.list_files() == [file], "only the new file is listed")
    volume.delete_file(file)
  })

  check_that(volume.save().size == 56, "the image has no files")
  next = volume.create_file()
  check_that(volume.file_number(next) == 1_010_001, "no number is given out again")
}

// Deletes all but the first, the middle and the last file, and returns those.
fn keep_three(edit volume: Volume, files: [File]) -> List<File> {
  kept = [files[0], files[files.size / 2 - 1], files[files.size - 1]].list()
  for file in files {
    if not kept.has(file) { volume.delete_file(file) }
  }

  kept
}

fn check_three_files(edit volume: Volume, kept: [File], image_size: Int) {
  check_10_000_rounds("listing", () => {
    check_that(volume.list_files() == kept, "the three files are listed in order")
  })

  check_10_000_rounds("saving", () => {
    check_that(volume.save().size == image_size, "the image has just the three files")
  })

  check_10_000_rounds("removing a name", () => {
    for file in [kept[0], kept[2]] { volume.set(file, "origin", "x") }
    check_that(volume.remove_from_all("origin") == 2, "two files had the name")
  })
}

fn three_files_are_left_of_a_million() {
  var volume = Volume(blocks: 1000)
  files = List.filled_by(1_000_000, _ => volume.create_file())
  kept = keep_three(edit volume, files)
  check_that(
    kept.map(file => volume.file_number(file)) == [1, 500_000, 1_000_000],
    "three are left",
  )
  check_three_files(edit volume, kept, image_size: 440)
  check_that(not volume.has_file(files[1]), "a deleted file's handle finds no file")
}

fn three_blocks_are_left_of_100_000() {
  var volume = Volume(blocks: 100_000, block_size: 512)
  files = List.filled_by(100_000, _ => volume.create_file())
  for i, file in files { volume.set(file, "note", (i + 1).zero_pad(200)) }
  kept = keep_three(edit volume, files)
  check_that(volume.used_blocks() == 3, "each file that's left has a block")
  check_three_files(edit volume, kept, image_size: 2003)
  for i, number in [1, 50_000, 100_000] {
    check_that(volume.get(kept[i], "note") == number.zero_pad(200).bytes, "its note reads back")
  }
}

fn main() {
  an_emptied_volume_is_a_quick_queue()
  three_files_are_left_of_a_million()
  three_blocks_are_left_of_100_000()
}
