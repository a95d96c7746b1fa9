// Checks that files take no time once they've been deleted.

import random
import xattr { File, Volume }
import ./checks { best_times, check_that }

fn check_10_000_rounds<E>(what: Str, round: fn() fails E) fails E {
  start = Clock.monotonic()
  for done in 1..=10_000 {
    round()
    check_that(Clock.monotonic() - start < 1s, "{done} rounds of {what} take under 1 s")
  }
}

fn an_emptied_volume_is_a_quick_queue() {
  var volume = Volume(blocks: 1000)
  for file in List.filled_by(1_000_000, _ => volume.create_file()) { volume.delete_file(file) }
  check_10_000_rounds("a queue", () => {
    file = volume.create_file()
    volume.set(file, "enc", "utf-8")
    check_that(volume.list_files() == [file], "only the new file is listed")
    volume.delete_file(file)
  })

  check_that(volume.save().size == 56, "the image has no files")
  next = volume.create_file()
  check_that(volume.file_number(next) == 1_010_001, "no number is given out again")
}

// Deletes all but the first, the middle and the last file, and returns those.
fn keep_three(edit volume: Volume, files: [File]) -> List<File> {
  kept = [files[0], files[files.size / 2 - 1], files[files.size - 1]].list()
  for file in files {
    if not kept.has(file) { volume.delete_file(file) }
  }

  kept
}

fn check_three_files(edit volume: Volume, kept: [File], image_size: Int) {
  check_10_000_rounds("listing", () => {
    check_that(volume.list_files() == kept, "the three files are listed in order")
  })

  check_10_000_rounds("saving", () => {
    check_that(volume.save().size == image_size, "the image has just the three files")
  })

  check_10_000_rounds("removing a name", () => {
    for file in [kept[0], kept[2]] { volume.set(file, "origin", "x") }
    check_that(volume.remove_from_all("origin") == 2, "two files had the name")
  })
}

fn three_files_are_left_of_a_million() {
  var volume = Volume(blocks: 1000)
  files = List.filled_by(1_000_000, _ => volume.create_file())
  kept = keep_three(edit volume, files)
  check_that(
    kept.map(file => volume.file_number(file)) == [1, 500_000, 1_000_000],
    "three are left",
  )
  check_three_files(edit volume, kept, image_size: 440)
  check_that(not volume.has_file(files[1]), "a deleted file's handle finds no file")
}

fn three_blocks_are_left_of_100_000() {
  var volume = Volume(blocks: 100_000, block_size: 512)
  files = List.filled_by(100_000, _ => volume.create_file())
  for i, file in files { volume.set(file, "note", (i + 1).zero_pad(200)) }
  kept = keep_three(edit volume, files)
  check_that(volume.used_blocks() == 3, "each file that's left has a block")
  check_three_files(edit volume, kept, image_size: 2003)
  for i, number in [1, 50_000, 100_000] {
    check_that(volume.get(kept[i], "note") == number.zero_pad(200).bytes, "its note reads back")
  }
}

// Creates and deletes files in waves. Some take a block or a long value of their own.
fn volume_with_a_past(edit rng: random.Rng) -> Volume {
  var volume = Volume(blocks: 1 << 20, block_size: 128, record_size: rng.between(16, 128))
  for _ in 0..rng.between(1, 3) {
    note_size = [8, 100, 200][rng.below(3)]
    for _ in 0..rng.between(20_000, 100_000) {
      file = volume.create_file()
      volume.set(file, "note", rng.bytes(note_size))
    }

    var files = volume.list_files()
    match rng.below(3) {
      0 => files.reverse()
      1 => rng.shuffle(edit files)
      else => {}
    }

    for file in files[[0, 1, 3, 30][rng.below(4)]..] { volume.delete_file(file) }
  }

  for _ in 0..rng.below(100) { volume.delete_file(volume.create_file()) }
  volume
}

// The calls that visit all of a volume's files.
type Call = list_files | save | remove_from_all

fn time_of(call: Call, edit volume: Volume) -> Duration {
  files = volume.list_files()
  start = Clock.monotonic()
  for _ in 0..50 {
    match call {
      :list_files => check_that(volume.list_files() == files, "the same files are listed")
      :save => check_that(volume.save().size >= 56, "there's an image")
      :remove_from_all => {
        for file in files { volume.set(file, "origin", "x") }
        check_that(volume.remove_from_all("origin") == files.size, "every file had the name")
      }
    }
  }

  Clock.monotonic() - start
}

// An opened volume has the same files, and has never had any others.
fn a_volume_is_about_as_quick_as_its_opened_image(seed: Int) {
  var rng = random.new(seed)
  var volume = volume_with_a_past(edit rng), opened = Volume.open(volume.save())
  for call in Call.all {
    (time, usual) = best_times(() => time_of(call, edit volume), () => time_of(call, edit opened))
    check_that(time <= usual * 10 + 10us, "{call} takes about {usual} for seed {seed}, not {time}")
  }

  check_that(volume.save() == opened.save(), "they still have the same image")
}

fn main() {
  for seed in 0..30 { a_volume_is_about_as_quick_as_its_opened_image(seed) }
  an_emptied_volume_is_a_quick_queue()
  three_files_are_left_of_a_million()
  three_blocks_are_left_of_100_000()
}
