// Checks that files which are nearly full don't take longer to lose a name.

import xattr { Volume }
import ./checks { best_times, check_that, with_copies_of_its_file }

const origin = "https://example.org/a"

type Labels = List<(Text, Text)>

data Shape { block_size: Int, record_size: Int, file_count: Int }

// Each file has an origin and these labels.
fn volume_with(shape: Shape, labels: Labels) -> Volume {
  var volume = Volume(1000, shape.block_size, shape.record_size)
  first = volume.create_file()
  volume.set(first, "origin", origin)
  for (name, value) in labels { volume.set(first, name, value) }
  with_copies_of_its_file(volume, shape.file_count)
}

fn time_to_lose_origin(volume: Volume) -> Duration {
  var changed = copy volume
  start = Clock.monotonic()
  check_that(changed.remove_from_all("origin") == volume.file_count(), "every file had it")
  Clock.monotonic() - start
}

fn check_times(short: Volume, long: Volume, what: Str) {
  (time, usual) = best_times(() => time_to_lose_origin(short), () => time_to_lose_origin(long))
  check_that(time <= usual * 3, "{what} take about {usual}, as with longer values, and not {time}")
}

fn check_what_is_left(take volume: Volume, labels: Labels, blocks: Int) {
  volume.remove_from_all("origin")
  check_that(volume.used_blocks() == blocks, "{blocks} blocks are left")
  for file in volume.list_files() {
    check_that(volume.get(file, "origin") is none, "no file has an origin")
    is_intact = labels.all(((name, value)) => volume.get(file, name) == value.bytes)
    check_that(is_intact, "every other value reads back")
  }
}

// The blocks are those that are left with values of 41 bytes, and with values of 200.
fn numbered_labels_are_quick(shape: Shape, count: Int, name_size: Int, blocks: (Int, Int)) {
  short_labels = List.filled_by(count, i => (i.zero_pad(name_size), i.zero_pad(41)))
  long_labels = List.filled_by(count, i => (i.zero_pad(name_size), i.zero_pad(200)))
  (short, long) = (volume_with(shape, short_labels), volume_with(shape, long_labels))
  check_times(short, long, "{count} values of 41 bytes")
  check_what_is_left(short, short_labels, blocks.0)
  check_what_is_left(long, long_labels, blocks.1)
}

fn main() {
  numbered_labels_are_quick(
    Shape { block_size: 4096, record_size: 128, file_count: 20_000 },
    count: 69,
    name_size: 16,
    blocks: (56, 70),
  )
  numbered_labels_are_quick(
    Shape { block_size: 16_384, record_size: 256, file_count: 5000 },
    count: 271,
    name_size: 17,
    blocks: (238, 272),
  )
  numbered_labels_are_quick(
    Shape { block_size: 65_536, record_size: 256, file_count: 5000 },
    count: 258,
    name_size: 210,
    blocks: (257, 259),
  )
}
