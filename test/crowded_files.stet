// Checks that files which are nearly full don't take longer to lose a name.

import random
import xattr { Volume }
import ./checks { best_times, check_that }
import ./labeling { Labels, file_with }
import ./patching { with_copies_of_its_file }

const origin = "https://example.org/a"

data Shape { block_size: Int, record_size: Int, file_count: Int }

// Each file has an origin and these labels.
fn volume_with(shape: Shape, labels: Labels) -> Volume {
  var volume = Volume(10_000, shape.block_size, shape.record_size)
  _ = file_with(edit volume, [("origin", origin)] + labels)
  with_copies_of_its_file(volume, shape.file_count)
}

fn time_to_lose_origin(volume: Volume) -> Duration {
  var changed = copy volume
  start = Clock.monotonic()
  check_that(changed.remove_from_all("origin") == volume.file_count(), "every file had it")
  Clock.monotonic() - start
}

fn check_times(short: Volume, long: Volume, what: Str) {
  (time, usual) = best_times(() => time_to_lose_origin(short), () => time_to_lose_origin(long))
  check_that(time <= usual * 3, "{what} take about {usual}, as with longer values, and not {time}")
}

fn check_what_is_left(take volume: Volume, labels: Labels, blocks: Int) {
  volume.remove_from_all("origin")
  check_that(volume.used_blocks() == blocks, "{blocks} blocks are left")
  for file in volume.list_files() {
    check_that(volume.get(file, "origin") is none, "no file has an origin")
    is_intact = labels.all(((name, value)) => volume.get(file, name) == value.bytes)
    check_that(is_intact, "every other value reads back")
  }
}

// The blocks are those that are left with values of 41 bytes, and with values of 200.
fn numbered_labels_are_quick(shape: Shape, count: Int, name_size: Int, blocks: (Int, Int)) {
  short_labels = List.filled_by(count, i => (i.zero_pad(name_size), i.zero_pad(41)))
  long_labels = List.filled_by(count, i => (i.zero_pad(name_size), i.zero_pad(200)))
  (short, long) = (volume_with(shape, short_labels), volume_with(shape, long_labels))
  check_times(short, long, "{count} values of 41 bytes")
  check_what_is_left(short, short_labels, blocks.0)
  check_what_is_left(long, long_labels, blocks.1)
}

// Small sizes are as likely as large ones.
fn size_between(edit rng: random.Rng, low: Int, high: Int) -> Int {
  rng.between(low, max(low, high >> rng.below(u64(high / low).bit_width())))
}

// Draws as many labels as a file has room for. Some files start with many tiny ones.
fn labels_that_fill(edit rng: random.Rng, shape: Shape) -> Labels {
  var volume = Volume(10_000, shape.block_size, shape.record_size), labels = Labels()
  file = file_with(edit volume, [("origin", origin)])
  tiny_count = if rng.chance(0.3) { rng.below(shape.record_size / 32 + 1) } else { 0 }
  name_size = size_between(edit rng, 4, shape.block_size / 16)
  (name_spread, value_spread) = (size_between(edit rng, 1, 32), size_between(edit rng, 1, 32))
  loop {
    i = labels.size
    label = if i < tiny_count {
      (i.zero_pad(4), "x".repeat(rng.below(8)))
    } else {
      (i.zero_pad(name_size + rng.below(name_spread)), i.zero_pad(41 + rng.below(value_spread)))
    }

    volume.set(file, label.0, label.1) catch :too_many_attributes { return labels }
    labels.push(label)
  }
}

// The same names with longer values still fit, since all references have one size.
fn any_full_files_are_quick(seed: Int) {
  var rng = random.new(seed)
  block_size = size_between(edit rng, 1024, 65_536)
  record_size = size_between(edit rng, 64, block_size)
  shape = Shape { block_size, record_size, file_count: 4_000_000 / (block_size + record_size) }
  labels = labels_that_fill(edit rng, shape)
  longer =
    labels.map(((name, value)) => (name, value.pad_end(if value.size > 40 { 1000 } else { 0 })))
  check_times(volume_with(shape, labels), volume_with(shape, longer), "the labels for seed {seed}")
}

fn main() {
  for seed in 0..60 { any_full_files_are_quick(seed) }
  numbered_labels_are_quick(
    Shape { block_size: 4096, record_size: 128, file_count: 20_000 },
    count: 69,
    name_size: 16,
    blocks: (56, 70),
  )
  numbered_labels_are_quick(
    Shape { block_size: 16_384, record_size: 256, file_count: 5000 },
    count: 271,
    name_size: 17,
    blocks: (238, 272),
  )
  numbered_labels_are_quick(
    Shape { block_size: 65_536, record_size: 256, file_count: 5000 },
    count: 258,
    name_size: 210,
    blocks: (257, 259),
  )
}
