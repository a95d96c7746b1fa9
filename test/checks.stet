// What the scripts in this folder share.

import crc
import xattr { Volume }

pub fn check_that(is_true: Bool, what: Str) {
  if is_true { return }

  // A built program's panic doesn't print the values in its message.
  Log.line("expected that {what}")
  panic("a check failed")
}

// Times two jobs in turn, and returns the best time of each, so that a busy machine matters less.
pub fn best_times<E>(
  first: fn() -> Duration fails E,
  second: fn() -> Duration fails E,
) -> (Duration, Duration) fails E {
  var best = (first(), second())
  for _ in 1..7 { best = (min(best.0, first()), min(best.1, second())) }
  best
}

// Setting labels on each file would take too long, so this repeats the one record in an image.
pub fn with_copies_of_its_file(volume: Volume, file_count: Int) -> Volume {
  var image = volume.save()
  record = copy image[image.size - Int(image.load_le32(32))..]
  for number in 2..=file_count { image.extend(concat([u64(number).le_bytes(), record[8..]])) }
  image.store_le64(16, u64(image.size))
  for offset in [36, 48] { image.store_le64(offset, u64(file_count)) }
  image.store_le32(8, crc.crc32(0, image[12..]))
  Volume.open(image)
}
