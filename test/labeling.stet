// How the tests and the scripts give files their labels.

import xattr { File, Volume }

// Names and their values.
pub type Labels = List<(Text, Text)>

// At the default sizes, enc goes in the record, note in the attribute block, and icon in 3 blocks
// of its own.
pub const enc: Text = "utf-8"
pub const note = "n".repeat(200)
pub const icon = "i".repeat(10_000)
pub const three_labels: Labels = [("enc", enc), ("note", note), ("icon", icon)]

pub fn filler(size: Size, byte: u8 = 'x') -> List<u8> { List.filled(size, byte) }

pub fn set_labels(edit volume: Volume, file: File, labels: Labels) {
  for (name, value) in labels { volume.set(file, name, value) }
}

pub fn file_with(edit volume: Volume, labels: Labels) -> File {
  file = volume.create_file()
  set_labels(edit volume, file, labels)
  file
}

// Files 1 and 3 have the three labels, and file 2 has none.
pub fn sample_volume() -> Volume {
  var volume = Volume(blocks: 10)
  for labels in [three_labels, [], three_labels] { _ = file_with(edit volume, labels) }
  volume
}
