// Labels a thousand photos on a volume of five blocks, and then runs out of room.

import xattr { File, Volume }

fn show(volume: Volume, file: File) {
  for name in volume.names(file) {
    value = volume.get(file, name) else panic("a listed name has a value")
    place = volume.place_of(file, name) else panic("a listed name has a place")
    Console.print("  {name}: {value.size} bytes, in {place}")
  }
}

fn main() {
  var volume = Volume(blocks: 5)
  photos = List.filled_by(1000, _ => volume.create_file())
  for photo in photos {
    volume.set(photo, "user.origin", "camera")
    volume.set(photo, "user.license", "Free to use. ".repeat(20))
    volume.set(photo, "user.color_profile", List.filled(6000, u8(7)))
  }

  Console.print("{volume.file_count()} photos share {volume.used_blocks()} blocks. Each has:")
  show(volume, photos[0])

  volume.set(photos[0], "user.license", "All rights reserved. ".repeat(20))
  Console.print("One has a new license, so they take {volume.used_blocks()} blocks.")

  _ = volume.set(photos[0], "user.color_profile", List.filled(50_000, u8(8))) catch problem {
    Console.print("A larger color profile is refused, as {problem}. It still has:")
    show(volume, photos[0])
  }
}
