// Labels a file and saves its volume. When it's run again, it finds those labels.

import io
import xattr { Volume }

fn main() {
  if io.exists("labels.image") {
    volume = Volume.open(io.read("labels.image"))
    if volume.find_file(1) is some(file) and volume.get(file, "user.encoding") is some(value) {
      Console.print("File 1 is in {value.utf8_lossy()}.")
    }
  } else {
    var volume = Volume(blocks: 1000)
    file = volume.create_file()
    volume.set(file, "user.encoding", "utf-8")
    io.save("labels.image", volume.save())
    Console.print("Saved file {volume.file_number(file)}.")
  }
}
