// Labels a million files in several ways, and prints the time and the space that each takes. It
// panics if a value doesn't read back, or if the number of blocks isn't the one expected.

import xattr { File, Volume }

const file_count = 1_000_000

data Label { name: Text, value: List<u8> }

fn label(name: Str, size: Size) -> Label {
  Label { name, value: List.filled_by(size, i => u8(i % 251)) }
}

fn nanoseconds_each(start: MonotonicTime, calls: Int) -> Text {
  "{(Clock.monotonic() - start).micros() * 1000 / calls} ns".pad_start(10)
}

// If is_numbered, the last label's value starts with the file's number, so that no two are alike.
fn measure(title: Str, take labels: List<Label>, blocks: Int, is_numbered: Bool = false) {
  var volume = Volume(blocks: 2 * blocks + 1, block_size: if is_numbered { 512 } else { 4096 })
  files = List.filled_by(file_count, _ => volume.create_file())
  calls = file_count * labels.size

  var start = Clock.monotonic()
  for number, file in files {
    if is_numbered { labels[labels.size - 1].value.store_le32(0, u32(number)) }
    for each_label in labels { volume.set(file, each_label.name, each_label.value) }
  }

  set_time = nanoseconds_each(start, calls)
  if volume.used_blocks() != blocks { panic("{title} took {volume.used_blocks()} blocks") }

  start = Clock.monotonic()
  for number, file in files {
    if is_numbered { labels[labels.size - 1].value.store_le32(0, u32(number)) }
    for each_label in labels {
      if volume.get(file, each_label.name) != each_label.value { panic("{title} read back wrong") }
    }
  }

  get_time = nanoseconds_each(start, calls)

  start = Clock.monotonic()
  image = volume.save()
  save_time = nanoseconds_each(start, file_count)

  start = Clock.monotonic()
  var opened = Volume.open(image)
  if opened.used_blocks() != blocks { panic("{title} opened wrong") }
  open_time = nanoseconds_each(start, file_count)

  start = Clock.monotonic()
  if opened.remove_from_all(labels[0].name) != file_count { panic("{title} missed a file") }
  remove_time = nanoseconds_each(start, file_count)

  start = Clock.monotonic()
  for file in files { volume.delete_file(file) }
  delete_time = nanoseconds_each(start, file_count)
  if volume.used_blocks() != 0 { panic("{title} leaked blocks") }

  times = "{set_time}{get_time}{delete_time}{save_time}{open_time}{remove_time}"
  Console.print("{title.pad_end(34)}{"{blocks}".pad_start(8)}{times}")
}

fn main() {
  Console.print(
    "A million files, each with          blocks       set       get    delete      save      open"
      + "    remove"
  )
  small = [label("user.encoding", 5), label("user.mime_type", 10), label("user.origin", 24)].list()
  medium = [label("user.license", 300), label("user.comment", 120), label("user.acl", 80)].list()
  measure("3 small labels", small, blocks: 0)
  measure("6 labels, 3 of them in a block", small + medium, blocks: 1)
  measure("20 labels", List.filled_by(20, i => label("user.tag{i}", 10 + i * 7 % 30)), blocks: 1)
  measure("4 labels, one of them of 10 KB", small + [label("user.icon", 10_000)], blocks: 4)
  measure("a block that no other file shares", [label("user.id", 200)], file_count, true)
}
