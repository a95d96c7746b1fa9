// Removes one name from all of a volume's files.

import xattr { File, Volume }
import ./labeling { Labels, file_with, icon, note, three_labels }

fn expect_labels(volume: Volume, file: File, labels: Labels) {
  expect volume.names(file) == labels.map(label => label.0).sorted()
  for (name, value) in labels { expect volume.get(file, name) == some(copy value.bytes) }
}

// Three files have the three labels, and the first and the last have an origin too.
fn with_two_origins() -> (Volume, List<File>) {
  var volume = Volume(blocks: 1000)
  files = List.filled_by(3, _ => file_with(edit volume, three_labels))
  for file in [files[0], files[2]] { volume.set(file, "origin", "https://example.org/a") }
  (volume, files)
}

test "a name is removed from the files that have it, and leaves no trace" {
  var (volume, files) = with_two_origins()
  expect volume.remove_from_all("origin") == 2 and volume.used_blocks() == 4
  for file in files { expect_labels(volume, file, three_labels) }

  var never_had_it = Volume(blocks: 1000)
  for _ in 0..3 { _ = file_with(edit never_had_it, three_labels) }
  expect volume.save() == never_had_it.save()
  expect volume.remove_from_all("origin") == 0
}

test "files outlast their last name, and it can be set again" {
  var (volume, files) = with_two_origins()
  volume.remove_from_all("origin")
  expect volume.remove_from_all("icon") == 3 and volume.used_blocks() == 1
  expect volume.remove_from_all("note") == 3 and volume.used_blocks() == 0
  expect volume.remove_from_all("enc") == 3
  expect volume.list_files() == files and files.map(file => volume.file_number(file)) == [1, 2, 3]
  for file in files { expect_labels(volume, file, []) }

  fourth = volume.create_file()
  expect volume.file_number(fourth) == 4
  volume.set(files[1], "enc", "ascii")
  expect_labels(volume, files[1], [("enc", "ascii")])
}

test "an opened volume loses a name, and the one that was saved keeps it" {
  var volume = Volume(blocks: 1000)
  files = List.filled_by(50, _ => file_with(edit volume, three_labels))
  for i, file in files { volume.set(file, "origin", List.filled(150, u8(i + 1))) }
  expect volume.used_blocks() == 53

  var opened = Volume.open(volume.save())
  expect opened.remove_from_all("origin") == 50 and opened.used_blocks() == 4
  expect volume.used_blocks() == 53
  for i, file in files {
    expect volume.get(file, "origin") == List.filled(150, u8(i + 1))
  }
}

test "only whole names match, empty ones count, and deleted files don't" {
  var volume = Volume(blocks: 1000)
  expect volume.remove_from_all("origin") == 0

  others: Labels = [("Origin", "x"), ("origin.url", "x"), ("", "x")]
  _ = file_with(edit volume, [("origin", "")])
  second = file_with(edit volume, others)
  volume.delete_file(file_with(edit volume, [("origin", "x")]))
  expect volume.remove_from_all("origin") == 1
  expect_labels(volume, second, others)
  expect volume.remove_from_all("") == 1
  expect_labels(volume, second, [("Origin", "x"), ("origin.url", "x")])
}

test "handles go on working among vacant and reused records" {
  var volume = Volume(blocks: 1000)
  files = List.filled_by(100, _ => file_with(edit volume, three_labels))
  for file in files[1..99] { volume.delete_file(file) }
  kept = [files[0], files[99]].list() + List.filled_by(3, _ => file_with(edit volume, three_labels))
  for i, file in kept {
    volume.set(file, "note", i.zero_pad(200))
    volume.set(file, "enc", "{i}")
  }

  expect volume.remove_from_all("icon") == 5 and volume.used_blocks() == 5
  expect volume.list_files() == kept and not files[1..99].any(file => volume.has_file(file))
  for i, file in kept {
    expect_labels(volume, file, [("enc", "{i}"), ("note", i.zero_pad(200))])
  }

  later = volume.create_file()
  expect volume.file_number(later) == 104
  expect_labels(volume, later, [])
}

test "a long value stays while another name has it" {
  var volume = Volume(blocks: 1000)
  _ = file_with(edit volume, [("icon", icon)])
  second = file_with(edit volume, [("thumb", icon)])
  expect volume.used_blocks() == 3
  expect volume.remove_from_all("icon") == 1 and volume.used_blocks() == 3
  expect_labels(volume, second, [("thumb", icon)])
  expect volume.remove_from_all("thumb") == 1 and volume.used_blocks() == 0
}

test "a value moves into the room that a name leaves" {
  var volume = Volume(blocks: 1000)
  file = file_with(edit volume, [("origin", "o".repeat(60)), ("title", "t".repeat(70))])
  expect volume.place_of(file, "title") == :attribute_block and volume.used_blocks() == 1
  expect volume.remove_from_all("origin") == 1
  expect volume.place_of(file, "title") == :record and volume.used_blocks() == 0
  expect_labels(volume, file, [("title", "t".repeat(70))])
}

// Returns a file that takes all of the blocks that were free.
fn fill(edit volume: Volume) -> File {
  file = file_with(edit volume, [("filler", "f".repeat(volume.free_blocks() * 4096))])
  expect volume.free_blocks() == 0
  file
}

test "a full volume loses a name that no one file could lose" {
  var volume = Volume(blocks: 3)
  files =
    List.filled_by(3, _ => file_with(edit volume, [("note", note), ("origin", "o".repeat(200))]))
  _ = fill(edit volume)
  for file in files { expect volume.remove(file, "origin") fails :no_space }
  expect volume.remove_from_all("origin") == 3 and volume.free_blocks() == 0
  for file in files { expect_labels(volume, file, [("note", note)]) }
}

test "if the result wouldn't fit, every file keeps the name" {
  var volume = Volume(blocks: 3)
  _ = file_with(edit volume, [("origin", "small")])

  // These share a block, until the title moves into the record that had the origin.
  rest: Labels = [("note", note), ("title", "t".repeat(70))]
  for name in ["origin", "author"] { _ = file_with(edit volume, [(name, "o".repeat(60))] + rest) }
  filler = fill(edit volume)

  before = volume.save()
  expect volume.remove_from_all("origin") fails :no_space
  expect volume.save() == before

  volume.set(filler, "filler", "f".repeat(4096))
  expect volume.remove_from_all("origin") == 2 and volume.free_blocks() == 0
}

// Nine files have one of three acls and one of three icons, and no two have the same pair. An icon
// only has its own block while the origin crowds it out of the attribute block.
fn with_every_pair(blocks: Int) -> (Volume, List<File>) {
  var volume = Volume(blocks)
  files = List.filled_by(9, i => {
    acl = (i % 3).zero_pad(4).pad_end(2000)
    picture = (i / 3).zero_pad(4).pad_end(2050)
    file_with(edit volume, [("acl", acl), ("origin", "o".repeat(200)), ("icon", picture)])
  })

  expect volume.used_blocks() == 6
  for file in files { expect volume.place_of(file, "icon") == :own_blocks }
  (volume, files)
}

test "shared long values can move back into blocks that no two files share" {
  var (volume, files) = with_every_pair(blocks: 9)
  expect volume.remove_from_all("origin") == 9 and volume.used_blocks() == 9
  for file in files { expect volume.place_of(file, "icon") == :attribute_block }
}

test "a volume with free blocks refuses to lose a name if its long values would stop being shared" {
  var (volume, files) = with_every_pair(blocks: 8)
  before = volume.save()
  expect volume.remove_from_all("origin") fails :no_space
  for file in files { expect volume.get(file, "origin") == "o".repeat(200).bytes }
  expect volume.used_blocks() == 6 and volume.save() == before
}

test "the longest name that the smallest block can hold is saved, opened and removed" {
  var volume = Volume(blocks: 17, block_size: 64, record_size: 16)
  file = volume.create_file()
  (name, value) = ("n".repeat(18), "v".repeat(1000))
  expect volume.set(file, name + "n", value) fails :too_many_attributes
  volume.set(file, name, value)
  expect volume.free_blocks() == 0 and volume.save().size == 1178

  var opened = Volume.open(volume.save())
  expect opened.remove_from_all(name) == 1
  expect opened.used_blocks() == 0 and opened.save().size == 72
}

test "the record takes the earlier names among entries of one size, before and after a removal" {
  var volume = Volume(blocks: 1000)
  file = file_with(edit volume, ["c", "b", "a"].map(name => (copy name, "v".repeat(52))))
  expect ["a", "b"].all(name => volume.place_of(file, name) == :record)
  expect volume.place_of(file, "c") == :attribute_block and volume.used_blocks() == 1
  expect volume.remove_from_all("a") == 1 and volume.used_blocks() == 0
  expect ["b", "c"].all(name => volume.place_of(file, name) == :record)
}

test "a long value that fills an opened volume lasts until its last user goes" {
  var volume = Volume(blocks: 3)
  _ = file_with(edit volume, [("icon", icon), ("thumb", icon)])
  _ = file_with(edit volume, [("icon", icon)])
  expect volume.used_blocks() == 3 and volume.save().size == 12_609

  var opened = Volume.open(volume.save())
  first = try opened.find_file(1)
  expect opened.remove_from_all("icon") == 2 and opened.used_blocks() == 3
  expect_labels(opened, first, [("thumb", icon)])
  opened.delete_file(first)
  expect opened.used_blocks() == 0 and opened.save().size == 184
}
