// Opens images that are damaged, or that are made by hand with their checksums right.

import random
import sha256
import sim
import tasks
import xattr { ImageProblem, Volume }
import ./labeling { sample_volume }
import ./patching { block_size_offset, record_size_offset, resealed }

data Stored { kind: u8, bytes: List<u8> }
data Record { number: u64, block: u32 = 0, entries: List<u8> = [] }

// An image by the format in README.md, with blocks of 4,096 bytes and records of 128.
data Forgery {
  version: u32 = 1,
  blocks: u32 = 10,
  last_number: u64 = 9,
  copies: List<Stored> = [],
  files: List<Record> = [],
  stated_files: u64? = none,
}

fn Forgery.bytes(self) -> List<u8> {
  var out = concat(["xattrvol", [0; 4], @version.le_bytes(), [0; 8], @blocks.le_bytes()])
  out.put_le32(4096)
  out.put_le32(128)
  out.put_le64(@last_number)
  out.put_le32(u32(@copies.size))
  out.put_le64(@stated_files else u64(@files.size))
  for stored in @copies {
    out.extend(concat([[stored.kind], u64(stored.bytes.size).le_bytes(), stored.bytes]))
    out.grow_by(stored.bytes.size.round_up(4096) - stored.bytes.size, 0)
  }

  for file in @files {
    out.put_le64(file.number)
    out.put_le32(file.block)
    out.put_le16(u16(file.entries.size))
    out.extend(file.entries)
    out.grow_by(114 - file.entries.size, 0)
  }

  resealed(out)
}

fn entry(name: [u8], value: [u8]) -> List<u8> {
  concat([u16(name.size).le_bytes(), u16(value.size).le_bytes(), name, value])
}

fn reference(name: [u8], value: [u8], size: u64) -> List<u8> {
  concat([u16(name.size).le_bytes(), [0xff, 0xff], name, size.le_bytes(), sha256.sha256(value)])
}

fn block_with(entries: [u8]) -> Stored {
  Stored { kind: 0, bytes: concat([u16(entries.size).le_bytes(), entries]) }
}

fn one_file(entries: [u8], block: u32 = 0, copies: [Stored] = []) -> Forgery {
  Forgery { copies: copies.list(), files: [Record { number: 1, block, entries: entries.list() }] }
}

fn two_files(copies: [Stored], blocks: [u32; 2]) -> Forgery {
  files = [Record { number: 1, block: blocks[0] }, Record { number: 2, block: blocks[1] }].list()
  Forgery { copies: copies.list(), files }
}

fn refusal_of(image: [u8]) -> ImageProblem? {
  _ = Volume.open(image) catch problem { return problem }
  none
}

const icon = Stored { kind: 1, bytes: copy labeling.icon.bytes }
const note = block_with(entry("note", labeling.note))
const other_note = block_with(entry("note", "m".repeat(200)))
const enc = entry("enc", labeling.enc)

// The image of sample_volume(), put together by hand.
fn sample() -> Forgery {
  first = Record { number: 1, block: 2, entries: enc + reference("icon", icon.bytes, 10_000) }
  files = [first, Record { number: 2 }, Record { ..first, number: 3 }].list()
  Forgery { last_number: 3, copies: [icon, note], files }
}

test "the sample that's made by hand is what saving gives" {
  expect sample_volume().save() == sample().bytes()
  expect Volume.open(sample().bytes()).file_count() == 3
}

test "an image that's cut short, added to or changed in one byte is refused" {
  set_time_limit(120s)
  var image = sample().bytes()
  for size in 0..image.size { expect refusal_of(image[..size]) == :damaged }
  expect refusal_of(image + [0]) == :damaged
  for at in 0..image.size {
    flipped = u8(at % 255 + 1)
    image[at] ^= flipped
    expect refusal_of(image) == :damaged
    image[at] ^= flipped
  }
}

test "an unknown version is refused" {
  expect refusal_of(Forgery { ..sample(), version: each(0, 2) }.bytes()) == :unknown_version
}

test "numbers that a volume wouldn't give out are refused" {
  (first, second) = each((2, 2), (3, 2), (0, 1), (1, 10))
  files = [Record { number: u64(first) }, Record { number: u64(second) }].list()
  expect refusal_of(Forgery { last_number: 9, files }.bytes()) == :invalid
}

test "a small image that states a great many files is refused" {
  image = Forgery { ..one_file(enc), stated_files: 4_000_000_000 }.bytes()
  expect image.size < 1000 and refusal_of(image) == :invalid
}

test "a file that refers to a block or a long value that isn't there is refused" {
  forgery = each(
    one_file([], block: 1),
    one_file([], block: 2, copies: [note]),
    one_file([], block: 1, copies: [Stored { ..note, kind: 1 }]),
    one_file(reference("icon", icon.bytes, 10_000)),
    one_file(reference("icon", "another", 10_000), copies: [icon]),
    one_file(reference("icon", icon.bytes, 9999), copies: [icon]),
    one_file(reference("icon", icon.bytes, u64.max_value()), copies: [icon]),
    one_file(reference("icon", icon.bytes, 10_000), copies: [Stored { ..icon, kind: 0 }]),
  )

  expect refusal_of(forgery.bytes()) == :invalid
}

test "a copy that no file uses, or that's there twice, is refused" {
  extra =
    each(other_note, note, icon, Stored { kind: 1, bytes: [1] }, Stored { kind: 1, bytes: [] })
  expect refusal_of(Forgery { ..sample(), copies: [icon, note, extra] }.bytes()) == :invalid
}

test "two files' blocks have to differ, and to be in the order of their use" {
  expect refusal_of(two_files([note, other_note], [1, 2]).bytes()) is none
  expect refusal_of(two_files([note, other_note], [2, 1]).bytes()) == :invalid
  expect refusal_of(two_files([note, note], [1, 2]).bytes()) == :invalid
}

test "more blocks in use than the volume has are refused" {
  expect refusal_of(Forgery { ..sample(), blocks: 4 }.bytes()) is none
  expect refusal_of(Forgery { ..sample(), blocks: u32(each(0..4)) }.bytes()) == :invalid
}

test "labels that aren't where the rule puts them are refused" {
  (small, large) = (entry("a", "x".repeat(60)), entry("b", "x".repeat(70)))
  expect refusal_of(one_file(small, block: 1, copies: [block_with(large)]).bytes()) is none

  short_value = Stored { kind: 1, bytes: List.filled(200, u8('n')) }
  forgery = each(
    one_file([], block: 1, copies: [block_with(enc)]),
    one_file(large, block: 1, copies: [block_with(small)]),
    one_file(enc, block: 1, copies: [block_with([])]),
    one_file(reference("note", short_value.bytes, 200), copies: [short_value]),
    one_file([], block: 1, copies: [block_with(entry("icon", icon.bytes))]),
    one_file([], block: 1, copies: [block_with(entry("n".repeat(5000), ""))]),
  )

  expect refusal_of(forgery.bytes()) == :invalid
}

test "entries that aren't text, aren't in order or are cut short are refused" {
  expect refusal_of(one_file(entry("a", "1") + entry("é", "2")).bytes()) is none
  forgery = each(
    one_file(entry([0xff], "1")),
    one_file(entry([0xed, 0xa0, 0x80], "1")),
    one_file(entry("b", "1") + entry("a", "2")),
    one_file(entry("a", "1") + entry("a", "2")),
    one_file(entry("note", "1"), block: 1, copies: [note]),
    one_file(enc[..3]),
    one_file(enc[..enc.size - 1]),
    one_file([], block: 1, copies: [Stored { kind: 0, bytes: [0] }]),
  )

  expect refusal_of(forgery.bytes()) == :invalid
}

test "nothing can hide in an image's padding, or after its last file" {
  var image = sample().bytes()
  expect refusal_of(resealed(image + [0])) == :invalid
  image[each(56 + 9 + 10_000, image.size - 3 * 128 - 1, image.size - 1)] = 1
  expect refusal_of(resealed(image)) == :invalid
}

test "an image opens however many numbers it has given out" {
  last = u64.max_value()
  var volume = Volume.open(Forgery { last_number: last - 1 }.bytes())
  file = volume.create_file()
  expect volume.file_number(file) == last and Volume.open(volume.save()).find_file(last) is not none
}

fn create_files_on(image: [u8], count: u64) {
  var volume = Volume.open(image)
  for _ in 0..count { _ = volume.create_file() }
}

test "an image's bytes say how many files can be created before it panics" {
  new_files = u64(each(0, 1, 3))
  image = Forgery { last_number: u64.max_value() - new_files }.bytes()
  expect image.le64(36) is some(last) and u64.max_value() - last == new_files
  create_files_on(image, new_files)
  sim.allow_panics(1)
  expect tasks.isolated(() => create_files_on(image, new_files + 1)) fails _
}

// Builds a volume with the same labels as an opened one, by setting them one at a time.
fn rebuilt(volume: Volume, image: [u8]) -> Volume {
  block_size = Int(image.load_le32(block_size_offset))
  var fresh = Volume(100, block_size, Int(image.load_le32(record_size_offset)))
  for file in volume.list_files() {
    twin = fresh.create_file()
    for name in volume.names(file) {
      fresh.set(twin, name, volume.get(file, name) else panic("a listed name has a value"))
    }
  }

  fresh
}

// It's small, so that most changes land on something other than a value or padding.
fn small_image() -> List<u8> {
  var volume = Volume(blocks: 9, block_size: 64, record_size: 32)
  for i in 0..4 {
    file = volume.create_file()
    volume.set(file, "a", "{i}")
    volume.set(file, "é", "12")
    if i > 0 { volume.set(file, "c", "three") }
    if i > 1 { volume.set(file, "d", "v".repeat(70)) }
  }

  volume.save()
}

test "an image that's changed and resealed is refused, or opens as a sound volume" (seed: u16) {
  var rng = random.new(Int(seed))
  original = small_image()
  for _ in 0..100 {
    var changed = copy original
    for _ in 0..=rng.below(3) {
      at = rng.below(changed.size)
      changed[at] = u8.wrap([0, 0xff, Int(changed[at]) + 1, Int(changed[at]) - 1][rng.below(4)])
    }

    image = resealed(changed)
    var opened = Volume.open(image) catch _ { continue }
    fresh = rebuilt(opened, image)
    expect opened.save() == image and opened.used_blocks() == fresh.used_blocks()
    for i, twin in fresh.list_files() {
      expect opened.attribute_block(opened.list_files()[i]) == fresh.attribute_block(twin)
    }

    for file in opened.list_files() { opened.delete_file(file) }
    expect opened.used_blocks() == 0
  }
}

test "each problem with an image is shown in words" {
  expect "{ImageProblem.damaged}" == "the bytes aren't an image, or are one that has been damaged"
  expect "{ImageProblem.unknown_version}" == "the image is in an unknown version of the format"
  expect "{ImageProblem.invalid}"
    == "the image's checksum is right, but no volume would be saved that way"
}
