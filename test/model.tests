// Compares a Volume with a plain version, which keeps a Map for each file and works out the whole
// layout from scratch. It calls none of the package's code.

import crc
import random
import sha256
import xattr { File, Place, Problem, Volume }

// One file's values, or its entries.
type ByName = Map<Text, List<u8>>

data Sizes { blocks: Int, block_size: Int, record_size: Int }

data Layout { long: List<Text>, in_record: List<Text>, block_entries: List<u8> }

// A size only wraps in an entry that's too large for any block, so no layout that fits has one.
fn entry_bytes(name: Str, value: [u8], is_long: Bool) -> List<u8> {
  var out = List<u8>()
  out.put_le16(u16.wrap(name.size))
  out.put_le16(if is_long { 0xffff } else { u16.wrap(value.size) })
  out.extend(name)
  if is_long {
    out.put_le64(u64(value.size))
    out.extend(sha256.sha256(value))
  } else {
    out.extend(value)
  }

  out
}

fn layout_with(sizes: Sizes, labels: ByName, long: [Text]) -> Layout {
  var encoded = ByName()
  for name in labels.keys().sorted() {
    encoded[name] = entry_bytes(name, labels[name], long.has(name))
  }

  var in_record = List<Text>(), spare = sizes.record_size - 14
  for name in encoded.keys().sorted_by(each_name => encoded[each_name].size) {
    spare -= encoded[name].size
    if spare >= 0 { in_record.push(name) }
  }

  block_entries = encoded.filter((name, _) => not in_record.has(name)).values().flatten()
  Layout { long: long.list(), in_record, block_entries }
}

// Returns none if there are too many attributes.
fn layout_of(sizes: Sizes, labels: ByName) -> Layout? {
  movable = labels.keys().sorted().filter(name => labels[name].size > 40)
  longest_first = movable.sorted_by(name => -labels[name].size)
  for count in 0..=longest_first.size {
    layout = layout_with(sizes, labels, longest_first[..count])
    if 2 + layout.block_entries.size <= sizes.block_size { return layout }
  }

  none
}

fn Layout.place_of(self, name: Text) -> Place {
  if @long.has(name) { return :own_blocks }
  if @in_record.has(name) { :record } else { :attribute_block }
}

fn Layout.block(self, sizes: Sizes) -> List<u8>? {
  if @block_entries.is_empty() { return none }
  var block = List<u8>()
  block.put_le16(u16(@block_entries.size))
  block.extend(@block_entries)
  block.grow_to(sizes.block_size, 0)
  block
}

// Returns how many blocks these files take, or none if one has too many attributes.
fn blocks_for(sizes: Sizes, files: [ByName]) -> Int? {
  var blocks = Set<List<u8>>(), values = Set<List<u8>>()
  for labels in files {
    layout = try layout_of(sizes, labels)
    if layout.block(sizes) is some(block) { blocks.add(block) }
    for name in layout.long { values.add(labels[name]) }
  }

  blocks.size + values.keys().sum(value => value.size.ceil_div(sizes.block_size))
}

// Returns the image of files that are given in order of number, by the format in README.md.
fn image_of(sizes: Sizes, last_number: u64, files: [(u64, ByName)]) -> List<u8> {
  var copies = List<(u8, List<u8>)>(), records = List<u8>()
  for (number, labels) in files {
    layout = layout_of(sizes, labels) else panic("the model only keeps what fits")
    for name in layout.long.sorted() { copies.push_unique((1, labels[name])) }
    block = layout.block(sizes).map(bytes => (u8(0), copy bytes[..2 + layout.block_entries.size]))
    if block is some(item) { copies.push_unique(item) }
    entries = layout.in_record.sorted()
      .flat_map(name => entry_bytes(name, labels[name], layout.long.has(name)))

    records.put_le64(number)
    records.put_le32(u32(copies.find_where(item => item == block).map(at => at + 1) else 0))
    records.put_le16(u16(entries.size))
    records.extend(entries)
    records.grow_to(records.size.round_up(sizes.record_size), 0)
  }

  var body = List<u8>()
  for size in [sizes.blocks, sizes.block_size, sizes.record_size] { body.put_le32(u32(size)) }
  body.put_le64(last_number)
  body.put_le32(u32(copies.size))
  body.put_le64(u64(files.size))
  for (kind, bytes) in copies {
    body.push(kind)
    body.put_le64(u64(bytes.size))
    body.extend(bytes)
    body.grow_by(bytes.size.round_up(sizes.block_size) - bytes.size, 0)
  }

  checked = concat([[1, 0, 0, 0], u64(24 + body.size + records.size).le_bytes(), body, records])
  concat(["xattrvol", crc.crc32(0, checked).le_bytes(), checked])
}

// What a run's steps pick from.
data Choices { file_count: Int, names: List<Text>, value_sizes: List<Int> }

const few_names = Choices {
  file_count: 3,
  names: ["", "a", "b", "ab", "user.origin", "user.a-name-that-crowds-the-block"],
  value_sizes: [0, 1, 9, 10, 40, 41, 45, 60, 70, 90, 121, 122, 127, 128, 129, 256, 300],
}

// Names that look like padding, or that would sort differently as signed bytes or in UTF-16.
const odd_names = Choices { ..few_names, names: ["\0", "\0\0", "z", "é", "\u{ffff}", "🏷"] }

type FilePick = Int where 0 <= it < 3
type NamePick = Int where 0 <= it < 6
type SizePick = Int where 0 <= it < 17

// There are only a few values of each size, so that files and attributes often share one. Zeros
// look like a block's padding, and 0xff like the mark for a reference.
type Fill = from_zero | from_one | zeros | zeros_then_one | marks

// The usual value of each size in a run, and the rarer one.
const counting = (Fill.from_zero, Fill.from_one)
const mostly_zeros = (Fill.zeros, Fill.zeros_then_one)

fn value_of(size: Int, fill: Fill) -> List<u8> {
  List.filled_by(size, i => match fill {
    :from_zero => u8(i % 251)
    :from_one => u8((i + 1) % 251)
    :zeros => 0
    :zeros_then_one => u8(Int(i == size - 1))
    :marks => 0xff
  })
}

type Step =
  | set(FilePick, NamePick, SizePick, Fill)
  | remove(FilePick, NamePick)
  | remove_from_all(NamePick)
  | recreate(FilePick)
  | copy_labels(FilePick, FilePick)
  | save
  | reopen

// A Volume and its model, side by side.
type Pair {
  sizes: Sizes,
  choices: Choices,
  volume: Volume,
  files: List<File>,
  model: List<ByName>,
  numbers: List<u64>,
  last_number: u64,
  refusals: Set<Problem> = Set(),
}

fn Pair.new(sizes: Sizes, choices: Choices) -> Pair {
  var volume = Volume(sizes.blocks, sizes.block_size, sizes.record_size)
  files = List.filled_by(choices.file_count, _ => volume.create_file())
  model = List.filled(files.size, ByName())
  numbers = List.filled_by(files.size, i => u64(i + 1))
  Pair { sizes, choices, volume, files, model, numbers, last_number: u64(files.size) }
}

fn Pair.step(edit self, step: Step) {
  match step {
    :set(file, name, size, fill) =>
      @change(file, @choices.names[name], value_of(@choices.value_sizes[size], fill))
    :remove(file, name) => @change(file, @choices.names[name], none)
    :remove_from_all(name) => { _ = @remove_from_all(@choices.names[name]) }
    :recreate(file) => @recreate(file)
    :copy_labels(source, file) => @copy_labels(source, file)
    :save => @save()
    :reopen => @reopen()
  }
}

fn Pair.random_steps(edit self, edit rng: random.Rng, count: Int, fills: (Fill, Fill)) {
  for step in 0..count {
    @random_step(edit rng, fills)
    if step % 5 == 0 { @save() }
    if step % 25 == 0 { @reopen() }
  }
}

fn Pair.random_step(edit self, edit rng: random.Rng, fills: (Fill, Fill)) {
  file = rng.below(@files.size)
  match rng.below(20) {
    0 => @recreate(file)
    1..=2 => @copy_labels(rng.below(@files.size), file)
    else => @random_change(edit rng, file, fills)
  }
}

fn Pair.random_change(edit self, edit rng: random.Rng, file: Int, fills: (Fill, Fill)) {
  name = @choices.names[rng.below(@choices.names.size)]
  size = @choices.value_sizes[rng.below(@choices.value_sizes.size)]
  fill = if rng.chance(0.8) { fills.0 } else { fills.1 }
  @change(file, name, if rng.chance(0.3) { none } else { value_of(size, fill) })
}

fn Pair.copy_labels(edit self, source: Int, file: Int) {
  labels = copy @model[source]
  @recreate(file)
  for name in reverse labels.keys() { @change(file, name, labels[name]) }
}

fn Pair.image(self) -> List<u8> {
  files = List.filled_by(@files.size, i => (@numbers[i], @model[i])).sorted_by(file => file.0)
  image_of(@sizes, @last_number, files)
}

fn Pair.save(self) {
  saved = @volume.save()
  expect saved == @image()
  expect saved.size
    <= 1000 + @files.size * @sizes.record_size + @volume.used_blocks() * (@sizes.block_size + 64)
}

// The model stays as it is, so every later step checks that the volume does too.
fn Pair.reopen(edit self) {
  @volume = Volume.open(@volume.save())
  @files = @numbers.map(number => @volume.find_file(number) else panic("file {number} is lost"))
  @compare()
}

// Carries on with the same files on a volume that's just large enough for them.
fn Pair.drop_free_blocks(edit self) {
  @sizes.blocks = @volume.used_blocks()
  @volume = Volume.open(@image())
  @reopen()
}

// Checks that a run was crowded enough to meet both refusals, and that it leaked nothing.
fn Pair.finish(edit self) {
  expect @refusals == Set.of([Problem.no_space, :too_many_attributes])
  for file in @files { @volume.delete_file(file) }
  expect @volume.used_blocks() == 0
}

fn Pair.recreate(edit self, file: Int) {
  @volume.delete_file(@files[file])
  @files[file] = @volume.create_file()
  @model[file].clear()
  expect @volume.find_file(@numbers[file]) is none
  @last_number += 1
  @numbers[file] = @last_number
  @compare()
}

fn Pair.change(edit self, file: Int, name: Text, value: List<u8>?) {
  var wanted = copy @model
  if value is some(bytes) { wanted[file][name] = bytes } else { wanted[file].swap_remove(name) }
  expected: Problem? = match blocks_for(@sizes, wanted) {
    none => :too_many_attributes
    some(blocks) => if blocks > @sizes.blocks { :no_space } else { none }
  }

  refusal = @refusal_of(file, name, value)
  expect refusal == expected

  // Whatever the layout rule is, it mustn't trap a user whose file is too full.
  if @model[file].get(name) is some(before) and (value?.size else 0) <= before.size {
    expect refusal != :too_many_attributes
  }

  if refusal is some(problem) { @refusals.add(problem) } else { @model = wanted }
  @compare()
}

// Returns whether there was room.
fn Pair.remove_from_all(edit self, name: Text) -> Bool {
  wanted = @model.map(labels => labels.filter((other, _) => other != name))
  blocks = blocks_for(@sizes, wanted) else panic("fewer labels still fit")
  has_room = blocks <= @sizes.blocks
  if has_room {
    expect @volume.remove_from_all(name) == @model.count(labels => labels.has(name))
    @model = wanted
  } else {
    expect @volume.remove_from_all(name) fails :no_space
  }

  @compare()
  @save()
  has_room
}

fn Pair.refusal_of(edit self, file: Int, name: Text, value: List<u8>?) -> Problem? {
  if value is some(bytes) {
    @volume.set(@files[file], name, bytes) catch problem { return problem }
  } else {
    was_there = @volume.remove(@files[file], name) catch problem { return problem }
    expect was_there == @model[file].has(name)
  }

  none
}

fn Pair.compare(self) {
  expect @volume.used_blocks() == blocks_for(@sizes, @model)
  expect @volume.free_blocks() == @sizes.blocks - @volume.used_blocks()
  expect @volume.list_files().map(file => @volume.file_number(file)) == @numbers.sorted()
  for i, file in @files {
    expect @volume.find_file(@numbers[i]) == file
    labels = @model[i]
    layout = layout_of(@sizes, labels) else panic("the model only keeps what fits")
    expect @volume.names(file) == labels.keys().sorted()
    expect @volume.attribute_block(file).map(block => block.list()) == layout.block(@sizes)
    for name in @choices.names {
      expect @volume.get(file, name) == labels.get(name)
      expect @volume.place_of(file, name) == labels.get(name).map(_ => layout.place_of(name))
    }
  }
}

type FewBlocks = Int where 0 <= it <= 12
type SmallRecord = Int where 16 <= it <= 128
type Steps = List<Step> where it.size <= 40

test "a volume agrees with the model" (blocks: FewBlocks, record_size: SmallRecord, steps: Steps) {
  var pair = Pair(Sizes { blocks, block_size: 128, record_size }, each(few_names, odd_names))
  for step in steps { pair.step(step) }
}

// Generated lists are too short to keep a volume nearly full for long.
test "a crowded volume agrees with the model over a long run" {
  set_time_limit(120s)
  (blocks, block_size, record_size) = each((4, 128, 32), (7, 128, 64), (9, 128, 128), (12, 64, 64))
  (choices, fills) = each((few_names, counting), (odd_names, mostly_zeros))
  var pair = Pair(Sizes { blocks, block_size, record_size }, choices), rng = random.new(blocks)
  pair.random_steps(edit rng, 1500, fills)
  pair.finish()
}

test "a volume agrees with the model at the default sizes, odd ones and the largest" {
  set_time_limit(120s)
  (block_size, record_size, steps) = each((4096, 128, 400), (1001, 77, 400), (65_536, 65_536, 60))
  fills = each(counting, mostly_zeros)

  // With a name of one byte, these are at the edges of a reference, a record, a block and a chain.
  edges = [40, record_size - 19, block_size / 2, block_size - 7, block_size, 2 * block_size]
  crowding = ["m", "n", "ñ"].map(letter => letter.repeat(block_size / 2))
  choices = Choices {
    file_count: 5,
    names: crowding + ["a", "b", "\0", "user.étiquette"],
    value_sizes: edges.flat_map(size => [size, size + 1].list()) + [0],
  }

  var pair = Pair(Sizes { blocks: 6, block_size, record_size }, choices)
  var rng = random.new(block_size)
  pair.random_steps(edit rng, steps, fills)
  pair.finish()
}

// Files that differ only in their records share a block, which a removal may split. The other runs
// seldom have such files on a full volume.
test "removing names from files that are nearly alike agrees with the model" {
  set_time_limit(120s)
  var rng = random.new(1), refused = 0
  for _ in 0..600 {
    sizes = Sizes { blocks: 50, block_size: 128, record_size: 16 + rng.below(64) }
    var pair = Pair(sizes, few_names)
    for _ in 0..5 { pair.random_change(edit rng, 0, counting) }
    for file in 1..3 { pair.copy_labels(0, file) }
    for file in 0..3 {
      pair.change(file, few_names.names[rng.below(3)], value_of(rng.below(20), :from_one))
    }

    for name in few_names.names {
      pair.drop_free_blocks()
      if not pair.remove_from_all(name) { refused += 1 }
    }
  }

  expect refused >= 10
}

// Each move saves only a few bytes, so many values have to move before the rest fit.
test "files that are full of values of just over 40 bytes agree with the model" {
  set_time_limit(120s)
  record_size = each(32, 64, 128, 200, 512)
  choices = Choices {
    file_count: 1,
    names: List.filled_by(26, i => i.zero_pad(2 + i % 5)),
    value_sizes: [41, 41, 42, 43, 45, 50],
  }

  var pair = Pair(Sizes { blocks: 13, block_size: 512, record_size }, choices)
  var rng = random.new(record_size)
  for _ in 0..300 { pair.random_change(edit rng, 0, counting) }
  expect pair.refusals.has(:too_many_attributes)
  for name in choices.names { expect pair.remove_from_all(name) }
}

test "files with hundreds of attributes agree with the model" {
  set_time_limit(120s)
  choices = Choices {
    file_count: 2,
    names: List.filled_by(400, i => "{odd_names.names[i % 6]}{i * 7 % 400}"),
    value_sizes: List.filled_by(24, i => i % 4) + [40, 41, 300, 5000],
  }

  var pair = Pair(Sizes { blocks: 7, block_size: 4096, record_size: 128 }, choices)
  var rng = random.new(1)
  for i, name in choices.names {
    pair.change(0, name, value_of(choices.value_sizes[i % choices.value_sizes.size], :zeros))
  }

  expect pair.model[0].size > 250
  pair.save()
  pair.reopen()
  for _ in 0..100 { pair.random_change(edit rng, rng.below(2), (:zeros, :marks)) }
  for name in choices.names[..30] { _ = pair.remove_from_all(name) }
  pair.finish()
}
