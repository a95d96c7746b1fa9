// Compares a Volume with a plain version, which keeps a Map for each file and works out the whole
// layout from scratch. It calls none of the package's code.

import random
import sha256
import xattr { File, Place, Problem, Volume }

type Labels = Map<Text, List<u8>>

data Shape { blocks: Int, block_size: Int, record_size: Int }

data Layout { long: List<Text>, in_record: List<Text>, block_entries: List<u8> }

fn entry_bytes(name: Str, value: [u8], is_long: Bool) -> List<u8> {
  var out = List<u8>()
  out.put_le16(u16(name.size))
  out.put_le16(if is_long { 0xffff } else { u16(value.size) })
  out.extend(name)
  if is_long {
    out.put_le64(u64(value.size))
    out.extend(sha256.sha256(value))
  } else {
    out.extend(value)
  }

  out
}

fn layout_with(shape: Shape, labels: Labels, long: [Text]) -> Layout {
  var encoded = Labels()
  for name in labels.keys().sorted() {
    encoded[name] = entry_bytes(name, labels[name], long.has(name))
  }

  var in_record = List<Text>(), spare = shape.record_size - 14
  for name in encoded.keys().sorted_by(each_name => encoded[each_name].size) {
    spare -= encoded[name].size
    if spare >= 0 { in_record.push(name) }
  }

  block_entries = encoded.filter((name, _) => not in_record.has(name)).values().flatten()
  Layout { long: long.list(), in_record, block_entries }
}

// Returns none if there are too many attributes.
fn layout_of(shape: Shape, labels: Labels) -> Layout? {
  movable = labels.keys().sorted().filter(name => labels[name].size > 40)
  longest_first = movable.sorted_by(name => -labels[name].size)
  for count in 0..=longest_first.size {
    layout = layout_with(shape, labels, longest_first[..count])
    if 2 + layout.block_entries.size <= shape.block_size { return layout }
  }

  none
}

fn Layout.place_of(self, name: Text) -> Place {
  if @long.has(name) { return :own_blocks }
  if @in_record.has(name) { :record } else { :attribute_block }
}

fn Layout.block(self, shape: Shape) -> List<u8>? {
  if @block_entries.is_empty() { return none }
  var block = List<u8>()
  block.put_le16(u16(@block_entries.size))
  block.extend(@block_entries)
  block.grow_to(shape.block_size, 0)
  block
}

// Returns how many blocks these files take, or none if one has too many attributes.
fn blocks_for(shape: Shape, files: [Labels]) -> Int? {
  var blocks = Set<List<u8>>(), values = Set<List<u8>>()
  for labels in files {
    layout = try layout_of(shape, labels)
    if layout.block(shape) is some(block) { blocks.add(block) }
    for name in layout.long { values.add(labels[name]) }
  }

  blocks.size + values.keys().sum(value => value.size.ceil_div(shape.block_size))
}

const file_count = 3
const names: List<Text> = ["", "a", "b", "ab", "user.origin", "user.a-name-that-crowds-the-block"]
const value_sizes = [0, 1, 9, 10, 40, 41, 45, 60, 70, 90, 121, 122, 127, 128, 129, 256, 300]

type FilePick = Int where 0 <= it < file_count
type NamePick = Int where 0 <= it < 6
type SizePick = Int where 0 <= it < 17

// There are only two values of each size, so that files and attributes often share one.
type Step =
  | set(FilePick, NamePick, SizePick, Bool)
  | remove(FilePick, NamePick)
  | recreate(FilePick)
  | copy_labels(FilePick, FilePick)

// A Volume and its model, side by side.
type Pair {
  shape: Shape,
  volume: Volume,
  files: List<File>,
  model: List<Labels>,
  refusals: Set<Problem> = Set(),
}

fn Pair.new(shape: Shape) -> Pair {
  var volume = Volume(shape.blocks, shape.block_size, shape.record_size)
  files = List.filled_by(file_count, _ => volume.create_file())
  Pair { shape, volume, files, model: List.filled(file_count, Labels()) }
}

fn Pair.step(edit self, step: Step) {
  match step {
    :set(file, name, size, is_odd) => {
      value = List.filled_by(value_sizes[size], i => u8((i + Int(is_odd)) % 251))
      @change(file, names[name], value)
    }
    :remove(file, name) => @change(file, names[name], none)
    :recreate(file) => @recreate(file)
    :copy_labels(source, file) => {
      labels = copy @model[source]
      @recreate(file)
      for name in reverse labels.keys() { @change(file, name, labels[name]) }
    }
  }
}

fn Pair.recreate(edit self, file: Int) {
  @volume.delete_file(@files[file])
  @files[file] = @volume.create_file()
  @model[file].clear()
  @compare()
}

fn Pair.change(edit self, file: Int, name: Text, value: List<u8>?) {
  var wanted = copy @model
  if value is some(bytes) { wanted[file][name] = bytes } else { wanted[file].swap_remove(name) }
  expected: Problem? = match blocks_for(@shape, wanted) {
    none => :too_many_attributes
    some(blocks) => if blocks > @shape.blocks { :no_space } else { none }
  }

  refusal = @refusal_of(file, name, value)
  expect refusal == expected

  // Whatever the layout rule is, it mustn't trap a user whose file is too full.
  if @model[file].get(name) is some(before) and (value?.size else 0) <= before.size {
    expect refusal != :too_many_attributes
  }

  if refusal is some(problem) { @refusals.add(problem) } else { @model = wanted }
  @compare()
}

fn Pair.refusal_of(edit self, file: Int, name: Text, value: List<u8>?) -> Problem? {
  if value is some(bytes) {
    @volume.set(@files[file], name, bytes) catch problem { return problem }
  } else {
    was_there = @volume.remove(@files[file], name) catch problem { return problem }
    expect was_there == @model[file].has(name)
  }

  none
}

fn Pair.compare(self) {
  expect @volume.used_blocks() == blocks_for(@shape, @model)
  expect @volume.free_blocks() == @shape.blocks - @volume.used_blocks()
  for i, file in @files {
    labels = @model[i]
    layout = layout_of(@shape, labels) else panic("the model only keeps what fits")
    expect @volume.names(file) == labels.keys().sorted()
    expect @volume.attribute_block(file).map(block => block.list()) == layout.block(@shape)
    for name in names {
      expect @volume.get(file, name) == labels.get(name)
      expect @volume.place_of(file, name) == labels.get(name).map(_ => layout.place_of(name))
    }
  }
}

type FewBlocks = Int where 0 <= it <= 12
type SmallRecord = Int where 16 <= it <= 128
type Steps = List<Step> where it.size <= 40

test "a volume agrees with the model" (blocks: FewBlocks, record_size: SmallRecord, steps: Steps) {
  var pair = Pair(Shape { blocks, block_size: 128, record_size })
  for step in steps { pair.step(step) }
}

// Generated lists are too short to keep a volume nearly full for long.
test "a crowded volume agrees with the model over a long run" {
  set_time_limit(120s)
  (blocks, block_size, record_size) = each((4, 128, 32), (7, 128, 64), (9, 128, 128), (12, 64, 64))
  var pair = Pair(Shape { blocks, block_size, record_size }), rng = random.new(blocks)
  for _ in 0..1500 {
    file = rng.below(file_count)
    name = rng.below(names.size)
    pair.step(match rng.below(20) {
      0 => :recreate(file)
      1..=2 => :copy_labels(rng.below(file_count), file)
      3..=7 => :remove(file, name)
      else => :set(file, name, rng.below(value_sizes.size), rng.chance(0.2))
    })
  }

  expect pair.refusals == Set.of([Problem.no_space, :too_many_attributes])
  for file in pair.files { pair.volume.delete_file(file) }
  expect pair.volume.used_blocks() == 0
}
