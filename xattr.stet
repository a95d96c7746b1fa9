// Attaches named values to the files of a simulated volume.

pub module

import ./storage/disk { Disk }
import ./storage/draft { Draft }
import ./storage/entries { Entry, Merged, Reader }
import ./storage/layout
import ./storage/placement { Room }
import ./storage/long_values { Exchange, LongValues }
import ./storage/pool { Pool }
import ./storage/records { Records }
import ./storage/trade { Trade }

// Refers to a file. Use it only with the volume that created it.
pub type File = records.File

pub type BlockCount = disk.BlockCount
pub type BlockSize = disk.BlockSize
pub type RecordSize = records.RecordSize

// Where a value is kept.
pub type Place = record | attribute_block | own_blocks

pub type Problem = no_such_file | no_space | too_many_attributes

Problem is Shown {
  fn text(self) -> Text {
    match self {
      :no_such_file => "the file doesn't exist"
      :no_space => "the volume has too few free blocks"
      :too_many_attributes =>
        "the file's names and short values don't fit in its record and one block"
    }
  }
}

pub type Volume {
  records: Records,
  pool: Pool,
  long_values: LongValues,

  // Scratch space for a change. It works from a copy of the file's entries, since it may store one
  // of their values after it has freed the block that held them.
  old_entries: List<u8> = [],
  draft: Draft,
}

// Returns an empty volume that has this many blocks for attributes. A block takes no memory until
// it's used.
pub fn Volume.new(
  blocks: BlockCount,
  block_size: BlockSize = 4096,
  record_size: RecordSize = 128,
) -> Volume {
  require record_size <= block_size

  Volume {
    records: Records(record_size),
    pool: Pool(Disk(blocks, block_size)),
    long_values: LongValues(),
    draft: Draft(block_size),
  }
}

pub fn Volume.used_blocks(self) -> Size { @pool.disk.used }

pub fn Volume.free_blocks(self) -> Size { @pool.disk.free() }

// Returns a new file, which has no attributes. Its record takes none of the volume's blocks.
pub fn Volume.create_file(edit self) -> File { @records.create() }

// Deletes a file and its attributes. It works even if the volume is full.
pub fn Volume.delete_file(edit self, file: File) fails Problem {
  claim fails == not (old self).has_file(file)
  claim if fails { @stores_the_same_as(old self) }
  claim @records.differs_only_in(file, old @records)

  if not @has_file(file) { fail :no_such_file }
  lost = @all_entries(file).filter_map(entry => {
    if entry.is_reference { @long_values.first_block(entry) } else { none }
  })

  trade = Trade { old_block: @records.block(file), new_block: none, values: Exchange { lost } }
  _ = trade.make(edit @pool, edit @long_values)
  @records.delete(file)
}

pub fn Volume.has_file(self, file: File) -> Bool { @records.has(file) }

pub fn Volume.file_count(self) -> Size { @records.file_count() }

// Returns a copy of a value, or none if the file has no attribute of that name.
pub fn Volume.get(self, file: File, name: Str) -> List<u8>? fails Problem {
  if not @has_file(file) { fail :no_such_file }
  entry = try @find(file, name)
  if entry.is_reference { @long_values.read(@pool, entry) } else { copy entry.body }
}

// Returns the names of a file's attributes, in the order of their bytes.
pub fn Volume.names(self, file: File) -> List<Text> fails Problem {
  if not @has_file(file) { fail :no_such_file }
  @all_entries(file).map(entry => {
    copy (entry.name.utf8() else panic("a name was a Str when it was set"))
  })
}

// Returns where a value is kept for now. A change to the file's other attributes can move it.
pub fn Volume.place_of(self, file: File, name: Str) -> Place? fails Problem {
  if not @has_file(file) { fail :no_such_file }
  if (try @find(file, name)).is_reference { return :own_blocks }
  in_record = Reader(@records.entries(file)).find(name) is not none
  if in_record { :record } else { :attribute_block }
}

// Returns all the bytes of a file's attribute block, or none if it doesn't need one.
pub fn Volume.attribute_block(self, file: File) -> [u8]? fails Problem {
  if not @has_file(file) { fail :no_such_file }
  @pool.disk.only_block(try @records.block(file))
}

// Adds an attribute or replaces its value. If it fails, nothing has changed.
pub fn Volume.set(edit self, file: File, name: Str, value: [u8]) fails Problem {
  claim if fails { @stores_the_same_as(old self) }
  claim @records.differs_only_in(file, old @records)

  if not @has_file(file) { fail :no_such_file }
  @change(file, name, value)
}

// Removes an attribute, and returns whether the file had it. If it fails, nothing has changed.
// It can fail with :no_space, since a file that stops sharing a block may need one of its own.
pub fn Volume.remove(edit self, file: File, name: Str) -> ignorable Bool fails Problem {
  claim if fails { @stores_the_same_as(old self) }
  claim @records.differs_only_in(file, old @records)

  if not @has_file(file) { fail :no_such_file }
  if @find(file, name) is none { return false }
  @change(file, name, none)
  true
}

// Whether two volumes are identical apart from their scratch space.
pub spec fn Volume.stores_the_same_as(self, other: Volume) -> Bool {
  identical(self, Volume { ..other, old_entries: @old_entries, draft: @draft })
}

fn Volume.find(self, file: File, name: [u8]) -> Entry? {
  from self

  Reader(@records.entries(file)).find(name) else Reader(@block_entries(file)).find(name)
}

fn Volume.all_entries(self, file: File) -> Merged {
  entries.merge(@records.entries(file), @block_entries(file))
}

fn Volume.block_entries(self, file: File) -> [u8] {
  block = @records.block(file) else return []
  entries.in_block(@pool.disk.only_block(block))
}

// Gives a name a value, or with none, removes it.
fn Volume.change(edit self, file: File, name: Str, value: [u8]?) fails Problem {
  if not @change_within_record(file, name, value) { @rearrange(file, name, value) }
}

// A shortcut for a file whose values are all in its record, both before and after the change. For
// any other, it returns false and changes nothing.
fn Volume.change_within_record(edit self, file: File, name: [u8], value: [u8]?) -> Bool {
  if @records.block(file) is not none { return false }
  current = Reader(@records.entries(file))
  (start, end) = current.span_among_short_values(name) else return false
  entry = value.map(body => Entry(name, body))
  new_size = current.rest.size - (end - start) + (entry?.size() else 0)
  if new_size > @records.spare_size() { return false }
  @records.splice(file, start, end, entry)
  true
}

// Makes a change by laying out all of the file's attributes again.
fn Volume.rearrange(edit self, file: File, name: Str, value: [u8]?) fails Problem {
  claim if fails { @stores_the_same_as(old self) }
  claim @records.differs_only_in(file, old @records)

  old_block = @records.block(file)
  in_record = @records.entries(file).size
  @old_entries.clear()
  @old_entries.extend(@records.entries(file))
  if old_block is some(block) {
    @old_entries.extend(entries.in_block(@pool.disk.only_block(block)))
  }

  merged = entries.merge(@old_entries[..in_record], @old_entries[in_record..])
  var (attributes, replaced) = layout.with_change(merged, name, value, proof_only([]))
  room = Room {
    record: @records.spare_size(),
    block: @pool.disk.block_size - entries.block_header_size,
  }

  if not layout.arrange(edit attributes, room) { fail :too_many_attributes }
  var exchange = @draft.write(attributes, @long_values, @pool)
  if replaced is some(entry) and entry.is_reference {
    exchange.lost.push(@long_values.first_block(entry))
  }

  new_block = @draft.block_bytes().map(bytes => @pool.look_up(:attribute_block, bytes))
  trade = Trade { old_block, new_block, values: exchange }
  if trade.growth(@pool) > @pool.disk.free() { fail :no_space }

  // Nothing has changed so far, and nothing fails from here on.
  @records.set_block(file, trade.make(edit @pool, edit @long_values))
  @records.set_entries(file, @draft.record_entries())
}
