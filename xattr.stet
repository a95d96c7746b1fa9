// Attaches named values to the files of a simulated volume. This file has the volume itself, and
// the calls that manage its files. The other calls are in the parts below, each with its workings.

pub module

part reading
part changing
part removing
part saving
part opening
part building
part terms
part proofs/building
part proofs/equivalence
part proofs/opening
part proofs/removing
part proofs/saving
part proofs/xattr

// This covers the modules in storage/ too.
must only panic explicitly

import ./storage/chunks { padded }
import ./storage/disk { BlockNumber, Disk }
import ./storage/draft { Draft }
import ./storage/entries { Entry, Merged, Reader }
import ./storage/footprint { block_of, bytes_in, long_count, needs, place_named }
import ./storage/image { Body, Header, SavedCopy, SavedRecord, contents_of }
import ./storage/labels { changed, is_ordered, span_of, value_in }
import ./storage/layout { Attribute }
import ./storage/long_values { Exchange, Gained, LongValues, long_value, losses, stands_for }
import ./storage/placement { Placed, Room, fits, placed }
import ./storage/pool { Contents, Lookup, Pool }
import ./storage/records { Record, Records }
import ./storage/seal
import ./storage/snapshot { NumberedFile, Snapshot, needs_of }
import ./storage/space { distinct }
import ./storage/trade { Trade, serves }

// Refers to a file. Use it only with the volume that created it.
pub type File = records.File

// Names a file for good. A volume's first file is 1, and no number is given out twice.
pub type FileNumber = u64

pub type BlockCount = disk.BlockCount
pub type BlockSize = disk.BlockSize
pub type RecordSize = records.RecordSize

// A name and its value, as claims see them.
pub type Label = labels.Label

// Where a value is kept.
pub type Place = record | attribute_block | own_blocks

// Why bytes can't be opened: :damaged, :unknown_version or :invalid.
pub type ImageProblem = seal.ImageProblem

pub type Problem = no_such_file | no_space | too_many_attributes

Problem is Shown {
  fn text(self) -> Text {
    match self {
      :no_such_file => "the file doesn't exist"
      :no_space => "the volume has too few free blocks"
      :too_many_attributes =>
        "the file's names and short values don't fit in its record and one block"
    }
  }
}

pub type Volume {
  records: Records,
  pool: Pool,
  long_values: LongValues,

  // Scratch space for a change. It works from a copy of the file's entries, since it may store one
  // of their values after it has freed the block that held them.
  old_entries: List<u8> = [],
  draft: Draft,

  // The labels that each record stands for. Only proofs keep them.
  labels_by_record: ProofOnly<List<List<Label>>> = proof_only([]),
}
  claim @draft.block_size() == @pool.disk.block_size
  claim @records.record_size <= @pool.disk.block_size
  claim @long_values.agrees_with(@pool)

  // Each file's record and block have the bytes that its labels alone decide.
  claim @labels_by_record.size == @records.all.size
  claim are_stored(@labels_by_record, @records.all, @pool, room_of(@records, @pool))

  // Each block and long value is stored once, and counts just the files and attributes that use it.
  claim serves(@pool, all_needs(@labels_by_record, room_of(@records, @pool)))

// Returns an empty volume that has this many blocks for attributes. A block takes no memory until
// it's used.
pub fn Volume.new(
  blocks: BlockCount,
  block_size: BlockSize = 4096,
  record_size: RecordSize = 128,
) -> Volume {
  require record_size <= block_size
  claim result.used_blocks() == 0 and result.free_blocks() == blocks
  claim result.room() == Room { record: record_size - 14, block: block_size - 2 }
  claim result.file_count() == 0 and every file: File { not result.has_file(file) }
  claim result.last_number() == 0

  Volume {
    records: Records(record_size),
    pool: Pool(Disk(blocks, block_size)),
    long_values: LongValues(),
    draft: Draft(block_size),
  }
}

pub fn Volume.used_blocks(self) -> Size {
  claim result == @blocks_for(@labels_by_record)

  @pool.disk.used
}

pub fn Volume.free_blocks(self) -> Size {
  claim result == @pool.disk.capacity - @used_blocks()

  @pool.disk.free()
}

// Returns a new file, which has no attributes. Its record takes none of the volume's blocks.
pub fn Volume.create_file(edit self) -> File {
  claim terminates
  claim never panics except [records.numbers_ran_out]
  claim @has_file(result) and @labels(result).size == 0
  claim not (old self).has_had(result) and @has_had(result)
  claim @differs_only_in(result, old self) and @used_blocks() == (old self).used_blocks()
  claim @file_count() == (old self).file_count() + 1
  claim number_of(result) == @last_number() == (old self).last_number() + 1

  file = @records.create()
  @labels_by_record = proof_only(
    if file.position == @labels_by_record.size {
      @labels_by_record + [no_labels()]
    } else {
      @labels_by_record
    }
  )
  proof a_new_record_keeps_the_claims(old self, @records.all, @labels_by_record, file.position)
  file
}

// Deletes a file and its attributes. It works even if the volume is full.
pub fn Volume.delete_file(edit self, file: File) fails Problem {
  claim terminates
  claim never panics
  claim if (old self).has_file(file) { succeeds } else { fails :no_such_file }
  claim if fails { @stores_the_same_as(old self) }
  claim not @has_file(file) and @file_count() == (old self).file_count() - Int(succeeds)
  claim @differs_only_in(file, old self) and @records.differs_only_in(file, old @records)

  if not @has_file(file) { fail :no_such_file }
  values = Exchange { lost: @long_values_of(file) }
  deletion = Trade { old_block: @records.block(file), new_block: none, values }
  proof each_long_value_is_lost(deletion.values.lost, @places(file), @pool)
  proof a_trade_is_for(self, file, no_labels(), deletion)
  _ = deletion.make(edit @pool, edit @long_values)
  @records.delete(file)
  @labels_by_record = proof_only(@labels_by_record.with_item_at(file.position, no_labels()))
  proof a_change_keeps_the_claims(old self, file, no_labels(), @records.all, @pool)
}

pub fn Volume.has_file(self, file: File) -> Bool { @records.has(file) }

pub fn Volume.file_count(self) -> Size { @records.file_count() }

pub fn Volume.file_number(self, file: File) -> FileNumber fails Problem {
  claim terminates
  claim never panics
  claim if @has_file(file) { succeeds and result == number_of(file) } else { fails :no_such_file }

  if not @has_file(file) { fail :no_such_file }
  records.number_of(file)
}

// Returns the file that has a number, or none if it has been deleted or is yet to be created.
pub fn Volume.find_file(self, number: FileNumber) -> File? {
  claim terminates
  claim never panics
  claim every file: File {
    (result == file) == (@has_file(file) and number_of(file) == number)
  }

  @records.find(number)
}

// Returns the files in the order of their numbers.
pub fn Volume.list_files(self) -> List<File> {
  claim terminates
  claim never panics
  claim result == @records.listed() and every file: File { result.has(file) == @has_file(file) }
  claim every j in 0..result.size {
    every i in 0..j { number_of(result[i]) < number_of(result[j]) }
  }

  @records.files()
}

fn room_of(table: Records, blocks: Pool) -> Room {
  Room { record: table.spare_size(), block: blocks.disk.block_size - entries.block_header_size }
}
