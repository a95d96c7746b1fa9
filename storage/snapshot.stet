// All that a volume's callers can see of it, and the image that it has. It's written for claims.

import ./disk { BlockCount, BlockSize }
import ./footprint { block_of, bytes_in, needs }
import ./image { Header, Outline, Row }
import ./labels { Label, is_ordered }
import ./placement { Room, digest_of, fits, placed }
import ./pool { Contents }
import ./records { RecordSize }
import ./space { distinct }

pub spec data NumberedFile { number: u64, labels: List<Label> }

pub spec fn NumberedFile.is_possible(self, room: Room) -> Bool {
  @number > 0 and is_ordered(@labels) and fits(placed(@labels, room), room)
}

pub spec fn are_in_order(files: [NumberedFile]) -> Bool {
  every j in 0..files.size {
    every i in 0..j { files[i].number < files[j].number }
  }
}

// The files are in order of number.
pub spec data Snapshot {
  blocks: BlockCount,
  block_size: BlockSize,
  record_size: RecordSize,
  last_number: u64,
  files: List<NumberedFile>,
}

pub spec fn Snapshot.room(self) -> Room {
  Room { record: @record_size - 14, block: @block_size - 2 }
}

pub spec fn needs_of(files: [NumberedFile], room: Room) -> [Contents] {
  files.flat_map(file => needs(placed(file.labels, room)))
}

pub spec fn Snapshot.copies(self) -> [Contents] { distinct(needs_of(@files, @room())) }

pub spec fn Snapshot.outline(self) -> Outline {
  opaque

  claim result.header == @header() and result.copies == @copies()
  claim result.rows.size == @files.size
    and every i, file in @files { result.rows[i] == row_of(file, @copies(), @room()) }

  rows = @files.map(file => row_of(file, @copies(), @room()))
  Outline { header: @header(), copies: @copies(), rows }
}

pub spec fn Snapshot.header(self) -> Header {
  Header {
    blocks: @blocks,
    block_size: @block_size,
    record_size: @record_size,
    last_number: @last_number,
    copy_count: u32(@copies().size.floor_mod(1 << 32)),
    file_count: u64(@files.size.floor_mod(1 << 64)),
  }
}

pub spec fn row_of(file: NumberedFile, copies: [Contents], room: Room) -> Row {
  list = placed(file.labels, room)
  block = if block_of(list) is some(contents) { number_among(copies, contents) } else { 0 }
  Row { number: file.number, block, entries: bytes_in(list, in_record: true) }
}

pub spec fn number_among(copies: [Contents], contents: Contents) -> Int {
  opaque

  claim if copies.has(contents) { 0 < result <= copies.size and copies[result - 1] == contents }

  if copies.find_where(each => each == contents) is some(at) { at + 1 } else { 0 }
}

pub proof fn some_file_needs_it(files: [NumberedFile], room: Room, contents: Contents) {
  claim needs_of(files, room).has(contents)
    == files.any(file => needs(placed(file.labels, room)).has(contents))
}

// Whether it keeps the rules that every volume's snapshot does.
pub spec fn Snapshot.is_possible(self) -> Bool {
  @record_size <= @block_size
    and are_in_order(@files)
    and (every file in @files { file.is_possible(@room()) and file.number <= @last_number })
    and can_all_be_stored(@copies(), @blocks, @block_size)
}

pub spec fn can_all_be_stored(copies: [Contents], blocks: Int, block_size: BlockSize) -> Bool {
  space.has_no_repeats(copies)
    and space.blocks_for(copies, block_size) <= blocks
    and (every each in copies { each.bytes.size > 0 })
    and every a in copies {
      every b in copies { not collide(a, b) }
    }
}

pub spec fn collide(a: Contents, b: Contents) -> Bool {
  a != b
    and a.kind == :long_value
    and b.kind == :long_value
    and digest_of(a.bytes) == digest_of(b.bytes)
}

pub proof fn a_file_has_its_copies(whole: Snapshot, i: Int) {
  require 0 <= i < whole.files.size
  claim every each in needs(placed(whole.files[i].labels, whole.room())) {
    whole.copies().has(each)
  } by {
    some_file_needs_it(whole.files, whole.room(), each)
  }
}
