// Saves a volume as an image.

part of xattr

// Returns the whole volume as bytes, which depend only on its sizes, the last number that it gave
// out, and each file's number and attributes.
pub fn Volume.save(self) -> List<u8> {
  claim terminates
  claim never panics
  claim @has_image(result)

  proof the_copies_are_what_is_stored(self)
  files = @records.files()
  copies = @copies_used_by(files)
  header = Header {
    blocks: @pool.disk.capacity,
    block_size: @pool.disk.block_size,
    record_size: @records.record_size,
    last_number: @records.last_number,
    copy_count: u32(copies.firsts.size),
    file_count: u64(files.size),
  }

  var out = seal.blank()
  image.put_header(edit out, header)
  @put_copies(edit out, copies)
  @put_records(edit out, files, copies)
  seal.write(edit out)
  out
}

// An image numbers its copies in the order that its files first use them, since the blocks that
// they're in depend on the volume's history.
type Copies { firsts: List<BlockNumber> = [], numbers: Map<BlockNumber, Size> = Map() }
  claim every i, first in @firsts { @numbers.get(first) == i + 1 }
  claim every first: BlockNumber { @numbers.has(first) == @firsts.has(first) }

fn Copies.add(edit self, first: BlockNumber) {
  claim @firsts == if (old @firsts).has(first) { old @firsts } else { old @firsts + [first] }

  if @numbers.has(first) { return }
  @firsts.push(first)
  @numbers[first] = @firsts.size
}

fn Volume.copies_used_by(self, files: [File]) -> Copies {
  proved require files == @records.listed()
  claim are_copies_of(result.firsts, @snapshot().copies(), @pool)

  var copies = Copies {}
  for i, file in files {
    spec earlier = needs_of(@numbered_files()[..i], @room())

    invariant are_copies_of(copies.firsts, distinct(earlier), @pool)

    spec wanted = needs(@places(file))
    for j, first in @copies_of(file) {
      invariant are_copies_of(copies.firsts, distinct(earlier + wanted[..j]), @pool)

      proof one_more_copy(copies.firsts, earlier + wanted[..j], first, wanted[j], @pool)
      copies.add(first)
    }
  }

  copies
}

fn Volume.copies_of(self, file: File) -> List<BlockNumber> {
  proved require @records.lists(file)
  claim are_copies_of(result, needs(@places(file)), @pool)

  proof a_file_is_stored(self, file)
  var firsts = @long_values_of(file)
  if @records.block(file) is some(block) { firsts.push(block) }
  firsts
}

fn Volume.put_copies(self, edit out: List<u8>, copies: Copies) {
  spec list = @snapshot().copies()
  proved require are_copies_of(copies.firsts, list, @pool)
  claim out == old out + image.copies_bytes(list, @pool.disk.block_size)

  for i, first in copies.firsts {
    invariant out == old out + image.copies_bytes(list[..i], @pool.disk.block_size)

    prove @pool.copy_of(list[i]) == first
    image.put_copy(edit out, @pool, first)
  }
}

fn Volume.put_records(self, edit out: List<u8>, files: [File], copies: Copies) {
  spec rows = @snapshot().outline().rows
  proved require files == @records.listed(),
    are_copies_of(copies.firsts, @snapshot().copies(), @pool)
  claim out == old out + image.rows_bytes(rows, @records.record_size)

  for i, file in files {
    invariant out == old out + image.rows_bytes(rows[..i], @records.record_size)

    record = @saved_record(file, copies)
    prove record.row() == rows[i]
    image.put_record(edit out, record, @records.record_size)
  }
}

fn Volume.saved_record(self, file: File, copies: Copies) -> SavedRecord {
  from self
  spec numbered = NumberedFile { number: number_of(file), labels: @labels(file) }
  proved require @records.lists(file), are_copies_of(copies.firsts, @snapshot().copies(), @pool)
  claim result.row() == snapshot.row_of(numbered, @snapshot().copies(), @room())
  claim result.entries.size <= @records.spare_size()

  proof a_file_is_stored(self, file)
  proof the_copies_are_what_is_stored(self)
  SavedRecord {
    number: records.number_of(file),
    block: if @records.block(file) is some(block) { u32(copies.numbers[block]) } else { 0 },
    entries: @records.entries(file),
  }
}
