// Saves a volume as an image.

part of xattr

// Returns the whole volume as bytes, which depend only on its sizes, the last number that it gave
// out, and each file's number and attributes.
pub fn Volume.save(self) -> List<u8> {
  files = @list_files()
  copies = @copies_used_by(files)
  header = Header {
    blocks: @pool.disk.capacity,
    block_size: @pool.disk.block_size,
    record_size: @records.record_size,
    last_number: @records.last_serial,
    copy_count: u32(copies.firsts.size),
    file_count: u64(files.size),
  }

  var out = seal.blank()
  image.put_header(edit out, header)
  for first in copies.firsts { image.put_copy(edit out, @pool, first) }
  for file in files {
    record = SavedRecord {
      number: records.serial_of(file),
      block: if @records.block(file) is some(block) { copies.numbers[block] } else { 0 },
      entries: @records.entries(file),
    }

    image.put_record(edit out, record, header.record_size)
  }

  seal.write(edit out)
  out
}

// An image numbers its copies in the order that its files first use them, since the blocks that
// they're in depend on the volume's history.
data Copies { firsts: List<BlockNumber> = [], numbers: Map<BlockNumber, u32> = Map() }

fn Copies.add(edit self, first: BlockNumber) {
  if @numbers.has(first) { return }
  @firsts.push(first)
  @numbers[first] = u32(@firsts.size)
}

fn Volume.copies_used_by(self, files: [File]) -> Copies {
  proved require every file in files { @records.lists(file) }

  var copies = Copies {}
  for file in files {
    for first in @long_values_of(file) { copies.add(first) }
    if @records.block(file) is some(block) { copies.add(block) }
  }

  copies
}
