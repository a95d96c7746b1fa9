// How a record's bytes are tied to what they say.

part of records

spec fn Record.is_written_as(self, bytes: [u8]) -> Bool {
  opaque
  header_size + @entries.size <= bytes.size <= 65_536
    and bytes.load_le64(0) == @number
    and @block != no_block
    and bytes.load_le32(block_offset) == (@block else no_block)
    and bytes.load_le16(used_offset) == @entries.size
    and bytes[header_size..] == padded(@entries, bytes.size - header_size)
}

// No list is longer than 1 << 48.
pub proof fn records_are_few(table: Records) { claim table.all.size <= 1 << 44 }

pub proof fn each_file_is_listed_once(table: Records) {
  claim table.listed().size == table.file_count()

  positions_are_counted(table.listed().map(file => Int(file.position)), table.all)
}

proof fn positions_are_counted(positions: [Int], all: [Record]) {
  require every j in 0..positions.size {
    every i in 0..j { positions[i] != positions[j] }
  }

  require every position in positions { 0 <= position < all.size and all[position].number > 0 }
  require every position, record in all { record.number == 0 or positions.has(position) }
  decreases positions.size
  claim positions.size == all.count(record => record.number > 0)

  if positions.last() is some(last) {
    positions_are_counted(positions[..positions.size - 1], all.with_item_at(last, Record {}))
  }
}
