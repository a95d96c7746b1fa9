// Terms and lemmas for a list of bytes that's divided into chunks of one size, as the disk's blocks
// and the table of records are. They keep multiplication out of the other proofs.

pub spec fn chunk_at(bytes: [u8], index: Int, size: Int) -> [u8] {
  opaque
  start = index * size
  if 0 <= start <= start + size <= bytes.size { bytes[start..start + size] } else { [] }
}

pub spec fn padded(bytes: [u8], size: Int) -> [u8] {
  bytes + repeated_byte(0, max(size - bytes.size, 0))
}

pub proof fn chunk_is_inside(index: Int, count: Int, size: Int) {
  require 0 <= index < count, size > 0
  claim 0 <= index * size and index * size + size <= count * size
}

pub proof fn other_chunks_stay(before: [u8], after: [u8], count: Int, index: Int, size: Int) {
  require 0 <= index < count, size > 0, before.size == count * size, after.size == before.size
  require every at in 0..before.size {
    index * size <= at < index * size + size or after[at] == before[at]
  }

  claim every i in 0..count {
    i == index or chunk_at(after, i, size) == chunk_at(before, i, size)
  }
}
