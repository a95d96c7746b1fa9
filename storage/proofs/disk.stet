// The terms in which a Disk's claims tie its links and bytes to its notes.

part of disk

spec fn is_free_list(
  list: [BlockNumber],
  first: BlockNumber,
  links: [BlockNumber],
  notes: [Note],
) -> Bool {
  first == (list.get(0) else no_block)
    and (every j in 0..list.size {
      every i in 0..j { list[i] != list[j] }
    })
    and every i, number in list {
      1 <= number <= notes.size
        and notes[number - 1].rest.size == 0
        and links.get(number - 1) == (list.get(i + 1) else no_block)
    }
}

// A block has only one before it, so no two chains can share one.
spec fn are_chained(notes: [Note], links: [BlockNumber], block_size: BlockSize) -> Bool {
  notes.size == links.size and every i, note in notes {
    if note.rest.size > block_size {
      1 <= links[i] <= notes.size
        and notes[links[i] - 1].previous == i + 1
        and notes[links[i] - 1].rest == note.rest[block_size..]
    } else {
      note.rest.size == 0 or links[i] == no_block
    }
  }
}

spec fn are_written(notes: [Note], bytes: [u8], block_size: BlockSize) -> Bool {
  every i, note in notes {
    chunk_at(bytes, i, block_size) == first_block_of(note.rest, block_size)
  }
}

spec fn first_block_of(bytes: [u8], block_size: BlockSize) -> [u8] {
  padded(bytes[..min(bytes.size, block_size)], block_size)
}

spec fn Disk.rest_from(self, number: BlockNumber) -> [u8] {
  if @notes.get(Int(number) - 1) is some(note) { note.rest } else { [] }
}

spec fn with_previous(notes: [Note], number: BlockNumber, previous: BlockNumber) -> [Note] {
  note = notes.get(Int(number) - 1) else return notes
  notes.with_item_at(Int(number) - 1, Note { ..note, previous })
}
