// A file's new entries, which are written here before anything on the volume changes. One draft is
// reused for every change.

import ./entries { block_header_size }
import ./layout { Attribute }

pub type Draft { record: List<u8>, record_used: Size = 0, block: List<u8>, block_used: Size = 0 }

// A record is never larger than a block.
pub fn Draft.new(block_size: Size) -> Draft {
  Draft { record: List.filled(block_size, u8(0)), block: List.filled(block_size, u8(0)) }
}

// Replaces the draft with attributes that have been arranged.
pub fn Draft.write(edit self, attributes: [Attribute]) {
  @record_used = 0
  @block_used = block_header_size
  for attribute in attributes {
    if attribute.in_record {
      @record_used += attribute.entry.write(edit @record[@record_used..])
    } else {
      @block_used += attribute.entry.write(edit @block[@block_used..])
    }
  }

  @block.store_le16(0, u16(@block_used - block_header_size))
}

pub fn Draft.record_entries(self) -> [u8] { @record[..@record_used] }

// Returns the attribute block without the zeros at its end, or none if it would have no entries.
pub fn Draft.block_bytes(self) -> [u8]? {
  if @block_used > block_header_size { @block[..@block_used] } else { none }
}
