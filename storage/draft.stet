// A file's new entries, which are written here before anything on the volume changes. One draft is
// reused for every change.

import ./entries { Entry, block_header_size }
import ./layout { Attribute }
import ./long_values { Exchange, LongValues }
import ./pool { Pool }

pub type Draft { record: List<u8>, record_used: Size = 0, block: List<u8>, block_used: Size = 0 }

// A record is never larger than a block.
pub fn Draft.new(block_size: Size) -> Draft {
  Draft { record: List.filled(block_size, u8(0)), block: List.filled(block_size, u8(0)) }
}

// Replaces the draft with attributes that have been arranged. Returns the long values that the file
// gains and loses as values move between entries and their own blocks.
pub fn Draft.write(edit self, attributes: [Attribute], values: LongValues, pool: Pool) -> Exchange {
  from attributes

  @record_used = 0
  @block_used = block_header_size
  var exchange = Exchange {}
  for attribute in attributes {
    entry = attribute.entry
    if attribute.is_long == entry.is_reference {
      @add(entry, attribute.in_record)
    } else if attribute.is_long {
      gained = values.look_up(pool, entry.body)
      exchange.gained.push(gained)
      body = entries.reference(entry.body.size, gained.digest)
      @add(Entry.referring(entry.name, body), attribute.in_record)
    } else {
      exchange.lost.push(values.first_block(entry))
      @add(Entry(entry.name, values.read(pool, entry)), attribute.in_record)
    }
  }

  @block.store_le16(0, u16(@block_used - block_header_size))
  exchange
}

fn Draft.add(edit self, entry: Entry, in_record: Bool) {
  if in_record {
    @record_used += entry.write(edit @record[@record_used..])
  } else {
    @block_used += entry.write(edit @block[@block_used..])
  }
}

pub fn Draft.record_entries(self) -> [u8] { @record[..@record_used] }

// Returns the attribute block without the zeros at its end, or none if it would have no entries.
pub fn Draft.block_bytes(self) -> [u8]? {
  if @block_used > block_header_size { @block[..@block_used] } else { none }
}
