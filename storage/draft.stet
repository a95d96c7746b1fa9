// A file's new entries, which are written here before anything on the volume changes. One draft is
// reused for every change.

import ./disk { BlockSize }
import ./entries { Entry, block_header_size, with_block_header }
import ./footprint { bytes_in, long_count }
import ./layout { Attribute, places_of }
import ./long_values { Exchange, LongValues, long_value, losses, stands_for }
import ./placement { Placed, size_in }
import ./pool { Contents, Pool }

pub type Draft {
  record: List<u8>,
  record_used: Size = 0,
  block: List<u8>,
  block_used: Size = block_header_size,
}
  claim @record_used <= @record.size and block_header_size <= @block_used <= @block.size
  claim @record.size == @block.size <= 65_536

// A record is never larger than a block.
pub fn Draft.new(block_size: BlockSize) -> Draft {
  claim result.block_size() == block_size

  Draft { record: List.filled(block_size, u8(0)), block: List.filled(block_size, u8(0)) }
}

pub spec fn Draft.block_size(self) -> Int { @block.size }

// How many of these attributes refer to some contents, before they're moved.
pub spec fn reference_count(attributes: [Attribute], contents: Contents) -> Int {
  attributes.count(each => each.entry.is_reference and long_value(each.label.value) == contents)
}

// Whether an exchange swaps these attributes' references for the ones that they're to have.
pub spec fn is_exchange_for(exchange: Exchange, attributes: [Attribute], pool: Pool) -> Bool {
  exchange.is_current(pool)
    and exchange.gained.size + exchange.lost.size <= attributes.size
    and every contents: Contents {
      had = reference_count(attributes, contents)
      losses(exchange.lost, pool, contents) <= had
        and had + exchange.net_gain(pool, contents) == long_count(places_of(attributes), contents)
    }
}

pub spec fn Draft.can_write(self, attributes: [Attribute], values: LongValues, pool: Pool) -> Bool {
  places = places_of(attributes)
  max(size_in(places, true), size_in(places, false)) <= @block_size() - block_header_size
    and values.agrees_with(pool)
    and every each in attributes {
      (not each.is_long or each.label.value.size > 0) and stands_for(each.entry, each.label, pool)
    }
}

pub spec fn Draft.has(self, places: [Placed]) -> Bool {
  @record_entries() == bytes_in(places, in_record: true)
    and @block_bytes() == footprint.block_of(places)?.bytes
}

// Replaces the draft with attributes that have been arranged. Returns the long values that the file
// gains and loses as values move between entries and their own blocks.
pub fn Draft.write(edit self, attributes: [Attribute], values: LongValues, pool: Pool) -> Exchange {
  from attributes
  proved require @can_write(attributes, values, pool)
  claim @has(places_of(attributes))
  claim is_exchange_for(result, attributes, pool) and @block_size() == (old self).block_size()

  @record_used = 0
  @block_used = block_header_size
  var exchange = Exchange {}
  for i, attribute in attributes {
    invariant @block_size() == (old self).block_size()
    invariant @written(true) == bytes_in(places_of(attributes)[..i], true)
    invariant @written(false) == bytes_in(places_of(attributes)[..i], false)
    invariant is_exchange_for(exchange, attributes[..i], pool)

    proof footprint.one_more_is_written(places_of(attributes), i, true)
    proof footprint.one_more_is_written(places_of(attributes), i, false)
    entry = attribute.entry
    if attribute.is_long == entry.is_reference {
      @add(entry, attribute.in_record)
    } else if attribute.is_long {
      gained = values.look_up(pool, entry.body)
      exchange.gained.push(gained)
      body = entries.reference(entry.body.size, gained.digest)
      prove Entry.referring(entry.name, body) == attribute.place().entry()
      @add(Entry.referring(entry.name, body), attribute.in_record)
    } else {
      proof long_values.a_reference_leads_to_its_value(values, pool, attribute.label)
      exchange.lost.push(values.first_block(entry))
      prove Entry(entry.name, attribute.label.value) == attribute.place().entry()
      @add(Entry(entry.name, values.read(pool, entry)), attribute.in_record)
    }
  }

  @write_block_header()
  exchange
}

// The same, for a file that's new to its volume. It has no long values there to lose, and it gains
// all of its own and not just those that move, so the exchange doesn't apply.
pub inline fn Draft.write_new_file(
  edit self,
  attributes: [Attribute],
  values: LongValues,
  pool: Pool,
) {
  proved require @can_write(attributes, values, pool)
  claim @has(places_of(attributes)) and @block_size() == (old self).block_size()

  _ = @write(attributes, values, pool)
}

pub fn Draft.record_entries(self) -> [u8] { @record[..@record_used] }

// Returns the attribute block without the zeros at its end, or none if it would have no entries.
pub fn Draft.block_bytes(self) -> [u8]? {
  if @block_used > block_header_size { @block[..@block_used] } else { none }
}

fn Draft.add(edit self, entry: Entry, in_record: Bool) {
  proved require @written(in_record).size + entry.size() <= @block_size() - block_header_size
  claim @written(in_record) == (old self).written(in_record) + entry.bytes()
  claim @written(not in_record) == (old self).written(not in_record)
  claim @block_size() == (old self).block_size()

  if in_record {
    @record_used += entry.write(edit @record[@record_used..])
  } else {
    @block_used += entry.write(edit @block[@block_used..])
  }
}

fn Draft.write_block_header(edit self) {
  claim @block[..@block_used] == with_block_header((old self).written(in_record: false))
  claim @block_size() == (old self).block_size()

  @block.store_le16(0, u16(@block_used - block_header_size))
}

spec fn Draft.written(self, in_record: Bool) -> [u8] {
  if in_record { @record[..@record_used] } else { @block[block_header_size..@block_used] }
}
