// Decides where each of a file's attributes goes. The answer depends only on their sizes and the
// order of their names, and never on where they were before. That's why one set of attributes
// always gives the same bytes, and why changing one attribute can move another.

import ./entries { Entry, Merged, reference_size }

// Few files have more attributes than this, so their list seldom has to grow.
const typical_count = 32

// How many bytes of entries fit in each place.
pub data Room { record: Size, block: Size }

// An entry as it is now, and where it's to go. A long value is one that gets its own blocks, and
// leaves a reference in the record or the attribute block.
pub type Attribute {
  pub readonly entry: Entry,
  pub readonly is_long: Bool = false,
  pub readonly in_record: Bool = false,

  // The size that its entry will have.
  size: Size,
}

fn Attribute.new(entry: Entry) -> Attribute {
  Attribute { entry, size: entries.header_size + entry.name.size + entry.value_size() }
}

fn Attribute.make_long(edit self) {
  @is_long = true
  @size = entries.header_size + @entry.name.size + reference_size
}

// Lists a file's attributes as they'll be once a name has this value, or with none, is removed.
// Also returns the entry that the name had.
pub fn with_change(old_entries: Merged, name: [u8], value: [u8]?) -> (List<Attribute>, Entry?) {
  var attributes = List<Attribute>(), replaced: Entry? = none
  attributes.reserve(typical_count)
  for entry in copy old_entries {
    if entry.name == name { replaced = entry } else { attributes.push(Attribute(entry)) }
  }

  if value is some(body) {
    at = attributes.partition_point(attribute => attribute.entry.name.less(name))
    attributes.insert(at, Attribute(Entry(name, body)))
  }

  (attributes, replaced)
}

// Places attributes that are in the order of their names, or returns false if they don't fit.
// Values get their own blocks one at a time, longest first, until the rest fit.
pub fn arrange(edit attributes: [Attribute], room: Room) -> Bool {
  tested claim if result {
    attributes.filter(each => each.in_record).sum(each => each.size) <= room.record
      and attributes.filter(each => not each.in_record).sum(each => each.size) <= room.block
  }

  // These would be the first to go, and taking them now usually saves the sort.
  never_fits = max(max(room.record, room.block), reference_size)
  for edit attribute in attributes {
    if attribute.entry.value_size() > never_fits { attribute.make_long() }
  }

  if fill_record(edit attributes, room.record) <= room.block { return true }

  var total = attributes.sum(attribute => attribute.size)
  for i in attributes.sorted_indexes((a, b) => a.entry.value_size() > b.entry.value_size()) {
    if attributes[i].is_long { continue }
    saving = attributes[i].entry.value_size() - reference_size
    if saving <= 0 { break }
    attributes[i].make_long()
    total -= saving
    if total > room.record + room.block { continue }
    if fill_record(edit attributes, room.record) <= room.block { return true }
  }

  false
}

// Gives the record the smallest entries that fit, with earlier names first among those of one size.
// Returns the size of the rest. With this order, that can't grow when an entry shrinks or goes.
fn fill_record(edit attributes: [Attribute], room: Size) -> Int {
  total = attributes.sum(attribute => attribute.size)

  // In place of a sort, this searches for the largest size up to which all entries fit.
  var low = if total <= room { room } else { 0 }, high = room
  while low < high {
    middle = (low + high + 1) / 2
    if size_of_those_up_to(attributes, middle) <= room { low = middle } else { high = middle - 1 }
  }

  // Some of the next size may fit too.
  var used = size_of_those_up_to(attributes, low)
  for edit attribute in attributes {
    size = attribute.size
    fits_too = size == low + 1 and used + size <= room
    if fits_too { used += size }
    attribute.in_record = size <= low or fits_too
  }

  total - used
}

fn size_of_those_up_to(attributes: [Attribute], limit: Int) -> Int {
  attributes.sum(attribute => if attribute.size <= limit { attribute.size } else { 0 })
}
