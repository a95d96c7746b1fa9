// Decides where each of a file's attributes goes. The answer depends only on their sizes and the
// order of their names, and never on where they were before. That's why one set of attributes
// always gives the same bytes, and why changing one attribute can move another.

part cut, mover
part proofs/layout, proofs/shrinking

import ./entries { Entry, Merged, reference_size }
import ./labels { Label, changed, is_ordered, span_of }
import ./placement {
  Capacity, Placed, Room, entry_for, entry_size, fits, moves_before, placed, placed_with, size_in,
  total_below, total_of,
}

// Few files have more attributes than this, so their list seldom has to grow.
const typical_count = 32

// An entry as it is now, and where it's to go.
pub type Attribute {
  pub readonly entry: Entry,
  pub readonly label: ProofOnly<Label>,
  pub readonly is_long: Bool = false,
  pub readonly in_record: Bool = false,

  // The size that its entry will have.
  size: Size,
}
  claim @entry == entry_for(@label, @entry.is_reference) and @size == entry_size(@label, @is_long)

pub fn Attribute.new(entry: Entry, label: ProofOnly<Label>) -> Attribute {
  proved require entry == entry_for(label, entry.is_reference)

  Attribute { entry, label, size: entries.header_size + entry.name.size + entry.value_size() }
}

fn Attribute.make_long(edit self) {
  @size = entries.header_size + @entry.name.size + reference_size
  @is_long = true
}

pub spec fn labels_of(attributes: [Attribute]) -> [Label] {
  attributes.map(each => each.place().label)
}

pub spec fn places_of(attributes: [Attribute]) -> [Placed] { attributes.map(each => each.place()) }

pub spec fn Attribute.place(self) -> Placed {
  Placed { label: @label, is_long: @is_long, in_record: @in_record }
}

// Whether each attribute is a reference just if it was before start..end became start..new_end.
pub spec fn keep_their_references(
  attributes: [Attribute],
  was: [Placed],
  start: Int,
  end: Int,
  new_end: Int,
) -> Bool {
  every i, attribute in attributes {
    source = if i < start {
      was.get(i)
    } else if i < new_end {
      none
    } else {
      was.get(i - new_end + end)
    }

    attribute.entry.is_reference == (source?.is_long == true)
  }
}

// Lists a file's attributes as they'll be once a name has this value, or with none, is removed.
// Also returns the entry that the name had.
pub inline fn with_change(
  old_entries: Merged,
  name: Str,
  value: [u8]?,
  was: ProofOnly<List<Placed>>,
) -> (List<Attribute>, Entry?) {
  spec old_labels = was.map(each => each.label)
  spec start = span_of(old_labels, name).0
  spec end = span_of(old_labels, name).1
  spec new_end = start + Int(value is not none)
  proved require is_ordered(old_labels), old_entries.remaining() == was.map(each => each.entry())
  claim labels_of(result.0) == changed(old_labels, name, value)
  claim every attribute in result.0 { not attribute.is_long }
  claim keep_their_references(result.0, was, start, end, new_end)
  claim result.1 == if start < end { some(was[start].entry()) } else { none }

  var attributes = List<Attribute>()
  attributes.reserve(typical_count)
  for entry in copy old_entries {
    invariant attributes.size <= was.size
    invariant _rest.remaining() == old_entries.remaining()[attributes.size..]
    invariant every i, each in attributes {
      each.entry == was[i].entry() and each.label == was[i].label and not each.is_long
    }

    attributes.push(Attribute(entry, proof_only(was[attributes.size].label)))
  }

  at = attributes.partition_point(attribute => attribute.entry.name.less(name))
  prove at == start
  is_there = at < attributes.size and attributes[at].entry.name == name
  prove is_there == (start < end)
  replaced = if is_there { some(attributes[at].entry) } else { none }
  if value is some(body) {
    attribute = Attribute(Entry(name, body), proof_only(Label { name, value: body }))
    if is_there { attributes[at] = attribute } else { attributes.insert(at, attribute) }
  } else if is_there {
    attributes.remove(at)
  }

  (attributes, replaced)
}

// Places attributes that are in the order of their names, or returns false if they don't fit.
// Values get their own blocks one at a time, longest first, until the rest fit.
pub fn arrange(edit attributes: [Attribute], room: Room) -> Bool {
  spec all = labels_of(old attributes)
  proved require is_summable(all), every attribute in attributes { not attribute.is_long }
  claim result == fits(placed(all, room), room)
  claim if result { places_of(attributes) == placed(all, room) }
  claim have_the_same_entries(attributes, old attributes)

  var mover = Mover(edit attributes, room)
  if not mover.skip_ahead(edit attributes, room) { return false }

  // The block gets whatever the record doesn't take.
  var cut = Cut(attributes, mover.total, room.record)
  while mover.total - cut.size_in_record(room.record) > room.block {
    invariant have_the_same_entries(attributes, old attributes) and mover.is_for(attributes, room)
    invariant cut.is_through(sizes_of(attributes)) and cut.is_the_end_of(room.record)
    decreases mover.total

    spec sizes = sizes_of(attributes)
    proof the_cut_decides_what_fits(attributes, cut, room)
    move = mover.move_next(edit attributes, proof_only(room)) else return false
    cut.follow(attributes, move, mover.total, room.record, proof_only(sizes))
  }

  spec long = long_of(attributes)
  proof the_cut_decides_what_fits(attributes, cut, room)
  proof moving_stops(all, long, room)
  prove sizes_of(attributes) == placement.sizes_with(all, long)
  fill_record(edit attributes, cut, room.record)
  prove places_of(attributes) == placed_with(all, long, room)
  true
}

// Gives the record the smallest entries that fit, with earlier names first among those of one size.
// With this order, the rest can't grow when an entry shrinks or goes.
fn fill_record(edit attributes: [Attribute], cut: Cut, room: Capacity) {
  spec sizes = sizes_of(old attributes)
  proved require cut.is_through(sizes), cut.is_the_end_of(room)
  claim every i, each in attributes {
    each == Attribute { ..(old attributes)[i], in_record: placement.size_up_to(sizes, i) <= room }
  }

  var used = cut.below
  for i in 0..attributes.size {
    spec wanted = cut.below + total_of(sizes[..i], cut.size)

    // Those so far are placed by the rule, and nothing else has changed.
    invariant every k, each in attributes {
      each
        == if k < i {
          Attribute { ..(old attributes)[k], in_record: placement.size_up_to(sizes, k) <= room }
        } else {
          (old attributes)[k]
        }
    }

    invariant 0 <= used <= room and (used == wanted or (wanted > room and used + cut.size > room))

    size = attributes[i].size
    proof only_the_cut_is_in_doubt(sizes, cut.size, room, i)
    fits_too = size == cut.size and used + size <= room
    if fits_too { used += size }
    attributes[i].in_record = size < cut.size or fits_too
  }
}
