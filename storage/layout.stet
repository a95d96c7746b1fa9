// Decides where each of a file's attributes goes. The answer depends only on their sizes and the
// order of their names, and never on where they were before. That's why one set of attributes
// always gives the same bytes, and why changing one attribute can move another.

part proofs/layout, proofs/shrinking

import ./entries { Entry, Merged, reference_size }
import ./labels { Label, changed, is_ordered, span_of }
import ./placement {
  Capacity, Placed, Room, entry_for, entry_size, fits, moves_before, placed, placed_with, size_in,
  total_below, total_of,
}

// Few files have more attributes than this, so their list seldom has to grow.
const typical_count = 32

// An entry as it is now, and where it's to go.
pub type Attribute {
  pub readonly entry: Entry,
  pub readonly label: ProofOnly<Label>,
  pub readonly is_long: Bool = false,
  pub readonly in_record: Bool = false,

  // The size that its entry will have.
  size: Size,
}
  claim @entry == entry_for(@label, @entry.is_reference) and @size == entry_size(@label, @is_long)

pub fn Attribute.new(entry: Entry, label: ProofOnly<Label>) -> Attribute {
  proved require entry == entry_for(label, entry.is_reference)

  Attribute { entry, label, size: entries.header_size + entry.name.size + entry.value_size() }
}

fn Attribute.make_long(edit self) {
  @size = entries.header_size + @entry.name.size + reference_size
  @is_long = true
}

pub spec fn labels_of(attributes: [Attribute]) -> [Label] {
  attributes.map(each => each.place().label)
}

pub spec fn places_of(attributes: [Attribute]) -> [Placed] { attributes.map(each => each.place()) }

pub spec fn Attribute.place(self) -> Placed {
  Placed { label: @label, is_long: @is_long, in_record: @in_record }
}

// Whether each attribute is a reference just if it was before start..end became start..new_end.
pub spec fn keep_their_references(
  attributes: [Attribute],
  was: [Placed],
  start: Int,
  end: Int,
  new_end: Int,
) -> Bool {
  every i, attribute in attributes {
    source = if i < start {
      was.get(i)
    } else if i < new_end {
      none
    } else {
      was.get(i - new_end + end)
    }

    attribute.entry.is_reference == (source?.is_long == true)
  }
}

// Lists a file's attributes as they'll be once a name has this value, or with none, is removed.
// Also returns the entry that the name had.
pub fn with_change(
  old_entries: Merged,
  name: Str,
  value: [u8]?,
  was: ProofOnly<List<Placed>>,
) -> (List<Attribute>, Entry?) {
  spec old_labels = was.map(each => each.label)
  spec start = span_of(old_labels, name).0
  spec end = span_of(old_labels, name).1
  spec new_end = start + Int(value is not none)
  proved require is_ordered(old_labels), old_entries.remaining() == was.map(each => each.entry())
  claim labels_of(result.0) == changed(old_labels, name, value)
  claim every attribute in result.0 { not attribute.is_long }
  claim keep_their_references(result.0, was, start, end, new_end)
  claim result.1 == if start < end { some(was[start].entry()) } else { none }

  var attributes = List<Attribute>()
  attributes.reserve(typical_count)
  for entry in copy old_entries {
    invariant attributes.size <= was.size
    invariant _rest.remaining() == old_entries.remaining()[attributes.size..]
    invariant every i, each in attributes {
      each.entry == was[i].entry() and each.label == was[i].label and not each.is_long
    }

    attributes.push(Attribute(entry, proof_only(was[attributes.size].label)))
  }

  at = attributes.partition_point(attribute => attribute.entry.name.less(name))
  prove at == start
  is_there = at < attributes.size and attributes[at].entry.name == name
  prove is_there == (start < end)
  replaced = if is_there { some(attributes[at].entry) } else { none }
  if value is some(body) {
    attribute = Attribute(Entry(name, body), proof_only(Label { name, value: body }))
    if is_there { attributes[at] = attribute } else { attributes.insert(at, attribute) }
  } else if is_there {
    attributes.remove(at)
  }

  (attributes, replaced)
}

// Places attributes that are in the order of their names, or returns false if they don't fit.
// Values get their own blocks one at a time, longest first, until the rest fit.
pub fn arrange(edit attributes: [Attribute], room: Room) -> Bool {
  spec all = labels_of(old attributes)
  proved require is_summable(all), every attribute in attributes { not attribute.is_long }
  claim result == fits(placed(all, room), room)
  claim if result { places_of(attributes) == placed(all, room) }
  claim have_the_same_entries(attributes, old attributes)
  claim if result {
    attributes.filter(each => each.in_record).sum(each => each.size) <= room.record
      and attributes.filter(each => not each.in_record).sum(each => each.size) <= room.block
  } by {
    sizes_in_each_place(attributes)
  }

  // These would be the first to go, and taking them now usually saves the sort.
  never_fits = max(max(room.record, room.block), reference_size)
  for i in 0..attributes.size {
    invariant have_the_same_entries(attributes, old attributes)
    invariant every k, each in attributes {
      each.is_long == (k < i and all[k].value.size > never_fits)
    }

    if attributes[i].entry.value_size() > never_fits { attributes[i].make_long() }
  }

  proof the_longest_have_to_move(all, long_of(attributes), room)
  proof sizes_are_summable(attributes, all)
  var total = total_size(attributes), cut = Cut {}
  proof too_much_in_all(attributes, all, cut, room)
  if total <= room.record + room.block
      and fit_as_they_are(edit attributes, total, room, proof_only(all)) {
    return true
  }

  order = longest_first(attributes)
  for turn, i in order {
    invariant have_the_same_entries(attributes, old attributes)
    invariant total == attributes.sum(each => each.size) <= 1 << 55
    invariant cut.is_through(sizes_of(attributes))
    invariant had_to_move(all, long_of(attributes), room)
    invariant not fits(placed_with(all, long_of(attributes), room), room)
    invariant every earlier in 0..turn { attributes[order[earlier]].is_long }

    if attributes[i].is_long { continue }
    spec before = long_of(attributes)
    prove every k in 0..all.size {
      if moves_before(all, k, i) { before[k] }
    } by {
      prove order.has(k)
    }

    saving = attributes[i].entry.value_size() - reference_size
    if saving <= 0 {
      proof moving_stops(all, before, room)
      return false
    }

    spec sizes = sizes_of(attributes)
    attributes[i].make_long()
    proof the_next_has_to_move(all, before, long_of(attributes), i, room)
    total -= saving
    cut.follow(attributes, i, saving, room.record, proof_only(sizes))

    // A move may save just a byte, so filling the record after each would take quadratic time.
    proof too_much_in_all(attributes, all, cut, room)
    if total + cut.waste(room.record) > room.record + room.block { continue }
    if fit_as_they_are(edit attributes, total, room, proof_only(all)) { return true }
    cut = Cut(attributes, largest_size_that_all_fit(attributes, room.record) + 1)
  }

  prove every k in 0..all.size { attributes[k].is_long } by { prove order.has(k) }
  proof moving_stops(all, long_of(attributes), room)
  false
}

// Where the record runs out: it takes all the entries below some size, and only some of that size.
// The totals are of the entries below the size, and of those up to and including it. The default
// cut is below every entry, so it rules nothing out.
type Cut { size: Int = 1, below: Int = 0, up_to: Int = 0 }

fn Cut.new(attributes: [Attribute], size: Int) -> Cut {
  proved require attributes.sum(each => each.size) <= 1 << 55, size > 0
  claim result.is_through(sizes_of(attributes))

  below = size_of_those_up_to(attributes, size - 1)
  Cut { size, below, up_to: size_of_those_up_to(attributes, size) }
}

// How many of the record's bytes are sure to go unused.
fn Cut.waste(self, room: Capacity) -> Int {
  proved require @size > 0, @below >= 0

  if @is_the_end_of(room) { (room - @below) % @size } else { 0 }
}

// Whether the record runs out here. No entry that's larger than the record can be in it.
fn Cut.is_the_end_of(self, room: Capacity) -> Bool {
  @below <= room and (room < @up_to or @size == room + 1)
}

// Catches up with an entry that has just shrunk.
fn Cut.follow(
  edit self,
  attributes: [Attribute],
  i: Int,
  saving: Int,
  room: Capacity,
  sizes: ProofOnly<List<Int>>,
) {
  proved require attributes.sum(each => each.size) <= 1 << 55, @is_through(sizes)
  proved require 0 <= i < sizes.size, 0 < saving, sizes[i] <= 1 << 55
  proved require sizes_of(attributes) == sizes.with_item_at(i, sizes[i] - saving)
  claim @is_through(sizes_of(attributes))

  prove total_below(sizes_of(attributes), @size + 1) <= sizes_of(attributes).sum()
  (was, now) = (attributes[i].size + saving, attributes[i].size)
  @below += if was < @size { -saving } else if now < @size { now } else { 0 }
  @up_to += if was <= @size { -saving } else if now <= @size { now } else { 0 }

  // The cut drops to the next size, which takes a pass. That's rare, since it only drops as far as
  // one move saves, and there are only many moves to try if each saves little.
  if @below > room {
    var next = 1
    for each in attributes {
      if next < each.size < @size { next = each.size }
    }

    self = Cut(attributes, next)
  }
}

fn longest_first(attributes: [Attribute]) -> List<Int> {
  claim every i in result { 0 <= i < attributes.size }
  claim every i in 0..attributes.size { result.has(i) }
  claim every j in 0..result.size {
    every i in 0..j { moves_before(labels_of(attributes), result[i], result[j]) }
  }

  attributes.sorted_indexes((a, b) => a.entry.value_size() > b.entry.value_size())
}

// Fills the record, and returns whether the rest fit with no more long values.
fn fit_as_they_are(
  edit attributes: [Attribute],
  total: Int,
  room: Room,
  all: ProofOnly<List<Label>>,
) -> Bool {
  spec long = long_of(old attributes)
  proved require all == labels_of(attributes), had_to_move(all, long, room)
  proved require total == attributes.sum(each => each.size) <= 1 << 55
  claim have_the_same_entries(attributes, old attributes) and long_of(attributes) == long
  claim attributes.sum(each => each.size) == (old attributes).sum(each => each.size)
  claim result == fits(placed_with(all, long, room), room)
  claim if result {
    places_of(attributes) == placed(all, room) and fits(placed(all, room), room)
  }

  prove sizes_of(attributes) == placement.sizes_with(all, long)
  rest = fill_record(edit attributes, total, room.record)
  prove places_of(attributes) == placed_with(all, long, room)
  proof if rest <= room.block { moving_stops(all, long, room) }
  rest <= room.block
}

// Gives the record the smallest entries that fit, with earlier names first among those of one size.
// Returns the size of the rest. With this order, that can't grow when an entry shrinks or goes.
fn fill_record(edit attributes: [Attribute], total: Int, room: Capacity) -> Int {
  spec sizes = sizes_of(old attributes)
  proved require total == attributes.sum(each => each.size) <= 1 << 55
  claim every i, each in attributes {
    each == Attribute { ..(old attributes)[i], in_record: placement.size_up_to(sizes, i) <= room }
  }

  claim size_in(places_of(attributes), in_record: true) <= room
  claim result == size_in(places_of(attributes), in_record: false)

  low = if total <= room { room } else { largest_size_that_all_fit(attributes, room) }

  // Some of the next size may fit too.
  var used = size_of_those_up_to(attributes, low)
  for i in 0..attributes.size {
    spec wanted = total_below(sizes, low + 1) + total_of(sizes[..i], low + 1)

    // Those so far are placed by the rule, and nothing else has changed.
    invariant every k, each in attributes {
      each
        == if k < i {
          Attribute { ..(old attributes)[k], in_record: placement.size_up_to(sizes, k) <= room }
        } else {
          (old attributes)[k]
        }
    }

    invariant 0 <= used <= room and (used == wanted or (wanted > room and used + low >= room))
    invariant used == size_in_record(attributes[..i]) + total_below(sizes[i..], low + 1)

    size = attributes[i].size
    proof only_the_next_size_is_in_doubt(sizes, low, room, i)
    fits_too = size == low + 1 and used + size <= room
    if fits_too { used += size }
    attributes[i].in_record = size <= low or fits_too
  }

  proof sizes_in_each_place(attributes)
  total - used
}

// In place of a sort, this searches for the largest size up to which all entries fit.
fn largest_size_that_all_fit(attributes: [Attribute], room: Capacity) -> Capacity {
  spec sizes = sizes_of(attributes)
  proved require attributes.sum(each => each.size) <= 1 << 55
  claim total_below(sizes, result + 1) <= room
  claim result == room or total_below(sizes, result + 2) > room

  var low = 0, high: Int = room
  while low < high {
    // Those up to low all fit, and those up to one more than high don't.
    invariant 0 <= low <= high <= room
      and total_below(sizes, low + 1) <= room
      and (high == room or total_below(sizes, high + 2) > room)

    middle = (low + high + 1) / 2
    if size_of_those_up_to(attributes, middle) <= room { low = middle } else { high = middle - 1 }
  }

  low
}

fn total_size(attributes: [Attribute]) -> Int {
  proved require attributes.sum(each => each.size) <= 1 << 55
  claim result == attributes.sum(each => each.size)

  attributes.sum(attribute => attribute.size)
}

fn size_of_those_up_to(attributes: [Attribute], limit: Int) -> Int {
  proved require attributes.sum(each => each.size) <= 1 << 55
  claim result == total_below(sizes_of(attributes), limit + 1)
  claim 0 <= result <= attributes.sum(each => each.size)

  var total = 0
  for i, attribute in attributes {
    invariant 0 <= total <= attributes[..i].sum(each => each.size)

    // The claims show that this never wraps, and without a guard the loop is faster.
    total +%= if attribute.size <= limit { attribute.size } else { 0 }
  }

  total
}
