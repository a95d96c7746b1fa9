// The rule for where each value goes, written for claims. It's a function of a file's labels and
// the volume's sizes alone. layout.stet is proved to follow it.

import sha256
import ./entries { Digest, Entry, reference_size }
import ./labels { Label }

// How many bytes of entries fit in each place.
pub data Room { record: Capacity, block: Capacity }

pub type Capacity = Int where 0 <= it < 0xffff

// A long value is one that gets its own blocks, and leaves a reference in the record or the
// attribute block.
pub spec data Placed { label: Label, is_long: Bool, in_record: Bool }

pub spec fn placed(labels: [Label], room: Room) -> [Placed] {
  opaque

  claim result.size == labels.size and every i, each in result { each.label == labels[i] }
  claim every each in result { not each.is_long or each.label.value.size > reference_size }

  placed_with(labels, range_list(0, labels.size).map(i => is_long(labels, i, room)), room)
}

pub spec fn fits(list: [Placed], room: Room) -> Bool {
  size_in(list, in_record: true) <= room.record and size_in(list, in_record: false) <= room.block
}

// Values move out one at a time, until the rest fit. So one that's longer than a reference moves if
// the labels haven't fitted by its turn.
pub spec fn is_long(labels: [Label], i: Int, room: Room) -> Bool {
  value_size(labels, i) > reference_size and every j in 0..labels.size {
    moves_before(labels, i, j) or not fits_by_the_turn_of(labels, j, room)
  }
}

// The longest value moves first, and ties go to the earlier name.
pub spec fn moves_before(labels: [Label], i: Int, j: Int) -> Bool {
  value_size(labels, i) > value_size(labels, j)
    or (value_size(labels, i) == value_size(labels, j) and i < j)
}

pub spec fn fits_by_the_turn_of(labels: [Label], j: Int, room: Room) -> Bool {
  opaque
  moved = range_list(0, labels.size).map(i => moves_before(labels, i, j))
  fits(placed_with(labels, moved, room), room)
}

// Where the labels go, given which values are long.
pub spec fn placed_with(labels: [Label], long: [Bool], room: Room) -> [Placed] {
  opaque

  require long.size == labels.size
  claim result.size == labels.size and every i, each in result {
    each.label == labels[i]
      and each.is_long == long[i]
      and each.in_record == (size_up_to(sizes_with(labels, long), i) <= room.record)
  }

  sizes = sizes_with(labels, long)
  range_list(0, labels.size).map(i => {
    Placed { label: labels[i], is_long: long[i], in_record: size_up_to(sizes, i) <= room.record }
  })
}

// The record takes the smallest entries first, and ties go to the earlier name. This is how much
// it would hold once it had taken this one.
pub spec fn size_up_to(sizes: [Int], i: Int) -> Int {
  require 0 <= i < sizes.size

  total_below(sizes, sizes[i]) + total_of(sizes[..i + 1], sizes[i])
}

pub spec fn total_below(sizes: [Int], limit: Int) -> Int {
  sizes.sum(size => if size < limit { size } else { 0 })
}

pub spec fn total_of(sizes: [Int], wanted: Int) -> Int {
  sizes.sum(size => if size == wanted { size } else { 0 })
}

pub spec fn sizes_with(labels: [Label], long: [Bool]) -> [Int] {
  require long.size == labels.size

  range_list(0, labels.size).map(i => entry_size(labels[i], long[i]))
}

pub spec fn value_size(labels: [Label], i: Int) -> Int { labels.get(i)?.value.size else 0 }

pub spec fn entry_size(label: Label, is_moved: Bool) -> Int {
  entries.header_size + label.name.size + if is_moved { reference_size } else { label.value.size }
}

pub spec fn Placed.size(self) -> Int { entry_size(@label, @is_long) }

pub spec fn size_in(list: [Placed], in_record: Bool) -> Int {
  list.sum(each => if each.in_record == in_record { each.size() } else { 0 })
}

pub spec fn digest_of(value: [u8]) -> Digest {
  opaque
  if value.size <= 1 << 48 { sha256.sha256(value) } else { [0; 32] }
}

pub spec fn entry_for(label: Label, is_reference: Bool) -> Entry {
  opaque

  claim result.name == label.name and result.is_reference == is_reference
  claim result.size() == entry_size(label, is_reference) and result.value_size() == label.value.size
  claim result.body == if is_reference { reference_to(label) } else { label.value }

  if is_reference {
    Entry.referring(label.name, reference_to(label))
  } else {
    Entry(label.name, label.value)
  }
}

pub spec fn reference_to(label: Label) -> [u8] {
  entries.reference_bytes(label.value.size, digest_of(label.value))
}

pub spec fn Placed.entry(self) -> Entry { entry_for(@label, @is_long) }
