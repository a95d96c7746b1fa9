// What a volume stores for a file once its labels are placed, written for claims.

import ./entries { Entry, encoded }
import ./labels { Label, changed, is_ordered, span_of }
import ./layout
import ./long_values { long_value }
import ./placement { Placed, Room, entry_for, fits, placed, size_in }
import ./pool { Contents }

pub spec fn entries_of(list: [Placed]) -> [Entry] { list.map(each => each.entry()) }

pub spec fn entries_in(list: [Placed], in_record: Bool) -> [Entry] {
  entries_of(list.filter(each => each.in_record == in_record))
}

pub spec fn bytes_in(list: [Placed], in_record: Bool) -> [u8] {
  opaque

  claim result.size == size_in(list, in_record)

  proof filter_sum(list, each => each.in_record == in_record, each => each.size())

  encoded(entries_in(list, in_record))
}

// The file's attribute block, if it needs one.
pub spec fn block_of(list: [Placed]) -> Contents? {
  bytes = bytes_in(list, in_record: false)
  if bytes.size == 0 { return none }
  Contents { kind: :attribute_block, bytes: entries.with_block_header(bytes) }
}

// What the file uses in the pool. A value appears once for each attribute that has it.
pub spec fn needs(list: [Placed]) -> [Contents] {
  opaque

  claim every contents: Contents {
    result.count_of(contents) == Int(block_of(list) == contents) + long_count(list, contents)
  }

  values = long_values_in(list)
  prove every contents: Contents { values.count_of(contents) == long_count(list, contents) }
  if block_of(list) is some(block) { values + [block] } else { values }
}

pub spec fn long_values_in(list: [Placed]) -> [Contents] {
  list.filter(each => each.is_long).map(each => long_value(each.label.value))
}

pub spec fn long_count(list: [Placed], contents: Contents) -> Int {
  list.count(each => each.is_long and long_value(each.label.value) == contents)
}

pub proof fn one_more_is_written(list: [Placed], i: Int, in_record: Bool) {
  require 0 <= i < list.size
  claim bytes_in(list[..i + 1], in_record)
    == bytes_in(list[..i], in_record)
      + if list[i].in_record == in_record { list[i].entry().bytes() } else { [] }
  claim size_in(list[..i + 1], in_record) <= size_in(list, in_record)

  unfold bytes_in(list[..i + 1], in_record)
  unfold bytes_in(list[..i], in_record)
}

pub proof fn labels_read_back(all: [Label], room: Room) {
  spec list = placed(all, room)

  require is_ordered(all), fits(list, room)

  claim every in_record: Bool {
    entries.is_readable(bytes_in(list, in_record))
      and entries.decoded(bytes_in(list, in_record)) == entries_in(list, in_record)
  }

  claim entries.interleaved(entries_in(list, true), entries_in(list, false)) == entries_of(list)
  claim list.map(each => each.label) == all

  places = placed(all, room)
  prove bytes_in(places, true) == encoded(entries_in(places, true))
  entries.entries_read_back(entries_in(places, true))
  merging_restores_the_order(places)
}

proof fn merging_restores_the_order(list: [Placed]) {
  require every j in 0..list.size {
    every i in 0..j { list[i].label.name.less(list[j].label.name) }
  }

  decreases list.size
  claim entries.interleaved(entries_in(list, true), entries_in(list, false)) == entries_of(list)

  if list.first() is some(first) {
    merging_restores_the_order(list[1..])
    prove list == [first] + list[1..]
    prove entries_in(list, first.in_record)
      == [first.entry()] + entries_in(list[1..], first.in_record)
    prove entries_in(list, not first.in_record) == entries_in(list[1..], not first.in_record)
    prove every entry in entries_in(list[1..], not first.in_record) {
      first.entry().name.less(entry.name)
    }
  }
}

// Searching a place for a name finds that name's entry, if it's there.
pub proof fn a_name_has_one_entry(all: [Label], room: Room, name: Str, in_record: Bool) {
  require is_ordered(all)

  spec there = entries_in(placed(all, room), in_record)
  claim if place_named(all, room, name) is some(place) and place.in_record == in_record {
    there.has(place.entry())
      and every entry in there { entry.name != name or entry == place.entry() }
  } else {
    every entry in there { entry.name != name }
  }
}

pub spec fn place_named(all: [Label], room: Room, name: Str) -> Placed? {
  claim if is_ordered(all) { result?.label.value == labels.value_in(all, name) }
  claim if is_ordered(all) and result is some(place) { place.label.name == name }

  (start, end) = span_of(all, name)
  if start < end { placed(all, room)[start] } else { none }
}

// A file's labels are few and have short names, so sums over them and one more can't overflow.
pub proof fn labels_are_few(all: [Label], room: Room, name: Str, value: [u8]?) {
  require fits(placed(all, room), room)
  claim all.size < 1 << 15 and changed(all, name, value).size <= 1 << 15
  claim layout.is_summable(changed(all, name, value))

  list = placed(all, room)
  prove list.sum(each => each.size()) == size_in(list, true) + size_in(list, false)
  prove 4 * list.size <= list.sum(each => each.size())
  prove every i in 0..all.size { all[i].name.size <= list[i].size() <= 1 << 17 }
  (start, end) = span_of(all, name)
  sum_bounds(all[..start], label => label.name.size + 0x2_0000, 0, 1 << 18)
  sum_bounds(all[end..], label => label.name.size + 0x2_0000, 0, 1 << 18)
}

pub spec fn short_entries(all: [Label]) -> [Entry] { all.map(label => entry_for(label, false)) }

pub proof fn small_labels_need_no_blocks(all: [Label], room: Room) {
  spec list = placed(all, room)

  require encoded(short_entries(all)).size <= room.record

  claim fits(list, room) and bytes_in(list, in_record: true) == encoded(short_entries(all))
  claim block_of(list) is none and needs(list).size == 0

  layout.small_labels_stay_in_the_record(all, room)
  all_short_and_in_the_record(all, room)
}

proof fn all_short_and_in_the_record(all: [Label], room: Room) {
  spec list = placed(all, room)

  require every each in list { each.in_record and not each.is_long }

  claim entries_in(list, true) == short_entries(all)
    and bytes_in(list, true) == encoded(short_entries(all))
  claim block_of(list) is none and needs(list).size == 0

  filter_all(placed(all, room), each => each.in_record == true)
  prove size_in(placed(all, room), false) == 0
}

// Editing a record in place gives what laying out all of its labels again would.
pub proof fn a_splice_gives_the_full_layout(all: [Label], room: Room, name: Str, value: [u8]?) {
  spec before = placed(all, room)
  spec after = placed(changed(all, name, value), room)
  spec bytes = bytes_in(before, in_record: true)
  spec start = entries.size_before(entries_in(before, true), name)
  spec end = start + entries.size_named(entries_in(before, true), name)
  spec added = if value is some(body) { Entry(name, body).bytes() } else { [] }

  require is_ordered(all), block_of(before) is none
  require every entry in entries_in(before, true) { not entry.is_reference }
  require bytes.size - (end - start) + added.size <= room.record

  claim 0 <= start <= end <= bytes.size
    and bytes_in(after, true) == bytes[..start] + added + bytes[end..]
  claim fits(after, room)
    and block_of(after) is none
    and needs(after).size == needs(before).size == 0

  list = placed(all, room)
  prove every each in list { each.in_record } by {
    prove each.in_record or size_in(list, false) >= each.size()
  }

  filter_all(list, each => each.in_record == true)
  prove every i in 0..list.size { list[i].is_long == entries_in(list, true)[i].is_reference }
  all_short_and_in_the_record(all, room)

  (first, last) = span_of(all, name)
  (head, named, tail) =
    (short_entries(all[..first]), short_entries(all[first..last]), short_entries(all[last..]))
  new: [Entry] = if value is some(body) { [Entry(name, body)] } else { [] }
  prove short_entries(all) == head + named + tail
  prove short_entries(changed(all, name, value)) == head + new + tail
  a_span_is_replaced(head, named, tail, new, name)
  small_labels_need_no_blocks(changed(all, name, value), room)
}

proof fn a_span_is_replaced(
  head: [Entry],
  named: [Entry],
  tail: [Entry],
  new: [Entry],
  name: [u8],
) {
  spec whole = head + named + tail
  spec start = encoded(head).size
  spec end = start + encoded(named).size

  require every entry in head { entry.name.less(name) }
  require every entry in named { entry.name == name }
  require every entry in tail { name.less(entry.name) }

  claim entries.size_before(whole, name) == start and entries.size_named(whole, name) == end - start
  claim end <= encoded(whole).size
    and encoded(head + new + tail) == encoded(whole)[..start] + encoded(new) + encoded(whole)[end..]

  prove encoded(head + new + tail) == encoded(head) + encoded(new) + encoded(tail)
}
