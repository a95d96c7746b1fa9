// Why arrange's shortcuts give the places that the rule in placement.stet does.

part of layout

// Whether the sizes can be added up without overflow, as those of any file's labels and one more
// can.
pub spec fn is_summable(all: [Label]) -> Bool {
  all.sum(label => label.name.size + 0x2_0000) <= 1 << 55
}

pub spec fn have_the_same_entries(a: [Attribute], b: [Attribute]) -> Bool {
  a.size == b.size
    and every i in 0..a.size { a[i].entry == b[i].entry and a[i].label == b[i].label }
}

spec fn long_of(attributes: [Attribute]) -> [Bool] { attributes.map(each => each.is_long) }

spec fn sizes_of(attributes: [Attribute]) -> [Int] {
  claim every size in result { size > 0 }

  attributes.map(each => Int(each.size))
}

// Whether the long values are the first in the order of moving, and none was moved needlessly.
spec fn had_to_move(all: [Label], long: [Bool], room: Room) -> Bool {
  opaque

  claim if result { long.size == all.size }

  long.size == all.size and every i in 0..all.size {
    if long[i] {
      all[i].value.size > reference_size
        and not placement.fits_by_the_turn_of(all, i, room)
        and every j in 0..all.size { long[j] or moves_before(all, i, j) }
    }
  }
}

proof fn the_longest_have_to_move(all: [Label], long: [Bool], room: Room) {
  require long.size == all.size
  require every i in 0..all.size {
    long[i] == (all[i].value.size > max(max(room.record, room.block), reference_size))
  }

  claim had_to_move(all, long, room)

  prove every i in 0..all.size {
    if long[i] { not placement.fits_by_the_turn_of(all, i, room) }
  } by {
    moved = range_list(0, all.size).map(k => moves_before(all, k, i))
    one_is_too_large(placed_with(all, moved, room), i, room)
  }
}

proof fn one_is_too_large(list: [Placed], i: Int, room: Room) {
  require 0 <= i < list.size, list[i].size() > max(room.record, room.block)
  claim not fits(list, room)
}

proof fn the_next_has_to_move(all: [Label], long: [Bool], after: [Bool], next: Int, room: Room) {
  require had_to_move(all, long, room), not fits(placed_with(all, long, room), room)
  require 0 <= next < all.size, not long[next], after == long.with_item_at(next, true)
  require all[next].value.size > reference_size
  require every i in 0..all.size {
    if moves_before(all, i, next) { long[i] }
  }

  claim had_to_move(all, after, room)
}

proof fn it_is_the_turn_of(all: [Label], long: [Bool], next: Int, room: Room) {
  require had_to_move(all, long, room), 0 <= next < all.size, not long[next]
  require every i in 0..all.size {
    if moves_before(all, i, next) { long[i] }
  }

  claim placement.fits_by_the_turn_of(all, next, room) == fits(placed_with(all, long, room), room)
}

// Of the first `count` values, the one that would move next.
spec fn next_to_move(all: [Label], long: [Bool], count: Int) -> Int? {
  require 0 <= count <= long.size
  decreases count
  claim if result is some(next) { 0 <= next < count and not long[next] }
  claim every i in 0..count {
    long[i] or (result is some(next) and not moves_before(all, i, next))
  }

  if count == 0 { return none }
  best = next_to_move(all, long, count - 1)
  if long[count - 1] or (best is some(i) and moves_before(all, i, count - 1)) {
    best
  } else {
    count - 1
  }
}

proof fn moving_stops(all: [Label], long: [Bool], room: Room) {
  require had_to_move(all, long, room)
  require fits(placed_with(all, long, room), room)
    or every i in 0..all.size { long[i] or all[i].value.size <= reference_size }
  claim placed(all, room) == placed_with(all, long, room)

  if next_to_move(all, long, all.size) is some(next) { it_is_the_turn_of(all, long, next, room) }
  prove long == range_list(0, all.size).map(i => placement.is_long(all, i, room))
}

spec fn is_longest_first(order: [Int], all: [Label]) -> Bool {
  (every i in order { 0 <= i < all.size })
    and (every i in 0..all.size { order.has(i) })
    and every j in 0..order.size {
      every i in 0..j { moves_before(all, order[i], order[j]) }
    }
}

// Whether a mover is up to date with these attributes, and has only moved what had to go.
spec fn Mover.is_for(self, attributes: [Attribute], room: Room) -> Bool {
  had_to_move(labels_of(attributes), long_of(attributes), room)
    and @total == attributes.sum(each => each.size) <= 1 << 55
    and if @order is some(order) {
      is_longest_first(order, labels_of(attributes))
        and @turn <= order.size
        and every earlier in 0..@turn { attributes[order[earlier]].is_long }
    } else {
      @turn == 0
    }
}

spec fn Move.leads_from(self, before: [Int], after: [Int]) -> Bool {
  0 <= @index < before.size
    and 0 < @saving
    and before[@index] <= 1 << 55
    and after == before.with_item_at(@index, before[@index] - @saving)
}

// Whether a cut's totals are those of these sizes.
spec fn Cut.is_through(self, sizes: [Int]) -> Bool {
  0 < @size <= 1 << 56
    and @below == total_below(sizes, @size)
    and @up_to == total_below(sizes, @size + 1)
    and 0 <= @below <= @up_to <= 1 << 55
}

proof fn both_places_hold_the_total(attributes: [Attribute], room: Room) {
  spec list = placed_with(labels_of(attributes), long_of(attributes), room)
  claim list.map(each => each.size()) == sizes_of(attributes)
  claim size_in(list, true) + size_in(list, false) == attributes.sum(each => each.size)
}

proof fn the_cut_decides_what_fits(attributes: [Attribute], cut: Cut, room: Room) {
  require cut.is_through(sizes_of(attributes)), cut.is_the_end_of(room.record)

  spec list = placed_with(labels_of(attributes), long_of(attributes), room)
  spec total = attributes.sum(each => each.size)
  claim fits(list, room) == (total - cut.size_in_record(room.record) <= room.block)

  both_places_hold_the_total(attributes, room)
  the_record_is_full(labels_of(attributes), long_of(attributes), room, cut.size)
  the_record_has_whole_entries(list, cut.size)

  // It has whole entries of the cut's size, and no room for another, so it wastes the remainder.
  prove size_in(list, true) == cut.size_in_record(room.record)
}

proof fn the_record_has_whole_entries(list: [Placed], cut: Int) {
  require every each in list { each.size() == cut or each.in_record == (each.size() < cut) }
  decreases list.size

  spec count = list.count(each => each.in_record and each.size() == cut)
  claim size_in(list, true) == total_below(list.map(each => each.size()), cut) + count * cut

  if list.size > 0 { the_record_has_whole_entries(list[..list.size - 1], cut) }
}

proof fn a_small_total_is_one_entry(sizes: [Int], low: Int, high: Int) {
  require 0 < low <= high
  decreases sizes.size

  spec total = total_below(sizes, high + 1) - total_below(sizes, low)
  claim total == 0 or total >= low
  claim if total < 2 * low {
    total <= high and every limit in low..high + 2 {
      total_below(sizes, limit) == total_below(sizes, low) + if total < limit { total } else { 0 }
    }
  }

  if sizes.size > 0 {
    a_small_total_is_one_entry(sizes[..sizes.size - 1], low, high)
  }
}

proof fn only_the_cut_is_in_doubt(sizes: [Int], cut: Int, room: Int, i: Int) {
  require 0 <= i < sizes.size, every size in sizes { size > 0 }
  require total_below(sizes, cut) <= room, cut == room + 1 or total_below(sizes, cut + 1) > room
  claim sizes[i] == cut or (placement.size_up_to(sizes, i) <= room) == (sizes[i] < cut)

  own = sizes[i]
  prove own <= total_of(sizes[..i + 1], own) <= total_of(sizes, own)
}

pub proof fn small_labels_stay_in_the_record(all: [Label], room: Room) {
  require all.sum(label => entry_size(label, false)) <= room.record
  claim every each in placed(all, room) { each.in_record and not each.is_long }
  claim fits(placed(all, room), room)

  long = all.map(_ => false)
  sizes = placement.sizes_with(all, long)
  list = placed_with(all, long, room)
  prove sizes == all.map(label => entry_size(label, false))
    and sizes == list.map(each => each.size())
  prove every i in 0..all.size { placement.size_up_to(sizes, i) <= sizes.sum() } by {
    prove total_of(sizes[..i + 1], sizes[i]) <= total_of(sizes, sizes[i])
    prove total_below(sizes, sizes[i]) + total_of(sizes, sizes[i]) <= sizes.sum()
  }

  prove every each in list { each.in_record and not each.is_long }
  moving_stops(all, long, room)
}
