// Why labels that fit still do once one of them is shortened or removed.
//
// The record takes the entries below some size, the cut, and the block takes those above it. With
// smaller or fewer entries, no more of them are left for the block, and they're no larger.

part of layout

pub proof fn fewer_bytes_still_fit(all: [Label], room: Room, name: Str, value: [u8]?) {
  require is_ordered(all), fits(placed(all, room), room)
  require if value is some(bytes) {
    labels.value_in(all, name) is some(was) and bytes.size <= was.size
  }

  claim fits(placed(changed(all, name, value), room), room)

  fewer = changed(all, name, value)
  (before, after) = (placed(all, room), placed(fewer, room))
  values_move_until_the_rest_fit(fewer, fewer.map(_ => false), room)
  if not fits(after, room) {
    (old_cut, new_cut) = (cut_of(before, room.record), cut_of(after, room.record))
    the_record_is_full(
      all,
      range_list(0, all.size).map(i => placement.is_long(all, i, room)),
      room,
      old_cut,
    )

    // The record is filled by the same rule afterward, though its cut may differ.
    the_record_is_full(
      fewer,
      range_list(0, fewer.size).map(i => placement.is_long(fewer, i, room)),
      room,
      new_cut,
    )
    sizes_shrink(all, room, name, value, old_cut)
    sizes_shrink(all, room, name, value, new_cut)
    the_block_shrinks(before, after, room.record, old_cut, new_cut)
  }
}

// A value that's long once another label has gone was long before.
pub proof fn a_removal_makes_nothing_long(all: [Label], gone: Int, i: Int, room: Room) {
  require 0 <= gone < all.size, 0 <= i < all.size - 1

  spec fewer = all[..gone] + all[gone + 1..]
  spec was = i + Int(i >= gone)
  claim if placed(fewer, room)[i].is_long { placed(all, room)[was].is_long }

  // Whenever all the labels fit with this one still in place, so do the fewer.
  prove every j in 0..all.size {
    if not moves_before(all, was, j) and placement.fits_by_the_turn_of(all, j, room) {
      not placement.is_long(fewer, i, room)
    }
  } by {
    moved = range_list(0, all.size).map(k => moves_before(all, k, j))
    still_moved = moved[..gone] + moved[gone + 1..]
    one_entry_fewer_still_fits(all, moved, gone, room)
    if next_to_move(fewer, still_moved, fewer.size) is some(next) {
      prove still_moved == range_list(0, fewer.size).map(k => moves_before(fewer, k, next))
      prove placement.fits_by_the_turn_of(fewer, next, room)
    }
  }
}

proof fn one_entry_fewer_still_fits(all: [Label], long: [Bool], gone: Int, room: Room) {
  require long.size == all.size, 0 <= gone < all.size, fits(placed_with(all, long, room), room)

  spec fewer = all[..gone] + all[gone + 1..]
  spec still_long = long[..gone] + long[gone + 1..]
  claim fits(placed_with(fewer, still_long, room), room)

  (before, after) = (placed_with(all, long, room), placed_with(fewer, still_long, room))
  (old_cut, new_cut) = (cut_of(before, room.record), cut_of(after, room.record))

  // The record is filled by the same rule on both sides, so the block gets no more than it had.
  the_record_is_full(all, long, room, old_cut)
  the_record_is_full(fewer, still_long, room, new_cut)
  totals_shrink(before, after, gone, old_cut)
  totals_shrink(before, after, gone, new_cut)
  the_block_shrinks(before, after, room.record, old_cut, new_cut)
}

proof fn totals_shrink(before: [Placed], after: [Placed], gone: Int, limit: Int) {
  require 0 <= gone < before.size, after.size == before.size - 1, limit > 0
  require every i, each in after { each.size() == before[i + Int(i >= gone)].size() }
  claim total_up_to(after, limit) <= total_up_to(before, limit)
  claim total_beyond(after, limit) <= total_beyond(before, limit)

  rest = before[..gone] + before[gone + 1..]
  prove before == before[..gone] + [before[gone]] + before[gone + 1..]
  prove after.map(each => each.size()) == rest.map(each => each.size())
  prove total_up_to(after, limit) == total_up_to(rest, limit)
}

spec fn least_size(label: Label) -> Int { entry_size(label, label.value.size > reference_size) }

// The sizes of the entries, counting only up to a limit, or only beyond it.
spec fn total_up_to(list: [Placed], limit: Int) -> Int { list.sum(each => min(each.size(), limit)) }

spec fn total_beyond(list: [Placed], limit: Int) -> Int {
  list.sum(each => max(each.size() - limit, 0))
}

spec fn count_in_block(list: [Placed]) -> Int { list.count(each => not each.in_record) }

// Whether the record has the entries below a cut, and as many of just that size as fit.
spec fn is_cut_at(list: [Placed], room: Int, cut: Int) -> Bool {
  cut > 0 and size_in(list, true) <= room < size_in(list, true) + cut and every each in list {
    if each.in_record { each.size() <= cut } else { each.size() >= cut }
  }
}

spec fn cut_of(list: [Placed], room: Capacity) -> Int {
  1 + last_size_to_fit(list.map(each => each.size()), room, room)
}

// The largest size, of those up to a limit, up to which all entries fit.
spec fn last_size_to_fit(sizes: [Int], room: Int, limit: Int) -> Int {
  require limit >= 0
  decreases limit
  claim 0 <= result <= limit and (result == 0 or total_below(sizes, result + 1) <= room)
  claim result == limit or total_below(sizes, result + 2) > room

  if limit == 0 or total_below(sizes, limit + 1) <= room { return limit }
  last_size_to_fit(sizes, room, limit - 1)
}

proof fn values_move_until_the_rest_fit(all: [Label], long: [Bool], room: Room) {
  require had_to_move(all, long, room)
  decreases long.count(is_long => not is_long)
  claim fits(placed(all, room), room)
    or every each in placed(all, room) { each.size() == least_size(each.label) }

  if not fits(placed_with(all, long, room), room)
      and next_to_move(all, long, all.size) is some(next)
      and all[next].value.size > reference_size {
    values_move_until_the_rest_fit(all, long.with_item_at(next, true), room)
  } else {
    moving_stops(all, long, room)
  }
}

proof fn the_record_is_full(all: [Label], long: [Bool], room: Room, cut: Int) {
  require long.size == all.size, cut > 0

  spec list = placed_with(all, long, room)
  spec sizes = list.map(each => each.size())

  require total_below(sizes, cut) <= room.record
  require cut == room.record + 1 or total_below(sizes, cut + 1) > room.record

  claim is_cut_at(list, room.record, cut)

  prove sizes == placement.sizes_with(all, long)
  prove every i, each in list { each.size() == cut or each.in_record == (each.size() < cut) } by {
    only_the_cut_is_in_doubt(sizes, cut, room.record, i)
  }

  the_record_fills(list, sizes, room.record, cut, list.size)
  prove total_below(sizes, cut + 1) == total_below(sizes, cut) + total_of(sizes, cut)
}

// What the record holds once it has taken all below the cut, and tried the first `count` entries.
proof fn the_record_fills(list: [Placed], sizes: [Int], room: Int, cut: Int, count: Int) {
  require sizes == list.map(each => each.size()), 0 <= count <= list.size
  require cut > 0, total_below(sizes, cut) <= room
  require every i, each in list {
    each.in_record
      == if sizes[i] == cut { placement.size_up_to(sizes, i) <= room } else { sizes[i] < cut }
  }

  decreases count

  spec used = size_in(list[..count], true) + total_below(sizes[count..], cut)
  spec wanted = total_below(sizes, cut) + total_of(sizes[..count], cut)
  claim 0 <= used <= room and (used == wanted or (wanted > room and used + cut > room))

  if count > 0 { the_record_fills(list, sizes, room, cut, count - 1) }
}

proof fn sizes_shrink(all: [Label], room: Room, name: Str, value: [u8]?, limit: Int) {
  spec before = placed(all, room)
  spec after = placed(changed(all, name, value), room)

  require is_ordered(all), limit > 0, every each in after { each.size() == least_size(each.label) }
  require if value is some(bytes) {
    labels.value_in(all, name) is some(was) and bytes.size <= was.size
  }

  claim total_up_to(after, limit) <= total_up_to(before, limit)
  claim total_beyond(after, limit) <= total_beyond(before, limit)

  fewer = changed(all, name, value)
  (start, end) = span_of(all, name)
  prove all == all[..start] + all[start..end] + all[end..]
  prove if value is some(bytes) { start < end and bytes.size <= all[start].value.size }
  prove placed(all, room).map(each => each.label) == all
  prove placed(fewer, room).map(each => each.label) == fewer

  prove total_up_to(placed(fewer, room), limit) == fewer.sum(label => min(least_size(label), limit))
  prove fewer.sum(label => min(least_size(label), limit))
    <= all.sum(label => min(least_size(label), limit))
  prove all.sum(label => min(least_size(label), limit)) <= total_up_to(placed(all, room), limit)

  prove total_beyond(placed(fewer, room), limit)
    == fewer.sum(label => max(least_size(label) - limit, 0))
  prove fewer.sum(label => max(least_size(label) - limit, 0))
    <= all.sum(label => max(least_size(label) - limit, 0))
  prove all.sum(label => max(least_size(label) - limit, 0))
    <= total_beyond(placed(all, room), limit)
}

proof fn the_block_shrinks(
  before: [Placed],
  after: [Placed],
  room: Int,
  old_cut: Int,
  new_cut: Int,
) {
  require is_cut_at(before, room, old_cut), is_cut_at(after, room, new_cut)
  require total_up_to(after, new_cut) <= total_up_to(before, new_cut)
  require total_beyond(after, old_cut) <= total_beyond(before, old_cut)
  claim size_in(after, false) <= size_in(before, false)

  totals_around(before, old_cut)
  totals_around(before, new_cut)
  totals_around(after, old_cut)
  totals_around(after, new_cut)

  // Otherwise the record would have room for another of the block's entries.
  prove count_in_block(after) <= count_in_block(before)
}

// Both bounds are exact if the limit is the list's cut.
proof fn totals_around(list: [Placed], limit: Int) {
  decreases list.size

  spec block_up_to = count_in_block(list) * limit
  claim size_in(list, true) >= total_up_to(list, limit) - block_up_to
  claim size_in(list, false) <= total_beyond(list, limit) + block_up_to
  claim if every each in list {
    if each.in_record { each.size() <= limit } else { each.size() >= limit }
  } {
    size_in(list, true) == total_up_to(list, limit) - block_up_to
      and size_in(list, false) == total_beyond(list, limit) + block_up_to
  }

  if list.size > 0 { totals_around(list[..list.size - 1], limit) }
}
