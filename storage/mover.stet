// Gives values their own blocks, longest first.

part of layout

type Mover {
  // The size of all the entries together.
  total: Int,

  // The attributes' indexes, longest value first. Most files never need them sorted.
  order: List<Int>? = none,
  turn: Size = 0,
}

// An attribute whose entry has just shrunk.
data Move { index: Int, saving: Int }

// Starts by moving the values that are too long for either place. They'd be the first to go, and
// taking them now usually saves the sort.
inline fn Mover.new(edit attributes: [Attribute], room: Room) -> Mover {
  spec all = labels_of(old attributes)
  proved require is_summable(all), every attribute in attributes { not attribute.is_long }
  claim have_the_same_entries(attributes, old attributes) and result.is_for(attributes, room)

  never_fits = max(max(room.record, room.block), reference_size)
  var total = 0
  for i in 0..attributes.size {
    invariant total == attributes[..i].sum(each => each.size)
    invariant 0 <= total <= all[..i].sum(label => label.name.size + 0x2_0000) <= 1 << 55
    invariant have_the_same_entries(attributes, old attributes)
    invariant every k, each in attributes {
      each.is_long == (k < i and all[k].value.size > never_fits)
    }

    if attributes[i].entry.value_size() > never_fits { attributes[i].make_long() }
    total += attributes[i].size
  }

  proof the_longest_have_to_move(all, long_of(attributes), room)
  Mover { total }
}

// While the entries are larger than both places together, there's no need to try placing them.
// Returns false if they stay that large.
inline fn Mover.skip_ahead(edit self, edit attributes: [Attribute], room: Room) -> Bool {
  proved require @is_for(attributes, room)
  claim have_the_same_entries(attributes, old attributes)
  claim if result {
    @is_for(attributes, room)
  } else {
    not fits(placed(labels_of(old attributes), room), room)
  }

  while @total > room.record + room.block {
    invariant have_the_same_entries(attributes, old attributes) and @is_for(attributes, room)
    decreases @total

    proof both_places_hold_the_total(attributes, room)
    if @move_next(edit attributes, proof_only(room)) is none { return false }
  }

  true
}

// Moves the next value out of attributes that don't fit. Returns none if that would save nothing.
fn Mover.move_next(edit self, edit attributes: [Attribute], room: ProofOnly<Room>) -> Move? {
  spec all = labels_of(old attributes)
  spec before = long_of(old attributes)
  proved require @is_for(attributes, room), not fits(placed_with(all, before, room), room)
  claim have_the_same_entries(attributes, old attributes)
  claim if result is some(move) {
    @is_for(attributes, room)
      and 0 <= @total < old @total
      and move.leads_from(sizes_of(old attributes), sizes_of(attributes))
  } else {
    not fits(placed(all, room), room)
  }

  if @order is none { @order = longest_first(attributes) }
  order = @order else never
  while @turn < order.size and attributes[order[@turn]].is_long {
    invariant @turn <= order.size
      and every earlier in 0..@turn { attributes[order[earlier]].is_long }
    decreases order.size - @turn

    @turn += 1
  }

  prove every k in 0..all.size {
    before[k] or (@turn < order.size and not moves_before(all, k, order[@turn]))
  } by {
    prove order.has(k)
  }

  if @turn == order.size or attributes[order[@turn]].entry.value_size() <= reference_size {
    proof moving_stops(all, before, room)
    return none
  }

  index = order[@turn]
  saving = attributes[index].entry.value_size() - reference_size
  attributes[index].make_long()
  proof the_next_has_to_move(all, before, long_of(attributes), index, room)
  @total -= saving
  @turn += 1
  Move { index, saving }
}

fn longest_first(attributes: [Attribute]) -> List<Int> {
  claim is_longest_first(result, labels_of(attributes))

  attributes.sorted_indexes((a, b) => a.entry.value_size() > b.entry.value_size())
}
