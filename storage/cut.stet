// Works out how much the record takes, without filling it.

part of layout

// Where the record runs out: it takes all the entries below some size, and as many of just that
// size as fit. The totals are of the entries below the size, and of those up to and including it.
type Cut { size: Int, below: Int, up_to: Int }

// In place of a sort, this searches for the largest size below which all entries fit.
inline fn Cut.new(attributes: [Attribute], total: Int, room: Capacity) -> Cut {
  spec sizes = sizes_of(attributes)
  proved require total == attributes.sum(each => each.size) <= 1 << 55
  claim result.is_through(sizes) and result.is_the_end_of(room)

  // The record often takes all the entries, or all that are no larger than it is.
  prove total_below(sizes, room + 1) <= total
  if total <= room { return Cut { size: room + 1, below: total, up_to: total } }

  var size = 1, below = 0, high: Int = room, up_to = size_of_those_below(attributes, room + 1)
  if up_to <= room {
    return Cut { size: room + 1, below: up_to, up_to: size_of_those_below(attributes, room + 2) }
  }

  // It stops once the range has only one size, or only one entry.
  while size < high and up_to - below >= 2 * size {
    // Those below size all fit, and those up to high don't.
    invariant 1 <= size <= high <= room and 0 <= below <= room < up_to <= total
    invariant below == total_below(sizes, size) and up_to == total_below(sizes, high + 1)

    middle = (size + high + 1) / 2
    below_middle = size_of_those_below(attributes, middle)
    if below_middle <= room {
      size = middle
      below = below_middle
    } else {
      high = middle - 1
      up_to = below_middle
    }
  }

  proof a_small_total_is_one_entry(sizes, size, high)
  Cut { size: min(high, up_to - below), below, up_to }
}

// Whether the record runs out here. No entry that's larger than the record can be in it.
fn Cut.is_the_end_of(self, room: Capacity) -> Bool {
  @below <= room and (room < @up_to or @size == room + 1)
}

fn Cut.size_in_record(self, room: Capacity) -> Int {
  proved require @size > 0, 0 <= @below <= room

  // Often none of this size fit, which saves a division.
  if room - @below < @size { @below } else { room - (room - @below) % @size }
}

// Catches up with a move. A file may need hundreds of moves that each save a byte, so a search
// after each would take quadratic time. Most moves only change the two totals.
fn Cut.follow(
  edit self,
  attributes: [Attribute],
  move: Move,
  total: Int,
  room: Capacity,
  sizes: ProofOnly<List<Int>>,
) {
  proved require total == attributes.sum(each => each.size) <= 1 << 55
  proved require @is_through(sizes), move.leads_from(sizes, sizes_of(attributes))
  claim @is_through(sizes_of(attributes)) and @is_the_end_of(room)

  prove total_below(sizes_of(attributes), @size + 1) <= sizes_of(attributes).sum()
  now = attributes[move.index].size
  was = now + move.saving
  @below += if was < @size { -move.saving } else if now < @size { now } else { 0 }
  @up_to += if was <= @size { -move.saving } else if now <= @size { now } else { 0 }

  // The entry has come into the record and pushed out its largest, so the cut drops to that size.
  if @below > room {
    var largest = 1
    for each in attributes {
      if largest < each.size < @size { largest = each.size }
    }

    below = size_of_those_below(attributes, largest)
    self = Cut { size: largest, below, up_to: size_of_those_below(attributes, largest + 1) }
  }

  // The record now has room for an entry from the block. The rest then fit, so this happens once.
  if not @is_the_end_of(room) { self = Cut(attributes, total, room) }
}

fn size_of_those_below(attributes: [Attribute], limit: Int) -> Int {
  proved require attributes.sum(each => each.size) <= 1 << 55
  claim result == total_below(sizes_of(attributes), limit)
  claim 0 <= result <= attributes.sum(each => each.size)

  var total = 0
  for i, attribute in attributes {
    invariant 0 <= total <= attributes[..i].sum(each => each.size)

    // The claims show that this never wraps, and without a guard the loop is faster.
    total +%= if attribute.size < limit { attribute.size } else { 0 }
  }

  total
}
