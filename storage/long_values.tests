import sim
import tasks

type NoSpace {}

// Like a Volume, it checks for room first, as apply requires.
fn LongValues.gain(edit self, edit blocks: Pool, value: [u8], times: Size) {
  exchange = Exchange { gained: List.filled(times, @look_up(blocks, value)) }
  if exchange.blocks_needed(blocks) > blocks.disk.free() { fail NoSpace {} }
  @apply(edit blocks, exchange)
}

test "a new value that's gained twice at once is stored once" {
  var blocks = Pool(disk.Disk(1, 64)), values = LongValues()
  values.gain(edit blocks, "value", times: 2)
  expect blocks.users(try blocks.look_up(:long_value, "value").found) == 2
}

fn gain_a_value_with_the_digest_of(other: Str) {
  var blocks = Pool(disk.Disk(2, 64)), values = LongValues()
  values.gain(edit blocks, "first", times: 1)
  forged = Gained { ..values.look_up(blocks, "later"), digest: sha256.sha256(other) }
  values.apply(edit blocks, Exchange { gained: [forged] })
}

test "a value is never taken for another that has its digest" {
  gain_a_value_with_the_digest_of("later")
  sim.allow_panics(1)
  expect tasks.isolated(() => gain_a_value_with_the_digest_of("first")) fails _
}
