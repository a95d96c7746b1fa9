test "a position is a member from when it's added until it's popped" {
  var set = PositionSet()
  for _ in 0..8 { set.grow() }
  for position in [5, 0, 2] { set.add(position) }
  expect set.pop() == 2
  for position in 0..8 { expect set.has(position) == (position is 0 | 5) }
}
