fn counting(size: Size) -> List<u8> { List.filled_by(size, i => u8(1 + i % 251)) }

fn Disk.contents(self, first: BlockNumber, size: Size) -> List<u8> {
  var out = List.filled(size, u8(0))
  @read(first, edit out)
  out
}

test "bytes read back, at each edge of a block" {
  (size, blocks) = each((1, 1), (63, 1), (64, 1), (65, 2), (128, 2), (129, 3))
  var disk = Disk(3, 64)
  first = disk.write(counting(size))
  expect disk.contents(first, size) == counting(size)
  expect disk.used == blocks and disk.free() == 3 - blocks

  disk.erase(first, size)
  expect disk.used == 0 and disk.bytes.all(byte => byte == 0)
}

test "a chain can use scattered blocks" {
  var disk = Disk(5, 64)
  firsts = List.filled_by(5, i => disk.write([u8(i + 1)]))
  for i in [0, 2, 4] { disk.erase(firsts[i], 1) }
  first = disk.write(counting(192))
  expect disk.contents(first, 192) == counting(192) and disk.bytes.size == 5 * 64
  expect disk.contents(firsts[1], 1) == [2] and disk.contents(firsts[3], 1) == [4]
}

test "a difference in any byte is noticed" {
  var disk = Disk(3, 64)
  first = disk.write(counting(130))
  expect disk.holds(first, counting(130))
  for at in 0..130 {
    var other = counting(130)
    other[at] = 0
    expect not disk.holds(first, other)
  }
}
