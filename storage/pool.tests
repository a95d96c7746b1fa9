test "a copy lasts until its last user has gone" {
  var pool = Pool(Disk(1, 64))
  first = pool.add(pool.look_up(:attribute_block, "labels"))
  pool.retain(first)
  pool.release(first)
  expect pool.look_up(:attribute_block, "labels").found == first and pool.users(first) == 1
  pool.release(first)
  expect pool.look_up(:attribute_block, "labels").found is none and pool.disk.used == 0
}

test "bytes aren't shared just because their hashes collide" {
  contents: List<Text> = ["ab", "ac", "a", "a\0"]
  var pool = Pool(Disk(4, 64))
  firsts = contents.map(text => {
    expect pool.find(:long_value, text, 7) is none
    pool.add(Lookup { kind: :long_value, bytes: text.bytes, hash: 7, found: none })
  })

  expect pool.find(:attribute_block, "ab", 7) is none

  // They're all in one bucket, so this takes one from its start, its middle or its end.
  gone = each(0..4)
  pool.release(firsts[gone])
  for i, text in contents {
    expect pool.find(:long_value, text, 7) == if i == gone { none } else { some(firsts[i]) }
  }
}

test "copies are still found after the table has grown" {
  var pool = Pool(Disk(300, 64))
  firsts = List.filled_by(300, i => pool.add(pool.look_up(:long_value, "value {i}")))
  for i, first in firsts { expect pool.look_up(:long_value, "value {i}").found == first }
}
