fn with_seal(body: [u8]) -> List<u8> {
  var image = blank()
  image.extend(body)
  write(edit image)
  image
}

test "a body comes back from under its seal" (body: List<u8>) {
  expect body_of(with_seal(body)) == body[..]
}

test "every change to one byte breaks the seal" {
  image = with_seal("body")
  for at in 0..image.size {
    for flipped in 1..256 {
      var changed = copy image
      changed[at] ^= u8(flipped)
      expect body_of(changed) fails :damaged
    }
  }
}
