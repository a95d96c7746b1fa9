const zeros = [u8(0); 1000]

fn unnamed(value: [u8]) -> Attribute {
  Attribute(Entry("", value), proof_only(Label { name: "", value }))
}

// Returns a letter for each attribute's place, given the sizes of their entries. It's a capital
// if the value has its own blocks.
fn places(sizes: [Int], record: Size, block: Size) -> Text {
  var attributes = sizes.map(size => unnamed(zeros[..size - entries.header_size]))
  if not arrange(edit attributes, Room { record, block }) { return "no room" }
  attributes
    .map(attribute => {
      letter = if attribute.in_record { "r" } else { "b" }
      if attribute.is_long { letter.upper_ascii() } else { copy letter }
    })
    .join("")
}

test places {
  [], 0, 0                => ""
  [10, 20], 30, 0         => "rr"
  [10, 20], 29, 20        => "rb"
  [10, 20], 29, 19        => "no room"
  [20, 10, 15], 25, 99    => "brr"
  [10, 10, 10, 5], 29, 99 => "rrbr"
  [31], 30, 99            => "b"
  [4], 2, 99              => "b"
  [100], 44, 100          => "b"
  [101], 44, 100          => "R"
  [101], 43, 100          => "B"
  [60, 90, 70], 0, 174    => "bBb"
  [60, 90, 70], 0, 173    => "bBB"
  [70, 70], 0, 139        => "Bb"
  [45, 45], 0, 88         => "BB"
  [45, 44], 0, 87         => "no room"
}

test "a value that moves out can push a larger entry from the record" {
  expect places([45, 50, 70, 70], record: 100, block: 135) == "rbRb"
}

test "a value that moves out can leave room in the record for another" {
  expect places([60, 60], record: 110, block: 10) == "Rr"
}
