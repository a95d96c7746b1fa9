import system { FakeLog, FakeStdout }

test "the demo shares blocks, and keeps the old value when it runs out of room" {
  var stdout = FakeStdout.new()
  code = with Console = edit stdout, Log = FakeLog.new() { main() }
  expect code == 0
  expect stdout.out.utf8_lossy() == """
    1000 photos share 3 blocks. Each has:
      user.color_profile: 6000 bytes, in own_blocks
      user.license: 260 bytes, in attribute_block
      user.origin: 6 bytes, in record
    One has a new license, so they take 4 blocks.
    A larger color profile is refused, as the volume has too few free blocks. It still has:
      user.color_profile: 6000 bytes, in own_blocks
      user.license: 420 bytes, in attribute_block
      user.origin: 6 bytes, in record

    """
}
