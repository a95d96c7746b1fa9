import system { FakeDisk, FakeLog, FakeStdout }

with Fs, Disk, FileInfo, FileControl = FakeDisk.new()

test "a later run finds the labels that the first one saved" {
  var stdout = FakeStdout.new()
  for _ in 0..2 {
    code = with Console = edit stdout, Log = FakeLog.new() { main() }
    expect code == 0
  }

  expect stdout.out.utf8_lossy() == "Saved file 1.\nFile 1 is in utf-8.\n"
}
