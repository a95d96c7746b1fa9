test "a file exists until it's deleted" {
  var volume = Volume()
  file = volume.create_file()
  expect volume.has_file(file) and volume.file_count() == 1
  volume.delete_file(file)
  expect not volume.has_file(file) and volume.file_count() == 0
  expect volume.delete_file(file) fails :no_such_file
}
