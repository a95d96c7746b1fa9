// Attaches named values to the files of a simulated volume.

pub module

import ./storage/entries { Entry, Reader }
import ./storage/records { Records }

// Refers to a file. Use it only with the volume that created it.
pub type File = records.File

pub type RecordSize = records.RecordSize

pub type Problem = no_such_file | too_many_attributes

Problem is Shown {
  fn text(self) -> Text {
    match self {
      :no_such_file => "the file doesn't exist"
      :too_many_attributes => "the file's attributes don't fit in its record"
    }
  }
}

pub type Volume { records: Records }

pub fn Volume.new(record_size: RecordSize = 128) -> Volume {
  Volume { records: Records(record_size) }
}

// Returns a new file, which has no attributes. Its record takes none of the volume's blocks.
pub fn Volume.create_file(edit self) -> File { @records.create() }

// Deletes a file and its attributes.
pub fn Volume.delete_file(edit self, file: File) fails Problem {
  if not @has_file(file) { fail :no_such_file }
  @records.delete(file)
}

pub fn Volume.has_file(self, file: File) -> Bool { @records.has(file) }

pub fn Volume.file_count(self) -> Size { @records.file_count() }

// Returns a copy of a value, or none if the file has no attribute of that name.
pub fn Volume.get(self, file: File, name: Str) -> List<u8>? fails Problem {
  if not @has_file(file) { fail :no_such_file }
  copy (try entries.find(@records.entries(file), name)).body
}

// Returns the names of a file's attributes, in the order of their bytes.
pub fn Volume.names(self, file: File) -> List<Text> fails Problem {
  if not @has_file(file) { fail :no_such_file }
  Reader { rest: @records.entries(file) }.map(entry => {
    copy (entry.name.utf8() else panic("a name was a Str when it was set"))
  })
}

// Adds an attribute or replaces its value. If it fails, nothing has changed.
pub fn Volume.set(edit self, file: File, name: Str, value: [u8]) fails Problem {
  if not @has_file(file) { fail :no_such_file }
  @change(file, name, value)
}

// Removes an attribute, and returns whether the file had it.
pub fn Volume.remove(edit self, file: File, name: Str) -> ignorable Bool fails Problem {
  if not @has_file(file) { fail :no_such_file }
  if entries.find(@records.entries(file), name) is none { return false }
  @change(file, name, none)
  true
}

// Gives a name a value, or with none, removes it.
fn Volume.change(edit self, file: File, name: [u8], value: [u8]?) fails Problem {
  var kept = Reader { rest: @records.entries(file) }.filter(entry => entry.name != name)
  if value is some(body) {
    kept.insert(kept.partition_point(entry => entry.name.less(name)), Entry { name, body })
  }

  size = kept.sum(entry => entry.size())
  if size > @records.spare_size() { fail :too_many_attributes }
  var bytes = List.filled(size, u8(0)), at = 0
  for entry in kept { at += entry.write(edit bytes[at..]) }
  @records.set_entries(file, bytes)
}
