// Attaches named values to the files of a simulated volume.

pub module

import ./storage/records { Records }

// Refers to a file. Use it only with the volume that created it.
pub type File = records.File

pub type RecordSize = records.RecordSize

pub type Problem = no_such_file

Problem is Shown {
  fn text(self) -> Text {
    match self {
      :no_such_file => "the file doesn't exist"
    }
  }
}

pub type Volume { records: Records }

pub fn Volume.new(record_size: RecordSize = 128) -> Volume {
  Volume { records: Records(record_size) }
}

// Returns a new file, which has no attributes. Its record takes none of the volume's blocks.
pub fn Volume.create_file(edit self) -> File { @records.create() }

// Deletes a file and its attributes.
pub fn Volume.delete_file(edit self, file: File) fails Problem {
  if not @has_file(file) { fail :no_such_file }
  @records.delete(file)
}

pub fn Volume.has_file(self, file: File) -> Bool { @records.has(file) }

pub fn Volume.file_count(self) -> Size { @records.file_count() }
