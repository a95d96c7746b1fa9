// Edits images by hand. The offsets come from README.md, and not from the package's code.

import crc
import xattr { Volume }

const checksum_offset = 8
const version_offset = 12
const size_offset = 16
pub const block_size_offset = 28
pub const record_size_offset = 32
const last_number_offset = 36
const file_count_offset = 48

// Puts an image's size and checksum right.
pub fn resealed(take image: List<u8>) -> List<u8> {
  image.store_le64(size_offset, u64(image.size))
  image.store_le32(checksum_offset, crc.crc32(0, image[version_offset..]))
  image
}

// Setting labels on each file would take too long, so this repeats the one record in an image.
pub fn with_copies_of_its_file(volume: Volume, file_count: Int) -> Volume {
  var image = volume.save()
  record = copy image[image.size - Int(image.load_le32(record_size_offset))..]
  for number in 2..=file_count {
    start = image.size
    image.extend(record)
    image.store_le64(start, u64(number))
  }

  image.store_le64(last_number_offset, u64(file_count))
  image.store_le64(file_count_offset, u64(file_count))
  Volume.open(resealed(image))
}
