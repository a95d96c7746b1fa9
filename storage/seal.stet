// The first bytes of an image, which show whether it has been damaged. README.md gives the format.
//
// The checksum goes first because bytes that end in their own CRC-32 all have the same CRC-32, and
// a caller who compared images by that would find them all equal.

import crc

const magic = "xattrvol"
const checksum_offset = 8
const version_offset = 12
const size_offset = 16
const seal_size = 24

const version: u32 = 1

// Why an image is refused.
pub type ImageProblem = damaged | unknown_version | invalid

ImageProblem is Shown {
  fn text(self) -> Text {
    match self {
      :damaged => "the bytes aren't an image, or are one that has been damaged"
      :unknown_version => "the image is in an unknown version of the format"
      :invalid => "the image's checksum is right, but no volume would be saved that way"
    }
  }
}

// Starts an image, with room for its seal.
pub fn blank() -> List<u8> { List.filled(seal_size, u8(0)) }

// Seals an image, once all of its body has been added.
pub fn write(edit image: [u8]) {
  proved require image.size >= seal_size

  image[..checksum_offset].copy_from(magic)
  image.store_le32(version_offset, version)
  image.store_le64(size_offset, u64(image.size))
  image.store_le32(checksum_offset, crc.crc32(0, image[version_offset..]))
}

// Returns what follows an image's seal, if that's intact.
pub fn body_of(image: [u8]) -> [u8] fails ImageProblem {
  if not is_intact(image) { fail :damaged }
  if image.load_le32(version_offset) != version { fail :unknown_version }
  image[seal_size..]
}

fn is_intact(image: [u8]) -> Bool {
  image.size >= seal_size
    and image[..checksum_offset] == magic
    and image.load_le64(size_offset) == u64(image.size)
    and image.load_le32(checksum_offset) == crc.crc32(0, image[version_offset..])
}
