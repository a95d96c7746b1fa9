// The first bytes of an image, which show whether it has been damaged. README.md gives the format.
//
// The checksum goes first because bytes that end in their own CRC-32 all have the same CRC-32, and
// a caller who compared images by that would find them all equal.

import crc

const magic = "xattrvol"
const checksum_offset = 8
const version_offset = 12
const size_offset = 16
const seal_size = 24

const version: u32 = 1

// Starts an image, with room for its seal.
pub fn blank() -> List<u8> { List.filled(seal_size, u8(0)) }

// Seals an image, once all of its body has been added.
pub fn write(edit image: [u8]) {
  proved require image.size >= seal_size

  image[..checksum_offset].copy_from(magic)
  image.store_le32(version_offset, version)
  image.store_le64(size_offset, u64(image.size))
  image.store_le32(checksum_offset, crc.crc32(0, image[version_offset..]))
}
