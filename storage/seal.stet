// The first bytes of an image, which show whether it has been damaged. README.md gives the format.
//
// The checksum goes first because bytes that end in their own CRC-32 all have the same CRC-32, and
// a caller who compared images by that would find them all equal.

import crc

const magic = "xattrvol"
const checksum_offset = 8
const version_offset = 12
const size_offset = 16
pub const seal_size = 24

const version: u32 = 1

// Why an image is refused.
pub type ImageProblem = damaged | unknown_version | invalid

ImageProblem is Shown {
  fn text(self) -> Text {
    match self {
      :damaged => "the bytes aren't an image, or are one that has been damaged"
      :unknown_version => "the image is in an unknown version of the format"
      :invalid => "the image's checksum is right, but no volume would be saved that way"
    }
  }
}

// Whether an image is this body under its seal.
pub spec fn seals(image: [u8], body: [u8]) -> Bool {
  opaque

  claim if result { image.size == seal_size + body.size }

  image.size >= seal_size
    and image[..checksum_offset] == magic
    and image.load_le32(checksum_offset) == crc.crc32_of(0, image[version_offset..])
    and image.load_le32(version_offset) == version
    and image.load_le64(size_offset) == image.size
    and image[seal_size..] == body
}

// Starts an image, with room for its seal.
pub fn blank() -> List<u8> { List.filled(seal_size, u8(0)) }

// Seals an image, once all of its body has been added.
pub fn write(edit image: [u8]) {
  proved require image.size >= seal_size
  claim seals(image, (old image)[seal_size..])

  image[..checksum_offset].copy_from(magic)
  image.store_le32(version_offset, version)
  image.store_le64(size_offset, u64(image.size))
  image.store_le32(checksum_offset, crc.crc32(0, image[version_offset..]))
}

// Returns what follows an image's seal, if that's intact.
pub fn body_of(image: [u8]) -> [u8] fails ImageProblem {
  claim if succeeds { seals(image, result) }
  claim if not is_intact(image) { fails :damaged }
  claim every body: List<u8> {
    if seals(image, body) { succeeds and result == body }
  }

  if not is_intact(image) { fail :damaged }
  if image.load_le32(version_offset) != version { fail :unknown_version }
  image[seal_size..]
}

pub fn is_intact(image: [u8]) -> Bool {
  image.size >= seal_size
    and image[..checksum_offset] == magic
    and image.load_le64(size_offset) == u64(image.size)
    and image.load_le32(checksum_offset) == crc.crc32(0, image[version_offset..])
}

pub proof fn a_body_has_one_seal(a: [u8], b: [u8], body: [u8]) {
  require seals(a, body), seals(b, body)
  claim a == b
}

// Whether bytes are an image with one byte changed, or with bytes missing or added at its end.
pub spec fn is_damaged_from(bytes: [u8], image: [u8]) -> Bool {
  if bytes.size != image.size {
    return bytes.is_prefix_of(image) or image.is_prefix_of(bytes)
  }

  any at in 0..image.size {
    bytes[at] != image[at] and bytes == image.with_item_at(at, bytes[at])
  }
}

pub proof fn damage_breaks_the_seal(bytes: [u8], image: [u8], body: [u8]) {
  require seals(image, body), is_damaged_from(bytes, image)
  claim not is_intact(bytes)

  if bytes.size == image.size {
    prove every at in 0..image.size {
      if bytes[at] != image[at] and bytes == image.with_item_at(at, bytes[at]) {
        not is_intact(bytes)
      }
    } by {
      if at >= version_offset {
        crc.crc32_shows_change(0, image[version_offset..], at - version_offset, bytes[at])
      }
    }
  }
}
