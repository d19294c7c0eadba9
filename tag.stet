// What a page's spare bytes say about it. Every number is little-endian.
//
//     0..4    sector
//     4..12   sequence
//     12..16  erases
//     16..24  checksum of the page's data
//     24..32  checksum of bytes 0..24
//
// The tag has a checksum of its own so that startup can trust it without reading the data.

import crc
import ./flash { Spare, max_page_size, spare_size }

const checked_size = 24

pub data Tag {
  sector: u32,
  sequence: u64,  // Of a sector's pages, the one with the highest is live.
  erases: u32,    // How often the page's block has been erased.
  data_checksum: u64,
}

pub fn Tag.encode(self) -> Spare {
  claim decode(result) == self

  var spare: Spare = [0; spare_size]
  spare.store_le32(0, @sector)
  spare.store_le64(4, @sequence)
  spare.store_le32(12, @erases)
  spare.store_le64(16, @data_checksum)
  spare.store_le64(checked_size, checksum(spare[..checked_size]))
  spare
}

// Returns none if the spare bytes are blank or torn.
pub fn decode(spare: Spare) -> Tag? {
  if spare.load_le64(checked_size) != checksum(spare[..checked_size]) { return none }

  Tag {
    sector: spare.load_le32(0),
    sequence: spare.load_le64(4),
    erases: spare.load_le32(12),
    data_checksum: data_checksum(spare),
  }
}

pub fn data_checksum(spare: Spare) -> u64 { spare.load_le64(16) }

// The low half is a CRC-32C, and the high half counts the zero bits (a Berger code).
//
// A CRC alone would pass one torn page in 2^32. But a cut, in a program or in an erase, can only
// leave ones where there should be zeros. That lowers the true count and can only raise the stored
// one, so the two never agree. The CRC is for damage of other kinds.
pub fn checksum(bytes: [u8]) -> u64 {
  require bytes.size <= max_page_size

  (u64(count_zero_bits(bytes)) << 32) | u64(crc.crc32c(0, bytes))
}

simd fn count_zero_bits(bytes: [u8]) -> Int {
  words = bytes.size / 8
  var ones = 0
  for word in 0..words { ones += bytes.load_le64(word * 8).count_ones() }
  for byte in bytes[words * 8..] { ones += byte.count_ones() }
  bytes.size * 8 - ones
}
