// A page's tag, coded in the most obvious way.

import crc
import ftl/flash { Spare, spare_size }

const checked_size = 24

pub data Tag {
  sector: u32,
  sequence: u64,
  erases: u32,
  data_checksum: u64,
  is_damaged: Bool = false,
  is_pending: Bool = false,
}

pub fn Tag.encode(self) -> Spare {
  var spare: Spare = [0; spare_size]
  spare.store_le32(0, @sector)
  spare.store_le64(4, @sequence | (u64(Int(@is_pending)) << 63))
  spare.store_le32(12, @erases | (u32(Int(@is_damaged)) << 31))
  spare.store_le64(16, @data_checksum)
  spare.store_le64(checked_size, checksum(spare[..checked_size]))
  spare
}

pub fn decode(spare: Spare) -> Tag? {
  if spare.load_le64(checked_size) != checksum(spare[..checked_size]) { return none }

  Tag {
    sector: spare.load_le32(0),
    sequence: spare.load_le64(4) & 0x7fff_ffff_ffff_ffff,
    erases: spare.load_le32(12) & 0x7fff_ffff,
    data_checksum: data_checksum(spare),
    is_damaged: spare[15] >= 0x80,
    is_pending: spare[11] >= 0x80,
  }
}

pub fn encode_stub(sequence: u64, erases: u32) -> Spare {
  var spare = Tag { sector: 0, sequence, erases, data_checksum: 0 }.encode()
  spare[31] = 0xff
  spare
}

pub fn decode_stub(take spare: Spare) -> Tag? {
  if spare[31] != 0xff { return none }
  spare[31] = 0
  decode(spare)
}

pub fn data_checksum(spare: Spare) -> u64 { spare.load_le64(16) }

pub fn checksum(bytes: [u8]) -> u64 {
  zeros = bytes.sum(byte => 8 - byte.count_ones())
  (u64(zeros) << 32) | u64(crc.crc32c(0, bytes))
}
