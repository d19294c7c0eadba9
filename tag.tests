import crc
import random

const sample = Tag { sector: 0x0102, sequence: 0x0304, erases: 5, data_checksum: 0x0607 }

test "the layout on flash stays the same" {
  expect checksum("123456789") == 0x27_e306_9283
  expect sample.encode()[..24]
    == [2, 1, 0, 0, 4, 3, 0, 0, 0, 0, 0, 0, 5, 0, 0, 0, 7, 6, 0, 0, 0, 0, 0, 0]
  expect sample.encode().load_le64(24) == checksum(sample.encode()[..24])
  expect Tag { ..sample, is_damaged: true }.encode()[12..16] == [5, 0, 0, 0x80]
  expect Tag { ..sample, is_pending: true }.encode()[4..12] == [4, 3, 0, 0, 0, 0, 0, 0x80]
}

expect decode([0xff; spare_size]) is none
expect decode([0; spare_size]) is none
expect not is_stub([0xff; spare_size]) and not is_stub(sample.encode())

test "a stub keeps its numbers, is no sector's tag, and is refused if any bit changes" {
  var spare = encode_stub(0x0304, 5)
  unmarked = Tag { ..sample, sector: 0, data_checksum: 0 }.encode()
  expect spare[..31] == unmarked[..31] and spare[31] == 0xff
  expect is_stub(spare) and decode(spare) is none

  spare[each(0..spare_size)] ^= u8(1) << each(0..8)
  expect not is_stub(spare) and decode(spare) is none
}

test "a checksum has std's CRC at every size" {
  bytes = random.new(1).bytes(1100)
  for size in 0..=bytes.size {
    expect u32.wrap(checksum(bytes[..size])) == crc.crc32c(0, bytes[..size])
  }
}

test "zero bits are counted as they would be one at a time" (bytes: List<u8>) {
  var zeros = 0
  for byte in bytes {
    for bit in 0..8 { zeros += Int(((byte >> bit) & 1) == 0) }
  }

  expect count_zero_bits(bytes) == zeros
}

test "a tag with any one bit flipped is refused" (tag: Tag) {
  for bit in 0..spare_size * 8 {
    var spare = tag.encode()
    spare[bit / 8] ^= u8(1) << (bit % 8)
    expect decode(spare) is none
  }
}

test "a torn tag is refused" (tag: Tag, stray_ones: Spare) {
  var spare = tag.encode()
  for at in 0..spare_size { spare[at] |= stray_ones[at] }
  expect decode(spare) == if spare == tag.encode() { some(tag) } else { none }
}

test "a tear that fools the CRC is still caught" {
  whole: [u8] = [0, 0, 0, 0, 0]
  torn: [u8] = [0xf1, 0x76, 0xec, 0x05, 0x01]  // These are the bits of the CRC's polynomial.
  expect crc.crc32c(0, torn) == crc.crc32c(0, whole)
  expect checksum(torn) != checksum(whole)
}

test "a tag's own checksum is the one that data gets" (spare: Spare) {
  expect own_checksum(spare) == checksum(spare[..checked_size])
}

test "a whole tag is never taken for a blank one" (tag: Tag) {
  expect is_whole(tag.encode()) and not is_blank(tag.encode())
}
