import random

test "it agrees with std's CRC at every size" {
  bytes = random.new(1).bytes(1100)
  for size in 0..=bytes.size { expect of(bytes[..size]) == crc.crc32c(0, bytes[..size]) }
}

// A CRC is linear, so these two tests cover every message of their sizes.
test "three words agree with std's CRC, with no bit set and with any one" {
  for bit in 0..=24 * 8 {
    bytes = with_one_bit(24, bit)
    expect of_24(bytes) == crc.crc32c(0, bytes)
  }
}

test "rows agree with std's CRC, with no bit set and with any one" {
  for bit in 0..=256 * 8 {
    bytes = with_one_bit(256, bit)
    expect of_rows(bytes) == crc.crc32c(0, bytes)
  }
}

fn with_one_bit(size: Size, bit: Size) -> List<u8> {
  List.filled_by(size, at => if at == bit / 8 { u8(1) << (bit % 8) } else { 0 })
}
