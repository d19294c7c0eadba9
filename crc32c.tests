// A CRC is linear, so this covers every message of that size.
test "three words agree with std's CRC, with no bit set and with any one" {
  for bit in 0..=24 * 8 {
    bytes = with_one_bit(24, bit)
    expect of_24(bytes) == crc.crc32c(0, bytes)
  }
}

fn with_one_bit(size: Size, bit: Size) -> List<u8> {
  List.filled_by(size, at => if at == bit / 8 { u8(1) << (bit % 8) } else { 0 })
}
