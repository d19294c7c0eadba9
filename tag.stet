// What a page's spare bytes say about it. Every number is little-endian.
//
//     0..4    sector
//     4..12   sequence, and is_pending in the top bit
//     12..16  erases, and is_damaged in the top bit
//     16..24  checksum of the page's data
//     24..32  checksum of bytes 0..24
//
// The tag has a checksum of its own so that startup can trust it without reading the data.
//
// A stub is a page that holds no sector, and is only there to keep its block's erase count. Its tag
// has all ones in the last byte, so neither it nor any tear of it passes for a sector's.

import crc
import ./flash { Spare, max_page_size, spare_size }

const checked_size = 24
const damaged_bit = 1 << 31
const pending_bit: u64 = 1 << 63
const stub_mark: u8 = 0xff

pub type Sequence = u64 where it < pending_bit
pub type EraseCount = u32 where it < damaged_bit

pub data Tag {
  sector: u32,
  sequence: Sequence,  // Of a sector's pages, the one with the highest is live.
  erases: EraseCount,  // How often the page's block has been erased.
  data_checksum: u64,

  // The page is a copy of data that already didn't match its checksum.
  is_damaged: Bool = false,

  // More pages of the same group follow in this block, and it counts only if they were all written.
  is_pending: Bool = false,
}

pub simd fn Tag.encode(self) -> Spare {
  claim decode(result) == self
  claim is_tag_for(result, @sector, @data_checksum) and sequence(result) == @sequence
  claim is_damaged(result) == @is_damaged and is_pending(result) == @is_pending

  var spare: Spare = [0; spare_size]

  // Whole words are stored, because loading a word that was stored in parts stalls the processor.
  spare.store_le64(0, u64(@sector) | (@sequence_and_pending() <<% 32))
  spare.store_le64(8, (@sequence_and_pending() >> 32) | (u64(@erases_and_damage()) << 32))
  spare.store_le64(16, @data_checksum)
  spare.store_le64(checked_size, own_checksum(spare))
  proof fields_in_words(spare, self)
  spare
}

fn Tag.sequence_and_pending(self) -> u64 {
  if @is_pending { @sequence + pending_bit } else { @sequence }
}

fn Tag.erases_and_damage(self) -> u32 {
  if @is_damaged { @erases + damaged_bit } else { @erases }
}

// Returns none if the spare bytes are blank or torn.
pub fn decode(spare: Spare) -> Tag? {
  if not is_whole(spare) { return none }

  Tag {
    sector: sector(spare),
    sequence: sequence(spare),
    erases: erases(spare),
    data_checksum: data_checksum(spare),
    is_damaged: is_damaged(spare),
    is_pending: is_pending(spare),
  }
}

pub fn encode_stub(sequence: Sequence, erases: EraseCount) -> Spare {
  claim is_marked_as_stub(result)

  var spare = Tag { sector: 0, sequence, erases, data_checksum: 0 }.encode()
  spare[spare_size - 1] = stub_mark
  spare
}

pub spec fn is_marked_as_stub(spare: Spare) -> Bool { spare[spare_size - 1] == stub_mark }

pub fn is_stub(spare: Spare) -> Bool {
  if spare[spare_size - 1] != stub_mark { return false }

  // The mark took the place of a 0, since a whole tag has fewer than 256 zeros to count.
  var unmarked = spare
  unmarked[spare_size - 1] = 0
  is_whole(unmarked)
}

pub inline fn is_whole(spare: [u8]) -> Bool {
  require spare.size == spare_size
  claim result == passes_checksum(spare)

  proof own_zeros_are_counted(spare)
  spare.load_le32(checked_size + 4) == own_zeros(spare)
    and spare.load_le32(checked_size) == own_crc(spare)
}

pub spec fn passes_checksum(spare: [u8]) -> Bool {
  opaque

  spare.size == spare_size and spare.load_le64(checked_size) == checksum_of(spare[..checked_size])
}

// Returns whether these are the bytes of a whole tag, for this sector and data with this checksum.
pub spec fn is_tag_for(spare: Spare, of_sector: Int, checksum: Int) -> Bool {
  passes_checksum(spare) and sector(spare) == of_sector and data_checksum(spare) == checksum
}

// Tells blank spare bytes from a whole tag, whose checksum can't count that many zeros.
pub fn is_blank(spare: [u8]) -> Bool { spare.load_le32(checked_size + 4) == u32.max_value() }

pub inline fn sector(spare: [u8]) -> u32 { spare.load_le32(0) }

pub inline fn sequence(spare: [u8]) -> Sequence { spare.load_le64(4) % pending_bit }

pub fn is_pending(spare: [u8]) -> Bool { spare.load_le64(4) >= pending_bit }

pub fn erases(spare: [u8]) -> EraseCount { spare.load_le32(12) % damaged_bit }

pub fn is_damaged(spare: [u8]) -> Bool { spare.load_le32(12) >= damaged_bit }

pub fn data_checksum(spare: [u8]) -> u64 { spare.load_le64(16) }

// The low half is a CRC-32C, and the high half counts the zero bits (a Berger code).
//
// A CRC alone would pass one torn page in 2^32. But a cut, in a program or in an erase, can only
// leave ones where there should be zeros. That lowers the true count and can only raise the stored
// one, so the two never agree. The CRC is for damage of other kinds.
pub simd fn checksum(bytes: [u8]) -> u64 {
  require bytes.size <= max_page_size
  claim result >> 32 == bytes.size * 8 - one_bits(bytes)
  claim result == checksum_of(bytes)

  (u64(count_zero_bits(bytes)) << 32) | u64(crc.crc32c(0, bytes))
}

pub spec fn checksum_of(bytes: [u8]) -> Int {
  opaque

  (bytes.size * 8 - one_bits(bytes)) * (1 << 32) + crc.crc32c_of(0, bytes)
}

// Returns `checksum(spare[..checked_size])`, with no loop to count the zeros.
inline fn own_checksum(spare: Spare) -> u64 { (u64(own_zeros(spare)) << 32) | u64(own_crc(spare)) }

// A CRC of our own by `cpu`'s instructions is faster once it's built, but `stet run` imitates them.
inline fn own_crc(spare: [u8]) -> u32 { crc.crc32c(0, spare[..checked_size]) }

inline fn own_zeros(spare: [u8]) -> Int {
  checked_size * 8
    - spare.load_le64(0).count_ones()
    - spare.load_le64(8).count_ones()
    - spare.load_le64(16).count_ones()
}

inline fn count_zero_bits(bytes: [u8]) -> Int {
  claim result == bytes.size * 8 - one_bits(bytes)

  words = bytes.size / 8
  var ones = 0
  for word in 0..words {
    invariant ones == one_bits(bytes[..word * 8])

    proof word_has_its_bytes_ones(bytes, word * 8)
    ones += bytes.load_le64(word * 8).count_ones()
  }

  for at in words * 8..bytes.size {
    invariant ones == one_bits(bytes[..at])

    ones += bytes[at].count_ones()
  }

  bytes.size * 8 - ones
}

spec fn one_bits(bytes: [u8]) -> Int { bytes.sum(byte => Int(byte.count_ones())) }

proof fn word_has_its_bytes_ones(bytes: [u8], at: Size) {
  require at + 8 <= bytes.size <= 1 << 48
  claim one_bits(bytes[..at + 8]) == one_bits(bytes[..at]) + bytes.load_le64(at).count_ones()

  eight_bytes(bytes[at..at + 8])
}

proof fn fields_in_words(spare: Spare, tag: Tag) {
  require spare.load_le64(0) == (u64(tag.sector) | (tag.sequence_and_pending() <<% 32))
  require spare.load_le64(8)
    == ((tag.sequence_and_pending() >> 32) | (u64(tag.erases_and_damage()) << 32))
  claim sector(spare) == tag.sector
    and spare.load_le64(4) == tag.sequence_and_pending()
    and spare.load_le32(12) == tag.erases_and_damage()
}

proof fn own_zeros_are_counted(spare: [u8]) {
  require spare.size == spare_size
  claim own_zeros(spare) == checked_size * 8 - one_bits(spare[..checked_size])

  word_has_its_bytes_ones(spare, 0)
  word_has_its_bytes_ones(spare, 8)
  word_has_its_bytes_ones(spare, 16)
}

proof fn eight_bytes(bytes: [u8]) {
  require bytes.size == 8
  claim one_bits(bytes) == bytes.load_le64(0).count_ones()

  spec word = bytes.load_le64(0)
  prove every at in 0..8 { bytes[at] == u8.wrap(word >> (8 * at)) }
  ones_by_byte(word)
}

spec fn ones_at(word: u64, shift: Int) -> Int { Int(u8.wrap(word >> (shift & 63)).count_ones()) }

proof fn ones_by_byte(word: u64) {
  claim word.count_ones()
    == ones_at(word, 0)
      + ones_at(word, 8)
      + ones_at(word, 16)
      + ones_at(word, 24)
      + ones_at(word, 32)
      + ones_at(word, 40)
      + ones_at(word, 48)
      + ones_at(word, 56) by bits
}

proof fn a_torn_byte_has_more_ones(torn: u8, whole: u8) {
  claim if (torn & whole) == whole and torn != whole {
    torn.count_ones() > whole.count_ones()
  } by bits
}

// What a cut can make of some bytes: any of their zero bits may be ones.
pub spec fn is_tear_of(torn: [u8], whole: [u8]) -> Bool {
  torn.size == whole.size and every at, byte in whole { (torn[at] & byte) == byte }
}

proof fn a_tear_adds_ones(torn: [u8], whole: [u8]) {
  require is_tear_of(torn, whole)
  claim torn == whole or one_bits(torn) > one_bits(whole)

  if whole.size > 0 {
    last = whole.size - 1
    a_tear_adds_ones(torn[..last], whole[..last])
    a_torn_byte_has_more_ones(torn[last], whole[last])
  }
}

pub proof fn torn_data_is_noticed(torn: [u8], whole: [u8]) {
  require is_tear_of(torn, whole), whole.size <= max_page_size
  claim torn == whole or checksum(torn) != checksum(whole)

  a_tear_adds_ones(torn, whole)
}

pub proof fn a_torn_tag_is_refused(torn: Spare, tag: Tag) {
  require is_tear_of(torn, tag.encode())
  claim torn == tag.encode() or decode(torn) is none

  a_tear_fails_its_checksum(torn, tag.encode())
}

pub proof fn a_whole_tag_is_not_blank(spare: [u8]) {
  require spare.size == spare_size, passes_checksum(spare)
  claim spare.load_le32(checked_size + 4) <= checked_size * 8
}

pub proof fn a_tear_fails_its_checksum(torn: Spare, whole: Spare) {
  require is_tear_of(torn, whole), passes_checksum(whole)
  claim torn == whole or not passes_checksum(torn)

  if passes_checksum(torn) {
    a_tear_adds_ones(torn[..checked_size], whole[..checked_size])
    prove every at in checked_size..spare_size { torn[at] >= whole[at] }
  }
}
