// CRC-32C of a tag, by carry-less multiplication. Startup checks every tag, and at that size a call
// of std's CRC costs as much as its arithmetic. Leave anything longer to std's, since `stet run`
// imitates these multiplications slowly.
//
// Bytes stand for a polynomial in y, lowest bit first. Running a CRC over n bits divides them by
// y^n, modulo `polynomial`. So a word can be moved n bits later in the message by multiplying it by
// y^-n, and all the words can be added up at the end.

import cpu
import crc { Crc }

part proofs/crc32c

const polynomial: u64 = 0x1_05ec_76f1

// The register starts as this, and is inverted at the end.
const all_ones: u64 = 0xffff_ffff

// Two words of a message, or a factor for each.
type Pair = [u64; 2]

// Returns the register after this many zero bits.
fn shifted(start: u64, bits: Int) -> u64 {
  var register = start
  for _ in 0..bits { register = (register ^ ((register & 1) * polynomial)) >> 1 }
  register
}

// Returns the factors that move both words of a pair to the word this many bytes after its first.
fn factors(bytes: Int) -> Pair { [shifted(1, bytes * 8), shifted(1, bytes * 8 - 64)] }

// Returns 1 / polynomial, modulo y^64.
fn inverse() -> u64 {
  var quotient = u64(0)
  for bit in 0..64 { quotient |= (shifted(1, bit) & 1) << bit }
  quotient
}

const reduction: Pair = [inverse(), polynomial]

inline fn moved(pair: Pair, by_factors: Pair) -> Pair {
  cpu.xor128(cpu.clmul_ll(pair, by_factors), cpu.clmul_hh(pair, by_factors))
}

// Returns the register at the end of a message, given its last word and 32 bits that are carried
// past it. This is Montgomery's reduction: adding a multiple of the polynomial clears the word.
inline fn reduced(last: Pair) -> u64 {
  cpu.xor128(last, cpu.clmul_lh(cpu.clmul_ll(last, reduction), reduction))[1]
}

const over_16 = factors(16)
const ones_after_24 = shifted(all_ones, 24 * 8) ^ all_ones

// Returns the CRC of the first 24 bytes.
pub inline fn of_24(bytes: [u8]) -> u32 {
  require bytes.size >= 24
  claim result == crc.crc32c_of(0, bytes[..24])

  proof three_words(bytes)
  last = cpu.xor128(moved(cpu.load128(bytes, 0), over_16), [bytes.load_le64(16), 0])
  u32.wrap(reduced(last) ^ ones_after_24)
}

// Returns whether the first 24 bytes are followed by their CRC. That rides along in the same pair.
pub inline fn follows_24(bytes: [u8]) -> Bool {
  require bytes.size >= 32
  claim result == (of_24(bytes) == bytes.load_le32(24))

  last = cpu.xor128(moved(cpu.load128(bytes, 0), over_16), cpu.load128(bytes, 16))

  // The stored CRC is in the second word, which the reduction doesn't multiply.
  spec alone = cpu.xor128(moved(cpu.load128(bytes, 0), over_16), [bytes.load_le64(16), 0])
  spec carry = cpu.clmul_lh(cpu.clmul_ll(last, reduction), reduction)[1]
  proof xor_moves_across(alone[1], bytes.load_le64(24), carry)
  u32.wrap(reduced(last)) == u32.wrap(ones_after_24)
}

proof fn xor_moves_across(high: u64, stored: u64, carry: u64) {
  claim (u32.wrap(high ^ stored ^ carry) == u32.wrap(ones_after_24))
    == (u32.wrap(high ^ carry ^ ones_after_24) == u32.wrap(stored)) by bits
}
