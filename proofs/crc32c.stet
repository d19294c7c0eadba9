// Why the carry-less multiplications give CRC-32C, which std defines a bit at a time. Facts about
// one word are proved by bits, and the rest follows because moving a word along is linear.

part of crc32c

const std_polynomial: u32 = 0x82f6_3b78

// std's register after this many bytes.
spec fn register_after(bytes: [u8], size: Int) -> u64 {
  require size <= bytes.size

  Crc.register_after(0xffff_ffff, std_polynomial, bytes, size)
}

// These run the CRC over zero bits.
spec fn past_bit(word: u64) -> u64 { (word ^ ((word & 1) *% polynomial)) >> 1 }

spec fn past_4_bits(word: u64) -> u64 { past_bit(past_bit(past_bit(past_bit(word)))) }

spec fn past_byte(word: u64) -> u64 { past_4_bits(past_4_bits(word)) }

spec fn past_4_bytes(word: u64) -> u64 { past_byte(past_byte(past_byte(past_byte(word)))) }

spec fn past_word(word: u64) -> u64 {
  opaque

  past_4_bytes(past_4_bytes(word))
}

spec fn past(word: u64, words: Int) -> u64 {
  decreases words

  if words <= 0 { word } else { past_word(past(word, words - 1)) }
}

// The one word that would do for a pair, in the place of its second.
spec fn joined(pair: Pair) -> u64 {
  opaque

  past_word(pair[0]) ^ pair[1]
}

proof fn past_word_is_linear(a: u64, b: u64) {
  claim past_word(a ^ b) == past_word(a) ^ past_word(b) by bits
}

proof fn past_is_linear(a: u64, b: u64, words: Int) {
  decreases words
  claim past(a ^ b, words) == past(a, words) ^ past(b, words)

  if words > 0 {
    past_is_linear(a, b, words - 1)
    past_word_is_linear(past(a, words - 1), past(b, words - 1))
  }
}

proof fn past_adds_up(word: u64, first: Int, more: Int) {
  require first >= 0, more >= 0
  decreases more
  claim past(past(word, first), more) == past(word, first + more)

  if more > 0 { past_adds_up(word, first, more - 1) }
}

proof fn joined_is_linear(a: Pair, b: Pair) {
  claim joined(cpu.xor128(a, b)) == joined(a) ^ joined(b)

  past_word_is_linear(a[0], b[0])
}

// For each number of words, the factor that moves a word that far.
const word_factors = [shifted(1, 0), shifted(1, 64), shifted(1, 128)]

spec fn product(word: u64, factor: u64) -> u64 { joined(cpu.clmul_ll([word, 0], [factor, 0])) }

// A proof by bits needs each multiplication written out, with its constant.
proof fn each_factor_moves_one_more(word: u64) {
  spec p0 = cpu.clmul_ll([word, 0], [word_factors[0], 0])
  spec p1 = cpu.clmul_ll([word, 0], [word_factors[1], 0])
  spec p2 = cpu.clmul_ll([word, 0], [word_factors[2], 0])

  claim past_word(p0[0]) ^ p0[1] == past_word(word) by bits
  claim past_word(p1[0]) ^ p1[1] == past_word(past_word(p0[0]) ^ p0[1]) by bits
  claim past_word(p2[0]) ^ p2[1] == past_word(past_word(p1[0]) ^ p1[1]) by bits
}

proof fn a_factor_moves_a_word(word: u64, words: Int) {
  require 0 <= words <= 2
  decreases words
  claim product(word, word_factors[words]) == past(word, words + 1)

  each_factor_moves_one_more(word)
  if words > 0 {
    a_factor_moves_a_word(word, words - 1)
    prove product(word, word_factors[words])
        == past_word(product(word, word_factors[words - 1])) by {
      cases words
    }
  }
}

proof fn factors_move_a_pair(pair: Pair, by_factors: Pair, words: Int) {
  require 1 <= words <= 2
  require by_factors[0] == word_factors[words], by_factors[1] == word_factors[words - 1]
  claim joined(moved(pair, by_factors)) == past(joined(pair), words)

  joined_is_linear(cpu.clmul_ll(pair, by_factors), cpu.clmul_hh(pair, by_factors))
  a_factor_moves_a_word(pair[0], words)
  a_factor_moves_a_word(pair[1], words - 1)
  prove cpu.clmul_ll(pair, by_factors) == cpu.clmul_ll([pair[0], 0], [word_factors[words], 0])
  prove cpu.clmul_hh(pair, by_factors) == cpu.clmul_ll([pair[1], 0], [word_factors[words - 1], 0])
  past_is_linear(past_word(pair[0]), pair[1], words)
  past_adds_up(pair[0], 1, words)
}

proof fn reducing_joins(last: Pair) {
  claim reduced(last) == joined(last)

  prove cpu.clmul_lh(cpu.clmul_ll(last, reduction), reduction)[1] == past_word(last[0]) by bits
}

spec fn with_byte(register: u64, word: u64, shift: Int) -> u64 {
  past_byte(register ^ u64(u8.wrap(word >> (shift & 63))))
}

proof fn a_word_is_its_bytes(register: u64, word: u64) {
  spec quarter = with_byte(with_byte(register, word, 0), word, 8)
  spec half = with_byte(with_byte(quarter, word, 16), word, 24)
  spec three_quarters = with_byte(with_byte(half, word, 32), word, 40)

  claim past_word(register ^ word)
    == with_byte(with_byte(three_quarters, word, 48), word, 56) by bits
}

proof fn a_byte_is_its_bits(register: u32, byte: u8) {
  claim Crc.shift_bits(register ^ u32(byte), std_polynomial, 8)
    == past_byte(u64(register) ^ u64(byte)) by bits
}

proof fn next_byte(bytes: [u8], at: Int) {
  require 0 <= at < bytes.size
  claim register_after(bytes, at + 1) == past_byte(register_after(bytes, at) ^ u64(bytes[at]))

  a_byte_is_its_bits(u32(register_after(bytes, at)), bytes[at])
}

proof fn bytes_of_word(bytes: [u8], at: Int) {
  require 0 <= at, at + 8 <= bytes.size <= 1 << 48
  claim every k in 0..8 { bytes[at + k] == u8.wrap(bytes.load_le64(at) >> (8 * k)) }
}

proof fn next_word(bytes: [u8], at: Int) {
  require 0 <= at, at + 8 <= bytes.size <= 1 << 48
  claim register_after(bytes, at + 8) == past_word(register_after(bytes, at) ^ bytes.load_le64(at))

  spec word = bytes.load_le64(at)
  prove every k in 0..8 {
    register_after(bytes, at + k + 1) == with_byte(register_after(bytes, at + k), word, 8 * k)
  } by {
    bytes_of_word(bytes, at)
    next_byte(bytes, at + k)
  }

  a_word_is_its_bytes(register_after(bytes, at), word)
}

proof fn reassociate(a: u64, b: u64, c: u64) { claim (a ^ b) ^ c == a ^ (b ^ c) by bits }

// Says what a pair does to the register, as that's seen `later` words after it.
proof fn next_pair(bytes: [u8], at: Int, later: Int) {
  require 0 <= at, at + 16 <= bytes.size <= 1 << 48, later >= 0

  spec before = register_after(bytes, at)
  spec pair = cpu.load128(bytes, at)

  claim past(register_after(bytes, at + 16), later)
    == past(before, later + 2) ^ past(joined(pair), later + 1)

  next_word(bytes, at)
  past_word_is_linear(before, pair[0])
  reassociate(past_word(before), past_word(pair[0]), pair[1])
  spec sum = past(before, 1) ^ joined(pair)
  past_adds_up(sum, 1, later)
  past_is_linear(past(before, 1), joined(pair), later + 1)
}

proof fn the_start_is_moved() { claim past(all_ones, 3) ^ all_ones == ones_after_24 }

proof fn inverting(start: u64, pair: u64, word: u64) {
  claim u32.wrap((pair ^ word) ^ (start ^ all_ones)) == ~u32.wrap((start ^ pair) ^ word) by bits
}

proof fn three_words(bytes: [u8]) {
  require 24 <= bytes.size <= 1 << 48

  spec pair = cpu.load128(bytes, 0)
  spec word = bytes.load_le64(16)
  spec last = cpu.xor128(moved(pair, over_16), [word, 0])

  claim u32.wrap(reduced(last) ^ ones_after_24) == crc.crc32c_of(0, bytes[..24])

  reducing_joins(last)
  joined_is_linear(moved(pair, over_16), [word, 0])
  factors_move_a_pair(pair, over_16, 2)
  next_pair(bytes, 0, 1)
  next_word(bytes, 16)
  past_word_is_linear(register_after(bytes, 16), word)
  prove past(register_after(bytes, 16), 1) == past_word(register_after(bytes, 16))
  prove register_after(bytes, 0) == all_ones
  the_start_is_moved()
  inverting(past(all_ones, 3), past(joined(pair), 2), past_word(word))
  crc.register_after_prefix(0xffff_ffff, std_polynomial, bytes, 24, 24)
}
