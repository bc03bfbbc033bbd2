// Lists of bits, for claims about what the encoder writes. Each bit is 0 or 1.

import cursor/low_bits { bit_at }

// A number's low bits, from the lowest.
pub spec fn bits_of(number: u64, width: Int) -> [Int] {
  opaque

  require width >= 0
  claim result.size == width
  claim every k in 0..width { result[k] == Int(has_bit(number, k)) }

  range_list(0, width).map(k => Int(has_bit(number, k)))
}

pub spec fn has_bits(bytes: [u8], position: Int, bits: [Int]) -> Bool {
  every k in 0..bits.size { bit_at(bytes, position + k) == bits[k] }
}

// Whether a word has these bits, and only zeros above them.
pub spec fn is_piece(word: u64, bits: [Int]) -> Bool {
  opaque
  0 <= bits.size < 64 and word >> bits.size == 0 and bits == bits_of(word, bits.size)
}

pub proof fn pieces_join(low: u64, lows: [Int], high: u64, highs: [Int]) {
  spec joined = (high <<% lows.size) | low

  require lows.size + highs.size < 64, is_piece(low, lows), is_piece(high, highs)

  claim is_piece(joined, lows + highs)
}
