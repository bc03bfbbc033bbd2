// Why the writer's stores keep its bits, and why joining moves' bits keeps their order.

part of bit_writer

proof fn put_keeps_the_stream(
  before: [u8],
  old_word: u64,
  piece: u64,
  width: Int,
  after: [u8],
  position: Int,
) {
  spec word = (old_word <<% width) | piece
  spec at = position / 8

  require 0 <= width <= max_put, piece >> width == 0, position >= 0, after.size == before.size
  require word_matches(old_word, before, position + width, 0, 64)
  require has_le64(after, at, word <<% (position % 8))
  require every k in at + 8..after.size { after[k] == before[k] }

  claim word_matches(word, after, position, 0, 64)
  claim every p in 8 * at..position { bit_at(after, p) == 0 }
  claim every k in 0..width { bit_at(after, position + k) == Int(has_bit(piece, k)) }
  claim every p in position + width..8 * after.size { bit_at(after, p) == bit_at(before, p) }

  low_bits.stored_word_matches(word <<% (position % 8), after, at)

  prove every p in 8 * at + 64..8 * after.size + 64 { bit_at(after, p) == bit_at(before, p) }
}

proof fn low_bits_are_shed(moves: u32) {
  spec width = moves & 15
  spec piece = u64((moves >> 20) & ~(~u32(0) <<% width))

  claim is_piece(piece, shed_by(u16.wrap(moves), u16.wrap(moves >> 16)))
}

proof fn shed_bits_split(trails: Trails, from: Int, middle: Int, to: Int) {
  require from <= middle <= to
  decreases middle - from
  claim shed_between(trails, from, to)
    == shed_between(trails, from, middle) + shed_between(trails, middle, to)

  if from < middle { shed_bits_split(trails, from + 1, middle, to) }
}

// Whether a word has the bits of some moves, unless its width says that there were too many.
spec fn is_joined(word: u64, width: Int, most: Int, trails: Trails, from: Int, to: Int) -> Bool {
  opaque
  bits = shed_between(trails, from, to)
  width > most or (width == bits.size and is_piece(word, bits))
}

// Whether each two rounds of a span are joined from their event `from` on, and the first `ahead`
// of them from one before that.
spec fn are_twos(
  twos: [u32; 16],
  widths: [u32; 16],
  trails: Trails,
  first: Int,
  from: Int,
  ahead: Int,
) -> Bool {
  every j in 0..16 {
    start = from - Int(j < ahead)
    widths[j] <= 15 * (8 - start)
      and is_joined(u64(twos[j]), widths[j], 31, trails, first + 8 * j + start, first + 8 * j + 8)
  }
}

proof fn one_more_is_joined(
  word: u32,
  width: Int,
  piece: u32,
  piece_width: Int,
  trails: Trails,
  i: Int,
  to: Int,
) {
  spec bits = shed_by(move_in(trails, i), move_in(trails, i + lanes))
  spec joined = u64((word <<% piece_width) | piece)

  require i < to,
    0 <= width,
    0 <= piece_width < 16,
    is_joined(u64(word), width, 31, trails, i + 1, to)
  require piece_width == bits.size, is_piece(u64(piece), bits)

  claim is_joined(joined, width + piece_width, 31, trails, i, to)

  if width + piece_width <= 31 {
    pieces_join(u64(piece), bits, u64(word), shed_between(trails, i + 1, to))
  }
}

proof fn halves_are_joined(
  low: u64,
  low_width: u64,
  high: u64,
  high_width: u64,
  trails: Trails,
  from: Int,
  half: Int,
) {
  spec joined = low | (high <<% (low_width & 63))
  spec to = from + 2 * half

  require half >= 0, is_joined(low, low_width, max_put, trails, from, from + half)
  require is_joined(high, high_width, max_put, trails, from + half, to)

  claim is_joined(joined, low_width + high_width, max_put, trails, from, to)

  shed_bits_split(trails, from, from + half, to)
  if low_width + high_width <= max_put {
    pieces_join(
      low,
      shed_between(trails, from, from + half),
      high,
      shed_between(trails, from + half, to),
    )
  }
}
