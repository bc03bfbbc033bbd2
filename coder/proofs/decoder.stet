// Why a group that's read from one word has the stream's events, if the word was enough.

part of decoder

// Where a group's bits start, and the number of its first event.
spec data GroupStart { stream: Stream, position: Int, index: Int }

// Whether a word that was loaded at `origin`, and given a marker, has been shifted up to event i,
// whose state is a. Once it has been shifted too far, anything goes.
spec fn is_in_step(
  stream: Stream,
  origin: Int,
  i: Int,
  word: u64,
  a: State,
  b: State,
  c: State,
  d: State,
) -> Bool {
  taken = word.leading_zeros()
  taken > word_bits
    or (stream.position(i) == origin + taken
      and word_matches(word, stream.bytes, origin + taken, 0, word_bits - taken)
      and a == stream.state(i)
      and b == stream.state(i + 1)
      and c == stream.state(i + 2)
      and d == stream.state(i + 3))
}

proof fn marker_spares_the_bits(word: u64, bytes: [u8], position: Int) {
  require word_matches(word, bytes, position, 0, word_bits)
  claim word_matches(word | (1 << 63), bytes, position, 0, word_bits)
  claim (word | (1 << 63)).leading_zeros() == 0
}

proof fn marker_counts_the_bits(word: u64, width: Width) {
  claim (word >> width).leading_zeros() == min(word.leading_zeros() + width, 64)
}

proof fn stays_in_step(
  stream: Stream,
  origin: Int,
  i: Int,
  word: u64,
  a: State,
  b: State,
  c: State,
  d: State,
) {
  spec width = stream.steps.width[a]

  require i >= 0, is_in_step(stream, origin, i, word, a, b, c, d)

  claim is_in_step(stream, origin, i + 1, word >> width, b, c, d, next_state(stream.steps, a, word))
  claim if (word >> width).leading_zeros() <= word_bits {
    word.leading_zeros() <= word_bits and stream.steps.event[a] == stream.event(i)
  }

  marker_counts_the_bits(word, width)
  if (word >> width).leading_zeros() <= word_bits {
    word_makes_the_step(stream, i, word, word_bits - word.leading_zeros())
  }
}
