// Joins the bits that the encoder's moves shed, and writes them from the stream's end to its start.

import ./bit_stream { lanes }
import ./tables { Move }

// A tile is as many rounds as are encoded together. It's small enough to stay in the first cache.
pub const tile_rounds = 1024

// There's scratch space for this many rounds before a tile's first.
pub const lead = 128

pub type Round = Int where -lead <= it <= tile_rounds

// One lane's move in each round of a tile, and in the round after it. A move sheds the low bits of
// the state that the next one left. They're kept as bytes, so that one load gets both.
pub data Trail { bytes: [u8; 2 * (lead + tile_rounds + 32)] = [0; 2 * (lead + tile_rounds + 32)] }
pub type Trails = [Trail; lanes]

pub inline fn Trail.at(self, round: Round) -> Move { @bytes.load_le16(2 * (lead + round)) }

pub inline fn Trail.set(edit self, round: Round, move: Move) {
  @bytes.store_le16(2 * (lead + round), move)
}

// Sets the moves of the rounds just before one, from their bytes.
pub inline fn Trail.set_before(edit self, round: Round, moves: [u8]) {
  @bytes[2 * (lead + round) - moves.size..2 * (lead + round)].copy_from(moves)
}

// Returns the bits that a round's move sheds, and how many there are.
inline fn Trail.shed(self, round: Round) -> (u32, u32) {
  moves = @bytes.load_le32(2 * (lead + round))
  width = moves & 15  // This and the shift are move_width and previous_state, in wider numbers.
  ((moves >> 20) & ~(~u32(0) <<% width), width)
}

// Bits are joined for this many rounds at once, and are put in the stream a chunk at a time.
const span_rounds = 32
const chunk_rounds = 8
const span_chunks = span_rounds / chunk_rounds

// One store can add this many bits, wherever in a byte they start.
const max_put = 56

// The stream so far starts at `position`, which is counted in bits, and `word` has its first 64.
pub type Writer { bytes: List<u8>, position: Size, word: u64 }

pub fn Writer.new(most_bits: Size) -> Writer {
  size = most_bits.ceil_div(8)
  Writer { bytes: List.filled(size + 8, 0), position: 8 * size, word: 0 }
}

// Puts a number of `width` bits in front of the stream.
pub inline fn Writer.put(edit self, bits: u64, width: Int) {
  require 0 <= width <= max_put

  @position -= width
  @word = (@word <<% width) | bits
  @bytes.store_le64(@position >> 3, @word <<% (@position & 7))
}

// Pads the front of the stream to a whole byte.
pub fn Writer.pad(edit self) { @put(1, 1) }

pub fn Writer.stream(self) -> [u8] { @bytes[@position >> 3..@bytes.size - 8] }

// The bits of each chunk of a tile, and how many there are. A chunk whose bits couldn't be joined,
// as in a burst of rare events, has junk and a width of over max_put.
type Chunks {
  bits: [u64; tile_rounds / chunk_rounds] = [0; tile_rounds / chunk_rounds],
  widths: [u64; tile_rounds / chunk_rounds] = [0; tile_rounds / chunk_rounds],
}

// Puts the bits of a tile's first rounds. Any later moves in their last chunk have to shed none.
pub simd fn Writer.put_moves(edit self, trails: Trails, rounds: Int) {
  require 0 <= rounds <= tile_rounds

  var chunks = Chunks {}
  for span in 0..rounds.ceil_div(span_rounds) { chunks.join_span(trails, span) }

  var writer = Writer { ..self, bytes: @bytes.take() }
  for chunk in reverse 0..rounds.ceil_div(chunk_rounds) {
    if chunks.widths[chunk] <= max_put {
      writer.put(chunks.bits[chunk], Int(chunks.widths[chunk]))
    } else {
      for round in reverse chunk * chunk_rounds..(chunk + 1) * chunk_rounds {
        for trail in reverse trails {
          (bits, width) = trail.shed(round)
          writer.put(bits, width)
        }
      }
    }
  }

  self = writer
}

// Joins the bits of each two rounds, then of each four and then of each eight, with vectors.
inline fn Chunks.join_span(edit self, trails: Trails, span: Int) {
  require 0 <= span < tile_rounds / span_rounds

  var twos = [u32(0); span_rounds / 2], two_widths = [u32(0); span_rounds / 2]
  for round in reverse 0..2 {
    for lane in reverse 0..lanes {
      for k in 0..span_rounds / 2 {
        (bits, width) = trails[lane].shed(span * span_rounds + 2 * k + round)
        twos[k] = (twos[k] <<% width) | bits
        two_widths[k] += width
      }
    }
  }

  for edit width in two_widths {
    width = if width < 32 { width } else { max_put + 1 }
  }

  var fours = [u64(0); span_rounds / 4], four_widths = [u64(0); span_rounds / 4]
  for k in 0..span_rounds / 4 {
    fours[k] = u64(twos[2 * k]) | (u64(twos[2 * k + 1]) <<% (u64(two_widths[2 * k]) & 63))
    four_widths[k] = u64(two_widths[2 * k]) + u64(two_widths[2 * k + 1])
  }

  for k in 0..span_chunks {
    @bits[span * span_chunks + k] = fours[2 * k] | (fours[2 * k + 1] <<% (four_widths[2 * k] & 63))
    @widths[span * span_chunks + k] = four_widths[2 * k] + four_widths[2 * k + 1]
  }
}
