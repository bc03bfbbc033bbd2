// Joins the bits that the encoder's moves shed, and writes them from the stream's end to its start.

part proofs/bit_writer

import cursor/low_bits { bit_at, word_matches }
import ./bit_stream { lanes }
import ./bits { bits_of, has_bits, is_piece, pieces_join }
import ./tables { Move, move_width, previous_state }

// A tile is as many rounds as are encoded together. It's small enough to stay in the first cache.
pub const tile_rounds = 1024

// There's scratch space for this many rounds before a tile's first.
pub const lead = 128

pub type Round = Int where -lead <= it <= tile_rounds

// One lane's move in each round of a tile, and in the round after it. A move sheds the low bits of
// the state that the next one left. They're kept as bytes, so that one load gets both.
pub data Trail { bytes: [u8; 2 * (lead + tile_rounds + 32)] = [0; 2 * (lead + tile_rounds + 32)] }
pub type Trails = [Trail; lanes]

pub inline fn Trail.at(self, round: Round) -> Move { @bytes.load_le16(2 * (lead + round)) }

pub inline fn Trail.set(edit self, round: Round, move: Move) {
  claim every r in -lead..=tile_rounds {
    @at(r) == if r == round { move } else { (old self).at(r) }
  }

  @bytes.store_le16(2 * (lead + round), move)
}

// Sets the moves of the rounds just before one, from their bytes.
pub inline fn Trail.set_before(edit self, round: Round, moves: [u8]) {
  spec first = round - moves.size / 2

  require moves.size % 2 == 0, moves.size <= 2 * (lead + round)
  claim every r in first..round { @at(r) == moves.load_le16(2 * (r - first)) }
  claim every r in round..=tile_rounds { @at(r) == (old self).at(r) }

  @bytes[2 * (lead + round) - moves.size..2 * (lead + round)].copy_from(moves)
}

// The bits that a move sheds, given its lane's next move.
pub spec fn shed_by(move: Move, next: Move) -> [Int] {
  bits_of(u64(previous_state(next)), Int(move_width(move)))
}

// The move of a tile's event i.
pub spec fn move_in(trails: Trails, i: Int) -> Move {
  if 0 <= i / lanes <= tile_rounds and i >= 0 { trails[i % lanes].at(i / lanes) } else { 0 }
}

// The bits that some of a tile's events shed, in the stream's order.
pub spec fn shed_between(trails: Trails, from: Int, to: Int) -> [Int] {
  opaque

  decreases to - from

  if from >= to { return [] }
  shed_by(move_in(trails, from), move_in(trails, from + lanes)) + shed_between(trails, from + 1, to)
}

// Returns the bits that a round's move sheds, and how many there are.
inline fn Trail.shed(self, round: Round) -> (u32, u32) {
  claim result.1 == move_width(@at(round))
  claim if round < tile_rounds { is_piece(u64(result.0), shed_by(@at(round), @at(round + 1))) }

  moves = @bytes.load_le32(2 * (lead + round))
  proof low_bits_are_shed(moves)
  width = moves & 15  // This and the shift are move_width and previous_state, in wider numbers.
  ((moves >> 20) & ~(~u32(0) <<% width), width)
}

// Bits are joined for this many rounds at once, and are put in the stream a chunk at a time.
const span_rounds = 32
const chunk_rounds = 8
const span_chunks = span_rounds / chunk_rounds

// One store can add this many bits, wherever in a byte they start.
const max_put = 56

// The stream so far starts at `position`, which is counted in bits, and `word` has its first 64.
pub type BitWriter {
  bytes: List<u8>,
  pub readonly position: Size,
  word: u64,
  pub readonly bits: ProofOnly<List<Int>> = proof_only([]),
}
  claim @position + @bits.size == 8 * (@bytes.size - 8) and has_bits(@bytes, @position, @bits)
  claim word_matches(@word, @bytes, @position, 0, 64)
  claim every p in @position / 8 * 8..@position { bit_at(@bytes, p) == 0 }

pub fn BitWriter.new(most_bits: Size) -> BitWriter {
  require most_bits <= 1 << 32
  claim result.bits == [] and result.position >= most_bits

  size = most_bits.ceil_div(8)
  BitWriter { bytes: List.filled(size + 8, 0), position: 8 * size, word: 0 }
}

// Puts a number of `width` bits in front of the stream.
pub inline fn BitWriter.put(edit self, number: u64, width: Int) {
  require 0 <= width <= max_put
  proved require width <= @position, number >> width == 0
  claim @bits == bits_of(number, width) + old @bits and @position == old @position - width
  claim never panics

  @position -= width
  @word = (@word <<% width) | number
  @bytes.store_le64(@position >> 3, @word <<% (@position & 7))
  @bits = proof_only(bits_of(number, width) + @bits)
  proof put_keeps_the_stream(old @bytes, old @word, number, width, @bytes, @position)
}

// Pads the front of the stream to a whole byte.
pub fn BitWriter.pad(edit self) {
  proved require @position >= 1
  claim @bits == [1] + old @bits

  @put(1, 1)
}

pub fn BitWriter.stream(self) -> [u8] {
  spec zeros = 8 * result.size - @bits.size

  // It has the bits that were put, after as few zeros as fill its first byte.
  claim 0 <= zeros < 8 and has_bits(result, zeros, @bits)
  claim every p in 0..zeros { bit_at(result, p) == 0 }
  claim never panics
  claim terminates

  stream = @bytes[@position >> 3..@bytes.size - 8]
  prove every p in 0..8 * stream.size { bit_at(stream, p) == bit_at(@bytes, @position / 8 * 8 + p) }
  stream
}

// The bits of each chunk of a tile, and how many there are. A chunk whose bits couldn't be joined,
// as in a burst of rare events, has junk and a width of over max_put.
type Chunks {
  bits: [u64; tile_rounds / chunk_rounds] = [0; tile_rounds / chunk_rounds],
  widths: [u64; tile_rounds / chunk_rounds] = [0; tile_rounds / chunk_rounds],
}

// Whether the first so many chunks have been joined.
spec fn Chunks.are_joined(self, trails: Trails, count: Int) -> Bool {
  every chunk in 0..min(count, tile_rounds / chunk_rounds) {
    is_joined(@bits[chunk], @widths[chunk], max_put, trails, 32 * chunk, 32 * chunk + 32)
  }
}

// How many events' moves are put for so many rounds, which is a whole number of chunks.
pub spec fn events_put(rounds: Int) -> Int { (rounds + 7) / 8 * 32 }

// Puts the bits of a tile's first rounds. Any later moves in their last chunk have to shed none.
pub simd fn BitWriter.put_moves(edit self, trails: Trails, rounds: Int) {
  spec shed = shed_between(trails, 0, events_put(rounds))

  require 0 <= rounds <= tile_rounds
  proved require shed.size <= @position
  claim @bits == shed + old @bits and @position == old @position - shed.size
  claim never panics

  var chunks = Chunks {}
  for span in 0..rounds.ceil_div(span_rounds) { chunks.join_span(trails, span) }

  var writer = BitWriter { ..self, bytes: @bytes.take() }
  for chunk in reverse 0..rounds.ceil_div(chunk_rounds) {
    spec done = shed_between(trails, 32 * chunk, events_put(rounds))

    invariant writer.bits == done + old @bits and writer.position == old @position - done.size

    proof shed_bits_split(trails, 0, 32 * chunk, events_put(rounds))
    proof shed_bits_split(trails, 32 * chunk, 32 * chunk + 32, events_put(rounds))
    writer.put_chunk(trails, chunk, chunks.bits[chunk], chunks.widths[chunk])
  }

  self = writer
}

inline fn BitWriter.put_chunk(
  edit self,
  trails: Trails,
  chunk: Int,
  joined: u64,
  joined_width: u64,
) {
  spec end = 32 * chunk + 32
  spec shed = shed_between(trails, 32 * chunk, end)

  require 0 <= chunk < tile_rounds / chunk_rounds
  proved require shed.size <= @position,
    is_joined(joined, joined_width, max_put, trails, 32 * chunk, end)
  claim @bits == shed + old @bits and @position == old @position - shed.size
  claim never panics

  if joined_width <= max_put {
    @put(joined, Int(joined_width))
    return
  }

  for i in reverse 32 * chunk..32 * chunk + 32 {
    spec done = shed_between(trails, i, end)

    invariant @bits == done + old @bits and @position == old @position - done.size

    (piece, width) = trails[i % lanes].shed(i / lanes)
    proof shed_bits_split(trails, 32 * chunk, i, end)
    @put(piece, width)
  }
}

// Joins the bits of each two rounds, then of each four and then of each eight, with vectors.
inline fn Chunks.join_span(edit self, trails: Trails, span: Int) {
  spec first = 128 * span

  require 0 <= span < tile_rounds / span_rounds
  proved require @are_joined(trails, span * span_chunks)
  claim @are_joined(trails, (span + 1) * span_chunks)

  var twos = [u32(0); span_rounds / 2], two_widths = [u32(0); span_rounds / 2]

  for round in reverse 0..2 {
    invariant are_twos(twos, two_widths, trails, first, 4 * round, 0)

    for lane in reverse 0..lanes {
      invariant are_twos(twos, two_widths, trails, first, 4 * round + lane, 0)

      for k in 0..span_rounds / 2 {
        invariant are_twos(twos, two_widths, trails, first, 4 * round + lane + 1, k)

        (piece, width) = trails[lane].shed(span * span_rounds + 2 * k + round)
        proof one_more_is_joined(
          twos[k],
          two_widths[k],
          piece,
          width,
          trails,
          first + 8 * k + 4 * round + lane,
          first + 8 * k + 8,
        )
        twos[k] = (twos[k] <<% width) | piece
        two_widths[k] += width
      }
    }
  }

  for k in 0..span_rounds / 2 {
    two_widths[k] = if two_widths[k] < 32 { two_widths[k] } else { max_put + 1 }
  }

  var fours = [u64(0); span_rounds / 4], four_widths = [u64(0); span_rounds / 4]
  for k in 0..span_rounds / 4 {
    invariant every j in 0..k {
      is_joined(fours[j], four_widths[j], max_put, trails, first + 16 * j, first + 16 * j + 16)
    }

    (low, low_width) = (u64(twos[2 * k]), u64(two_widths[2 * k]))
    (high, high_width) = (u64(twos[2 * k + 1]), u64(two_widths[2 * k + 1]))
    proof halves_are_joined(low, low_width, high, high_width, trails, first + 16 * k, 8)
    fours[k] = low | (high <<% (low_width & 63))
    four_widths[k] = low_width + high_width
  }

  for k in 0..span_chunks {
    (low, low_width) = (fours[2 * k], four_widths[2 * k])
    (high, high_width) = (fours[2 * k + 1], four_widths[2 * k + 1])
    proof halves_are_joined(low, low_width, high, high_width, trails, first + 32 * k, 16)
    @bits[span * span_chunks + k] = low | (high <<% (low_width & 63))
    @widths[span * span_chunks + k] = low_width + high_width
  }
}
