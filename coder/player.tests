import ./in_memory
import ./samples { PieceSize }
import /test/helpers/pieces { Pieces, Played }

// Nearly all of a fog's events are scatters, so most SmallBlocks of them would have no bit stream.
type FoggyBlock = Int where 1 <= it <= 40
type Broken = source | visit

test "it plays the recorded events, however the bytes arrive" (
  size: u8,
  block_events: FoggyBlock,
  piece_size: PieceSize,
) {
  events = samples.foggy(size)
  expect Pieces(in_memory.encode(events, block_events), piece_size).play()
    == Played { visited: events }
}

test "recordings that end around the edge of a batch" {
  events = samples.foggy(each(0, 150, 160, 161, 320, 331))
  expect Pieces(in_memory.encode(events, 10), each(1, 300)).play() == Played { visited: events }
}

test "an empty piece isn't the end" {
  events = samples.foggy(30)
  bytes = in_memory.encode(events, 10)
  expect Pieces.with_gaps(bytes, each(9, 300)).play() == Played { visited: events }
}

test "a cut recording plays its whole blocks, and then fails" {
  events = samples.foggy(120)
  bytes = in_memory.encode(events, 40)
  var start = 0
  for i, piece in in_memory.split(bytes) + [bytes.last_items(5)] {
    for size in start..start + piece.size {
      expect Pieces(bytes[..size], 7).play() == Played {
        visited: copy events[..40 * i],
        refusal: Damaged { offset: start, problem: :cut_short },
      }
    }

    start += piece.size
  }
}

test "nothing is played from a bad block, or after it" {
  events = samples.made_up(400, [1.0, 1.0, 1.0])
  bytes = in_memory.encode(events, 20)
  blocks = in_memory.split(bytes)
  bad = each(0, 1, 15, 16, 19)
  offset = blocks[..bad].sum(block => block.size)
  before = copy events[..20 * bad]
  expect Pieces(samples.with_forged_block(blocks, bad), 50).play()
    == Played { visited: before, refusal: Damaged { offset, problem: :bad_bit_stream } }

  var damaged = copy bytes
  damaged[offset + 16] ^= 1
  expect Pieces(damaged, 50).play()
    == Played { visited: before, refusal: Damaged { offset, problem: :bad_checksum } }
}

test "a lost block is reported at the end mark" {
  bytes = in_memory.encode(samples.foggy(120), 40)
  rest = bytes[in_memory.split(bytes)[0].size..]
  expect Pieces(rest, 7).play().refusal == Damaged { offset: rest.size - 5, problem: :wrong_blocks }
}

test "bytes after the end mark are refused, in its piece or a later one" {
  events = samples.foggy(30)
  bytes = in_memory.encode(events, 10)
  expect Pieces(bytes + [0], each(1, 300)).play()
    == Played { visited: events, refusal: Damaged { offset: bytes.size, problem: :trailing_bytes } }
}

test "it reads only a batch ahead" {
  bytes = in_memory.encode(samples.foggy(400), 10)
  var left = (in_memory.split(bytes) + [bytes.last_items(5)]).map(piece => copy piece).reversed()
  expect play(() => left.pop(), _ => fail Broken.visit) fails :visit
  expect left.size == 41 - 17
}

// How many blocks are read before any is played, if one of a single event is followed by 20 others.
fn blocks_read_ahead(block_events: u32) -> Int {
  var left =
    List.filled(20, samples.block_of_scatters(block_events)) + [samples.block_of_scatters(1)]
  expect play(() => left.pop(), _ => fail Broken.visit) fails :visit
  21 - left.size
}

test "it reads fewer blocks ahead if they're large" {
  expect blocks_read_ahead(1 << 24) == 2
  expect blocks_read_ahead(1 << 23) == 3
}

test "a failure to read isn't taken for the end" {
  expect play(() => fail Broken.source, _ => {}) fails :source
}

test "if the source fails, just the whole batches before that have been visited" {
  (given, expected) = each((16, 0), (17, 16), (20, 16), (33, 32))
  var left = List.filled(given, samples.block_of_lone_scatters(1)), visited = 0
  expect play(() => left.pop() else fail Broken.source, _ => { visited += 1 }) fails :source
  expect visited == expected
}
