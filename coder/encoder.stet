// Writes a block's bit stream (see bit_stream.stet), a tile at a time from the last to the first.
//
// A state's moves depend only on its own lane of events, and not on the bits. So each lane is
// walked through the tile first, and then the bits that the moves shed are joined in order, with
// vectors.

import ./bit_stream { lanes }
import ./bit_writer { Round, Trail, Trails, Writer, lead, tile_rounds }
import ./events { Counts }
import ./packed { Code, Packed, each_row, group_bytes, group_events }
import ./shares { Shares, table_bits }
import ./tables { Encoding, Move, previous_state }

const tile_events = lanes * tile_rounds
const tile_bytes = tile_events / group_events * group_bytes

type Rounds = Int where 0 <= it <= tile_rounds

// Each lane's event in round r of the tile is at `lead + r`.
type Tile {
  events: [[Code; lead + tile_rounds]; lanes] = [[0; lead + tile_rounds]; lanes],
  trails: Trails = [Trail {}; lanes],
}

// Appends the stream to output. The counts have to be those of the events.
pub fn encode(events: Packed, counts: Counts, shares: Shares, edit output: List<u8>) {
  require every kind in 0..3 { counts[kind] == 0 or shares.slots[kind] > 0 }

  // A kind's widest move is from its first slot.
  var most_bits = lanes * table_bits + 1
  for kind, slots in shares.slots {
    most_bits += counts[kind] * (table_bits + 1 - slots.bit_width())
  }

  encoding = tables.encoding(shares)
  var writer = Writer(most_bits), tile = Tile {}

  // The last tile comes first, so its moves past the end are still 0: state 0, and no bits.
  for number in reverse 0..events.size.ceil_div(tile_events) {
    size = min(tile_events, events.size - number * tile_events)
    rounds = size / lanes
    tile.load(events.groups().chunk_up_to(number, tile_bytes))
    for lane in 0..size % lanes { tile.step(lane, rounds, encoding) }
    tile.walk(rounds, encoding)
    writer.put_moves(tile.trails, size.ceil_div(lanes))
    for edit trail in tile.trails { trail.set(tile_rounds, trail.at(0)) }
  }

  for trail in reverse tile.trails { writer.put(u64(previous_state(trail.at(0))), table_bits) }
  writer.finish(edit output)
}

simd fn Tile.load(edit self, groups: [u8]) {
  require groups.size <= tile_bytes

  each_row(groups, (lane, round, row) => {
    @events[lane][lead + round..][..row.size].copy_from(row)
  })
}

// Makes one move, from the state that the next round's move left.
inline fn Tile.step(edit self, lane: Int, round: Round, encoding: Encoding) {
  @trails[lane].set(round, @move(lane, round, @trails[lane].at(round + 1), encoding))
}

inline fn Tile.move(self, lane: Int, round: Round, next: Move, encoding: Encoding) -> Move {
  encoding[Int(@events[lane][lead + round])][previous_state(next)]
}

// Makes every move of the first rounds. The four lanes' lookups overlap.
simd fn Tile.walk(edit self, rounds: Rounds, encoding: Encoding) {
  var a = @trails[0].at(rounds), b = @trails[1].at(rounds)
  var c = @trails[2].at(rounds), d = @trails[3].at(rounds)
  for round in reverse 0..rounds {
    a = @move(0, round, a, encoding)
    b = @move(1, round, b, encoding)
    c = @move(2, round, c, encoding)
    d = @move(3, round, d, encoding)
    @trails[0].set(round, a)
    @trails[1].set(round, b)
    @trails[2].set(round, c)
    @trails[3].set(round, d)
  }
}
