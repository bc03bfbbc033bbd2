// Writes a block's bit stream (see bit_stream.stet), a tile at a time from the last to the first.
//
// A state's moves depend only on its own lane of events, and not on the bits. So each lane is
// walked through the tile first, and then the bits that the moves shed are joined in order, with
// vectors.

import masks
import ./bit_stream { Pace, lanes }
import ./bit_writer { Round, Trail, Trails, Writer, lead, tile_rounds }
import ./events { Counts }
import ./packed { Code, Packed, each_row, group_bytes, group_events }
import ./runs { Runs, run_rounds }
import ./shares { Shares, table_bits, table_size }
import ./tables { Encoding, Move, previous_state }

const tile_events = lanes * tile_rounds
const tile_bytes = tile_events / group_events * group_bytes

type Rounds = Int where 0 <= it <= tile_rounds

// Each lane's event in round r of the tile is at `lead + r`, and so is the bit that says if it's
// rare, which means that it isn't of the commonest kind.
type Tile {
  events: [[Code; lead + tile_rounds]; lanes] = [[0; lead + tile_rounds]; lanes],
  rare: [[u8; (lead + tile_rounds) / 8 + 8]; lanes] = [[0; (lead + tile_rounds) / 8 + 8]; lanes],
  trails: Trails = [Trail {}; lanes],
}

// Skipping pays if at most about one event in twelve is rare, and there are enough to set it up
// for.
pub fn best_pace(shares: Shares, event_count: Size) -> Pace {
  if shares.rare_slots() <= table_size / 12 and event_count >= 1 << 17 {
    :skipping
  } else {
    :stepping
  }
}

// Returns a Writer that has the whole stream. The counts have to be those of the events.
pub fn encode(events: Packed, counts: Counts, shares: Shares, pace: Pace) -> Writer {
  require every kind in 0..3 { counts[kind] == 0 or shares.slots[kind] > 0 }

  // A kind's widest move is from its first slot.
  var most_bits = lanes * table_bits + 1
  for kind, slots in shares.slots {
    most_bits += counts[kind] * (table_bits + 1 - slots.bit_width())
  }

  encoding = tables.encoding(shares)
  common = u8(Int(shares.commonest()))
  skips: Runs? = if pace is :skipping { Runs(encoding[common]) } else { none }
  var writer = Writer(most_bits), tile = Tile {}

  // The last tile comes first, so its moves past the end are still 0: state 0, and no bits.
  for number in reverse 0..events.size.ceil_div(tile_events) {
    size = min(tile_events, events.size - number * tile_events)
    rounds = size / lanes
    tile.load(events.groups().chunk_up_to(number, tile_bytes), common)
    for lane in 0..size % lanes { tile.step(lane, rounds, encoding) }
    if skips is some(runs) {
      tile.skip(rounds, encoding, runs)
    } else {
      tile.walk(rounds, encoding)
    }

    writer.put_moves(tile.trails, size.ceil_div(lanes))
    for edit trail in tile.trails { trail.set(tile_rounds, trail.at(0)) }
  }

  for trail in reverse tile.trails { writer.put(u64(previous_state(trail.at(0))), table_bits) }
  writer.pad()
  writer
}

simd fn Tile.load(edit self, groups: [u8], common: Code) {
  require groups.size <= tile_bytes

  each_row(groups, (lane, round, row) => {
    @events[lane][lead + round..][..row.size].copy_from(row)
    @rare[lane].store_le32((lead + round) / 8, masks.bitmask_x32(k => row[k] != common))
  })
}

// Makes one move, from the state that the next round's move left.
inline fn Tile.step(edit self, lane: Int, round: Round, encoding: Encoding) {
  @trails[lane].set(round, @move(lane, round, @trails[lane].at(round + 1), encoding))
}

inline fn Tile.move(self, lane: Int, round: Round, next: Move, encoding: Encoding) -> Move {
  encoding[Int(@events[lane][lead + round])][previous_state(next)]
}

// Makes every move of the first rounds. The four lanes' lookups overlap.
simd fn Tile.walk(edit self, rounds: Rounds, encoding: Encoding) {
  var a = @trails[0].at(rounds), b = @trails[1].at(rounds)
  var c = @trails[2].at(rounds), d = @trails[3].at(rounds)
  for round in reverse 0..rounds {
    a = @move(0, round, a, encoding)
    b = @move(1, round, b, encoding)
    c = @move(2, round, c, encoding)
    d = @move(3, round, d, encoding)
    @trails[0].set(round, a)
    @trails[1].set(round, b)
    @trails[2].set(round, c)
    @trails[3].set(round, d)
  }
}

// Has the same effect as walk. Each lane assumes that the events ahead are common, copies a run of
// their moves, and then goes straight to the next rare event and does the same from there.
simd fn Tile.skip(edit self, rounds: Rounds, encoding: Encoding, runs: Runs) {
  for edit trail in @trails {
    trail.set_before(rounds, runs.before(previous_state(trail.at(rounds))))
  }

  // The lanes take turns, so that their lookups overlap.
  var a: Round = rounds, b: Round = rounds, c: Round = rounds, d: Round = rounds
  while a > 0 or b > 0 or c > 0 or d > 0 {
    if a > 0 { a = @skip_once(0, a, encoding, runs) }
    if b > 0 { b = @skip_once(1, b, encoding, runs) }
    if c > 0 { c = @skip_once(2, c, encoding, runs) }
    if d > 0 { d = @skip_once(3, d, encoding, runs) }
  }
}

// Stops at the lane's last rare event before a round, or else where its run ends, and returns the
// round that it stopped in. That may be in the scratch space, where it does no harm.
inline fn Tile.skip_once(
  edit self,
  lane: Int,
  round: Round,
  encoding: Encoding,
  runs: Runs,
) -> Round {
  require 0 <= lane < lanes, round > 0

  first = lead + round - run_rounds
  ahead = @rare[lane].load_le64(first >> 3) >> (first & 7)
  stop = round - 1 - ((ahead | 1) <<% (64 - run_rounds)).leading_zeros()
  move = @move(lane, stop, @trails[lane].at(stop + 1), encoding)
  @trails[lane].set(stop, move)
  @trails[lane].set_before(stop, runs.before(previous_state(move)))
  stop
}
