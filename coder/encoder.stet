// Writes a block's bit stream (see bit_stream.stet), a tile at a time from the last to the first.
//
// A state's moves depend only on its own lane of events, and not on the bits. So each lane is
// walked through the tile first, and then the bits that the moves shed are joined in order, with
// vectors.

part proofs/encoder

import masks
import cursor/low_bits { bit_at, word_matches }
import ./bit_stream { Pace, lanes }
import ./bit_writer { BitWriter, Round, Trail, Trails, events_put, lead, shed_between, tile_rounds }
import ./events { Counts, Event }
import ./packed { Code, Dealt, Packed, group_events }
import ./plan { Plan, bits_are_limited, most_shed }
import ./runs { Runs, run_rounds }
import ./shares { Shares, table_bits, table_size }
import ./tables { Encoding, Move, previous_state, widest }

// The tiles are no part of the format, so the decoder has its own size.
const encoder_tile_events = lanes * tile_rounds
const tile_groups = encoder_tile_events / group_events
const group_rounds = group_events / lanes

type Rounds = Int where 0 <= it <= tile_rounds
type Codes = [Code; lead + tile_rounds]
type RareBits = [u8; (lead + tile_rounds) / 8 + 8]

// Each lane's event in round r of the tile is at `lead + r`, and so is the bit that says if it's
// rare, which means that it isn't of the commonest kind.
type Tile {
  events: [Codes; lanes] = [[0; lead + tile_rounds]; lanes],
  rare: [RareBits; lanes] = [[0; (lead + tile_rounds) / 8 + 8]; lanes],
  trails: Trails = [Trail {}; lanes],
}

// Skipping pays if at most about one event in twelve is rare, and there are enough to set it up
// for.
pub fn best_pace(shares: Shares, event_count: Size) -> Pace {
  if shares.rare_slots() <= table_size / 12 and event_count >= 1 << 17 {
    :skipping
  } else {
    :stepping
  }
}

// Returns a BitWriter that has the whole stream.
pub fn encode(events: Packed, counts: Counts, shares: Shares, pace: Pace) -> BitWriter {
  spec plan = Plan { encoding: tables.encoding(shares), events: events.contents }

  require every kind in 0..3 { counts[kind] == 0 or shares.slots[kind] > 0 }
  proved require every kind: Event { counts[Int(kind)] == events.contents.count_of(kind) }

  // At either pace, it writes the same bits, and a decoder gets the events back from them.
  claim result.bits == [1] + plan.bits_from_lane(0) and plan.suits(shares)
  claim result.bits.size <= 49 + min(12 * events.size, most_shed(events.contents, shares))
  claim never panics

  proof bits_are_limited(plan, shares, 0)
  var writer = BitWriter(most_bits(counts, shares)), tile = Tile {}
  spec room = writer.position

  // There's room for the padding's one, the first states and every event's bits.
  prove room >= 49 + plan.bits_from(0).size

  encoding = tables.encoding(shares)
  common = u8(Int(shares.commonest()))
  skips: Runs? = if pace is :skipping { Runs(encoding[common]) } else { none }

  // The last tile comes first, so its moves past the end are still 0: state 0, and no bits.
  spec end = events.size.ceil_div(encoder_tile_events) * encoder_tile_events
  prove every i in events.size..end + encoder_tile_events + lanes { plan.move(i) == 0 }

  for number in reverse 0..events.size.ceil_div(encoder_tile_events) {
    spec first = number * encoder_tile_events

    invariant writer.bits == plan.bits_from(first) and writer.position + writer.bits.size == room
    invariant every lane, trail in tile.trails {
      trail.at(0) == plan.move(first + lane) and trail.at(tile_rounds) == trail.at(0)
    }

    invariant first < end or every trail in tile.trails {
      every r in 0..=tile_rounds { trail.at(r) == 0 }
    }

    size = min(encoder_tile_events, events.size - number * encoder_tile_events)
    job: ProofOnly<Job> = proof_only(Job { plan, first: number * encoder_tile_events, common })
    tile.load(events, number, common, job)
    tile.make_moves(size, encoding, skips, job)
    spec count = events_put(size.ceil_div(lanes))
    proof tile_sheds_the_plan(tile.trails, plan, job.first, 0, count)
    proof bits_only_grow(plan, 0, job.first)
    prove plan.bits_from(job.first + count) == writer.bits

    writer.put_moves(tile.trails, size.ceil_div(lanes))
    tile.carry_states()
  }

  for lane, trail in reverse tile.trails {
    invariant writer.bits == plan.bits_from_lane(lane)
      and writer.position + writer.bits.size == room

    writer.put(u64(previous_state(trail.at(0))), table_bits)
  }

  writer.pad()
  writer
}

// Returns how much room a stream may need, for its padding, its first states and its events.
fn most_bits(counts: Counts, shares: Shares) -> Size {
  [scatters, absorbs, reflects] = shares.slots
  1
    + lanes * table_bits
    + counts[0] * widest(scatters)
    + counts[1] * widest(absorbs)
    + counts[2] * widest(reflects)
}

// Takes the events of the tile with this number.
simd fn Tile.load(edit self, events: Packed, number: Size, common: Code, job: ProofOnly<Job>) {
  require number * encoder_tile_events < events.size
  proved require job.plan.events == events.contents, job.first == number * encoder_tile_events
  claim @is_loaded(common, job.plan, job.first, tile_rounds) and @trails == old @trails
  claim never panics

  for group in 0..min(tile_groups, events.size.ceil_div(group_events) - number * tile_groups) {
    dealt = events.deal(number * tile_groups + group)
    for lane in 0..lanes {
      invariant every each in 0..lanes {
        rounds = group_rounds * (group + Int(each < lane))
        has_events(@events[each], @rare[each], common, job.plan, job.first + each, rounds)
      }

      load_lane(dealt, group, lane, common, edit @events[lane], edit @rare[lane], job)
    }
  }
}

inline fn load_lane(
  dealt: Dealt,
  group: Int,
  lane: Int,
  common: Code,
  edit codes: Codes,
  edit rare: RareBits,
  job: ProofOnly<Job>,
) {
  spec first = job.first + lane
  spec start = group * group_rounds

  require 0 <= group < tile_groups, 0 <= lane < lanes
  proved require has_events(codes, rare, common, job.plan, first, start)
  proved require every round in start..start + group_rounds {
    if job.plan.events.get(first + lanes * round) is some(event) {
      dealt.code(lane, round - start) == Int(event)
    }
  }

  claim has_events(codes, rare, common, job.plan, first, start + group_rounds)

  for quarter in 0..4 {
    (at, row) = (lead + group * group_rounds + 32 * quarter, dealt.row(lane, quarter))
    codes[at..at + row.size].copy_from(row)
    mask = masks.bitmask_x32(k => row[k] != common)
    spec before = rare
    rare.store_le32(at / 8, mask)
    proof mask_is_stored(before, rare, at / 8, mask)
  }
}

// Makes the moves of the tile's events, from the states that the next tile left.
fn Tile.make_moves(edit self, size: Int, encoding: Encoding, skips: Runs?, job: ProofOnly<Job>) {
  require 0 <= size <= encoder_tile_events
  proved require job.first >= 0, job.first + size <= job.plan.events.size
  proved require job.plan.encoding == encoding,
    @is_loaded(job.common, job.plan, job.first, tile_rounds)
  proved require if skips is some(runs) { runs.moves == encoding[job.common] }
  proved require every lane, trail in @trails {
    has_moves(trail, job.plan, job.first + lane, size / lanes + Int(lane < size % lanes))
  }

  claim @is_walked(job.plan, job.first, 0)
  claim never panics

  rounds = size / lanes
  for lane in 0..size % lanes {
    invariant every each, trail in @trails {
      has_moves(trail, job.plan, job.first + each, rounds + Int(lane <= each < size % lanes))
    }

    _ = @step(lane, rounds, @trails[lane].at(rounds + 1), encoding, job)
  }

  if skips is some(runs) {
    @skip(rounds, encoding, runs, job)
  } else {
    @walk(rounds, encoding, job)
  }
}

// The tile before this one ends where this one starts.
inline fn Tile.carry_states(edit self) {
  claim every lane, trail in @trails {
    trail.at(0) == trail.at(tile_rounds) == (old @trails)[lane].at(0)
  }

  for lane in 0..lanes {
    first = @trails[lane].at(0)
    @trails[lane].set(tile_rounds, first)
  }
}

// Makes one move, from the state that the next round's move left, and returns it.
inline fn Tile.step(
  edit self,
  lane: Int,
  round: Round,
  next: Move,
  encoding: Encoding,
  job: ProofOnly<Job>,
) -> Move {
  spec first = job.first + lane

  require 0 <= lane < lanes, round < tile_rounds
  proved require first >= 0,
    first + lanes * round < job.plan.events.size,
    job.plan.encoding == encoding
  proved require has_events(@events[lane], @rare[lane], job.common, job.plan, first, tile_rounds)
  proved require has_moves(@trails[lane], job.plan, first, round + 1),
    next == @trails[lane].at(round + 1)
  claim has_moves(@trails[lane], job.plan, first, round) and result == @trails[lane].at(round)
  claim self == Tile { ..old self, trails: (old @trails).with_item_at(lane, @trails[lane]) }

  move = encoding[Int(@events[lane][lead + round])][previous_state(next)]
  @trails[lane].set(round, move)
  move
}

// Makes every move of the first rounds. The four lanes' lookups overlap.
simd fn Tile.walk(edit self, rounds: Rounds, encoding: Encoding, job: ProofOnly<Job>) {
  proved require @is_ready(job, encoding, rounds)
  claim @is_walked(job.plan, job.first, 0)
  claim never panics

  var a = @trails[0].at(rounds), b = @trails[1].at(rounds)
  var c = @trails[2].at(rounds), d = @trails[3].at(rounds)
  for round in reverse 0..rounds {
    invariant @is_ready(job, encoding, round)
    invariant a == @trails[0].at(round) and b == @trails[1].at(round)
    invariant c == @trails[2].at(round) and d == @trails[3].at(round)

    a = @step(0, round, a, encoding, job)
    b = @step(1, round, b, encoding, job)
    c = @step(2, round, c, encoding, job)
    d = @step(3, round, d, encoding, job)
  }
}

// Has the same effect as walk. Each lane assumes that the events ahead are common, copies a run of
// their moves, and then goes straight to the next rare event and does the same from there.
simd fn Tile.skip(edit self, rounds: Rounds, encoding: Encoding, runs: Runs, job: ProofOnly<Job>) {
  proved require @is_ready(job, encoding, rounds), runs.moves == encoding[job.common]
  claim @is_walked(job.plan, job.first, 0)
  claim never panics

  for lane in 0..lanes {
    invariant every each in 0..lane { has_run(@trails[each], runs.moves, rounds) }

    move = @trails[lane].at(rounds)
    guess_run(edit @trails[lane], rounds, move, runs)
  }

  // The lanes take turns, so that their lookups overlap.
  var a: Round = rounds, b: Round = rounds, c: Round = rounds, d: Round = rounds
  while a > 0 or b > 0 or c > 0 or d > 0 {
    // Each lane has its true moves from its own round on, and a guessed run before that.
    invariant has_skipped_to(@trails[0], job, 0, a) and has_skipped_to(@trails[1], job, 1, b)

    // The same goes for the other two.
    invariant has_skipped_to(@trails[2], job, 2, c) and has_skipped_to(@trails[3], job, 3, d)
    decreases a + b + c + d + lanes * lead

    if a > 0 { a = @skip_once(0, a, encoding, runs, job) }
    if b > 0 { b = @skip_once(1, b, encoding, runs, job) }
    if c > 0 { c = @skip_once(2, c, encoding, runs, job) }
    if d > 0 { d = @skip_once(3, d, encoding, runs, job) }
  }
}

// Stops at the lane's last rare event before a round, or else where its run ends, and returns the
// round that it stopped in. That may be in the scratch space, where it does no harm.
inline fn Tile.skip_once(
  edit self,
  lane: Int,
  round: Round,
  encoding: Encoding,
  runs: Runs,
  job: ProofOnly<Job>,
) -> Round {
  require 0 <= lane < lanes, round > 0
  proved require job.first >= 0, job.plan.encoding == encoding, runs.moves == encoding[job.common]
  proved require @is_loaded(job.common, job.plan, job.first, tile_rounds)
  proved require has_skipped_to(@trails[lane], job, lane, round)
  claim result < round and has_skipped_to(@trails[lane], job, lane, result)
  claim self == Tile { ..old self, trails: (old @trails).with_item_at(lane, @trails[lane]) }

  first = lead + round - run_rounds
  ahead = @rare[lane].load_le64(first >> 3) >> (first & 7)
  stop = round - 1 - ((ahead | 1) <<% (64 - run_rounds)).leading_zeros()
  proof {
    low_bits.shifted_load_matches(@rare[lane], first)
    stop_is_the_last_rare(@rare[lane], first, ahead)
    run_has_the_moves(@trails[lane], @events[lane], @rare[lane], job, lane, max(stop + 1, 0), round)
  }

  move = @step(lane, stop, @trails[lane].at(stop + 1), encoding, job)
  guess_run(edit @trails[lane], stop, move, runs)
  stop
}

// Fills the rounds before a move's as if their events were common.
inline fn guess_run(edit trail: Trail, round: Round, move: Move, runs: Runs) {
  require round >= run_rounds - lead
  proved require move == trail.at(round)
  claim has_run(trail, runs.moves, round)
  claim every r in round..=tile_rounds { trail.at(r) == (old trail).at(r) }

  run = runs.before(previous_state(move))
  trail.set_before(round, run)
}
