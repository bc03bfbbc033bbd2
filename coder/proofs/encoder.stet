// Why a tile's trails end up with the plan's moves, whether they're walked or skipped.

part of encoder

// In these, a lane's event in the tile's first round is the plan's event `first`.

// Whether a lane has its events in the first rounds, and a bit for each of those that's rare.
spec fn has_events(
  codes: Codes,
  rare: [u8],
  common: Code,
  plan: Plan,
  first: Int,
  rounds: Int,
) -> Bool {
  every round in 0..min(rounds, tile_rounds) {
    if plan.events.get(first + lanes * round) is some(event) {
      codes[lead + round] == Int(event) and bit_at(rare, lead + round) == Int(Int(event) != common)
    }
  }
}

// Whether a lane has the plan's moves from a round on.
spec fn has_moves(trail: Trail, plan: Plan, first: Int, from: Int) -> Bool {
  every round in max(from, 0)..=tile_rounds { trail.at(round) == plan.move(first + lanes * round) }
}

// Whether the rounds before one have the moves that they would if their events were common.
spec fn has_run(trail: Trail, moves: [Move; table_size], round: Int) -> Bool {
  -lead <= round - run_rounds and round <= tile_rounds and every r in round - run_rounds..round {
    trail.at(r) == moves[previous_state(trail.at(r + 1))]
  }
}

spec fn Tile.is_loaded(self, common: Code, plan: Plan, first: Int, rounds: Int) -> Bool {
  every lane in 0..lanes {
    has_events(@events[lane], @rare[lane], common, plan, first + lane, rounds)
  }
}

spec fn Tile.is_walked(self, plan: Plan, first: Int, from: Int) -> Bool {
  every lane in 0..lanes { has_moves(@trails[lane], plan, first + lane, from) }
}

// What stays the same while a tile is encoded. It starts at the plan's event `first`.
spec data Job { plan: Plan, first: Int, common: Code }

// Whether a tile is ready to make the moves before a round, in every lane.
spec fn Tile.is_ready(self, job: Job, encoding: Encoding, rounds: Int) -> Bool {
  job.first >= 0
    and job.first + lanes * rounds <= job.plan.events.size
    and job.plan.encoding == encoding
    and @is_loaded(job.common, job.plan, job.first, tile_rounds)
    and @is_walked(job.plan, job.first, rounds)
}

spec fn has_skipped_to(trail: Trail, job: Job, lane: Int, round: Int) -> Bool {
  job.first + lanes * round <= job.plan.events.size
    and has_moves(trail, job.plan, job.first + lane, round)
    and has_run(trail, job.plan.encoding[job.common], round)
}

proof fn mask_is_stored(before: [u8], after: [u8], at: Int, mask: u32) {
  require 0 <= at <= after.size - 4, after.size == before.size, after.load_le32(at) == mask
  require every k in 0..after.size { (at <= k < at + 4) or after[k] == before[k] }
  claim every p in 0..8 * after.size {
    bit_at(after, p)
      == if 8 * at <= p < 8 * at + 32 {
        Int(has_bit(u64(mask), p - 8 * at))
      } else {
        bit_at(before, p)
      }
  }

  prove every k in 0..32 { bit_at(after, 8 * at + k) == Int(has_bit(u64(mask), k)) } by { cases k }
}

// There's no rare event between a stop and the round that it was found from.
proof fn stop_is_the_last_rare(rare: [u8], first: Int, ahead: u64) {
  spec zeros = ((ahead | 1) <<% (64 - run_rounds)).leading_zeros()

  require word_matches(ahead, rare, first, 0, run_rounds)

  claim zeros < run_rounds
  claim every p in first + run_rounds - zeros..first + run_rounds { bit_at(rare, p) == 0 }

  prove every k in 0..56 { k < 56 - zeros or not has_bit(ahead, k) } by bits
}

proof fn run_has_the_moves(
  trail: Trail,
  codes: Codes,
  rare: [u8],
  job: Job,
  lane: Int,
  from: Int,
  round: Int,
) {
  spec first = job.first + lane

  require first >= 0, 0 <= from <= round <= from + run_rounds
  require first + lanes * (round - 1) < job.plan.events.size
  require has_events(codes, rare, job.common, job.plan, first, tile_rounds)
  require has_moves(trail, job.plan, first, round),
    has_run(trail, job.plan.encoding[job.common], round)
  require every p in lead + from..lead + round { bit_at(rare, p) == 0 }
  decreases round - from

  claim has_moves(trail, job.plan, first, from)

  if from < round {
    run_has_the_moves(trail, codes, rare, job, lane, from + 1, round)
  }
}

proof fn tile_sheds_the_plan(trails: Trails, plan: Plan, first: Int, from: Int, to: Int) {
  require first >= 0, 0 <= from <= to <= encoder_tile_events
  require every lane in 0..lanes { has_moves(trails[lane], plan, first + lane, 0) }
  decreases to - from
  claim shed_between(trails, from, to) + plan.bits_from(first + to) == plan.bits_from(first + from)

  unfold shed_between(trails, from, to)
  if from < to {
    tile_sheds_the_plan(trails, plan, first, from + 1, to)
    prove has_moves(trails[from % lanes], plan, first + from % lanes, 0)
  }
}

proof fn bits_only_grow(plan: Plan, from: Int, to: Int) {
  require from <= to
  decreases to - from
  claim plan.bits_from(to).size <= plan.bits_from(from).size

  if from < to { bits_only_grow(plan, from + 1, to) }
}
