// Why a kind's slots lead, between them, to every state.

part of tables

// Of the numbers from n up to 2n, returns the one that a state is reached from.
spec fn start_for(slots: SlotCount, next: State) -> Int {
  require slots > 0
  claim slots <= result < 2 * slots

  start = (table_size + next) >> widest(slots)
  if start >= slots { start } else { (table_size + next) >> (widest(slots) - 1) }
}

proof fn start_leads_to_state(slots: SlotCount, next: State, width: Width) {
  require slots > 0, table_size <= start_for(slots, next) << width < 2 * table_size
  claim 0 <= table_size + next - (start_for(slots, next) << width) < 1 << width
}

proof fn step_is_aligned(slots: SlotCount, start: Int, base: StoredState, width: Width) {
  require 1 <= slots <= start, start << width == table_size + base
  claim width <= widest(slots)
  claim Int(base) % (1 << width) == 0 and base + (1 << width) <= table_size
}

// Whether a kind has its moves to all of its slots before one.
spec fn has_moves_to(
  steps: Decoding,
  slots: SlotCount,
  event: Event,
  moves: [Move; table_size],
  end: Int,
) -> Bool {
  require 0 <= end <= table_size

  every next in 0..table_size {
    move_width(moves[next]) <= min(widest(slots), table_bits)
      and if slots > 0 and start_for(slots, next) < slots + steps.event[..end].count_of(event) {
        steps.undoes(moves[next], event, next)
      } else {
        true
      }
  }
}

proof fn one_more_slot(
  steps: Decoding,
  shares: Shares,
  before: Encoding,
  after: Encoding,
  state: State,
  move: Move,
  kind: Event,
) {
  spec (base, width) = (Int(steps.base[state]), steps.width[state])
  spec slots = shares.slots[Int(kind)]

  require steps.follows(shares), has_moves_to(steps, slots, kind, before[Int(kind)], state)
  require previous_state(move) == state, move_width(move) == width
  require every next in 0..table_size {
    after[Int(kind)][next]
      == if kind == steps.event[state] and base <= next < base + (1 << width) {
        move
      } else {
        before[Int(kind)][next]
      }
  }

  claim has_moves_to(steps, slots, kind, after[Int(kind)], state + 1)

  rank = steps.event[..state].count_of(kind)
  if kind == steps.event[state] {
    step_is_aligned(slots, slots + rank, steps.base[state], width)
    prove every next in 0..table_size {
      if start_for(slots, next) == slots + rank { base <= next < base + (1 << width) }
    } by {
      start_leads_to_state(slots, next, width)
    }
  }
}
