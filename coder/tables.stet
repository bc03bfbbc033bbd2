// Spreads each kind of event over its share of the table, and works out how a state moves.
//
// A state is the number of a slot. Say that a kind has n slots, and that a state is the one of them
// with rank r, counting from 0. Then the state stands for that kind, and the decoder gets the next
// one by starting with n + r, shifting in bits from the stream until it reaches table_size, and
// subtracting table_size. So a common kind seldom takes a bit, and a rare one takes several.

part proofs/tables

import ./events { Event }
import ./shares { Shares, SlotCount, table_bits, table_size }

pub type State = Int where 0 <= it < table_size
pub type StoredState = u16 where it < table_size
pub type Width = u8 where it <= table_bits

// In each state, the event is `event`, and the next state is `base` plus the stream's next `width`
// bits.
pub data Decoding {
  event: [Event; table_size] = [Event.scatter; table_size],
  base: [StoredState; table_size] = [0; table_size],
  width: [Width; table_size] = [0; table_size],
}

// The encoder runs the decoder backward. For an event and the state that follows it, it writes that
// state's lowest `width` bits, and moves to the previous state. A move has both in one number.
pub type Move = u16

// There's a row for any two bits, though no event has the last.
pub type Encoding = [[Move; table_size]; 4]

pub inline fn previous_state(move: Move) -> StoredState { move >> 4 }
pub inline fn move_width(move: Move) -> u16 { move & 15 }

inline fn move_to(state: State, width: Width) -> Move {
  claim previous_state(result) == state and move_width(result) == width

  (u16(state) << 4) | width
}

// A kind's widest move is from its first slot.
pub fn widest(slots: SlotCount) -> Int { table_bits + 1 - slots.bit_width() }

// Whether each kind has exactly its share of the states, and each state has its proper step.
pub spec fn Decoding.follows(self, shares: Shares) -> Bool {
  (every kind: Event { @event.count_of(kind) == shares.slots[Int(kind)] })
    and every state in 0..table_size { @has_step(shares, state) }
}

// Whether a state's step starts from n + r.
spec fn Decoding.has_step(self, shares: Shares, state: State) -> Bool {
  (slots, rank) = (shares.slots[Int(@event[state])], @event[..state].count_of(@event[state]))
  rank < slots and (slots + rank) << @width[state] == table_size + @base[state]
}

// Whether the decoder, from the state that a move leads to, finds this event, takes as many bits as
// the move shed, and with those bits gets back to `next`.
pub spec fn Decoding.undoes(self, move: Move, event: Event, next: State) -> Bool {
  state = previous_state(move)
  (base, span) = (Int(@base[state]), 1 << @width[state])
  @event[state] == event
    and @width[state] == move_width(move)
    and base % span == 0
    and base <= next < base + span
}

// The moves of a kind that has no slots mean nothing.
pub fn encoding(shares: Shares) -> Encoding {
  // The decoder undoes every move.
  claim every kind: Event {
    every next, move in result[Int(kind)] {
      if shares.slots[Int(kind)] > 0 { decoding(shares).undoes(move, kind, next) }
    }
  }

  // A move sheds at most 12 bits, and fewer for a commoner kind.
  claim every kind: Event {
    every move in result[Int(kind)] { move_width(move) <= min(widest(shares.slots[Int(kind)]), 12) }
  }

  claim never panics
  claim terminates

  steps = decoding(shares)
  var moves = [[u16(0); table_size]; 4]
  for state in 0..table_size {
    invariant every kind: Event {
      has_moves_to(steps, shares.slots[Int(kind)], kind, moves[Int(kind)], state)
    }

    (event, base, width) = (steps.event[state], Int(steps.base[state]), steps.width[state])
    spec (before, slots) = (moves, shares.slots[Int(event)])
    proof step_is_aligned(
      slots,
      slots + steps.event[..state].count_of(event),
      steps.base[state],
      width,
    )
    move = move_to(state, width)
    moves[Int(event)][base..base + (1 << width)].fill(move)
    prove every kind: Event {
      has_moves_to(steps, shares.slots[Int(kind)], kind, moves[Int(kind)], state + 1)
    } by {
      one_more_slot(steps, shares, before, moves, state, move, kind)
    }
  }

  moves
}

// The spread is as even as it can be, which matters most when the shares are lopsided. Of a kind's
// n slots, the one with rank r is due at (r + ½) / n of the way through the table. Slots are dealt
// in the order that they're due, and a tie goes to the earlier kind.
pub fn decoding(shares: Shares) -> Decoding {
  claim result.follows(shares)
  claim never panics
  claim terminates

  [scatters, absorbs, reflects] = shares.slots
  (a, b, c) = (max(scatters, 1), max(absorbs, 1), max(reflects, 1))
  var scatter = Dealer(scatters, b * c)
  var absorb = Dealer(absorbs, a * c)
  var reflect = Dealer(reflects, a * b)
  var steps = Decoding {}
  for state in 0..table_size {
    // Some kind always has a slot left, so the one that's due first has one.
    invariant scatter.end == absorb.end == reflect.end
    invariant scatter.left + absorb.left + reflect.left == table_size - state
    invariant steps.event[..state].count_of(Event.scatter) == scatters - scatter.left
    invariant steps.event[..state].count_of(Event.absorb) == absorbs - absorb.left
    invariant steps.event[..state].count_of(Event.reflect) == reflects - reflect.left

    // Each slot that has been dealt has its proper step.
    invariant every earlier in 0..state { steps.has_step(shares, earlier) }

    (event, start) = if scatter.due <= min(absorb.due, reflect.due) {
      (Event.scatter, scatter.deal())
    } else if absorb.due <= reflect.due {
      (Event.absorb, absorb.deal())
    } else {
      (Event.reflect, reflect.deal())
    }

    (base, width) = base_and_width(start)
    steps.event[state] = event
    steps.base[state] = u16(base)
    steps.width[state] = width
    prove steps.has_step(shares, state)
  }

  steps
}

// Takes n + r.
inline fn base_and_width(start: Int) -> (State, Width) {
  require 1 <= start < 2 * table_size
  claim start << result.1 == table_size + result.0

  width = table_bits + 1 - start.bit_width()
  ((start << width) - table_size, u8(width))
}

// One kind's progress through its slots. Times are multiplied by twice the product of all the
// shares, which makes them whole numbers.
type Dealer { slots: SlotCount, left: SlotCount, due: Int, interval: Size, end: Size }
  // Its next slot is due before the table's end for just as long as it has any left.
  claim @left <= @slots and (@due < @end) == (@left > 0)
  claim 0 <= @due + @left * @interval - @end < @interval

fn Dealer.new(slots: SlotCount, other_shares: Int) -> Dealer {
  require 1 <= other_shares <= table_size * table_size

  interval = 2 * other_shares
  end = max(slots, 1) * interval
  Dealer { slots, left: slots, due: if slots == 0 { end } else { other_shares }, interval, end }
}

// Returns n + r for the next slot.
fn Dealer.deal(edit self) -> Int {
  require @left > 0
  claim 1 <= result < 2 * table_size and result == 2 * @slots - old @left
  claim @left == old @left - 1 and @end == old @end and @slots == old @slots
  claim never panics

  start = 2 * @slots - @left
  @due += @interval
  @left -= 1
  start
}

// No other state has state 0's step.
pub proof fn steps_differ(steps: Decoding, shares: Shares, state: State) {
  require steps.follows(shares), state > 0
  claim steps.event[state] != steps.event[0]
    or steps.base[state] != steps.base[0]
    or steps.width[state] != steps.width[0]

  prove steps.has_step(shares, 0) and steps.has_step(shares, state)
}

// A step that takes no bits is of a kind that has over half of the table.
pub proof fn only_commonest_is_free(steps: Decoding, shares: Shares, state: State) {
  require steps.follows(shares)
  claim if steps.width[state] == 0 { steps.event[state] == shares.commonest() }
}
