// Spreads each kind of event over its share of the table, and works out how a state moves.
//
// A state is the number of a slot. Say that a kind has n slots, and that a state is the one of them
// with rank r, counting from 0. Then the state stands for that kind, and the decoder gets the next
// one by starting with n + r, shifting in bits from the stream until it reaches table_size, and
// subtracting table_size. So a common kind seldom takes a bit, and a rare one takes several.

import ./events { Event }
import ./shares { Shares, SlotCount, table_bits, table_size }

pub type State = Int where 0 <= it < table_size
pub type StoredState = u16 where it < table_size
pub type Width = u8 where it <= table_bits

// In each state, the event is `event`, and the next state is `base` plus the stream's next `width`
// bits.
pub data Decoding {
  event: [Event; table_size] = [Event.scatter; table_size],
  base: [StoredState; table_size] = [0; table_size],
  width: [Width; table_size] = [0; table_size],
}

// The encoder runs the decoder backward. For an event and the state that follows it, it writes that
// state's lowest `width` bits, and moves to the previous state. A move has both in one number.
pub type Move = u16

// There's a row for any two bits, though no event has the last.
pub type Encoding = [[Move; table_size]; 4]

pub inline fn previous_state(move: Move) -> StoredState { move >> 4 }
pub inline fn move_width(move: Move) -> u16 { move & 15 }

pub fn decoding(shares: Shares) -> Decoding {
  var decoding = Decoding {}
  each_slot(shares, (state, event, base, width) => {
    decoding.event[state] = event
    decoding.base[state] = u16(base)
    decoding.width[state] = width
  })

  decoding
}

// The moves of a kind that has no slots mean nothing.
pub fn encoding(shares: Shares) -> Encoding {
  var moves = [[u16(0); table_size]; 4]
  each_slot(shares, (state, event, base, width) => {
    for edit move in moves[Int(event)][base..base + (1 << width)] {
      move = (u16(state) << 4) | width
    }
  })

  moves
}

// Calls visit with each state in turn, and with its event, base and width.
//
// The spread is as even as it can be, which matters most when the shares are lopsided. Of a kind's
// n slots, the one with rank r is due at (r + ½) / n of the way through the table. Slots are dealt
// in the order that they're due, and a tie goes to the earlier kind.
inline fn each_slot(shares: Shares, visit: fn(State, Event, State, Width)) {
  [scatters, absorbs, reflects] = shares.slots
  (a, b, c) = (max(scatters, 1), max(absorbs, 1), max(reflects, 1))
  var scatter = Dealer(scatters, b * c)
  var absorb = Dealer(absorbs, a * c)
  var reflect = Dealer(reflects, a * b)
  for state in 0..table_size {
    // Some kind always has a slot left, so the one that's due first has one.
    invariant scatter.end == absorb.end == reflect.end
    invariant scatter.left + absorb.left + reflect.left == table_size - state

    (event, start) = if scatter.due <= min(absorb.due, reflect.due) {
      (Event.scatter, scatter.deal())
    } else if absorb.due <= reflect.due {
      (Event.absorb, absorb.deal())
    } else {
      (Event.reflect, reflect.deal())
    }

    (base, width) = base_and_width(start)
    visit(state, event, base, width)
  }
}

// Takes n + r.
inline fn base_and_width(start: Int) -> (State, Width) {
  require 1 <= start < 2 * table_size

  width = table_bits + 1 - start.bit_width()
  ((start << width) - table_size, u8(width))
}

// One kind's progress through its slots. Times are multiplied by twice the product of all the
// shares, which makes them whole numbers.
type Dealer { slots: SlotCount, left: SlotCount, due: Int, interval: Size, end: Size }
  // Its next slot is due before the table's end for just as long as it has any left.
  claim @left <= @slots and (@due < @end) == (@left > 0)
  claim 0 <= @due + @left * @interval - @end < @interval

fn Dealer.new(slots: SlotCount, other_shares: Int) -> Dealer {
  require 1 <= other_shares <= table_size * table_size

  interval = 2 * other_shares
  end = max(slots, 1) * interval
  Dealer { slots, left: slots, due: if slots == 0 { end } else { other_shares }, interval, end }
}

// Returns n + r for the next slot.
fn Dealer.deal(edit self) -> Int {
  require @left > 0
  claim 1 <= result < 2 * table_size
  claim @left == old @left - 1 and @end == old @end
  claim never panics

  start = 2 * @slots - @left
  @due += @interval
  @left -= 1
  start
}
