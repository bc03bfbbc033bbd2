// Says which bits encode some events, one move at a time, and proves that a decoder gets those
// events back from them. It's only here for claims: the encoder is proved to follow it.

part proofs/plan

import cursor/low_bits { bit_at, low_mask, number_at }
import ./bit_writer { shed_by }
import ./bits { bits_of, has_bits }
import ./events { Event }
import ./shares { Shares }
import ./stream { Stream, starts_with_its_states }
import ./tables { Encoding, Move, State, move_width, previous_state, widest }

pub spec data Plan { encoding: Encoding, events: List<Event> }

// The move that encodes event i. Past the end, every state is 0 and no bits are shed.
pub spec fn Plan.move(self, i: Int) -> Move {
  opaque

  decreases @events.size - i

  event = @events.get(i) else return 0
  @encoding[Int(event)][previous_state(@move(i + 4))]
}

pub spec fn Plan.state(self, i: Int) -> State { previous_state(@move(i)) }

// The bits that are shed by the events from i on.
pub spec fn Plan.bits_from(self, i: Int) -> [Int] {
  opaque

  decreases @events.size - i

  if i >= @events.size { return [] }
  shed_by(@move(i), @move(i + 4)) + @bits_from(i + 1)
}

// The first states of the lanes from one on, and then the bits of every event.
pub spec fn Plan.bits_from_lane(self, lane: Int) -> [Int] {
  decreases 4 - lane

  if lane >= 4 { @bits_from(0) } else { bits_of(u64(@state(lane)), 12) + @bits_from_lane(lane + 1) }
}

// Whether it uses the table for these shares, and each of its events has a slot.
pub spec fn Plan.suits(self, shares: Shares) -> Bool {
  opaque
  @encoding == tables.encoding(shares) and every event in @events { shares.slots[Int(event)] > 0 }
}

// The most bits that some events can shed.
pub spec fn most_shed(events: [Event], shares: Shares) -> Int {
  events.count_of(Event.scatter) * widest(shares.slots[0])
    + events.count_of(Event.absorb) * widest(shares.slots[1])
    + events.count_of(Event.reflect) * widest(shares.slots[2])
}

pub proof fn bits_are_limited(plan: Plan, shares: Shares, i: Int) {
  require plan.suits(shares), 0 <= i <= plan.events.size
  decreases plan.events.size - i
  claim plan.bits_from(i).size <= most_shed(plan.events[i..], shares)
  claim plan.bits_from(i).size <= 12 * (plan.events.size - i)

  if i < plan.events.size {
    bits_are_limited(plan, shares, i + 1)
    move_is_undone(plan, shares, i)
  }
}

// If a stream has the plan's bits after its padding, then it's a stream of the plan's events.
pub proof fn decoding_undoes_the_plan(plan: Plan, shares: Shares, bytes: [u8]) {
  spec bits = [1] + plan.bits_from_lane(0)
  spec zeros = 8 * bytes.size - bits.size
  spec stream = Stream { steps: tables.decoding(shares), bytes: bytes + [u8(0); 8] }

  require plan.suits(shares), 0 <= zeros < 8, has_bits(bytes, zeros, bits)
  require every p in 0..zeros { bit_at(bytes, p) == 0 }

  claim stream.ends_at(plan.events.size) and stream.has_events(0, plan.events)

  padding_is_found(bytes, zeros)
  starts_on_plan(stream, plan)
  prove every i in 0..plan.events.size { stream.event(i) == plan.events[i] } by {
    stays_on_plan(stream, plan, shares, i)
    move_is_undone(plan, shares, i)
  }

  stays_on_plan(stream, plan, shares, plan.events.size)
}
