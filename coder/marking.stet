// Says what the ends in a photon block mean. It's only here for claims, and follows the description
// in ends.stet.

import ./events { Event, Mark }
import ./shares { Shares }
import ./stream { Coding }

// How many photons there are, and the marks of each kind of event.
pub spec data Marking { photon_count: Int, scatter: Coding, absorb: Coding, reflect: Coding }

pub spec fn Marking.coding(self, kind: Event) -> Coding {
  match kind {
    :scatter => @scatter
    :absorb => @absorb
    :reflect => @reflect
  }
}

// Each event gets the next mark of its kind.
pub spec fn Marking.mark(self, events: [Event], i: Int) -> Mark {
  kind = events.get(i) else return :scatter
  @coding(kind).event(events[..i].count_of(kind))
}

pub spec fn Marking.marks(self, events: [Event]) -> [Mark] {
  opaque

  claim result.size == events.size
  claim every i in 0..events.size { result[i] == @mark(events, i) }

  range_list(0, events.size).map(i => @mark(events, i))
}

// Whether it has exactly one mark for each event, and those make as many whole photons as it says.
// A mark is coded as a scatter or an absorb, so a reflect among them would be no mark.
pub spec fn Marking.fits(self, events: [Event]) -> Bool {
  (every kind: Event { @coding(kind).has_exactly(events.count_of(kind)) })
    and @marks(events).count_of(Event.absorb) == @photon_count
    and @marks(events).last() == Event.absorb
    and not @marks(events).has(:reflect)
}

// Takes bytes that are exactly a block's ends.
pub spec fn marking_of(ends: [u8]) -> Marking? {
  opaque
  if ends.size != ends_size(ends) { return none }
  absorb_at = 22 + stream_size(ends, 0)
  reflect_at = absorb_at + stream_size(ends, 1)
  Marking {
    photon_count: ends.load_le32(0),
    scatter: Coding { shares: try shares_for(ends, 0), stream: ends[22..absorb_at] },
    absorb: Coding { shares: try shares_for(ends, 1), stream: ends[absorb_at..reflect_at] },
    reflect: Coding { shares: try shares_for(ends, 2), stream: ends[reflect_at..] },
  }
}

// These read the header of the ends that some bytes start with.
pub spec fn are_possible_ends(ends: [u8], event_count: Int) -> Bool {
  ends.size >= 22
    and 1 <= ends.load_le32(0) <= event_count
    and is_possible_entry(ends, 0, event_count)
    and is_possible_entry(ends, 1, event_count)
    and is_possible_entry(ends, 2, event_count)
}

pub spec fn is_possible_entry(ends: [u8], kind: Int, event_count: Int) -> Bool {
  shares_for(ends, kind) is some(shares)
    and stream.is_possible_size(stream_size(ends, kind), shares, event_count)
}

pub spec fn ends_size(ends: [u8]) -> Int {
  22 + stream_size(ends, 0) + stream_size(ends, 1) + stream_size(ends, 2)
}

pub spec fn stream_size(ends: [u8], kind: Int) -> Int {
  if ends.size >= 22 and 0 <= kind < 3 { ends.load_le32(6 + 6 * kind) } else { 0 }
}

pub spec fn shares_for(ends: [u8], kind: Int) -> Shares? {
  if not (ends.size >= 22 and 0 <= kind < 3) { return none }
  end_slots = ends.load_le16(4 + 6 * kind)
  if end_slots > 4096 { none } else { Shares.of(u16(4096 - end_slots), end_slots, 0) }
}

pub proof fn only_the_header_counts(ends: [u8], other: [u8], event_count: Int) {
  require ends.size >= 22, other.size >= 22, ends[..22] == other[..22]
  claim ends.load_le32(0) == other.load_le32(0)
  claim every kind in 0..3 { stream_size(ends, kind) == stream_size(other, kind) }
  claim every kind in 0..3 { shares_for(ends, kind) == shares_for(other, kind) }
  claim are_possible_ends(ends, event_count) == are_possible_ends(other, event_count)
}
