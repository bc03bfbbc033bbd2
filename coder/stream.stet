// Says what a bit stream means, one event at a time. It's only here for claims: both decoders are
// proved to follow it, and the encoder to write a stream that means its events.
//
// Its numbers are written out, so that a slip in one of the coder's constants can't change it too.

import cursor/low_bits { number_at, word_matches }
import ./events { Event }
import ./shares { Shares }
import ./tables { Decoding, State, Width }

// The bytes are the stream's own, and then eight spare ones.
pub spec data Stream { steps: Decoding, bytes: List<u8> }

// Whether it's a stream of exactly so many events.
pub spec fn Stream.ends_at(self, size: Int) -> Bool {
  (@bytes.get(0) else 0) != 0
    and @position(size) == @end()
    and every i in size..size + 4 { @state(i) == 0 }
}

// Whether these are its events, from the one numbered `first` on.
pub spec fn Stream.has_events(self, first: Int, events: [Event]) -> Bool {
  every i in 0..events.size { events[i] == @event(first + i) }
}

// Where the first states start, and where the stream ends. These are counted in bits.
pub spec fn Stream.start(self) -> Int { (@bytes.get(0) else 0).trailing_zeros() + 1 }
pub spec fn Stream.end(self) -> Int { 8 * (@bytes.size - 8) }

pub spec fn Stream.event(self, i: Int) -> Event { @steps.event[@state(i)] }
pub spec fn Stream.width(self, i: Int) -> Width { @steps.width[@state(i)] }

// The state that stands for event i.
pub spec fn Stream.state(self, i: Int) -> State {
  opaque

  decreases (max(i, 0), 1)

  if i < 4 { return number_at(@bytes, @start() + 12 * i, 12) }
  @state_after(@state(i - 4), @position(i - 4))
}

pub spec fn Stream.state_after(self, state: State, position: Int) -> State {
  Int(u64(@steps.base[state]) | u64(number_at(@bytes, position, Int(@steps.width[state]))))
}

// Where event i's bits start.
pub spec fn Stream.position(self, i: Int) -> Int {
  opaque

  decreases (max(i, 0), 0)

  if i <= 0 { @start() + 48 } else { @position(i - 1) + @steps.width[@state(i - 1)] }
}

pub proof fn starts_with_its_states(stream: Stream) {
  claim stream.position(0) == stream.start() + 48
  claim every i in 0..4 {
    stream.state(i) == number_at(stream.bytes, stream.start() + 12 * i, 12)
  }
}

pub proof fn takes_a_step(stream: Stream, i: Int) {
  require i >= 0
  claim stream.position(i + 1) == stream.position(i) + stream.width(i)

  claim stream.state(i + 4) == stream.state_after(stream.state(i), stream.position(i))
}

pub proof fn never_goes_back(stream: Stream, from: Int, to: Int) {
  require 0 <= from <= to
  decreases to - from
  claim stream.position(from) <= stream.position(to)

  if from < to { never_goes_back(stream, from, to - 1) }
}

// The state that follows one, given a word that starts with its bits.
pub spec fn next_state(steps: Decoding, state: State, word: u64) -> State {
  Int(u64(steps.base[state]) | (word & ((u64(1) << steps.width[state]) - 1)))
}

// If a word has so many of the stream's bits from event i's on, it's enough to take its step.
pub proof fn word_makes_the_step(stream: Stream, i: Int, word: u64, bits: Int) {
  spec width = Int(stream.width(i))

  require i >= 0, width <= bits, word_matches(word, stream.bytes, stream.position(i), 0, bits)

  claim stream.state(i + 4) == next_state(stream.steps, stream.state(i), word)
  claim stream.position(i + 1) == stream.position(i) + width
  claim word_matches(word >> width, stream.bytes, stream.position(i + 1), 0, bits - width)

  takes_a_step(stream, i)
  low_bits.field_is_number(word, stream.bytes, stream.position(i), 0, width)
}

// Some events' shares of the table, and their bit stream.
pub spec data Coding { shares: Shares, stream: List<u8> }

pub spec fn Coding.stands_for(self, events: [Event]) -> Bool {
  @has_exactly(events.size) and @events(events.size) == events
}

pub spec fn Coding.has_exactly(self, size: Int) -> Bool {
  @shares.sole_event() is not none or @as_stream().ends_at(size)
}

pub spec fn Coding.events(self, size: Int) -> [Event] {
  opaque

  claim result.size == max(size, 0)
  claim every i in 0..size { result[i] == @event(i) }

  range_list(0, size).map(i => @event(i))
}

pub spec fn Coding.event(self, i: Int) -> Event { @shares.sole_event() else @as_stream().event(i) }

pub spec fn Coding.as_stream(self) -> Stream {
  Stream { steps: tables.decoding(@shares), bytes: @stream + [u8(0); 8] }
}

// Whether a header may say that the stream of so many events has so many bytes.
pub spec fn is_possible_size(size: Int, shares: Shares, event_count: Int) -> Bool {
  if shares.sole_event() is none { 0 <= 8 * size <= 12 * (event_count + 4) + 8 } else { size == 0 }
}
