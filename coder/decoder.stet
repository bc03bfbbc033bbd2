// Reads a block's bit stream (see bit_stream.stet), a tile of events at a time.

part proofs/decoder

import cursor/low_bits { word_matches }
import ./bit_stream { Pace, States, lanes, spare_bytes, decoder_tile_events, word_at, word_bits }
import ./events { Event, EventCount }
import ./shares { Shares, table_bits, table_size }
import ./skipper { Skipper }
import ./stream { Stream, never_goes_back, next_state, starts_with_its_states, word_makes_the_step }
import ./tables { Decoding, State, Width }

// One word is loaded for this many events, which nearly always take far fewer bits.
const group_size = 16

// Skipping pays if at most about one event in thirteen is rare, unless there are very few.
pub fn best_pace(shares: Shares, event_count: Size) -> Pace {
  if shares.rare_slots() <= table_size / 13 and event_count >= 1 << 14 {
    :skipping
  } else {
    :stepping
  }
}

// Calls visit with each tile in order, and where it starts. Returns whether it's a stream of
// exactly that many events.
pub fn decode(
  padded: [u8],
  shares: Shares,
  size: EventCount,
  pace: Pace,
  visit: fn(Int, [Event]),
) -> Bool {
  spec stream = Stream { steps: tables.decoding(shares), bytes: padded }

  // So the pace makes no difference.
  claim result == stream.ends_at(size)

  steps = tables.decoding(shares)
  proof never_goes_back(stream, 0, size)
  var reader = BitReader.open(padded, proof_only(steps)) else return false
  stream_bits = 8 * (padded.size - spare_bytes)
  var skipper: Skipper? = none, tiles = [Event.scatter; 2 * decoder_tile_events]
  if pace is :skipping {
    skipper = Skipper(steps, shares, reader.position, reader.states, proof_only(stream))
  }

  var start: EventCount = 0
  while start < size {
    invariant start == size or (start < size and start % lanes == 0)
    invariant if skipper is some(skipping) {
      skipping.stream == stream and skipping.done == start
    } else {
      reader.is_at(stream, start)
    }

    count = min(decoder_tile_events, size - start)
    is_read = if edit skipper is some(skipping) {
      skipping.read(padded, count, edit tiles)
    } else {
      reader.read(padded, steps, start, edit tiles[..count])
    }

    proof never_goes_back(stream, start + count, size)
    if not is_read { return false }
    prove stream.has_events(start, tiles[..count])
    visit(start, tiles[..count])
    start += count
  }

  if skipper is some(skipping) {
    return skipping.position == stream_bits and skipping.has_ended()
  }

  reader.position == stream_bits and reader.has_ended(proof_only(stream), size)
}

// The position is counted in bits.
type BitReader { position: Int, states: States }

// Whether it's ready for event i.
spec fn BitReader.is_at(self, stream: Stream, i: Int) -> Bool {
  @position == stream.position(i)
    and 0 <= @position <= 57 + 12 * i
    and every k in i..i + lanes { @states[k % lanes] == stream.state(k) }
}

// Reads the padding and the first states.
fn BitReader.open(padded: [u8], steps: ProofOnly<Decoding>) -> BitReader? {
  spec stream = Stream { steps, bytes: padded }

  claim if result is some(reader) {
    reader.is_at(stream, 0) and padded.size > 0 and padded[0] != 0
  } else {
    (padded.get(0) else 0) == 0 or stream.position(0) > stream.end()
  }

  proof starts_with_its_states(stream)
  first_byte = padded.first() else return none
  if first_byte == 0 { return none }

  var position = first_byte.trailing_zeros() + 1, states: States = [0; lanes]
  for lane in 0..lanes {
    word = try word_at(padded, position)
    proof low_bits.field_is_number(word, padded, position, 0, table_bits)
    states[lane] = Int(word & (table_size - 1))
    position += table_bits
  }

  BitReader { position, states }
}

// Fills events with those from the one numbered `first` on. Returns false if the stream runs out.
fn BitReader.read(
  edit self,
  padded: [u8],
  steps: Decoding,
  first: EventCount,
  edit events: [Event],
) -> Bool {
  spec stream = Stream { steps, bytes: padded }

  proved require first % lanes == 0, @is_at(stream, first)
  claim if result {
    @is_at(stream, first + events.size) and stream.has_events(first, events)
  } else {
    stream.position(first + events.size) > stream.end()
  }

  var done: Size = 0
  while done < events.size {
    invariant done <= events.size and (done % lanes == 0 or done == events.size)
    invariant @is_at(stream, first + done) and stream.has_events(first, events[..done])

    done += @read_groups(padded, steps, proof_only(first + done), edit events[done..])

    // The group that stopped it is read with a new word for each event.
    end = min(done + group_size, events.size)
    for i in done..end {
      invariant @is_at(stream, first + i) and stream.has_events(first, events[..i])

      var word = word_at(padded, @position) else return false
      proof word_makes_the_step(stream, first + i, word, word_bits)
      @position += steps.width[@states[i % lanes]]
      events[i] = next_event(steps, edit @states[i % lanes], edit word)
    }

    done = end
  }

  true
}

fn BitReader.has_ended(self, stream: ProofOnly<Stream>, _size: EventCount) -> Bool {
  proved require @is_at(stream, _size)
  claim result == every i in _size.._size + lanes { stream.state(i) == 0 }

  prove every lane in 0..lanes {
    @states[lane] == stream.state(_size + (lane + 4 - _size % 4) % 4)
  }

  @states == [0; lanes]
}

// Reads whole groups from one word each, and returns how many events that was. It stops before a
// group that's short, that starts past the stream's end, or that has such a burst of rare events
// that one word isn't enough.
simd fn BitReader.read_groups(
  edit self,
  padded: [u8],
  steps: Decoding,
  first: ProofOnly<Int>,
  edit events: [Event],
) -> Size {
  spec stream = Stream { steps, bytes: padded }

  proved require 0 <= first <= 1 << 57, first % lanes == 0, @is_at(stream, first)
  claim result <= events.size and result % lanes == 0
  claim @is_at(stream, first + result) and stream.has_events(first, events[..result])

  // In an array, the states would be kept in a vector or in memory, which is a third slower.
  var a: State = @states[0], b: State = @states[1], c: State = @states[2], d: State = @states[3]
  var position = @position, done: Size = 0
  while done + group_size <= events.size {
    spec i = first + done

    invariant position == stream.position(i) and 0 <= position <= 57 + 12 * i
    invariant a == @states[0] == stream.state(i) and b == @states[1] == stream.state(i + 1)
    invariant c == @states[2] == stream.state(i + 2) and d == @states[3] == stream.state(i + 3)

    // A group only counts once its word is known to have been enough.
    invariant stream.has_events(first, events[..done])

    // The top bit is a marker, whose place afterward shows how many bits were taken.
    loaded = word_at(padded, position) else break
    var word = loaded | (1 << 63)
    proof marker_spares_the_bits(loaded, padded, position)
    edit group = events[done..done + group_size]
    at: ProofOnly<GroupStart> = proof_only(GroupStart { stream, position, index: i })

    // These are written out, since a loop here isn't unrolled.
    read_round(steps, at, 0, edit a, edit b, edit c, edit d, edit word, edit group[0..4])
    read_round(steps, at, 4, edit a, edit b, edit c, edit d, edit word, edit group[4..8])
    read_round(steps, at, 8, edit a, edit b, edit c, edit d, edit word, edit group[8..12])
    read_round(steps, at, 12, edit a, edit b, edit c, edit d, edit word, edit group[12..16])
    if word.leading_zeros() > word_bits { break }
    position += word.leading_zeros()
    done += group_size
    (@states[0], @states[1], @states[2], @states[3]) = (a, b, c, d)
  }

  @position = position
  done
}

inline fn read_round(
  steps: Decoding,
  group: ProofOnly<GroupStart>,
  _offset: Size,
  edit a: State,
  edit b: State,
  edit c: State,
  edit d: State,
  edit word: u64,
  edit events: [Event],
) {
  spec stream = group.stream
  spec origin = group.position
  spec i = group.index + _offset

  require events.size == lanes
  proved require steps == stream.steps, i >= 0, is_in_step(stream, origin, i, word, a, b, c, d)
  claim is_in_step(stream, origin, i + lanes, word, a, b, c, d)
  claim if word.leading_zeros() <= word_bits {
    (old word).leading_zeros() <= word_bits and stream.has_events(i, events)
  }

  proof stays_in_step(stream, origin, i, word, a, b, c, d)
  events[0] = next_event(steps, edit a, edit word)
  proof stays_in_step(stream, origin, i + 1, word, b, c, d, a)
  events[1] = next_event(steps, edit b, edit word)
  proof stays_in_step(stream, origin, i + 2, word, c, d, a, b)
  events[2] = next_event(steps, edit c, edit word)
  proof stays_in_step(stream, origin, i + 3, word, d, a, b, c)
  events[3] = next_event(steps, edit d, edit word)
}

inline fn next_event(steps: Decoding, edit state: State, edit word: u64) -> Event {
  claim result == steps.event[old state] and state == next_state(steps, old state, old word)
  claim word == old word >> steps.width[old state]

  event = steps.event[state]
  width = Int(steps.width[state])
  state = Int(u64(steps.base[state]) | (word & ((u64(1) << width) - 1)))
  word >>= width
  event
}
