// Reads a block's bit stream (see bit_stream.stet), a tile of events at a time.

import ./bit_stream { Pace, States, lanes, spare_bytes, tile_events, word_at, word_bits }
import ./events { Event, EventCount }
import ./shares { Shares, table_bits, table_size }
import ./skipper { Skipper }
import ./tables { Decoding, State }

// One word is loaded for this many events, which nearly always take far fewer bits.
const group_size = 16

// Skipping pays if at most about one event in thirteen is rare, unless there are very few.
pub fn best_pace(shares: Shares, event_count: Size) -> Pace {
  if shares.rare_slots() <= table_size / 13 and event_count >= 1 << 14 {
    :skipping
  } else {
    :stepping
  }
}

// Calls visit with each tile in order, and where it starts. Returns whether it's a stream of
// exactly that many events.
pub fn decode(
  padded: [u8],
  shares: Shares,
  size: EventCount,
  pace: Pace,
  visit: fn(Int, [Event]),
) -> Bool {
  first_byte = padded.first() else return false
  if first_byte == 0 { return false }

  var reader = Reader { position: first_byte.trailing_zeros() + 1, states: [0; lanes] }
  for lane in 0..lanes {
    word = word_at(padded, reader.position) else return false
    reader.states[lane] = Int(word & (table_size - 1))
    reader.position += table_bits
  }

  stream_bits = 8 * (padded.size - spare_bytes)
  steps = tables.decoding(shares)
  var skipper: Skipper? = none, tiles = [Event.scatter; 2 * tile_events]
  if pace is :skipping {
    skipper = Skipper(steps, shares.commonest(), reader.position, reader.states)
  }

  for start in 0..size by tile_events {
    count = min(tile_events, size - start)
    is_read = if edit skipper is some(skipping) {
      skipping.read(padded, count, edit tiles)
    } else {
      reader.read(padded, steps, edit tiles[..count])
    }

    if not is_read { return false }
    visit(start, tiles[..count])
  }

  if skipper is some(skipping) {
    return skipping.position == stream_bits and skipping.has_ended()
  }

  reader.position == stream_bits and reader.states == [0; lanes]
}

// The position is counted in bits.
type Reader { position: Int, states: States }

// Fills events, starting with the first state's turn. Returns false if the stream runs out.
fn Reader.read(edit self, padded: [u8], steps: Decoding, edit events: [Event]) -> Bool {
  var done: Size = 0
  while done < events.size {
    done += @read_groups(padded, steps, edit events[done..])

    // The group that stopped it is read with a new word for each event.
    end = min(done + group_size, events.size)
    for i in done..end {
      var word = word_at(padded, @position) else return false
      @position += steps.width[@states[i % lanes]]
      events[i] = next_event(steps, edit @states[i % lanes], edit word)
    }

    done = end
  }

  true
}

// Reads whole groups from one word each, and returns how many events that was. It stops before a
// group that's short, that starts past the stream's end, or that has such a burst of rare events
// that one word isn't enough.
simd fn Reader.read_groups(edit self, padded: [u8], steps: Decoding, edit events: [Event]) -> Size {
  claim result <= events.size

  // In an array, the states would be kept in a vector or in memory, which is a third slower.
  var a: State = @states[0], b: State = @states[1], c: State = @states[2], d: State = @states[3]
  var position = @position, done: Size = 0
  while done + group_size <= events.size {
    // The top bit is a marker, whose place afterward shows how many bits were taken.
    var word = (word_at(padded, position) else break) | (1 << 63)
    edit group = events[done..done + group_size]

    // These are written out, since a loop here isn't unrolled.
    read_round(steps, edit a, edit b, edit c, edit d, edit word, edit group[0..4])
    read_round(steps, edit a, edit b, edit c, edit d, edit word, edit group[4..8])
    read_round(steps, edit a, edit b, edit c, edit d, edit word, edit group[8..12])
    read_round(steps, edit a, edit b, edit c, edit d, edit word, edit group[12..16])
    if word.leading_zeros() > word_bits { break }
    position += word.leading_zeros()
    done += group_size
    (@states[0], @states[1], @states[2], @states[3]) = (a, b, c, d)
  }

  @position = position
  done
}

inline fn read_round(
  steps: Decoding,
  edit a: State,
  edit b: State,
  edit c: State,
  edit d: State,
  edit word: u64,
  edit events: [Event],
) {
  require events.size == lanes

  events[0] = next_event(steps, edit a, edit word)
  events[1] = next_event(steps, edit b, edit word)
  events[2] = next_event(steps, edit c, edit word)
  events[3] = next_event(steps, edit d, edit word)
}

inline fn next_event(steps: Decoding, edit state: State, edit word: u64) -> Event {
  event = steps.event[state]
  width = Int(steps.width[state])
  state = Int(u64(steps.base[state]) | (word & ((u64(1) << width) - 1)))
  word >>= width
  event
}
