// Codes events with four states that take turns over one bit stream.
//
// Event i belongs to state i % 4, so the processor can look up four events at once. The stream is
// read forward, from the lowest bit of each byte, and every number has its lowest bit first:
//
//   0 to 7 zeros, and a one    padding, so that the stream ends with a whole byte
//   4 times 12 bits            the first states
//   for each event in order    the bits that its state takes (see tables.stet)
//
// The encoder works backward from the last event with every state at 0, so that's where the decoder
// has to end up.

import ./events { Event }
import ./shares { Shares, table_bits, table_size }
import ./tables { Decoding, State }

pub const lanes = 4

// A load or store of eight bytes holds this many bits, wherever in a byte they start.
const word_bits = 57

// The decoder loads one word for this many events, which nearly always take far fewer bits.
const group_size = 16

type States = [State; lanes]

// How a coder goes through the events. Both ways give the same answers for any shares. Skipping
// passes over many of the commonest kind at once, but takes longer over each stop that it makes.
pub type Pace = stepping | skipping

// The most bytes that a stream of so many events can take, whatever its shares.
pub fn max_size(event_count: Size) -> Int { ((event_count + lanes) * table_bits + 1).ceil_div(8) }

// Fills events from the stream. Returns whether it's a stream of exactly that many.
pub fn decode(stream: [u8], shares: Shares, edit events: [Event]) -> Bool {
  first_byte = stream.first() else return false
  if first_byte == 0 { return false }

  // With spare bytes after it, even the stream's last bit can be read by loading a whole word.
  padded = concat([stream, [0; 8]])
  var reader = Reader { position: first_byte.trailing_zeros() + 1, states: [0; lanes] }
  for lane in 0..lanes {
    word = word_at(padded, reader.position) else return false
    reader.states[lane] = Int(word & (table_size - 1))
    reader.position += table_bits
  }

  steps = tables.decoding(shares)
  var done: Size = 0
  while done < events.size {
    done += reader.read_groups(padded, steps, edit events[done..])

    // The group that stopped it is read with a new word for each event.
    end = min(done + group_size, events.size)
    for i in done..end {
      var bits = Bits { word: word_at(padded, reader.position) else return false }
      events[i] = bits.next_event(steps, edit reader.states[i % lanes])
      reader.position += bits.used
    }

    done = end
  }

  reader.position == 8 * stream.size and reader.states == [0; lanes]
}

// The position is counted in bits.
type Reader { position: Int, states: States }

// Reads whole groups from one word each, and returns how many events that was. It stops before a
// group that's short, that starts past the stream's end, or that has such a burst of rare events
// that one word isn't enough.
simd fn Reader.read_groups(edit self, padded: [u8], steps: Decoding, edit events: [Event]) -> Size {
  claim result <= events.size

  // In an array, the states would be kept in a vector or in memory, which is a third slower.
  var a: State = @states[0], b: State = @states[1], c: State = @states[2], d: State = @states[3]
  var position = @position, done: Size = 0
  while done + group_size <= events.size {
    var bits = Bits { word: word_at(padded, position) else break }
    edit group = events[done..done + group_size]
    for i in 0..group_size by lanes {
      group[i] = bits.next_event(steps, edit a)
      group[i + 1] = bits.next_event(steps, edit b)
      group[i + 2] = bits.next_event(steps, edit c)
      group[i + 3] = bits.next_event(steps, edit d)
    }

    if bits.used > word_bits { break }
    position += bits.used
    done += group_size
    (@states[0], @states[1], @states[2], @states[3]) = (a, b, c, d)
  }

  @position = position
  done
}

// What's left of one word of the stream, and how many bits have been taken from it.
type Bits { word: u64, used: Int = 0 }

inline fn Bits.next_event(edit self, steps: Decoding, edit state: State) -> Event {
  event = steps.event[state]
  width = Int(steps.width[state])
  state = Int(u64(steps.base[state]) | (@word & u64(steps.mask[state])))
  @word >>= width
  @used += width
  event
}

// Returns at least word_bits bits from a position on, or none if it's past the stream's end.
inline fn word_at(padded: [u8], position: Int) -> u64? {
  (try padded.le64(position >> 3)) >> (position & 7)
}
