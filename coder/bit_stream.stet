// Codes events with four states that take turns over one bit stream.
//
// Event i belongs to state i % 4, so the processor can look up four events at once. A state's
// events are its *lane*, and one from each lane is a *round*. The stream is read forward, from the
// lowest bit of each byte, and every number has its lowest bit first:
//
//   0 to 7 zeros, and a one    padding, so that the stream ends with a whole byte
//   4 times 12 bits            the first states
//   for each event in order    the bits that its state takes (see tables.stet)
//
// The encoder works backward from the last event with every state at 0, so that's where the decoder
// has to end up. They are in encoder.stet and decoder.stet.

import cursor/low_bits { word_matches }
import ./shares { table_bits }
import ./tables { State }

pub const lanes = 4
pub type States = [State; lanes]

// The decoder gives out this many events at a time.
pub const decoder_tile_events = 8192

// A load of eight bytes holds this many bits, wherever in a byte they start.
pub const word_bits = 57

// How a coder goes through the events. Both ways give the same answers for any shares. Skipping
// passes over many of the commonest kind at once, but takes longer over each stop that it makes.
pub type Pace = stepping | skipping

// The most bytes that a stream of so many events can take, whatever its shares.
pub fn max_size(event_count: Size) -> Int { ((event_count + lanes) * table_bits + 1).ceil_div(8) }

// With spare bytes after it, even a stream's last bit can be read by loading a whole word.
pub const spare_bytes = 8

pub fn padded(stream: [u8]) -> List<u8> { concat([stream, [0; spare_bytes]]) }

// Returns at least word_bits bits from a position on, or none if it's past the stream's end.
pub inline fn word_at(padded_stream: [u8], position: Int) -> u64? {
  claim if position >= 0 { (result is none) == (position / 8 + 8 > padded_stream.size) }
  claim if result is some(word) { word_matches(word, padded_stream, position, 0, word_bits) }

  proof if 0 <= position and position / 8 + 8 <= padded_stream.size {
    low_bits.shifted_load_matches(padded_stream, position)
  }

  (try padded_stream.le64(position >> 3)) >> (position & 7)
}
