// Records a fog simulation's photon events compactly, and plays them back.

pub module

import ./coder/block
import ./coder/events as counting

// scatter, absorb or reflect
pub type Event = counting.Event

// Why some bytes were refused.
pub type Problem = block.Problem

// The most events that one block can have, which is 16,777,216.
pub const max_block_events = counting.max_block_events

// Returns one block, which can be decoded with no other.
pub fn encode_block(events: [Event]) -> List<u8> {
  require events.size <= max_block_events

  block.encode(events)
}

// Returns the events of bytes that are exactly one block.
pub fn decode_block(bytes: [u8]) -> List<Event> fails Problem { block.decode(bytes) }
