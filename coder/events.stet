// The three kinds of photon event, and how often each occurs.

pub type Event = scatter | absorb | reflect

// The format's limit. It's what bounds the memory that decoding one block can take.
pub const max_block_events = 1 << 24

pub type EventCount = Int where 0 <= it <= max_block_events

// How many events of each kind a block has, in the order of Event's cases.
pub type Counts = [EventCount; 3]

pub simd fn count(events: [Event]) -> Counts {
  require events.size <= max_block_events
  claim every kind: Event { result[Int(kind)] == events.count(event => event == kind) }

  absorbs = events.count(event => event == :absorb)
  reflects = events.count(event => event == :reflect)
  [events.size - absorbs - reflects, absorbs, reflects]
}
