// The three kinds of photon event, and how many a block can have.

pub type Event = scatter | absorb | reflect

// The format's limit. It's what bounds the memory that decoding one block can take.
pub const max_block_events = 1 << 24

pub type EventCount = Int where 0 <= it <= max_block_events

// How many events of each kind a block has, in the order of Event's cases.
pub type Counts = [EventCount; 3]

// Says whether an event is its photon's last. A mark is kept as one of two kinds of event, so that
// marks can be packed and coded just as events are.
pub type Mark = Event
pub const goes_on: Mark = :scatter
pub const ends_here: Mark = :absorb

// The third kind of event stands for no mark.
pub spec fn are_marks(marks: [Mark]) -> Bool { not marks.has(:reflect) }
