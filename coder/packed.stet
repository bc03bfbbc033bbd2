// Holds a block's events in two bits each, while they wait to be encoded or played.
//
// They're in groups of 512, which take 128 bytes. From its lowest bits up, byte j of a group has
// the events j, j + 128, j + 256 and j + 384, so that vectors can pack and unpack them without
// shuffling. The last group is filled up with scatters.

import ./events { Counts, Event, EventCount, max_block_events }

pub const group_bytes = 128
pub const group_events = 4 * group_bytes

// An event's two bits, which are its position among Event's cases.
pub type Code = u8 where it < 4

// The storage may be longer than its groups, so that it can be used again without being zeroed.
pub type Packed { pub readonly size: EventCount, storage: List<u8> }
  where storage.size >= bytes_for(size)

fn bytes_for(size: EventCount) -> Size { size.ceil_div(group_events) * group_bytes }

// It will grow past the capacity if it has to.
pub fn Packed.new(capacity: EventCount = 0) -> Packed {
  var storage = List<u8>()
  storage.reserve_exact(bytes_for(capacity))
  Packed { size: 0, storage }
}

pub fn Packed.of(events: [Event]) -> Packed {
  var packed = Packed(events.size)
  packed.extend(events)
  packed
}

// These two pass storage back and forth between a Packed and a list of bytes. Neither keeps
// what was in it.
pub fn Packed.into_buffer(take self) -> List<u8> {
  var buffer = take @storage
  buffer.clear()
  buffer
}

pub fn Packed.in_buffer(take buffer: List<u8>) -> Packed { Packed { size: 0, storage: buffer } }

pub fn Packed.groups(self) -> [u8] { @storage[..bytes_for(@size)] }

pub fn Packed.clear(edit self) { @size = 0 }

pub fn Packed.extend(edit self, events: [Event]) {
  require @size + events.size <= max_block_events

  @storage.grow_to(bytes_for(@size + events.size), 0)
  start = bytes_for(@size)

  // The head goes in the last group, the body makes whole groups, and the tail starts a new one.
  head = events.first_items(@size.round_up(group_events) - @size)
  whole_groups = (events.size - head.size) / group_events
  body = events[head.size..head.size + whole_groups * group_events]
  tail = events[head.size + body.size..]
  if not head.is_empty() {
    for j, byte in partial_group(head, @size % group_events) {
      @storage[start - group_bytes + j] |= byte
    }
  }

  pack(body, edit @storage[start..start + whole_groups * group_bytes])
  if not tail.is_empty() {
    @storage[start..].chunk(whole_groups, group_bytes).copy_from(partial_group(tail, 0))
  }

  @size += events.size
}

// Returns a group that has the events at an offset, and scatters everywhere else.
fn partial_group(events: [Event], offset: Size) -> [u8; group_bytes] {
  require offset + events.size <= group_events

  var padded = [Event.scatter; group_events], group = [u8(0); group_bytes]
  padded[offset..offset + events.size].copy_from(events)
  pack(padded, edit group)
  group
}

// This goes backward, since a caller's latest events are the likeliest to be in the cache.
simd fn pack(events: [Event], edit groups: [u8]) {
  require events.size == 4 * groups.size

  for number in reverse 0..groups.size / group_bytes {
    from = events.chunk(number, group_events)
    edit group = groups.chunk(number, group_bytes)
    for j in 0..group_bytes {
      low = code(from[j]) | (code(from[j + group_bytes]) << 2)
      high = code(from[j + 2 * group_bytes]) | (code(from[j + 3 * group_bytes]) << 2)
      group[j] = low | (high << 4)
    }
  }
}

inline fn code(event: Event) -> u8 { u8(Int(event)) }

pub simd fn Packed.counts(self) -> Counts {
  // An absorb has the low bit of its two set, and a reflect the high one.
  groups = @groups()
  var absorbs = 0, either = 0
  for at in 0..groups.size / 8 {
    word = groups.load_le64(8 * at)
    absorbs += (word & 0x5555_5555_5555_5555).count_ones()
    either += word.count_ones()
  }

  [@size - either, absorbs, either - absorbs]
}

// Deals the events of whole groups to four lanes in turn. It calls visit with a lane, a round, and
// the codes of the lane's events in 32 rounds from that one on.
pub inline fn each_row(groups: [u8], visit: fn(Int, Int, [Code; 32])) {
  for number in 0..groups.size / group_bytes {
    group = groups.chunk(number, group_bytes)
    var dealt = [[u8(0); 32]; 4]
    for k in 0..32 {
      for lane in 0..4 { dealt[lane][k] = group[4 * k + lane] }
    }

    for lane in 0..4 {
      for quarter in 0..4 {
        var row: [Code; 32] = [0; 32]
        for k in 0..32 { row[k] = (dealt[lane][k] >> (2 * quarter)) & 3 }
        visit(lane, 32 * (4 * number + quarter), row)
      }
    }
  }
}

pub fn Packed.unpack_into(self, edit events: [Event]) {
  require events.size == @size

  whole_groups = @size / group_events
  unpack(@storage[..whole_groups * group_bytes], edit events[..whole_groups * group_events])
  edit tail = events[whole_groups * group_events..]
  if not tail.is_empty() {
    var padded = [Event.scatter; group_events]
    unpack(@storage.chunk(whole_groups, group_bytes), edit padded)
    tail.copy_from(padded[..tail.size])
  }
}

pub fn Packed.events(self) -> List<Event> {
  var events = List.filled(@size, Event.scatter)
  @unpack_into(edit events)
  events
}

// This goes backward, so that the events that will be read first are the last to be written.
simd fn unpack(groups: [u8], edit events: [Event]) {
  require events.size == 4 * groups.size

  for number in reverse 0..groups.size / group_bytes {
    group = groups.chunk(number, group_bytes)
    edit to = events.chunk(number, group_events)
    for j in 0..group_bytes by 32 {
      for quarter in 0..4 {
        edit row = to[quarter * group_bytes + j..][..32]
        for k in 0..32 { row[k] = event_in(group[j + k], quarter) }
      }
    }
  }
}

// Vectors can make these comparisons, but can't look an event up in Event.all.
inline fn event_in(byte: u8, quarter: Int) -> Event {
  require 0 <= quarter < 4

  one = u8(1) << (2 * quarter)
  field = byte & (3 * one)
  if field == 0 { :scatter } else if field == one { :absorb } else { :reflect }
}
