// Holds a block's events in two bits each, while they wait to be encoded or played.
//
// They're in groups of 512, which take 128 bytes. From its lowest bits up, byte j of a group has
// the events j, j + 128, j + 256 and j + 384, so that vectors can pack and unpack them without
// shuffling. The last group is filled up with scatters.

part proofs/packed

import ./events { Counts, Event, EventCount, max_block_events }

pub const group_bytes = 128
pub const group_events = 4 * group_bytes

// An event's two bits, which are its position among Event's cases.
pub type Code = u8 where it < 4

// The storage may be longer than its groups, so that it can be used again without being zeroed.
pub type Packed {
  pub readonly size: EventCount,
  pub readonly contents: ProofOnly<List<Event>> = proof_only([]),
  storage: List<u8>,
} where storage.size >= bytes_for(size)
  claim @size == @contents.size and holds(@storage, @contents)

// Whether the groups start with these events, and then scatters up to the end of a group.
spec fn holds(groups: [u8], events: [Event]) -> Bool {
  every i in 0..padded_size(events) {
    code_at(groups, i) == if i < events.size { Int(events[i]) } else { 0 }
  }
}

spec fn padded_size(events: [Event]) -> Int { (events.size + 511) / 512 * 512 }

spec fn code_at(groups: [u8], i: Int) -> Int {
  field(groups.get(i / 512 * 128 + i % 128) else 0, i % 512 / 128)
}

spec fn field(byte: u8, quarter: Int) -> Int {
  match quarter {
    0 => byte & 3
    1 => (byte >> 2) & 3
    2 => (byte >> 4) & 3
    else => byte >> 6
  }
}

fn bytes_for(size: EventCount) -> Size { size.ceil_div(group_events) * group_bytes }

// It will grow past the capacity if it has to.
pub fn Packed.new(capacity: EventCount = 0) -> Packed {
  claim result.contents == []

  var storage = List<u8>()
  storage.reserve_exact(bytes_for(capacity))
  Packed { size: 0, storage }
}

pub fn Packed.of(events: [Event]) -> Packed {
  require events.size <= max_block_events
  claim result.contents == events

  var packed = Packed(events.size)
  packed.extend(events)
  packed
}

// These two pass storage back and forth between a Packed and a list of bytes. Neither keeps
// what was in it.
pub fn Packed.into_buffer(take self) -> List<u8> {
  claim result.is_empty()

  var buffer = take @storage
  buffer.clear()
  buffer
}

pub fn Packed.in_buffer(take buffer: List<u8>) -> Packed { Packed { size: 0, storage: buffer } }

pub fn Packed.groups(self) -> [u8] { @storage[..bytes_for(@size)] }

pub fn Packed.clear(edit self) {
  claim @contents == []

  @size = 0
  @contents = proof_only([])
}

pub fn Packed.extend(edit self, events: [Event]) {
  require @size + events.size <= max_block_events
  claim @contents == old @contents + events
  claim never panics

  @storage.grow_to(bytes_for(@size + events.size), 0)

  // The head goes in the last group, the body makes whole groups, and the tail starts a new one.
  head = events.first_items(@size.round_up(group_events) - @size)
  whole_groups = (events.size - head.size) / group_events
  body = events[head.size..head.size + whole_groups * group_events]
  tail = events[head.size + body.size..]
  if not head.is_empty() { @add_to_last_group(head) }
  if not body.is_empty() { @add_whole_groups(body) }
  if not tail.is_empty() { @start_group(tail) }
}

fn Packed.add_to_last_group(edit self, events: [Event]) {
  require 0 < events.size <= @size.round_up(group_events) - @size
  claim @contents == old @contents + events and @storage.size == old @storage.size

  start = bytes_for(@size) - group_bytes
  group = partial_group(events, @size % group_events)
  merge(group, edit @storage[start..start + group_bytes])
  proof same_bytes_same_codes(
    old @storage,
    (old @storage)[start..start + group_bytes],
    start / 128,
    0,
    1,
  )
  @size += events.size
  @contents = proof_only(@contents + events)
}

fn Packed.add_whole_groups(edit self, events: [Event]) {
  require @size % group_events == 0, events.size % group_events == 0
  require @size + events.size <= max_block_events, @size + events.size <= 4 * @storage.size
  claim @contents == old @contents + events and @storage.size == old @storage.size

  (start, end) = (@size / 4, (@size + events.size) / 4)
  pack(events, edit @storage[start..end])
  proof new_groups_follow(old @storage, @storage, @contents, events, start, end)
  @size += events.size
  @contents = proof_only(@contents + events)
}

fn Packed.start_group(edit self, events: [Event]) {
  require @size % group_events == 0, 0 < events.size < group_events
  require @size + events.size <= max_block_events, @size / 4 + group_bytes <= @storage.size
  claim @contents == old @contents + events

  start = @size / 4
  @storage[start..start + group_bytes].copy_from(partial_group(events, 0))
  proof new_groups_follow(old @storage, @storage, @contents, events, start, start + group_bytes)
  @size += events.size
  @contents = proof_only(@contents + events)
}

// Wherever one of two groups has a scatter, the result has the other's event.
fn merge(from: [u8; group_bytes], edit group: [u8]) {
  require group.size == group_bytes
  claim every i in 0..group_events {
    if code_at(from, i) == 0 or code_at(old group, i) == 0 {
      code_at(group, i) == code_at(from, i) + code_at(old group, i)
    }
  }

  for j, byte in from { group[j] |= byte }

  prove every i in 0..group_events {
    if code_at(from, i) == 0 or code_at(old group, i) == 0 {
      code_at(group, i) == code_at(from, i) + code_at(old group, i)
    }
  } by {
    fields_merge((old group)[i % 128], from[i % 128], i % 512 / 128)
  }
}

// Returns a group that has the events at an offset, and scatters everywhere else.
fn partial_group(events: [Event], offset: Size) -> [u8; group_bytes] {
  require offset + events.size <= group_events
  claim every i in 0..group_events {
    code_at(result, i)
      == if offset <= i < offset + events.size { Int(events[i - offset]) } else { 0 }
  }

  var padded = [Event.scatter; group_events], group = [u8(0); group_bytes]
  padded[offset..offset + events.size].copy_from(events)
  pack(padded, edit group)
  group
}

// This goes backward, since a caller's latest events are the likeliest to be in the cache.
simd fn pack(events: [Event], edit groups: [u8]) {
  require events.size == 4 * groups.size, groups.size % group_bytes == 0
  claim every i, event in events { code_at(groups, i) == Int(event) }

  for number in reverse 0..groups.size / group_bytes {
    pack_group(events.chunk(number, group_events), edit groups.chunk(number, group_bytes))
  }
}

inline fn pack_group(from: [Event], edit group: [u8]) {
  require from.size == group_events, group.size == group_bytes
  claim every i, event in from { code_at(group, i) == Int(event) }

  for j in 0..group_bytes {
    group[j] =
      byte_for(from[j], from[j + group_bytes], from[j + 2 * group_bytes], from[j + 3 * group_bytes])
  }
}

inline fn byte_for(a: Event, b: Event, c: Event, d: Event) -> u8 {
  claim field(result, 0) == Int(a) and field(result, 1) == Int(b)
  claim field(result, 2) == Int(c) and field(result, 3) == Int(d)

  low = code(a) | (code(b) << 2)
  high = code(c) | (code(d) << 2)
  low | (high << 4)
}

inline fn code(event: Event) -> u8 { u8(Int(event)) }

// An absorb has the low bit of its two set, and a reflect the high one.
const low_bits: u64 = 0x5555_5555_5555_5555

pub simd fn Packed.counts(self) -> Counts {
  claim every kind: Event { result[Int(kind)] == @contents.count_of(kind) }
  claim never panics

  groups = @groups()
  var absorbs = 0, either = 0
  for at in 0..groups.size / 8 {
    spec ones = count_by_bytes(groups, 1, 8 * at)
    spec threes = count_by_bytes(groups, 3, 8 * at)

    invariant absorbs == ones + threes
    invariant either == ones + count_by_bytes(groups, 2, 8 * at) + 2 * threes

    proof word_is_counted(groups, 8 * at)
    word = groups.load_le64(8 * at)
    absorbs += (word & low_bits).count_ones()
    either += word.count_ones()
  }

  proof bytes_count_events(groups, @contents)
  proof kinds_add_up(@contents)
  [@size - either, absorbs, either - absorbs]
}

// A group whose events have been dealt to four lanes in turn.
pub type Dealt { lanes: [[u8; 32]; 4] }

// The code of a lane's event in one of the group's 128 rounds.
pub spec fn Dealt.code(self, lane: Int, round: Int) -> Int {
  require 0 <= lane < 4, round >= 0

  field(@lanes[lane][round % 32], round / 32)
}

pub inline fn Packed.deal(self, number: Size) -> Dealt {
  require number * group_events < @size
  claim every lane in 0..4 {
    every round in 0..128 {
      if @contents.get(512 * number + 4 * round + lane) is some(event) {
        result.code(lane, round) == Int(event)
      }
    }
  }

  group = @storage.chunk(number, group_bytes)
  var lanes = [[u8(0); 32]; 4]
  for k in 0..32 {
    invariant every j in 0..4 * k { lanes[j % 4][j / 4] == group[j] }

    for lane in 0..4 { lanes[lane][k] = group[4 * k + lane] }
  }

  Dealt { lanes }
}

// Returns the codes of a lane's events in a quarter of the rounds.
pub inline fn Dealt.row(self, lane: Int, quarter: Int) -> [Code; 32] {
  require 0 <= lane < 4, 0 <= quarter < 4
  claim every k in 0..32 { result[k] == @code(lane, 32 * quarter + k) }

  var row: [Code; 32] = [0; 32]
  for k in 0..32 { row[k] = (@lanes[lane][k] >> (2 * quarter)) & 3 }

  row
}

pub fn Packed.unpack_into(self, edit events: [Event]) {
  require events.size == @size
  claim events == @contents
  claim never panics

  whole_groups = @size / group_events
  unpack(@storage[..whole_groups * group_bytes], edit events[..whole_groups * group_events])
  edit tail = events[whole_groups * group_events..]
  if not tail.is_empty() {
    var padded = [Event.scatter; group_events]
    unpack(@storage.chunk(whole_groups, group_bytes), edit padded)
    tail.copy_from(padded[..tail.size])
  }
}

pub fn Packed.events(self) -> List<Event> {
  claim result == @contents

  var events = List.filled(@size, Event.scatter)
  @unpack_into(edit events)
  events
}

// This goes backward, so that the events that will be read first are the last to be written.
simd fn unpack(groups: [u8], edit events: [Event]) {
  require events.size == 4 * groups.size, groups.size % group_bytes == 0
  claim every i, event in events { Int(event) == min(code_at(groups, i), 2) }

  for number in reverse 0..groups.size / group_bytes {
    unpack_group(groups.chunk(number, group_bytes), edit events.chunk(number, group_events))
  }
}

inline fn unpack_group(group: [u8], edit to: [Event]) {
  require group.size == group_bytes, to.size == group_events
  claim every i, event in to { Int(event) == min(code_at(group, i), 2) }

  for column in 0..group_bytes / 32 {
    j = 32 * column
    for quarter in 0..4 {
      start = quarter * group_bytes + j
      unpack_row(group[j..j + 32], quarter, edit to[start..start + 32])
    }
  }
}

inline fn unpack_row(bytes: [u8], quarter: Int, edit row: [Event]) {
  require bytes.size == 32, row.size == 32, 0 <= quarter < 4
  claim every k, event in row { Int(event) == min(field(bytes[k], quarter), 2) }

  for k in 0..32 { row[k] = event_in(bytes[k], quarter) }
}

// Vectors can make these comparisons, but can't look an event up in Event.all.
inline fn event_in(byte: u8, quarter: Int) -> Event {
  require 0 <= quarter < 4
  claim Int(result) == min(field(byte, quarter), 2)

  one = u8(1) << (2 * quarter)
  bits = byte & (3 * one)
  if bits == 0 { :scatter } else if bits == one { :absorb } else { :reflect }
}
