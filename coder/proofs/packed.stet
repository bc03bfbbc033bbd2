// Why groups keep their events, and why counting their bits a word at a time counts those.

part of packed

// If some groups of a, from the one numbered in_a, are also in b, then so are their events.
proof fn same_bytes_same_codes(a: [u8], b: [u8], in_a: Int, in_b: Int, count: Int) {
  require in_a >= 0, in_b >= 0, 128 * (in_a + count) <= a.size, 128 * (in_b + count) <= b.size
  require every k in 128 * in_a..128 * (in_a + count) { a[k] == b[k + 128 * (in_b - in_a)] }
  claim every i in 512 * in_a..512 * (in_a + count) {
    code_at(a, i) == code_at(b, i + 512 * (in_b - in_a))
  }
}

proof fn new_groups_follow(
  before: [u8],
  after: [u8],
  held: [Event],
  added: [Event],
  start: Int,
  end: Int,
) {
  require held.size % 512 == 0, 4 * start == held.size, 4 * (end - start) == padded_size(added)
  require end <= after.size,
    after.size == before.size,
    every k in 0..start { after[k] == before[k] }
  require holds(before, held), holds(after[start..end], added)
  claim holds(after, held + added)
}

proof fn fields_merge(a: u8, b: u8, quarter: Int) {
  claim if field(a, quarter) == 0 or field(b, quarter) == 0 {
    field(a | b, quarter) == field(a, quarter) + field(b, quarter)
  }
}

// How many of a byte's four events have a code.
spec fn count_in_byte(byte: u8, code: Int) -> Int {
  Int(field(byte, 0) == code)
    + Int(field(byte, 1) == code)
    + Int(field(byte, 2) == code)
    + Int(field(byte, 3) == code)
}

// How many events have a code in the first n bytes.
spec fn count_by_bytes(groups: [u8], code: Int, n: Int) -> Int {
  if n <= 0 { return 0 }
  count_by_bytes(groups, code, n - 1) + count_in_byte(groups.get(n - 1) else 0, code)
}

// How many of the first n events have a code.
spec fn count_in_order(groups: [u8], code: Int, n: Int) -> Int {
  if n <= 0 { return 0 }
  count_in_order(groups, code, n - 1) + Int(code_at(groups, n - 1) == code)
}

proof fn byte_is_counted(byte: u8) {
  claim (byte & 0x55).count_ones() == count_in_byte(byte, 1) + count_in_byte(byte, 3)
  claim byte.count_ones()
    == count_in_byte(byte, 1) + count_in_byte(byte, 2) + 2 * count_in_byte(byte, 3)
}

// How many of a mask's bits are set in eight bytes.
spec fn ones_in_bytes(bytes: [u8], at: Int, mask: u8) -> Int {
  require 0 <= at <= bytes.size - 8

  (bytes[at] & mask).count_ones()
    + (bytes[at + 1] & mask).count_ones()
    + (bytes[at + 2] & mask).count_ones()
    + (bytes[at + 3] & mask).count_ones()
    + (bytes[at + 4] & mask).count_ones()
    + (bytes[at + 5] & mask).count_ones()
    + (bytes[at + 6] & mask).count_ones()
    + (bytes[at + 7] & mask).count_ones()
}

proof fn word_has_its_bytes_ones(bytes: [u8], at: Int) {
  require 0 <= at <= bytes.size - 8
  claim bytes.load_le64(at).count_ones() == ones_in_bytes(bytes, at, 0xff)
  claim (bytes.load_le64(at) & low_bits).count_ones() == ones_in_bytes(bytes, at, 0x55)
}

spec fn count_in_word(groups: [u8], code: Int, at: Int) -> Int {
  count_by_bytes(groups, code, at + 8) - count_by_bytes(groups, code, at)
}

proof fn word_is_counted(groups: [u8], at: Int) {
  require 0 <= at <= groups.size - 8
  claim (groups.load_le64(at) & low_bits).count_ones()
    == count_in_word(groups, 1, at) + count_in_word(groups, 3, at)
  claim groups.load_le64(at).count_ones()
    == count_in_word(groups, 1, at)
      + count_in_word(groups, 2, at)
      + 2 * count_in_word(groups, 3, at)

  word_has_its_bytes_ones(groups, at)
  next_byte_is_counted(groups, at)
  next_byte_is_counted(groups, at + 1)
  next_byte_is_counted(groups, at + 2)
  next_byte_is_counted(groups, at + 3)
  next_byte_is_counted(groups, at + 4)
  next_byte_is_counted(groups, at + 5)
  next_byte_is_counted(groups, at + 6)
  next_byte_is_counted(groups, at + 7)
}

proof fn next_byte_is_counted(groups: [u8], at: Int) {
  spec absorbs = count_by_bytes(groups, 1, at + 1) - count_by_bytes(groups, 1, at)
  spec reflects = count_by_bytes(groups, 2, at + 1) - count_by_bytes(groups, 2, at)
  spec others = count_by_bytes(groups, 3, at + 1) - count_by_bytes(groups, 3, at)

  require 0 <= at < groups.size

  claim (groups[at] & 0x55).count_ones() == absorbs + others
  claim (groups[at] & 0xff).count_ones() == absorbs + reflects + 2 * others

  byte_is_counted(groups[at])
}

// A group's first j bytes have the first j events of each of its quarters.
proof fn bytes_hold_quarters(groups: [u8], code: Int, number: Int, j: Int) {
  spec first = 512 * number

  require number >= 0, 0 <= j <= 128
  decreases j

  claim count_by_bytes(groups, code, 128 * number + j) - count_by_bytes(groups, code, 128 * number)
    == count_in_order(groups, code, first + j)
      - count_in_order(groups, code, first)
      + count_in_order(groups, code, first + 128 + j)
      - count_in_order(groups, code, first + 128)
      + count_in_order(groups, code, first + 256 + j)
      - count_in_order(groups, code, first + 256)
      + count_in_order(groups, code, first + 384 + j)
      - count_in_order(groups, code, first + 384)

  if j > 0 { bytes_hold_quarters(groups, code, number, j - 1) }
}

proof fn either_order_counts_alike(groups: [u8], code: Int, group_count: Int) {
  require group_count >= 0
  decreases group_count
  claim count_by_bytes(groups, code, 128 * group_count)
    == count_in_order(groups, code, 512 * group_count)

  if group_count > 0 {
    either_order_counts_alike(groups, code, group_count - 1)
    bytes_hold_quarters(groups, code, group_count - 1, 128)
  }
}

// The padding is all scatters, so it adds nothing to the count of any other code.
proof fn codes_count_events(groups: [u8], events: [Event], n: Int) {
  spec counted = events[..min(n, events.size)]

  require holds(groups, events), 0 <= n <= padded_size(events)
  decreases n

  claim count_in_order(groups, 1, n) == counted.count_of(Event.absorb)
  claim count_in_order(groups, 2, n) == counted.count_of(Event.reflect)
  claim count_in_order(groups, 3, n) == 0

  if n > 0 { codes_count_events(groups, events, n - 1) }
}

pub proof fn kinds_add_up(events: [Event]) {
  claim events.count_of(Event.scatter)
      + events.count_of(Event.absorb)
      + events.count_of(Event.reflect)
    == events.size
}

proof fn bytes_count_events(groups: [u8], events: [Event]) {
  require holds(groups, events), 4 * groups.size == padded_size(events)
  claim count_by_bytes(groups, 1, groups.size) == events.count_of(Event.absorb)
  claim count_by_bytes(groups, 2, groups.size) == events.count_of(Event.reflect)
  claim count_by_bytes(groups, 3, groups.size) == 0

  either_order_counts_alike(groups, 1, groups.size / 128)
  either_order_counts_alike(groups, 2, groups.size / 128)
  either_order_counts_alike(groups, 3, groups.size / 128)
  codes_count_events(groups, events, 4 * groups.size)
}
