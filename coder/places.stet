// Finds the events of one kind, with vectors.

import masks
import ./events { Event }

// Calls visit for each event of the kind, with how many of them came before it, and where it is.
pub inline fn each_place(events: [Event], kind: Event, visit: fn(Int, Int)) {
  // Compared as an Event, each would be widened to eight bytes.
  code = u8(Int(kind))
  var number: Size = 0
  for row in 0..events.size / 64 {
    invariant number == events[..64 * row].count_of(kind)

    chunk = events.chunk(row, 64)
    var found = masks.bitmask_x64(k => u8(Int(chunk[k])) == code)
    spec var from = 0
    while found != 0 {
      invariant 0 <= from <= 64 and number == events[..64 * row + from].count_of(kind)
      invariant every k in 0..64 { has_bit(found, k) == (k >= from and chunk[k] == kind) }
      decreases 64 - from

      at = 64 * row + masks.first_set_bit(found)
      proof none_are_passed(events, kind, 64 * row, from, at - 64 * row)
      visit(number, at)
      spec from = at - 64 * row + 1
      found = masks.clear_first_set_bit(found)
      number += 1
    }

    proof none_are_passed(events, kind, 64 * row, from, 64)
  }

  for at in events.size / 64 * 64..events.size {
    invariant number == events[..at].count_of(kind)

    if events[at] == kind {
      visit(number, at)
      number += 1
    }
  }
}

// Returns a visit's number, as an index into a list that has an item for each event of the kind.
// The panic is proved not to happen, but `stet add` can't show that the index fits without it.
pub inline fn as_index(number: Int, count: Size) -> Size {
  if number < 0 or number >= count { panic("the events were counted") }
  number
}

proof fn none_are_passed(events: [Event], kind: Event, start: Int, from: Int, to: Int) {
  require 0 <= start, 0 <= from <= to, start + to <= events.size
  require every k in from..to { events[start + k] != kind }
  decreases to - from
  claim events[..start + to].count_of(kind) == events[..start + from].count_of(kind)

  if from < to { none_are_passed(events, kind, start, from, to - 1) }
}

// No two events of a kind get the same number.
pub proof fn numbers_differ(events: [Event], kind: Event) {
  claim every i, event in events {
    every later in i + 1..=events.size {
      event != kind or events[..i].count_of(kind) < events[..later].count_of(kind)
    }
  }
}
