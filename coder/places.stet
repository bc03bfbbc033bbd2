// Finds the events of one kind, with vectors.

import masks
import ./events { Event }

// Calls visit for each event of the kind, with how many of them came before it, and where it is.
pub inline fn each_place(events: [Event], kind: Event, visit: fn(Size, Size)) {
  var number: Size = 0
  for row in 0..events.size / 64 {
    chunk = events.chunk(row, 64)
    var found = masks.bitmask_x64(k => chunk[k] == kind)
    while found != 0 {
      visit(number, 64 * row + masks.first_set_bit(found))
      found = masks.clear_first_set_bit(found)
      number += 1
    }
  }

  for at in events.size / 64 * 64..events.size {
    if events[at] == kind {
      visit(number, at)
      number += 1
    }
  }
}
