// A list of whole photons. Their events are kept end to end, since a list for each would take far
// more time and memory than its few events do.

import ./events as counting { Event, Mark, ends_here, max_block_events }
import ./packed { Packed }
import ./places { each_place }

// Photon i has the events from bounds[i] up to bounds[i + 1].
pub type Photons { pub readonly events: List<Event>, pub readonly bounds: List<Size> }

pub Photons is Equal

pub fn Photons.new() -> Photons { Photons { events: [], bounds: [0] } }

// Each list is one photon's events.
pub fn Photons.of(lists: [List<Event>]) -> Photons {
  require every photon in lists { 1 <= photon.size <= max_block_events }

  var photons = Photons()
  for photon in lists { photons.push(photon) }
  photons
}

// Takes the events of many photons, end to end, which is faster than pushing each. The bounds are
// 0, and then the position after each photon's last event.
pub fn Photons.from_bounds(take events: List<Event>, take bounds: List<Size>) -> Photons {
  require bounds.first() == 0, bounds.last() == events.size
  require every i in 1..bounds.size { 1 <= bounds[i] - bounds[i - 1] <= max_block_events }

  Photons { events, bounds }
}

pub fn Photons.count(self) -> Size { @bounds.size - 1 }

// Returns the events of one photon. They're numbered from 0.
pub fn Photons.at(self, number: Size) -> [Event] {
  require number < @count()

  @events[@bounds[number]..@bounds[number + 1]]
}

// Adds a photon that has these events.
pub fn Photons.push(edit self, photon: [Event]) {
  require 1 <= photon.size <= max_block_events

  @events.extend(photon)
  @bounds.push(@events.size)
}

// Adds the photons of another list, from the one numbered start up to the one before end.
pub fn Photons.extend(edit self, other: Photons, start: Size, end: Size) {
  require start <= end <= other.count()

  shift = @events.size - other.bounds[start]
  @events.extend(other.events[other.bounds[start]..other.bounds[end]])
  for number in start..end { @bounds.push(other.bounds[number + 1] + shift) }
}

// Removes every photon, and keeps the storage for more.
pub fn Photons.clear(edit self) {
  @events.clear()
  @bounds.truncate(1)
}

// Replaces the photons with those that some marks cut some events into, in the same storage.
pub fn refill(edit photons: Photons, events: Packed, marks: Packed) {
  count = marks.counts()[Int(ends_here)]
  photons.events.truncate(events.size)
  photons.events.grow_to(events.size, :scatter)
  events.unpack_into(edit photons.events)
  photons.bounds.truncate(count + 1)
  photons.bounds.grow_to(count + 1, 0)
  find_ends(marks.events(), edit photons.bounds[1..])
}

// Fills ends with the position after each event that ends a photon.
simd fn find_ends(marks: [Mark], edit ends: [Size]) {
  each_place(marks, ends_here, (number, at) => { ends[number] = at + 1 })
}
