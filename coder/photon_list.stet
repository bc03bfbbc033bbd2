// A list of whole photons. Their events are kept end to end, since a list for each would take far
// more time and memory than its few events do.

import ./cutting { are_bounds, bounds_of, cut, photons_of }
import ./events as counting { Event, Mark, ends_here, max_block_events }
import ./packed { Packed }
import ./places { as_index, each_place }

// Photon i has the events from bounds[i] up to bounds[i + 1].
pub type Photons { pub readonly events: List<Event>, pub readonly bounds: List<Size> }
  claim are_bounds(@bounds, @events.size)

pub Photons is Equal

// Each photon's events.
pub spec fn Photons.lists(self) -> [[Event]] { cut(@events, @bounds) }

pub fn Photons.new() -> Photons {
  claim result.lists() == []

  Photons { events: [], bounds: [0] }
}

// Each list is one photon's events.
pub fn Photons.of(lists: [List<Event>]) -> Photons {
  require every photon in lists { 1 <= photon.size <= max_block_events }
  claim result.lists() == lists

  var photons = Photons()
  for photon in lists { photons.push(photon) }
  photons
}

// Takes the events of many photons, end to end, which is faster than pushing each. The bounds are
// 0, and then the position after each photon's last event.
pub fn Photons.from_bounds(take events: List<Event>, take bounds: List<Size>) -> Photons {
  require bounds.first() == 0, bounds.last() == events.size
  require every i in 1..bounds.size { 1 <= bounds[i] - bounds[i - 1] <= max_block_events }
  claim result.events == events and result.lists() == cut(events, bounds)

  Photons { events, bounds }
}

pub fn Photons.count(self) -> Size { @bounds.size - 1 }

// Returns the events of one photon. They're numbered from 0.
pub fn Photons.at(self, number: Size) -> [Event] {
  require number < @count()
  claim result == @lists()[number]

  @events[@bounds[number]..@bounds[number + 1]]
}

// Adds a photon that has these events.
pub fn Photons.push(edit self, photon: [Event]) {
  require 1 <= photon.size <= max_block_events
  claim @lists() == (old self).lists() + [photon]

  @events.extend(photon)
  @bounds.push(@events.size)
}

// Adds the photons of another list, from the one numbered start up to the one before end.
pub fn Photons.extend(edit self, other: Photons, start: Size, end: Size) {
  require start <= end <= other.count()
  claim @lists() == (old self).lists() + other.lists()[start..end]

  proof cutting.bounds_rise(other.bounds, start, end)
  shift = @events.size - other.bounds[start]
  @events.extend(other.events[other.bounds[start]..other.bounds[end]])
  for number in start..end {
    spec done = @events[..other.bounds[number] + shift]

    invariant cut(done, @bounds) == (old self).lists() + other.lists()[start..number]

    proof cutting.one_more_is_cut(done, @bounds, other.lists()[number])
    prove done + other.lists()[number] == @events[..other.bounds[number + 1] + shift]
    @bounds.push(other.bounds[number + 1] + shift)
  }
}

// Removes every photon, and keeps the storage for more.
pub fn Photons.clear(edit self) {
  @events.clear()
  @bounds.truncate(1)
}

// Replaces the photons with those that some marks cut some events into, in the same storage.
pub fn refill(edit photons: Photons, events: Packed, marks: Packed) {
  proved require marks.size == events.size, marks.contents.last() == ends_here
  claim photons.lists() == photons_of(events.contents, marks.contents)
  claim photons.events == events.contents

  proof cutting.marks_give_bounds(marks.contents)
  count = marks.counts()[Int(ends_here)]
  photons.events.truncate(events.size)
  photons.events.grow_to(events.size, :scatter)
  events.unpack_into(edit photons.events)
  photons.bounds.truncate(count + 1)
  photons.bounds.grow_to(count + 1, 0)
  find_ends(marks.events(), edit photons.bounds[1..])
}

// Fills ends with the position after each event that ends a photon.
simd fn find_ends(marks: [Mark], edit ends: [Size]) {
  proved require ends.size == marks.count_of(ends_here)
  claim every i in 0..ends.size { ends[i] == bounds_of(marks)[i + 1] }

  each_place(marks, ends_here, (number, at) => {
    invariant every i in 0..min(number, ends.size) { ends[i] == bounds_of(marks)[i + 1] }

    proof cutting.an_end_is_a_bound(marks, at)
    ends[as_index(number, ends.size)] = at + 1
  })
}
