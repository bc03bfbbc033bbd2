// Turns photons into events with a mark for each, which says if it ends its photon, and back again.

import ./events as counting { Event, EventCount, Mark, ends_here, goes_on, max_block_events }
import ./packed { Packed }
import ./photon_list { Photons }

// A block's photons, in four bits an event, while they wait to be encoded or played.
pub type Marked {
  pub readonly events: Packed,
  pub readonly marks: Packed,
  pub readonly photon_count: EventCount,
}

// Returns none unless the marks make so many photons, and leave no event out.
pub fn Marked.of(take events: Packed, marks: [Mark], photon_count: EventCount) -> Marked? {
  require marks.size == events.size

  packed = Packed.of(marks)
  if packed.counts()[Int(ends_here)] != photon_count or marks.last() != ends_here { return none }
  Marked { events, marks: packed, photon_count }
}

// Replaces the photons with these.
pub fn Marked.unpack(self, edit photons: Photons) {
  photon_list.refill(edit photons, @events, @marks)
}

// A photon of up to this many events is copied with no loop.
const few = 4

// Gathers the photons of one block. Past its size, the events are junk and no mark is an end.
pub type Marker {
  pub readonly size: EventCount,
  photon_count: EventCount,
  events: List<Event>,
  marks: List<Mark>,
}

pub fn Marker.new() -> Marker { Marker { size: 0, photon_count: 0, events: [], marks: [] } }

pub inline fn Marker.add(edit self, photon: [Event]) {
  require 1 <= photon.size <= max_block_events - @size

  (start, end) = (@size, @size + photon.size)
  @make_room(end)
  if photon.size <= few {
    // Stopping at the photon's end would take a branch that can't be predicted.
    edit slots = @events[start..start + few]
    for k in 0..few { slots[k] = photon[min(k, photon.size - 1)] }
  } else {
    @events[start..end].copy_from(photon)
  }

  @marks[end - 1] = ends_here
  @size = end
  @photon_count += 1
}

// Adds the photons from the one numbered start up to the one before end.
pub fn Marker.add_all(edit self, photons: Photons, start: Size, end: Size) {
  require start <= end <= photons.count()

  events = photons.events[photons.bounds[start]..photons.bounds[end]]
  @make_room(@size + events.size)
  @events[@size..@size + events.size].copy_from(events)
  shift = @size - photons.bounds[start]
  for bound in photons.bounds[start + 1..end + 1] { @marks[bound + shift - 1] = ends_here }
  @size += events.size
  @photon_count += end - start
}

inline fn Marker.make_room(edit self, size: EventCount) {
  if size + few > @events.size {
    @events.grow_to(size + few, :scatter)
    @marks.grow_to(size + few, goes_on)
  }
}

// Returns the photons so far, and starts again with none.
pub fn Marker.take_block(edit self) -> Marked {
  (events, marks) = (Packed.of(@events[..@size]), Packed.of(@marks[..@size]))
  marked = Marked { events, marks, photon_count: @photon_count }
  @marks[..@size].fill(goes_on)
  @size = 0
  @photon_count = 0
  marked
}
