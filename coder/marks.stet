// Turns photons into events with a mark for each, which says if it ends its photon, and back again.

import ./cutting { are_photons, joined, marks_for, marks_of, photons_of }
import ./events as counting {
  Event, EventCount, Mark, are_marks, ends_here, goes_on, max_block_events,
}
import ./packed { Packed }
import ./photon_list { Photons }

// A block's photons, in four bits an event, while they wait to be encoded or played.
pub type Marked {
  pub readonly events: Packed,
  pub readonly marks: Packed,
  pub readonly photon_count: EventCount,
}
  claim @marks.size == @events.size and @marks.contents.last() == ends_here
  claim @photon_count == @marks.contents.count_of(ends_here) and are_marks(@marks.contents)

pub spec fn Marked.photons(self) -> [[Event]] { photons_of(@events.contents, @marks.contents) }

// Storage for a Marked, which one thread can make for another to fill.
pub data Room { events: Packed, marks: Packed }

pub fn Room.new(size: EventCount) -> Room { Room { events: Packed(size), marks: Packed(size) } }

// Returns none unless the marks make so many photons, and leave no event out. They replace what's
// in `packed`.
pub fn Marked.of(
  take events: Packed,
  marks: [Mark],
  photon_count: EventCount,
  take packed: Packed,
) -> Marked? {
  require marks.size == events.size
  claim (result is not none)
    == (marks.count_of(ends_here) == photon_count
      and marks.last() == ends_here
      and are_marks(marks))
  claim if result is some(marked) {
    marked.events.contents == events.contents and marked.marks.contents == marks
  }

  packed.clear()
  packed.extend(marks)
  [_, ends, non_marks] = packed.counts()
  if ends != photon_count or non_marks > 0 or marks.last() != ends_here { return none }
  Marked { events, marks: packed, photon_count }
}

// Replaces the photons with these.
pub fn Marked.unpack(self, edit photons: Photons) {
  claim photons.lists() == @photons() and photons.events == @events.contents

  photon_list.refill(edit photons, @events, @marks)
}

// A photon of up to this many events is copied with no loop.
const few = 4

// Gathers the photons of one block. Past its size, the events are junk and no mark is an end.
pub type Marker {
  pub readonly size: EventCount,
  photon_count: EventCount,
  events: List<Event>,
  marks: List<Mark>,
  pub readonly photons: ProofOnly<List<List<Event>>> = proof_only([]),
}
  claim @photon_count <= @size <= @events.size <= max_block_events + few
    and @marks.size == @events.size
  claim @photon_count == @photons.size and are_photons(@photons)
  claim @events[..@size] == joined(@photons) and @marks[..@size] == marks_of(@photons)
  claim every i in @size..@marks.size { @marks[i] == goes_on }
  claim are_marks(@marks)

pub fn Marker.new() -> Marker { Marker { size: 0, photon_count: 0, events: [], marks: [] } }

pub inline fn Marker.add(edit self, photon: [Event]) {
  require 1 <= photon.size <= max_block_events - @size
  claim @photons == old @photons + [photon] and @size == old @size + photon.size

  (start, end) = (@size, @size + photon.size)
  @make_room(end)
  if photon.size <= few {
    // Stopping at the photon's end would take a branch that can't be predicted.
    edit slots = @events[start..start + few]
    for k in 0..few { slots[k] = photon[min(k, photon.size - 1)] }
  } else {
    @events[start..end].copy_from(photon)
  }

  @marks[end - 1] = ends_here
  @size = end
  @photon_count += 1
  @photons = proof_only(@photons + [photon])
}

// Adds the photons from the one numbered start up to the one before end.
pub fn Marker.add_all(edit self, photons: Photons, start: Size, end: Size) {
  require start <= end <= photons.count()
  proved require @size + photons.bounds[end] - photons.bounds[start] <= max_block_events
  claim @photons == old @photons + photons.lists()[start..end]
  claim @size == old @size + photons.bounds[end] - photons.bounds[start]

  proof cutting.photons_join_up(photons.events, photons.bounds, start, end)
  events = photons.events[photons.bounds[start]..photons.bounds[end]]
  @make_room(@size + events.size)
  @events[@size..@size + events.size].copy_from(events)
  mark_ends(photons, start, end, edit @marks[@size..@size + events.size])
  prove @events[..@size + events.size] == (old @events)[..@size] + events
  prove @marks[..@size + events.size]
    == (old @marks)[..@size] + marks_of(photons.lists()[start..end])
  @size += events.size
  @photon_count += end - start
  @photons = proof_only(@photons + photons.lists()[start..end])
}

// Takes the marks of just those photons' events, none of which is an end yet.
fn mark_ends(photons: Photons, start: Size, end: Size, edit marks: [Mark]) {
  proved require start <= end <= photons.count(), every mark in marks { mark == goes_on }
  proved require marks.size == photons.bounds[end] - photons.bounds[start]
  claim marks == marks_of(photons.lists()[start..end])

  origin = photons.bounds[start]
  for number in start..end {
    spec done = photons.bounds[number] - origin

    invariant 0 <= done <= marks.size and marks[..done] == marks_of(photons.lists()[start..number])
    invariant every i in done..marks.size { marks[i] == goes_on }

    marks[photons.bounds[number + 1] - origin - 1] = ends_here
  }
}

inline fn Marker.make_room(edit self, size: EventCount) {
  if size + few > @events.size {
    @events.grow_to(size + few, :scatter)
    @marks.grow_to(size + few, goes_on)
  }
}

// Returns the photons so far, and starts again with none.
pub fn Marker.take_block(edit self) -> Marked {
  proved require @size > 0
  claim result.photons() == old @photons and result.events.size == old @size
  claim @photons == [] and @size == 0

  proof cutting.cutting_undoes_marking(@photons)
  (events, marks) = (Packed.of(@events[..@size]), Packed.of(@marks[..@size]))
  marked = Marked { events, marks, photon_count: @photon_count }
  @marks[..@size].fill(goes_on)
  @size = 0
  @photon_count = 0
  @photons = proof_only([])
  marked
}
