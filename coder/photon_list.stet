// A list of whole photons. Their events are kept end to end, since a list for each would take far
// more time and memory than its few events do.

import ./events as counting { Event, max_block_events }

// Photon i has the events from bounds[i] up to bounds[i + 1].
pub type Photons { pub readonly events: List<Event>, bounds: List<Size> }

pub Photons is Equal

pub fn Photons.new() -> Photons { Photons { events: [], bounds: [0] } }

// Each list is one photon's events.
pub fn Photons.of(lists: [List<Event>]) -> Photons {
  require every photon in lists { 1 <= photon.size <= max_block_events }

  var photons = Photons()
  for photon in lists { photons.push(photon) }
  photons
}

pub fn Photons.count(self) -> Size { @bounds.size - 1 }

// Returns the events of one photon. They're numbered from 0.
pub fn Photons.at(self, number: Size) -> [Event] {
  require number < @count()

  @events[@bounds[number]..@bounds[number + 1]]
}

// Adds a photon that has these events.
pub fn Photons.push(edit self, photon: [Event]) {
  require 1 <= photon.size <= max_block_events

  @events.extend(photon)
  @bounds.push(@events.size)
}

// Removes every photon, and keeps the storage for more.
pub fn Photons.clear(edit self) {
  @events.clear()
  @bounds.truncate(1)
}
