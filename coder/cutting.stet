// Says how bounds or marks cut some events into photons. It's only here for claims.

part proofs/cutting

import ./events { Event, Mark }

pub spec fn joined<T: Exact>(parts: [[T]]) -> [T] { parts.flat_map(part => part) }

pub spec fn are_photons(photons: [[Event]]) -> Bool {
  every photon in photons { 1 <= photon.size <= 1 << 24 }
}

// The photons between each bound and the next.
pub spec fn cut(events: [Event], bounds: [Int]) -> [[Event]] {
  opaque

  claim result.size == max(bounds.size - 1, 0)
  claim every i in 0..bounds.size - 1 { result[i] == between(events, bounds[i], bounds[i + 1]) }

  range_list(0, bounds.size - 1)
    .map(i => between(events, bounds.get(i) else 0, bounds.get(i + 1) else 0))
}

// The items that have these numbers, as far as there are any.
pub spec fn between<T: Exact>(items: [T], start: Int, end: Int) -> [T] {
  first = max(0, min(start, items.size))
  items[first..max(first, min(end, items.size))]
}

// Whether they cut so many events into photons of the allowed sizes.
pub spec fn are_bounds(bounds: [Int], size: Int) -> Bool {
  bounds.size > 0
    and bounds[0] == 0
    and bounds[bounds.size - 1] == size
    and (every bound in bounds { 0 <= bound <= size })
    and every i in 1..bounds.size { 1 <= bounds[i] - bounds[i - 1] <= 1 << 24 }
}

// The photons that end at the events whose marks are absorbs.
pub spec fn photons_of(events: [Event], marks: [Mark]) -> [[Event]] {
  cut(events, bounds_of(marks))
}

pub spec fn bounds_of(marks: [Mark]) -> [Int] {
  opaque

  decreases marks.size
  claim result.size == marks.count_of(Event.absorb) + 1 and result[0] == 0

  last = marks.last() else return [0]
  earlier = bounds_of(marks[..marks.size - 1])
  if last == :absorb { earlier + [marks.size] } else { earlier }
}

// The marks that some photons' events get.
pub spec fn marks_of(photons: [[Event]]) -> [Mark] {
  photons.flat_map(photon => marks_for(photon.size))
}

pub spec fn marks_for(size: Int) -> [Mark] {
  opaque

  claim result.size == max(size, 0)
  claim every i in 0..size {
    result[i] == if i == size - 1 { Event.absorb } else { Event.scatter }
  }

  range_list(0, size).map(i => if i == size - 1 { Event.absorb } else { Event.scatter })
}
