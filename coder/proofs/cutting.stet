// Why cutting events at their marks gives back the photons that they came from.

part of cutting

pub proof fn bounds_rise(bounds: [Int], i: Int, j: Int) {
  require 0 <= i <= j < bounds.size, every k in 1..bounds.size { bounds[k - 1] < bounds[k] }
  decreases j - i
  claim bounds[j] - bounds[i] >= j - i

  if i < j { bounds_rise(bounds, i, j - 1) }
}

pub proof fn photons_join_up(events: [Event], bounds: [Int], start: Int, end: Int) {
  spec photons = cut(events, bounds)

  require are_bounds(bounds, events.size), 0 <= start <= end < bounds.size
  decreases end - start

  claim bounds[end] - bounds[start] >= end - start
  claim joined(photons[start..end]) == events[bounds[start]..bounds[end]]

  if start < end { photons_join_up(events, bounds, start, end - 1) }
}

pub proof fn one_more_is_cut(events: [Event], bounds: [Int], photon: [Event]) {
  spec longer = bounds + [events.size + photon.size]

  require are_bounds(bounds, events.size), 1 <= photon.size <= 1 << 24

  claim are_bounds(longer, events.size + photon.size)
  claim cut(events + photon, longer) == cut(events, bounds) + [photon]
}

pub proof fn marks_give_bounds(marks: [Mark]) {
  spec bounds = bounds_of(marks)

  decreases marks.size

  claim every bound in bounds { 0 <= bound <= marks.size }
  claim every i in 1..bounds.size { bounds[i - 1] < bounds[i] }
  claim if marks.last() == Event.absorb { bounds[bounds.size - 1] == marks.size }

  if marks.size > 0 { marks_give_bounds(marks[..marks.size - 1]) }
}

pub proof fn an_end_is_a_bound(marks: [Mark], at: Int) {
  spec number = marks[..at].count_of(Event.absorb) + 1

  require 0 <= at < marks.size, marks[at] == Event.absorb
  decreases marks.size

  claim number < bounds_of(marks).size and bounds_of(marks)[number] == at + 1

  if at < marks.size - 1 { an_end_is_a_bound(marks[..marks.size - 1], at) }
}

proof fn only_ends_are_bounds(marks: [Mark], size: Int) {
  require 0 <= size <= marks.size, every i in size..marks.size { marks[i] != Event.absorb }
  decreases marks.size
  claim bounds_of(marks) == bounds_of(marks[..size])

  if size < marks.size { only_ends_are_bounds(marks[..marks.size - 1], size) }
}

pub proof fn cutting_undoes_marking(photons: [[Event]]) {
  spec events = joined(photons)
  spec marks = marks_of(photons)

  require are_photons(photons)
  decreases photons.size

  claim marks.size == events.size and are_bounds(bounds_of(marks), events.size)
  claim photons_of(events, marks) == photons
  claim if photons.size > 0 { marks.last() == Event.absorb }

  if photons.last() is some(last) {
    earlier = photons[..photons.size - 1]
    cutting_undoes_marking(earlier)
    only_ends_are_bounds(marks[..marks.size - 1], marks_of(earlier).size)
    one_more_is_cut(joined(earlier), bounds_of(marks_of(earlier)), last)
  }
}
