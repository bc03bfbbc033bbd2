import ./samples { Photon }

test "it has the photons that were put in it" (given: List<Photon>) {
  lists = samples.lists_of(given)
  photons = Photons.of(lists)
  expect List.filled_by(photons.count(), number => copy photons.at(number)) == lists
  expect photons.events == lists.flatten()
}

test "the same events can be different photons" {
  expect Photons.of([[:scatter], [:scatter]]) != Photons.of([[:scatter, :scatter]])
}

test "a list that's cleared is as good as new" {
  var photons = Photons.of([[:scatter, :absorb], [:reflect]])
  photons.clear()
  expect photons == Photons()
}

test "photons can be made from their events and bounds" {
  expect Photons.from_bounds([:scatter, :absorb, :reflect], [0, 2, 3])
    == Photons.of([[:scatter, :absorb], [:reflect]])
}
