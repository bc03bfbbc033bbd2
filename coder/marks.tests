import ./samples { Photon }

test "just the last event of each photon is marked" {
  marked = samples.marked([[:scatter, :scatter, :absorb], [:scatter], [:reflect, :scatter]])
  expect marked.events.events() == [:scatter, :scatter, :absorb, :scatter, :reflect, :scatter]
  expect marked.marks.events() == [goes_on, goes_on, ends_here, ends_here, goes_on, ends_here]
  expect marked.photon_count == 3
}

// One Marker and one list of photons serve for all of the blocks.
fn check_blocks(blocks: [List<List<Event>>]) {
  var marker = Marker(), photons = Photons()
  for lists in blocks {
    for photon in lists { marker.add(photon) }
    marker.take_block().unpack(edit photons)
    expect photons == Photons.of(lists)
  }
}

test "unpacking undoes marking, whatever came before" (first: List<Photon>, second: List<Photon>) {
  check_blocks([samples.lists_of(first), samples.lists_of(second)])
}

test "photons around the size that's copied with no loop" {
  check_blocks([samples.photons_of_sizes([each(1..=few + 2), each(1, few, few + 1), 600, 2])])
}
