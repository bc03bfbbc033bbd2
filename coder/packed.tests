import ./samples

type Pieces = List<PieceSize> where it.size <= 5
type PieceSize = Int where 0 <= it <= 1200

test "a group worked by hand" {
  var events = List.filled(386, Event.scatter)
  (events[0], events[129], events[385]) = (:reflect, :absorb, :reflect)
  expect Packed.of(events).groups() == concat([[0b10, 0b10_00_01_00], [0; 126]])
}

// It starts with used storage, which mustn't show through.
fn check_pieces(sizes: [Int]) {
  events = samples.made_up(sizes.sum(), [1.0, 1.0, 1.0])
  var packed = Packed.of([Event.reflect; 1100])
  packed.clear()
  for size in sizes { packed.extend(events[packed.size..packed.size + size]) }
  expect packed.events() == events
  for kind in Event.all {
    expect packed.counts()[Int(kind)] == events.count(event => event == kind)
  }

  expect packed.groups() == Packed.of(events).groups()
}

test "events come back the same, however they were added" (sizes: Pieces) {
  check_pieces(sizes.map(size => Int(size)))
}

test "pieces that end around the edge of a group" {
  check_pieces([each(0, 1, 511, 512, 513), each(0, 1, 511, 512, 1025), 2])
}

expect Packed.of([]).counts() == [0, 0, 0]
expect Packed.of([:reflect, :scatter, :scatter]).counts() == [2, 0, 1]
