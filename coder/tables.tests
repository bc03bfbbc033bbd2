import ./events { Counts }
import ./shares { normalise }

fn first_events(counts: Counts, size: Size) -> List<Event> {
  copy decoding(normalise(counts)).event[..size]
}

test "slots are spread evenly, and a tie goes to the earlier kind" {
  expect first_events([2, 1, 1], 4) == [:scatter, :absorb, :reflect, :scatter]
  expect first_events([0, 1, 1], 4) == [:absorb, :reflect, :absorb, :reflect]
  expect first_events([1, 0, 3], 4) == [:reflect, :scatter, :reflect, :reflect]
}

test "a kind with one slot takes a whole state from the stream" {
  steps = decoding(normalise([1_000_000, 0, 1]))
  expect steps.event.find(:reflect) == 2048
  expect (steps.base[2048], steps.width[2048]) == (0, 12)
}

fn check_tables(counts: Counts) {
  shares = normalise(counts)
  steps = decoding(shares)
  moves = encoding(shares)
  for kind, event in Event.all {
    expect steps.event.count(each => each == event) == shares.slots[kind]
    if shares.slots[kind] == 0 { continue }

    for state, move in moves[kind] {
      previous = Int(previous_state(move))
      expect steps.event[previous] == event and steps.width[previous] == move_width(move)
      expect steps.base[previous] | (u16(state) & ((u16(1) << steps.width[previous]) - 1)) == state
    }
  }
}

test "each kind gets its share, and the decoder undoes each move" (counts: Counts) {
  check_tables(counts)
}

test "the same holds for the most lopsided shares" {
  check_tables([each(0, 1, 1_000_000), each(0, 1, 1_000_000), each(0, 1, 1_000_000)])
}
