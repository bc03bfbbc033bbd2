// What a route holds, and why it makes runs once it's reversed.

part of runs

// Whether each move in a part of a route follows from the one before.
spec fn is_chain(route: [Move], moves: Moves, from: Int, to: Int) -> Bool {
  0 <= from
    and to <= route.size
    and every k in from + 1..to { route[k] == moves[previous_state(route[k - 1])] }
}

spec fn Route.is_sound(self, moves: Moves) -> Bool {
  every state, place in @places {
    if place is some(at) {
      is_chain(@moves, moves, at, at + run_rounds) and @moves[at] == moves[state]
    }
  }
}

spec fn Route.placed(self) -> Int { @places.count(place => place is not none) }

proof fn run_is_reversed(route: [Move], moves: Moves, state: State, from: Int, bytes: [u8]) {
  spec end = bytes.size - 2 * from

  require is_chain(route, moves, from, from + run_rounds), route[from] == moves[state]
  require bytes.size == 2 * route.size
  require every k in 0..route.size { bytes.load_le16(2 * k) == route[route.size - 1 - k] }

  claim is_run(bytes[end - run_bytes..end], moves, state)
}
