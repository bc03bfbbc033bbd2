// Works out in advance how the encoder moves through a run of the commonest kind of event.

import ./shares { table_size }
import ./tables { Move, State, previous_state }

// How many moves are known from each state.
pub const run_rounds = 56
const run_bytes = 2 * run_rounds

// Runs from different states soon join up, so they share their storage.
pub type Runs { bytes: List<u8>, starts: [u32; table_size] }

// Takes the commonest kind's move from each state.
pub fn Runs.new(moves: [Move; table_size]) -> Runs {
  // From each state's place on, the path has its move and the ones that follow.
  var path = List<Move>(), places: [u32?; table_size] = [none; table_size]
  for first in 0..table_size {
    if places[first] is not none { continue }

    var state: State = first
    while places[state] is none {
      places[state] = u32(path.size)
      path.push(moves[state])
      state = Int(previous_state(moves[state]))
    }

    // It has reached an earlier part of the path, perhaps the part that it's just adding to.
    from = Int(places[state] else panic("the loop ends at a state that has a place"))
    end = path.size
    path.grow_by(run_rounds, 0)
    for i in 0..run_rounds { path[end + i] = path[from + i] }
  }

  // The encoder goes backward, so in the order of the rounds, a run's first move is its last.
  path.reverse()
  var bytes = List<u8>(), starts = [u32(0); table_size]
  bytes.put_le16s(path, move => move)
  for state, place in places {
    starts[state] = u32(bytes.size - run_bytes) - 2 * (place else panic("every state has a place"))
  }

  Runs { bytes, starts }
}

// Returns the moves of the rounds before one that left this state, as they'd be in a Trail.
pub inline fn Runs.before(self, state: State) -> [u8] {
  start = Int(@starts[state])
  @bytes[start..start + run_bytes]
}
