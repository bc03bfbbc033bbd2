// Works out in advance how the encoder moves through a run of the commonest kind of event.

part proofs/runs

import ./shares { table_size }
import ./tables { Move, State, previous_state }

// How many moves are known from each state.
pub const run_rounds = 56
const run_bytes = 2 * run_rounds

type Moves = [Move; table_size]

// Runs from different states soon join up, so they share their storage.
pub type Runs { bytes: List<u8>, starts: [u32; table_size], pub readonly moves: ProofOnly<Moves> }
  claim every state, start in @starts {
    start + run_bytes <= @bytes.size and is_run(@bytes[start..start + run_bytes], @moves, state)
  }

// Whether the bytes end with a state's move, and each move before that follows from the next.
pub spec fn is_run(bytes: [u8], moves: Moves, state: State) -> Bool {
  bytes.size == run_bytes
    and bytes.load_le16(run_bytes - 2) == moves[state]
    and every k in 0..run_rounds - 1 {
      bytes.load_le16(2 * k) == moves[previous_state(bytes.load_le16(2 * k + 2))]
    }
}

// Takes the commonest kind's move from each state.
pub fn Runs.new(moves: Moves) -> Runs {
  claim result.moves == moves
  claim never panics

  var route = Route.through(moves)
  spec forward = route

  // The encoder goes backward, so in the order of the rounds, a run's first move is its last.
  route.moves.reverse()
  var bytes = List<u8>(), starts = [u32(0); table_size]
  bytes.put_le16s(route.moves, move => move)
  for state, place in route.places {
    from = Int(place else never)
    proof run_is_reversed(forward.moves, moves, state, from, bytes)
    starts[state] = u32(bytes.size - run_bytes - 2 * from)
  }

  Runs { bytes, starts, moves: proof_only(moves) }
}

// Returns the moves of the rounds before one that left this state, as they'd be in a Trail.
pub inline fn Runs.before(self, state: State) -> [u8] {
  claim is_run(result, @moves, state)

  start = Int(@starts[state])
  @bytes[start..start + run_bytes]
}

// From each state's place on, a route has that state's move and the ones that follow.
type Route { moves: List<Move> = [], places: [u32?; table_size] = [none; table_size] }

fn Route.through(moves: Moves) -> Route {
  claim result.is_sound(moves) and result.moves.size <= (run_rounds + 1) * table_size
  claim every place in result.places { place is not none }
  claim never panics

  var route = Route {}
  for first in 0..table_size {
    invariant route.is_sound(moves) and route.moves.size <= route.placed() + run_rounds * first
    invariant every earlier in 0..first { route.places[earlier] is not none }

    if route.places[first] is none { route.add_walk(moves, first) }
  }

  route
}

// Walks from a state that has no place, until it's a whole run past one that has.
fn Route.add_walk(edit self, moves: Moves, first: State) {
  spec begin = old @moves.size

  proved require @is_sound(moves), @places[first] is none, @moves.size <= 1 << 20
  claim @is_sound(moves) and @places[first] is not none
  claim every state, place in old @places { place is none or @places[state] == place }
  claim @moves.size - @placed() == begin - (old self).placed() + run_rounds
  claim never panics

  var state = first
  while @places[state] is none {
    invariant @moves.size - @placed() == begin - (old self).placed() and @moves.size >= begin
    invariant @moves[..begin] == old @moves and is_chain(@moves, moves, begin, @moves.size)
    invariant if @moves.size == begin {
      state == first and @places[first] is none
    } else {
      state == previous_state(@moves[@moves.size - 1]) and @places[first] is not none
    }

    invariant every each, place in @places {
      place == (old @places)[each]
        or ((old @places)[each] is none
          and place is some(at)
          and begin <= at < @moves.size
          and @moves[at] == moves[each])
    }

    decreases table_size - @placed()

    @places[state] = u32(@moves.size)
    @moves.push(moves[state])
    state = Int(previous_state(moves[state]))
  }

  // It has reached an earlier part of the route, perhaps the part that it's just adding to.
  from = Int(@places[state] else never)
  end = @moves.size
  spec walked = @moves
  @moves.grow_by(run_rounds, 0)
  for i in 0..run_rounds {
    invariant @moves.size == end + run_rounds and @moves[..end] == walked
    invariant is_chain(@moves, moves, begin, end + i)
    invariant i == 0 or @moves[end + i - 1] == @moves[from + i - 1]

    @moves[end + i] = @moves[from + i]
  }
}
