import ./events { Counts }
import ./shares { normalise }
import ./tables

test "a run has the moves that stepping from its state would make" (counts: Counts, state: State) {
  shares = normalise(counts)
  moves = tables.encoding(shares)[Int(shares.commonest())]
  runs = Runs(moves)
  var next = state
  for round in reverse 0..run_rounds {
    expect runs.before(state).load_le16(2 * round) == moves[next]
    next = Int(previous_state(moves[next]))
  }
}
