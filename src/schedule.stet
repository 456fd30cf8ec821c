// An ordering of steps, from the start of a function. The search is full of shortcuts, but what it
// finds is shown only as a Schedule, which is built with the machine's plain rules.
import ./code { Instruction }
import ./machine { Move, State }

pub type Schedule {
  pub readonly code: List<Instruction>,
  pub readonly moves: List<Move>,
  pub readonly end: State,
  states: ProofOnly<List<State>>,  // The state before each move, and then the end.
}
  // **Legal.** It begins at the start, and each move is allowed by the state that the moves before
  // it led to.
  claim @states.size == @moves.size + 1
  claim @states[0] == machine.start() and @states[@moves.size] == @end
  claim every i in 0..@moves.size {
    @states[i].allows(@code, @moves[i]) and @states[i + 1] == @states[i].after(@code, @moves[i])
  }

pub fn Schedule.new(take code: List<Instruction>) -> Schedule {
  claim result.code == old code and result.moves.is_empty()

  Schedule { code, moves: [], end: machine.start(), states: proof_only([machine.start()]) }
}

// Returns false, and changes nothing, if the move isn't allowed.
pub fn Schedule.extend(edit self, move: Move) -> Bool {
  claim result == (old @end).allows(old @code, move)
  claim @moves == if result { old @moves + [move] } else { old @moves }
  claim @code == old @code

  if not @end.allows(@code, move) { return false }
  @end = replace(edit @end, machine.start()).after(@code, move)
  @moves.push(move)
  @states = proof_only(@states + [@end])
  true
}

// Shows each move, with the state that it's made in.
pub fn Schedule.replay(self, visit: fn(State, Move)) {
  var state = machine.start()
  for at, move in @moves {
    invariant state == @states[at]

    visit(state, move)
    state = state.after(@code, move)
  }
}
