// Walks through the states that a model can reach, nearest first.
import ./code { Instruction }
import ./machine { Move, State }

// Work is counted by the size of the states that are built, so that it bounds memory as well as
// time, even in a function that starts workers without end.
pub data Budget { left: Size }

// Returns false if there isn't enough left.
pub fn Budget.spend(edit self, state: State) -> Bool {
  cost = 1 + state.objects.size + state.goroutines.sum(goroutine => 1 + goroutine.pending.size)
  @left = Size.of(@left - cost) else return false
  true
}

pub type Ending = complete | deadlock(Size) | out_of_budget

pub data Space {
  states: Set<State>,                 // A state is known by its position here, and the start is 0.
  arrivals: List<(Size, Move)> = [],  // How each state after the start was first reached.
  ending: Ending = :complete,
}

// Some goroutine is left, and none can move.
pub fn is_deadlocked(code: [Instruction], state: State) -> Bool {
  state.status is :running and not state.goroutines.is_empty() and state.moves(code).is_empty()
}

// Stops at the first deadlock.
pub fn explore(code: [Instruction], edit budget: Budget) -> Space {
  var states = Set.of([machine.start()]), arrivals = List<(Size, Move)>(), at = 0
  while at < states.size {
    state = copy states.key_at(at)
    moves = state.moves(code)
    if moves.is_empty() and is_deadlocked(code, state) {
      return Space { states, arrivals, ending: :deadlock(at) }
    }

    for move in moves {
      next = state.after(code, move)
      if not budget.spend(next) { return Space { states, arrivals, ending: :out_of_budget } }
      if states.put(next) { arrivals.push((at, move)) }
    }

    at += 1
  }

  Space { states, arrivals }
}

// A shortest list of moves from the start to this state.
pub fn Space.path_to(self, position: Size) -> List<Move> {
  var path = List<Move>(), at = position
  while at > 0 {
    (previous, move) = @arrivals[at - 1]
    path.push(move)
    at = previous
  }

  path.reversed()
}
