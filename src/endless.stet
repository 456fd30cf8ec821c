// Finds a goroutine that waits for ever while others keep running, which is never a deadlock.
import ./machine { State }
import ./shortcuts { Shortcuts, watched }
import ./space { Budget, Space }

pub type Finding = nobody | stranded(position: Size) | out_of_budget

fn watching(take state: State, goroutine: Size) -> State {
  require goroutine < state.goroutines.size

  state.goroutines[goroutine].number = watched
  state
}

// The watched goroutine is still there. Every move that's worth trying leaves it out, and leads to
// one of `states`.
spec fn is_passed_over(shortcuts: Shortcuts, state: State, states: Set<State>) -> Bool {
  state.goroutines.find_where(each => each.number == watched) is some(position)
    and every move in shortcuts.moves(state) {
      move.mover != position
        and (if move.choice is :hand_over(_, receiver, _) { receiver != position })
        and states.has(shortcuts.step(state, move))
    }
}

spec fn are_all_passed_over(shortcuts: Shortcuts, first: State, states: Set<State>) -> Bool {
  states.has(first) and every state in states { is_passed_over(shortcuts, state, states) }
}

pub spec fn waits_forever(shortcuts: Shortcuts, from: State, goroutine: Size) -> Bool {
  goroutine < from.goroutines.size and any states: Set<State> {
    are_all_passed_over(shortcuts, watching(from, goroutine), states)
  }
}

// Whether any future of this state moves the goroutine. Returns none if the budget runs out first.
pub fn can_move_again(
  shortcuts: Shortcuts,
  from: State,
  goroutine: Size,
  edit budget: Budget,
) -> Bool? {
  claim if result == false { waits_forever(shortcuts, from, goroutine) }

  var states = Set.of([watching(from, goroutine)]), at = 0
  spec first = watching(from, goroutine)
  while at < states.size {
    invariant 0 <= at <= states.size and states.has(first)
    invariant every done in 0..at { is_passed_over(shortcuts, states.key_at(done), states) }

    state = copy states.key_at(at)
    position = state.goroutines.find_where(each => each.number == watched) else return true
    moves = shortcuts.moves(state)
    for tried, move in moves {
      invariant at < states.size and states.key_at(at) == state and states.has(first)
      invariant every done in 0..at { is_passed_over(shortcuts, states.key_at(done), states) }
      invariant every earlier in moves[..tried] {
        not earlier.involves(position) and states.has(shortcuts.step(state, earlier))
      }

      if move.involves(position) { return true }
      next = shortcuts.step(state, move)
      if not budget.spend(space.cost_of(next)) { return none }
      states.put(next)
    }

    at += 1
  }

  prove are_all_passed_over(shortcuts, first, states)
  false
}

// The nearest state of each cycle that can't be left. Any run that can't end leads into one of
// these, and a goroutine that was stranded on the way is still stranded there.
fn final_cycles(explored: Space) -> List<Size> {
  components = explored.edges.strongly_connected_components()
  var nearest = List<Size>()
  for component in 0..components.count {
    members = components.members(component)
    is_final = members.all(member => {
      targets = explored.edges.successors(Size(member))
      not targets.is_empty() and targets.all(target => Int(components.labels[target]) == component)
    })

    if is_final and members.min() is some(first) { nearest.push(Size(first)) }
  }

  nearest.sorted()
}

pub fn find_stranded(shortcuts: Shortcuts, explored: Space, edit budget: Budget) -> Finding {
  require explored.ending is :complete

  for position in final_cycles(explored) {
    state = explored.states.key_at(position)
    for goroutine in 0..state.goroutines.size {
      can_move = can_move_again(shortcuts, state, goroutine, edit budget) else return :out_of_budget
      if not can_move { return :stranded(position) }
    }
  }

  :nobody
}
