// Finds a goroutine that waits for ever while others keep running, which is never a deadlock.
import ./machine { State }
import ./shortcuts { Shortcuts, watched }
import ./space { Budget, Space }

pub type Finding = nobody | stranded(position: Size) | out_of_budget

// Whether any future of this state moves the goroutine. Returns none if the budget runs out first.
pub fn can_move_again(
  shortcuts: Shortcuts,
  take from: State,
  goroutine: Size,
  edit budget: Budget,
) -> Bool? {
  from.goroutines[goroutine].number = watched
  var states = Set.of([from]), at = 0
  while at < states.size {
    state = copy states.key_at(at)
    position = state.goroutines.find_where(each => each.number == watched) else return true
    for move in shortcuts.moves(state) {
      if move.involves(position) { return true }
      next = shortcuts.step(state, move)
      if not budget.spend(space.cost_of(next)) { return none }
      states.put(next)
    }

    at += 1
  }

  false
}

// The nearest state of each cycle that can't be left. Any run that can't end leads into one of
// these, and a goroutine that was stranded on the way is still stranded there.
fn final_cycles(explored: Space) -> List<Size> {
  components = explored.edges.strongly_connected_components()
  var nearest = List<Size>()
  for component in 0..components.count {
    members = components.members(component)
    is_final = members.all(member => {
      targets = explored.edges.successors(Size(member))
      not targets.is_empty() and targets.all(target => Int(components.labels[target]) == component)
    })

    if is_final and members.min() is some(first) { nearest.push(Size(first)) }
  }

  nearest.sorted()
}

pub fn find_stranded(shortcuts: Shortcuts, explored: Space, edit budget: Budget) -> Finding {
  require explored.ending is :complete

  for position in final_cycles(explored) {
    state = explored.states.key_at(position)
    for goroutine in 0..state.goroutines.size {
      can_move = can_move_again(shortcuts, state, goroutine, edit budget) else return :out_of_budget
      if not can_move { return :stranded(position) }
    }
  }

  :nobody
}
