// Finds a goroutine that waits for ever while others keep running, which is never a deadlock.
import ./fairness
import ./machine { State }
import ./shortcuts { Shortcuts, watched_position, watching }
import ./space { Budget, Space }

pub type Finding = nobody | stranded(position: Size) | out_of_budget

// A negative buffer's panic doesn't count, since it's taken ahead of moves that could come first.
// Nor does an unknown size, after which anyone may move.
fn has_ended(state: State) -> Bool {
  state.status is :exited or (state.status is :panicked(reason) and reason is not :negative_buffer)
}

// Unless the program has ended, the watched goroutine is still there. Every move that's worth
// trying leaves it out, and leads to one of `states`.
spec fn is_passed_over(shortcuts: Shortcuts, state: State, states: Set<State>) -> Bool {
  if has_ended(state) { return true }
  watched_position(state) is some(position) and every move in shortcuts.moves(state) {
    move.mover != position
      and (if move.choice is :hand_over(_, receiver, _) { receiver != position })
      and states.has(shortcuts.step(state, move))
  }
}

spec fn are_all_passed_over(shortcuts: Shortcuts, first: State, states: Set<State>) -> Bool {
  states.has(first) and every state in states { is_passed_over(shortcuts, state, states) }
}

pub spec fn waits_forever(shortcuts: Shortcuts, from: State, goroutine: Size) -> Bool {
  goroutine < from.goroutines.size and any states: Set<State> {
    are_all_passed_over(shortcuts, watching(from, goroutine), states)
  }
}

// Whether any future of this state moves the goroutine. Returns none if the budget runs out first.
pub fn can_move_again(
  shortcuts: Shortcuts,
  from: State,
  goroutine: Size,
  edit budget: Budget,
) -> Bool? {
  claim if result == false { waits_forever(shortcuts, from, goroutine) }

  var states = Set.of([watching(from, goroutine)]), at = 0
  spec first = watching(from, goroutine)
  while at < states.size {
    invariant 0 <= at <= states.size and states.has(first)
    invariant every done in 0..at { is_passed_over(shortcuts, states.key_at(done), states) }

    state = copy states.key_at(at)
    if has_ended(state) {
      at += 1
      continue
    }

    position = watched_position(state) else return true
    moves = shortcuts.moves(state)
    for tried, move in moves {
      invariant at < states.size and states.key_at(at) == state and states.has(first)
      invariant every done in 0..at { is_passed_over(shortcuts, states.key_at(done), states) }
      invariant every earlier in moves[..tried] {
        not earlier.involves(position) and states.has(shortcuts.step(state, earlier))
      }

      if move.involves(position) { return true }
      next = shortcuts.step(state, move)
      if not budget.spend(space.cost_of(next)) { return none }
      states.put(next)
    }

    at += 1
  }

  prove are_all_passed_over(shortcuts, first, states)
  false
}

// Whether one of this state's goroutines can never move again.
fn has_stuck(shortcuts: Shortcuts, state: State, edit budget: Budget) -> Bool {
  for goroutine in 0..state.goroutines.size {
    can_move = can_move_again(shortcuts, state, goroutine, edit budget)
      else fail fairness.OutOfBudget {}
    if not can_move { return true }
  }

  false
}

fn can_be_left(explored: Space, cycle: [Size]) -> Bool {
  members = Set.of(cycle)
  cycle.any(from => explored.edges.successors(from).any(to => not members.has(Size(to))))
}

// Any run that never ends comes to stay in a cycle, and a goroutine that was stranded on the way is
// stuck in every state of that cycle.
fn first_stranding(shortcuts: Shortcuts, explored: Space, edit budget: Budget) -> Size? {
  var is_clear =
    explored.states.map(state => state.status is :running and state.goroutines.is_empty())
  var open = List<List<Size>>()
  for cycle in fairness.cycles_in(explored.edges) {
    if can_be_left(explored, cycle) {
      open.push(cycle)
    } else if has_stuck(shortcuts, explored.states.key_at(cycle[0]), edit budget) {
      return cycle[0]
    } else {
      is_clear[cycle[0]] = true
    }
  }

  // Nobody is stuck on the way to a state in which nobody is.
  if not open.is_empty() { is_clear = explored.edges.ancestors(is_clear) }
  for cycle in open {
    if not is_clear[cycle[0]]
        and has_stuck(shortcuts, explored.states.key_at(cycle[0]), edit budget)
        and fairness.find(shortcuts, explored, cycle, edit budget) is some(position) {
      return position
    }
  }

  none
}

pub fn find_stranded(shortcuts: Shortcuts, explored: Space, edit budget: Budget) -> Finding {
  require explored.ending is :complete

  found = first_stranding(shortcuts, explored, edit budget) catch _ { return :out_of_budget }
  if found is some(position) { :stranded(position) } else { :nobody }
}
