// Decides whether a run can stay in a cycle of states for ever, though the cycle can be left.
//
// It can't do so by holding a goroutine back, such as one that's about to exit. One that keeps
// being able to move gets its turn, and one that can leave a loop that's taken to end does leave.
import graph { Graph }
import ./machine { State }
import ./shortcuts { Shortcuts, watched, watched_position, watching }
import ./space { Budget, Space }

pub data OutOfBudget {}

// The groups of nodes that can all reach each other, with the nearest first, and within each too.
pub fn cycles_in(edges: Graph) -> List<List<Size>> {
  var members = Map<Int, List<Size>>()
  for node, cycle in edges.cycles() { members.get_or_insert(cycle else continue, []).push(node) }
  members.values()
}

fn cycles_among(explored: Space, positions: Set<Size>) -> List<List<Size>> {
  edges = Graph.of_lists(positions.map(from => {
    explored.edges.successors(from).filter_map(to => Int(try positions.position(Size(to))))
  }))

  cycles_in(edges).map(cycle => cycle.map(node => positions.key_at(node)))
}

fn watched_depth(shortcuts: Shortcuts, state: State) -> Size {
  position = watched_position(state) else return 0  // It has returned.
  state.instruction(shortcuts.code, position).brief_depth
}

fn can_move(shortcuts: Shortcuts, state: State) -> Bool {
  watched_position(state) is some(position)
    and shortcuts.moves(state).any(move => move.involves(position))
}

// Whether the watched goroutine can get out of its brief loop at this depth, by itself.
fn can_leave(shortcuts: Shortcuts, from: State, depth: Size, edit budget: Budget) -> Bool {
  var states = Set.of([from]), at = 0
  while at < states.size {
    var alone = copy states.key_at(at)
    at += 1
    alone.goroutines.retain(goroutine => goroutine.number == watched)
    for move in shortcuts.moves(alone) {
      next = shortcuts.step(alone, move)
      if not budget.spend(space.cost_of(next)) { fail OutOfBudget {} }
      if next.status is :running and watched_depth(shortcuts, next) < depth { return true }
      states.put(next)
    }
  }

  false
}

fn position_of(explored: Space, take state: State) -> Size {
  for edit goroutine in state.goroutines { goroutine.number = 0 }
  explored.states.position(state) else panic("the whole space has been explored")
}

// The states that a run can't keep passing, if it stays in the cycle, without holding back this
// goroutine of its first state.
fn holding_back(
  shortcuts: Shortcuts,
  explored: Space,
  cycle: Set<Size>,
  goroutine: Size,
  edit budget: Budget,
) -> Set<Size> {
  var states = Set.of([watching(explored.states.key_at(cycle.key_at(0)), goroutine)])
  var at = 0, found = Set<Size>()
  var stays_in: Size? = none  // The depth of the outermost brief loop that it moves in.
  while at < states.size {
    state = copy states.key_at(at)
    at += 1
    position = watched_position(state) else return found
    for move in shortcuts.moves(state) {
      next = shortcuts.step(state, move)
      if not budget.spend(space.cost_of(next)) { fail OutOfBudget {} }
      if not cycle.has(position_of(explored, next)) { continue }
      if move.involves(position) {
        depth = watched_depth(shortcuts, state)
        if depth == 0 { return found }
        stays_in = min(depth, stays_in else depth)
      }

      states.put(next)
    }
  }

  for state in states {
    is_held = if stays_in is some(depth) {
      can_leave(shortcuts, state, depth, edit budget)
    } else {
      can_move(shortcuts, state)
    }

    if is_held { found.put(position_of(explored, state)) }
  }

  found
}

// A state of this cycle that a run can come back to for ever, if there is one.
pub fn find(shortcuts: Shortcuts, explored: Space, cycle: [Size], edit budget: Budget) -> Size? {
  var waiting: List<List<Size>> = [cycle]
  while waiting.pop() is some(members) {
    part = Set.of(members)
    var held = Set<Size>()
    for goroutine in 0..explored.states.key_at(members[0]).goroutines.size {
      held = holding_back(shortcuts, explored, part, goroutine, edit budget)
      if not held.is_empty() { break }
    }

    if held.is_empty() { return members[0] }
    waiting += cycles_among(explored, part.difference(held)).reversed()
  }

  none
}
