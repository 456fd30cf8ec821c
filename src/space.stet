// Walks through the states that a model can reach, nearest first.
import graph { Graph }
import ./code { Instruction, Site }
import ./machine { Move, State }
import ./schedule { Schedule }
import ./shortcuts { Shortcuts }

// Work is counted by the size of the states that are built, so that it bounds memory as well as
// time, even in a function that starts workers without end.
pub data Budget { left: Int }

// Returns false if there isn't enough left.
pub fn Budget.spend(edit self, cost: Int) -> Bool {
  if cost > @left { return false }
  @left -= cost
  true
}

pub fn cost_of(state: State) -> Int {
  1
    + state.objects.size
    + state.goroutines.sum(goroutine => 1 + goroutine.pending.size + goroutine.values.bindings.size)
}

pub type Ending = complete | deadlock(Size) | out_of_budget

pub data Space {
  states: Set<State>,                 // A state is known by its position here, and the start is 0.
  arrivals: List<(Size, Move)> = [],  // How each state after the start was first reached.
  edges: Graph,                       // Has a node for each state whose moves have all been tried.
  ending: Ending = :complete,
}

// Some goroutine is left, and none can move.
pub fn is_deadlocked(code: [Instruction], state: State) -> Bool {
  claim result
    == (state.status is :running
      and not state.goroutines.is_empty()
      and every move: Move { not state.allows(code, move) })

  state.status is :running and not state.goroutines.is_empty() and state.moves(code).is_empty()
}

// The state isn't a deadlock, and every move that's worth trying in it leads to one of `states`.
pub spec fn is_settled(shortcuts: Shortcuts, state: State, states: Set<State>) -> Bool {
  not is_deadlocked(shortcuts.code, state)
    and every move in shortcuts.moves(state) { states.has(shortcuts.step(state, move)) }
}

// Stops at the first deadlock.
pub fn explore(shortcuts: Shortcuts, edit budget: Budget) -> Space {
  // **Nothing left out.**
  claim result.states.has(machine.start())
  claim if result.ending is :complete {
    every state in result.states { is_settled(shortcuts, state, result.states) }
  }

  var states = Set.of([machine.start()])
  var arrivals = List<(Size, Move)>()
  var edges = Graph.new()
  var at = 0
  while at < states.size {
    invariant 0 <= at <= states.size and states.has(machine.start())
    invariant every done in 0..at { is_settled(shortcuts, states.key_at(done), states) }

    state = copy states.key_at(at)
    moves = shortcuts.moves(state)
    if moves.is_empty() and is_deadlocked(shortcuts.code, state) {
      return Space { states, arrivals, edges, ending: :deadlock(at) }
    }

    for tried, move in moves {
      invariant at < states.size and states.key_at(at) == state and states.has(machine.start())
      invariant every done in 0..at { is_settled(shortcuts, states.key_at(done), states) }
      invariant every earlier in moves[..tried] { states.has(shortcuts.step(state, earlier)) }

      next = shortcuts.step(state, move)
      if not budget.spend(cost_of(next)) {
        return Space { states, arrivals, edges, ending: :out_of_budget }
      }

      position = states.position(next) else states.size
      edges.add(position)
      if position == states.size {
        states.put(next)
        arrivals.push((at, move))
      }
    }

    edges.end_node()
    at += 1
  }

  Space { states, arrivals, edges }
}

// Which sites made a channel in some state, and how full those channels got.
pub type Usage { peaks: Map<Site, Int> }  // Each such site has a peak, even if that's 0.

pub fn Usage.has_made(self, site: Site) -> Bool { @peaks.has(site) }

// The most values that a send ever asked one of the site's channels to hold.
pub fn Usage.peak(self, site: Site) -> Int { @peaks.get(site) else 0 }

// This looks at goroutines and not at buffers, because a state forgets a channel once nobody will
// use it.
pub fn Space.usage(self, code: [Instruction]) -> Usage {
  var peaks = Map<Site, Int>()
  for state in @states {
    for goroutine in state.goroutines {
      action = code[goroutine.at].action
      if action is :make_channel(_, site, capacity)
          and goroutine.values.get(capacity) is :number(size)
          and size >= 0 {
        _ = peaks.get_or_insert(site, 0)
      }

      :select(cases, _) = action else continue
      for case in cases {
        :object(id) = goroutine.values.get(case.channel) else continue
        if case.direction is :send and state.objects[id] is :channel(site, channel) {
          edit peak = peaks.get_or_insert(site, 0)
          peak = max(peak, channel.queued + 1)
        }
      }
    }
  }

  Usage { peaks }
}

// A shortest list of moves from the start to this state.
fn Space.path_to(self, position: Size) -> List<Move> {
  var path = List<Move>(), at = position
  while at > 0 {
    (previous, move) = @arrivals[at - 1]
    path.push(move)
    at = previous
  }

  path.reversed()
}

// The path's moves name goroutines by their positions in tidied states. So this follows the path in
// a tidied state that keeps their numbers, and makes each move for the goroutines with those
// numbers.
pub fn Space.schedule_to(self, shortcuts: Shortcuts, position: Size) -> Schedule {
  claim result.code == shortcuts.code

  var schedule = Schedule.new(shortcuts.code), tidied = machine.start()
  for move in @path_to(position) {
    mover = same_goroutine(tidied, move.mover, schedule.end)
    choice: machine.Choice = match move.choice {
      :hand_over(case, receiver, receiver_case) =>
        :hand_over(case, same_goroutine(tidied, receiver, schedule.end), receiver_case)
      else => move.choice
    }

    if not tidied.allows(shortcuts.code, move) or not schedule.extend(Move { mover, choice }) {
      panic("the search made an illegal move")
    }

    tidied = shortcuts.tidy(tidied.after(shortcuts.code, move))
  }

  schedule
}

fn same_goroutine(from: State, position: Size, to: State) -> Size {
  number = from.goroutines[position].number
  to.goroutines.find_where(goroutine => goroutine.number == number)
    else panic("tidying adds no goroutine")
}
