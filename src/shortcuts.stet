// Ways to explore fewer states without missing a stranded goroutine or a panic.
import ./code { Instruction, Slot }
import ./flow
import ./machine { Choice, Goroutine, Move, Object, State }

pub type Shortcuts {
  pub readonly code: List<Instruction>,
  live: List<Set<Slot>>,
  is_private: List<Bool>,
}
  claim @is_private.size == @code.size
  claim every at, instruction in @code { @is_private[at] == is_private_step(instruction, at) }

pub fn Shortcuts.new(take code: List<Instruction>) -> Shortcuts {
  live = flow.live_slots(code)
  is_private = List.filled_by(code.size, at => is_private_step(code[at], at))
  Shortcuts { code, live, is_private }
}

// No other goroutine can affect or observe a private step, so it can be taken ahead of theirs.
// Every loop has a step that leads backward, and that one is left out, or a loop could starve the
// others.
fn is_private_step(instruction: Instruction, at: Int) -> Bool {
  is_local = match instruction.action {
    :assign(_, :queued(_)) => false
    :skip | :assign(_, _) | :branch(_) | :make_channel(_, _, _) | :make_group(_, _) => true
    :start(_) | :call(_) | :defer(_) | :finish | :idle => true
    :select(_, _) | :close(_) | :add(_, _) | :wait(_) | :exit => false
  }

  is_local and flow.successors(instruction).all(next => next > at)
}

spec fn capacity_of(object: Object) -> Size? {
  if object is :channel(_, channel) { channel.capacity } else { none }
}

spec fn have_same_capacities(first: [Object], second: [Object]) -> Bool {
  first.size == second.size
    and every id, object in first { capacity_of(object) == capacity_of(second[id]) }
}

// A private step doesn't depend on any channel or wait group, changes none, and isn't an exit.
pub proof fn private_step_is_unseen(code: [Instruction], state: State, move: Move) {
  require move.mover < state.goroutines.size and state.goroutines[move.mover].at < code.size
  require is_private_step(state.instruction(code, move.mover), state.goroutines[move.mover].at)
  require state.allows(code, move)

  claim every objects: List<Object> { State { ..state, objects }.allows(code, move) }

  // What it works out doesn't depend on what the channels hold, either.
  claim every objects: List<Object> {
    if have_same_capacities(objects, state.objects)
        and state.after(code, move) returns next
        and State { ..state, objects }.after(code, move) returns other {
      other.goroutines == next.goroutines
    }
  }

  claim if state.after(code, move) returns next {
    state.objects.is_prefix_of(next.objects) and next.status is not :exited
  }
}

// Whether a goroutine is in the same state as the one before it.
fn is_twin(state: State, position: Size) -> Bool {
  position > 0 and state.goroutines[position] == state.goroutines[position - 1]
}

// Two identical goroutines may meet each other, but a third adds nothing.
fn is_needed(state: State, position: Size) -> Bool {
  not (is_twin(state, position) and is_twin(state, position - 1))
}

// Whether the move only repeats, for a twin, what an earlier move does.
fn is_repeat(state: State, move: Move) -> Bool {
  claim if result {
    any position in 1..state.goroutines.size {
      move.involves(position) and state.goroutines[position] == state.goroutines[position - 1]
    }
  }

  is_twin(state, move.mover)
    or (move.choice is :hand_over(_, receiver, _)
      and is_twin(state, receiver)
      and receiver - 1 != move.mover)
}

// The moves that are worth trying. There are none only if the state allows none.
pub fn Shortcuts.moves(self, state: State) -> List<Move> {
  claim every move in result { state.allows(@code, move) }

  // **Nothing else is dropped.** A move is only left out for a twin's, or for a private step that
  // another goroutine takes first.
  claim every move: Move {
    if state.allows(@code, move) and not is_repeat(state, move) and not result.has(move) {
      not result.is_empty() and every kept in result {
        kept.mover != move.mover and @is_private[state.goroutines[kept.mover].at]
      }
    }
  }

  if state.goroutines.find_where(goroutine => @is_private[goroutine.at]) is some(mover) {
    choices: [Choice] = [:proceed, :decide(true), :decide(false)]
    moves = choices.map(choice => Move { mover, choice }).filter(move => state.allows(@code, move))
    if not moves.is_empty() { return moves }
  }

  var positions = List<Size>()
  for each in 0..state.goroutines.size {
    invariant every earlier in 0..each { is_needed(state, earlier) == positions.has(earlier) }
    invariant every position in positions { position < each }

    if is_needed(state, each) { positions.push(each) }
  }

  var moves = state.moves_among(@code, positions)
  prove every move: Move {
    if state.allows(@code, move) and not is_repeat(state, move) { moves.has(move) }
  }

  moves.retain(move => not is_repeat(state, move))
  prove every move: Move {
    if state.allows(@code, move) and not is_repeat(state, move) { moves.has(move) }
  }

  // Channel operations go last, so that a schedule tends to start all of its workers first.
  moves.sort_by(move => move.choice is not (:proceed | :decide(_)))
  moves
}

fn comes_before(first: Goroutine, second: Goroutine) -> Bool {
  if first.at != second.at { return first.at < second.at }
  if first.pending != second.pending { return first.pending < second.pending }
  if first.values != second.values { return first.values.comes_before(second.values) }
  first.number < second.number
}

// Forgets what can't matter again, and sorts the goroutines, so that equivalent states look alike.
pub fn Shortcuts.tidy(self, take state: State) -> State {
  if state.status is not :running { return State { goroutines: [], status: state.status } }
  for edit goroutine in state.goroutines {
    goroutine.values.retain(slot => {
      @live[goroutine.at].has(slot) or goroutine.pending.any(at => @live[at].has(slot))
    })
  }

  drop_unused_objects(edit state)
  state.goroutines.sort_with(comes_before)
  state
}

fn drop_unused_objects(edit state: State) {
  var is_used = List.filled(state.objects.size, false)
  for goroutine in state.goroutines {
    for binding in goroutine.values.bindings {
      if binding.value is :object(id) { is_used[id] = true }
    }
  }

  if not is_used.has(false) { return }
  var kept = List<Object>(), new_ids = List<Size>()
  for id, object in state.objects {
    new_ids.push(kept.size)
    if is_used[id] { kept.push(object) }
  }

  state.objects = kept
  for edit goroutine in state.goroutines { goroutine.values.renumber_objects(new_ids) }
}

// The number of a goroutine that `step` keeps track of.
pub const watched = -1

pub fn watching(take state: State, goroutine: Size) -> State {
  require goroutine < state.goroutines.size

  state.goroutines[goroutine].number = watched
  state
}

pub fn watched_position(state: State) -> Size? {
  state.goroutines.find_where(each => each.number == watched)
}

// Makes a move, and forgets which goroutine is which, apart from one that's watched.
pub fn Shortcuts.step(self, take state: State, move: Move) -> State {
  proved require state.allows(@code, move)

  var next = @tidy(state.after(@code, move))
  next.workers_started = 0
  for edit goroutine in next.goroutines {
    if goroutine.number != watched { goroutine.number = 0 }
  }

  next
}
