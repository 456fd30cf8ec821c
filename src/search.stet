// Looks for a schedule that goes wrong.
import ./code { Instruction }
import ./machine { Panic, State }
import ./schedule { Schedule }
import ./shortcuts { Shortcuts }
import ./space { Budget, Space, Usage }
import ./stuck

// Why a search couldn't cover every ordering.
pub type Gap = limit | unknown_size(line: Int)

pub type Verdict =
  | safe(Usage)
  | stranded(Schedule, waiting: List<Size>)  // Positions among the goroutines at its end.
  | panics(Schedule, Panic, is_cut_short: Bool)
  | incomplete(Gap)

pub fn Verdict.has_reached_limit(self) -> Bool {
  self is (:incomplete(:limit) | :panics(_, _, true))
}

fn stranded_at(shortcuts: Shortcuts, explored: Space, position: Size) -> Verdict {
  claim result is :stranded(schedule, waiting)
    and schedule.code == shortcuts.code
    and are_stranded(shortcuts, schedule.end, waiting)

  schedule = explored.schedule_to(shortcuts, position)

  // This only covers ground that the search has paid for already.
  var budget = Budget { left: Int.max_value() }, waiting = List<Size>()
  for each in 0..schedule.end.goroutines.size {
    invariant every earlier in waiting { stuck.waits_forever(shortcuts, schedule.end, earlier) }

    can_move = stuck.can_move_again(shortcuts, schedule.end, each, edit budget)
    if can_move == false { waiting.push(each) }
  }

  if waiting.is_empty() { panic("the schedule doesn't lead to what the search found") }
  :stranded(schedule, waiting)
}

spec fn are_stranded(shortcuts: Shortcuts, state: State, waiting: [Size]) -> Bool {
  not waiting.is_empty()
    and every position in waiting { stuck.waits_forever(shortcuts, state, position) }
}

// The start is among these states, and no move that's worth trying leads out of them. None of them
// is a deadlock, has panicked or has stopped at an unknown size.
spec fn are_all_clear(shortcuts: Shortcuts, states: Set<State>) -> Bool {
  states.has(machine.start()) and every state in states {
    space.is_settled(shortcuts, state, states) and state.status is (:running | :exited)
  }
}

pub spec fn is_clear(code: [Instruction]) -> Bool {
  any states: Set<State> { are_all_clear(Shortcuts.new(code), states) }
}

// A stranded goroutine is reported ahead of a panic, and either of them ahead of a gap.
pub fn search(code: [Instruction], edit budget: Budget) -> Verdict {
  // **No verdict from half a search.**
  claim if result is :safe(_) { is_clear(code) }

  // Nor was anyone found to wait while the others run on, in the whole space of this code.
  claim if result is :safe(_) {
    any space.explore(shortcuts, _) returned explored {
      shortcuts.code == code
        and explored.ending is :complete
        and any stuck.find_stranded(searched_with, searched, _) returned finding {
          finding is :nobody
            and identical(searched_with, shortcuts)
            and identical(searched, explored)
        }
    }
  }

  // **Nobody is named who could still move,** in any future that the shortcuts keep.
  claim if result is :stranded(schedule, waiting) {
    are_stranded(Shortcuts.new(code), schedule.end, waiting)
  }

  // A panic is only reported with a schedule that ends in it.
  claim if result is :panics(schedule, reason, _) { schedule.end.status == :panicked(reason) }

  // A schedule is about the code that was searched.
  claim if result is (:stranded(schedule, _) | :panics(schedule, _, _)) { schedule.code == code }

  if not budget.spend(code.size) { return :incomplete(:limit) }
  shortcuts = Shortcuts.new(code)
  explored = space.explore(shortcuts, edit budget)
  var gap: Gap? = none
  match explored.ending {
    :deadlock(position) => return stranded_at(shortcuts, explored, position)
    :out_of_budget => gap = :limit
    :complete => match stuck.find_stranded(shortcuts, explored, edit budget) {
      :stranded(position) => return stranded_at(shortcuts, explored, position)
      :out_of_budget => gap = :limit
      :nobody => {}
    }
  }

  for position in 0..explored.states.size {
    invariant if gap is none {
      explored.ending is :complete and every done in 0..position {
        explored.states.key_at(done).status is (:running | :exited)
      }
    }

    match explored.states.key_at(position).status {
      :running | :exited => {}
      :panicked(reason) => {
        schedule = explored.schedule_to(shortcuts, position)
        if schedule.end.status != :panicked(reason) {
          panic("the schedule doesn't lead to the panic")
        }

        return :panics(schedule, reason, gap == :limit)
      }
      :unknown_size(line) => gap = gap else :unknown_size(line)
    }
  }

  prove if gap is none { are_all_clear(shortcuts, explored.states) }
  if gap is some(reason) { :incomplete(reason) } else { :safe(explored.usage(code)) }
}
