// Looks for a schedule that goes wrong.
import ./code { Instruction, Site }
import ./endless
import ./machine { Panic }
import ./schedule { Schedule }
import ./shortcuts { Shortcuts }
import ./space { Budget, Space }

// Why a search couldn't cover every ordering.
pub type Gap = limit | unknown_size(line: Int)

pub type Verdict =
  | safe(peaks: Map<Site, Int>)
  | stranded(Schedule, waiting: List<Size>)  // Positions among the goroutines at its end.
  | panics(Schedule, Panic)
  | incomplete(Gap)

fn stranded_at(shortcuts: Shortcuts, explored: Space, position: Size) -> Verdict {
  schedule = explored.schedule_to(shortcuts, position)

  // This only covers ground that the search has paid for already.
  var budget = Budget { left: Int.max_value() }
  waiting = List
    .filled_by(schedule.end.goroutines.size, each => Size(each))
    .filter(each => endless.can_move_again(shortcuts, schedule.end, each, edit budget) == false)
  if waiting.is_empty() { panic("the schedule doesn't lead to what the search found") }
  :stranded(schedule, waiting)
}

// A stranded goroutine is reported ahead of a panic, and either of them ahead of a gap.
pub fn search(code: [Instruction], edit budget: Budget) -> Verdict {
  // **No verdict from half a search.**
  claim if result is :safe(_) {
    space.explore returned Space { ending: :complete, .. }
      and endless.find_stranded returned :nobody
  }

  // A schedule is about the code that was searched.
  claim if result is (:stranded(schedule, _) | :panics(schedule, _)) { schedule.code == code }

  if not budget.spend(code.size) { return :incomplete(:limit) }
  shortcuts = Shortcuts.new(code)
  explored = space.explore(shortcuts, edit budget)
  var gap: Gap? = none
  match explored.ending {
    :deadlock(position) => return stranded_at(shortcuts, explored, position)
    :out_of_budget => gap = :limit
    :complete => match endless.find_stranded(shortcuts, explored, edit budget) {
      :stranded(position) => return stranded_at(shortcuts, explored, position)
      :out_of_budget => gap = :limit
      :nobody => {}
    }
  }

  for position in 0..explored.states.size {
    match explored.states.key_at(position).status {
      :running | :exited => {}
      :panicked(reason) => return :panics(explored.schedule_to(shortcuts, position), reason)
      :unknown_size(line) => gap = gap else :unknown_size(line)
    }
  }

  if gap is some(reason) { :incomplete(reason) } else { :safe(explored.peaks(code)) }
}
