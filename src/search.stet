// Looks for a schedule that goes wrong.
import ./code { Instruction }
import ./machine { Panic }
import ./schedule { Schedule }
import ./shortcuts { Shortcuts }
import ./space { Budget }

// Why a search couldn't cover every ordering.
pub type Gap = limit | unknown_size(line: Int)

pub type Verdict =
  | safe
  | stranded(Schedule, waiting: List<Size>)  // Positions among the goroutines at its end.
  | panics(Schedule, Panic)
  | incomplete(Gap)

// A stranded goroutine is reported ahead of a panic, and either of them ahead of a gap.
pub fn search(code: [Instruction], edit budget: Budget) -> Verdict {
  shortcuts = Shortcuts.new(code)
  explored = space.explore(shortcuts, edit budget)
  if explored.ending is :deadlock(position) {
    schedule = explored.schedule_to(shortcuts, position)
    waiting = List.filled_by(schedule.end.goroutines.size, each => Size(each))
    return :stranded(schedule, waiting)
  }

  var gap: Gap? = if explored.ending is :out_of_budget { :limit } else { none }
  for position in 0..explored.states.size {
    match explored.states.key_at(position).status {
      :running | :exited => {}
      :panicked(reason) => return :panics(explored.schedule_to(shortcuts, position), reason)
      :unknown_size(line) => gap = gap else :unknown_size(line)
    }
  }

  if gap is some(reason) { :incomplete(reason) } else { :safe }
}
