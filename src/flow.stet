// How control and data move through a list of instructions.
import ./code { Action, Address, Branch, Case, Formula, Instruction, Operand, Slot, Test }

// Where the same goroutine, or one that it starts, may go from here.
pub fn successors(instruction: Instruction) -> List<Address> {
  next = instruction.next
  match instruction.action {
    :skip | :assign(_, _) | :make_channel(_, _, _) | :close(_) => [next]
    :branch(branch) => [next, branch.otherwise]
    :select(cases, some(fallback)) => cases.map(case => case.next) + [fallback]
    :select(cases, none) => cases.map(case => case.next)
    :start(entry) | :call(entry) | :defer(entry) => [next, entry]
    :finish | :idle | :exit => []
  }
}

fn operands(action: Action) -> List<Operand> {
  match action {
    :assign(_, :value(only) | :length(only) | :capacity(only)) => [only]
    :assign(_, :arithmetic(_, left, right)) => [left, right]
    :branch(branch) => match branch.test {
      :is_true(only) | :is_nil(only) => [only]
      :equal(left, right) | :less(left, right) => [left, right]
    }
    :make_channel(_, _, only) | :close(only) => [only]
    :select(cases, _) => cases.map(case => case.channel)
    :skip | :start(_) | :call(_) | :defer(_) | :finish | :idle | :exit => []
  }
}

pub fn reads(action: Action) -> List<Slot> {
  operands(action).filter_map(operand => if operand is :slot(slot) { slot } else { none })
}

// The slot that an action sets whichever way it goes on.
pub fn target(action: Action) -> Slot? {
  if action is (:assign(slot, _) | :make_channel(slot, _, _)) { slot } else { none }
}

// For each address, the slots that may be read from there on, before they're set again. It stops at
// a `finish`, so a goroutine also needs those of its pending addresses.
pub fn live_slots(code: [Instruction]) -> List<Set<Slot>> {
  var live = code.map(instruction => Set.of(reads(instruction.action))), changed = true
  while changed {
    changed = false
    for at, instruction in reverse code {
      written = target(instruction.action)
      for next in successors(instruction) {
        for slot in live[next].keys() {
          if written != slot and live[at].add(slot) { changed = true }
        }
      }
    }
  }

  live
}
