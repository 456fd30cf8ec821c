// How control and data move through a list of instructions.
import graph { Graph }
import ./code {
  Action, Address, Branch, Case, Formula, Instruction, Operand, Rescue, Site, Slot, Test,
}

// Where the same goroutine, or one that it starts, may go from here.
pub fn successors(instruction: Instruction) -> List<Address> {
  next = instruction.next
  var found: List<Address> = match instruction.action {
    :skip | :assign(_, _) | :make_channel(_, _, _) | :close(_) => [next]
    :make_group(_, _) | :add(_, _) | :wait(_) => [next]
    :branch(branch) => [next, branch.otherwise]
    :select(cases, some(fallback)) => cases.map(case => case.next) + [fallback]
    :select(cases, none) => cases.map(case => case.next)
    :start(entry) | :call(entry) | :defer(entry) => [next, entry]
    :finish | :idle | :exit => []
  }

  for rescue in instruction.rescues { found.push(rescue.next) }
  found
}

// Where the same call may go from here, passing over any function that it runs.
pub fn own_successors(instruction: Instruction) -> List<Address> {
  if instruction.action is (:start(_) | :call(_) | :defer(_)) { return [instruction.next] }
  successors(instruction)
}

// Where a `finish` may go.
pub fn resumes(code: [Instruction]) -> List<Address> {
  code.filter_map(instruction => match instruction.action {
    :call(_) => instruction.next
    :defer(entry) => entry
    else => none
  })
}

pub spec fn site_made(action: Action) -> Site? {
  if action is (:make_channel(_, site, _) | :make_group(_, site)) { site } else { none }
}

pub spec fn make_the_same(code: [Instruction], original: [Instruction]) -> Bool {
  code.size == original.size and every at, instruction in code {
    site_made(instruction.action) == site_made(original[at].action)
  }
}

pub spec fn makes_no_more(code: [Instruction], original: [Instruction]) -> Bool {
  every instruction in code {
    if site_made(instruction.action) is some(site) {
      any earlier in original { site_made(earlier.action) == site }
    }
  }
}

pub fn with_successors(instruction: Instruction, change: fn(Address) -> Address) -> Instruction {
  claim site_made(result.action) == site_made(instruction.action)

  rescues = instruction.rescues.map(each => Rescue { ..each, next: change(each.next) })
  action: Action = match instruction.action {
    :branch(branch) => :branch(Branch { ..branch, otherwise: change(branch.otherwise) })
    :select(cases, fallback) => {
      moved = cases.map(case => Case { ..case, next: change(case.next) })
      return Instruction {
        ..instruction,
        action: :select(moved, fallback.map(change)),
        next: 0,
        rescues,
      }
    }
    :finish | :idle | :exit => return Instruction { ..instruction, next: 0 }
    :start(entry) => :start(change(entry))
    :call(entry) => :call(change(entry))
    :defer(entry) => :defer(change(entry))
    :skip | :assign(_, _) | :make_channel(_, _, _) | :close(_) => instruction.action
    :make_group(_, _) | :add(_, _) | :wait(_) => instruction.action
  }

  Instruction { ..instruction, action, next: change(instruction.next), rescues }
}

pub fn graph_of(code: [Instruction]) -> Graph { Graph.of_lists(code.map(successors)) }

// Whether an action does more than compute, or choose a way on.
pub fn always_matters(action: Action) -> Bool {
  match action {
    :skip | :assign(_, _) | :branch(_) => false
    :select(cases, _) => cases.any(case => case.channel is not :unknown)
    :make_channel(_, _, _) | :close(_) | :start(_) | :call(_) | :defer(_) => true
    :make_group(_, _) | :add(_, _) | :wait(_) => true
    :finish | :idle | :exit => true
  }
}

pub fn may_panic(action: Action) -> Bool {
  match action {
    :select(cases, _) => cases.any(case => case.direction is :send and case.channel is not :unknown)
    :make_channel(_, _, capacity) => not (capacity is :number(size) and size >= 0)
    :close(_) | :add(_, _) => true
    :skip | :assign(_, _) | :branch(_) | :make_group(_, _) | :wait(_) => false
    :start(_) | :call(_) | :defer(_) | :finish | :idle | :exit => false
  }
}

pub fn operands(action: Action) -> List<Operand> {
  match action {
    :assign(_, :value(only) | :boxed(only) | :length(only) | :capacity(only) | :queued(only)) => [
      only,
    ]
    :assign(_, :arithmetic(_, left, right)) | :add(left, right) => [left, right]
    :branch(branch) => match branch.test {
      :is_true(only) | :is_nil(only) => [only]
      :equal(left, right) | :less(left, right) => [left, right]
    }
    :make_channel(_, _, only) | :close(only) | :wait(only) => [only]
    :select(cases, _) => cases.map(case => case.channel)
    :skip | :make_group(_, _) | :start(_) | :call(_) | :defer(_) | :finish | :idle | :exit => []
  }
}

pub fn reads(action: Action) -> List<Slot> {
  operands(action).filter_map(operand => if operand is :slot(slot) { slot } else { none })
}

// What an instruction's action reads, and what it would read if that panicked.
pub fn needs(instruction: Instruction) -> List<Slot> {
  reads(instruction.action) + instruction.rescues.map(rescue => rescue.flag)
}

pub fn with_operands(action: Action, change: fn(Operand) -> Operand) -> Action {
  match action {
    :assign(slot, formula) => :assign(slot, match formula {
      :value(only) => :value(change(only))
      :boxed(only) => :boxed(change(only))
      :length(only) => :length(change(only))
      :capacity(only) => :capacity(change(only))
      :queued(only) => :queued(change(only))
      :arithmetic(operator, left, right) => :arithmetic(operator, change(left), change(right))
    })
    :branch(branch) => {
      test: Test = match branch.test {
        :is_true(only) => :is_true(change(only))
        :is_nil(only) => :is_nil(change(only))
        :equal(left, right) => :equal(change(left), change(right))
        :less(left, right) => :less(change(left), change(right))
      }

      :branch(Branch { ..branch, test })
    }
    :make_channel(slot, site, capacity) => :make_channel(slot, site, change(capacity))
    :close(channel) => :close(change(channel))
    :select(cases, fallback) =>
      :select(cases.map(case => Case { ..case, channel: change(case.channel) }), fallback)
    :add(group, amount) => :add(change(group), change(amount))
    :wait(group) => :wait(change(group))
    :skip | :make_group(_, _) | :start(_) | :call(_) | :defer(_) | :finish | :idle | :exit => action
  }
}

// The slot that an action sets whichever way it goes on.
pub fn target(action: Action) -> Slot? {
  if action is (:assign(slot, _) | :make_channel(slot, _, _) | :make_group(slot, _)) {
    slot
  } else {
    none
  }
}

// The slots that an action may set.
pub fn writes(action: Action) -> List<Slot> {
  if action is :select(cases, _) { return cases.filter_map(case => case.ok) }
  if target(action) is some(slot) { [slot] } else { [] }
}

// These slots, and those that the code works out from them.
pub fn derived_from(code: [Instruction], slots: [Slot]) -> Set<Slot> {
  var results = Map<Slot, List<Slot>>()
  for instruction in code {
    :assign(to, _) = instruction.action else continue
    for from in reads(instruction.action) { results.get_or_insert(from, []).push(to) }
  }

  graph.reachable(slots, slot => copy (results.get(slot) else []))
}

// For each address, the slots that may be read from there on, before they're set again. It stops at
// a `finish`, so a goroutine also needs those of its pending addresses.
pub fn live_slots(code: [Instruction]) -> List<Set<Slot>> {
  var live = code.map(instruction => Set.of(needs(instruction))), changed = true
  while changed {
    changed = false
    for at, instruction in reverse code {
      written = target(instruction.action)
      for next in successors(instruction) {
        for slot in live[next].keys() {
          if written != slot and live[at].add(slot) { changed = true }
        }
      }
    }
  }

  live
}
