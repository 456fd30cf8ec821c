// Picks out the unknown numbers that decide how many workers there are, or how large a buffer is.
import graph
import /src/code { Address, Instruction, Operand, Slot }
import /src/flow
import /src/model { Count }
import ./draft { Draft, Input }
import ./slice { Slice }

// How a slot is used as a number. A count is named by the first of these that applies.
type Measure = itself | length | rounds

data Use { slot: Slot, measure: Measure }

fn direct_uses(instruction: Instruction) -> List<Use> {
  flow.reads(instruction.action).map(slot => Use { slot, measure: :itself })
}

// The uses that this one comes from, if the instruction sets its slot.
fn sources(draft: Draft, instruction: Instruction, use: Use) -> List<Use> {
  :assign(slot, formula) = instruction.action else return []
  if slot != use.slot { return [] }
  match formula {
    :value(:slot(from)) => [Use { slot: from, measure: use.measure }]
    :length(:slot(from)) if draft.untyped_rounds.has(slot) => [Use { slot: from, measure: :rounds }]
    :length(:slot(from)) => [Use { slot: from, measure: :length }]
    :arithmetic(_, _, _) => direct_uses(instruction)
    :value(_) | :boxed(_) | :length(_) | :capacity(_) | :queued(_) => []
  }
}

// The slots that an instruction takes for a loop's bound, a buffer's size or an amount to add.
pub fn counted_slots(draft: Draft, at: Address) -> List<Slot> {
  action = draft.code[at].action
  if draft.loop_tests.has(at) or action is :make_channel(_, _, _) { return flow.reads(action) }
  if action is :add(_, :slot(slot)) { [slot] } else { [] }
}

// The inputs that reach a kept loop's bound, a buffer's size or a wait group's counter.
pub fn find(draft: Draft, slice: Slice) -> List<Count> {
  var kept = List<Instruction>(), starts = List<Use>()
  for at, instruction in draft.code {
    if not slice.is_kept[at] { continue }
    kept.push(instruction)
    starts.extend(counted_slots(draft, at).map(slot => Use { slot, measure: :itself }))
  }

  uses = graph.reachable(starts, use => kept.flat_map(each => sources(draft, each, use)))
  measured = draft.inputs.filter_map(input => {
    if not input.is_tentative and not input.at.any(at => slice.is_kept[at]) { return none }
    measure = try Measure.all.first_where(each => uses.has(Use { slot: input.slot, measure: each }))
    (copy input, measure)
  })

  slots = Set.of(measured.map(((input, _)) => input.slot))
  measured.map(((input, measure)) => count_of(draft, input, measure, slots))
}

fn count_of(draft: Draft, input: Input, measure: Measure, counts: Set<Slot>) -> Count {
  variable = draft.variables[input.slot]
  line = draft.code[input.at[0]].line
  var name: Text = match measure {
    :itself => variable.name
    :length => "len({variable.name})"
    :rounds => "rounds({variable.name})"
  }

  if is_ambiguous(draft, input.slot, counts) { name += " (as of line {line})" }
  made_before = draft.code[..input.known_from].filter_map(instruction => {
    if instruction.action is :make_channel(_, site, _) { site } else { none }
  })

  Count {
    name,
    slot: input.slot,
    at: input.at,
    line,
    made_before,
    helpers: variable.helpers,
    is_go: measure is not :rounds,
  }
}

// Whether a variable's name may stand for another value where a recommended size is written.
// Another helper's variable is out of sight there, so it only matters if it's a count too.
fn is_ambiguous(draft: Draft, slot: Slot, counts: Set<Slot>) -> Bool {
  variable = draft.variables[slot]
  variable.written is not none
    or counts.any(other => other < slot and draft.variables[other].name == variable.name)
    or draft.variables[..slot].any(earlier => {
      earlier.name == variable.name
        and (earlier.helpers.is_empty() or earlier.helpers == variable.helpers)
    })
}

// Leaves out the counts that are always replaced before they're read.
pub fn live_only(code: [Instruction], counts: [Count]) -> List<Count> {
  live = flow.live_slots(code)
  resumes = flow.resumes(code)
  counts.filter(count => {
    count.at.any(at => live[code[at].next].has(count.slot))
      or resumes.any(at => live[at].has(count.slot))
  })
}

pub fn may_be_known(operand: Operand, known: Set<Slot>) -> Bool {
  if operand is :slot(slot) { known.has(slot) } else { operand is not :unknown }
}

// These slots, and those that are sometimes given a known value.
pub fn known_slots(code: [Instruction], take known: Set<Slot>) -> Set<Slot> {
  loop {
    size_before = known.size
    for instruction in code {
      if flow.operands(instruction.action).all(operand => may_be_known(operand, known))
          or instruction.action is not :assign(_, _) {
        known.extend(flow.writes(instruction.action))
      }
    }

    if known.size == size_before { return known }
  }
}

// A comparison with something that's never known can always go either way. Saying so frees its
// other side, which may be a counter that would otherwise make a new state in every round.
pub fn blur_comparisons(edit code: List<Instruction>, counts: [Count]) {
  claim flow.make_the_same(code, old code)

  known = known_slots(code, Set.of(counts.map(count => count.slot)))
  for edit instruction in code {
    :branch(branch) = instruction.action else continue
    (:less(left, right) | :equal(left, right)) = branch.test else continue
    if not may_be_known(left, known) or not may_be_known(right, known) {
      instruction.action = flow.with_operands(instruction.action, _ => :unknown)
    }
  }
}
