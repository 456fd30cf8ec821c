// Gives a list that a loop changes one length, which the loops over it then share. A number that a
// loop changes is treated alike.
//
// A loop that reads lines into a list could make it any length, and each length would be a state.
// So the model forgets such a loop's arithmetic, and has a count for what it leaves behind.
import graph
import /src/code { Action, Address, Instruction, Slot }
import /src/flow
import ./counts
import ./draft { Draft, Input, Loop }
import ./loop_sources { Sources }
import ./readers { Readers }
import ./slice { Slice }

// Using a channel from outside doesn't count.
fn is_concurrent(draft: Draft, action: Action) -> Bool {
  if action is :select(_, _) {
    return flow.reads(action).any(slot => draft.channels.has(slot))
  }

  action is (:close(_) | :add(_, _) | :wait(_) | :start(_))
}

// What the model forgets of a loop's arithmetic.
type Loss =
  | appends   // It waits for a channel, so its rounds are worth counting.
  | counters  // It asks for a channel's length, so a test like `cap(c)-len(c) > 0` has to hold.
  | everything

fn loss_in(draft: Draft, span: Loop) -> Loss {
  body = draft.code[span.start..span.end]
  if body.any(instruction => instruction.action is :select(_, _)) { return :appends }
  if draft.channels.has_any(measured(body)) { :counters } else { :everything }
}

// The slots whose lengths this code takes.
fn measured(code: [Instruction]) -> Set<Slot> {
  Set.of(code.filter_map(instruction => {
    if instruction.action is :assign(_, :length(:slot(slot))) { slot } else { none }
  }))
}

// Sums up the open-ended loop that has just been written, unless it does something concurrent.
pub fn sum_up(edit draft: Draft, line: Int) {
  span = draft.loops.last() else panic("a loop has just been written")
  start = span.start
  if draft.code[start..].any(instruction => is_concurrent(draft, instruction.action)) { return }
  loss = loss_in(draft, span)
  blurred = blur_arithmetic(edit draft, span, loss)
  if loss is :appends and blurred.is_empty() { return }
  for slot in blurred {
    if draft.variables[slot].declared > start { continue }
    draft.variables[slot].is_tally = true
    draft.emit(line, :assign(slot, :value(:unknown)))
  }

  // This loop's counts take the place of any inside it.
  inner = draft.inputs.filter(input => input.is_tentative and input.at[0] >= start)
  draft.inputs.retain(input => not input.is_tentative or input.at[0] < start)
  lost = flow.derived_from(draft.code[start..], blurred.keys() + inner.map(input => input.slot))
  filled = lost.keys().filter(slot => draft.variables[slot].declared <= start)
  if not filled.is_empty() { add_inputs(edit draft, line, span.head, filled) }
}

// Returns the slots whose arithmetic it forgot.
fn blur_arithmetic(edit draft: Draft, span: Loop, loss: Loss) -> Set<Slot> {
  sources = Sources.new(draft, span)
  lists = measured(draft.code[span.start..span.end])
  var blurred = Set<Slot>()
  for at in span.start..span.end {
    :assign(slot, :arithmetic(operator, _, _)) = draft.code[at].action else continue
    is_lost = match loss {
      :appends =>
        operator is :add and sources.has_counter(draft, sources.behind([slot]).intersection(lists))
      :counters => sources.has_counter(draft, sources.behind([slot]))
      :everything => true
    }

    if not is_lost { continue }
    draft.code[at].action = :assign(slot, :value(:unknown))
    blurred.put(slot)
  }

  blurred
}

// Whether this is a return, or a jump to a label that's before `head` or has yet to be placed.
fn leaves(code: [Instruction], head: Address, at: Address) -> Bool {
  Instruction { action, next, .. } = code[at]
  is_unplaced = code[next].action is :skip and code[next].next == 0
  action is :finish or (action is :skip and (next < head or is_unplaced))
}

fn ways_out(code: [Instruction], head: Address) -> List<Address> {
  inside = graph.reachable([head], at => {
    if leaves(code, head, at) { [] } else { flow.own_successors(code[at]) }
  })

  inside.keys().filter(at => leaves(code, head, at))
}

// Makes room to set each of these slots on every way out of the loop.
fn add_inputs(edit draft: Draft, line: Int, head: Address, slots: [Slot]) {
  after = draft.label()
  draft.jump(after)
  ways = ways_out(draft.code, head)
  var inputs = slots.map(slot => Input { at: [], slot, known_from: after, is_tentative: true })
  for way in ways {
    detour = Instruction { line: 0, action: :skip, next: draft.current }
    leaving = replace(edit draft.code[way], detour)
    for edit input in inputs {
      input.at.push(draft.current)
      draft.emit(line, :skip)
    }

    draft.emit_toward(leaving.line, leaving.action, leaving.next)
  }

  if not ways.is_empty() { draft.inputs.append(inputs) }
  draft.place(after)
}

// Whether an input's value goes on to size something, or to bound a loop that it's not set in.
fn is_needed(draft: Draft, slice: Slice, readers: Readers, input: Input) -> Bool {
  readers.of(input.slot, input.at.map(at => draft.code[at].next)).any(each => {
    slice.is_kept[each.at]
      and counts.counted_slots(draft, each.at).has(each.slot)
      and not draft.loops.any(
        span => draft.loop_tests.get(each.at) == span.start and span.has(input.at[0])
      )
  })
}

// Sets the tentative inputs that are needed as counts, and drops the others.
pub fn settle_inputs(edit draft: Draft, slice: Slice) {
  claim draft.code.size == old draft.code.size and every at, instruction in draft.code {
    instruction.action is :assign(_, _) or instruction == (old draft.code)[at]
  }

  if not draft.inputs.any(input => input.is_tentative) { return }
  readers = Readers.new(draft.code)
  inputs =
    draft.inputs.filter(input => not input.is_tentative or is_needed(draft, slice, readers, input))
  for input in inputs {
    for at in input.at {
      draft.code[at].action = :assign(input.slot, :value(:unknown))
    }
  }

  draft.inputs = inputs
}
