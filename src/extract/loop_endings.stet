// Tells the loops that are taken to end from those that may go on for ever, as a service's does.
// Ending the program isn't a way out of a loop.
import graph
import /src/code { Action, Address, Branch, Instruction, Slot }
import /src/flow
import ./counts
import ./draft { Draft, Loop }
import ./readers { Readers }
import ./slice { Slice }

type Kind =
  | busy     // It can affect a checked channel, directly or through a wait group.
  | brief    // It can't, and has a way out, so it's taken to end.
  | endless  // It can't, and has none.

fn can_affect_channel(action: Action) -> Bool {
  if action is :select(cases, _) { return cases.any(case => case.channel is not :unknown) }
  action is (:close(_) | :add(_, _) | :wait(_))
}

// A label's address says nothing of where it's placed, so every skip counts as inside.
fn is_inside(code: [Instruction], span: Loop, at: Address) -> Bool {
  span.has(at) or code[at].action is :skip
}

// Whether this is a call of a helper that can't return.
fn never_returns(code: [Instruction], action: Action) -> Bool {
  :call(entry) = action else return false
  body = graph.reachable([entry], at => onward(code, at))
  body.all(at => code[at].action is not :finish)
}

fn onward(code: [Instruction], at: Address) -> List<Address> {
  if never_returns(code, code[at].action) { [] } else { flow.own_successors(code[at]) }
}

// What a loop's own call can come to, as far as the first instructions outside of it.
fn walk(code: [Instruction], span: Loop) -> Set<Address> {
  graph.reachable([span.start], at => {
    if is_inside(code, span, at) { onward(code, at) } else { [] }
  })
}

fn kind_of(code: [Instruction], is_reached: [Bool], span: Loop) -> Kind {
  for at in span.start..span.end {
    if is_reached[at] and can_affect_channel(code[at].action) { return :busy }
  }

  has_way_out =
    walk(code, span).any(at => code[at].action is :finish or not is_inside(code, span, at))
  if has_way_out { :brief } else { :endless }
}

// The loops that can be reached, with inner ones first.
fn loops_in(draft: Draft) -> List<(Loop, Kind)> {
  is_reached = flow.graph_of(draft.code).reached([0])
  draft.loops
    .filter(span => is_reached[span.start])
    .map(span => (span, kind_of(draft.code, is_reached, span)))
}

pub fn mark_brief_loops(edit draft: Draft) {
  claim flow.make_the_same(draft.code, old draft.code)

  spans = loops_in(draft)
  for (span, kind) in reverse spans {
    for at in span.start..span.end {
      edit depth = draft.code[at].brief_depth
      depth = if kind is :brief { depth + 1 } else { 0 }
    }
  }
}

// The slots that may have a known value somewhere in a loop, going by what it starts with.
fn known_in(draft: Draft, readers: Readers, span: Loop) -> Set<Slot> {
  body = draft.code[span.start..span.end]
  carried = Set.of(body.flat_map(instruction => flow.reads(instruction.action))).filter(slot => {
    variable = draft.variables[slot]
    not variable.is_outside
      and variable.declared <= span.start
      and not readers.direct(slot, [span.start]).is_empty()
  })

  counts.known_slots(body, carried).filter(slot => not draft.variables[slot].is_tally)
}

// The parts of a loop from which an exit may be certain. They lead to one and not to another round,
// or a test whose answer may be known can send them that way.
fn bound_to_exit(code: [Instruction], span: Loop, known: Set<Slot>) -> Set<Address> {
  body = walk(code, span)
  var earlier = Map<Address, List<Address>>()
  for at in body {
    for next in flow.own_successors(code[at]) { earlier.get_or_insert(next, []).push(at) }
  }

  exits = body.keys().filter(at => code[at].action is :exit)
  before_exit = graph.reachable(exits, at => copy (earlier.get(at) else []))
  before_round = graph.reachable([span.head], at => copy (earlier.get(at) else []))
  var found = before_exit.difference(before_round), done = 0
  while done < found.size {
    later = found.key_at(done)
    done += 1
    for at in earlier.get(later) else continue {
      action = code[at].action
      may_be_forced = action is :branch(_)
        and flow.operands(action).all(operand => counts.may_be_known(operand, known))

      if may_be_forced or flow.own_successors(code[at]).all(next => found.has(next)) {
        found.put(at)
      }
    }
  }

  found
}

// Takes out the exits that an endless loop is free to pass by, since they strand nobody. The loop
// is then cut down just as it would be without them. Where an exit may be forced, the search
// decides.
pub fn drop_optional_exits(edit draft: Draft) {
  claim flow.make_the_same(draft.code, old draft.code)

  readers = Readers.new(draft.code)
  endless = loops_in(draft).filter_map(((span, kind)) => {
    if kind is :endless { (span, known_in(draft, readers, span)) } else { none }
  })

  for (span, known) in endless {
    doomed = bound_to_exit(draft.code, span, known)
    body = walk(draft.code, span)
    for at in body { avoid(edit draft.code[at], at, doomed) }
  }
}

// Turns each way that leads to `doomed` into one that doesn't, if the instruction has a free
// choice.
fn avoid(edit instruction: Instruction, at: Address, doomed: Set<Address>) {
  claim flow.site_made(instruction.action) == flow.site_made((old instruction).action)

  if doomed.has(at) {
    if edit instruction.action is :branch(branch) and branch.role is :plain {
      branch.role = :exit_test
    }

    return
  }

  safe = flow.own_successors(instruction).filter(next => not doomed.has(next))
  instruction =
    flow.with_successors(copy instruction, next => if doomed.has(next) { safe[0] } else { next })
}

// Closing a channel or changing a wait group may lead to a panic.
fn may_end_program(action: Action) -> Bool { action is (:exit | :close(_) | :add(_, _)) }

// Whether a loop can make a whole round by way of the instructions that `may_pass` allows.
fn has_round(code: [Instruction], span: Loop, may_pass: fn(Address) -> Bool) -> Bool {
  round = graph.reachable([span.start], at => {
    if is_inside(code, span, at) and may_pass(at) { flow.own_successors(code[at]) } else { [] }
  })

  round.has(span.head)
}

// The heads of the loops that aren't brief, and have a round of which nothing is kept but brief
// loops.
fn idling_heads(draft: Draft, slice: Slice) -> Set<Address> {
  counted = Set.of(draft.loop_tests.values())
  var found = Set<Address>(), never_idle = Set<Address>()
  for (span, kind) in loops_in(draft) {
    if kind is :brief or slice.leads_to[span.head] is none { continue }
    can_idle = has_round(draft.code, span, at => {
      (not slice.is_kept[at] or draft.code[at].brief_depth > 0) and not never_idle.has(at)
    })

    if can_idle {
      found.put(span.head)
    } else if counted.has(span.start) {
      never_idle.put(span.head)  // A count is never 0, so an outer loop can't skip this one.
    }
  }

  found
}

// Slicing leaves out the rounds of a loop in which nothing happens, as if a round in which
// something does had to come. That only matters if it may end the program. So then a loop that
// isn't taken to end gets a choice of such rounds back. Returns whether any did.
pub fn restore_idle_rounds(edit draft: Draft, slice: Slice) -> Bool {
  claim flow.make_the_same(draft.code, old draft.code)

  if not slice.new_addresses().any((at, _) => may_end_program(draft.code[at].action)) {
    return false
  }

  heads = idling_heads(draft, slice)
  for head in heads {
    if draft.code[head].action is not :skip { panic("a loop's head is a label") }
    branch = Branch { test: :is_true(:unknown), otherwise: head, role: :idle_round }
    next = slice.leads_to[head] else panic("an idling loop leads somewhere")
    draft.code[head] = Instruction { line: 0, action: :branch(branch), next }
  }

  not heads.is_empty()
}
