// Tells the loops that are taken to end from those that may go on for ever, as a service's does.
// Ending the program isn't a way out of a loop.
import graph
import /src/code { Action, Address, Instruction }
import /src/flow
import ./draft { Draft, Loop }

type Kind =
  | busy     // It can affect a checked channel, directly or through a wait group.
  | brief    // It can't, and has a way out, so it's taken to end.
  | endless  // It can't, and has none.

fn can_affect_channel(action: Action) -> Bool {
  if action is :select(cases, _) { return cases.any(case => case.channel is not :unknown) }
  action is (:close(_) | :add(_, _) | :wait(_))
}

// A label's address says nothing of where it's placed, so every skip counts as inside.
fn is_inside(code: [Instruction], span: Loop, at: Address) -> Bool {
  span.has(at) or code[at].action is :skip
}

// What a loop's own call can come to, as far as the first instructions outside of it.
fn walk(code: [Instruction], span: Loop) -> Set<Address> {
  graph.reachable([span.start], at => {
    if is_inside(code, span, at) { flow.own_successors(code[at]) } else { [] }
  })
}

fn kind_of(code: [Instruction], is_reached: [Bool], span: Loop) -> Kind {
  for at in span.start..span.end {
    if is_reached[at] and can_affect_channel(code[at].action) { return :busy }
  }

  has_way_out =
    walk(code, span).any(at => code[at].action is :finish or not is_inside(code, span, at))
  if has_way_out { :brief } else { :endless }
}

// The loops that can be reached, with inner ones first.
fn loops_in(draft: Draft) -> List<(Loop, Kind)> {
  is_reached = flow.graph_of(draft.code).reached([0])
  draft.loops
    .filter(span => is_reached[span.start])
    .map(span => (span, kind_of(draft.code, is_reached, span)))
}

pub fn mark_brief_loops(edit draft: Draft) {
  claim flow.make_the_same(draft.code, old draft.code)

  spans = loops_in(draft)
  for (span, kind) in reverse spans {
    for at in span.start..span.end { draft.code[at].is_brief = kind is :brief }
  }
}
