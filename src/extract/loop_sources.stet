// Follows a value backward, within one loop.
import graph
import /src/code { Address, Slot }
import /src/flow
import ./draft { Draft, Loop }

// What each slot is worked out from, within one loop.
pub type Sources { direct: Map<Slot, List<Slot>>, start: Address }

pub fn Sources.new(draft: Draft, span: Loop) -> Sources {
  var direct = Map<Slot, List<Slot>>()
  for instruction in draft.code[span.start..span.end] {
    slot = flow.target(instruction.action) else continue
    direct.get_or_insert(slot, []).extend(flow.reads(instruction.action))
  }

  // A call's copy of a field is read afresh in each round, as the field itself is.
  for own, field in draft.copied_from { direct.get_or_insert(own, []).push(field) }
  Sources { direct, start: span.start }
}

// These slots, and all that they come from.
pub fn Sources.behind(self, slots: [Slot]) -> Set<Slot> {
  graph.reachable(slots, slot => copy (@direct.get(slot) else []))
}

fn Sources.comes_from_itself(self, slot: Slot) -> Bool {
  @direct.get(slot) is some(direct) and @behind(direct).has(slot)
}

// Whether one of these slots is carried from round to round, as `i` is by `i++`.
pub fn Sources.has_counter(self, draft: Draft, slots: Set<Slot>) -> Bool {
  slots.any(slot => draft.variables[slot].declared <= @start and @comes_from_itself(slot))
}
