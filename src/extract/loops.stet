// Keeps counts from deciding when an open-ended loop ends.
//
// In the model a count is the same in every round, but the length of each new batch isn't, and nor
// is `queue.Len()`. A loop that waited for such a count to run out would never end, and the code
// after it would never be explored.
import graph
import /src/code { Address, Instruction, Slot }
import /src/flow
import /src/model { Count }
import ./draft { Draft, Loop }
import ./slice { Slice }

// What each slot is worked out from, within one loop.
pub type Sources { direct: Map<Slot, List<Slot>>, start: Address }

pub fn Sources.new(draft: Draft, span: Loop) -> Sources {
  var direct = Map<Slot, List<Slot>>()
  for instruction in draft.code[span.start..span.end] {
    slot = flow.target(instruction.action) else continue
    direct.get_or_insert(slot, []).extend(flow.reads(instruction.action))
  }

  // A call's copy of a field is read afresh in each round, as the field itself is.
  for own, field in draft.copied_from { direct.get_or_insert(own, []).push(field) }
  Sources { direct, start: span.start }
}

// These slots, and all that they come from.
pub fn Sources.behind(self, slots: [Slot]) -> Set<Slot> {
  graph.reachable(slots, slot => copy (@direct.get(slot) else []))
}

fn Sources.comes_from_itself(self, slot: Slot) -> Bool {
  @direct.get(slot) is some(direct) and @behind(direct).has(slot)
}

// Whether one of these slots is carried from round to round, as `i` is by `i++`.
pub fn Sources.has_counter(self, draft: Draft, slots: Set<Slot>) -> Bool {
  slots.any(slot => draft.variables[slot].declared <= @start and @comes_from_itself(slot))
}

// The tests of such counts, apart from those against a channel's length, or against a counter, as
// in `i < n`. Even that is unsteady if its loop gives `n` new values.
pub fn unsteady_tests(draft: Draft, slice: Slice, counts: [Count]) -> Set<Address> {
  var counting = Set<Address>(), rereading = Set<Address>(), moving = Set<Address>()
  for span in draft.loops {
    sources = Sources.new(draft, span)
    reread = counts.filter_map(count => {
      is_reread = draft.variables[count.slot].is_outside or span.has(count.at[0])
      if is_reread { count.slot } else { none }
    })

    reassigned = reread.filter(
      slot => not draft.variables[slot].is_outside and draft.variables[slot].declared <= span.start
    )
    var is_bounded = false, tests = List<Address>()
    for at in span.start..span.end {
      :branch(branch) = draft.code[at].action else continue
      if not slice.is_kept[at] { continue }
      slots = sources.behind(flow.reads(draft.code[at].action))
      is_own_test = draft.loop_tests.get(at) == span.start
      if is_own_test
          and branch.role is not :length_test
          and reassigned.any(slot => slots.has(slot)) {
        moving.put(at)
      } else if sources.has_counter(draft, slots) {
        counting.put(at)
        if is_own_test { is_bounded = true }
      } else if branch.role is not :length_test and reread.any(slot => slots.has(slot)) {
        tests.push(at)
      }
    }

    if not is_bounded { rereading.extend(tests) }
  }

  rereading.difference(counting).union(moving)
}

// Lets each of these tests go either way.
pub fn blur(edit code: List<Instruction>, tests: Set<Address>) {
  claim flow.make_the_same(code, old code)

  for at in tests {
    if edit code[at].action is :branch(branch) { branch.test = :is_true(:unknown) }
  }
}
