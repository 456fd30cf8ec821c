// Keeps counts from deciding when an open-ended loop ends.
//
// In the model a count is the same in every round, but the length of each new batch isn't, and nor
// is `queue.Len()`. A loop that waited for such a count to run out would never end, and the code
// after it would never be explored.
import /src/code { Address, Instruction, Slot }
import /src/flow
import /src/model { Count }
import ./draft { Draft, Loop }
import ./loop_sources { Sources }
import ./slice { Slice }

// The tests of such counts, apart from those against a channel's length, or against a counter, as
// in `i < n`. Even that is unsteady if its loop gives `n` new values.
pub fn find_tests(draft: Draft, slice: Slice, counts: [Count]) -> Set<Address> {
  var counting = Set<Address>(), rereading = Set<Address>(), moving = Set<Address>()
  for span in draft.loops {
    sources = Sources.new(draft, span)
    reread = counts.filter_map(count => {
      is_reread = draft.variables[count.slot].is_outside or span.has(count.at[0])
      if is_reread { count.slot } else { none }
    })

    reassigned = reread.filter(
      slot => not draft.variables[slot].is_outside and draft.variables[slot].declared <= span.start
    )
    var is_bounded = false, tests = List<Address>()
    for at in span.start..span.end {
      :branch(branch) = draft.code[at].action else continue
      if not slice.is_kept[at] { continue }
      slots = sources.behind(flow.reads(draft.code[at].action))
      is_own_test = draft.loop_tests.get(at) == span.start
      if is_own_test
          and branch.role is not :length_test
          and reassigned.any(slot => slots.has(slot)) {
        moving.put(at)
      } else if sources.has_counter(draft, slots) {
        counting.put(at)
        if is_own_test { is_bounded = true }
      } else if branch.role is not :length_test and reread.any(slot => slots.has(slot)) {
        tests.push(at)
      }
    }

    if not is_bounded { rereading.extend(tests) }
  }

  rereading.difference(counting).union(moving)
}

// Lets each of these tests go either way.
pub fn blur(edit code: List<Instruction>, tests: Set<Address>) {
  claim flow.make_the_same(code, old code)

  for at in tests {
    if edit code[at].action is :branch(branch) { branch.test = :is_true(:unknown) }
  }
}
