// Keeps a known result from being blurred along with a count.
//
// An open-ended loop's test of a count may go either way, as unsteady_counts.stet says. But a call
// may return a count in one round, and 0 or nil in another. So a test of its result reads a shadow,
// which is worked out just as the result is, except that such counts are unknown.
import /src/code { Address, Instruction, Operand, Slot }
import /src/flow
import /src/model { Count }
import ./draft { Draft }

// Those of these tests that depend on a followed call's result.
pub fn tests_among(draft: Draft, tests: Set<Address>) -> Set<Address> {
  if tests.is_empty() { return tests }
  var results = List<Slot>()
  for slot, variable in draft.variables {
    if variable.is_result { results.push(slot) }
  }

  derived = flow.derived_from(draft.code, results)
  tests.filter(at => flow.reads(draft.code[at].action).any(slot => derived.has(slot)))
}

// Has these tests read shadows. The code has been sliced, and the counts are as they were before.
pub fn add_shadows(edit code: List<Instruction>, tests: [Address], draft: Draft, counts: [Count]) {
  claim code.size >= old code.size and every at, instruction in code {
    flow.site_made(instruction.action) is none
      or (at < old code.size and instruction == (old code)[at])
  }

  if tests.is_empty() { return }
  reread = counts.filter(count => {
    draft.variables[count.slot].is_outside or draft.loops.any(span => span.has(count.at[0]))
  })

  shadowed = flow.derived_from(code, reread.map(count => count.slot))
  offset = draft.variables.size
  for at in 0..code.size {
    instruction = copy code[at]
    match flow.with_operands(instruction.action, each => shadow_of(each, shadowed, offset)) {
      :branch(branch) if tests.has(at) => code[at].action = :branch(branch)
      :assign(slot, formula) if shadowed.has(slot) => {
        code[at].next = code.size
        code.push(Instruction { ..instruction, action: :assign(offset + slot, formula) })
      }
      else => {}
    }
  }
}

fn shadow_of(operand: Operand, shadowed: Set<Slot>, offset: Size) -> Operand {
  if operand is :slot(slot) and shadowed.has(slot) { :slot(offset + slot) } else { operand }
}
