// Finds the tests that depend on how much a checked channel holds.
import /src/code { Address, Instruction }
import /src/flow
import ./readers { Readers }

fn dependents(code: [Instruction]) -> List<Address> {
  var found = List<Address>()
  if not code.any(instruction => instruction.action is :assign(_, :queued(_))) { return found }
  readers = Readers.new(code)
  for instruction in code {
    :assign(slot, :queued(_)) = instruction.action else continue
    found += readers.of(slot, [instruction.next]).map(each => each.at)
  }

  found
}

pub fn mark_tests(edit code: List<Instruction>) {
  claim flow.make_the_same(code, old code)

  for at in dependents(code) {
    if edit code[at].action is :branch(branch) { branch.role = :length_test }
  }
}
