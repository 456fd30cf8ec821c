// Follows a value forward, to the instructions that may read it.
import graph { Graph }
import /src/code { Address, Instruction, Slot }
import /src/flow

pub data Read { at: Address, slot: Slot }

pub type Readers { code: [Instruction], paths: Graph, by_slot: Map<Slot, List<Address>> }

pub fn Readers.new(code: [Instruction]) -> Readers {
  var successors = List<List<Int>>(), by_slot = Map<Slot, List<Address>>()
  for at, instruction in code {
    successors.push(
      if instruction.action is :finish { [code.size] } else { flow.successors(instruction) }
    )
    for slot in flow.reads(instruction.action) { by_slot.get_or_insert(slot, []).push(at) }
  }

  // Every return leads to one more node, and from there to wherever a return may go.
  successors.push(flow.resumes(code))
  Readers { code, paths: Graph.of_lists(successors), by_slot }
}

// The reads of what a slot holds at these addresses, before it's set again.
pub fn Readers.direct(self, slot: Slot, from: [Address]) -> List<Read> {
  readers = @by_slot.get(slot) else return []
  is_held = @paths.reached_along(from, (at, _) => {
    at == @code.size or flow.target(@code[at].action) != slot
  })

  readers.filter(at => is_held[at]).map(at => Read { at, slot })
}

// Those, and the reads of whatever is worked out from it.
pub fn Readers.of(self, slot: Slot, from: [Address]) -> Set<Read> {
  graph.reachable(@direct(slot, from), each => {
    :assign(target, _) = @code[each.at].action else return []
    @direct(target, [@code[each.at].next])
  })
}
