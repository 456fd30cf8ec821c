// Cuts a function down to the instructions that can affect its channels. Most of a real function's
// variables and branches can't, and each would multiply the states to explore.
import graph { Graph }
import /src/code { Address, Instruction, Slot }
import /src/flow

pub type Slice {
  pub readonly is_kept: List<Bool>,
  pub readonly leads_to: List<Address?>,  // The next kept instruction, if it ever comes to one.
}

// Keeps whatever sets a slot that a kept instruction reads.
fn keep_writers(code: [Instruction], writers: Map<Slot, List<Address>>, edit is_kept: List<Bool>) {
  var needed = Set<Slot>(), done = 0
  for at, instruction in code {
    if is_kept[at] { needed.extend(flow.needs(instruction)) }
  }

  while done < needed.size {
    slot = needed.key_at(done)
    done += 1
    for at in writers.get(slot) else continue {
      is_kept[at] = true
      needed.extend(flow.reads(code[at].action))
    }
  }
}

// For each instruction, the nearest kept one that it can reach.
fn nearest_kept(backward: Graph, is_kept: [Bool]) -> List<Address?> {
  var nearest: List<Address?> = List.filled(is_kept.size, none), queue = Deque<Address>()
  for at, kept in is_kept {
    if not kept { continue }
    nearest[at] = at
    queue.push_back(at)
  }

  while queue.pop_front() is some(at) {
    for earlier in backward.successors(at) {
      if nearest[earlier] is not none { continue }
      nearest[earlier] = nearest[at]
      queue.push_back(Size(earlier))
    }
  }

  nearest
}

// The branches that would be cut out along with a loop, though they may keep it from ending.
fn Slice.wrongly_cut(
  self,
  code: [Instruction],
  forward: Graph,
  is_reached: [Bool],
) -> List<Address> {
  cut = forward.filter_edges((from, _) => {
    is_reached[from] and not @is_kept[from] and @leads_to[from] is not none
  })

  var found = List<Address>()
  for at, cycle in cut.cycles() {
    :branch(branch) = code[at].action else continue
    if cycle is not none and branch.role is not :plain { found.push(at) }
  }

  found
}

// A choice is kept if its ways lead to different kept instructions. A loop that has nothing kept in
// it is taken to end, if it has any way out.
pub fn of(code: [Instruction]) -> Slice {
  forward = flow.graph_of(code)
  backward = forward.reversed()
  is_reached = forward.reached([0])
  var writers = Map<Slot, List<Address>>(), is_kept = List<Bool>()
  for at, instruction in code {
    is_kept.push(at == 0 or (is_reached[at] and flow.always_matters(instruction.action)))
    if not is_reached[at] { continue }
    for slot in flow.writes(instruction.action) { writers.get_or_insert(slot, []).push(at) }
  }

  loop {
    keep_writers(code, writers, edit is_kept)
    leads_to = nearest_kept(backward, is_kept)
    var changed = false
    for at in 0..code.size {
      if is_kept[at] or not is_reached[at] { continue }
      if forward.successors(at).any(next => leads_to[next] != leads_to[at]) {
        is_kept[at] = true
        changed = true
      }
    }

    if changed { continue }
    slice = Slice { is_kept, leads_to }
    missing = slice.wrongly_cut(code, forward, is_reached)
    if missing.is_empty() { return slice }
    for at in missing { is_kept[at] = true }
  }
}

// Where a kept instruction is in the sliced code.
pub fn Slice.new_addresses(self) -> Map<Address, Address> {
  var moved = Map<Address, Address>()
  for at, kept in @is_kept {
    if kept { moved[at] = moved.size }
  }

  moved
}

// The sliced code ends with an `idle`, which stands for every endless loop that was cut out.
pub fn Slice.apply(self, code: [Instruction]) -> List<Instruction> {
  claim every instruction in result {
    if flow.site_made(instruction.action) is some(site) {
      any original in code { flow.site_made(original.action) == site }
    }
  }

  moved = @new_addresses()
  sliced = moved.map((at, _) => flow.with_successors(code[at], next => {
    kept = @leads_to[next] else return moved.size
    moved.get(kept) else panic("leads_to names kept instructions")
  }))

  sliced + [Instruction { line: 0, action: :idle }]
}
