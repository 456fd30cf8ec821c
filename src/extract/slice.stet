// Cuts a function down to the instructions that can affect its channels. Most of a real function's
// variables and branches can't, and each would multiply the states to explore.
import graph { Graph }
import /src/code { Action, Address, Instruction, Slot }
import /src/flow

pub type Slice {
  pub readonly is_kept: List<Bool>,
  leads_to: List<Address?>,  // The next kept instruction, or none if it never comes to one.
}

fn always_matters(action: Action) -> Bool {
  match action {
    :skip | :assign(_, _) | :branch(_) => false
    :select(cases, _) => cases.any(case => case.channel is not :unknown)
    :make_channel(_, _, _) | :close(_) | :start(_) | :call(_) | :defer(_) => true
    :make_group(_, _) | :add(_, _) | :wait(_) => true
    :finish | :idle | :exit => true
  }
}

// Keeps whatever sets a slot that a kept instruction reads.
fn keep_writers(code: [Instruction], writers: Map<Slot, List<Address>>, edit is_kept: List<Bool>) {
  var needed = Set<Slot>(), done = 0
  for at, instruction in code {
    if is_kept[at] { needed.extend(flow.reads(instruction.action)) }
  }

  while done < needed.size {
    slot = needed.key_at(done)
    done += 1
    for at in writers.get(slot) else continue {
      is_kept[at] = true
      needed.extend(flow.reads(code[at].action))
    }
  }
}

// For each instruction, the nearest kept one that it can reach.
fn nearest_kept(backward: Graph, is_kept: [Bool]) -> List<Address?> {
  var nearest: List<Address?> = List.filled(is_kept.size, none), queue = Deque<Address>()
  for at, kept in is_kept {
    if not kept { continue }
    nearest[at] = at
    queue.push_back(at)
  }

  while queue.pop_front() is some(at) {
    for earlier in backward.successors(at) {
      if nearest[earlier] is not none { continue }
      nearest[earlier] = nearest[at]
      queue.push_back(Size(earlier))
    }
  }

  nearest
}

// The tests of a channel's length that would be cut out along with a loop, which may be waiting for
// that length.
fn polling_tests(code: [Instruction], forward: Graph, slice: Slice) -> List<Address> {
  var tests = List<Address>()
  for at, instruction in code {
    :branch(branch) = instruction.action else continue
    if branch.is_length_test and not slice.is_kept[at] and slice.leads_to[at] is not none {
      tests.push(at)
    }
  }

  if tests.is_empty() { return tests }
  is_reached = forward.reached([0])
  cycles = forward.filter_edges((from, _) => is_reached[from] and not slice.is_kept[from]).cycles()
  tests.filter(at => cycles[at] is not none)
}

// A choice is kept if its ways lead to different kept instructions. A loop that has nothing kept in
// it is taken to end, if it has any way out.
pub fn of(code: [Instruction]) -> Slice {
  forward = flow.graph_of(code)
  backward = forward.reversed()
  is_reached = forward.reached([0])
  var writers = Map<Slot, List<Address>>(), is_kept = List<Bool>()
  for at, instruction in code {
    is_kept.push(at == 0 or (is_reached[at] and always_matters(instruction.action)))
    if not is_reached[at] { continue }
    for slot in flow.writes(instruction.action) { writers.get_or_insert(slot, []).push(at) }
  }

  loop {
    keep_writers(code, writers, edit is_kept)
    leads_to = nearest_kept(backward, is_kept)
    var changed = false
    for at in 0..code.size {
      if is_kept[at] or not is_reached[at] { continue }
      if forward.successors(at).any(next => leads_to[next] != leads_to[at]) {
        is_kept[at] = true
        changed = true
      }
    }

    if changed { continue }
    slice = Slice { is_kept, leads_to }
    polling = polling_tests(code, forward, slice)
    if polling.is_empty() { return slice }
    for at in polling { is_kept[at] = true }
  }
}

// Where a kept instruction is in the sliced code.
pub fn Slice.new_addresses(self) -> Map<Address, Address> {
  var moved = Map<Address, Address>()
  for at, kept in @is_kept {
    if kept { moved[at] = moved.size }
  }

  moved
}

// The sliced code ends with an `idle`, which stands for every endless loop that was cut out.
pub fn Slice.apply(self, code: [Instruction]) -> List<Instruction> {
  claim every instruction in result {
    if flow.site_made(instruction.action) is some(site) {
      any original in code { flow.site_made(original.action) == site }
    }
  }

  moved = @new_addresses()
  sliced = moved.map((at, _) => flow.with_successors(code[at], next => {
    kept = @leads_to[next] else return moved.size
    moved.get(kept) else panic("leads_to names kept instructions")
  }))

  sliced + [Instruction { line: 0, action: :idle }]
}
