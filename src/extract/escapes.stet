// Finds the channels and wait groups that leave the function, and takes them out of the model.
import graph { Graph }
import /src/code { Action, Address, Instruction, Site, Slot }
import /src/flow
import /src/model { Escape, Origin }
import ./draft { Draft, Variable }

fn escape_through(variable: Variable, origin: Origin) -> Escape? {
  if not variable.lets_value_out() { return none }
  if variable.escape is some(escape) { return escape }
  how = "is in a variable that changes while a worker or a deferred call may use it"
  Escape { line: origin.line, how }
}

// Leads from each slot to those that it's copied into.
pub fn copy_graph(draft: Draft) -> Graph {
  var copies = List.filled(draft.variables.size, List<Int>())
  for instruction in draft.code {
    if instruction.action is :assign(to, :value(:slot(from))) { copies[from].push(to) }
  }

  Graph.of_lists(copies)
}

// For each slot, whether it ever holds anything but nil. A channel that doesn't was never made.
pub fn ever_set(draft: Draft) -> List<Bool> {
  var given = List<Int>()
  for slot, variable in draft.variables {
    if variable.may_be_stale() { given.push(slot) }
  }

  for instruction in draft.code {
    if instruction.action is :assign(_, :value(:nil | :slot(_))) { continue }
    for slot in flow.writes(instruction.action) { given.push(slot) }
  }

  copy_graph(draft).reached(given)
}

// For each slot, whether it may ever hold a channel or a wait group that the function made.
pub fn ever_local(draft: Draft) -> List<Bool> {
  copy_graph(draft).reached(draft.channels.union(draft.groups).keys().map(slot => Int(slot)))
}

// For each site that can be reached, the slots that may ever hold what it makes.
fn holders(draft: Draft) -> Map<Site, List<Slot>> {
  is_reached = flow.graph_of(draft.code).reached([0])
  var made = Map<Site, List<Int>>()
  for at, instruction in draft.code {
    (:make_channel(slot, site, _) | :make_group(slot, site)) = instruction.action else continue
    if is_reached[at] { made.get_or_insert(site, []).push(slot) }
  }

  copies = copy_graph(draft)
  Map.of_pairs(made.map((site, slots) => (site, copies.reachable(slots).map(slot => Size(slot)))))
}

// Each call makes its own channels. If only some of a site's calls let theirs out, those get a site
// of their own, so that the others are still checked.
pub fn split_sites(edit draft: Draft) {
  is_reached = flow.graph_of(draft.code).reached([0])
  var leaky = List<Int>(), staying = Set<Site>(), leaving = Map<Site, List<Address>>()
  for slot, variable in draft.variables {
    if variable.lets_value_out() { leaky.push(slot) }
  }

  does_leave = copy_graph(draft).reversed().reached(leaky)
  for at, instruction in draft.code {
    (:make_channel(slot, site, _) | :make_group(slot, site)) = instruction.action else continue
    if not is_reached[at] { continue }
    if does_leave[slot] { leaving.get_or_insert(site, []).push(at) } else { staying.put(site) }
  }

  for site, addresses in leaving.filter((site, _) => staying.has(site)) {
    for at in addresses {
      if edit draft.code[at].action is (:make_channel(_, made, _) | :make_group(_, made)) {
        made = draft.origins.size
      }
    }

    draft.origins.push(draft.origins[site])
  }
}

// A goroutine knows the length of a list that only it changes, whoever else reads it.
fn is_owners_length(variables: [Variable], action: Action) -> Bool {
  :assign(length, :length(:slot(list))) = action else return false
  not variables[list].is_untracked and variables[list].owner == variables[length].owner
}

fn is_checked_site(origins: Map<Site, Origin>, site: Site) -> Bool {
  origins.get(site) is some(origin) and origin.escape is none
}

pub spec fn makes_only_checked(code: [Instruction], origins: Map<Site, Origin>) -> Bool {
  every instruction in code {
    if flow.site_made(instruction.action) is some(site) {
      origins.get(site) is some(origin) and origin.escape is none
    }
  }
}

// Returns each site that can be reached, with the first way in which its channel leaves.
pub fn remove_escaped(edit draft: Draft) -> Map<Site, Origin> {
  claim makes_only_checked(draft.code, result)

  // A site is checked only if no variable that may hold its channel was seen to let it out.
  claim every site, slots in holders(old draft) {
    result.get(site) is some(origin)
      and (origin.escape is none) == slots.all(slot => {
        (old draft).variables[slot].escape is none
          and not (old draft).variables[slot].may_be_stale()
      })
  }

  var origins = Map<Site, Origin>(), holds_checked = Set<Slot>()
  for site, slots in holders(draft) {
    origin = draft.origins[site]
    escapes = slots.filter_map(slot => escape_through(draft.variables[slot], origin))
    origins[site] = Origin { ..origin, escape: escapes.min_by(escape => escape.line) }
    if escapes.is_empty() { holds_checked.extend(slots) }
  }

  is_set = ever_set(draft)
  for edit instruction in draft.code {
    is_current = is_owners_length(draft.variables, instruction.action)
    action = flow.with_operands(instruction.action, operand => {
      is_stale = operand is :slot(slot) and draft.variables[slot].may_be_stale()
      if is_stale and not is_current { :unknown } else { operand }
    })

    is_checked = flow.reads(action).any(slot => holds_checked.has(slot) or not is_set[slot])
    instruction.action = match action {
      :make_channel(slot, site, _) | :make_group(slot, site)
        if not is_checked_site(origins, site) => :assign(slot, :value(:not_nil))
      :assign(length, :length(:slot(slot))) if holds_checked.has(slot) =>
        :assign(length, :queued(:slot(slot)))
      :select(_, _) if not is_checked => flow.with_operands(action, _ => :unknown)
      :close(_) | :add(_, _) | :wait(_) if not is_checked => :skip
      else => action
    }

    if not flow.may_panic(instruction.action) { instruction.rescues.clear() }
  }

  origins
}
