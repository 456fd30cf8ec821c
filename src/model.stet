// The model of one Go function.
import ./code { Action, Address, Instruction, Site, Slot }
import ./sizing { Sizing }

// How a channel got out of the model's sight, as in "is passed to `f`".
pub data Escape { line: Int, how: Text }

// A place in the source that makes a channel or a wait group. One that has an escape is unchecked:
// the code treats it like one from outside, which never holds anyone up.
pub data Origin {
  name: Text,
  line: Int,
  is_channel: Bool,
  helper: Text? = none,  // The one that it's in, unless it's in the function itself.
  escape: Escape? = none,
}

pub fn Origin.is_checked_channel(self) -> Bool { @is_channel and @escape is none }

// A wait group from outside that isn't followed, with the line of its first wait.
pub data SharedGroup { name: Text, line: Int }

// A number that the function doesn't fix, such as `len(sizes)`.
pub data Count {
  name: Text,
  slot: Slot,
  at: List<Address>,  // Where it's assigned.
  line: Int,
  made_before: List<Site>,  // The channels that are made before it has its value.
  helpers: List<Text>,  // Those in which it goes by its name.
  is_go: Bool,  // Its name is made up if it counts the rounds of a range over an unknown type.
}

pub data Model {
  name: Text,
  line: Int,
  code: List<Instruction>,
  origins: Map<Site, Origin>,
  counts: List<Count>,
  shared_groups: List<SharedGroup> = [],
  buffers: Map<Site, Sizing> = Map(),  // These replace the sizes in the source.
}

pub fn Model.origin(self, site: Site) -> read Origin {
  @origins.get(site) else panic("a site that's reached has an origin")
}

pub fn Model.with_buffers(self, buffers: Map<Site, Sizing>) -> Model {
  claim identical(result.buffers, buffers) and result.code == @code and result.counts == @counts

  Model { ..self, buffers }
}

// What an action becomes with these counts, if it doesn't set a count itself.
spec fn Model.is_sized(self, action: Action, original: Action, counts: [Int]) -> Bool {
  if original is :make_channel(slot, site, _) and @buffers.get(site) is some(size) {
    action is :make_channel(new_slot, new_site, :number(capacity))
      and (new_slot, new_site) == (slot, site)
      and capacity == size.value(counts)
  } else {
    action == original
  }
}

fn set_count(edit code: List<Instruction>, count: Count, value: Int) {
  claim code.size == old code.size and every at in count.at { at < code.size }
  claim every at, original in old code {
    if count.at.has(at) {
      original.action is :assign(slot, _)
        and code[at] == Instruction { ..original, action: :assign(slot, :value(:number(value))) }
    } else {
      code[at] == original
    }
  }

  for at in count.at {
    :assign(slot, _) = code[at].action else panic("a count is always assigned")
    code[at].action = :assign(slot, :value(:number(value)))
  }
}

// The code with a value for each count.
pub fn Model.code_for(self, counts: [Int]) -> List<Instruction> {
  require counts.size == @counts.size
  claim result.size == @code.size
  claim every at, original in @code {
    result[at].line == original.line and result[at].next == original.next
  }

  // Each count's variable is given its value, unless a later count has the same address.
  claim every i, count in @counts {
    every at in count.at {
      if @counts[i + 1..].all(later => not later.at.has(at)) {
        @code[at].action is :assign(slot, _)
          and result[at].action == :assign(slot, :value(:number(counts[i])))
      }
    }
  }

  // Every channel that has a new buffer is made with that size, and nothing else changes.
  claim every at, original in @code {
    if @counts.all(count => not count.at.has(at)) {
      @is_sized(result[at].action, original.action, counts)
    }
  }

  var code = copy @code
  for i, count in @counts {
    invariant every at, original in @code {
      if @counts[..i].all(done => not done.at.has(at)) { code[at] == original }
    }

    set_count(edit code, count, counts[i])
  }

  for edit instruction in code {
    if instruction.action is :make_channel(slot, site, _) and @buffers.get(site) is some(size) {
      instruction.action = :make_channel(slot, site, :number(size.value(counts)))
    }
  }

  code
}
