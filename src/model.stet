// The model of one Go function.
import ./code { Address, Instruction, Site }
import ./sizing { Sizing }

// How a channel got out of the model's sight, as in "is passed to `f`".
pub data Escape { line: Int, how: Text }

// A place in the source that makes a channel or a wait group. One that has an escape is unchecked:
// the code treats it like one from outside, which never holds anyone up.
pub data Origin { name: Text, line: Int, is_channel: Bool, escape: Escape? = none }

// A number that the function doesn't fix, such as `len(sizes)`. It's assigned at this address.
pub data Count { name: Text, at: Address }

pub data Model {
  name: Text,
  line: Int,
  code: List<Instruction>,
  origins: Map<Site, Origin>,
  counts: List<Count>,
  buffers: Map<Site, Sizing> = Map(),  // These replace the sizes in the source.
}

pub fn Model.origin(self, site: Site) -> read Origin {
  @origins.get(site) else panic("a site that's reached has an origin")
}

pub fn Model.with_buffers(self, buffers: Map<Site, Sizing>) -> Model { Model { ..self, buffers } }

// The code with a value for each count.
pub fn Model.code_for(self, counts: [Int]) -> List<Instruction> {
  require counts.size == @counts.size

  var code = copy @code
  for i, count in @counts {
    :assign(slot, _) = code[count.at].action else panic("a count is always assigned")
    code[count.at].action = :assign(slot, :value(:number(counts[i])))
  }

  for edit instruction in code {
    if instruction.action is :make_channel(slot, site, _) and @buffers.get(site) is some(size) {
      instruction.action = :make_channel(slot, site, :number(size.value(counts)))
    }
  }

  code
}
