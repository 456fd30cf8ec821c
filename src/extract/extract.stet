// Builds a model of each function that makes a channel.
import /src/model { Model }
import /src/syntax { File, FunctionId }
import ./escapes
import ./lower
import ./slice

pub type Extracted = modeled(Model) | too_large(name: Text, line: Int)

// Returns the functions in the order of their lines, including literals that are passed on.
pub fn extract(file: File) -> List<Extracted> {
  var found = List<Extracted>(), waiting = Set.of(file.top_level), at = 0
  while at < waiting.size {
    id = waiting.key_at(at)
    at += 1
    function = file.functions[id]
    lowered = lower.lower(file, id) catch _ {
      found.push(:too_large(function.name, function.line))
      continue
    }

    waiting.extend(lowered.passed_on)
    var draft = lowered.draft
    origins = escapes.remove_escaped(edit draft)
    if origins.is_empty() { continue }
    model = Model {
      name: function.name,
      line: function.line,
      code: slice.of(draft.code).apply(draft.code),
      origins,
      counts: [],
    }

    found.push(:modeled(model))
  }

  found.sorted_by(each => match each {
    :modeled(model) => model.line
    :too_large(_, line) => line
  })
}
