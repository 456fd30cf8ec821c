// Builds a model of each function that makes a channel, itself or through its helpers.
import /src/model { Count, Model, Origin }
import /src/syntax { File, FunctionId }
import ./channel_lengths
import ./counts
import ./draft { Draft }
import ./escapes
import ./groups
import ./known_results
import ./loop_endings
import ./loop_totals
import ./lower
import ./slice
import ./unsteady_counts

// The mark is the reason for accepting a fault. A literal has that of the function it's written in.
pub type Extracted = modeled(Model, mark: Text?) | too_large(name: Text, line: Int)

fn calls_for_report(origin: Origin) -> Bool {
  origin.is_channel and (origin.helper is none or origin.escape is none)
}

// Returns none if the function makes no channel itself, and its helpers make no checked one.
fn model_of(function: syntax.Function, take draft: Draft) -> Model? {
  // **Never blamed.** The model doesn't make what it lists as unchecked, so nobody can wait on it.
  claim if result is some(model) { escapes.makes_only_checked(model.code, model.origins) }

  // A report is about a channel of the function's own, or a helper's that's checked there.
  claim if result is some(model) {
    any origin in model.origins.values() {
      origin.is_channel and (origin.helper is none or origin.escape is none)
    }
  }

  shared_groups = groups.follow_from_outside(edit draft)
  escapes.split_sites(edit draft)
  origins = escapes.remove_escaped(edit draft)
  if not origins.any((_, origin) => calls_for_report(origin)) { return none }
  channel_lengths.mark_tests(edit draft.code)
  loop_endings.mark_brief_loops(edit draft)
  loop_endings.drop_optional_exits(edit draft)
  relevant = slice.of(draft.code)
  loop_totals.settle_inputs(edit draft, relevant)
  candidates = counts.find(draft, relevant)
  unsteady = unsteady_counts.find_tests(draft, relevant, candidates)
  of_results = known_results.tests_among(draft, unsteady)
  unsteady_counts.blur(edit draft.code, unsteady.difference(of_results))
  counts.blur_comparisons(edit draft.code, candidates)

  // Blurring may have left less that matters.
  var kept = slice.of(draft.code)
  if loop_endings.restore_idle_rounds(edit draft, kept) { kept = slice.of(draft.code) }
  moved = kept.new_addresses()
  var code = kept.apply(draft.code)
  known_results.add_shadows(
    edit code,
    of_results.filter_map(at => moved.get(at)),
    draft,
    candidates,
  )
  remaining = candidates.filter_map(count => {
    at = count.at.filter_map(each => moved.get(each))
    if at.is_empty() { none } else { Count { ..count, at } }
  })

  Model {
    name: function.name,
    line: function.line,
    code,
    origins,
    counts: counts.live_only(code, remaining),
    shared_groups,
  }
}

// Returns the functions in the order of their lines, including literals that are passed on.
pub fn extract(file: File) -> List<Extracted> {
  var found = List<Extracted>(), waiting = Set.of(file.top_level), at = 0
  while at < waiting.size {
    id = waiting.key_at(at)
    at += 1
    function = file.functions[id]
    lowered = lower.lower(file, id) catch _ {
      found.push(:too_large(function.name, function.line))
      continue
    }

    waiting.extend(lowered.passed_on)
    model = model_of(function, lowered.draft) else continue
    found.push(:modeled(model, file.functions[function.declaration].mark))
  }

  found.sorted_by(each => match each {
    :modeled(model, _) => model.line
    :too_large(_, line) => line
  })
}
