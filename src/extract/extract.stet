// Builds a model of each function that makes a channel, itself or through its helpers.
import /src/code { Address, Instruction }
import /src/flow
import /src/model { Count, Model, Origin }
import /src/syntax { File, FunctionId }
import ./channel_lengths
import ./counts
import ./draft { Draft }
import ./escapes
import ./groups
import ./known_results
import ./loop_endings
import ./loop_totals
import ./lower
import ./slice
import ./unsteady_counts

// The mark is the reason for accepting a fault. A literal has that of the function it's written in.
pub type Extracted = modeled(Model, mark: Text?) | too_large(name: Text, line: Int)

fn calls_for_report(origin: Origin) -> Bool {
  origin.is_channel and (origin.helper is none or origin.escape is none)
}

// Returns none if the function makes no channel itself, and its helpers make no checked one.
fn model_of(function: syntax.Function, take draft: Draft) -> Model? {
  // **Never blamed.** The model doesn't make what it lists as unchecked, so nobody can wait on it.
  claim if result is some(model) { escapes.makes_only_checked(model.code, model.origins) }

  // A report is about a channel of the function's own, or a helper's that's checked there.
  claim if result is some(model) {
    any origin in model.origins.values() {
      origin.is_channel and (origin.helper is none or origin.escape is none)
    }
  }

  // What's checked is settled first. Removal drops the calls on a wait group that has no site, so
  // those from outside have to get theirs. It takes out whole sites, so they have to be split.
  shared_groups = groups.follow_from_outside(edit draft)
  escapes.split_sites(edit draft)
  origins = escapes.remove_escaped(edit draft)
  if not origins.any((_, origin) => calls_for_report(origin)) { return none }

  // Each stage needs what the one before it has done, as its comment says.
  classify_tests_and_loops(edit draft)
  chosen = choose_counts(edit draft)
  (code, live_counts) = cut_down(edit draft, chosen)
  Model {
    name: function.name,
    line: function.line,
    code,
    origins,
    counts: live_counts,
    shared_groups,
  }
}

// Settles which tests and loops a slice has to keep. That depends on which of them use a checked
// channel, so the unchecked ones have to be gone.
fn classify_tests_and_loops(edit draft: Draft) {
  claim flow.makes_no_more(draft.code, old draft.code)

  // The marks go by the code as it was written, so they come before any way to an exit is cut.
  channel_lengths.mark_tests(edit draft.code)
  loop_endings.mark_brief_loops(edit draft)
  loop_endings.drop_optional_exits(edit draft)
}

// The counts, and the tests that are to read shadows, by their addresses in the draft.
data Chosen { counts: List<Count>, shadowed_tests: Set<Address> }

// Picks the unknown numbers that are to be tried, and blurs the tests that they mustn't decide.
// Only a number that a slice keeps is worth trying, so the branches have to have their roles.
fn choose_counts(edit draft: Draft) -> Chosen {
  claim flow.makes_no_more(draft.code, old draft.code)

  // What a loop leaves behind can only be found as a count once it's a settled input.
  relevant = slice.of(draft.code)
  loop_totals.settle_inputs(edit draft, relevant)
  found = counts.find(draft, relevant)

  // Blurring erases what a test reads, so it comes after all that looks at that.
  unsteady = unsteady_counts.find_tests(draft, relevant, found)
  shadowed_tests = known_results.tests_among(draft, unsteady)
  unsteady_counts.blur(edit draft.code, unsteady.difference(shadowed_tests))
  counts.blur_comparisons(edit draft.code, found)
  Chosen { counts: found, shadowed_tests }
}

// Returns the code that can affect a checked channel, and the counts that it still reads. This
// moves the instructions, so it follows all that goes by the draft's addresses.
fn cut_down(edit draft: Draft, chosen: Chosen) -> (List<Instruction>, List<Count>) {
  claim flow.makes_no_more(result.0, old draft.code)

  // Blurring may have left less that matters. Only a slice shows which rounds are idle, and the
  // branches that stand for those need another.
  var kept = slice.of(draft.code)
  if loop_endings.restore_idle_rounds(edit draft, kept) { kept = slice.of(draft.code) }
  moved = kept.new_addresses()
  var code = kept.apply(draft.code)

  // A shadow copies an assignment that's been kept. A count that only its test read is then unused.
  tests = chosen.shadowed_tests.filter_map(at => moved.get(at))
  known_results.add_shadows(edit code, tests, draft, chosen.counts)
  remaining = chosen.counts.filter_map(count => {
    at = count.at.filter_map(each => moved.get(each))
    if at.is_empty() { none } else { Count { ..count, at } }
  })

  live_counts = counts.live_only(code, remaining)
  (code, live_counts)
}

// Returns the functions in the order of their lines, including literals that are passed on.
pub fn extract(file: File) -> List<Extracted> {
  var found = List<Extracted>(), waiting = Set.of(file.top_level), at = 0
  while at < waiting.size {
    id = waiting.key_at(at)
    at += 1
    function = file.functions[id]
    lowered = lower.lower(file, id) catch _ {
      found.push(:too_large(function.name, function.line))
      continue
    }

    waiting.extend(lowered.passed_on)
    model = model_of(function, lowered.draft) else continue
    found.push(:modeled(model, file.functions[function.declaration].mark))
  }

  found.sorted_by(each => match each {
    :modeled(model, _) => model.line
    :too_large(_, line) => line
  })
}
