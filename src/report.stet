// Checks one function, and writes what was found.
import ./check { Bounds, Trial }
import ./extract/extract { Extracted }
import ./machine { Panic }
import ./model { Count, Escape, Model, Origin, SharedGroup }
import ./remedy { Advice }
import ./schedule { Schedule }
import ./search { Gap }
import ./story

pub type Outcome = safe | unchecked | incomplete | accepted | faulty

pub data Report { outcome: Outcome, lines: List<Text> }

table panic_text(reason: Panic) -> Str {
  :send_on_closed   => "send on closed channel"
  :close_of_closed  => "close of closed channel"
  :close_of_nil     => "close of nil channel"
  :negative_buffer  => "negative buffer size"
  :negative_counter => "negative WaitGroup counter"
}

fn gap_text(gap: Gap) -> Text {
  match gap {
    :limit => "the search reached its limit"
    :unknown_size(line) => "the size at line {line} isn't known"
  }
}

const unfinished_line = "unfinished: {gap_text(:limit)}, so it may have missed a stranded worker"

// As in ", with len(sizes) = 2".
fn values_text(model: Model, trial: Trial) -> Text {
  if model.counts.is_empty() { return "" }
  values = List.filled_by(model.counts.size, i => "{model.counts[i].name} = {trial.counts[i]}")
  ", with {values.join(", ")}"
}

// As in ", with len(sizes) from 1 to 3".
fn range_text(model: Model, bounds: Bounds) -> Text {
  if model.counts.is_empty() { return "" }
  names = model.counts.map(count => count.name).join(" and ")
  ", with {names} {if bounds.workers == 1 { "= 1" } else { "from 1 to {bounds.workers}" }}"
}

fn schedule_lines(model: Model, schedule: Schedule) -> List<Text> {
  events = story.events(model, schedule)
  width = "{events.size}".size
  List.filled_by(events.size, i => {
    // An endless loop that was cut out of the model has no line.
    place = if events[i].line == 0 { "" } else { "line {events[i].line}: " }
    "  {"{i + 1}".pad_start(width)}. {place}{events[i].text}"
  })
}

fn advice_lines(model: Model, bounds: Bounds, advice: Advice) -> List<Text> {
  // Each buffer that was rechecked has a line, with its channel and its size, and no other has.
  claim if advice is :enlarge(found) {
    result.size == found.buffers.size + 1 and every i, entry in found.buffers.entry_list() {
      origin = found.model.origin(entry.key)
      size = entry.value.source(found.model.counts.map(count => count.name))
      result[i] == "remedy: give `{origin.name}`, made at line {origin.line}, a buffer of {size}"
    }
  }

  claim if advice is not :enlarge(_) { result is [only] and only.starts_with("no remedy: ") }

  match advice {
    :enlarge(found) => {
      names = found.model.counts.map(count => count.name)
      changes = found.buffers.map((site, size) => {
        origin = found.model.origin(site)
        "remedy: give `{origin.name}`, made at line {origin.line}, a buffer of {size.source(names)}"
      })

      changes + ["rechecked: nobody is stranded then{range_text(found.model, found.bounds)}"]
    }
    :no_channel => ["no remedy: no buffer is being waited for"]
    :still_faulty(sites) => {
      names = sites.map(site => "`{model.origin(site).name}`").join(" and ")
      ["no remedy: even a buffer of {bounds.largest_buffer} on {names} leaves a fault"]
    }
    :unconfirmed => ["no remedy: no buffer size could be fully rechecked"]
  }
}

// Says why a recommended size can't be written just as it's printed. The counts that would have to
// be passed to a helper come last.
fn note_lines(advice: Advice) -> List<Text> {
  :enlarge(found) = advice else return []
  var notes = List<Text>(), last = List<Text>()
  for site, size in found.buffers {
    origin = found.model.origin(site)
    for position in size.counts() {
      Count { name, line, made_before, is_go, helpers, .. } = found.model.counts[position]
      if made_before.has(site) {
        notes.push("note: {name} gets its value at line {line}, after `{origin.name}` is made")
      }

      if not is_go {
        notes.push_unique(
          "note: {name} isn't Go, but stands for how many rounds a range over it has"
        )
      }

      if origin.helper is some(helper) and not helpers.has(helper) {
        last.push("note: {name} comes from outside {helper}, where `{origin.name}` is made")
      }
    }
  }

  notes + last
}

spec fn has_checked_channel(model: Model) -> Bool {
  any origin in model.origins.values() { origin.is_channel and origin.escape is none }
}

// With counts, the code that makes a channel may need larger ones than were tried.
spec fn makes_every_channel(model: Model, bounds: Bounds) -> Bool {
  model.counts.is_empty() or every site, origin in model.origins {
    if origin.is_channel and origin.escape is none {
      any trial in check.trials(model, bounds) { trial.has_made(site) }
    }
  }
}

spec fn is_cleared(model: Model, bounds: Bounds) -> Bool {
  has_checked_channel(model) and check.passes(model, bounds) and makes_every_channel(model, bounds)
}

fn first_unmade(model: Model, trials: [Trial]) -> Origin? {
  for site, origin in model.origins {
    if origin.is_checked_channel() and not trials.any(each => each.has_made(site)) { return origin }
  }

  none
}

// The first line is the headline.
fn findings(model: Model, bounds: Bounds) -> Report {
  claim (result.outcome is :unchecked) == not has_checked_channel(model)
  claim (result.outcome is :safe) == is_cleared(model, bounds)
  claim result.lines.size > 0
    and result.lines[0].starts_with("nobody is stranded") == (result.outcome is :safe)

  // A headline that says what can go wrong is always a fault here, where marks aren't known.
  claim result.outcome is not :accepted
  claim result.lines[0].starts_with("can ") == (result.outcome is :faulty)

  // A fault is never passed off as an inconclusive search.
  claim if result.outcome is :incomplete {
    every trial in check.trials(model, bounds) { trial.verdict is (:safe(_) | :incomplete(_)) }
  }

  // All of the advice is given, and it's about this model and these bounds.
  claim every remedy.advise(advised, within, _, _) returned advice {
    identical(advised, model)
      and within == bounds
      and every line in advice_lines(model, bounds, advice) { result.lines[1..].has(line) }
  }

  checked = model.origins.values().filter(origin => origin.is_checked_channel())
  if checked.is_empty() {
    return Report { outcome: :unchecked, lines: ["not checked"] }
  }

  trials = check.trials(model, bounds)
  trial = check.worst(trials)
  match trial.verdict {
    :safe(_) => {
      if not model.counts.is_empty() and first_unmade(model, trials) is some(origin) {
        gap = "no count that was tried makes `{origin.name}`, at line {origin.line}"
        return Report { outcome: :incomplete, lines: ["inconclusive: {gap}"] }
      }

      names = checked.map(origin => "`{origin.name}`").join(", ")
      Report { outcome: :safe, lines: ["nobody is stranded on {names}{range_text(model, bounds)}"] }
    }
    :incomplete(gap) => {
      headline = "inconclusive: {gap_text(gap)}{values_text(model, trial)}"
      Report { outcome: :incomplete, lines: [headline] }
    }
    :panics(schedule, reason, _) => {
      var lines: List<Text> = ["can panic{values_text(model, trial)}"]
      lines += schedule_lines(model, schedule)
      lines.push("panic: {panic_text(reason)}")
      if trials.any(each => each.verdict.has_reached_limit()) { lines.push(unfinished_line) }

      Report { outcome: :faulty, lines }
    }
    :stranded(schedule, waiting) => {
      is_worker = waiting.any(position => schedule.end.goroutines[position].number != 0)
      harm = if is_worker { "can strand a worker" } else { "can wait forever" }
      var lines: List<Text> = ["{harm}{values_text(model, trial)}"]
      lines += schedule_lines(model, schedule)
      lines += story.waits(model, schedule, waiting).map(wait => "stranded: {wait}")
      advice = remedy.advise(model, bounds, schedule, waiting)
      lines += advice_lines(model, bounds, advice)
      lines += note_lines(advice)
      prove lines[0].starts_with("can ")  // So it can't be taken for the headline of a pass.
      Report { outcome: :faulty, lines }
    }
  }
}

fn unchecked_line(origin: Origin, escape: Escape) -> Text {
  claim if origin.is_channel {
    result.starts_with("unchecked: `{origin.name}`, made at line {origin.line}, ")
  }

  name = "{if origin.is_channel { "" } else { "wait group " }}`{origin.name}`"
  "unchecked: {name}, made at line {origin.line}, {escape.how} at line {escape.line}"
}

fn unchecked_lines(origins: [Origin]) -> List<Text> {
  origins.filter_map(origin => unchecked_line(origin, try origin.escape))
}

fn shared_line(group: SharedGroup) -> Text {
  "unchecked: wait group `{group.name}`, waited for at line {group.line}, is shared"
}

// What's left below the headline of an accepted fault. A mark doesn't hide that the search was cut
// short, or that a channel wasn't checked.
fn caveats(model: Model, found: Report) -> List<Text> {
  channels = model.origins.values().filter(origin => origin.is_channel)
  found.lines.filter(line => line == unfinished_line) + unchecked_lines(channels)
}

pub fn of(file_name: Str, function: Extracted, bounds: Bounds) -> Report {
  // **Safe means checked.** The outcome and the headline say so only of a model that has passed,
  // with counts that make each of its channels.
  claim (result.outcome is :safe) == (function is :modeled(model, _) and is_cleared(model, bounds))

  claim (result.outcome is :unchecked)
    == (function is :modeled(model, _) and not has_checked_channel(model))

  claim if function is :modeled(model, _) {
    result.lines[0].starts_with("{file_name}:{model.line}: {model.name}: nobody is stranded")
      == (result.outcome is :safe)
  }

  // **Only a marked fault is accepted,** and it keeps its headline.
  claim (result.outcome is :accepted)
    == (function is :modeled(model, some(_)) and findings(model, bounds).outcome is :faulty)

  claim if function is :modeled(model, some(reason)) and result.outcome is :accepted {
    fault = findings(model, bounds).lines[0]
    result.lines[0] == "{file_name}:{model.line}: {model.name}: {fault} (accepted: {reason})"
  }

  // **Nothing else is left out.** Any other report has the outcome and every line that was found.
  claim if function is :modeled(model, _) and result.outcome is not :accepted {
    found = findings(model, bounds)
    result.outcome == found.outcome
      and result.lines[0] == "{file_name}:{model.line}: {model.name}: {found.lines[0]}"
      and every line in found.lines[1..] { result.lines.has("  {line}") }
  }

  // No mark hides that a search reached its limit, or that a channel leaves.
  claim if function is :modeled(model, _)
      and findings(model, bounds).lines[1..].has(unfinished_line) {
    result.lines.has("  {unfinished_line}")
  }

  claim if function is :modeled(model, _) {
    every origin in model.origins.values() {
      if origin.escape is some(escape) and (origin.is_channel or result.outcome is not :accepted) {
        result.lines.has("  {unchecked_line(origin, escape)}")
      }
    }
  }

  claim if function is :modeled(model, _) and result.outcome is not :accepted {
    every group in model.shared_groups { result.lines.has("  {shared_line(group)}") }
  }

  match function {
    :too_large(name, line) => {
      headline = "{file_name}:{line}: {name}: inconclusive: it's too large to model"
      Report { outcome: :incomplete, lines: [headline] }
    }
    :modeled(model, mark) => {
      found = findings(model, bounds)
      headline = "{file_name}:{model.line}: {model.name}: {found.lines[0]}"
      if found.outcome is :faulty and mark is some(reason) {
        kept = caveats(model, found).map(line => "  {line}")
        return Report { outcome: :accepted, lines: ["{headline} (accepted: {reason})"] + kept }
      }

      unchecked = unchecked_lines(model.origins.values()) + model.shared_groups.map(shared_line)
      details = (found.lines[1..] + unchecked).map(line => "  {line}")
      Report { outcome: found.outcome, lines: [headline] + details }
    }
  }
}

pub fn summary(outcomes: [Outcome]) -> Text {
  if outcomes.is_empty() { return "No function makes a channel." }
  words: [(Outcome, Str)] = [
    (:faulty, "with a fault"),
    (:accepted, "accepted"),
    (:incomplete, "inconclusive"),
    (:safe, "with no fault found"),
    (:unchecked, "not checked"),
  ]

  parts = words.filter_map(((outcome, word)) => {
    count = outcomes.count(each => each == outcome)
    if count == 0 { none } else { "{count} {word}" }
  })

  "{outcomes.size.with_noun("function", "functions")}: {parts.join(", ")}."
}
