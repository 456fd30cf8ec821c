// Writes what was found out about one function.
import ./check { Bounds }
import ./conclusion { Conclusion, has_checked_channel, is_cleared }
import ./extract/extract { Extracted }
import ./machine { Panic }
import ./model { Count, Escape, Model, Origin, SharedGroup }
import ./remedy { Advice }
import ./schedule { Schedule }
import ./search { Gap }
import ./story

pub type Outcome = safe | unchecked | incomplete | accepted | faulty

pub data Report { outcome: Outcome, lines: List<Text> }

table panic_text(reason: Panic) -> Str {
  :send_on_closed   => "send on closed channel"
  :close_of_closed  => "close of closed channel"
  :close_of_nil     => "close of nil channel"
  :negative_buffer  => "negative buffer size"
  :negative_counter => "negative WaitGroup counter"
}

fn gap_text(gap: Gap) -> Text {
  match gap {
    :limit => "the search reached its limit"
    :unknown_size(line) => "the size at line {line} isn't known"
  }
}

const unfinished_line = "unfinished: {gap_text(:limit)}, so it may have missed a stranded worker"

// As in ", with len(sizes) = 2".
fn values_text(model: Model, counts: [Int]) -> Text {
  if model.counts.is_empty() { return "" }
  values = List.filled_by(model.counts.size, i => "{model.counts[i].name} = {counts[i]}")
  ", with {values.join(", ")}"
}

// As in ", with len(sizes) from 1 to 3".
fn range_text(model: Model, bounds: Bounds) -> Text {
  if model.counts.is_empty() { return "" }
  names = model.counts.map(count => count.name).join(" and ")
  ", with {names} {if bounds.workers == 1 { "= 1" } else { "from 1 to {bounds.workers}" }}"
}

fn schedule_lines(model: Model, schedule: Schedule) -> List<Text> {
  events = story.events(model, schedule)
  width = "{events.size}".size
  List.filled_by(events.size, i => {
    // An endless loop that was cut out of the model has no line.
    place = if events[i].line == 0 { "" } else { "line {events[i].line}: " }
    "  {"{i + 1}".pad_start(width)}. {place}{events[i].text}"
  })
}

fn advice_lines(model: Model, bounds: Bounds, advice: Advice) -> List<Text> {
  // Each buffer that was rechecked has a line, with its channel and its size, and no other has.
  claim if advice is :enlarge(found) {
    result.size == found.buffers.size + 1 and every i, entry in found.buffers.entry_list() {
      origin = found.model.origin(entry.key)
      size = entry.value.source(found.model.counts.map(count => count.name))
      result[i] == "remedy: give `{origin.name}`, made at line {origin.line}, a buffer of {size}"
    }
  }

  claim if advice is not :enlarge(_) { result is [only] and only.starts_with("no remedy: ") }

  match advice {
    :enlarge(found) => {
      names = found.model.counts.map(count => count.name)
      changes = found.buffers.map((site, size) => {
        origin = found.model.origin(site)
        "remedy: give `{origin.name}`, made at line {origin.line}, a buffer of {size.source(names)}"
      })

      changes + ["rechecked: nobody is stranded then{range_text(found.model, found.bounds)}"]
    }
    :no_channel => ["no remedy: no buffer is being waited for"]
    :still_faulty(sites) => {
      names = sites.map(site => "`{model.origin(site).name}`").join(" and ")
      ["no remedy: even a buffer of {bounds.largest_buffer} on {names} leaves a fault"]
    }
    :unconfirmed => ["no remedy: no buffer size could be fully rechecked"]
  }
}

// Says why a recommended size can't be written just as it's printed. The counts that would have to
// be passed to a helper come last.
fn note_lines(advice: Advice) -> List<Text> {
  :enlarge(found) = advice else return []
  var notes = List<Text>(), last = List<Text>()
  for site, size in found.buffers {
    origin = found.model.origin(site)
    for position in size.counts() {
      Count { name, line, made_before, is_go, helpers, .. } = found.model.counts[position]
      if made_before.has(site) {
        notes.push("note: {name} gets its value at line {line}, after `{origin.name}` is made")
      }

      if not is_go {
        notes.push_unique(
          "note: {name} isn't Go, but stands for how many rounds a range over it has"
        )
      }

      if origin.helper is some(helper) and not helpers.has(helper) {
        last.push("note: {name} comes from outside {helper}, where `{origin.name}` is made")
      }
    }
  }

  notes + last
}

table outcome_of(concluded: Conclusion) -> Outcome {
  :unchecked            => :unchecked
  :safe                 => :safe
  :unmade(_)            => :incomplete
  :incomplete(_, _)     => :incomplete
  :panics(_, _, _, _)   => :faulty
  :stranded(_, _, _, _) => :faulty
}

fn headline_of(model: Model, bounds: Bounds, concluded: Conclusion) -> Text {
  claim result.starts_with("nobody is stranded") == (concluded is :safe)
  claim result.starts_with("can ") == (concluded is (:panics(_, _, _, _) | :stranded(_, _, _, _)))

  headline: Text = match concluded {
    :unchecked => "not checked"
    :safe => {
      checked = model.origins.values().filter(origin => origin.is_checked_channel())
      names = checked.map(origin => "`{origin.name}`").join(", ")
      "nobody is stranded on {names}{range_text(model, bounds)}"
    }
    :unmade(origin) =>
      "inconclusive: no count that was tried makes `{origin.name}`, at line {origin.line}"
    :incomplete(counts, gap) => "inconclusive: {gap_text(gap)}{values_text(model, counts)}"
    :panics(counts, _, _, _) => "can panic{values_text(model, counts)}"
    :stranded(counts, schedule, waiting, _) => {
      is_worker = waiting.any(position => schedule.end.goroutines[position].number != 0)
      values = values_text(model, counts)
      if is_worker { "can strand a worker{values}" } else { "can wait forever{values}" }
    }
  }

  // The third letter is enough to tell the headline of a pass from any other.
  prove (headline[2] == 'b') == (concluded is :safe)
  headline
}

fn details_of(model: Model, bounds: Bounds, concluded: Conclusion) -> List<Text> {
  match concluded {
    :unchecked | :safe | :unmade(_) | :incomplete(_, _) => []
    :panics(_, schedule, reason, _) =>
      schedule_lines(model, schedule) + ["panic: {panic_text(reason)}"]
    :stranded(_, schedule, waiting, advice) => {
      steps = schedule_lines(model, schedule)
      waits = story.waits(model, schedule, waiting).map(wait => "stranded: {wait}")
      steps + waits + advice_lines(model, bounds, advice) + note_lines(advice)
    }
  }
}

// A conclusion in words, before any mark is taken into account.
data Findings { outcome: Outcome, headline: Text, details: List<Text>, is_unfinished: Bool }

fn findings(model: Model, bounds: Bounds) -> Findings {
  claim (result.outcome is :unchecked) == not has_checked_channel(model)
  claim (result.outcome is :safe) == is_cleared(model, bounds)
  claim result.headline.starts_with("nobody is stranded") == (result.outcome is :safe)

  // A headline that says what can go wrong is always a fault here, where marks aren't known.
  claim result.outcome is not :accepted
  claim result.headline.starts_with("can ") == (result.outcome is :faulty)

  // A fault is never passed off as an inconclusive search.
  claim if result.outcome is :incomplete {
    every trial in check.trials(model, bounds) { trial.verdict is (:safe(_) | :incomplete(_)) }
  }

  // All of the advice is given, and it's about this model and these bounds.
  claim every remedy.advise(advised, within, _, _) returned advice {
    identical(advised, model)
      and within == bounds
      and every line in advice_lines(model, bounds, advice) { result.details.has(line) }
  }

  concluded = conclusion.of(model, bounds)
  Findings {
    outcome: outcome_of(concluded),
    headline: headline_of(model, bounds, concluded),
    details: details_of(model, bounds, concluded),
    is_unfinished: concluded is :panics(_, _, _, true),
  }
}

fn unchecked_line(origin: Origin, escape: Escape) -> Text {
  claim if origin.is_channel {
    result.starts_with("unchecked: `{origin.name}`, made at line {origin.line}, ")
  }

  name = "{if origin.is_channel { "" } else { "wait group " }}`{origin.name}`"
  "unchecked: {name}, made at line {origin.line}, {escape.how} at line {escape.line}"
}

fn unchecked_lines(origins: [Origin]) -> List<Text> {
  origins.filter_map(origin => unchecked_line(origin, try origin.escape))
}

fn shared_line(group: SharedGroup) -> Text {
  "unchecked: wait group `{group.name}`, waited for at line {group.line}, is shared"
}

// What comes after a report's details. A mark doesn't hide that the search was cut short, or that a
// channel wasn't checked.
fn caveats(model: Model, is_unfinished: Bool, is_accepted: Bool) -> List<Text> {
  var lines: List<Text> = if is_unfinished { [unfinished_line] } else { [] }
  lines += unchecked_lines(
    model.origins.values().filter(origin => origin.is_channel or not is_accepted)
  )
  if not is_accepted { lines += model.shared_groups.map(shared_line) }
  lines
}

pub fn of(file_name: Str, function: Extracted, bounds: Bounds) -> Report {
  // **Safe means checked.** The outcome and the headline say so only of a model that has passed,
  // with counts that make each of its channels.
  claim (result.outcome is :safe) == (function is :modeled(model, _) and is_cleared(model, bounds))

  claim (result.outcome is :unchecked)
    == (function is :modeled(model, _) and not has_checked_channel(model))

  claim if function is :modeled(model, _) {
    result.lines[0].starts_with("{file_name}:{model.line}: {model.name}: nobody is stranded")
      == (result.outcome is :safe)
  }

  // **Only a marked fault is accepted,** and it keeps its headline.
  claim (result.outcome is :accepted)
    == (function is :modeled(model, some(_)) and findings(model, bounds).outcome is :faulty)

  claim if function is :modeled(model, some(reason)) and result.outcome is :accepted {
    fault = findings(model, bounds).headline
    result.lines[0] == "{file_name}:{model.line}: {model.name}: {fault} (accepted: {reason})"
  }

  // **Nothing else is left out.** Any other report has the outcome and every line that was found.
  claim if function is :modeled(model, _) and result.outcome is not :accepted {
    found = findings(model, bounds)
    result.outcome == found.outcome
      and result.lines[0] == "{file_name}:{model.line}: {model.name}: {found.headline}"
      and every line in found.details { result.lines.has("  {line}") }
  }

  // No mark hides that a search reached its limit, or that a channel leaves.
  claim if function is :modeled(model, _) and findings(model, bounds).is_unfinished {
    result.lines.has("  {unfinished_line}")
  }

  claim if function is :modeled(model, _) {
    every origin in model.origins.values() {
      if origin.escape is some(escape) and (origin.is_channel or result.outcome is not :accepted) {
        result.lines.has("  {unchecked_line(origin, escape)}")
      }
    }
  }

  claim if function is :modeled(model, _) and result.outcome is not :accepted {
    every group in model.shared_groups { result.lines.has("  {shared_line(group)}") }
  }

  match function {
    :too_large(name, line) => {
      headline = "{file_name}:{line}: {name}: inconclusive: it's too large to model"
      Report { outcome: :incomplete, lines: [headline] }
    }
    :modeled(model, mark) => {
      found = findings(model, bounds)
      headline = "{file_name}:{model.line}: {model.name}: {found.headline}"
      if found.outcome is :faulty and mark is some(reason) {
        kept = caveats(model, found.is_unfinished, is_accepted: true).map(line => "  {line}")
        return Report { outcome: :accepted, lines: ["{headline} (accepted: {reason})"] + kept }
      }

      below = found.details + caveats(model, found.is_unfinished, is_accepted: false)
      Report { outcome: found.outcome, lines: [headline] + below.map(line => "  {line}") }
    }
  }
}

pub fn summary(outcomes: [Outcome]) -> Text {
  if outcomes.is_empty() { return "No function makes a channel." }
  words: [(Outcome, Str)] = [
    (:faulty, "with a fault"),
    (:accepted, "accepted"),
    (:incomplete, "inconclusive"),
    (:safe, "with no fault found"),
    (:unchecked, "not checked"),
  ]

  parts = words.filter_map(((outcome, word)) => {
    count = outcomes.count(each => each == outcome)
    if count == 0 { none } else { "{count} {word}" }
  })

  "{outcomes.size.with_noun("function", "functions")}: {parts.join(", ")}."
}
