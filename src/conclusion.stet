// Checks a model, and decides what its report is to say.
import ./check { Bounds, Trial }
import ./machine { Panic }
import ./model { Model, Origin }
import ./remedy { Advice }
import ./schedule { Schedule }
import ./search { Gap }

// The counts are those of the trial that it comes from.
pub type Conclusion =
  | unchecked
  | safe
  | unmade(Origin)  // It would be safe, but no count that was tried makes this channel.
  | incomplete(counts: List<Int>, Gap)
  | panics(counts: List<Int>, Schedule, Panic, is_unfinished: Bool)
  | stranded(counts: List<Int>, Schedule, waiting: List<Size>, Advice)

pub spec fn has_checked_channel(model: Model) -> Bool {
  any origin in model.origins.values() { origin.is_channel and origin.escape is none }
}

// With counts, the code that makes a channel may need larger ones than were tried.
spec fn makes_every_channel(model: Model, bounds: Bounds) -> Bool {
  model.counts.is_empty() or every site, origin in model.origins {
    if origin.is_channel and origin.escape is none {
      any trial in check.trials(model, bounds) { trial.has_made(site) }
    }
  }
}

pub spec fn is_cleared(model: Model, bounds: Bounds) -> Bool {
  has_checked_channel(model) and check.passes(model, bounds) and makes_every_channel(model, bounds)
}

fn first_unmade(model: Model, trials: [Trial]) -> Origin? {
  for site, origin in model.origins {
    if origin.is_checked_channel() and not trials.any(each => each.has_made(site)) { return origin }
  }

  none
}

pub fn of(model: Model, bounds: Bounds) -> Conclusion {
  if not model.origins.any((_, origin) => origin.is_checked_channel()) { return :unchecked }
  trials = check.trials(model, bounds)
  trial = check.worst(trials)
  match trial.verdict {
    :safe(_) => {
      if model.counts.is_empty() { return :safe }
      if first_unmade(model, trials) is some(origin) { :unmade(origin) } else { :safe }
    }
    :incomplete(gap) => :incomplete(trial.counts, gap)
    :panics(schedule, reason, _) => {
      is_unfinished = trials.any(each => each.verdict.has_reached_limit())
      :panics(trial.counts, schedule, reason, is_unfinished)
    }
    :stranded(schedule, waiting) =>
      :stranded(trial.counts, schedule, waiting, remedy.advise(model, bounds, schedule, waiting))
  }
}
