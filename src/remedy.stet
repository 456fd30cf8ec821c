// Looks for larger buffers that strand nobody.
//
// The channels that goroutines were stranded on are first given very large buffers. If that helps,
// it also shows how much of them was used, which suggests a size. Only a size that then passes the
// whole check again is recommended.
import ./check { Bounds, Trial }
import ./code { Direction, Site }
import ./model { Model }
import ./schedule { Schedule }
import ./sizing { Need, Sizing }

pub type Buffers = Map<Site, Sizing>

pub type Remedy {
  pub readonly model: Model,
  pub readonly bounds: Bounds,
  pub readonly buffers: Buffers,
}
  // **Rechecked.** Nothing can be recommended that hasn't passed the check with these very sizes.
  claim check.passes(@model.with_buffers(@buffers), @bounds)

pub fn Remedy.confirm(model: Model, bounds: Bounds, buffers: Buffers) -> Remedy? {
  claim (result is not none) == check.passes(model.with_buffers(buffers), bounds)
  claim if result is some(remedy) {
    remedy.model == model and remedy.bounds == bounds and remedy.buffers == buffers
  }

  if not check.passes(model.with_buffers(buffers), bounds) { return none }
  Remedy { model, bounds, buffers }
}

pub type Advice =
  | enlarge(Remedy)
  | no_channel                // Nobody is waiting on a channel that could be enlarged.
  | still_faulty(List<Site>)  // Even the largest buffers on these don't help.
  | unconfirmed               // A recheck failed or couldn't be finished.

// The channels that the stranded goroutines want to use in this direction.
fn awaited(schedule: Schedule, waiting: [Size], direction: Direction) -> List<Site> {
  waiting.flat_map(position => {
    :select(cases, _) = schedule.end.instruction(schedule.code, position).action else return []
    cases.filter_map(case => {
      :object(id) = schedule.end.value(position, case.channel) else return none
      if case.direction == direction { schedule.end.objects[id].site() } else { none }
    })
  })
}

// Senders come first. A buffer only helps a receiver whose sender gave up, in a select's default.
fn suspects(schedule: Schedule, waiting: [Size], tried: Buffers) -> List<Site> {
  senders = awaited(schedule, waiting, :send).filter(site => not tried.has(site))
  if not senders.is_empty() { return senders }
  awaited(schedule, waiting, :receive).filter(site => not tried.has(site))
}

// Returns none if the need outgrows the largest buffer with some of the counts.
fn suggested_size(site: Site, safe_trials: [Trial], largest: Int) -> Sizing? {
  needs = safe_trials.map(trial => {
    :safe(usage) = trial.verdict else panic("every trial was safe")
    Need { counts: trial.counts, peak: usage.peak(site) }
  })

  // A sender that fills any buffer says nothing about the size that's needed.
  if needs.all(need => need.peak > largest) { return Sizing.fixed(1) }
  if needs.any(need => need.peak > largest) { return none }
  sizing.fit(needs)
}

// Leaves alone each channel that doesn't need to change.
fn trimmed(take remedy: Remedy) -> Remedy {
  claim result.model == (old remedy).model and result.bounds == (old remedy).bounds

  for site in remedy.buffers.keys() {
    if remedy.buffers.size == 1 { break }
    fewer = remedy.buffers.filter((other, _) => other != site)
    if Remedy.confirm(remedy.model, remedy.bounds, fewer) is some(smaller) { remedy = smaller }
  }

  remedy
}

// Starts from a schedule that strands the goroutines in `waiting`.
pub fn advise(model: Model, bounds: Bounds, schedule: Schedule, waiting: [Size]) -> Advice {
  // The recheck was of this model, and went as far as the check that found the fault.
  claim if result is :enlarge(remedy) { remedy.model == model and remedy.bounds == bounds }

  var large = Buffers(), more = suspects(schedule, waiting, large)
  if more.is_empty() { return :no_channel }
  while not more.is_empty() {
    for site in more { large[site] = Sizing.fixed(bounds.largest_buffer) }
    trials = check.trials(model.with_buffers(large), bounds)
    match check.worst(trials).verdict {
      :stranded(next, still_waiting) => more = suspects(next, still_waiting, large)
      :panics(_, _, _) => break
      :incomplete(_) => return :unconfirmed
      :safe(_) => {
        var sizes = Buffers()
        for site, _ in large {
          sizes[site] = suggested_size(site, trials, bounds.largest_buffer) else return :unconfirmed
        }

        remedy = Remedy.confirm(model, bounds, sizes) else return :unconfirmed
        return :enlarge(trimmed(remedy))
      }
    }
  }

  :still_faulty(large.keys())
}
