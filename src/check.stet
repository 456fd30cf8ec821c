// Searches a model once for each combination of small counts.
import ./code { Site }
import ./model { Model }
import ./search { Verdict }
import ./space { Budget }

pub type Workers = Int where it >= 1

pub data Bounds {
  workers: Workers,            // Each count is tried from 1 to this.
  limit: Int,                  // The work for all of the searches together.
  largest_buffer: Int = 1000,  // The most that a remedy tries.
}

// One search, with a value for each of the model's counts.
pub data Trial { counts: List<Int>, verdict: Verdict }

pub fn Trial.has_made(self, site: Site) -> Bool {
  @verdict is :safe(usage) and usage.has_made(site)
}

spec fn has_raised(found: [List<Int>], counts: [Int], raised: Int) -> Bool {
  any next in found {
    next.size == counts.size and every i, count in counts {
      next[i] == count + if i == raised { 1 } else { 0 }
    }
  }
}

// The combinations that have one count raised by one.
fn next_counts(counts: [Int], workers: Workers) -> List<List<Int>> {
  claim every i, count in counts {
    if count < workers { has_raised(result, counts, i) }
  }

  var found = List<List<Int>>()
  for i, count in counts {
    if count >= workers { continue }
    var larger = copy counts
    larger[i] += 1
    found.push(larger)
  }

  found
}

// Tries the combinations with the smallest sums first. Stops after a trial that strands a goroutine
// or runs out of work.
pub fn trials(model: Model, bounds: Bounds) -> List<Trial> {
  // If every trial is safe, they began with the smallest counts, and went on to every next one.
  claim result.size > 0 and result[0].counts == List.filled(model.counts.size, 1)
  claim if result.all(trial => trial.verdict is :safe(_)) {
    every trial in result {
      every next in next_counts(trial.counts, bounds.workers) {
        result.any(other => other.counts == next)
      }
    }
  }

  // Each verdict is what a search said about the model with those counts.
  claim every trial in result {
    any search.search(code, _) returned verdict {
      code == model.code_for(trial.counts) and verdict == trial.verdict
    }
  }

  claim every trial in result {
    if trial.verdict is :safe(_) { search.is_clear(model.code_for(trial.counts)) }
  }

  var budget = Budget { left: bounds.limit }, done = List<Trial>()
  var waiting = Set.of([List.filled(model.counts.size, 1)])
  while done.size < waiting.size {
    invariant waiting.size > 0 and waiting.key_at(0) == List.filled(model.counts.size, 1)
    invariant done.size <= waiting.size
    invariant every i in 0..done.size { done[i].counts == waiting.key_at(i) }
    invariant every trial in done {
      every next in next_counts(trial.counts, bounds.workers) { waiting.has(next) }
    }

    counts = copy waiting.key_at(done.size)
    verdict = search.search(model.code_for(counts), edit budget)
    is_last = verdict is (:stranded(_, _) | :incomplete(:limit))
    done.push(Trial { counts, verdict })
    if is_last { break }
    waiting.extend(next_counts(counts, bounds.workers))

    // Those take memory too. If this overspends, the next search says that the limit was reached.
    budget.left -= counts.size * counts.size
  }

  done
}

pub spec fn are_in_range(counts: [Int], model: Model, bounds: Bounds) -> Bool {
  counts.size == model.counts.size and every count in counts { 1 <= count <= bounds.workers }
}

// Raising one count at a time leads from the smallest counts to any others.
proof fn none_is_skipped(done: [Trial], counts: [Int], workers: Workers) {
  require every count in counts { 1 <= count <= workers }
  require done.size > 0 and done[0].counts.size == counts.size
  require every count in done[0].counts { count == 1 }
  require every trial in done {
    every i, count in trial.counts {
      if count < workers { has_raised(done.map(other => other.counts), trial.counts, i) }
    }
  }

  claim any trial in done { trial.counts == counts }
  decreases counts.sum()

  if counts.find_where(count => count > 1) is some(i) {
    none_is_skipped(done, counts.with_item_at(i, counts[i] - 1), workers)
  }
}

pub fn passes(model: Model, bounds: Bounds) -> Bool {
  claim result == every trial in trials(model, bounds) { trial.verdict is :safe(_) }

  // **Every combination.** It passes only if the code is clear with each count from 1 to the bound.
  claim every counts: List<Int> {
    if result and are_in_range(counts, model, bounds) { search.is_clear(model.code_for(counts)) }
  }

  done = trials(model, bounds)
  prove every counts: List<Int> {
    if done.all(trial => trial.verdict is :safe(_)) and are_in_range(counts, model, bounds) {
      any trial in done { trial.counts == counts }
    }
  } by {
    none_is_skipped(done, counts, bounds.workers)
  }

  done.all(trial => trial.verdict is :safe(_))
}

table seriousness(verdict: Verdict) -> Int {
  :safe(_)         => 0
  :incomplete(_)   => 1
  :panics(_, _, _) => 2
  :stranded(_, _)  => 3
}

// The first of the most serious trials.
pub fn worst(all: [Trial]) -> read Trial {
  claim any trial in all { identical(trial, result) }
  claim (result.verdict is :safe(_)) == all.all(trial => trial.verdict is :safe(_))
  claim (result.verdict is :stranded(_, _)) == all.any(trial => trial.verdict is :stranded(_, _))
  claim if result.verdict is :incomplete(_) {
    all.all(trial => trial.verdict is not :panics(_, _, _))
  }

  all.min_by(trial => -seriousness(trial.verdict)) else panic("there's always one trial")
}
