// Buffer sizes that may depend on a model's counts. A fixed size that's enough for three workers
// would strand a fourth, so a buffer whose need grows gets a size such as `len(sizes)`.
import graph

// A factor times some counts, which are named by their positions in the model.
pub data Term { factor: Int = 1, counts: List<Size> }

// Stands for the sum of its terms and `extra`.
pub data Sizing { terms: List<Term> = [], extra: Int = 0 }

pub fn Sizing.fixed(size: Int) -> Sizing { Sizing { extra: size } }

fn product_of(positions: [Size], counts: [Int]) -> Int {
  var product = 1
  for position in positions { product *= counts[position] }
  product
}

fn Term.value(self, counts: [Int]) -> Int { @factor * product_of(@counts, counts) }

pub fn Sizing.value(self, counts: [Int]) -> Int { @terms.sum(term => term.value(counts)) + @extra }

// The counts that it's written with.
pub fn Sizing.counts(self) -> Set<Size> {
  claim every term in @terms {
    every count in term.counts { result.has(count) }
  }

  Set.of(@terms.flat_map(term => term.counts))
}

const number_operators = ascii_set("+-*/%&|^<>")

// A count may be named by an expression such as `n>>1`, and `2*n>>1` isn't twice that. A size is
// only printed, so unlike in extract/rename.stet, needless parentheses do no harm. And a count is a
// number, so it isn't made by `==` or `!`.
fn as_factor(name: Str) -> Text {
  if name.find_in(number_operators) is none { name } else { "({name})" }
}

// As a Go expression.
pub fn Sizing.source(self, names: [Text]) -> Text {
  if @terms is [Term { factor: 1, counts: [only] }] and @extra == 0 { return names[only] }
  var parts = @terms.map(term => {
    product = term.counts.map(count => as_factor(names[count])).join("*")
    if term.factor == 1 { product } else { "{term.factor}*{product}" }
  })

  if @extra != 0 or parts.is_empty() { parts.push("{@extra}") }
  parts.join(" + ")
}

// The most values that a channel held, with these counts.
pub data Need { counts: List<Int>, peak: Int }

// Whether two needs differ though all of their other counts are the same.
pub spec fn changes_with(needs: [Need], position: Size) -> Bool {
  any one in needs {
    any other in needs {
      position < one.counts.size
        and position < other.counts.size
        and one.peak != other.peak
        and other.counts[..position] == one.counts[..position]
        and other.counts[position + 1..] == one.counts[position + 1..]
    }
  }
}

// The counts that can change the need, while the others stay as they are.
fn deciding_counts(needs: [Need]) -> List<Size> {
  require not needs.is_empty()
  claim every position in 0..needs[0].counts.size {
    if changes_with(needs, position) { result.has(position) }
  }

  var found = List<Size>()
  for position in 0..needs[0].counts.size {
    if is_deciding(needs, position) { found.push(position) }
  }

  found
}

fn is_deciding(needs: [Need], position: Size) -> Bool {
  claim if changes_with(needs, position) { result }

  var peaks = Map<(List<Int>, List<Int>), Int>()
  for at, need in needs {
    invariant every done in needs[..at] {
      peaks.get((copy done.counts[..position], copy done.counts[position + 1..])) == done.peak
    }

    others = (copy need.counts[..position], copy need.counts[position + 1..])
    if peaks.get_or_insert(others, need.peak) != need.peak { return true }
  }

  false
}

fn lowered(take counts: List<Int>, positions: [Size]) -> List<Int> {
  for position in positions { counts[position] -= 1 }
  counts
}

// Whether raising one of two counts adds more to the need when the other is higher, as it does for
// nested loops. That's also true of the smaller of two counts, which their sum covers.
fn do_multiply(peaks: Map<List<Int>, Int>, first: Size, second: Size) -> Bool {
  peaks.any((counts, peak) => {
    without_first = peaks.get(lowered(counts, [first])) else return false
    without_second = peaks.get(lowered(counts, [second])) else return false
    without_both = peaks.get(lowered(counts, [first, second])) else return false
    peak - without_first > without_second - without_both
      and peak > min(counts[first], counts[second])
  })
}

// Sorts counts into the groups that multiply each other.
fn groups_of(needs: [Need], counts: [Size]) -> List<List<Size>> {
  claim every count in counts { result.any(group => group.has(count)) }

  peaks = Map.of(needs, need => (need.counts, need.peak))
  partners = Map.of(counts, count => {
    (count, counts.filter(other => other != count and do_multiply(peaks, count, other)))
  })

  counts
    .group_by(count => graph.reachable([count], each => copy partners[each]).keys().min())
    .values()
}

// The needs in which every other count is 1.
fn along(needs: [Need], varied: [Size]) -> List<Need> {
  needs.filter(
    need => need.counts.count(count => count > 1) == varied.count(at => need.counts[at] > 1)
  )
}

fn spread(numbers: [Int]) -> Int { (numbers.max() else 0) - (numbers.min() else 0) }

// The product of these counts, with a factor that makes it rise as far as the needs do.
fn keeping_up(needs: [Need], counts: [Size]) -> Term {
  run = spread(needs.map(need => product_of(counts, need.counts)))
  Term { counts, factor: max(spread(needs.map(need => need.peak)).ceil_div(run), 1) }
}

// Adds what these terms lack to cover every need. Nothing is subtracted, since Go would panic on a
// negative size when a count is 0.
fn covering(needs: [Need], take terms: List<Term>) -> Sizing {
  claim result.terms == old terms

  var size = Sizing { terms }
  for need in needs { size.extra += max(need.peak - size.value(need.counts), 0) }
  size
}

// The tightest term for one count by itself. A power above its square has to match the needs.
fn power_of(needs: [Need], count: Size) -> Term {
  claim result.counts.has(count)

  own = along(needs, [count])
  top = own.max_by(need => need.counts[count]) else panic("a deciding count has been raised")
  var higher: List<Size> = [count, count, count]
  while product_of(higher, top.counts) <= top.peak {
    term = keeping_up(own, higher)
    if own.all(need => term.value(need.counts) == need.peak) { return term }
    higher.push(count)
  }

  (line, square) = (keeping_up(own, [count]), keeping_up(own, [count, count]))
  if room_with(own, square) < room_with(own, line) { square } else { line }
}

fn room_with(needs: [Need], term: Term) -> Int {
  size = covering(needs, [term])
  needs.sum(need => size.value(need.counts))
}

// It keeps up with each of these counts by itself, and with all of them together.
fn term_for(needs: [Need], group: [Size]) -> Term {
  claim every count in group { result.counts.has(count) }

  powers = group.map(count => power_of(needs, count))
  var term = keeping_up(along(needs, group), powers.flat_map(power => power.counts))
  for power in powers { term.factor = max(term.factor, power.factor) }
  term
}

// A size that covers every need. It's only a guess about other counts.
pub fn fit(needs: [Need]) -> Sizing {
  require not needs.is_empty() and needs.all(need => need.counts.size == needs[0].counts.size)

  // **No count is left out,** since a fixed number can't stand in for one beyond those tried.
  claim every position: Size {
    if changes_with(needs, position) { result.counts().has(position) }
  }

  deciding = deciding_counts(needs)
  terms = groups_of(needs, deciding).map(group => term_for(needs, group))
  prove every count in deciding { terms.any(term => term.counts.has(count)) }
  covering(needs, terms)
}
