// Buffer sizes that may depend on a model's counts. A fixed size that's enough for three workers
// would strand a fourth, so a buffer whose need grows gets a size such as `len(sizes)`.

// Counts are named by their positions in the model.
pub type Term = sum(List<Size>) | product(Size, Size)

// Stands for `factor * term + extra`.
pub data Sizing { factor: Int = 1, term: Term = :sum([]), extra: Int = 0 }

pub fn Sizing.fixed(size: Int) -> Sizing { Sizing { extra: size } }

fn Term.value(self, counts: [Int]) -> Int {
  match self {
    :sum(parts) => parts.sum(part => counts[part])
    :product(first, second) => counts[first] * counts[second]
  }
}

pub fn Sizing.value(self, counts: [Int]) -> Int { @factor * @term.value(counts) + @extra }

// The counts that it's written with.
pub fn Sizing.counts(self) -> Set<Size> {
  match @term {
    :sum(parts) => Set.of(parts)
    :product(first, second) => Set.of([first, second])
  }
}

const operators = ascii_set("+-*/%&|^<>")

// A count may be named by an expression such as `n>>1`, and `2*n>>1` isn't twice that.
fn as_operand(name: Str) -> Text {
  if name.find_in(operators) is none { name } else { "({name})" }
}

// As a Go expression.
pub fn Sizing.source(self, names: [Text]) -> Text {
  if @factor == 1 and @term is :sum([only]) and @extra == 0 { return names[only] }
  operands = names.map(name => as_operand(name))
  factor = if @factor == 1 { "" } else { "{@factor}*" }
  var parts: List<Text> = match @term {
    :sum(counts) => counts.map(count => "{factor}{operands[count]}")
    :product(first, second) => ["{factor}{operands[first]}*{operands[second]}"]
  }

  if @extra != 0 or parts.is_empty() { parts.push("{@extra}") }
  parts.join(" + ")
}

// The most values that a channel held, with these counts.
pub data Need { counts: List<Int>, peak: Int }

// The simplest come first.
fn terms(count_total: Size) -> List<Term> {
  var found = List.filled_by(count_total, i => Term.sum([Size(i)]))
  for first in 0..count_total {
    for second in first..count_total {
      if first != second { found.push(:sum([first, second])) }
      found.push(:product(first, second))
    }
  }

  if count_total > 2 { found.push(:sum(List.filled_by(count_total, i => Size(i)))) }
  found
}

fn spread(numbers: [Int]) -> Int { (numbers.max() else 0) - (numbers.min() else 0) }

// A line through this term that covers every need. Nothing is subtracted, since Go would panic on a
// negative size when a count is 0.
fn line_through(take term: Term, needs: [Need]) -> Sizing? {
  run = spread(needs.map(need => term.value(need.counts)))
  if run == 0 { return none }
  factor = spread(needs.map(need => need.peak)).ceil_div(run)
  shortfall = try needs.map(need => need.peak - factor * term.value(need.counts)).max()
  Sizing { factor, term, extra: max(shortfall, 0) }
}

// Whether two needs differ though all of their other counts are the same.
pub spec fn changes_with(needs: [Need], position: Size) -> Bool {
  any one in needs {
    any other in needs {
      position < one.counts.size
        and position < other.counts.size
        and one.peak != other.peak
        and other.counts[..position] == one.counts[..position]
        and other.counts[position + 1..] == one.counts[position + 1..]
    }
  }
}

// The counts that can change the need, while the others stay as they are.
fn deciding_counts(needs: [Need]) -> Set<Size> {
  var found = Set<Size>(), peaks = Map<(Size, List<Int>), Int>()
  for need in needs {
    for i in 0..need.counts.size {
      others = need.counts[..i] + need.counts[i + 1..]
      if peaks.get_or_insert((i, others), need.peak) != need.peak { found.put(i) }
    }
  }

  found
}

// The tightest size that covers every need. It's only a guess about other counts. One that several
// calls share has the counts of them all, since `a + 2` only covers a call that needs `b` up to 3.
pub fn fit(needs: [Need], is_shared: Bool = false) -> Sizing {
  require not needs.is_empty() and needs.all(need => need.counts.size == needs[0].counts.size)

  // **No count is left out,** since a fixed number can't stand in for one beyond those tried.
  claim every position: Size {
    if changes_with(needs, position) { result.counts().has(position) }
  }

  if needs.all(need => need.peak == needs[0].peak) { return Sizing.fixed(needs[0].peak) }
  required = if is_shared { deciding_counts(needs) } else { Set<Size>() }
  lines = terms(needs[0].counts.size)
    .filter_map(term => line_through(term, needs))
    .filter(line => line.counts().has_all(required))
  lines.min_by(line => needs.sum(need => line.value(need.counts)))
    else panic("needs that differ have different counts")
}
