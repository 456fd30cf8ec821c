import ./samples { value_in_go }

fn needs_for(peak: fn(Int, Int) -> Int) -> List<Need> {
  List.filled_by(9, i => Need { counts: [i / 3 + 1, i % 3 + 1], peak: peak(i / 3 + 1, i % 3 + 1) })
}

fn fitted(peak: fn(Int, Int) -> Int) -> Text { fit(needs_for(peak)).source(["a", "b"]) }

expect fitted((_, _) => 2) == "2"
expect fitted((_, b) => b) == "b"
expect fitted((a, _) => 2 * a + 1) == "2*a + 1"
expect fitted((a, b) => a + b) == "a + b"
expect fitted((a, b) => a * b) == "a*b"
expect fitted((a, b) => 2 * a * b + 1) == "2*a*b + 1"
expect fitted((a, _) => a * a) == "a*a"

// A fixed size would do for these counts, but not for larger ones.
expect fitted((a, _) => a - 1) == "a"

// One call needs `a`, and another needs `b`.
expect fitted((a, b) => max(a, b)) == "a + b"
expect fitted((a, b) => max(a, 2 * b)) == "a + 2*b"
expect fitted((a, b) => min(a, b)) == "a + b"

// Counts that multiply each other share one term.
expect fitted((a, b) => a * b + a) == "2*a*b"
expect fitted_up_to(3, counts => counts[0] * counts[2] + 2 * counts[1]) == "a*c + 2*b"

test "a size covers every need" (peaks: [u8; 9]) {
  needs = needs_for((a, b) => peaks[3 * (a - 1) + b - 1])
  size = fit(needs)
  expect needs.all(need => size.value(need.counts) >= need.peak)
}

type Position = Size where it <= 2
type Product = List<Position> where 1 <= it.size <= 4

test "a size that's printed has the value that's rechecked" (
  shape: List<(u8, Product)>,
  extra: u8,
  values: [u8; 3],
) {
  terms = shape.map(((factor, parts)) => Term { factor, counts: parts.map(part => Size(part)) })
  size = Sizing { terms, extra }
  names: List<Text> = ["a", "len(b)", "c.Size()"]
  counts = values.map(value => Int(value))
  expect value_in_go(size.source(names), names, counts) == size.value(counts)
}

test "a count that's an expression keeps its meaning inside a size" {
  names: List<Text> = ["n>>1", "a | b"]
  expect Sizing { terms: [Term { counts: [0] }] }.source(names) == "n>>1"
  expect Sizing { terms: [Term { factor: 2, counts: [0] }] }.source(names) == "2*(n>>1)"
  expect Sizing { terms: [Term { counts: [1] }], extra: 1 }.source(names) == "(a | b) + 1"
  expect Sizing { terms: [Term { counts: [0, 1] }] }.source(names) == "(n>>1)*(a | b)"
}

test "a need that grows with all three counts is their sum" {
  needs = List.filled_by(8, i => {
    counts: List<Int> = [i / 4 + 1, i / 2 % 2 + 1, i % 2 + 1]
    Need { counts, peak: counts.sum() }
  })

  expect fit(needs).source(["a", "b", "c"]) == "a + b + c"
}

const letters: List<Text> = ["a", "b", "c"]

// A need for every combination of three counts.
fn needs_up_to(workers: Int, peak: fn([Int]) -> Int) -> List<Need> {
  List.filled_by(Size(workers * workers * workers), i => {
    counts: List<Int> = [i / workers / workers + 1, i / workers % workers + 1, i % workers + 1]
    Need { counts, peak: peak(counts) }
  })
}

fn fitted_up_to(workers: Int, peak: fn([Int]) -> Int) -> Text {
  fit(needs_up_to(workers, peak)).source(letters)
}

fn times(factor: Int, term: Str) -> Text {
  if factor == 1 { term } else { "{factor}*{term}" }
}

// The need is worked out from its text, and the size has to be the same text.
fn is_given_back(workers: Int, need: Str) -> Bool {
  fitted_up_to(workers, counts => value_in_go(need, letters, counts)) == need
}

test "a sum of multiples of counts is given as just that" {
  factors = [each(0, 1, 2, 5), each(0, 1, 3), each(0, 1, 2)]
  var parts = List<Text>()
  for i, factor in factors {
    if factor > 0 { parts.push(times(factor, letters[i])) }
  }

  if each(false, true) or parts.is_empty() { parts.push("4") }
  expect is_given_back(each(2..=4), parts.join(" + "))
}

test "a product of counts is given as just that" {
  product = each("a*b", "a*c", "b*c", "a*b*c", "b*b", "c*c*c", "a*a*c", "a*b*b*c")
  expect is_given_back(each(2..=4), times(each(1, 2, 3), product))
}

test "for the larger of two counts, their sum is given" {
  (first, second) = each((0, 1), (0, 2), (1, 2))
  expect fitted_up_to(each(2..=4), counts => max(counts[first], counts[second]))
    == "{letters[first]} + {letters[second]}"
}

// What nested and successive loops need, with a factor for each set of counts.
fn nested_need(factors: [Position], counts: [Int]) -> Int {
  var total = 0
  for set, factor in factors {
    var term: Int = factor
    for i, count in counts {
      if (set >> i) & 1 == 1 { term *= count }
    }

    total += term
  }

  total
}

test "a size for any nest of loops is still enough with far larger counts" (
  factors: [Position; 8],
  larger: [u8; 3],
) {
  size = fit(needs_up_to(each(2, 3), counts => nested_need(factors, counts)))
  counts = larger.map(count => Int(count) + 1)
  expect size.value(counts) >= nested_need(factors, counts)
}

test "a size names just the counts that the need changes with" (
  peaks: [u8; 27],
  matters: [Bool; 3],
) {
  needs = needs_up_to(3, counts => {
    steps = List.filled_by(3, i => if matters[i] { counts[i] - 1 } else { 0 })
    peaks[9 * steps[0] + 3 * steps[1] + steps[2]]
  })

  source = fit(needs).source(letters)
  for i, name in letters {
    changes = needs.any(need => {
      var lowered = copy need.counts
      lowered[i] = 1
      needs.any(other => other.counts == lowered and other.peak != need.peak)
    })

    expect source.contains(name) == changes
  }
}
