import ./samples { value_in_go }

fn needs_for(peak: fn(Int, Int) -> Int) -> List<Need> {
  List.filled_by(9, i => Need { counts: [i / 3 + 1, i % 3 + 1], peak: peak(i / 3 + 1, i % 3 + 1) })
}

fn fitted(peak: fn(Int, Int) -> Int) -> Text { fit(needs_for(peak)).source(["a", "b"]) }

expect fitted((_, _) => 2) == "2"
expect fitted((_, b) => b) == "b"
expect fitted((a, _) => 2 * a + 1) == "2*a + 1"
expect fitted((a, b) => a + b) == "a + b"
expect fitted((a, b) => a * b) == "a*b"
expect fitted((a, b) => 2 * a * b + 1) == "2*a*b + 1"
expect fitted((a, _) => a * a) == "a*a"

// A fixed size would do for these counts, but not for larger ones.
expect fitted((a, _) => a - 1) == "a"

// One call needs `a`, and another needs `b`.
expect fit(needs_for((a, b) => max(a, b)), is_shared: true).source(["a", "b"]) == "a + b"
expect fit(needs_for((_, b) => b), is_shared: true).source(["a", "b"]) == "b"

test "a size covers every need" (peaks: [u8; 9], is_shared: Bool) {
  needs = needs_for((a, b) => peaks[3 * (a - 1) + b - 1])
  size = fit(needs, is_shared)
  expect needs.all(need => size.value(need.counts) >= need.peak)
}

type Position = Size where it <= 2
type Shape = sum(List<Position>) | product(Position, Position)

test "a size that's printed has the value that's rechecked" (
  factor: u8,
  shape: Shape,
  extra: u8,
  values: [u8; 3],
) {
  term: Term = match shape {
    :sum(parts) => :sum(parts.map(part => Size(part)))
    :product(first, second) => :product(first, second)
  }

  size = Sizing { factor, term, extra }
  names: List<Text> = ["a", "len(b)", "c.Size()"]
  counts = values.map(value => Int(value))
  expect value_in_go(size.source(names), names, counts) == size.value(counts)
}

test "a count that's an expression keeps its meaning inside a size" {
  names: List<Text> = ["n>>1", "a | b"]
  expect Sizing { term: :sum([0]) }.source(names) == "n>>1"
  expect Sizing { term: :sum([0]), factor: 2 }.source(names) == "2*(n>>1)"
  expect Sizing { term: :sum([1]), extra: 1 }.source(names) == "(a | b) + 1"
  expect Sizing { term: :product(0, 1) }.source(names) == "(n>>1)*(a | b)"
}

test "a need that grows with all three counts is their sum" {
  needs = List.filled_by(8, i => {
    counts: List<Int> = [i / 4 + 1, i / 2 % 2 + 1, i % 2 + 1]
    Need { counts, peak: counts.sum() }
  })

  expect fit(needs).source(["a", "b", "c"]) == "a + b + c"
}
