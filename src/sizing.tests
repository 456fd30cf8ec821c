fn needs_for(peak: fn(Int, Int) -> Int) -> List<Need> {
  List.filled_by(9, i => Need { counts: [i / 3 + 1, i % 3 + 1], peak: peak(i / 3 + 1, i % 3 + 1) })
}

fn fitted(peak: fn(Int, Int) -> Int) -> Text { fit(needs_for(peak)).source(["a", "b"]) }

expect fitted((_, _) => 2) == "2"
expect fitted((_, b) => b) == "b"
expect fitted((a, _) => 2 * a + 1) == "2*a + 1"
expect fitted((a, b) => a + b) == "a + b"
expect fitted((a, b) => a * b) == "a*b"
expect fitted((a, _) => a * a) == "a*a"

// A fixed size would do for these counts, but not for larger ones.
expect fitted((a, _) => a - 1) == "a"

test "a size covers every need" (peaks: [u8; 9]) {
  needs = needs_for((a, b) => peaks[3 * (a - 1) + b - 1])
  size = fit(needs)
  expect needs.all(need => size.value(need.counts) >= need.peak)
}
