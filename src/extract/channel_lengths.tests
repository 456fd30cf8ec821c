import /src/check { Bounds }
import /src/search { Verdict }
import /src/snippets { model_of }

fn verdict_of(body: Str) -> Verdict {
  check.worst(check.trials(model_of(body), Bounds { workers: 3, limit: 100_000 })).verdict
}

test "two workers may both find that there's a value, when only one can have it" {
  body = `c := make(chan int, 1); c <- 1; for range $ { go func() { if len(c) > 0 { <-c } }() }`
  expect verdict_of(body.replace("$", "1")) is :safe(_)
  expect verdict_of(body.replace("$", "2")) is :stranded(_, _)
}

test "a channel that's unbuffered or nil holds nothing, and has no room" {
  setup = each(`d := c`, `d := c; d = nil`, `var d chan int`)
  question = `if len(d) != 0 || len(d) < cap(d) { return }`
  expect verdict_of("c := make(chan int); go func() \{ c <- 1 }(); {setup}; {question}; <-c")
    is :safe(_)
}

test "an unchecked channel's length stays unknown" {
  setup = each(`d := make(chan int); use(d)`, `d := other()`, `d := c; if a() { d = other() }`)
  expect verdict_of("c := make(chan int); {setup}; if len(d) > 0 \{ <-c }") is :stranded(_, _)
}

test "a length can be kept, passed on and counted with" {
  drain = each(
    `for range len(c) { <-c }`,
    `for k := len(c); k > 0; k-- { <-c }`,
    `for range make([]int, len(c)) { <-c }`,
    `func(d chan int) { for len(d) != 0 { <-d } }(c)`,
    `func() { k := len(c); defer func() { for range k { <-c } }() }()`,
  )

  expect verdict_of("c := make(chan int, n); for range 2 \{ for range n \{ c <- 1 }; {drain} }")
    is :safe(_)
}

test "a loop that waits for a length doesn't end before it's reached" {
  wait = each(
    `for len(c) < s.size { sleep() }`,
    `for cap(c)-len(c) > 0 { sleep() }`,
    `for len(c) <= s.size-1 { sleep() }`,
    `for { full := len(c) == cap(c); if full { break } }`,
    `for { n = cap(c) - len(c); if n == 0 { break } }; for range n { c <- 1 }`,
    `k := 0; for len(c) < cap(c) { k++ }; if k > 9 { return }`,
  )

  pool = `c := make(chan int, s.size); for range s.size { go func() { c <- 1 }() }`
  expect verdict_of("{pool}; {wait}; close(c)") is :safe(_)
  expect verdict_of("{pool}; {wait}; c <- 1") is :stranded(_, _)
}

test "a length is known in an open-ended loop that sizes its channel afresh" {
  expect verdict_of(`for more() { c := make(chan int, size()); if len(c) > 0 { <-c } }`) is :safe(_)
}

test "a length that decides nothing is left out of the model" {
  body = `c := make(chan int, 1); for more() { log(len(c)); if len(c) > 0 { log() }; c <- 1; <-c }`
  expect dependents(model_of(body).code).is_empty()
}
