import ./snippets { model_of }

fn worst_of(body: Str, workers: Workers = 3) -> Trial {
  worst(trials(model_of(body), Bounds { workers, limit: 1_000_000 }))
}

const fan_out = `c := make(chan error); for range xs { go func() { c <- work() }() }`

test "an early return strands a worker once there are two" {
  body = fan_out + `; for i := 0; i < len(xs); i++ { if err := <-c; err != nil { return } }`
  expect worst_of(body) is Trial { counts: [2], verdict: :stranded(_, _) }
  expect worst_of(body, workers: 1).verdict is :safe(_)
}

test "loops over the same thing have the same number of rounds" {
  receive = each(
    `for range xs { <-c }`,
    `left := len(xs); for left > 0 { <-c; left-- }`,
    `all := xs; for i := range len(all) { use(i, <-c) }`,
    `for seen := 0; ; { <-c; seen++; if seen == len(xs) { break } }`,
  )

  expect worst_of("{fan_out}; {receive}").verdict is :safe(_)
}

test "loops over different things don't" {
  expect worst_of(fan_out + `; for range ys { <-c }`).verdict is :stranded(_, _)
}

test "every combination is tried once" {
  model = model_of(`c := make(chan int, n*len(xs)); for range n { for range xs { c <- 1 } }`)
  expect trials(model, Bounds { workers: 2, limit: 100_000 }).map(trial => trial.counts)
    == [[1, 1], [2, 1], [1, 2], [2, 2]]
}

test "the limit covers all of the combinations together" {
  expect worst_of(`_ = make(chan int, n+len(xs)+len(ys))`, workers: 1_000_000).verdict
    is :incomplete(:limit)
}

test "the limit covers the combinations that are lined up, too" {
  (count_total, limit) = (each(10, 50, 100), 100_000)
  model = model_of("\{ k := next(); _ = make(chan int, k) };".repeat(count_total))
  done = trials(model, Bounds { workers: 3, limit })
  lined_up = done[..done.size - 2].sum(trial => next_counts(trial.counts, 3).size * count_total)
  expect lined_up <= limit
}

test "a panic with few workers doesn't hide a stranding with more" {
  body = `c := make(chan int, n-2); for range n { go func() { c <- 1 }() }`
  expect worst_of(body, workers: 1).verdict is :panics(_, :negative_buffer, _)
  expect worst_of(body).verdict is :stranded(_, _)
}

test "a wait group can tell when to close a channel" {
  start = each(
    `var wg sync.WaitGroup; for range xs { wg.Add(1); go func() { defer wg.Done(); c <- 1 }() }`,
    `wg := &sync.WaitGroup{}; wg.Add(len(xs)); for range xs { go func() { c <- 1; wg.Done() }() }`,
    `wg := new(sync.WaitGroup); for range xs { wg.Go(func() { c <- 1 }) }`,
    `var wg sync.WaitGroup; wg.Add(1); go func(g *sync.WaitGroup) { c <- 1; g.Done() }(&wg)`,
  )

  body = "c := make(chan int); {start}; "
  expect worst_of(body + `go func() { wg.Wait(); close(c) }(); for range c {}`).verdict is :safe(_)
  expect worst_of(body + `wg.Wait(); close(c); for range c {}`).verdict is :stranded(_, _)
  expect worst_of(body + `close(c); wg.Wait()`).verdict is :panics(_, :send_on_closed, _)
}

test "a wait group's counter can't go below zero, or change by an unknown amount" {
  body = `_ = make(chan int); var wg sync.WaitGroup; `
  expect worst_of(body + `wg.Done()`).verdict is :panics(_, :negative_counter, _)
  expect worst_of(body + `k := 0; go func() { k++ }(); wg.Add(k)`).verdict
    is :incomplete(:unknown_size(1))
}

test "a branch that Go takes isn't ruled out" {
  body = each(
    `var err error; defer func() { if err != nil { <-c } }(); defer shut(&err); err = nil`,
    `type list []int; var q list; q.Fill(); if len(q) > 0 { <-c }`,
    `for i := 0; i < 2; i++ { defer func() { if i == 0 { <-c } }() }`,
    `var p *int; var box any = p; if box != nil { <-c }`,
    `switch { case true: goto on; on: fallthrough; case false: <-c }`,
  )

  expect worst_of("c := make(chan int); {body}").verdict is :stranded(_, _)
}

test "what follows a loop over batches is explored" {
  body = `
    c := make(chan int)
    go func() { for range c {} }()
    for { batch := next(); if len(batch) == 0 { break }; for range batch { c <- 1 } }
    `
  expect worst_of(body).verdict is :stranded(_, _)
  expect worst_of("{body}; close(c)").verdict is :safe(_)
}

test "a count that can't have changed still decides a test in an open-ended loop" {
  body = `c := make(chan int, n); for more() { if n > 0 { c <- 1 }; <-c }`
  expect worst_of(body).verdict is :safe(_)
}
