import ./snippets { model_of }

fn advice_for(body: Str, limit: Size = 1_000_000, largest_buffer: Int = 50) -> Advice {
  model = model_of(body)
  bounds = Bounds { workers: 3, limit, largest_buffer }
  trials = check.trials(model, bounds)
  :stranded(schedule, waiting) = check.worst(trials).verdict else panic("not stranded")
  advise(model, bounds, schedule, waiting)
}

fn sizes_for(body: Str) -> List<Text> {
  :enlarge(remedy) = advice_for(body) else panic("no remedy")
  names = remedy.model.counts.map(count => count.name)
  remedy.buffers
    .map((site, size) => "{remedy.model.origin(site).name}: {size.source(names)}")
    .sorted()
}

const first_wins = `c := make(chan int); for range xs { go func() { c <- 1 }() }; <-c`

expect sizes_for(first_wins) == ["c: len(xs)"]

test "one worker needs one place, whatever other counts there are" {
  body = `c := make(chan int); go func() { c <- 1 }(); for range n { if bad() { return } }; <-c`
  expect sizes_for(body) == ["c: 1"]
}

test "a fixed buffer that's too small is replaced" {
  body = `c := make(chan int, 2); for range n { go func() { c <- 1; c <- 2 }() }`
  expect sizes_for(body) == ["c: 2*n"]
}

test "results and errors may both need a buffer" {
  body = `
    results, errs := make(chan int), make(chan error)
    for range xs { go func() { if err := work(); err != nil { errs <- err } else { results <- 1 } }() }
    for range xs { select { case <-results: case <-errs: return } }
    `
  expect sizes_for(body) == ["errs: len(xs)", "results: len(xs)"]
}

test "a semaphore that's only stuck behind another channel is left alone" {
  body = `
    turns, c := make(chan int, 1), make(chan int)
    for range 3 { go func() { turns <- 1; c <- 1; <-turns }() }
    `
  expect sizes_for(body) == ["c: 3"]
}

test "a buffer saves a signal that would be dropped" {
  offer = `select { case c <- 1: default: }`
  worker = each(offer, "for again := true; again; again = more() \{ {offer} }")
  expect sizes_for("c := make(chan int); go func() \{ {worker} }(); <-c") == ["c: 1"]
}

test "no buffer helps an endless sender, or a receiver whose channel is never closed" {
  worker = each(`for { c <- 1 }`, `for range c {}`)
  expect advice_for("c := make(chan int); go func() \{ {worker} }()") is :still_faulty([_])
}

test "a buffer that would bring on a panic isn't recommended" {
  expect advice_for(`c := make(chan int); go func() { c <- 1; close(c); close(c) }()`)
    is :still_faulty([_])
}

test "the largest buffer that's allowed can be recommended" {
  expect advice_for(first_wins, largest_buffer: 3) is :enlarge(_)
}

test "senders with no receiver get a remedy just when one of the allowed buffers holds them all" {
  (senders, largest_buffer) = (each(1..=5), each(1, 2, 3, 4, 5, 1 << 56))
  body = "c := make(chan int); for range {senders} \{ go func() \{ c <- 1 }() }"
  expect (advice_for(body, largest_buffer: largest_buffer) is :enlarge(_))
    == (senders <= largest_buffer)
}

test "nothing is recommended if the recheck can't be finished" {
  expect advice_for(first_wins, limit: 300) is :unconfirmed
}

test "a size that only suits fewer workers isn't confirmed" {
  model = model_of(first_wins)
  buffers = Map.of_pairs([(Size(0), Sizing.fixed(1))])
  expect Remedy.confirm(model, Bounds { workers: 2, limit: 100_000 }, buffers) is not none
  expect Remedy.confirm(model, Bounds { workers: 3, limit: 100_000 }, buffers) is none
}

test "a need that outgrows the largest buffer isn't met by a fixed size" {
  body = `c := make(chan int); for range n { go func() { c <- 1 }() }; for range n - 1 { <-c }`
  expect sizes_for(body) == ["c: n"]
  expect advice_for(body, largest_buffer: 2) is :unconfirmed
}
