import /src/check { Bounds }
import /src/snippets { model_of, models_of }

// How the channel `c` leaves, or "" if it doesn't.
fn way_out(body: Str) -> Text {
  model_of("c := make(chan int); {body}").origins.values()[0].escape?.how else ""
}

expect way_out(`go work(c)`) == "is passed to `work`"
expect way_out(`d := c; e, _ := d, 1; defer s.stop(e)`) == "is passed to `s.stop`"
expect way_out(`return c`) == "is returned"
expect way_out(`out = c; return`) == "is returned"
expect way_out(`s.results = c`) == "is stored in `s.results`"
expect way_out(`all[0] = c`) == "is stored in `all[0]`"
expect way_out(`global = c`) == "is stored in `global`"
expect way_out(`requests <- c`) == "is sent over a channel"
expect way_out(`p := &c`) == "has its address taken"
expect way_out(`use(Job{done: c})`) == "is used in `done: c`"
expect way_out(`group.Go(func() error { c <- 1; return nil })`) == "is used by a function value"

test "no other way out is missed" {
  body = each(
    `use(&c)`,
    `use((<-chan int)(c))`,
    `use(map[chan int]bool{c: true})`,
    `seen[c] = true`,
    `list = append(list, c)`,
    `var box any = c; use(box.(chan int))`,
    `var box any = c; switch v := box.(type) { default: use(v) }`,
    `use(func() chan int { return c }())`,
    `use(func() { go func() { close(c) }() })`,
    `go func(d chan int) { use(d) }(c)`,
    `func(all ...chan int) { <-all[0] }(c)`,
    `select { case other <- c: default: }`,
    `for _, d := range []chan int{c} { <-d }`,
    `panic(c)`,
    `send := func() { c <- 1 }; use(send)`,
    `send := func() { c <- 1 }; use(func() { send() })`,
    `send := func() { c <- 1 }; send = other; send()`,
    `var walk func(); walk = func() { c <- 1; walk() }; walk()`,
  )

  expect way_out(body) != ""
}

test "a channel is unchecked if a worker's copy of its variable could go stale" {
  body = each(
    `go func() { <-c }(); c = nil`,
    `go func() { c = nil }()`,
    `for { c = other; go func() { <-c }() }`,
    `defer func() { c = nil }(); go func() { <-c }()`,
    `for range xs { d := c; defer close(d) }`,
    `again: d := c; defer func() { <-d }(); if more() { goto again }`,
  )

  expect way_out(body).starts_with("is in a variable that changes")
}

test "ordinary uses don't count as leaving" {
  body = each(
    `use(len(c), cap(c), c == nil, <-c); _ = c`,
    `type job struct{ c int }; use(job{c: 1})`,
    `go func(to chan<- int) { to <- 1 }(c); c = nil`,
    `for range xs { d := c; go func() { <-d }() }`,
    `again: func() { d := c; defer close(d) }(); defer func() { <-c }(); if more() { goto again }`,
    `defer close(c); again: if more() { goto again }; d := c; defer close(d)`,
    `{ c := 1; use(c) }`,
    `use(func(c chan int) { <-c })`,
  )

  expect way_out(body) == ""
}

test "nothing is left in the code of a channel that leaves" {
  code = model_of(`c := make(chan int); go work(c); <-c; close(c)`).code
  expect code.all(instruction => match instruction.action {
    :make_channel(_, _, _) | :close(_) => false
    :select(cases, _) => cases.all(case => case.channel is :unknown)
    else => true
  })
}

test "a channel that leaves is still known not to be nil, so nobody is said to wait on it" {
  body =
    `c, d := make(chan int), make(chan int); use(c); if c == nil { select { case <-c: case <-d: } }`
  expect check.passes(model_of(body), Bounds { workers: 1, limit: 10_000 })
}

test "a function value is modeled apart from the function that it's in" {
  models = models_of(`c := make(chan int); handle(func() { d := make(chan int); c = d })`)
  expect models.map(model => (model.name, model.origins.values().map(origin => origin.name)))
    == [("f", ["c"]), ("f.func1", ["d"])]
  expect models.all(model => model.origins.all((_, origin) => origin.escape is not none))
}

test "a helper's channel is unchecked if it leaves in any call" {
  calls = each(`fresh(true); fresh(false)`, `fresh(false); fresh(true)`)
  helper = `fresh := func(share bool) { c := make(chan int); if share { use(c) }; <-c }`
  model = model_of("{helper}; {calls}")
  expect model.origins.values().map(origin => origin.escape?.how) == ["is passed to `use`"]
}

test "a wait group can leave too" {
  model = model_of(`_ = make(chan int); var wg sync.WaitGroup; go work(&wg); wg.Wait()`)
  expect model.origin(1).escape?.how == "is passed to `work`"
  expect not model.code.any(instruction => instruction.action is :wait(_))
}

test "a wait group that's copied isn't taken for the original" {
  body = `_ = make(chan int); var wg sync.WaitGroup; go func(g sync.WaitGroup) { g.Done() }(wg)`
  expect model_of(body).origin(1).escape is not none
}

test "a local channel that goes wrong never passes, however it's declared and used" {
  declaration = each(
    `c := make(chan int)`,
    `type queue chan int; c := make(queue)`,
    `c := make(Queue)`,
    `k, c := 1, (make(other.Queue[int], 0))`,
    `var c = make(other.Queue)`,
    `var c other.Queue; c = make(other.Queue)`,
    `var c chan int`,
    `var forgotten chan int; c := forgotten`,
  )

  use = each(
    `go func() { c <- 1 }()`,
    `use(<-c)`,
    `select { case <-(c): }`,
    `close(c); close(c)`,
    `for range c {}; close(c)`,
  )

  model = model_of("_ = make(chan int); {declaration}; {use}")
  trials = check.trials(model, Bounds { workers: 1, limit: 10_000 })
  expect check.worst(trials).verdict is (:stranded(_, _) | :panics(_, _, _))
}

test "a channel that may be set out of sight isn't taken for one that's never made" {
  setting =
    each(`c = other`, `open(&c)`, `once.Do(func() { c = other })`, `c = <-all`, `c, _ = open()`)
  model = model_of("_ = make(chan int); var c chan int; {setting}; d := c; <-d")
  expect check.passes(model, Bounds { workers: 1, limit: 10_000 })
}
