// A worker that can never move again is reported just when the program can go on for ever.
import /src/snippets { report_on_body }

// Nobody receives from `c`.
fn lines_for(body: Str) -> List<Text> {
  report_on_body("c, d := make(chan int), make(chan int, 1); go func() \{ c <- 1 }(); {body}").lines
}

test "a loop that may exit is reported just as it is without the exit" {
  service = each(
    `for { if err := serve(); err != nil { EXIT } }`,
    `var err error; for { err = serve(); if err != nil { log(); EXIT } }`,
    `var err error; for { if err != nil { EXIT }; err = serve() }`,
    `for { select { case <-tick: work(); case <-ctx.Done(): EXIT } }`,
    `for { for _, x := range xs { if bad(x) { EXIT } } }`,
    `for { for more() { if bad() { EXIT } }; if worse() { EXIT } }`,
    `for { switch serve() { case 1: EXIT; case 2: continue; default: break } }`,
    `k := 0; for { if bad() { k++ }; if k > 3 { EXIT } }`,
    `for { if n > 0 && bad() { EXIT } }`,
    `for { if bad() { EXIT }; go func() { work() }() }`,
    `must := func() { if bad() { EXIT } }; for { must() }`,
    `again: if bad() { EXIT }; goto again`,
  )

  body = each(`$`, `go func() { $ }()`, `func() { $ }()`).replace("$", service)
  found = lines_for(body.replace("EXIT", each(`log.Fatal(1)`, `panic(1)`)))
  expect found[0] == "a.go:1: f: can strand a worker"
  expect found == lines_for(body.replace("EXIT", "log()"))
}

test "a program can go on for ever, whatever it does on its way to an exit" {
  body = each(
    `for { if bad() { close(d); os.Exit(1) } }`,
    `for { if bad() { os.Exit(1) }; d <- 1; <-d }`,
    `for { if ok() { continue }; os.Exit(1) }`,
    `die := func() { os.Exit(1) }; for { if bad() { die() } }`,
    `go func() { log.Fatal(<-d) }(); for { if bad() { d <- 1 } }`,
    `go func() { for { if bad() { d <- 1; return } } }(); log.Fatal(<-d)`,
    `for { if bad() { d <- 1 }; if len(d) > 0 { os.Exit(1) } }`,
    `for more() { d <- 1; <-d }; os.Exit(0)`,
    `for more() { d <- 1; <-d }; close(d); close(d)`,
    `close(d); for { if bad() { d <- 1 } }`,
    `go func() { log.Fatal(<-d) }(); for { for range 3 { if bad() { d <- 1 } } }`,
    `die := func() { os.Exit(1) }; for { if bad() { die(); return } }`,
    `next: for { for more() { func() {}(); if ok() { continue next } }; close(d); os.Exit(1) }`,
    `for len(d) == 0 { sleep() }; os.Exit(0)`,
    `on := true; for on { for more() { if late() { os.Exit(1) } }; if bad() { os.Exit(1) } }`,
    `running := true; for running { if bad() { os.Exit(1) } }`,
    `for more() { if serving() { for { if bad() { close(d); os.Exit(1) } } } }; os.Exit(0)`,
  )

  expect lines_for(body)[0] == "a.go:1: f: can strand a worker"
}

test "nobody is stranded in a program that's bound to end" {
  ending = each(
    `os.Exit(0)`,
    `for { log.Fatal(serve()) }`,
    `for { if a() { os.Exit(0) } else { os.Exit(1) } }`,
    `for { for more() { work() }; os.Exit(0) }`,
    `for range n { go func() { for more() { if late() { os.Exit(1) } }; os.Exit(0) }() }`,
    `quit := true; for { if quit { os.Exit(0) } }`,
    `err := start(); if err == nil { <-c }; for { if err != nil { os.Exit(1) }; err = serve() }`,
    `for i := 0; ; i++ { <-tick; if i == 3 { os.Exit(0) } }`,
    `for { if ok() { break }; if late() { os.Exit(1) } }; os.Exit(0)`,
    `for more() { func() { work() }(); go func() { work() }() }; os.Exit(0)`,
    `defer func() { os.Exit(0) }(); for { if ok() { return }; if late() { os.Exit(1) } }`,
    `d <- 1; for { full := len(d) > 0; if full { os.Exit(0) } }`,
    `e := make(chan int); go func() { log.Fatal(<-e) }(); for { for range 3 { e <- 1 } }`,
    `for range n { d <- 1; <-d }; os.Exit(0)`,
  )

  // A busy worker can't keep the function from getting its turn.
  other = each("", `go func() { for { d <- 1; <-d } }();`, `go func() { for { work() } }();`)
  expect lines_for("{other} {ending}")[0].starts_with("a.go:1: f: nobody is stranded")
}

test "a worker that's heard on the way to an exit can still move" {
  body = `for { if bad() { log.Fatal(<-c) } }`
  expect lines_for(body)[0].starts_with("a.go:1: f: nobody is stranded")
}

test "a worker isn't blamed for a future that the search can't follow" {
  (rest, headline) = each(
    (`k := 0; go func() { k++ }(); _ = make(chan int, k); <-c`, "inconclusive"),
    (`close(c); _ = make(chan int, n-9)`, "can panic"),
  )

  expect lines_for("for more() \{ d <- 1; <-d }; {rest}")[0].starts_with("a.go:1: f: {headline}")
}
