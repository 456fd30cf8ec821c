// What a caller knows of the results of a call that's followed.
import /src/snippets { is_sure, model_of, lines_about_f }

expect is_sure(`func() bool { return true }()`)
expect not is_sure(`func() bool { return ready() }()`)
expect not is_sure(`func() bool { if busy() { return false }; return true }()`)
expect is_sure(`func(k int) int { return k + 1 }(1) == 2`)
expect is_sure(`func() []int { return nil }() == nil`)
expect is_sure(`func() (all []int) { return nil }() == nil`)
expect is_sure(`func() chan int { return c }() == c`)
expect is_sure(`a, b := func() (int, int) { return 1, 2 }(); a < b`)
expect is_sure(`a, b := func() (x, y int) { x, y = 2, 1; return y, x }(); a < b`)
expect is_sure(`a, b := func() (int, int) { return func() (int, int) { return 1, 2 }() }(); a < b`)
expect is_sure(`func(a, b int) bool { return a < b }(func() (int, int) { return 1, 2 }())`)
expect not is_sure(`_, err := func() (int, error) { return open() }(); err == nil`)

// A deferred call can change a result only if it has a name.
expect is_sure(`func() (k int) { defer func() { k++ }(); return 1 }() == 2`)
expect is_sure(`func() int { k := 1; defer func() { k++ }(); return k }() == 1`)
expect not is_sure(`func() (err error) { defer wrap(&err); return nil }() == nil`)

// A recovered panic leaves each result as it stands.
expect is_sure(`func() int { defer func() { recover() }(); panic(1) }() == 0`)
expect is_sure(`func() (k int) { defer func() { recover() }(); k = 3; panic(1) }() == 3`)

expect is_sure(
  `func() int { defer func() { recover() }(); defer func() { panic(1) }(); return 4 }() == 4`
)

// An interface that holds a nil pointer isn't nil.
expect not is_sure(`func() any { var p *int; return p }() == nil`)

expect not is_sure(
  `_, v := func() (int, any) { return func() (int, *int) { return 0, nil }() }(); v == nil`
)

test "a channel that comes back, or is dropped, hasn't left" {
  body = each(
    `_ = func() chan int { return c }()`,
    `go func() chan int { return c }()`,
    `defer func() chan int { return c }()`,
    `func() (d chan int) { d = c; go func() { <-d }(); return d }()`,
  )

  expect model_of("c := make(chan int); {body}").origin(0).escape is none
}

test "a wait group that's returned is unchecked" {
  body = `var wg sync.WaitGroup; _ = make(chan int); func() *sync.WaitGroup { return &wg }().Wait()`
  expect model_of(body).origin(0).escape?.how == "is returned"
}

fn counts_of(call: Str) -> List<Text> {
  model_of("c := make(chan int); k := {call}; for range k \{ <-c }").counts.map(count => count.name)
}

expect counts_of(`func() int { return len(xs) }()`) == ["len(xs)"]
expect counts_of(`func() []Item { return xs }()`) == ["len(k)"]
expect counts_of(`func() int { return size() }()`) == ["k"]
expect counts_of(`func() int { if busy() { return 0 }; return size() }()`) == ["k"]

expect counts_of(`func() int { if false { return a() }; if b() { return 0 }; return a() }()`)
  == ["k"]

expect counts_of(`func() int { i := 0; walk(func() { i++ }); return i }()`) == ["k"]

expect counts_of(
  `func() int { var all []int; for { if done() { return len(all) }; all = append(all, 1) } }()`
) == ["len(all) (as of line 1)"]

test "a tally's count doesn't take the place of a number that's returned from its loop" {
  opening = each(`func() int { k := 0`, `func() (k int) { k = 0`)
  expect is_sure(opening + `; for { k++; if a() { return -1 }; if false { return k } } }() == -1`)
}

test "results are worked out in order" {
  body = `k, _ := func() (int, int) { return len(c), <-c }(); if k == 0 { <-c }`
  expect lines_about_f("func f() \{ c := make(chan int, 1); c <- 1; {body} }")
    == ["nobody is stranded on `c`"]
}

fn surely_fails(body: Str) -> Bool {
  is_sure("h(c) != nil", "func h(chan int) error \{ var err error; {body} }")
    and is_sure("h(c) != nil", "func h(chan int) (err error) \{ {body} }")
    and is_sure(
      "_, e := func() (int, error) \{ var err error; {body.replace("return ", "return 0, ")} }(); e != nil"
    )
}

test "these errors are known not to be nil" {
  failure = each(
    `errors.New("x")`,
    `fmt.Errorf("%d", 1)`,
    `Fault{1}`,
    `(&Fault{})`,
    "ErrBusy",
    "io.ErrShortWrite",
  )
  expect surely_fails("return {failure}")
  expect surely_fails("err = {failure}; return err")
  expect surely_fails("e := {failure}; return e")
}

expect surely_fails(`if err = open(); err != nil { return err }; return ErrLate`)
expect surely_fails(`err = open(); if err == nil { return ErrLate }; log(err); return err`)
expect surely_fails(`var p *Fault = check(); if p != nil { return p }; return ErrLate`)
expect surely_fails(`switch err = open(); err { case nil: return ErrLate; default: return err }`)

test "any other error may be nil" {
  body = each(
    `return io.EOF`,
    `return wrap(ErrBusy)`,
    `return state.Err`,
    `return ErrFor(1)`,
    `ErrLocal := open(); return ErrLocal`,
    `errors := other(); return errors.New("x")`,
    `if err := open(); err != nil { err = retry(); return err }; return ErrLate`,
    `if err := open(); err != nil { retry(&err); return err }; return ErrLate`,
    `if err := open(); err != nil { run(func() { err = nil }); return err }; return ErrLate`,
    `if s.err != nil { return s.err }; return ErrLate`,
    `defer func() { named = tidy() }(); return ErrLate`,
  )

  for test in ["h(c) != nil", "h(c) == nil"] {
    expect not is_sure(test, "func h(chan int) (named error) \{ {body} }")
  }
}

// What's known to be nil isn't found to be anything else.
expect is_sure(`h(c) != ErrBusy`, `func h(chan int) error { return nil }`)
expect is_sure(`err := h(c); !errors.Is(err, ErrBusy)`, `func h(chan int) error { return nil }`)
expect is_sure(`h(c) != c && h(c) == h(c)`, `func h(chan int) chan int { return nil }`)

test "a known result is found as it is, though the call may give a count in another round" {
  (kind, nothing, test): (Str, Str, Str) =
    each(("int", "0", "v == 0"), ("[]int", "nil", "v == nil"), ("[]int", "nil", "len(v) == 0"))

  // Only a call that has sent may return something.
  next = "func next(d chan int) {kind} \{ if empty() \{ return {nothing} }; d <- 1; return load() }"
  round = "{each("v :=", "v =")} next(c); if {test} \{ break }; <-c; for range v \{ c <- 1; <-c }"
  found =
    lines_about_f("func f() \{ c := make(chan int, 1); var v {kind}; for \{ {round} } }; {next}")
  expect found[0].starts_with("nobody is stranded")
}

test "a loop that waits for a result to run out can end" {
  source = `
    func f() { c := make(chan int, 1); for { k := next(c); if k == 0 { break }; for range k { c <- 1; <-c } }; <-c }
    func next(chan int) int { if few() { return 1 }; return load() }
    `
  expect lines_about_f(source)[0].starts_with("can wait forever")
}

test "an error that's returned straight after its test isn't nil, whoever else may set it" {
  expect surely_fails(
    each(
      `once.Do(func() { err = open() }); if err != nil { return err }; return ErrLate`,
      `if err = open(); err != nil { io.Log(err); return err }; go func() { err = nil }(); return ErrLate`,
    )
  )
}

expect is_sure(
  `h(c) != nil`,
  `func h(chan int) (err error) { load(&err); if err != nil { return }; return ErrLate }`,
)

test "an error that a loop compares isn't a count" {
  source = `
    func f() { c := make(chan int, 1); for err := h(c); errors.Is(err, ErrBusy); err = h(c) {} }
    func h(d chan int) error { d <- 1; <-d; if ok() { return nil }; return open() }
    `
  expect lines_about_f(source) == ["nobody is stranded on `c`"]
}
