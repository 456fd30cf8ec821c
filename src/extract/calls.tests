// Which calls of helpers are followed, and what happens inside them.
import /src/snippets { is_sure, lines_about_f }

const helpers = `
  func send(out chan int) { out <- 1 }
  func put[T any, U any](out chan T, v U) { out <- v }
  func (*S) send(out chan int) { out <- 1 }
  func (*T) other(out chan int) { out <- 1 }
  func relay(out chan int, rest ...any) { send(out) }
  func ping(out chan int) { go pong(out) }
  func pong(out chan int) { go ping(out) }
  func bodiless(out chan int)
  `

fn lines_for(body: Str, more: Str = "") -> List<Text> {
  lines_about_f("func (s *S) f(t *S) \{ c := make(chan int); {body} }; {more}\n{helpers}")
}

test "a helper that's given a local channel is followed" {
  timing = each("", "go ", "defer ")
  call = each(
    "send(c)",
    "(send)(c)",
    "put(c, 1)",
    "put[int](c, 1)",
    "put[int, int](c, 1)",
    "s.send(c)",
    "relay(c)",
    "relay(c, 1, 2)",
    "relay(c, all...)",
    "send(make(chan int))",
    `func() { s.send(c) }()`,
  )

  expect lines_for("{timing}{call}").any(line => line.contains(" to send on "))
}

test "a channel is still passed to any other call" {
  (call, name): (Str, Str) = each(
    ("t.send(c)", "t.send"),
    ("s.inner.send(c)", "s.inner.send"),
    ("s.other(c)", "s.other"),
    (`{ s := t; s.send(c) }`, "s.send"),
    ("send := other(); send(c)", "send"),
    ("bodiless(c)", "bodiless"),
    ("relay(outside, c)", "relay"),
    ("relay(outside, &c)", "relay"),
    ("ping(c)", "ping"),
    ("go s.f(c)", "s.f"),
  )

  ["not checked", line] = lines_for(call) else panic("it was checked")
  expect line.contains("is passed to `{name}` at line")
}

test "a channel that a helper lets out is unchecked at that line, at any depth" {
  (way, how): (Str, Str) = each(
    ("s.out = d", "is stored in `s.out`"),
    ("all <- d", "is sent over a channel"),
    ("use(d)", "is passed to `use`"),
    (`use(func() { send(d) })`, "is used by a function value"),
  )

  chain = "func a(d chan int) \{ go b(d) }; func b(d any) \{ defer z(d) }\nfunc z(d any) \{ {way} }"
  expect lines_for("a(c); <-c", chain)
    == ["not checked", "unchecked: `c`, made at line 1, {how} at line 2"]
}

test "a pointer to a local wait group is enough" {
  body = "var wg sync.WaitGroup; wg.Add(1); go work({each("&wg", "p")}); wg.Wait()"
  work = `func work(g *sync.WaitGroup) { if ok() { g.Done() } }`
  expect lines_for(body.replace("go ", "p := &wg; go "), work)[0] == "can wait forever"
}

test "a helper that's given nothing local isn't followed" {
  expect lines_for("stop(outside); <-c", `func stop(chan int) { os.Exit(1) }`)[0]
    == "can wait forever"
  expect lines_for("stop(c); <-c", `func stop(chan int) { os.Exit(1) }`)
    == ["nobody is stranded on `c`"]
}

// Each call has its own variables, and runs its own deferred calls.
expect is_sure(`next(c, next(c, 1)) == 3`, `func next(_ chan int, k int) int { k++; return k }`)
expect is_sure(`h(c) == 2`, `func h(chan int) (k int) { defer func() { k++ }(); return 1 }`)

expect is_sure(
  `h(c, 7, 8) == 2 && h(c) == 0`,
  `func h(_ chan int, all ...int) int { return len(all) }`,
)

test "a panic in a helper goes as far as a call that recovers" {
  more = `func fall(chan int) { panic(1) }; func (*S) rescue(chan int) { recover() }`
  expect lines_for("go send(c); fall(c); <-c", more) == ["nobody is stranded on `c`"]
  expect lines_for("defer s.rescue(c); go send(c); fall(c); <-c", more)[0] == "can strand a worker"
}

test "the limit on size is for the whole model" {
  chain = List.filled_by(40, i => "func h{i}(d chan int) \{ h{i + 1}(d); h{i + 1}(d) }")
  expect lines_for("h0(c)", chain.join("; ")) == ["inconclusive: it's too large to model"]
}

const stages = `
  func gen() <-chan img.Image { out := make(chan img.Image); go func() { out <- load(); close(out) }(); return out }
  func (s *S) gen() <-chan img.Image { return gen() }
  func (s *S) open() (out <-chan img.Image, err error) { return s.gen(), nil }
  func of[T any](v T) chan T { return gen() }
  func same[C ~<-chan E, E any](in C) C { return in }
  type Stream <-chan img.Image
  func stream() Stream { return gen() }
  `

test "a channel that a helper returns is checked, though the types around it aren't known" {
  source = each(
    "c := gen()",
    "c := s.gen()",
    "var c, _ = s.open()",
    "d := of(other()); c := d",
    "c := same(gen())",
    "c := stream()",
  )

  expect lines_about_f("func (s *S) f() \{ {source}; for range c \{} }\n{stages}")
    == ["nobody is stranded on `out`"]
  expect lines_about_f("func (s *S) f() \{ {source}; _ = c }\n{stages}")[0] == "can strand a worker"
}

test "a result that `go` or `defer` drops is never received from" {
  expect lines_about_f("func f() \{ {each("go", "defer")} gen() }\n{stages}")[0]
    == "can strand a worker"
}

test "a helper's channel that leaves is only listed if there's a report anyway" {
  expect lines_about_f("func f() \{ use(gen()) }\n{stages}").is_empty()
  expect lines_about_f("func f() any \{ _ = make(chan int); return gen() }\n{stages}")[1]
    == "unchecked: `out`, made at line 2, is returned at line 1"
}

test "a function gets a report for a helper that's only given its wait group" {
  source = `
    func f() { var wg sync.WaitGroup; wg.Add(1); go work(&wg); wg.Wait() }
    func work(g *sync.WaitGroup) { defer g.Done(); c := make(chan int, 1); c <- 1 }
    `
  expect lines_about_f(source) == ["nobody is stranded on `c`"]
}

// Neither the zero value of a type parameter nor an error that holds a nil pointer need be nil.
expect not is_sure(`zero[int](c) == nil`, `func zero[T any](chan int) any { var v T; return v }`)

expect not is_sure(
  `wrap(c) == nil`,
  `func find(chan int) *Fault { return nil }; func wrap(d chan int) error { p := find(d); return p }`,
)

test "one call's channel is checked though another's leaves" {
  unchecked = "unchecked: `out`, made at line 2, is passed to `use` at line 1"
  expect lines_about_f("func f() \{ use(gen()); for range gen() \{}; use(gen()) }\n{stages}")
    == ["nobody is stranded on `out`", unchecked]

  found = lines_about_f("func f() \{ gen(); use(gen()) }\n{stages}")
  expect found.has("stranded: worker 1 waits forever at line 2 to send on `out`")
  expect found.last() == unchecked
}

test "a channel is local though it's only made later, or never" {
  body = each(
    `d := outside; for range 2 { go send(d); d = c }`,
    `d := outside; defer func() { relay(d) }(); d = c`,
    `var d chan int; go relay(d)`,
  )

  expect lines_for(body).any(line => line.contains(" to send on "))
}

test "a length that a helper reads is a step, if it changes in the middle of the caller's test" {
  source = `
    func size(d chan int) int { return len(d) }
    func f() {
      c := make(chan int, 1); go func() { c <- 1 }()
      if size(c) < size(c) { c <- 1 }
    }
    `
  expect lines_about_f(source).has("3. line 1: f finds that `c` holds 0 of 1")
}

test "a channel leaves whichever of a call's results it is" {
  (use, how): (Str, Str) = each(
    ("use(pair(c))", "is passed to `use`"),
    ("go relay(pair(c))", "is passed to `relay`"),
    ("return pair(c)", "is returned"),
    ("all = append(pair(c))", "is used in `pair(c)`"),
  )

  expect lines_for(use, `func pair(d chan int) (any, any) { return nil, d }`)
    == ["not checked", "unchecked: `c`, made at line 1, {how} at line 1"]
}

test "what a deferred call puts in a named result is returned, whatever the return says" {
  source = each(
    `func f() (d chan int) { c := make(chan int); defer func() { d = c }(); return nil }`,
    `func f() { h(make(chan int)) }; func h(chan int) (g *sync.WaitGroup) { defer func() { g = new(sync.WaitGroup) }(); return nil }`,
  )

  expect lines_about_f(source).any(line => line.ends_with("is returned at line 1"))
}
