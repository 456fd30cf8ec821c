import /src/snippets { model_of, lines_about_f }

const declarations = `
  type Pool struct { wg sync.WaitGroup; ptr *sync.WaitGroup; in *Pool; all []sync.WaitGroup }
  type Embedding struct{ sync.WaitGroup }
  type Own struct{}
  func (Own) Add(int) {}; func (Own) Done() {}; func (Own) Wait() {}
  func (p *Pool) group() *sync.WaitGroup { return p.ptr }
  func newPool(Config) *Pool { return nil }
  func finish(g *sync.WaitGroup) { g.Done() }
  func await(g *sync.WaitGroup) { g.Wait() }
  func send(g *sync.WaitGroup, c chan int) { c <- 1; g.Done() }
  func sendFar(g *Group, c chan int) { c <- 1; g.Done() }
  func sendIn(q *Pool, c chan int) { c <- 1; q.wg.Done() }
  func sendCopy(t Far, c chan int) { c <- 1; t.wg.Done() }
  var global sync.WaitGroup
  `

const parameters = `p *Pool, e *Embedding, s *Far, own Own, wg *sync.WaitGroup, from chan *sync.WaitGroup, x any, n int`

fn lines_for(body: Str) -> List<Text> {
  lines_about_f("func f({parameters}) \{ c := make(chan int); {body} }\n{declarations}")
}

fn is_named(lines: [Text]) -> Bool { lines.any(line => line.ends_with(", is shared")) }

fn hangs(body: Str) -> Bool {
  lines = lines_for(body)
  lines[0].starts_with("can strand a worker") and not is_named(lines)
}

fn passes(body: Str) -> Bool { lines_for(body) == ["nobody is stranded on `c`"] }

// Each has a statement that comes first, and then the wait group.
const followed: List<(Text, Text)> = [
  ("", "p.wg"),
  ("", "p.ptr"),
  ("", "p.in.in.wg"),
  ("", "(&p.wg)"),
  ("", "(*wg)"),
  ("", "e"),
  ("", "global"),
  ("alias := &p.wg", "alias"),
  ("var q Pool", "q.wg"),
  ("q := newPool(config)", "q.wg"),
  ("p.ptr = new(sync.WaitGroup)", "p.ptr"),
  ("p.wg = sync.WaitGroup\{}", "p.wg"),
]

const others: List<(Text, Text)> = [
  ("", "p.all[n]"),
  ("", "p.group()"),
  ("", "(<-from)"),
  ("", "x.(*sync.WaitGroup)"),
  ("g := p.group()", "g"),
  ("g := <-from", "g"),
  ("var g *sync.WaitGroup = other()", "g"),
]

const waits: List<Text> = [
  `$.Wait()`,
  `func() { defer $.Wait() }()`,
  `func() { $.Wait() }()`,
  `d := make(chan int); go func() { $.Wait(); close(d) }(); <-d`,
]

const worker = `$.Add(1); go func() { c <- 1; $.Done() }()`

test "a known wait group that's waited for is followed, or named" {
  all = followed + others
  at = each(0..all.size)
  (first, group) = all[at]
  wait = waits[each(0..waits.size)]
  stuck = "{first}; {worker}; {wait}; <-c".replace("$", group)
  expect if at < followed.size { hangs(stuck) } else { is_named(lines_for(stuck)) }
  expect is_named(lines_for("{first}; {wait}".replace("$", group)))
}

test "a sound pool passes, with nothing unchecked" {
  (first, group) = followed[each(0..followed.size)]
  expect passes(
    "{first}; {worker}; go func() \{ $.Wait(); close(c) }(); for range c \{}".replace("$", group)
  )
}

test "the calls may be in helpers and literals, under other names" {
  expect hangs(
    each(
      `p.wg.Add(1); go send(&p.wg, c); p.wg.Wait()`,
      `s.wg.Add(1); go send(&s.wg, c); s.wg.Wait()`,
      `s.wg.Add(1); go sendFar(s.wg, c); s.wg.Wait()`,
      `s.wg.Add(1); go sendCopy(*s, c); s.wg.Wait()`,
      `p.in.wg.Add(1); go sendIn(p.in, c); p.in.wg.Wait()`,
      `var q Pool; q.wg.Add(1); go sendIn(&q, c); q.wg.Wait()`,
      `wg.Add(1); go func() { c <- 1; finish(wg) }(); await(wg)`,
      `e.Add(1); go send(&e.WaitGroup, c); e.Wait()`,
      `s.wg.Add(1); go func(g *Group) { c <- 1; g.Done() }(&s.wg); s.wg.Wait()`,
      `work := func(g *Group) { c <- 1; g.Done() }; s.wg.Add(1); go work(&s.wg); s.wg.Wait()`,
      `g := &s.wg; s.wg.Add(1); go func() { c <- 1; g.Done() }(); g.Wait()`,
    ) + "; <-c"
  )
}

test "passing on the struct that holds a wait group doesn't let it out" {
  (group, between) = each(
    ("p.wg", "use(p); p.start(); go p.run()"),
    ("q.wg", "use(&q)"),
    ("q.in.wg", "use(&q, &q.in)"),
    ("s.wg", "use(s, &s); s.n++; s.all[0] = 1"),
    ("e", "use(e)"),
  )

  expect hangs("var q Pool; {worker}; {between}; $.Wait(); <-c".replace("$", group))
}

test "a wait group that leaves is named by its first wait, and holds nobody up" {
  leak = each(`use(&$)`, `later(func() { $.Done() })`, `s.other = &$`, `$.Go(task)`, `use($.Done)`)
  group = each("p.wg", "s.wg", "global")
  expect lines_for("{worker}; {leak}\n$.Wait()\n$.Wait(); <-c".replace("$", group)) == [
    "nobody is stranded on `c`",
    "unchecked: wait group `{group}`, waited for at line 2, is shared",
  ]
}

test "a wait group whose Wait is passed on is named" {
  expect is_named(lines_for(each(`wait := p.wg.Wait; wait()`, `once.Do(wg.Wait)`)))
}

test "what may not be a wait group is neither followed nor named" {
  expect passes(
    each(
      `s.cmd.Wait()`,
      `s.wg.Add(1); s.wg.Wait()`,
      `s.wg.Go(func() {}); s.wg.Wait()`,
      `s.job.Add(1); <-s.job.Done(); s.job.Wait()`,
      `s.set.Add("a"); s.set.Wait(); s.set.Done()`,
      `own.Add(1); own.Wait(); own.Done()`,
      `io.Add(1); io.Wait(); io.Done()`,
    )
  )
}

test "a wait group that the function doesn't wait for isn't named" {
  expect passes(each(`p.wg.Done()`, `p.wg.Add(1); use(&p.wg)`, `later(func() { p.wg.Wait() })`))
}

test "each struct has its own wait group" {
  stage = `st.wg.Add(1); go func() { for range in {}; st.wg.Done() }(); go func() { st.wg.Wait(); close(out) }()`
  round = "st, in, out := &Pool\{}, last, make(chan int); {stage}; last = out"
  rounds = each("\{ {round} }; \{ {round} }", "for range 2 \{ {round} }")
  expect lines_for("last := c; {rounds}; close(c); <-last") is [only]
    and only.starts_with("nobody is stranded")
}

test "a wait group that's followed isn't nil" {
  expect passes(`if p.ptr != nil { p.ptr.Add(1) }; if p.ptr != nil { p.ptr.Done(); p.ptr.Wait() }`)
}

test "a helper isn't followed for a wait group that isn't" {
  helper = `func work(g *sync.WaitGroup) { defer g.Done(); <-make(chan int) }`
  expect lines_about_f("func f(wg *sync.WaitGroup) \{ wg.Add(1); go work(wg) }; {helper}")
    .is_empty()
  waiting = "func f(s *Far) \{ s.wg.Add(1); go work(&s.wg); s.wg.Wait() }; {helper}"
  expect lines_about_f(waiting)[0] == "can strand a worker"
}

test "a local wait group that's returned is only named once" {
  body = `g := func() *sync.WaitGroup { var own sync.WaitGroup; return &own }(); g.Wait()`
  expect lines_for(body)[1..]
    == ["unchecked: wait group `own`, made at line 1, is returned at line 1"]
}

test "a wait group is known in a map's entry whose key is from another file" {
  entry =
    `func() { var g sync.WaitGroup; d := make(chan int); g.Go(func() { d <- 1 }); g.Wait(); <-d }`
  routes = each(
    `map[string]func(){http.MethodPost: $}`,
    `map[Op]Route{opAdd: {run: $}}`,
    `Server{routes: map[string]map[string]func(){a.B: {a.C: wrap($)}}}`,
  )

  model = model_of("use({routes.replace("$", entry)})")
  expect model.code.any(instruction => instruction.action is :wait(_))
}
