// A list that nothing has changed has the same length in each loop over it, wherever it came from.
import /src/snippets { report_on_body }

// They wait for their workers, or an open-ended loop around them would pile those up without end.
const workers = `c := make(chan int); var wg sync.WaitGroup; `
  + `for _, x := range LIST { wg.Go(func() { c <- x }) }`

const sound_pool = workers + `; for i := 0; i < len(LIST); i++ { <-c }; wg.Wait()`
const leaky_pool = workers + `; for range len(LIST) { if <-c > 0 { break } }; wg.Wait()`

// Each is an open-ended loop that runs ADD, and what comes after it.
const filling_loops: List<Text> = [
  `for more() { ADD }; REST`,
  `for { if done() { break }; ADD }; REST`,
  `for { ADD; if done() { break } }; REST`,
  `for more() { if done() { break }; if odd() { continue }; ADD; if full() { break } }; REST`,
  `for i := 0; ; i++ { if i == n { break }; if odd() { ADD } else { ADD; ADD } }; REST`,
  `for { _, ok := <-input; if !ok { break }; ADD }; REST`,
  `read: for { select { case <-ctx.Done(): break read; default: }; ADD }; REST`,
  `read: for { switch { case done(): break read }; ADD }; REST`,
  `out: switch { default: for { if done() { break out }; ADD } }; REST`,
  `for { if done() { goto out }; ADD; if full() { break } }; log(); out: REST`,
  `once: for range 1 { for { if done() { continue once }; ADD } }; REST`,
  `for { if done() { break }; for range 2 { ADD } }; REST`,
  "read: for more() \{\nfor \{ if done() \{ break read }; ADD; if full() \{ break } } }; REST",
  `func() { for { if done() { return }; ADD } }(); REST`,
  `func() { defer func() { recover() }(); for { if done() { panic(1) }; ADD } }(); REST`,
  `defer func() { REST }(); for { func() { ADD }(); if done() { return } }`,
]

// The loop is on line 2. Its list has one count, which passes a sound pool and mends a leaky one.
fn check_filled(body: Str, list: Str) {
  count = "len({list}) (as of line 2)"
  expect report_on_body(body.replace("REST", sound_pool).replace("LIST", list)).lines
    == ["a.go:1: f: nobody is stranded on `c`, with {count} from 1 to 2"]

  line = body.cut_text("REST").0.count("\n") + 1
  expect report_on_body(body.replace("REST", leaky_pool).replace("LIST", list)).lines
    .has("  remedy: give `c`, made at line {line}, a buffer of {count}")
}

test "a filled list's length is one count, however its loop is left and wherever that is" {
  around = each(`$`, `for range 2 { $ }`, `for again() { $ }`)
  filling = filling_loops[each(0..filling_loops.size)].replace("ADD", "\ntodo = append(todo, 1)")
  check_filled("var todo []int\n{around.replace("$", filling)}", "todo")
}

test "a filled list's length is one count, however its items are added" {
  (list, add) = each(
    ("todo", `todo = append(todo, batch()...)`),
    ("todo", `todo, n = append(todo, 1), n+1`),
    ("todo", `longer := append(todo, 1); todo = longer`),
    ("todo", `todo = insert(todo, 1)`),
    ("todo", `push(&todo)`),
    ("s.todo", `s.todo = append(s.todo, 1)`),
    ("seen", `seen[next()] = true`),
  )

  filling = filling_loops[each(0..4)].replace("ADD", "\n{add}")
  check_filled("var todo []int; seen := map[int]bool\{}\n{filling}", list)
}

test "a list keeps its length between two changes" {
  body = each(
    `for more() { xs = next(); REST }`,
    `for range 2 { decode(&xs); REST }`,
    `for len(xs) > 0 { REST; xs = next() }`,
    `for i := 0; i < len(xs); i++ { xs = grow(xs) }; REST`,
  )

  headline = report_on_body(body.replace("REST", sound_pool).replace("LIST", "xs")).lines[0]
  expect headline.starts_with("a.go:1: f: nobody is stranded")
}

test "what a loop sets isn't made a count just because the variable once sized something" {
  body = `c := make(chan int, n); for range 2 { n = next(); if n == 0 { <-c } }`
  expect report_on_body(body).lines[0].starts_with("a.go:1: f: can wait forever")
}

test "what's known of a variable at a break is still known after it" {
  body = `
    c := make(chan int)
    var err error
    for { if err = try(); err == nil { break } }
    if err != nil { <-c }
    `
  expect report_on_body(body).lines == ["a.go:1: f: nobody is stranded on `c`"]
}

test "a list keeps its length though workers read it, if only the function itself changes it" {
  body = each(
    `REST; xs = nil`,
    `go func() { use(xs) }(); for { if done() { break }; xs = append(xs, next()) }; REST`,
    `for more() { xs = next(); REST }`,
    `sort.Slice(xs, func(i, j int) bool { return less(xs, i, j) }); xs = unique(xs); REST`,
  )

  pool = sound_pool.replace("LIST", "xs").replace("c <- x", "c <- xs[0]")
  expect report_on_body(body.replace("REST", pool)).lines[0]
    .starts_with("a.go:1: f: nobody is stranded")
}

test "a list that may change between two loops has no one length" {
  body = each(
    `go func() { xs = xs[1:] }(); SENDS; RECEIVES`,
    `p := &xs; SENDS; *p = nil; RECEIVES`,
    `drop := keep(func() { xs = nil }); SENDS; drop(); RECEIVES`,
    `go func() { SENDS; RECEIVES }(); xs = nil`,
  )

  loops = body
    .replace("SENDS", `for range xs { go func() { c <- 1 }() }`)
    .replace("RECEIVES", `for range xs { <-c }`)

  expect report_on_body("c := make(chan int); {loops}").lines[0].starts_with("a.go:1: f: can ")
}

test "a loop that waits for a channel still has its rounds counted" {
  counting = each(
    `for { <-tick; k++; xs = append(xs, 1); if k == 2 { break } }`,
    `var got []int; for { if _, ok := <-d; !ok { break }; got = append(got, 1) }; k = len(got)`,
  )

  setup = `k, d := 0, make(chan int, 2); d <- 1; d <- 1; close(d)`
  expect report_on_body("{setup}; {counting}; if k != 2 \{ d <- 1 }").lines
    == ["a.go:1: f: nobody is stranded on `d`"]
}
