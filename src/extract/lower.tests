import /src/parser { Parser }
import /src/search
import /src/space { Budget }

// Runs the instructions just as they were written, in a function that has made `c`.
fn strands(body: Str) -> Bool {
  file = Parser.parse("package p\nfunc f() (err error) \{\nc := make(chan int)\n{body}\n}")
  var budget = Budget { left: 100_000 }
  match search.search(lower(file, file.top_level[0]).draft.code, edit budget) {
    :safe(_) => false
    :stranded(_, _) => true
    :panics(_, _, _) | :incomplete(_) => panic("neither safe nor stranded")
  }
}

// Whether the body receives from `c` exactly this many times, on every path.
fn receives(times: Int, body: Str) -> Bool {
  not strands("go func() \{ for range {times} \{ c <- 1 } }()\n{body}")
}

expect receives(1, `<-c`) and not receives(2, `<-c`) and not receives(0, `<-c`)
expect receives(3, `use(<-c + <-c, []int{<-c})`)
expect receives(1, `if false && <-c > 0 || true { <-c }`)
expect receives(3, `for i := 5; i >= 0; i -= 2 { <-c }`)
expect receives(3, `for i := 1; i <= 3; i++ { <-c }`)
expect receives(2, `for i := 2; i > 0; i-- { <-c }`)
expect receives(2, `low, high := 2, 5; for range min(low, high) { <-c }`)
expect receives(5, `low, high := 2, 5; for range max(low, high) { <-c }`)
expect receives(2, `turns := make(chan int, 2); for range cap(turns) { <-c }`)
expect receives(1, `d, e := c, make(chan int); if d == c { <-c }; if e == c { <-c }`)
expect receives(1, `xs := []int{1}; if xs != nil { <-c }`)
expect receives(2, `for i := range 5 { if i == 1 { continue }; if i == 3 { break }; <-c }`)
expect receives(2, `outer: for range 2 { for { <-c; continue outer } }`)
expect receives(2, `i := 0; again: <-c; i++; if i < 2 { goto again }`)
expect receives(2, `n := 1; switch n { case 0, 1: <-c; fallthrough; default: <-c; case 2: <-c }`)
expect receives(1, `switch x.(type) { case int: <-c; default: <-c }`)
expect receives(2, `a, b := 1, 2; a, b = b, a; for range a { <-c }`)
expect receives(1, `func(from <-chan int) { <-from; return }(c)`)
expect receives(1, `defer func() { <-c }(); if failed() { return }`)
expect receives(1, `defer func() { if err != nil { <-c } }(); if err == nil { <-c }; return err`)
expect receives(1, `verbose := flag(); if verbose { <-c }; if !verbose { <-c }`)
expect not receives(1, `if s.verbose { <-c }; if !s.verbose { <-c }`)

expect strands(`go func() { c <- 1 }(); select { case <-c: case <-time.After(d): }`)
expect not strands(`go func() { select { case c <- 1: case <-ctx.Done(): } }()`)
expect not strands(`go func() { select { case c <- 1: default: } }()`)
expect strands(`go func() { c <- 1 }(); select {}`)
expect strands(`go func() { for range c {} }(); c <- 1`)
expect not strands(`go func() { for range c {} }(); defer close(c); c <- 1`)
expect not strands(`go close(c); for { if _, ok := <-c; !ok { break } }`)

test "a slice's length is followed" {
  two = each(
    `xs := []other.Size{small, large}`,
    `xs := make([]int, 2, 9)`,
    `var xs []int; xs = append(xs, 1); xs = append(xs, xs...)`,
    `xs := []int{1, 2, 3}[1:]`,
    `xs := items[1:3]`,
  )

  expect receives(2, "{two}; for range xs \{ <-c }")
}

test "a named literal that's only called is followed" {
  expect receives(3, `take := func(k int) { for range k { <-c } }; take(1); defer take(2)`)
  expect strands(`work := func() { c <- 1 }; go work(); go work(); <-c`)
}

test "helpers that double at every level are refused" {
  helpers = List.filled_by(40, i => "h{i + 1} := func() \{ h{i}(); h{i}() }")
  expect strands("h0 := func() \{ <-c }; {helpers.join("; ")}; h40()") fails TooLarge {}
}

test "nobody is left waiting when the program ends" {
  stop = each(`panic(err)`, `os.Exit(1)`, `log.Fatalf("%v", err)`, `t.Fatal(err)`)
  expect receives(1, "if failed() \{ {stop}; return }; <-c")
}

test "a panic that's recovered only ends its function" {
  expect strands(`go func() { defer func() { recover() }(); if bad() { panic(1) }; c <- 1 }(); <-c`)
  expect strands(`go func() { runtime.Goexit(); c <- 1 }(); <-c`)
}

test "a panic or a Goexit can end more than one call, and a named function can recover" {
  worker = each(
    `defer func() { recover() }(); must := func() { panic(1) }; must()`,
    `rescue := func() { recover() }; defer rescue(); panic(1)`,
    `quit := func() { runtime.Goexit() }; quit()`,
  )

  expect strands("go func() \{ {worker}; c <- 1 }(); <-c")
}

test "a channel that's set to nil drops out of a select" {
  body = `
    a, b := c, make(chan int)
    go close(a)
    go func(out chan int) { out <- 1; close(out) }(b)
    for a != nil || b != nil {
      select { case _, ok := <-a: if !ok { a = nil }; case _, ok := <-b: if !ok { b = nil } }
    }
    `
  expect not strands(body)
}

test "nesting that's too deep for the stack is refused" {
  set_time_limit(120s)
  expect strands("use({"!".repeat(50_000)}x)") fails TooDeep {}
}
