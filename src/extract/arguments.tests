// What's passed to a helper is its caller's count.
import /src/snippets { lines_about_f }

// The headline, if h starts a worker for each of `inside`, and its caller waits for each of
// `outside`.
fn headline(argument: Str, parameter: Str, inside: Str, outside: Str, change: Str = "") -> Text {
  start = "for i := 0; i < {inside}; i++ \{ go func() \{ d <- 1 }() }"
  wait = "for i := 0; i < {outside}; i++ \{ <-c }"
  signature = "(d chan int, {parameter})"
  opening = "func f(s *Pool, cfg Config, xs []int, n int) \{ c := make(chan int)"
  named =
    lines_about_f("{opening}; h(c, {argument}); {wait} }; func h{signature} \{ {change}; {start} }")
  literal =
    lines_about_f("{opening}; func{signature} \{ {change}; {start} }(c, {argument}); {wait} }")
  expect named == literal
  named[0]
}

test "a number, a list or a field has its caller's name" {
  (argument, parameter, inside, outside): (Str, Str, Str, Str) = each(
    ("n", "k int", "k", "n"),
    ("n", "k int", "k>>1", "n>>1"),
    ("xs", "all []int", "len(all)", "len(xs)"),
    ("s.Size()", "k int", "k", "s.Size()"),
    ("s.rows[n]", "row []int", "len(row)", "len(s.rows[n])"),
    ("s", "p *Pool", "len(p.jobs)", "len(s.jobs)"),
    ("s", "p *Pool", "p.inner.Size()", "s.inner.Size()"),
    ("s.inner", "s *Pool", "s.size", "s.inner.size"),
    ("&cfg", "p *Config", "p.size", "cfg.size"),
    ("cfg", "v Config", "v.size", "cfg.size"),
    ("*s", "v Pool", "v.size", "s.size"),
    ("settings", "v Config", "v.size", "settings.size"),
  )

  expect headline(argument, parameter, inside, outside)
    == "nobody is stranded on `c`, with {outside} from 1 to 3"
}

// The same name doesn't make it the same count.
expect headline("s.inner", "s *Pool", "s.size", "s.size").starts_with("can ")

// It's the caller's until it's assigned. Through a pointer, that changes the caller's too.
expect headline("s", "p *Pool", "p.size", "s.size", change: "p = other()").starts_with("can ")
expect headline("n", "k int", "k", "n", change: "k++").starts_with("can ")

expect headline("s", "p *Pool", "p.size", "s.size", change: "p.size = other()")
  .starts_with("nobody")

test "a count keeps its name through generic helpers, and `...`" {
  source = `
    func f(s *Pool) { c := make(chan int); go a(c, s); for _, _ = range s.jobs { <-c } }
    func a[P ~*Pool](d chan int, p P) { b(d, p.jobs...) }
    func b(d chan int, some ...int) { z(d, some) }
    func z[S ~[]E, E any](d chan int, all S) { for range all { d <- 1 } }
    `
  expect lines_about_f(source) == ["nobody is stranded on `c`, with len(s.jobs) from 1 to 3"]
}

test "a receiver that's a list is the same list, with or without a pointer" {
  (theirs, ours): (Str, Str) = (each("", "*"), each("", "*"))
  source = "type S []int; func (q {theirs}S) h(d chan int) \{ for range {theirs}q \{ d <- 1 } }; "
    + "func (s {ours}S) f() \{ c := make(chan int); go s.h(c); for range {ours}s \{ <-c } }"

  // A worker may change a list through its address.
  expect lines_about_f(source)[0].starts_with("nobody") == ((theirs, ours) != ("*", ""))
}

test "a name that doubles in each call doesn't grow without end" {
  chain = List.filled_by(60, i => "func h{i}(d chan int, k int) \{ h{i + 1}(d, k|k) }")
  source = "func f(n int) \{ c := make(chan int); h0(c, n) }; func h60(chan int, int) \{}; "
  expect lines_about_f(source + chain.join("; ")) == ["nobody is stranded on `c`"]
}

test "a parameter that's copied under its own name is still its caller's" {
  source = `
    func f(s *Pool) { c := make(chan int); go h(c, s); for i := 0; i < s.size; i++ { <-c } }
    func h(d chan int, p *Pool) { { p := p; for i := 0; i < p.size; i++ { d <- 1 } } }
    `
  expect lines_about_f(source) == ["nobody is stranded on `c`, with s.size from 1 to 3"]
}

// A struct that's passed by value is a copy.
expect headline("cfg", "v Config", "v.size", "cfg.size", change: "v.size = 5").starts_with("can ")

expect headline("cfg", "v Config", "k", "cfg.size", change: "k := v.size; v.size = 5")
  .starts_with("nobody")

expect headline("cfg", "v Config", "v.size", "cfg.size", change: "if v.size == 0 \{ v.size = 5 }")
  .starts_with("nobody")

test "a call has a struct's fields as they were when it was passed" {
  timing = each("go", "defer")
  source =
    "func f(cfg Config) \{ c := make(chan int, cfg.size); {timing} h(c, cfg); cfg.size = 9 }; "
      + `func h(d chan int, v Config) { for i := 0; i < v.size; i++ { d <- 1 } }`
  expect lines_about_f(source)
    == ["nobody is stranded on `c`, with cfg.size (as of line 1) from 1 to 3"]
}

test "a loop that waits for a copied field to run out can end" {
  source = `
    func f(cfg Config) { h(make(chan int, 1), cfg) }
    func h(d chan int, v Config) { for v.size > 0 { d <- 1; <-d; v.shrink() }; <-d }
    `
  expect lines_about_f(source)[0].starts_with("can wait forever")
}

// The notes, if gen makes a channel on which this loop sends, and nobody receives.
fn notes(before: Str, sending: Str) -> List<Text> {
  source = `func f(s *Pool) { log(limit); gen(s, s.size) }; func fill(d chan int, q *Pool) { for i := 0; i < q.size; i++ { d <- 1 } }; `
    + `func some(chan int) int { if few() { return 1 }; return many() }; `
    + "func gen(p *Pool, k int) chan int \{ {before}; out := make(chan int); go {sending}; return out }"

  lines_about_f(source).filter(line => line.starts_with("note: "))
}

fn sending(bound: Str) -> Text { "func() \{ for i := 0; i < {bound}; i++ \{ out <- 1 } }()" }

test "a count from outside the helper has a note" {
  expect notes("", each(sending("k"), sending("p.size"), "fill(out, p)"))
    == ["note: s.size comes from outside gen, where `out` is made"]
}

test "a count that the helper can name has none" {
  worker = each(sending("own.size"), sending("limit"), sending("cpus()"), "fill(out, own)")
  expect notes("own := open()", worker).is_empty()
  expect notes("m := some(make(chan int))", sending("m")).is_empty()
}

test "a helper's variable doesn't take a name from its caller's count" {
  source = `
    func f() { c := make(chan int, 9); h(c, 1); var n int = size(); h(c, n) }
    func h(d chan int, n int) { for range n { d <- 1 } }
    `
  expect lines_about_f(source) == ["nobody is stranded on `c`, with n from 1 to 3"]
}

test "a make that runs in two calls gets a size for both" {
  source = `
    func f(a, b []int) { gen(a); gen(b) }
    func gen(xs []int) chan int { out := make(chan int); go func() { for range xs { out <- 1 } }(); return out }
    `
  expect lines_about_f(source).last_items(4) == [
    "remedy: give `out`, made at line 2, a buffer of len(a) + len(b)",
    "rechecked: nobody is stranded then, with len(a) and len(b) from 1 to 3",
    "note: len(a) comes from outside gen, where `out` is made",
    "note: len(b) comes from outside gen, where `out` is made",
  ]
}

test "a method's result is one count, whether or not it's called on a receiver" {
  source = `
    func (s *S) f() { c := make(chan int); go h(c, s); for i := 0; i < s.Size(1); i++ { <-c } }
    func h(d chan int, p *S) { for i := 0; i < p.Size(1); i++ { d <- 1 } }
    func (s *S) Size(k int) int { return s.size * k }
    `
  expect lines_about_f(source) == ["nobody is stranded on `c`, with s.Size(1) from 1 to 3"]
}
