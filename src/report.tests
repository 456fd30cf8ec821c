import ./extract/extract
import ./parser { Parser }
import ./snippets { report_on, reports_on }

const source = `
  package p
  import "sync"
  func (s *Store) save(sizes []int, n int) (err error) {
    c, done := make(chan error, n-1), make(chan bool)
    var wg sync.WaitGroup
    send := func(e error) { select { case c <- e: case <-done: default: } }
    for i := range sizes[1:] { wg.Go(func() { send(s.put(i)) }) }
    go func() { wg.Wait(); close(c) }()
    defer close(done)
  again:
    for err = range c {
      switch v := err.(type) { case nil: continue; default: if v != s.last { goto again } }
    }
    return
  }
  `

const with_helpers = `
  package p
  import "sync"
  func ( s *Store ) open( wg *sync.WaitGroup , cfg Config , rest ...int ) ( c chan int , err error ) {
    c = make(chan int, cfg.size )
    if err = send( c , len( rest ) ) ; err != nil { return nil , err }
    defer send( c , 1 )
    return c , ErrBusy
  }
  func send[T any]( c chan T , v T ) error { c <- v ; return nil }
  func ( s *Store ) pair() ( chan int , error ) { return s.open( new(sync.WaitGroup) , s.cfg , 1 ) }
  func ( s Store ) save() { c , done := s.pair() ; go send( s.pair() ) ; if done == nil { <-c } }
  `

// Pieces of Go that are likely to parse where a word was.
table Piece | text: Str {
  nothing   | ""
  channel   | "c"
  group     | "wg"
  blank     | "_"
  null      | "nil"
  receive   | "<-c"
  close     | "close(c)"
  make      | "make(chan int, -1)"
  literal   | "func() \{ return }"
  leave     | "break"
  huge      | "9223372036854775807"
  pair      | "c, done"
  call      | "send()"
}

// Half-edited code gets past go/parser, though it wouldn't compile.
test "a damaged file is refused or reported on, and never crashes the tool" (
  edits: [(u8, Piece); 2],
) {
  var words = each(source, with_helpers).split(' ').map(word => copy word)
  for (position, piece) in edits { words[Int(position) % words.size] = piece.text }
  file = Parser.parse(words.join(" ")) catch _ { return }
  for function in extract.extract(file) {
    expect of("a.go", function, Bounds { workers: 2, limit: 20_000 }).lines[0].starts_with("a.go:")
  }
}

const usual = Bounds { workers: 3, limit: 100_000 }

// Each only runs BODY if n is at least LEAST.
const guards: List<Text> = [
  `if n >= LEAST { BODY }`,
  `if n < LEAST { return }; BODY`,
  `for i := LEAST; i <= n; i++ { BODY }`,
  `for i := range n { if i+1 == LEAST { BODY } }`,
  `switch n { case LEAST: BODY }`,
  `if n < LEAST { os.Exit(0) }; BODY`,
]

test "a channel is only passed if some count that was tried makes it" {
  (least, workers) = (each(1..=4), each(1..=4))
  making = `c := make(chan int, 1); c <- 1`
  body = each("$", "go func() \{ $ }()", "func() \{ defer func() \{ $ }() }()", "helper(first)")
  guarded = guards[each(0..guards.size)].replace("LEAST", "{least}").replace("BODY", body)
  text = "func f(n int) \{ first := make(chan int, n); {guarded} }; func helper(chan int) \{ $ }"
  found = reports_on("package p; {text.replace("$", making)}", Bounds { ..usual, workers })[0]
  if least <= workers {
    expect found.outcome is :safe and found.lines[0].contains("stranded on `first`, `c`, with n ")
  } else {
    lines: List<Text> = ["a.go:1: f: inconclusive: no count that was tried makes `c`, at line 1"]
    expect found == Report { outcome: :incomplete, lines }
  }
}

fn headline_for(body: Str) -> Text {
  helper = `func fresh() chan int { return make(chan int) }`
  text = "package p; func f(n int) \{ a := make(chan int, n); {body} }; {helper}"
  reports_on(text, usual)[0].lines[0].trim_prefix("a.go:1: f: ")
}

test "only a checked channel that no call makes keeps a function from passing" {
  body =
    each(`fresh(); if n > 9 { fresh() }`, `if n > 9 { use(make(chan int)) }`, `if n > 9 { <-a }`)
  expect headline_for(body).starts_with("nobody is stranded")
}

expect headline_for(`if n > 9 { b, c := make(chan int), make(chan int); close(c); close(b) }`)
  == "inconclusive: no count that was tried makes `b`, at line 1"

expect headline_for(`if n > 9 { fresh() }; <-a`) == "can wait forever, with n = 1"

test "a function with no counts passes though it never reaches a make" {
  text = `package p; func f() { if k := 0; k > 0 { <-make(chan int) } }`
  expect report_on(text, usual).outcome is :safe
}

expect headline_for(`defer func() { recover() }(); b := make(chan int, -n); close(b)`)
  == "inconclusive: no count that was tried makes `b`, at line 1"
