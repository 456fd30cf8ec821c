import ./extract/extract
import ./parser { Parser }

const source = `
  package p
  import "sync"
  func (s *Store) save(sizes []int, n int) (err error) {
    c, done := make(chan error, n-1), make(chan bool)
    var wg sync.WaitGroup
    send := func(e error) { select { case c <- e: case <-done: default: } }
    for i := range sizes[1:] { wg.Go(func() { send(s.put(i)) }) }
    go func() { wg.Wait(); close(c) }()
    defer close(done)
  again:
    for err = range c {
      switch v := err.(type) { case nil: continue; default: if v != s.last { goto again } }
    }
    return
  }
  `

const with_helpers = `
  package p
  import "sync"
  func ( s *Store ) open( wg *sync.WaitGroup , cfg Config , rest ...int ) ( c chan int , err error ) {
    c = make(chan int, cfg.size )
    if err = send( c , len( rest ) ) ; err != nil { return nil , err }
    defer send( c , 1 )
    return c , ErrBusy
  }
  func send[T any]( c chan T , v T ) error { c <- v ; return nil }
  func ( s *Store ) pair() ( chan int , error ) { return s.open( new(sync.WaitGroup) , s.cfg , 1 ) }
  func ( s Store ) save() { c , done := s.pair() ; go send( s.pair() ) ; if done == nil { <-c } }
  `

// Pieces of Go that are likely to parse where a word was.
table Piece | text: Str {
  nothing   | ""
  channel   | "c"
  group     | "wg"
  blank     | "_"
  null      | "nil"
  receive   | "<-c"
  close     | "close(c)"
  make      | "make(chan int, -1)"
  literal   | "func() \{ return }"
  leave     | "break"
  huge      | "9223372036854775807"
  pair      | "c, done"
  call      | "send()"
}

// Half-edited code gets past go/parser, though it wouldn't compile.
test "a damaged file is refused or reported on, and never crashes the tool" (
  edits: [(u8, Piece); 2],
) {
  var words = each(source, with_helpers).split(' ').map(word => copy word)
  for (position, piece) in edits { words[Int(position) % words.size] = piece.text }
  file = Parser.parse(words.join(" ")) catch _ { return }
  for function in extract.extract(file) {
    expect of("a.go", function, Bounds { workers: 2, limit: 20_000 }).lines[0].starts_with("a.go:")
  }
}
