// Accepting a fault with `//stranded:accept`.
import server/scenarios { CommandResult }
import /src/main { file_with, run_on, run_tool }

with scenarios

test "an accepted fault shrinks to its headline, and doesn't fail the run" {
  source = `
    package p

    //stranded:accept sizes always has one item
    func first(sizes []int) int {
      c := make(chan int)
      for _, s := range sizes {
        go func() { c <- s }()
      }
      return <-c
    }
    `
  stdout = """
    one.go:4: first: can strand a worker, with len(sizes) = 2 (accepted: sizes always has one item)
    1 function: 1 accepted.

    """
  expect run_on("one.go", source) == CommandResult { stdout }
}

test "a mark changes no other report, and no other fault is accepted" {
  source = `
    package p

    //stranded:accept runs until it's killed
    func park() {
      c := make(chan int)
      <-c
    }

    func drop() {
      c := make(chan int)
      go func() { c <- 1 }()
    }

    //stranded:accept mended since
    func fine() {
      c := make(chan int, 1)
      go func() { c <- 1 }()
    }
    `
  stdout = """
    mixed.go:4: park: can wait forever (accepted: runs until it's killed)
    mixed.go:9: drop: can strand a worker
        1. line 10: drop makes `c` with no buffer
        2. line 11: drop starts worker 1
        3. line 12: drop returns
      stranded: worker 1 waits forever at line 11 to send on `c`
      remedy: give `c`, made at line 10, a buffer of 1
      rechecked: nobody is stranded then
    mixed.go:15: fine: nobody is stranded on `c`
    3 functions: 1 with a fault, 1 accepted, 1 with no fault found.

    """
  expect run_on("mixed.go", source) == CommandResult { exit_code: 1, stdout }
}

test "a method's first mark with a reason counts" {
  source = `
    package p

    // crash closes twice.
    //
    //stranded:accept
    //stranded:accept   on purpose (see the test)  
    //stranded:accept a later reason
    // It never returns.
    func (s *Server) crash() {
      c := make(chan int)
      close(c)
      close(c)
    }
    `
  stdout = """
    method.go:9: Server.crash: can panic (accepted: on purpose (see the test))
    1 function: 1 accepted.

    """
  expect run_on("method.go", source) == CommandResult { stdout }
}

test "what only looks like a mark accepts nothing" {
  source = `
    package p

    //stranded:accept
    func bare() { c := make(chan int); <-c }

    // stranded:accept a space comes first
    func spaced() { c := make(chan int); <-c }

    //stranded:accept a blank line follows

    func apart() { c := make(chan int); <-c }

    //stranded:accepted another word
    func longer() { c := make(chan int); <-c }
    `
  stdout = """
    unmarked.go:4: bare: can wait forever
        1. line 4: bare makes `c` with no buffer
      stranded: bare waits forever at line 4 to receive from `c`
      no remedy: even a buffer of 1000 on `c` leaves a fault
    unmarked.go:7: spaced: can wait forever
        1. line 7: spaced makes `c` with no buffer
      stranded: spaced waits forever at line 7 to receive from `c`
      no remedy: even a buffer of 1000 on `c` leaves a fault
    unmarked.go:11: apart: can wait forever
        1. line 11: apart makes `c` with no buffer
      stranded: apart waits forever at line 11 to receive from `c`
      no remedy: even a buffer of 1000 on `c` leaves a fault
    unmarked.go:14: longer: can wait forever
        1. line 14: longer makes `c` with no buffer
      stranded: longer waits forever at line 14 to receive from `c`
      no remedy: even a buffer of 1000 on `c` leaves a fault
    4 functions: 4 with a fault.

    """
  expect run_on("unmarked.go", source) == CommandResult { exit_code: 1, stdout }
}

test "a mark covers the literals in its function" {
  source = `
    package p

    //stranded:accept the handler never returns
    func routes() {
      handle(func() {
        c := make(chan int)
        <-c
      })
    }
    `
  stdout = """
    literal.go:5: routes.func1: can wait forever (accepted: the handler never returns)
    1 function: 1 accepted.

    """
  expect run_on("literal.go", source) == CommandResult { stdout }
}

test "a mark doesn't cover its function's callers" {
  source = `
    package p

    //stranded:accept nobody needs the answer
    func fire(c chan int) {
      go func() { c <- 1 }()
    }

    func caller() {
      c := make(chan int)
      fire(c)
    }
    `
  stdout = """
    helper.go:8: caller: can strand a worker
        1. line 9: caller makes `c` with no buffer
        2. line 5: caller starts worker 1
        3. line 11: caller returns
      stranded: worker 1 waits forever at line 5 to send on `c`
      remedy: give `c`, made at line 9, a buffer of 1
      rechecked: nobody is stranded then
    1 function: 1 with a fault.

    """
  expect run_on("helper.go", source) == CommandResult { exit_code: 1, stdout }
}

test "a mark only takes its own function's fault out of the exit code" {
  (body, exit_code) = each(
    (`_ = make(chan int)`, 0),
    (`c := make(chan int); for { go func() { c <- 1 }() }`, 3),
    (`<-make(chan int)`, 1),
    (`)`, 2),
  )

  (marked, other) =
    ("package p\n//stranded:accept why\nfunc f() \{ <-make(chan int) }", file_with(body))
  expect run_tool("--limit 1000 b.go a.go", [("b.go", marked), ("a.go", other)]).exit_code
    == exit_code
}

test "an inconclusive search still sets the exit code beside an accepted fault" {
  source = `
    package p

    //stranded:accept runs until it's killed
    func park() {
      c := make(chan int)
      <-c
    }

    func serve() {
      c := make(chan int)
      for {
        go func() { c <- 1 }()
        go func() { <-c }()
      }
    }
    `
  stdout = """
    endless.go:4: park: can wait forever (accepted: runs until it's killed)
    endless.go:9: serve: inconclusive: the search reached its limit
    2 functions: 1 accepted, 1 inconclusive.

    """
  expect run_on("endless.go", source, "--limit 100000") == CommandResult { exit_code: 3, stdout }
}

test "an accepted fault still lists the channels that leave, and nothing else" {
  source = `
    package p

    import "sync"

    //stranded:accept it's parked
    func f() {
      c, d := make(chan int), make(chan int)
      var wg sync.WaitGroup
      use(d, &wg)
      <-c
    }
    `
  stdout = """
    a.go:6: f: can wait forever (accepted: it's parked)
      unchecked: `d`, made at line 7, is passed to `use` at line 9
    1 function: 1 accepted.

    """
  expect run_on("a.go", source) == CommandResult { stdout }
}

test "an accepted panic still says that its search reached the limit" {
  source = `
    package p

    //stranded:accept it's never bad
    func f() {
      c := make(chan int)
      if bad() { close(c); close(c) }
      for { go func() { c <- 1 }() }
    }
    `
  stdout = """
    a.go:4: f: can panic (accepted: it's never bad)
      unfinished: the search reached its limit, so it may have missed a stranded worker
    1 function: 1 accepted.

    """
  expect run_on("a.go", source, "--limit 1000") == CommandResult { stdout }
}
