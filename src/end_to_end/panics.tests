// Panics, whether or not they're recovered.
import server/scenarios { CommandResult }
import /src/main { run_on, run_on_body }

with scenarios

test "a panic is a fault too" {
  stdout = """
    a.go:1: f: can panic
        1. line 1: f makes `c` with no buffer
        2. line 1: f closes `c`
        3. line 1: f sends on `c`, which is closed
      panic: send on closed channel
    1 function: 1 with a fault.

    """
  body = `c := make(chan int); close(c); c <- 1`
  expect run_on_body(body) == CommandResult { exit_code: 1, stdout }
}

test "a search that finds a panic still says that it reached its limit" {
  workers =
    each(`for { go func() { c <- 1 }() }`, `for range 1000 * (n - 1) { go func() { c <- 1 }() }`)
  result =
    run_on_body("c := make(chan int); if bad() \{ close(c); close(c) }; {workers}", "--limit 1000")
  expect result.exit_code == 1
    and result.stdout.lines().last_items(3)[..2] == [
      "  panic: close of closed channel",
      "  unfinished: the search reached its limit, so it may have missed a stranded worker",
    ]
}

test "a recovered panic is no fault, and doesn't hide a leak" {
  source = `
    package p

    func safeClose(c chan int) {
      defer func() { recover() }()
      close(c)
    }

    func twice() {
      c := make(chan int)
      safeClose(c)
      safeClose(c)
    }

    func leak() {
      c := make(chan int)
      d := make(chan int)
      safeClose(c)
      safeClose(c)
      go func() { d <- 1 }()
    }

    func bare() {
      c := make(chan int)
      safeClose(c)
      close(c)
    }
    `
  stdout = """
    recover.go:8: twice: nobody is stranded on `c`
    recover.go:14: leak: can strand a worker
        1. line 15: leak makes `c` with no buffer
        2. line 16: leak makes `d` with no buffer
        3. line 5: leak closes `c`
        4. line 5: leak closes `c`, and panics
        5. line 19: leak starts worker 1
        6. line 20: leak returns
      stranded: worker 1 waits forever at line 19 to send on `d`
      remedy: give `d`, made at line 16, a buffer of 1
      rechecked: nobody is stranded then
    recover.go:22: bare: can panic
        1. line 23: bare makes `c` with no buffer
        2. line 5: bare closes `c`
        3. line 25: bare closes `c`
      panic: close of closed channel
    3 functions: 2 with a fault, 1 with no fault found.

    """
  expect run_on("recover.go", source) == CommandResult { exit_code: 1, stdout }
}
