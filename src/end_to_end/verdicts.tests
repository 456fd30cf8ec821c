// Each kind of report, and what it says.
import server/scenarios { CommandResult }
import /src/main { run_on, run_on_body }

with scenarios

const thumbnails: Str = embed "../../examples/thumbnails.go"

test "the photo service's early failure strands a worker" {
  stdout = """
    thumbnails.go:9: makeThumbnails: can strand a worker, with len(sizes) = 2
        1. line 10: makeThumbnails makes `results` with no buffer
        2. line 12: makeThumbnails starts worker 1
        3. line 12: makeThumbnails starts worker 2
        4. line 14: worker 1 sends on `results`, and makeThumbnails receives it at line 20
        5. line 15: worker 1 returns
        6. line 21: makeThumbnails finds that `r.err != nil` is true
        7. line 22: makeThumbnails returns
      stranded: worker 2 waits forever at line 14 to send on `results`
      remedy: give `results`, made at line 10, a buffer of len(sizes)
      rechecked: nobody is stranded then, with len(sizes) from 1 to 3
    thumbnails.go:30: archive: not checked
      unchecked: `done`, made at line 31, is passed to `upload` at line 32
    2 functions: 1 with a fault, 1 not checked.

    """
  expect run_on("thumbnails.go", thumbnails) == CommandResult { exit_code: 1, stdout }
}

test "a safe function's report says what was and wasn't checked" {
  stdout = """
    a.go:1: f: nobody is stranded on `c`, with n from 1 to 5
      unchecked: `d`, made at line 1, is passed to `use` at line 1
    1 function: 1 with no fault found.

    """
  body = `c, d := make(chan int, n), make(chan int); for range n { c <- 1 }; use(d); <-d`
  expect run_on_body(body, "-w 5") == CommandResult { stdout }
}

test "a search that reaches its limit is inconclusive" {
  stdout = """
    a.go:1: f: inconclusive: the search reached its limit
    1 function: 1 inconclusive.

    """
  body = `c := make(chan int); for { go func() { c <- 1 }() }`
  expect run_on_body(body, "--limit 1000") == CommandResult { exit_code: 3, stdout }
}

test "a size that can't be known is inconclusive" {
  stdout = """
    a.go:1: f: inconclusive: the size at line 1 isn't known
    1 function: 1 inconclusive.

    """
  body = `k := 0; go func() { k++ }(); _ = make(chan int, k)`
  expect run_on_body(body) == CommandResult { exit_code: 3, stdout }
}

test "a channel isn't passed over for its type, or for never being made" {
  body = each(
    `c := make(photos.Results); go func() { c <- 1 }()`,
    `c := make(chan int); var done chan bool; go func() { c <- 1; done <- true }(); <-c`,
  )

  expect run_on_body(body).stdout.starts_with("a.go:1: f: can strand a worker\n")
}

test "a function that only uses its parameters' channels has no report" {
  source = `
    package p

    func forward(in, out chan int) {
      for x := range in {
        out <- x
      }
    }
    `
  stdout = """
    No function makes a channel.

    """
  expect run_on("plain.go", source) == CommandResult { stdout }
}

test "unchecked lines go by where each is made, with shared wait groups last" {
  source = `
    package p

    import "sync"

    type Pool struct{ wg sync.WaitGroup }

    func (p *Pool) both() {
      var wg sync.WaitGroup
      c, d := make(chan int, 1), make(chan int)
      register(&wg, d)
      p.wg.Wait()
      wg.Wait()
      c <- 1
    }

    func twice() {
      var wg sync.WaitGroup
      c := make(chan int, 1)
      wg.Add(1)
      wg.Done()
      wg.Done()
      c <- 1
    }
    `
  stdout = """
    groups.go:7: Pool.both: nobody is stranded on `c`
      unchecked: wait group `wg`, made at line 8, is passed to `register` at line 10
      unchecked: `d`, made at line 9, is passed to `register` at line 10
      unchecked: wait group `p.wg`, waited for at line 11, is shared
    groups.go:16: twice: can panic
        1. line 18: twice makes `c` with a buffer of 1
        2. line 19: twice adds 1 to `wg`
        3. line 20: twice is done with `wg`
        4. line 21: twice is done with `wg`
      panic: negative WaitGroup counter
    2 functions: 1 with a fault, 1 with no fault found.

    """
  expect run_on("groups.go", source) == CommandResult { exit_code: 1, stdout }
}
