// Calls of the other functions in a file.
import server/scenarios { CommandResult }
import /src/main { run_on, run_tool }

with scenarios

test "a named worker is followed" {
  source = `
    package p

    func resizeInto(s int, out chan<- error) {
      out <- resize(s)
    }

    func thumbnails(sizes []int) error {
      results := make(chan error)
      for _, s := range sizes {
        go resizeInto(s, results)
      }
      for range sizes {
        if err := <-results; err != nil {
          return err
        }
      }
      return nil
    }
    `
  stdout = """
    named.go:7: thumbnails: can strand a worker, with len(sizes) = 2
        1. line 8: thumbnails makes `results` with no buffer
        2. line 10: thumbnails starts worker 1
        3. line 10: thumbnails starts worker 2
        4. line 4: worker 1 sends on `results`, and thumbnails receives it at line 13
        5. line 5: worker 1 returns
        6. line 13: thumbnails finds that `err != nil` is true
        7. line 14: thumbnails returns
      stranded: worker 2 waits forever at line 4 to send on `results`
      remedy: give `results`, made at line 8, a buffer of len(sizes)
      rechecked: nobody is stranded then, with len(sizes) from 1 to 3
    1 function: 1 with a fault.

    """
  expect run_on("named.go", source) == CommandResult { exit_code: 1, stdout }
}

test "a channel that gets out through a helper is unchecked" {
  source = `
    package p

    func keep(c chan int) {
      registry.pending = c
    }

    func enroll(c chan int, done chan int) {
      keep(c)
      done <- 1
    }

    func walk(t *Tree, out chan int) {
      if t != nil {
        walk(t.Left, out)
        out <- t.Size
      }
    }

    func closeAll(cs ...chan int) {
      for _, c := range cs {
        close(c)
      }
    }

    func run(t *Tree, keep func(chan int)) {
      a := make(chan int)
      b := make(chan int)
      c := make(chan int)
      d := make(chan int)
      e := make(chan int)
      ready := make(chan int)
      go enroll(a, ready)
      go walk(t, b)
      defer closeAll(c)
      keep(d)
      go elsewhere(e)
      <-ready
      <-a
    }
    `
  other = `
    package p

    func elsewhere(c chan int) {
      c <- 1
    }
    `
  stdout = """
    leave.go:25: run: nobody is stranded on `ready`
      unchecked: `a`, made at line 26, is stored in `registry.pending` at line 4
      unchecked: `b`, made at line 27, is passed to `walk` at line 14
      unchecked: `c`, made at line 28, is passed to `closeAll` at line 34
      unchecked: `d`, made at line 29, is passed to `keep` at line 35
      unchecked: `e`, made at line 30, is passed to `elsewhere` at line 36
    1 function: 1 with no fault found.

    """
  expect run_tool("leave.go other.go", [("leave.go", source), ("other.go", other)])
    == CommandResult { stdout }
}

test "a helper that fails after it starts its worker strands it" {
  source = `
    package p

    func start(out chan<- error) error {
      go func() { out <- warm() }()
      if err := open(); err != nil {
        return err
      }
      return nil
    }

    func upload() error {
      done := make(chan error)
      if failure := start(done); failure != nil {
        return failure
      }
      return <-done
    }
    `
  stdout = """
    early.go:11: upload: can strand a worker
        1. line 12: upload makes `done` with no buffer
        2. line 4: upload starts worker 1
        3. line 5: upload finds that `err != nil` is true
        4. line 14: upload returns
      stranded: worker 1 waits forever at line 4 to send on `done`
      remedy: give `done`, made at line 12, a buffer of 1
      rechecked: nobody is stranded then
    1 function: 1 with a fault.

    """
  expect run_on("early.go", source) == CommandResult { exit_code: 1, stdout }
}

test "a pipeline's stages are followed" {
  source = `
    package p

    func gen(xs []int) <-chan int {
      out := make(chan int)
      go func() {
        for _, x := range xs {
          out <- x
        }
        close(out)
      }()
      return out
    }

    func shrink(in <-chan int) <-chan int {
      small := make(chan int)
      go func() {
        defer close(small)
        for x := range in {
          small <- x / 2
        }
      }()
      return small
    }

    func saveAll(sizes []int) {
      for x := range shrink(gen(sizes)) {
        save(x)
      }
    }

    func later(sizes []int) <-chan int {
      return gen(sizes)
    }
    `
  stdout = """
    pipeline.go:3: gen: not checked
      unchecked: `out`, made at line 4, is returned at line 11
    pipeline.go:14: shrink: not checked
      unchecked: `small`, made at line 15, is returned at line 22
    pipeline.go:25: saveAll: nobody is stranded on `out`, `small`, with len(sizes) from 1 to 3
    3 functions: 1 with no fault found, 2 not checked.

    """
  expect run_on("pipeline.go", source) == CommandResult { stdout }
}

test "a make that runs in two calls gets one remedy" {
  source = `
    package p

    func fetch() chan int {
      reply := make(chan int)
      go func() { reply <- load() }()
      return reply
    }

    func both() int {
      a := fetch()
      fetch()
      return <-a
    }
    `
  stdout = """
    both.go:3: fetch: not checked
      unchecked: `reply`, made at line 4, is returned at line 6
    both.go:9: both: can strand a worker
        1. line 4: both makes `reply` with no buffer
        2. line 5: both starts worker 1
        3. line 4: both makes `reply` with no buffer
        4. line 5: both starts worker 2
        5. line 5: worker 1 sends on `reply`, and both receives it at line 12
        6. line 5: worker 1 returns
        7. line 12: both returns
      stranded: worker 2 waits forever at line 5 to send on `reply`
      remedy: give `reply`, made at line 4, a buffer of 1
      rechecked: nobody is stranded then
    2 functions: 1 with a fault, 1 not checked.

    """
  expect run_on("both.go", source) == CommandResult { exit_code: 1, stdout }
}

test "a caller knows whether its helper or its literal failed" {
  source = `
    package p

    import "fmt"

    func start(out chan<- error) error {
      if busy() {
        return ErrBusy
      }
      if err := open(); err != nil {
        return err
      }
      if late() {
        return fmt.Errorf("too late")
      }
      go func() { out <- warm() }()
      return nil
    }

    func upload() error {
      done := make(chan error)
      if err := start(done); err != nil {
        return err
      }
      return <-done
    }

    func offer() {
      try := func(out chan int) bool {
        if busy() {
          return false
        }
        out <- 1
        return true
      }
      c := make(chan int, 1)
      if try(c) {
        <-c
      }
    }
    `
  stdout = """
    results.go:19: upload: nobody is stranded on `done`
    results.go:27: offer: nobody is stranded on `c`
    2 functions: 2 with no fault found.

    """
  expect run_on("results.go", source) == CommandResult { stdout }
}

test "a method's field is its caller's count" {
  source = `
    package p

    import "sync"

    func (s *Service) all() {
      results := make(chan error, len(s.sizes))
      var wg sync.WaitGroup
      s.start(&wg, results)
      wg.Wait()
    }

    func (svc *Service) start(g *sync.WaitGroup, out chan<- error) {
      for i := 0; i < len(svc.sizes); i++ {
        g.Add(1)
        go deliver(g, out, resize(i))
      }
    }

    func deliver[T any](group *sync.WaitGroup, to chan<- T, v T) {
      defer group.Done()
      to <- v
    }
    `
  stdout = """
    method.go:5: Service.all: nobody is stranded on `results`, with len(s.sizes) from 1 to 3
    1 function: 1 with no fault found.

    """
  expect run_on("method.go", source) == CommandResult { stdout }
}
