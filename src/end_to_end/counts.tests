// The unknown numbers that are tried, such as the lengths of lists and maps.
import server/scenarios { CommandResult }
import /src/main { run_on }

with scenarios

test "a list that's read in until a break has one length" {
  source = `
    package p

    func resizeAll(r Reader) {
      var todo []int
      for {
        s, err := r.Read()
        if err != nil {
          break
        }
        todo = append(todo, s)
      }
      c := make(chan error)
      for _, s := range todo {
        go func() { c <- resize(s) }()
      }
      for range todo {
        <-c
      }
    }
    `
  stdout = """
    read.go:3: resizeAll: nobody is stranded on `c`, with len(todo) (as of line 5) from 1 to 3
    1 function: 1 with no fault found.

    """
  expect run_on("read.go", source) == CommandResult { stdout }
}

test "a list that's read in until a break can size a buffer" {
  source = `
    package p

    import "io"

    func resizeAll(r Reader) error {
      var todo []int
      for {
        s, err := r.Read()
        if err == io.EOF {
          break
        }
        if err != nil {
          return err
        }
        todo = append(todo, s)
      }
      c := make(chan error, len(todo))
      for _, s := range todo {
        go func() { c <- resize(s) }()
      }
      for range todo {
        if err := <-c; err != nil {
          return err
        }
      }
      return nil
    }
    `
  stdout = """
    sized.go:5: resizeAll: nobody is stranded on `c`, with len(todo) (as of line 7) from 1 to 3
    1 function: 1 with no fault found.

    """
  expect run_on("sized.go", source) == CommandResult { stdout }
}

test "a change to an inner map gives it a new count, and filling an inner list doesn't" {
  source = `
    package p

    func notify(subs map[string]map[int]bool, topic string, gone int) {
      done := make(chan int)
      for id := range subs[topic] {
        go func() { done <- id }()
      }
      delete(subs[topic], gone)
      for range subs[topic] {
        <-done
      }
    }

    func fillRow(grid [][]int, x int) {
      done := make(chan int)
      for y := range grid[x] {
        go func() { grid[x][y] = load(); done <- 1 }()
      }
      for range grid[x] {
        <-done
      }
    }
    `
  stdout = """
    inner.go:3: notify: can strand a worker, with len(subs[topic]) = 2, len(subs[topic]) (as of line 8) = 1
        1. line 4: notify makes `done` with no buffer
        2. line 6: notify starts worker 1
        3. line 6: notify starts worker 2
        4. line 6: worker 1 sends on `done`, and notify receives it at line 10
        5. line 6: worker 1 returns
        6. line 12: notify returns
      stranded: worker 2 waits forever at line 6 to send on `done`
      no remedy: even a buffer of 1000 on `done` leaves a fault
    inner.go:14: fillRow: nobody is stranded on `done`, with len(grid[x]) from 1 to 3
    2 functions: 1 with a fault, 1 with no fault found.

    """
  expect run_on("inner.go", source) == CommandResult { exit_code: 1, stdout }
}

test "a channel that no tried count makes is inconclusive" {
  source = `
    package p

    import "time"

    func retry() int {
      for d := 100 * time.Millisecond; d < time.Second; d *= 2 {
        c := make(chan int)
        go func() { c <- fetch() }()
        select {
        case v := <-c:
          return v
        case <-time.After(d):
        }
      }
      return 0
    }

    func batch(xs []int) {
      ready := make(chan int, 1)
      ready <- 1
      if len(xs) < 4 {
        return
      }
      c := make(chan int)
      for range xs {
        go func() { c <- 1 }()
      }
    }

    func three(xs []int) {
      if len(xs) < 3 {
        return
      }
      c := make(chan int, len(xs))
      for range xs {
        go func() { c <- 1 }()
      }
    }
    `
  stdout = """
    retry.go:5: retry: inconclusive: no count that was tried makes `c`, at line 7
    retry.go:18: batch: inconclusive: no count that was tried makes `c`, at line 24
    retry.go:30: three: nobody is stranded on `c`, with len(xs) from 1 to 3
    3 functions: 2 inconclusive, 1 with no fault found.

    """
  expect run_on("retry.go", source) == CommandResult { exit_code: 3, stdout }
}
