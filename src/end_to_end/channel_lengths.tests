// Code that tests how much a channel holds.
import server/scenarios { CommandResult }
import /src/main { run_on }

with scenarios

test "a channel that's found to hold something can be received from" {
  source = `
    package p

    import "sync"

    func first(sizes []int) error {
      errs := make(chan error, len(sizes))
      var wg sync.WaitGroup
      for _, s := range sizes {
        wg.Add(1)
        go func() {
          defer wg.Done()
          if err := resize(s); err != nil {
            errs <- err
          }
        }()
      }
      wg.Wait()
      if len(errs) > 0 {
        return <-errs
      }
      return nil
    }
    `
  stdout = """
    first.go:5: first: nobody is stranded on `errs`, with len(sizes) from 1 to 3
    1 function: 1 with no fault found.

    """
  expect run_on("first.go", source) == CommandResult { stdout }
}

test "a channel can be filled and drained by its length" {
  source = `
    package p

    func fillAndDrain() {
      c := make(chan int, 2)
      for range 3 {
        if len(c) < cap(c) {
          c <- 1
        }
      }
      for len(c) > 0 {
        <-c
      }
      c <- 1
      c <- 2
    }
    `
  stdout = """
    drain.go:3: fillAndDrain: nobody is stranded on `c`
    1 function: 1 with no fault found.

    """
  expect run_on("drain.go", source) == CommandResult { stdout }
}

test "a schedule shows a test of a channel's length" {
  source = `
    package p

    func twice() {
      c := make(chan int, 1)
      c <- 1
      if len(c) > 0 {
        <-c
        <-c
      }
    }
    `
  stdout = """
    twice.go:3: twice: can wait forever
        1. line 4: twice makes `c` with a buffer of 1
        2. line 5: twice sends on `c`, which now holds 1 of 1
        3. line 6: twice finds that `len(c) > 0` is true
        4. line 7: twice receives from `c`, which now holds 0 of 1
      stranded: twice waits forever at line 8 to receive from `c`
      no remedy: even a buffer of 1000 on `c` leaves a fault
    1 function: 1 with a fault.

    """
  expect run_on("twice.go", source) == CommandResult { exit_code: 1, stdout }
}
