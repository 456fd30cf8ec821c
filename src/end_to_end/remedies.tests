// The buffer sizes that are recommended, their notes, and the reasons for giving none.
import server/scenarios { CommandResult }
import /src/main { run_on, run_on_body }

with scenarios

test "more workers show that a fixed buffer is too small" {
  source = `
    package p

    func notify(users []int) {
      done := make(chan int, 3)
      for range users {
        go func() { done <- 1 }()
      }
    }
    `
  stdout = """
    fixed.go:3: notify: can strand a worker, with len(users) = 4
         1. line 4: notify makes `done` with a buffer of 3
         2. line 6: notify starts worker 1
         3. line 6: notify starts worker 2
         4. line 6: notify starts worker 3
         5. line 6: notify starts worker 4
         6. line 8: notify returns
         7. line 6: worker 1 sends on `done`, which now holds 1 of 3
         8. line 6: worker 1 returns
         9. line 6: worker 2 sends on `done`, which now holds 2 of 3
        10. line 6: worker 2 returns
        11. line 6: worker 3 sends on `done`, which now holds 3 of 3
        12. line 6: worker 3 returns
      stranded: worker 4 waits forever at line 6 to send on `done`
      remedy: give `done`, made at line 4, a buffer of len(users)
      rechecked: nobody is stranded then, with len(users) from 1 to 4
    1 function: 1 with a fault.

    """
  expect run_on("fixed.go", source, "--workers 4") == CommandResult { exit_code: 1, stdout }
}

test "buffers that were rechecked together are all printed" {
  worker = `go func() { results <- 1; results <- 2 }()`
  body = `results, done := make(chan int), make(chan bool); go func() { done <- true }(); `
    + "for range xs \{ for range n \{ {worker} } }"
  expect run_on_body(body, "-w 2").stdout.lines().filter(line => line.starts_with("  re")) == [
    "  remedy: give `done`, made at line 1, a buffer of 1",
    "  remedy: give `results`, made at line 1, a buffer of 2*len(xs)*n",
    "  rechecked: nobody is stranded then, with len(xs) and n from 1 to 2",
  ]
}

test "a worker for each item of either list needs room for both" {
  source = `
    package p

    func thumbs(small, all []int, quick bool) error {
      sizes := all
      if quick {
        sizes = small
      }
      errs := make(chan error)
      for _, s := range sizes {
        go func() { errs <- resize(s) }()
      }
      for range sizes {
        if err := <-errs; err != nil {
          return err
        }
      }
      return nil
    }
    `
  stdout = """
    either.go:3: thumbs: can strand a worker, with len(small) = 2, len(all) = 1
        1. line 5: thumbs finds that `quick` is true
        2. line 8: thumbs makes `errs` with no buffer
        3. line 10: thumbs starts worker 1
        4. line 10: thumbs starts worker 2
        5. line 10: worker 1 sends on `errs`, and thumbs receives it at line 13
        6. line 10: worker 1 returns
        7. line 13: thumbs finds that `err != nil` is true
        8. line 14: thumbs returns
      stranded: worker 2 waits forever at line 10 to send on `errs`
      remedy: give `errs`, made at line 8, a buffer of len(small) + len(all)
      rechecked: nobody is stranded then, with len(small) and len(all) from 1 to 3
    1 function: 1 with a fault.

    """
  expect run_on("either.go", source) == CommandResult { exit_code: 1, stdout }
}

test "a need that's a sum or a product of counts is given as just that" {
  source = `
    package p

    func mixed(photos, videos []int) {
      c := make(chan int)
      for range photos {
        go func() { c <- 1 }()
      }
      for range videos {
        go func() { c <- 2; c <- 3 }()
      }
    }

    func nested(photos, sizes, formats []int) {
      c := make(chan int)
      for range photos {
        for range sizes {
          for range formats {
            go func() { c <- 1 }()
          }
        }
      }
    }
    `
  stdout = """
    sizes.go:3: mixed: can strand a worker, with len(photos) = 1, len(videos) = 1
        1. line 4: mixed makes `c` with no buffer
        2. line 6: mixed starts worker 1
        3. line 9: mixed starts worker 2
        4. line 11: mixed returns
      stranded: worker 1 waits forever at line 6 to send on `c`
      stranded: worker 2 waits forever at line 9 to send on `c`
      remedy: give `c`, made at line 4, a buffer of len(photos) + 2*len(videos)
      rechecked: nobody is stranded then, with len(photos) and len(videos) from 1 to 3
    sizes.go:13: nested: can strand a worker, with len(photos) = 1, len(sizes) = 1, len(formats) = 1
        1. line 14: nested makes `c` with no buffer
        2. line 18: nested starts worker 1
        3. line 22: nested returns
      stranded: worker 1 waits forever at line 18 to send on `c`
      remedy: give `c`, made at line 14, a buffer of len(photos)*len(sizes)*len(formats)
      rechecked: nobody is stranded then, with len(photos) and len(sizes) and len(formats) from 1 to 3
    2 functions: 2 with a fault.

    """
  expect run_on("sizes.go", source) == CommandResult { exit_code: 1, stdout }
}

test "a size that can't be written as it stands comes with a note" {
  body =
    "c := make(chan int)\nqueue := open()\nfor job := range queue \{ go func() \{ c <- job }() }"
  expect run_on_body(body).stdout.lines().last_items(5)[..4] == [
    "  remedy: give `c`, made at line 1, a buffer of rounds(queue)",
    "  rechecked: nobody is stranded then, with rounds(queue) from 1 to 3",
    "  note: rounds(queue) gets its value at line 2, after `c` is made",
    "  note: rounds(queue) isn't Go, but stands for how many rounds a range over it has",
  ]
}

test "a remedy says if its count comes from outside the helper" {
  source = `
    package p

    func gen(xs []int) <-chan int {
      out := make(chan int)
      go func() {
        for _, x := range xs {
          out <- x
        }
        close(out)
      }()
      return out
    }

    func first(sizes []int) int {
      c := gen(sizes)
      return <-c
    }
    `
  stdout = """
    stage.go:3: gen: not checked
      unchecked: `out`, made at line 4, is returned at line 11
    stage.go:14: first: can strand a worker, with len(sizes) = 2
        1. line 4: first makes `out` with no buffer
        2. line 5: first starts worker 1
        3. line 7: worker 1 sends on `out`, and first receives it at line 16
        4. line 16: first returns
      stranded: worker 1 waits forever at line 7 to send on `out`
      remedy: give `out`, made at line 4, a buffer of len(sizes)
      rechecked: nobody is stranded then, with len(sizes) from 1 to 3
      note: len(sizes) comes from outside gen, where `out` is made
    2 functions: 1 with a fault, 1 not checked.

    """
  expect run_on("stage.go", source) == CommandResult { exit_code: 1, stdout }
}

test "a size can have all three notes, with the helper's last" {
  source = `
    package p

    func open() chan int {
      c := make(chan int); return c
    }

    func all() {
      c := open()
      queue := load()
      for job := range queue {
        go func() { c <- job }()
      }
    }
    `
  stdout = """
    notes.go:3: open: not checked
      unchecked: `c`, made at line 4, is returned at line 4
    notes.go:7: all: can strand a worker, with rounds(queue) = 1
        1. line 4: all makes `c` with no buffer
        2. line 11: all starts worker 1
        3. line 13: all returns
      stranded: worker 1 waits forever at line 11 to send on `c`
      remedy: give `c`, made at line 4, a buffer of rounds(queue)
      rechecked: nobody is stranded then, with rounds(queue) from 1 to 3
      note: rounds(queue) gets its value at line 9, after `c` is made
      note: rounds(queue) isn't Go, but stands for how many rounds a range over it has
      note: rounds(queue) comes from outside open, where `c` is made
    2 functions: 1 with a fault, 1 not checked.

    """
  expect run_on("notes.go", source) == CommandResult { exit_code: 1, stdout }
}

test "a buffer that doesn't help isn't recommended" {
  output =
    run_on_body(`c := make(chan int); go func() { for { c <- 1 } }()`, "--max-buffer 9").stdout
  expect output.contains("\n  no remedy: even a buffer of 9 on `c` leaves a fault\n")
}

test "each lack of a remedy has its reason" {
  source = `
    package p

    func forgot() {
      var done chan bool
      c := make(chan int, 1)
      go func() { c <- 1; done <- true }()
    }

    func stream() {
      c := make(chan int)
      go func() {
        for {
          c <- 1
        }
      }()
    }
    `
  stdout = """
    none.go:3: forgot: can strand a worker
        1. line 5: forgot makes `c` with a buffer of 1
        2. line 6: forgot starts worker 1
        3. line 7: forgot returns
        4. line 6: worker 1 sends on `c`, which now holds 1 of 1
      stranded: worker 1 waits forever at line 6 to send on `done` (nil)
      no remedy: no buffer is being waited for
    none.go:9: stream: can strand a worker
        1. line 10: stream makes `c` with no buffer
        2. line 11: stream starts worker 1
        3. line 16: stream returns
      stranded: worker 1 waits forever at line 13 to send on `c`
      no remedy: even a buffer of 9 on `c` leaves a fault
    2 functions: 2 with a fault.

    """
  expect run_on("none.go", source, "--max-buffer 9") == CommandResult { exit_code: 1, stdout }
}

test "a remedy is given though no tried count makes another channel" {
  source = `
    package p

    func leaky(xs []int) {
      c := make(chan int)
      for range xs {
        go func() { c <- 1 }()
      }
      if len(xs) > 9 {
        d := make(chan int, 1)
        d <- 1
      }
    }

    func mended(xs []int) {
      c := make(chan int, len(xs))
      for range xs {
        go func() { c <- 1 }()
      }
      if len(xs) > 9 {
        d := make(chan int, 1)
        d <- 1
      }
    }
    `
  stdout = """
    untried.go:3: leaky: can strand a worker, with len(xs) = 1
        1. line 4: leaky makes `c` with no buffer
        2. line 6: leaky starts worker 1
        3. line 12: leaky returns
      stranded: worker 1 waits forever at line 6 to send on `c`
      remedy: give `c`, made at line 4, a buffer of len(xs)
      rechecked: nobody is stranded then, with len(xs) from 1 to 3
    untried.go:14: mended: inconclusive: no count that was tried makes `d`, at line 20
    2 functions: 1 with a fault, 1 inconclusive.

    """
  expect run_on("untried.go", source) == CommandResult { exit_code: 1, stdout }
}
