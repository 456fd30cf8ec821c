import ./check { Bounds }
import ./snippets { model_of }

fn story_of(body: Str) -> List<Text> {
  model = model_of(body)
  trials = check.trials(model, Bounds { workers: 3, limit: 100_000 })
  :stranded(schedule, waiting) = check.worst(trials).verdict else panic("not stranded")
  events(model, schedule).map(event => "{event.line}: {event.text}")
    + waits(model, schedule, waiting)
}

test "a schedule shows each choice and how full the buffer is" {
  body = `
    c := make(chan error, 1)
    for range xs {
      go func(out chan error) { out <- work() }(c)
    }
    if err := <-c; err == nil { for range len(xs) - 1 { <-c } }
    `
  expect story_of(body) == [
    "1: f makes `c` with a buffer of 1",
    "3: f starts worker 1",
    "3: f starts worker 2",
    "3: f starts worker 3",
    "3: worker 1 sends on `c`, which now holds 1 of 1",
    "3: worker 1 returns",
    "5: f receives from `c`, which now holds 0 of 1",
    "5: f finds that `err == nil` is false",
    "6: f returns",
    "3: worker 2 sends on `c`, which now holds 1 of 1",
    "3: worker 2 returns",
    "worker 3 waits forever at line 3 to send on `c`",
  ]
}

test "a schedule names outside channels, and everything that a select waits for" {
  body = `
    c, d := make(chan int), make(chan int)
    var off chan int
    go func() { select { case c <- 1: case <-d: case <-off: } }()
    select {
    case <-c:
    case <-ctx.Done():
    }
    `
  expect story_of(body)[3..] == [
    "6: f receives from `ctx.Done()` (unchecked)",
    "8: f returns",
    "worker 1 waits forever at line 3 to send on `c` or to receive from `d` or to receive from `off` (nil)",
  ]
}

test "a schedule shows a wait group that never empties" {
  body = `c := make(chan int); var wg sync.WaitGroup; wg.Go(func() { c <- 1 }); wg.Wait(); <-c`
  expect story_of(body)[1..] == [
    "1: f adds 1 to `wg`",
    "1: f starts worker 1",
    "f waits forever at line 1 for `wg`",
    "worker 1 waits forever at line 1 to send on `c`",
  ]
}

test "a return is shown where it's written, and not where its deferred calls end" {
  body = `
    c, done := make(chan int), make(chan int)
    defer close(done)
    go func() { <-done; c <- 1 }()
    `
  expect story_of(body)[3..6] == [
    "4: f returns, running its deferred calls",
    "2: f closes `done`",
    "3: worker 1 finds `done` closed",
  ]
}

test "workers that wait for the same thing share a line" {
  (workers, names) = each((2, "worker 1 and worker 2"), (50, "worker 1 and 49 others"))
  story = story_of("c := make(chan int); for range {workers} \{ go func() \{ <-c }() }")
  expect story.last() == "{names} wait forever at line 1 to receive from `c`"
}

test "a test is shown if it depends on a channel's length, even through a variable" {
  body = `
    c, k := make(chan int, 2), 0
    if k == 0 { c <- 1 }
    k = len(c)
    if k+1 == 2 { <-c; <-c }
    `
  expect story_of(body)[1..3]
    == ["2: f sends on `c`, which now holds 1 of 2", "4: f finds that `k+1 == 2` is true"]
}

test "a length that changes in the middle of its test is shown where it was read" {
  body = `
    c := make(chan int, 1)
    c <- 1
    if len(c) == len([]int{<-c}) { <-c }
    `
  expect story_of(body)[2..5] == [
    "3: f finds that `c` holds 1 of 1",
    "3: f receives from `c`, which now holds 0 of 1",
    "3: f finds that `len(c) == len([]int\{<-c})` is true",
  ]
}

test "a worker may move between the two lengths in a test" {
  body = `
    a, b := make(chan int, 1), make(chan int, 1)
    b <- 1
    go func() { a <- 1; <-b }()
    if len(a)+len(b) == 0 { <-b }
    `
  expect story_of(body).filter(step => step.contains("finds") or step.contains("worker 1 sends"))
    == [
      "4: f finds that `a` holds 0 of 1",
      "3: worker 1 sends on `a`, which now holds 1 of 1",
      "4: f finds that `len(a)+len(b) == 0` is true",
    ]
}

test "each kind of step says that it panics, if that's recovered" {
  (step, words) = each(
    (`var d chan int; close(d)`, "closes a channel"),
    (`d := make(chan int, -n)`, "makes `d` with a buffer of -1"),
    (`var wg sync.WaitGroup; wg.Add(-2)`, "adds -2 to `wg`"),
    (`close(c); select { case c <- 1: default: }`, "sends on `c`, which is closed"),
  )

  body = "c, e := make(chan int), make(chan int); func() \{ defer func() \{ recover() }(); {step} }(); <-e"
  expect story_of(body).has("1: f {words}, and panics")
}
