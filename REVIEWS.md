# Reviews

## 2027-01-08, at 8dfd7da
I read the reading, extraction, search and report code, and ran the built program on some 200
handwritten functions and on Go's own tree (838 reports in 38 s, with no crash). I tried marks in odd
places, CRLF, a byte order mark, links, empty and cut files, the same file twice, the options at their
edges, and helpers that multiply. Marks, file handling and exit codes showed no bug. Bugs 1 to 4 were
each confirmed by running the function in real Go. All options are the defaults.

### Bugs, worst first
**1. A recommended size leaves out a count that the need grows with, so the leak stays.**

    func thumbs(small, all []int, quick bool) error {
        sizes := all
        if quick { sizes = small }
        errs := make(chan error)
        for _, s := range sizes { go func() { errs <- resize(s) }() }
        for range sizes { if err := <-errs; err != nil { return err } }
        return nil
    }

- Right: a size that covers both lists, such as `len(small) + len(all)`, or no remedy. NOTES.md says
  that a need that grows over the counts that were tried is "written with a count and not as a fixed
  number", and this one grows with `len(all)` from 1 to 3.
- Seen: ``remedy: give `errs`, … a buffer of len(small) + 2``, with no note. With that applied, the
  tool says that nobody is stranded, but `thumbs` with 1 small size, 8 in all, `quick` false and a
  `resize` that fails leaves 4 workers stuck in real Go.
- Likewise, one worker for each photo and two for each video gets `3*len(videos) + 2`, which leaves 6
  stuck with 10 photos and 1 video. Three nested loops over photos, sizes and formats get
  `4*len(photos)*len(sizes)`. A worker for each item of `a`, `b` and `d`, beside an unrelated
  `make(chan int, n)`, gets `len(a)*len(b) + 4`.

**2. A leak is passed when a map or a list inside another one changes between two loops.**

    func notify(subs map[string]map[int]bool, topic string) {
        done := make(chan int)
        for id, once := range subs[topic] {
            go func() { done <- id }()
            if once { delete(subs[topic], id) }
        }
        for range subs[topic] { <-done }
    }

- Right: "can strand a worker", which is what the same code gets with a flat `subs`. Two subscribers,
  one of them `once`, leave a worker stuck in real Go. The change is in the function itself, and
  NOTES.md has a count change once "an item of it is assigned".
- Seen: ``nobody is stranded on `done`, with len(subs[topic]) from 1 to 3``.
- It's also passed with `g[x][y] = nil` between two loops over `g[x][y]`, with `m[t][k] = 1` between
  two over `m[t]`, and with `m[k] = 1` or `s.m[k] = 1` if the map's type or the struct is declared in
  another file.

**3. A channel's panic that's recovered is reported as a fault, and hides the real leak.**

    func safeClose(c chan int) { defer func() { recover() }(); close(c) }
    func twice() { c := make(chan int); safeClose(c); safeClose(c) }
    func leak() {
        c, d := make(chan int), make(chan int)
        go func() { d <- 1 }()
        safeClose(c); safeClose(c)
    }

- Right: `twice` strands nobody, and `leak` strands its worker on `d`, as in real Go. README.md has
  only "a panic that isn't recovered" end the program, and NOTES.md puts a stranding before a panic.
- Seen: both get "can panic … close of closed channel", and nothing is said of the worker on `d`. A
  recovered send on a closed channel is reported too.

**4. A wait group in a struct's field is ignored without a word, so a sound pool "can panic".**

    type Pool struct{ wg sync.WaitGroup }
    func (p *Pool) run(jobs []int) {
        out := make(chan int)
        for _, j := range jobs { p.wg.Add(1); go func() { defer p.wg.Done(); out <- j }() }
        go func() { p.wg.Wait(); close(out) }()
        for range out {}
    }

- Right: no fault, or at the least a line that says that `p.wg` wasn't checked, as a local wait group
  that leaves gets. README.md says that the model follows `sync.WaitGroup`, and that a schedule shows
  each choice that the code may never make.
- Seen: "can panic, with len(jobs) = 1", in which worker 2 closes `out` before worker 1 sends. No step
  and no `unchecked:` line mentions `p.wg`.

### For the owner to decide
README.md or NOTES.md names each of these gaps. I saw each one, and each could hurt a user.

- **"Nobody is stranded" can be said of a channel that no tried count ever makes.** A retry loop,
  `for d := 100 * time.Millisecond; d < time.Second; d *= 2`, that makes `c`, starts a sender and gives
  up on `time.After(d)`, leaks in real Go. It passes "with time.Millisecond and time.Second from 1 to
  3", since the loop never runs. So does a leak of a worker for each item after
  `if len(xs) < 4 { return }`. Should that be inconclusive?
- **A ticker has at most three rounds.** `go func() { for range t.C { c <- 1 } }(); <-c` passes with a
  buffer of 4, though it's certain to leak. With no buffer, a larger one is recommended.
- **A map's known size is a count from 1 to 3.** A worker for each entry of a five-entry literal, with
  a buffer of 3 and one receive, passes. So does the same with a package-level list of five.
- **A fixed size is recommended if the need only grows past 3.** `if n < 4 { n = 4 }` before `n`
  workers gets a buffer of 4, and a worker for every third item gets a buffer of 1.
- **Everyday idioms give false alarms,** and the mark that quiets one then hides any new leak there:
  - a worker with `defer func() { if r := recover(); r != nil { c <- … } }()`, where `r` is found not
    to be nil without a panic, or to be nil after one
  - `return errors.New("x")` in the reported function, after which its deferred call finds that the
    named result's `err != nil` is false
  - a helper that returns a channel and a `stop` function, whose worker stops before `stop` is called
  - a test and a `close` under one mutex, which "can panic"
- **Preparing a model can take minutes for a small file.** README.md warns only of thousands of
  channels. A 66-line parser with one channel took 102 s to say "not checked" of its three entry
  points. It has ten levels, `p0` to `p9`, that each pass the channel to the next level twice and
  return `(int, error)`, and an eleventh that calls `p0`. A like file with eight levels took 2 s for one.

## 2027-01-08, second review, at 4d96a25
I looked where the first review didn't: types and constants from other files, one literal in 66
surroundings, lengths that change with no assignment, and 22 large or extreme functions (each under
2 s and 250 MB). I also ran some 130 handwritten functions, and held 9,600 generated ones against real
Go. Those had no unknown values, and mixed switches, labels, `goto`, `defer`, workers and helpers. They
gave no crash and no missed leak, and seven false alarms, each with a `defer` in a loop as in bug 11.
False alarms were only looked for in those that start no worker.

Each bug below was confirmed in real Go, and all options are the defaults. The numbers go on from the
first review's, whose bugs are still open.

### Bugs, worst first
**5. A local wait group is ignored in a map's entry whose key is from another file, so a certain
deadlock is passed.**

    var routes = map[string]func([]int){
        http.MethodPost: func(jobs []int) {
            var wg sync.WaitGroup
            out := make(chan int)
            for _, j := range jobs { wg.Add(1); go func() { defer wg.Done(); out <- j }() }
            wg.Wait()
            for range jobs { <-out }
        },
    }

- Right: "can strand a worker, with len(jobs) = 1", which is what it gets with the key `"PUT"`. It
  hangs on every run, and README.md says that the model follows `sync.WaitGroup`.
- Seen: ``nobody is stranded on `out`, with len(jobs) from 1 to 3``, with no `unchecked:` line. The
  sound version, with `go func() { wg.Wait(); close(out) }()` and a range over `out`, "can panic".

**6. A leak is passed when a map loses entries during a range over it.**

    func collect(pending map[int]bool) {
        done := make(chan int)
        for id := range pending { go func() { done <- id }() }
        for range pending { delete(pending, <-done) }
    }

- Right: "can strand a worker". In Go, an entry that's deleted before it's reached gets no round, and
  with three entries 17 of 20 runs leaked. The `delete` is in the function itself, on a flat map, and
  during the loop, so this isn't bug 2.
- Seen: ``nobody is stranded on `done`, with len(pending) (as of line …) from 1 to 3``.

**7. A channel parameter's length is taken never to change, though the function receives from it.**

    func flush(in chan int) {
        done := make(chan int)
        for range len(in) { j := <-in; go func() { done <- j }() }
        for range len(in) { <-done }
    }

- Right: "can strand a worker", as when `in` is made in the function. The first loop empties `in`, so
  every worker is stuck. NOTES.md says that an unchecked channel's `len` is unknown.
- Seen: ``nobody is stranded on `done`, with len(in) from 1 to 3``.

**8. Two cuts of strings are taken to be equal if they're equally long, when their types come from
another file.**

    func same(a, b Photo) {  // Another file has `type Photo struct{ Hash string }`.
        c := make(chan int)
        go func() { c <- 1 }()
        if a.Hash[:8] != b.Hash[:8] { return }
        <-c
    }

- Right: "can strand a worker", as when `Photo` is in the same file. NOTES.md says that comparisons of
  strings aren't worked out, so this one may go either way.
- Seen: ``nobody is stranded on `c` ``. So too with `strings.ToLower(a)[:1] != strings.ToLower(b)[:1]`.

**9. A list whose type is from another file is still taken for nil after its method has added to it.**

    func validate(errs scanner.ErrorList, bad bool) {  // From go/scanner.
        if errs != nil { return }
        c := make(chan int)
        go func() { c <- 1 }()
        if bad { errs.Add(token.Position{}, "bad") }
        if errs != nil { return }
        <-c
    }

- Right: "can strand a worker", as with a like type and method in the same file. `Add` gets the
  variable's address, and `validate(nil, true)` leaks. No count is involved.
- Seen: ``nobody is stranded on `c` ``.

**10. A channel is said to leave because a field has the same name, so its leak doesn't fail the run.**

    func first(jobs []int) Summary {  // Another file has `type Summary struct{ results []int }`.
        results := make(chan int)
        for _, j := range jobs { go func() { results <- j }() }
        r := <-results
        return Summary{results: []int{r}}
    }

- Right: "can strand a worker, with len(jobs) = 2", as when `Summary` is in the same file. The channel
  never leaves.
- Seen: "not checked", since `` `results` … is used in `results: []int{r}` ``.

**11. A loop's counter is lost if a deferred literal reads it, so a sound function fails the run.**

    func two() {
        c := make(chan int)
        for i := 0; i < 2; i++ {
            defer func() { cleanup(i) }()
            go func() { c <- 1 }()
        }
        <-c; <-c
    }

- Right: nobody is stranded, as with `for i := range 2`. README.md says that the model follows `defer`
  and counters, and nothing but `i++` changes `i`.
- Seen: "can wait forever", in which `two` ``finds that `i < 2` is false`` before the first round.

### For the owner to decide
README.md or NOTES.md names or implies each of these gaps. I saw each one, and each could hurt a user.

- **A buffer that's sized by the first page passes for all pages.** With
  `c := make(chan int, len(page.Items))` before a loop that sends every item, receives them all and then
  sets `page = fetch(page.Next)`, both lengths are one count. Real Go hangs if a later page is longer.
- **A worker that recovers and never answers is passed,** if its `defer rescue()` is from another file,
  or if it panics by `log.Panic` or in a `must(err)` of the same file. Its receiver waits forever.
- **A followed helper's `delete` doesn't change its caller's map.** If `launch(m, c)` starts a worker for
  each entry and deletes some, the caller's `for range m { <-c }` passes, though it leaks.
- **`ctx.Done()` rescues a worker even if `ctx := context.Background()` is in the same function.**
- **More known sizes become counts from 1 to 3,** so each passes with a buffer of 4 and no receiver:
  `cfg.workers` after `cfg := Cfg{workers: 8}`, `1 << k` after `k := 3`, and a list of five that an
  open-ended loop then adds to.
- **A flag that a worker and its starter both test gives a false alarm,** as in
  `go func() { if v { c <- 1 } }(); if v { <-c }`, where `v` is a parameter that never changes.
- **`--max-buffer` is tried even if it's smaller than the buffer that's there.** 1,100 sends on a
  buffer of 1024 get "no remedy: even a buffer of 1000", which reads as if no buffer could help.
