# Stranded Worker Finder

This command finds goroutine leaks in Go source. A function often starts several workers and returns
at the first failure, which leaves the others waiting forever to send their results. Such a worker is
*stranded*. The command prints a *schedule*, which is an order of steps that strands one, and it tries
larger buffers as a remedy. A stranded goroutine or a panic is called a *fault*.

Three more words are used here and in the reports.

- The command never runs your code. It builds a *model* of each function that makes a channel, which
  is a copy that keeps only what can affect the channels. It then tries the orders in which that
  model's goroutines can take their steps.
- A *count* is a number that the function doesn't fix, but that decides how often a loop runs, how
  large a buffer is or how much is added to a wait group. `len(sizes)` is a typical one. Each count
  is tried from 1 to 3, unless you ask for more.
- A channel is *checked* if the model can follow everything that's done with it. One that leaves the
  function, because it's returned or stored, say, is *unchecked*, and a report only lists it.

## Running it
To build it, you need Stet, Go 1.23 or later, and a C compiler. From the top of this project,

    stet build
    tmp/main examples/thumbnails.go

prints

    examples/thumbnails.go:9: makeThumbnails: can strand a worker, with len(sizes) = 2
        1. line 10: makeThumbnails makes `results` with no buffer
        2. line 12: makeThumbnails starts worker 1
        3. line 12: makeThumbnails starts worker 2
        4. line 14: worker 1 sends on `results`, and makeThumbnails receives it at line 20
        5. line 15: worker 1 returns
        6. line 21: makeThumbnails finds that `r.err != nil` is true
        7. line 22: makeThumbnails returns
      stranded: worker 2 waits forever at line 14 to send on `results`
      remedy: give `results`, made at line 10, a buffer of len(sizes)
      rechecked: nobody is stranded then, with len(sizes) from 1 to 3
    examples/thumbnails.go:30: archive: not checked
      unchecked: `done`, made at line 31, is passed to `upload` at line 32
    2 functions: 1 with a fault, 1 not checked.

The first report says that with two sizes, an early error strands the second worker, and that
`make(chan result, len(sizes))` mends it. The second has no verdict, since that function's only channel
is passed to code that the command can't see.

You can give it any number of Go files, or folders to search for them. The files have to parse, but
they needn't compile. If you move the program, keep the folder tmp/main.foreign beside it.

| Option | Default | What it does |
|-|-|-|
| `-w`, `--workers N` | 3 | Each count is tried from 1 to N, in every combination. |
| `--limit N` | 5000000 | The command gives up on a function after this much work, and calls it *inconclusive* unless it has found a fault. The default is about a second and 300 MB. |
| `--max-buffer N` | 1000 | A buffer of this size is tried, to see whether any would help. |

It exits with 2 if some input couldn't be read, or else 1 if it found a fault that isn't accepted, or
else 3 if a function was inconclusive, or else 0.

## Accepting a fault
Once you've looked into a fault, put a mark anywhere among the comment lines directly above its
function or method. The mark has no space after the slashes, and it needs a reason. Say that park.go
holds this:

    package p

    //stranded:accept runs until it's killed
    func park() {
        c := make(chan int)
        <-c
    }

The fault then shrinks to its headline, and no longer fails the run. `tmp/main park.go` prints

    park.go:4: park: can wait forever (accepted: runs until it's killed)
    1 function: 1 accepted.

- A mark covers the function and the literals inside it, such as `park.func1`, but not its callers.
  It accepts any fault there, so it also hides a new leak in the same function.
- It changes no other report, so a marked function that's inconclusive still gives exit code 3.
- An accepted fault still has an `unchecked:` line for each channel that leaves, and an `unfinished:`
  line if it's a panic whose search reached the limit. Neither changes the exit code.

## What the model follows
The model follows local channels, `sync.WaitGroup`, `go`, `select`, `defer`, control flow, local
function literals, most counters, and the lengths of slices and of checked channels.

It also follows some calls of *helpers*. A helper is a function of the same file that's called by its
name, or such a method that's called on the caller's own receiver. Its call is followed if it's given a
local channel or a pointer to a local wait group, or if it declares a channel result.

A wait group in a field, a parameter or a package-level variable is taken for a local one that starts
at 0, if the function calls `Add`, `Done` and `Wait` on it, with its literals and followed helpers.

Every answer is about that model, and so it has the limits below. In each list, the ones that you're
likeliest to meet come first. NOTES.md has the finer rules.

## Limits that can hide a leak
**In everyday code**
- An unchecked channel is taken never to hold anyone up, so the exit code can be 0 though a worker is
  stranded on it. A channel is unchecked if it's returned, stored, used by a function value such as an
  errgroup's task, or passed to a call that isn't followed, to a `...` parameter or to a helper that
  the call is already inside. A function that makes no channel itself has no report if all of its
  helpers' channels leave.
- Nobody waits forever for a timer, a lock, `ctx.Done()` or a channel from outside. So `ctx.Done()`
  rescues a worker even after `ctx := context.Background()`. And a service with a signal handler, as in
  `go func() { <-signals; os.Exit(0) }()`, is taken to end, so a leak in it is passed.
- A fault that needs larger counts than were tried isn't found, such as a buffer of 4 for any number of
  senders. Raise `--workers` above any fixed buffer's size. Code that the counts never reach passes
  untried, as a send after `if len(jobs) < 10 { return }` does, though a function is inconclusive if
  that code makes a checked channel.
- A count is never 0, so a fault that needs an empty list isn't found.
- Some sizes that you can see are still counts, and so are only tried up to `--workers`. They include a
  constant from another file, a map literal's size, a package-level list's length, `cfg.workers` after
  `cfg := Cfg{workers: 8}`, `1 << k` after `k := 3`, and a list of five that an open-ended loop adds to.
- The rounds of `for range ticker.C` are a count too, so a worker that sends on every tick passes with
  a buffer of 4.
- Other functions are taken to return, and a loop that has an ordinary way out and can't affect a
  checked channel is taken to end. So a leak is passed if an exit is then certain, as in
  `log.Fatal(serve())`.
- A wait group that leaves, or that's from outside and is only waited for, holds nobody up. It's listed
  as unchecked, unless its type is from another file and the three calls don't show what it is. Other
  code's calls on one that's followed aren't seen, even in a method that's given its struct.

**When a length changes**
- A count is taken not to change inside other functions, or through a second pointer. So `q.Len()` is
  the same on both sides of `q.Pop()`, and even a followed helper's `delete` doesn't change the size of
  its caller's map.
- A count is the same in every round of an enclosing loop. So a buffer that's sized by the first page
  of results passes for all of the pages, though a later one may be longer.
- A range over a map has a round for each entry that it began with, so a leak is passed if it needs
  entries to be deleted during that range.
- The length of a channel from outside, such as a parameter, can be a count, and is then taken not to
  change even though the function receives from it.

**When a type is declared in another file**
- Assigning an item, as in `m[k] = v`, is taken to leave the length alone unless the file shows that `m`
  is a map, so a leak that needs such a map to grow is passed.
- A channel is said to leave if a struct literal of such a type has a field with the same name, as in
  `Summary{results: nil}`, so its leak doesn't fail the run.
- A list of such a type that was found to be nil is still taken for nil after its own method has added
  to it, as `errs.Add(…)` does.
- Two cuts of strings whose type the file doesn't show are taken to be equal if they're equally long,
  as in `a.Hash[:8] == b.Hash[:8]`, so a leak on the other branch is passed.

**More rarely**
- A worker that recovers and never answers is passed if its deferred function is from another file, or
  if it panics by `log.Panic` or in a call that isn't followed, such as `must(err)`.
- A panic that isn't recovered ends the program at once, so a deferred call that would hang during one
  isn't found.
- Integers are all signed, have 64 bits and don't wrap, so a loop such as
  `for i := uint(2); i >= 0; i--` is taken to end.

## Limits that can give a false alarm
**In everyday code**
- A condition that the model can't work out may go either way, and that includes any about a value
  that was received. So a schedule may need a choice that your code never makes. It shows each one.
- A worker and its starter may disagree about a flag that never changes, as in
  `go func() { if v { c <- 1 } }(); if v { <-c }`.
- A caller only knows a result that's a channel, `nil`, a number or truth value that the model knows,
  or an error that plainly isn't nil, such as `errors.New(…)`, `ErrBusy` or one that was just tested.
  Other results are unknown, such as `io.EOF`, `wrap(err)` or the length of a list.
- What `recover()` returns is unknown, so in `if r := recover(); r != nil { c <- … }` a worker may send
  without a panic, or fail to send after one.
- Locks aren't followed, so a test and a `close` under one mutex "can panic".
- If a helper returns a channel and a `stop` function, its worker may stop before `stop` is called.
- After `return errors.New("x")` in the reported function, its deferred call may still find that the
  named result is nil.
- Two variables that are given results of the same call have separate counts. So does a list that an
  open-ended loop has filled, whatever ended the loop.
- `main` is treated like any other function, so a worker that it leaves behind is reported, though the
  program ends when it returns.

**More rarely**
- A list that a worker or a function value assigns has no one length.
- A wait group from outside may seem never to finish, or to go below 0, since other code's calls on it
  aren't seen.
- The counter of `for i := 0; i < 2; i++` is lost if a deferred literal reads it, so the loop may have
  any number of rounds, which doesn't happen with `for i := range 2`.
- A goroutine that can never move again is stranded if the program can go on forever, even though it
  might also exit. An exit isn't a way out of a loop, so one that only stops by counting its rounds up
  to an exit may be taken to go on forever.

## Limits on remedies and on time
- A remedy is only known to be enough for the counts that were tried. If the need only grows beyond
  them, the size is too small: a worker for every third item gets a buffer of 1, and `if n < 4 { n = 4 }`
  before `n` workers gets 4. A worker that sends on every tick gets a remedy too, though none can help.
- `--max-buffer` is tried even if the buffer is larger already, so "even a buffer of 1000" needn't mean
  that no buffer could help.
- A function may be inconclusive if it starts hundreds of workers, starts them in an open-ended loop, or
  tests a returned tally of an endless stream.
- `--limit` doesn't cover reading the source or preparing a model. That can take minutes if a function
  has thousands of channels, or ten levels of helpers that each pass a channel to the next one twice.

## What's proved
In short, it's proved that each schedule is legal in the model and overfills no channel, that "nobody
is stranded" is only said after a finished search, and that a buffer is only recommended after the
model has passed with it. That the model matches your Go is only tested, and the limits above are the
known places where it doesn't. That each function that should have a report gets one is only tested too.

The proofs are about the model, with each count from 1 to `--workers`, and they hold whenever the tool
gives an answer. They say nothing of larger counts. Below, a *check* is the search of one model with
every combination of counts, a *state* is how things stand between two steps, and a *move* is a step
that could come next.

**Shortcuts**
- The search skips a move only if a goroutine that makes it has an identical twin, or if another
  goroutine takes a *private* step first. Below, "every move" means every move that isn't skipped.
- A private step never waits for a channel or a wait group, changes one, sees what a buffer holds, or
  exits the program.
- The search also forgets variables that won't be read again, and merges states that then look alike.
  That none of these shortcuts loses a fault is only tested.

**Schedules**
- No channel in the model ever holds more values than its buffer has room for.
- A schedule begins at the start of its function, and each step is one that the model's rules allow.
  That's checked as each step is added, and it's proved that no step can get in unchecked.
- A step's words begin with the goroutine that moves, a send or a receive is shown at its case's
  line, and "now holds 1 of 2" is what the buffer holds afterwards. Numbering the workers, the
  receiver's half of a handover, and listing the steps in order are only tested.
- Reading a checked channel's length gives what its buffer holds at that moment, and a condition that's
  found to depend on it is put into words. Finding those reads and conditions in Go, and that the
  words agree with the steps before them, are only tested.
- A goroutine is called stranded only if, once the schedule has ended, every move from then on leaves
  it where it is. That the program needn't exit meanwhile, that the search finds all such goroutines,
  and the lines that name them, are only tested.
- A schedule that's shown for a panic ends in that panic. That's checked on every call.
- A condition on numbers, truth values or channels that the model knows gets the right answer. So does
  `x == nil`, if it knows whether x is nil. What it knows, such as a call's results, is only tested,
  and the limits above give cases in which it's wrong.
- A state counts as a deadlock only if the rules allow no move at all, skipped or not.

**"Nobody is stranded"**
- That headline is given just when the function has a checked channel, its check has passed, and, if
  it has counts, each checked channel was found to be made with some of them. Finding that a `make`
  was reached is only tested.
- A check passes only if, for every combination of counts, every move was tried in every state that
  was reached, and none led to a deadlock, a panic that isn't recovered, or a size that the model
  doesn't know. Other code that those counts never reach passes untried.
- The search for a goroutine that waits while others run on must also have finished, and found nobody.
  That this search looks in the right states is only tested.
- What's searched is the model, with those counts and any new buffers put in, and nothing else
  changed. That one count never overwrites another is only tested.
- The exit code is 0 only if every file that was tried was read and parsed, and each function that
  has a report has passed its check, has only unchecked channels, or has a fault and a mark. Reading
  the options and finding the files in a folder are only tested.

**Accepted faults**
- A report is accepted just when a fault is found in a marked function. It then has the fault's headline
  and the mark's reason, so it never says that nobody is stranded, and it keeps any `unfinished:` line.
- Any other report, marked or not, keeps its verdict, its headline and all of its lines.
- Reading a mark, finding the reports that it covers, leaving out an accepted fault's details, and
  the summary's numbers are only tested.

**Remedies**
- A buffer size is recommended only if the same model, with that size and the same options, has passed
  the whole check again. So it's enough for counts up to `--workers`. It may be too small beyond them,
  as when the need only starts to grow there.
- A size that's fitted to the needs names every count that they change with. Measuring those needs,
  and giving no fixed size to one that outgrows `--max-buffer`, are only tested.
- Unless the fault is accepted, all of the buffers that were rechecked together are printed, each with
  its channel and its size. That the size's text, such as `2*a*b`, has the value that was rechecked is
  only tested, and so is each `note:` on a size that can't be written as it's printed.

**Unchecked channels**
- A channel is checked only if none of the variables that were found to hold it was seen to leave.
  Finding those variables, in helpers too, and seeing them leave, are only tested.
- A report has an `unchecked:` line for each channel that's found to leave. The model leaves such a
  channel out, so nobody is stranded on it.
- Unless its fault is accepted, a report has a line for each wait group that's found to be shared. That
  every known wait group that's waited for is followed, or found to be shared, is only tested.

## What's only tested
Besides the jobs that are named above, it's only tested that the model's rules are Go's, that helpers
are followed rightly, and that a size is well chosen.

- src/end_to_end/ runs the whole command on examples, with a file for each feature.
- src/printed.tests reads the reports on made-up Go functions, and holds them against a plain
  explorer that shares no code with the tool. It checks each verdict, replays each printed step,
  tries each printed remedy, and compares who is stranded and what's unchecked. The functions have
  two channels, a wait group, two counts of up to 2, selects, loops, deferred calls, literals, exits,
  tests of `len` and `cap`, services that may exit, workers that start workers, and panics that
  are recovered.
- src/reference.tests does the same for the verdict on programs that jump about with `goto`.
- src/named.tests moves the made-up functions' literals out to named helpers, and compares the whole
  reports.
- src/shared.tests moves their wait group to a field, a parameter or a package-level variable, and
  compares the whole reports.
- src/marks.tests compares the reports on made-up functions with and without a mark.
- test/against_go.sh runs some 3,900 small functions in real Go, and compares the verdicts. They vary
  how rounds are counted, when a count or a variable changes, how a loop ends, how a list is
  filled, `recover`, and what helpers are given and return.
- src/extract/loop_totals.tests crosses ways to fill a list with ways to leave its loop.
- src/extract/loop_endings.tests compares the report on a loop that may exit with the report on one
  that can't.
- src/extract/items.tests holds the verdicts on a map or a list inside another against those on a
  flat one.
- Other Go has only examples. That includes nil channels and a `defer` in a loop.
- test/real_go.sh applies remedies and runs them in real Go.

## The code
A file goes through these in order.

1. src/parser.go turns go/ast's tree into the simpler one in src/syntax.stet. It asks the Go package in
   src/facts/ about functions, types, channels, wait groups and errors.
2. src/extract/lower.stet turns a function into instructions, and src/extract/extract.stet runs the
   passes that cut those down to a model.
3. src/search.stet explores a model by Go's rules, which are in src/machine.stet. src/check.stet does
   that for each combination of counts, and src/remedy.stet tries larger buffers.
4. src/conclusion.stet decides what was found, and src/report.stet puts it into words.

To test a feature through the command, add to its file in src/end_to_end/, as src/main.tests shows.
To test one stage on a snippet of Go, use the helpers in src/snippets.tests. A change has to pass
`stet prove --thorough` and `stet test --thorough --scripts`.
