# Stranded Worker Finder

Finds schedules in which a Go function leaves a worker waiting forever on a channel. It reads the
source with Go's own parser, builds a small model of each function that makes a channel, itself or
through helpers in the same file, and explores its orderings for small worker counts. If a worker
can be stranded, it prints a schedule that does it, and tries larger buffers as a remedy.

## Running it
Building needs Stet, Go 1.23 or later, and a C compiler. Keep the folder tmp/main.foreign beside the
program.

    stet build
    tmp/main examples/thumbnails.go

prints

    examples/thumbnails.go:9: makeThumbnails: can strand a worker, with len(sizes) = 2
        1. line 10: makeThumbnails makes `results` with no buffer
        2. line 12: makeThumbnails starts worker 1
        3. line 12: makeThumbnails starts worker 2
        4. line 14: worker 1 sends on `results`, and makeThumbnails receives it at line 20
        5. line 15: worker 1 returns
        6. line 21: makeThumbnails finds that `r.err != nil` is true
        7. line 22: makeThumbnails returns
      stranded: worker 2 waits forever at line 14 to send on `results`
      remedy: give `results`, made at line 10, a buffer of len(sizes)
      rechecked: nobody is stranded then, with len(sizes) from 1 to 3
    examples/thumbnails.go:30: archive: not checked
      unchecked: `done`, made at line 31, is passed to `upload` at line 32
    2 functions: 1 with a fault, 1 not checked.

Give it Go files, or folders to search for them. They needn't compile, and nothing in them is run.

| Option | Default | |
|-|-|-|
| `-w`, `--workers N` | 3 | Each unknown count, such as `len(sizes)`, is tried from 1 to N, in every combination. |
| `--limit N` | 5000000 | The work that one check may do. The default is about a second and 300 MB. It doesn't cover reading the source or preparing a model, so thousands of channels in one function can take more. |
| `--max-buffer N` | 1000 | The buffer that's tried to see whether any would help. |

It exits with 2 if some input couldn't be read, or else 1 if it found a stranded goroutine or a
panic that isn't accepted, or else 3 if a function was inconclusive, or else 0.

## Accepting a fault
Once you've looked into a fault, put a mark anywhere among the comment lines directly above its
function or method. It has no space after the slashes, and it needs a reason.

    //stranded:accept runs until it's killed
    func park() {
        c := make(chan int)
        <-c
    }

The fault then shrinks to its headline, and no longer fails the run:

    park.go:4: park: can wait forever (accepted: runs until it's killed)
    1 function: 1 accepted.

- A mark covers the function and the literals inside it, such as `park.func1`, but not its callers.
  It accepts any fault there, so it also hides a new leak in the same function.
- It changes no other report, so a marked function that's inconclusive still gives exit code 3.
- An accepted fault still has an `unchecked:` line for each channel that leaves, and an `unfinished:`
  line if it's a panic whose search reached the limit. Neither changes the exit code.

## What the model covers
It follows local channels, `sync.WaitGroup`, `go`, `select`, `defer`, control flow, local function
literals, counters and the lengths of slices and channels. It also follows a call of a helper that's
given a local channel or a pointer to a wait group that counts as local, or that declares a channel
result. A helper is a function of the same file that's called by its name, or such a method that's
called on the caller's own receiver. Every answer is about that model:

- A channel that leaves its function is listed as unchecked, and is taken never to hold anyone up.
  So are timers, `ctx.Done()` and locks. Passing a channel to a call that isn't followed, to a `...`
  parameter or to a helper that the call is already inside counts as leaving. That doesn't fail the
  run, so the exit code can be 0 though a worker is stranded on it. A function that makes no channel
  itself has no report if all of its helpers' channels leave.
- A wait group in a field, a parameter or a package-level variable counts as local if the function calls
  `Add`, `Done` and `Wait` on it, with its literals and followed helpers. It's taken to start at 0, and
  other code's uses of it aren't seen, even in a method that's given the struct that holds it. That
  can give a false alarm, or hide a leak. If it leaves, or if it's only waited for, it's listed as
  shared and holds nobody up. If its type is from another file, only all three calls show what it
  is, so one that's just waited for isn't listed.
- Nobody waits forever on an unchecked channel, even before an exit. So a service with a signal
  handler, as in `go func() { <-signals; os.Exit(0) }()`, is taken to end, and a leak in it is passed.
- A caller only knows a result that's a channel, `nil`, a number or truth value that the model knows,
  or an error that plainly isn't nil, such as `errors.New(…)`, `ErrBusy` or one that was just tested.
  Other results are unknown, such as `io.EOF`, `wrap(err)` or the length of a list, and that can give
  a false alarm. Testing a returned tally of an endless stream makes the search inconclusive.
- A condition that the model can't work out may go either way, and that includes any about a value
  that was received. So a schedule may need a choice that your code never makes. It shows each one.
- A fault that needs more workers than were tried isn't found, such as a buffer of 4 for any number
  of senders. Raise `--workers` above any fixed buffer's size.
- A function with counts is inconclusive if none that was tried reaches a checked channel's `make`.
  Other code that they never reach still passes, as a send after `if len(jobs) < 10 { return }` does.
- A count is never 0, and is taken not to change inside other functions. So a fault that needs an
  empty list isn't found, and nor is one that needs `q.Pop()` to change `q.Len()` between two loops.
  A count is also the same in every round of an enclosing loop.
- Two variables that are given results of the same call have separate counts. So does a list that
  an open-ended loop has filled, whatever ended the loop. A list that a worker or a function value
  assigns has no one length. Each of these can give a false alarm.
- Assigning an item, as in `m[k] = v`, gives a map a new count and leaves a list's alone. If the file
  doesn't show which it is, as when its type is declared in another file, it's taken for a list. So a
  leak that needs such a map to grow is passed.
- Integers don't wrap, so a loop such as `for i := uint(2); i >= 0; i--` is taken to end.
- A goroutine that can never move again is stranded if the program can go on forever, even though it
  might also exit. But other functions are taken to return, and a loop that has an ordinary way out
  and can't affect a checked channel is taken to end. So a leak is passed if an exit is then certain,
  as in `log.Fatal(serve())`. An exit isn't a way out, so a loop that only stops by counting its
  rounds up to an exit can give a false alarm.
- A panic that isn't recovered ends the program at once, so a deferred call that would hang during
  one isn't found. A step whose panic is recovered, such as a second `close`, is no fault, and the
  search goes on from there. A deferred function from another file is taken not to recover.

NOTES.md has the finer rules.

## What's proved
The proofs are about the model, with each count from 1 to `--workers`, and they hold whenever the tool
gives an answer. They say nothing of larger counts. That the model matches your Go, and that each
function that should have a report gets one, are only tested.

**Shortcuts**
- The search skips a move only if a goroutine that makes it has an identical twin, or if another
  goroutine takes a private step first. Below, "every move" means every move that isn't skipped.
- A private step never waits for a channel or a wait group, changes one, sees what a buffer holds, or
  exits the program.
- The search also forgets variables that won't be read again, and merges states that then look alike.
  That none of these shortcuts loses a fault is only tested.

**Schedules**
- No channel in the model ever holds more values than its buffer has room for.
- A schedule begins at the start of its function, and each step is one that the model's rules allow.
  That's checked as each step is added, and it's proved that no step can get in unchecked.
- A step's words begin with the goroutine that moves, a send or a receive is shown at its case's
  line, and "now holds 1 of 2" is what the buffer holds afterwards. Numbering the workers, the
  receiver's half of a handover, and listing the steps in order are only tested.
- Reading a checked channel's length gives what its buffer holds at that moment, and a condition that's
  found to depend on it is put into words. Finding those reads and conditions in Go, and that the
  words agree with the steps before them, are only tested.
- A goroutine is called stranded only if, once the schedule has ended, every move from then on leaves
  it where it is. That the program needn't exit meanwhile, that the search finds all such goroutines,
  and the lines that name them, are only tested.
- A schedule that's shown for a panic ends in that panic. That's checked on every call.
- A condition on numbers, truth values or channels that the model knows gets the right answer. So does
  `x == nil`, if it knows whether x is nil. What it knows, such as a call's results, is only tested.
- A state counts as a deadlock only if the rules allow no move at all, skipped or not.

**"Nobody is stranded"**
- That headline is given just when the function has a checked channel, its check has passed, and, if
  it has counts, each checked channel was found to be made with some of them. Finding that a `make`
  was reached is only tested.
- A check passes only if, for every combination of counts, every move was tried in every state that
  was reached, and none led to a deadlock, a panic that isn't recovered, or a size that the model
  doesn't know. Other code that those counts never reach passes untried.
- The search for a goroutine that waits while others run on must also have finished, and found nobody.
  That this search looks in the right states is only tested.
- What's searched is the model, with those counts and any new buffers put in, and nothing else
  changed. That one count never overwrites another is only tested.
- The exit code is 0 only if every file that was tried was read and parsed, and each function that
  has a report has passed its check, has only unchecked channels, or has a fault and a mark. Reading
  the options and finding the files in a folder are only tested.

**Accepted faults**
- A report is accepted just when a fault is found in a marked function. It then has the fault's headline
  and the mark's reason, so it never says that nobody is stranded, and it keeps any `unfinished:` line.
- Any other report, marked or not, keeps its verdict, its headline and all of its lines.
- Reading a mark, finding the reports that it covers, leaving out an accepted fault's details, and
  the summary's numbers are only tested.

**Remedies**
- A buffer size is recommended only if the same model, with that size and the same options, has passed
  the whole check again. So it's enough for counts up to `--workers`. It may be too small beyond them,
  as when the need only starts to grow there.
- A size that's fitted to the needs names every count that they change with. Measuring those needs,
  and giving no fixed size to one that outgrows `--max-buffer`, are only tested.
- Unless the fault is accepted, all of the buffers that were rechecked together are printed, each with
  its channel and its size. That the size's text, such as `2*a*b`, has the value that was rechecked is
  only tested, and so is each `note:` on a size that can't be written as it's printed.

**Unchecked channels**
- A channel is checked only if none of the variables that were found to hold it was seen to leave.
  Finding those variables, in helpers too, and seeing them leave, are only tested.
- A report has an `unchecked:` line for each channel that's found to leave. The model leaves such a
  channel out, so nobody is stranded on it.
- Unless its fault is accepted, a report has a line for each wait group that's found to be shared. That
  every known wait group that's waited for is followed, or found to be shared, is only tested.

## What's only tested
Besides the jobs that are named above: that the rules are Go's, following helpers, and choosing a size.

- src/printed.tests reads the reports on made-up Go functions, and holds them against a plain
  explorer that shares no code with the tool. It checks each verdict, replays each printed step,
  tries each printed remedy, and compares who is stranded and what's unchecked. The functions have
  two channels, a wait group, two counts of up to 2, selects, loops, deferred calls, literals, exits,
  tests of `len` and `cap`, services that may exit, workers that start workers, and panics that
  are recovered.
- src/reference.tests does the same for the verdict on programs that jump about with `goto`.
- src/named.tests moves the made-up functions' literals out to named helpers, and compares the whole
  reports.
- src/shared.tests moves their wait group to a field, a parameter or a package-level variable, and
  compares the whole reports.
- src/marks.tests compares the reports on made-up functions with and without a mark.
- test/against_go.sh runs some 3,900 small functions in real Go, and compares the verdicts. They vary
  how rounds are counted, when a count or a variable changes, how a loop ends, how a list is
  filled, `recover`, and what helpers are given and return.
- src/extract/loop_totals.tests crosses ways to fill a list with ways to leave its loop. loop_endings.tests,
  beside it, compares the report on a loop that may exit with the report on one that can't.
- src/extract/items.tests holds the verdicts on a map or a list inside another against those on a
  flat one.
- Other Go has only examples. That includes nil channels and a `defer` in a loop.
- test/real_go.sh applies remedies and runs them in real Go.

## The code
src/parser.go turns go/ast's tree into the simpler one in src/syntax.stet, with the help of
src/facts/, and src/extract/ makes models of it.
src/machine.stet has Go's rules, src/search.stet explores them, src/remedy.stet tries
buffers, and src/report.stet writes the results.
