# Stranded Worker Finder

Finds schedules in which a Go function leaves a worker waiting forever on a channel. It reads the
source with Go's own parser, builds a small model of each function that makes a channel, and
explores its orderings for small worker counts. If a worker can be stranded, it prints a schedule
that does it, and tries larger buffers as a remedy.

## Running it
Building needs Stet, Go 1.23 or later, and a C compiler. Keep the folder tmp/main.foreign beside the
program.

    stet build
    tmp/main examples/thumbnails.go

prints

    examples/thumbnails.go:9: makeThumbnails: can strand a worker, with len(sizes) = 2
        1. line 10: makeThumbnails makes `results` with no buffer
        2. line 12: makeThumbnails starts worker 1
        3. line 12: makeThumbnails starts worker 2
        4. line 14: worker 1 sends on `results`, and makeThumbnails receives it at line 20
        5. line 15: worker 1 returns
        6. line 21: makeThumbnails finds that `r.err != nil` is true
        7. line 22: makeThumbnails returns
      stranded: worker 2 waits forever at line 14 to send on `results`
      remedy: give `results`, made at line 10, a buffer of len(sizes)
      rechecked: nobody is stranded then, with len(sizes) from 1 to 3
    examples/thumbnails.go:30: archive: not checked
      unchecked: `done`, made at line 31, is passed to `upload` at line 32
    2 functions: 1 with a fault, 1 not checked.

Give it Go files, or folders to search for them. They needn't compile, and nothing in them is run.

| Option | Default | |
|-|-|-|
| `-w`, `--workers N` | 3 | Each unknown count, such as `len(sizes)`, is tried from 1 to N, in every combination. |
| `--limit N` | 5000000 | The work that one check may do. The default is about a second and 300 MB. |
| `--max-buffer N` | 1000 | The buffer that's tried to see whether any would help. |

It exits with 2 if some input couldn't be read, or else 1 if it found a stranded goroutine or a
panic, or else 3 if a search was inconclusive, or else 0.

## What the model covers
It follows local channels, `sync.WaitGroup`, `go`, `select`, `defer`, control flow, local function
literals, counters and the lengths of slices. Every answer is about that model:

- A channel that leaves its function is listed as unchecked, and is taken never to hold anyone up.
  So are timers, `ctx.Done()` and locks.
- A condition that the model can't work out may go either way, and that includes any about a value
  that was received. So a schedule may need a choice that your code never makes. It shows each one.
- A fault that needs more workers than were tried isn't found, such as a buffer of 4 for any number
  of senders. Raise `--workers` above any fixed buffer's size.

NOTES.md has the finer rules.

## What's proved
- No channel in the model ever holds more values than its buffer has room for.
- A schedule begins at the start of its function, and each step is one that the model's rules allow.
  That's checked as each step is added, and it's proved that no step can get in unchecked.
- A buffer size is recommended only if the same model, with those sizes and the same bounds, has
  passed the whole check again.
- A check passes only if it went from the smallest counts through every next combination, and each
  search ran to its end. Such a search has tried every move that its shortcuts keep, in every state
  that it reached, and none of those states is a deadlock.
- When a deadlock is detected, no move that the rules allow has been overlooked.

## What's only tested
- That the rules are Go's, that the shortcuts lose nothing, that panics are noticed, and that the
  right workers are named, even while others run on forever. These are compared with a separate,
  plain explorer on generated programs. Wait groups and counters have only examples.
- Extracting the model from Go, including which channels leave. It has examples, and the same
  generated programs written as Go.
- Putting counts and buffer sizes into a model, choosing a size, and the words that are printed.
  One script applies the example's remedy and runs it in real Go.

## The code
src/parser.go turns go/ast's tree into the simpler one in src/syntax.stet, and src/extract/ makes
models of it. src/machine.stet has Go's rules, src/search.stet explores them, src/remedy.stet tries
buffers, and src/report.stet writes the results.
