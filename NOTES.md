# Notes

## Rules that must always hold
1. Every schedule that I'm shown can really happen in the model, one step after another. It never puts more values in a channel than its buffer holds, what it says of a checked channel's length agrees with the sends and receives before it, and it never has a caller find a known result to be other than what that call returned.
2. A worker that's said to wait forever really can't move again, whatever the others do.
3. I'm told that nobody is stranded only if every ordering was explored, and never if, in the model, a worker is stuck for good on a checked channel while the program can run forever. A search that hit its limit says so.
4. In a function with counts, I'm never told that nobody is stranded on a channel that no tried count made.
5. A buffer size is recommended only after the whole model has been checked again with it, and nothing went wrong. It names every count that the need changed with.
6. A channel that leaves its function, even through helpers at any depth, is reported as unchecked, and is never blamed or passed as safe.
7. A known wait group that a function waits for is followed, or named as unchecked, unless its fault is accepted.
8. A list that nothing has changed has the same length in each loop over it.
9. A followed function gives the same verdict and buffer sizes as its body would, written as a literal at the call.
10. A fault that no mark covers is reported in full, and fails the run.
11. A function with an accepted fault is never said to strand nobody, or counted as having no fault found.

## Other rules
These are the ones that neither SPEC.md nor README.md gives.

Findings
- The function's own goroutine can be stranded too, and so can one that waits for a wait group. One that could always still get its turn isn't.
- A program that might panic can still go on forever, like one that might exit. But a run doesn't count as going on forever if it keeps passing over a goroutine that could move, such as one that's about to exit.
- Each function gets one finding: a stranding if there is one, or else a panic, such as a send on a closed channel. It has the smallest counts that show it. If the limit was reached too, a panic is followed by an `unfinished:` line.
- A schedule leaves out steps that only compute, conditions whose answer was known, and entering or leaving a plain call. A test that depends on a checked channel's length is shown, even through a variable, unless it decides nothing. If the length changes in the middle of that test, reading it is a step too.
- A helper's steps have its lines and the goroutine's name, and a channel keeps the name that it was made with. A step into an endless loop that uses no checked channel has no line.
- For a channel to be made with the tried counts, one call in which it's checked has to make it. If several aren't made, the first is named, in the order that a pass would list them.

Marks
- Any white space may come before a mark's reason. It isn't a mark if it follows code on its line or is inside `/* */`. Of several, the first counts.
- A mark above a variable, as in `var f = func() {…}`, doesn't count. So a fault in a literal that's outside any function can't be accepted.
- A mark doesn't cover the reports of its function's helpers, though a fault that it accepts may be at a helper's line.
- An accepted fault keeps only the lines that README.md names, so a wait group's `unchecked:` line goes. The summary counts it after those "with a fault".

Helpers and literals
- A helper has to have a body, and may be generic. A method of an embedded field isn't one, since that field is its receiver.
- A call is followed whether it's plain, `go` or `defer`, and so are the helper's own calls, to any depth. A channel variable that's never made counts as local. A call is already inside a helper even if it got there by `go` or in a function value.
- A function literal is followed if it's called on the spot, by `go`, `defer` or `WaitGroup.Go`, or through a local variable that's declared with it and is only ever called. Any other is checked as a function of its own.
- A wait group leaves by a call just as a channel does, and one that's returned is unchecked. A channel or a wait group that a helper lets out is unchecked at that line.
- A helper that makes a channel keeps its own report. A function that makes none itself also gets one if it's too large to tell whether its helpers make a checked one.
- Each call has its own variables and channels, and runs its own deferred calls when it returns. Exits, panics and `recover` work in a helper as in a literal.
- If a `make` runs in two calls and only one call's channel leaves, the other's is still checked. So the same name can be both in the headline and on an `unchecked:` line.
- A number or a list that's passed to a helper or a literal is the caller's count, under the caller's name. So is a field of an argument or of the receiver, until it's assigned. Assigning it through a pointer changes the caller's too. A type from another file isn't taken for a pointer unless it's written with `*`.
- A caller knows that an error isn't nil if it's `errors.New(…)`, `fmt.Errorf(…)`, a composite literal or its address, a package-level name beginning with `Err`, or a variable that was tested not to be nil and hasn't changed since. A nil error never matches one of those, by `==` or `errors.Is`.
- A list that's returned is a new count, unless it's written `nil`.

Wait groups from outside
- One in a variable that a function value captures is from outside too. One that's taken for a local one isn't nil, and passing on the struct that holds it doesn't let it out.
- It's known if the file shows that its type is `sync.WaitGroup` or a pointer to one, or if it's embedded, when it's named like `p.WaitGroup`. On a known one, `Go` counts as `Add` and `Done`.
- If its type is from another file, or is an interface, each of the three calls has to be a statement with the arguments that a wait group's would have.
- If it leaves, it isn't followed. Nor is any other known one that's waited for, even in a list or a call's result. Each gets ``unchecked: wait group `p.wg`, waited for at line 9, is shared``, with the lowest line that waits for it, after the other `unchecked:` lines. One that only function values use gets none.
- It's known by its text in the caller's words, and is another wait group once a variable in that text is assigned. If that's in a loop that has all of its calls, each round has its own.

Counts
- A count is the same in every worker. Constants and the lengths of arrays keep their values.
- Fields and calls with the same text are the same count, unless it's over 100 bytes long, or a variable in it holds something else by then. A variable does once it or an item of it is assigned, or its address is passed by `&` or to a method that the file shows may change it. Each receive is a count of its own.
- A map or a list inside another, or behind a `*`, gets a new count wherever a flat one would. That's for all code that's written after the change, unless the function returns straight after it. Any two indexes may be the same, unless they're different literals.
- A count whose variable is reassigned, or has the name of an earlier one, is named with a line, as in `n (as of line 4)`.
- In a loop that no counter bounds, a test such as `len(batch) == 0` or `q.Len() > 0` may go either way, though it's of a count, since each round reads it afresh. A test against a checked channel's length takes the count as it is, and a call's known result is found as it is.
- After an open-ended loop that fills a list or keeps a tally, the length or the tally is one count, named with the loop's line. If the loop also uses a local channel or a wait group, or starts a worker, each length is followed, so the search may be inconclusive.
- An unknown value that a loop gives to an older variable is a count too, if that very value goes on to bound another loop or to be a size.
- A range over a string has the count `len([]rune(s))`, which is cut down to `len(s)`. Sums and comparisons aren't worked out if the file shows that they're of strings or floats.

Types and values
- A type parameter that allows one underlying type, as `~[]E` does, is taken for that type. Any other's zero value is unknown.
- `make(T)`, for a T from another file, is taken for a channel only if its variable is sent on, received from or closed. A result of type T isn't a channel result.
- A channel that's never made is nil, and holds up whoever uses it. That's only seen in a function that has a checked channel too.
- Others may move just before and after a checked channel's `len` is read. `len` and `cap` of nil are 0. Any other channel's are unknown, but the length of one from outside can be a count.
- A channel is also unchecked if its variable may change while a worker or a deferred call uses it.
- A list also has no one length if its address is kept. If only its own goroutine assigns it, that goroutine still knows the length.
- Other functions are taken not to keep the address of a variable that they're passed. If it's passed by `go` or `defer`, nothing is known of that variable.
- An interface that's given a nil channel, or a nil value whose type isn't known, is taken to be nil.
- Each round of a loop has its own variables, as in Go 1.22 and later.

Loops, exits and panics
- A loop that uses a checked channel or wait group may go on forever, even if it only does so on its way out. One that waits for a checked channel's length only ends when that's reached.
- Though an exit isn't a loop's way out, one that the model knows to be certain does end it.
- `os.Exit`, `log.Panic` and any `Fatal` or `FailNow` end the program at once, with no deferred calls. Ending the program itself strands nobody.
- `runtime.Goexit` returns from all of its goroutine's calls. A `panic` returns as far as one that has deferred a `recover` further up, whether in a literal or in a function of the same file.
- So does a step that panics, such as a second `close`, if that `defer` has run and is written before it. The step's line then ends with `, and panics`, and it's no fault. As in Go, a wait group's counter stays below 0 after that, and holds up its waits.

Remedies
- The size that's recommended lets every send finish without waiting, so it may be more than the least that works. If a sender would fill the largest buffer with all of the counts that were tried, only a size of 1 is tried. If it would with just some of them, there's no remedy.
- A need that's a sum of multiples of counts, or a product of counts, is given as just that. For the larger or the smaller of two counts, their sum is given. Otherwise, counts that multiply each other share one term, so `a*b + a` gets `2*a*b`. Counts go in the headline's order.
- A `make` that runs in several calls gets one remedy line, with one size that's rechecked for all of them together.
- A remedy is given even if another of the function's channels is never made with the counts that were tried. "rechecked: nobody is stranded then" says nothing of that channel, and the mended function is inconclusive.
- A `note:` line says if a size has a count that only gets its value after the `make`, or one that's named like `rounds(x)`, for a range over what may be a number, a channel or a function. A last one says if a count comes from outside the helper that makes the channel, unless it's a package-level name or a call that the helper itself reads.

Input and limits
- In a folder, links, vendor, testdata and names that begin with `.` or `_` are passed over.
- A file that can't be read or parsed is reported, and the rest are still checked.
- A function that nests some 2,000 levels deep, or whose helpers expand past 200,000 instructions, is inconclusive. Those limits, and the one on work, are for the whole model with its helpers. Each recheck of a remedy gets the whole limit on work again.
