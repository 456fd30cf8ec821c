# Notes

## Rules that must always hold
1. Every schedule that I'm shown can really happen in the model, one step after another.
2. No schedule puts more values in a channel than its buffer holds.
3. A worker that's said to wait forever really can't move again, whatever the others do.
4. I'm told that nobody is stranded only if every ordering was explored. A search that hit its limit says so.
5. A buffer size is recommended only after the whole model has been checked again with it, and nothing went wrong.
6. A channel that leaves its function is reported as unchecked, and is never blamed or passed as safe.
7. What a schedule says of a checked channel's length agrees with the sends and receives before it.
8. A list that nothing has changed has the same length in each loop over it.
9. I'm never told that nobody is stranded if, in the model, a worker is stuck for good on a checked channel while the program can run forever.
10. A followed function gives the same verdict and buffer sizes as its body would, written as a literal at the call.
11. A channel that gets out through a helper, at any depth, is reported as unchecked, and is never blamed or passed as safe.
12. No schedule has a caller find a known result to be other than what that call returned.
13. A fault that no mark covers is reported in full, and fails the run.
14. A function with an accepted fault is never said to strand nobody, or counted as having no fault found.
15. A recommended size names every count that the need changed with.
16. In a function with counts, I'm never told that nobody is stranded on a channel that no tried count made.
17. A known wait group that a function waits for is followed, or named as unchecked, unless its fault is accepted.

## Other rules
Findings
- The function's own goroutine can be stranded too, and so can one that waits for a wait group.
- A goroutine that could always still get its turn isn't stranded.
- One that can never move again is stranded if the program can go on forever meanwhile, even though it might also exit or panic. A run doesn't count as going on forever if it keeps passing over a goroutine that could move, such as one that's about to exit.
- Each function gets one finding: a stranding if there is one, or else a panic, such as a send on a closed channel. It has the smallest counts that show it. If the limit was reached too, a panic is followed by an `unfinished:` line.
- A schedule leaves out steps that only compute, and conditions whose answer was known. A test that depends on a checked channel's length is shown, even through a variable, unless it decides nothing. If the length changes in the middle of that test, reading it is a step too. A step into an endless loop that uses no checked channel has no line.
- A function with counts that would pass is inconclusive if no count that was tried reaches some checked channel's `make`, in any call where that channel is checked. The first such channel is named, in the order that a pass would list them.
- `main` is treated like any other function, though the program ends when it returns.
- Nobody waits forever on an unchecked channel, even before an exit.

Marks
- A mark is a `//stranded:accept REASON` comment among the comment lines directly above a declared function or method. Any white space may come before the reason. It isn't one if it has no reason, follows code on its line or is inside `/* */`. Of several, the first counts.
- A mark above a variable, as in `var f = func() {…}`, doesn't count. So a fault in a literal that's outside any function can't be accepted.
- It covers the function's report and those of the literals that are written in it. It covers neither its callers' reports nor its helpers' own, though a fault in its report may be at a helper's line.
- It accepts whichever fault a covered report has, even one that's newer than the mark, and changes no other report.
- An accepted fault is its headline and `(accepted: REASON)`. Below that, it keeps its `unfinished:` line and its channels' `unchecked:` lines, and nothing else. A wait group's `unchecked:` line goes.
- The summary counts it as "accepted", after those "with a fault". It doesn't change the exit code, even if it's unfinished, since the mark would cover whatever was missed.

Helpers
- A helper is a function with a body in the same file, generic or not, that's called by its name, or such a method called on the enclosing method's own receiver. A method of an embedded field isn't one, since that field is its receiver.
- A call of one, whether plain, `go` or `defer`, is followed if it's given a local channel or a pointer to a local wait group, or if the helper declares a channel result. So are its own calls, to any depth. A channel variable that's never made counts as local.
- A channel or a wait group "is passed to" any other call, to a `...` parameter, or to a helper that the call is already inside, even by `go` or in a function value. One that a helper lets out is unchecked at that line, and so is one that the reported function returns.
- If a `make` runs in two calls and only one call's channel leaves, the other's is still checked. So the same name can be both in the headline and on an `unchecked:` line.
- Each call has its own variables and channels, and runs its own deferred calls when it returns. Exits, panics and `recover` work as in a literal.
- A number or a list that's passed to a helper or a literal is the caller's count, under the caller's name. So is a field of an argument or of the receiver, until it's assigned. Assigning it through a pointer changes the caller's too. A type from another file isn't taken for a pointer unless it's written with `*`.
- The caller of a helper or a literal knows each result that's a channel, `nil`, or a number or truth value that the model knows. It knows that an error isn't nil if it's `errors.New(…)`, `fmt.Errorf(…)`, a composite literal or its address, a package-level name beginning with `Err`, or a variable that was tested not to be nil and hasn't changed since. A nil error never matches one of those, by `==` or `errors.Is`.
- Other results are unknown. A list that's returned is a new count, unless it's written `nil`, and a wait group that's returned is unchecked.
- Steps have the helper's lines and the goroutine's name. Entering or leaving a plain call is no step, and a channel keeps the name that it was made with.
- A helper that makes a channel keeps its own report. A function that makes none itself gets one only if its helpers make one that's checked there, or if it's too large to tell.

Wait groups from outside
- One in a field, a parameter, a package-level variable or a variable that a function value captures counts as a local one that starts at 0, if the function calls `Add`, `Done` and `Wait` on it, with its literals and followed helpers. So a helper that's given a pointer to it is followed, and it isn't nil. Passing on the struct that holds it doesn't let it out.
- It's known if the file shows that its type is `sync.WaitGroup` or a pointer to one, or if it's embedded, when it's named like `p.WaitGroup`. On a known one, `Go` counts as `Add` and `Done`.
- If its type is from another file, or is an interface, each of those calls has to be a statement with the arguments that a wait group's would have.
- If it leaves, it isn't followed. Nor is any other known one that's waited for, even in a list or a call's result. Each gets ``unchecked: wait group `p.wg`, waited for at line 9, is shared``, with the lowest line that waits for it, after the other `unchecked:` lines. One that only function values use gets none.
- It's known by its text in the caller's words, and is another wait group once a variable in that text is assigned. If that's in a loop that has all of its calls, each round has its own.

Counts
- A count is an unknown number or length that bounds a loop, sizes a buffer or is added to a wait group. It's the same in every round of an enclosing loop, and in every worker.
- A count of 0 isn't tried.
- A count doesn't change inside other functions, or through a second pointer: `q.Len()` is one count on both sides of `q.Pop()`.
- Integers don't wrap. All are signed, and have 64 bits.
- In a loop that no counter bounds, a test such as `len(batch) == 0` or `q.Len() > 0` may go either way, though it's of a count, since each round reads it afresh. A test against a checked channel's length takes the count as it is, and a call's known result is found as it is.
- After an open-ended loop that fills a list or keeps a tally, however it's left, the length or the tally is one count, named with the loop's line. It isn't tied to any other count. If the loop also uses a local channel or a wait group, or starts a worker, each length is followed, so the search may be inconclusive.
- An unknown value that a loop gives to an older variable is a count too, if that very value goes on to bound another loop or to be a size.
- A range over a string has the count `len([]rune(s))`, which is cut down to `len(s)`. Sums and comparisons aren't worked out if the file shows that they're of strings or floats.
- Constants and the lengths of arrays keep their values, so a function with hundreds of workers may be inconclusive. So is one that starts workers in an open-ended loop, unless a fault turns up.
- Files are read one at a time, so a constant from another file is a count. Fields and calls with the same text are the same count, unless it's over 100 bytes long, or a variable in it holds something else by then. A variable does once it or an item of it is assigned, or its address is passed by `&` or to a method that the file shows may change it, and two that were each given a call's result differ. Each receive is a count of its own.
- A map or a list inside another, or behind a `*`, gets a new count wherever a flat one would. That's for all code that's written after the change, unless the function returns straight after it. Any two indexes may be the same, unless they're different literals.
- Assigning an item of a list keeps its length, and assigning one of a map doesn't. If the file doesn't show which it is, it's taken for a list.
- A count whose variable is reassigned, or has the name of an earlier one, is named with a line, as in `n (as of line 4)`.

The model
- A function literal is followed if it's called on the spot, by `go`, `defer` or `WaitGroup.Go`, or through a `:=` variable that's only ever called. Any other is checked as a function of its own, named like `f.func1`, and the channels that it captures are unchecked.
- A channel that's used by a literal that's given to `errgroup.Group.Go` is unchecked. An unchecked channel doesn't fail the run.
- A type parameter that allows one underlying type, as `~[]E` does, is taken for that type. Any other's zero value is unknown.
- `make(T)`, for a T from another file, is taken for a channel only if its variable is sent on, received from or closed. A result of type T isn't a channel result.
- A channel that's never made is nil, and holds up whoever uses it. That's only seen in a function that has a checked channel too.
- `len` of a checked channel is what its buffer holds at that moment, and others may move just before and after it's read. `len` and `cap` of nil are 0. Any other channel's are unknown, but the length of one from outside can be a count.
- A channel is also unchecked if its variable may change while a worker or a deferred call uses it.
- A list's length isn't known, and may differ in each loop over it, if a worker or a function value assigns it, or its address is kept. If only its own goroutine does, that goroutine still knows the length.
- Other functions are taken to return, and not to keep the address of a variable that they're passed. If it's passed by `go` or `defer`, nothing is known of that variable.
- An interface that's given a nil channel, or a nil value whose type isn't known, is taken to be nil.
- A loop that can't affect a checked channel is taken to end, if it has an ordinary way out. One that waits for a checked channel's length only ends when that's reached.
- Ending the program isn't a loop's way out, even if a tally of its rounds decides that, as in `for i := 0; ; i++ { if i == 3 { os.Exit(0) } }`. But an exit that the model knows to be certain does end it.
- A loop that uses a checked channel or wait group may go on forever, even if it only does so on its way out.
- `os.Exit`, `log.Panic`, any `Fatal` or `FailNow`, and a `panic` that isn't recovered end the program at once, with no deferred calls. That itself strands nobody.
- `runtime.Goexit` returns from all of its goroutine's calls. A `panic` returns as far as one that has deferred a `recover` further up, whether in a literal or in a function of the same file.
- So does a step that panics, if that `defer` has run and is written before it. The step's line then ends with `, and panics`, and it's no fault. As in Go, a wait group's counter stays below 0 after that, and holds up its waits.
- Each round of a loop has its own variables, as in Go 1.22 and later.
- A function that nests some 2,000 levels deep, or whose helpers expand past 200,000 instructions, is inconclusive. Those limits, and the one on work, are for the whole model with its helpers. The limit doesn't cover preparing a model.

Remedies
- The size that's recommended lets every send finish without waiting, so it may be more than the least that works. If a sender would fill the largest buffer with all of the counts that were tried, only a size of 1 is tried. If it would with just some of them, there's no remedy.
- A need that's a sum of multiples of counts, or a product of counts, is given as just that. For the larger or the smaller of two counts, their sum is given. Otherwise, counts that multiply each other share one term, so `a*b + a` gets `2*a*b`. Counts go in the headline's order.
- A `note:` line says if a size has a count that only gets its value after the `make`, or one that's named like `rounds(x)`. That's for a range over what may be a number, a channel or a function.
- A `make` that runs in several calls gets one remedy line, with one size that's rechecked for all of them together.
- If a size uses a count from outside the helper that makes the channel, a last `note:` says so. A package-level name or a call that the helper itself reads gets none.
- Each recheck gets the whole limit again.
- A remedy is given even if another of the function's channels is never made with the counts that were tried. "rechecked: nobody is stranded then" says nothing of that channel, and the mended function is inconclusive.

Input
- In a folder, links, vendor, testdata and names that begin with `.` or `_` are passed over.
- A file that can't be read or parsed is reported, and the rest are still checked.
