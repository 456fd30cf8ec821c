# Notes

## Rules that must always hold
1. Every schedule that I'm shown can really happen in the model, one step after another.
2. No schedule puts more values in a channel than its buffer holds.
3. A worker that's said to wait forever really can't move again, whatever the others do.
4. I'm told that nobody is stranded only if every ordering was explored. A search that hit its limit says so.
5. A buffer size is recommended only after the whole model has been checked again with it, and nothing went wrong.
6. A channel that leaves its function is reported as unchecked, and is never blamed or passed as safe.
