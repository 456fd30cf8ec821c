#!/bin/sh
# Runs the built program, $PROGRAM, with its real parser process. It starts in an empty folder.
set -eu

cp "$(dirname "$0")/../examples/thumbnails.go" .
code=0
"$PROGRAM" thumbnails.go > out || code=$?
test "$code" = 1
grep -qF 'stranded: worker 2 waits forever at line 14' out

"$PROGRAM" --workers 1 thumbnails.go > out
grep -qF 'nobody is stranded on `results`, with len(sizes) = 1' out
