#!/bin/sh
# Runs the example in real Go. It has to leak goroutines as it's written, and none with the buffer
# that the tool recommends, even with far more workers than the tool tried.
set -eu

example="$(dirname "$0")/../examples/thumbnails.go"
size=$("$PROGRAM" "$example" | sed -n 's/^  remedy: give `results`.* a buffer of //p')
test -n "$size"

cat > driver.go <<'GO'
package main

import (
	"errors"
	"fmt"
	"os"
	"runtime"
	"time"
)

func resize([]byte, int) ([]byte, error) { return nil, errors.New("bad photo") }
func upload([]byte, chan error)          {}

// Prints how many workers are left, once there are none or the given time has passed.
func main() {
	patience, _ := time.ParseDuration(os.Args[1])
	makeThumbnails(nil, make([]int, 50))
	for start := time.Now(); runtime.NumGoroutine() > 1 && time.Since(start) < patience; {
		time.Sleep(time.Millisecond)
	}
	fmt.Println(runtime.NumGoroutine() - 1)
}
GO

GOCACHE="$PWD/cache"
export GOCACHE
sed 's/^package photos/package main/' "$example" > leaky.go
sed "s/make(chan result)/make(chan result, $size)/" leaky.go > mended.go
test "$(go run driver.go leaky.go 200ms)" -ge 49
test "$(go run driver.go mended.go 20s)" = 0
"$PROGRAM" mended.go | grep -qF 'nobody is stranded on `results`'

# A size with a factor, and a count that's an expression, have to mean in Go what was rechecked.
cat > grid.go <<'GO'
package main

func makeThumbnails(_ []byte, sizes []int) {
	n := len(sizes) + 1
	results := make(chan int)
	for row := 0; row < n>>1; row++ {
		for column := 0; column < n|2; column++ {
			go func() { results <- 1; results <- 2 }()
		}
	}
}
GO
size=$("$PROGRAM" grid.go | sed -n 's/^  remedy: give `results`.* a buffer of //p')
test "$size" = '2*(n>>1)*(n|2)'
sed "s/make(chan int)/make(chan int, $size)/" grid.go > mended.go
test "$(go run driver.go mended.go 20s)" = 0

# However the workers are counted, a remedy that has no note can be pasted in, and works. One whose
# count is plain and known from the start has no note.
cat > elsewhere.go <<'GO'
package main

var settings = struct{ sizes []int }{make([]int, 20)}
var later []int

func many() int { return 20 }

func queue() chan int {
	jobs := make(chan int)
	go func() { for range 20 { jobs <- 1 }; close(jobs) }()
	return jobs
}
GO
while IFS='|' read -r is_plain before loop; do
  cat > pool.go <<GO
package main

func makeThumbnails(_ []byte, sizes []int) {
	s, grid := &struct{ sizes []int }{}, [][]int{nil}
	grid[0] = sizes[:5]
	results := make(chan int)
	_ = s; $before
	for $loop { go func() { results <- 1 }() }
}
GO
  "$PROGRAM" pool.go > out || test $? = 1
  if [ "$is_plain" = no ] && grep -q '^  note: ' out; then continue; fi
  size=$(sed -n 's/^  remedy: give `results`.* a buffer of //p' out)
  sed "s/make(chan int)/make(chan int, $size)/" pool.go > mended.go
  if grep '^  note: ' out || [ "$(go run driver.go elsewhere.go mended.go 20s)" != 0 ]; then
    echo "a buffer of $size doesn't simply mend: $before; for $loop"
    exit 1
  fi
done <<'LOOPS'
yes||range sizes
yes||range grid[0]
yes|all := sizes|range all
yes||_, _ = range settings.sizes
yes||i := 0; i < many(); i++
no||range many()
no||range queue()
no|later := func() []int { return sizes }()|range later
no|s = &settings|range s.sizes
no|s.sizes = sizes|range s.sizes
no|grid[0] = sizes|range grid[0]
LOOPS
