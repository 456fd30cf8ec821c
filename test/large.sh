#!/bin/sh
# Runs the built program on functions that are very long, or that have too many states, with the
# default limit. Each takes a second or so.
set -eu

# Checks a function that has made `c`, whose body is on standard input.
expect() {
  { echo 'package p; func f() { c := make(chan int)'; cat; echo '}'; } > large.go
  code=0
  timeout 30 "$PROGRAM" large.go > out || code=$?
  if [ "$code" != "$1" ] || ! grep -qF -- "$2" out; then
    echo "expected exit code $1 and '$2', but got $code: $(head -n 1 out)"
    exit 1
  fi
}

repeat() { awk -v times="$1" -v line="$2" 'BEGIN { while (times--) print line }'; }

{ echo 'go func() { c <- 1 }()'; repeat 30000 'if x := a(); x > 3 { log(x) }'; echo '<-c'; } |
  expect 0 'nobody is stranded'
{ echo 'go func() { c <- 1 }()'; repeat 3000 'if a() { <-c; return }'; } |
  expect 1 'a buffer of 1'
echo 'for { go func() { c <- 1 }(); go func() { <-c }() }' |
  expect 3 'the search reached its limit'
echo 'd := make(chan int); for range 1000 { go func() { c <- 1 }(); go func() { <-d }() }' |
  expect 3 'the search reached its limit'
echo 'for range 20000 { d := make(chan int); go func() { d <- 1 }(); <-d }; <-c' |
  expect 1 'f waits forever'
{ echo 'use('; repeat 5000 '<-c +'; echo '1)'; } |
  expect 3 'too large to model'
{ echo 'go func() { c <- 1 }(); for {'; repeat 20000 'if a() { log.Fatal() }'; echo '}'; } |
  expect 1 'f goes on forever'
{ echo 'go func() { c <- 1 }()'; repeat 3000 'if len(c) > 0 { return }'; echo '<-c'; } |
  expect 0 'nobody is stranded'
{ echo 'var xs []int; for {'; repeat 3000 'if a() { break }; xs = append(xs, 1)'; echo '}'
  echo 'for range xs { go func() { c <- 1 }() }; for range xs { <-c }'; } |
  expect 0 'nobody is stranded'
{ echo 'var g [][]map[int]int; for range g[i][j] { go func() { c <- 1 }() }'
  repeat 3000 'if len(g[j]) > 0 { delete(g[j][i], 1) }'; echo 'for range g[i][j] { <-c }'; } |
  expect 1 'len(g[i][j]) (as of line 3002)'
{ repeat 1000 's.wg.Add(1); go func() { s.wg.Done() }(); s.wg.Wait()'; echo '<-c'; } |
  expect 1 'f finishes waiting for `s.wg`'
repeat 3000 '{ g := s.next(); g.wg.Add(1); use(&g.wg); g.wg.Done(); g.wg.Wait() }' |
  expect 0 'waited for at line 3001, is shared'
{ echo 'defer func() { recover() }(); go func() { <-c; <-make(chan int) }()'
  repeat 3000 'if a() { close(c) }'; } |
  expect 1 'can strand a worker'

# Ends f, and declares a function with this body below 100,000 comment lines and a mark.
marked() {
  echo '}'
  repeat 100000 '//stranded:accept'
  echo '//stranded:accept why'
  echo 'func g() { c := make(chan int)'
  cat
}

{ echo 'go func() { c <- 1 }()'; repeat 3000 'if a() { <-c; return }'; } | marked |
  expect 0 'g: can strand a worker (accepted: why)'
{ echo 'use('; repeat 5000 '<-c +'; echo '1)'; } | marked |
  expect 3 'too large to model'

# Ends f with a call of h0, and declares helpers whose bodies have NEXT for the one after.
helpers() {
  echo 'h0(c)'
  awk -v last="$1" -v body="$2" 'BEGIN {
    for (i = 0; i < last; i++) {
      text = body
      gsub(/NEXT/, "h" (i + 1), text)
      print "}\nfunc h" i "(c chan int) chan int {", text
    }
    print "}\nfunc h" last "(c chan int) chan int { go func() { c <- 1 }(); <-c; return c"
  }'
}

helpers 500 'return NEXT(c)' | expect 0 'nobody is stranded'
helpers 1900 'return NEXT(c)' | expect 3 'the search reached its limit'
helpers 5000 'return NEXT(c)' | expect 3 'too large to model'
helpers 10 'return NEXT(NEXT(c))' | expect 0 'nobody is stranded'
helpers 40 'return NEXT(NEXT(c))' | expect 3 'too large to model'
