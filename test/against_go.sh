#!/bin/sh
# Holds the tool's verdicts against what real Go does. against_go/main.go says how.
set -eu

cp "$(dirname "$0")"/against_go/*.go .
GOCACHE="$PWD/cache" go run main.go samples.go
