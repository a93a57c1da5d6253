#!/bin/sh
# Runs the built program, $PROGRAM, on the example.
set -eu
examples=$(dirname "$0")/../examples

"$PROGRAM" "$examples/home.json" "$examples/play.csv" > out
grep -q ' 0 unintended' out
