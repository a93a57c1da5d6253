#!/bin/sh
# Runs the built program, $PROGRAM, in an empty folder.
set -eu

printf 'ms,breath,turn,nod\n70,0,0,0\n' > trace.csv
"$PROGRAM" trace.csv | grep -q '70 ms'
