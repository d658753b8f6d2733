#!/bin/sh
# Runs the built program, $PROGRAM, on the example log. It starts in an empty folder.
set -eu
example=$(dirname "$0")/../example

"$PROGRAM" check "$example/equipment.txt" "$example/visits.txt" > printed
grep -qF '12 periods, 2 with no conversion factor' printed

code=0
"$PROGRAM" check "$example/visits.txt" 2> errors || code=$?
test "$code" = 1
grep -qF 'visits.txt:1: no station RIM is described' errors
