#!/bin/sh
# Runs the built program, $PROGRAM, on the example log. It starts in an empty folder.
set -eu
example=$(dirname "$0")/../example

"$PROGRAM" check "$example/equipment.txt" "$example/visits.txt" > printed
grep -qF '12 periods, 2 with no conversion factor' printed

"$PROGRAM" build "$example/equipment.txt" "$example/visits.txt" --out history > printed
grep -qxF 'FLNK,BDF,2023-07-19T10:15:00Z,,50,Pa,16000,6.25e-5,' history/factors.csv

"$PROGRAM" stationxml "$example/equipment.txt" "$example/visits.txt" --network VO > printed
grep -qF '<Azimuth>102</Azimuth>' printed

# A second build replaces the first, and gives the same files whichever log comes first.
cp -R history first
"$PROGRAM" build "$example/visits.txt" "$example/equipment.txt" --out history > printed
diff -r first history

code=0
"$PROGRAM" check "$example/visits.txt" 2> errors || code=$?
test "$code" = 1
grep -qF 'visits.txt:1: no station RIM is described' errors

# Output that can't be written gives 101. By then, a build has saved its folder.
if test -c /dev/full; then
  for command in check 'build --out unseen' 'stationxml --network VO'; do
    code=0
    "$PROGRAM" $command "$example/equipment.txt" "$example/visits.txt" > /dev/full 2> errors || code=$?
    test "$code" = 101
  done
  diff -r first unseen
fi

# Someone's own link or file is left alone, even where a build once had something of that name.
refused() {
  code=0
  "$PROGRAM" build "$example/equipment.txt" --out "$1" > printed 2> errors || code=$?
  test "$code" = 3
}

rm -r history/stations
ln -s ../first/stations history/stations
refused history
test -L history/stations

rm history/stations
echo mine > history/stations
refused history
grep -qx mine history/stations

# The folder can't be a link, and the one above it has to exist.
ln -s first link
refused link
test -L link
refused missing/history
test ! -e missing
