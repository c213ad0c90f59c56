#!/bin/sh
# Tries the built program, $PROGRAM, in an empty folder.
set -eu

printf 'mesh,driver,driver_teeth,driven,driven_teeth\nfirst,input,23,counter,41\n' > gears.csv
"$PROGRAM" orders gears.csv | grep -qF '23/41'
"$PROGRAM" --help | grep -q usage
