#!/bin/sh
# Runs the built program, $PROGRAM, on README.md's example, whose generator shares no code with it.
set -eu

example=$(dirname "$0")/../example

expect_line() {
  grep -qE -- "$1" out || { echo "expected a line like '$1' in:"; cat out; exit 1; }
}

"$PROGRAM" orders "$example/gears.csv" > out
expect_line '^  range x2 \+ head: orders 16008/697, 23$'

python3 "$example/make_sweep.py"
"$PROGRAM" analyze "$example/gears.csv" --vibration vibration.txt --rate 8000 \
  --tach tach.txt --pulses-per-rev 60 > out

# An amplitude of 0.4 with a Q of 25 is 17.0 dB, and order 667/41 reaches 520 Hz at 1918 rpm.
expect_line '^Loudest whine: third, (16\.9|17\.0) dB at 19[12][0-9] rpm'
expect_line '1595 kept, 4 left out with more than 6 repaired pulses'
expect_line '^  (519|52[01]) .* fixed  the background; third x2 at .*; range x2 \+ head at .*; third at'
expect_line '^  (69[7-9]|70[0-3]) .* fixed  the background$'
expect_line '^Order 22.97-23.00: range x2 \+ head \(too close to tell apart\)$'
expect_line '^  peaks on the 5.. Hz resonance: .* dB at 13[56][0-9] rpm'
expect_line '^  passes the ... Hz resonance at 18[23][0-9]-18[23][0-9] rpm, with no clear peak of its own$'

# Only the three tracks that were put in the signal whine, though others cross the loud hum.
[ "$(grep -c '^  whines at' out)" = 3 ]

# The listed pump's second harmonic is too close to the third pair, until the advice is taken.
with_sources() {
  "$PROGRAM" analyze "$example/gears.csv" --vibration vibration.txt --rate 8000 \
    --tach tach.txt --pulses-per-rev 60 --sources "$example/sources.csv" "$@" > out
}

with_sources
expect_line '^Caution: third \+ pump x2 may not be gear whine\. Try --window 61\.'
with_sources --window 60
expect_line '^Loudest whine: third \+ pump x2 '
with_sources --window 61
expect_line '^Loudest whine: third, '
[ "$(grep -c '^Caution' out)" = 0 ]

# The two meshes that can't be told apart share a level, and each line names both.
"$PROGRAM" analyze "$example/gears.csv" --vibration vibration.txt --rate 8000 \
  --tach tach.txt --pulses-per-rev 60 --rank > out
[ "$(cut -d: -f1 out | tr '\n' ' ')" = 'third range head ' ]
expect_line '^third: (16\.9|17\.0) dB at 19[12][0-9] rpm and 5.. Hz, harmonic 1$'
expect_line '^range: .*, harmonic 2, in range x2 \+ head \(too close to tell apart\)$'
expect_line '^head: .*, harmonic 1, in range x2 \+ head \(too close to tell apart\)$'
