# ordertrack

Names the gear pair that whines in a speed sweep. It repairs missed tachometer pulses, resamples the
vibration at equal shaft angles, and reports each mesh's level against speed, with the fixed
resonances that it passes through.

## Try it

    stet build -o tmp/ordertrack
    python3 example/make_sweep.py    # writes a made-up vibration.txt and tach.txt
    tmp/ordertrack orders example/gears.csv
    tmp/ordertrack analyze example/gears.csv --vibration vibration.txt --rate 8000 \
      --tach tach.txt --pulses-per-rev 60

`orders` lists the exact shaft ratios and mesh orders, and needs no recording. An *order* is a number
of cycles for each turn of the tachometer's shaft. Here are parts of what `analyze` prints:

    Loudest whine: third, 16.9 dB at 1913 rpm and 519 Hz

      revolutions: 1595 kept, 4 left out with more than 6 repaired pulses, 0 left out with a stray pulse

    Resonances
       Hz    range  kind   seen in
      521  508-533  fixed  the background; third x2 at 960 rpm; range x2 + head at 1353 rpm; third at 1913 rpm
      702  695-709  fixed  the background

    Order 22.97-23.00: range x2 + head (too close to tell apart)
      peaks on the 521 Hz resonance: -1.2 dB at 1353 rpm and 518 Hz, a rise of at least 23 dB
      passes the 702 Hz resonance at 1830-1833 rpm, with no clear peak of its own

    Level of each order against speed, in dB. Brackets mean no whine, and - not measured.
       rpm    11.48  16.27  22.97-23.00   32.54    34.45    46.00    48.80    69.00
      1800  (-55.9)    7.9        (1.2)   -30.6  (-59.1)  (-60.3)  (-60.2)  (-60.5)
      1900  (-52.7)   15.3      (-28.1)   -31.8  (-58.9)  (-58.1)  (-59.9)  (-60.4)

A level is the RMS in dB above one of the samples' units, and `third x2` is that mesh's second
harmonic. At 1800 rpm, order 23 is loud only because it's crossing a hum, so it's in brackets. A
resonance is `possible` if it was seen at just one speed, where a change of load would look the same.

A recording may hold several *passes*, such as a run-up and a coast-down. The level at a speed is an
average over the passes: each 1% step of speed has the mean power of all the windows in it, so a pass
that spends longer there weighs more. If the noise of one pass hides a mesh's whine in that average,
the report gives its loudest whine on a single pass, and says so.

Resonances are looked for in each pass alone, since the load differs between them, and a small wobble
in speed doesn't end a pass. A resonance is listed once, with each mesh's loudest peak on it. That
peak's level is from its own pass, so it may be above the table's. Crossing a resonance again at the
same speed doesn't make it `fixed`.

## Ranking the gear pairs
To see how far behind the next pair is, add `--rank` to that `analyze` command. In place of the
report, it prints a line for each mesh, loudest first:

    third: 16.9 dB at 1913 rpm and 519 Hz, harmonic 1
    range: -1.2 dB at 1353 rpm and 518 Hz, harmonic 2, in range x2 + head (too close to tell apart)
    head: -1.2 dB at 1353 rpm and 518 Hz, harmonic 1, in range x2 + head (too close to tell apart)

A mesh is ranked by its loudest whine up to `--harmonics`, lasting or not, with the figures of that
harmonic's `loudest:` line in the report. Levels are compared before rounding, and a tie goes to the
lower order. If the harmonic is too close to something else, the line names the whole group: the level
is the group's, and may come from any of its members.

Meshes with no whine come last, in the gear list's order. Their lines say `not measured` if no harmonic
was measured at any speed, and otherwise `no whine`. Shafts and other sources have no lines.

The cautions and the counts go to standard error. Only the first line can get the caution for a knock.
`--rank` can't be used with `--csv`.

## The engine and the pump
A gearbox shakes with its engine, its pump and its bearings too. **A source that isn't listed is
still taken for a mesh that it lands on,** so list them in a file such as example/sources.csv, and
give it to `orders` or `analyze` with `--sources`:

    source,shaft,per_turn,harmonics
    engine,input,3/2,8
    pump,input,8.2,

Each row is an *other source*, with `per_turn` cycles for each turn of a shaft in the gear list. That's
a whole number, a fraction or a decimal, and is taken exactly. A four-stroke engine with three
cylinders fires 3/2 times a turn, and a pump with ten teeth that's driven at 0.82 of the shaft's speed
gives 8.2. `harmonics` is 1 to 100, or empty for the value of `--harmonics`. Each name has to differ
from the others and from the meshes'.

Their harmonics are grouped, measured and searched for resonances as a mesh's are. But a group without
a mesh is never blamed, and has no column in the table of levels. The loudest one with a lasting whine
is named under the verdict:

    Loudest other source: engine, 43.0 dB at 730 rpm and 36 Hz

A group with both a mesh and an other source is *mixed*, and gets a caution if it's blamed. That gives
the shortest window that separates the two kinds, or says that none does. So does `orders`, before you
record anything:

    Too close to tell apart in a window of 32 revolutions
      third + pump x2: orders 667/41, 82/5. Try --window 61.

## Cautions
The recording can't always settle which pair is loudest. A line under the verdict then says why, or
with `--csv` or `--rank`, a line on standard error before the counts.

| The caution | When it's given |
|-|-|
| too few speeds were seen | The run covers fewer than twelve 1% steps of speed |
| the speed changes too little | A group whines, and the speed changes by less than the width of its band |
| only 54% of the recording was measured | The used windows cover under 90% of the vibration's length, for whatever reason |
| head is too high for the sample rate | It was in some used window, and the group holds a mesh's first harmonic or whines somewhere |
| head whines too briefly to tell from a knock | The blamed group's whine isn't lasting, and the run isn't cautioned for too few speeds. It also names the loudest lasting whine, if there's one |
| head + pump x2 may not be gear whine | The blamed group is mixed. It also advises a window, and names the loudest lasting whine of gears alone, if there's one |

No caution names a group without a mesh.

A whine is *lasting* if the group whines at every measured point from some speed to at least 1.12
times that, in its curve or on one pass alone. A hole doesn't break the stretch.

## Limits
- A knock that lands on a lasting whine still gets no caution, and nor does one elsewhere in a group
  that has such a whine. Knocks in quick succession can look lasting too. A mesh that's only heard on
  a sharp resonance gets the caution, though its whine is real.
- Loud tones that crowd around a mesh look like a hum, even if they're listed. Two can get a real whine
  the caution for a knock, and an engine that's as loud at every half order can hide it, with no warning.
- The advised window may be longer than the recording can fill.
- Harmonics that are 8/N orders apart or less, as half orders are at `--window 16`, leave no spectrum
  between them to judge the noise by. If they cover all of it, noise can pass for whine. Use a longer
  window, or list fewer harmonics.
- A speed that goes back by less than 10% has only wobbled, so a resonance that shows only on so short
  a way back isn't found.
- Peaks within 2% in frequency are listed as one resonance. Two that are a little further apart may be
  too, if no one pass shows both, and so may any two that a mesh goes through within one window.
- A wobble of 3 to 4% that goes back and forth within a window can hide a sharp mode, with no warning.
  A shorter `--window` shows it.
- Missed pulses are taken to be likelier than extra ones. So a sensor that doubles its pulses evenly
  for over a third of the turns is read at twice the speed, with the good pulses "repaired".

## Inputs
- **The gear list** is CSV, with a row for each pair, as in example/gears.csv. `driver` and `driven`
  name the two shafts. The rows may come in any order, and the path may branch.
- **The vibration** has one sample on each line, and the first is at time 0.
- **The tachometer file** has one pulse on each line, as a time in seconds on the same clock.

In the last two, a line that begins with `#` is a comment.

| Option | Default | |
|-|-|-|
| `--tach-shaft NAME` | the first row's driver | The shaft that the tachometer is on |
| `--sources FILE` | none | The list of other sources, such as the engine and the pump |
| `--window N` | 32 | Revolutions in each spectrum. Orders under 8/N apart are named together. A longer window separates closer orders, but blurs the speed |
| `--harmonics N` | 3 | Multiples of each mesh order to follow |
| `--max-repaired N` | a tenth of `--pulses-per-rev`, or 1 | A revolution with more repaired pulses is left out |
| `--csv` | | Prints each curve in 1% steps of speed, with the counts on standard error |
| `--rank` | | Prints a line for each mesh, loudest first, with the counts on standard error |

It exits with 1 if the input can't be analyzed, 2 for a wrong option or a file that can't be read,
and 3 if output was lost. It writes no files. Ten minutes at 51.2 kHz takes about 5 seconds and
370 MB on four cores.

## What's proved
These hold for a run that finishes. It isn't proved that the program never panics, or that it accepts
every sound input. **The proofs take the measurements as given.** Whether a group whines, and how loud
its loudest whine is, are only tested, so no proof says that the right gear is blamed.

Orders and groups
- The shaft ratios and mesh orders are exactly those that the tooth counts give. Each harmonic of an
  other source has exactly the order that its `per_turn` and its shaft give.
- The sources are the shafts, each mesh's harmonics up to `--harmonics` and each other source's, and
  nothing else. Every harmonic is in a group.
- Two orders are too close if they're less than 8/N apart, where N is `--window`. A group holds every
  source that's too close to one of its members, and has no gap of 8/N or more inside it.
- The advised window is the shortest that separates a group's meshes from its other sources. If none is
  advised, no allowed window does. That nothing else joins the group at that window is only tested.

The verdict and the ranking
- Only a group with a mesh is blamed, and no such group has a higher `loudest:` level. That level comes
  from the average over the passes, if the group whines there at all, so one pass may hold a louder whine.
- The ranking holds each mesh once, with the highest `loudest:` level of the groups that it's in. If it
  has none, it's `not measured` exactly when none of those groups has a measured point.
- No mesh is ranked above a louder one, those with no whine come last, and the first has the verdict's
  level. The proof assumes that every level is a number. The order of ties and of meshes with no whine,
  the harmonic's number, and that the first has the verdict's speed and frequency are only tested.
- A group is named in full in the verdict, in each of its CSV rows, and in each line of the ranking
  that gives its level. Its full name is also somewhere in the report, and in `orders` if it has several
  sources. The CSV parses, and has a row for each point. That no other line names just part of a group
  is only tested.

Cautions
- The report has a caution if the blamed group is mixed, or if its whine wasn't found to last. A curve
  counts as lasting only if it whines at every point from some speed to 1.12 times that. Judging each
  pass alone is only tested.
- It has one if under 90% of the recording was measured, or if a group with a mesh's first harmonic was
  too high for the rate. Working out that share, and what's too high, is only tested.
- The other reasons for a caution, that none is given needlessly, and printing them with `--csv` or
  `--rank` are only tested.

Pulses and windows
- Repair never moves or drops a pulse that's within the recording. Finding which pulses were missed or
  stray, and where the repairs go, is only tested. The next two rules take its findings as given.
- A revolution is kept exactly when it has no more repaired pulses than the limit, and no stray one.
  Every whole revolution is counted as kept or left out.
- A window holds only kept revolutions. Wherever one would fit, one is placed there or under a quarter
  of a window earlier. That a window reads only its own stretch of the vibration, and is skipped only
  if the speed changes too fast, is only tested.

Passes and resonances
- The passes are in order and share no window. Where they end, and which windows near a turn belong to
  no pass, is only tested.
- A resonance never names a group twice. Merging the passes' lists of resonances loses no group that
  they name. That every peak gets onto such a list and from there into the report, which peaks are one
  resonance, and that the loudest is kept, are only tested.

## What else is only tested
- Reading the files and what's refused, how the command hands its options and results from one step to
  the next, and the rest of what's printed, including the figures and the advice.
- The order of names at equal orders, and choosing the loudest other source and the whines that the
  cautions name.
- All the signal processing: resampling, levels, telling whine from the background, and finding
  resonances. The tests use made-up sweeps with known answers, where a steady mesh reads within
  0.05 dB. They also draw recordings of several passes, with waits, dips and wobbles of up to 4%, over
  modes with a Q of up to 100, and hums that come, go and grow. At a Q of 200, about 3 in 1,000 such
  runs still list a mode twice. With a fast wobble of 3 to 4% and the default window, about 1 in 10
  shows no resonance at all, and `--window 16` finds it. The cautions are tested on drawn knocks,
  brief whines, lost pulses, sample rates, and engines and pumps that are louder than the whine.
  **It hasn't been tried on a recording of a real gearbox.**
