# ordertrack

ordertrack is a command that finds which pair of gears makes a gearbox whine. You record the gearbox's
vibration and a tachometer's pulses while its speed sweeps up or down, and you list the gears' tooth
counts. It names the loudest pair, gives each pair's level against speed, and lists the resonances that
each one passes through.

It repairs any pulses that the tachometer missed, and then resamples the vibration at equal angles of
the shaft. A gear's tone then has a fixed number of cycles for each turn, while a resonance or a hum
keeps its frequency, so the two can be told apart. It has only been tried on made-up recordings, so read
its [limits](#limits) before you rely on it.

## Try it
Run these from the top of the project. The second line writes vibration.txt and tach.txt, which are a
made-up recording of the gearbox in example/gears.csv.

    stet build -o tmp/ordertrack
    python3 example/make_sweep.py
    tmp/ordertrack analyze example/gears.csv --vibration vibration.txt --rate 8000 \
      --tach tach.txt --pulses-per-rev 60

The report's first line is the *verdict*. Here it blames the pair that the gear list calls `third`:

    Loudest whine: third, 16.9 dB at 1913 rpm and 519 Hz

A second command needs no recording. It lists the exact ratios of the shafts, and which pairs will be
too close to tell apart:

    tmp/ordertrack orders example/gears.csv

## The words that it uses
- A *mesh* is a pair of gears.
- An *order* is a number of cycles for each turn of the tachometer's shaft. A mesh's order is how many
  of its teeth meet in that turn, and its *harmonics* are the multiples of that. `third x2` is the
  second harmonic of `third`.
- A *source* is anything that vibrates at a known order. Each harmonic is one, and so is each shaft,
  which shakes once in each of its own turns. You can list others, such as the engine.
- A *window* is a stretch of N revolutions that's measured at once, where N is 32 unless you set
  `--window`. A longer window separates closer orders, but blurs the speed.
- A *group* is one source, or several that are too close to tell apart, as in `range x2 + head`. They're
  always measured and named together. Two orders are too close if they're under 8/N apart, and if one is
  too close to two others, all three are a group. Its *band* reaches 4/N beyond its orders on each side.
- A *level* is the RMS of the vibration in a group's band, in dB above one of the samples' units. A
  group's *curve* is its level against speed, in steps of 1%.
- A *pass* is one run up or down through the speeds. A recording may hold several.
- The *background* is what the band would hold without the group, such as noise or a *hum*, which is a
  tone that keeps its frequency. It's judged from the spectrum beside the band, and from what that
  frequency holds at other speeds.
- A group *whines* where its level is over 10 dB above the background. A *knock* is a single bang, which
  can look like a brief whine.
- A whine is *lasting* if the group whines at every measured point from some speed to at least 1.12
  times that, in its curve or on one pass alone. Speeds that weren't measured don't break the stretch.
- A *resonance*, or *mode*, is a frequency at which the structure rings. Its *Q* says how sharp it is.

## Inputs and options
`analyze` reads three files, and `orders` reads only the first.
- **The gear list** is CSV, with a row for each mesh. `driver` and `driven` name the two shafts. The rows
  may come in any order, and the path may branch. This is example/gears.csv:

      mesh,driver,driver_teeth,driven,driven_teeth
      head,input,23,counter,41
      third,counter,29,main,34
      range,main,24,pinion,53

- **The vibration**, which `--vibration` names, has one sample on each line, and the first is at time 0.
  `--rate` gives the samples in a second.
- **The tachometer file**, which `--tach` names, has one pulse on each line, as a time in seconds on the
  same clock. `--pulses-per-rev` gives the pulses in a turn. It counts any teeth that are cut away, so a
  60-2 wheel needs `--pulses-per-rev 60`, though it gives 58 pulses.

In the last two files, a line that begins with `#` is a comment.

The other options may be left out. The first four are for both commands, and the rest for `analyze`.

| Option | Default | Meaning |
|-|-|-|
| `--tach-shaft NAME` | the first row's driver | The shaft that the tachometer is on |
| `--sources FILE` | none | The list of other sources, such as the engine and the pump |
| `--window N` | 32 | The revolutions in each window |
| `--harmonics N` | 3 | How many harmonics of each mesh to follow |
| `--max-repaired N` | a tenth of `--pulses-per-rev`, or 1 | A revolution with more repaired pulses is left out |
| `--csv` | | Prints each curve in 1% steps of speed, with the counts on standard error |
| `--rank` | | Prints a line for each mesh, loudest first, with the counts on standard error |

The command exits with 1 if the input can't be analyzed, 2 for a wrong option or a file that can't be
read, and 3 if output was lost. It writes no files. Ten minutes at 51.2 kHz takes about 5 seconds and
400 MB on four cores.

## Reading the report
After the verdict come the counts of what was used and left out, the resonances, a section for each
group, and a table of levels. Here are some of those lines from the example:

      revolutions: 1595 kept, 4 left out with more than 6 repaired pulses, 0 left out with a stray pulse

    Resonances
       Hz    range  kind   seen in
      521  508-533  fixed  the background; third x2 at 960 rpm; range x2 + head at 1353 rpm; third at 1913 rpm
      702  695-709  fixed  the background

    Order 22.97-23.00: range x2 + head (too close to tell apart)
      loudest: -1.2 dB at 1353 rpm and 518 Hz
      peaks on the 521 Hz resonance: -1.2 dB at 1353 rpm and 518 Hz, a rise of at least 23 dB
      passes the 702 Hz resonance at 1830-1833 rpm, with no clear peak of its own

    Level of each order against speed, in dB. Brackets mean no whine, and - not measured.
       rpm    11.48  16.27  22.97-23.00   32.54    34.45    46.00    48.80    69.00
      1800  (-55.9)    7.9        (1.2)   -30.6  (-59.1)  (-60.3)  (-60.2)  (-60.5)
      1900  (-52.7)   15.3      (-28.1)   -31.8  (-58.9)  (-58.1)  (-59.9)  (-60.4)

A *stray* pulse is one that doesn't fit the rhythm of the others, as when the sensor bounces. At 1800 rpm,
order 23 is loud only because it's crossing a hum, so it's in brackets.

If the recording holds several passes, the level at a speed is an average over them. Each 1% step of
speed has the mean power of all the windows in it, so a pass that spends longer there weighs more. At
speeds where that average shows no whine, as under one pass's noise, a whine on a single pass counts
toward the group's loudest. If it wins, the group's section of the report says `on a pass by itself`.

A resonance is `possible` if one change of load would look the same. It's `fixed` if it's in the
background, or if two peaks on it are over 10% apart in speed, and neither's top is within the measured
speeds over which the other stays above half its power.

Resonances are looked for in each pass alone, since the load differs between them, and a small wobble
in speed doesn't end a pass. A resonance is listed once, with each mesh's loudest peak on it. That
peak's level is from its own pass, so it may be above the table's. Crossing a resonance again at the
same speed doesn't make it `fixed`.

A hum on the flank of a resonance has a line of its own. The two are too near to separate if the
resonance's peak is centered within 1% of the hum's range. Where the curve's points are over 2% apart,
that margin is half the gap between them.

## The engine and the pump
A gearbox shakes with its engine, its pump and its bearings too. **A source that isn't listed is
still taken for a mesh that it lands on,** so list them in a file such as example/sources.csv, and
give it to `orders` or `analyze` with `--sources`:

    source,shaft,per_turn,harmonics
    engine,input,3/2,8
    pump,input,8.2,

Each row is an *other source*, with `per_turn` cycles for each turn of a shaft in the gear list. That's
a whole number, a fraction or a decimal, and is taken exactly. A four-stroke engine with three
cylinders fires 3/2 times a turn, and a pump with ten teeth that's driven at 0.82 of the shaft's speed
gives 8.2. `harmonics` is 1 to 100, or empty for the value of `--harmonics`. Each name has to differ
from the others, from the meshes', and from what's printed for a shaft or a harmonic that's followed,
such as `shaft input` or `head x2`.

Their harmonics are grouped, measured and searched for resonances as a mesh's are, and have their
sections and their CSV rows. But a group without a mesh is never blamed, and has no column in the table
of levels. The loudest one with a lasting whine is named under the verdict. The example's recording has
no engine in it, but one that does gets a line like this:

    Loudest other source: engine, 43.0 dB at 730 rpm and 36 Hz

A group with both a mesh and an other source is *mixed*, and gets a caution if it's blamed. That gives
the shortest window that separates the two kinds, or says that none does. So does `orders`, before you
record anything:

    Too close to tell apart in a window of 32 revolutions
      third + pump x2: orders 667/41, 82/5. Try --window 61.

## Cautions
The recording can't always settle which pair is loudest. A line under the verdict then says why, or
with `--csv` or `--rank`, a line on standard error before the counts.

The shaft *waits* where its speed changes less than a fifth as fast as in the sweep. A steady hum that
a mesh waits on is known from the other speeds, and isn't counted as whine.

| The caution | When it's given |
|-|-|
| too few speeds were seen | The run covers fewer than twelve 1% steps of speed |
| the speed changes too little | A group whines, and the speed changes by less than the width of its band. That's wide at a low order, and a longer `--window` narrows it |
| head may be a hum | A group's loudest whine is in a wait, and is over 3 dB above its whine at every other speed. It still counts |
| only 54% of the recording was measured | The used windows cover under 90% of the vibration's length, for whatever reason |
| head is too high for the sample rate | It was in some used window, and the group holds a mesh's first harmonic or whines somewhere |
| head whines too briefly to tell from a knock | The blamed group's whine isn't lasting, and the run isn't cautioned for too few speeds. It also names the loudest lasting whine, if there's one |
| head + pump x2 may not be gear whine | The blamed group is mixed. It also advises a window, and names the loudest lasting whine of gears alone, if there's one |

No caution names a group without a mesh.

## Ranking the gear pairs
To see how far behind the next pair is, add `--rank` to the `analyze` command. In place of the
report, it prints a line for each mesh, loudest first:

    third: 16.9 dB at 1913 rpm and 519 Hz, harmonic 1
    range: -1.2 dB at 1353 rpm and 518 Hz, harmonic 2, in range x2 + head (too close to tell apart)
    head: -1.2 dB at 1353 rpm and 518 Hz, harmonic 1, in range x2 + head (too close to tell apart)

A mesh is ranked by its loudest whine up to `--harmonics`, lasting or not, with the figures of that
harmonic's `loudest:` line in the report. Levels are compared before rounding, and a tie goes to the
lower order. If the harmonic is too close to something else, the line names the whole group: the level
is the group's, and may come from any of its members.

Meshes with no whine come last, in the gear list's order. Their lines say `not measured` if no harmonic
was measured at any speed, and otherwise `no whine`. Shafts and other sources have no lines.

The cautions and the counts go to standard error. After the verdict's cautions, each further group that
gives a line its level gets the first sentence of the knock's caution, if its whine isn't lasting.
`--rank` can't be used with `--csv`.

## What's proved
`stet prove` proves the rules below, apart from the parts that are said to be only tested.

They hold for a run that finishes. It isn't proved that the program never panics, or that it accepts
every sound input. **The proofs take the measurements as given.** Whether a group whines, and how loud
its loudest whine is, are only tested, so no proof says that the right gear is blamed.

Orders and groups
- The shaft ratios and mesh orders are exactly those that the tooth counts give. Each harmonic of an
  other source has exactly the order that its `per_turn` and its shaft give.
- The sources are the shafts, each mesh's harmonics up to `--harmonics` and each other source's, and
  nothing else. Every harmonic is in a group.
- Two orders are too close if they're less than 8/N apart, where N is `--window`. A group holds every
  source that's too close to one of its members, and has no gap of 8/N or more inside it.
- The advised window is the shortest that separates a group's meshes from its other sources. If none is
  advised, no allowed window does. That nothing else joins the group at that window is only tested.

The verdict and the ranking
- Only a group with a mesh is blamed, and no such group has a higher `loudest:` level. That level is no
  lower than any whine in the average over the passes, or the one that was picked from a single pass.
  Picking that is only tested. Where the average whines too, one pass may hold a louder whine.
- The ranking holds each mesh once, with the highest `loudest:` level of the groups that it's in. If it
  has none, it's `not measured` exactly when none of those groups has a measured point.
- No mesh is ranked above a louder one, those with no whine come last, and the first has the verdict's
  level. The proof assumes that every level is a number. The order of ties and of meshes with no whine,
  the harmonic's number, and that the first has the verdict's speed and frequency are only tested.
- A group is named in full in the verdict, in each of its CSV rows, and in each line of the ranking
  that gives its level. Its full name is also somewhere in the report, and in `orders` if it has several
  sources. The CSV parses, and has a row for each point. That no other line names just part of a group
  is only tested.

Cautions
- The report has a caution if the blamed group is mixed, or if its whine wasn't found to last. A curve
  counts as lasting only if it whines at every point from some speed to 1.12 times that. Judging each
  pass alone is only tested.
- It has one if under 90% of the recording was measured, or if a group with a mesh's first harmonic was
  too high for the rate. Working out that share, and what's too high, is only tested.
- It has one for each group with a mesh that was found to be so loud only in a wait. Finding the waits
  and the hums is only tested.
- The ranking has all of those cautions, and one for each line whose whine wasn't found to last. With
  too few speeds, that caution stands in for those of a knock and a wait.
- The other reasons for a caution, that none is given needlessly, and printing them with `--csv` or
  `--rank` are only tested.

Pulses and windows
- Repair never moves or drops a pulse that's within the recording. Finding which pulses were missed or
  stray, and where the repairs go, is only tested. The next two rules take its findings as given.
- A revolution is kept exactly when it has no more repaired pulses than the limit, and no stray one.
  Every whole revolution is counted as kept or left out.
- A window holds only kept revolutions. Wherever one would fit, one is placed there or under a quarter
  of a window earlier. That a window reads only its own stretch of the vibration, and is skipped only
  if the speed changes too fast, is only tested.

Passes and resonances
- The passes are in order and share no window. Where they end, and which windows near a turn belong to
  no pass, is only tested.
- A resonance never names a group twice. Merging the passes' lists of resonances loses no group that
  they name. That every peak gets onto such a list and from there into the report, which peaks are one
  resonance, and that the loudest is kept, are only tested.

## What else is only tested
- Reading the files and what's refused, how the command hands its options and results from one step to
  the next, and the rest of what's printed, including the figures and the advice.
- The order of names at equal orders, and choosing the loudest other source and the whines that the
  cautions name.
- All the signal processing: resampling, levels, telling whine from the background, and finding
  resonances. The tests use made-up sweeps with known answers, where a steady mesh reads within
  0.05 dB. They also draw recordings of several passes, with waits, dips and wobbles of up to 4%, over
  modes with a Q of up to 100, and hums that come, go and grow. At a Q of 200, about 3 in 1,000 such
  runs still list a mode twice. With a fast wobble of 3 to 4% and the default window, about 1 in 10
  shows no resonance at all, and `--window 16` finds it. The cautions are tested on drawn knocks,
  brief whines, lost pulses, sample rates, and engines and pumps that are louder than the whine. Others
  draw waits on a hum, noisy passes, hums beside a mode, spells of load and bursts of false pulses.
  **It hasn't been tried on a recording of a real gearbox.**

## Limits
The recording
- A vibration file that's cut short, or a sensor that goes dead, gets no caution, and the loudest whine
  may be missed. Look at the range of speeds, and at the count of pulses outside the recording.
- The pulses have to be evenly spaced. Uneven ones lower the high orders, with no caution: with two
  marks on the shaft, one of them 3 degrees out, order 46 reads 3 dB low. A ripple in speed between
  pulses does the same. A gap in each turn that's over 20% out, as at the joint of a striped tape, gets
  every revolution left out.
- Missed pulses are taken to be likelier than extra ones. So a sensor that doubles its pulses evenly
  for over a third of the turns is read at twice the speed, with the good pulses "repaired".
- A burst of false pulses can still be taken for the shaft if it lasts over a second. Of
  60,000 drawn shorter ones, one erratic burst cost more than the revolutions around it.

Names
- A mesh may be named like a shaft or another mesh's harmonic, such as `head x2`, and then one name is
  printed for two things.

Whine
- A group whose slowest mesh is below order 4/N isn't measured, even if its other meshes are above
  that. Its section says so, but there's no caution. Use a longer window.
- A harmonic above `--harmonics` is taken for any mesh that it lands on, with no caution.
- A whine that's only there under drive is averaged down by the coast, and can lose to a quieter one
  that's there on both passes.
- A pass whose noise is nearly as loud as a whine can lift that whine's level, and get the quieter of
  two meshes blamed with no caution. Levels up to 7 dB high have been seen. With a noisy run-up, a
  quiet coast-down and meshes 3.7 dB apart, 7 of 240 such runs blamed the wrong one.
- Two meshes that are too close to tell apart beat, and are ranked at the crest of their beat, up to
  3 dB above their joint level. A longer window may separate them, but none is advised.
- Only a caution marks a hum in a wait that drifts, or is off or drowned at over a quarter of the
  speeds. It gets none if the wait is under half a window, or if it's within 3 dB of the mesh's own
  whine. A real whine gets that caution if the shaft waits on a sharp resonance, or under more load.
- A whine that's less than 6 to 10 dB above a hum at the same frequency doesn't count there, in a wait
  or in a sweep.
- A knock that lands on a lasting whine still gets no caution, and nor does one elsewhere in a group
  that has such a whine. Knocks in quick succession can look lasting too. A mesh that's only heard on
  a sharp resonance gets the caution, though its whine is real.
- Loud tones that crowd around a mesh look like a hum, even if they're listed. Two can get a real whine
  the caution for a knock, and an engine that's as loud at every half order can hide it, with no warning.
- The advised window may be longer than the recording can fill.
- Harmonics that are 8/N orders apart or less, as half orders are at `--window 16`, leave no spectrum
  between them to judge the noise by. If they cover all of it, noise can pass for whine. Use a longer
  window, or list fewer harmonics.

Resonances
- Listing a source that's very close to a mesh can hide that mesh's peak, even if the source is silent,
  since a slow beat could explain it.
- A hum that's too near a resonance to separate gives the line its own frequency, which can be 3 to 6%
  out, the more so in a fast sweep. The other way round, about 3 in 1,000 short runs over a broad mode
  in noise list it twice, as its background tops out off center.
- A real mode is only `possible` if it's broader than the gap between the orders that cross it, and
  isn't in the background. Two spells of load can still make a resonance `fixed`.
- A speed that goes back by less than 10% has only wobbled, so a resonance that shows only on so short
  a way back isn't found.
- Peaks within 2% in frequency are listed as one resonance. Two that are a little further apart may be
  too, if no one pass shows both, and so may any two that a mesh goes through within one window.
- A wobble of 3 to 4% that goes back and forth within a window can hide a sharp mode, with no warning.
  A shorter `--window` shows it.

## Working on the code
`stet test --scripts` runs the tests, and NOTES.md has the rules that a change has to keep. The code
calls a group a *track*, and what one window showed a *frame*. Start at src/analysis.stet, which calls
the steps in order.

| The job | Its modules in src/ |
|-|-|
| Reading the input | `main`, `column`, `train`, `others`, `fraction`, `tracks` |
| Repairing the pulses | `tach`, `periods`, `bursts`, `revolutions` |
| Measuring the levels | `resample`, `spectrum`, `frames`, `curves` |
| Telling a hum from a whine | `hum_or_whine`, which explains `background`, `hums`, `lingering` and `waiting` |
| Searching each pass | `passes`, `survey`, `peaks`, `resonances` |
| Printing | `listing`, `report`, `cautions`, `plot`, `ranking`, `rank_lines`, `wording` |

The tests share src/bench.tests, which sets up a gearbox, and src/synthetic.tests, which makes up its
recordings.
