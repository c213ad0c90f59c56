# Reviews
Bugs 1 to 6 have since been fixed, and so has the knock in `--rank`. The other points for the owner
stay as they are, and README.md gives them.

## 2027-01-07, at b724221: three bugs
I read all the code, and ran the built program on about 1,400 made-up recordings with known answers:
run-ups, coast-downs, waits, steps and stops, with 1 to 120 pulses a turn, missed and extra pulses,
hums, knocks, modes and noisy passes. I also tried the limits of the options, odd numbers and names in
`--sources`, a BOM and CRLF, pipes, files that were swapped, doubled or cut short, a dead sensor, samples
scaled from 1e-170 to 1e99, and half an hour at one speed (4 s). Nothing panicked, steady meshes read
true, and I found no fault in the ratios, the groups or the sorting for `--rank`.

This script makes the recordings for bugs 1 and 2. Orders 667/41, 8004/697 and 46 are `third`, `range`
and `head x2` in example/gears.csv.

```python
import math, random

def make(name, legs, tones, rate=8000):  # A leg is (seconds, from rpm, to rpm, RMS of noise).
    rng, now, turns, pulse = random.Random(1), 0, 0, 0
    with open(name + ".vib", "w") as vib, open(name + ".tach", "w") as tach:
        for seconds, start, end, noise in legs:
            for i in range(seconds * rate):
                rpm = start + (end - start) * (i + 0.5) / (seconds * rate)
                value = sum(2**0.5 * 10**(db / 20) * math.sin(math.tau * cycles)
                            for db, cycles in tones(now, turns, rpm))
                print(f"{value + rng.gauss(0, noise):.5f}", file=vib)
                while pulse / 60 < turns + rpm / 60 / rate:
                    print(f"{now + (pulse / 60 - turns) * 60 / rpm:.8f}", file=tach)
                    pulse += 1
                now, turns = now + 1 / rate, turns + rpm / 60 / rate

idle = [(5, 600, 600, 0.02), (6, 600, 2000, 0.02)]
make("hum", idle, lambda t, n, rpm: [(0, n * 667 / 41), (-15, n * 46), (10, t * 460)])
make("hum_rank", idle, lambda t, n, rpm: [(15, n * 667 / 41), (-3, n * 8004 / 697), (10, t * 460)])

whines = lambda t, n, rpm: [(40 * math.log10(rpm / 2400), n * 667 / 41), (-3, n * 8004 / 697)]
make("noisy", [(15, 1600, 2400, 30), (60, 2400, 800, 0.05)], whines)
make("coast", [(60, 2400, 800, 0.05)], whines)
```

    tmp/main analyze example/gears.csv --rate 8000 --pulses-per-rev 60 --vibration hum.vib --tach hum.tach

### 1. A steady hum is blamed on a gear, with no caution
**Input:** `hum`. The shaft idles at 600 rpm for 5 s, and then runs up to 2000 rpm in 6 s. `third` whines
at 0 dB, `head x2` at -15 dB, and a 460 Hz hum of 10 dB never stops. `head x2` is at 460 Hz while idling.

**Right answer:** `third`, at 0 dB. Rule 6 in NOTES.md says that a fixed frequency isn't blamed on a gear,
and telling the two apart is what SPEC.md is for. The hum is no knock, and the report itself lists it.

**It printed** no caution, and:

    Loudest whine: head x2, 10.5 dB at 600 rpm and 460 Hz
      459  444-476  fixed  the background

With `hum_rank` and `--rank`, `head` is silent, and yet it's the runner-up, again with no caution:
`head: 10.0 dB at 600 rpm and 460 Hz, harmonic 2`. It should say `no whine`, below `range` at -3 dB.

It happens with a wait at the start, at the top, or between steps of speed. With a hum placed on a wait,
about 1 in 5 of 400 drawn runs blamed the wrong mesh, and over half of those had no caution. Their
sweeps took 3 to 10 s, or 1 to 2 s a step. I didn't see it in sweeps of 15 s or more.

### 2. A noisy pass that hides only the loud part of a whine changes the verdict, with no caution
**Input:** `noisy`. A noisy pull from 1600 to 2400 rpm comes before a quiet coast down to 800 rpm. On both,
`third` grows with speed to 0 dB at 2400 rpm, and `range` is steady at -3 dB.

**Right answer:** `third`, at about 0 dB, which is what `coast`, the second pass alone, gives. README.md
says that if one pass's noise hides a mesh's whine in the average, the report gives its loudest whine
on a single pass, and says so.

**It printed** `Loudest whine: range, -3.0 dB`, with no caution and no word of a single pass. `third` has
`loudest: -6.9 dB at 1616 rpm`, and is second with `--rank`.

### 3. A short burst of interference on the tachometer loses the whole recording
**Input:** README.md's example, with 0.05 s of its 60 s of pulses replaced by interference at 20 kHz:

    awk '$1 >= 30 && !done { for (i = 0; i < 1000; i++) printf "%.7f\n", 30 + i / 20000; done = 1 }
      $1 < 30 || $1 >= 30.05' tach.txt > burst.txt

**Right answer:** `third`, at 17 dB, with a few revolutions left out as stray, as happens for a burst of
400 pulses. NOTES.md says that such a jump is a fault of the sensor, and that the rate which leaves the
fewest faults is the true one. 99% of these pulses are sound.

**It exited with 1,** and counted 19,200 revolutions where there are 1,600:

    no window can be used: pulses: 95772 measured, 1056257 repaired, 0 outside the recording;
    revolutions: 16 kept, 19184 left out with more than 6 repaired pulses, ...

On a 60-2 wheel, a burst of 5 ms does the same. Half a second of four pulses for each true one, with 1%
missed elsewhere, turned a run from 800 to 2400 rpm into a sweep "from 6424 to 6448 rpm", with cautions.

### For the owner to decide
Each of these follows the written rules, but can mislead with no warning.
- **A vibration file that's cut short gets no caution,** though pulses that stop early do. With the first
  200,000 lines of the example, the verdict is `third x2, 4.8 dB`, and the 17 dB whine is missed. Only the
  range of speeds and the count of pulses outside the recording show it. A sensor that gives zeros for
  the second half of a run gets no caution either, and there a quieter mesh was blamed.
- **A mesh that's too slow for the window gets no caution,** though one that's too high for the rate does.
  It also takes its whole group with it. A 20 dB whine at order 0.16, which is above 4/32, was
  `not measured` because a mesh at 0.037 was in its group, and a 0 dB mesh was blamed.
- **Listing a silent source can remove a resonance.** A lone 28 dB peak of `third` at 520 Hz became
  `No resonance was found.` once a source at order 16.269 was listed, since a slow beat could explain it.
- **A 60-2 wheel needs `--pulses-per-rev 60`,** though it gives 58 pulses, and nothing says so. With 58,
  every speed is 3% high, and a clear whine gives `No listed mesh stands out`.
- **The runner-up in `--rank` can be a knock,** as NOTES.md asks. One knock put the silent `head` at 16 dB,
  above a real whine of 0 dB.
- I also saw these limits that README.md gives: a knock on a faint lasting whine and an unlisted source
  each took the verdict with no caution, and noise was named as the loudest other source at
  `--window 16`. Pulses that were doubled for the faster half were read at twice the speed, with cautions.

## 2027-01-07, at 99bb7a9: three more bugs
The code is the same as above, so those three bugs still stand. I read it all, and looked where that
review didn't: other gear trains, long windows, a tachometer on a slow shaft, changes of load, and
broad modes. I ran about 1,900 drawn recordings of trains with 3 to 6 meshes, at windows of 16 to 128,
with hums, knocks, modes rung by noise, or steady meshes alone. In those, no steady mesh gave a
resonance, and no knock or noise took the verdict without a caution. I also tried odd gear lists and
headers, a stuck or drifting sensor, pulses that were uneven or rounded to the sample clock, wobbles
over a sharp mode, a full disk, and half an hour of hunting speed at `--window 8` (8 s). I saw no panic.

For the recordings, put this after `make` in the script above, and run them by the same command.
Orders 23 and 69 are `head` and `head x3`.

```python
tones = lambda t, n, rpm: [(0, n * 667 / 41), (-15, n * 69), (10, t * 2760)]
make("hold", [(60, 800, 2400, 0.02), (10, 2400, 2400, 0.02)], tones)

up = [(60, 800, 2400, 0.02)]
gain = lambda hz: -10 * math.log10((1 - (hz / 520)**2)**2 + (hz / 520 / 5)**2)  # 520 Hz, a Q of 5
rung = lambda t, n, rpm: [(db + gain(o * rpm / 60), n * o) for db, o in [(0, 667 / 41), (-6, 23)]]
make("mode", up, rung)
make("mode_hum", up, lambda t, n, rpm: rung(t, n, rpm) + [(-30, t * 560)])

load = lambda t: -5 * min(2, max(0, 10 - t, t - 50))
make("load", up, lambda t, n, rpm: [(load(t), n * 667 / 41), (load(t) - 3, n * 8004 / 697)])
```

### 4. With a longer window, a steady hum is blamed on a gear even in a slow sweep, with no caution
**Input:** `hold`, with `--window 128`. A run-up of 60 s ends with 10 s at 2400 rpm. `third` whines at 0 dB,
`head x3` at -15 dB, and a 2760 Hz hum of 10 dB never stops. `head x3` is on the hum during the hold.

**Right answer:** `third`, at 0 dB, as at `--window 32` or 64. Rule 6 in NOTES.md says that a fixed
frequency isn't blamed on a gear, and the program itself advises longer windows.

**It printed** no caution, and:

    Loudest whine: head x3, 10.5 dB at 2400 rpm and 2760 Hz
      2757  2715-2798  fixed  the background

`--rank` puts `head` first. Windows of 80, 96, 112 and 243 blame it too. So does the default window if
the pulses come from `pinion`, with a hold of only 3 s. This looks like bug 1, but that needed a fast
sweep, so try a cure on both. I didn't see it without a hold.

### 5. A faint hum takes the place of a real resonance, which is then given at the wrong frequency
**Input:** `mode_hum`. Two meshes go through a broad 520 Hz mode, which lifts `third` to 14 dB. An unrelated
hum of -30 dB is at 560 Hz.

**Right answer:** a resonance near 512 Hz, which is what `mode` gives without the hum, and the hum on a
line of its own. They're 9% apart, and the recording is one steady pass. README.md allows two peaks to
be merged only within about 2%, or if a mesh goes through both in one window.

**It printed** just one resonance, though both meshes peak at 513 Hz:

      560  553-569  fixed  the background; range x2 + head at 1339 rpm; third at 1893 rpm
      peaks on the 560 Hz resonance: 14.0 dB at 1893 rpm and 513 Hz, a rise of at least 9 dB

So the mode that causes the whine isn't listed, and the other harmonics are said to cross it at speeds
that are 9% too high. A hum at 470 Hz moves it to 470. At a Q of 10, hums at 500 and 545 Hz each did the same.

### 6. One spell of load is reported as a `fixed` resonance
**Input:** `load`. On one run-up, the load comes on at 8 to 10 s and goes off at 50 to 52 s. It lifts `third`
and `range` together by 10 dB, and both are flat in between. There's no mode and no hum.

**Right answer:** no resonance, or only `possible` ones. NOTES.md says that any change of load within a pass
is `possible`. Both meshes rise at the same speed and fall at the same speed, so nothing stays at one
frequency.

**It printed** a confirmed resonance, and put a "peak" at 439 Hz on it, which is outside its own range:

      295  201-413  fixed  range at 1367 rpm; third at 1620 rpm
      peaks on the 295 Hz resonance: 0.0 dB at 1620 rpm and 439 Hz, a rise of at least 9 dB

With six whining harmonics and a drawn spell of load of 10 s or more, 43 of 60 runs listed a `fixed` one.

### For the owner to decide
Each of these follows the written rules, or has none. All use example/gears.csv.
- **A harmonic just above `--harmonics` gets a silent pair blamed alone,** with no caution. A 6 dB whine of
  `range x4` (order 45.93) gave `Loudest whine: head x2, 6.0 dB`, and `head` came first with `--rank`.
  The tooth counts show that clash, so rule 2 could cover it.
- **Unevenly spaced pulses lower the high orders,** with no caution, and README.md doesn't ask for even
  ones. With two marks on the shaft, one of them 3 degrees out, `head x2` read 3.4 dB low. At 5 degrees
  it read 12 dB low, and `third`, which was 6 dB quieter, was blamed. With one pulse a turn, a 7.5% ripple
  in speed at the engine's order 3/2 changed the verdict too.
- **One short gap in each turn, as at the joint of a striped tape, loses the whole recording.** With 60
  pulses and one gap 30% short, every revolution was left out as stray, and it exited with 1.
- **A whine that's only there under drive is averaged down by the coast,** as README.md allows. `third` at 5 dB
  through a 60 s run-up, and quiet in a 90 s coast, lost to a steady `range` at 3 dB, with no caution.
- **Two close meshes are ranked at the crest of their beat.** `head` and `range x2`, at -4.5 dB each and
  -1.5 dB together, both got 1.0 dB, so `third` at 0 dB came last. At `--window 256` it comes first, but no
  window is advised for a group of gears alone.
