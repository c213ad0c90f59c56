# Reviews

## 2027-01-07, at b724221: three bugs
I read all the code, and ran the built program on about 1,400 made-up recordings with known answers:
run-ups, coast-downs, waits, steps and stops, with 1 to 120 pulses a turn, missed and extra pulses,
hums, knocks, modes and noisy passes. I also tried the limits of the options, odd numbers and names in
`--sources`, a BOM and CRLF, pipes, files that were swapped, doubled or cut short, a dead sensor, samples
scaled from 1e-170 to 1e99, and half an hour at one speed (4 s). Nothing panicked, steady meshes read
true, and I found no fault in the ratios, the groups or the sorting for `--rank`.

This script makes the recordings for bugs 1 and 2. Orders 667/41, 8004/697 and 46 are `third`, `range`
and `head x2` in example/gears.csv.

```python
import math, random

def make(name, legs, tones, rate=8000):  # A leg is (seconds, from rpm, to rpm, RMS of noise).
    rng, now, turns, pulse = random.Random(1), 0, 0, 0
    with open(name + ".vib", "w") as vib, open(name + ".tach", "w") as tach:
        for seconds, start, end, noise in legs:
            for i in range(seconds * rate):
                rpm = start + (end - start) * (i + 0.5) / (seconds * rate)
                value = sum(2**0.5 * 10**(db / 20) * math.sin(math.tau * cycles)
                            for db, cycles in tones(now, turns, rpm))
                print(f"{value + rng.gauss(0, noise):.5f}", file=vib)
                while pulse / 60 < turns + rpm / 60 / rate:
                    print(f"{now + (pulse / 60 - turns) * 60 / rpm:.8f}", file=tach)
                    pulse += 1
                now, turns = now + 1 / rate, turns + rpm / 60 / rate

idle = [(5, 600, 600, 0.02), (6, 600, 2000, 0.02)]
make("hum", idle, lambda t, n, rpm: [(0, n * 667 / 41), (-15, n * 46), (10, t * 460)])
make("hum_rank", idle, lambda t, n, rpm: [(15, n * 667 / 41), (-3, n * 8004 / 697), (10, t * 460)])

whines = lambda t, n, rpm: [(40 * math.log10(rpm / 2400), n * 667 / 41), (-3, n * 8004 / 697)]
make("noisy", [(15, 1600, 2400, 30), (60, 2400, 800, 0.05)], whines)
make("coast", [(60, 2400, 800, 0.05)], whines)
```

    tmp/main analyze example/gears.csv --rate 8000 --pulses-per-rev 60 --vibration hum.vib --tach hum.tach

### 1. A steady hum is blamed on a gear, with no caution
**Input:** `hum`. The shaft idles at 600 rpm for 5 s, and then runs up to 2000 rpm in 6 s. `third` whines
at 0 dB, `head x2` at -15 dB, and a 460 Hz hum of 10 dB never stops. `head x2` is at 460 Hz while idling.

**Right answer:** `third`, at 0 dB. Rule 6 in NOTES.md says that a fixed frequency isn't blamed on a gear,
and telling the two apart is what SPEC.md is for. The hum is no knock, and the report itself lists it.

**It printed** no caution, and:

    Loudest whine: head x2, 10.5 dB at 600 rpm and 460 Hz
      459  444-476  fixed  the background

With `hum_rank` and `--rank`, `head` is silent, and yet it's the runner-up, again with no caution:
`head: 10.0 dB at 600 rpm and 460 Hz, harmonic 2`. It should say `no whine`, below `range` at -3 dB.

It happens with a wait at the start, at the top, or between steps of speed. With a hum placed on a wait,
about 1 in 5 of 400 drawn runs blamed the wrong mesh, and over half of those had no caution. Their
sweeps took 3 to 10 s, or 1 to 2 s a step. I didn't see it in sweeps of 15 s or more.

### 2. A noisy pass that hides only the loud part of a whine changes the verdict, with no caution
**Input:** `noisy`. A noisy pull from 1600 to 2400 rpm comes before a quiet coast down to 800 rpm. On both,
`third` grows with speed to 0 dB at 2400 rpm, and `range` is steady at -3 dB.

**Right answer:** `third`, at about 0 dB, which is what `coast`, the second pass alone, gives. README.md
says that if one pass's noise hides a mesh's whine in the average, the report gives its loudest whine
on a single pass, and says so.

**It printed** `Loudest whine: range, -3.0 dB`, with no caution and no word of a single pass. `third` has
`loudest: -6.9 dB at 1616 rpm`, and is second with `--rank`.

### 3. A short burst of interference on the tachometer loses the whole recording
**Input:** README.md's example, with 0.05 s of its 60 s of pulses replaced by interference at 20 kHz:

    awk '$1 >= 30 && !done { for (i = 0; i < 1000; i++) printf "%.7f\n", 30 + i / 20000; done = 1 }
      $1 < 30 || $1 >= 30.05' tach.txt > burst.txt

**Right answer:** `third`, at 17 dB, with a few revolutions left out as stray, as happens for a burst of
400 pulses. NOTES.md says that such a jump is a fault of the sensor, and that the rate which leaves the
fewest faults is the true one. 99% of these pulses are sound.

**It exited with 1,** and counted 19,200 revolutions where there are 1,600:

    no window can be used: pulses: 95772 measured, 1056257 repaired, 0 outside the recording;
    revolutions: 16 kept, 19184 left out with more than 6 repaired pulses, ...

On a 60-2 wheel, a burst of 5 ms does the same. Half a second of four pulses for each true one, with 1%
missed elsewhere, turned a run from 800 to 2400 rpm into a sweep "from 6424 to 6448 rpm", with cautions.

### For the owner to decide
Each of these follows the written rules, but can mislead with no warning.
- **A vibration file that's cut short gets no caution,** though pulses that stop early do. With the first
  200,000 lines of the example, the verdict is `third x2, 4.8 dB`, and the 17 dB whine is missed. Only the
  range of speeds and the count of pulses outside the recording show it. A sensor that gives zeros for
  the second half of a run gets no caution either, and there a quieter mesh was blamed.
- **A mesh that's too slow for the window gets no caution,** though one that's too high for the rate does.
  It also takes its whole group with it. A 20 dB whine at order 0.16, which is above 4/32, was
  `not measured` because a mesh at 0.037 was in its group, and a 0 dB mesh was blamed.
- **Listing a silent source can remove a resonance.** A lone 28 dB peak of `third` at 520 Hz became
  `No resonance was found.` once a source at order 16.269 was listed, since a slow beat could explain it.
- **A 60-2 wheel needs `--pulses-per-rev 60`,** though it gives 58 pulses, and nothing says so. With 58,
  every speed is 3% high, and a clear whine gives `No listed mesh stands out`.
- **The runner-up in `--rank` can be a knock,** as NOTES.md asks. One knock put the silent `head` at 16 dB,
  above a real whine of 0 dB.
- I also saw these limits that README.md gives: a knock on a faint lasting whine and an unlisted source
  each took the verdict with no caution, and noise was named as the loudest other source at
  `--window 16`. Pulses that were doubled for the faster half were read at twice the speed, with cautions.
