# Notes
README.md explains the words that are used here. N is the value of `--window`. Each "Limit" is given
in full under "Limits" in README.md.

## Rules that must always hold
1. Every shaft ratio and mesh order is the exact fraction that the tooth counts give.
2. No gear pair is blamed alone when another mesh, a shaft or a listed other source, at its exact
   order, is too close to tell from it. Nor is it ranked alone by a level that they share. A group
   with no mesh is never blamed, and a mixed one never without its caution.
   *Limit:* a source that isn't listed, or a harmonic above `--harmonics`, is taken for a mesh that
   it lands on. A mesh that's named like a shaft or a harmonic shares that printed name.
3. The advised window separates the group's meshes from every other source, and no shorter one does.
   *Limit:* it may be longer than the recording can fill.
4. A revolution with too many repaired pulses, or a stray one, never affects a level, and every
   revolution is counted as kept or left out.
   *Limit:* false pulses can pass for true ones in a burst of over a second, or if they're doubled
   evenly for over a third of the turns.
5. Repair fills in the pulses that were missed, and never moves or drops one that was measured.
   *Limit:* where doubled pulses pass for the true ones, it also fills in some that weren't missed.
6. A vibration that's tied to rotation reads at its true level, however the speed changes.
   *Limit:* uneven pulses, or a ripple in speed between them, lower the high orders. A level is an
   average over the passes, so a quiet pass lowers it and a noisy one can lift it. Two meshes that
   beat are ranked at the crest of their beat.
7. A vibration at a fixed frequency isn't blamed on a gear that merely passes through it. Nor is a
   steady hum blamed on a gear that waits on it, or ranked as its whine, without a caution.
   *Limit:* a hum that drifts, or is off or drowned at other speeds, gets no caution if the wait is
   under half a window, or if it's within 3 dB of the mesh's own whine.
8. A level that couldn't be measured is shown as missing, and never as a number.
9. A mesh whose level is steady on each pass never gives a resonance, however the passes differ.
10. What one pass shows clearly survives the other passes. Such a resonance isn't lost or listed twice
    because of them, and such a whine never loses to a quieter one because their noise hides it.
    *Limit:* a very sharp mode is now and then listed twice. A pass whose noise is nearly as loud as
    a whine can lift the quieter of two meshes above the louder, and a whine that's only there under
    drive is averaged down by the coast.
11. A group whose whine isn't lasting is never blamed or ranked without a caution.
    *Limit:* a knock gets none in a group that also has a lasting whine, and knocks in quick
    succession can look lasting.
12. If over a tenth of the recording went unmeasured, or a mesh's first harmonic was too high for
    the rate at some speed, a caution says so, with `--csv` or `--rank` too.
    *Limit:* a vibration file that's cut short, or a sensor that goes dead, gets no caution.
13. With `--rank`, every mesh in the gear list has exactly one line, and none is above a louder one.
    If any whines, the first line has the verdict's figures.

## Other rules that a user would notice
Gears and other sources
- Every axis is fixed, and one gear is engaged for the whole recording.
- Sidebands aren't predicted, so one that lands on a mesh's order is taken for that mesh.
- A loop of meshes is accepted if its ratios agree, as with twin countershafts, and refused if not.
- A ratio, a `per_turn` or a harmonic's order is refused, and never rounded, if its fraction needs more
  than 15 digits in lowest terms.
- `per_turn` is digits, at any length, with at most one `/` or `.`, and no sign or exponent.
- An other source is also refused if one of its own harmonics has a name that's taken, as `fan` is
  beside a mesh called `fan x2`. A harmonic that isn't followed takes no name.
- At equal orders, meshes are named first, then other sources in their file's order, then shafts.
- A mixed group's advice is about the harmonics in that group, and counts chains through shafts and
  other meshes. It goes up to the longest `--window`, 1,000,000.
- The loudest other source isn't named with `--csv` or `--rank`.

Files
- A blank line between samples is refused, since a lost sample would shift all the later ones.
- A number beyond 1e100 is refused, and so is a pulse within a picosecond of the one before it.
- Pulses before or after the recording are ignored and counted.

Pulses
- A gap has to be a whole number of periods, each within 20% of the current one. Otherwise the pulses
  at its ends are stray.
- Pulses that jump to a multiple or a fraction of their rate are a fault of the sensor, unless a
  second passed with no pulses or only erratic ones, or the speed was changing by half within eight
  pulses, as it does at a stop. The rate that leaves the fewest faults is taken as the true one. A
  speed that doubles or halves within a few pulses can be taken for such a fault too.
- Pulses that come over 3.5 times as fast as they mostly do in the two seconds before and after are a
  burst, and all stray. They still count toward the revolutions, so a burst adds to those left out.
- Revolutions are counted from the first pulse, and a part of one at the end is ignored. The pulse
  between two revolutions counts against both.
- A file in which more than 99% of the pulses are missing is refused.

Levels
- A window is skipped and counted if one of its turns takes more than twice as long as another. If no
  window is left, the command fails with the counts.
- A group is too high for the rate, and isn't measured, in a window where its band passes 0.4 of the
  rate in the fastest turn. Its caution gives the last point of its curve, or says "at every speed" if
  it has none.
- A shaft or an other source below order 4/N doesn't stop a mesh in its group from being measured. A
  group without a mesh isn't measured if its slowest other source is below that.
- Pure silence is `-inf`.
- Where a group's curve skips over 2% of speed beyond what its windows cover, the report says that it
  wasn't measured there, and so does a crossing in that hole or a peak at its edge.

Whine
- A mesh more than about 70 dB below the whole signal never counts as whine.
- A group doesn't whine where a tone within 10 dB of it stays at that frequency while the speed changes
  by 12%, or by the width of its band if that's more. A crowd of sidebands nearly as loud as their mesh
  can do that too, and hide its whine at some speeds.
- Nor does it whine where a steady hum gives its band over a quarter of its power. A hum is steady if
  it stands out at one frequency at three quarters of the speeds, each judged by its quietest window.
- The sweep's pace, by which a wait is judged, is the upper quartile over its 1% steps of speed, each
  taken at its calmest window. A speed is apart from a wait if it's over 1% beyond what its windows
  span.
- Each pass, however short, is judged against its own background, both for whether a whine lasts and
  for resonances. Brief whines on different passes don't add up unless the curve joins them.
- A whine on a single pass loses a tie with one in the curve. On a pass of under twelve steps, it
  counts only if it's a peak, or if its group's whine lasts.
- Of two groups that tie for the verdict, for the loudest other source or for a whine that a caution
  names, the lower order is named. Each has the figures of its `loudest:` line.

Cautions
- The time that was measured is that of the used windows, each from its first pulse to its last, with
  overlaps counted once. The vibration's length is its count of samples over the rate.
- For the rate's caution, a higher harmonic that whines only on one pass counts as whining somewhere.
- A group whose speed changes too little gets that caution in place of the one for a wait.
- The cautions come in this order: too few speeds, too little change or a wait, the share that was
  measured, the rate, the knock, and the mixed group. Those of one kind are in the report's order of
  groups. All but the last two apply when no mesh stands out.
- The loudest lasting whine in the knock's caution holds a mesh, and may be mixed.

Ranking
- A tie goes by the exact order of the harmonic on each line, and at equal orders by the gear list.
- If a mesh has several harmonics in its loudest group, its line gives the lowest.
- A line that says `no whine` or `not measured` blames nothing, so it names no group.

Passes and resonances
- In a narrow sweep, a speed that goes back by half of the range has turned and not just wobbled,
  provided that's at least 3%.
- A pass ends one window before the speed comes within 1% of a turn, and the next begins as far after
  it. The windows between count only in the curve, and not toward any peak.
- A resonance is a peak of 6 dB in a whining group's level on one pass, beyond what noise or the
  beating of its sources could explain, or one of 10 dB in the background that stays put as the speed
  changes. A level that's still rising at the end of a pass isn't a peak.
- A hum from another machine is listed as `fixed`, and so is a sharp mode that a wobble keeps sounding.
- A stretch between two wobbles that's louder than those before and after it is a `possible`
  resonance, as any change of load within a pass is.
- A peak in the background is listed only if the sweep would move an order at that frequency by 24/N,
  so a very low hum may not be.
- A mesh's peak ranges to where its power has halved, and at least over the frequencies that the mesh
  went through in the middle half of a window at its top.
- Peaks of different passes whose ranges overlap are one resonance, but two that one pass tells apart
  stay apart. The sharpest of a resonance's peaks gives its frequency.
- A background peak that only several passes together show is listed, unless it's one with a resonance
  that a pass shows. It never makes that one `fixed`.
- With several passes, two kinds of peak are ignored: one that's over 30% wide and ends within 5% of
  an end of its pass, which is a change of load, and one whose power is at the very edge of the
  group's band, which is a mode still ringing.
