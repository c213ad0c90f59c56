# Notes

## Open questions about the spec
- **Should a mesh be refused too if it has a harmonic's or a shaft's printed name?** Only other sources
  are, so a gear list with both `head` and `head x2` still prints one name for two things.

## Rules that must always hold
1. Every shaft ratio and mesh order is the exact fraction that the tooth counts give.
2. No gear pair is blamed alone when another mesh, a shaft or a listed other source, at its exact
   order, is too close to tell from it. Nor is it ranked alone by a level that they share.
3. A revolution with too many repaired pulses, or a stray one, never affects a level, and every
   revolution is counted as kept or left out.
4. Repair fills in the pulses that were missed, and never moves or drops one that was measured.
5. A vibration that's tied to rotation reads at its true level, however the speed changes.
6. A vibration at a fixed frequency isn't blamed on a gear that merely passes through it.
7. A level that couldn't be measured is shown as missing, and never as a number.
8. A mesh whose level is steady on each pass never gives a resonance, however the passes differ.
9. A resonance that one pass shows clearly isn't lost or listed twice because the recording holds
   other passes.
10. A group whose whine isn't lasting is never blamed or ranked without a caution.
11. If over a tenth of the recording went unmeasured, or a mesh's first harmonic was too high for
    the rate at some speed, a caution says so, with `--csv` or `--rank` too.
12. A group with no mesh is never blamed, and a mixed one never without its caution.
13. The advised window separates the group's meshes from every other source, and no shorter one does.
14. With `--rank`, every mesh in the gear list has exactly one line.
15. No mesh is ranked above a louder one, and if any whines, the first line has the verdict's figures.
16. Waiting at one speed never gets a steady hum blamed on a gear, or ranked as its whine, without a
    caution.
17. A whine that one pass shows clearly never loses to a quieter one because another pass's noise
    hides it.

## Other rules that a user would notice
Gears
- Every axis is fixed, and one gear is engaged for the whole recording.
- The sources are each mesh's harmonics up to `--harmonics`, each shaft's once per turn, and the
  harmonics of the other sources in `--sources`. Sidebands aren't predicted, so one that lands on a
  mesh's order is taken for that mesh.
- A loop of meshes is accepted if its ratios agree, as with twin countershafts, and refused if not.
- A ratio or an order whose fraction needs more than 15 digits is refused, and never rounded.
- Closeness chains: if b is too close to both a and c, all three are named together.
- At equal orders, meshes are named first, then other sources in their file's order, then shafts.

Other sources
- `per_turn` is digits, with at most one `/` or `.`, and no sign or exponent. It may be written at any
  length, but in lowest terms it has the limit of a ratio, as does each harmonic's order.
- An other source is also refused if one of its own harmonics has a name that's taken, as `fan` is
  beside a mesh called `fan x2`. A harmonic that isn't followed takes no name.
- A group with other sources but no mesh is measured as a mesh's is. It has its section, its CSV rows
  and its peaks among the resonances, but no column in the table of levels, and no caution names it.
- An other source below 4/W doesn't stop a mesh in its group from being measured, as a shaft doesn't.
- A mixed group's advice is about the harmonics in that group, and counts chains through shafts and
  other meshes. It goes up to the longest `--window`, 1,000,000, whatever the recording's length.
- The loudest other source is named only if its whine is lasting, and not with `--csv` or `--rank`.

Files
- A blank line between samples is refused, since a lost sample would shift all the later ones.
- A number beyond 1e100 is refused, and so is a pulse within a picosecond of the one before it.
- Pulses before or after the recording are ignored and counted.

Pulses
- A gap has to be a whole number of periods, each within 20% of the current one. Otherwise the pulses
  at its ends are stray, and their revolutions are left out and counted apart.
- Pulses that jump to a multiple or a fraction of their rate are a fault of the sensor, unless a
  second passed with no pulses or only erratic ones, or the speed was changing by half within eight
  pulses, as it does at a stop. The rate that leaves the fewest faults is taken as the true one.
- Pulses that come over 3.5 times as fast as they mostly do in the two seconds before and after are a
  burst, and all stray. They still count toward the revolutions, so a burst adds to those left out.
- A speed that doubles or halves within a few pulses can be taken for such a fault too.
- Revolutions are counted from the first pulse, and a part of one at the end is ignored. The pulse
  between two revolutions counts against both.
- A file in which more than 99% of the pulses are missing is refused.

Levels
- A window never spans a revolution that's left out. It's skipped and counted if one of its turns
  takes more than twice as long as another. If no window is left, the command fails with the counts.
- An order isn't measured above 0.4 of the sample rate, or below 4/W. Pure silence is `-inf`.
- Where a group's curve skips over 2% of speed beyond what its windows cover, the report says that it
  wasn't measured there, and so does a crossing in that hole or a peak at its edge.
- A group whines where it's 10 dB above both the spectrum beside it and what its frequency holds at
  other speeds. A mesh more than about 70 dB below the whole signal never counts as whine.
- Nor does it whine where a tone within 10 dB of it stays at that frequency while the speed changes by
  12%, or by the width of its band if that's more. A crowd of sidebands nearly as loud as their mesh
  can do that too, and hide its whine at some speeds. So can the tones of a listed source.
- Nor does it whine where a steady hum gives its band over a quarter of its power, as when the shaft
  waits on one. A hum is steady if it stands out at one frequency at three quarters of the speeds, each
  judged by its quietest window.
- A whine on a single pass counts toward the loudest if the average has none in that 1% step of speed,
  and loses a tie. On a pass of under twelve steps, it has to be a peak, or its group's whine has to
  last.
- A run that covers fewer than twelve 1% steps of speed gets a caution, since an order and a fixed
  frequency then look alike. So does a group that whines if the speed changes by less than the width
  of its band, which is wide at a low order. A longer `--window` narrows it.

Cautions
- The time that was measured is that of the used windows, each from its first pulse to its last, with
  overlaps counted once. The vibration's length is its count of samples over the rate.
- A group is too high for the rate if its band passes 0.4 of it in the fastest turn of any used window.
  The caution gives the last point of its curve, or says "at every speed" if it has none.
- A higher harmonic that whines only on one pass counts as whining somewhere.
- Whether a whine lasts is judged on every pass, however short, against that pass's own background.
  The windows at a turn count only in the curve, and brief whines on different passes don't add up
  unless the curve joins them.
- The sweep's pace, by which a wait is judged, is the upper quartile over its 1% steps of speed, each
  taken at its calmest window. A speed is apart from a wait if it's over 1% beyond what its windows
  span.
- A group whose speed changes too little gets that caution in place of the one for a wait.
- The cautions come in this order: too few speeds, too little change or a wait, the share that was
  measured, the rate, the knock, and the mixed group. Those of one kind are in the report's order of
  groups. All but the last two apply when no mesh stands out.
- Any lasting stretch clears its whole group of the knock's caution, even if it doesn't hold the
  verdict's own point.
- The loudest lasting whine in the knock's caution holds a mesh, and may be mixed.
- The loudest lasting whine, that of gears alone and the loudest other source each have the figures of
  their group's `loudest:` line. Of two that tie, the lower order is named, as in the verdict.

Ranking
- Meshes whose loudest whine is in the same group each get that group's level. The tie goes by the exact
  order of the harmonic on each line, and at equal orders by the gear list.
- If a mesh has several harmonics in its loudest group, its line gives the lowest, and names the group.
- A line that says `no whine` or `not measured` blames nothing, so it names no group.

Resonances
- A resonance is a peak of 6 dB in a whining group's level on one pass, beyond what noise or the
  beating of its sources could explain, or one of 10 dB in the background that stays put as the speed
  changes. Each pass is judged against its own background.
- It's `fixed` if it's in the background, or if two peaks on it are over 10% apart in speed and neither's
  top is within the measured speeds over which the other stays above half its power. A hum from
  another machine is listed as fixed too, and so is a sharp mode that a wobble keeps sounding.
- A peak in the background is listed only if the sweep would move an order at that frequency by 24/W,
  so a very low hum may not be.
- A level that's still rising at the end of a pass isn't a peak.
- A speed that goes back by less than 10% has only wobbled. In a narrow sweep the limit is half of its
  range, but at least 3%. A stretch between two wobbles that's louder than those before and after it
  is a `possible` resonance, as any change of load within a pass is.
- A pass ends one window before the speed comes within 1% of a turn, and the next begins as far after
  it. The windows between count toward the levels, but not toward any peak.
- A mesh's peak ranges to where its power has halved, and at least over the frequencies that the mesh
  went through in the middle half of a window at its top.
- Peaks within 2% of each other in frequency are one resonance, and so are peaks of different passes
  whose ranges overlap. The sharpest gives the frequency. Two that one pass tells apart stay apart.
  So does a background peak that's off another peak's center, by the rule in README.md.
- A background peak that only several passes together show is listed, unless those rules join it to a
  resonance that a pass shows. It never makes that one `fixed`.
- With several passes, two kinds of peak are ignored: one that's over 30% wide and ends within 5% of
  an end of its pass, which is a change of load, and one whose power is at the very edge of the
  group's band, which is a mode still ringing.
