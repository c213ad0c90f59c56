# Notes

## Open questions about the spec
- **How many repaired pulses are "too many"?** More than a tenth of the pulses per revolution, or
  more than one if that's greater. `--max-repaired` changes it.
- **How close is "too close to resolve"?** Less than 8/W orders apart, where W is the revolutions in
  an analysis window. That's the width that one pure tone takes up in the spectrum.
- **Are there planetary stages?** The spec speaks only of gear pairs, so every axis is taken to be fixed.

## Rules that must always hold
1. Every shaft ratio and mesh order is the exact fraction that the tooth counts give.
2. No gear pair is blamed alone when another source is too close to tell from it.
3. A revolution with too many repaired pulses never affects a level, and every revolution is counted
   as kept or left out.
4. Repair fills in the pulses that were missed, and never moves or drops one that was measured.
5. A vibration that's tied to rotation reads at its true level, however the speed changes.
6. A vibration at a fixed frequency isn't blamed on a gear that merely passes through it.
7. A level that couldn't be measured is shown as missing, and never as a number.
