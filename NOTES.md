# Notes

## Open questions
- **What if the next gear pulls harder, and then falls behind again?** A dip in the torque curve can
  do that. SPEC.md puts the shift "where the next gear begins to pull harder", so it's marked at the
  first such place, and the chart says that the lower gear leads again later. Holding the gear
  through a short dip could be quicker.
- **What is the "true" top speed?** It's taken to be the speed that the car can accelerate to, in
  whichever gear. A higher speed that a gear could hold, but that the car can't get to, doesn't count.

## Rules that must always hold
1. No curve goes below or above the engine speeds that were measured, or past the rev limit.
2. A shift is marked where the next gear begins to pull harder, or at the limit if it never does.
3. Each neighboring pair of gears gets exactly one shift or one warning.
4. Following a shift never over-revs the engine, or drops it below the speeds that were measured.
5. The top speed is one that the car can reach and hold, and it can't accelerate past it.
6. The proposed setup is drawn on the same scales as the present one, and never changes its figures.
7. A mistake in what I enter is pointed out, and is never drawn as if it were right.
