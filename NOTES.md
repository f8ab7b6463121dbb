# Notes

## Rules that must always hold
1. No curve or speed comes from torque that wasn't measured, so no curve goes below or above the engine
   speeds that were measured. Nor does one go past the rev limit.
2. Each neighboring pair of gears gets exactly one shift or one warning. The shift is marked where the
   next gear begins to pull harder, or at the limit if it never does.
3. Following a shift, exact or by the tachometer, never over-revs the engine or drops it below the speeds
   that were measured. It's never moved up to a mark that the gear can't hold on level ground.
4. The top speed is one that the car can reach and hold, and it can't accelerate past it on the torque
   that was measured. A higher rev limit, more torque, a lighter load or a gentler hill never lowers it.
5. A lower bound is never compared as if it were the top speed. The one exception is "(above the top
   speed)", under "Shifts" and by the tachometer, which goes by the figure shown.
6. A cruising speed is shown as held exactly when the car can get to it and a gear holds it within the
   measured engine speeds and the rev limit. No taller gear than the one named holds it.
7. The proposed setup is drawn on the same scales as the present one, and never changes its figures.
8. Cruising speeds and the tachometer add their sections, and change no other figure.
9. The text and the chart's table say the same.
10. If something that I enter is missing, unreadable or out of range, I'm told what, and get no chart.
11. Saving never replaces a job sheet.

## Other rules
- Torque between readings is on a straight line. Nothing is smoothed or extended.
- The same numbers give the same shifts in Nm and in lb-ft. Torque is kept to six decimals.
- A tie isn't pulling harder.
- Each pair of gears is judged by itself. So skipping a gear isn't suggested, and a dip in the torque
  curve can put a shift below the shift before.
- The lower gear "catches up again later" if it leads or ties at any whole rpm above the shift, up to
  the limit.
- A shift above the top speed is still marked, and the table says so if it's at least 0.01 km/h above the
  one on level ground.
- Only the tachometer's marks are tried for force, so a dip between the exact shift and its mark isn't
  noticed. Whether a mark drops the next gear below the first reading goes by the unrounded rpm.
- The clutch may slip on the way to a top speed, but not to hold it. In the lowest gear, it can keep
  the engine at any speed on its curve. In a higher one, it can only keep it at the first reading.
  So a dip in the lowest gear doesn't stop the car, and nor does a gap below a gear that starts
  strongly enough. It slips for as long as it's needed, and that gets no remark.
- A cruising speed is taken at the nearest 0.01 km/h.
- A smaller ratio is taller, and of equal ratios, the later gear.
- The share of a gear's pull that's used is rounded up. The other cruising and gearing figures round to
  the nearest.
- The change in the top gear's rpm is between the printed figures. The change in peak pull is between
  the unrounded forces, and is left out if the present force is 0.
- A cruising speed gets a line in the plot if it's on the axis, whose end is also taken at the nearest
  0.01 km/h. So 140 mph is on an axis that ends at 140 mph.
- A word that's too long for a cell of the chart's table is broken, as in the title.
- The text has one space between a cell's words, as the chart does. In its title, a control character
  is shown as U+FFFD.
- The proposal gets its own resistance curves only if it changes the resistance.
- Engine speeds in a sheet are whole. Ratios are rounded to four decimals.
- Readings that are out of order or repeated are refused, and not sorted.
- The ranges are 0 to 50,000 rpm, 0 to 100,000 Nm, ratios of 0.1 to 1,000, tires of 100 to 5,000 mm,
  10 to 1,000,000 kg, drag coefficients of 0.01 to 5, 0.1 to 100 m², efficiency of 1% to 100%, rolling
  resistance of 0 to 0.5, and hills of 0.1% to 100%.
- A size such as 205/55R16 has a width of 80 to 1,500 mm and a profile of 15 to 110. One such as
  33x12.5R15 has a diameter of 5 to 80 in, which is more than its rim and its width of 1 to 60 in.
  Rims are 4 to 63 in. Any other tire is entered by its diameter.
- The `[present]` line that makes a file a sheet may be in any case, with blanks or a byte order mark
  around it, and in UTF-16 too. A file that can't be read might be a sheet, so `-o` leaves it alone, and
  the exit code is 3.
