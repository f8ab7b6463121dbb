# Notes

## Rules that must always hold
1. No curve goes below or above the engine speeds that were measured, or past the rev limit.
2. A shift is marked where the next gear begins to pull harder, or at the limit if it never does.
3. Each neighboring pair of gears gets exactly one shift or one warning.
4. Following a shift never over-revs the engine, or drops it below the speeds that were measured.
   That goes for a shift by the tachometer too.
5. The top speed is one that the car can reach and hold, and it can't accelerate past it on the torque
   that was measured. A higher rev limit, more torque, a lighter load or a gentler hill never lowers it.
6. The proposed setup is drawn on the same scales as the present one, and never changes its figures.
7. If something that I enter is missing, unreadable or out of range, I'm told what, and get no chart.
8. A cruising speed is shown as held exactly when the car can get to it and a gear holds it within the
   measured engine speeds and the rev limit. No taller gear than the one named holds it.
9. The text and the chart's table say the same.
10. Cruising speeds change no other figure.
11. The tachometer adds its section, and changes no other figure.
12. No curve or speed comes from torque that wasn't measured, and a lower bound is never compared as if
    it were the top speed. The one exception is "(above the top speed)", under "Shifts" and by the
    tachometer, which goes by the figure shown even if that's a lower bound.
13. A shift is never moved up to a mark that the gear can't hold on level ground.
14. Saving never replaces a job sheet.

## Other rules
- "The limit" is the rev limit, or the last reading if that's lower. The table says which.
- Torque between readings is on a straight line. Nothing is smoothed or extended.
- The same numbers give the same shifts in Nm and in lb-ft. Torque is kept to six decimals.
- A tie isn't pulling harder. If the next gear is already stronger at its first measured speed, the
  shift is there.
- A shift is at the first crossing, even if a dip in the torque curve puts it below the shift before.
- The lower gear "catches up again later" if it leads or ties at any whole rpm above the shift, up to
  the limit.
- Each pair is judged by itself, so skipping a gear isn't suggested. A shift above the top speed is
  still marked, and the table says so if it's at least 0.01 km/h above the one on level ground.
- A shift by the tachometer is at the nearest safe mark, and of two that are as near, the lower. A mark
  is safe if it's within the limit, and the next gear's unrounded rpm is at least the first reading.
  Only the marks are tried for force, so a dip between the exact shift and its mark isn't noticed. If
  no mark will do, the shift keeps its exact rpm, in the same words.
- A higher speed that a gear could hold, but that the car can't get to, isn't the top speed.
- "No gear can hold any speed" means just that, at steps of 0.01 km/h. Where a gear holds a speed but
  the car can get to none, the top speed is "Out of reach".
- The clutch may slip on the way to a top speed, but not to hold it. In the lowest gear, it can keep
  the engine at any speed on its curve. In a higher one, it can only keep it at the first reading.
  So a dip in the lowest gear doesn't stop the car, and nor does a gap below a gear that starts
  strongly enough. It slips for as long as it's needed, and that gets no remark.
- The plot marks the top speed on level ground, and the table also gives it for each hill.
- A cruising speed is taken at the nearest 0.01 km/h. It's "Out of reach" above that grade's top speed,
  unless that's a lower bound, or if there's none, even if a gear could hold it. Up to the top speed, it
  gets the tallest gear that holds it without slipping, or "No gear holds it".
- A smaller ratio is taller, and of equal ratios, the later gear. The top gear is the tallest.
- The share of a gear's pull that's used is rounded up. The other cruising and gearing figures round to
  the nearest.
- The change in the top gear's rpm is between the printed figures. The change in peak pull is between
  the unrounded forces, and is left out if the present force is 0.
- A cruising speed gets a line in the plot if it's on the axis, whose end is also taken at the nearest
  0.01 km/h. So 140 mph is on an axis that ends at 140 mph.
- A word that's too long for a cell of the chart's table is broken, as in the title.
- The text has one space between a cell's words, as the chart does. In its title, a control character
  is shown as U+FFFD.
- The proposal gets its own resistance curves only if it changes the resistance.
- Numbers have no commas, and engine speeds are whole. Ratios are rounded to four decimals.
- Readings that are out of order or repeated are refused, and not sorted.
- The ranges are 0 to 50,000 rpm, 0 to 100,000 Nm, ratios of 0.1 to 1,000, tires of 100 to 5,000 mm,
  10 to 1,000,000 kg, drag coefficients of 0.01 to 5, 0.1 to 100 m², efficiency of 1% to 100%, rolling
  resistance of 0 to 0.5, and hills of 0.1% to 100%.
- A size such as 205/55R16 has a width of 80 to 1,500 mm and a profile of 15 to 110. One such as
  33x12.5R15 has a diameter of 5 to 80 in, which is more than its rim and its width of 1 to 60 in.
  Rims are 4 to 63 in. Any other tire is entered by its diameter.
- `-o` replaces an older chart whole or not at all. The `[present]` line that makes a file a sheet may be
  in any case, with blanks or a byte order mark around it, and in UTF-16 too. A file that can't be read
  might be a sheet, so it's left alone, and the exit code is 3.
