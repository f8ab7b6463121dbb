# Reviews

## 2027-01-09, at 0136bdc: no bug found

### What I tried
- 3,300 random sheets with two setups, against a model of my own: top speeds, shifts, tachometer
  marks, cruising gears, the speedometer, the final drive to match, and the text against the chart.
- 3,000 more, to see that more revs, more torque, less weight or less hill never lowers a top speed,
  and that `tachometer` changes nothing else in the text.
- 34,000 sheets at the ends of the ranges, and the largest sheet. None panicked or was slow.
- Odd numbers, units, tire sizes, titles and line endings, a sheet cut short at every character, the
  same sheet twice, and the output piped back in.
- Saving over the sheet by links and other names, and to a pipe, a folder and a full device.
- Two charts, by eye in Chromium. There's no Japanese font here, so I couldn't see if wide titles fit.

### For the owner to decide
Each of these follows the ticket or NOTES.md, but could hurt a user. The worst is first. "The roadster"
is the present setup in examples/roadster.txt.

1. **The dashboard card can give an rpm that the car never reaches, with no warning.** Give the roadster
   `tachometer: 500` and `drag coefficient: 0.40`. Its 5th to 6th shift is at 6,278 rpm, which it can
   reach. The card says "Shift at 6,500 rpm (194.4 km/h)". But 5th runs out at 6,418 rpm, and the top
   speed is 194.0 km/h, so a driver who waits for the mark never takes 6th. Neither section says "above
   the top speed". With a governed diesel it can be every gear: readings of `1000 900`, `1400 1100`,
   `1800 950` and `2000 0`, a rev limit of 2100, gears `6 3.5 2 1.4 1` and a dial of 500 put all four
   shifts at 2,000 rpm, where there's no torque. Should such a mark be passed over, or get a remark?
2. **At a dip in the torque, the card can't be followed.** Change the roadster's `3500 157` to
   `3500 110`, with `tachometer: 250`. 2nd to 3rd drops to 4,906 rpm, and 3rd to 4th is then "Shift at
   3,500 rpm", which is already past. You chose the first crossing when it carried the remark "catches
   up again later", but the card leaves remarks out. Should it keep that one?
3. **Where no mark is safe, the exact rpm looks like a mark** (question 1 in NOTES.md). Start the diesel
   above at `1100 900`, with a rev limit of 1950, and the card says "Shift at 1,890 rpm". Nothing says
   why, and rounding it by hand to 2,000 would over-rev the engine.
4. **A run that ends just short of a mark costs a whole mark** (question 2 in NOTES.md). End the
   roadster's readings at `6450 124`, with `tachometer: 500`. Every shift is given at 6,000 rpm, though
   6,500 is 700 rpm below the rev limit.
5. **`-o` replaces a sheet that was changed on its way in.**
   `(echo 'tachometer: 250'; cat car.txt) | pulling-force --text -o car.txt` exits with 0, and the sheet
   is gone. You allowed `-o` to replace other files, but with `--text`, quotes and sheets may both be
   .txt files. Should it refuse any file that reads as a job sheet?
6. **The text can hide a change in torque.** Propose the roadster's own readings, with `6000 155` for
   `6000 141`. The two "Torque" lines are the same word for word. Only the chart marks a changed entry,
   by its color.

I also tried two named gaps that seem harmless. "Shift at 0 rpm" takes an engine that's measured from
0 rpm, with a shift below the first mark. A top speed that needs a slipping clutch gets no remark, as
you chose.
