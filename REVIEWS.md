# Reviews

## 2027-01-09, at 0136bdc: no bug found

### What I tried
- 3,300 random sheets with two setups, against a model of my own: top speeds, shifts, tachometer
  marks, cruising gears, the speedometer, the final drive to match, and the text against the chart.
- 3,000 more, to see that more revs, more torque, less weight or less hill never lowers a top speed,
  and that `tachometer` changes nothing else in the text.
- 34,000 sheets at the ends of the ranges, and the largest sheet. None panicked or was slow.
- Odd numbers, units, tire sizes, titles and line endings, a sheet cut short at every character, the
  same sheet twice, and the output piped back in.
- Saving over the sheet by links and other names, and to a pipe, a folder and a full device.
- Two charts, by eye in Chromium. There's no Japanese font here, so I couldn't see if wide titles fit.

### For the owner to decide
Each of these follows the ticket or NOTES.md, but could hurt a user. The worst is first. "The roadster"
is the present setup in examples/roadster.txt.

1. **The dashboard card can give an rpm that the car never reaches, with no warning.** Give the roadster
   `tachometer: 500` and `drag coefficient: 0.40`. Its 5th to 6th shift is at 6,278 rpm, which it can
   reach. The card says "Shift at 6,500 rpm (194.4 km/h)". But 5th runs out at 6,418 rpm, and the top
   speed is 194.0 km/h, so a driver who waits for the mark never takes 6th. Neither section says "above
   the top speed". With a governed diesel it can be every gear: readings of `1000 900`, `1400 1100`,
   `1800 950` and `2000 0`, a rev limit of 2100, gears `6 3.5 2 1.4 1` and a dial of 500 put all four
   shifts at 2,000 rpm, where there's no torque. Should such a mark be passed over, or get a remark?
2. **At a dip in the torque, the card can't be followed.** Change the roadster's `3500 157` to
   `3500 110`, with `tachometer: 250`. 2nd to 3rd drops to 4,906 rpm, and 3rd to 4th is then "Shift at
   3,500 rpm", which is already past. You chose the first crossing when it carried the remark "catches
   up again later", but the card leaves remarks out. Should it keep that one?
3. **Where no mark is safe, the exact rpm looks like a mark** (question 1 in NOTES.md). Start the diesel
   above at `1100 900`, with a rev limit of 1950, and the card says "Shift at 1,890 rpm". Nothing says
   why, and rounding it by hand to 2,000 would over-rev the engine.
4. **A run that ends just short of a mark costs a whole mark** (question 2 in NOTES.md). End the
   roadster's readings at `6450 124`, with `tachometer: 500`. Every shift is given at 6,000 rpm, though
   6,500 is 700 rpm below the rev limit.
5. **`-o` replaces a sheet that was changed on its way in.**
   `(echo 'tachometer: 250'; cat car.txt) | pulling-force --text -o car.txt` exits with 0, and the sheet
   is gone. You allowed `-o` to replace other files, but with `--text`, quotes and sheets may both be
   .txt files. Should it refuse any file that reads as a job sheet?
6. **The text can hide a change in torque.** Propose the roadster's own readings, with `6000 155` for
   `6000 141`. The two "Torque" lines are the same word for word. Only the chart marks a changed entry,
   by its color.

I also tried two named gaps that seem harmless. "Shift at 0 rpm" takes an engine that's measured from
0 rpm, with a shift below the first mark. A top speed that needs a slipping clutch gets no remark, as
you chose.

## 2027-01-09, at 58c6b6f: one small bug, and no wrong figure

### The bug: a long title in capitals is cut off
- **Input.** Give examples/roadster.txt this title, and draw the chart:

      title: WOODWARD MOTOR WORKS: MAZDA ROADSTER, NEW WHEELS AND CROWN WHEEL CHANGED TO 4.78

- **The right answer.** The whole title is on the chart, on two lines if need be. README.md allows "any
  text", other long titles are wrapped, and `--text` gives all of this one.
- **What it did.** It exited with 0, and the title runs off the right edge. In Chromium, with Liberation
  Sans, it ends "CHANGED TO 4.7", so the customer reads the wrong ratio. The line ends at 1,218 px on a
  page of 1,200. Three other English titles in capitals and one in Russian ran off too, as did one with
  a long web address. It takes a nearly full line of wide letters, and most titles in capitals fit.

### What I tried
The last review checked the table's figures, so I looked mostly at the picture.
- 400 charts of cars, motorcycles and trucks with 4 to 18 gears and two setups. Every curve, shift,
  warning and top speed is within 0.05 px of a model of my own. Measured in Chromium, no text in their
  plots or tables overlaps other text or leaves the page. I looked at four charts by eye.
- Titles with markup, control characters, joiners and direction marks. Each SVG was well formed.
- Saving over a sheet with a byte order mark, or through /dev/stdin and /dev/stdout. Two runs saving at
  once, a write that fails partway, closed streams, dangling links, and very long or non-UTF-8 names.
  No sheet or older chart was damaged.
- A mechanic's slips, such as a load index after the tire, `3.63:1`, a third column of readings, a missing
  colon, and reverse listed as a gear. Each of those got a message or a warning.
- Time, with a reading at every rpm, 1,000 hills or 200 gears. A five-speed with 6,001 readings and 30
  hills takes 0.4 s, and a single gear 6 s. One sheet took 167 s: a single gear, 30 hills, and 50,001
  readings that rise steeply to the end. No real car has that, so I didn't count it.
- Titles in Japanese are still unchecked, since there's no font for them here.

### For the owner to decide
The six cases above are still open. Here's one more.

7. **A point between the thousands makes a truck 1,000 times lighter, with no warning.** A comma is
   refused, but `weight: 40.000 kg` is read as 40 kg. Take readings of `1000 1900`, `1400 2100` and
   `1900 1700` in Nm, a rev limit of 1900, gears `11.7 7.1 4.35 2.7 1.63 1`, a final drive of 2.85,
   315/80R22.5 tires, a drag coefficient of 0.6 and 10 m2. It's said to climb a 20% hill at 135.2 km/h,
   where 40000 kg gives 11.6. A torque of `2.100` is likewise 2.1 Nm. The "Setup" section does show
   what was read. Should a weight with exactly three decimals be refused?
