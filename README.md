# Pulling force in every gear

This program helps a garage to show a customer what different tires or gearing would do to their car.
The mechanic writes the engine's measured torque, the gear ratios, the tires, the weight and the drag
in a text file, called a job sheet. The program turns that sheet into an SVG chart.

The chart plots the force at the wheels against road speed in every gear, over the resistance on level
ground and on hills. It marks where to shift and the top speed on level ground, and lays the proposed
setup over the present one. A table below the plot lists the figures for both, with the top speed on
each hill.

## Running it

From the top of the project, build the program and draw the chart for one of the example sheets.

    stet build -o tmp/pulling-force
    tmp/pulling-force examples/roadster.txt -o tmp/roadster.svg

Open tmp/roadster.svg in a browser to see it. To get the chart's table as plain text, which you can
paste into a quote, add `--text`.

    tmp/pulling-force examples/roadster.txt --text

What it prints begins like this.

    Roadster: 4.78 final drive on 16-inch wheels

    Top speed
    On level ground
      Present: 197.6 km/h in 6th at 5,550 rpm, where the force runs out
      Proposed: 191.9 km/h (−5.7) in 6th at 6,687 rpm, where the force runs out
    On 5% hill
      Present: 168.3 km/h in 5th at 5,626 rpm, where the force runs out
      Proposed: 168.5 km/h (+0.2) in 6th at 5,870 rpm, where the force runs out

If you name no sheet, the program reads one from standard input. Without `-o`, it prints what it makes.

    tmp/pulling-force < examples/pickup.txt > tmp/pickup.svg

### Writing a job sheet

A sheet describes the car as it is under `[present]`, and what would change under `[proposed]`.

    # A line that starts with # is a comment.
    title: Hatchback: larger wheels
    units: metric
    hills: 5% 10% 20%
    cruise: 100 130 km/h
    tachometer: 250

    [present]
    torque: Nm
      1500 120
      3000 155
      4500 160
      6500 115
    rev limit: 6400
    gears: 3.55 1.95 1.30 1.03 0.82
    final drive: 4.06
    tire: 195/65R15
    weight: 1250 kg
    drag coefficient: 0.32
    frontal area: 2.2 m2

    [proposed]
    tire: 225/55R17

`[proposed]` is optional, and lists only what changes. It can change anything in `[present]`.

| Name | Value | If it's left out |
|-|-|-|
| title | any text | a general title |
| units | `metric` (km/h, N) or `us` (mph, lbf), for the chart | metric |
| hills | grades, as rise over run, or `none` | 5% 10% 20% |
| cruise | true speeds, as whole numbers from 1 to 500, and then `mph` or `km/h`, whatever the chart's units | no cruising or gearing figures |
| speedometer | `wheels` or `gearbox`, for where it's driven from. It's right on the present setup. Tires affect both kinds, and the final drive only `gearbox` | wheels |
| tachometer | the rpm between the dial's marks, which start at 0, as a whole number from 10 to 1000. `rpm` may follow it. Both setups use the same dial | no "By the tachometer" section |
| torque | `Nm` or `lb-ft`, and below it a line of rpm and torque for each reading, in rising rpm | required |
| rev limit | rpm | required |
| gears | the ratios, from first gear up | required |
| final drive | the ratio | required |
| tire | a size such as `205/55R16` or `33x12.5R15`, or a diameter in `mm` or `in` | required |
| weight | in `kg` or `lb`, with the driver and load | required |
| drag coefficient | a number | required |
| frontal area | in `m2` or `ft2` | required |
| efficiency | the share of the torque that reaches the wheels. Use `100%` if the readings already include the losses | 85% |
| rolling resistance | the coefficient | 0.012 |

## What is proved, and what is only tested

The compiler proves the rules for the curves, the shifts, the top speeds and the cruising gears, for
every car. Reading the sheet, the physical formulas, rounding the figures and drawing them are only
tested. `stet prove --thorough` checks the proofs, and `stet test --thorough --scripts` runs the tests.

### What is proved

The proofs start once the sheet has been read into numbers for each setup, and stop before the figures
are rounded and put on the page. They take the formulas for force and resistance as given. Below, "the
limit" is the rev limit, or the last reading if that's lower. A gear "holds" a speed if it pulls at
least as hard as the resistance, with the engine between the first reading and the limit.

These rules are proved for every run that finishes.
- **Curves.** Each gear's curve has a point for each reading below the limit, in order, and ends at the
  limit. The torque there is on the line between the readings around it. So no curve goes beyond the
  measured engine speeds or the rev limit.
- **Shifts.** Each neighboring pair of gears gets exactly one shift or warning. It's a warning only if
  the next gear is no taller, or would land below the first reading even from the limit. A shift never
  passes the limit, or lands below the first reading. Within those bounds, it's at the first whole rpm
  at which the next gear pulls harder, or at the limit if there's none.
- **By the tachometer.** A shift is at the nearest mark that keeps within those same bounds, and at the
  lower of two that are as near. A mark above the exact shift only counts if the gear is found to hold
  it on level ground, and every mark in between. If no mark will do, the shift keeps its exact rpm.
- **Top speeds.** On level ground and each hill, the top speed is the highest that a gear holds and that
  the car can get to from a standstill, in steps of 0.01 km/h. The clutch may slip on the way, as
  NOTES.md says. "No gear can hold any speed" means just that. "Out of reach" means that a gear holds
  some speed, but the car can't get to any such speed.
- **Cruising.** A gear is named for a cruising speed exactly when the car can get to that speed and a
  gear holds it. The one that's named is the tallest that holds it. A speed above a top speed that's
  given as a lower bound is "Not known from these readings". It's "Out of reach" if it's above any other
  top speed, or there's none. Any other speed gets "No gear holds it".
- **The top gear.** It's the tallest. If a cruising speed puts it below the first reading or above the
  limit, its cell says which. The final drive to match is within 0.005 of the exact one.
- **Road speeds.** The engine speed follows exactly from the road speed, the ratios and the tire's
  circumference. The road speeds of the curves, and those under "Shifts", agree with that to a
  millionth of a km/h. So a top speed is never past either end of its gear's curve.
- **The two setups.** Each one's curves, shifts and top speeds come from its own numbers, and don't
  depend on `cruise`, `speedometer` or `tachometer`. The present ones are the same with any proposal,
  or with none.
- **Remarks on top speeds.** A top speed is only given as a lower bound if the readings do stop short of
  the rev limit, and its own cell then has no change in brackets. Any other is "at the rev limit" or "at
  the last reading", whichever is the limit, if another 0.01 km/h in that gear would pass it. Otherwise
  it's "where the force runs out", and no gear holds another 0.01 km/h.
- **Remarks under "Shifts".** A shift at the limit says which limit that is. A shift gets "catches up
  again later" and "above the top speed" exactly when NOTES.md's rules for them apply. A shift by the
  tachometer gets "above the top speed" by the same rule, at its own rpm.
- **The chart and the text.** Neither is written unless the sheet was accepted, and each is made from
  that sheet's figures.

### What is only tested

- **The sheet.** Tests cover splitting it into its sections, reading its numbers and units, and finding
  its mistakes, at both ends of each range. They check that the proposed setup takes each entry under
  `[proposed]`, and the rest from `[present]`.
- **The formulas.** Those for force and resistance, with the clutch slipping or not, are only tested, and
  so is the tire's circumference.
- **Top speeds.** Tests check that a higher rev limit, more torque, a lighter load or a gentler hill never
  lowers one. They check which top speeds are lower bounds, and that the other setup isn't compared with
  one. Short runs of generated cars are also checked against the same cars measured in full.
- **Printed figures.** Converting and rounding them is only tested. So are the gears' names, the change
  in top speed and the wording of warnings.
- **Cruising.** Tests cover the speedometer, the share of a gear's pull that's used, peak pull, and the
  changes in rpm and pull. They check that each cruising row is for the speed and the grade that it's
  listed under, and that cruising speeds change nothing else that's printed.
- **By the tachometer.** The proof takes from the code whether a gear holds a mark, so that's only tested.
  So are the section's rows, their road speeds and the rpm that they drop to, and that the entry changes
  nothing else that's printed.
- **The chart.** All of the drawing is only tested. That includes putting the proved results in the right
  places in the plot and the table, both setups on the same scales, and all of the title on the page.
  Tests also check that the text and the chart's table say the same.
- **The searches.** It's only tested that the searches for a top speed, and for any speed that's held, end.
- **Saving.** Tests check that it writes the chart as it was drawn, replaces an older one whole or not at
  all, and never replaces a job sheet.

The tests generate sheets in both kinds of units, with hills, cruising speeds, tachometers, and
proposals that change any of the entries. They read each SVG back by its axes, and compare its curves,
marks and labels, and every cell of its table, with a separate model and with the text. Those cars have
up to five gears and seven readings. Larger ones, and the extremes of the ranges, get only a few fixed
cases.

### What is checked as it runs

Each run checks that arithmetic doesn't overflow, that indexes are in range, that an engine's readings
are in rising order and start below its rev limit, and that the weight, drag, losses and grade are within
the bounds that the proofs assume.

## The fine print

NOTES.md has the rules that must always hold, and the smaller ones that aren't given here.

### Top speeds that are lower bounds

If the readings stop short of the rev limit, a top speed may be only a lower bound. It's one if, at
0.01 km/h more, some gear would put the engine above the last reading but within the rev limit, and
would hold that speed with the last reading's torque. The table and the plot then say "at least", its
row gives no change between the setups, and a cruising speed above it is "Not known from these
readings". Other top speeds may be low too, if the torque rises after the last reading.

A shift's remark "(above the top speed)" goes by the figure shown, both under "Shifts" and by the
tachometer. So after "At least", the car may still get to that speed.

### Shifting by the tachometer

With `tachometer`, the table also gives each shift at the nearest mark on the dial. It passes over a mark
that's above the rev limit or the last reading, or that would drop the next gear below the first
reading. It also passes over a mark above the exact shift, and every higher mark, if the gear pulls
less there than the resistance on level ground. If that leaves no mark, the shift keeps its exact rpm
and is worded like any other, so don't round that one by hand.

"By the tachometer" leaves out the remark "catches up again later", which only "Shifts" has. So look there
if a dip in the torque puts a shift below the rpm that the one before it dropped to.

### The text

The text doesn't mark an entry that the proposal changes, as the chart does by its color. So if the
proposal changes only readings between the ends of the torque curve, and keeps its peak, the two "Torque"
lines are the same word for word.

### Cruising speeds

For each speed under `cruise`, the table gives the top gear's rpm, what the speedometer shows, and the
tallest gear that holds the speed on level ground and on each hill. With a proposal, it then compares the
peak pull, and gives the final drive that puts the rpm back.

### Numbers in a sheet

A number has no commas, and no other mark between its thousands. A weight of one to three digits, a point
and exactly three more, such as `40.000 kg`, is a mistake in the sheet. A point in any other number is a
decimal point, so a torque of `2.100` is 2.1.

### Long titles

The chart's title takes as many lines as it needs. A line has at most 45 characters, where a wide one,
such as a Chinese character or most emoji, counts as two. A longer word is broken. The viewer picks the
font, so a line could still run off the page if its characters averaged over 24.8 pixels, which is more
than a W takes in Arial or DejaVu Sans.

### What the figures leave out

A tire size gives the nominal diameter. A loaded tire rolls a few percent less far, so for closer
speeds, measure one turn on the ground and divide by π. The chart is for steady speed in still air
at sea level, and leaves out wheelspin, rotating mass and the time that a shift takes.

### Saving, warnings and exit codes

`-o` refuses to replace a job sheet, which is any file with a `[present]` line, even if it has mistakes.
Other files are replaced.

The program exits with 1 for a mistake in the sheet, 2 for a wrong option or a sheet that it can't open or
would overwrite, and 3 if it can't save the chart. Warnings go on the chart and to standard error, and it
still exits with 0.
