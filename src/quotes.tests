// Whole sheets from the garage, with all that the command has to print for them.
import server/scenarios { CommandResult, read_file, run_command }
import ./garage {
  Car, SetupColumn, diesel, diesel_setup, hatchback, hatchback_setup, off_roader, off_roader_setup,
  pickup, pickup_setup, roadster, roadster_setup, setup_section,
}
import ./main

fn expect_run(args: Str, sheet: Str, wanted: CommandResult) {
  scenarios.run(main.main, autostart: false, files: [("car.txt", sheet)], () => {
    expect run_command(args, input: if args.contains("car.txt") { "" } else { sheet }) == wanted
  })
}

fn expect_mistake(args: Str, sheet: Str, message: Str) {
  expect_run(args, sheet, CommandResult { exit_code: 1, stderr: "pulling-force: {message}\n" })
}

test "larger wheels, from a file, with the speeds out of order" with scenarios {
  sheet = """
    title: Hatchback: larger wheels
    hills: 5% 20%
    cruise: 130 50 130 km/h
    {hatchback.section()}
    [proposed]
    tire: 225/55R17

    """
  proposed = SetupColumn { ..hatchback_setup, tire: "225/55R17, diameter 679.3 mm" }
  stdout = """
    Hatchback: larger wheels

    Top speed
    On level ground
      Present: 185.6 km/h in 5th at 5,167 rpm, where the force runs out
      Proposed: 186.3 km/h (+0.7) in 4th at 6,083 rpm, where the force runs out
    On 5% hill
      Present: 155.1 km/h in 4th at 5,424 rpm, where the force runs out
      Proposed: 154.7 km/h (−0.4) in 3rd at 6,377 rpm, where the force runs out
    On 20% hill
      Present: 86.8 km/h in 2nd at 5,746 rpm, where the force runs out
      Proposed: 86.3 km/h (−0.5) in 2nd at 5,338 rpm, where the force runs out

    Cruising at 50.0 km/h
    Top gear
      Present: 5th at 1,392 rpm, below the first reading
      Proposed: 5th at 1,300 rpm (−92), below the first reading
    Speedometer
      Present: shows 50.0 km/h
      Proposed: shows 46.7 km/h
    On level ground
      Present: 4th at 1,748 rpm, using 17% of its pull
      Proposed: 4th at 1,633 rpm, using 18% of its pull
    On 5% hill
      Present: 4th at 1,748 rpm, using 60% of its pull
      Proposed: 4th at 1,633 rpm, using 66% of its pull
    On 20% hill
      Present: 2nd at 3,310 rpm, using 80% of its pull
      Proposed: 2nd at 3,091 rpm, using 86% of its pull

    Cruising at 130.0 km/h
    Top gear
      Present: 5th at 3,619 rpm
      Proposed: 5th at 3,380 rpm (−239)
    Speedometer
      Present: shows 130.0 km/h
      Proposed: shows 121.4 km/h
    On level ground
      Present: 5th at 3,619 rpm, using 51% of its pull
      Proposed: 5th at 3,380 rpm, using 55% of its pull
    On 5% hill
      Present: 5th at 3,619 rpm, using 95% of its pull
      Proposed: 4th at 4,246 rpm, using 80% of its pull
    On 20% hill
      Present: Out of reach
      Proposed: Out of reach

    Gearing
    Peak pull
      Present: 6,179 N
      Proposed: 5,771 N (−7%)
    Final drive to match
      Present: 4.06
      Proposed: 4.35

    Shifts
    1st to 2nd
      Present: 53.1 km/h, from 6,400 to 3,515 rpm, at the rev limit
      Proposed: 56.9 km/h, from 6,400 to 3,515 rpm, at the rev limit
    2nd to 3rd
      Present: 96.7 km/h, from 6,400 to 4,267 rpm, at the rev limit
      Proposed: 103.5 km/h, from 6,400 to 4,267 rpm, at the rev limit
    3rd to 4th
      Present: 145.0 km/h, from 6,400 to 5,071 rpm, at the rev limit
      Proposed: 155.3 km/h, from 6,400 to 5,071 rpm, at the rev limit
    4th to 5th
      Present: 183.0 km/h, from 6,400 to 5,095 rpm, at the rev limit
      Proposed: 196.0 km/h, from 6,400 to 5,095 rpm, at the rev limit (above the top speed)

    {setup_section(hatchback_setup, proposed)}

    """
  expect_run("car.txt --text", sheet, CommandResult { stdout })
}

test "taller tires and a shorter final drive, with a gearbox speedometer" with scenarios {
  sheet = """
    title: Off-roader: 35s and 4.56 gears
    units: us
    hills: 6%
    cruise: 65 mph
    speedometer: gearbox
    {off_roader.section()}
    [proposed]
    tire: 35x12.5R17
    final drive: 4.56

    """
  proposed = SetupColumn {
    ..off_roader_setup,
    final_drive: "4.56",
    tire: "35x12.5R17, diameter 35 in",
  }

  stdout = """
    Off-roader: 35s and 4.56 gears

    Top speed
    On level ground
      Present: 111.9 mph in 3rd at 3,838 rpm, where the force runs out
      Proposed: 118.7 mph (+6.8) in 3rd, at the rev limit
    On 6% hill
      Present: 96.6 mph in 2nd, at the rev limit
      Proposed: 95.3 mph (−1.3) in 3rd at 4,175 rpm, where the force runs out

    Cruising at 65.0 mph
    Top gear
      Present: 4th at 1,538 rpm, below the first reading
      Proposed: 4th at 1,964 rpm (+426)
    Speedometer
      Present: shows 65.0 mph
      Proposed: shows 83.0 mph
    On level ground
      Present: 3rd at 2,229 rpm, using 45% of its pull
      Proposed: 4th at 1,964 rpm, using 54% of its pull
    On 6% hill
      Present: 2nd at 3,499 rpm, using 59% of its pull
      Proposed: 3rd at 2,847 rpm, using 74% of its pull

    Gearing
    Peak pull
      Present: 1,513 lbf
      Proposed: 1,932 lbf (+28%)
    Final drive to match
      Present: 3.21
      Proposed: 3.57

    Shifts
    1st to 2nd
      Present: 53.4 mph, from 5,200 to 2,875 rpm, at the rev limit
      Proposed: 41.8 mph, from 5,200 to 2,875 rpm, at the rev limit
    2nd to 3rd
      Present: 96.6 mph, from 5,200 to 3,312 rpm, at the rev limit
      Proposed: 75.6 mph, from 5,200 to 3,312 rpm, at the rev limit
    3rd to 4th
      Present: 151.7 mph, from 5,200 to 3,588 rpm, at the rev limit (above the top speed)
      Proposed: 118.7 mph, from 5,200 to 3,588 rpm, at the rev limit

    {setup_section(off_roader_setup, proposed)}

    """
  expect_run("--text", sheet, CommandResult { stdout })
}

test "a sixth gear, with a speed in mph on a metric chart" with scenarios {
  sheet = """
    hills: none
    cruise: 60 mph
    {hatchback.section()}
    [proposed]
    gears: 3.55 1.95 1.30 1.03 0.82 0.68
    final drive: 4.44

    """
  proposed = SetupColumn {
    ..hatchback_setup,
    gears: "3.55, 1.95, 1.3, 1.03, 0.82, 0.68",
    final_drive: "4.44",
  }

  stdout = """
    Pulling force in every gear

    Top speed
    On level ground
      Present: 185.6 km/h in 5th at 5,167 rpm, where the force runs out
      Proposed: 186.4 km/h (+0.8) in 5th at 5,674 rpm, where the force runs out

    Cruising at 96.6 km/h
    Top gear
      Present: 5th at 2,688 rpm
      Proposed: 6th at 2,438 rpm (−250)
    Speedometer
      Present: shows 96.6 km/h
      Proposed: shows 96.6 km/h
    On level ground
      Present: 5th at 2,688 rpm, using 35% of its pull
      Proposed: 6th at 2,438 rpm, using 40% of its pull

    Gearing
    Peak pull
      Present: 6,179 N
      Proposed: 6,757 N (+9%)
    Final drive to match
      Present: 4.06
      Proposed: 4.90

    Shifts
    1st to 2nd
      Present: 53.1 km/h, from 6,400 to 3,515 rpm, at the rev limit
      Proposed: 48.6 km/h, from 6,400 to 3,515 rpm, at the rev limit
    2nd to 3rd
      Present: 96.7 km/h, from 6,400 to 4,267 rpm, at the rev limit
      Proposed: 88.4 km/h, from 6,400 to 4,267 rpm, at the rev limit
    3rd to 4th
      Present: 145.0 km/h, from 6,400 to 5,071 rpm, at the rev limit
      Proposed: 132.6 km/h, from 6,400 to 5,071 rpm, at the rev limit
    4th to 5th
      Present: 183.0 km/h, from 6,400 to 5,095 rpm, at the rev limit
      Proposed: 167.4 km/h, from 6,400 to 5,095 rpm, at the rev limit
    5th to 6th
      Present: There's no 6th gear
      Proposed: 208.5 km/h, from 6,348 to 5,264 rpm, as 6th pulls harder (above the top speed)

    {setup_section(hatchback_setup, proposed)}

    """
  expect_run("--text", sheet, CommandResult { stdout })
}

test "a short run, with a gap and two equal gears" with scenarios {
  car = Car { ..hatchback, readings: ["3000 155", "4000 160"], gears: "3.55 1.03 1.03" }
  sheet = """
    title: Short run
    hills: none
    cruise: 50 90 140 km/h
    {car.section()}

    """
  present = SetupColumn {
    ..hatchback_setup,
    torque: "peak 160 Nm at 4,000 rpm, measured from 3,000 to 4,000 rpm",
    gears: "3.55, 1.03, 1.03",
  }

  stdout = """
    Short run

    Top speed
    On level ground
      Present: At least 114.4 km/h in 2nd, but the readings stop short of the rev limit

    Cruising at 50.0 km/h
    Top gear
      Present: 3rd at 1,748 rpm, below the first reading
    Speedometer
      Present: shows 50.0 km/h
    On level ground
      Present: No gear holds it

    Cruising at 90.0 km/h
    Top gear
      Present: 3rd at 3,147 rpm
    Speedometer
      Present: shows 90.0 km/h
    On level ground
      Present: 3rd at 3,147 rpm, using 24% of its pull

    Cruising at 140.0 km/h
    Top gear
      Present: 3rd at 4,895 rpm, above the last reading
    Speedometer
      Present: shows 140.0 km/h
    On level ground
      Present: Not known from these readings

    Shifts
    1st to 2nd
      Present: Warning: even from the last reading, 2nd drops the engine to 1,160 rpm, below the first reading at 3,000
    2nd to 3rd
      Present: Warning: 3rd is no taller than 2nd, so check the ratios and their order

    {setup_section(present)}

    """
  stderr = """
    pulling-force: warning: present 1→2: even from the last reading, 2nd drops the engine to 1,160 rpm, below the first reading at 3,000
    pulling-force: warning: present 2→3: 3rd is no taller than 2nd, so check the ratios and their order

    """
  expect_run("--text", sheet, CommandResult { stdout, stderr })
}

test "a flat spot that keeps the car from a speed that it could hold" with scenarios {
  car = Car {
    ..hatchback,
    readings: ["1500 110", "3000 120", "4000 40", "5000 170", "6000 160"],
    rev_limit: "6000",
    gears: "3.55 1.40",
  }

  sheet = """
    title: Flat spot
    hills: 12%
    cruise: 110 km/h
    {car.section()}

    """
  present = SetupColumn {
    ..hatchback_setup,
    torque: "peak 170 Nm at 5,000 rpm, measured from 1,500 to 6,000 rpm",
    rev_limit: "6,000 rpm",
    gears: "3.55, 1.4",
  }

  stdout = """
    Flat spot

    Top speed
    On level ground
      Present: 126.2 km/h in 2nd, at the rev limit
    On 12% hill
      Present: 64.5 km/h in 2nd at 3,067 rpm, where the force runs out

    Cruising at 110.0 km/h
    Top gear
      Present: 2nd at 5,228 rpm
    Speedometer
      Present: shows 110.0 km/h
    On level ground
      Present: 2nd at 5,228 rpm, using 22% of its pull
    On 12% hill
      Present: Out of reach

    Shifts
    1st to 2nd
      Present: 32.8 km/h, from 3,956 to 1,560 rpm, as 2nd pulls harder (but 1st catches up again later)

    {setup_section(present)}

    """
  expect_run("--text", sheet, CommandResult { stdout })
}

test "a spike that only a gear out of reach can use" with scenarios {
  sheet = """
    title: One spike
    hills: 100%
    [present]
    torque: Nm
    1000 0
    3002 0
    3003 200
    3004 0
    6000 0
    rev limit: 6000
    gears: 9 1
    final drive: 4
    tire: 600 mm
    weight: 4000 kg
    drag coefficient: 0.3
    frontal area: 2 m2

    """
  present = SetupColumn {
    torque: "peak 200 Nm at 3,003 rpm, measured from 1,000 to 6,000 rpm",
    rev_limit: "6,000 rpm",
    gears: "9, 1",
    final_drive: "4",
    tire: "600 mm, diameter 600 mm",
    weight: "4,000 kg",
    drag: "coefficient 0.3, frontal area 2 m²",
  }

  stdout = """
    One spike

    Top speed
    On level ground
      Present: Out of reach
    On 100% hill
      Present: No gear can hold any speed

    Shifts
    1st to 2nd
      Present: Warning: even from the rev limit, 2nd drops the engine to 666 rpm, below the first reading at 1,000

    {setup_section(present)}

    """
  stderr = """
    pulling-force: warning: present 1→2: even from the rev limit, 2nd drops the engine to 666 rpm, below the first reading at 1,000

    """
  expect_run("--text", sheet, CommandResult { stdout, stderr })
}

test "cruising speeds without a unit are refused" with scenarios {
  expect_mistake(
    "--text",
    "cruise: 100 130\n{hatchback.section()}\n",
    "line 1: cruise: must end with mph or km/h",
  )
}

test "a cruising speed above 500 is refused" with scenarios {
  expect_mistake(
    "",
    "cruise: 100 501 km/h\n{hatchback.section()}\n",
    `line 1: cruise: expected a whole number from 1 to 500, but found "501"`,
  )
}

test "a roadster's shifts go to the nearest marks, in both setups" with scenarios {
  sheet = """
    title: Roadster
    hills: none
    tachometer: 250
    {roadster.section()}
    [proposed]
    final drive: 4.78

    """
  proposed = SetupColumn { ..roadster_setup, final_drive: "4.78" }
  stdout = """
    Roadster

    Top speed
    On level ground
      Present: 197.6 km/h in 6th at 5,550 rpm, where the force runs out
      Proposed: 187.8 km/h (−9.8) in 6th at 6,946 rpm, where the force runs out

    Shifts
    1st to 2nd
      Present: 56.5 km/h, from 7,101 to 4,287 rpm, as 2nd pulls harder
      Proposed: 42.9 km/h, from 7,101 to 4,287 rpm, as 2nd pulls harder
    2nd to 3rd
      Present: 87.6 km/h, from 6,649 to 4,833 rpm, as 3rd pulls harder
      Proposed: 66.5 km/h, from 6,649 to 4,833 rpm, as 3rd pulls harder
    3rd to 4th
      Present: 118.3 km/h, from 6,524 to 4,982 rpm, as 4th pulls harder
      Proposed: 89.8 km/h, from 6,524 to 4,982 rpm, as 4th pulls harder
    4th to 5th
      Present: 152.6 km/h, from 6,427 to 5,101 rpm, as 5th pulls harder
      Proposed: 115.9 km/h, from 6,427 to 5,101 rpm, as 5th pulls harder
    5th to 6th
      Present: 187.8 km/h, from 6,278 to 5,274 rpm, as 6th pulls harder
      Proposed: 142.6 km/h, from 6,278 to 5,274 rpm, as 6th pulls harder

    By the tachometer
    1st to 2nd
      Present: Shift at 7,000 rpm (55.7 km/h), dropping to 4,226 rpm
      Proposed: Shift at 7,000 rpm (42.3 km/h), dropping to 4,226 rpm
    2nd to 3rd
      Present: Shift at 6,750 rpm (88.9 km/h), dropping to 4,906 rpm
      Proposed: Shift at 6,750 rpm (67.5 km/h), dropping to 4,906 rpm
    3rd to 4th
      Present: Shift at 6,500 rpm (117.8 km/h), dropping to 4,964 rpm
      Proposed: Shift at 6,500 rpm (89.5 km/h), dropping to 4,964 rpm
    4th to 5th
      Present: Shift at 6,500 rpm (154.3 km/h), dropping to 5,159 rpm
      Proposed: Shift at 6,500 rpm (117.2 km/h), dropping to 5,159 rpm
    5th to 6th
      Present: Shift at 6,250 rpm (186.9 km/h), dropping to 5,250 rpm
      Proposed: Shift at 6,250 rpm (142.0 km/h), dropping to 5,250 rpm

    {setup_section(roadster_setup, proposed)}

    """
  expect_run("car.txt --text", sheet, CommandResult { stdout })
}

test "a pickup's shifts by the tachometer are in mph, and its warning is printed once"
    with scenarios {
  sheet = """
    title: Pickup
    units: us
    hills: none
    tachometer: 100 rpm
    {pickup.section()}

    """
  stdout = """
    Pickup

    Top speed
    On level ground
      Present: 101.8 mph in 6th at 2,949 rpm, where the force runs out

    Shifts
    1st to 2nd
      Present: Warning: even from the last reading, 2nd drops the engine to 1,592 rpm, below the first reading at 1,700
    2nd to 3rd
      Present: 25.4 mph, from 2,962 to 1,955 rpm, as 3rd pulls harder
    3rd to 4th
      Present: 38.3 mph, from 2,950 to 1,992 rpm, as 4th pulls harder
    4th to 5th
      Present: 55.4 mph, from 2,878 to 2,197 rpm, as 5th pulls harder
    5th to 6th
      Present: 73.3 mph, from 2,908 to 2,123 rpm, as 6th pulls harder

    By the tachometer
    1st to 2nd
      Present: No shift
    2nd to 3rd
      Present: Shift at 3,000 rpm (25.7 mph), dropping to 1,980 rpm
    3rd to 4th
      Present: Shift at 2,900 rpm (37.7 mph), dropping to 1,958 rpm
    4th to 5th
      Present: Shift at 2,900 rpm (55.8 mph), dropping to 2,214 rpm
    5th to 6th
      Present: Shift at 2,900 rpm (73.1 mph), dropping to 2,117 rpm

    {setup_section(pickup_setup)}

    """
  stderr = """
    pulling-force: warning: present 1→2: even from the last reading, 2nd drops the engine to 1,592 rpm, below the first reading at 1,700

    """
  expect_run("--text", sheet, CommandResult { stdout, stderr })
}

test "a sixth gear gets a row by the tachometer, which is above the top speed too" with scenarios {
  sheet = """
    title: Hatchback: a sixth gear
    hills: none
    cruise: 130 km/h
    tachometer: 200
    {hatchback.section()}
    [proposed]
    gears: 3.55 1.95 1.30 1.03 0.82 0.68

    """
  proposed = SetupColumn { ..hatchback_setup, gears: "3.55, 1.95, 1.3, 1.03, 0.82, 0.68" }
  stdout = """
    Hatchback: a sixth gear

    Top speed
    On level ground
      Present: 185.6 km/h in 5th at 5,167 rpm, where the force runs out
      Proposed: 185.6 km/h (no change) in 5th at 5,167 rpm, where the force runs out

    Cruising at 130.0 km/h
    Top gear
      Present: 5th at 3,619 rpm
      Proposed: 6th at 3,001 rpm (−618)
    Speedometer
      Present: shows 130.0 km/h
      Proposed: shows 130.0 km/h
    On level ground
      Present: 5th at 3,619 rpm, using 51% of its pull
      Proposed: 6th at 3,001 rpm, using 62% of its pull

    Gearing
    Peak pull
      Present: 6,179 N
      Proposed: 6,179 N (no change)
    Final drive to match
      Present: 4.06
      Proposed: 4.90

    Shifts
    1st to 2nd
      Present: 53.1 km/h, from 6,400 to 3,515 rpm, at the rev limit
      Proposed: 53.1 km/h, from 6,400 to 3,515 rpm, at the rev limit
    2nd to 3rd
      Present: 96.7 km/h, from 6,400 to 4,267 rpm, at the rev limit
      Proposed: 96.7 km/h, from 6,400 to 4,267 rpm, at the rev limit
    3rd to 4th
      Present: 145.0 km/h, from 6,400 to 5,071 rpm, at the rev limit
      Proposed: 145.0 km/h, from 6,400 to 5,071 rpm, at the rev limit
    4th to 5th
      Present: 183.0 km/h, from 6,400 to 5,095 rpm, at the rev limit
      Proposed: 183.0 km/h, from 6,400 to 5,095 rpm, at the rev limit
    5th to 6th
      Present: There's no 6th gear
      Proposed: 228.0 km/h, from 6,348 to 5,264 rpm, as 6th pulls harder (above the top speed)

    By the tachometer
    1st to 2nd
      Present: Shift at 6,400 rpm (53.1 km/h), dropping to 3,515 rpm
      Proposed: Shift at 6,400 rpm (53.1 km/h), dropping to 3,515 rpm
    2nd to 3rd
      Present: Shift at 6,400 rpm (96.7 km/h), dropping to 4,267 rpm
      Proposed: Shift at 6,400 rpm (96.7 km/h), dropping to 4,267 rpm
    3rd to 4th
      Present: Shift at 6,400 rpm (145.0 km/h), dropping to 5,071 rpm
      Proposed: Shift at 6,400 rpm (145.0 km/h), dropping to 5,071 rpm
    4th to 5th
      Present: Shift at 6,400 rpm (183.0 km/h), dropping to 5,095 rpm
      Proposed: Shift at 6,400 rpm (183.0 km/h), dropping to 5,095 rpm
    5th to 6th
      Present: There's no 6th gear
      Proposed: Shift at 6,200 rpm (222.7 km/h), dropping to 5,141 rpm (above the top speed)

    {setup_section(hatchback_setup, proposed)}

    """
  expect_run("--text", sheet, CommandResult { stdout })
}

test "a ratio that's entered twice gets no shift by the tachometer" with scenarios {
  car = Car { ..hatchback, gears: "3.55 1.95 1.95" }
  sheet = """
    title: A ratio entered twice
    hills: none
    tachometer: 1000
    {car.section()}

    """
  present = SetupColumn { ..hatchback_setup, gears: "3.55, 1.95, 1.95" }
  stdout = """
    A ratio entered twice

    Top speed
    On level ground
      Present: 96.7 km/h in 2nd, at the rev limit

    Shifts
    1st to 2nd
      Present: 53.1 km/h, from 6,400 to 3,515 rpm, at the rev limit
    2nd to 3rd
      Present: Warning: 3rd is no taller than 2nd, so check the ratios and their order

    By the tachometer
    1st to 2nd
      Present: Shift at 6,000 rpm (49.8 km/h), dropping to 3,296 rpm
    2nd to 3rd
      Present: No shift

    {setup_section(present)}

    """
  stderr = """
    pulling-force: warning: present 2→3: 3rd is no taller than 2nd, so check the ratios and their order

    """
  expect_run("--text", sheet, CommandResult { stdout, stderr })
}

test "one gear gets no section for the tachometer" with scenarios {
  car = Car { ..hatchback, gears: "1.30" }
  sheet = """
    title: One gear
    hills: none
    tachometer: 10
    {car.section()}

    """
  present = SetupColumn { ..hatchback_setup, gears: "1.3" }
  stdout = """
    One gear

    Top speed
    On level ground
      Present: 145.0 km/h in 1st, at the rev limit

    {setup_section(present)}

    """
  expect_run("--text", sheet, CommandResult { stdout })
}

test "marks that are 9 rpm apart are refused" with scenarios {
  expect_mistake(
    "--text",
    "tachometer: 9\n{hatchback.section()}\n",
    `line 1: tachometer: expected a whole number of rpm from 10 to 1000, but found "9"`,
  )
}

test "marks that are 1,001 rpm apart are refused" with scenarios {
  expect_mistake(
    "",
    "tachometer: 1001\n{hatchback.section()}\n",
    `line 1: tachometer: expected a whole number of rpm from 10 to 1000, but found "1001"`,
  )
}

test "marks that aren't a whole number apart are refused" with scenarios {
  expect_mistake(
    "--text",
    "tachometer: 250.5\n{hatchback.section()}\n",
    `line 1: tachometer: expected a whole number of rpm from 10 to 1000, but found "250.5"`,
  )
}

test "a run that stops early gives lower bounds, and no change between them" with scenarios {
  car = Car { ..hatchback, readings: ["1500 120", "3000 155", "4500 160"] }
  sheet = """
    title: Hatchback: larger wheels
    hills: 5%
    cruise: 150 km/h
    {car.section()}
    [proposed]
    tire: 225/55R17

    """
  present = SetupColumn {
    ..hatchback_setup,
    torque: "peak 160 Nm at 4,500 rpm, measured from 1,500 to 4,500 rpm",
  }

  proposed = SetupColumn { ..present, tire: "225/55R17, diameter 679.3 mm" }
  stdout = """
    Hatchback: larger wheels

    Top speed
    On level ground
      Present: At least 161.7 km/h in 5th, but the readings stop short of the rev limit
      Proposed: At least 173.1 km/h in 5th, but the readings stop short of the rev limit
    On 5% hill
      Present: At least 139.8 km/h in 5th, but the readings stop short of the rev limit
      Proposed: At least 137.8 km/h in 4th, but the readings stop short of the rev limit

    Cruising at 150.0 km/h
    Top gear
      Present: 5th at 4,175 rpm
      Proposed: 5th at 3,900 rpm (−275)
    Speedometer
      Present: shows 150.0 km/h
      Proposed: shows 140.1 km/h
    On level ground
      Present: 5th at 4,175 rpm, using 64% of its pull
      Proposed: 5th at 3,900 rpm, using 69% of its pull
    On 5% hill
      Present: Not known from these readings
      Proposed: Not known from these readings

    Gearing
    Peak pull
      Present: 6,179 N
      Proposed: 5,771 N (−7%)
    Final drive to match
      Present: 4.06
      Proposed: 4.35

    Shifts
    1st to 2nd
      Present: 37.3 km/h, from 4,500 to 2,472 rpm, at the last reading
      Proposed: 40.0 km/h, from 4,500 to 2,472 rpm, at the last reading
    2nd to 3rd
      Present: 68.0 km/h, from 4,500 to 3,000 rpm, at the last reading
      Proposed: 72.8 km/h, from 4,500 to 3,000 rpm, at the last reading
    3rd to 4th
      Present: 102.0 km/h, from 4,500 to 3,565 rpm, at the last reading
      Proposed: 109.2 km/h, from 4,500 to 3,565 rpm, at the last reading
    4th to 5th
      Present: 128.7 km/h, from 4,500 to 3,583 rpm, at the last reading
      Proposed: 137.8 km/h, from 4,500 to 3,583 rpm, at the last reading

    {setup_section(present, proposed)}

    """
  expect_run("--text", sheet, CommandResult { stdout })
}

test "each grade's top speed is a lower bound or not, in each setup" with scenarios {
  car = Car { ..roadster, readings: roadster.readings[..10] }
  sheet = """
    title: Roadster: measured to 6,000 rpm
    units: us
    hills: 4% 12% 14%
    cruise: 110 mph
    {car.section()}
    [proposed]
    final drive: 3.91

    """
  present = SetupColumn {
    ..roadster_setup,
    torque: "peak 121 lb-ft at 4,500 rpm, measured from 1,500 to 6,000 rpm",
    tire: "195/50R15, diameter 22.7 in",
    weight: "2,601.5 lb",
    drag: "coefficient 0.38, frontal area 18.84 ft²",
  }

  proposed = SetupColumn { ..present, final_drive: "3.91" }
  stdout = """
    Roadster: measured to 6,000 rpm

    Top speed
    On level ground
      Present: At least 122.8 mph in 6th, but the readings stop short of the rev limit
      Proposed: At least 123.0 mph in 6th, but the readings stop short of the rev limit
    On 4% hill
      Present: 108.3 mph in 5th at 5,825 rpm, where the force runs out
      Proposed: At least 106.8 mph in 6th, but the readings stop short of the rev limit
    On 12% hill
      Present: 81.5 mph in 4th at 5,525 rpm, where the force runs out
      Proposed: 81.7 mph (+0.2) in 4th at 5,970 rpm, where the force runs out
    On 14% hill
      Present: At least 73.1 mph in 4th, but the readings stop short of the rev limit
      Proposed: 75.9 mph in 4th at 5,540 rpm, where the force runs out

    Cruising at 110.0 mph
    Top gear
      Present: 6th at 4,972 rpm
      Proposed: 6th at 5,355 rpm (+383)
    Speedometer
      Present: shows 110.0 mph
      Proposed: shows 110.0 mph
    On level ground
      Present: 6th at 4,972 rpm, using 78% of its pull
      Proposed: 6th at 5,355 rpm, using 75% of its pull
    On 4% hill
      Present: Out of reach
      Proposed: Not known from these readings
    On 12% hill
      Present: Out of reach
      Proposed: Out of reach
    On 14% hill
      Present: Not known from these readings
      Proposed: Out of reach

    Gearing
    Peak pull
      Present: 1,485 lbf
      Proposed: 1,600 lbf (+8%)
    Final drive to match
      Present: 3.63
      Proposed: 3.63

    Shifts
    1st to 2nd
      Present: 29.7 mph, from 6,000 to 3,622 rpm, at the last reading
      Proposed: 27.5 mph, from 6,000 to 3,622 rpm, at the last reading
    2nd to 3rd
      Present: 49.1 mph, from 6,000 to 4,361 rpm, at the last reading
      Proposed: 45.6 mph, from 6,000 to 4,361 rpm, at the last reading
    3rd to 4th
      Present: 67.6 mph, from 6,000 to 4,582 rpm, at the last reading
      Proposed: 62.7 mph, from 6,000 to 4,582 rpm, at the last reading
    4th to 5th
      Present: 88.5 mph, from 6,000 to 4,762 rpm, at the last reading
      Proposed: 82.2 mph, from 6,000 to 4,762 rpm, at the last reading
    5th to 6th
      Present: 111.5 mph, from 6,000 to 5,040 rpm, at the last reading
      Proposed: 103.5 mph, from 6,000 to 5,040 rpm, at the last reading

    {setup_section(present, proposed)}

    """
  expect_run("--text", sheet, CommandResult { stdout })
}

test "a shift isn't moved up to a mark that its gear can't reach" with scenarios {
  car = Car { ..roadster, drag_coefficient: "0.40" }
  sheet = """
    title: Roadster
    hills: none
    tachometer: 500
    {car.section()}

    """
  present = SetupColumn { ..roadster_setup, drag: "coefficient 0.4, frontal area 1.75 m²" }
  stdout = """
    Roadster

    Top speed
    On level ground
      Present: 194.0 km/h in 6th at 5,449 rpm, where the force runs out

    Shifts
    1st to 2nd
      Present: 56.5 km/h, from 7,101 to 4,287 rpm, as 2nd pulls harder
    2nd to 3rd
      Present: 87.6 km/h, from 6,649 to 4,833 rpm, as 3rd pulls harder
    3rd to 4th
      Present: 118.3 km/h, from 6,524 to 4,982 rpm, as 4th pulls harder
    4th to 5th
      Present: 152.6 km/h, from 6,427 to 5,101 rpm, as 5th pulls harder
    5th to 6th
      Present: 187.8 km/h, from 6,278 to 5,274 rpm, as 6th pulls harder

    By the tachometer
    1st to 2nd
      Present: Shift at 7,000 rpm (55.7 km/h), dropping to 4,226 rpm
    2nd to 3rd
      Present: Shift at 6,500 rpm (85.6 km/h), dropping to 4,725 rpm
    3rd to 4th
      Present: Shift at 6,500 rpm (117.8 km/h), dropping to 4,964 rpm
    4th to 5th
      Present: Shift at 6,500 rpm (154.3 km/h), dropping to 5,159 rpm
    5th to 6th
      Present: Shift at 6,000 rpm (179.5 km/h), dropping to 5,040 rpm

    {setup_section(present)}

    """
  expect_run("--text", sheet, CommandResult { stdout })
}

test "a governed diesel isn't shifted at the mark where it has no torque" with scenarios {
  sheet = """
    title: Governed diesel
    hills: none
    tachometer: 500
    {diesel.section()}

    """
  stdout = """
    Governed diesel

    Top speed
    On level ground
      Present: 77.7 km/h in 5th at 1,950 rpm, where the force runs out

    Shifts
    1st to 2nd
      Present: 12.5 km/h, from 1,884 to 1,099 rpm, as 2nd pulls harder
    2nd to 3rd
      Present: 21.5 km/h, from 1,888 to 1,079 rpm, as 3rd pulls harder
    3rd to 4th
      Present: 36.8 km/h, from 1,846 to 1,292 rpm, as 4th pulls harder
    4th to 5th
      Present: 52.4 km/h, from 1,841 to 1,315 rpm, as 5th pulls harder

    By the tachometer
    1st to 2nd
      Present: Shift at 1,884 rpm (12.5 km/h), dropping to 1,099 rpm
    2nd to 3rd
      Present: Shift at 1,888 rpm (21.5 km/h), dropping to 1,079 rpm
    3rd to 4th
      Present: Shift at 1,500 rpm (29.9 km/h), dropping to 1,050 rpm
    4th to 5th
      Present: Shift at 1,500 rpm (42.7 km/h), dropping to 1,071 rpm

    {setup_section(diesel_setup)}

    """
  expect_run("--text", sheet, CommandResult { stdout })
}

const one_gear = Car { ..hatchback, gears: "1.30" }

const one_gear_sheet = """
  title: One gear
  hills: none
  {one_gear.section()}

  """

const one_gear_quote = """
  One gear

  Top speed
  On level ground
    Present: 145.0 km/h in 1st, at the rev limit

  {setup_section(SetupColumn { ..hatchback_setup, gears: "1.3" })}

  """

test "a sheet that's changed on its way through a pipe isn't overwritten" with scenarios {
  scenarios.run(main.main, autostart: false, files: [("car.txt", one_gear_sheet)], () => {
    stderr = "pulling-force: \"car.txt\" is a job sheet, and saving would overwrite it\n"
    expect run_command("--text -o car.txt", input: "tachometer: 250\n{one_gear_sheet}")
      == CommandResult { exit_code: 2, stderr }
    expect read_file("car.txt") == one_gear_sheet
    expect run_command("car.txt --text") == CommandResult { stdout: one_gear_quote }
  })
}

test "a weight with a point between the thousands is refused" with scenarios {
  expect_mistake(
    "--text",
    Car { ..hatchback, weight: "40.000 kg" }.section(),
    `line 11: weight: put no mark between the thousands, since "40.000" could be read in two ways`,
  )
}

test "other numbers may have three decimals, and an older quote is replaced" with scenarios {
  sheet = one_gear_sheet.replace("3000 155", "3000 155.125").replace("1250 kg", "1250.500 kg")
  scenarios.run(main.main, autostart: false, files: [("quote.txt", one_gear_quote)], () => {
    expect run_command("--text -o quote.txt", input: sheet) == CommandResult {}
    expect read_file("quote.txt") == one_gear_quote.replace("1,250 kg", "1,250.5 kg")
  })
}
