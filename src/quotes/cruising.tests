// Quotes with cruising speeds.
import server/scenarios { CommandResult }
import ./command { expect_run }
import ./garage {
  Car, SetupColumn, hatchback, hatchback_setup, off_roader, off_roader_setup, setup_section,
}

test "larger wheels, from a file, with the speeds out of order" with scenarios {
  sheet = """
    title: Hatchback: larger wheels
    hills: 5% 20%
    cruise: 130 50 130 km/h
    {hatchback.section()}
    [proposed]
    tire: 225/55R17

    """
  proposed = SetupColumn { ..hatchback_setup, tire: "225/55R17, diameter 679.3 mm" }
  stdout = """
    Hatchback: larger wheels

    Top speed
    On level ground
      Present: 185.6 km/h in 5th at 5,167 rpm, where the force runs out
      Proposed: 186.3 km/h (+0.7) in 4th at 6,083 rpm, where the force runs out
    On 5% hill
      Present: 155.1 km/h in 4th at 5,424 rpm, where the force runs out
      Proposed: 154.7 km/h (−0.4) in 3rd at 6,377 rpm, where the force runs out
    On 20% hill
      Present: 86.8 km/h in 2nd at 5,746 rpm, where the force runs out
      Proposed: 86.3 km/h (−0.5) in 2nd at 5,338 rpm, where the force runs out

    Cruising at 50.0 km/h
    Top gear
      Present: 5th at 1,392 rpm, below the first reading
      Proposed: 5th at 1,300 rpm (−92), below the first reading
    Speedometer
      Present: shows 50.0 km/h
      Proposed: shows 46.7 km/h
    On level ground
      Present: 4th at 1,748 rpm, using 17% of its pull
      Proposed: 4th at 1,633 rpm, using 18% of its pull
    On 5% hill
      Present: 4th at 1,748 rpm, using 60% of its pull
      Proposed: 4th at 1,633 rpm, using 66% of its pull
    On 20% hill
      Present: 2nd at 3,310 rpm, using 80% of its pull
      Proposed: 2nd at 3,091 rpm, using 86% of its pull

    Cruising at 130.0 km/h
    Top gear
      Present: 5th at 3,619 rpm
      Proposed: 5th at 3,380 rpm (−239)
    Speedometer
      Present: shows 130.0 km/h
      Proposed: shows 121.4 km/h
    On level ground
      Present: 5th at 3,619 rpm, using 51% of its pull
      Proposed: 5th at 3,380 rpm, using 55% of its pull
    On 5% hill
      Present: 5th at 3,619 rpm, using 95% of its pull
      Proposed: 4th at 4,246 rpm, using 80% of its pull
    On 20% hill
      Present: Out of reach
      Proposed: Out of reach

    Gearing
    Peak pull
      Present: 6,179 N
      Proposed: 5,771 N (−7%)
    Final drive to match
      Present: 4.06
      Proposed: 4.35

    Shifts
    1st to 2nd
      Present: 53.1 km/h, from 6,400 to 3,515 rpm, at the rev limit
      Proposed: 56.9 km/h, from 6,400 to 3,515 rpm, at the rev limit
    2nd to 3rd
      Present: 96.7 km/h, from 6,400 to 4,267 rpm, at the rev limit
      Proposed: 103.5 km/h, from 6,400 to 4,267 rpm, at the rev limit
    3rd to 4th
      Present: 145.0 km/h, from 6,400 to 5,071 rpm, at the rev limit
      Proposed: 155.3 km/h, from 6,400 to 5,071 rpm, at the rev limit
    4th to 5th
      Present: 183.0 km/h, from 6,400 to 5,095 rpm, at the rev limit
      Proposed: 196.0 km/h, from 6,400 to 5,095 rpm, at the rev limit (above the top speed)

    {setup_section(hatchback_setup, proposed)}

    """
  expect_run("car.txt --text", sheet, CommandResult { stdout })
}

test "taller tires and a shorter final drive, with a gearbox speedometer" with scenarios {
  sheet = """
    title: Off-roader: 35s and 4.56 gears
    units: us
    hills: 6%
    cruise: 65 mph
    speedometer: gearbox
    {off_roader.section()}
    [proposed]
    tire: 35x12.5R17
    final drive: 4.56

    """
  proposed = SetupColumn {
    ..off_roader_setup,
    final_drive: "4.56",
    tire: "35x12.5R17, diameter 35 in",
  }

  stdout = """
    Off-roader: 35s and 4.56 gears

    Top speed
    On level ground
      Present: 111.9 mph in 3rd at 3,838 rpm, where the force runs out
      Proposed: 118.7 mph (+6.8) in 3rd, at the rev limit
    On 6% hill
      Present: 96.6 mph in 2nd, at the rev limit
      Proposed: 95.3 mph (−1.3) in 3rd at 4,175 rpm, where the force runs out

    Cruising at 65.0 mph
    Top gear
      Present: 4th at 1,538 rpm, below the first reading
      Proposed: 4th at 1,964 rpm (+426)
    Speedometer
      Present: shows 65.0 mph
      Proposed: shows 83.0 mph
    On level ground
      Present: 3rd at 2,229 rpm, using 45% of its pull
      Proposed: 4th at 1,964 rpm, using 54% of its pull
    On 6% hill
      Present: 2nd at 3,499 rpm, using 59% of its pull
      Proposed: 3rd at 2,847 rpm, using 74% of its pull

    Gearing
    Peak pull
      Present: 1,513 lbf
      Proposed: 1,932 lbf (+28%)
    Final drive to match
      Present: 3.21
      Proposed: 3.57

    Shifts
    1st to 2nd
      Present: 53.4 mph, from 5,200 to 2,875 rpm, at the rev limit
      Proposed: 41.8 mph, from 5,200 to 2,875 rpm, at the rev limit
    2nd to 3rd
      Present: 96.6 mph, from 5,200 to 3,312 rpm, at the rev limit
      Proposed: 75.6 mph, from 5,200 to 3,312 rpm, at the rev limit
    3rd to 4th
      Present: 151.7 mph, from 5,200 to 3,588 rpm, at the rev limit (above the top speed)
      Proposed: 118.7 mph, from 5,200 to 3,588 rpm, at the rev limit

    {setup_section(off_roader_setup, proposed)}

    """
  expect_run("--text", sheet, CommandResult { stdout })
}

test "a sixth gear, with a speed in mph on a metric chart" with scenarios {
  sheet = """
    hills: none
    cruise: 60 mph
    {hatchback.section()}
    [proposed]
    gears: 3.55 1.95 1.30 1.03 0.82 0.68
    final drive: 4.44

    """
  proposed = SetupColumn {
    ..hatchback_setup,
    gears: "3.55, 1.95, 1.3, 1.03, 0.82, 0.68",
    final_drive: "4.44",
  }

  stdout = """
    Pulling force in every gear

    Top speed
    On level ground
      Present: 185.6 km/h in 5th at 5,167 rpm, where the force runs out
      Proposed: 186.4 km/h (+0.8) in 5th at 5,674 rpm, where the force runs out

    Cruising at 96.6 km/h
    Top gear
      Present: 5th at 2,688 rpm
      Proposed: 6th at 2,438 rpm (−250)
    Speedometer
      Present: shows 96.6 km/h
      Proposed: shows 96.6 km/h
    On level ground
      Present: 5th at 2,688 rpm, using 35% of its pull
      Proposed: 6th at 2,438 rpm, using 40% of its pull

    Gearing
    Peak pull
      Present: 6,179 N
      Proposed: 6,757 N (+9%)
    Final drive to match
      Present: 4.06
      Proposed: 4.90

    Shifts
    1st to 2nd
      Present: 53.1 km/h, from 6,400 to 3,515 rpm, at the rev limit
      Proposed: 48.6 km/h, from 6,400 to 3,515 rpm, at the rev limit
    2nd to 3rd
      Present: 96.7 km/h, from 6,400 to 4,267 rpm, at the rev limit
      Proposed: 88.4 km/h, from 6,400 to 4,267 rpm, at the rev limit
    3rd to 4th
      Present: 145.0 km/h, from 6,400 to 5,071 rpm, at the rev limit
      Proposed: 132.6 km/h, from 6,400 to 5,071 rpm, at the rev limit
    4th to 5th
      Present: 183.0 km/h, from 6,400 to 5,095 rpm, at the rev limit
      Proposed: 167.4 km/h, from 6,400 to 5,095 rpm, at the rev limit
    5th to 6th
      Present: There's no 6th gear
      Proposed: 208.5 km/h, from 6,348 to 5,264 rpm, as 6th pulls harder (above the top speed)

    {setup_section(hatchback_setup, proposed)}

    """
  expect_run("--text", sheet, CommandResult { stdout })
}

test "a short run, with a gap and two equal gears" with scenarios {
  car = Car { ..hatchback, readings: ["3000 155", "4000 160"], gears: "3.55 1.03 1.03" }
  sheet = """
    title: Short run
    hills: none
    cruise: 50 90 140 km/h
    {car.section()}

    """
  present = SetupColumn {
    ..hatchback_setup,
    torque: "peak 160 Nm at 4,000 rpm, measured from 3,000 to 4,000 rpm",
    gears: "3.55, 1.03, 1.03",
  }

  stdout = """
    Short run

    Top speed
    On level ground
      Present: At least 114.4 km/h in 2nd, but the readings stop short of the rev limit

    Cruising at 50.0 km/h
    Top gear
      Present: 3rd at 1,748 rpm, below the first reading
    Speedometer
      Present: shows 50.0 km/h
    On level ground
      Present: No gear holds it

    Cruising at 90.0 km/h
    Top gear
      Present: 3rd at 3,147 rpm
    Speedometer
      Present: shows 90.0 km/h
    On level ground
      Present: 3rd at 3,147 rpm, using 24% of its pull

    Cruising at 140.0 km/h
    Top gear
      Present: 3rd at 4,895 rpm, above the last reading
    Speedometer
      Present: shows 140.0 km/h
    On level ground
      Present: Not known from these readings

    Shifts
    1st to 2nd
      Present: Warning: even from the last reading, 2nd drops the engine to 1,160 rpm, below the first reading at 3,000
    2nd to 3rd
      Present: Warning: 3rd is no taller than 2nd, so check the ratios and their order

    {setup_section(present)}

    """
  stderr = """
    pulling-force: warning: present 1→2: even from the last reading, 2nd drops the engine to 1,160 rpm, below the first reading at 3,000
    pulling-force: warning: present 2→3: 3rd is no taller than 2nd, so check the ratios and their order

    """
  expect_run("--text", sheet, CommandResult { stdout, stderr })
}

test "a flat spot that keeps the car from a speed that it could hold" with scenarios {
  car = Car {
    ..hatchback,
    readings: ["1500 110", "3000 120", "4000 40", "5000 170", "6000 160"],
    rev_limit: "6000",
    gears: "3.55 1.40",
  }

  sheet = """
    title: Flat spot
    hills: 12%
    cruise: 110 km/h
    {car.section()}

    """
  present = SetupColumn {
    ..hatchback_setup,
    torque: "peak 170 Nm at 5,000 rpm, measured from 1,500 to 6,000 rpm",
    rev_limit: "6,000 rpm",
    gears: "3.55, 1.4",
  }

  stdout = """
    Flat spot

    Top speed
    On level ground
      Present: 126.2 km/h in 2nd, at the rev limit
    On 12% hill
      Present: 64.5 km/h in 2nd at 3,067 rpm, where the force runs out

    Cruising at 110.0 km/h
    Top gear
      Present: 2nd at 5,228 rpm
    Speedometer
      Present: shows 110.0 km/h
    On level ground
      Present: 2nd at 5,228 rpm, using 22% of its pull
    On 12% hill
      Present: Out of reach

    Shifts
    1st to 2nd
      Present: 32.8 km/h, from 3,956 to 1,560 rpm, as 2nd pulls harder (but 1st catches up again later)

    {setup_section(present)}

    """
  expect_run("--text", sheet, CommandResult { stdout })
}

test "an engine swap, in another unit and with a gear fewer" with scenarios {
  sheet = """
    title: Engine swap
    hills: 7%
    cruise: 120 180 km/h
    {hatchback.section()}
    [proposed]
    torque: lb-ft
    1500 140
    3500 190
    5500 150
    rev limit: 5200 rpm
    gears: 2.9 1.7 1.2 0.9
    tire: 25 in
    efficiency: 80%
    rolling resistance: 0.015

    """
  proposed = SetupColumn {
    ..hatchback_setup,
    torque: "peak 257.6 Nm at 3,500 rpm, measured from 1,500 to 5,500 rpm",
    rev_limit: "5,200 rpm",
    gears: "2.9, 1.7, 1.2, 0.9",
    tire: "25 in, diameter 635 mm",
    losses: "driveline efficiency 80%, rolling resistance 0.015",
  }

  stdout = """
    Engine swap

    Top speed
    On level ground
      Present: 185.6 km/h in 5th at 5,167 rpm, where the force runs out
      Proposed: 170.3 km/h (−15.3) in 4th, at the rev limit
    On 7% hill
      Present: 143.1 km/h in 3rd at 6,317 rpm, where the force runs out
      Proposed: 167.3 km/h (+24.2) in 4th at 5,107 rpm, where the force runs out

    Cruising at 120.0 km/h
    Top gear
      Present: 5th at 3,340 rpm
      Proposed: 4th at 3,663 rpm (+323)
    Speedometer
      Present: shows 120.0 km/h
      Proposed: shows 119.9 km/h
    On level ground
      Present: 5th at 3,340 rpm, using 45% of its pull
      Proposed: 4th at 3,663 rpm, using 29% of its pull
    On 7% hill
      Present: 4th at 4,196 rpm, using 84% of its pull
      Proposed: 4th at 3,663 rpm, using 66% of its pull

    Cruising at 180.0 km/h
    Top gear
      Present: 5th at 5,010 rpm
      Proposed: 4th at 5,495 rpm (+485), above the rev limit
    Speedometer
      Present: shows 180.0 km/h
      Proposed: shows 179.9 km/h
    On level ground
      Present: 5th at 5,010 rpm, using 93% of its pull
      Proposed: Out of reach
    On 7% hill
      Present: Out of reach
      Proposed: Out of reach

    Gearing
    Peak pull
      Present: 6,179 N
      Proposed: 7,642 N (+24%)
    Final drive to match
      Present: 4.06
      Proposed: 3.70

    Shifts
    1st to 2nd
      Present: 53.1 km/h, from 6,400 to 3,515 rpm, at the rev limit
      Proposed: 52.9 km/h, from 5,200 to 3,048 rpm, at the rev limit
    2nd to 3rd
      Present: 96.7 km/h, from 6,400 to 4,267 rpm, at the rev limit
      Proposed: 90.2 km/h, from 5,200 to 3,671 rpm, at the rev limit
    3rd to 4th
      Present: 145.0 km/h, from 6,400 to 5,071 rpm, at the rev limit
      Proposed: 127.8 km/h, from 5,200 to 3,900 rpm, at the rev limit
    4th to 5th
      Present: 183.0 km/h, from 6,400 to 5,095 rpm, at the rev limit
      Proposed: There's no 5th gear

    {setup_section(hatchback_setup, proposed)}

    """
  expect_run("--text", sheet, CommandResult { stdout })
}
