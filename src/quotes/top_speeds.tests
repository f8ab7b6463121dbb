// Quotes whose top speed is a lower bound, or is missing.
import server/scenarios { CommandResult }
import ./command { expect_run }
import ./garage {
  Car, SetupColumn, hatchback, hatchback_setup, roadster, roadster_setup, setup_section,
}

test "a run that stops early gives lower bounds, and no change between them" with scenarios {
  car = Car { ..hatchback, readings: ["1500 120", "3000 155", "4500 160"] }
  sheet = """
    title: Hatchback: larger wheels
    hills: 5%
    cruise: 150 km/h
    {car.section()}
    [proposed]
    tire: 225/55R17

    """
  present = SetupColumn {
    ..hatchback_setup,
    torque: "peak 160 Nm at 4,500 rpm, measured from 1,500 to 4,500 rpm",
  }

  proposed = SetupColumn { ..present, tire: "225/55R17, diameter 679.3 mm" }
  stdout = """
    Hatchback: larger wheels

    Top speed
    On level ground
      Present: At least 161.7 km/h in 5th, but the readings stop short of the rev limit
      Proposed: At least 173.1 km/h in 5th, but the readings stop short of the rev limit
    On 5% hill
      Present: At least 139.8 km/h in 5th, but the readings stop short of the rev limit
      Proposed: At least 137.8 km/h in 4th, but the readings stop short of the rev limit

    Cruising at 150.0 km/h
    Top gear
      Present: 5th at 4,175 rpm
      Proposed: 5th at 3,900 rpm (−275)
    Speedometer
      Present: shows 150.0 km/h
      Proposed: shows 140.1 km/h
    On level ground
      Present: 5th at 4,175 rpm, using 64% of its pull
      Proposed: 5th at 3,900 rpm, using 69% of its pull
    On 5% hill
      Present: Not known from these readings
      Proposed: Not known from these readings

    Gearing
    Peak pull
      Present: 6,179 N
      Proposed: 5,771 N (−7%)
    Final drive to match
      Present: 4.06
      Proposed: 4.35

    Shifts
    1st to 2nd
      Present: 37.3 km/h, from 4,500 to 2,472 rpm, at the last reading
      Proposed: 40.0 km/h, from 4,500 to 2,472 rpm, at the last reading
    2nd to 3rd
      Present: 68.0 km/h, from 4,500 to 3,000 rpm, at the last reading
      Proposed: 72.8 km/h, from 4,500 to 3,000 rpm, at the last reading
    3rd to 4th
      Present: 102.0 km/h, from 4,500 to 3,565 rpm, at the last reading
      Proposed: 109.2 km/h, from 4,500 to 3,565 rpm, at the last reading
    4th to 5th
      Present: 128.7 km/h, from 4,500 to 3,583 rpm, at the last reading
      Proposed: 137.8 km/h, from 4,500 to 3,583 rpm, at the last reading

    {setup_section(present, proposed)}

    """
  expect_run("--text", sheet, CommandResult { stdout })
}

test "each grade's top speed is a lower bound or not, in each setup" with scenarios {
  car = Car { ..roadster, readings: roadster.readings[..10] }
  sheet = """
    title: Roadster: measured to 6,000 rpm
    units: us
    hills: 4% 12% 14%
    cruise: 110 mph
    {car.section()}
    [proposed]
    final drive: 3.91

    """
  present = SetupColumn {
    ..roadster_setup,
    torque: "peak 121 lb-ft at 4,500 rpm, measured from 1,500 to 6,000 rpm",
    tire: "195/50R15, diameter 22.7 in",
    weight: "2,601.5 lb",
    drag: "coefficient 0.38, frontal area 18.84 ft²",
  }

  proposed = SetupColumn { ..present, final_drive: "3.91" }
  stdout = """
    Roadster: measured to 6,000 rpm

    Top speed
    On level ground
      Present: At least 122.8 mph in 6th, but the readings stop short of the rev limit
      Proposed: At least 123.0 mph in 6th, but the readings stop short of the rev limit
    On 4% hill
      Present: 108.3 mph in 5th at 5,825 rpm, where the force runs out
      Proposed: At least 106.8 mph in 6th, but the readings stop short of the rev limit
    On 12% hill
      Present: 81.5 mph in 4th at 5,525 rpm, where the force runs out
      Proposed: 81.7 mph (+0.2) in 4th at 5,970 rpm, where the force runs out
    On 14% hill
      Present: At least 73.1 mph in 4th, but the readings stop short of the rev limit
      Proposed: 75.9 mph in 4th at 5,540 rpm, where the force runs out

    Cruising at 110.0 mph
    Top gear
      Present: 6th at 4,972 rpm
      Proposed: 6th at 5,355 rpm (+383)
    Speedometer
      Present: shows 110.0 mph
      Proposed: shows 110.0 mph
    On level ground
      Present: 6th at 4,972 rpm, using 78% of its pull
      Proposed: 6th at 5,355 rpm, using 75% of its pull
    On 4% hill
      Present: Out of reach
      Proposed: Not known from these readings
    On 12% hill
      Present: Out of reach
      Proposed: Out of reach
    On 14% hill
      Present: Not known from these readings
      Proposed: Out of reach

    Gearing
    Peak pull
      Present: 1,485 lbf
      Proposed: 1,600 lbf (+8%)
    Final drive to match
      Present: 3.63
      Proposed: 3.63

    Shifts
    1st to 2nd
      Present: 29.7 mph, from 6,000 to 3,622 rpm, at the last reading
      Proposed: 27.5 mph, from 6,000 to 3,622 rpm, at the last reading
    2nd to 3rd
      Present: 49.1 mph, from 6,000 to 4,361 rpm, at the last reading
      Proposed: 45.6 mph, from 6,000 to 4,361 rpm, at the last reading
    3rd to 4th
      Present: 67.6 mph, from 6,000 to 4,582 rpm, at the last reading
      Proposed: 62.7 mph, from 6,000 to 4,582 rpm, at the last reading
    4th to 5th
      Present: 88.5 mph, from 6,000 to 4,762 rpm, at the last reading
      Proposed: 82.2 mph, from 6,000 to 4,762 rpm, at the last reading
    5th to 6th
      Present: 111.5 mph, from 6,000 to 5,040 rpm, at the last reading
      Proposed: 103.5 mph, from 6,000 to 5,040 rpm, at the last reading

    {setup_section(present, proposed)}

    """
  expect_run("--text", sheet, CommandResult { stdout })
}

test "a spike that only a gear out of reach can use" with scenarios {
  sheet = """
    title: One spike
    hills: 100%
    [present]
    torque: Nm
    1000 0
    3002 0
    3003 200
    3004 0
    6000 0
    rev limit: 6000
    gears: 9 1
    final drive: 4
    tire: 600 mm
    weight: 4000 kg
    drag coefficient: 0.3
    frontal area: 2 m2

    """
  present = SetupColumn {
    torque: "peak 200 Nm at 3,003 rpm, measured from 1,000 to 6,000 rpm",
    rev_limit: "6,000 rpm",
    gears: "9, 1",
    final_drive: "4",
    tire: "600 mm, diameter 600 mm",
    weight: "4,000 kg",
    drag: "coefficient 0.3, frontal area 2 m²",
  }

  stdout = """
    One spike

    Top speed
    On level ground
      Present: Out of reach
    On 100% hill
      Present: No gear can hold any speed

    Shifts
    1st to 2nd
      Present: Warning: even from the rev limit, 2nd drops the engine to 666 rpm, below the first reading at 1,000

    {setup_section(present)}

    """
  stderr = """
    pulling-force: warning: present 1→2: even from the rev limit, 2nd drops the engine to 666 rpm, below the first reading at 1,000

    """
  expect_run("--text", sheet, CommandResult { stdout, stderr })
}

test "a shift above a lower bound still says that it's above the top speed" with scenarios {
  car = Car {
    ..hatchback,
    readings: ["1500 120", "3000 155", "4500 160"],
    gears: "3.55 1.95 1.30 0.82 0.58 0.50",
  }

  sheet = """
    title: A short run, and tall overdrives
    hills: none
    tachometer: 500
    {car.section()}

    """
  present = SetupColumn {
    ..hatchback_setup,
    torque: "peak 160 Nm at 4,500 rpm, measured from 1,500 to 4,500 rpm",
    gears: "3.55, 1.95, 1.3, 0.82, 0.58, 0.5",
  }

  stdout = """
    A short run, and tall overdrives

    Top speed
    On level ground
      Present: At least 161.7 km/h in 4th, but the readings stop short of the rev limit

    Shifts
    1st to 2nd
      Present: 37.3 km/h, from 4,500 to 2,472 rpm, at the last reading
    2nd to 3rd
      Present: 68.0 km/h, from 4,500 to 3,000 rpm, at the last reading
    3rd to 4th
      Present: 102.0 km/h, from 4,500 to 2,838 rpm, at the last reading
    4th to 5th
      Present: 161.7 km/h, from 4,500 to 3,183 rpm, at the last reading
    5th to 6th
      Present: 228.6 km/h, from 4,500 to 3,879 rpm, at the last reading (above the top speed)

    By the tachometer
    1st to 2nd
      Present: Shift at 4,500 rpm (37.3 km/h), dropping to 2,472 rpm
    2nd to 3rd
      Present: Shift at 4,500 rpm (68.0 km/h), dropping to 3,000 rpm
    3rd to 4th
      Present: Shift at 4,500 rpm (102.0 km/h), dropping to 2,838 rpm
    4th to 5th
      Present: Shift at 4,500 rpm (161.7 km/h), dropping to 3,183 rpm
    5th to 6th
      Present: Shift at 4,500 rpm (228.6 km/h), dropping to 3,879 rpm (above the top speed)

    {setup_section(present)}

    """
  expect_run("--text", sheet, CommandResult { stdout })
}
