// Quotes with shifts by the tachometer.
import server/scenarios { CommandResult }
import ./command { expect_run }
import ./garage {
  Car, SetupColumn, diesel, diesel_setup, hatchback, hatchback_setup, pickup, pickup_setup,
  roadster, roadster_setup, setup_section,
}

test "a roadster's shifts go to the nearest marks, in both setups" with scenarios {
  sheet = """
    title: Roadster
    hills: none
    tachometer: 250
    {roadster.section()}
    [proposed]
    final drive: 4.78

    """
  proposed = SetupColumn { ..roadster_setup, final_drive: "4.78" }
  stdout = """
    Roadster

    Top speed
    On level ground
      Present: 197.6 km/h in 6th at 5,550 rpm, where the force runs out
      Proposed: 187.8 km/h (−9.8) in 6th at 6,946 rpm, where the force runs out

    Shifts
    1st to 2nd
      Present: 56.5 km/h, from 7,101 to 4,287 rpm, as 2nd pulls harder
      Proposed: 42.9 km/h, from 7,101 to 4,287 rpm, as 2nd pulls harder
    2nd to 3rd
      Present: 87.6 km/h, from 6,649 to 4,833 rpm, as 3rd pulls harder
      Proposed: 66.5 km/h, from 6,649 to 4,833 rpm, as 3rd pulls harder
    3rd to 4th
      Present: 118.3 km/h, from 6,524 to 4,982 rpm, as 4th pulls harder
      Proposed: 89.8 km/h, from 6,524 to 4,982 rpm, as 4th pulls harder
    4th to 5th
      Present: 152.6 km/h, from 6,427 to 5,101 rpm, as 5th pulls harder
      Proposed: 115.9 km/h, from 6,427 to 5,101 rpm, as 5th pulls harder
    5th to 6th
      Present: 187.8 km/h, from 6,278 to 5,274 rpm, as 6th pulls harder
      Proposed: 142.6 km/h, from 6,278 to 5,274 rpm, as 6th pulls harder

    By the tachometer
    1st to 2nd
      Present: Shift at 7,000 rpm (55.7 km/h), dropping to 4,226 rpm
      Proposed: Shift at 7,000 rpm (42.3 km/h), dropping to 4,226 rpm
    2nd to 3rd
      Present: Shift at 6,750 rpm (88.9 km/h), dropping to 4,906 rpm
      Proposed: Shift at 6,750 rpm (67.5 km/h), dropping to 4,906 rpm
    3rd to 4th
      Present: Shift at 6,500 rpm (117.8 km/h), dropping to 4,964 rpm
      Proposed: Shift at 6,500 rpm (89.5 km/h), dropping to 4,964 rpm
    4th to 5th
      Present: Shift at 6,500 rpm (154.3 km/h), dropping to 5,159 rpm
      Proposed: Shift at 6,500 rpm (117.2 km/h), dropping to 5,159 rpm
    5th to 6th
      Present: Shift at 6,250 rpm (186.9 km/h), dropping to 5,250 rpm
      Proposed: Shift at 6,250 rpm (142.0 km/h), dropping to 5,250 rpm

    {setup_section(roadster_setup, proposed)}

    """
  expect_run("car.txt --text", sheet, CommandResult { stdout })
}

test "a pickup's shifts by the tachometer are in mph, and its warning is printed once"
    with scenarios {
  sheet = """
    title: Pickup
    units: us
    hills: none
    tachometer: 100 rpm
    {pickup.section()}

    """
  stdout = """
    Pickup

    Top speed
    On level ground
      Present: 101.8 mph in 6th at 2,949 rpm, where the force runs out

    Shifts
    1st to 2nd
      Present: Warning: even from the last reading, 2nd drops the engine to 1,592 rpm, below the first reading at 1,700
    2nd to 3rd
      Present: 25.4 mph, from 2,962 to 1,955 rpm, as 3rd pulls harder
    3rd to 4th
      Present: 38.3 mph, from 2,950 to 1,992 rpm, as 4th pulls harder
    4th to 5th
      Present: 55.4 mph, from 2,878 to 2,197 rpm, as 5th pulls harder
    5th to 6th
      Present: 73.3 mph, from 2,908 to 2,123 rpm, as 6th pulls harder

    By the tachometer
    1st to 2nd
      Present: No shift
    2nd to 3rd
      Present: Shift at 3,000 rpm (25.7 mph), dropping to 1,980 rpm
    3rd to 4th
      Present: Shift at 2,900 rpm (37.7 mph), dropping to 1,958 rpm
    4th to 5th
      Present: Shift at 2,900 rpm (55.8 mph), dropping to 2,214 rpm
    5th to 6th
      Present: Shift at 2,900 rpm (73.1 mph), dropping to 2,117 rpm

    {setup_section(pickup_setup)}

    """
  stderr = """
    pulling-force: warning: present 1→2: even from the last reading, 2nd drops the engine to 1,592 rpm, below the first reading at 1,700

    """
  expect_run("--text", sheet, CommandResult { stdout, stderr })
}

test "a shift isn't moved up to a mark that its gear can't reach" with scenarios {
  car = Car { ..roadster, drag_coefficient: "0.40" }
  sheet = """
    title: Roadster
    hills: none
    tachometer: 500
    {car.section()}

    """
  present = SetupColumn { ..roadster_setup, drag: "coefficient 0.4, frontal area 1.75 m²" }
  stdout = """
    Roadster

    Top speed
    On level ground
      Present: 194.0 km/h in 6th at 5,449 rpm, where the force runs out

    Shifts
    1st to 2nd
      Present: 56.5 km/h, from 7,101 to 4,287 rpm, as 2nd pulls harder
    2nd to 3rd
      Present: 87.6 km/h, from 6,649 to 4,833 rpm, as 3rd pulls harder
    3rd to 4th
      Present: 118.3 km/h, from 6,524 to 4,982 rpm, as 4th pulls harder
    4th to 5th
      Present: 152.6 km/h, from 6,427 to 5,101 rpm, as 5th pulls harder
    5th to 6th
      Present: 187.8 km/h, from 6,278 to 5,274 rpm, as 6th pulls harder

    By the tachometer
    1st to 2nd
      Present: Shift at 7,000 rpm (55.7 km/h), dropping to 4,226 rpm
    2nd to 3rd
      Present: Shift at 6,500 rpm (85.6 km/h), dropping to 4,725 rpm
    3rd to 4th
      Present: Shift at 6,500 rpm (117.8 km/h), dropping to 4,964 rpm
    4th to 5th
      Present: Shift at 6,500 rpm (154.3 km/h), dropping to 5,159 rpm
    5th to 6th
      Present: Shift at 6,000 rpm (179.5 km/h), dropping to 5,040 rpm

    {setup_section(present)}

    """
  expect_run("--text", sheet, CommandResult { stdout })
}

test "a governed diesel isn't shifted at the mark where it has no torque" with scenarios {
  sheet = """
    title: Governed diesel
    hills: none
    tachometer: 500
    {diesel.section()}

    """
  stdout = """
    Governed diesel

    Top speed
    On level ground
      Present: 77.7 km/h in 5th at 1,950 rpm, where the force runs out

    Shifts
    1st to 2nd
      Present: 12.5 km/h, from 1,884 to 1,099 rpm, as 2nd pulls harder
    2nd to 3rd
      Present: 21.5 km/h, from 1,888 to 1,079 rpm, as 3rd pulls harder
    3rd to 4th
      Present: 36.8 km/h, from 1,846 to 1,292 rpm, as 4th pulls harder
    4th to 5th
      Present: 52.4 km/h, from 1,841 to 1,315 rpm, as 5th pulls harder

    By the tachometer
    1st to 2nd
      Present: Shift at 1,884 rpm (12.5 km/h), dropping to 1,099 rpm
    2nd to 3rd
      Present: Shift at 1,888 rpm (21.5 km/h), dropping to 1,079 rpm
    3rd to 4th
      Present: Shift at 1,500 rpm (29.9 km/h), dropping to 1,050 rpm
    4th to 5th
      Present: Shift at 1,500 rpm (42.7 km/h), dropping to 1,071 rpm

    {setup_section(diesel_setup)}

    """
  expect_run("--text", sheet, CommandResult { stdout })
}

test "a sixth gear gets a row by the tachometer, which is above the top speed too" with scenarios {
  sheet = """
    title: Hatchback: a sixth gear
    hills: none
    cruise: 130 km/h
    tachometer: 200
    {hatchback.section()}
    [proposed]
    gears: 3.55 1.95 1.30 1.03 0.82 0.68

    """
  proposed = SetupColumn { ..hatchback_setup, gears: "3.55, 1.95, 1.3, 1.03, 0.82, 0.68" }
  stdout = """
    Hatchback: a sixth gear

    Top speed
    On level ground
      Present: 185.6 km/h in 5th at 5,167 rpm, where the force runs out
      Proposed: 185.6 km/h (no change) in 5th at 5,167 rpm, where the force runs out

    Cruising at 130.0 km/h
    Top gear
      Present: 5th at 3,619 rpm
      Proposed: 6th at 3,001 rpm (−618)
    Speedometer
      Present: shows 130.0 km/h
      Proposed: shows 130.0 km/h
    On level ground
      Present: 5th at 3,619 rpm, using 51% of its pull
      Proposed: 6th at 3,001 rpm, using 62% of its pull

    Gearing
    Peak pull
      Present: 6,179 N
      Proposed: 6,179 N (no change)
    Final drive to match
      Present: 4.06
      Proposed: 4.90

    Shifts
    1st to 2nd
      Present: 53.1 km/h, from 6,400 to 3,515 rpm, at the rev limit
      Proposed: 53.1 km/h, from 6,400 to 3,515 rpm, at the rev limit
    2nd to 3rd
      Present: 96.7 km/h, from 6,400 to 4,267 rpm, at the rev limit
      Proposed: 96.7 km/h, from 6,400 to 4,267 rpm, at the rev limit
    3rd to 4th
      Present: 145.0 km/h, from 6,400 to 5,071 rpm, at the rev limit
      Proposed: 145.0 km/h, from 6,400 to 5,071 rpm, at the rev limit
    4th to 5th
      Present: 183.0 km/h, from 6,400 to 5,095 rpm, at the rev limit
      Proposed: 183.0 km/h, from 6,400 to 5,095 rpm, at the rev limit
    5th to 6th
      Present: There's no 6th gear
      Proposed: 228.0 km/h, from 6,348 to 5,264 rpm, as 6th pulls harder (above the top speed)

    By the tachometer
    1st to 2nd
      Present: Shift at 6,400 rpm (53.1 km/h), dropping to 3,515 rpm
      Proposed: Shift at 6,400 rpm (53.1 km/h), dropping to 3,515 rpm
    2nd to 3rd
      Present: Shift at 6,400 rpm (96.7 km/h), dropping to 4,267 rpm
      Proposed: Shift at 6,400 rpm (96.7 km/h), dropping to 4,267 rpm
    3rd to 4th
      Present: Shift at 6,400 rpm (145.0 km/h), dropping to 5,071 rpm
      Proposed: Shift at 6,400 rpm (145.0 km/h), dropping to 5,071 rpm
    4th to 5th
      Present: Shift at 6,400 rpm (183.0 km/h), dropping to 5,095 rpm
      Proposed: Shift at 6,400 rpm (183.0 km/h), dropping to 5,095 rpm
    5th to 6th
      Present: There's no 6th gear
      Proposed: Shift at 6,200 rpm (222.7 km/h), dropping to 5,141 rpm (above the top speed)

    {setup_section(hatchback_setup, proposed)}

    """
  expect_run("--text", sheet, CommandResult { stdout })
}

test "a ratio that's entered twice gets no shift by the tachometer" with scenarios {
  car = Car { ..hatchback, gears: "3.55 1.95 1.95" }
  sheet = """
    title: A ratio entered twice
    hills: none
    tachometer: 1000
    {car.section()}

    """
  present = SetupColumn { ..hatchback_setup, gears: "3.55, 1.95, 1.95" }
  stdout = """
    A ratio entered twice

    Top speed
    On level ground
      Present: 96.7 km/h in 2nd, at the rev limit

    Shifts
    1st to 2nd
      Present: 53.1 km/h, from 6,400 to 3,515 rpm, at the rev limit
    2nd to 3rd
      Present: Warning: 3rd is no taller than 2nd, so check the ratios and their order

    By the tachometer
    1st to 2nd
      Present: Shift at 6,000 rpm (49.8 km/h), dropping to 3,296 rpm
    2nd to 3rd
      Present: No shift

    {setup_section(present)}

    """
  stderr = """
    pulling-force: warning: present 2→3: 3rd is no taller than 2nd, so check the ratios and their order

    """
  expect_run("--text", sheet, CommandResult { stdout, stderr })
}

test "one gear gets no section for the tachometer" with scenarios {
  car = Car { ..hatchback, gears: "1.30" }
  sheet = """
    title: One gear
    hills: none
    tachometer: 10
    {car.section()}

    """
  present = SetupColumn { ..hatchback_setup, gears: "1.3" }
  stdout = """
    One gear

    Top speed
    On level ground
      Present: 145.0 km/h in 1st, at the rev limit

    {setup_section(present)}

    """
  expect_run("--text", sheet, CommandResult { stdout })
}

test "a diesel with no safe mark keeps its exact shifts" with scenarios {
  car = Car {
    ..diesel,
    readings: ["1100 900", "1400 1100", "1800 950", "2000 0"],
    rev_limit: "1950",
    gears: "5.9 3.45 2.2 1.4 1",
  }

  sheet = """
    title: Diesel with no safe mark
    hills: none
    tachometer: 500
    {car.section()}

    """
  present = SetupColumn {
    ..diesel_setup,
    torque: "peak 1,100 Nm at 1,400 rpm, measured from 1,100 to 2,000 rpm",
    rev_limit: "1,950 rpm",
    gears: "5.9, 3.45, 2.2, 1.4, 1",
  }

  stdout = """
    Diesel with no safe mark

    Top speed
    On level ground
      Present: 77.7 km/h in 5th, at the rev limit

    Shifts
    1st to 2nd
      Present: 12.8 km/h, from 1,889 to 1,105 rpm, as 2nd pulls harder
    2nd to 3rd
      Present: 21.6 km/h, from 1,871 to 1,193 rpm, as 3rd pulls harder
    3rd to 4th
      Present: 33.9 km/h, from 1,872 to 1,191 rpm, as 4th pulls harder
    4th to 5th
      Present: 52.4 km/h, from 1,843 to 1,316 rpm, as 5th pulls harder

    By the tachometer
    1st to 2nd
      Present: Shift at 1,889 rpm (12.8 km/h), dropping to 1,105 rpm
    2nd to 3rd
      Present: Shift at 1,871 rpm (21.6 km/h), dropping to 1,193 rpm
    3rd to 4th
      Present: Shift at 1,872 rpm (33.9 km/h), dropping to 1,191 rpm
    4th to 5th
      Present: Shift at 1,843 rpm (52.4 km/h), dropping to 1,316 rpm

    {setup_section(present)}

    """
  expect_run("--text", sheet, CommandResult { stdout })
}

test "the tachometer leaves out that a gear catches up again later" with scenarios {
  car = Car {
    ..hatchback,
    readings: ["1500 120", "3000 155", "3500 90", "4000 158", "4500 160", "6500 115"],
  }

  sheet = """
    title: A dip at 3,500 rpm
    hills: none
    tachometer: 250
    {car.section()}

    """
  stdout = """
    A dip at 3,500 rpm

    Top speed
    On level ground
      Present: 185.6 km/h in 5th at 5,167 rpm, where the force runs out

    Shifts
    1st to 2nd
      Present: 53.1 km/h, from 6,400 to 3,515 rpm, at the rev limit
    2nd to 3rd
      Present: 52.6 km/h, from 3,479 to 2,319 rpm, as 3rd pulls harder (but 2nd catches up again later)
    3rd to 4th
      Present: 74.8 km/h, from 3,303 to 2,617 rpm, as 4th pulls harder (but 3rd catches up again later)
    4th to 5th
      Present: 94.3 km/h, from 3,297 to 2,625 rpm, as 5th pulls harder (but 4th catches up again later)

    By the tachometer
    1st to 2nd
      Present: Shift at 6,250 rpm (51.9 km/h), dropping to 3,433 rpm
    2nd to 3rd
      Present: Shift at 3,500 rpm (52.9 km/h), dropping to 2,333 rpm
    3rd to 4th
      Present: Shift at 3,250 rpm (73.6 km/h), dropping to 2,575 rpm
    4th to 5th
      Present: Shift at 3,250 rpm (93.0 km/h), dropping to 2,587 rpm

    {setup_section(hatchback_setup)}

    """
  expect_run("--text", sheet, CommandResult { stdout })
}
