// Whole sheets from the garage, with all that the command has to print for them.
import server/scenarios { CommandResult, run_command }
import ./main

fn expect_run(args: Str, sheet: Str, wanted: CommandResult) {
  scenarios.run(main.main, autostart: false, files: [("car.txt", sheet)], () => {
    expect run_command(args, input: if args.contains("car.txt") { "" } else { sheet }) == wanted
  })
}

test "larger wheels, from a file, with the speeds out of order" with scenarios {
  sheet = """
    title: Hatchback: larger wheels
    hills: 5% 20%
    cruise: 130 50 130 km/h
    [present]
    torque: Nm
    1500 120
    3000 155
    4500 160
    6500 115
    rev limit: 6400
    gears: 3.55 1.95 1.30 1.03 0.82
    final drive: 4.06
    tire: 195/65R15
    weight: 1250 kg
    drag coefficient: 0.32
    frontal area: 2.2 m2
    [proposed]
    tire: 225/55R17

    """
  stdout = """
    Hatchback: larger wheels

    Top speed
    On level ground
      Present: 185.6 km/h in 5th at 5,167 rpm, where the force runs out
      Proposed: 186.3 km/h (+0.7) in 4th at 6,083 rpm, where the force runs out
    On 5% hill
      Present: 155.1 km/h in 4th at 5,424 rpm, where the force runs out
      Proposed: 154.7 km/h (−0.4) in 3rd at 6,377 rpm, where the force runs out
    On 20% hill
      Present: 86.8 km/h in 2nd at 5,746 rpm, where the force runs out
      Proposed: 86.3 km/h (−0.5) in 2nd at 5,338 rpm, where the force runs out

    Cruising at 50.0 km/h
    Top gear
      Present: 5th at 1,392 rpm, below the first reading
      Proposed: 5th at 1,300 rpm (−92), below the first reading
    Speedometer
      Present: shows 50.0 km/h
      Proposed: shows 46.7 km/h
    On level ground
      Present: 4th at 1,748 rpm, using 17% of its pull
      Proposed: 4th at 1,633 rpm, using 18% of its pull
    On 5% hill
      Present: 4th at 1,748 rpm, using 60% of its pull
      Proposed: 4th at 1,633 rpm, using 66% of its pull
    On 20% hill
      Present: 2nd at 3,310 rpm, using 80% of its pull
      Proposed: 2nd at 3,091 rpm, using 86% of its pull

    Cruising at 130.0 km/h
    Top gear
      Present: 5th at 3,619 rpm
      Proposed: 5th at 3,380 rpm (−239)
    Speedometer
      Present: shows 130.0 km/h
      Proposed: shows 121.4 km/h
    On level ground
      Present: 5th at 3,619 rpm, using 51% of its pull
      Proposed: 5th at 3,380 rpm, using 55% of its pull
    On 5% hill
      Present: 5th at 3,619 rpm, using 95% of its pull
      Proposed: 4th at 4,246 rpm, using 80% of its pull
    On 20% hill
      Present: Out of reach
      Proposed: Out of reach

    Gearing
    Peak pull
      Present: 6,179 N
      Proposed: 5,771 N (−7%)
    Final drive to match
      Present: 4.06
      Proposed: 4.35

    Shifts
    1st to 2nd
      Present: 53.1 km/h, from 6,400 to 3,515 rpm, at the rev limit
      Proposed: 56.9 km/h, from 6,400 to 3,515 rpm, at the rev limit
    2nd to 3rd
      Present: 96.7 km/h, from 6,400 to 4,267 rpm, at the rev limit
      Proposed: 103.5 km/h, from 6,400 to 4,267 rpm, at the rev limit
    3rd to 4th
      Present: 145.0 km/h, from 6,400 to 5,071 rpm, at the rev limit
      Proposed: 155.3 km/h, from 6,400 to 5,071 rpm, at the rev limit
    4th to 5th
      Present: 183.0 km/h, from 6,400 to 5,095 rpm, at the rev limit
      Proposed: 196.0 km/h, from 6,400 to 5,095 rpm, at the rev limit (above the top speed)

    Setup
    Torque
      Present: peak 160 Nm at 4,500 rpm, measured from 1,500 to 6,500 rpm
      Proposed: peak 160 Nm at 4,500 rpm, measured from 1,500 to 6,500 rpm
    Rev limit
      Present: 6,400 rpm
      Proposed: 6,400 rpm
    Gears
      Present: 3.55, 1.95, 1.3, 1.03, 0.82
      Proposed: 3.55, 1.95, 1.3, 1.03, 0.82
    Final drive
      Present: 4.06
      Proposed: 4.06
    Tire
      Present: 195/65R15, diameter 634.5 mm
      Proposed: 225/55R17, diameter 679.3 mm
    Weight
      Present: 1,250 kg
      Proposed: 1,250 kg
    Drag
      Present: coefficient 0.32, frontal area 2.2 m²
      Proposed: coefficient 0.32, frontal area 2.2 m²
    Losses
      Present: driveline efficiency 85%, rolling resistance 0.012
      Proposed: driveline efficiency 85%, rolling resistance 0.012

    """
  expect_run("car.txt --text", sheet, CommandResult { stdout })
}

test "taller tires and a shorter final drive, with a gearbox speedometer" with scenarios {
  sheet = """
    title: Off-roader: 35s and 4.56 gears
    units: us
    hills: 6%
    cruise: 65 mph
    speedometer: gearbox
    [present]
    torque: lb-ft
    1600 205
    2500 243
    4000 256
    5200 225
    rev limit: 5200
    gears: 2.84 1.57 1.00 0.69
    final drive: 3.21
    tire: 245/75R17
    weight: 4500 lb
    drag coefficient: 0.45
    frontal area: 33 ft2
    [proposed]
    tire: 35x12.5R17
    final drive: 4.56

    """
  stdout = """
    Off-roader: 35s and 4.56 gears

    Top speed
    On level ground
      Present: 111.9 mph in 3rd at 3,838 rpm, where the force runs out
      Proposed: 118.7 mph (+6.8) in 3rd, at the rev limit
    On 6% hill
      Present: 96.6 mph in 2nd, at the rev limit
      Proposed: 95.3 mph (−1.3) in 3rd at 4,175 rpm, where the force runs out

    Cruising at 65.0 mph
    Top gear
      Present: 4th at 1,538 rpm, below the first reading
      Proposed: 4th at 1,964 rpm (+426)
    Speedometer
      Present: shows 65.0 mph
      Proposed: shows 83.0 mph
    On level ground
      Present: 3rd at 2,229 rpm, using 45% of its pull
      Proposed: 4th at 1,964 rpm, using 54% of its pull
    On 6% hill
      Present: 2nd at 3,499 rpm, using 59% of its pull
      Proposed: 3rd at 2,847 rpm, using 74% of its pull

    Gearing
    Peak pull
      Present: 1,513 lbf
      Proposed: 1,932 lbf (+28%)
    Final drive to match
      Present: 3.21
      Proposed: 3.57

    Shifts
    1st to 2nd
      Present: 53.4 mph, from 5,200 to 2,875 rpm, at the rev limit
      Proposed: 41.8 mph, from 5,200 to 2,875 rpm, at the rev limit
    2nd to 3rd
      Present: 96.6 mph, from 5,200 to 3,312 rpm, at the rev limit
      Proposed: 75.6 mph, from 5,200 to 3,312 rpm, at the rev limit
    3rd to 4th
      Present: 151.7 mph, from 5,200 to 3,588 rpm, at the rev limit (above the top speed)
      Proposed: 118.7 mph, from 5,200 to 3,588 rpm, at the rev limit

    Setup
    Torque
      Present: peak 256 lb-ft at 4,000 rpm, measured from 1,600 to 5,200 rpm
      Proposed: peak 256 lb-ft at 4,000 rpm, measured from 1,600 to 5,200 rpm
    Rev limit
      Present: 5,200 rpm
      Proposed: 5,200 rpm
    Gears
      Present: 2.84, 1.57, 1, 0.69
      Proposed: 2.84, 1.57, 1, 0.69
    Final drive
      Present: 3.21
      Proposed: 4.56
    Tire
      Present: 245/75R17, diameter 31.5 in
      Proposed: 35x12.5R17, diameter 35 in
    Weight
      Present: 4,500 lb
      Proposed: 4,500 lb
    Drag
      Present: coefficient 0.45, frontal area 33 ft²
      Proposed: coefficient 0.45, frontal area 33 ft²
    Losses
      Present: driveline efficiency 85%, rolling resistance 0.012
      Proposed: driveline efficiency 85%, rolling resistance 0.012

    """
  expect_run("--text", sheet, CommandResult { stdout })
}

test "a sixth gear, with a speed in mph on a metric chart" with scenarios {
  sheet = """
    hills: none
    cruise: 60 mph
    [present]
    torque: Nm
    1500 120
    3000 155
    4500 160
    6500 115
    rev limit: 6400
    gears: 3.55 1.95 1.30 1.03 0.82
    final drive: 4.06
    tire: 195/65R15
    weight: 1250 kg
    drag coefficient: 0.32
    frontal area: 2.2 m2
    [proposed]
    gears: 3.55 1.95 1.30 1.03 0.82 0.68
    final drive: 4.44

    """
  stdout = """
    Pulling force in every gear

    Top speed
    On level ground
      Present: 185.6 km/h in 5th at 5,167 rpm, where the force runs out
      Proposed: 186.4 km/h (+0.8) in 5th at 5,674 rpm, where the force runs out

    Cruising at 96.6 km/h
    Top gear
      Present: 5th at 2,688 rpm
      Proposed: 6th at 2,438 rpm (−250)
    Speedometer
      Present: shows 96.6 km/h
      Proposed: shows 96.6 km/h
    On level ground
      Present: 5th at 2,688 rpm, using 35% of its pull
      Proposed: 6th at 2,438 rpm, using 40% of its pull

    Gearing
    Peak pull
      Present: 6,179 N
      Proposed: 6,757 N (+9%)
    Final drive to match
      Present: 4.06
      Proposed: 4.90

    Shifts
    1st to 2nd
      Present: 53.1 km/h, from 6,400 to 3,515 rpm, at the rev limit
      Proposed: 48.6 km/h, from 6,400 to 3,515 rpm, at the rev limit
    2nd to 3rd
      Present: 96.7 km/h, from 6,400 to 4,267 rpm, at the rev limit
      Proposed: 88.4 km/h, from 6,400 to 4,267 rpm, at the rev limit
    3rd to 4th
      Present: 145.0 km/h, from 6,400 to 5,071 rpm, at the rev limit
      Proposed: 132.6 km/h, from 6,400 to 5,071 rpm, at the rev limit
    4th to 5th
      Present: 183.0 km/h, from 6,400 to 5,095 rpm, at the rev limit
      Proposed: 167.4 km/h, from 6,400 to 5,095 rpm, at the rev limit
    5th to 6th
      Present: There's no 6th gear
      Proposed: 208.5 km/h, from 6,348 to 5,264 rpm, as 6th pulls harder (above the top speed)

    Setup
    Torque
      Present: peak 160 Nm at 4,500 rpm, measured from 1,500 to 6,500 rpm
      Proposed: peak 160 Nm at 4,500 rpm, measured from 1,500 to 6,500 rpm
    Rev limit
      Present: 6,400 rpm
      Proposed: 6,400 rpm
    Gears
      Present: 3.55, 1.95, 1.3, 1.03, 0.82
      Proposed: 3.55, 1.95, 1.3, 1.03, 0.82, 0.68
    Final drive
      Present: 4.06
      Proposed: 4.44
    Tire
      Present: 195/65R15, diameter 634.5 mm
      Proposed: 195/65R15, diameter 634.5 mm
    Weight
      Present: 1,250 kg
      Proposed: 1,250 kg
    Drag
      Present: coefficient 0.32, frontal area 2.2 m²
      Proposed: coefficient 0.32, frontal area 2.2 m²
    Losses
      Present: driveline efficiency 85%, rolling resistance 0.012
      Proposed: driveline efficiency 85%, rolling resistance 0.012

    """
  expect_run("--text", sheet, CommandResult { stdout })
}

test "a short run, with a gap and two equal gears" with scenarios {
  sheet = """
    title: Short run
    hills: none
    cruise: 50 90 140 km/h
    [present]
    torque: Nm
    3000 155
    4000 160
    rev limit: 6400
    gears: 3.55 1.03 1.03
    final drive: 4.06
    tire: 195/65R15
    weight: 1250 kg
    drag coefficient: 0.32
    frontal area: 2.2 m2

    """
  stdout = """
    Short run

    Top speed
    On level ground
      Present: 114.4 km/h in 2nd, at the last reading

    Cruising at 50.0 km/h
    Top gear
      Present: 3rd at 1,748 rpm, below the first reading
    Speedometer
      Present: shows 50.0 km/h
    On level ground
      Present: No gear holds it

    Cruising at 90.0 km/h
    Top gear
      Present: 3rd at 3,147 rpm
    Speedometer
      Present: shows 90.0 km/h
    On level ground
      Present: 3rd at 3,147 rpm, using 24% of its pull

    Cruising at 140.0 km/h
    Top gear
      Present: 3rd at 4,895 rpm, above the last reading
    Speedometer
      Present: shows 140.0 km/h
    On level ground
      Present: Out of reach

    Shifts
    1st to 2nd
      Present: Warning: even from the last reading, 2nd drops the engine to 1,160 rpm, below the first reading at 3,000
    2nd to 3rd
      Present: Warning: 3rd is no taller than 2nd, so check the ratios and their order

    Setup
    Torque
      Present: peak 160 Nm at 4,000 rpm, measured from 3,000 to 4,000 rpm
    Rev limit
      Present: 6,400 rpm
    Gears
      Present: 3.55, 1.03, 1.03
    Final drive
      Present: 4.06
    Tire
      Present: 195/65R15, diameter 634.5 mm
    Weight
      Present: 1,250 kg
    Drag
      Present: coefficient 0.32, frontal area 2.2 m²
    Losses
      Present: driveline efficiency 85%, rolling resistance 0.012

    """
  stderr = """
    pulling-force: warning: present 1→2: even from the last reading, 2nd drops the engine to 1,160 rpm, below the first reading at 3,000
    pulling-force: warning: present 2→3: 3rd is no taller than 2nd, so check the ratios and their order

    """
  expect_run("--text", sheet, CommandResult { stdout, stderr })
}

test "a flat spot that keeps the car from a speed that it could hold" with scenarios {
  sheet = """
    title: Flat spot
    hills: 12%
    cruise: 110 km/h
    [present]
    torque: Nm
    1500 110
    3000 120
    4000 40
    5000 170
    6000 160
    rev limit: 6000
    gears: 3.55 1.40
    final drive: 4.06
    tire: 195/65R15
    weight: 1250 kg
    drag coefficient: 0.32
    frontal area: 2.2 m2

    """
  stdout = """
    Flat spot

    Top speed
    On level ground
      Present: 126.2 km/h in 2nd, at the rev limit
    On 12% hill
      Present: 64.5 km/h in 2nd at 3,067 rpm, where the force runs out

    Cruising at 110.0 km/h
    Top gear
      Present: 2nd at 5,228 rpm
    Speedometer
      Present: shows 110.0 km/h
    On level ground
      Present: 2nd at 5,228 rpm, using 22% of its pull
    On 12% hill
      Present: Out of reach

    Shifts
    1st to 2nd
      Present: 32.8 km/h, from 3,956 to 1,560 rpm, as 2nd pulls harder (but 1st catches up again later)

    Setup
    Torque
      Present: peak 170 Nm at 5,000 rpm, measured from 1,500 to 6,000 rpm
    Rev limit
      Present: 6,000 rpm
    Gears
      Present: 3.55, 1.4
    Final drive
      Present: 4.06
    Tire
      Present: 195/65R15, diameter 634.5 mm
    Weight
      Present: 1,250 kg
    Drag
      Present: coefficient 0.32, frontal area 2.2 m²
    Losses
      Present: driveline efficiency 85%, rolling resistance 0.012

    """
  expect_run("--text", sheet, CommandResult { stdout })
}

test "a spike that only a gear out of reach can use" with scenarios {
  sheet = """
    title: One spike
    hills: 100%
    [present]
    torque: Nm
    1000 0
    3002 0
    3003 200
    3004 0
    6000 0
    rev limit: 6000
    gears: 9 1
    final drive: 4
    tire: 600 mm
    weight: 4000 kg
    drag coefficient: 0.3
    frontal area: 2 m2

    """
  stdout = """
    One spike

    Top speed
    On level ground
      Present: Out of reach
    On 100% hill
      Present: No gear can hold any speed

    Shifts
    1st to 2nd
      Present: Warning: even from the rev limit, 2nd drops the engine to 666 rpm, below the first reading at 1,000

    Setup
    Torque
      Present: peak 200 Nm at 3,003 rpm, measured from 1,000 to 6,000 rpm
    Rev limit
      Present: 6,000 rpm
    Gears
      Present: 9, 1
    Final drive
      Present: 4
    Tire
      Present: 600 mm, diameter 600 mm
    Weight
      Present: 4,000 kg
    Drag
      Present: coefficient 0.3, frontal area 2 m²
    Losses
      Present: driveline efficiency 85%, rolling resistance 0.012

    """
  stderr = """
    pulling-force: warning: present 1→2: even from the rev limit, 2nd drops the engine to 666 rpm, below the first reading at 1,000

    """
  expect_run("--text", sheet, CommandResult { stdout, stderr })
}

test "cruising speeds without a unit are refused" with scenarios {
  sheet = """
    cruise: 100 130
    [present]
    torque: Nm
    1500 120
    3000 155
    4500 160
    6500 115
    rev limit: 6400
    gears: 3.55 1.95 1.30 1.03 0.82
    final drive: 4.06
    tire: 195/65R15
    weight: 1250 kg
    drag coefficient: 0.32
    frontal area: 2.2 m2

    """
  stderr = """
    pulling-force: line 1: cruise: must end with mph or km/h

    """
  expect_run("--text", sheet, CommandResult { exit_code: 1, stderr })
}

test "a cruising speed above 500 is refused" with scenarios {
  sheet = """
    cruise: 100 501 km/h
    [present]
    torque: Nm
    1500 120
    3000 155
    4500 160
    6500 115
    rev limit: 6400
    gears: 3.55 1.95 1.30 1.03 0.82
    final drive: 4.06
    tire: 195/65R15
    weight: 1250 kg
    drag coefficient: 0.32
    frontal area: 2.2 m2

    """
  stderr = """
    pulling-force: line 1: cruise: expected a whole number from 1 to 500, but found "501"

    """
  expect_run("", sheet, CommandResult { exit_code: 1, stderr })
}
