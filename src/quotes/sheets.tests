// Sheets that have one wrong line, or are only untidy.
import server/scenarios { CommandResult }
import ./command { expect_mistake, expect_run }
import ./garage { Car, hatchback, hatchback_setup, setup_section }

test "cruising speeds without a unit are refused" with scenarios {
  expect_mistake(
    "--text",
    "cruise: 100 130\n{hatchback.section()}\n",
    "line 1: cruise: must end with mph or km/h",
  )
}

test "a cruising speed above 500 is refused" with scenarios {
  expect_mistake(
    "",
    "cruise: 100 501 km/h\n{hatchback.section()}\n",
    `line 1: cruise: expected a whole number from 1 to 500, but found "501"`,
  )
}

test "marks that are 9 rpm apart are refused" with scenarios {
  expect_mistake(
    "--text",
    "tachometer: 9\n{hatchback.section()}\n",
    `line 1: tachometer: expected a whole number of rpm from 10 to 1000, but found "9"`,
  )
}

test "marks that are 1,001 rpm apart are refused" with scenarios {
  expect_mistake(
    "",
    "tachometer: 1001\n{hatchback.section()}\n",
    `line 1: tachometer: expected a whole number of rpm from 10 to 1000, but found "1001"`,
  )
}

test "marks that aren't a whole number apart are refused" with scenarios {
  expect_mistake(
    "--text",
    "tachometer: 250.5\n{hatchback.section()}\n",
    `line 1: tachometer: expected a whole number of rpm from 10 to 1000, but found "250.5"`,
  )
}

test "a weight with a point between the thousands is refused" with scenarios {
  expect_mistake(
    "--text",
    Car { ..hatchback, weight: "40.000 kg" }.section(),
    `line 11: weight: put no mark between the thousands, since "40.000" could be read in two ways`,
  )
}

test "a reading that's out of order is refused" with scenarios {
  car = Car { ..hatchback, readings: ["1500 120", "30000 155", "4500 160", "6500 115"] }
  expect_mistake(
    "--text",
    "{car.section()}\n",
    "line 5: torque: engine speeds must rise, but 4500 follows 30000",
  )
}

test "comments, capitals, odd spacing and Windows line endings are accepted" with scenarios {
  sheet = """
    # Measured on Monday.

    [Present]
    torque: Nm
    1500 120
    3000 155
    4500 160
    6500 115
    # From the handbook.
    REV LIMIT: 6400
    gears: 3.55 1.95 1.30 1.03 0.82
    final drive: 4.06
    tire: 195/65R15
      Weight:1250KG
    drag coefficient: 0.32
    frontal area: 2.2 m2

    """.replace("\n", "\r\n")
  stdout = """
    Pulling force in every gear

    Top speed
    On level ground
      Present: 185.6 km/h in 5th at 5,167 rpm, where the force runs out
    On 5% hill
      Present: 155.1 km/h in 4th at 5,424 rpm, where the force runs out
    On 10% hill
      Present: 127.4 km/h in 3rd at 5,621 rpm, where the force runs out
    On 20% hill
      Present: 86.8 km/h in 2nd at 5,746 rpm, where the force runs out

    Shifts
    1st to 2nd
      Present: 53.1 km/h, from 6,400 to 3,515 rpm, at the rev limit
    2nd to 3rd
      Present: 96.7 km/h, from 6,400 to 4,267 rpm, at the rev limit
    3rd to 4th
      Present: 145.0 km/h, from 6,400 to 5,071 rpm, at the rev limit
    4th to 5th
      Present: 183.0 km/h, from 6,400 to 5,095 rpm, at the rev limit

    {setup_section(hatchback_setup)}

    """
  expect_run("--text", sheet, CommandResult { stdout })
}
