// Sheets that have one wrong line.
import server/scenarios
import ./command { expect_mistake }
import ./garage { Car, hatchback }

test "cruising speeds without a unit are refused" with scenarios {
  expect_mistake(
    "--text",
    "cruise: 100 130\n{hatchback.section()}\n",
    "line 1: cruise: must end with mph or km/h",
  )
}

test "a cruising speed above 500 is refused" with scenarios {
  expect_mistake(
    "",
    "cruise: 100 501 km/h\n{hatchback.section()}\n",
    `line 1: cruise: expected a whole number from 1 to 500, but found "501"`,
  )
}

test "marks that are 9 rpm apart are refused" with scenarios {
  expect_mistake(
    "--text",
    "tachometer: 9\n{hatchback.section()}\n",
    `line 1: tachometer: expected a whole number of rpm from 10 to 1000, but found "9"`,
  )
}

test "marks that are 1,001 rpm apart are refused" with scenarios {
  expect_mistake(
    "",
    "tachometer: 1001\n{hatchback.section()}\n",
    `line 1: tachometer: expected a whole number of rpm from 10 to 1000, but found "1001"`,
  )
}

test "marks that aren't a whole number apart are refused" with scenarios {
  expect_mistake(
    "--text",
    "tachometer: 250.5\n{hatchback.section()}\n",
    `line 1: tachometer: expected a whole number of rpm from 10 to 1000, but found "250.5"`,
  )
}

test "a weight with a point between the thousands is refused" with scenarios {
  expect_mistake(
    "--text",
    Car { ..hatchback, weight: "40.000 kg" }.section(),
    `line 11: weight: put no mark between the thousands, since "40.000" could be read in two ways`,
  )
}
