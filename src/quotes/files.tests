// Files that are missing, or already there.
import server/scenarios { CommandResult, read_file, run_command }
import ./command { expect_run, with_files }
import ./garage { Car, SetupColumn, hatchback, hatchback_setup, setup_section }

const one_gear = Car { ..hatchback, gears: "1.30" }

const one_gear_sheet = """
  title: One gear
  hills: none
  {one_gear.section()}

  """

const one_gear_quote = """
  One gear

  Top speed
  On level ground
    Present: 145.0 km/h in 1st, at the rev limit

  {setup_section(SetupColumn { ..hatchback_setup, gears: "1.3" })}

  """

test "a sheet that's changed on its way through a pipe isn't overwritten" with scenarios {
  with_files([("car.txt", one_gear_sheet)], () => {
    stderr = "pulling-force: \"car.txt\" is a job sheet, and saving would overwrite it\n"
    expect run_command("--text -o car.txt", input: "tachometer: 250\n{one_gear_sheet}")
      == CommandResult { exit_code: 2, stderr }
    expect read_file("car.txt") == one_gear_sheet
    expect run_command("car.txt --text") == CommandResult { stdout: one_gear_quote }
  })
}

test "other numbers may have three decimals, and an older quote is replaced" with scenarios {
  sheet = one_gear_sheet.replace("3000 155", "3000 155.125").replace("1250 kg", "1250.500 kg")
  with_files([("quote.txt", one_gear_quote)], () => {
    expect run_command("--text -o quote.txt", input: sheet) == CommandResult {}
    expect read_file("quote.txt") == one_gear_quote.replace("1,250 kg", "1,250.5 kg")
  })
}

test "a sheet that's missing is named" with scenarios {
  stderr = "pulling-force: \"missing.txt\": no such file or folder\n"
  expect_run("missing.txt --text", "", CommandResult { exit_code: 2, stderr })
}

test "a chart for a folder that's missing isn't saved anywhere" with scenarios {
  with_files([("car.txt", "{hatchback.section()}\n")], () => {
    stderr = "pulling-force: \"nowhere/chart.svg\": no such file or folder\n"
    expect run_command("car.txt -o nowhere/chart.svg") == CommandResult { exit_code: 3, stderr }
    expect scenarios.main_host().edit_disk(disk => disk.files.keys()) == ["car.txt"]
  })
}
