// Runs the real command on a simulated machine. The tests in this folder give it whole sheets from
// the garage, and compare all that it prints with text that's written out by hand.
import server/scenarios { CommandResult, run_command }
import ../main

pub fn with_files(files: [(Str, [u8])], scene: fn()) {
  scenarios.run(main.main, autostart: false, files: files, scene)
}

// The sheet is in car.txt, and is also the standard input unless `args` names that file.
pub fn expect_run(args: Str, sheet: Str, wanted: CommandResult) {
  with_files([("car.txt", sheet)], () => {
    expect run_command(args, input: if args.contains("car.txt") { "" } else { sheet }) == wanted
  })
}

pub fn expect_mistake(args: Str, sheet: Str, message: Str) {
  expect_run(args, sheet, CommandResult { exit_code: 1, stderr: "pulling-force: {message}\n" })
}
