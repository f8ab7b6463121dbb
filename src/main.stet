// pulling-force [SHEET] [-o CHART] [--text]
//
// Reads a job sheet, and saves or prints its chart, or the chart's table as text.
import cli
import io
import system
import ./chart
import ./layers
import ./plain_text
import ./sections { Mistake }
import ./sheet
import ./shift_summary

// Draws a car's force at the wheels in every gear as an SVG chart, with its shifts and top speed.
data Options {
  sheet: cli.File?,  // the job sheet, which is otherwise read from standard input
  out: cli.File?,    // where to save the chart, which is otherwise printed
  text: Bool,        // write the table as plain text, in place of the chart
}

Options is cli.Cli { sheet as "SHEET", out as "-o --out" }

data Failure { exit_code: u8, message: Text }

const mistake_in_sheet: u8 = 1
const cannot_start: u8 = 2
const cannot_save: u8 = 3

// A sheet with a mistake in it gets no chart.
claim before io.save_or_print(_, _) { sheet.read returned _ }
claim never uses files except [read_sheet, holds_sheet, io.save_or_print]
claim never uses Stdout except [cli.read, cli.report, io.save_or_print]

// The chart is drawn from the job that was read, and from the layers of that job.
claim before chart.draw(job, shown) {
  any sheet.read(_) returned accepted {
    identical(job, accepted) and identical(shown, layers.of_job(accepted))
  }
}

// So is the text.
claim before plain_text.write(job, shown) {
  any sheet.read(_) returned accepted {
    identical(job, accepted) and identical(shown, layers.of_job(accepted))
  }
}

claim before save(options, output) {
  if options.text {
    any plain_text.write(_, _) returned written { output == written }
  } else {
    any chart.draw(_, _) returned drawn { output == drawn }
  }
}

fn read_sheet(options: Options) -> Text {
  claim never uses files except [files.read]

  bytes = io.reader_or_stdin(options.sheet?.path()).read_all() catch e {
    fail Failure { exit_code: cannot_start, message: "{e}" }
  }

  bytes.into_text()
    else fail Failure { exit_code: mistake_in_sheet, message: "the sheet isn't UTF-8" }
}

fn describe(mistake: Mistake) -> Text {
  if mistake.line is some(line) { "line {line}: {mistake.message}" } else { mistake.message }
}

// Any sheet counts, and not just the one that was read, which may have been changed on its way in.
fn holds_sheet(path: Path) -> Bool {
  claim never uses files except [files.read]

  if io.stat(path)?.kind != :file { return false }
  var is_sheet = false
  io.open(path).each_line(line => {
    if sections.is_present_line(line) { is_sheet = true }
  })

  is_sheet
}

fn save(options: Options, output: Str) {
  if options.out is some(out) and holds_sheet(out.path()) {
    fail Failure {
      exit_code: cannot_start,
      message: "\"{out.path().display()}\" is a job sheet, and saving would overwrite it",
    }
  }

  io.save_or_print(options.out?.path(), add => add(output))
}

fn run(options: Options) {
  text = read_sheet(options)
  job = sheet.read(text) catch Mistake(mistake) {
    fail Failure { exit_code: mistake_in_sheet, message: describe(mistake) }
  }

  shown = layers.of_job(job)
  output = if options.text { plain_text.write(job, shown) } else { chart.draw(job, shown) }
  save(options, output) catch io.Error(e) {
    fail Failure { exit_code: cannot_save, message: "{e}" }
  }

  for warning in shift_summary.warnings(shown) {
    io.print_error("pulling-force: warning: {warning}")
  }
}

fn main() -> u8 {
  options = cli.read<Options>("pulling-force") catch e { return cli.report(e) }
  run(options) catch e {
    return io.report(e.exit_code, "pulling-force: {system.unquoted_line(e.message)}")
  }

  0
}
