// These tests run the real main on a simulated machine.
import server/scenarios {
  CommandResult, check_all_or_nothing, read_file, read_file_bytes, run_command, write_file,
}
import ./drawn { text_of }
import ./samples { simple_sheet }

fn with_tool(scene: fn()) {
  scenarios.run(main, autostart: false, files: [("car", simple_sheet), ("old.svg", "old")], scene)
}

fn refusal(exit_code: u8, message: Str) -> CommandResult {
  CommandResult { exit_code, stderr: "pulling-force: {message}\n" }
}

fn refusal_to_replace(name: Str) -> CommandResult {
  refusal(2, "\"{name}\" is a job sheet, and saving would overwrite it")
}

test "the same chart is printed or saved, from a file or standard input" with scenarios {
  with_tool(() => {
    printed = run_command("car")
    expect printed.stdout.starts_with("<svg ") and printed.stdout.ends_with("</svg>\n")
    expect run_command("", input: simple_sheet) == CommandResult { stdout: printed.stdout }
    expect run_command("car -o old.svg") == CommandResult {}
    expect read_file("old.svg") == printed.stdout
  })
}

test "a mistake is pointed out, and leaves the last chart alone" with scenarios {
  with_tool(() => {
    expect run_command("-o old.svg", input: simple_sheet.replace("kg", "t"))
      == refusal(1, "line 9: weight: the unit must be kg or lb")
    expect run_command("-o old.svg", input: "") == refusal(1, "there's no [present] section")
    write_file("binary", [u8(255)])
    expect run_command("binary -o old.svg") == refusal(1, "the sheet isn't UTF-8")
    expect read_file("old.svg") == "old"
  })
}

test "files that can't be used are reported" with scenarios {
  with_tool(() => {
    expect run_command("x") == refusal(2, "\"x\": no such file or folder")
    expect run_command("car -o x/y") == refusal(3, "\"x/y\": no such file or folder")
    expect run_command("car -o ./car") == refusal_to_replace("./car")
    expect read_file("car") == simple_sheet
  })
}

test "a sheet that came from standard input isn't overwritten" with scenarios {
  with_tool(() => {
    expect run_command("-o car", input: simple_sheet) == refusal_to_replace("car")
    expect read_file("car") == simple_sheet
  })
}

type Blank = space | tab | form_feed | carriage_return
type Encoding = utf8 | utf16_little | utf16_big
type Marks = Int where 0 <= it <= 2

// A file with a [present] line. The lines around it are any bytes at all.
data SheetFile {
  byte_order_marks: Marks,
  above: List<List<u8>>,
  indent: List<Blank>,
  capitals: [Bool; 9],
  trailing: List<Blank>,
  below: List<List<u8>>,
  encoding: Encoding,
}

fn blanks(kinds: [Blank]) -> List<u8> { kinds.map(kind => " \t\u{c}\r"[Int(kind)]) }

fn SheetFile.bytes(self) -> List<u8> {
  name = List.filled_by(9, i => (if @capitals[i] { "[PRESENT]" } else { "[present]" })[i])
  line = blanks(@indent) + name + blanks(@trailing)
  text = (@above + [line] + @below).join("\n")
  if @encoding is :utf8 { return concat(["\u{feff}".repeat(@byte_order_marks), text]) }

  units = List.filled(@byte_order_marks, u16(0xfeff)) + text.map(byte => u16(byte))
  units.flat_map(unit => if @encoding is :utf16_big { unit.be_bytes() } else { unit.le_bytes() })
}

test "no file with a [present] line is replaced" (file: SheetFile, is_text: Bool) with scenarios {
  with_tool(() => {
    write_file("other", file.bytes())
    result = run_command("car -o other{if is_text { " --text" } else { "" }}")
    expect read_file_bytes("other") == file.bytes()
    expect result == refusal_to_replace("other")
  })
}

test "any other file is replaced, even if it mentions [present]" with scenarios {
  with_tool(() => {
    line = each(
      "",
      "# [present]",
      "title: [present]",
      "[present] x",
      "[ present ]",
      "é[present]",
      "present",
      "[proposed]",
    )
    write_file("other", concat([simple_sheet.replace("[present]", line), [u8(0xe9)]]))
    expect run_command("car --text -o other") == CommandResult {}
    expect read_file("other") == text_of(simple_sheet)
  })
}

test "whatever fails, the saved chart is the old one or the new one" with scenarios {
  with_tool(() => check_all_or_nothing("car -o old.svg"))
}

test "a warning is printed as well as drawn, and isn't a failure" with scenarios {
  with_tool(() => {
    reason = "2nd is no taller than 1st, so check the ratios and their order"
    expect run_command("-o new.svg", input: simple_sheet.replace("3 1.0", "1 3"))
      == CommandResult { stderr: "pulling-force: warning: present 1→2: {reason}\n" }
    expect read_file("new.svg") is some(svg) and svg.contains(">Warning: {reason}<")
  })
}

test "each warning names its own setup and pair" with scenarios {
  with_tool(() => {
    input = "{simple_sheet}\n[proposed]\ngears: 7 1 0.8 0.8"
    expect run_command("-o new.svg", input: input).stderr.lines() == [
      "pulling-force: warning: proposed 1→2: even from the rev limit, 2nd drops the engine to 857 rpm, below the first reading at 1,000",
      "pulling-force: warning: proposed 3→4: 4th is no taller than 3rd, so check the ratios and their order",
    ]
  })
}

test "a wrong option is reported, and gets no chart" with scenarios {
  with_tool(() => {
    result = run_command("car --png")
    expect result.exit_code == 2 and result.stdout.is_empty() and result.stderr.contains("--png")
  })
}

test "the text is printed, saved and refused as a chart is" with scenarios {
  with_tool(() => {
    text = text_of(simple_sheet)
    expect run_command("--text car") == CommandResult { stdout: text }
    expect run_command("car --text -o old.svg") == CommandResult {}
    expect run_command("--text -o old.svg", input: "") == refusal(1, "there's no [present] section")
    expect read_file("old.svg") == text
    expect run_command("car --text -o car") == refusal_to_replace("car")
    expect run_command("car --text -o x/y") == refusal(3, "\"x/y\": no such file or folder")

    input = simple_sheet.replace("3 1.0", "1 3")
    expect run_command("--text", input: input)
      == CommandResult { stdout: text_of(input), stderr: run_command("", input: input).stderr }
  })
}
