// The command's arguments, input and output. These tests run the real main on a simulated machine.
import sim
import server/scenarios { CommandResult, run_command, start_command }
import ./helpers { mistake, opening, run, unnamed_opening }
import ./model { Line, Step, write_game }

const readme: Str = embed "../README.md"
const sample: Str = embed "../samples/scrimmage.txt"
const sample_box_score: Str = embed "../samples/scrimmage.out"

pub fn with_tool(scene: fn()) {
  scenarios.run(main, autostart: false, files: [("game.txt", sample)], scene)
}

// Arguments and output.

test "prints the box score of a file or of standard input" with scenarios {
  with_tool(() => {
    expect run_command("game.txt") == CommandResult { stdout: sample_box_score }
    expect run_command("-", input: sample) == CommandResult { stdout: sample_box_score }
  })
}

test "the README's sheet runs as shown" with scenarios {
  [_, sheet, _, stdout, _] =
    readme.split_text("```\n").list() else panic("it has two fenced blocks")
  expect run(sheet) == CommandResult { stdout }
  expect run("{sheet}H5 2+") == mistake("line 22: H5 is on the bench")
}

test "wrong arguments exit with 2" with scenarios {
  with_tool(() => {
    expect run_command("missing.txt") == CommandResult {
      exit_code: 2,
      stderr: "courtside: \"missing.txt\": no such file or folder\n",
    }

    expect run_command("").exit_code == 2
  })
}

test "lost output exits with 3" with scenarios {
  with_tool(() => {
    process = start_command("game.txt")
    process.close_output()
    expect process.wait_for_exit(1m) == 3
  })
}

test "control characters in a file don't reach the terminal" with scenarios {
  report = run("{unnamed_opening}; H = \u{1b}[2J; H8 = \u{1b}[2J")
  expect report.exit_code == 0 and not report.stdout.contains("\u{1b}")
  complaint = run("{opening}; H1 \u{1b}[2J")
  expect complaint.exit_code == 1 and not complaint.stderr.contains("\u{1b}")
}

// Reading the file.

test "reads a file that was saved on Windows" with scenarios {
  with_tool(() => {
    input = "\u{feff}{sample.replace("\n", "\r\n")}"
    expect run_command("-", input: input) == CommandResult { stdout: sample_box_score }
  })
}

test "a long line is read whole, as one line" with scenarios {
  gap = " ".repeat(70_000)
  expect run("{opening}; #{gap}H7 2+; H1 2+{gap}H6") == mistake("line 20: H6 is on the bench")

  name = "Zoë{"-Marie".repeat(100)}"
  expect run("{opening}; H8 = {name}; H8 for H1").stdout.contains("\n8  {name}  ")
}

test "a byte-order mark is only ignored at the start of the file" with scenarios {
  expect run("{opening}; \u{feff}H1 2+")
    == mistake("line 19: expected a player such as H4, not \"\u{feff}H1\" (which contains U+FEFF)")
}

// Saves the lines as some editor might, and runs the program on them.
fn run_on_lines(lines: [Line]) -> CommandResult {
  var file = concat([sim.one_of(["", "\u{feff}"])])
  for index, line in lines {
    file.extend(line.text)
    needs_ending = index < lines.size - 1 or line.text.is_empty()
    if needs_ending or Sim.below(2) == 0 { file.extend(sim.one_of(["\n", "\r\n"])) }
  }

  scenarios.write_file("generated.txt", file)
  run_command("generated.txt")
}

fn expect_mistake_on(line_number: Int, ran: CommandResult) {
  expect ran.exit_code == 1 and ran.stdout == ""
  expect ran.stderr.starts_with("courtside: line {line_number}: ") and ran.stderr.lines().size == 1
}

fn allowed(lines: [Line]) -> List<Line> { lines.filter(line => line.is_allowed) }

test "a generated file is read as the model says" (early: List<Step>, rounds: List<List<Step>>)
    with scenarios {
  written = write_game(
    early,
    rounds,
    begins_with_clock: each(false, true),
    begins_with_limit: each(false, true),
  )
  lines = written.lines
  with_tool(() => {
    whole = run_on_lines(allowed(lines))
    expect whole.exit_code == 0 and whole.stderr == ""
    written.expect_box_score(whole.stdout)

    // The same game with every mistake after some point left in, and then cut off at that point.
    cut = Sim.below(lines.size)
    start = allowed(lines[..cut])
    flawed = start + lines[cut..]
    if flawed.find_where(line => not line.is_allowed) is some(index) {
      expect_mistake_on(index + 1, run_on_lines(flawed))
    }

    match lines[cut].unfinished_at {
      some(line_number) => expect_mistake_on(line_number, run_on_lines(start))
      none => expect run_on_lines(start).exit_code == 0
    }
  })
}
