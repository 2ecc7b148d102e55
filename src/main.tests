// These tests run the real main on a simulated machine.
import sim
import server/scenarios { CommandResult, run_command, start_command }
import ./helpers { fives, mistake, opening, rosters, run, timed_opening, unnamed_opening }
import ./model { Line, Step, write_game }

const sample: Str = embed "../samples/scrimmage.txt"
const sample_box_score: Str = embed "../samples/scrimmage.out"

const unnamed_box_score: Str = """
  Period  1  Final
  Home    3      3
  Away    0      0

  #  Home   PTS   FG   3P   FT  OR  REB  AST  STL  BLK  TO  PF  TF  +/-
  1  Ada *    3  1-1  1-1  0-0   0    0    0    0    0   0   0   0   +3
  2  Bea *    0  0-0  0-0  0-0   0    0    0    0    0   0   0   0   +3
  3  Cy *     0  0-0  0-0  0-0   0    0    0    0    0   0   0   0   +3
  4  Di *     0  0-0  0-0  0-0   0    0    0    0    0   0   0   0   +3
  5  Eve *    0  0-0  0-0  0-0   0    0    0    0    0   0   0   0   +3
  6  Flo    DNP
  7  Gia    DNP
     Total    3  1-1  1-1  0-0   0    0    0    0    0   0   0   0  +15

  #  Away   PTS   FG   3P   FT  OR  REB  AST  STL  BLK  TO  PF  TF  +/-
  1  Ivy *    0  0-0  0-0  0-0   0    0    0    0    0   0   0   0   -3
  2  Jo *     0  0-0  0-0  0-0   0    0    0    0    0   0   0   0   -3
  3  Kit *    0  0-0  0-0  0-0   0    0    0    0    0   0   0   0   -3
  4  Lu *     0  0-0  0-0  0-0   0    0    0    0    0   0   0   0   -3
  5  Mo *     0  0-0  0-0  0-0   0    0    0    0    0   0   0   0   -3
  6  Nan    DNP
  7  Oda      0  0-0  0-0  0-0   0    0    0    0    0   0   0   1    0
     Total    0  0-0  0-0  0-0   0    0    0    0    0   0   0   1  -15

  * starter   OR offensive rebounds   REB all rebounds   DNP did not play

  """

pub fn with_tool(scene: fn()) {
  scenarios.run(main, autostart: false, files: [("game.txt", sample)], scene)
}

test "prints the box score of a file or of standard input" with scenarios {
  with_tool(() => {
    expect run_command("game.txt") == CommandResult { stdout: sample_box_score }
    expect run_command("-", input: sample) == CommandResult { stdout: sample_box_score }
  })
}

test "reads a file that was saved on Windows" with scenarios {
  with_tool(() => {
    input = "\u{feff}{sample.replace("\n", "\r\n")}"
    expect run_command("-", input: input) == CommandResult { stdout: sample_box_score }
  })
}

test "a long line is read whole, as one line" with scenarios {
  gap = " ".repeat(70_000)
  expect run("{opening}; #{gap}H7 2+; H1 2+{gap}H6") == mistake("line 20: H6 is on the bench")

  name = "Zoë{"-Marie".repeat(100)}"
  expect run("{opening}; H8 = {name}; H8 for H1").stdout.contains("\n8  {name}  ")
}

test "the periods line up, however many there are" with scenarios {
  periods = List.filled_by(16, index => "period {index + 2}").join("; ")
  expect run("{opening}; {periods}; {"A1 3+; ".repeat(4)}").stdout.lines()[..3] == [
    "Period  1  2  3  4  5  6  7  8  9  10  11  12  13  14  15  16  17  Final",
    "Hawks   0  0  0  0  0  0  0  0  0   0   0   0   0   0   0   0   0      0",
    "Owls    0  0  0  0  0  0  0  0  0   0   0   0   0   0   0   0  12     12",
  ]
}

test "with a clock, the periods after the regular ones are headed as overtimes" with scenarios {
  expect run("{timed_opening}; period 2; period 3; period 4; period 5; H1 2+").stdout.lines()[..3]
    == [
      "Period  1  2  OT  2OT  3OT  Final",
      "Hawks   0  0   0    0    2      2",
      "Owls    0  0   0    0    0      0",
    ]
}

test "a byte-order mark is only ignored at the start of the file" with scenarios {
  expect run("{opening}; \u{feff}H1 2+")
    == mistake("line 19: expected a player such as H4, not \"\u{feff}H1\" (which contains U+FEFF)")
}

test "reports the first mistake with its line number, and prints nothing else" with scenarios {
  expect run("{opening}; H6 2+; H7 2+; ") == mistake("line 19: H6 is on the bench")
  expect run("{opening}; ; # timeout; H1 2+; H1 4+") == mistake("line 22: \"4+\" isn't a code")
}

test "a file can't end without both starting fives" with scenarios {
  expect run("") == mistake("line 1: the file ends, but team H has no starting five")
  expect run("{rosters}; five H1 H2 H3 H4 H5")
    == mistake("line 17: the file ends, but team A has no starting five")
}

test "a file that ends with a free throw owed is reported at the foul" with scenarios {
  expect run("{opening}; H1 2+; A1 foul 2; H1 ft+; ")
    == mistake("line 20: the file ends, but this foul still owes a free throw")
  expect run("{opening}; A1 foul 2; H1 foul 1; ")
    == mistake("line 19: the file ends, but this foul still owes a free throw")
}

test "unnamed teams are Home and Away, and an empty Team row is left out" with scenarios {
  expect run("{unnamed_opening}; H1 3+; A7 tech; ") == CommandResult { stdout: unnamed_box_score }
}

// Saves the lines as some editor might, and runs the program on them.
fn run_on_lines(lines: [Line]) -> CommandResult {
  var file = concat([sim.one_of(["", "\u{feff}"])])
  for index, line in lines {
    file.extend(line.text)
    needs_ending = index < lines.size - 1 or line.text.is_empty()
    if needs_ending or Sim.below(2) == 0 { file.extend(sim.one_of(["\n", "\r\n"])) }
  }

  scenarios.write_file("generated.txt", file)
  run_command("generated.txt")
}

fn expect_mistake_on(line_number: Int, ran: CommandResult) {
  expect ran.exit_code == 1 and ran.stdout == ""
  expect ran.stderr.starts_with("courtside: line {line_number}: ") and ran.stderr.lines().size == 1
}

fn allowed(lines: [Line]) -> List<Line> { lines.filter(line => line.is_allowed) }

test "a generated file is read as the model says" (early: List<Step>, rounds: List<List<Step>>)
    with scenarios {
  written = write_game(
    early,
    rounds,
    begins_with_clock: each(false, true),
    begins_with_limit: each(false, true),
  )
  lines = written.lines
  with_tool(() => {
    whole = run_on_lines(allowed(lines))
    expect whole.exit_code == 0 and whole.stderr == ""
    written.expect_box_score(whole.stdout)

    // The same game with every mistake after some point left in, and then cut off at that point.
    cut = Sim.below(lines.size)
    start = allowed(lines[..cut])
    flawed = start + lines[cut..]
    if flawed.find_where(line => not line.is_allowed) is some(index) {
      expect_mistake_on(index + 1, run_on_lines(flawed))
    }

    match lines[cut].unfinished_at {
      some(line_number) => expect_mistake_on(line_number, run_on_lines(start))
      none => expect run_on_lines(start).exit_code == 0
    }
  })
}

test "control characters in a file don't reach the terminal" with scenarios {
  report = run("{unnamed_opening}; H = \u{1b}[2J; H8 = \u{1b}[2J")
  expect report.exit_code == 0 and not report.stdout.contains("\u{1b}")
  complaint = run("{opening}; H1 \u{1b}[2J")
  expect complaint.exit_code == 1 and not complaint.stderr.contains("\u{1b}")
}

test "wrong arguments exit with 2" with scenarios {
  with_tool(() => {
    expect run_command("x")
      == CommandResult { exit_code: 2, stderr: "courtside: \"x\": no such file or folder\n" }
    expect run_command("").exit_code == 2
  })
}

test "lost output exits with 3" with scenarios {
  with_tool(() => {
    process = start_command("game.txt")
    process.close_output()
    expect process.wait_for_exit(1m) == 3
  })
}

test "a mistyped time or keyword is blamed, and not the word after it" with scenarios {
  (word, rest) = each(("532", "H1 2+"), ("5.32", "H1 2+"), (":32", "H1 2+"), ("peroid", "2"))
  expect run("{rosters}; clock 4 8:00 4:00; {fives}; {word} {rest}")
    == mistake("line 20: \"{word}\" can't begin an entry")
}

test "a character that can't be seen in a message is given by its code point" with scenarios {
  expect run("{opening}; H1 2+\u{a0}")
    == mistake("line 19: \"2+\u{a0}\" (which contains U+00A0) isn't a code")
  expect run("{rosters}; \u{feff}{fives}")
    == mistake("line 17: \"\u{feff}five\" (which contains U+FEFF) can't begin an entry")
}
