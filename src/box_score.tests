// How a box score is laid out.
import server/scenarios { CommandResult }
import ./entry { TimedEntry }
import ./helpers { fouled_out, opening, run, timed_opening, unnamed_opening }
import ./model { Step, write_game }
import ./shorthand

test "unnamed teams are Home and Away, and an empty Team row is left out" with scenarios {
  stdout = """
    Period  1  Final
    Home    3      3
    Away    0      0

    #  Home   PTS   FG   3P   FT  OR  REB  AST  STL  BLK  TO  PF  TF  +/-
    1  Ada *    3  1-1  1-1  0-0   0    0    0    0    0   0   0   0   +3
    2  Bea *    0  0-0  0-0  0-0   0    0    0    0    0   0   0   0   +3
    3  Cy *     0  0-0  0-0  0-0   0    0    0    0    0   0   0   0   +3
    4  Di *     0  0-0  0-0  0-0   0    0    0    0    0   0   0   0   +3
    5  Eve *    0  0-0  0-0  0-0   0    0    0    0    0   0   0   0   +3
    6  Flo    DNP
    7  Gia    DNP
       Total    3  1-1  1-1  0-0   0    0    0    0    0   0   0   0  +15

    #  Away   PTS   FG   3P   FT  OR  REB  AST  STL  BLK  TO  PF  TF  +/-
    1  Ivy *    0  0-0  0-0  0-0   0    0    0    0    0   0   0   0   -3
    2  Jo *     0  0-0  0-0  0-0   0    0    0    0    0   0   0   0   -3
    3  Kit *    0  0-0  0-0  0-0   0    0    0    0    0   0   0   0   -3
    4  Lu *     0  0-0  0-0  0-0   0    0    0    0    0   0   0   0   -3
    5  Mo *     0  0-0  0-0  0-0   0    0    0    0    0   0   0   0   -3
    6  Nan    DNP
    7  Oda      0  0-0  0-0  0-0   0    0    0    0    0   0   0   1    0
       Total    0  0-0  0-0  0-0   0    0    0    0    0   0   0   1  -15

    * starter   OR offensive rebounds   REB all rebounds   DNP did not play

    """
  expect run("{unnamed_opening}; H1 3+; A7 tech; ") == CommandResult { stdout }
}

test "the periods line up, however many there are" with scenarios {
  periods = List.filled_by(16, index => "period {index + 2}").join("; ")
  expect run("{opening}; {periods}; {"A1 3+; ".repeat(4)}").stdout.lines()[..3] == [
    "Period  1  2  3  4  5  6  7  8  9  10  11  12  13  14  15  16  17  Final",
    "Hawks   0  0  0  0  0  0  0  0  0   0   0   0   0   0   0   0   0      0",
    "Owls    0  0  0  0  0  0  0  0  0   0   0   0   0   0   0   0  12     12",
  ]
}

test "with a clock, the periods after the regular ones are headed as overtimes" with scenarios {
  expect run("{timed_opening}; period 2; period 3; period 4; period 5; H1 2+").stdout.lines()[..3]
    == [
      "Period  1  2  OT  2OT  3OT  Final",
      "Hawks   0  0   0    0    2      2",
      "Owls    0  0   0    0    0      0",
    ]
}

fn without_minutes(row: [Text]) -> List<Text> {
  if row[2] == "DNP" { row } else { row[..2] + row[3..] }
}

test "a clock and times change nothing but the minutes" (
  early: List<Step>,
  rounds: List<List<Step>>,
) {
  var with_clock = Game(), without = Game()
  written = write_game(early, rounds, begins_with_clock: true, begins_with_limit: each(false, true))
  for index, line in written.lines {
    if not line.is_allowed { continue }
    timed = shorthand.parse(line.text) else continue
    with_clock.apply(timed, index + 1)
    if timed.entry is not :clock(_) | :end {
      without.apply(TimedEntry { ..timed, time: none }, index + 1)
    }
  }

  with_clock.finish()
  expect fouled_out(with_clock) == fouled_out(without)
  for side in Side.all {
    expect score_row(with_clock, side) == score_row(without, side)
    expect team_rows(with_clock, side).map(row => without_minutes(row)) == team_rows(without, side)
  }
}

test "jerseys are shown as written and in the roster's order, however the sheet is typed"
    with scenarios {
  typed = "\u{feff}H0 = Ada; H00 = Bea; H7 = Cy  Lee # captain; H07 = Di; H5 = Eve; A1 = Ivy; "
    + "A2 = Jo; A3 = Kit; A4 = Lu; A5 = Mo; FIVE h0 h00 h7 h07 h5; five A1 A2 A3 A4 A5; ; "
    + "h00\t3+\th0; A1 2- H07; A reb; A to H7; Period 02; A9 = Zoë; a9 FOR a5; A9 2+#layup; "
  sheet = typed.replace("; ", "\r; ")
  stdout = """
    Period  1  2  Final
    Home    3  0      3
    Away    0  2      2

     #  Home      PTS   FG   3P   FT  OR  REB  AST  STL  BLK  TO  PF  TF  +/-
     0  Ada *       0  0-0  0-0  0-0   0    0    1    0    0   0   0   0   +1
    00  Bea *       3  1-1  1-1  0-0   0    0    0    0    0   0   0   0   +1
     7  Cy Lee *    0  0-0  0-0  0-0   0    0    0    1    0   0   0   0   +1
    07  Di *        0  0-0  0-0  0-0   0    0    0    0    1   0   0   0   +1
     5  Eve *       0  0-0  0-0  0-0   0    0    0    0    0   0   0   0   +1
        Total       3  1-1  1-1  0-0   0    0    1    1    1   0   0   0   +5

    #  Away   PTS   FG   3P   FT  OR  REB  AST  STL  BLK  TO  PF  TF  +/-
    1  Ivy *    0  0-1  0-0  0-0   0    0    0    0    0   0   0   0   -1
    2  Jo *     0  0-0  0-0  0-0   0    0    0    0    0   0   0   0   -1
    3  Kit *    0  0-0  0-0  0-0   0    0    0    0    0   0   0   0   -1
    4  Lu *     0  0-0  0-0  0-0   0    0    0    0    0   0   0   0   -1
    5  Mo *     0  0-0  0-0  0-0   0    0    0    0    0   0   0   0   -3
    9  Zoë      2  1-1  0-0  0-0   0    0    0    0    0   0   0   0   +2
       Team     0  0-0  0-0  0-0   1    1    0    0    0   1   0   0    0
       Total    2  1-2  0-0  0-0   1    1    0    0    0   1   0   0   -5

    * starter   OR offensive rebounds   REB all rebounds   DNP did not play

    """
  expect run(sheet) == CommandResult { stdout }
}
