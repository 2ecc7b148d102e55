// Compares the printed box score of generated games, and the lines that are refused, with a model.
import ./entry { TimedEntry }
import ./model { Step, write_game }
import ./scoresheet { Scoresheet }
import ./shorthand

test "a generated game matches the model" (early: List<Step>, rounds: List<List<Step>>) {
  written = write_game(
    early,
    rounds,
    begins_with_clock: each(false, true),
    begins_with_limit: each(false, true),
  )
  var sheet = Scoresheet(), lines_read = 0
  for line in written.lines {
    expect unfinished_at(sheet) == line.unfinished_at
    if line.is_allowed {
      sheet.add_line(line.text)
      lines_read += 1
    } else {
      expect_mistake(sheet, line.text, lines_read + 1)
    }
  }

  written.expect_box_score(render(sheet.finish()))
}

test "a clock and times change nothing but the minutes" (
  early: List<Step>,
  rounds: List<List<Step>>,
) {
  var with_clock = Game(), without = Game()
  written = write_game(early, rounds, begins_with_clock: true, begins_with_limit: each(false, true))
  for index, line in written.lines {
    if not line.is_allowed { continue }
    timed = shorthand.parse(line.text) else continue
    with_clock.apply(timed, index + 1)
    if timed.entry is not :clock(_) | :end {
      without.apply(TimedEntry { ..timed, time: none }, index + 1)
    }
  }

  with_clock.finish()
  expect with_clock.fouled_out == without.fouled_out
  for side in Side.all {
    expect score_row(with_clock, side) == score_row(without, side)
    expect team_rows(with_clock, side).map(row => without_minutes(row)) == team_rows(without, side)
  }
}

fn without_minutes(row: [Text]) -> List<Text> {
  if row[2] == "DNP" { row } else { row[..2] + row[3..] }
}

fn unfinished_at(take sheet: Scoresheet) -> Int? {
  _ = sheet.finish() catch mistake { return mistake.line }
  none
}

fn expect_mistake(sheet: Scoresheet, text: [u8], line_number: Int) {
  var spoiled = copy sheet
  spoiled.add_line(text) catch mistake {
    expect mistake.line == line_number
    return
  }

  panic("\"{text.utf8_lossy()}\" should have been refused")
}
