// Compares the printed box score of generated games, and the lines that are refused, with a model.
import ./model { Step, write_game }
import ./scoresheet { Scoresheet }

test "a generated game matches the model" (early: List<Step>, rounds: List<List<Step>>) {
  written = write_game(early, rounds)
  var sheet = Scoresheet(), lines_read = 0
  for line in written.lines {
    expect unfinished_at(sheet) == line.unfinished_at
    if line.is_allowed {
      sheet.add_line(line.text)
      lines_read += 1
    } else {
      expect_mistake(sheet, line.text, lines_read + 1)
    }
  }

  written.expect_box_score(render(sheet.finish()))
}

fn unfinished_at(take sheet: Scoresheet) -> Int? {
  _ = sheet.finish() catch mistake { return mistake.line }
  none
}

fn expect_mistake(sheet: Scoresheet, text: [u8], line_number: Int) {
  var spoiled = copy sheet
  spoiled.add_line(text) catch mistake {
    expect mistake.line == line_number
    return
  }

  panic("\"{text.utf8_lossy()}\" should have been refused")
}
