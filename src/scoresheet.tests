// Which line of a sheet is reported as a mistake, and where a sheet may end.
import server/scenarios
import ./box_score { render }
import ./helpers { fives, mistake, opening, rosters, run }
import ./model { Step, write_game }

test "reports the first mistake with its line number, and prints nothing else" with scenarios {
  expect run("{opening}; H6 2+; H7 2+; ") == mistake("line 19: H6 is on the bench")
  expect run("{opening}; ; # timeout; H1 2+; H1 4+") == mistake("line 22: \"4+\" isn't a code")
}

test "a mistyped time or keyword is blamed, and not the word after it" with scenarios {
  (word, rest) = each(("532", "H1 2+"), ("5.32", "H1 2+"), (":32", "H1 2+"), ("peroid", "2"))
  expect run("{rosters}; clock 4 8:00 4:00; {fives}; {word} {rest}")
    == mistake("line 20: \"{word}\" can't begin an entry")
}

test "a character that can't be seen in a message is given by its code point" with scenarios {
  expect run("{opening}; H1 2+\u{a0}")
    == mistake("line 19: \"2+\u{a0}\" (which contains U+00A0) isn't a code")
  expect run("{rosters}; \u{feff}{fives}")
    == mistake("line 17: \"\u{feff}five\" (which contains U+FEFF) can't begin an entry")
}

test "a file can't end without both starting fives" with scenarios {
  expect run("") == mistake("line 1: the file ends, but team H has no starting five")
  expect run("{rosters}; five H1 H2 H3 H4 H5")
    == mistake("line 17: the file ends, but team A has no starting five")
}

test "a file that ends with a free throw owed is reported at the foul" with scenarios {
  expect run("{opening}; H1 2+; A1 foul 2; H1 ft+; ")
    == mistake("line 20: the file ends, but this foul still owes a free throw")
  expect run("{opening}; A1 foul 1; H tech 2; A2 foul 2; H1 ft+; A1 tf+; ")
    == mistake("line 20: the file ends, but this foul still owes a free throw")
  expect run("{opening}; A1 foul 2; H1 foul 1; ")
    == mistake("line 19: the file ends, but this foul still owes a free throw")
}

fn unfinished_at(take sheet: Scoresheet) -> Int? {
  _ = sheet.finish() catch e { return e.line }
  none
}

fn expect_mistake(sheet: Scoresheet, text: [u8], line_number: Int) {
  var spoiled = copy sheet
  spoiled.add_line(text) catch e {
    expect e.line == line_number
    return
  }

  panic("\"{text.utf8_lossy()}\" should have been refused")
}

test "a generated game's mistakes, line numbers and box score are the model's" (
  early: List<Step>,
  rounds: List<List<Step>>,
) {
  written = write_game(
    early,
    rounds,
    begins_with_clock: each(false, true),
    begins_with_limit: each(false, true),
  )
  var sheet = Scoresheet(), lines_read = 0
  for line in written.lines {
    expect unfinished_at(sheet) == line.unfinished_at
    if line.is_allowed {
      sheet.add_line(line.text)
      lines_read += 1
    } else {
      expect_mistake(sheet, line.text, lines_read + 1)
    }
  }

  written.expect_box_score(render(sheet.finish()))
}
