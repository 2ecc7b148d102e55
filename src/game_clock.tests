// Which times a sheet may have, and which lineup changes need one.
import server/scenarios
import ./helpers { fives, mistake, opening, rosters, ruling, run, timed_opening }

// Setting the clock, and writing times.

test "the clock is set once, before any five" {
  clock = "clock 4 8:00 4:00"
  expect ruling("{rosters}; {clock}; H8 = Late Arrival") == "allowed"
  expect ruling("{rosters}; {clock}; {clock}") == "the clock is already set"
  expect ruling("{rosters}; five {each("H1 H2 H3 H4 H5", "A1 A2 A3 A4 A5")}; {clock}")
    == "the clock has to be set before any five"
}

test "a time needs a clock and both fives" {
  expect ruling("{opening}; 5:32 H1 2+") == "a time needs a clock entry, before the first five"
  home_only = "clock 2 8:00 4:00; five H1 H2 H3 H4 H5"
  expect ruling("{rosters}; {home_only}; 8:00 {each("five A1 A2 A3 A4 A5", "H6 for H1")}")
    == "team A has no starting five"
}

test "an entry with a time keeps its other rules" {
  expect ruling("{timed_opening}; 5:32 H6 2+") == "H6 is on the bench"
  expect ruling("{timed_opening}; 5:32 A1 foul 1; 5:32 H1 2+")
    == "a free throw is still owed for the foul on line 20"
  expect ruling("{timed_opening}; 5:32 H1 2-; 5:30 H2 reb") == "allowed"
}

test "a time is within its period's length" {
  expect ruling(
    "{timed_opening}; 8:00 H1 2-; 0:00 H1 2-; period 2; 8:00 H1 2-; period 3; 4:00 H1 2-"
  ) == "allowed"
  expect ruling("{timed_opening}; 8:01 H1 2+") == "this period is only 8:00 long"
  expect ruling("{timed_opening}; period 2; period 3; 4:01 H1 2+")
    == "this period is only 4:00 long"
}

test "the clock doesn't run backward" {
  expect ruling("{timed_opening}; 7:05 H1 2+; H1 2+; 7:05 H1 2+") == "allowed"
  expect ruling("{timed_opening}; 7:05 H1 2+; H1 2+; 7:06 H1 2+")
    == "the clock was already down to 7:05"
}

test "the clock doesn't run from a foul until its last free throw" {
  held = each(
    "4:15 A1 foul 2; H1 ft+",
    "A1 foul 2; 4:15 H1 ft+",
    "5:00 H1 2+; A1 foul 1; 4:15 H6 for H2",
    "4:15 A tech 1; A1 foul 1; H1 tf+",
  )
  entry = each("H1 ft+", "H ftx", "H7 for H3", "A2 foul", "H tech 1")
  expect ruling("{timed_opening}; {held}; 4:15 {entry}") == "allowed"
  expect ruling("{timed_opening}; {held}; 4:14 {entry}")
    == "the clock is stopped at 4:15 until no free throw is owed"
}

test "the clock runs again once no free throw is owed" {
  over = each("4:15 A1 foul", "4:15 A1 foul 1+1; H1 ft-", "4:15 A1 foul 1; 4:15 H ftx")
  expect ruling("{timed_opening}; {over}; {each("4:14 H1 2+", "A1 foul 1; 4:14 H1 ft+")}")
    == "allowed"
}

test "each overtime begins from a tie" {
  expect ruling("{timed_opening}; H1 2+; period 2; A1 2+; period 3; period 4; H1 2+") == "allowed"
  expect ruling("{timed_opening}; H1 3+; period 2; A1 2+; period 3")
    == "overtime needs a tie, but the score is H 3, A 2"
  expect ruling("{timed_opening}; period 2; period 3; A1 2+; period 4")
    == "overtime needs a tie, but the score is H 0, A 2"
}

test "an end follows the rules for times, and waits for the free throws" {
  expect ruling("{timed_opening}; H1 2+; 2:10 A1 foul 1; H1 ft+; 2:09 end") == "allowed"
  expect ruling("{timed_opening}; 2:10 A1 foul 1; 2:10 end")
    == "a free throw is still owed for the foul on line 20"
  expect ruling("{timed_opening}; 2:10 H1 2+; 2:11 end") == "the clock was already down to 2:10"
  expect ruling("{opening}; 2:10 end") == "a time needs a clock entry, before the first five"
}

test "no entry follows an end" {
  entry =
    each("H1 2+", "2:10 A tech", "H6 for H1", "period 2", "H = Hawks", "H8 = Late", "2:10 end")
  expect ruling("{timed_opening}; 2:10 end; {entry}") == "the game has ended"
  expect ruling("{timed_opening}; 2:10 end; ; # The lights failed.") == "allowed"
}

test "a mistake about the clock is reported at its own line" with scenarios {
  start = "{rosters}; clock 4 8:00 4:00; {fives}"
  second_period = "{start}; 1:00 H1 2+; period 2"
  expect run("{second_period}; 7:30 A1 2+; 7:30 H6 for H1; H6 2+; 7:31 A6 for A1")
    == mistake("line 25: the clock was already down to 7:30")
  expect run("{start}; A1 foul 2; 4:15 H1 ft+; 4:15 H6 for H2; 4:14 H1 ft+")
    == mistake("line 23: the clock is stopped at 4:15 until no free throw is owed")
  expect run("{start}; H6 for H5; 6:00 H1 2-; A1 reb; A6 for A5")
    == mistake("line 23: this lineup change needs a time, as the clock may have run since 6:00")
  expect run("{rosters}; clock 2 8:00 4:00; {fives}; H1 3+; period 2; A1 2+; period 3")
    == mistake("line 23: overtime needs a tie, but the score is H 3, A 2")
  expect run("{rosters}; # no clock; {fives}; H1 2+; 5:32 H6 for H1")
    == mistake("line 21: a time needs a clock entry, before the first five")
}

// Lineup changes with no time.

test "a lineup change needs a time after a play or a foul that had none" {
  play = each("H1 2+", "H1 3-", "A1 reb", "H to", "A1 foul", "A1 foul 2", "A tech")
  change = each("H6 for H1", "five A1 A2 A3 A4 A5")
  expect ruling("{timed_opening}; 6:00 H1 2-; {play}; {change}")
    == "this lineup change needs a time, as the clock may have run since 6:00"
  expect ruling("{timed_opening}; 6:00 H1 2-; {play}; 5:00 {change}; H7 for H2") == "allowed"
  expect ruling("{timed_opening}; 6:00 H1 2-; 5:00 {play}; {change}") == "allowed"
}

test "a lineup change needs no time after free throws, or at the start of a period" {
  before = each("", "H1 2+; period 2", "6:00 A1 foul 2; H1 ft+; H ftx", "6:00 A tech 1; H1 tf-")
  expect ruling("{timed_opening}; {before}; H8 = Late Arrival; H8 for H1") == "allowed"
}

test "a foul with no time leaves the time unknown, even while the clock is held" {
  expect ruling("{timed_opening}; 5:32 A1 foul 2; A tech 1; H6 for H1")
    == "this lineup change needs a time, as the clock may have run since 5:32"
}

fn in_doubt_at(time: Str) -> Text {
  "the last lineup change could be at {time} or during the break, "
    + "so give the change its time, or write it after \"period\""
}

test "a period can't come right after a change with no time, while the clock is above 0:00" {
  change = each("H6 for H1", "five A3 A4 A5 A6 A7", "five A1 A2 A3 A4 A5")
  expect ruling("{timed_opening}; {change}; period 2") == in_doubt_at("8:00")
  expect ruling("{timed_opening}; 0:01 H7 for H2; {change}; ; # Break.; period 2")
    == in_doubt_at("0:01")
  expect ruling("{timed_opening}; period 2; period 3; {change}; period 4") == in_doubt_at("4:00")
  expect ruling("{timed_opening}; 0:00 H2 2+; {change}; period 2") == "allowed"
  expect ruling("{timed_opening}; 3:00 {change}; period 2") == "allowed"
  expect ruling(
    "{timed_opening}; {change}; {each("H2 2-", "H8 = Late", "8:00 H7 for H2")}; period 2"
  ) == "allowed"
  expect ruling("{opening}; {change}; period 2") == "allowed"
}

test "a period may come right after a first five, or the replacement of a fouled-out player" {
  expect ruling("{timed_opening}; period 2") == "allowed"
  out = "limit 2; {timed_opening}; A1 foul; 5:00 A1 foul"
  replacement = each("A6 for A1", "five A2 A3 A4 A5 A6", "five A3 A4 A5 A6 A7")
  other = each("H6 for H1", "five A2 A3 A4 A5 A7")
  expect ruling("{out}; H7 for H2; {replacement}; period 2") == "allowed"
  expect ruling("{out}; {replacement}; {other}; period 2") == in_doubt_at("5:00")
}

test "a change that may have been made during the break is refused at the period" with scenarios {
  entries = "clock 4 8:00 4:00; {fives}; 3:00 H1 2+; H6 for H1; # The break.; period 2"
  expect run("{rosters}; {entries}") == mistake(
    "line 23: the last lineup change could be at 3:00 or during the break, "
      + "so give the change its time, or write it after \"period\""
  )
}
