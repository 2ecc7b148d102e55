// Who fouls out and when, and what they may still do. Replacing them is in replacements.tests.
import server/scenarios { CommandResult }
import ./helpers {
  a1_out, fives, fouled_out, mistake, opening, play, play_out, rosters, ruling, run, seconds,
  timed_opening,
}

// Reaching the limit.

test "the limit is set once, before any five, with or without a clock" {
  clock = "clock 4 8:00 4:00"
  rules = each("limit 5", "limit 5; {clock}", "{clock}; limit 5")
  expect ruling("{rosters}; {rules}") == "allowed"
  expect ruling("{rosters}; limit 5; limit {each(5, 6)}") == "the limit is already set"
  expect ruling("{rosters}; five {each("H1 H2 H3 H4 H5", "A1 A2 A3 A4 A5")}; limit 5")
    == "the limit has to be set before any five"
}

test "players foul out in order, at the limit, and technicals don't count" {
  fouls = "H3 foul; H1 foul; H1 tech; H1 tech; A2 foul; A2 foul; A2 tech; H3 foul"
  expect fouled_out(play("limit 2; {opening}; {fouls}")) == ["A2", "H3"]
  expect fouled_out(play("{opening}; {fouls}")).is_empty()
}

test "technicals don't count toward the limit" with scenarios {
  sheet = "{rosters}; limit 5; {fives}; H1 foul; H1 foul; H1 foul; H1 foul; H1 tech; H1 tech; H1 2+"
  stdout = """
    Period  1  Final
    Hawks   2      2
    Owls    0      0

    #  Hawks  PTS   FG   3P   FT  OR  REB  AST  STL  BLK  TO  PF  TF  +/-
    1  Ada *    2  1-1  0-0  0-0   0    0    0    0    0   0   4   2   +2
    2  Bea *    0  0-0  0-0  0-0   0    0    0    0    0   0   0   0   +2
    3  Cy *     0  0-0  0-0  0-0   0    0    0    0    0   0   0   0   +2
    4  Di *     0  0-0  0-0  0-0   0    0    0    0    0   0   0   0   +2
    5  Eve *    0  0-0  0-0  0-0   0    0    0    0    0   0   0   0   +2
    6  Flo    DNP
    7  Gia    DNP
       Total    2  1-1  0-0  0-0   0    0    0    0    0   0   4   2  +10

    #  Owls   PTS   FG   3P   FT  OR  REB  AST  STL  BLK  TO  PF  TF  +/-
    1  Ivy *    0  0-0  0-0  0-0   0    0    0    0    0   0   0   0   -2
    2  Jo *     0  0-0  0-0  0-0   0    0    0    0    0   0   0   0   -2
    3  Kit *    0  0-0  0-0  0-0   0    0    0    0    0   0   0   0   -2
    4  Lu *     0  0-0  0-0  0-0   0    0    0    0    0   0   0   0   -2
    5  Mo *     0  0-0  0-0  0-0   0    0    0    0    0   0   0   0   -2
    6  Nan    DNP
    7  Oda    DNP
       Total    0  0-0  0-0  0-0   0    0    0    0    0   0   0   0  -10

    * starter   OR offensive rebounds   REB all rebounds   DNP did not play

    """
  expect run(sheet) == CommandResult { stdout }
}

test "with no limit, nobody fouls out" with scenarios {
  sheet = "{opening}; H1 foul; H1 foul; H1 foul; H1 foul; H1 foul; H1 foul; H1 foul; H1 3+"
  stdout = """
    Period  1  Final
    Hawks   3      3
    Owls    0      0

    #  Hawks  PTS   FG   3P   FT  OR  REB  AST  STL  BLK  TO  PF  TF  +/-
    1  Ada *    3  1-1  1-1  0-0   0    0    0    0    0   0   7   0   +3
    2  Bea *    0  0-0  0-0  0-0   0    0    0    0    0   0   0   0   +3
    3  Cy *     0  0-0  0-0  0-0   0    0    0    0    0   0   0   0   +3
    4  Di *     0  0-0  0-0  0-0   0    0    0    0    0   0   0   0   +3
    5  Eve *    0  0-0  0-0  0-0   0    0    0    0    0   0   0   0   +3
    6  Flo    DNP
    7  Gia    DNP
       Total    3  1-1  1-1  0-0   0    0    0    0    0   0   7   0  +15

    #  Owls   PTS   FG   3P   FT  OR  REB  AST  STL  BLK  TO  PF  TF  +/-
    1  Ivy *    0  0-0  0-0  0-0   0    0    0    0    0   0   0   0   -3
    2  Jo *     0  0-0  0-0  0-0   0    0    0    0    0   0   0   0   -3
    3  Kit *    0  0-0  0-0  0-0   0    0    0    0    0   0   0   0   -3
    4  Lu *     0  0-0  0-0  0-0   0    0    0    0    0   0   0   0   -3
    5  Mo *     0  0-0  0-0  0-0   0    0    0    0    0   0   0   0   -3
    6  Nan    DNP
    7  Oda    DNP
       Total    0  0-0  0-0  0-0   0    0    0    0    0   0   0   0  -15

    * starter   OR offensive rebounds   REB all rebounds   DNP did not play

    """
  expect run(sheet) == CommandResult { stdout }
}

test "a player who fouls out is listed after the legend, and answers for that foul's free throws"
    with scenarios {
  sheet = "{rosters}; limit 2; {fives}; A2 foul; A2 3+; A2 foul 2; H1 ft+; A6 for A2; "
    + "H1 ft+; H2 2+ H1"
  stdout = """
    Period  1  Final
    Hawks   4      4
    Owls    3      3

    #  Hawks  PTS   FG   3P   FT  OR  REB  AST  STL  BLK  TO  PF  TF  +/-
    1  Ada *    2  0-0  0-0  2-2   0    0    1    0    0   0   0   0   +1
    2  Bea *    2  1-1  0-0  0-0   0    0    0    0    0   0   0   0   +1
    3  Cy *     0  0-0  0-0  0-0   0    0    0    0    0   0   0   0   +1
    4  Di *     0  0-0  0-0  0-0   0    0    0    0    0   0   0   0   +1
    5  Eve *    0  0-0  0-0  0-0   0    0    0    0    0   0   0   0   +1
    6  Flo    DNP
    7  Gia    DNP
       Total    4  1-1  0-0  2-2   0    0    1    0    0   0   0   0   +5

    #  Owls   PTS   FG   3P   FT  OR  REB  AST  STL  BLK  TO  PF  TF  +/-
    1  Ivy *    0  0-0  0-0  0-0   0    0    0    0    0   0   0   0   -1
    2  Jo *     3  1-1  1-1  0-0   0    0    0    0    0   0   2   0   +1
    3  Kit *    0  0-0  0-0  0-0   0    0    0    0    0   0   0   0   -1
    4  Lu *     0  0-0  0-0  0-0   0    0    0    0    0   0   0   0   -1
    5  Mo *     0  0-0  0-0  0-0   0    0    0    0    0   0   0   0   -1
    6  Nan      0  0-0  0-0  0-0   0    0    0    0    0   0   0   0   -2
    7  Oda    DNP
       Total    3  1-1  1-1  0-0   0    0    0    0    0   0   2   0   -5

    * starter   OR offensive rebounds   REB all rebounds   DNP did not play
    Fouled out: A2

    """
  expect run(sheet) == CommandResult { stdout }
}

// When their minutes stop.

test "a foul with no time puts a player out at the next time in the period, or at 0:00" {
  (entries, played) = each(
    ("6:00 A1 foul; A1 foul; H1 foul; 2:00 H2 tech; A6 for A1", 360),
    ("6:00 A1 foul 1; H1 ft+; A1 foul; 2:00 A6 for A1", 360),
    ("6:00 H1 2+; A1 foul 1; A1 foul; H1 ft+; 2:00 A6 for A1", 360),
    ("6:00 A1 foul; A1 foul; period 2; A6 for A1", 480),
  )
  game = play_out("limit 2; {timed_opening}; {entries}")
  expect seconds(game.away)[0] == played
}

test "a player's minutes stop at the foul that puts them out, or at the next time if it has none"
    with scenarios {
  sheet = "{rosters}; clock 2 8:00 4:00; LIMIT 2; {fives}; H3 foul; A2 foul; H3 2+; "
    + "5:30 a2 foul 1; A6 for A2; H3 ft+; A2 tech 1; H1 tf-; period 2; A6 3+; H3 foul; "
    + "3:15 five H1 H2 H4 H5 H6; H6 2+"
  stdout = """
    Period  1  2  Final
    Hawks   3  2      5
    Owls    0  3      3

    #  Hawks    MIN  PTS   FG   3P   FT  OR  REB  AST  STL  BLK  TO  PF  TF  +/-
    1  Ada *  16:00    0  0-0  0-0  0-1   0    0    0    0    0   0   0   0   +2
    2  Bea *  16:00    0  0-0  0-0  0-0   0    0    0    0    0   0   0   0   +2
    3  Cy *   12:45    3  1-1  0-0  1-1   0    0    0    0    0   0   2   0    0
    4  Di *   16:00    0  0-0  0-0  0-0   0    0    0    0    0   0   0   0   +2
    5  Eve *  16:00    0  0-0  0-0  0-0   0    0    0    0    0   0   0   0   +2
    6  Flo     3:15    2  1-1  0-0  0-0   0    0    0    0    0   0   0   0   +2
    7  Gia      DNP
       Total  80:00    5  2-2  0-0  1-2   0    0    0    0    0   0   2   0  +10

    #  Owls     MIN  PTS   FG   3P   FT  OR  REB  AST  STL  BLK  TO  PF  TF  +/-
    1  Ivy *  16:00    0  0-0  0-0  0-0   0    0    0    0    0   0   0   0   -2
    2  Jo *    2:30    0  0-0  0-0  0-0   0    0    0    0    0   0   2   1   -3
    3  Kit *  16:00    0  0-0  0-0  0-0   0    0    0    0    0   0   0   0   -2
    4  Lu *   16:00    0  0-0  0-0  0-0   0    0    0    0    0   0   0   0   -2
    5  Mo *   16:00    0  0-0  0-0  0-0   0    0    0    0    0   0   0   0   -2
    6  Nan    13:30    3  1-1  1-1  0-0   0    0    0    0    0   0   0   0   +1
    7  Oda      DNP
       Total  80:00    3  1-1  1-1  0-0   0    0    0    0    0   0   2   1  -10

    * starter   OR offensive rebounds   REB all rebounds   DNP did not play
    Fouled out: A2, H3

    """
  expect run(sheet) == CommandResult { stdout }
}

test "a foul-out that no time follows is at the end of its period, even the last" with scenarios {
  sheet = "{rosters}; clock 4 8:00 4:00; limit 1; {fives}; 3:00 H1 2+; H6 for H1; H8 = Hal; "
    + "period 2; 0:00 A2 3+; H7 for H2; period 3; A1 foul 1; H3 ft+; period 4; A6 for A1; H4 foul"
  stdout = """
    Period  1  2  3  4  Final
    Hawks   2  0  1  0      3
    Owls    0  3  0  0      3

    #  Hawks     MIN  PTS   FG   3P   FT  OR  REB  AST  STL  BLK  TO  PF  TF  +/-
    1  Ada *    5:00    2  1-1  0-0  0-0   0    0    0    0    0   0   0   0   +2
    2  Bea *   16:00    0  0-0  0-0  0-0   0    0    0    0    0   0   0   0   -1
    3  Cy *    32:00    1  0-0  0-0  1-1   0    0    0    0    0   0   0   0    0
    4  Di *    32:00    0  0-0  0-0  0-0   0    0    0    0    0   0   1   0    0
    5  Eve *   32:00    0  0-0  0-0  0-0   0    0    0    0    0   0   0   0    0
    6  Flo     27:00    0  0-0  0-0  0-0   0    0    0    0    0   0   0   0   -2
    7  Gia     16:00    0  0-0  0-0  0-0   0    0    0    0    0   0   0   0   +1
    8  Hal       DNP
       Total  160:00    3  1-1  0-0  1-1   0    0    0    0    0   0   1   0    0

    #  Owls      MIN  PTS   FG   3P   FT  OR  REB  AST  STL  BLK  TO  PF  TF  +/-
    1  Ivy *   24:00    0  0-0  0-0  0-0   0    0    0    0    0   0   1   0    0
    2  Jo *    32:00    3  1-1  1-1  0-0   0    0    0    0    0   0   0   0    0
    3  Kit *   32:00    0  0-0  0-0  0-0   0    0    0    0    0   0   0   0    0
    4  Lu *    32:00    0  0-0  0-0  0-0   0    0    0    0    0   0   0   0    0
    5  Mo *    32:00    0  0-0  0-0  0-0   0    0    0    0    0   0   0   0    0
    6  Nan      8:00    0  0-0  0-0  0-0   0    0    0    0    0   0   0   0    0
    7  Oda       DNP
       Total  160:00    3  1-1  1-1  0-0   0    0    0    0    0   0   1   0    0

    * starter   OR offensive rebounds   REB all rebounds   DNP did not play
    Fouled out: A1, H4

    """
  expect run(sheet) == CommandResult { stdout }
}

// Taking no more part.

test "a player who has fouled out takes no more part, whether or not they've been replaced" {
  entry = each(
    "five A5 A4 A3 A2 A1",
    "A1 for A2",
    "A1 2+",
    "A1 3-",
    "H1 foul 1; A1 ft+",
    "H tech 1; A1 tf-",
    "A2 2+ A1",
    "H2 2- A1",
    "H2 to A1",
    "H to A1",
    "A2 foul 1; H2 ft-; A1 reb",
    "A1 to",
    "A1 foul",
    "A1 foul 1+1",
  )
  expect ruling("{a1_out}; {each("", "A6 for A1", "A6 for A1; period 2")}; {entry}")
    == "A1 has fouled out"
}

test "fouling out is the reason given, whatever else is wrong with the entry" {
  entry = each("A2 foul 1; A1 2+", "A1 reb", "A1 ft+", "five A9 A1 A2 A3 A4", "5:00 A1 to")
  expect ruling("{a1_out}; {entry}") == "A1 has fouled out"
}

test "a player who has fouled out can be replaced, or given a technical" {
  change = each("A6 for A1", "five A2 A3 A4 A5 A6")
  expect ruling("{a1_out}; A1 tech; {change}; A1 tech 1; H1 tf+; A6 2+") == "allowed"
}

test "the opponent with the same number plays on" {
  expect ruling("{a1_out}; A6 for A1; H1 2+; H2 2+ H1; A2 2- H1; H1 reb; A to H1; H1 foul")
    == "allowed"
}

test "a mistake about fouling out is reported at its own line" with scenarios {
  overtime = "clock 1 8:00 4:00; {fives}; 2:00 H5 foul; H6 for H5; period 2"
  expect run("{rosters}; limit 1; {overtime}; five H1 H2 H3 H4 H5")
    == mistake("line 24: H5 has fouled out")
  replaced = "A3 foul; A3 foul; A6 for A3; H1 2+"
  expect run("{rosters}; limit 2; {fives}; {replaced}; A3 for A6")
    == mistake("line 24: A3 has fouled out")
  expect run("{rosters}; limit 1; {fives}; A1 foul; A7 for A1; H2 2- A1")
    == mistake("line 22: A1 has fouled out")
  expect run("{rosters}; five H1 H2 H3 H4 H5; limit 5; five A1 A2 A3 A4 A5")
    == mistake("line 18: the limit has to be set before any five")
}
