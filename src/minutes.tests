// Who gains the time that the clock runs for.
import server/scenarios { CommandResult }
import ./entry { Side }
import ./helpers { fives, play_out, rosters, run, seconds, timed_opening }

test "time goes to those on court, until the period runs out" {
  game =
    play_out("{timed_opening}; 5:00 H6 for H1; 1:00 five A3 A4 A5 A6 A7; period 2; 0:10 H1 for H2")
  expect seconds(game.home) == [190, 950, 960, 960, 960, 780, 0]
  expect seconds(game.away) == [420, 420, 960, 960, 960, 540, 540]
}

test "a lineup change with no time is at the period's last time, or at its start" {
  game = play_out(
    "{timed_opening}; H6 for H1; 3:00 A1 2+; H7 for H2; H7 2-; period 2; five H1 H2 H3 H4 H5"
  )
  expect seconds(game.home) == [480, 780, 960, 960, 960, 480, 180]
}

test "a change with no time gives the same minutes on either side of a period, or is refused" {
  before = each("", "3:00 H1 2+", "0:01 H7 for H2", "0:00 H1 2+", "3:00 A1 foul 1; H1 ft+")
  change = each("H6 for H1", "A7 for A5", "five A3 A4 A5 A6 A7")
  above = play_out("{timed_opening}; {before}; {change}; period 2") catch _ { return }
  below = play_out("{timed_opening}; {before}; period 2; {change}")
  for side in Side.all {
    expect seconds(above.team(side)) == seconds(below.team(side))
  }
}

test "the time before a foul with no time goes to those who were on court at it" {
  game = play_out("{timed_opening}; A1 foul 2; H1 ft+; 6:00 H6 for H2; H7 for H3; H1 ft+")
  expect seconds(game.home) == [480, 120, 120, 480, 480, 360, 360]
}

test "a clock adds each player's minutes to the box score" with scenarios {
  sheet = "{rosters}; clock 2 8:00 4:00; {fives}; H1 2+ H2; A1 3-; 7:10 H reb; 5:32 A2 foul 2; "
    + "H3 ft+; H6 for H1; 5:32 H3 ft+; A3 3+; 2:05 H1 for H2; A6 for A5; 0:00 H1 3+; "
    + "period 2; five H1 H2 H3 H4 H5; A6 2+; 00:45 A5 for A1; H4 to A5"
  stdout = """
    Period  1  2  Final
    Hawks   7  0      7
    Owls    3  2      5

    #  Hawks    MIN  PTS   FG   3P   FT  OR  REB  AST  STL  BLK  TO  PF  TF  +/-
    1  Ada *  12:33    5  2-2  1-1  0-0   0    0    0    0    0   0   0   0   +5
    2  Bea *  13:55    0  0-0  0-0  0-0   0    0    1    0    0   0   0   0   -1
    3  Cy *   16:00    2  0-0  0-0  2-2   0    0    0    0    0   0   0   0   +2
    4  Di *   16:00    0  0-0  0-0  0-0   0    0    0    0    0   1   0   0   +2
    5  Eve *  16:00    0  0-0  0-0  0-0   0    0    0    0    0   0   0   0   +2
    6  Flo     5:32    0  0-0  0-0  0-0   0    0    0    0    0   0   0   0    0
    7  Gia      DNP
       Team    0:00    0  0-0  0-0  0-0   0    1    0    0    0   0   0   0    0
       Total  80:00    7  2-2  1-1  2-2   0    1    1    0    0   1   0   0  +10

    #  Owls     MIN  PTS   FG   3P   FT  OR  REB  AST  STL  BLK  TO  PF  TF  +/-
    1  Ivy *  15:15    0  0-1  0-1  0-0   0    0    0    0    0   0   0   0   -2
    2  Jo *   16:00    0  0-0  0-0  0-0   0    0    0    0    0   0   1   0   -2
    3  Kit *  16:00    3  1-1  1-1  0-0   0    0    0    0    0   0   0   0   -2
    4  Lu *   16:00    0  0-0  0-0  0-0   0    0    0    0    0   0   0   0   -2
    5  Mo *    6:40    0  0-0  0-0  0-0   0    0    0    1    0   0   0   0   -1
    6  Nan    10:05    2  1-1  0-0  0-0   0    0    0    0    0   0   0   0   -1
    7  Oda      DNP
       Total  80:00    5  2-3  1-2  0-0   0    0    0    1    0   0   1   0  -10

    * starter   OR offensive rebounds   REB all rebounds   DNP did not play

    """
  expect run(sheet) == CommandResult { stdout }
}

test "an overtime has its own length, and an end stops the clock" {
  expect seconds(play_out("{timed_opening}; period 2; period 3").home)[0] == 1200
  expect seconds(play_out("{timed_opening}; period 2; period 3; 3:59 end").home)[0] == 961
  expect seconds(play_out("{timed_opening}; 8:00 end").home) == [0, 0, 0, 0, 0, 0, 0]
}

test "overtimes add their own length to the minutes" with scenarios {
  sheet = "{rosters}; CLOCK 1 20:00 5:00; {fives}; H1 2+; A1 2+; period 2; 5:00 H6 for H5; H6 3+; "
    + "0:00 H2 foul 3; A2 ft+; A2 ft+; A2 ft+; period 3; 1:01 H5 for H6; A3 2+"
  stdout = """
    Period  1  OT  2OT  Final
    Hawks   2   3    0      5
    Owls    2   3    2      7

    #  Hawks     MIN  PTS   FG   3P   FT  OR  REB  AST  STL  BLK  TO  PF  TF  +/-
    1  Ada *   30:00    2  1-1  0-0  0-0   0    0    0    0    0   0   0   0   -2
    2  Bea *   30:00    0  0-0  0-0  0-0   0    0    0    0    0   0   1   0   -2
    3  Cy *    30:00    0  0-0  0-0  0-0   0    0    0    0    0   0   0   0   -2
    4  Di *    30:00    0  0-0  0-0  0-0   0    0    0    0    0   0   0   0   -2
    5  Eve *   21:01    0  0-0  0-0  0-0   0    0    0    0    0   0   0   0   -2
    6  Flo      8:59    3  1-1  1-1  0-0   0    0    0    0    0   0   0   0    0
    7  Gia       DNP
       Total  150:00    5  2-2  1-1  0-0   0    0    0    0    0   0   1   0  -10

    #  Owls      MIN  PTS   FG   3P   FT  OR  REB  AST  STL  BLK  TO  PF  TF  +/-
    1  Ivy *   30:00    2  1-1  0-0  0-0   0    0    0    0    0   0   0   0   +2
    2  Jo *    30:00    3  0-0  0-0  3-3   0    0    0    0    0   0   0   0   +2
    3  Kit *   30:00    2  1-1  0-0  0-0   0    0    0    0    0   0   0   0   +2
    4  Lu *    30:00    0  0-0  0-0  0-0   0    0    0    0    0   0   0   0   +2
    5  Mo *    30:00    0  0-0  0-0  0-0   0    0    0    0    0   0   0   0   +2
    6  Nan       DNP
    7  Oda       DNP
       Total  150:00    7  2-2  0-0  3-3   0    0    0    0    0   0   0   0  +10

    * starter   OR offensive rebounds   REB all rebounds   DNP did not play

    """
  expect run(sheet) == CommandResult { stdout }
}

test "a game that's stopped early, with players who had no time on court" with scenarios {
  sheet = "{rosters}; clock 4 8:00 4:00; {fives}; A1 2+; period 2; A1 foul 2; 6:20 H6 for H1; "
    + "H6 ft+; 6:20 A6 tech 1; H tfx; H6 ft+; H1 for H6; H2 2+; 2:10 end; "
    + "# The lights failed."
  stdout = """
    Period  1  2  Final
    Hawks   0  4      4
    Owls    2  0      2

    #  Hawks    MIN  PTS   FG   3P   FT  OR  REB  AST  STL  BLK  TO  PF  TF  +/-
    1  Ada *  13:50    0  0-0  0-0  0-0   0    0    0    0    0   0   0   0   +2
    2  Bea *  13:50    2  1-1  0-0  0-0   0    0    0    0    0   0   0   0   +2
    3  Cy *   13:50    0  0-0  0-0  0-0   0    0    0    0    0   0   0   0   +2
    4  Di *   13:50    0  0-0  0-0  0-0   0    0    0    0    0   0   0   0   +2
    5  Eve *  13:50    0  0-0  0-0  0-0   0    0    0    0    0   0   0   0   +2
    6  Flo     0:00    2  0-0  0-0  2-2   0    0    0    0    0   0   0   0    0
    7  Gia      DNP
       Total  69:10    4  1-1  0-0  2-2   0    0    0    0    0   0   0   0  +10

    #  Owls     MIN  PTS   FG   3P   FT  OR  REB  AST  STL  BLK  TO  PF  TF  +/-
    1  Ivy *  13:50    2  1-1  0-0  0-0   0    0    0    0    0   0   1   0   -2
    2  Jo *   13:50    0  0-0  0-0  0-0   0    0    0    0    0   0   0   0   -2
    3  Kit *  13:50    0  0-0  0-0  0-0   0    0    0    0    0   0   0   0   -2
    4  Lu *   13:50    0  0-0  0-0  0-0   0    0    0    0    0   0   0   0   -2
    5  Mo *   13:50    0  0-0  0-0  0-0   0    0    0    0    0   0   0   0   -2
    6  Nan     0:00    0  0-0  0-0  0-0   0    0    0    0    0   0   0   1    0
    7  Oda      DNP
       Total  69:10    2  1-1  0-0  0-0   0    0    0    0    0   0   1   1  -10

    * starter   OR offensive rebounds   REB all rebounds   DNP did not play

    """
  expect run(sheet) == CommandResult { stdout }
}
