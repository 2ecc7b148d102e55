// Free throws: which are owed, who may shoot them, and who gets their plus-minus.
import server/scenarios { CommandResult }
import ./helpers { mistake, opening, play, plus_minus, points, ruling, run }
import ./stats { Shooting }

// What's owed.

test "every free throw needs a foul by the other team that awarded it" {
  before = each("", "A1 foul", "H2 foul 2", "A1 foul 1; H1 ft-", "A1 foul 2; H1 ft+; H1 ft+")
  expect ruling("{opening}; {before}; H1 {each("ft+", "ft-")}")
    == "no personal foul has left team H a free throw to shoot"
}

test "a free throw has to match its foul's kind" {
  expect ruling("{opening}; A1 foul 2; H1 tf+")
    == "no technical foul has left team H a free throw to shoot"
  expect ruling("{opening}; A1 tech 1; H1 ft+")
    == "no personal foul has left team H a free throw to shoot"
}

test "a one-and-one's second free throw has to be earned" {
  expect play("{opening}; A1 foul 1+1; {each("H1 ft-", "H ftx")}").owed.is_empty()
  game = play("{opening}; A1 foul 1+1; H1 ft+; H6 for H2; H1 ft+")
  expect game.owed.is_empty() and plus_minus(game.home) == [2, 2, 2, 2, 2, 0, 0]
}

test "a forfeited free throw is used up, but isn't an attempt" {
  game = play("{opening}; A1 foul 2; H ftx; H1 ft+")
  expect game.owed.is_empty()
  expect game.home.players["1"].stats.free_throws == Shooting { made: 1, attempts: 1 }
}

test "only a free throw that's owed can be forfeited" {
  expect ruling("{opening}; A1 foul 1; H ftx; H ftx")
    == "no personal foul has left team H a free throw to shoot"
  expect ruling("{opening}; A1 foul 1; H tfx")
    == "no technical foul has left team H a free throw to shoot"
}

test "play waits for the free throws" {
  expect ruling("{opening}; A1 foul 2; H1 ft+; {each("A2 2+", "H to", "period 2")}")
    == "a free throw is still owed for the foul on line 19"
}

test "of several fouls that owe free throws, the earliest is named" {
  expect ruling("{opening}; A1 foul 2; H1 foul 1; H2 2+")
    == "a free throw is still owed for the foul on line 19"
  expect ruling("{opening}; A1 foul 1; H1 foul 1; A tech 1; H1 ft+; H2 2+")
    == "a free throw is still owed for the foul on line 20"
}

// Who shoots.

test "the shooter changes only if the first one has left" {
  expect ruling("{opening}; A1 foul 2; H1 ft+; H2 ft+")
    == "H1 is shooting these free throws, and is still on court"
  expect ruling("{opening}; A1 foul 2; H1 ft+; H6 for H1; H2 ft+") == "allowed"
}

test "a teammate who has taken over keeps the free throws, even if the first shooter returns" {
  taken_over = "A1 foul 3; H1 ft+; H6 for H1; H6 ft+; H1 for H2"
  expect ruling("{opening}; {taken_over}; H6 ft+") == "allowed"
  expect ruling("{opening}; {taken_over}; H1 ft+")
    == "H6 is shooting these free throws, and is still on court"
}

test "a teammate takes over by missing a free throw too" with scenarios {
  expect run("{opening}; A1 foul 3; H1 ft+; H6 for H1; H6 ft-; H1 for H2; H1 ft+")
    == mistake("line 24: H6 is shooting these free throws, and is still on court")
}

test "a forfeit doesn't let the shooter change" {
  expect ruling("{opening}; A1 foul 3; H1 ft+; H ftx; H2 ft+")
    == "H1 is shooting these free throws, and is still on court"
}

// Plus-minus.

test "substitutions before or between free throws don't move their plus-minus" {
  game = play(
    "{opening}; A1 foul 2; H6 for H2; A6 for A1; H1 ft+; H7 for H3; five A3 A4 A5 A6 A7; H1 ft+"
  )
  expect points(game.home) == [2, 0, 0, 0, 0, 0, 0]
  expect plus_minus(game.home) == [2, 2, 2, 2, 2, 0, 0]
  expect plus_minus(game.away) == [-2, -2, -2, -2, -2, 0, 0]
}

test "the basket after the free throws goes to the new lineup" {
  game = play("{opening}; H1 2+; A1 foul 1; H6 for H2; H1 ft+; A1 2+")
  expect plus_minus(game.home) == [1, 3, 1, 1, 1, -2, 0]
}

test "a substitute who shoots gets the points, and none of their plus-minus" {
  game = play("{opening}; A1 foul 3; H1 ft+; H6 for H1; H6 ft-; H6 ft+")
  expect points(game.home) == [1, 0, 0, 0, 0, 1, 0]
  expect plus_minus(game.home) == [2, 2, 2, 2, 2, 0, 0]
  expect game.home.players["6"].stats.free_throws == Shooting { made: 1, attempts: 2 }
}

test "each of several fouls keeps its own ten, and a team's are shot in order" {
  fouls = "A1 foul 2; H6 for H5; H2 foul 1; H7 for H4; A2 foul 1"
  game = play("{opening}; {fouls}; A3 ft+; H1 ft+; H1 ft+; H2 ft-")
  expect plus_minus(game.home) == [1, 1, 1, 1, 2, -1, 0]
}

test "a technical's free throw has its own ten, whichever is shot first" {
  shots = each("H2 tf+; H1 ft+; H1 ft+", "H1 ft+; H2 tf+; H1 ft+", "H1 ft+; H1 ft+; H2 tf+")
  game = play("{opening}; A1 foul 2; H6 for H5; A7 tech 1; H7 for H4; {shots}")
  expect plus_minus(game.home) == [3, 3, 3, 3, 2, 1, 0]
  expect plus_minus(game.away) == [-3, -3, -3, -3, -3, 0, 0]
}

test "a technical and changes of lineup, in the middle of a foul's free throws" with scenarios {
  sheet = "{opening}; A1 foul 3; H1 ft+; H6 for H1; A7 tech 1; A6 for A1; H7 for H2; H7 tf+; "
    + "H6 ft+; H ftx; H3 foul 1+1; A6 ft-; A2 reb; A2 2+"
  stdout = """
    Period  1  Final
    Hawks   3      3
    Owls    2      2

    #  Hawks  PTS   FG   3P   FT  OR  REB  AST  STL  BLK  TO  PF  TF  +/-
    1  Ada *    1  0-0  0-0  1-1   0    0    0    0    0   0   0   0   +2
    2  Bea *    0  0-0  0-0  0-0   0    0    0    0    0   0   0   0   +3
    3  Cy *     0  0-0  0-0  0-0   0    0    0    0    0   0   1   0   +1
    4  Di *     0  0-0  0-0  0-0   0    0    0    0    0   0   0   0   +1
    5  Eve *    0  0-0  0-0  0-0   0    0    0    0    0   0   0   0   +1
    6  Flo      1  0-0  0-0  1-1   0    0    0    0    0   0   0   0   -1
    7  Gia      1  0-0  0-0  1-1   0    0    0    0    0   0   0   0   -2
       Total    3  0-0  0-0  3-3   0    0    0    0    0   0   1   0   +5

    #  Owls   PTS   FG   3P   FT  OR  REB  AST  STL  BLK  TO  PF  TF  +/-
    1  Ivy *    0  0-0  0-0  0-0   0    0    0    0    0   0   1   0   -3
    2  Jo *     2  1-1  0-0  0-0   1    1    0    0    0   0   0   0   -1
    3  Kit *    0  0-0  0-0  0-0   0    0    0    0    0   0   0   0   -1
    4  Lu *     0  0-0  0-0  0-0   0    0    0    0    0   0   0   0   -1
    5  Mo *     0  0-0  0-0  0-0   0    0    0    0    0   0   0   0   -1
    6  Nan      0  0-0  0-0  0-1   0    0    0    0    0   0   0   0   +2
    7  Oda      0  0-0  0-0  0-0   0    0    0    0    0   0   0   1    0
       Total    2  1-1  0-0  0-1   1    1    0    0    0   0   1   1   -5

    * starter   OR offensive rebounds   REB all rebounds   DNP did not play

    """
  expect run(sheet) == CommandResult { stdout }
}
