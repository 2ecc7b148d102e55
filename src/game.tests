import ./helpers { opening, play, plus_minus, points }
import ./stats { Shooting, Stats }

test "a basket's points go to the shooter, and its plus-minus to the ten on court" {
  game = play("{opening}; H1 2+; H6 for H1; A7 for A5; A2 3+; H6 2-")
  expect game.home.score == 2 and game.away.score == 3
  expect points(game.home) == [2, 0, 0, 0, 0, 0, 0]
  expect points(game.away) == [0, 3, 0, 0, 0, 0, 0]
  expect plus_minus(game.home) == [2, -1, -1, -1, -1, -3, 0]
  expect plus_minus(game.away) == [1, 1, 1, 1, -2, 0, 3]
}

test "threes count as field goals too" {
  shooter = play("{opening}; H1 2+; H1 2-; H1 3+; H1 3-; H1 3-").home.players["1"]
  expect shooter.stats.field_goals == Shooting { made: 2, attempts: 5 }
  expect shooter.stats.threes == Shooting { made: 1, attempts: 3 }
}

test "a later five changes the lineup, but not the starters" {
  game = play("{opening}; five H6 H2 H3 H4 H5; H6 3+; H1 for H2")
  expect plus_minus(game.home) == [0, 3, 3, 3, 3, 3, 0]
  expect game.home.players["1"].role == :starter
  expect game.home.players["6"].role == :substitute
  expect game.home.players["7"].role == :did_not_play
}

test "substitutions before or between free throws don't move their plus-minus" {
  game = play(
    "{opening}; A1 foul 2; H6 for H2; A6 for A1; H1 ft+; H7 for H3; five A3 A4 A5 A6 A7; H1 ft+"
  )
  expect points(game.home) == [2, 0, 0, 0, 0, 0, 0]
  expect plus_minus(game.home) == [2, 2, 2, 2, 2, 0, 0]
  expect plus_minus(game.away) == [-2, -2, -2, -2, -2, 0, 0]
}

test "the basket after the free throws goes to the new lineup" {
  game = play("{opening}; H1 2+; A1 foul 1; H6 for H2; H1 ft+; A1 2+")
  expect plus_minus(game.home) == [1, 3, 1, 1, 1, -2, 0]
}

test "a substitute who shoots gets the points, and none of their plus-minus" {
  game = play("{opening}; A1 foul 3; H1 ft+; H6 for H1; H6 ft-; H6 ft+")
  expect points(game.home) == [1, 0, 0, 0, 0, 1, 0]
  expect plus_minus(game.home) == [2, 2, 2, 2, 2, 0, 0]
  expect game.home.players["6"].stats.free_throws == Shooting { made: 1, attempts: 2 }
}

test "each of several fouls keeps its own ten, and a team's are shot in order" {
  fouls = "A1 foul 2; H6 for H5; H2 foul 1; H7 for H4; A2 foul 1"
  game = play("{opening}; {fouls}; A3 ft+; H1 ft+; H1 ft+; H2 ft-")
  expect plus_minus(game.home) == [1, 1, 1, 1, 2, -1, 0]
}

test "a technical's free throw has its own ten, whichever is shot first" {
  shots = each("H2 tf+; H1 ft+; H1 ft+", "H1 ft+; H2 tf+; H1 ft+", "H1 ft+; H1 ft+; H2 tf+")
  game = play("{opening}; A1 foul 2; H6 for H5; A7 tech 1; H7 for H4; {shots}")
  expect plus_minus(game.home) == [3, 3, 3, 3, 2, 1, 0]
  expect plus_minus(game.away) == [-3, -3, -3, -3, -3, 0, 0]
}

test "a one-and-one's second free throw has to be earned" {
  expect play("{opening}; A1 foul 1+1; {each("H1 ft-", "H ftx")}").owed.is_empty()
  game = play("{opening}; A1 foul 1+1; H1 ft+; H6 for H2; H1 ft+")
  expect game.owed.is_empty() and plus_minus(game.home) == [2, 2, 2, 2, 2, 0, 0]
}

test "a forfeited free throw is used up, but isn't an attempt" {
  game = play("{opening}; A1 foul 2; H ftx; H1 ft+")
  expect game.owed.is_empty()
  expect game.home.players["1"].stats.free_throws == Shooting { made: 1, attempts: 1 }
}

test "assists, blocks, steals and turnovers go to the players named" {
  game = play("{opening}; H1 2+ H2; H1 3- A3; H4 to A5; A to")
  expect game.home.players["2"].stats == Stats { assists: 1 }
  expect game.away.players["3"].stats == Stats { blocks: 1 }
  expect game.home.players["4"].stats == Stats { turnovers: 1 }
  expect game.away.players["5"].stats == Stats { steals: 1 }
  expect game.away.own_stats == Stats { turnovers: 1 }
}

test "a rebound is offensive if the same team missed" {
  game = play("{opening}; H1 2-; H2 reb; H1 3- A1; A2 reb; H1 foul 2; A1 ft+; A1 ft-; A reb")
  expect game.home.players["2"].stats == Stats { offensive_rebounds: 1 }
  expect game.away.players["2"].stats == Stats { defensive_rebounds: 1 }
  expect game.away.own_stats == Stats { offensive_rebounds: 1 }
}

test "points are split by period" {
  game = play("{opening}; H1 2+; period 2; A1 3+; period 3; H tech 1; A1 tf+; H1 3+")
  expect game.home.points_by_period() == [2, 0, 3]
  expect game.away.points_by_period() == [0, 3, 1]
}
