// What ordinary play adds to the figures.
import ./helpers { opening, play, plus_minus, points }
import ./stats { Shooting, Stats }

test "a basket's points go to the shooter, and its plus-minus to the ten on court" {
  game = play("{opening}; H1 2+; H6 for H1; A7 for A5; A2 3+; H6 2-")
  expect game.home.score == 2 and game.away.score == 3
  expect points(game.home) == [2, 0, 0, 0, 0, 0, 0]
  expect points(game.away) == [0, 3, 0, 0, 0, 0, 0]
  expect plus_minus(game.home) == [2, -1, -1, -1, -1, -3, 0]
  expect plus_minus(game.away) == [1, 1, 1, 1, -2, 0, 3]
}

test "threes count as field goals too" {
  shooter = play("{opening}; H1 2+; H1 2-; H1 3+; H1 3-; H1 3-").home.players["1"]
  expect shooter.stats.field_goals == Shooting { made: 2, attempts: 5 }
  expect shooter.stats.threes == Shooting { made: 1, attempts: 3 }
}

test "a later five changes the lineup, but not the starters" {
  game = play("{opening}; five H6 H2 H3 H4 H5; H6 3+; H1 for H2")
  expect plus_minus(game.home) == [0, 3, 3, 3, 3, 3, 0]
  expect game.home.players["1"].role == :starter
  expect game.home.players["6"].role == :substitute
  expect game.home.players["7"].role == :did_not_play
}

test "assists, blocks, steals and turnovers go to the players named" {
  game = play("{opening}; H1 2+ H2; H1 3- A3; H4 to A5; A to")
  expect game.home.players["2"].stats == Stats { assists: 1 }
  expect game.away.players["3"].stats == Stats { blocks: 1 }
  expect game.home.players["4"].stats == Stats { turnovers: 1 }
  expect game.away.players["5"].stats == Stats { steals: 1 }
  expect game.away.own_stats == Stats { turnovers: 1 }
}

test "a rebound is offensive if the same team missed" {
  game = play("{opening}; H1 2-; H2 reb; H1 3- A1; A2 reb; H1 foul 2; A1 ft+; A1 ft-; A reb")
  expect game.home.players["2"].stats == Stats { offensive_rebounds: 1 }
  expect game.away.players["2"].stats == Stats { defensive_rebounds: 1 }
  expect game.away.own_stats == Stats { offensive_rebounds: 1 }
}

test "points are split by period" {
  game = play("{opening}; H1 2+; period 2; A1 3+; period 3; H tech 1; A1 tf+; H1 3+")
  expect game.home.points_by_period() == [2, 0, 3]
  expect game.away.points_by_period() == [0, 3, 1]
}
