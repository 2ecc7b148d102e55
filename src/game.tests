import ./helpers { play }
import ./stats { Shooting }

fn Team.points(self) -> List<Int> { @players.map((_, player) => player.points) }
fn Team.plus_minus(self) -> List<Int> { @players.map((_, player) => player.plus_minus) }

test "a basket's points go to the shooter, and its plus-minus to the ten on court" {
  game = play("H1 2+; H6 for H1; A7 for A5; A2 3+; H6 2-")
  expect game.home.score == 2 and game.away.score == 3
  expect game.home.points() == [2, 0, 0, 0, 0, 0, 0]
  expect game.away.points() == [0, 3, 0, 0, 0, 0, 0]
  expect game.home.plus_minus() == [2, -1, -1, -1, -1, -3, 0]
  expect game.away.plus_minus() == [1, 1, 1, 1, -2, 0, 3]
}

test "threes count as field goals too" {
  shooter = play("H1 2+; H1 2-; H1 3+; H1 3-; H1 3-").home.players["1"]
  expect shooter.stats.field_goals == Shooting { made: 2, attempts: 5 }
  expect shooter.stats.threes == Shooting { made: 1, attempts: 3 }
}

test "a later five changes the lineup, but not the starters" {
  game = play("five H6 H2 H3 H4 H5; H6 3+; H1 for H2")
  expect game.home.plus_minus() == [0, 3, 3, 3, 3, 3, 0]
  expect game.home.players["1"].role == :starter
  expect game.home.players["6"].role == :substitute
  expect game.home.players["7"].role == :did_not_play
}
