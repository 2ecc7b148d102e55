// Rulings on rosters, lineups, the bench, rebounds and periods.
import ./helpers { opening, rosters, ruling, unnamed_opening }

test "teams and players are named once" {
  expect ruling("{unnamed_opening}; H = Hawks; A = Owls; H8 = Late Arrival; H8 for H1; H8 2+")
    == "allowed"
  expect ruling("{unnamed_opening}; H = Hawks; H = Owls") == "team H already has a name"
  expect ruling("{opening}; A7 = Twin") == "A7 is already on the roster"
}

test "only players on the roster take part" {
  entry = each("H9 2+", "H9 for H1", "H6 for H9", "five H1 H2 H3 H4 H9")
  expect ruling("{opening}; {entry}") == "H9 isn't on the roster"
}

test "play waits for both starting fives" {
  play = each("H1 2+", "H1 foul", "H1 foul 2", "H6 tech", "H tech 1", "H to", "period 2")
  expect ruling("{rosters}; {play}") == "team H has no starting five"
  expect ruling("{rosters}; five H1 H2 H3 H4 H5; {play}") == "team A has no starting five"
  expect ruling("{rosters}; five A1 A2 A3 A4 A5; {play}") == "team H has no starting five"
}

test "nobody shoots from the bench" {
  expect ruling("{opening}; H6 {each("2+", "2-", "3+", "3-")}") == "H6 is on the bench"
  expect ruling("{opening}; H6 for H1; H1 2+") == "H1 is on the bench"
}

test "a substitute comes off the bench for a player on court" {
  expect ruling("{opening}; H6 for H7") == "H7 is on the bench"
  expect ruling("{opening}; {each("H2 for H1", "H2 for H2")}") == "H2 is already on court"
}

test "nobody fouls or shoots a free throw from the bench" {
  expect ruling("{opening}; A6 foul") == "A6 is on the bench"
  expect ruling("{opening}; A1 foul 2; H6 for H1; H1 ft+") == "H1 is on the bench"
}

test "the bench can be given a technical, and anyone on court may shoot it" {
  expect ruling("{opening}; {each("A", "A6")} tech 2; H1 tf+; H2 tf-") == "allowed"
  expect ruling("{opening}; A9 tech") == "A9 isn't on the roster"
  expect ruling("{opening}; A tech 1; H6 tf+") == "H6 is on the bench"
}

test "nobody assists, blocks, rebounds, steals or loses the ball from the bench" {
  entry = each("H1 2+ H6", "A1 2- H6", "A1 2-; H6 reb", "A1 to H6", "H6 to")
  expect ruling("{opening}; {entry}") == "H6 is on the bench"
}

test "a rebound needs a miss that stays in play" {
  before = each(
    "",
    "H1 2+",
    "H1 2-; A1 reb",
    "H1 2-; A1 foul",
    "A1 foul 2; H1 ft-",
    "A tech 1; H1 tf-",
    "A1 foul 1; H ftx",
  )
  expect ruling("{opening}; {before}; H2 reb")
    == "a rebound has to come right after a miss that stays in play"
  expect ruling("{opening}; A1 foul 1+1; H1 ft-; H2 reb") == "allowed"
}

test "periods go up by one" {
  expect ruling("{opening}; period {each(0, 1, 3)}") == "the next period is 2"
  expect ruling("{opening}; period 2; period 2") == "the next period is 3"
}
