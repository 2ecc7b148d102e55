import ./helpers { opening, rosters, ruling, timed_opening, unnamed_opening }

// A1 has fouled out, and is still in the lineup. There's no clock.
const a1_out = "limit 2; {opening}; A1 foul; A1 foul"

// A1 has one foul to go, and there's a clock.
const a1_nearly_out = "limit 2; {timed_opening}; A1 foul"

test "teams and players are named once" {
  expect ruling("{unnamed_opening}; H = Hawks; A = Owls; H8 = Late Arrival; H8 for H1; H8 2+")
    == "allowed"
  expect ruling("{unnamed_opening}; H = Hawks; H = Owls") == "team H already has a name"
  expect ruling("{opening}; A7 = Twin") == "A7 is already on the roster"
}

test "only players on the roster take part" {
  entry = each("H9 2+", "H9 for H1", "H6 for H9", "five H1 H2 H3 H4 H9")
  expect ruling("{opening}; {entry}") == "H9 isn't on the roster"
}

test "play waits for both starting fives" {
  play = each("H1 2+", "H1 foul", "H1 foul 2", "H6 tech", "H tech 1", "H to", "period 2")
  expect ruling("{rosters}; {play}") == "team H has no starting five"
  expect ruling("{rosters}; five H1 H2 H3 H4 H5; {play}") == "team A has no starting five"
  expect ruling("{rosters}; five A1 A2 A3 A4 A5; {play}") == "team H has no starting five"
}

test "nobody shoots from the bench" {
  expect ruling("{opening}; H6 {each("2+", "2-", "3+", "3-")}") == "H6 is on the bench"
  expect ruling("{opening}; H6 for H1; H1 2+") == "H1 is on the bench"
}

test "a substitute comes off the bench for a player on court" {
  expect ruling("{opening}; H6 for H7") == "H7 is on the bench"
  expect ruling("{opening}; {each("H2 for H1", "H2 for H2")}") == "H2 is already on court"
}

test "every free throw needs a foul by the other team that awarded it" {
  before = each("", "A1 foul", "H2 foul 2", "A1 foul 1; H1 ft-", "A1 foul 2; H1 ft+; H1 ft+")
  expect ruling("{opening}; {before}; H1 {each("ft+", "ft-")}")
    == "no personal foul has left team H a free throw to shoot"
}

test "nobody fouls or shoots a free throw from the bench" {
  expect ruling("{opening}; A6 foul") == "A6 is on the bench"
  expect ruling("{opening}; A1 foul 2; H6 for H1; H1 ft+") == "H1 is on the bench"
}

test "the shooter changes only if the first one has left" {
  expect ruling("{opening}; A1 foul 2; H1 ft+; H2 ft+")
    == "H1 is shooting these free throws, and is still on court"
  expect ruling("{opening}; A1 foul 2; H1 ft+; H6 for H1; H2 ft+") == "allowed"
}

test "a teammate who has taken over keeps the free throws, even if the first shooter returns" {
  taken_over = "A1 foul 3; H1 ft+; H6 for H1; H6 ft+; H1 for H2"
  expect ruling("{opening}; {taken_over}; H6 ft+") == "allowed"
  expect ruling("{opening}; {taken_over}; H1 ft+")
    == "H6 is shooting these free throws, and is still on court"
}

test "play waits for the free throws" {
  expect ruling("{opening}; A1 foul 2; H1 ft+; {each("A2 2+", "H to", "period 2")}")
    == "a free throw is still owed for the foul on line 19"
}

test "of several fouls that owe free throws, the earliest is named" {
  expect ruling("{opening}; A1 foul 2; H1 foul 1; H2 2+")
    == "a free throw is still owed for the foul on line 19"
  expect ruling("{opening}; A1 foul 1; H1 foul 1; A tech 1; H1 ft+; H2 2+")
    == "a free throw is still owed for the foul on line 20"
}

test "a free throw has to match its foul's kind" {
  expect ruling("{opening}; A1 foul 2; H1 tf+")
    == "no technical foul has left team H a free throw to shoot"
  expect ruling("{opening}; A1 tech 1; H1 ft+")
    == "no personal foul has left team H a free throw to shoot"
}

test "the bench can be given a technical, and anyone on court may shoot it" {
  expect ruling("{opening}; {each("A", "A6")} tech 2; H1 tf+; H2 tf-") == "allowed"
  expect ruling("{opening}; A9 tech") == "A9 isn't on the roster"
  expect ruling("{opening}; A tech 1; H6 tf+") == "H6 is on the bench"
}

test "only a free throw that's owed can be forfeited" {
  expect ruling("{opening}; A1 foul 1; H ftx; H ftx")
    == "no personal foul has left team H a free throw to shoot"
  expect ruling("{opening}; A1 foul 1; H tfx")
    == "no technical foul has left team H a free throw to shoot"
}

test "a forfeit doesn't let the shooter change" {
  expect ruling("{opening}; A1 foul 3; H1 ft+; H ftx; H2 ft+")
    == "H1 is shooting these free throws, and is still on court"
}

test "nobody assists, blocks, rebounds, steals or loses the ball from the bench" {
  entry = each("H1 2+ H6", "A1 2- H6", "A1 2-; H6 reb", "A1 to H6", "H6 to")
  expect ruling("{opening}; {entry}") == "H6 is on the bench"
}

test "a rebound needs a miss that stays in play" {
  before = each(
    "",
    "H1 2+",
    "H1 2-; A1 reb",
    "H1 2-; A1 foul",
    "A1 foul 2; H1 ft-",
    "A tech 1; H1 tf-",
    "A1 foul 1; H ftx",
  )
  expect ruling("{opening}; {before}; H2 reb")
    == "a rebound has to come right after a miss that stays in play"
  expect ruling("{opening}; A1 foul 1+1; H1 ft-; H2 reb") == "allowed"
}

test "periods go up by one" {
  expect ruling("{opening}; period {each(0, 1, 3)}") == "the next period is 2"
  expect ruling("{opening}; period 2; period 2") == "the next period is 3"
}

test "the limit is set once, before any five, with or without a clock" {
  clock = "clock 4 8:00 4:00"
  rules = each("limit 5", "limit 5; {clock}", "{clock}; limit 5")
  expect ruling("{rosters}; {rules}") == "allowed"
  expect ruling("{rosters}; limit 5; limit {each(5, 6)}") == "the limit is already set"
  expect ruling("{rosters}; five {each("H1 H2 H3 H4 H5", "A1 A2 A3 A4 A5")}; limit 5")
    == "the limit has to be set before any five"
}

test "a player who has fouled out takes no more part, whether or not they've been replaced" {
  entry = each(
    "five A5 A4 A3 A2 A1",
    "A1 for A2",
    "A1 2+",
    "A1 3-",
    "H1 foul 1; A1 ft+",
    "H tech 1; A1 tf-",
    "A2 2+ A1",
    "H2 2- A1",
    "H2 to A1",
    "H to A1",
    "A2 foul 1; H2 ft-; A1 reb",
    "A1 to",
    "A1 foul",
    "A1 foul 1+1",
  )
  expect ruling("{a1_out}; {each("", "A6 for A1", "A6 for A1; period 2")}; {entry}")
    == "A1 has fouled out"
}

test "fouling out is the reason given, whatever else is wrong with the entry" {
  entry = each("A2 foul 1; A1 2+", "A1 reb", "A1 ft+", "five A9 A1 A2 A3 A4", "5:00 A1 to")
  expect ruling("{a1_out}; {entry}") == "A1 has fouled out"
}

test "a player who has fouled out can be replaced, or given a technical" {
  change = each("A6 for A1", "five A2 A3 A4 A5 A6")
  expect ruling("{a1_out}; A1 tech; {change}; A1 tech 1; H1 tf+; A6 2+") == "allowed"
}

test "the opponent with the same number plays on" {
  expect ruling("{a1_out}; A6 for A1; H1 2+; H2 2+ H1; A2 2- H1; H1 reb; A to H1; H1 foul")
    == "allowed"
}

test "nobody makes a basket until a player who has fouled out is replaced" {
  basket = each("H1 2+", "A4 3+ A3")
  expect ruling("{a1_out}; {each("", "A6 for A2", "period 2")}; {basket}")
    == "A1 has fouled out, and has to be replaced before play goes on"
  expect ruling("{a1_out}; H2 foul; H2 foul; A6 for A1; {basket}")
    == "H2 has fouled out, and has to be replaced before play goes on"
}

test "free throws, changes, a period and the same period's fouls needn't wait for the replacement" {
  plays = "A3 foul 1; H1 ft+; A tech 1; H1 tf+; H6 for H5"
  expect ruling("{a1_out}; {plays}; period 2") == "allowed"
  expect ruling("{a1_nearly_out}; 5:00 A1 foul; {plays.replace("H6", "5:00 H6")}; 5:00 end")
    == "allowed"
}

test "the clock doesn't run on from the foul until the player is replaced" {
  out = each("5:00 A1 foul", "A1 foul; H1 foul; 5:00 H2 tech", "A1 foul 1; 5:00 H1 ft+")
  expect ruling(
    "{a1_nearly_out}; {out}; {each("4:59 A6 for A1", "4:59 H to", "4:59 end", "period 2")}"
  ) == "A1 has fouled out, and has to be replaced at 5:00"
  expect ruling("{a1_nearly_out}; {out}; {each("", "5:00")} A6 for A1; 4:59 H1 2+") == "allowed"
}

test "a player who fouls out at 0:00 is replaced by the start of the next period" {
  out = "{each("0:00 A1 foul", "A1 foul")}; period 2"
  expect ruling("{a1_nearly_out}; {out}; {each("", "8:00")} A6 for A1; 7:59 H1 2+") == "allowed"
  expect ruling("{a1_nearly_out}; {out}; {each("7:59 A6 for A1", "period 3")}")
    == "A1 has fouled out, and has to be replaced at 8:00"
}

test "a later foul with no time doesn't let the clock run on from an earlier one" {
  expect ruling("{a1_nearly_out}; 5:00 A1 foul; H1 foul; H1 foul; 4:00 H6 for H1")
    == "A1 has fouled out, and has to be replaced at 5:00"
}

test "a teammate takes over the free throws of a player who has fouled out once they're replaced" {
  out = "H1 foul; A1 foul 2; H1 ft+; H1 foul"
  expect ruling("limit 2; {opening}; {out}; H6 for H1; H2 ft+") == "allowed"
  expect ruling("limit 2; {opening}; {out}; H2 ft+")
    == "H1 is shooting these free throws, and is still on court"
}

test "play waits for the replacement, for both teams and with or without a clock" {
  start = "limit 2; {each(opening, timed_opening)}"
  out = each("A1", "H1")
  missed = "{out} foul; A2 foul 1; {out} foul; H2 ft-"
  play = each("_3 2+", "_3 2-", "_3 3+", "_3 3-", "_3 reb", "_ reb", "_3 to", "_ to")
  expect ruling("{start}; {missed}; {play.replace("_", each("H", "A"))}")
    == "{out} has fouled out, and has to be replaced before play goes on"
}

test "a foul waits for the replacement only in a later period than the foul-out" {
  start = "limit 2; {each(opening, timed_opening)}"
  foul = each("H3 foul", "A3 foul 2", "A3 foul 1+1", "H tech", "A tech 2", "A1 tech", "H7 tech 1")
  (before, next) = each(("", "period 2"), ("period 2", "period 3"))
  out = "{before}; A1 foul; A1 foul"
  expect ruling("{start}; {out}; {foul}") == "allowed"
  expect ruling("{start}; {out}; {next}; A6 for A1; H1 foul; H1 foul; {foul}") == "allowed"
  expect ruling("{start}; {out}; {next}; {foul}")
    == "A1 has fouled out, and has to be replaced before this period's fouls"
}

test "the missing replacement is the reason given, even if the play is wrong in itself" {
  entry = each("A2 foul 1; H1 2-", "H1 reb", "H6 to", "H9 3+")
  expect ruling("{a1_out}; {entry}")
    == "A1 has fouled out, and has to be replaced before play goes on"
}

test "a foul-out with no time is at the time that free throws hold the clock at" {
  held = each("5:00 A tech 1", "A tech 2; 5:00 H1 tf+", "A tech 1; 5:00 H6 for H5")
  out = "{held}; {each("A1 foul; H1 tf+", "A1 foul 1; H tfx; H1 ft+")}"
  expect ruling("{a1_nearly_out}; {out}; {each("4:59 A6 for A1", "4:59 end", "period 2")}")
    == "A1 has fouled out, and has to be replaced at 5:00"
  expect ruling("{a1_nearly_out}; {out}; A6 for A1")
    == "this lineup change needs a time, as the clock may have run since 5:00"
  expect ruling("{a1_nearly_out}; {out}; 5:00 A6 for A1; 4:59 H1 2+") == "allowed"
}
