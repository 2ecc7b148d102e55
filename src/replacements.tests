// What has to wait until a player who has fouled out is replaced.
import server/scenarios { CommandResult }
import ./helpers {
  a1_out, fives, mistake, opening, play, plus_minus, rosters, ruling, run, timed_opening,
}

// A1 has one foul to go, and there's a clock.
const a1_nearly_out = "limit 2; {timed_opening}; A1 foul"

// Play begins on line 21.
const one_foul_each = "{rosters}; clock 4 8:00 4:00; limit 1; {fives}"

// Twos, threes, rebounds and turnovers.

test "play waits for the replacement, for both teams and with or without a clock" {
  start = "limit 2; {each(opening, timed_opening)}"
  out = each("A1", "H1")
  missed = "{out} foul; A2 foul 1; {out} foul; H2 ft-"
  play = each("_3 2+", "_3 2-", "_3 3+", "_3 3-", "_3 reb", "_ reb", "_3 to", "_ to")
  expect ruling("{start}; {missed}; {play.replace("_", each("H", "A"))}")
    == "{out} has fouled out, and has to be replaced before play goes on"
}

test "play still waits after a new period, or a change that takes off someone else" {
  basket = each("H1 2+", "A4 3+ A3")
  expect ruling("{a1_out}; {each("", "A6 for A2", "period 2")}; {basket}")
    == "A1 has fouled out, and has to be replaced before play goes on"
  expect ruling("{a1_out}; H2 foul; H2 foul; A6 for A1; {basket}")
    == "H2 has fouled out, and has to be replaced before play goes on"
}

test "the missing replacement is the reason given, even if the play is wrong in itself" {
  entry = each("A2 foul 1; H1 2-", "H1 reb", "H6 to", "H9 3+")
  expect ruling("{a1_out}; {entry}")
    == "A1 has fouled out, and has to be replaced before play goes on"
}

test "the game doesn't go on with a player who has fouled out" with scenarios {
  waiting = "A1 has fouled out, and has to be replaced before play goes on"
  expect run("{one_foul_each}; A1 foul; H1 2-; A2 reb; A2 to") == mistake("line 22: {waiting}")
  rebounded = "A1 foul 2; H1 ft+; H1 ft-; A reb; A6 for A1"
  expect run("{rosters}; limit 1; {fives}; {rebounded}") == mistake("line 23: {waiting}")
}

test "of several who wait to be replaced, the first to have fouled out is named" with scenarios {
  expect run("{rosters}; limit 1; {fives}; A3 foul; H2 foul; A1 foul; A6 for A3; H7 2+")
    == mistake("line 24: H2 has fouled out, and has to be replaced before play goes on")
}

// Fouls and free throws.

test "free throws, changes, a period and the same period's fouls needn't wait for the replacement" {
  plays = "A3 foul 1; H1 ft+; A tech 1; H1 tf+; H6 for H5"
  expect ruling("{a1_out}; {plays}; period 2") == "allowed"
  expect ruling("{a1_nearly_out}; 5:00 A1 foul; {plays.replace("H6", "5:00 H6")}; 5:00 end")
    == "allowed"
}

test "a foul waits for the replacement only in a later period than the foul-out" {
  start = "limit 2; {each(opening, timed_opening)}"
  foul = each("H3 foul", "A3 foul 2", "A3 foul 1+1", "H tech", "A tech 2", "A1 tech", "H7 tech 1")
  (before, next) = each(("", "period 2"), ("period 2", "period 3"))
  out = "{before}; A1 foul; A1 foul"
  expect ruling("{start}; {out}; {foul}") == "allowed"
  expect ruling("{start}; {out}; {next}; A6 for A1; H1 foul; H1 foul; {foul}") == "allowed"
  expect ruling("{start}; {out}; {next}; {foul}")
    == "A1 has fouled out, and has to be replaced before this period's fouls"
}

test "a player who has fouled out doesn't answer for a foul in a later period" with scenarios {
  entries = "A1 foul; period 2; A tech 2; H1 tf+; H1 tf+; 8:00 A6 for A1"
  expect run("{one_foul_each}; {entries}")
    == mistake("line 23: A1 has fouled out, and has to be replaced before this period's fouls")
}

test "a foul that's called before the replacement still has ten players to answer for it" {
  game = play("limit 2; {opening}; A1 foul; A1 foul; A tech 1; A6 for A1; H1 tf+; H1 2+")
  expect plus_minus(game.away) == [-1, -3, -3, -3, -3, -2, 0]
}

test "a teammate takes over the free throws of a player who has fouled out once they're replaced" {
  out = "H1 foul; A1 foul 2; H1 ft+; H1 foul"
  expect ruling("limit 2; {opening}; {out}; H6 for H1; H2 ft+") == "allowed"
  expect ruling("limit 2; {opening}; {out}; H2 ft+")
    == "H1 is shooting these free throws, and is still on court"
}

// The clock, and the end of the file.

test "the clock doesn't run on from the foul until the player is replaced" {
  out = each("5:00 A1 foul", "A1 foul; H1 foul; 5:00 H2 tech", "A1 foul 1; 5:00 H1 ft+")
  expect ruling(
    "{a1_nearly_out}; {out}; {each("4:59 A6 for A1", "4:59 H to", "4:59 end", "period 2")}"
  ) == "A1 has fouled out, and has to be replaced at 5:00"
  expect ruling("{a1_nearly_out}; {out}; {each("", "5:00")} A6 for A1; 4:59 H1 2+") == "allowed"
}

test "a player who fouls out at 0:00 is replaced by the start of the next period" {
  out = "{each("0:00 A1 foul", "A1 foul")}; period 2"
  expect ruling("{a1_nearly_out}; {out}; {each("", "8:00")} A6 for A1; 7:59 H1 2+") == "allowed"
  expect ruling("{a1_nearly_out}; {out}; {each("7:59 A6 for A1", "period 3")}")
    == "A1 has fouled out, and has to be replaced at 8:00"
}

test "a later foul with no time doesn't let the clock run on from an earlier one" {
  expect ruling("{a1_nearly_out}; 5:00 A1 foul; H1 foul; H1 foul; 4:00 H6 for H1")
    == "A1 has fouled out, and has to be replaced at 5:00"
}

test "a foul-out with no time is at the time that free throws hold the clock at" {
  held = each("5:00 A tech 1", "A tech 2; 5:00 H1 tf+", "A tech 1; 5:00 H6 for H5")
  out = "{held}; {each("A1 foul; H1 tf+", "A1 foul 1; H tfx; H1 ft+")}"
  expect ruling("{a1_nearly_out}; {out}; {each("4:59 A6 for A1", "4:59 end", "period 2")}")
    == "A1 has fouled out, and has to be replaced at 5:00"
  expect ruling("{a1_nearly_out}; {out}; A6 for A1")
    == "this lineup change needs a time, as the clock may have run since 5:00"
  expect ruling("{a1_nearly_out}; {out}; 5:00 A6 for A1; 4:59 H1 2+") == "allowed"
}

test "a player who fouls out while free throws hold the clock gains no more minutes"
    with scenarios {
  entries = "5:00 A tech 2; {each("A2", "5:00 A2")} foul; H1 tf+; H1 tf+; 1:00 A6 for A2"
  expect run("{one_foul_each}; {entries}")
    == mistake("line 25: A2 has fouled out, and has to be replaced at 5:00")
}

test "the file can end without a replacement, unless that would run the clock on" with scenarios {
  timed = "{rosters}; limit 1; clock 2 8:00 4:00; {fives}"
  for sheet in [
    "{rosters}; limit 1; {fives}; H5 foul",
    "{timed}; H5 foul",
    "{timed}; 0:00 H5 foul",
    "{timed}; 2:00 H5 foul; 2:00 end",
  ] {
    expect run(sheet).stdout.ends_with("did not play\nFouled out: H5\n")
  }

  expect run("{timed}; 2:00 H5 foul; H tech")
    == mistake("line 22: the file ends, but H5 has fouled out, and has to be replaced at 2:00")
  expect run("{timed}; H5 foul; period 2")
    == mistake("line 22: the file ends, but H5 has fouled out, and has to be replaced at 8:00")
  expect run("{one_foul_each}; 5:00 A tech 1; A2 foul; H1 tf+; # Nothing more.; ")
    == mistake("line 24: the file ends, but A2 has fouled out, and has to be replaced at 5:00")
}

test "foul-outs and changes around the breaks, written in time" with scenarios {
  sheet = "{one_foul_each}; 5:00 A tech 2; A2 foul; H1 tf+; H1 tf+; 5:00 A6 for A2; H1 2-; "
    + "A3 reb; 0:00 H5 foul 1; 0:00 H5 tech 1; A3 ft+; A3 tf+; A7 for A1; period 2; H6 for H5; "
    + "H6 3+; 2:00 H4 foul; H7 for H4; period 3; 6:00 end"
  stdout = """
    Period  1  2  3  Final
    Hawks   2  3  0      5
    Owls    2  0  0      2

    #  Hawks    MIN  PTS   FG   3P   FT  OR  REB  AST  STL  BLK  TO  PF  TF  +/-
    1  Ada *  18:00    2  0-1  0-0  2-2   0    0    0    0    0   0   0   0   +3
    2  Bea *  18:00    0  0-0  0-0  0-0   0    0    0    0    0   0   0   0   +3
    3  Cy *   18:00    0  0-0  0-0  0-0   0    0    0    0    0   0   0   0   +3
    4  Di *   14:00    0  0-0  0-0  0-0   0    0    0    0    0   0   1   0   +3
    5  Eve *   8:00    0  0-0  0-0  0-0   0    0    0    0    0   0   1   1    0
    6  Flo    10:00    3  1-1  1-1  0-0   0    0    0    0    0   0   0   0   +3
    7  Gia     4:00    0  0-0  0-0  0-0   0    0    0    0    0   0   0   0    0
       Total  90:00    5  1-2  1-1  2-2   0    0    0    0    0   0   2   1  +15

    #  Owls     MIN  PTS   FG   3P   FT  OR  REB  AST  STL  BLK  TO  PF  TF  +/-
    1  Ivy *   8:00    0  0-0  0-0  0-0   0    0    0    0    0   0   0   0    0
    2  Jo *    3:00    0  0-0  0-0  0-0   0    0    0    0    0   0   1   0   -2
    3  Kit *  18:00    2  0-0  0-0  2-2   0    1    0    0    0   0   0   0   -3
    4  Lu *   18:00    0  0-0  0-0  0-0   0    0    0    0    0   0   0   0   -3
    5  Mo *   18:00    0  0-0  0-0  0-0   0    0    0    0    0   0   0   0   -3
    6  Nan    15:00    0  0-0  0-0  0-0   0    0    0    0    0   0   0   0   -1
    7  Oda    10:00    0  0-0  0-0  0-0   0    0    0    0    0   0   0   0   -3
       Team    0:00    0  0-0  0-0  0-0   0    0    0    0    0   0   0   1    0
       Total  90:00    2  0-0  0-0  2-2   0    1    0    0    0   0   1   1  -15

    * starter   OR offensive rebounds   REB all rebounds   DNP did not play
    Fouled out: A2, H5, H4

    """
  expect run(sheet) == CommandResult { stdout }
}
