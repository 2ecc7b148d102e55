# Courtside

Courtside turns the shorthand that a basketball scorer types during a game into a box score. That
includes each player's plus-minus, which is the points that their team scored, less those that it
allowed, while they were on court. A free throw's point goes to the shooter, and its plus-minus goes to
the ten players who were on court at the foul, whoever has come on since.

## Running it
Save this sheet as `game.txt`. [SHORTHAND.md](SHORTHAND.md) defines every entry, and there's a
[longer sample](samples/scrimmage.txt) too.

```
H = Hawks       # H is the home team, and A is the away team.
H1 = Ada        # A player is a team's letter and a jersey number.
H2 = Bea
H3 = Cy
H4 = Di
H5 = Eve
H6 = Flo
A = Owls
A1 = Ivy
A2 = Jo
A3 = Kit
A4 = Lu
A5 = Mo
five H1 H2 H3 H4 H5
five A1 A2 A3 A4 A5
A2 3+ A1        # Jo makes a three, assisted by Ivy.
A3 foul 2       # Kit's foul awards two free throws.
H1 ft+
H6 for H5       # Eve goes off, but still gets the plus-minus for the second one.
H1 ft+
H6 2+
```

Then build the program, and give it the file's name, or `-` for standard input:

    stet build
    tmp/main game.txt

It prints this box score. The Total row's +/- is the sum of its column, so it's five times the team's
lead or deficit.

```
Period  1  Final
Hawks   4      4
Owls    3      3

#  Hawks  PTS   FG   3P   FT  OR  REB  AST  STL  BLK  TO  PF  TF  +/-
1  Ada *    2  0-0  0-0  2-2   0    0    0    0    0   0   0   0   +1
2  Bea *    0  0-0  0-0  0-0   0    0    0    0    0   0   0   0   +1
3  Cy *     0  0-0  0-0  0-0   0    0    0    0    0   0   0   0   +1
4  Di *     0  0-0  0-0  0-0   0    0    0    0    0   0   0   0   +1
5  Eve *    0  0-0  0-0  0-0   0    0    0    0    0   0   0   0   -1
6  Flo      2  1-1  0-0  0-0   0    0    0    0    0   0   0   0   +2
   Total    4  1-1  0-0  2-2   0    0    0    0    0   0   0   0   +5

#  Owls   PTS   FG   3P   FT  OR  REB  AST  STL  BLK  TO  PF  TF  +/-
1  Ivy *    0  0-0  0-0  0-0   0    0    1    0    0   0   0   0   -1
2  Jo *     3  1-1  1-1  0-0   0    0    0    0    0   0   0   0   -1
3  Kit *    0  0-0  0-0  0-0   0    0    0    0    0   0   1   0   -1
4  Lu *     0  0-0  0-0  0-0   0    0    0    0    0   0   0   0   -1
5  Mo *     0  0-0  0-0  0-0   0    0    0    0    0   0   0   0   -1
   Total    3  1-1  1-1  0-0   0    0    1    0    0   0   1   0   -5

* starter   OR offensive rebounds   REB all rebounds   DNP did not play
```

The first impossible or unreadable entry is reported with its line number, and no box score is printed:

    $ (cat game.txt; echo 'H5 2+') | tmp/main -
    courtside: line 22: H5 is on the bench

The exit code is 1 for such a mistake, 2 for wrong arguments or a file that can't be read, and 3 if
the box score can't be written.

## Minutes and fouling out
To get each player's minutes, write a [clock](SHORTHAND.md#the-clock) before the fives. For example,
`clock 4 8:00 4:00` means four periods of 8:00, and overtimes of 4:00. An entry can then begin with the
time left in the period, as in `5:32 H6 for H5`.

Write a change that's made during a break after its `period`. With the clock above 0:00, a `period`
straight after a change with no time is refused, unless that change is a team's first five or takes
off a player who has fouled out. **Only that one entry is checked.** Every other change with no time
happens at the last time written in the period, or at its start. So if a change from the break is
written above `period` with another entry between them, it still moves minutes of the period before,
with no warning.

To have players [foul out](SHORTHAND.md#fouling-out) at their fifth personal foul, write `limit 5`
before the fives. Each has to be replaced before play goes on, and the box score's last line lists them.

## What's proved
These hold for any sequence of lines.

- A line is read as an entry exactly when the shorthand writes that entry that way
  ([grammar.stet](src/spec/grammar.stet)).
- An entry, or the end of the file, is refused exactly when the rules don't allow it there. The reason
  for refusing an entry is true of the game ([rulebook.stet](src/spec/rulebook.stet)).
- Each entry changes the lineups, points, plus-minus, minutes, personal fouls and free throws owed just
  as the rules say ([expected.stet](src/spec/expected.stet)). So a free throw's plus-minus goes to the
  ten who were on court at its foul.
- Each team's plus-minus adds up to five times its lead or deficit, and its minutes to five times the
  time played. Players foul out exactly when they reach the limit ([game.stet](src/game.stet)).
- A player who has fouled out never scores again or comes back on, and the clock never runs backward
  ([safeguards.stet](src/spec/safeguards.stet)).
- The scoreboard, the MIN, PTS and +/- columns, each player's PF, the starters' stars and the
  `Fouled out` line all show those figures ([expected_rows.stet](src/spec/expected_rows.stet)).
- The first mistake is reported with its line number and exit code 1, and no box score is printed
  ([main.stet](src/main.stet)).

The proofs take the rules from [src/spec](src/spec), and whether those match SHORTHAND.md is for a
reader to judge. They say nothing about a run that crashes. That a total fits in 64 bits, and that a few
lookups find their player or foul, are checked at run time.

## What's only tested
- The proofs begin with a file's lines, and end at the box score's cells. Opening the file, splitting
  it, handing each line on and lining up the columns are only tested.
- So are all the other statistics, and that an entry's time doesn't change them.
- So are the players' names and order, and that someone who never came on and has no technical is shown
  as DNP.
- In a printed mistake, just the line number is proved. Its wording, and that it blames the right fault,
  player or word, are only tested.
- Exit codes 0, 2 and 3 are only tested, and so is speed, by [scripts](test) that run games of a million
  lines.

Besides examples of each, a separate [model](src/model.tests) of the rules writes random sheets, with
and without mistakes. The program has to give the model's box score word for word, or its line number.
