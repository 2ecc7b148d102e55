# Courtside

Turns a basketball scorer's shorthand into a box score. A free throw's point goes to the shooter,
and its plus-minus goes to the ten players who were on court at the foul, whoever has come on since.

    stet build                          # builds tmp/main
    tmp/main samples/scrimmage.txt      # or - for standard input

[SHORTHAND.md](SHORTHAND.md) defines the entries. These are from [the sample](samples/scrimmage.txt):

    A44 2+ A1       # A44 makes a two, assisted by A1.
    A10 foul 2      # A10's foul awards two free throws.
    H7 ft+
    H12 for H4      # H4 still gets the plus-minus for the second free throw.
    H7 ft+

Its [box score](samples/scrimmage.out) begins:

    Period        1  2  Final
    Harbor Hawks  7  1      8
    Ridge Owls    2  2      4

     #  Harbor Hawks    PTS   FG   3P   FT  OR  REB  AST  STL  BLK  TO  PF  TF  +/-
     4  Ada Okafor *      2  1-1  0-0  0-0   0    0    0    0    0   0   0   0   +2
     7  Mei Tanaka *      5  1-1  1-1  2-2   0    0    0    0    0   0   0   0   +4
    11  Zoë Laurent *     1  0-0  0-0  1-1   0    1    0    0    0   1   0   0   +4
    23  Priya Nair *      0  0-0  0-0  0-0   0    0    0    0    0   0   1   0   +4
    32  Jo Whitfield *    0  0-0  0-0  0-0   0    0    0    0    1   0   0   0   +4
    12  Sam Rivera        0  0-0  0-0  0-0   0    0    1    0    0   0   0   0   +2
    00  Lena Fischer    DNP
        Team              0  0-0  0-0  0-0   0    1    0    0    0   0   0   1    0
        Total             8  2-2  1-1  3-3   0    2    1    0    1   1   1   1  +20

The Total row's +/- is the sum of the column, so it's five times the team's lead or deficit.

A sheet that has a [clock](SHORTHAND.md#the-clock) also gets a MIN column, with each player's time
on court, and its overtimes are headed OT, 2OT and so on:

    clock 4 8:00 4:00   # Four periods of 8:00, and overtimes of 4:00. This goes before the fives.
    5:32 H12 for H4     # With 5:32 left in the period.
    2:10 end            # Only for a game that's stopped early.

Write a change that's made during a break after its `period`. With the clock above 0:00, a `period`
straight after a change with no time is refused, unless that change is a team's first five or takes
off a player who has fouled out. **Only that one entry is checked.** Every other change with no time
happens at the last time written in the period, or at its start. So if a change from the break is
written above `period` with another entry between them, it still moves minutes of the period before,
with no warning.

With a [limit](SHORTHAND.md#fouling-out), players foul out, and a last line such as
`Fouled out: A2, H3` lists them. Each has to be replaced before the next two, three, rebound or
turnover, before any foul in a later period, and before the clock runs on from their foul.

    limit 5             # Out at the fifth personal foul. This goes before the fives too.

The first impossible or unreadable entry is reported with its line number, and no box score is printed:

    $ (cat samples/scrimmage.txt; echo 'H00 2+') | tmp/main -
    courtside: line 47: H00 is on the bench

The exit code is 1 for such a mistake, 2 for wrong arguments or a file that can't be read, and 3 if
the box score can't be written.

## What's proved
These hold for any sequence of lines.

**Reading a line** ([grammar.stet](src/spec/grammar.stet))
- A line is read as an entry if and only if SHORTHAND.md writes that entry that way. A blank line or
  a comment is skipped. Any other line is a mistake, as is one that isn't UTF-8.

**Refusing an entry** ([rulebook.stet](src/spec/rulebook.stet))
- An entry is refused if and only if SHORTHAND.md rules it out at that point in the game. So a shot
  or a free throw from the bench is refused, and so is a free throw that no foul still owes. The
  same goes for a time that can't be right, a lineup change whose time isn't known, a `period` straight
  after a change that needed its time, an overtime without a tie, anything after an `end`, a play by
  someone who has fouled out, and a two, a three, a rebound, a turnover, a foul in a later period or a
  running clock before they're replaced.
- The reason for a refusal is true of the game. If it names a foul, that's the earliest that still
  owes a free throw.

**Scoring** ([expected.stet](src/spec/expected.stet))
- A made free throw changes the plus-minus of exactly the ten who were on court at its foul, and a
  basket changes that of the ten on court when it's made. Nothing else changes plus-minus.
- A game begins in period 1, with no names, players, points, clock or limit.
- Points go to the shooter alone, in the period that's being played. A team's score is the sum of its
  players' points, and of its periods'.
- Each team's plus-minus figures add up to five times its lead or deficit.
- A lineup is five different players from the roster, and changes only as a `five` or a `for` says.
  A team's first five are its starters.

**The clock** ([expected.stet](src/spec/expected.stet), [game.stet](src/game.stet))
- Whenever the clock runs, each of the ten on court gains exactly that time, and nobody else gains any.
  It runs down to each time that's written, and to 0:00 at a `period` or at the end of a file that has
  no `end`.
- Each team's minutes add up to five times the time played.
- The clock never runs backward. Once a time is written on a foul or during its free throws, it stands
  still until no free throw is owed. If the foul has no time, the clock runs down to the first time
  written during its free throws, and those minutes go to the ten who were on court at the foul.
- What an entry does to points and plus-minus doesn't depend on a clock or a time. Running the clock
  changes no other statistic. That an entry's other statistics ignore its time is only tested.

**Fouling out** ([game.stet](src/game.stet), [expected.stet](src/spec/expected.stet))
- A player's PF goes up by one for each of their personal fouls, and for nothing else.
- Those who have fouled out are exactly those whose PF has reached the limit, each once, in the order
  that it happened. With no limit, there are none.
- A player who has fouled out never scores again, never comes back on, and gets no plus-minus from a
  basket. Until they're replaced, they still count as on court at a foul, and share the plus-minus of
  its free throws. Their plus-minus never changes in a later period.
- Their minutes stop for good at their foul's time. If it has none, they stop at the time at which
  free throws are holding the clock, or else at the next time written or the end of the period.
- Nobody takes a two or a three, rebounds or turns the ball over while such a player is in a lineup.
- An entry that puts them on court, or gives them anything but a technical, is refused. If its line
  can be read, the reason is that a player has fouled out.

**Reporting a mistake** ([scoresheet.stet](src/scoresheet.stet), [main.stet](src/main.stet))
- The first line that's a mistake ends the reading, and is reported with its own number. The exit
  code is 1, and no box score is printed.
- A file may end if and only if both teams have a five, no free throw is owed, and running the period
  out would give no minutes to a player after they fouled out. If not, the mistake is on the line of
  the earliest foul that still owes a free throw, or else on the last line.

**Printing** ([expected_rows.stet](src/spec/expected_rows.stet))
- The cells for MIN, PTS, +/-, the periods and the final score hold the figures above, under the right
  headings, and so does each player's PF. There's a MIN column if and only if there's a clock.
- Each player has one row, where a star is added to the name of a starter and nobody else.
- A player who is shown as DNP was never on court, and has no minutes, points or plus-minus.
- The Team row is there if and only if it isn't empty, and an unnamed team is Home or Away.
- The `Fouled out` line names exactly the players who have fouled out, in order, and is left out if
  there are none.
- The tables of those cells, the legend and that line are what's written to standard output.

## Where the proofs stop
- They begin once the file has been split into lines. Opening it, splitting it and handing each line
  on are only tested.
- They end at the box score's cells. Lining those up in columns is a library's job, and is only tested.
- In a printed mistake, just the line number is proved. That the message gives the reason for the
  refusal, and that this reason is the entry's own fault and names the right player, is only tested.
- They say nothing about a run that crashes. That a total fits in 64 bits, and that a few lookups find
  their player or foul, are checked at run time.
- They use the rules as grammar.stet, rulebook.stet, expected.stet and expected_rows.stet state them.
  Whether those match SHORTHAND.md is for a reader to judge. The model below is a second check.

## What's only tested
Besides the gaps above:
- the statistics other than MIN, PTS, +/- and each player's PF
- the players' names, and their order on the roster
- that a player who never came on and has no technical is shown as DNP
- the wording of messages, including which word is blamed, and the code point that's given for a
  character outside ASCII
- exit codes 0, 2 and 3, and speed

There are examples of each, and a separate [model](src/model.tests) writes whole files: rosters in any
order, with and without a clock or a limit, early and impossible entries and times, and blank, comment
and unreadable lines. The program has to give the model's box score word for word, or its line number.
Its timed games are also played without their clock and times, and only the minutes may differ.
Scripts run a timed and an untimed game of a million lines, another after 210 players have fouled out,
and games in which 100,000 fouls owe free throws at once.
