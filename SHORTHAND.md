# The shorthand

A scoresheet is a UTF-8 text file with one entry on each line, in the order that things happened.
Lines end with LF or CR LF, and a byte-order mark at the start of the file is ignored. Words are
separated by white space: spaces, tabs, form feeds or stray CRs. A `#`, even in a name, begins a
comment, which runs to the end of the line. Blank lines are skipped, but count toward line numbers.
Upper and lower case are the same, except in names, which are one or more words. Any line that this
page doesn't describe is a mistake.

A **team** is `H` (home) or `A` (away). A **player** is a team's letter and a jersey number of one or
two digits, such as `H4` or `A23`. Jersey numbers are compared as written, so `H0` and `H00` are two
players. A period's number is just a number, so `period 02` is `period 2`.

## Teams and lineups
| Entry | Meaning |
|-|-|
| `H = Harbor Hawks` | Names a team, at most once. Otherwise it's Home or Away. |
| `H4 = Ada Okafor` | Adds a player to the roster, once, before any other entry names that player. |
| `five H4 H7 H11 H23 H32` | These five different teammates are now on court, whoever was before. A team's first five are its starters. |
| `H12 for H4` | H12 comes off the bench for H4, a teammate who is on court. |

Both teams need a `five` before any entry from the next two sections, and before the file ends.

## Play
The players in these entries must be on court.

| Entry | Meaning |
|-|-|
| `H4 2+`, `H4 3+` | H4 makes a two or a three. Its plus-minus goes to the ten players on court. |
| `H4 2-`, `H4 3-` | H4 misses a two or a three. |
| `H4 2+ H7`, `H4 3+ H7` | The basket is assisted by H7, a teammate other than the shooter. |
| `H4 2- A10`, `H4 3- A10` | The shot is blocked by A10, an opponent. |
| `H4 to`, `H to` | A turnover by H4, or by the team, as for a shot clock violation. |
| `H4 to A10`, `H to A10` | The same, with a steal by A10, an opponent. |
| `H4 reb`, `H reb` | A rebound by H4, or by the team. It's offensive if that team missed, and otherwise defensive. |
| `period 2` | The next period begins, with the same players on court. The game begins in period 1 with no entry, and the numbers go up by one, through any overtime. |

A rebound may be left out. If it's written, it has to be the very next entry after a missed two or
three, or after an `ft-` that leaves no free throws owed.

## Fouls and free throws
| Entry | Meaning |
|-|-|
| `A10 foul` | A personal foul by A10, who is on court, with no free throws. |
| `A10 foul 2` | The same, awarding the other team `1`, `2` or `3` free throws. |
| `A10 foul 1+1` | The same, awarding a one-and-one: a second free throw is owed only if the first is made. |
| `H4 ft+`, `H4 ft-` | H4, who is on court, makes or misses a free throw for a personal foul. |
| `A10 tech`, `A10 tech 1` | A technical foul by A10, who may be on the bench, with no free throws or with `1`, `2` or `3`. |
| `A tech`, `A tech 1` | The same, by the team or its coach. |
| `H4 tf+`, `H4 tf-` | H4, who is on court, makes or misses a free throw for a technical foul. |
| `H ftx`, `H tfx` | One free throw that the team is owed isn't shot, as after a lane violation or at the end of a game. It's used up like a miss, but isn't an attempt. |

- A free throw belongs to the earliest foul of its kind, personal or technical, that still owes the
  shooter's team one. If there's no such foul, it's a mistake.
- Its point goes to the shooter. Its plus-minus goes to **the ten players who were on court at that
  foul**, whoever has come on since.
- One player shoots all of a personal foul's free throws. A teammate may take over only while that
  player is on the bench, as after an injury.
- While free throws are owed, lineups may change and more fouls may be called, but there can be no
  entry from "Play", and the file can't end. So write a basket or a turnover before the foul that
  goes with it.

## The clock
A sheet needn't have a clock. A **time** is one or two digits, a colon, and two digits from 00 to 59,
such as `5:32` or `00:45`.

| Entry | Meaning |
|-|-|
| `clock 4 8:00 4:00` | The number of regular periods (one digit, 1 to 9), their length, and an overtime's length. Both lengths are above 0:00. It may be written once, before any `five`. |
| `2:10 end` | The game is stopped early, and the clock stops there for good. It needs its time, no free throws may be owed, and no entry may follow it. |

On a sheet with a `clock`, once both teams have a five, an entry may begin with the time left in the
period, as in `5:32 H12 for H4` or `0:00 H7 3+`. It keeps all its other rules. Names, `period`,
`clock` and `limit` take no time, and a time alone is a mistake.

- A time can't be above the period's length, or above the last time written in that period. An equal
  time is fine.
- The clock doesn't run during free throws. From a foul that awards any until none is owed, all the
  times written must be equal, including those on that foul and on the last free throw.
- A `for` or a `five` with no time happens at the last time written in the period, or at its start if
  there's none. But it's a mistake if, since then, there has been a two, a three, a rebound, a turnover
  or a foul of either kind with no time. Free throws with no time, shot or not, don't matter.
- With the clock above 0:00, a `period` is a mistake if the entry just before it is a `for` or a `five`
  with no time, unless that's a team's first five or takes off a player who has fouled out. Give the
  change its time, or if it was made during the break, write it after `period`.

A period after the regular ones is an **overtime**, and may begin only if the score is tied. It's still
written as `period 5`, and the scoreboard heads it `OT`, then `2OT`, `3OT` and so on.

A `period` entry, or the end of the file, runs the period down to 0:00 with those who are on court,
unless there has been an `end`. The file may end in any period. The box score then has a `MIN` column,
with each player's time on court. After the rosters, a timed sheet might read:

    clock 4 8:00 4:00
    five H4 H7 H11 H23 H32
    five A1 A5 A10 A21 A44
    H4 2+
    5:32 A10 foul 2
    H7 ft+
    H12 for H4        # At 5:32, so H4 has played 2:28.
    5:32 H7 ft+
    A5 3+
    1:00 H4 for H12   # This needs its time, since the three had none.
    period 2          # H4 has played 3:28, and H12 4:32.
    2:10 end          # H4 has played 9:18, and H7 all 13:50.

## Fouling out
A sheet needn't have a limit, and then nobody fouls out.

| Entry | Meaning |
|-|-|
| `limit 5` | The number of personal fouls at which a player fouls out (one digit, 1 to 9). It may be written once, before any `five`, with or without a `clock`. |

A player whose personal fouls reach the limit has **fouled out**, for the rest of the game, overtime
included. Technicals don't count toward it. That foul's free throws are shot and credited as usual.

- It's a mistake for a later entry to put that player in a `five`, to bring them back with a `for`, or
  to give them a shot, a free throw, an assist, a block, a steal, a rebound, a turnover or a personal
  foul. They can still be given a technical.
- From that foul on, they gain no more minutes, and no plus-minus from baskets. If the foul has no time,
  it's taken to be at the next time written in the period, or at 0:00 if there's none. But if free
  throws are holding the clock at a time that's already written, it's at that time. The replacement
  still needs its time.
- Write their replacement with a `for` or a `five`, like any other change. A team always has five on
  court, so they keep their place until then, and these are mistakes, for both teams:
  - a two or a three, made or missed, a rebound or a turnover
  - a foul of either kind in a later period than the foul-out
  - the clock running on from the foul, whether by a time, a `period` or the end of the file
- A rebound has to come right after its miss. So if the last free throw is rebounded, write the
  replacement before that free throw.
- A team can't play on with four. If it has nobody left to bring on, the sheet has to stop there, or
  do without `limit`. With a clock, stop it with an `end` at the foul's time.

If anyone has fouled out, a line after the box score's legend lists them in the order that it
happened, as in `Fouled out: A2, H3`. With `limit 2` and a clock, a sheet might go on:

    A10 foul
    5:32 A10 foul 2   # A10 is out, and has played 2:28.
    H7 ft+
    A3 for A10        # At 5:32. A10 still gets the plus-minus for both free throws.
    H7 ft+
    H4 foul
    H4 foul           # H4 is out, at the next time that's written.
    3:00 H12 for H4
