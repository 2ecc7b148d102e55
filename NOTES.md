# Notes

## Open questions
None.

## Rules that must always hold
1. A free throw's plus-minus goes to the ten players who were on court at its foul, whoever has come
   on or gone off since. A basket's goes to the ten on court when it's made.
2. Points go to the shooter and to nobody else, and a team's score is the sum of its players' points.
3. Each team's plus-minus figures add up to five times its lead or deficit.
4. Once play starts, each team has five different players from its roster on court.
5. Nobody scores from the bench, and nobody shoots a free throw that no foul awarded.
6. An impossible or unreadable entry is reported with its line number, and no box score is printed.
7. The program reads exactly the shorthand that SHORTHAND.md defines.
8. A player's minutes are exactly the clock time for which they were on court, so each team's add up
   to five times the time played.
9. The clock never runs backward, or while a free throw is owed.
10. Adding a clock and times to a sheet changes no points, plus-minus or other statistic.
11. A player who has fouled out never scores again, and never comes back on.
12. The players listed as fouled out are exactly those whose PF has reached the limit.
13. Nobody takes a two or a three, rebounds or turns the ball over while a player who has fouled out
    is in a lineup.

## Other rules that a user would notice
- No league is assumed. The scorer writes how many free throws each foul awards, the program doesn't
  work out the bonus, and nobody fouls out unless the sheet has a `limit`.
- A player who wasn't on court at a foul may shoot its free throws. They get the points, and the
  player who left gets the plus-minus.
- A lone CR is white space, so it doesn't end a comment or a name. A `#` begins a comment even in a name.
- If an entry's first word, after any valid time, can't begin an entry, the message puts that word in
  double quotes, and blames no later one.
- When a message quotes a word of the sheet that has a character outside ASCII, it also gives the first
  one's code point, as in `(which contains U+00A0)`.
- Players are listed in the order that they were added to the roster.
- A player who was never on court is shown as DNP, unless they were given a technical foul.
- A team's own rebounds, turnovers and technicals are in a Team row, which is left out if there are
  none. They count toward the Total row.
- PF doesn't include technical fouls.
- A teammate who takes over a foul's free throws is their shooter from then on, even if the first
  shooter comes back on.
- A file that ends with a free throw owed is reported at the line of its foul. One that ends without
  both starting fives is reported at its last line.
- If several fouls still owe free throws, a mistake names the earliest.
- A sheet with a `clock` has a MIN column before PTS, with each player's exact time, such as `7:05` or
  `160:00`. DNP goes in that column. Anyone else who had no time on court shows `0:00`, as does the
  Team row, and the Total row has the column's sum.
- A `period`, or the end of the file, runs the period down to 0:00 with those who are on court, unless
  an `end` has stopped the clock.
- A lineup change with no time happens at the last time written in the period, or at its start. It's
  a mistake if a two, a three, a rebound, a turnover or a foul has been written since with no time,
  even during free throws.
- When a `period` is refused for a change just before it, blank lines and comments between them don't
  count, and nor does it matter that a `five` names those already on court. Any entry between them,
  even a name, lets the `period` through. So does a `five` that takes off a player who has fouled out,
  whoever else it changes. If the `period` is wrong in another way too, the message gives that reason.
- If a foul has no time, the first time that's written during its free throws is taken as the foul's.
  So the clock ran down to it before the foul, and it's held there until none is owed.
- With a `clock`, overtime begins only from a tie, and the scoreboard heads it OT, 2OT and so on. The
  file may end in any period, with any score.
- A player fouls out when their personal fouls reach the `limit`. From that foul on, they gain no
  minutes, and no plus-minus from baskets. A foul with no time is at the time at which free throws
  are holding the clock, if they are. Otherwise it's at the next time written in the period, or at 0:00
  if there's none, even during the free throws of another foul that has no time.
- An entry that puts a player who has fouled out in a `five`, brings them on, or gives them anything
  but a technical is a mistake. If its line can be read, the message says "fouled out", whatever else
  is wrong with it.
- A player who has fouled out keeps their place in the lineup until they're replaced. So they share the
  plus-minus of the free throws for any foul that's called before then, and a teammate can't take over
  their own free throws until then.
- If a play or a foul has to wait for a replacement, the message names the first player to have fouled
  out who is still in a lineup. It does so even if the entry is impossible in another way, unless its
  time is wrong, it follows an `end`, or it's itself given to a player who has fouled out.
- If the end of the file would run the clock on before such a player is replaced, that's reported at
  its last line. With no clock, at 0:00 or after an `end`, the file may end without the replacement.
- If anyone has fouled out, a line after the legend lists them in the order that it happened.
