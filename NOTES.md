# Notes

## Rules that must always hold
1. A free throw's plus-minus goes to the ten players who were on court at its foul, whoever has come
   on or gone off since. A basket's goes to the ten on court when it's made.
2. Points go to the shooter and to nobody else, and a team's score is the sum of its players' points.
3. Each team's plus-minus figures add up to five times its lead or deficit.
4. Once play starts, each team has five different players from its roster on court.
5. Nobody scores from the bench, and nobody shoots a free throw that no foul awarded.
6. An impossible or unreadable entry is reported with its line number, and no box score is printed.
7. The program reads exactly the shorthand that SHORTHAND.md defines.
8. A player's minutes are exactly the clock time for which they were on court, so each team's add up
   to five times the time played.
9. The clock never runs backward, or while a free throw is owed.
10. Adding a clock and times to a sheet changes no points, plus-minus or other statistic.
11. A player who has fouled out never scores again, and never comes back on.
12. The players listed as fouled out are exactly those whose PF has reached the limit.
13. Nobody takes a two or a three, rebounds or turns the ball over while a player who has fouled out
    is in a lineup.

## Other rules that a user would notice
### Free throws
- No league is assumed, so the program doesn't work out the bonus.
- Any of the team's players on court may take a foul's first free throw, even one who came on after
  the foul, or who didn't make the basket before it.
- A teammate who takes over a foul's free throws is their shooter from then on, even if the first
  shooter comes back on.
- Until a player who has fouled out is replaced, they share the plus-minus of the free throws for any
  further foul, and a teammate can't take over their own free throws.

### The clock
- If a foul has no time, the first time that's written during its free throws is taken as the foul's.
  So the clock ran down to it before the foul.
- When a `period` is refused for a change just before it, blank lines and comments between them don't
  count, and nor does it matter that a `five` names those already on court. Any entry between them,
  even a name, lets the `period` through. So does a `five` that takes off a player who has fouled out,
  whoever else it changes.

### The box score
- Players are listed in the order that they were added to the roster.
- A player who was never on court is shown as DNP, unless they were given a technical foul.
- A team's own rebounds, turnovers and technicals are in a Team row, which is left out if there are
  none. They count toward the Total row.
- PF doesn't include technical fouls.
- The MIN column comes before PTS, and has exact times, such as `7:05` or `160:00`. DNP goes in that
  column. Anyone else who had no time on court shows `0:00`, as does the Team row, and the Total row
  has the column's sum.

### Mistakes
- A file may end with any score. One that ends too soon is reported at the line of a foul that still
  owes a free throw, or else at its last line. Whenever several fouls still owe free throws, a mistake
  names the earliest.
- If an entry's first word, after any valid time, can't begin an entry, the message puts that word in
  double quotes, and blames no later one.
- When a message quotes a word of the sheet that has a character outside ASCII, it also gives the first
  one's code point, as in `(which contains U+00A0)`.
- A foul-out comes before most other reasons to refuse a line that can be read. If the entry gives a
  part to a player who has fouled out, the message says so, whatever else is wrong with it. Otherwise,
  if it has to wait for a replacement, the message names the first player to have fouled out who is
  still in a lineup, unless the entry's time is wrong or it follows an `end`.
