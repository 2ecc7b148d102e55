# Notes

## Open questions
- **Which league's rules?** The spec names none, so the scorer writes how many free throws each foul
  awards. The program doesn't work out the bonus, and nobody fouls out.
- **May a player shoot who wasn't on court at the foul?** Yes, since a substitute shoots for an
  injured player. The substitute gets the points, and the player who left gets the plus-minus.
- **Should every mistake in a file be reported at once?** Only the first is. After a lost
  substitution or foul, later reports would blame lines that are right.
- **Is `period 02` an entry?** Yes, it's `period 2`, as it always has been. Only jersey numbers and
  a foul's free throws have to be written exactly.
- **Should a CR with no LF end a line, or be a mistake?** It's white space, as SHORTHAND.md says. So in
  a file that mixes such endings with LF, an entry that follows a comment or a name and a lone CR
  becomes part of that comment or name, and is left out of the box score with no message.
- **May a name hold a `#`?** No, it begins a comment, so `H = District #9` names the team District.

## Rules that must always hold
1. A free throw's plus-minus goes to the ten players who were on court at its foul, whoever has come
   on or gone off since. A basket's goes to the ten on court when it's made.
2. Points go to the shooter and to nobody else, and a team's score is the sum of its players' points.
3. Each team's plus-minus figures add up to five times its lead or deficit.
4. Once play starts, each team has five different players from its roster on court.
5. Nobody scores from the bench, and nobody shoots a free throw that no foul awarded.
6. An impossible or unreadable entry is reported with its line number, and no box score is printed.
7. The program reads exactly the shorthand that SHORTHAND.md defines.

## Other rules that a user would notice
- Players are listed in the order that they were added to the roster.
- A player who was never on court is shown as DNP, unless they were given a technical foul.
- A team's own rebounds, turnovers and technicals are in a Team row, which is left out if there are
  none. They count toward the Total row.
- PF doesn't include technical fouls.
- A teammate who takes over a foul's free throws is their shooter from then on, even if the first
  shooter comes back on.
- A file that ends with a free throw owed is reported at the line of its foul. One that ends without
  both starting fives is reported at its last line.
- If several fouls still owe free throws, a mistake names the earliest.
