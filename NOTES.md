# Notes

## Open questions
- **Which league's rules?** The spec names none, so the scorer writes how many free throws each foul
  awards. The program doesn't work out the bonus, and nobody fouls out.
- **May a player shoot who wasn't on court at the foul?** Yes, since a substitute shoots for an
  injured player. The substitute gets the points, and the player who left gets the plus-minus.
- **Should every mistake in a file be reported at once?** Only the first is. After a lost
  substitution or foul, later reports would blame lines that are right.

## Rules that must always hold
1. A free throw's plus-minus goes to the ten players who were on court at its foul, whoever has come
   on or gone off since. A basket's goes to the ten on court when it's made.
2. Points go to the shooter and to nobody else, and a team's score is the sum of its players' points.
3. Each team's plus-minus figures add up to five times its lead or deficit.
4. Once play starts, each team has five different players from its roster on court.
5. Nobody scores from the bench, and nobody shoots a free throw that no foul awarded.
6. An impossible or unreadable entry is reported with its line number, and no box score is printed.
7. The program reads exactly the shorthand that SHORTHAND.md defines.
