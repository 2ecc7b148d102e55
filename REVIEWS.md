# Reviews

## 2027-01-06, at 7195cb5
**No bug was found.**

### What was tried
- The 16 given cases, and 20,000 random sheets against a separate model, comparing every cell or the
  mistake's line. They mixed clocks, limits, overtimes, stacked fouls, changes between free throws,
  jerseys such as 0 and 00, and impossible entries. Every figure and line number agreed. One message
  differed: `H1 3+ H1`, after H1 has fouled out, is blamed on the assist, as NOTES.md allows.
- The same sheets with bytes damaged. None panicked, and each refusal had a line number.
- Byte-order marks, CR LF, lone CRs, UTF-16, Latin-1, NULs, huge numbers, a 128 MB line, and names
  with control characters, wide letters or words that look like codes.
- An empty file, one cut short, a sheet twice over, a link, a pipe, a folder, a full or closed output,
  and the program's output as its input.
- Two million lines, 500,000 periods, and 300,000 fouls that owe at once each took under a second.
  A million baskets after 210 players had fouled out took 5 s.

### For the owner to decide
Each of these follows SHORTHAND.md or NOTES.md, but could hurt a scorer. In the examples, `;` separates
lines, numbers 1 to 5 start, and 6 and 7 are on the bench.

1. **A team can't play on with four.** With `limit 1`,
   `A1 foul; A6 for A1; A2 foul; A7 for A2; A3 foul; H1 2+` is refused at the basket, though nobody is
   left to replace A3. That game gets no full box score unless its `limit` is removed. This is the
   open question in NOTES.md.
2. **A player who has fouled out can get plus-minus from later fouls.** With `limit 1`,
   `A1 foul; period 2; A tech 2; H1 tf+; H1 tf+; A6 for A1` gives A1 -2 for a foul in the period after
   they went out, and A6 0, with no warning. Should the replacement have to come first?
3. **A foul-out with no time can gain minutes, even where the clock was known to be stopped.** With
   `clock 4 8:00 4:00` and `limit 1`, `5:00 A tech 2; A2 foul; H1 tf+; H1 tf+; 1:00 A6 for A2` gives A2
   7:00 and A6 1:00. That follows the ticket's "next time written", but free throws were owed, so the
   foul can only have been at 5:00, when A2 had played 3:00. Should it take that time?
4. **A sheet that's cut short looks like a finished game.** With `clock 4 8:00 4:00`, a file that stops
   at `7:00 H1 2+` prints a Final score, and 8:00 for each starter. Should stopping before the last
   regular period need an `end`?
5. **Someone who was on the bench at a personal foul can shoot all of its free throws.**
   `A1 foul 2; H6 for H1; H6 ft+; H6 ft+` is accepted. That's right after an injury, but it also lets a
   wrong number through.
6. **A comment can swallow text with no warning.** `H = PS #12 Hawks` names the team `PS`. In a file
   with mixed line endings, `H1 2+ # nice`, a lone CR and then `H1 3+` loses the three.
