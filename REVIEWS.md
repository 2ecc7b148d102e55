# Reviews
The owner has decided all twelve cases below. Cases 2, 3, 7, 9 and 12 are mended, and the rest stay as
they are.

## 2027-01-06, at 7195cb5
**No bug was found.**

### What was tried
- The 16 given cases, and 20,000 random sheets against a separate model, comparing every cell or the
  mistake's line. They mixed clocks, limits, overtimes, stacked fouls, changes between free throws,
  jerseys such as 0 and 00, and impossible entries. Every figure and line number agreed. One message
  differed: `H1 3+ H1`, after H1 has fouled out, is blamed on the assist, as NOTES.md allows.
- The same sheets with bytes damaged. None panicked, and each refusal had a line number.
- Byte-order marks, CR LF, lone CRs, UTF-16, Latin-1, NULs, huge numbers, a 128 MB line, and names
  with control characters, wide letters or words that look like codes.
- An empty file, one cut short, a sheet twice over, a link, a pipe, a folder, a full or closed output,
  and the program's output as its input.
- Two million lines, 500,000 periods, and 300,000 fouls that owe at once each took under a second.
  A million baskets after 210 players had fouled out took 5 s.

### For the owner to decide
Each of these follows SHORTHAND.md or NOTES.md, but could hurt a scorer. In the examples, `;` separates
lines, numbers 1 to 5 start, and 6 and 7 are on the bench.

1. **A team can't play on with four.** With `limit 1`,
   `A1 foul; A6 for A1; A2 foul; A7 for A2; A3 foul; H1 2+` is refused at the basket, though nobody is
   left to replace A3. That game gets no full box score unless its `limit` is removed. This is the
   open question in NOTES.md.
2. **A player who has fouled out can get plus-minus from later fouls.** With `limit 1`,
   `A1 foul; period 2; A tech 2; H1 tf+; H1 tf+; A6 for A1` gives A1 -2 for a foul in the period after
   they went out, and A6 0, with no warning. Should the replacement have to come first?
3. **A foul-out with no time can gain minutes, even where the clock was known to be stopped.** With
   `clock 4 8:00 4:00` and `limit 1`, `5:00 A tech 2; A2 foul; H1 tf+; H1 tf+; 1:00 A6 for A2` gives A2
   7:00 and A6 1:00. That follows the ticket's "next time written", but free throws were owed, so the
   foul can only have been at 5:00, when A2 had played 3:00. Should it take that time?
4. **A sheet that's cut short looks like a finished game.** With `clock 4 8:00 4:00`, a file that stops
   at `7:00 H1 2+` prints a Final score, and 8:00 for each starter. Should stopping before the last
   regular period need an `end`?
5. **Someone who was on the bench at a personal foul can shoot all of its free throws.**
   `A1 foul 2; H6 for H1; H6 ft+; H6 ft+` is accepted. That's right after an injury, but it also lets a
   wrong number through.
6. **A comment can swallow text with no warning.** `H = PS #12 Hawks` names the team `PS`. In a file
   with mixed line endings, `H1 2+ # nice`, a lone CR and then `H1 3+` loses the three.

## 2027-01-06, second review, at 2cb756e
**No bug was found.**

### What was tried
- 3,000 full games that were simulated first and then written as sheets, so that the answer was known.
  They had 15 players a side and optional times left out at random. Someone fouled out in 1,252, and
  67 went to overtime. Every player's figures, the totals and the `Fouled out` line were right. With
  the teams swapped and the sheet in lower case, the figures were the same.
- Every sequence of up to five from 20 entries that mix foul-outs, free throws, changes, times and
  overtime, stopping at a refused entry: 112,660 sheets. Each refused entry was reported at its own
  line. In each box score, plus-minus and minutes added up, and minutes stopped at a foul-out.
- Both tickets' promise that older sheets print as before. Without their limit, and then without their
  clock too, the accepted sheets above printed exactly as with builds from before each ticket.
- Input that came a byte at a time, through a non-blocking or named pipe, or from a terminal; a writer
  and a reader that paused for 70 s; and signals or a reset connection in the middle of reading.
  Each gave the whole box score or none.
- A file that was replaced or deleted while being read gave the original's score. One that was
  overwritten in place was refused with exit code 2.
- Names in Hebrew, Persian, Hindi and Thai, with joined emoji or invisible marks, or such as `Total`;
  signs, `_` and tenths in numbers; and periods of 0:01 and 99:59.

### For the owner to decide
These too follow SHORTHAND.md or NOTES.md, and are written and numbered as above.

7. **A change made during the break takes minutes from the period before, if it's written above
   `period`.** With `clock 4 8:00 4:00`, `3:00 H1 2+; H6 for H1; period 2` gives H1 5:00 and H6 11:00,
   with no warning. With the last two lines swapped, each gets 8:00. Should SHORTHAND.md say to write
   such changes after `period`?
8. **When two fouls owe a team free throws, the scorer can't say which one is being shot.** Say that
   A1 fouls H1, and then A2 fouls H2, whose shots are written first:
   `A1 foul 2; H6 for H5; A2 foul 2; H2 ft+; H2 ft+; H1 ft-; H1 ft-`. H5 gets the +2, though H6 was on
   court at A2's foul. Writing H1's misses first gives it to H6.
9. **A forgotten replacement can go unnoticed in the last period.** With that clock and `limit 1`, a
   sheet that ends `A1 foul; H1 2-; A2 reb; A2 to; H1 3-; A2 reb` is accepted, and A1 gets all 8:00.
   That's the ticket's "0:00 if there's none", but play plainly went on after the foul.
10. **A second `five` before the tip doesn't correct the starters.** With `five H6 H2 H3 H4 H5`
    straight after the opening fives, H1 keeps the star and isn't DNP, and H6 has no star.
11. **A free throw after a basket isn't checked against it.** `H1 2+; A1 foul 1; H2 ft+` is accepted.
    That's right for a foul away from the ball, but it also lets a wrong number through.
12. **An invisible character gives a message that looks wrong.** A byte-order mark in the middle of a
    sheet, as when a roster file and a game file are joined, gives
    `expected a player such as H4, not "H1"`. A no-break space after `H1 2+` gives
    `"2+ " isn't a code`. The line number is right, but the scorer can't see what to mend.
