# Courtside

Turns a basketball scorer's shorthand into a box score. A free throw's point goes to the shooter,
and its plus-minus goes to the ten players who were on court at the foul, whoever has come on since.

    stet build                          # builds tmp/main
    tmp/main samples/scrimmage.txt      # or - for standard input

[SHORTHAND.md](SHORTHAND.md) defines the entries. These are from [the sample](samples/scrimmage.txt):

    A44 2+ A1       # A44 makes a two, assisted by A1.
    A10 foul 2      # A10's foul awards two free throws.
    H7 ft+
    H12 for H4      # H4 still gets the plus-minus for the second free throw.
    H7 ft+

Its [box score](samples/scrimmage.out) begins:

    Period        1  2  Final
    Harbor Hawks  7  1      8
    Ridge Owls    2  2      4

     #  Harbor Hawks    PTS   FG   3P   FT  OR  REB  AST  STL  BLK  TO  PF  TF  +/-
     4  Ada Okafor *      2  1-1  0-0  0-0   0    0    0    0    0   0   0   0   +2
     7  Mei Tanaka *      5  1-1  1-1  2-2   0    0    0    0    0   0   0   0   +4
    11  Zoë Laurent *     1  0-0  0-0  1-1   0    1    0    0    0   1   0   0   +4
    23  Priya Nair *      0  0-0  0-0  0-0   0    0    0    0    0   0   1   0   +4
    32  Jo Whitfield *    0  0-0  0-0  0-0   0    0    0    0    1   0   0   0   +4
    12  Sam Rivera        0  0-0  0-0  0-0   0    0    1    0    0   0   0   0   +2
    00  Lena Fischer    DNP
        Team              0  0-0  0-0  0-0   0    1    0    0    0   0   0   1    0
        Total             8  2-2  1-1  3-3   0    2    1    0    1   1   1   1  +20

The Total row's +/- is the sum of the column, so it's five times the team's lead or deficit.

The first impossible or unreadable entry is reported with its line number, and no box score is printed:

    $ (cat samples/scrimmage.txt; echo 'H00 2+') | tmp/main -
    courtside: line 47: H00 is on the bench

The exit code is 1 for such a mistake, 2 for wrong arguments or a file that can't be read, and 3 if
the box score can't be written.

## What's proved
These hold for any sequence of entries, once they've been parsed:
- A foul remembers the ten players on court, and nothing later changes that. A made free throw moves
  the plus-minus of exactly those ten, and a basket moves that of the ten on court. Nothing else does.
- Points go to the shooter alone. A team's score is the sum of its players' points, and of its periods'.
- Each team's plus-minus figures add up to five times its lead or deficit.
- A lineup is five different players from the roster, and changes only as a `five` or a `for` says.
- A shot or a free throw from the bench is refused, and so is a free throw that no foul still owes.
- Once play has started, an on-court player's foul isn't refused. Nor is their unassisted, unblocked
  shot when no free throws are owed, or an owed free throw that no teammate has begun.

## What's only tested
Parsing (including how many free throws a foul's entry awards), line numbers, the other refusals, the
other statistics, which period a point falls in, and the printed tables. Besides examples, generated
games are compared with a separate model, and a script runs a game of a million lines.
