#!/bin/sh
# Runs a game of 1.1 million lines through the built program, $PROGRAM.
set -eu

# In each period, H1 and A1 leave after a foul, and are on the bench for both free throws. So they
# get 2 points of plus-minus each time, and their substitutes, H6 and A6, get only the three.
awk 'BEGIN {
  for (n = 1; n <= 6; n++) print "H" n " = Hawk" n "\nA" n " = Owl" n
  print "five H1 H2 H3 H4 H5\nfive A1 A2 A3 A4 A5"
  for (period = 1; period <= 100000; period++) {
    if (period > 1) print "period " period
    print "A2 foul 2\nH6 for H1\nA6 for A1\nH2 ft+\nH2 ft+\nA3 3+\nH3 2-\nA4 reb\nH1 for H6\nA1 for A6"
  }
}' > game.txt

"$PROGRAM" game.txt > out

awk '$2 ~ /^(Hawk|Owl)[126]$/ { print $2, $NF } $1 == "Total" { print $1, $2, $NF }' out > figures
diff - figures <<'END'
Hawk1 +200000
Hawk2 -100000
Hawk6 -300000
Total 200000 -500000
Owl1 -200000
Owl2 +100000
Owl6 +300000
Total 300000 +500000
END
