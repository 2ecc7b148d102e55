#!/bin/sh
# Runs a file in which very many fouls owe free throws at once through the built program, $PROGRAM.
set -eu

awk 'BEGIN {
  for (n = 1; n <= 6; n++) print "H" n " = Hawk" n "\nA" n " = Owl" n
  print "five H1 H2 H3 H4 H5\nfive A1 A2 A3 A4 A5"
  for (n = 0; n < 300000; n++) print "A1 foul 1"
  for (n = 0; n < 300000; n++) print "H1 ft+"
}' > game.txt

# This needs about a second of the processor's time.
(ulimit -t 20; "$PROGRAM" game.txt > out)

test "$(awk '$1 == "Total" { printf "%s ", $2 }' out)" = "300000 0 "
