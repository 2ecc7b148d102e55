#!/bin/sh
# Runs a timed game of 1.1 million lines through the built program, $PROGRAM.
set -eu

# Nine periods and 99,991 overtimes, all of the greatest length. In each, H6 plays for H1 from 60:00
# to 0:01, and A6 plays for A1 only while the clock is stopped.
awk 'BEGIN {
  for (n = 1; n <= 6; n++) print "H" n " = Hawk" n "\nA" n " = Owl" n
  print "clock 9 99:59 99:59\nfive H1 H2 H3 H4 H5\nfive A1 A2 A3 A4 A5"
  for (period = 1; period <= 100000; period++) {
    if (period > 1) print "period " period
    print "60:00 A2 foul 2\nH6 for H1\nA6 for A1\nH2 ft+\n60:00 H2 ft+\nA1 for A6"
    print "30:00 A3 2+\nH3 2-\n0:02 A4 reb\n0:01 H1 for H6"
  }
}' > game.txt

# This needs about a second of the processor's time.
(ulimit -t 20; "$PROGRAM" game.txt > out)

awk 'NR == 1 { print $10, $11, $12, $(NF - 1) }
  $2 ~ /^(Hawk|Owl)[126]$/ || $1 == "Total" { print $($1 == "Total" ? 1 : 2), $(NF - 13), $NF }
' out > figures
diff - figures <<'END'
9 OT 2OT 99991OT
Hawk1 4000000:00 +200000
Hawk2 9998333:20 0
Hawk6 5998333:20 -200000
Total 49991666:40 0
Owl1 9998333:20 0
Owl2 9998333:20 0
Owl6 0:00 0
Total 49991666:40 0
END
