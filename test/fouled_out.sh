#!/bin/sh
# Runs a timed game of a million lines through the built program, $PROGRAM, in which every jersey is
# on both rosters, and all but the last five of each team have fouled out.
set -eu

# In each of the first 105 periods, both teams lose a player at 5:00, and the next one comes on.
awk 'BEGIN {
  for (n = 0; n < 110; n++) {
    jersey[n] = n < 100 ? n : "0" n - 100
    print "H" jersey[n] " = Hawk" n "\nA" jersey[n] " = Owl" n
  }
  print "limit 9\nclock 4 8:00 8:00\nfive H0 H1 H2 H3 H4\nfive A0 A1 A2 A3 A4"
  for (n = 0; n < 105; n++) {
    for (fouls = 1; fouls <= 9; fouls++) print "H" jersey[n] " foul\nA" jersey[n] " foul"
    print "5:00 H" jersey[n + 5] " for H" jersey[n] "\nA" jersey[n + 5] " for A" jersey[n]
    print "period " n + 2
  }
  for (period = 107; period <= 200000; period++) {
    print "7:00 H09 2+ H08\n6:00 A09 2+ A08\nH07 2- A07\nA06 reb\nperiod " period
  }
}' > game.txt

# This needs a few seconds of the processor's time.
(ulimit -t 40; "$PROGRAM" game.txt > out)

awk '$2 ~ /^Hawk(0|5|109)$/ || $1 == "Total" { print $($1 == "Total" ? 1 : 2), $(NF - 13), $(NF - 2) }
  $1 == "Fouled" { print NF - 2, $3, $4, $5, $(NF - 1), $NF }
' out > figures
diff - figures <<'END'
Hawk0 3:00 9
Hawk5 40:00 9
Hawk109 1599165:00 0
Total 8000000:00 945
Total 8000000:00 945
210 H0, A0, H1, H04, A04
END
