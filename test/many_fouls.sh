#!/bin/sh
# Checks that no kind of entry slows the built program, $PROGRAM, more as the file goes on, however
# many fouls owe free throws or periods have been played.
set -eu

times=100000

# Each of these is a foul and its free throw, for one of the four kinds that can be owed.
trips='A1 foul 1;H1 ft+
A1 tech 1;H1 tf+
H1 foul 1;A1 ft+
H1 tech 1;A1 tf+'

# Every kind of entry that can be repeated while free throws are owed, and then every other kind.
while_owed="$trips;A1 foul 2;H ftx;H1 ft-;H tech 1;A tfx;A2 foul;H6 for H2;five H1 H2 H3 H4 H5"
in_play='H1 2+ H2;A1 3- H1;H reb;H1 to A1;A1 2+'

# Piles up the foul of the trip $1, goes on with the game while they all owe, and then shoots them.
write_game() {
  FOUL=${1%;*} FREE_THROW=${1#*;} WHILE_OWED=$while_owed IN_PLAY=$in_play awk -v times="$times" '
    function lines(name,  text) { text = ENVIRON[name]; gsub(";", "\n", text); return text }
    function repeat(text,  n) { for (n = 0; n < times; n++) print text }
    BEGIN {
      for (n = 1; n <= 6; n++) print "H" n " = Hawk" n "\nA" n " = Owl" n
      print "five H1 H2 H3 H4 H5\nfive A1 A2 A3 A4 A5"
      repeat(lines("FOUL"))
      repeat(lines("WHILE_OWED"))
      repeat(lines("FREE_THROW"))
      play = lines("IN_PLAY")
      for (n = 0; n < times; n++) print play "\nperiod " n + 2
    }'
}

echo "$trips" | while read -r trip; do
  write_game "$trip" > game.txt

  # This needs about a second of the processor's time.
  (ulimit -t 20; "$PROGRAM" game.txt > out) || { echo "too slow or refused: $trip"; exit 1; }

  # Each time, both teams make two free throws and a two, and one makes the pile's free throw too.
  case $trip in
    A*) expected="$((5 * times)) $((4 * times)) " ;;
    H*) expected="$((4 * times)) $((5 * times)) " ;;
  esac
  test "$(awk '$1 == "Total" { printf "%s ", $2 }' out)" = "$expected"
done
