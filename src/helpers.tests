// A small game for tests to start from.
import ./game { Game }
import ./shorthand

// Each team has players 1 to 7.
pub fn rosters() -> List<Text> {
  var lines = List<Text>()
  for letter in ["H", "A"] {
    for number in 1..=7 { lines.push("{letter}{number} = Player {number}") }
  }

  lines
}

// The rosters, with players 1 to 5 of each team on court.
pub fn opening() -> List<Text> { rosters() + ["five H1 H2 H3 H4 H5", "five A1 A2 A3 A4 A5"] }

// Plays the `start` lines, and then `entries`, which are separated by semicolons.
pub fn play_from(start: [Text], entries: Str) -> Game {
  var game = Game()
  for index, line in start + entries.split(';').map(line => Text(line)) {
    parsed = shorthand.parse(line) catch e { panic("a test's entry is unreadable: {e.message}") }
    if parsed is some(timed) { game.apply(timed, index + 1) }
  }

  game
}

pub fn play(entries: Str) -> Game { play_from(opening(), entries) }

// The opening, in a game of two periods of 8:00, with overtimes of 4:00.
pub fn timed_opening() -> List<Text> { [Text("clock 2 8:00 4:00")] + opening() }

// An opening, in a game where players foul out at their second personal foul.
pub fn with_limit(start: [Text]) -> List<Text> { [Text("limit 2")] + start }
