// A test writes its sheet as one string, with semicolons between the lines, and usually begins it
// with one of the openings here. It can then look at the game, the ruling or the program's output.
import server/scenarios { CommandResult, run_command }
import ./game { Game }
import ./main { with_tool }
import ./shorthand
import ./team { Team }

const home_players = "H1 = Ada; H2 = Bea; H3 = Cy; H4 = Di; H5 = Eve; H6 = Flo; H7 = Gia"
const away_players = "A1 = Ivy; A2 = Jo; A3 = Kit; A4 = Lu; A5 = Mo; A6 = Nan; A7 = Oda"

// These take 16 lines.
pub const rosters = "H = Hawks; {home_players}; A = Owls; {away_players}"

pub const fives = "five H1 H2 H3 H4 H5; five A1 A2 A3 A4 A5"

// Play begins on line 19.
pub const opening = "{rosters}; {fives}"

// Play begins on line 20, in a game of two periods of 8:00, with overtimes of 4:00.
pub const timed_opening = "clock 2 8:00 4:00; {opening}"

// The teams have no names.
pub const unnamed_opening = "{home_players}; {away_players}; {fives}"

// A1 has fouled out, and is still in the lineup. There's no clock.
pub const a1_out = "limit 2; {opening}; A1 foul; A1 foul"

fn to_file(sheet: Str) -> Text { sheet.replace("; ", "\n") }

// Returns the game after the sheet's last entry, or fails as the referee does.
pub fn play(sheet: Str) -> Game {
  var game = Game()
  for index, line in to_file(sheet).lines() {
    parsed = shorthand.parse(line) catch e { panic("a test's entry is unreadable: {e.message}") }
    if parsed is some(timed) { game.apply(timed, index + 1) }
  }

  game
}

// The same, with the last period played out.
pub fn play_out(sheet: Str) -> Game {
  var game = play(sheet)
  game.finish()
  game
}

// Each of these has a figure for every player, in the roster's order.
pub fn points(team: Team) -> List<Int> { team.players.map((_, player) => player.points) }
pub fn plus_minus(team: Team) -> List<Int> { team.players.map((_, player) => player.plus_minus) }
pub fn seconds(team: Team) -> List<Int> { team.players.map((_, player) => player.seconds) }

pub fn fouled_out(game: Game) -> List<Text> { game.foul_outs.in_order.map(out => "{out.player}") }

// Returns the referee's reason for refusing an entry of the sheet, or "allowed".
pub fn ruling(sheet: Str) -> Text {
  _ = play(sheet) catch e { return e.message() }
  "allowed"
}

// Runs the program with the sheet as its standard input.
pub fn run(sheet: Str) -> CommandResult {
  var ran: CommandResult? = none
  with_tool(() => { ran = run_command("-", input: to_file(sheet)) })
  ran else panic("the scene was played")
}

pub fn mistake(message: Str) -> CommandResult {
  CommandResult { exit_code: 1, stderr: "courtside: {message}\n" }
}
