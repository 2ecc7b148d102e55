// Plays a scoresheet line by line, and says on which line it goes wrong.
import ./game { Game }
import ./referee
import ./shorthand

pub data Mistake { line: Int, message: Text }

pub type Scoresheet { game: Game, lines_read: Int = 0 }

pub fn Scoresheet.new() -> Scoresheet { Scoresheet { game: Game() } }

pub fn Scoresheet.add_line(edit self, text: [u8]) {
  @lines_read += 1
  line = @lines_read
  parsed = shorthand.parse(text) catch e { fail Mistake { line, message: e.message } }
  entry = parsed else return
  @game.apply(entry, line) catch e { fail Mistake { line, message: e.message() } }
}

// Returns the game, if the file may end here.
pub fn Scoresheet.finish(take self) -> Game {
  referee.check_started(@game) catch e {
    // An empty file has no last line, but an editor shows it as line 1.
    fail Mistake { line: max(@lines_read, 1), message: "the file ends, but {e.message()}" }
  }

  if @game.owed.first() is some(trip) {
    fail Mistake {
      line: trip.foul_line,
      message: "the file ends, but this foul still owes a free throw",
    }
  }

  @game
}
