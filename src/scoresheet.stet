// Plays a scoresheet line by line, and says on which line it goes wrong.
import ./entry { FoulKind, PlayerId, Side }
import ./game { Game }
import ./referee
import ./shorthand
import ./spec/expected
import ./spec/rulebook
import ./spec/terms

pub data Mistake { line: Int, message: Text }

pub type Scoresheet { game: Game, pub readonly lines_read: Int = 0 }
  claim @lines_read >= 0

  // Each queue is in the order of the file, so the earliest foul is at the front of one of them.
  claim every side: Side {
    every kind: FoulKind {
      terms.are_in_file_order(terms.trips(@game.owed, side, kind), @lines_read)
    }
  }

  // A foul with no time takes the first that's written during its free throws. The clock runs down
  // to that as if before the foul, so the same ten have to be on court until then.
  claim if @game.clock is some(clock)
      and not clock.is_held
      and not terms.is_nothing_owed(@game.owed) {
        clock.may_have_run and terms.is_lineup_as_at_fouls(@game)
      }

pub fn Scoresheet.new() -> Scoresheet {
  claim result.lines_read == 0 and expected.is_blank(result.game)

  Scoresheet { game: Game() }
}

pub fn Scoresheet.add_line(edit self, text: [u8]) {
  claim @lines_read == old @lines_read + 1
  claim if fails mistake { mistake.line == @lines_read and identical(@game, old @game) }
  claim if shorthand.parse(text) fails _ { fails }
  claim if shorthand.parse(text) returns none { succeeds and identical(@game, old @game) }
  claim if shorthand.parse(text) returns some(timed) {
    succeeds == rulebook.allows_timed(old @game, timed)
      and if succeeds { expected.is_recorded(old @game, timed, @lines_read, @game) }
  }

  @lines_read += 1
  line = @lines_read
  parsed = shorthand.parse(text) catch e { fail Mistake { line, message: e.message } }
  timed = parsed else return
  @game.apply(timed, line) catch e { fail Mistake { line, message: e.message() } }
}

// Returns the finished game, if the file may end here.
pub fn Scoresheet.finish(take self) -> Game {
  claim succeeds == rulebook.may_end(@game)
  claim if succeeds { expected.is_finished(old @game, result) }
  claim every player: PlayerId {
    if succeeds and terms.have_minutes_stopped(old @game, player) {
      terms.seconds_of(result, player) == terms.seconds_of(old @game, player)
    }
  }

  claim if fails mistake {
    if rulebook.has_started(@game) and not terms.is_nothing_owed(@game.owed) {
      terms.is_earliest_foul(@game, mistake.line)
    } else {
      mistake.line == max(@lines_read, 1)
    }
  }

  referee.check_started(@game) catch e { fail @mistake_at_end(e) }
  if @game.owed.earliest_foul_line() is some(line) {
    fail Mistake { line, message: "the file ends, but this foul still owes a free throw" }
  }

  if not @game.has_ended() {
    referee.check_clock_can_run_to(@game, 0) catch e { fail @mistake_at_end(e) }
  }

  @game.finish()
  @game
}

fn Scoresheet.mistake_at_end(self, reason: referee.Impossible) -> Mistake {
  // An empty file has no last line, but an editor shows it as line 1.
  Mistake { line: max(@lines_read, 1), message: "the file ends, but {reason.message()}" }
}
