// A trip to the line is the free throws that one foul awards.
import ./entry { Five, FoulKind, Jersey, Side }

// The ten players who are on court at some moment.
pub data Court { home: Five, away: Five }

pub type FreeThrowsLeft = Int where 1 <= it <= 3

pub data Trip {
  foul_line: Int,  // The foul's line in the scoresheet.
  court_at_foul: Court,
  shooting_side: Side,
  kind: FoulKind,
  left: FreeThrowsLeft,
  ends_on_miss: Bool,  // The next free throw is the first of a one-and-one.
  last_shooter: Jersey? = none,
}

// Returns what remains of the trip after one free throw, or none if that was its last. A free throw
// that's forfeited has no shooter.
pub fn Trip.after_free_throw(self, is_made: Bool, shooter: Jersey?) -> Trip? {
  if @left == 1 or (@ends_on_miss and not is_made) { return none }
  Trip { ..self, left: @left - 1, ends_on_miss: false, last_shooter: shooter else @last_shooter }
}
