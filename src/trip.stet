// A trip to the line is the free throws that one foul awards.
import ./entry { Five, FoulKind, Jersey, Side }

// The ten players who are on court at some moment.
pub data Court { home: Five, away: Five }

pub type FreeThrowsLeft = Int where 1 <= it <= 3

pub data Trip {
  foul_line: Int,  // The foul's line in the scoresheet.
  court_at_foul: Court,
  shooting_side: Side,
  kind: FoulKind,
  left: FreeThrowsLeft,
  last_shooter: Jersey? = none,
}

// Returns what remains of the trip after one free throw, or none if that was its last.
pub fn Trip.after_attempt(self, shooter: Jersey) -> Trip? {
  if @left == 1 { return none }
  Trip { ..self, left: @left - 1, last_shooter: shooter }
}
