// A trip to the line is the free throws that one foul awards.
import ./entry { Five, FoulKind, Jersey, Side }

// The ten players who are on court at some moment.
pub data Court { home: Five, away: Five }

pub type FreeThrowsLeft = Int where 1 <= it <= 3

pub data Trip {
  foul_line: Int,  // The foul's line in the scoresheet.
  court_at_foul: Court,
  left: FreeThrowsLeft,
  ends_on_miss: Bool,  // The next free throw is the first of a one-and-one.
  last_shooter: Jersey? = none,
}

// Returns what remains of the trip after one free throw, or none if that was its last. A free throw
// that's forfeited has no shooter.
pub fn Trip.after_free_throw(self, is_made: Bool, shooter: Jersey?) -> Trip? {
  if @left == 1 or (@ends_on_miss and not is_made) { return none }
  Trip { ..self, left: @left - 1, ends_on_miss: false, last_shooter: shooter else @last_shooter }
}

// The unfinished trips. Each team has a queue for each kind of foul, with the earliest foul first.
pub data Owed {
  home_personal: Deque<Trip> = Deque(),
  home_technical: Deque<Trip> = Deque(),
  away_personal: Deque<Trip> = Deque(),
  away_technical: Deque<Trip> = Deque(),
}

pub fn Owed.queue(self, shooting_side: Side, kind: FoulKind) -> edit Deque<Trip> {
  if shooting_side == :home {
    if kind == :personal { @home_personal } else { @home_technical }
  } else {
    if kind == :personal { @away_personal } else { @away_technical }
  }
}

// Returns the trip that a team's next free throw belongs to.
pub fn Owed.next_trip(self, side: Side, kind: FoulKind) -> read Trip? { @queue(side, kind).first() }

pub fn Owed.is_empty(self) -> Bool { @earliest_foul_line() is none }

pub fn Owed.earliest_foul_line(self) -> Int? {
  home = earlier(@home_personal.first()?.foul_line, @home_technical.first()?.foul_line)
  away = earlier(@away_personal.first()?.foul_line, @away_technical.first()?.foul_line)
  earlier(home, away)
}

fn earlier(line: Int?, other_line: Int?) -> Int? {
  if line is some(a) and other_line is some(b) { min(a, b) } else { line else other_line }
}
