// What a line of a scoresheet can say. SHORTHAND.md defines how each entry is written.

pub table Side | letter: Str | default_name: Str {
  home         | "H"         | "Home"
  away         | "A"         | "Away"
}

pub fn Side.opponent(self) -> Side {
  claim result != self

  if self == :home { :away } else { :home }
}

// This is text because 0 and 00 are different jerseys.
pub type Jersey = Text where 1 <= it.size <= 2 and it.bytes.all(byte => byte.is_digit())

pub data PlayerId { side: Side, jersey: Jersey }

pub PlayerId is Shown {
  fn text(self) -> Text { "{@side.letter}{@jersey}" }
}

// A player, or the team itself if there's no jersey.
pub data Party { side: Side, jersey: Jersey? }

pub fn Party.player(self) -> PlayerId? { PlayerId { side: @side, jersey: try @jersey } }

pub fn PlayerId.party(self) -> Party { Party { side: @side, jersey: @jersey } }

// Five different players of one team.
pub type Five = List<Jersey> where it.size == 5 and are_different(it)

pub fn are_different(jerseys: [Jersey]) -> Bool {
  every i in 0..jerseys.size {
    every j in 0..i { jerseys[i] != jerseys[j] }
  }
}

pub type FieldGoal = two | three

pub data Shot { shooter: PlayerId, kind: FieldGoal, outcome: Outcome }

// An assist is by one of the shooter's teammates, and a block is by an opponent.
pub type Outcome = made(assist: Jersey?) | missed(block: Jersey?)

// A steal is by an opponent.
pub data Turnover { by: Party, steal: Jersey? }

// The free throws that a foul awards.
pub table Award | free_throws: Int {
  nothing       | 0
  one           | 1
  two           | 2
  one_and_one   | 2  // The second has to be earned by making the first.
  three         | 3
}

pub type FoulKind = personal | technical

pub data Foul { by: Party, kind: FoulKind, award: Award }

pub data FreeThrow { shooter: PlayerId, kind: FoulKind, is_made: Bool }

pub data Substitution { side: Side, entering: Jersey, leaving: Jersey }

// A reading of the game clock in seconds, from 0:00 to 99:59.
pub type Time = Int where 0 <= it < 100 * 60
pub type Length = Time where it > 0
pub type PeriodCount = Int where 1 <= it <= 9

pub data Timing { regular_periods: PeriodCount, period_length: Length, overtime_length: Length }

// The number of personal fouls at which a player fouls out.
pub type FoulLimit = Int where 1 <= it <= 9

pub type Entry =
  | clock(Timing)
  | limit(FoulLimit)
  | team_name(Side, Text)
  | player_name(PlayerId, Text)
  | five(Side, Five)
  | substitution(Substitution)
  | period(Int)
  | shot(Shot)
  | rebound(Party)
  | turnover(Turnover)
  | foul(Foul)
  | free_throw(FreeThrow)
  | forfeit(Side, FoulKind)  // A free throw that is owed, but not shot.
  | end                      // The game is stopped early.

// An entry, and the time left in the period if its line begins with one.
pub data TimedEntry { time: Time?, entry: Entry }
