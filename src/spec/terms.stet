// The terms in which the claims describe a game at one moment. None of this runs, and it shares no
// logic with the code that it checks.
import ../entry { Entry, FoulKind, PlayerId, Side }
import ../game { Game }
import ../game_clock { GameClock }
import ../team { Team }
import ../trip { Court, Owed, Trip }

// Teams and players.

pub spec fn other(side: Side) -> Side {
  if side == :home { :away } else { :home }
}

pub spec fn team_of(game: Game, side: Side) -> Team {
  if side == :home { game.home } else { game.away }
}

pub spec fn is_listed(game: Game, player: PlayerId) -> Bool {
  team_of(game, player.side).players.has(player.jersey)
}

pub spec fn is_playing(game: Game, player: PlayerId) -> Bool {
  team_of(game, player.side).court.has(player.jersey)
}

pub spec fn is_among(court: Court, player: PlayerId) -> Bool {
  (if player.side == :home { court.home } else { court.away }).has(player.jersey)
}

pub spec fn have_all_played(court: Court, home: Team, away: Team) -> Bool {
  (every jersey in court.home { home.has_played(jersey) })
    and (every jersey in court.away { away.has_played(jersey) })
}

pub spec fn points_of(game: Game, player: PlayerId) -> Int {
  team_of(game, player.side).points_of(player.jersey)
}

pub spec fn plus_minus_of(game: Game, player: PlayerId) -> Int {
  team_of(game, player.side).plus_minus_of(player.jersey)
}

pub spec fn seconds_of(game: Game, player: PlayerId) -> Int {
  team_of(game, player.side).seconds_of(player.jersey)
}

pub spec fn fouls_of(game: Game, player: PlayerId) -> Int {
  team_of(game, player.side).fouls_of(player.jersey)
}

pub spec fn shooter(entry: Entry) -> PlayerId? {
  match entry {
    :shot(shot) => shot.shooter
    :free_throw(attempt) => attempt.shooter
    else => none
  }
}

// Periods and the clock.

pub spec fn period_of(game: Game) -> Int { game.home.finished_periods.size + 1 }

pub spec fn has_ended(game: Game) -> Bool { game.clock?.has_ended == true }

pub spec fn is_held(game: Game) -> Bool { game.clock?.is_held == true }

pub spec fn time_left(game: Game) -> Int { game.clock?.time_left else 0 }

// The length of the period that's being played, or 0 if there's no clock.
pub spec fn period_length(game: Game) -> Int {
  timing = game.clock?.timing else return 0
  is_regular = game.home.finished_periods.size < timing.regular_periods
  if is_regular { timing.period_length } else { timing.overtime_length }
}

// The lengths of the periods that have begun, less what's left of this one.
pub spec fn time_played(clock: GameClock?, finished_periods: Int) -> Int {
  GameClock { timing, time_left: left, .. } = clock else return 0
  regular = min(finished_periods + 1, timing.regular_periods)
  overtimes = finished_periods + 1 - regular
  regular * timing.period_length + overtimes * timing.overtime_length - left
}

pub spec fn game_time(game: Game) -> Int {
  time_played(game.clock, game.home.finished_periods.size)
}

// Fouling out.

pub spec fn has_reached_limit(game: Game, player: PlayerId) -> Bool {
  game.limit is some(limit) and fouls_of(game, player) >= limit
}

pub spec fn has_fouled_out(game: Game, player: PlayerId) -> Bool {
  any out in game.foul_outs.in_order { out.player == player }
}

// Whether the player has fouled out, and the clock has reached that foul.
pub spec fn have_minutes_stopped(game: Game, player: PlayerId) -> Bool {
  any out in game.foul_outs.in_order { out.player == player and out.have_minutes_stopped }
}

// Whether the player fouled out in an earlier period than the one that's being played.
pub spec fn was_out_before_period(game: Game, player: PlayerId) -> Bool {
  any out in game.foul_outs.in_order { out.player == player and out.period < period_of(game) }
}

// The free throws that are owed.

// The trips that fouls of one kind still owe to one team.
pub spec fn trips(owed: Owed, side: Side, kind: FoulKind) -> [Trip] {
  match (side, kind) {
    (:home, :personal) => owed.home_personal.items()
    (:home, :technical) => owed.home_technical.items()
    (:away, :personal) => owed.away_personal.items()
    (:away, :technical) => owed.away_technical.items()
  }
}

pub spec fn is_nothing_owed(owed: Owed) -> Bool {
  owed.home_personal.size == 0
    and owed.home_technical.size == 0
    and owed.away_personal.size == 0
    and owed.away_technical.size == 0
}

// A free throw belongs to the earliest foul of its kind that still owes the shooter's team one.
pub spec fn next_trip(game: Game, side: Side, kind: FoulKind) -> Trip? {
  trips(game.owed, side, kind).first()
}

// Whether the foul on `line` still owes a free throw, and no queue begins with an earlier one.
pub spec fn is_earliest_foul(game: Game, line: Int) -> Bool {
  fronts = [
    next_trip(game, :home, :personal)?.foul_line,
    next_trip(game, :home, :technical)?.foul_line,
    next_trip(game, :away, :personal)?.foul_line,
    next_trip(game, :away, :technical)?.foul_line,
  ]
  (any front in fronts { front == line }) and every front in fronts { line <= (front else line) }
}

pub spec fn are_in_file_order(queue: [Trip], lines_read: Int) -> Bool {
  every later, trip in queue {
    1 <= trip.foul_line <= lines_read
      and every earlier in 0..later { queue[earlier].foul_line < trip.foul_line }
  }
}

// Whether the ten on court are the ten who were at each foul that still owes a free throw.
pub spec fn is_lineup_as_at_fouls(game: Game) -> Bool {
  every side: Side {
    every kind: FoulKind {
      every trip in trips(game.owed, side, kind) {
        trip.court_at_foul.home == game.home.court and trip.court_at_foul.away == game.away.court
      }
    }
  }
}
