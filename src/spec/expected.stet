// What each entry should do to a game, stated for the claims on `Game.apply`. None of this runs,
// and it shares no logic with the code that it checks.
import ../entry { Award, Entry, Foul, FoulKind, FreeThrow, Jersey, PlayerId, Side, TimedEntry }
import ../foul_outs { FoulOut }
import ../game { Game }
import ../game_clock { GameClock }
import ../stats { Stats }
import ../team { Team }
import ../trip { Court, Owed, Trip }
import ./terms {
  fouls_of, has_ended, is_among, is_held, is_listed, is_nothing_owed, is_playing, next_trip, other,
  period_length, period_of, plus_minus_of, points_of, seconds_of, shooter, team_of, time_left,
  trips,
}

part expected/lineups, expected/scoring, expected/clock, expected/fouls, expected/free_throws

// The claims about each entry only say what it changes, so this says where a game begins.
pub spec fn is_blank(game: Game) -> Bool {
  is_nothing_owed(game.owed)
    and game.missed_by is none
    and game.clock is none
    and game.limit is none
    and game.foul_outs.in_order.size == 0
    and every side: Side {
      team = team_of(game, side)
      team.name is none
        and team.players.size == 0
        and team.finished_periods.size == 0
        and team.own_stats == Stats {}
    }
}

pub spec fn is_recorded(before: Game, timed: TimedEntry, line: Int, after: Game) -> Bool {
  is_recorded_apart_from_time(before, timed.entry, line, after)
    and is_miss_right(timed.entry, after)
    and are_foul_outs_right(before, timed, after)
    and is_clock_right(before, timed, after)
    and is_time_credited(before, time_passed(before, timed), after)
}

// None of these can see the entry's time.
pub spec fn is_recorded_apart_from_time(
  before: Game,
  entry: Entry,
  line: Int,
  after: Game,
) -> Bool {
  are_points_right(before, entry, after)
    and is_plus_minus_right(before, entry, after)
    and are_lineups_right(before, entry, after)
    and are_lineups_kept(before, entry, after)
    and is_owed_after(before, entry, line, after.owed)
    and are_rosters_right(before, entry, after)
    and are_roles_right(before, entry, after)
    and is_period_right(before, entry, after)
    and is_limit_right(before, entry, after)
    and are_fouls_right(before, entry, after)
}

// The end of the file runs the period out, unless the game was stopped, and changes nothing else.
pub spec fn is_finished(before: Game, after: Game) -> Bool {
  has_clock_run(before, if has_ended(before) { 0 } else { time_left(before) }, after)
    and if before.clock is none { identical(after, before) }
}

// A rebound can only follow a missed two or three, or an `ft-` that leaves no free throws owed.
spec fn is_miss_right(entry: Entry, after: Game) -> Bool {
  is_live = (entry is :shot(shot) and shot.outcome is :missed(_))
    or (entry is :free_throw(attempt)
      and attempt.kind == :personal
      and not attempt.is_made
      and is_nothing_owed(after.owed))
  after.missed_by == if is_live { shooter(entry)?.side } else { none }
}

// Rosters include each player's role, and scoring is points and plus-minus.
pub spec type Aspect = rosters | scoring | minutes | fouls

// Whether each aspect in `kept` is as it was, for both teams.
pub spec fn keeps(before: Game, after: Game, kept: [Aspect]) -> Bool {
  team_keeps(before.home, after.home, kept) and team_keeps(before.away, after.away, kept)
}

spec fn team_keeps(before: Team, after: Team, kept: [Aspect]) -> Bool {
  (if kept.has(:rosters) { after.has_roster_of(before) })
    and (if kept.has(:scoring) { after.has_scoring_of(before) })
    and (if kept.has(:minutes) { after.has_minutes_of(before) })
    and (if kept.has(:fouls) { after.has_fouls_of(before) })
}
