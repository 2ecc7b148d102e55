// What each entry should do to a game, stated for the claims on `Game.apply`. None of this runs,
// and it shares no logic with the code that it checks.
import ../entry { Award, Entry, Foul, FoulKind, FreeThrow, Jersey, PlayerId, Side, TimedEntry }
import ../foul_outs { FoulOut }
import ../game { Game }
import ../stats { Stats }
import ../trip { Court, Owed, Trip }
import ./terms {
  fouls_of, has_ended, is_held, is_listed, is_nothing_owed, is_playing, next_trip, period_length,
  period_of, plus_minus_of, points_of, seconds_of, shooter, team_of, time_left, trips,
}

// The claims about each entry only say what it changes, so this says where a game begins.
pub spec fn is_blank(game: Game) -> Bool {
  is_nothing_owed(game.owed)
    and game.missed_by is none
    and game.clock is none
    and game.limit is none
    and game.foul_outs.in_order.size == 0
    and every side: Side {
      team = team_of(game, side)
      team.name is none
        and team.players.size == 0
        and team.finished_periods.size == 0
        and team.own_stats == Stats {}
    }
}

// Only the last three of these can see the entry's time.
pub spec fn is_recorded(before: Game, timed: TimedEntry, line: Int, after: Game) -> Bool {
  entry = timed.entry
  are_points_right(before, entry, after)
    and is_plus_minus_right(before, entry, after)
    and are_lineups_right(before, entry, after)
    and are_lineups_kept(before, entry, after)
    and is_owed_after(before, entry, line, after.owed)
    and are_rosters_right(before, entry, after)
    and are_roles_right(before, entry, after)
    and is_period_right(before, entry, after)
    and are_fouls_right(before, entry, after)
    and is_miss_right(entry, after)
    and are_foul_outs_right(before, timed, after)
    and is_clock_right(before, timed, after)
    and is_time_credited(before, time_passed(before, timed), after)
}

// The end of the file runs the period out, unless the game was stopped, and changes nothing else.
pub spec fn is_finished(before: Game, after: Game) -> Bool {
  has_clock_run(before, if has_ended(before) { 0 } else { time_left(before) }, after)
    and if before.clock is none { identical(after, before) }
}

// Whether the clock has run for `seconds`, and nothing else has happened.
pub spec fn has_clock_run(before: Game, seconds: Int, after: Game) -> Bool {
  is_time_credited(before, seconds, after)
    and time_left(after) == time_left(before) - seconds
    and after.clock?.timing == before.clock?.timing
    and after.clock?.may_have_run == before.clock?.may_have_run
    and after.clock?.follows_untimed_change == before.clock?.follows_untimed_change
    and is_held(after) == is_held(before)
    and has_ended(after) == has_ended(before)
    and identical(after.owed, before.owed)
    and after.missed_by == before.missed_by
    and after.limit == before.limit
    and after.foul_outs == before.foul_outs
    and after.home.is_same_but_for_time(before.home)
    and after.away.is_same_but_for_time(before.away)
}

// The time goes to each player who was on court while it passed, and to nobody else.
pub spec fn is_time_credited(before: Game, seconds: Int, after: Game) -> Bool {
  every player: PlayerId {
    seconds_of(after, player)
      == seconds_of(before, player) + if is_playing(before, player) { seconds } else { 0 }
  }
}

// How long the clock runs before an entry takes effect.
pub spec fn time_passed(before: Game, timed: TimedEntry) -> Int {
  if timed.entry is :period(_) { return time_left(before) }
  if timed.time is some(time) { time_left(before) - time } else { 0 }
}

pub spec fn is_clock_right(before: Game, timed: TimedEntry, after: Game) -> Bool {
  entry = timed.entry
  is_untimed = timed.time is none
  is_new_period = entry is :clock(_) | :period(_)
  timing = if entry is :clock(given) { some(given) } else { before.clock?.timing }
  clock = after.clock else return timing is none
  could_have_run = entry is :shot(_) | :rebound(_) | :turnover(_) | :foul(_)
    or (before.clock?.may_have_run == true and not is_new_period)
  clock.timing == timing
    and clock.time_left
      == (if is_new_period {
        period_length(after)
      } else {
        time_left(before) - time_passed(before, timed)
      })
    and clock.may_have_run == (is_untimed and could_have_run)
    and clock.is_held == (not is_nothing_owed(after.owed) and (is_held(before) or not is_untimed))
    and clock.has_ended == (entry is :end)
    and clock.follows_untimed_change == (is_untimed and is_optional_change(before, entry))
}

// A `for` or a `five` that isn't a team's first five, and takes off nobody who has fouled out.
pub spec fn is_optional_change(before: Game, entry: Entry) -> Bool {
  is_first_five = entry is :five(side, _) and team_of(before, side).court.size == 0
  (entry is :five(_, _) | :substitution(_))
    and not is_first_five
    and every out in before.foul_outs.in_order {
      if is_playing(before, out.player) { is_playing_after(before, entry, out.player) }
    }
}

pub spec fn are_points_right(before: Game, entry: Entry, after: Game) -> Bool {
  every player: PlayerId {
    points_of(after, player) == points_of(before, player) + points_gained(entry, player)
  }
}

pub spec fn is_plus_minus_right(before: Game, entry: Entry, after: Game) -> Bool {
  every player: PlayerId {
    plus_minus_of(after, player)
      == plus_minus_of(before, player) + plus_minus_gained(before, entry, player)
  }
}

pub spec fn are_lineups_right(before: Game, entry: Entry, after: Game) -> Bool {
  every player: PlayerId {
    is_playing(after, player) == is_playing_after(before, entry, player)
  }
}

pub spec fn are_lineups_kept(before: Game, entry: Entry, after: Game) -> Bool {
  if entry is not :five(_, _) | :substitution(_) {
    after.home.court == before.home.court and after.away.court == before.away.court
  }
}

// Only an `=` names a team or adds a player, and nobody is ever taken off a roster.
pub spec fn are_rosters_right(before: Game, entry: Entry, after: Game) -> Bool {
  (every side: Side {
    team_of(after, side).name == team_name_after(before, entry, side)
  })
    and every player: PlayerId {
      is_listed(after, player)
        == (is_listed(before, player) or (entry is :player_name(added, _) and added == player))
    }
}

spec fn team_name_after(before: Game, entry: Entry, side: Side) -> Text? {
  if entry is :team_name(named, name) and named == side { name } else { team_of(before, side).name }
}

// A team's first five are its starters, and anyone else who is ever on court is a substitute.
pub spec fn are_roles_right(before: Game, entry: Entry, after: Game) -> Bool {
  every player: PlayerId {
    team = team_of(before, player.side)
    role = team_of(after, player.side).role_of(player.jersey)
    if team.has_played(player.jersey) or not is_playing_after(before, entry, player) {
      role == team.role_of(player.jersey)
    } else {
      role == if team.court.size == 0 { :starter } else { :substitute }
    }
  }
}

// Only a `period` finishes one, and it records each team's points since the one before.
pub spec fn is_period_right(before: Game, entry: Entry, after: Game) -> Bool {
  every side: Side {
    team = team_of(before, side)
    team_of(after, side).finished_periods
      == if entry is :period(_) {
        team.finished_periods + [team.score - team.finished_periods.sum()]
      } else {
        team.finished_periods
      }
  }
}

// Only a personal foul adds to a player's PF, and only a `limit` sets the limit.
pub spec fn are_fouls_right(before: Game, entry: Entry, after: Game) -> Bool {
  after.limit == (if entry is :limit(fouls) { some(fouls) } else { before.limit })
    and every player: PlayerId {
      fouls_of(after, player)
        == fouls_of(before, player) + if fouler(entry) == player { 1 } else { 0 }
    }
}

// The foul that takes a player to the limit adds them to the end of the list.
pub spec fn foul_outs_with(before: Game, entry: Entry) -> [FoulOut] {
  if fouler(entry) is some(player)
      and before.limit is some(limit)
      and fouls_of(before, player) + 1 == limit {
    added = FoulOut { player, period: period_of(before), have_minutes_stopped: false }
    before.foul_outs.in_order + [added]
  } else {
    before.foul_outs.in_order
  }
}

// The minutes of everyone on that list stop at a time or a `period`, or while free throws hold the
// clock. Nothing else about a foul-out ever changes.
spec fn are_foul_outs_right(before: Game, timed: TimedEntry, after: Game) -> Bool {
  outs = foul_outs_with(before, timed.entry)
  do_minutes_stop = after.clock is not none
    and (timed.time is not none or timed.entry is :period(_) or is_held(after))
  after.foul_outs.in_order.size == outs.size and every at, out in after.foul_outs.in_order {
    out.player == outs[at].player
      and out.period == outs[at].period
      and out.have_minutes_stopped == (outs[at].have_minutes_stopped or do_minutes_stop)
  }
}

// Who commits a personal foul, if the entry is one.
spec fn fouler(entry: Entry) -> PlayerId? {
  if entry is :foul(foul) and foul.kind == :personal and foul.by.jersey is some(jersey) {
    PlayerId { side: foul.by.side, jersey }
  } else {
    none
  }
}

// A rebound can only follow a missed two or three, or an `ft-` that leaves no free throws owed.
spec fn is_miss_right(entry: Entry, after: Game) -> Bool {
  is_live = (entry is :shot(shot) and shot.outcome is :missed(_))
    or (entry is :free_throw(attempt)
      and attempt.kind == :personal
      and not attempt.is_made
      and is_nothing_owed(after.owed))
  after.missed_by == if is_live { shooter(entry)?.side } else { none }
}

pub spec fn are_earlier_outs_replaced(game: Game) -> Bool {
  every out in game.foul_outs.in_order {
    if out.period < period_of(game) { not is_playing(game, out.player) }
  }
}

spec fn points_scored(entry: Entry) -> Int {
  match entry {
    :shot(shot) if shot.outcome is :made(_) => if shot.kind == :two { 2 } else { 3 }
    :free_throw(attempt) if attempt.is_made => 1
    else => 0
  }
}

spec fn points_gained(entry: Entry, player: PlayerId) -> Int {
  if shooter(entry) == player { points_scored(entry) } else { 0 }
}

// How a player's plus-minus changes when `scorer` scores, and the ten in `credited` answer for it.
pub spec fn swing(credited: Court, scorer: Side, points: Int, player: PlayerId) -> Int {
  five = if player.side == :home { credited.home } else { credited.away }
  if not five.has(player.jersey) { 0 } else if player.side == scorer { points } else { -points }
}

spec fn plus_minus_gained(before: Game, entry: Entry, player: PlayerId) -> Int {
  match entry {
    :shot(shot) if is_playing(before, player) => if shot.shooter.side == player.side {
      points_scored(entry)
    } else {
      -points_scored(entry)
    }
    :free_throw(attempt) => {
      trip = next_trip(before, attempt.shooter.side, attempt.kind) else return 0
      swing(trip.court_at_foul, attempt.shooter.side, points_scored(entry), player)
    }
    else => 0
  }
}

spec fn is_playing_after(before: Game, entry: Entry, player: PlayerId) -> Bool {
  match entry {
    :five(side, five) if side == player.side => five.has(player.jersey)
    :substitution(change) if change.side == player.side => player.jersey == change.entering
      or (is_playing(before, player) and player.jersey != change.leaving)
    else => is_playing(before, player)
  }
}

// The ordinary ways to score. Without this, refusing every entry would satisfy the other claims.
pub spec fn must_be_accepted(game: Game, entry: Entry) -> Bool {
  has_started = game.home.court.size == 5 and game.away.court.size == 5
  if has_ended(game) { return false }
  match entry {
    :shot(shot) => has_started
      and is_nothing_owed(game.owed)
      and is_playing(game, shot.shooter)
      and (shot.outcome is :made(none) | :missed(none))
      and every out in game.foul_outs.in_order { not is_playing(game, out.player) }
    :foul(foul) => has_started
      and foul.by.jersey is some(jersey)
      and is_playing(game, PlayerId { side: foul.by.side, jersey })
      and are_earlier_outs_replaced(game)
    :free_throw(attempt) => {
      trip = next_trip(game, attempt.shooter.side, attempt.kind) else return false
      last_shooter = trip.last_shooter
      is_playing(game, attempt.shooter)
        and (last_shooter is none or last_shooter == attempt.shooter.jersey)
    }
    else => false
  }
}

// Only fouls and free throws change what's owed. In particular, a change of lineup doesn't change
// who is remembered as being on court at a foul.
pub spec fn is_owed_after(before: Game, entry: Entry, line: Int, owed: Owed) -> Bool {
  match entry {
    :foul(foul) => is_owed_after_foul(before, foul, line, owed)
    :free_throw(attempt) => is_owed_after_attempt(before, attempt, owed)
    :forfeit(side, kind) => is_owed_after_free_throw(before, side, kind, false, none, owed)
    else => identical(owed, before.owed)
  }
}

spec fn are_other_queues_kept(before: Owed, after: Owed, side: Side, kind: FoulKind) -> Bool {
  every other_side: Side {
    every other_kind: FoulKind {
      if other_side != side or other_kind != kind {
        trips(after, other_side, other_kind) == trips(before, other_side, other_kind)
      }
    }
  }
}

// A foul that awards free throws adds a trip for the other team, with the ten who are on court.
spec fn is_owed_after_foul(before: Game, foul: Foul, line: Int, owed: Owed) -> Bool {
  if foul.award == :nothing { return identical(owed, before.owed) }
  side: Side = if foul.by.side == :home { :away } else { :home }
  queue = trips(owed, side, foul.kind)
  added = queue.last() else return false
  queue == trips(before.owed, side, foul.kind) + [added]
    and are_other_queues_kept(before.owed, owed, side, foul.kind)
    and added.foul_line == line
    and added.court_at_foul.home == before.home.court
    and added.court_at_foul.away == before.away.court
    and added.left == free_throws_in(foul.award)
    and added.ends_on_miss == (foul.award == :one_and_one)
    and added.last_shooter is none
}

spec fn free_throws_in(award: Award) -> Int {
  match award {
    :nothing => 0
    :one => 1
    :two | :one_and_one => 2
    :three => 3
  }
}

pub spec fn is_owed_after_attempt(before: Game, attempt: FreeThrow, owed: Owed) -> Bool {
  by = attempt.shooter
  is_owed_after_free_throw(before, by.side, attempt.kind, attempt.is_made, by.jersey, owed)
}

// A free throw uses up one of its own trip's, and leaves the other trips alone.
pub spec fn is_owed_after_free_throw(
  before: Game,
  side: Side,
  kind: FoulKind,
  is_made: Bool,
  shot_by: Jersey?,
  owed: Owed,
) -> Bool {
  trip = next_trip(before, side, kind) else return false
  if not are_other_queues_kept(before.owed, owed, side, kind) { return false }
  queue = trips(owed, side, kind)
  behind = trips(before.owed, side, kind)[1..]
  if trip.left == 1 or (trip.ends_on_miss and not is_made) { return queue == behind }

  rest = queue.first() else return false
  queue == [rest] + behind
    and rest.foul_line == trip.foul_line
    and rest.court_at_foul == trip.court_at_foul
    and rest.left == trip.left - 1
    and not rest.ends_on_miss
    and rest.last_shooter == if shot_by is none { trip.last_shooter } else { shot_by }
}
