// Which entries SHORTHAND.md allows at each point in a game, stated for the claims on the referee.
// None of this runs, and it shares no logic with the code that it checks.
import ../entry { Entry, FreeThrow, Jersey, PlayerId, Shot, Side, TimedEntry }
import ../game { Game }
import ../referee { Impossible }
import ./expected { time_passed }
import ./terms {
  has_ended, has_fouled_out, have_minutes_stopped, is_earliest_foul, is_listed, is_nothing_owed,
  is_playing, next_trip, other, period_length, period_of, team_of, time_left, was_out_before_period,
}

pub spec fn allows_timed(game: Game, timed: TimedEntry) -> Bool {
  not has_ended(game)
    and allows(game, timed.entry)
    and is_timed_right(game, timed)
    and not involves_anyone_out(game, timed.entry)
    and not entry_waits_for_replacement(game, timed.entry)
}

// Whether the entry has to wait for a player who has fouled out to leave the lineup. Play waits for
// anyone, but fouls and the clock only wait for some.
pub spec fn entry_waits_for_replacement(game: Game, entry: Entry) -> Bool {
  match entry {
    :shot(_) | :rebound(_) | :turnover(_) => any out in game.foul_outs.in_order {
      is_playing(game, out.player)
    }
    :foul(_) => fouls_wait_for_replacement(game)
    else => false
  }
}

// Whether a foul would give plus-minus to someone who fouled out in an earlier period.
pub spec fn fouls_wait_for_replacement(game: Game) -> Bool {
  any out in game.foul_outs.in_order {
    out.period < period_of(game) and is_playing(game, out.player)
  }
}

// Whether running the clock would give minutes to someone who has stopped gaining them.
pub spec fn clock_waits_for_replacement(game: Game) -> Bool {
  any out in game.foul_outs.in_order { out.have_minutes_stopped and is_playing(game, out.player) }
}

pub spec fn involves_anyone_out(game: Game, entry: Entry) -> Bool {
  any out in game.foul_outs.in_order { involves(entry, out.player) }
}

// Whether the entry puts the player in a five, brings them on, or gives them anything but a
// technical.
pub spec fn involves(entry: Entry, player: PlayerId) -> Bool {
  PlayerId { side, jersey } = player
  match entry {
    :five(team, five) => team == side and five.has(jersey)
    :substitution(change) => change.side == side and change.entering == jersey
    :shot(shot) => shot.shooter == player or match shot.outcome {
      :made(assist) => shot.shooter.side == side and assist == jersey
      :missed(block) => shot.shooter.side != side and block == jersey
    }
    :free_throw(attempt) => attempt.shooter == player
    :rebound(by) => by.side == side and by.jersey == jersey
    :turnover(turnover) => if turnover.by.side == side {
      turnover.by.jersey == jersey
    } else {
      turnover.steal == jersey
    }
    :foul(foul) => foul.kind == :personal and foul.by.side == side and foul.by.jersey == jersey
    :clock(_)
      | :limit(_)
      | :team_name(_, _)
      | :player_name(_, _)
      | :period(_)
      | :forfeit(_, _)
      | :end => false
  }
}

pub spec fn is_timed_right(game: Game, timed: TimedEntry) -> Bool {
  clock = game.clock else return timed.time is none
  if time_passed(game, timed) > 0 and clock_waits_for_replacement(game) { return false }
  if timed.entry is :period(_) and clock.time_left > 0 and clock.follows_untimed_change {
    return false
  }

  match timed.time {
    some(time) => has_started(game)
      and time <= period_length(game)
      and time <= clock.time_left
      and if clock.is_held { time == clock.time_left }
    none => if timed.entry is :five(_, _) | :substitution(_) { not clock.may_have_run }
  }
}

pub spec fn allows(game: Game, entry: Entry) -> Bool {
  match entry {
    :clock(_) => game.clock is none and not has_any_five(game)
    :limit(_) => game.limit is none and not has_any_five(game)
    :team_name(side, _) => team_of(game, side).name is none
    :player_name(player, _) => not is_listed(game, player)
    :five(side, five) => every jersey in five { is_listed(game, PlayerId { side, jersey }) }
    :substitution(change) => is_listed(game, PlayerId {
      side: change.side,
      jersey: change.entering,
    })
      and not is_playing(game, PlayerId { side: change.side, jersey: change.entering })
      and is_playing(game, PlayerId { side: change.side, jersey: change.leaving })
    :period(number) => is_in_play(game)
      and number == period_of(game) + 1
      and if is_overtime_next(game) { game.home.score == game.away.score }
    :shot(shot) => is_in_play(game) and are_on_court_for_shot(game, shot)
    :rebound(by) => has_started(game)
      and game.missed_by is not none
      and is_on_court_if_named(game, by.side, by.jersey)
    :turnover(turnover) => is_in_play(game)
      and is_on_court_if_named(game, turnover.by.side, turnover.by.jersey)
      and is_on_court_if_named(game, other(turnover.by.side), turnover.steal)
    :foul(foul) if foul.kind == :personal =>
      has_started(game) and is_on_court_if_named(game, foul.by.side, foul.by.jersey)
    :foul(foul) => has_started(game)
      and if foul.by.jersey is some(jersey) {
        is_listed(game, PlayerId { side: foul.by.side, jersey })
      }
    :free_throw(attempt) => has_started(game) and may_shoot(game, attempt)
    :forfeit(side, kind) => has_started(game) and next_trip(game, side, kind) is not none
    :end => is_in_play(game)
  }
}

pub spec fn has_started(game: Game) -> Bool {
  game.home.court.size == 5 and game.away.court.size == 5
}

spec fn has_any_five(game: Game) -> Bool { game.home.court.size == 5 or game.away.court.size == 5 }

spec fn is_overtime_next(game: Game) -> Bool {
  game.clock is some(clock) and period_of(game) >= clock.timing.regular_periods
}

// Whether there can be an entry from "Play".
pub spec fn is_in_play(game: Game) -> Bool { has_started(game) and is_nothing_owed(game.owed) }

pub spec fn may_end(game: Game) -> Bool {
  is_in_play(game)
    and (has_ended(game) or time_left(game) == 0 or not clock_waits_for_replacement(game))
}

spec fn are_on_court_for_shot(game: Game, shot: Shot) -> Bool {
  is_playing(game, shot.shooter) and match shot.outcome {
    :made(assist) => is_on_court_if_named(game, shot.shooter.side, assist)
    :missed(block) => is_on_court_if_named(game, other(shot.shooter.side), block)
  }
}

// A teammate may take over a personal foul's free throws only while their shooter is on the bench.
spec fn may_shoot(game: Game, attempt: FreeThrow) -> Bool {
  side = attempt.shooter.side
  trip = next_trip(game, side, attempt.kind) else return false
  is_playing(game, attempt.shooter)
    and if attempt.kind == :personal and trip.last_shooter is some(jersey) {
      jersey == attempt.shooter.jersey or not is_playing(game, PlayerId { side, jersey })
    }
}

spec fn is_on_court_if_named(game: Game, side: Side, named: Jersey?) -> Bool {
  if named is some(jersey) { is_playing(game, PlayerId { side, jersey }) }
}

// Whether what a refusal tells the scorer about the game is so.
pub spec fn is_true_of(game: Game, reason: Impossible) -> Bool {
  match reason {
    :clock_set_twice => game.clock is not none
    :limit_set_twice => game.limit is not none
    :clock_after_five | :limit_after_five => has_any_five(game)
    :game_has_ended => has_ended(game)
    :no_clock => game.clock is none
    :longer_than_period(length) => game.clock is not none and length == period_length(game)
    :clock_runs_backward(last_time) => game.clock?.time_left == last_time
    :clock_is_held(at) => game.clock is some(clock) and clock.is_held and clock.time_left == at
    :lineup_time_unknown(last_time) =>
      game.clock is some(clock) and clock.may_have_run and clock.time_left == last_time
    :change_may_be_in_break(last_time) =>
      game.clock?.follows_untimed_change == true and last_time == time_left(game) and last_time > 0
    :team_named_twice(side) => team_of(game, side).name is not none
    :listed_twice(player) => is_listed(game, player)
    :not_on_roster(player) => not is_listed(game, player)
    :no_starters(side) => team_of(game, side).court.size == 0
    :on_bench(player) => is_listed(game, player) and not is_playing(game, player)
    :already_on_court(player) => is_playing(game, player)
    :fouled_out(player) => has_fouled_out(game, player)
    :play_before_replacement(player) => has_fouled_out(game, player) and is_playing(game, player)
    :foul_before_replacement(player) =>
      was_out_before_period(game, player) and is_playing(game, player)
    :clock_runs_before_replacement(player, from) =>
      have_minutes_stopped(game, player) and is_playing(game, player) and from == time_left(game)
    :wrong_shooter(player) => is_playing(game, player)
      and next_trip(game, player.side, :personal) is some(trip)
      and trip.last_shooter == player.jersey
    :wrong_period(next) => next == period_of(game) + 1
    :not_tied(home, away) => is_overtime_next(game)
      and home == game.home.score
      and away == game.away.score
      and home != away
    :no_miss => game.missed_by is none
    :no_foul(side, kind) => next_trip(game, side, kind) is none
    :free_throws_owed(foul_line) => is_earliest_foul(game, foul_line)
  }
}
