// The rules that a scorer relies on most, restated as a second check on `Game.apply`, in case
// rulebook.stet or expected.stet shares a slip with the code. None of this runs.
import ../entry { Entry, PlayerId, TimedEntry }
import ../game { Game }
import ./rulebook { involves_anyone_out }
import ./terms {
  game_time, has_ended, has_fouled_out, have_minutes_stopped, is_held, is_nothing_owed, is_playing,
  next_trip, period_of, plus_minus_of, points_of, seconds_of, shooter, was_out_before_period,
}

// The ordinary ways to score, which a rulebook that was too strict might refuse.
pub spec fn must_be_accepted(game: Game, timed: TimedEntry) -> Bool {
  has_started = game.home.court.size == 5 and game.away.court.size == 5
  if timed.time is not none or has_ended(game) or involves_anyone_out(game, timed.entry) {
    return false
  }

  match timed.entry {
    :shot(shot) => has_started
      and is_nothing_owed(game.owed)
      and is_playing(game, shot.shooter)
      and (shot.outcome is :made(none) | :missed(none))
      and every out in game.foul_outs.in_order { not is_playing(game, out.player) }
    :foul(foul) => has_started
      and foul.by.jersey is some(jersey)
      and is_playing(game, PlayerId { side: foul.by.side, jersey })
      and every out in game.foul_outs.in_order {
        if out.period < period_of(game) { not is_playing(game, out.player) }
      }
    :free_throw(attempt) => {
      trip = next_trip(game, attempt.shooter.side, attempt.kind) else return false
      last_shooter = trip.last_shooter
      is_playing(game, attempt.shooter)
        and (last_shooter is none or last_shooter == attempt.shooter.jersey)
    }
    else => false
  }
}

pub spec fn is_free_throw_without_foul(game: Game, entry: Entry) -> Bool {
  entry is :free_throw(attempt) and next_trip(game, attempt.shooter.side, attempt.kind) is none
}

pub spec fn is_shot_from_bench(game: Game, entry: Entry) -> Bool {
  shooter(entry) is some(player) and not is_playing(game, player)
}

// The clock never runs backward, and stands still from the first time that's written for a foul or
// its free throws until none is owed.
pub spec fn clock_runs_forward_unless_held(before: Game, after: Game) -> Bool {
  if is_held(before) and not is_nothing_owed(before.owed) {
    game_time(after) == game_time(before)
  } else {
    game_time(after) >= game_time(before)
  }
}

// A player who has fouled out stays out, never scores or comes back on, and has no share in a
// basket.
pub spec fn foul_out_is_final(before: Game, entry: Entry, after: Game) -> Bool {
  every out in before.foul_outs.in_order {
    player = out.player
    has_fouled_out(after, player)
      and points_of(after, player) == points_of(before, player)
      and (if is_playing(after, player) { is_playing(before, player) })
      and if entry is not :free_throw(_) {
        plus_minus_of(after, player) == plus_minus_of(before, player)
      }
  }
}

// Nobody takes a two or a three, rebounds or turns the ball over while a player who has fouled out
// is in a lineup.
pub spec fn foul_out_stops_play(entry: Entry, after: Game) -> Bool {
  if entry is :shot(_) | :rebound(_) | :turnover(_) {
    every out in after.foul_outs.in_order { not is_playing(after, out.player) }
  }
}

// The plus-minus of a player who has fouled out stops at the end of that period. Their minutes stop
// at the first time or `period` from their foul on, or at once if free throws are holding the
// clock.
pub spec fn foul_out_stops_figures(timed: TimedEntry, after: Game) -> Bool {
  is_new_period = timed.entry is :period(_)
  every out in after.foul_outs.in_order {
    (if is_new_period { was_out_before_period(after, out.player) })
      and if after.clock is not none
          and (timed.time is not none or is_new_period or is_held(after)) {
            have_minutes_stopped(after, out.player)
          }
  }
}

// Once a foul-out has stopped a player's plus-minus or minutes, they never change again.
pub spec fn stopped_figures_stay(before: Game, after: Game) -> Bool {
  every player: PlayerId {
    (if was_out_before_period(before, player) {
      was_out_before_period(after, player)
        and plus_minus_of(after, player) == plus_minus_of(before, player)
    })
      and if have_minutes_stopped(before, player) {
        have_minutes_stopped(after, player)
          and seconds_of(after, player) == seconds_of(before, player)
      }
  }
}
