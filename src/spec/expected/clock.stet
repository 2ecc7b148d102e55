// What an entry does to the clock and to minutes.
part of expected

pub spec fn is_clock_right(before: Game, timed: TimedEntry, after: Game) -> Bool {
  entry = timed.entry
  is_untimed = timed.time is none
  is_new_period = entry is :clock(_) | :period(_)
  timing = if entry is :clock(given) { some(given) } else { before.clock?.timing }
  clock = after.clock else return timing is none
  could_have_run = entry is :shot(_) | :rebound(_) | :turnover(_) | :foul(_)
    or (before.clock?.may_have_run == true and not is_new_period)
  clock.timing == timing
    and clock.time_left
      == (if is_new_period {
        period_length(after)
      } else {
        time_left(before) - time_passed(before, timed)
      })
    and clock.may_have_run == (is_untimed and could_have_run)
    and clock.is_held == (not is_nothing_owed(after.owed) and (is_held(before) or not is_untimed))
    and clock.has_ended == (entry is :end)
    and clock.follows_untimed_change == (is_untimed and is_optional_change(before, entry))
}

// Before its time is noted, an entry only changes the clock by setting, restarting or ending it.
pub spec fn is_clock_set_right(before: Game, entry: Entry, after: Game) -> Bool {
  match entry {
    :clock(timing) => after.clock == GameClock { timing, time_left: timing.period_length }
    :period(_) if before.clock is some(was) => after.clock is some(clock)
      and clock == GameClock { ..was, time_left: clock.time_left, may_have_run: false }
      and clock.time_left == period_length(after)
    :end if before.clock is some(was) => after.clock == GameClock { ..was, has_ended: true }
    else => after.clock == before.clock
  }
}

// How long the clock runs before an entry takes effect.
pub spec fn time_passed(before: Game, timed: TimedEntry) -> Int {
  if timed.entry is :period(_) { return time_left(before) }
  if timed.time is some(time) { time_left(before) - time } else { 0 }
}

// A `for` or a `five` that isn't a team's first five, and takes off nobody who has fouled out.
pub spec fn is_optional_change(before: Game, entry: Entry) -> Bool {
  is_first_five = entry is :five(side, _) and team_of(before, side).court.size == 0
  (entry is :five(_, _) | :substitution(_))
    and not is_first_five
    and every out in before.foul_outs.in_order {
      if is_playing(before, out.player) { is_playing_after(before, entry, out.player) }
    }
}

// The time goes to each player who was on court while it passed, and to nobody else.
pub spec fn is_time_credited(before: Game, seconds: Int, after: Game) -> Bool {
  every player: PlayerId {
    seconds_of(after, player)
      == seconds_of(before, player) + if is_playing(before, player) { seconds } else { 0 }
  }
}

// Whether the clock has run for `seconds`, and nothing else has happened.
pub spec fn has_clock_run(before: Game, seconds: Int, after: Game) -> Bool {
  is_time_credited(before, seconds, after)
    and time_left(after) == time_left(before) - seconds
    and after.clock?.timing == before.clock?.timing
    and after.clock?.may_have_run == before.clock?.may_have_run
    and after.clock?.follows_untimed_change == before.clock?.follows_untimed_change
    and is_held(after) == is_held(before)
    and has_ended(after) == has_ended(before)
    and identical(after.owed, before.owed)
    and after.missed_by == before.missed_by
    and after.limit == before.limit
    and after.foul_outs == before.foul_outs
    and after.home.is_same_but_for_time(before.home)
    and after.away.is_same_but_for_time(before.away)
}
