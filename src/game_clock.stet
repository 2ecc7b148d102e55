// The game clock, which a scoresheet has only if it has a `clock` entry.
import ./entry { Entry, Length, Time, TimedEntry, Timing }
import ./trip { Owed }

pub data GameClock {
  timing: Timing,
  time_left: Time,  // The last time written in this period, or the period's length if there's none.
  may_have_run: Bool = false,  // Since then, there has been a play or a foul with no time.
  is_held: Bool = false,  // A time has been written for the free throws that are still owed.
  has_ended: Bool = false,  // An `end` has stopped the clock for good.
  // The last entry was an optional lineup change with no time. If a `period` comes next, the change
  // could as well have been made during the break.
  follows_untimed_change: Bool = false,
}

pub fn GameClock.new(timing: Timing) -> GameClock {
  GameClock { timing, time_left: timing.period_length }
}

pub fn GameClock.length_of(self, period: Int) -> Length {
  if period > @timing.regular_periods { @timing.overtime_length } else { @timing.period_length }
}

pub fn GameClock.start_period(edit self, period: Int) {
  @time_left = @length_of(period)
  @may_have_run = false
}

// Notes what an entry that has just been recorded says about whether the clock is running.
pub fn GameClock.note_entry(edit self, timed: TimedEntry, owed: Owed) {
  has_time = timed.time is not none
  @may_have_run = not has_time and (@may_have_run or could_be_at_any_time(timed.entry))
  @is_held = not owed.is_empty() and (@is_held or has_time)
}

// Whether the clock is known to have reached the entry that has just been noted.
pub fn GameClock.has_reached(self, timed: TimedEntry) -> Bool {
  timed.time is not none or timed.entry is :period(_) or @is_held
}

fn could_be_at_any_time(entry: Entry) -> Bool {
  entry is :shot(_) | :rebound(_) | :turnover(_) | :foul(_)
}

pub fn format_time(seconds: Int) -> Text { "{seconds / 60}:{(seconds % 60).zero_pad(2)}" }
