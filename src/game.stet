// The state of a game, and how each entry changes it.
import ./entry {
  Entry, Foul, FoulKind, FoulLimit, FreeThrow, Jersey, Party, PlayerId, Shot, Side, Time,
  TimedEntry, Turnover,
}
import ./foul_outs { FoulOuts }
import ./game_clock { GameClock }
import ./referee
import ./spec/expected
import ./spec/rulebook
import ./spec/safeguards
import ./spec/terms
import ./team { Team }
import ./trip { Court, Owed, Trip }

pub type Game {
  pub readonly home: Team,
  pub readonly away: Team,
  pub readonly owed: Owed = Owed {},
  pub readonly missed_by: Side? = none,  // Whose miss the next entry may rebound.
  pub readonly clock: GameClock? = none,
  pub readonly limit: FoulLimit? = none,
  pub readonly foul_outs: FoulOuts = FoulOuts(),
}
  claim @home.total_plus_minus() == 5 * (@home.score - @away.score)
  claim @away.total_plus_minus() == 5 * (@away.score - @home.score)
  claim @home.total_seconds() == 5 * terms.time_played(@clock, @home.finished_periods.size)
  claim @away.total_seconds() == 5 * terms.time_played(@clock, @home.finished_periods.size)
  claim @home.finished_periods.size == @away.finished_periods.size
  claim every side: Side {
    every kind: FoulKind {
      every trip in terms.trips(@owed, side, kind) {
        terms.have_all_played(trip.court_at_foul, @home, @away)
      }
    }
  }

  // Nothing is owed or missed, and no period is finished, until both teams have a five.
  claim if not terms.is_nothing_owed(@owed) or @missed_by is not none {
    @home.court.size == 5 and @away.court.size == 5
  }

  claim if @home.finished_periods.size > 0 { @home.court.size == 5 and @away.court.size == 5 }

  // Those who have fouled out are exactly those whose PF has reached the limit, and each is there
  // once.
  claim every player: PlayerId {
    terms.has_fouled_out(self, player) == terms.has_reached_limit(self, player)
  }

  claim every at, out in @foul_outs.in_order {
    every earlier in 0..at { @foul_outs.in_order[earlier].player != out.player }
  }

  claim every out in @foul_outs.in_order { out.period <= terms.period_of(self) }

  // Nobody who fouled out in an earlier period answers for a free throw that's still owed.
  claim every side: Side {
    every kind: FoulKind {
      every trip in terms.trips(@owed, side, kind) {
        every out in @foul_outs.in_order {
          if out.period < terms.period_of(self) {
            not terms.is_among(trip.court_at_foul, out.player)
          }
        }
      }
    }
  }

  // The limit is set before any five, so nobody can already be over it.
  claim if @home.court.size == 0 {
    every player: PlayerId { terms.fouls_of(self, player) == 0 }
  }

pub fn Game.new() -> Game { Game { home: Team(), away: Team() } }

pub fn Game.team(self, side: Side) -> read Team {
  if side == :home { @home } else { @away }
}

// This is private, since an edit to one team could unbalance the plus-minus.
fn Game.editable_team(self, side: Side) -> edit Team {
  if side == :home { @home } else { @away }
}

pub fn Game.period(self) -> Int { @home.finished_periods.size + 1 }

pub fn Game.has_ended(self) -> Bool { @clock is some(clock) and clock.has_ended }

// Which overtime a period is, counting from 1. Without a clock, no period is known to be one.
pub fn Game.overtime_number(self, period: Int) -> Int? {
  regular_periods = try @clock?.timing.regular_periods
  if period > regular_periods { period - regular_periods } else { none }
}

// Fails with a `referee.Impossible` if the entry couldn't have happened.
pub fn Game.apply(edit self, timed: TimedEntry, line: Int) {
  // The full contract: which entries are refused and why, and what the others do.
  claim succeeds == rulebook.allows_timed(old self, timed)
  claim if fails reason { rulebook.is_true_of(old self, reason) }
  claim if rulebook.involves_anyone_out(old self, timed.entry) {
    fails reason and reason is :fouled_out(_)
  }

  claim if succeeds { expected.is_recorded(old self, timed, line, self) }
  claim if fails { identical(self, old self) }

  // A second check, which restates the rules that matter most.
  claim if safeguards.must_be_accepted(old self, timed) { succeeds }
  claim if safeguards.is_free_throw_without_foul(old self, timed.entry) { fails }
  claim if safeguards.is_shot_from_bench(old self, timed.entry) { fails }
  claim safeguards.clock_runs_forward_unless_held(old self, self)
  claim safeguards.foul_out_is_final(old self, timed.entry, self)
  claim if succeeds { safeguards.foul_out_stops_play(timed.entry, self) }
  claim if succeeds { safeguards.foul_out_stops_figures(timed, self) }
  claim safeguards.stopped_figures_stay(old self, self)

  referee.check(self, timed)
  if timed.time is some(time) { @run_clock_to(time) }
  if timed.entry is :period(_) { @run_clock_to(0) }
  @note_untimed_change(timed)  // This needs the lineup as it was before the entry.
  @record(timed.entry, line)
  @missed_by = @live_miss(timed.entry)
  if edit @clock is some(clock) {
    clock.note_entry(timed, @owed)
    if clock.has_reached(timed) { @foul_outs.stop_minutes() }
  }
}

fn Game.note_untimed_change(edit self, timed: TimedEntry) {
  proved require rulebook.allows(self, timed.entry)

  is_untimed_change = timed.time is none and @is_optional_change(timed.entry)
  if edit @clock is some(clock) { clock.follows_untimed_change = is_untimed_change }
}

// A team has to name its starters, and to take off anyone who has fouled out. Any other `for` or
// `five` is optional.
fn Game.is_optional_change(self, entry: Entry) -> Bool {
  proved require rulebook.allows(self, entry)
  claim result == expected.is_optional_change(self, entry)

  match entry {
    :substitution(change) =>
      not @foul_outs.has(PlayerId { side: change.side, jersey: change.leaving })
    :five(side, five) => {
      court = @team(side).court
      not court.is_empty()
        and court.all(jersey => five.has(jersey) or not @foul_outs.has(PlayerId { side, jersey }))
    }
    else => false
  }
}

// Plays out the last period, unless the game was stopped early.
pub fn Game.finish(edit self) {
  proved require rulebook.is_in_play(self)
  claim expected.is_finished(old self, self)

  if not @has_ended() { @run_clock_to(0) }
}

fn Game.run_clock_to(edit self, time: Time) {
  proved require rulebook.has_started(self) and time <= terms.time_left(self)
  claim expected.has_clock_run(old self, terms.time_left(old self) - time, self)

  edit clock = @clock else return
  elapsed = clock.time_left - time
  clock.time_left = time
  @home.add_time_on_court(elapsed)
  @away.add_time_on_court(elapsed)
}

fn Game.record(edit self, entry: Entry, line: Int) {
  proved require rulebook.allows(self, entry) and not rulebook.involves_anyone_out(self, entry)
  proved require not rulebook.entry_waits_for_replacement(self, entry)
  proved require if entry is :period(_) { terms.time_left(self) == 0 }
  claim expected.keeps(old self, self, [:minutes])
  claim expected.is_recorded_apart_from_time(old self, entry, line, self)
  claim expected.is_clock_set_right(old self, entry, self)
  claim @foul_outs.in_order == expected.foul_outs_with(old self, entry)

  match entry {
    :clock(timing) => @clock = GameClock(timing)
    :limit(fouls) => @limit = fouls
    :team_name(side, name) => @editable_team(side).set_name(name)
    :player_name(player, name) => @editable_team(player.side).add_player(player.jersey, name)
    :five(side, five) => @editable_team(side).set_five(five)
    :substitution(change) => @editable_team(change.side).substitute(change.entering, change.leaving)
    :period(number) => {
      @home.finish_period()
      @away.finish_period()
      if edit @clock is some(clock) { clock.start_period(number) }
    }
    :shot(shot) => @record_shot(shot)
    :rebound(by) => @record_rebound(by)
    :turnover(turnover) => @record_turnover(turnover)
    :foul(foul) => @record_foul(foul, line)
    :free_throw(attempt) => @record_free_throw(attempt)
    :forfeit(side, kind) => _ = @use_free_throw(side, kind, false, none)
    :end => if edit @clock is some(clock) { clock.has_ended = true }
  }
}

// Returns the team that missed, if the entry that was just recorded leaves a rebound to be had.
fn Game.live_miss(self, entry: Entry) -> Side? {
  match entry {
    :shot(Shot { shooter, outcome: :missed(_), .. }) => shooter.side
    :free_throw(FreeThrow { shooter, kind: :personal, is_made: false }) if @owed.is_empty() =>
      shooter.side
    else => none
  }
}

fn Game.record_shot(edit self, shot: Shot) {
  proved require terms.is_playing(self, shot.shooter)
  claim expected.are_points_right(old self, :shot(shot), self)
  claim expected.is_plus_minus_right(old self, :shot(shot), self)
  claim expected.keeps(old self, self, [:rosters, :minutes, :fouls])

  @count_shot(shot)
  if shot.outcome is :made(_) {
    @score(shot.shooter, if shot.kind == :three { 3 } else { 2 }, @court())
  }
}

fn Game.count_shot(edit self, shot: Shot) {
  claim expected.keeps(old self, self, [:rosters, :scoring, :minutes, :fouls])

  side = shot.shooter.side
  is_made = shot.outcome is :made(_)
  @editable_team(side).edit_stats(shot.shooter.jersey, stats => {
    stats.field_goals.record(is_made)
    if shot.kind == :three { stats.threes.record(is_made) }
  })

  match shot.outcome {
    :made(some(passer)) => @editable_team(side).edit_stats(passer, stats => { stats.assists += 1 })
    :missed(some(blocker)) =>
      @editable_team(side.opponent()).edit_stats(blocker, stats => { stats.blocks += 1 })
    :made(none) | :missed(none) => {}
  }
}

fn Game.record_rebound(edit self, by: Party) {
  claim expected.keeps(old self, self, [:rosters, :scoring, :minutes, :fouls])

  is_offensive = @missed_by == by.side
  @editable_team(by.side).edit_stats(by.jersey, stats => {
    if is_offensive { stats.offensive_rebounds += 1 } else { stats.defensive_rebounds += 1 }
  })
}

fn Game.record_turnover(edit self, turnover: Turnover) {
  claim expected.keeps(old self, self, [:rosters, :scoring, :minutes, :fouls])

  side = turnover.by.side
  @editable_team(side).edit_stats(turnover.by.jersey, stats => { stats.turnovers += 1 })
  if turnover.steal is some(stealer) {
    @editable_team(side.opponent()).edit_stats(stealer, stats => { stats.steals += 1 })
  }
}

fn Game.record_foul(edit self, foul: Foul, line: Int) {
  proved require rulebook.has_started(self) and not rulebook.fouls_wait_for_replacement(self)
  claim expected.is_owed_after(old self, :foul(foul), line, @owed)
  claim expected.are_fouls_right(old self, :foul(foul), self) and @limit == old @limit
  claim @foul_outs.in_order == expected.foul_outs_with(old self, :foul(foul))
  claim expected.keeps(old self, self, [:rosters, :scoring, :minutes])

  @count_foul(foul)
  if foul.award == :nothing { return }
  @owed.queue(foul.by.side.opponent(), foul.kind).push_back(Trip {
    foul_line: line,
    court_at_foul: @court(),
    left: foul.award.free_throws,
    ends_on_miss: foul.award == :one_and_one,
  })
}

fn Game.count_foul(edit self, foul: Foul) {
  proved require rulebook.has_started(self)
  claim expected.are_fouls_right(old self, :foul(foul), self) and @limit == old @limit
  claim @foul_outs.in_order == expected.foul_outs_with(old self, :foul(foul))
  claim expected.keeps(old self, self, [:rosters, :scoring, :minutes])

  period = @period()
  edit team = @editable_team(foul.by.side)
  team.add_foul(foul.by.jersey, foul.kind)
  if foul.kind == :technical { return }
  player = foul.by.player() else return
  fouls = team.players[player.jersey].stats.personal_fouls
  if @limit == fouls { @foul_outs.add(player, period) }
}

fn Game.record_free_throw(edit self, attempt: FreeThrow) {
  proved require terms.is_playing(self, attempt.shooter)
  claim expected.are_points_right(old self, :free_throw(attempt), self)
  claim expected.is_plus_minus_right(old self, :free_throw(attempt), self)
  claim expected.is_owed_after_attempt(old self, attempt, @owed)
  claim expected.keeps(old self, self, [:rosters, :minutes, :fouls])

  shooter = attempt.shooter
  court_at_foul = @use_free_throw(shooter.side, attempt.kind, attempt.is_made, shooter.jersey)
  @editable_team(shooter.side)
    .edit_stats(shooter.jersey, stats => stats.free_throws.record(attempt.is_made))
  if attempt.is_made { @score(shooter, 1, court_at_foul) }
}

// Takes one free throw off the trip that it belongs to, and returns who was on court at its foul.
fn Game.use_free_throw(
  edit self,
  side: Side,
  kind: FoulKind,
  is_made: Bool,
  shooter: Jersey?,
) -> Court {
  claim terms.next_trip(old self, side, kind) is some(used) and result == used.court_at_foul
  claim terms.have_all_played(result, @home, @away)
  claim expected.is_owed_after_free_throw(old self, side, kind, is_made, shooter, @owed)

  edit queue = @owed.queue(side, kind)
  trip = queue.pop_front() else panic("a foul awarded the free throw")
  if trip.after_free_throw(is_made, shooter) is some(rest) { queue.push_front(rest) }
  trip.court_at_foul
}

fn Game.court(self) -> Court { Court { home: @home.court, away: @away.court } }

// Gives the points to the shooter, and their plus-minus to the ten players in `credited`.
fn Game.score(edit self, shooter: PlayerId, points: Int, credited: Court) {
  proved require terms.have_all_played(credited, @home, @away)
  proved require terms.is_playing(self, shooter)
  claim expected.keeps(old self, self, [:rosters, :minutes, :fouls])
  claim every player: PlayerId {
    terms.points_of(self, player)
      == terms.points_of(old self, player) + if player == shooter { points } else { 0 }
  }

  claim every player: PlayerId {
    terms.plus_minus_of(self, player)
      == terms.plus_minus_of(old self, player)
        + expected.swing(credited, shooter.side, points, player)
  }

  home_swing = if shooter.side == :home { points } else { -points }
  @editable_team(shooter.side).add_points(shooter.jersey, points)
  @home.add_plus_minus(credited.home, home_swing)
  @away.add_plus_minus(credited.away, -home_swing)
}
