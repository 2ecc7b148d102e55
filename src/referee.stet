// Decides whether an entry could have happened, given the game so far.
import ./entry {
  Entry, Foul, FoulKind, FreeThrow, Jersey, Party, PlayerId, Shot, Side, Substitution, Time,
  TimedEntry, Turnover,
}
import ./foul_outs { FoulOut }
import ./game { Game }
import ./game_clock { format_time }
import ./spec/rulebook
import ./spec/terms

pub type Impossible =
  | clock_set_twice
  | clock_after_five
  | limit_set_twice
  | limit_after_five
  | game_has_ended
  | no_clock
  | longer_than_period(length: Time)
  | clock_runs_backward(last_time: Time)
  | clock_is_held(at: Time)
  | lineup_time_unknown(last_time: Time)
  | change_may_be_in_break(last_time: Time)
  | team_named_twice(Side)
  | listed_twice(PlayerId)
  | not_on_roster(PlayerId)
  | no_starters(Side)
  | on_bench(PlayerId)
  | already_on_court(PlayerId)
  | fouled_out(PlayerId)
  | play_before_replacement(PlayerId)
  | foul_before_replacement(PlayerId)
  | clock_runs_before_replacement(PlayerId, from: Time)
  | wrong_period(next: Int)
  | not_tied(home_score: Int, away_score: Int)
  | no_miss
  | no_foul(Side, FoulKind)
  | wrong_shooter(PlayerId)
  | free_throws_owed(foul_line: Int)

pub fn Impossible.message(self) -> Text {
  match self {
    :clock_set_twice => "the clock is already set"
    :clock_after_five => "the clock has to be set before any five"
    :limit_set_twice => "the limit is already set"
    :limit_after_five => "the limit has to be set before any five"
    :game_has_ended => "the game has ended"
    :no_clock => "a time needs a clock entry, before the first five"
    :longer_than_period(length) => "this period is only {format_time(length)} long"
    :clock_runs_backward(last_time) => "the clock was already down to {format_time(last_time)}"
    :clock_is_held(at) => "the clock is stopped at {format_time(at)} until no free throw is owed"
    :lineup_time_unknown(last_time) =>
      "this lineup change needs a time, as the clock may have run since {format_time(last_time)}"
    :change_may_be_in_break(last_time) =>
      "the last lineup change could be at {format_time(last_time)} or during the break, "
        + "so give the change its time, or write it after \"period\""
    :team_named_twice(side) => "team {side.letter} already has a name"
    :listed_twice(player) => "{player} is already on the roster"
    :not_on_roster(player) => "{player} isn't on the roster"
    :no_starters(side) => "team {side.letter} has no starting five"
    :on_bench(player) => "{player} is on the bench"
    :already_on_court(player) => "{player} is already on court"
    :fouled_out(player) => "{player} has fouled out"
    :play_before_replacement(player) =>
      "{player} has fouled out, and has to be replaced before play goes on"
    :foul_before_replacement(player) =>
      "{player} has fouled out, and has to be replaced before this period's fouls"
    :clock_runs_before_replacement(player, from) =>
      "{player} has fouled out, and has to be replaced at {format_time(from)}"
    :wrong_period(next) => "the next period is {next}"
    :not_tied(home, away) => "overtime needs a tie, but the score is H {home}, A {away}"
    :no_miss => "a rebound has to come right after a miss that stays in play"
    :no_foul(side, kind) => "no {kind.name} foul has left team {side.letter} a free throw to shoot"
    :wrong_shooter(player) => "{player} is shooting these free throws, and is still on court"
    :free_throws_owed(foul_line) => "a free throw is still owed for the foul on line {foul_line}"
  }
}

pub fn check(game: Game, timed: TimedEntry) {
  claim succeeds == rulebook.allows_timed(game, timed)
  claim if fails reason { rulebook.is_true_of(game, reason) }
  claim if rulebook.involves_anyone_out(game, timed.entry) {
    fails reason and reason is :fouled_out(_)
  }

  if not game.foul_outs.is_empty() { check_fouled_out_take_no_part(game, timed.entry) }
  if game.has_ended() { fail Impossible.game_has_ended }
  if timed.time is some(time) { check_time(game, time) }
  check_replacements(game, timed.entry)
  check_entry(game, timed.entry)
  if timed.time is none and timed.entry is :five(_, _) | :substitution(_) {
    check_time_is_known(game)
  }

  if timed.entry is :period(_) {
    check_clock_can_run_to(game, 0)
    check_no_change_is_in_doubt(game)
  }
}

// A player who has fouled out can only be taken off, or given a technical.
fn check_fouled_out_take_no_part(game: Game, entry: Entry) {
  claim fails == rulebook.involves_anyone_out(game, entry)
  claim if fails reason {
    reason is :fouled_out(player) and terms.has_fouled_out(game, player)
  }

  match entry {
    :five(side, five) => for jersey in five { check_eligible(game, side, jersey) }
    :substitution(change) => check_eligible(game, change.side, change.entering)
    :shot(Shot { shooter, outcome, .. }) => {
      check_eligible(game, shooter.side, shooter.jersey)
      match outcome {
        :made(assist) => check_eligible(game, shooter.side, assist)
        :missed(block) => check_eligible(game, shooter.side.opponent(), block)
      }
    }
    :rebound(by) | :foul(Foul { by, kind: :personal, .. }) =>
      check_eligible(game, by.side, by.jersey)
    :turnover(Turnover { by, steal }) => {
      check_eligible(game, by.side, by.jersey)
      check_eligible(game, by.side.opponent(), steal)
    }
    :free_throw(FreeThrow { shooter, .. }) => check_eligible(game, shooter.side, shooter.jersey)
    else => {}
  }
}

fn check_eligible(game: Game, side: Side, named: Jersey?) {
  jersey = named else return
  player = PlayerId { side, jersey }
  if game.foul_outs.has(player) { fail Impossible.fouled_out(player) }
}

// The game doesn't go on while a player who has fouled out is in a lineup. More fouls may be called
// at the same stoppage, but one in a later period would give that player its plus-minus.
fn check_replacements(game: Game, entry: Entry) {
  claim fails == rulebook.entry_waits_for_replacement(game, entry)
  claim if fails reason { rulebook.is_true_of(game, reason) }

  if entry is :shot(_) | :rebound(_) | :turnover(_)
      and first_on_court(game, game.foul_outs.in_order) is some(player) {
    fail Impossible.play_before_replacement(player)
  }

  if entry is :foul(_)
      and first_on_court(game, game.foul_outs.before_period(game.period())) is some(player) {
    fail Impossible.foul_before_replacement(player)
  }
}

fn check_time(game: Game, time: Time) {
  clock = game.clock else fail Impossible.no_clock
  check_started(game)
  length = clock.length_of(game.period())
  if time > length { fail Impossible.longer_than_period(length) }
  if time > clock.time_left { fail Impossible.clock_runs_backward(clock.time_left) }
  if time < clock.time_left and clock.is_held { fail Impossible.clock_is_held(clock.time_left) }
  check_clock_can_run_to(game, time)
}

// Five players share a team's minutes, and one who has fouled out gains no more.
pub fn check_clock_can_run_to(game: Game, time: Time) {
  claim fails == (time < terms.time_left(game) and rulebook.clock_waits_for_replacement(game))
  claim if fails reason { rulebook.is_true_of(game, reason) }

  clock = game.clock else return
  if time < clock.time_left
      and first_on_court(game, game.foul_outs.with_minutes_stopped()) is some(player) {
    fail Impossible.clock_runs_before_replacement(player, clock.time_left)
  }
}

fn check_time_is_known(game: Game) {
  if game.clock is some(clock) and clock.may_have_run {
    fail Impossible.lineup_time_unknown(clock.time_left)
  }
}

// At 0:00, a change before the break gives the same minutes as one during it.
fn check_no_change_is_in_doubt(game: Game) {
  if game.clock is some(clock) and clock.follows_untimed_change and clock.time_left > 0 {
    fail Impossible.change_may_be_in_break(clock.time_left)
  }
}

fn check_entry(game: Game, entry: Entry) {
  claim succeeds == rulebook.allows(game, entry)
  claim if fails reason { rulebook.is_true_of(game, reason) }

  match entry {
    :clock(_) => check_clock(game)
    :limit(_) => check_limit(game)
    :team_name(side, _) => if game.team(side).name is not none {
      fail Impossible.team_named_twice(side)
    }
    :player_name(player, _) => if is_on_roster(game, player) {
      fail Impossible.listed_twice(player)
    }
    :five(side, five) => for jersey in five { check_on_roster(game, PlayerId { side, jersey }) }
    :substitution(change) => check_substitution(game, change)
    :period(number) => check_period(game, number)
    :shot(shot) => check_shot(game, shot)
    :rebound(by) => check_rebound(game, by)
    :turnover(turnover) => check_turnover(game, turnover)
    :foul(foul) => check_foul(game, foul)
    :free_throw(attempt) => check_free_throw(game, attempt)
    :forfeit(side, kind) => if game.owed.next_trip(side, kind) is none {
      fail Impossible.no_foul(side, kind)
    }
    :end => check_started_and_nothing_owed(game)
  }
}

fn check_clock(game: Game) {
  if game.clock is not none { fail Impossible.clock_set_twice }
  if has_any_five(game) { fail Impossible.clock_after_five }
}

fn check_limit(game: Game) {
  if game.limit is not none { fail Impossible.limit_set_twice }
  if has_any_five(game) { fail Impossible.limit_after_five }
}

fn check_substitution(game: Game, change: Substitution) {
  entering = PlayerId { side: change.side, jersey: change.entering }
  check_on_roster(game, entering)
  check_on_court(game, PlayerId { side: change.side, jersey: change.leaving })
  if is_on_court(game, entering) { fail Impossible.already_on_court(entering) }
}

fn check_period(game: Game, number: Int) {
  check_started_and_nothing_owed(game)
  next = game.period() + 1
  if number != next { fail Impossible.wrong_period(next) }
  if game.overtime_number(next) is not none and game.home.score != game.away.score {
    fail Impossible.not_tied(game.home.score, game.away.score)
  }
}

fn check_shot(game: Game, shot: Shot) {
  side = shot.shooter.side
  check_started_and_nothing_owed(game)
  check_on_court(game, shot.shooter)
  match shot.outcome {
    :made(some(jersey)) => check_on_court(game, PlayerId { side, jersey })
    :missed(some(jersey)) => check_on_court(game, PlayerId { side: side.opponent(), jersey })
    :made(none) | :missed(none) => {}
  }
}

fn check_rebound(game: Game, by: Party) {
  if game.missed_by is none { fail Impossible.no_miss }
  if by.player() is some(player) { check_on_court(game, player) }
}

fn check_turnover(game: Game, turnover: Turnover) {
  check_started_and_nothing_owed(game)
  if turnover.by.player() is some(player) { check_on_court(game, player) }
  if turnover.steal is some(jersey) {
    check_on_court(game, PlayerId { side: turnover.by.side.opponent(), jersey })
  }
}

fn check_foul(game: Game, foul: Foul) {
  check_started(game)
  player = foul.by.player() else return
  match foul.kind {
    :personal => check_on_court(game, player)
    :technical => check_on_roster(game, player)
  }
}

fn check_free_throw(game: Game, attempt: FreeThrow) {
  side = attempt.shooter.side
  trip = game.owed.next_trip(side, attempt.kind) else fail Impossible.no_foul(side, attempt.kind)
  check_on_court(game, attempt.shooter)
  if attempt.kind == :technical { return }

  jersey = trip.last_shooter else return
  last_shooter = PlayerId { side, jersey }
  if last_shooter != attempt.shooter and is_on_court(game, last_shooter) {
    fail Impossible.wrong_shooter(last_shooter)
  }
}

fn check_started_and_nothing_owed(game: Game) {
  check_started(game)
  if game.owed.earliest_foul_line() is some(line) { fail Impossible.free_throws_owed(line) }
}

pub fn check_started(game: Game) {
  if game.home.court.is_empty() { fail Impossible.no_starters(:home) }
  if game.away.court.is_empty() { fail Impossible.no_starters(:away) }
}

fn check_on_roster(game: Game, player: PlayerId) {
  if not is_on_roster(game, player) { fail Impossible.not_on_roster(player) }
}

fn check_on_court(game: Game, player: PlayerId) {
  check_on_roster(game, player)
  if not is_on_court(game, player) { fail Impossible.on_bench(player) }
}

fn has_any_five(game: Game) -> Bool {
  not game.home.court.is_empty() or not game.away.court.is_empty()
}

fn is_on_roster(game: Game, player: PlayerId) -> Bool {
  game.team(player.side).players.has(player.jersey)
}

fn first_on_court(game: Game, outs: [FoulOut]) -> PlayerId? {
  outs.first_where(out => is_on_court(game, out.player))?.player
}

fn is_on_court(game: Game, player: PlayerId) -> Bool {
  game.team(player.side).court.has(player.jersey)
}
