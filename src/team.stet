// One team's roster, lineup and totals.
import ./entry { Five, FoulKind, Jersey, are_different }
import ./stats { Stats }

pub type Role = starter | substitute | did_not_play

pub data Player {
  name: Text,
  role: Role = :did_not_play,
  seconds: Int = 0,  // Time on court, which stays 0 in a game with no clock.
  points: Int = 0,
  plus_minus: Int = 0,
  stats: Stats = Stats {},
}

pub type Team {
  pub readonly name: Text? = none,
  pub readonly players: Map<Jersey, Player> = Map(),
  pub readonly court: List<Jersey> = [],  // This is empty until the starters are named.
  pub readonly score: Int = 0,
  pub readonly finished_periods: List<Int> = [],  // The points in each period before this one.
  score_at_period_start: Int = 0,
  pub readonly own_stats: Stats = Stats {},  // What's charged to the team and not to a player.
}
  claim @court.size == 0 or @court.size == 5
  claim are_different(@court)
  claim every jersey in @court { @has_played(jersey) }
  claim @score == @players.values().sum(player => player.points)
  claim @score_at_period_start == @finished_periods.sum()

  // A box score shows no figures for a player who did not play, so there mustn't be any.
  claim every _, player in @players {
    if player.role == :did_not_play {
      player.seconds == 0 and player.points == 0 and player.plus_minus == 0
    }
  }

  claim every _, player in @players { player.seconds >= 0 }

pub fn Team.new() -> Team { Team {} }

pub spec fn Team.has_played(self, jersey: Jersey) -> Bool {
  @players.get(jersey) is some(player) and player.role != :did_not_play
}

pub spec fn Team.points_of(self, jersey: Jersey) -> Int { @players.get(jersey)?.points else 0 }

pub spec fn Team.plus_minus_of(self, jersey: Jersey) -> Int {
  @players.get(jersey)?.plus_minus else 0
}

pub spec fn Team.seconds_of(self, jersey: Jersey) -> Int { @players.get(jersey)?.seconds else 0 }

pub spec fn Team.fouls_of(self, jersey: Jersey) -> Int {
  @players.get(jersey)?.stats.personal_fouls else 0
}

pub spec fn Team.total_seconds(self) -> Int { @players.values().sum(player => player.seconds) }

pub spec fn Team.role_of(self, jersey: Jersey) -> Role {
  @players.get(jersey)?.role else :did_not_play
}

pub spec fn Team.total_plus_minus(self) -> Int {
  @players.values().sum(player => player.plus_minus)
}

// Whether the roster is the same as it was `before`, and each player's role is too, except that any
// of `entering` who hadn't played now have `role`.
pub spec fn Team.has_roster_with(self, before: Team, entering: [Jersey], role: Role) -> Bool {
  every jersey: Jersey {
    is_new = entering.has(jersey) and not before.has_played(jersey)
    @players.has(jersey) == before.players.has(jersey)
      and @role_of(jersey) == if is_new { role } else { before.role_of(jersey) }
  }
}

// Whether the roster and each player's role are the same as they were `before`.
pub spec fn Team.has_roster_of(self, before: Team) -> Bool {
  every jersey: Jersey {
    @players.has(jersey) == before.players.has(jersey)
      and @role_of(jersey) == before.role_of(jersey)
  }
}

pub spec fn Team.has_minutes_of(self, before: Team) -> Bool {
  @total_seconds() == before.total_seconds()
    and every jersey: Jersey { @seconds_of(jersey) == before.seconds_of(jersey) }
}

pub spec fn Team.has_fouls_of(self, before: Team) -> Bool {
  every jersey: Jersey { @fouls_of(jersey) == before.fouls_of(jersey) }
}

// Whether nothing but the players' time on court is different from how it was `before`.
pub spec fn Team.is_same_but_for_time(self, before: Team) -> Bool {
  @name == before.name
    and @court == before.court
    and @score == before.score
    and @finished_periods == before.finished_periods
    and @own_stats == before.own_stats
    and @players.keys() == before.players.keys()
    and @has_roster_of(before)
    and @has_scoring_of(before)
    and every jersey: Jersey {
      @players.get(jersey)?.name == before.players.get(jersey)?.name
        and @players.get(jersey)?.stats == before.players.get(jersey)?.stats
    }
}

pub spec fn Team.has_scoring_of(self, before: Team) -> Bool {
  @total_plus_minus() == before.total_plus_minus() and every jersey: Jersey {
    @points_of(jersey) == before.points_of(jersey)
      and @plus_minus_of(jersey) == before.plus_minus_of(jersey)
  }
}

pub fn Team.set_name(edit self, name: Str) { @name = name }

// The points in each period, including the one that's being played.
pub fn Team.points_by_period(self) -> List<Int> {
  claim result.sum() == @score

  @finished_periods + [@score - @score_at_period_start]
}

pub fn Team.finish_period(edit self) {
  @finished_periods.push(@score - @score_at_period_start)
  @score_at_period_start = @score
}

pub fn Team.add_player(edit self, jersey: Jersey, name: Str) {
  require not @players.has(jersey)
  claim @players.keys() == (old @players).keys() + [jersey] and @players[jersey].name == name

  @players[jersey] = Player { name }
}

pub fn Team.set_five(edit self, five: Five) {
  proved require every jersey in five { @players.has(jersey) }
  claim @has_scoring_of(old self) and @has_minutes_of(old self) and @has_fouls_of(old self)
  claim @has_roster_with(
    old self,
    five,
    if (old @court).is_empty() { :starter } else { :substitute },
  )

  role: Role = if @court.is_empty() { :starter } else { :substitute }
  for jersey in five { @players[jersey].take_court(role) }
  @court = five
}

pub fn Team.substitute(edit self, entering: Jersey, leaving: Jersey) {
  proved require @players.has(entering), not @court.has(entering)
  claim @has_scoring_of(old self) and @has_minutes_of(old self) and @has_fouls_of(old self)
  claim @has_roster_with(old self, [entering], :substitute)
  claim every jersey: Jersey {
    @court.has(jersey) == (jersey == entering or ((old @court).has(jersey) and jersey != leaving))
  }

  position = @court.find(leaving) else panic("the player who leaves is on court")
  @court[position] = entering
  @players[entering].take_court(:substitute)
}

fn Player.take_court(edit self, role: Role) {
  if @role == :did_not_play { @role = role }
}

pub fn Team.add_points(edit self, shooter: Jersey, points: Int) {
  proved require @has_played(shooter)

  @players[shooter].points += points
  @score += points
}

// Adds `seconds` to the time of each player who is on court.
pub fn Team.add_time_on_court(edit self, seconds: Int) {
  proved require seconds >= 0
  claim @is_same_but_for_time(old self)
  claim @total_seconds() == (old self).total_seconds() + @court.size * seconds
  claim every jersey: Jersey {
    @seconds_of(jersey)
      == (old self).seconds_of(jersey) + if @court.has(jersey) { seconds } else { 0 }
  }

  for at, jersey in @court {
    invariant @total_seconds() == (old self).total_seconds() + at * seconds
    invariant every other: Jersey {
      @seconds_of(other)
        == (old self).seconds_of(other) + if @court[..at].has(other) { seconds } else { 0 }
    }

    @players[jersey].seconds += seconds
  }
}

// Adds `swing` to the plus-minus of each of `five`, who needn't be on court now.
pub fn Team.add_plus_minus(edit self, five: Five, swing: Int) {
  proved require every jersey in five { @has_played(jersey) }
  claim @total_plus_minus() == (old self).total_plus_minus() + 5 * swing
  claim every jersey: Jersey {
    @plus_minus_of(jersey)
      == (old self).plus_minus_of(jersey) + if five.has(jersey) { swing } else { 0 }
  }

  claim every jersey: Jersey { @points_of(jersey) == (old self).points_of(jersey) }
  claim @has_roster_of(old self) and @has_minutes_of(old self) and @has_fouls_of(old self)

  for at, jersey in five {
    invariant @total_plus_minus() == (old self).total_plus_minus() + at * swing
    invariant every other: Jersey {
      @plus_minus_of(other)
        == (old self).plus_minus_of(other) + if five[..at].has(other) { swing } else { 0 }
    }

    @players[jersey].plus_minus += swing
  }
}

// Charges a foul to a player, or to the team itself if there's no jersey.
pub fn Team.add_foul(edit self, fouler: Jersey?, kind: FoulKind) {
  claim @has_roster_of(old self) and @has_scoring_of(old self) and @has_minutes_of(old self)
  claim every jersey: Jersey {
    @fouls_of(jersey)
      == (old self).fouls_of(jersey) + if kind == :personal and fouler == jersey { 1 } else { 0 }
  }

  @edit_stats(fouler, stats => match kind {
    :personal => stats.personal_fouls += 1
    :technical => stats.technical_fouls += 1
  })
}

// Changes a player's statistics, or the team's own if there's no jersey.
pub fn Team.edit_stats(edit self, jersey: Jersey?, change: fn(edit Stats)) {
  claim @has_roster_of(old self) and @has_scoring_of(old self) and @has_minutes_of(old self)

  match jersey {
    some(number) => change(edit @players[number].stats)
    none => change(edit @own_stats)
  }
}
