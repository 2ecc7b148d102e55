// The state of a game, and how each entry changes it.
import ./entry { Entry, Five, Jersey, PlayerId, Shot, Side }
import ./expected
import ./referee
import ./team { Team }

// The ten players who are on court at some moment.
pub data Court { home: Five, away: Five }

pub type Game { pub readonly home: Team, pub readonly away: Team }
  claim @home.total_plus_minus() == 5 * (@home.score - @away.score)
  claim @away.total_plus_minus() == 5 * (@away.score - @home.score)

pub fn Game.new() -> Game { Game { home: Team(), away: Team() } }

pub fn Game.team(self, side: Side) -> read Team {
  if side == :home { @home } else { @away }
}

// This is private, since an edit to one team could unbalance the plus-minus.
fn Game.editable_team(self, side: Side) -> edit Team {
  if side == :home { @home } else { @away }
}

// Fails with a `referee.Impossible` if the entry couldn't have happened.
pub fn Game.apply(edit self, entry: Entry) {
  claim if succeeds {
    every player: PlayerId {
      expected.points_of(self, player)
        == expected.points_of(old self, player) + expected.points_gained(entry, player)
    }
  }

  claim if succeeds {
    every player: PlayerId {
      expected.plus_minus_of(self, player)
        == expected.plus_minus_of(old self, player)
          + expected.plus_minus_gained(old self, entry, player)
    }
  }

  claim if succeeds {
    every player: PlayerId {
      expected.is_playing(self, player) == expected.is_playing_after(old self, entry, player)
    }
  }

  // Nobody shoots from the bench.
  claim if expected.shooter(entry) is some(shooter) and not expected.is_playing(old self, shooter) {
    fails
  }

  referee.check(self, entry)
  match entry {
    :team_name(side, name) => @editable_team(side).set_name(name)
    :player_name(player, name) => @editable_team(player.side).add_player(player.jersey, name)
    :five(side, five) => @editable_team(side).set_five(five)
    :substitution(change) => @editable_team(change.side).substitute(change.entering, change.leaving)
    :shot(shot) => @record_shot(shot)
  }
}

fn Game.record_shot(edit self, shot: Shot) {
  @editable_team(shot.shooter.side).edit_stats(shot.shooter.jersey, stats => {
    stats.field_goals.record(shot.is_made)
    if shot.kind == :three { stats.threes.record(shot.is_made) }
  })

  if shot.is_made {
    @score(shot.shooter, if shot.kind == :three { 3 } else { 2 }, @court())
  }
}

fn Game.court(self) -> Court { Court { home: @home.court, away: @away.court } }

// Gives the points to the shooter, and their plus-minus to the ten players in `credited`.
fn Game.score(edit self, shooter: PlayerId, points: Int, credited: Court) {
  proved require every jersey in credited.home { @home.players.has(jersey) }
  proved require every jersey in credited.away { @away.players.has(jersey) }
  claim every player: PlayerId {
    expected.points_of(self, player)
      == expected.points_of(old self, player) + if player == shooter { points } else { 0 }
  }

  claim every player: PlayerId {
    expected.plus_minus_of(self, player)
      == expected.plus_minus_of(old self, player)
        + expected.swing(credited, shooter.side, points, player)
  }

  home_swing = if shooter.side == :home { points } else { -points }
  @editable_team(shooter.side).add_points(shooter.jersey, points)
  @home.add_plus_minus(credited.home, home_swing)
  @away.add_plus_minus(credited.away, -home_swing)
}
