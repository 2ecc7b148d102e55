// What an entry does to points, plus-minus and each period's score.
part of expected

pub spec fn are_points_right(before: Game, entry: Entry, after: Game) -> Bool {
  every player: PlayerId {
    points_of(after, player) == points_of(before, player) + points_gained(entry, player)
  }
}

spec fn points_gained(entry: Entry, player: PlayerId) -> Int {
  if shooter(entry) == player { points_scored(entry) } else { 0 }
}

spec fn points_scored(entry: Entry) -> Int {
  match entry {
    :shot(shot) if shot.outcome is :made(_) => if shot.kind == :two { 2 } else { 3 }
    :free_throw(attempt) if attempt.is_made => 1
    else => 0
  }
}

pub spec fn is_plus_minus_right(before: Game, entry: Entry, after: Game) -> Bool {
  every player: PlayerId {
    plus_minus_of(after, player)
      == plus_minus_of(before, player) + plus_minus_gained(before, entry, player)
  }
}

spec fn plus_minus_gained(before: Game, entry: Entry, player: PlayerId) -> Int {
  match entry {
    :shot(shot) if is_playing(before, player) => if shot.shooter.side == player.side {
      points_scored(entry)
    } else {
      -points_scored(entry)
    }
    :free_throw(attempt) => {
      trip = next_trip(before, attempt.shooter.side, attempt.kind) else return 0
      swing(trip.court_at_foul, attempt.shooter.side, points_scored(entry), player)
    }
    else => 0
  }
}

// How a player's plus-minus changes when `scorer` scores, and the ten in `credited` answer for it.
pub spec fn swing(credited: Court, scorer: Side, points: Int, player: PlayerId) -> Int {
  if not is_among(credited, player) { return 0 }
  if player.side == scorer { points } else { -points }
}

// Only a `period` finishes one, and it records each team's points since the one before.
pub spec fn is_period_right(before: Game, entry: Entry, after: Game) -> Bool {
  every side: Side {
    team = team_of(before, side)
    team_of(after, side).finished_periods
      == if entry is :period(_) {
        team.finished_periods + [team.score - team.finished_periods.sum()]
      } else {
        team.finished_periods
      }
  }
}
