// What an entry does to names, rosters, lineups and roles.
part of expected

// Only an `=` names a team or adds a player, and nobody is ever taken off a roster.
pub spec fn are_rosters_right(before: Game, entry: Entry, after: Game) -> Bool {
  (every side: Side {
    team_of(after, side).name == team_name_after(before, entry, side)
  })
    and every player: PlayerId {
      is_listed(after, player)
        == (is_listed(before, player) or (entry is :player_name(added, _) and added == player))
    }
}

spec fn team_name_after(before: Game, entry: Entry, side: Side) -> Text? {
  if entry is :team_name(named, name) and named == side { name } else { team_of(before, side).name }
}

pub spec fn are_lineups_right(before: Game, entry: Entry, after: Game) -> Bool {
  every player: PlayerId {
    is_playing(after, player) == is_playing_after(before, entry, player)
  }
}

spec fn is_playing_after(before: Game, entry: Entry, player: PlayerId) -> Bool {
  match entry {
    :five(side, five) if side == player.side => five.has(player.jersey)
    :substitution(change) if change.side == player.side => player.jersey == change.entering
      or (is_playing(before, player) and player.jersey != change.leaving)
    else => is_playing(before, player)
  }
}

pub spec fn are_lineups_kept(before: Game, entry: Entry, after: Game) -> Bool {
  if entry is not :five(_, _) | :substitution(_) {
    after.home.court == before.home.court and after.away.court == before.away.court
  }
}

// A team's first five are its starters, and anyone else who is ever on court is a substitute.
pub spec fn are_roles_right(before: Game, entry: Entry, after: Game) -> Bool {
  every player: PlayerId {
    team = team_of(before, player.side)
    role = team_of(after, player.side).role_of(player.jersey)
    if team.has_played(player.jersey) or not is_playing_after(before, entry, player) {
      role == team.role_of(player.jersey)
    } else {
      role == if team.court.size == 0 { :starter } else { :substitute }
    }
  }
}
