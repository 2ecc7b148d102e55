// What each entry should do to a game, stated for the claims on `Game.apply`. None of this runs,
// and it shares no logic with the code that it checks.
import ./entry { Entry, PlayerId, Side }
import ./game { Court, Game }

pub spec fn points_of(game: Game, player: PlayerId) -> Int {
  team = if player.side == :home { game.home } else { game.away }
  team.points_of(player.jersey)
}

pub spec fn plus_minus_of(game: Game, player: PlayerId) -> Int {
  team = if player.side == :home { game.home } else { game.away }
  team.plus_minus_of(player.jersey)
}

pub spec fn is_playing(game: Game, player: PlayerId) -> Bool {
  team = if player.side == :home { game.home } else { game.away }
  team.court.has(player.jersey)
}

pub spec fn shooter(entry: Entry) -> PlayerId? {
  match entry {
    :shot(shot) => shot.shooter
    else => none
  }
}

spec fn points_scored(entry: Entry) -> Int {
  match entry {
    :shot(shot) if shot.is_made => if shot.kind == :two { 2 } else { 3 }
    else => 0
  }
}

pub spec fn points_gained(entry: Entry, player: PlayerId) -> Int {
  if shooter(entry) == player { points_scored(entry) } else { 0 }
}

// How a player's plus-minus changes when `scorer` scores, and the ten in `credited` answer for it.
pub spec fn swing(credited: Court, scorer: Side, points: Int, player: PlayerId) -> Int {
  five = if player.side == :home { credited.home } else { credited.away }
  if not five.has(player.jersey) { 0 } else if player.side == scorer { points } else { -points }
}

pub spec fn plus_minus_gained(before: Game, entry: Entry, player: PlayerId) -> Int {
  scorer = shooter(entry) else return 0
  if not is_playing(before, player) { return 0 }
  if scorer.side == player.side { points_scored(entry) } else { -points_scored(entry) }
}

pub spec fn is_playing_after(before: Game, entry: Entry, player: PlayerId) -> Bool {
  match entry {
    :five(side, five) if side == player.side => five.has(player.jersey)
    :substitution(change) if change.side == player.side => player.jersey == change.entering
      or (is_playing(before, player) and player.jersey != change.leaving)
    else => is_playing(before, player)
  }
}
