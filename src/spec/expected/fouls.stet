// What an entry does to PF, the limit and the foul-outs.
part of expected

pub spec fn is_limit_right(before: Game, entry: Entry, after: Game) -> Bool {
  after.limit == if entry is :limit(fouls) { some(fouls) } else { before.limit }
}

// Only a personal foul adds to a player's PF.
pub spec fn are_fouls_right(before: Game, entry: Entry, after: Game) -> Bool {
  every player: PlayerId {
    fouls_of(after, player)
      == fouls_of(before, player) + if fouler(entry) == player { 1 } else { 0 }
  }
}

// Who commits a personal foul, if the entry is one.
spec fn fouler(entry: Entry) -> PlayerId? {
  if entry is :foul(foul) and foul.kind == :personal and foul.by.jersey is some(jersey) {
    PlayerId { side: foul.by.side, jersey }
  } else {
    none
  }
}

// The foul that takes a player to the limit adds them to the end of the list.
pub spec fn foul_outs_with(before: Game, entry: Entry) -> [FoulOut] {
  if fouler(entry) is some(player)
      and before.limit is some(limit)
      and fouls_of(before, player) + 1 == limit {
    added = FoulOut { player, period: period_of(before), have_minutes_stopped: false }
    before.foul_outs.in_order + [added]
  } else {
    before.foul_outs.in_order
  }
}

// The minutes of everyone on that list stop at a time or a `period`, or while free throws hold the
// clock. Nothing else about a foul-out ever changes.
spec fn are_foul_outs_right(before: Game, timed: TimedEntry, after: Game) -> Bool {
  outs = foul_outs_with(before, timed.entry)
  do_minutes_stop = after.clock is not none
    and (timed.time is not none or timed.entry is :period(_) or is_held(after))
  after.foul_outs.in_order.size == outs.size and every at, out in after.foul_outs.in_order {
    out.player == outs[at].player
      and out.period == outs[at].period
      and out.have_minutes_stopped == (outs[at].have_minutes_stopped or do_minutes_stop)
  }
}
