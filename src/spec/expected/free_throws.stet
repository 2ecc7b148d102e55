// What an entry does to the free throws that are owed.
part of expected

// Only fouls and free throws change what's owed. In particular, a change of lineup doesn't change
// who is remembered as being on court at a foul.
pub spec fn is_owed_after(before: Game, entry: Entry, line: Int, owed: Owed) -> Bool {
  match entry {
    :foul(foul) => is_owed_after_foul(before, foul, line, owed)
    :free_throw(attempt) => is_owed_after_attempt(before, attempt, owed)
    :forfeit(side, kind) => is_owed_after_free_throw(before, side, kind, false, none, owed)
    else => identical(owed, before.owed)
  }
}

// A foul that awards free throws adds a trip for the other team, with the ten who are on court.
spec fn is_owed_after_foul(before: Game, foul: Foul, line: Int, owed: Owed) -> Bool {
  if foul.award == :nothing { return identical(owed, before.owed) }
  side = other(foul.by.side)
  queue = trips(owed, side, foul.kind)
  added = queue.last() else return false
  queue == trips(before.owed, side, foul.kind) + [added]
    and are_other_queues_kept(before.owed, owed, side, foul.kind)
    and added.foul_line == line
    and added.court_at_foul.home == before.home.court
    and added.court_at_foul.away == before.away.court
    and added.left == free_throws_in(foul.award)
    and added.ends_on_miss == (foul.award == :one_and_one)
    and added.last_shooter is none
}

spec fn free_throws_in(award: Award) -> Int {
  match award {
    :nothing => 0
    :one => 1
    :two | :one_and_one => 2
    :three => 3
  }
}

pub spec fn is_owed_after_attempt(before: Game, attempt: FreeThrow, owed: Owed) -> Bool {
  by = attempt.shooter
  is_owed_after_free_throw(before, by.side, attempt.kind, attempt.is_made, by.jersey, owed)
}

// A free throw uses up one of its own trip's, and leaves the other trips alone.
pub spec fn is_owed_after_free_throw(
  before: Game,
  side: Side,
  kind: FoulKind,
  is_made: Bool,
  shot_by: Jersey?,
  owed: Owed,
) -> Bool {
  trip = next_trip(before, side, kind) else return false
  if not are_other_queues_kept(before.owed, owed, side, kind) { return false }
  queue = trips(owed, side, kind)
  behind = trips(before.owed, side, kind)[1..]
  if trip.left == 1 or (trip.ends_on_miss and not is_made) { return queue == behind }

  rest = queue.first() else return false
  queue == [rest] + behind
    and rest.foul_line == trip.foul_line
    and rest.court_at_foul == trip.court_at_foul
    and rest.left == trip.left - 1
    and not rest.ends_on_miss
    and rest.last_shooter == if shot_by is none { trip.last_shooter } else { shot_by }
}

spec fn are_other_queues_kept(before: Owed, after: Owed, side: Side, kind: FoulKind) -> Bool {
  every other_side: Side {
    every other_kind: FoulKind {
      if other_side != side or other_kind != kind {
        trips(after, other_side, other_kind) == trips(before, other_side, other_kind)
      }
    }
  }
}
