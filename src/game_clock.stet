// The game clock, which a scoresheet has only if it has a `clock` entry.
import ./entry { Timing }

pub data GameClock { timing: Timing }

pub fn GameClock.new(timing: Timing) -> GameClock { GameClock { timing } }
