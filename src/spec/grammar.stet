// How SHORTHAND.md writes each entry, stated for the claims on the parser. None of this runs, and
// it shares no logic with the code that it checks.
import ../entry {
  Award, Entry, Five, Foul, FoulLimit, FreeThrow, Jersey, Length, Party, PeriodCount, Shot, Side,
  Time, TimedEntry, Timing,
}
import ./terms { other }

// The words of a line, up to any comment.
pub spec fn words_of(line: [u8]) -> List<List<u8>> {
  line[..line.find('#') else line.size].word_list()
}

pub spec fn spells_timed(words: [List<u8>], timed: TimedEntry) -> Bool {
  match timed.time {
    some(time) => words.size > 0
      and is_time(words[0], time)
      and spells(words[1..], timed.entry)
      and timed.entry is not :clock(_)
        | :limit(_)
        | :team_name(_, _)
        | :player_name(_, _)
        | :period(_)
    none => spells(words, timed.entry) and timed.entry is not :end
  }
}

pub spec fn spells(words: [List<u8>], entry: Entry) -> Bool {
  if entry is :end { return words.size == 1 and is_code(words[0], "end") }
  words.size >= 2 and match entry {
    :clock(timing) => is_code(words[0], "clock") and lists_timing(words[1..], timing)
    :limit(fouls) => words.size == 2
      and is_code(words[0], "limit")
      and words[1].size == 1
      and is_number(words[1], fouls)
    :five(side, five) => is_code(words[0], "five") and lists_five(words[1..], side, five)
    :period(number) =>
      words.size == 2 and is_code(words[0], "period") and is_number(words[1], number)
    else => spells_coded(words[0], words[1], words[2..], entry)
  }
}

pub spec fn lists_timing(words: [List<u8>], timing: Timing) -> Bool {
  words.size == 3
    and words[0].size == 1
    and is_number(words[0], timing.regular_periods)
    and is_time(words[1], timing.period_length)
    and is_time(words[2], timing.overtime_length)
}

pub spec fn lists_five(words: [List<u8>], side: Side, five: Five) -> Bool {
  words.size == 5 and every at, jersey in five { is_player(words[at], side, jersey) }
}

pub spec fn spells_coded(subject: [u8], code: [u8], details: [List<u8>], entry: Entry) -> Bool {
  match entry {
    :team_name(side, name) =>
      is_team(subject, side) and is_code(code, "=") and is_name(details, name)
    :player_name(player, name) => is_player(subject, player.side, player.jersey)
      and is_code(code, "=")
      and is_name(details, name)
    :substitution(change) => is_player(subject, change.side, change.entering)
      and is_code(code, "for")
      and is_just(details, change.side, change.leaving)
    :shot(shot) =>
      is_player(subject, shot.shooter.side, shot.shooter.jersey) and is_shot(code, details, shot)
    :rebound(by) => is_party(subject, by) and is_code(code, "reb") and details.size == 0
    :turnover(turnover) => is_party(subject, turnover.by)
      and is_code(code, "to")
      and is_just(details, other(turnover.by.side), turnover.steal)
    :foul(foul) =>
      is_party(subject, foul.by) and is_foul(code, foul) and is_award(details, foul.award)
    :free_throw(attempt) => is_player(subject, attempt.shooter.side, attempt.shooter.jersey)
      and is_free_throw(code, attempt)
      and details.size == 0
    :forfeit(side, kind) => is_team(subject, side)
      and is_code(code, if kind == :personal { "ftx" } else { "tfx" })
      and details.size == 0
    :clock(_) | :limit(_) | :five(_, _) | :period(_) | :end => false
  }
}

spec fn is_name(words: [List<u8>], name: Str) -> Bool { words.size > 0 and name == words.join(" ") }

spec fn is_shot(code: [u8], details: [List<u8>], shot: Shot) -> Bool {
  match shot.outcome {
    :made(assist) => is_code(code, if shot.kind == :two { "2+" } else { "3+" })
      and is_just(details, shot.shooter.side, assist)
      and assist != shot.shooter.jersey
    :missed(block) => is_code(code, if shot.kind == :two { "2-" } else { "3-" })
      and is_just(details, other(shot.shooter.side), block)
  }
}

spec fn is_foul(code: [u8], foul: Foul) -> Bool {
  match foul.kind {
    :personal => is_code(code, "foul") and foul.by.jersey is not none
    :technical => is_code(code, "tech") and foul.award != :one_and_one
  }
}

spec fn is_award(details: [List<u8>], award: Award) -> Bool {
  match award {
    :nothing => details.size == 0
    :one => details.size == 1 and details[0] == "1"
    :two => details.size == 1 and details[0] == "2"
    :three => details.size == 1 and details[0] == "3"
    :one_and_one => details.size == 1 and details[0] == "1+1"
  }
}

spec fn is_free_throw(code: [u8], attempt: FreeThrow) -> Bool {
  match attempt.kind {
    :personal => is_code(code, if attempt.is_made { "ft+" } else { "ft-" })
    :technical => is_code(code, if attempt.is_made { "tf+" } else { "tf-" })
  }
}

// Whether the details are just this player, or nothing if there's none.
spec fn is_just(details: [List<u8>], side: Side, named: Jersey?) -> Bool {
  match named {
    some(jersey) => details.size == 1 and is_player(details[0], side, jersey)
    none => details.size == 0
  }
}

pub spec fn is_party(word: [u8], party: Party) -> Bool {
  match party.jersey {
    some(jersey) => is_player(word, party.side, jersey)
    none => is_team(word, party.side)
  }
}

pub spec fn is_player(word: [u8], side: Side, jersey: [u8]) -> Bool {
  2 <= word.size <= 3
    and is_team(word[..1], side)
    and word[1..] == jersey
    and every digit in jersey { '0' <= digit <= '9' }
}

pub spec fn is_team(word: [u8], side: Side) -> Bool {
  if side == :home { word == "H" or word == "h" } else { word == "A" or word == "a" }
}

// One or two digits, a colon, and two digits from 00 to 59.
pub spec fn is_time(word: [u8], seconds: Int) -> Bool {
  colon = word.size - 3
  1 <= colon <= 2
    and is_number(word[..colon], seconds / 60)
    and word[colon] == ':'
    and is_number(word[colon + 1..], seconds % 60)
}

spec fn is_number(word: [u8], number: Int) -> Bool {
  word.size > 0
    and (every digit in word { '0' <= digit <= '9' })
    and value_of_digits(word, 10) == number
}

spec fn is_code(word: [u8], code: Str) -> Bool { word.lower_ascii() == code }

// The claims on the parser cover every Entry, so its types mustn't leave out a jersey or a lineup.
claim every digits: Text {
  (Jersey.of(digits) is not none)
    == (1 <= digits.size <= 2 and every digit in digits.bytes { '0' <= digit <= '9' })
}

claim every jerseys: List<Jersey> {
  (Five.of(jerseys) is not none)
    == (jerseys.size == 5 and every at, jersey in jerseys { not jerseys[..at].has(jersey) })
}

// Nor a time, a length, a number of periods or a limit.
claim every number: Int {
  (Time.of(number) is not none) == (0 <= number <= 99 * 60 + 59)
    and (Length.of(number) is not none) == (1 <= number <= 99 * 60 + 59)
    and (PeriodCount.of(number) is not none) == (1 <= number <= 9)
    and (FoulLimit.of(number) is not none) == (1 <= number <= 9)
}
