// Reads one line of the shorthand that SHORTHAND.md defines. Whether the entry could have happened
// is for the game to decide.
import ./entry {
  Award, Entry, FieldGoal, Five, Foul, FoulKind, FreeThrow, Jersey, Length, Outcome, Party,
  PlayerId, Shot, Side, Substitution, Time, TimedEntry, Timing, Turnover,
}
import ./spec/grammar

// Why a line isn't shorthand.
pub data Unreadable { message: Text }

// Every message quotes the sheet's words with this. A character outside ASCII may be invisible, or
// look like another, so the first is also given by its code point.
fn quoted(word: Str) -> Text {
  for char in word.chars {
    if Int(char) > 127 {
      return "\"{word}\" (which contains U+{Int(char).hex(4).upper_ascii()})"
    }
  }

  "\"{word}\""
}

// Returns none for a line that's blank or only a comment.
pub fn parse(line: [u8]) -> TimedEntry? {
  spec written = grammar.words_of(line)
  claim (succeeds and result is none) == (is_utf8(line) and written.size == 0)
  claim if succeeds and result is some(timed) {
    is_utf8(line) and grammar.spells_timed(written, timed)
  }

  claim every timed: TimedEntry {
    if is_utf8(line) and grammar.spells_timed(written, timed) { succeeds and result == timed }
  }

  text = line.utf8() else fail Unreadable { message: "the line isn't UTF-8" }
  (before_comment, _) = text.cut('#')
  words = before_comment.words().list()
  [first, ..] = words else return none
  if looks_like_time(first) { return parse_timed(words) }
  entry = parse_entry(words)
  if entry is :end {
    fail Unreadable { message: "expected a time before {quoted(first)}" }
  }

  TimedEntry { time: none, entry }
}

fn looks_like_time(word: Str) -> Bool { word.has(':') and word[0].is_digit() }

fn parse_timed(words: [Str]) -> TimedEntry {
  require not words.is_empty()

  time = parse_time(words[0])
  if words.size == 1 {
    fail Unreadable { message: "expected an entry after {quoted(words[0])}" }
  }

  entry = parse_entry(words[1..])
  match entry {
    :clock(_) | :team_name(_, _) | :player_name(_, _) | :period(_) => fail Unreadable {
      message: "a name, a period or the clock entry takes no time",
    }
    :limit(_) => fail Unreadable { message: "the limit takes no time" }
    else => TimedEntry { time, entry }
  }
}

fn parse_entry(words: [Str]) -> Entry {
  require not words.is_empty()
  claim if succeeds { grammar.spells(words, result) }
  claim every entry: Entry {
    if grammar.spells(words, entry) { succeeds and result == entry }
  }

  first = words[0]
  if first.equals_no_case_ascii("clock") { return parse_clock(words[1..]) }
  if first.equals_no_case_ascii("limit") { return parse_limit(words[1..]) }
  if first.equals_no_case_ascii("five") { return parse_five(words[1..]) }
  if first.equals_no_case_ascii("period") { return parse_period(words[1..]) }
  if first.equals_no_case_ascii("end") {
    expect_no_more(words[1..])
    return :end
  }

  code = words.get(1) else {
    expect_subject(first)
    fail Unreadable { message: "expected a code after {quoted(first)}" }
  }

  parse_coded(first, code, words[2..])
}

// Most entries are a team or a player, then a code, and then any details.
fn parse_coded(subject: Str, code: Str, details: [Str]) -> Entry {
  claim if succeeds { grammar.spells_coded(subject, code, details, result) }
  claim every entry: Entry {
    if grammar.spells_coded(subject, code, details, entry) { succeeds and result == entry }
  }

  match code.lower_ascii() {
    "=" => parse_name(subject, details)
    "for" => parse_substitution(subject, details)
    "2+" => parse_shot(subject, :two, true, details)
    "2-" => parse_shot(subject, :two, false, details)
    "3+" => parse_shot(subject, :three, true, details)
    "3-" => parse_shot(subject, :three, false, details)
    "reb" => parse_rebound(subject, details)
    "to" => parse_turnover(subject, details)
    "foul" => parse_foul(parse_player(subject).party(), :personal, details)
    "tech" => parse_foul(parse_party(subject), :technical, details)
    "ft+" => parse_free_throw(subject, :personal, true, details)
    "ft-" => parse_free_throw(subject, :personal, false, details)
    "tf+" => parse_free_throw(subject, :technical, true, details)
    "tf-" => parse_free_throw(subject, :technical, false, details)
    "ftx" => parse_forfeit(subject, :personal, details)
    "tfx" => parse_forfeit(subject, :technical, details)
    else => {
      expect_subject(subject)
      fail Unreadable { message: "{quoted(code)} isn't a code" }
    }
  }
}

// A missing or unknown code is only to blame if it comes after a team or a player.
fn expect_subject(word: Str) {
  if to_side(word) is none and to_player(word) is none {
    fail Unreadable { message: "{quoted(word)} can't begin an entry" }
  }
}

fn parse_name(subject: Str, words: [Str]) -> Entry {
  party = parse_party(subject)
  if words.is_empty() { fail Unreadable { message: "expected a name after \"=\"" } }
  name = words.join(" ")
  if party.player() is some(player) {
    :player_name(player, name)
  } else {
    :team_name(party.side, name)
  }
}

fn parse_five(words: [Str]) -> Entry {
  claim if succeeds {
    result is :five(side, five) and grammar.lists_five(words, side, five)
  }

  claim every side: Side {
    every five: Five {
      if grammar.lists_five(words, side, five) { succeeds and result == :five(side, five) }
    }
  }

  if words.size != 5 {
    fail Unreadable { message: "expected 5 players, but found {words.size}" }
  }

  first = parse_player(words[0])
  jerseys = words.map(word => parse_teammate(word, first))
  five = Five.of(jerseys) else fail Unreadable { message: "a player is listed twice" }
  :five(first.side, five)
}

fn parse_clock(details: [Str]) -> Entry {
  [count, period, overtime] = details else fail Unreadable {
    message: "expected the number of periods and two lengths, as in \"clock 4 8:00 4:00\"",
  }

  regular_periods = to_count(count)
    else fail Unreadable { message: "expected 1 to 9 periods, not {quoted(count)}" }

  :clock(Timing {
    regular_periods,
    period_length: parse_length(period),
    overtime_length: parse_length(overtime),
  })
}

fn parse_length(word: Str) -> Length {
  Length.of(parse_time(word)) else fail Unreadable { message: "a length has to be above 0:00" }
}

fn parse_limit(details: [Str]) -> Entry {
  if optional_detail(details) is some(word) and to_count(word) is some(fouls) {
    return :limit(fouls)
  }

  fail Unreadable { message: "expected a limit of 1 to 9 fouls" }
}

fn parse_period(details: [Str]) -> Entry {
  if optional_detail(details) is some(word) and word.parse_digits(10) is some(number) {
    return :period(number)
  }

  fail Unreadable { message: "expected the period's number" }
}

fn parse_substitution(subject: Str, details: [Str]) -> Entry {
  entering = parse_player(subject)
  word = optional_detail(details) else fail Unreadable { message: "expected the player who leaves" }
  leaving = parse_teammate(word, entering)
  :substitution(Substitution { side: entering.side, entering: entering.jersey, leaving })
}

fn parse_shot(subject: Str, kind: FieldGoal, is_made: Bool, details: [Str]) -> Entry {
  shooter = parse_player(subject)
  outcome: Outcome = if is_made {
    :made(parse_assist(details, shooter))
  } else {
    :missed(parse_defender(details, shooter.side))
  }

  :shot(Shot { shooter, kind, outcome })
}

fn parse_rebound(subject: Str, details: [Str]) -> Entry {
  by = parse_party(subject)
  expect_no_more(details)
  :rebound(by)
}

fn parse_turnover(subject: Str, details: [Str]) -> Entry {
  by = parse_party(subject)
  :turnover(Turnover { by, steal: parse_defender(details, by.side) })
}

fn parse_assist(details: [Str], shooter: PlayerId) -> Jersey? {
  passer = parse_teammate(try optional_detail(details), shooter)
  if passer == shooter.jersey {
    fail Unreadable { message: "{shooter} can't assist their own basket" }
  }

  passer
}

// Reads who made the block or the steal, if anyone did.
fn parse_defender(details: [Str], offense: Side) -> Jersey? {
  defender = parse_player(try optional_detail(details))
  if defender.side == offense {
    fail Unreadable { message: "a block or a steal is by an opponent, not by {defender}" }
  }

  defender.jersey
}

fn parse_foul(by: Party, kind: FoulKind, details: [Str]) -> Entry {
  :foul(Foul { by, kind, award: parse_award(kind, details) })
}

fn parse_award(kind: FoulKind, details: [Str]) -> Award {
  word = optional_detail(details) else return :nothing
  match word {
    "1" => :one
    "2" => :two
    "3" => :three
    "1+1" if kind == :personal => :one_and_one
    "1+1" => fail Unreadable { message: "a technical foul can't award a one-and-one" }
    else => {
      counts = if kind == :personal { "1, 2, 3 or 1+1" } else { "1, 2 or 3" }
      fail Unreadable { message: "expected {counts} free throws, not {quoted(word)}" }
    }
  }
}

fn parse_free_throw(subject: Str, kind: FoulKind, is_made: Bool, details: [Str]) -> Entry {
  shooter = parse_player(subject)
  expect_no_more(details)
  :free_throw(FreeThrow { shooter, kind, is_made })
}

fn parse_forfeit(subject: Str, kind: FoulKind, details: [Str]) -> Entry {
  side = to_side(subject) else fail Unreadable { message: "expected H or A, not {quoted(subject)}" }
  expect_no_more(details)
  :forfeit(side, kind)
}

fn optional_detail(details: [Str]) -> Str? {
  [detail, ..] = details else return none
  expect_no_more(details[1..])
  detail
}

fn expect_no_more(words: [Str]) {
  if words is [extra, ..] { fail Unreadable { message: "unexpected {quoted(extra)}" } }
}

fn parse_teammate(word: Str, of: PlayerId) -> Jersey {
  player = parse_player(word)
  if player.side != of.side {
    fail Unreadable { message: "{player} isn't a teammate of {of}" }
  }

  player.jersey
}

fn parse_party(word: Str) -> Party {
  if to_side(word) is some(side) { return Party { side, jersey: none } }
  if to_player(word) is some(player) { return player.party() }
  fail Unreadable { message: "expected H, A or a player such as H4, not {quoted(word)}" }
}

fn parse_player(word: Str) -> PlayerId {
  to_player(word)
    else fail Unreadable { message: "expected a player such as H4, not {quoted(word)}" }
}

fn parse_time(word: Str) -> Time {
  to_time(word) else fail Unreadable { message: "expected a time such as 5:32, not {quoted(word)}" }
}

fn to_time(word: Str) -> Time? {
  claim every time: Time { (result == time) == grammar.is_time(word, time) }

  (before_colon, some(after_colon)) = word.cut(':') else return none
  if before_colon.size > 2 or after_colon.size != 2 { return none }
  minutes = try before_colon.parse_digits(10)
  seconds = try after_colon.parse_digits(10)
  if seconds < 60 { Time.of(minutes * 60 + seconds) } else { none }
}

// A number of periods or of fouls is written as one digit.
type Count = Int where 1 <= it <= 9

fn to_count(word: Str) -> Count? {
  if word.size == 1 { Count.of(try word.parse_digits(10)) } else { none }
}

fn to_player(word: Str) -> PlayerId? {
  claim every player: PlayerId {
    (result == player) == grammar.is_player(word, player.side, player.jersey)
  }

  side = try to_side(word.first_bytes(1))
  PlayerId { side, jersey: try Jersey.of(word[1..]) }
}

fn to_side(word: Str) -> Side? {
  claim every side: Side { (result == side) == grammar.is_team(word, side) }

  Side.all.first_where(side => word.equals_no_case_ascii(side.letter))
}
