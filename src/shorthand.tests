const h4 = PlayerId { side: :home, jersey: "4" }

fn complaint(line: [u8]) -> Text {
  _ = parse(line) catch e { return e.message }
  "no complaint"
}

// The entry on a line that has no time.
fn untimed(line: Str) -> Entry {
  timed = parse(line) else panic("the line has an entry")
  expect timed.time is none
  timed.entry
}

test "blank lines and comments hold no entry" {
  expect parse(each("", " \t", "# H4 2+", "  #")) is none
}

test "case, spacing and comments don't change an entry" {
  expect parse(each("h4 2+", "  H4\t 2+  ", "H4 2+# layup")) == parse("H4 2+")
  expect parse("h12 FOR h4") == parse("H12 for H4")
  expect parse("FIVE a1 a2 a3 a4 a5") == parse("five A1 A2 A3 A4 A5")
}

test "names" {
  expect untimed("a = Ridge  Owls # visitors") == Entry.team_name(:away, "Ridge Owls")
  expect untimed("H4 = Zoë Okafor") == Entry.player_name(h4, "Zoë Okafor")
  expect complaint("H4 =") == "expected a name after \"=\""
}

test "lineups" {
  expect untimed("five A0 A00 A7 A07 A99") == Entry.five(:away, ["0", "00", "7", "07", "99"])
  expect complaint("five") == "expected 5 players, but found 0"
  expect complaint("five H1 H2 H3 H4 H5 H6") == "expected 5 players, but found 6"
  expect complaint("five H1 H2 H3 H4 H1") == "a player is listed twice"
  expect complaint("five H1 H2 H3 H4 A5") == "A5 isn't a teammate of H1"
}

test "substitutions" {
  expect untimed("H12 for H4")
    == Entry.substitution(Substitution { side: :home, entering: "12", leaving: "4" })
  expect complaint("H12 for") == "expected the player who leaves"
  expect complaint("H12 for A4") == "A4 isn't a teammate of H12"
  expect complaint("H12 for H4 H5") == "unexpected \"H5\""
}

test "periods" {
  expect untimed(each("Period 2", "period 02")) == Entry.period(2)
  expect complaint("period {each("", "two", "-2", "99999999999999999999")}")
    == "expected the period's number"
  expect complaint("period 2 3") == "unexpected \"3\""
}

test "the clock" {
  expect untimed(each("clock 4 8:00 4:30", "CLOCK 4 08:00 04:30"))
    == Entry.clock(Timing { regular_periods: 4, period_length: 480, overtime_length: 270 })
  expect untimed("clock 9 99:59 0:01")
    == Entry.clock(Timing { regular_periods: 9, period_length: 5999, overtime_length: 1 })
  expect complaint("clock {each("", "4 8:00", "4 8:00 4:00 4:00")}")
    == "expected the number of periods and two lengths, as in \"clock 4 8:00 4:00\""
  expect complaint("clock 4 {each("0:00 4:00", "8:00 00:00")}") == "a length has to be above 0:00"
}

test "the number of periods is one digit, from 1 to 9" {
  count = each("0", "10", "04", "+4", "x")
  expect complaint("clock {count} 8:00 4:00") == "expected 1 to 9 periods, not \"{count}\""
}

test "the limit is one digit, from 1 to 9, and takes no time" {
  expect untimed(each("limit 1", "LIMIT 1")) == Entry.limit(1)
  expect untimed("limit 9") == Entry.limit(9)
  expect complaint("limit {each("", "0", "10", "05", "+5", "x")}")
    == "expected a limit of 1 to 9 fouls"
  expect complaint("limit 5 6") == "unexpected \"6\""
  expect complaint("5:32 limit 5") == "the limit takes no time"
}

test "a time is one or two digits, a colon, and two digits up to 59" {
  word = each("8", "8:", ":30", "8:0", "8:000", "8:60", "100:00", "+8:00", "8:-1", "8.00", "1:2:3")
  expect complaint("clock 4 {word} 4:00") == "expected a time such as 5:32, not \"{word}\""
}

test "an entry may begin with a time" {
  entry = each("H12 for H4", "five A1 A2 A3 A4 A5", "H7 3+", "H reb", "A to", "A1 foul 2", "H ftx")
  expect parse("5:32 {entry}") == TimedEntry { time: 332, entry: untimed(entry) }
  expect parse(" 00:00\t{entry}") == TimedEntry { time: 0, entry: untimed(entry) }
}

test "a time has to be well formed, and be followed by an entry that takes one" {
  expect complaint("5:60 H4 2+") == "expected a time such as 5:32, not \"5:60\""
  expect complaint(each("5:32", "5:32 # timeout")) == "expected an entry after \"5:32\""
  expect complaint("5:32 5:32 H4 2+") == "\"5:32\" can't begin an entry"
  expect complaint("5:32 H4 2+ H4") == "H4 can't assist their own basket"
  expect complaint("5:32 {each("H = Hawks", "H4 = Ada", "period 2", "clock 4 8:00 4:00")}")
    == "a name, a period or the clock entry takes no time"
}

test "a colon in a player or a name isn't taken for a time" {
  expect complaint("H4: 2+") == "expected a player such as H4, not \"H4:\""
  expect untimed("H = 5:32 Express") == Entry.team_name(:home, "5:32 Express")
}

test "an end needs its time" {
  expect parse(each("2:10 end", "2:10 END # the lights failed"))
    == TimedEntry { time: 130, entry: :end }
  expect complaint("end") == "expected a time before \"end\""
  expect complaint("2:10 end now") == "unexpected \"now\""
}

test "shots" {
  expect untimed("H4 2+") == Entry.shot(Shot { shooter: h4, kind: :two, outcome: :made(none) })
  expect untimed("H4 2-") == Entry.shot(Shot { shooter: h4, kind: :two, outcome: :missed(none) })
  expect untimed("H4 3+") == Entry.shot(Shot { shooter: h4, kind: :three, outcome: :made(none) })
  expect untimed("H4 3-") == Entry.shot(Shot { shooter: h4, kind: :three, outcome: :missed(none) })
}

test "assists and blocks" {
  expect untimed("H4 2+ H7") == Entry.shot(Shot { shooter: h4, kind: :two, outcome: :made("7") })
  expect untimed("H4 3- A4")
    == Entry.shot(Shot { shooter: h4, kind: :three, outcome: :missed("4") })
  expect complaint("H4 2+ H4") == "H4 can't assist their own basket"
  expect complaint("H4 2+ A7") == "A7 isn't a teammate of H4"
  expect complaint("H4 2- H7") == "a block or a steal is by an opponent, not by H7"
  expect complaint("H4 2+ H7 H11") == "unexpected \"H11\""
}

test "rebounds" {
  expect untimed("H4 reb") == Entry.rebound(h4.party())
  expect untimed("A reb") == Entry.rebound(Party { side: :away, jersey: none })
  expect complaint("H4 reb 2") == "unexpected \"2\""
}

test "turnovers and steals" {
  expect untimed("H4 to A10") == Entry.turnover(Turnover { by: h4.party(), steal: "10" })
  expect untimed("H to")
    == Entry.turnover(Turnover { by: Party { side: :home, jersey: none }, steal: none })
  expect complaint("H4 to H7") == "a block or a steal is by an opponent, not by H7"
}

test "fouls" {
  expect untimed("H4 foul") == Entry.foul(Foul { by: h4.party(), kind: :personal, award: :nothing })
  expect untimed("H4 foul 1") == Entry.foul(Foul { by: h4.party(), kind: :personal, award: :one })
  expect untimed("H4 foul 2") == Entry.foul(Foul { by: h4.party(), kind: :personal, award: :two })
  expect untimed("H4 foul 3") == Entry.foul(Foul { by: h4.party(), kind: :personal, award: :three })
  count = each("0", "4", "02", "A5")
  expect complaint("H4 foul {count}") == "expected 1, 2, 3 or 1+1 free throws, not \"{count}\""
}

test "free throws" {
  expect untimed("H4 ft+")
    == Entry.free_throw(FreeThrow { shooter: h4, kind: :personal, is_made: true })
  expect untimed("H4 FT-")
    == Entry.free_throw(FreeThrow { shooter: h4, kind: :personal, is_made: false })
  expect complaint("H4 ft+ ft+") == "unexpected \"ft+\""
}

test "technical fouls and their free throws" {
  coach = Party { side: :away, jersey: none }
  expect untimed("H4 tech")
    == Entry.foul(Foul { by: h4.party(), kind: :technical, award: :nothing })
  expect untimed("A tech 2") == Entry.foul(Foul { by: coach, kind: :technical, award: :two })
  expect untimed("H4 tf+")
    == Entry.free_throw(FreeThrow { shooter: h4, kind: :technical, is_made: true })
  expect untimed("H4 tf-")
    == Entry.free_throw(FreeThrow { shooter: h4, kind: :technical, is_made: false })
  expect complaint("A foul") == "expected a player such as H4, not \"A\""
}

test "a technical foul's wrong count isn't answered by offering a one-and-one" {
  expect complaint("H4 tech 4") == "expected 1, 2 or 3 free throws, not \"4\""
}

test "a misspelled team isn't answered by asking only for a player" {
  expect complaint("Home {each("= Hawks", "reb", "to", "tech")}")
    == "expected H, A or a player such as H4, not \"Home\""
}

test "one-and-ones and forfeits" {
  expect untimed("H4 foul 1+1")
    == Entry.foul(Foul { by: h4.party(), kind: :personal, award: :one_and_one })
  expect complaint("H4 tech 1+1") == "a technical foul can't award a one-and-one"
  expect untimed("H ftx") == Entry.forfeit(:home, :personal)
  expect untimed("A tfx") == Entry.forfeit(:away, :technical)
  expect complaint("H4 ftx") == "expected H or A, not \"H4\""
  expect complaint("H ftx 2") == "unexpected \"2\""
}

test "a player is a team's letter and one or two digits" {
  word = each("H", "4", "X4", "H100", "H-4", "H+4", "H4x", "é4", "Hé")
  note = if word.contains("é") { " (which contains U+00E9)" } else { "" }
  expect complaint("{word} 2+") == "expected a player such as H4, not \"{word}\"{note}"
}

test "anything else is a mistake" {
  expect complaint("H4") == "expected a code after \"H4\""
  expect complaint("H4 4+") == "\"4+\" isn't a code"
  expect complaint([0xff]) == "the line isn't UTF-8"
}

// Each has a _ where a team, a player or a number of free throws goes. Messages show how a player
// is written by the example H4, so any player there is one of the home team.
const lines_with_a_gap: List<Text> = [
  "_ = Name", "_ for H7", "_ 2+", "_ 2-", "_ 3+", "_ 3-", "_ reb", "_ to", "_ foul", "_ tech",
  "_ ft+", "_ ft-", "_ tf+", "_ tf-", "_ ftx", "_ tfx", "five _ H1 H2 H3 H5", "five H1 H2 H3 H5 _",
  "H7 for _", "H7 2+ _", "A7 2- _", "A7 to _", "H7 foul _", "H7 tech _",
]

test "a complaint about a word offers exactly what could be written in its place" {
  line = each(lines_with_a_gap)
  word = each("H", "A", "H4", "1", "2", "3", "4", "1+1")
  is_offered = complaint(line.replace("_", "?")).replace(",", "").words().has(word)
  is_readable = complaint(line.replace("_", word)) == "no complaint"
  expect is_offered == is_readable
}

fn quoted_words(message: Str) -> List<Text> {
  parts = message.split('"').list()
  List.filled_by(parts.size / 2, index => Text(parts[2 * index + 1]))
}

// These are near misses of each word that can begin an entry, and words that belong later in one.
const wrong_starts: List<Text> = [
  "532", "5.32", ":32", "5:60", "clok", "limits", "5", "peroid", "end.", "Home", "X", "X4", "H100",
  "H4:", "Hé", "=", "for", "2+",
]

test "a first word that can't begin an entry is the only one blamed, whatever follows it" {
  time = each("", "5:32")
  for first in wrong_starts {
    for line in lines_with_a_gap {
      rest = line.replace("_", "").words().list()
      for count in 0..=rest.size {
        expect quoted_words(complaint("{time} {first} {rest[..count].join(" ")}")) == [first]
      }
    }
  }
}

type NotAscii = Char where Int(it) > 127

// The other places where a word can go wrong.
const more_gaps: List<Text> = [
  "_", "_ 2", "5:3_ H7 2+", "5:32 _", "H7 _", "H7 reb _", "H7 2+ H4 _", "clock _ 8:00 4:00",
  "clock 4 _ 4:00", "clock 4 8:00 _", "limit 5 _", "period 2 _", "2:10 end _",
]

test "a quoted word comes with the code point of its first character outside ASCII" (
  first: NotAscii,
  second: NotAscii,
) {
  for line in lines_with_a_gap + more_gaps {
    for word in ["{first}", "{first}H4", "H4{first}", "H{first}4{second}"] {
      message = complaint(line.replace("_", word))
      (_, some(rest)) = message.cut_text("U+") else panic("no code point in: {message}")
      (digits, _) = rest.cut(')')
      expect digits.parse_digits(16) == Int(first) and digits == digits.upper_ascii()
      expect digits.size == 4 or (digits.size > 4 and digits[0] != '0')
    }
  }
}
