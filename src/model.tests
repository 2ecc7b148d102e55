// A model of the shorthand, which writes generated games and knows how each should be read. It's
// written from SHORTHAND.md and NOTES.md, and calls none of the program's code.
import sim

pub table Bench | letter: Str | other: Str | unnamed: Str {
  home          | "H"         | "A"        | "Home"
  away          | "A"         | "H"        | "Away"
}

// Some of these are only different as written, and they aren't in order.
const jerseys: List<Text> = ["7", "00", "23", "0", "07", "2", "99"]

// A position in `jerseys`, counting from 1.
pub type Number = Int where 1 <= it <= 7
pub type Count = Int where 0 <= it <= 3

pub type Step =
  | name(Bench, Number?)
  | substitute(Bench, entering: Number, leaving: Number)
  | five(Bench, first: Number)
  | shoot(Bench, Number, is_three: Bool, is_made: Bool, other: Number?)
  | rebound(Bench, Number?)
  | lose_ball(Bench, Number?, stealer: Number?)
  | foul(Bench, Number, Count)
  | one_and_one(Bench, Number)
  | technical(Bench, Number?, Count)
  | free_throw(Bench, Number, is_technical: Bool, is_made: Bool)
  | forfeit(Bench, is_technical: Bool)
  | next_period
  | wrong_period(is_too_high: Bool)
  | end

// The lengths are in seconds.
data Periods { regular: Int, length: Int, overtime: Int }

// The ten who were on court from some second of the game, until the next stint began.
data Stint { from: Int, ten: List<Text> }

// The model keeps one of these for each single free throw. A foul is known by its line.
data Owed { foul: Int, letter: Text, is_technical: Bool, ten: List<Text>, needs_make: Bool }

// A player who has fouled out, in which period, and at which second of the game, once that's known.
data Out { who: Text, period: Int, at: Int? = none }

data Model {
  line: Int = 0,                   // The number of the latest line.
  names: Map<Text, Text> = Map(),  // Of teams and players, in the order that they were given.
  starters: List<Text> = [],
  played: Set<Text> = Set(),
  on_court: List<Text> = [],
  // By player or team and statistic, or by period and team.
  counts: Map<(Text, Text), Int> = Map(),
  owed: List<Owed> = [],
  shooters: Map<Int, Text> = Map(),  // The last shooter for each foul.
  missed_by: Text? = none,
  period: Int = 1,
  periods: Periods? = none,           // What the clock entry said.
  times: List<Int> = [],              // All that were written in this period.
  times_while_owed: List<Int> = [],   // All that were written since nothing was last owed.
  steps_since_time: List<Step> = [],  // Since the last time, or the start of the period.
  stints: List<Stint> = [],
  court_before_step: List<Text> = [],  // Who was on court before the latest step.
  is_stopped: Bool = false,
  limit: Int? = none,
  outs: List<Out> = [],
}

fn tag(letter: Str, number: Int?) -> Text {
  if number is some(n) { "{letter}{jerseys[n - 1]}" } else { letter }
}

fn detail(letter: Str, number: Int?) -> Text {
  if number is none { "" } else { tag(letter, number) }
}

fn sign(is_made: Bool) -> Str {
  if is_made { "+" } else { "-" }
}

fn minutes(seconds: Int) -> Text { "{seconds / 60}:{seconds % 60 / 10}{seconds % 10}" }

// A time of under ten minutes can be written in two ways.
fn written_time(seconds: Int) -> Text { minutes(seconds).pad_start(sim.one_of([4, 5]), '0') }

fn five_from(bench: Bench, first: Int) -> List<Text> {
  List.filled_by(5, index => tag(bench.letter, (first + index) % 7 + 1))
}

fn Model.write(self, step: Step) -> Text {
  match step {
    :name(bench, number) => "{tag(bench.letter, number)} = Zoë McLine{@line + 1}"
    :substitute(bench, entering, leaving) =>
      "{tag(bench.letter, entering)} for {tag(bench.letter, leaving)}"
    :five(bench, first) => "five {five_from(bench, first).join(" ")}"
    :shoot(bench, number, is_three, is_made, other) => {
      second = detail(if is_made { bench.letter } else { bench.other }, other)
      "{tag(bench.letter, number)} {if is_three { 3 } else { 2 }}{sign(is_made)} {second}"
    }
    :rebound(bench, number) => "{tag(bench.letter, number)} reb"
    :lose_ball(bench, number, stealer) =>
      "{tag(bench.letter, number)} to {detail(bench.other, stealer)}"
    :foul(bench, number, count) => "{tag(bench.letter, number)} foul {["", "1", "2", "3"][count]}"
    :one_and_one(bench, number) => "{tag(bench.letter, number)} foul 1+1"
    :technical(bench, number, count) =>
      "{tag(bench.letter, number)} tech {["", "1", "2", "3"][count]}"
    :free_throw(bench, number, is_technical, is_made) =>
      "{tag(bench.letter, number)} {if is_technical { "tf" } else { "ft" }}{sign(is_made)}"
    :forfeit(bench, is_technical) => "{bench.letter} {if is_technical { "tfx" } else { "ftx" }}"
    :next_period => "period {@period + 1}"
    :wrong_period(is_too_high) => "period {if is_too_high { @period + 2 } else { @period }}"
    :end => "end"
  }
}

fn Model.is_out(self, who: Str) -> Bool { @outs.any(out => out.who == who) }

// The team itself, and a player who isn't named, count as being on court and able to play.
fn Model.is_in(self, letter: Str, number: Int?) -> Bool {
  number is none or (@on_court.has(tag(letter, number)) and not @is_out(tag(letter, number)))
}

// Whether ten players could still be gaining minutes when the clock shows `time_left`.
fn Model.has_ten_until(self, time_left: Int) -> Bool {
  until = @elapsed(time_left)
  @on_court.all(who => @gains_until(who, until) == until)
}

fn Model.gains_until(self, who: Str, second: Int) -> Int {
  if @outs.first_where(out => out.who == who) is some(out) {
    min(second, out.at else second)
  } else {
    second
  }
}

fn Model.next_owed(self, bench: Bench, is_technical: Bool) -> Int? {
  @owed.find_where(owed => owed.letter == bench.letter and owed.is_technical == is_technical)
}

// Whether the step has to wait until someone who has fouled out is replaced.
fn Model.is_kept_waiting(self, step: Step) -> Bool {
  unreplaced = @outs.filter(out => @on_court.has(out.who))
  match step {
    :shoot(_, _, _, _, _) | :rebound(_, _) | :lose_ball(_, _, _) => not unreplaced.is_empty()
    :foul(_, _, _) | :one_and_one(_, _) | :technical(_, _, _) =>
      unreplaced.any(out => out.period < @period)
    else => false
  }
}

fn Model.allows(self, step: Step) -> Bool {
  if @is_kept_waiting(step) { return false }
  if @on_court.size < 10 and step is not :name(_, _) | :five(_, _) | :substitute(_, _, _) {
    return false
  }

  match step {
    :name(bench, number) => not @names.has(tag(bench.letter, number))
    :substitute(bench, entering, leaving) => @on_court.has(tag(bench.letter, leaving))
      and not @on_court.has(tag(bench.letter, entering))
      and not @is_out(tag(bench.letter, entering))
      and @names.has(tag(bench.letter, entering))
    :five(bench, first) => five_from(bench, first).all(who => @names.has(who) and not @is_out(who))
    :technical(bench, number, _) => number is none or @names.has(tag(bench.letter, number))
    :shoot(bench, number, _, is_made, other) => {
      is_other_possible = if is_made {
        other != number and @is_in(bench.letter, other)
      } else {
        @is_in(bench.other, other)
      }

      @owed.is_empty() and @is_in(bench.letter, number) and is_other_possible
    }
    :rebound(bench, number) => @missed_by is not none and @is_in(bench.letter, number)
    :lose_ball(bench, number, stealer) =>
      @owed.is_empty() and @is_in(bench.letter, number) and @is_in(bench.other, stealer)
    :foul(bench, number, _) | :one_and_one(bench, number) => @is_in(bench.letter, number)
    :free_throw(bench, number, is_technical, _) => {
      at = @next_owed(bench, is_technical) else return false
      shooter = tag(bench.letter, number)
      last = @shooters.get(@owed[at].foul) else shooter
      @is_in(bench.letter, number) and (is_technical or last == shooter or not @on_court.has(last))
    }
    :forfeit(bench, is_technical) => @next_owed(bench, is_technical) is not none
    :next_period => @owed.is_empty()
      and @has_ten_until(0)
      and not @is_last_change_in_doubt()
      and (not @is_overtime(@period + 1) or @points(:home) == @points(:away))
    :wrong_period(_) => false
    :end => @owed.is_empty()
  }
}

// Whether a `period` would leave it unclear when the step just before it changed a lineup.
fn Model.is_last_change_in_doubt(self) -> Bool {
  step = @steps_since_time.last() else return false
  match step {
    :substitute(bench, _, _) | :five(bench, _) => @time_left() > 0
      and @court_before_step.any(who => who.starts_with(bench.letter))
      and not @court_before_step.any(who => @is_out(who) and not @on_court.has(who))
    else => false
  }
}

fn Model.is_overtime(self, period: Int) -> Bool {
  @periods is some(periods) and period > periods.regular
}

fn Model.length(self, period: Int) -> Int {
  periods = @periods else return 0
  if @is_overtime(period) { periods.overtime } else { periods.length }
}

fn Model.time_left(self) -> Int { @times.last() else @length(@period) }

// How long the game has lasted, when the clock shows `time_left` in this period.
fn Model.elapsed(self, time_left: Int) -> Int {
  List.filled_by(@period, index => @length(index + 1)).sum() - time_left
}

fn Model.allows_at(self, step: Step, written: Int?) -> Bool {
  if @is_stopped or not @allows(step) { return false }
  if written is some(time) {
    return @periods is not none
      and @on_court.size == 10
      and step is not :name(_, _) | :next_period
      and time <= @length(@period)
      and @times.all(earlier => time <= earlier)
      and @times_while_owed.all(earlier => time == earlier)
      and @has_ten_until(time)
  }

  if @periods is none or step is not :substitute(_, _, _) | :five(_, _) { return step is not :end }
  @steps_since_time.all(since => match since {
    :name(_, _) | :substitute(_, _, _) | :five(_, _) | :free_throw(_, _, _, _) | :forfeit(_, _) =>
      true
    else => false
  })
}

fn Model.count(edit self, who: Str, statistic: Str, amount: Int = 1) {
  @counts.get_or_insert((Text(who), Text(statistic)), 0) += amount
}

fn Model.attempt(edit self, who: Str, statistic: Str, is_made: Bool) {
  @count(who, "{statistic}A")
  if is_made { @count(who, "{statistic}M") }
}

fn Model.score(edit self, bench: Bench, number: Int, points: Int, ten: [Text]) {
  @count(tag(bench.letter, number), "PTS", points)
  @count("period {@period}", bench.letter, points)
  for who in ten {
    @count(who, "+/-", if who.starts_with(bench.letter) { points } else { -points })
  }
}

fn Model.charge_foul(edit self, who: Str) {
  @count(who, "PF")
  if @limit is some(limit) and @total([who], "PF") >= limit {
    @outs.push(Out { who, period: @period })
  }
}

// Gives a time to the fouls that put players out and had none.
fn Model.time_the_outs(edit self, time_left: Int) {
  second = @elapsed(time_left)
  for edit out in @outs { out.at = out.at else second }
}

fn Model.award(edit self, fouler: Bench, is_technical: Bool, needs_make: [Bool]) {
  for each_needs_make in needs_make {
    @owed.push(Owed {
      foul: @line,
      letter: fouler.other,
      is_technical,
      ten: @on_court,
      needs_make: each_needs_make,
    })
  }
}

fn Model.take_owed(edit self, bench: Bench, is_technical: Bool, is_made: Bool) -> Owed {
  taken = @owed.remove(@next_owed(bench, is_technical) else panic("the step is allowed"))
  if not is_made {
    @owed.retain(owed => not (owed.foul == taken.foul and owed.needs_make))
  }

  taken
}

fn Model.play(edit self, step: Step) {
  missed_by = @missed_by.take()
  match step {
    :name(bench, number) => @names[tag(bench.letter, number)] = "Zoë McLine{@line}"
    :substitute(bench, entering, leaving) => {
      @on_court.retain(who => who != tag(bench.letter, leaving))
      @on_court.push(tag(bench.letter, entering))
    }
    :five(bench, first) => {
      if not @starters.any(who => who.starts_with(bench.letter)) {
        @starters += five_from(bench, first)
      }

      @on_court = @on_court.filter(who => who.starts_with(bench.other)) + five_from(bench, first)
    }
    :shoot(bench, number, is_three, is_made, other) => {
      @attempt(tag(bench.letter, number), "FG", is_made)
      if is_three { @attempt(tag(bench.letter, number), "3P", is_made) }
      if is_made {
        @score(
          bench,
          number,
          if is_three { 3 } else { 2 },
          @on_court.filter(who => not @is_out(who)),
        )
        if other is not none { @count(tag(bench.letter, other), "AST") }
      } else {
        @missed_by = bench.letter
        if other is not none { @count(tag(bench.other, other), "BLK") }
      }
    }
    :rebound(bench, number) => {
      @count(tag(bench.letter, number), "REB")
      if missed_by == bench.letter { @count(tag(bench.letter, number), "OR") }
    }
    :lose_ball(bench, number, stealer) => {
      @count(tag(bench.letter, number), "TO")
      if stealer is not none { @count(tag(bench.other, stealer), "STL") }
    }
    :foul(bench, number, count) => {
      @charge_foul(tag(bench.letter, number))
      @award(bench, false, List.filled(count, false))
    }
    :one_and_one(bench, number) => {
      @charge_foul(tag(bench.letter, number))
      @award(bench, false, [false, true])
    }
    :technical(bench, number, count) => {
      @count(tag(bench.letter, number), "TF")
      @award(bench, true, List.filled(count, false))
    }
    :free_throw(bench, number, is_technical, is_made) => {
      owed = @take_owed(bench, is_technical, is_made)
      @shooters[owed.foul] = tag(bench.letter, number)
      @attempt(tag(bench.letter, number), "FT", is_made)
      if is_made { @score(bench, number, 1, owed.ten) }
      if not is_made and not is_technical and @owed.is_empty() { @missed_by = bench.letter }
    }
    :forfeit(bench, is_technical) => _ = @take_owed(bench, is_technical, false)
    :next_period | :wrong_period(_) => @period += 1
    :end => @is_stopped = true
  }

  @played.extend(@on_court)
}

fn Model.play_at(edit self, step: Step, written: Int?) {
  if step is :next_period { @time_the_outs(0) }
  @court_before_step = @on_court
  @play(step)
  @steps_since_time.push(step)
  if written is some(time) {
    @times.push(time)
    @times_while_owed.push(time)
    @time_the_outs(time)
  }

  if @times_while_owed.first() is some(held_at) { @time_the_outs(held_at) }
  if @owed.is_empty() { @times_while_owed.clear() }
  if step is :next_period { @times.clear() }
  if step is :next_period or written is not none { @steps_since_time.clear() }
  if step is :substitute(_, _, _) | :five(_, _) {
    @stints.push(Stint { from: @elapsed(@time_left()), ten: @on_court })
  }
}

// Adds up the stints of some players, if the file ends here.
fn Model.seconds(self, players: [Text]) -> Int {
  var seconds = 0
  for index, stint in @stints {
    until = @stints.get(index + 1)?.from else @game_length()
    for who in stint.ten {
      if players.has(who) {
        seconds += @gains_until(who, until) - @gains_until(who, stint.from)
      }
    }
  }

  seconds
}

fn Model.game_length(self) -> Int {
  @elapsed(if @is_stopped { @time_left() } else { 0 })
}

// Adds up a statistic over some players, and the team itself if its letter is among them.
fn Model.total(self, parties: [Text], statistic: Str) -> Int {
  parties.sum(who => @counts.get((who, Text(statistic))) else 0)
}

fn Model.points(self, bench: Bench) -> Int { @total(@roster(bench.letter), "PTS") }

fn Model.headings(self) -> Text {
  "{if @periods is none { "" } else { "MIN " }}PTS FG 3P FT OR REB AST STL BLK TO PF TF +/-"
}

fn Model.cells(self, parties: [Text]) -> Text {
  cells = @headings().words().map(heading => {
    if heading == "MIN" { return minutes(@seconds(parties)) }
    if heading is "FG" | "3P" | "FT" {
      return "{@total(parties, "{heading}M")}-{@total(parties, "{heading}A")}"
    }

    total = @total(parties, heading)
    if heading == "+/-" and total > 0 { "+{total}" } else { "{total}" }
  })

  cells.join(" ")
}

fn Model.roster(self, letter: Str) -> List<Text> {
  @names.keys().filter(who => who.starts_with(letter) and who != letter)
}

fn Model.has_counts(self, party: Str) -> Bool { @counts.any(((who, _), _) => who == party) }

fn Model.team_name(self, bench: Bench) -> Text { @names.get(bench.letter) else bench.unnamed }

fn Model.team_table(self, bench: Bench) -> List<Text> {
  roster = @roster(bench.letter)
  var rows: List<Text> = ["# {@team_name(bench)} {@headings()}"]
  for who in roster {
    star = if @starters.has(who) { " *" } else { "" }
    cells = if @played.has(who) or @has_counts(who) { @cells([who]) } else { "DNP" }
    rows.push("{who[1..]} {@names[who]}{star} {cells}")
  }

  if @has_counts(bench.letter) { rows.push("Team {@cells([bench.letter])}") }
  rows.push("Total {@cells(roster + [Text(bench.letter)])}")

  lead = @total(roster, "PTS") - @total(@roster(bench.other), "PTS")
  expect @total(roster, "+/-") == 5 * lead
  expect @seconds(roster) == 5 * @game_length()
  rows
}

// Every line of the box score, with one space between its words.
fn Model.box_score(self) -> List<Text> {
  periods = List.filled_by(@period, index => "{index + 1}")
  overtimes = List.filled_by(@period, index => index + 1).count(period => @is_overtime(period))
  headings = periods[..@period - overtimes]
    + List.filled_by(overtimes, index => if index == 0 { "OT" } else { "{index + 1}OT" })
  var lines: List<Text> = ["Period {headings.join(" ")} Final"]
  for bench in Bench.all {
    points = periods.map(period => "{@total(["period {period}"], bench.letter)}")
    lines.push("{@team_name(bench)} {points.join(" ")} {@total(@roster(bench.letter), "PTS")}")
  }

  for bench in Bench.all { lines += [Text("")] + @team_table(bench) }
  lines += ["", "* starter OR offensive rebounds REB all rebounds DNP did not play"]
  if not @outs.is_empty() {
    lines.push("Fouled out: {@outs.map(out => out.who).join(", ")}")
  }

  lines
}

// The line that's reported if the file ends here, or none if it may.
fn Model.unfinished_at(self) -> Int? {
  if @on_court.size < 10 { return max(@line, 1) }
  if not @owed.is_empty() { return @owed.map(owed => owed.foul).min() }
  if @is_stopped or @has_ten_until(0) { none } else { @line }
}

// A line that isn't allowed is a mistake at that point, and the game goes on without it.
pub data Line {
  text: List<u8>,
  is_allowed: Bool,
  unfinished_at: Int?,  // The line that's reported if the file ends just before this one.
}

pub type Sheet { pub readonly lines: List<Line> = [], model: Model = Model {} }

pub fn Sheet.expect_box_score(self, report: Str) {
  expect report.lines().map(line => line.words().list().join(" ")) == @model.box_score()
}

// Changes what SHORTHAND.md says makes no difference: case, white space and comments.
fn restyled(entry: Str) -> Text {
  (coded, name) = entry.cut('=')
  var text = sim.one_of([Text(coded), coded.lower_ascii(), coded.upper_ascii()])
  if name is some(words) { text.add("={words}") }
  space = sim.one_of([" ", "  ", "\t", "\u{c}", "\r"])
  sim.one_of(["", space]) + text.replace(" ", space) + sim.one_of(["", space, "#", " # H7 2+ é"])
}

// Makes an entry unreadable, whatever the state of the game.
fn spoiled(entry: Str) -> List<u8> {
  (first, rest) = entry.cut(' ')
  code = rest else panic("an entry has at least two words")
  match Sim.below(7) {
    0 => copy first.bytes
    1 => concat(["X", entry[1..]])
    2 => concat([first, "123 ", code])
    3 => concat([first, " x", code])
    4 => concat([first, sim.one_of(["\u{a0}", "\u{b}", ",", " #"]), code])
    5 => concat([entry, " # ", [0xff]])
    else => if entry.has('=') { concat([first, " = # no name"]) } else { concat([entry, " H7 H2"]) }
  }
}

fn Sheet.add_line(edit self, text: [u8], is_allowed: Bool) {
  @lines.push(Line { text, is_allowed, unfinished_at: @model.unfinished_at() })
  if is_allowed { @model.line += 1 }
}

// Writes a `clock`, which the sheet has from then on if it's allowed.
fn Sheet.add_clock(edit self) {
  lengths = [1, 59, 60, 300, 480, 720, 5999]
  periods = Periods {
    regular: sim.one_of([1, 2, 4, 9]),
    length: sim.one_of(lengths),
    overtime: sim.one_of(lengths),
  }

  entry = "clock {periods.regular} {written_time(periods.length)} {written_time(periods.overtime)}"
  is_allowed = @model.periods is none and @model.on_court.is_empty()
  @add_entry(entry, is_allowed)
  if is_allowed { @model.periods = periods }
}

// The same for a `limit`. It's usually low, so that players reach it.
fn Sheet.add_limit(edit self) {
  limit = sim.one_of([1, 1, 2, 2, 3, 9])
  is_allowed = @model.limit is none and @model.on_court.is_empty()
  @add_entry("limit {limit}", is_allowed)
  if is_allowed { @model.limit = limit }
}

// A time that's on or near one of the limits, or anywhere below the last.
fn Model.some_time(self) -> Int {
  last = @time_left()
  nearby = [last, last, last - 1, last + 1, last - Sim.below(last / 4 + 1), Sim.below(last + 1)]
  sim.one_of(nearby[..] + [@length(@period) + 1]).clamp(0, 5999)
}

// Tries the step with a time first, now and then. If that's a mistake, it's tried without one.
fn Sheet.add(edit self, step: Step) {
  if Sim.below(if @model.periods is none { 8 } else { 2 }) == 1 {
    time = @model.some_time()
    if @try_step(step, time) { return }
  }

  _ = @try_step(step, none)
}

fn Sheet.try_step(edit self, step: Step, time: Int?) -> Bool {
  if Sim.below(4) == 3 {
    @add_line(sim.one_of(["", " \t", "\r", "#", "  # H7 2+"]), true)
  }

  prefix: Text = if time is some(seconds) { "{written_time(seconds)} " } else { "" }
  is_allowed = @model.allows_at(step, time)
  @add_entry(prefix + @model.write(step), is_allowed)
  if is_allowed { @model.play_at(step, time) }
  is_allowed
}

fn Sheet.add_entry(edit self, entry: Str, is_allowed: Bool) {
  if Sim.below(4) == 3 and entry != "end" { @add_line(spoiled(entry), false) }
  @add_line(restyled(entry), is_allowed)
}

fn Sheet.shoot_what_is_owed(edit self) {
  while @model.owed.last() is some(owed) {
    bench: Bench = if owed.letter == "H" { :home } else { :away }
    is_technical = owed.is_technical
    is_made = Sim.below(3) > 0
    count = @model.owed.size
    for number in 1..=7 { @add(:free_throw(bench, number, is_technical, is_made)) }

    // Nobody can shoot them if their shooter has fouled out, and is still on court.
    if @model.owed.size == count { @add(:forfeit(bench, is_technical)) }
  }
}

// Tries every teammate in place of each player who has fouled out and is still on court.
fn Sheet.replace_who_is_out(edit self) {
  for bench in Bench.all {
    for leaving in 1..=7 {
      who = tag(bench.letter, leaving)
      for entering in 1..=7 {
        if @model.is_out(who) and @model.on_court.has(who) {
          @add(:substitute(bench, entering, leaving))
        }
      }
    }
  }
}

// Overtime needs a tie, which random steps seldom leave.
fn Sheet.tie_the_score(edit self) {
  lead = @model.points(:home) - @model.points(:away)
  (ahead, behind) = if lead > 0 { (Bench.home, Bench.away) } else { (Bench.away, Bench.home) }
  for _ in 0..lead.abs() {
    @add(:technical(ahead, none, 1))
    for number in 1..=3 { @add(:free_throw(behind, number, true, true)) }
    @shoot_what_is_owed()  // Those three may have fouled out.
  }
}

// Lists five to seven players of each team in any order, and then both fives. The `early` steps go
// among these, and often when only one team has a five.
fn opening(early: [Step]) -> List<Step> {
  var listings = List<Step>(), fives = List<Step>()
  for bench in Bench.all {
    first = Sim.below(7) + 1
    fives.insert(Sim.below(fives.size + 1), :five(bench, first))
    for number in 1..=7 {
      if five_from(bench, first).has(tag(bench.letter, number)) or Sim.below(4) > 0 {
        listings.insert(Sim.below(listings.size + 1), :name(bench, number))
      }
    }
  }

  var steps = listings + fives
  for step in early {
    steps.insert(sim.one_of([Sim.below(steps.size), steps.size - 1]), step)
  }

  steps
}

// Free throws that are owed would block most random steps, so each round ends by shooting them all.
// An `end` would block them all, so only the last round has any.
pub fn write_game(
  early: [Step],
  rounds: [List<Step>],
  begins_with_clock: Bool,
  begins_with_limit: Bool,
) -> Sheet {
  var sheet = Sheet {}
  if begins_with_clock { sheet.add_clock() }
  if begins_with_limit { sheet.add_limit() }
  for index, round in [opening(early)] + rounds {
    for step in round {
      if Sim.below(64) == 63 { sheet.add_clock() }
      if Sim.below(64) == 63 { sheet.add_limit() }
      if step is not :end or (index > 0 and index == rounds.size) { sheet.add(step) }
      if Sim.below(4) == 3 { sheet.replace_who_is_out() }
    }

    sheet.shoot_what_is_owed()
    if begins_with_clock and Sim.below(4) == 3 {
      sheet.tie_the_score()
      sheet.add(:next_period)
    }
  }

  // A team that's still a player short can't play the period out.
  if sheet.model.unfinished_at() is not none { _ = sheet.try_step(:end, sheet.model.time_left()) }
  sheet
}
