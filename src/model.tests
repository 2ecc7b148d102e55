// A model of the shorthand, which writes generated games and knows how each should be read. It's
// written from SHORTHAND.md and NOTES.md, and calls none of the program's code.
import sim
import ./helpers { opening }

pub table Bench | letter: Str | other: Str {
  home          | "H"         | "A"
  away          | "A"         | "H"
}

pub type Number = Int where 1 <= it <= 7
pub type Count = Int where 0 <= it <= 3

pub type Step =
  | substitute(Bench, entering: Number, leaving: Number)
  | five(Bench, first: Number)
  | shoot(Bench, Number, is_three: Bool, is_made: Bool, other: Number?)
  | rebound(Bench, Number?)
  | lose_ball(Bench, Number?, stealer: Number?)
  | foul(Bench, Number, Count)
  | one_and_one(Bench, Number)
  | technical(Bench, Number?, Count)
  | free_throw(Bench, Number, is_technical: Bool, is_made: Bool)
  | forfeit(Bench, is_technical: Bool)
  | next_period

// The model keeps one of these for each single free throw.
data Owed { foul: Int, letter: Text, is_technical: Bool, ten: List<Text>, needs_make: Bool }

data Model {
  on_court: List<Text> = ["H1", "H2", "H3", "H4", "H5", "A1", "A2", "A3", "A4", "A5"],
  counts: Map<(Text, Text), Int> = Map(),  // By player or team, and then by statistic.
  owed: List<Owed> = [],
  fouls: Int = 0,
  shooters: Map<Int, Text> = Map(),  // The last shooter for each foul.
  missed_by: Text? = none,
  period: Int = 1,
}

fn tag(letter: Str, number: Int?) -> Text {
  if number is some(n) { "{letter}{n}" } else { letter }
}

fn detail(letter: Str, number: Int?) -> Text {
  if number is some(n) { "{letter}{n}" } else { "" }
}

fn sign(is_made: Bool) -> Str {
  if is_made { "+" } else { "-" }
}

fn five_from(bench: Bench, first: Int) -> List<Text> {
  List.filled_by(5, index => tag(bench.letter, (first + index) % 7 + 1))
}

fn Model.write(self, step: Step) -> Text {
  match step {
    :substitute(bench, entering, leaving) => "{bench.letter}{entering} for {bench.letter}{leaving}"
    :five(bench, first) => "five {five_from(bench, first).join(" ")}"
    :shoot(bench, number, is_three, is_made, other) => {
      second = detail(if is_made { bench.letter } else { bench.other }, other)
      "{bench.letter}{number} {if is_three { 3 } else { 2 }}{sign(is_made)} {second}"
    }
    :rebound(bench, number) => "{tag(bench.letter, number)} reb"
    :lose_ball(bench, number, stealer) =>
      "{tag(bench.letter, number)} to {detail(bench.other, stealer)}"
    :foul(bench, number, count) => "{bench.letter}{number} foul {["", "1", "2", "3"][count]}"
    :one_and_one(bench, number) => "{bench.letter}{number} foul 1+1"
    :technical(bench, number, count) =>
      "{tag(bench.letter, number)} tech {["", "1", "2", "3"][count]}"
    :free_throw(bench, number, is_technical, is_made) =>
      "{bench.letter}{number} {if is_technical { "tf" } else { "ft" }}{sign(is_made)}"
    :forfeit(bench, is_technical) => "{bench.letter} {if is_technical { "tfx" } else { "ftx" }}"
    :next_period => "period {@period + 1}"
  }
}

// The team itself, and a player who isn't named, count as being on court.
fn Model.is_in(self, letter: Str, number: Int?) -> Bool {
  number is none or @on_court.has(tag(letter, number))
}

fn Model.next_owed(self, bench: Bench, is_technical: Bool) -> Int? {
  @owed.find_where(owed => owed.letter == bench.letter and owed.is_technical == is_technical)
}

fn Model.allows(self, step: Step) -> Bool {
  match step {
    :substitute(bench, entering, leaving) =>
      @is_in(bench.letter, leaving) and not @is_in(bench.letter, entering)
    :five(_, _) | :technical(_, _, _) => true
    :shoot(bench, number, _, is_made, other) => {
      is_other_possible = if is_made {
        other != number and @is_in(bench.letter, other)
      } else {
        @is_in(bench.other, other)
      }

      @owed.is_empty() and @is_in(bench.letter, number) and is_other_possible
    }
    :rebound(bench, number) => @missed_by is not none and @is_in(bench.letter, number)
    :lose_ball(bench, number, stealer) =>
      @owed.is_empty() and @is_in(bench.letter, number) and @is_in(bench.other, stealer)
    :foul(bench, number, _) | :one_and_one(bench, number) => @is_in(bench.letter, number)
    :free_throw(bench, number, is_technical, _) => {
      at = @next_owed(bench, is_technical) else return false
      shooter = tag(bench.letter, number)
      last = @shooters.get(@owed[at].foul) else shooter
      @on_court.has(shooter) and (is_technical or last == shooter or not @on_court.has(last))
    }
    :forfeit(bench, is_technical) => @next_owed(bench, is_technical) is not none
    :next_period => @owed.is_empty()
  }
}

fn Model.count(edit self, who: Str, statistic: Str, amount: Int = 1) {
  @counts.get_or_insert((Text(who), Text(statistic)), 0) += amount
}

fn Model.attempt(edit self, who: Str, statistic: Str, is_made: Bool) {
  @count(who, "{statistic}A")
  if is_made { @count(who, "{statistic}M") }
}

fn Model.score(edit self, bench: Bench, number: Int, points: Int, ten: [Text]) {
  @count(tag(bench.letter, number), "PTS", points)
  @count(bench.letter, "period {@period}", points)
  for who in ten {
    @count(who, "+/-", if who.starts_with(bench.letter) { points } else { -points })
  }
}

fn Model.award(edit self, fouler: Bench, is_technical: Bool, needs_make: [Bool]) {
  @fouls += 1
  for each_needs_make in needs_make {
    @owed.push(Owed {
      foul: @fouls,
      letter: fouler.other,
      is_technical,
      ten: @on_court,
      needs_make: each_needs_make,
    })
  }
}

fn Model.take_owed(edit self, bench: Bench, is_technical: Bool, is_made: Bool) -> Owed {
  taken = @owed.remove(@next_owed(bench, is_technical) else panic("the step is allowed"))
  if not is_made {
    @owed.retain(owed => not (owed.foul == taken.foul and owed.needs_make))
  }

  taken
}

fn Model.play(edit self, step: Step) {
  missed_by = @missed_by.take()
  match step {
    :substitute(bench, entering, leaving) => {
      @on_court.retain(who => who != tag(bench.letter, leaving))
      @on_court.push(tag(bench.letter, entering))
    }
    :five(bench, first) =>
      @on_court = @on_court.filter(who => who.starts_with(bench.other)) + five_from(bench, first)
    :shoot(bench, number, is_three, is_made, other) => {
      @attempt(tag(bench.letter, number), "FG", is_made)
      if is_three { @attempt(tag(bench.letter, number), "3P", is_made) }
      if is_made {
        @score(bench, number, if is_three { 3 } else { 2 }, @on_court)
        if other is not none { @count(tag(bench.letter, other), "AST") }
      } else {
        @missed_by = bench.letter
        if other is not none { @count(tag(bench.other, other), "BLK") }
      }
    }
    :rebound(bench, number) => {
      @count(tag(bench.letter, number), "REB")
      if missed_by == bench.letter { @count(tag(bench.letter, number), "OR") }
    }
    :lose_ball(bench, number, stealer) => {
      @count(tag(bench.letter, number), "TO")
      if stealer is not none { @count(tag(bench.other, stealer), "STL") }
    }
    :foul(bench, number, count) => {
      @count(tag(bench.letter, number), "PF")
      @award(bench, false, List.filled(count, false))
    }
    :one_and_one(bench, number) => {
      @count(tag(bench.letter, number), "PF")
      @award(bench, false, [false, true])
    }
    :technical(bench, number, count) => {
      @count(tag(bench.letter, number), "TF")
      @award(bench, true, List.filled(count, false))
    }
    :free_throw(bench, number, is_technical, is_made) => {
      owed = @take_owed(bench, is_technical, is_made)
      @shooters[owed.foul] = tag(bench.letter, number)
      @attempt(tag(bench.letter, number), "FT", is_made)
      if is_made { @score(bench, number, 1, owed.ten) }
      if not is_made and not is_technical and @owed.is_empty() { @missed_by = bench.letter }
    }
    :forfeit(bench, is_technical) => _ = @take_owed(bench, is_technical, false)
    :next_period => @period += 1
  }
}

// Adds up a statistic over a player, or over a team and all its players.
fn Model.total(self, prefix: Str, statistic: Str) -> Int {
  @counts
    .filter_map(((who, name), count) => if who.starts_with(prefix) and name == statistic {
      count
    } else {
      none
    })
    .sum()
}

fn Model.cell(self, prefix: Str, heading: Str) -> Text {
  if heading is "FG" | "3P" | "FT" {
    return "{@total(prefix, "{heading}M")}-{@total(prefix, "{heading}A")}"
  }

  total = @total(prefix, heading)
  if heading == "+/-" and total > 0 { "+{total}" } else { "{total}" }
}

fn expect_row(model: Model, prefix: Str, row: Str) {
  headings = "PTS FG 3P FT OR REB AST STL BLK TO PF TF +/-".words().list()
  if row.ends_with("DNP") {
    expect not model.counts.any(((who, _), _) => who == prefix)
  } else {
    cells = row.words().list()
    expect cells.last_items(13).join(" ")
      == headings.map(heading => model.cell(prefix, heading)).join(" ")
  }
}

pub fn Sheet.expect_box_score(self, report: Str) {
  model = @model
  sections = report.split_text("\n\n").map(section => Text(section))
  for index, bench in Bench.all {
    periods = List.filled_by(model.period, at => model.cell(bench.letter, "period {at + 1}"))
    score_line = sections[0].lines()[index + 1].words().list()
    expect score_line[1..].join(" ") == "{periods.join(" ")} {model.cell(bench.letter, "PTS")}"

    rows = sections[index + 1].lines()
    for number in 1..=7 { expect_row(model, tag(bench.letter, number), rows[number]) }
    expect_row(model, bench.letter, rows[rows.size - 1])

    lead = model.total(bench.letter, "PTS") - model.total(bench.other, "PTS")
    expect model.total(bench.letter, "+/-") == 5 * lead
  }
}

// A line that isn't allowed is a mistake at that point, and the game goes on without it.
pub data Line { text: List<u8>, is_allowed: Bool }

pub type Sheet { pub readonly lines: List<Line> = [], model: Model = Model {} }

fn Sheet.add(edit self, step: Step) {
  text = @model.write(step)
  is_allowed = @model.allows(step)
  if is_allowed { @model.play(step) }
  @lines.push(Line { text: text.into_bytes(), is_allowed })
}

// Free throws that are owed would block most random steps, so each round ends by shooting them all.
pub fn write_game(rounds: [List<Step>]) -> Sheet {
  var sheet = Sheet {
    lines: opening().map(line => Line { text: copy line.bytes, is_allowed: true }),
  }

  for round in rounds {
    for step in round { sheet.add(step) }
    while sheet.model.owed.last() is some(owed) {
      bench: Bench = if owed.letter == "H" { :home } else { :away }
      is_technical = owed.is_technical
      is_made = Sim.below(3) > 0
      for number in 1..=7 { sheet.add(:free_throw(bench, number, is_technical, is_made)) }
    }
  }

  sheet
}
