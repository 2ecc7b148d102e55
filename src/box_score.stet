// Lays out a game's box score. Names only appear in tables, which replace any control characters.
import unicode
import ./entry { Jersey, Side }
import ./game { Game }
import ./game_clock { format_time }
import ./spec/expected_rows
import ./stats { Shooting, Stats }
import ./team { Player }

const stat_headings: List<Text> = [
  "PTS", "FG", "3P", "FT", "OR", "REB", "AST", "STL", "BLK", "TO", "PF", "TF", "+/-",
]

const legend = "* starter   OR offensive rebounds   REB all rebounds   DNP did not play\n"

pub fn render(game: Game) -> Text {
  claim result
    == [
      format_table(scoreboard_rows(game), 0),
      format_table(team_rows(game, :home), 1),
      format_table(team_rows(game, :away), 1),
      legend,
    ].join("\n") + fouled_out_line(game)

  scoreboard = format_table(scoreboard_rows(game), name_column: 0)
  home = format_table(team_rows(game, :home), name_column: 1)
  away = format_table(team_rows(game, :away), name_column: 1)
  [scoreboard, home, away, legend].join("\n") + fouled_out_line(game)
}

fn fouled_out_line(game: Game) -> Text {
  claim expected_rows.is_fouled_out_line(result, game)

  if game.foul_outs.is_empty() { return "" }
  "Fouled out: {game.foul_outs.in_order.map(out => out.player.text()).join(", ")}\n"
}

fn scoreboard_rows(game: Game) -> List<List<Text>> {
  claim result.size == 3
  claim expected_rows.is_period_heading_row(result[0], game)
  claim expected_rows.is_score_row(result[1], game, :home)
  claim expected_rows.is_score_row(result[2], game, :away)

  periods = List.filled_by(game.period(), index => period_heading(game, index + 1))
  [[Text("Period")] + periods + ["Final"], score_row(game, :home), score_row(game, :away)]
}

fn period_heading(game: Game, period: Int) -> Text {
  match game.overtime_number(period) {
    none => "{period}"
    some(1) => "OT"
    some(number) => "{number}OT"
  }
}

fn score_row(game: Game, side: Side) -> List<Text> {
  claim expected_rows.is_score_row(result, game, side)

  team = game.team(side)
  [team_name(game, side)] + team.points_by_period().map(points => "{points}") + ["{team.score}"]
}

fn team_rows(game: Game, side: Side) -> List<List<Text>> {
  claim expected_rows.is_team_table(result, game, side)

  team = game.team(side)
  has_clock = game.clock is not none
  minutes_heading: List<Text> = if has_clock { ["MIN"] } else { [] }
  var rows: List<List<Text>> = [["#", team_name(game, side)] + minutes_heading + stat_headings]
  var total_stats = copy team.own_stats, total_seconds = 0, total_plus_minus = 0
  for jersey, player in team.players {
    rows.push(player_row(jersey, player, has_clock))
    total_stats.add(player.stats)
    total_seconds += player.seconds
    total_plus_minus += player.plus_minus
  }

  prove total_seconds == team.total_seconds()
  prove total_plus_minus == team.total_plus_minus()
  if team.own_stats != Stats {} {
    rows.push(["", "Team"] + minutes_cell(0, has_clock) + stat_cells(0, team.own_stats, 0))
  }

  totals = stat_cells(team.score, total_stats, total_plus_minus)
  rows.push(["", "Total"] + minutes_cell(total_seconds, has_clock) + totals)
  rows
}

// Aligns the names to the left, and every other column to the right. The first row is the headings.
fn format_table(rows: [List<Text>], name_column: Int) -> Text {
  claim any unicode.format_table(cells, _) returned laid_out {
    cells == rows and result == laid_out
  }

  alignments = List.filled_by(rows[0].size, column => if column == name_column {
    unicode.Align.left
  } else {
    :right
  })

  unicode.format_table(rows, alignments)
}

fn player_row(jersey: Jersey, player: Player, has_clock: Bool) -> List<Text> {
  claim expected_rows.is_player_row(result, jersey, player, has_clock)

  // A technical foul on the bench still has to be shown.
  if player.role == :did_not_play and player.stats == Stats {} {
    return [jersey, player.name, "DNP"]
  }

  name: Text = if player.role == :starter { "{player.name} *" } else { player.name }
  figures = stat_cells(player.points, player.stats, player.plus_minus)
  [Text(jersey), name] + minutes_cell(player.seconds, has_clock) + figures
}

// Without a clock, there's no such column.
fn minutes_cell(seconds: Int, has_clock: Bool) -> List<Text> {
  if has_clock { [format_time(seconds)] } else { [] }
}

// These are in the order of `stat_headings`.
fn stat_cells(points: Int, stats: Stats, plus_minus: Int) -> List<Text> {
  [
    "{points}",
    made_of(stats.field_goals),
    made_of(stats.threes),
    made_of(stats.free_throws),
    "{stats.offensive_rebounds}",
    "{stats.offensive_rebounds + stats.defensive_rebounds}",
    "{stats.assists}",
    "{stats.steals}",
    "{stats.blocks}",
    "{stats.turnovers}",
    "{stats.personal_fouls}",
    "{stats.technical_fouls}",
    signed(plus_minus),
  ]
}

fn team_name(game: Game, side: Side) -> Text { game.team(side).name else side.default_name }

fn made_of(shooting: Shooting) -> Text { "{shooting.made}-{shooting.attempts}" }

fn signed(number: Int) -> Text {
  if number > 0 { "+{number}" } else { "{number}" }
}
