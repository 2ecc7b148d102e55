// What the cells of a box score should say, stated for the claims in box_score.stet. None of this
// runs, and it shares no logic with the code that it checks.
import ../entry { Jersey, PlayerId, Side }
import ../game { Game }
import ../stats { Stats }
import ../team { Player }
import ./terms { game_time, other, period_of, team_of }

pub spec fn is_period_heading_row(row: [Text], game: Game) -> Bool {
  periods = period_of(game)
  row.size == periods + 2
    and (every period in 1..=periods { is_period_heading(row[period], game, period) })
    and row[periods + 1] == "Final"
}

pub spec fn is_period_heading(cell: Str, game: Game, period: Int) -> Bool {
  if game.clock is some(clock) and period > clock.timing.regular_periods {
    overtime = period - clock.timing.regular_periods
    if overtime == 1 { cell == "OT" } else { cell == signed_decimal(overtime) + "OT".bytes }
  } else {
    cell == signed_decimal(period)
  }
}

// The periods' points are followed by the final score.
pub spec fn is_score_row(row: [Text], game: Game, side: Side) -> Bool {
  team = team_of(game, side)
  finished = team.finished_periods
  row.size == finished.size + 3
    and is_team_name(row[0], game, side)
    and (every period, points in finished { row[period + 1] == signed_decimal(points) })
    and row[row.size - 2] == signed_decimal(team.score - finished.sum())
    and row[row.size - 1] == signed_decimal(team.score)
}

// The headings are followed by each player in the roster's order, the Team row unless it's empty,
// and the Total row.
pub spec fn is_team_table(rows: [List<Text>], game: Game, side: Side) -> Bool {
  team = team_of(game, side)
  opponent = team_of(game, other(side))
  has_clock = game.clock is not none
  has_team_row = team.own_stats != Stats {}
  rows.size == team.players.size + (if has_team_row { 3 } else { 2 })
    and is_heading_row(rows[0], game, side)
    and (every at, listed in team.players.entry_list() {
      is_player_row(rows[at + 1], listed.key, listed.value, has_clock)
    })
    and (if has_team_row {
      is_summary_row(rows[rows.size - 2], "Team", has_clock, 0, 0, 0)
    })
    and is_summary_row(
      rows[rows.size - 1],
      "Total",
      has_clock,
      5 * game_time(game),
      team.score,
      5 * (team.score - opponent.score),
    )
}

// MIN is the first of the figures if there's a clock, and otherwise PTS is.
const first_figure = 2

spec fn points_column(has_clock: Bool) -> Int {
  if has_clock { 3 } else { 2 }
}

spec fn fouls_column(has_clock: Bool) -> Int {
  if has_clock { 13 } else { 12 }
}

spec fn plus_minus_column(has_clock: Bool) -> Int {
  if has_clock { 15 } else { 14 }
}

spec fn is_heading_row(row: [Text], game: Game, side: Side) -> Bool {
  has_clock = game.clock is not none
  row.size == plus_minus_column(has_clock) + 1
    and is_team_name(row[1], game, side)
    and (if has_clock { row[first_figure] == "MIN" })
    and row[points_column(has_clock)] == "PTS"
    and row[fouls_column(has_clock)] == "PF"
    and row[plus_minus_column(has_clock)] == "+/-"
}

pub spec fn is_player_row(row: [Text], jersey: Jersey, player: Player, has_clock: Bool) -> Bool {
  row.size > first_figure
    and row[0] == jersey
    and row[1] == (if player.role == :starter { player.name + " *" } else { player.name })
    and if player.role == :did_not_play and player.stats == Stats {} {
      row.size == first_figure + 1 and row[first_figure] == "DNP"
    } else {
      has_figures(row, has_clock, player.seconds, player.points, player.plus_minus)
        and row[fouls_column(has_clock)] == signed_decimal(player.stats.personal_fouls)
    }
}

spec fn is_summary_row(
  row: [Text],
  label: Str,
  has_clock: Bool,
  seconds: Int,
  points: Int,
  plus_minus: Int,
) -> Bool {
  has_figures(row, has_clock, seconds, points, plus_minus) and row[0] == "" and row[1] == label
}

spec fn has_figures(
  row: [Text],
  has_clock: Bool,
  seconds: Int,
  points: Int,
  plus_minus: Int,
) -> Bool {
  sign = if plus_minus > 0 { "+" } else { "" }
  row.size == plus_minus_column(has_clock) + 1
    and (if has_clock { is_minutes(row[first_figure], seconds) })
    and row[points_column(has_clock)] == signed_decimal(points)
    and row[plus_minus_column(has_clock)] == sign.bytes + signed_decimal(plus_minus)
}

pub spec fn is_minutes(cell: Str, seconds: Int) -> Bool {
  cell == signed_decimal(seconds / 60) + ":".bytes + zero_padded(seconds % 60, 2)
}

spec fn is_team_name(cell: Str, game: Game, side: Side) -> Bool {
  match team_of(game, side).name {
    some(name) => cell == name
    none => cell == if side == :home { "Home" } else { "Away" }
  }
}

// What follows the legend.
pub spec fn is_fouled_out_line(line: Str, game: Game) -> Bool {
  outs = game.foul_outs.in_order
  if outs.size == 0 { return line == "" }
  line == "Fouled out: ".bytes + outs.map(out => written(out.player)).join(", ") + "\n".bytes
}

spec fn written(player: PlayerId) -> List<u8> {
  (if player.side == :home { "H" } else { "A" }).bytes + player.jersey.bytes
}
