// The command. It exits with 1 for a mistake in the scoresheet, with 2 for wrong arguments or a
// file that can't be read, and with 3 if the box score can't be written.
import cli
import io
import system
import ./box_score
import ./game { Game }
import ./scoresheet { Mistake, Scoresheet }

// Prints the box score for a basketball scoresheet, which is written as SHORTHAND.md describes.
data Options {
  file: cli.FileOrDash,  // the scoresheet, or - for standard input
}

Options is cli.Cli { file as "FILE" }

fn read_game(file: cli.FileOrDash) -> Game {
  // A line's mistake has that line's number, and ends the reading.
  claim before Scoresheet.add_line(sheet, _) {
    sheet.lines_read == Scoresheet.add_line.calls.size and Scoresheet.add_line never failed
  }

  claim every Scoresheet.add_line failed mistake { fails Mistake(reported) and reported == mistake }
  claim before Scoresheet.finish(sheet) { sheet.lines_read == Scoresheet.add_line.calls.size }
  claim every Scoresheet.finish failed mistake { fails Mistake(reported) and reported == mistake }
  claim if succeeds {
    last Scoresheet.finish returned game and identical(result, game)
  }

  var sheet = Scoresheet()
  io.reader_or_stdin(file.path()).each_line(line => sheet.add_line(line))
  sheet.finish()
}

fn complaint(mistake: Mistake) -> LogLine {
  claim result.starts_with("courtside: line {mistake.line}: ")

  "courtside: line {mistake.line}: {system.unquoted_line(mistake.message)}"
}

fn main() -> u8 {
  claim read_game called or cli.read<Options> failed _

  // The box score of a game that was read to its end is printed, and nothing else but the help.
  claim after read_game returned _ { io.write_stdout called }
  claim before io.write_stdout(bytes) {
    any read_game returned game { bytes == box_score.render(game) }
  }

  claim never uses Stdout except [io.write_stdout, cli.read, cli.report]
  claim after read_game failed Mistake(mistake) {
    result == 1 and any io.report(_, reason) returned _ { reason == complaint(mistake) }
  }

  options = cli.read<Options>("courtside") catch e { return cli.report(e) }
  game = read_game(options.file) catch e {
    return match e {
      Mistake(mistake) => io.report(1, complaint(mistake))
      io.Error(reason) => io.report(2, "courtside: {reason}")
    }
  }

  io.write_stdout(box_score.render(game)) catch e {
    return io.report(3, "courtside: the box score couldn't be written: {e}")
  }

  0
}
