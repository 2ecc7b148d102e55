// The command. It exits with 1 for a mistake in the scoresheet, with 2 for wrong arguments or a
// file that can't be read, and with 3 if the box score can't be written.
import cli
import io
import system
import ./box_score
import ./game { Game }
import ./scoresheet { Mistake, Scoresheet }

// Prints the box score for a basketball scoresheet, which is written as SHORTHAND.md describes.
data Options {
  file: cli.FileOrDash,  // the scoresheet, or - for standard input
}

Options is cli.Cli { file as "FILE" }

fn read_game(file: cli.FileOrDash) -> Game {
  var sheet = Scoresheet()
  io.reader_or_stdin(file.path()).each_line(line => sheet.add_line(line))
  sheet.finish()
}

fn main() -> u8 {
  options = cli.read<Options>("courtside") catch e { return cli.report(e) }
  game = read_game(options.file) catch e {
    return match e {
      Mistake(mistake) =>
        io.report(1, "courtside: line {mistake.line}: {system.unquoted_line(mistake.message)}")
      io.Error(reason) => io.report(2, "courtside: {reason}")
    }
  }

  io.write_stdout(box_score.render(game)) catch e {
    return io.report(3, "courtside: the box score couldn't be written: {e}")
  }

  0
}
