// The command line of `panels`.
import cli
import io
import ./exports
import ./report
import ./storage { BoardFolder }

// Keeps a timed storyboard current while its panels are renamed, inserted and redrawn.
data Options {
  board: cli.File?,  // where the board is kept, if not in ./storyboard
  command: Command,
}

type Command =
  | scan(exports: cli.File)  // take in a folder of exported panels once
  | show                     // list the panels, with their timings and notes

Options is cli.Cli { board as "--board FOLDER", command as "COMMAND" }

fn run(folder: BoardFolder, command: Command) {
  match command {
    :scan(source) => {
      files = exports.read(source.path())
      folder.create()
      Console.print(
        report.summary(folder.change((edit board) => board = board.after_export(files)))
      )
    }
    :show => Console.print(report.listing(folder.load()))
  }
}

fn main() -> u8 {
  options = cli.read<Options>("panels") catch e { return cli.report(e) }
  top: Path = if options.board is some(named) { named.path() } else { "storyboard" }
  run(BoardFolder { top }, options.command) catch e { return io.report(1, "panels: {e}") }

  0
}
