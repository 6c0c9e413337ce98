// The command line of `panels`.
import cli

// Keeps a timed storyboard current while its panels are renamed, inserted and redrawn.
data Options {}

Options is cli.Cli

fn main() -> u8 {
  _ = cli.read<Options>("panels") catch e { return cli.report(e) }
  0
}
