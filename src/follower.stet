// Keeps a board current with a folder of exports.
import tasks
import ./board { Board }
import ./exports { Exports }
import ./report
import ./storage { BoardFolder }

const retry_delay = 2s

pub data Source { folder: Path, quiet: Duration }

pub fn scan(folder: BoardFolder, source: Source) {
  _lock = folder.open_for_exports(source.folder)
  var incoming = Exports.new(source.folder, source.quiet, folder.pictures())
  _ = take_next_export(folder, edit incoming)
}

// Runs until it's canceled.
pub fn follow(folder: BoardFolder, source: Source) {
  _lock = folder.open_for_exports(source.folder)
  var incoming = Exports.new(source.folder, source.quiet, folder.pictures()), last_problem = ""
  while not tasks.is_canceled() {
    _ = take_next_export(folder, edit incoming) catch e {
      if tasks.is_canceled() { return }

      // The folder may be away for a moment, or the disk full, so start over until it works.
      if "{e}" != last_problem { Log.line("panels: {e}; still trying") }
      last_problem = "{e}"
      incoming = Exports.new(source.folder, source.quiet, folder.pictures())
      _ = tasks.sleep(retry_delay)
      continue
    }

    last_problem = ""
  }
}

fn take_next_export(folder: BoardFolder, edit incoming: Exports) -> Board {
  files = incoming.next()
  updated = folder.change((edit board) => board = board.after_export(files))
  folder.pictures().sweep(updated)
  Console.print(report.summary(updated))
  updated
}
