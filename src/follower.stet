// Keeps a board current with a folder of exports. One task takes in the exports, and hands each to
// another that makes the thumbnails, so a slow command never holds up the timings.
import error
import queue
import tasks
import ./exports { Export, Exports }
import ./hold { Lost }
import ./pictures { Pictures }
import ./report
import ./storage { BoardFolder, Held }
import ./thumbnails
import ./upgrade
import ./board { Board }

const retry_delay = 2s

pub type Mode = once | until_canceled

pub data Options { exports: Path, quiet: Duration, thumbnails: thumbnails.Options? }

pub fn run(folder: BoardFolder, options: Options, mode: Mode) {
  claim never uses BoardFolder.change_and_tell except [take_export]

  var held = folder.open_for_exports(options.exports)
  if mode is :until_canceled and held.folder.start_board() { held.folder.refresh_page() }
  loop {
    return follow(held.folder, options, mode) catch Lost(_) {
      _ = take held  // If the folder was only away for a moment, the old lock would be in the way.
      held = hold_again(folder, mode) else fail folder.already_followed()
      continue
    }
  }
}

// Waits until there's a board in the folder, or returns none if another command holds it.
fn hold_again(folder: BoardFolder, mode: Mode) -> Held? {
  var last_problem = ""
  loop {
    return folder.reopen_for_exports() catch e {
      if mode is :once or tasks.is_canceled() { fail e }
      wait_to_retry("{e}", edit last_problem)
      continue
    }
  }
}

fn wait_to_retry(problem: LogLine, edit last_problem: Text) {
  if "{problem}" != last_problem { Log.line("panels: {problem}; still trying") }
  last_problem = "{problem}"
  _ = tasks.sleep(retry_delay)
}

fn follow(folder: BoardFolder, options: Options, mode: Mode) {
  command = options.thumbnails else return take_exports(folder, options, mode, _ => {})
  queue.Queue<Export>.new(1).with_handle(taken => {
    _ = tasks.all(
      () => {
        take_exports(folder, options, mode, files => _ = queue.put(taken, files))
        queue.close(taken)
      },
      () => thumbnails.run(folder, command, taken),
    )
  })
}

fn take_exports(folder: BoardFolder, options: Options, mode: Mode, announce: fn(Export)) {
  var incoming = Exports.new(options.exports, options.quiet, folder), last_problem = ""
  if mode is :once {
    files = incoming.next() else fail error.other("no panels in {options.exports.display()}")
    _ = folder.start_board()
    return take_export(folder, files, announce)
  }

  while not tasks.is_canceled() {
    {
      match incoming.next() {
        some(files) => take_export(folder, files, announce)
        none => Log.line("panels: no panels in {options.exports.display()}; waiting for an export")
      }
    } catch e {
      if tasks.is_canceled() { return }
      if e is Lost(lost) { fail lost }

      // The folder may be away for a moment, or the disk full, so start over until it works.
      wait_to_retry("{e}", edit last_problem)
      incoming = Exports.new(options.exports, options.quiet, folder)
      continue
    }

    last_problem = ""
  }
}

fn take_export(folder: BoardFolder, files: Export, announce: fn(Export)) {
  // What's saved is exactly what this export makes of the board that was loaded, once upgraded.
  claim before BoardFolder.save(_, saved) {
    last BoardFolder.load returned loaded
      and last upgrade.find_renames returned renames
      and last Board.after_export(earlier, exported) returned made
      and upgrade.is_upgraded(loaded, earlier, renames)
      and exported == files
      and saved == made
  }

  claim if succeeds { BoardFolder.save returned _ }

  // Pictures are only swept by a board that has been saved.
  claim before Pictures.sweep(_, current) { BoardFolder.save(_, current) returned _ }

  updated = folder.change((edit board) => {
    if not board.has_ids_for(files.size) { fail folder.out_of_ids() }
    renames = upgrade.find_renames(board, files, folder.pictures())
    upgrade.copy_pictures(board, renames, folder.pictures())
    upgrade.apply(edit board, renames)
    board = board.after_export(files)
  })

  // Obsolete runs have to be known before their files are swept away.
  announce(files)
  folder.pictures().sweep(updated)
  Console.print(report.summary(updated))
}
