// The command line of `panels`.
import cli
import io
import sockets
import tasks
import ./accepting
import ./board { Board }
import ./clearing
import ./edits
import ./fitting
import ./follower
import ./panel { Panel, PanelId, ShotName }
import ./pictures { Pictures }
import ./report
import ./schedule { JobLimit }
import ./settling
import ./shots
import ./storage { BoardFolder }
import ./thumbnails
import ./timeline { FrameRate, Frames }

// Redraws and duplicates are found by their neighbors, so no export may leave the story empty.
claim before Board.after_export(_, files) { files.size > 0 }

// A board is only saved by a change to the one that was loaded, or where there was none.
claim never uses BoardFolder.save except [BoardFolder.change_and_tell, BoardFolder.start_board]

// No other code writes a file, so none can get around the claims about saving.
claim never uses files except [
  files.read,
  io.lock,
  io.make_folders,
  BoardFolder.save,
  BoardFolder.save_page,
  Pictures.keep,
  Pictures.sweep,
  thumbnails.Runner.start,
  thumbnails.Runner.publish,
]

// Keeps a timed storyboard current while its panels are renamed, inserted and redrawn.
data Options {
  board: cli.File?,  // where the board is kept, if not in ./storyboard
  command: Command,
}

type Command =
  | follow(exports: cli.File, Following)  // keep the board current with a folder of panels
  | scan(exports: cli.File, Following)  // take in a folder of exported panels once
  | show  // list the panels, with their timings and notes
  | shots  // list the shots, as CSV
  | frames(panel: Text, count: Frames)  // set how long a panel lasts
  | note(panel: Text, text: Text)  // add a note to a panel
  | unnote(panel: Text, number: Int)  // remove one of a panel's notes
  | rate(fps: FrameRate)  // set the number of frames in a second
  | shot(name: ShotName, first: Text, last: Text?)  // put panels in a shot
  | unshot(first: Text, last: Text?)  // put panels in no shot
  | fit(name: ShotName, count: Frames)  // set how long a shot lasts
  | settle(panel: Text, now: Text)  // move a panel's notes and frames to another
  | accept  // settle the questions with one clear answer
  | dismiss(panel: Text)  // close a question, and move nothing
  | clear  // take cut panels off the shelf, unless they have notes

data Following {
  quiet: Wait = 2s,         // how long a pause ends an export
  thumbnail: cli.Setting?,  // makes a thumbnail, as PROGRAM DRAWING OUTPUT.png
  jobs: JobLimit = 4,       // how many thumbnails to make at once
  timeout: Wait = 1m,       // the time limit for each thumbnail
}

type Wait = Duration where it > 0s

Options is cli.Cli { board as "--board FOLDER", command as "COMMAND" }

Following is cli.Cli {
  quiet as "--quiet DURATION", thumbnail as "--thumbnail PROGRAM", timeout as "--timeout DURATION"
}

fn Following.for_follower(self, exports: cli.File) -> follower.Options {
  command = @thumbnail.map(program => thumbnails.Options {
    program,
    max_running: @jobs,
    time_limit: @timeout,
  })

  follower.Options { exports: exports.path(), quiet: @quiet, thumbnails: command }
}

// Whether a panel has the frame count or the notes that the command gives it, and no other change.
spec fn Command.changes_panel(self, was: Panel, now: Panel) -> Bool {
  match self {
    :frames(_, count) => now == Panel { ..was, frames: count }
    :note(_, text) => now == Panel { ..was, notes: now.notes }
      and now.notes == if was.notes.has(text) { was.notes } else { was.notes + [text] }
    :unnote(_, number) => now == Panel { ..was, notes: now.notes }
      and 1 <= number <= was.notes.size
      and now.notes == was.notes.without(number - 1)
    else => false
  }
}

spec fn Command.changes_only(self, id: PanelId, before: [Panel], after: [Panel]) -> Bool {
  after.size == before.size and every at, was in before {
    if was.id == id { @changes_panel(was, after[at]) } else { after[at] == was }
  }
}

// The prover can't read every command at once, so an edit's function claims what it saves.
fn run(folder: BoardFolder, command: Command) {
  claim before BoardFolder.save(_, _) { command is not :show | :shots }

  // No edit but unnote saves a board that has lost a note. Exports have their claims in follower.
  claim before BoardFolder.save(_, saved) {
    command is :unnote(_, _) | :follow(_, _) | :scan(_, _)
      or any BoardFolder.load(_) returned loaded { saved.keeps_notes_of(loaded) }
  }

  // An edit to a panel saves just that change, to just the panel that was found.
  claim before BoardFolder.save(_, saved) {
    if command is :frames(_, _) | :note(_, _) | :unnote(_, _) {
      any BoardFolder.load(_) returned loaded {
        saved == Board { ..loaded, panels: saved.panels, shelf: saved.shelf }
          and any edits.find(_, _) returned id {
            command.changes_only(id, loaded.panels, saved.panels)
              and command.changes_only(id, loaded.shelf, saved.shelf)
          }
      }
    }
  }

  claim before BoardFolder.save(_, saved) {
    if command is :rate(rate) {
      any BoardFolder.load(_) returned loaded { saved == Board { ..loaded, rate } }
    }
  }

  match command {
    :follow(exports, options) =>
      follower.run(folder, options.for_follower(exports), :until_canceled)
    :scan(exports, options) => follower.run(folder, options.for_follower(exports), :once)
    :show => Console.print(report.listing(folder.load()))
    :shots => print_lines(report.shots_csv(folder.load()))
    :frames(name, count) => change_panel(folder, name, (edit panel) => panel.frames = count)
    :note(name, text) =>
      change_panel(folder, name, (edit panel) => edits.add_note(edit panel, text))
    :unnote(name, number) =>
      change_panel(folder, name, (edit panel) => edits.remove_note(edit panel, number))
    :rate(rate) => _ = folder.change((edit board) => board.rate = rate)
    :shot(name, first, last) => change_shot(folder, name, first, last)
    :unshot(first, last) => change_shot(folder, none, first, last)
    :fit(name, count) => fit_shot(folder, name, count)
    :settle(source, target) => settle_panel(folder, source, target)
    :accept => accept_suggestions(folder)
    :dismiss(name) => dismiss_question(folder, name)
    :clear => clear_shelf(folder)
  }
}

fn print_lines(lines: [Text]) {
  for line in lines { Console.print(line) }
}

fn change_panel<E>(folder: BoardFolder, name: Str, apply: fn(edit Panel) fails E) {
  _ = folder.change((edit board) => {
    id = edits.find(board, name)
    apply(edit board.known_panel(id))
  })
}

fn change_shot(folder: BoardFolder, shot: ShotName?, first: Str, last: Text?) {
  claim before BoardFolder.save(_, saved) {
    any BoardFolder.load(_) returned loaded { saved.keeps_notes_of(loaded) }
  }

  _ = folder.change((edit board) => {
    first_id = edits.find(board, first)
    last_id = last.map(name => edits.find(board, name))
    shots.set_shot(edit board, shot, first_id, last_id)
  })
}

fn fit_shot(folder: BoardFolder, shot: ShotName, count: Frames) {
  claim before BoardFolder.save(_, saved) {
    any BoardFolder.load(_) returned loaded { fitting.is_fitted(loaded, saved, shot, count) }
  }

  _ = folder.change_and_tell(
    (edit board) => fitting.fit(edit board, shot, count),
    fitted => print_lines(fitted.map(report.fitted_line)),
  )
}

fn settle_panel(folder: BoardFolder, source: Str, target: Str) {
  claim before BoardFolder.save(_, saved) {
    any BoardFolder.load(_) returned loaded { saved.keeps_notes_of(loaded) }
  }

  _ = folder.change_and_tell(
    (edit board) => {
      (source_id, target_id) = (edits.find(board, source), edits.find(board, target))
      settling.settle(edit board, source_id, target_id)
    },
    dropped => print_lines(report.dropped_lines(dropped)),
  )
}

fn accept_suggestions(folder: BoardFolder) {
  claim before BoardFolder.save(_, saved) {
    any BoardFolder.load(_) returned loaded { saved.keeps_notes_of(loaded) }
  }

  (changed, accepted) = folder.change_and_tell(
    (edit board) => accepting.accept_suggestions(edit board),
    outcome => print_lines(outcome.dropped.flat_map(report.dropped_lines)),
  )
  Console.print("{accepted.settled} settled, {changed.questions.size} left")
}

fn dismiss_question(folder: BoardFolder, name: Str) {
  claim before BoardFolder.save(_, saved) {
    any BoardFolder.load(_) returned loaded { saved.keeps_notes_of(loaded) }
  }

  _ = folder.change((edit board) => settling.dismiss(edit board, edits.find(board, name)))
}

fn clear_shelf(folder: BoardFolder) {
  claim before BoardFolder.save(_, saved) {
    any BoardFolder.load(_) returned loaded { clearing.is_cleared(loaded, saved) }
  }

  // Once the board is saved, each panel that's gone has its line printed, even if the page fails.
  claim after BoardFolder.save(_, _) returned _ { print_lines returned _ }
  claim before print_lines(lines) {
    any clearing.clear_shelf(_) returned cleared { lines == cleared.map(report.shelved_line) }
  }

  (changed, cleared) = folder.change_and_tell(
    (edit board) => clearing.clear_shelf(edit board),
    panels => print_lines(panels.map(report.shelved_line)),
  )
  Console.print("{cleared.size} cleared, {changed.shelf.size} left")
}

pub fn main() -> u8 {
  options = cli.read<Options>("panels") catch e { return cli.report(e) }
  top: Path = if options.board is some(named) { named.path() } else { "storyboard" }
  given_as = options.board.map(named => copy named.text())
  (exit_code, received) = sockets.until_signal([:int, :term, :hup], 5s, () => {
    run(BoardFolder { top, given_as }, options.command) catch e {
      return if tasks.is_canceled() { 1 } else { io.report(1, "panels: {e}") }
    }

    u8(0)
  })

  if received is some(signal) { Signals.exit_with_signal(signal) }
  exit_code
}
