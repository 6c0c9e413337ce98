// Reads the folder that the drawing program exports to, once each burst of writing has ended.
//
// It looks at the folder regularly instead of asking the system for events. That also works on a
// shared drive, and if the drawing program replaces the whole folder.
import io
import tasks
import ./file_versions { FileVersion, Superseded }
import ./names
import ./open_files { HoldUp, OpenFiles }
import ./panel { ExportedFile }
import ./pictures { Pictures }
import ./storage { BoardFolder }

const poll_interval = 250ms

// The files are in story order. A folder with no panel files isn't an export.
pub type Export = List<ExportedFile> where it.size > 0

pub type Exports {
  folder: Path,
  quiet: Duration,
  board: BoardFolder,
  latest: List<FileVersion>? = none,                 // the listing that `next` last answered for
  drawings: Map<FileVersion, ExportedFile> = Map(),  // These files count as unchanged.
  open_files: OpenFiles,
}

// A burst has ended when the folder's panels haven't changed for the `quiet` time. Each drawing
// that's read is kept in the board's pictures.
pub fn Exports.new(folder: Path, quiet: Duration, board: BoardFolder) -> Exports {
  Exports { folder, quiet, board, open_files: OpenFiles(folder, board) }
}

// Waits for a burst that it hasn't answered for yet to end. Returns the export, or none if the
// folder was left with no panels.
pub fn Exports.next(edit self) -> Export? {
  // Waiting again is only for an export that has changed, and never hides trouble with the copies.
  claim before Exports.wait_for_burst_end(_, _) { Pictures.keep never failed }

  var hold_up = HoldUp()
  loop {
    versions = @wait_for_burst_end(edit hold_up) catch Superseded(_) { continue }
    files = @read(versions) catch Superseded(_) { continue }

    // If the folder changed during the reading, these files may be only part of an export.
    if file_versions.list(@folder) != versions { continue }

    current = Set.of(versions)
    @drawings.retain((version, _) => current.has(version))
    @latest = versions
    return Export.of(files)
  }
}

fn Exports.wait_for_burst_end(edit self, edit hold_up: HoldUp) -> List<FileVersion> {
  var seen = file_versions.list(@folder), last_activity = Clock.monotonic()
  @open_files.remember_if_first(seen)
  while tasks.sleep(poll_interval) is :woke {
    versions = file_versions.list(@folder)
    if versions != seen {
      // To be left empty again is news, even if the files in between never made an export.
      if @latest?.is_empty() == true { @latest = none }
      seen = versions
      last_activity = Clock.monotonic()
    } else if Clock.monotonic() - last_activity >= @quiet {
      if @latest == seen {
        hold_up = HoldUp()  // Any export that was held up has been taken back.
        continue
      }

      open = seen.filter(version => not @drawings.has(version) and @open_files.has(version))
      @open_files.recognize_unchanged(open, edit @drawings)
      being_written = open.filter(version => not @drawings.has(version))
      if being_written.is_empty() { return seen }

      hold_up.report_once(being_written)
      last_activity = Clock.monotonic()
    }
  }

  fail io.error(@folder, :canceled)
}

fn Exports.read(edit self, versions: [FileVersion]) -> List<ExportedFile> {
  copies = @board.pictures()
  kept = copies.names()
  by_name = Map.of(versions, version => (copy version.name, copy version))
  var files = List<ExportedFile>()
  for name in names.in_story_order(by_name.keys()) {
    version = by_name[name]

    // A file is read again if its copy has been deleted.
    is_kept =
      @drawings.get(version) is some(known) and kept.has(pictures.copy_name(known.drawing, name))
    if not is_kept {
      if not tasks.yield_now() { fail io.error(@folder, :canceled) }
      contents = file_versions.read(@folder, version)
      file = ExportedFile(name, contents)
      copies.keep(pictures.copy_name(file.drawing, name), contents)
      @drawings[version] = file
    }

    files.push(@drawings[version])
  }

  files
}
