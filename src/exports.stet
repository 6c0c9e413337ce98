// Reads the folder that the drawing program exports to, once each burst of writing has ended.
//
// It looks at the folder regularly instead of asking the system for events. That also works on a
// shared drive, and if the drawing program replaces the whole folder.
import file_details
import io
import system { FileTime }
import tasks
import unix { Metadata }
import ./names
import ./panel { ExportedFile }
import ./pictures { Pictures }
import ./storage { BoardFolder }
import ./upgrade

const poll_interval = 250ms

// The files are in story order. A folder with no panel files isn't an export.
pub type Export = List<ExportedFile> where it.size > 0

// What can be told about a file without reading it. Any write to the file changes this.
data FileVersion { name: Text, size: Int, inode: Int, modified: FileTime, changed: FileTime }

fn FileVersion.new(name: Str, file: Metadata) -> FileVersion {
  FileVersion {
    name,
    size: file.size,
    inode: file.inode,
    modified: file.modified,
    changed: file.changed,
  }
}

// A listed file was changed or removed before it had been read.
type Superseded {}

pub type Exports {
  folder: Path,
  quiet: Duration,
  board: BoardFolder,
  latest: List<FileVersion>? = none,  // the listing that `next` last answered for
  drawings: Map<FileVersion, ExportedFile> = Map(),
  // The files of the first listing, until they've been compared with the board.
  found_at_start: Set<FileVersion>? = none,
  is_held_up: Bool = false,  // whether this export has been reported as waiting for an open file
}

// A burst has ended when the folder's panels haven't changed for the `quiet` time. Each drawing
// that's read is kept in the board's pictures.
pub fn Exports.new(folder: Path, quiet: Duration, board: BoardFolder) -> Exports {
  Exports { folder, quiet, board }
}

// Waits for a burst that it hasn't answered for yet to end. Returns the export, or none if the
// folder was left with no panels.
pub fn Exports.next(edit self) -> Export? {
  // Waiting again is only for an export that has changed, and never hides trouble with the copies.
  claim before Exports.wait_for_burst_end(_) { Pictures.keep never failed }

  loop {
    versions = @wait_for_burst_end() catch Superseded(_) { continue }
    files = @read(versions) catch Superseded(_) { continue }

    // If the folder changed during the reading, these files may be only part of an export.
    if @list() != versions { continue }

    current = Set.of(versions)
    @drawings.retain((version, _) => current.has(version))
    @latest = versions
    @is_held_up = false
    return Export.of(files)
  }
}

fn Exports.wait_for_burst_end(edit self) -> List<FileVersion> {
  var seen = @list(), last_activity = Clock.monotonic()
  if @found_at_start is none { @found_at_start = Set.of(seen) }
  while tasks.sleep(poll_interval) is :woke {
    versions = @list()
    if versions != seen {
      // To be left empty again is news, even if the files in between never made an export.
      if @latest?.is_empty() == true { @latest = none }
      seen = versions
      last_activity = Clock.monotonic()
    } else if Clock.monotonic() - last_activity >= @quiet {
      if @latest == seen {
        @is_held_up = false  // Any export that was held up has been taken back.
        continue
      }

      open = @names_being_written(seen)
      if open.is_empty() { return seen }
      @report_held_up(open)
      last_activity = Clock.monotonic()
    }
  }

  fail io.error(@folder, :canceled)
}

// Where the system can't tell, the quiet time has to be enough.
fn Exports.names_being_written(edit self, versions: [FileVersion]) -> List<Text> {
  open = versions.filter(version => {
    not @drawings.has(version) and io.is_open_for_writing("{@folder}/{version.name}") == true
  })

  @recognize_unchanged(open)
  open.filter(version => not @drawings.has(version)).map(version => copy version.name)
}

// A file that was there at the start is unchanged if the board has its drawing under its name.
fn Exports.recognize_unchanged(edit self, versions: [FileVersion]) {
  due = versions.filter(version => @found_at_start?.has(version) == true)
  if due.is_empty() { return }

  saved = @board.load() catch io.Error { reason: :missing, .. } { return }
  for version in due {
    if edit @found_at_start is some(left) { _ = left.swap_remove(version) }
    panel = saved.panels.first_where(panel => panel.name == version.name) else continue
    file = ExportedFile(version.name, @contents_of(version))
    if upgrade.shows(panel, file, @board.pictures()) { @drawings[version] = file }
  }
}

fn Exports.report_held_up(edit self, open: [Text]) {
  if @is_held_up { return }
  @is_held_up = true
  listed = system.unquoted_line(names.in_story_order(open).join(", "))
  Log.line("panels: waiting for what's open for writing: {listed}")
}

fn Exports.list(self) -> List<FileVersion> {
  var versions = List<FileVersion>()
  for name in io.list_names(@folder).filter(names.is_panel) {
    file = file_details.metadata("{@folder}/{name}", follow: true) else continue
    if file.kind is :file { versions.push(FileVersion.new(name, file)) }
  }

  versions
}

fn Exports.read(edit self, versions: [FileVersion]) -> List<ExportedFile> {
  copies = @board.pictures()
  kept = copies.names()
  by_name = Map.of(versions, version => (copy version.name, copy version))
  var files = List<ExportedFile>()
  for name in names.in_story_order(by_name.keys()) {
    version = by_name[name]

    // A file is read again if its copy has been deleted.
    is_kept =
      @drawings.get(version) is some(known) and kept.has(pictures.copy_name(known.drawing, name))
    if not is_kept {
      if not tasks.yield_now() { fail io.error(@folder, :canceled) }
      contents = @contents_of(version)
      file = ExportedFile(name, contents)
      copies.keep(pictures.copy_name(file.drawing, name), contents)
      @drawings[version] = file
    }

    files.push(@drawings[version])
  }

  files
}

// Fails if the name has come to mean another file or version, whose drawing would otherwise be
// remembered as this one's.
fn Exports.contents_of(self, version: FileVersion) -> List<u8> {
  {
    file = io.open("{@folder}/{version.name}")
    contents = file.read_all()
    if FileVersion.new(version.name, file_details.metadata_of(file)) != version {
      fail Superseded {}
    }

    contents
  } catch io.Error { reason: :missing | :changed, .. } {
    fail Superseded {}
  }
}
