// Reads the folder that the drawing program exports to, once each burst of writing has ended.
//
// It looks at the folder regularly instead of asking the system for events. That also works on a
// shared drive, and if the drawing program replaces the whole folder.
import file_details
import io
import system { FileTime }
import tasks
import unix { Metadata }
import ./fingerprint
import ./names
import ./panel { ExportedFile }
import ./pictures { Pictures }

const poll_interval = 250ms

// The files are in story order. A folder with no panel files isn't an export.
pub type Export = List<ExportedFile> where it.size > 0

// What can be told about a file without reading it. Any write to the file changes this.
data FileVersion { name: Text, size: Int, inode: Int, modified: FileTime, changed: FileTime }

fn FileVersion.new(name: Str, file: Metadata) -> FileVersion {
  FileVersion {
    name,
    size: file.size,
    inode: file.inode,
    modified: file.modified,
    changed: file.changed,
  }
}

// A listed file was changed or removed before it had been read.
type Superseded {}

pub type Exports {
  folder: Path,
  quiet: Duration,
  copies: Pictures,
  latest: List<FileVersion>? = none,  // the listing that `next` last answered for
  drawings: Map<FileVersion, ExportedFile> = Map(),
}

// A burst has ended when the folder's panels haven't changed for the `quiet` time. Each drawing
// that's read is kept in `copies`.
pub fn Exports.new(folder: Path, quiet: Duration, copies: Pictures) -> Exports {
  Exports { folder, quiet, copies }
}

// Waits for a burst that it hasn't answered for yet to end. Returns the export, or none if the
// folder was left with no panels.
pub fn Exports.next(edit self) -> Export? {
  // Waiting again is only for an export that has changed, and never hides trouble with the copies.
  claim before Exports.wait_for_burst_end(_) { Pictures.keep never failed }

  loop {
    versions = @wait_for_burst_end()
    files = @read(versions) catch Superseded(_) { continue }

    // If the folder changed during the reading, these files may be only part of an export.
    if @list() != versions { continue }

    current = Set.of(versions)
    @drawings.retain((version, _) => current.has(version))
    @latest = versions
    return Export.of(files)
  }
}

fn Exports.wait_for_burst_end(edit self) -> List<FileVersion> {
  var seen = @list(), last_activity = Clock.monotonic()
  while tasks.sleep(poll_interval) is :woke {
    versions = @list()
    if versions != seen {
      // To be left empty again is news, even if the files in between never made an export.
      if @latest?.is_empty() == true { @latest = none }
      seen = versions
      last_activity = Clock.monotonic()
    } else if @latest != seen and Clock.monotonic() - last_activity >= @quiet {
      if not seen.any(version => @is_being_written(version)) { return seen }
      last_activity = Clock.monotonic()
    }
  }

  fail io.error(@folder, :canceled)
}

// Where the system can't tell, the quiet time has to be enough.
fn Exports.is_being_written(self, version: FileVersion) -> Bool {
  not @drawings.has(version) and io.is_open_for_writing("{@folder}/{version.name}") == true
}

fn Exports.list(self) -> List<FileVersion> {
  var versions = List<FileVersion>()
  for name in io.list_names(@folder).filter(names.is_panel) {
    file = file_details.metadata("{@folder}/{name}", follow: true) else continue
    if file.kind is :file { versions.push(FileVersion.new(name, file)) }
  }

  versions
}

fn Exports.read(edit self, versions: [FileVersion]) -> List<ExportedFile> {
  // A file is read again if its copy has been deleted.
  kept = @copies.names()
  @drawings.retain((_, file) => kept.has(pictures.copy_name(file.drawing, file.name)))

  by_name = Map.of(versions, version => (copy version.name, copy version))
  var files = List<ExportedFile>()
  for name in names.in_story_order(by_name.keys()) {
    version = by_name[name]
    if not @drawings.has(version) {
      if not tasks.yield_now() { fail io.error(@folder, :canceled) }
      contents = @contents_of(version)
      found = fingerprint.read(contents)
      @copies.keep(pictures.copy_name(found.current, name), contents)
      @drawings[version] = ExportedFile { name, drawing: found.current, former: found.former }
    }

    files.push(@drawings[version])
  }

  files
}

// Fails if the name has come to mean another file or version, whose drawing would otherwise be
// remembered as this one's.
fn Exports.contents_of(self, version: FileVersion) -> List<u8> {
  {
    file = io.open("{@folder}/{version.name}")
    contents = file.read_all()
    if FileVersion.new(version.name, file_details.metadata_of(file)) != version {
      fail Superseded {}
    }

    contents
  } catch io.Error { reason: :missing | :changed, .. } {
    fail Superseded {}
  }
}
