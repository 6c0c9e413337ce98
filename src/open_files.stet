// A changed file that's still open for writing holds up its export. No earlier listing can say
// whether a file that was there at the start has changed, so that one is compared with the board.
import io
import system
import ./file_versions { FileVersion }
import ./names
import ./panel { ExportedFile }
import ./storage { BoardFolder }
import ./upgrade

pub type OpenFiles {
  folder: Path,
  board: BoardFolder,
  first_listing: Set<FileVersion>? = none,
  compared: Set<FileVersion> = Set(),  // Each is compared with the board only once.
}

pub fn OpenFiles.new(folder: Path, board: BoardFolder) -> OpenFiles { OpenFiles { folder, board } }

pub fn OpenFiles.remember_if_first(edit self, listing: [FileVersion]) {
  if @first_listing is none { @first_listing = Set.of(listing) }
}

// Where the system can't tell, the quiet time has to be enough.
pub fn OpenFiles.has(self, version: FileVersion) -> Bool {
  io.is_open_for_writing("{@folder}/{version.name}") == true
}

// Reads the open files that were there at the start, and adds each to `unchanged` if the saved
// board has its drawing under its name. They stay added even if a later one can't be read.
pub fn OpenFiles.recognize_unchanged(
  edit self,
  open: [FileVersion],
  edit unchanged: Map<FileVersion, ExportedFile>,
) {
  due = open.filter(version => @first_listing?.has(version) == true and not @compared.has(version))
  if due.is_empty() { return }

  saved = @board.load() catch io.Error { reason: :missing, .. } { return }
  for version in due {
    @compared.add(version)
    panel = saved.panels.first_where(panel => panel.name == version.name) else continue
    file = ExportedFile(version.name, file_versions.read(@folder, version))
    if upgrade.shows(panel, file, @board.pictures()) { unchanged[version] = file }
  }
}

// One export's wait for its open files.
pub type HoldUp { is_reported: Bool }

pub fn HoldUp.new() -> HoldUp { HoldUp { is_reported: false } }

pub fn HoldUp.report_once(edit self, being_written: [FileVersion]) {
  if @is_reported { return }
  @is_reported = true
  listed = names.in_story_order(being_written.map(version => copy version.name)).join(", ")
  Log.line("panels: waiting for what's open for writing: {system.unquoted_line(listed)}")
}
