// Lists the panel files in a folder, and reads each one only as it was when it was listed.
import file_details
import io
import system { FileTime }
import unix { Metadata }
import ./names

// What can be told about a file without reading it. Any write to the file changes this.
pub data FileVersion { name: Text, size: Int, inode: Int, modified: FileTime, changed: FileTime }

fn FileVersion.new(name: Str, file: Metadata) -> FileVersion {
  FileVersion {
    name,
    size: file.size,
    inode: file.inode,
    modified: file.modified,
    changed: file.changed,
  }
}

// A listed file was changed or removed before it had been read.
pub type Superseded {}

pub fn list(folder: Path) -> List<FileVersion> {
  var versions = List<FileVersion>()
  for name in io.list_names(folder).filter(names.is_panel) {
    file = file_details.metadata("{folder}/{name}", follow: true) else continue
    if file.kind is :file { versions.push(FileVersion.new(name, file)) }
  }

  versions
}

// Fails if the name has come to mean another file or version, whose drawing would otherwise be
// remembered as this one's.
pub fn read(folder: Path, version: FileVersion) -> List<u8> {
  {
    file = io.open("{folder}/{version.name}")
    contents = file.read_all()
    if FileVersion.new(version.name, file_details.metadata_of(file)) != version {
      fail Superseded {}
    }

    contents
  } catch io.Error { reason: :missing | :changed, .. } {
    fail Superseded {}
  }
}
