// Reads the folder that the drawing program exports to.
import io
import ./fingerprint
import ./names
import ./panel { ExportedFile }

pub fn read(folder: Path) -> List<ExportedFile> {
  var files = List<ExportedFile>()
  for name in names.in_story_order(io.list_names(folder).filter(names.is_panel)) {
    files.push(ExportedFile { name, drawing: fingerprint.of(io.read("{folder}/{name}")) })
  }

  files
}
