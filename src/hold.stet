// A follower's hold on its board. It locks a file in the board's folder, and that keeps nobody out
// once the file has been deleted or moved. So it confirms its hold before each write.
import file_details
import io
import unix { Metadata }

pub type Hold { path: Path, locked: Metadata }

pub fn Hold.new(path: Path, lock: io.Lock) -> Hold {
  Hold { path, locked: file_details.metadata_of(lock.file) }
}

pub type Lost {}

pub Lost is Shown {
  fn text(self) -> LogLine { "the board's folder was deleted or replaced" }
}

// A command that only edits has no hold, and works on whichever board is there.
pub fn confirm(hold: Hold?) {
  held = hold else return
  found = file_details.metadata(held.path, follow: true) else fail Lost {}
  if not found.is_same_file(held.locked) { fail Lost {} }
}
