// The changes that the artist makes by hand.
import unicode
import ./board { Board }
import ./panel { Panel, PanelId }

pub type Refusal = no_such_panel(Text) | no_such_note(Int) | blank_note

pub Refusal is Shown {
  fn text(self) -> LogLine {
    match self {
      :no_such_panel(name) => "there's no panel {name}"
      :no_such_note(number) => "that panel has no note {number}"
      :blank_note => "a note can't be blank"
    }
  }
}

// Finds a panel by its file's name, or by its id, as in @12. A shelved panel has only its id, since
// its old name may be another panel's by now.
pub fn find(board: Board, name: Str) -> PanelId {
  if board.panels.first_where(panel => panel.name == name) is some(named) { return named.id }
  if name.strip_prefix("@")?.to_int() is some(id) and board.panel(id) is some(found) {
    return found.id
  }

  fail Refusal.no_such_panel(name)
}

// Adding a note twice has no effect, so it's safe to repeat a command that was interrupted.
pub fn add_note(edit panel: Panel, note: Str) {
  if unicode.trim(note).is_empty() { fail Refusal.blank_note }
  panel.notes.push_unique(note)
}

// Notes are numbered from 1.
pub fn remove_note(edit panel: Panel, number: Int) {
  if number < 1 or number > panel.notes.size { fail Refusal.no_such_note(number) }
  _ = panel.notes.remove(number - 1)
}
