// What the artist's edits share, which is finding a panel and refusing, and the edits to notes.
// The other edits are in shots, fitting, settling, accepting and clearing.
import unicode
import ./board { Board }
import ./panel { Panel, PanelId, ShotName }

pub type Refusal =
  | no_such_panel(Text)
  | no_such_note(Int)
  | blank_note
  | same_panel
  | shelved_target
  | no_question
  | on_the_shelf(PanelId)
  | backward_range
  | empty_shot(ShotName)
  | too_few_frames(shot: ShotName, panel_count: Size)
  | open_question(shot: ShotName, about: PanelId)

pub Refusal is Shown {
  fn text(self) -> LogLine {
    match self {
      :no_such_panel(name) => "there's no panel {name}"
      :no_such_note(number) => "that panel has no note {number}"
      :blank_note => "a note can't be blank"
      :same_panel => "those are the same panel; to leave its notes where they are, use dismiss"
      :shelved_target => "the second panel can't be one that's on the shelf"
      :no_question => "there's no question about that panel"
      :on_the_shelf(id) => "@{id} is on the shelf"
      :backward_range => "the range is backward: its first panel comes after its last"
      :empty_shot(shot) => "shot {shot} has no panel in the story"
      :too_few_frames(shot, panel_count) =>
        "too few frames: shot {shot} has {panel_count} panels, and each needs at least one"
      :open_question(shot, about) =>
        "the question about @{about} involves shot {shot}; settle or dismiss it first"
    }
  }
}

// Finds a panel by its file's name, or by its id, as in @12. A shelved panel has only its id, since
// its old name may be another panel's by now.
pub fn find(board: Board, name: Str) -> PanelId {
  if board.panels.first_where(panel => panel.name == name) is some(named) { return named.id }
  if name.strip_prefix("@")?.to_int() is some(id) and board.panel(id) is some(found) {
    return found.id
  }

  fail Refusal.no_such_panel(name)
}

// Adding a note twice has no effect, so it's safe to repeat a command that was interrupted.
pub fn add_note(edit panel: Panel, note: Str) {
  if unicode.trim(note).is_empty() { fail Refusal.blank_note }
  panel.notes.push_unique(note)
}

// Notes are numbered from 1.
pub fn remove_note(edit panel: Panel, number: Int) {
  claim fails == not (1 <= number <= old panel.notes.size)
  claim panel.notes == if fails { old panel.notes } else { (old panel.notes).without(number - 1) }

  if number < 1 or number > panel.notes.size { fail Refusal.no_such_note(number) }
  _ = panel.notes.remove(number - 1)
}
