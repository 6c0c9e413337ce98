// `shot` and `unshot`, which say what shot some panels are in.
import ./board { Board }
import ./edits { Refusal }
import ./panel { Panel, PanelId, ShotName }

// Puts one panel, or a range of the story, in a shot or in none.
pub fn set_shot(edit board: Board, shot: ShotName?, first: PanelId, last: PanelId?) {
  proved require board.has_distinct_ids()
  claim if fails { board == old board }
  claim board.keeps_notes_of(old board)

  // It refuses just a backward range, or a shelved panel that isn't being taken out by itself.
  claim succeeds
    == ((shot is none and last is none)
      or any at in 0..board.panels.size { is_in_range(old board, at, first, last else first) })

  // The named panels are in that shot, and nothing else changes.
  claim board == Board { ..old board, panels: board.panels, shelf: board.shelf }
  claim board.panels.size == old board.panels.size and board.shelf.size == old board.shelf.size
  claim every at, was in old board.panels {
    board.panels[at]
      == if is_in_range(old board, at, first, last else first) {
        Panel { ..was, shot }
      } else {
        was
      }
  }

  claim every at, was in old board.shelf {
    board.shelf[at] == if succeeds and was.id == first { Panel { ..was, shot: none } } else { was }
  }

  if shot is none and last is none {
    board.known_panel(first).shot = none  // This one may be on the shelf.
    return
  }

  (start, end) = (story_position(board, first), story_position(board, last else first))
  if start > end { fail Refusal.backward_range }
  for at in start..end + 1 { board.panels[at].shot = shot }
}

spec fn is_in_range(board: Board, at: Int, first: PanelId, last: PanelId) -> Bool {
  board.panels.find_where(panel => panel.id == first) is some(start)
    and board.panels.find_where(panel => panel.id == last) is some(end)
    and start <= at <= end
}

fn story_position(board: Board, id: PanelId) -> Size {
  board.panels.find_where(panel => panel.id == id) else fail Refusal.on_the_shelf(id)
}
