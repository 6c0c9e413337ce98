// `clear`, which is how the artist gets rid of cut panels.
import ./board { Board }
import ./panel { Panel, PanelId }

// Takes the cut panels off the shelf, and returns them in order. One that has notes stays, since
// a vanished panel's notes are never discarded.
pub fn clear_shelf(edit board: Board) -> List<Panel> {
  claim is_cleared(old board, board)
  claim result == old board.shelf.filter(panel => is_due_to_go(board, panel))
  claim board.keeps_notes_of(old board)

  // No panel goes without being in the result, and no question is left without its panel.
  claim every panel in old board.shelf { board.shelf.has(panel) or result.has(panel) }
  claim every question in board.questions {
    if (old board).has_id(question.panel) { board.has_id(question.panel) }
  }

  in_question = Set.of(board.questions.map(question => question.panel))
  cleared = board.shelf.filter(panel => can_clear(panel, in_question))
  board.shelf.retain(panel => not can_clear(panel, in_question))
  cleared
}

// Only the shelf changes, and the panels that stay on it keep their order.
pub spec fn is_cleared(before: Board, after: Board) -> Bool {
  after == Board { ..before, shelf: after.shelf }
    and after.shelf == before.shelf.filter(panel => not is_due_to_go(before, panel))
}

spec fn is_due_to_go(board: Board, shelved: Panel) -> Bool {
  shelved.notes.size == 0 and not board.asks_about(shelved.id)
}

fn can_clear(shelved: Panel, in_question: Set<PanelId>) -> Bool {
  shelved.notes.is_empty() and not in_question.has(shelved.id)
}
