// `settle` and `dismiss`, which are the artist's two answers to a question.
import ./board { Board }
import ./edits { Refusal }
import ./panel { Panel, PanelId, ShotName }
import ./places
import ./questions
import ./timeline { Frames }

// A frame count that gave way to a different one. The artist has to be told of it.
pub data DroppedCount { source: PanelId, dropped: Frames, target: PanelId, kept: Frames }

// Likewise, a shelved panel's shot.
pub data DroppedShot { source: PanelId, dropped: ShotName, target: PanelId, kept: ShotName }

// What was dropped when one panel was settled.
pub data Dropped { count: DroppedCount?, shot: DroppedShot? }

// Says that one panel is now another, which takes over its notes, its frame count and its shot.
pub fn settle(edit board: Board, source_id: PanelId, target_id: PanelId) -> Dropped {
  proved require board.has_distinct_ids()
  claim board.has_distinct_ids()
  claim fails == (source_id == target_id or old board.shelf.any(panel => panel.id == target_id))
  claim if fails { board == old board }
  claim board.keeps_notes_of(old board)

  // The target has both panels' notes and redraws, and any frame count or shot that it lacked.
  claim board.panels.size == old board.panels.size
  claim every at, target in old board.panels {
    every source in old (board.panels + board.shelf) {
      if succeeds and target.id == target_id and source.id == source_id {
        has_taken_over(board.panels[at], target, source)
      }
    }
  }

  // If that isn't the frame count that the source had, the result says so.
  claim every at, target in old board.panels {
    every source in old (board.panels + board.shelf) {
      if succeeds and target.id == target_id and source.id == source_id {
        if source.frames is some(had) and board.panels[at].frames is some(kept) and kept != had {
          result.count == DroppedCount { source: source_id, dropped: had, target: target_id, kept }
        } else {
          result.count is none
        }
      }
    }
  }

  // A source that's in the story stays in its shot. If a shelved one's is lost, the result says so.
  claim every at, source in old board.panels {
    if succeeds and source.id == source_id {
      board.panels[at].shot == source.shot and result.shot is none
    }
  }

  claim every at, target in old board.panels {
    every source in old board.shelf {
      if succeeds and target.id == target_id and source.id == source_id {
        if source.shot is some(had) and board.panels[at].shot is some(kept) and kept != had {
          result.shot == DroppedShot { source: source_id, dropped: had, target: target_id, kept }
        } else {
          result.shot is none
        }
      }
    }
  }

  // The source is left with neither notes nor a frame count.
  claim every panel in board.panels + board.shelf {
    if succeeds and panel.id == source_id { panel.notes.size == 0 and panel.frames is none }
  }

  // No other panel changes, in the story or on the shelf.
  claim every at, panel in old board.panels {
    panel.id == source_id or panel.id == target_id or board.panels[at] == panel
  }

  claim every panel in old board.shelf { panel.id == source_id or board.shelf.has(panel) }

  // Any other question stays open, unless the target was its only candidate.
  claim every question in old board.questions {
    if question.panel != source_id and question.candidates.any(id => id != target_id) {
      board.asks_about(question.panel)
    }
  }

  if source_id == target_id { fail Refusal.same_panel }
  if board.shelf.any(panel => panel.id == target_id) { fail Refusal.shelved_target }

  source = copy board.known_panel(source_id)
  target = board.known_panel(target_id)
  is_shelved = board.shelf.any(panel => panel.id == source_id)
  dropped = Dropped {
    count: dropped_count(source, target),
    shot: if is_shelved { dropped_shot(source, target) } else { none },
  }

  take_over(edit board.known_panel(target_id), source)
  board.known_panel(source_id) = Panel { ..source, notes: [], frames: none }
  board.shelf.retain(panel => panel.id != source_id)
  questions.answer(edit board.questions, board.shelf, source_id, target_id)
  dropped
}

fn dropped_count(source: Panel, target: Panel) -> DroppedCount? {
  (dropped, kept) = (try source.frames, try target.frames)
  if dropped == kept { return none }
  DroppedCount { source: source.id, dropped, target: target.id, kept }
}

fn dropped_shot(source: Panel, target: Panel) -> DroppedShot? {
  (dropped, kept) = (try source.shot, try target.shot)
  if dropped == kept { return none }
  DroppedShot { source: source.id, dropped, target: target.id, kept }
}

spec fn has_taken_over(merged: Panel, target: Panel, source: Panel) -> Bool {
  (merged.id, merged.name, merged.drawing) == (target.id, target.name, target.drawing)
    and merged.frames == if target.frames is none { source.frames } else { target.frames }
    and merged.shot == if target.shot is none { source.shot } else { target.shot }
    and target.notes.all(note => merged.notes.has(note))
    and source.notes.all(note => merged.notes.has(note))
    and merged.remembers_redraws(target)
    and merged.remembers_redraws(source)
}

fn take_over(edit target: Panel, source: Panel) {
  claim has_taken_over(target, old target, source)

  for note in source.notes { target.notes.push_unique(note) }
  target.frames = target.frames else source.frames
  target.shot = target.shot else source.shot
  for drawing in source.earlier_drawings {
    if not target.has_shown(drawing) { target.earlier_drawings.push(drawing) }
  }
}

// Closes a panel's question, and leaves its notes where they are.
pub fn dismiss(edit board: Board, id: PanelId) {
  claim board.panels == old board.panels and board.shelf == old board.shelf
  claim every question in old board.questions {
    question.panel == id or board.questions.has(question)
  }

  at = board.questions.find_where(question => question.panel == id) else fail Refusal.no_question
  _ = board.questions.remove(at)
  places.dismiss(edit board.departures, id)
}
