// The changes that the artist makes by hand.
import unicode
import ./board { Board }
import ./panel { Panel, PanelId, ShotName }
import ./places
import ./questions { Question }
import ./timeline { Frames }

pub type Refusal =
  | no_such_panel(Text)
  | no_such_note(Int)
  | blank_note
  | same_panel
  | shelved_target
  | no_question
  | on_the_shelf(PanelId)
  | backward_range
  | empty_shot(ShotName)
  | too_few_frames(shot: ShotName, panel_count: Size)
  | open_question(shot: ShotName, about: PanelId)

pub Refusal is Shown {
  fn text(self) -> LogLine {
    match self {
      :no_such_panel(name) => "there's no panel {name}"
      :no_such_note(number) => "that panel has no note {number}"
      :blank_note => "a note can't be blank"
      :same_panel => "those are the same panel; to leave its notes where they are, use dismiss"
      :shelved_target => "the second panel can't be one that's on the shelf"
      :no_question => "there's no question about that panel"
      :on_the_shelf(id) => "@{id} is on the shelf"
      :backward_range => "the range is backward: its first panel comes after its last"
      :empty_shot(shot) => "shot {shot} has no panel in the story"
      :too_few_frames(shot, panel_count) =>
        "too few frames: shot {shot} has {panel_count} panels, and each needs at least one"
      :open_question(shot, about) =>
        "the question about @{about} involves shot {shot}; settle or dismiss it first"
    }
  }
}

// Finds a panel by its file's name, or by its id, as in @12. A shelved panel has only its id, since
// its old name may be another panel's by now.
pub fn find(board: Board, name: Str) -> PanelId {
  if board.panels.first_where(panel => panel.name == name) is some(named) { return named.id }
  if name.strip_prefix("@")?.to_int() is some(id) and board.panel(id) is some(found) {
    return found.id
  }

  fail Refusal.no_such_panel(name)
}

// Adding a note twice has no effect, so it's safe to repeat a command that was interrupted.
pub fn add_note(edit panel: Panel, note: Str) {
  if unicode.trim(note).is_empty() { fail Refusal.blank_note }
  panel.notes.push_unique(note)
}

// Notes are numbered from 1.
pub fn remove_note(edit panel: Panel, number: Int) {
  claim fails == not (1 <= number <= old panel.notes.size)
  claim panel.notes == if fails { old panel.notes } else { (old panel.notes).without(number - 1) }

  if number < 1 or number > panel.notes.size { fail Refusal.no_such_note(number) }
  _ = panel.notes.remove(number - 1)
}

// A frame count that gave way to a different one. The artist has to be told of it.
pub data DroppedCount { source: PanelId, dropped: Frames, target: PanelId, kept: Frames }

// Likewise, a shelved panel's shot.
pub data DroppedShot { source: PanelId, dropped: ShotName, target: PanelId, kept: ShotName }

// What was dropped when one panel was settled.
pub data Dropped { count: DroppedCount?, shot: DroppedShot? }

// Says that one panel is now another, which takes over its notes, its frame count and its shot.
pub fn settle(edit board: Board, source_id: PanelId, target_id: PanelId) -> Dropped {
  proved require board.has_distinct_ids()
  claim board.has_distinct_ids()
  claim fails == (source_id == target_id or old board.shelf.any(panel => panel.id == target_id))
  claim if fails { board == old board }
  claim board.keeps_notes_of(old board)

  // The target has both panels' notes and redraws, and any frame count or shot that it lacked.
  claim board.panels.size == old board.panels.size
  claim every at, target in old board.panels {
    every source in old (board.panels + board.shelf) {
      if succeeds and target.id == target_id and source.id == source_id {
        has_taken_over(board.panels[at], target, source)
      }
    }
  }

  // If that isn't the frame count that the source had, the result says so.
  claim every at, target in old board.panels {
    every source in old (board.panels + board.shelf) {
      if succeeds and target.id == target_id and source.id == source_id {
        if source.frames is some(had) and board.panels[at].frames is some(kept) and kept != had {
          result.count == DroppedCount { source: source_id, dropped: had, target: target_id, kept }
        } else {
          result.count is none
        }
      }
    }
  }

  // A source that's in the story stays in its shot. If a shelved one's is lost, the result says so.
  claim every at, source in old board.panels {
    if succeeds and source.id == source_id {
      board.panels[at].shot == source.shot and result.shot is none
    }
  }

  claim every at, target in old board.panels {
    every source in old board.shelf {
      if succeeds and target.id == target_id and source.id == source_id {
        if source.shot is some(had) and board.panels[at].shot is some(kept) and kept != had {
          result.shot == DroppedShot { source: source_id, dropped: had, target: target_id, kept }
        } else {
          result.shot is none
        }
      }
    }
  }

  // The source is left with neither notes nor a frame count.
  claim every panel in board.panels + board.shelf {
    if succeeds and panel.id == source_id { panel.notes.size == 0 and panel.frames is none }
  }

  // No other panel changes, in the story or on the shelf.
  claim every at, panel in old board.panels {
    panel.id == source_id or panel.id == target_id or board.panels[at] == panel
  }

  claim every panel in old board.shelf { panel.id == source_id or board.shelf.has(panel) }

  // Any other question stays open, unless the target was its only candidate.
  claim every question in old board.questions {
    if question.panel != source_id and question.candidates.any(id => id != target_id) {
      board.asks_about(question.panel)
    }
  }

  if source_id == target_id { fail Refusal.same_panel }
  if board.shelf.any(panel => panel.id == target_id) { fail Refusal.shelved_target }

  source = copy board.known_panel(source_id)
  target = board.known_panel(target_id)
  is_shelved = board.shelf.any(panel => panel.id == source_id)
  dropped = Dropped {
    count: dropped_count(source, target),
    shot: if is_shelved { dropped_shot(source, target) } else { none },
  }

  take_over(edit board.known_panel(target_id), source)
  board.known_panel(source_id) = Panel { ..source, notes: [], frames: none }
  board.shelf.retain(panel => panel.id != source_id)
  questions.answer(edit board.questions, board.shelf, source_id, target_id)
  dropped
}

fn dropped_count(source: Panel, target: Panel) -> DroppedCount? {
  (dropped, kept) = (try source.frames, try target.frames)
  if dropped == kept { return none }
  DroppedCount { source: source.id, dropped, target: target.id, kept }
}

fn dropped_shot(source: Panel, target: Panel) -> DroppedShot? {
  (dropped, kept) = (try source.shot, try target.shot)
  if dropped == kept { return none }
  DroppedShot { source: source.id, dropped, target: target.id, kept }
}

spec fn has_taken_over(merged: Panel, target: Panel, source: Panel) -> Bool {
  (merged.id, merged.name, merged.drawing) == (target.id, target.name, target.drawing)
    and merged.frames == if target.frames is none { source.frames } else { target.frames }
    and merged.shot == if target.shot is none { source.shot } else { target.shot }
    and target.notes.all(note => merged.notes.has(note))
    and source.notes.all(note => merged.notes.has(note))
    and merged.remembers_redraws(target)
    and merged.remembers_redraws(source)
}

fn take_over(edit target: Panel, source: Panel) {
  claim has_taken_over(target, old target, source)

  for note in source.notes { target.notes.push_unique(note) }
  target.frames = target.frames else source.frames
  target.shot = target.shot else source.shot
  for drawing in source.earlier_drawings {
    if not target.has_shown(drawing) { target.earlier_drawings.push(drawing) }
  }
}

pub data Accepted { settled: Size, dropped: List<Dropped> }

// Settles each shelved panel that has one candidate, if that's its successor and no other question
// involves it.
pub fn accept_suggestions(edit board: Board) -> Accepted {
  proved require board.has_distinct_ids()
  claim board.keeps_notes_of(old board)

  // Notes only go to their question's one candidate, and never to a panel that's in question too.
  claim before settle(_, source, target) {
    (old board).questions.any(asked => asked.panel == source and asked.candidates == [target])
      and every asked in (old board).questions {
        asked.panel != target and (asked.panel == source or not asked.candidates.has(target))
      }
  }

  // The panel is on the shelf, and its candidate is in its place or shows its drawing.
  claim before settle(_, source, target) {
    any shelved in (old board).shelf {
      shelved.id == source and any at, panel in (old board).panels {
        panel.id == target
          and (panel.drawing == shelved.drawing
            or places.is_in_place(
              at,
              (old board).panels.map(now => now.id),
              source,
              (old board).departures,
            ))
      }
    }
  }

  // Each frame count or shot that's dropped is in the result.
  claim every settle(_, _, _) returned dropped {
    if succeeds { result.dropped.has(dropped) }
  }

  // No note, frame count or shot is taken off a panel that's in the story.
  claim board.panels.size == old board.panels.size
  claim every at, panel in old board.panels { has_lost_nothing(board.panels[at], panel) }

  mentions = count_mentions(board.questions)
  story = places.Story.new(board.panels)
  clear = board.questions.filter(question => {
    question.candidates is [only]
      and mentions[only] == 1
      and is_successor(board, story, question.panel, only)
  })

  var dropped = List<Dropped>()
  for question in clear {
    invariant board.has_distinct_ids()
    invariant board.keeps_notes_of(old board)
    invariant board.panels.size == old board.panels.size
    invariant every at, panel in old board.panels { has_lost_nothing(board.panels[at], panel) }

    dropped.push(settle(edit board, question.panel, question.candidates[0]))
  }

  Accepted { settled: clear.size, dropped }
}

spec fn has_lost_nothing(now: Panel, was: Panel) -> Bool {
  (now.id, now.drawing) == (was.id, was.drawing)
    and was.notes.all(note => now.notes.has(note))
    and (was.frames is none or now.frames == was.frames)
    and (was.shot is none or now.shot == was.shot)
}

// Whether the source is on the shelf, and the target has its drawing or is in its place. Their
// earlier drawings don't count, since unrelated panels can both have been blank.
fn is_successor(board: Board, story: places.Story, source: PanelId, target: PanelId) -> Bool {
  shelved = board.shelf.first_where(panel => panel.id == source) else return false
  at = story.position_of(target)
  board.panels[at].drawing == shelved.drawing
    or (story.place_of(source, board.departures) is some(place) and place.has(at))
}

spec fn times_mentioned(question: Question, id: PanelId) -> Int {
  question.candidates.count_of(id) + if question.panel == id { 1 } else { 0 }
}

fn count_mentions(open: [Question]) -> Map<PanelId, Int> {
  claim every id: PanelId {
    (result.get(id) else 0) == open.sum(asked => times_mentioned(asked, id))
  }

  var mentions = Map<PanelId, Int>()
  for at, question in open {
    invariant every id: PanelId {
      (mentions.get(id) else 0) == open[..at].sum(asked => times_mentioned(asked, id))
    }

    mentions.get_or_insert(question.panel, 0) += 1
    spec counted = mentions
    for done, candidate in question.candidates {
      invariant every id: PanelId {
        (mentions.get(id) else 0)
          == (counted.get(id) else 0) + question.candidates[..done].count_of(id)
      }

      mentions.get_or_insert(candidate, 0) += 1
    }
  }

  mentions
}

// Closes a panel's question, and leaves its notes where they are.
pub fn dismiss(edit board: Board, id: PanelId) {
  claim board.panels == old board.panels and board.shelf == old board.shelf
  claim every question in old board.questions {
    question.panel == id or board.questions.has(question)
  }

  at = board.questions.find_where(question => question.panel == id) else fail Refusal.no_question
  _ = board.questions.remove(at)
  places.dismiss(edit board.departures, id)
}
