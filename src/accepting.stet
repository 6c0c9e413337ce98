// `accept`, which settles every question that has one clear answer.
import ./board { Board }
import ./panel { Panel, PanelId }
import ./places
import ./questions { Question }
import ./settling { Dropped, settle }

pub data Accepted { settled: Size, dropped: List<Dropped> }

// Settles each shelved panel that has one candidate, if that's its successor and no other question
// involves it.
pub fn accept_suggestions(edit board: Board) -> Accepted {
  proved require board.has_distinct_ids()
  claim board.keeps_notes_of(old board)

  // Notes only go to their question's one candidate, and never to a panel that's in question too.
  claim before settle(_, source, target) {
    (old board).questions.any(asked => asked.panel == source and asked.candidates == [target])
      and every asked in (old board).questions {
        asked.panel != target and (asked.panel == source or not asked.candidates.has(target))
      }
  }

  // The panel is on the shelf, and its candidate is in its place or shows its drawing.
  claim before settle(_, source, target) {
    any shelved in (old board).shelf {
      shelved.id == source and any at, panel in (old board).panels {
        panel.id == target
          and (panel.drawing == shelved.drawing
            or places.is_in_place(
              at,
              (old board).panels.map(now => now.id),
              source,
              (old board).departures,
            ))
      }
    }
  }

  // Each frame count or shot that's dropped is in the result.
  claim every settle(_, _, _) returned dropped {
    if succeeds { result.dropped.has(dropped) }
  }

  // No note, frame count or shot is taken off a panel that's in the story.
  claim board.panels.size == old board.panels.size
  claim every at, panel in old board.panels { has_lost_nothing(board.panels[at], panel) }

  mentions = count_mentions(board.questions)
  story = places.Story.new(board.panels)
  answered = board.questions.filter(question => {
    question.candidates is [only]
      and mentions[only] == 1
      and is_successor(board, story, question.panel, only)
  })

  var dropped = List<Dropped>()
  for question in answered {
    invariant board.has_distinct_ids()
    invariant board.keeps_notes_of(old board)
    invariant board.panels.size == old board.panels.size
    invariant every at, panel in old board.panels { has_lost_nothing(board.panels[at], panel) }

    dropped.push(settle(edit board, question.panel, question.candidates[0]))
  }

  Accepted { settled: answered.size, dropped }
}

spec fn has_lost_nothing(now: Panel, was: Panel) -> Bool {
  (now.id, now.drawing) == (was.id, was.drawing)
    and was.notes.all(note => now.notes.has(note))
    and (was.frames is none or now.frames == was.frames)
    and (was.shot is none or now.shot == was.shot)
}

// Whether the source is on the shelf, and the target has its drawing or is in its place. Their
// earlier drawings don't count, since unrelated panels can both have been blank.
fn is_successor(board: Board, story: places.Story, source: PanelId, target: PanelId) -> Bool {
  shelved = board.shelf.first_where(panel => panel.id == source) else return false
  at = story.position_of(target)
  board.panels[at].drawing == shelved.drawing
    or (story.place_of(source, board.departures) is some(place) and place.has(at))
}

spec fn times_mentioned(question: Question, id: PanelId) -> Int {
  question.candidates.count_of(id) + if question.panel == id { 1 } else { 0 }
}

fn count_mentions(open: [Question]) -> Map<PanelId, Int> {
  claim every id: PanelId {
    (result.get(id) else 0) == open.sum(asked => times_mentioned(asked, id))
  }

  var mentions = Map<PanelId, Int>()
  for at, question in open {
    invariant every id: PanelId {
      (mentions.get(id) else 0) == open[..at].sum(asked => times_mentioned(asked, id))
    }

    mentions.get_or_insert(question.panel, 0) += 1
    spec counted = mentions
    for done, candidate in question.candidates {
      invariant every id: PanelId {
        (mentions.get(id) else 0)
          == (counted.get(id) else 0) + question.candidates[..done].count_of(id)
      }

      mentions.get_or_insert(candidate, 0) += 1
    }
  }

  mentions
}
