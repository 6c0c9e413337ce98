// `fit`, which sets how long a whole shot lasts.
import ./board { Board }
import ./edits { Refusal }
import ./panel { Panel, PanelId, ShotName }
import ./shares
import ./timeline { Frames }

// A panel that has been fitted, with the length that it had before.
pub data Fitted { panel: Panel, was: Frames }

// Makes a shot's panels in the story last `count` frames in all, and returns them in order.
pub fn fit(edit board: Board, shot: ShotName, count: Frames) -> List<Fitted> {
  claim if succeeds { is_fitted(old board, board, shot, count) }
  claim if fails { board == old board }
  claim succeeds
    == (1 <= old board.panels.count(panel => panel.shot == shot) <= count
      and not is_in_question(old board, shot))

  // Each length that's replaced is in the result.
  claim every at, panel in old board.panels {
    if succeeds and panel.shot == shot {
      result.has(Fitted { panel: board.panels[at], was: panel.frames else 24 })
    }
  }

  members = board.panels.filter(panel => panel.shot == shot)
  if members.is_empty() { fail Refusal.empty_shot(shot) }
  if count < members.size { fail Refusal.too_few_frames(shot, members.size) }
  if question_on(board, shot) is some(about) { fail Refusal.open_question(shot, about) }

  lengths = shares.share_out(count, members.map(panel => panel.length()))
  var fitted = List<Fitted>()
  for at, edit panel in board.panels {
    invariant fitted.size == (old board.panels)[..at].count(done => done.shot == shot)
    invariant fitted.size <= lengths.size
    invariant board.panels[..at].all(done => done.shot != shot or done.frames is not none)
    invariant frames_set(board.panels[..at], shot) == lengths[..fitted.size].sum()

    if panel.shot != shot { continue }
    was = panel.length()
    panel.frames = lengths[fitted.size]
    fitted.push(Fitted { panel, was })
  }

  fitted
}

// The shot lasts exactly `count` frames, each of its panels at least one, and nothing else changes.
pub spec fn is_fitted(before: Board, after: Board, shot: ShotName, count: Frames) -> Bool {
  frames_set(after.panels, shot) == count
    and after == Board { ..before, panels: after.panels }
    and after.panels.size == before.panels.size
    and every at, was in before.panels {
      if was.shot == shot {
        after.panels[at].frames is some(frames)
          and frames >= 1
          and after.panels[at] == Panel { ..was, frames }
      } else {
        after.panels[at] == was
      }
    }
}

spec fn frames_set(panels: [Panel], shot: ShotName) -> Int {
  panels.sum(panel => if panel.shot == shot and panel.frames is some(frames) { frames } else { 0 })
}

spec fn is_in_question(board: Board, shot: ShotName) -> Bool {
  any panel in board.panels + board.shelf {
    panel.shot == shot
      and board.questions.any(asked => asked.panel == panel.id or asked.candidates.has(panel.id))
  }
}

// Finds a question that's about one of a shot's panels or suggests one, and returns its panel.
fn question_on(board: Board, shot: ShotName) -> PanelId? {
  claim (result is not none) == is_in_question(board, shot)

  ids = Set.of(
    (board.panels + board.shelf).filter(panel => panel.shot == shot).map(panel => panel.id)
  )
  board.questions.first_where(question => {
    ids.has(question.panel) or question.candidates.any(id => ids.has(id))
  })?.panel
}
