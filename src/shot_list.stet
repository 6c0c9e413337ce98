// Divides the story into rows, each an unbroken run of panels that are in one shot or in none.
import ./board { Board }
import ./panel { ShotName }
import ./timeline { Span }

// A shot's parts are numbered from 1, in story order.
pub data Part { shot: ShotName, number: Int }

pub data Row {
  part: Part?,  // none for panels that are in no shot
  start: Size,  // the position of its first panel
  end: Size,    // the position after its last
  span: Span,
}

spec fn are_end_to_end(listed: [Row]) -> Bool {
  every at, row in listed {
    row.start == if at == 0 { 0 } else { listed[at - 1].end }
      and row.span.first == if at == 0 { 1 } else { listed[at - 1].span.last + 1 }
      and row.span.first <= row.span.last
  }
}

// Whether a row has just its panels' frames, and all of them are in its shot, but the next isn't.
spec fn is_whole_run(row: Row, board: Board) -> Bool {
  row.start < row.end <= board.panels.size
    and row.span.first == board.frames_before(row.start) + 1
    and row.span.last == board.frames_before(row.end)
    and every at in row.start..row.end { board.panels[at].shot == row.part?.shot }
    and (row.end == board.panels.size or board.panels[row.end].shot != row.part?.shot)
}

pub fn rows(board: Board) -> List<Row> {
  // Each row starts where the one before it ends, and together they reach the story's end.
  claim are_end_to_end(result)
  claim (result.last()?.end else 0) == board.panels.size
  claim (result.last()?.span.last else 0) == board.frames_before(board.panels.size)

  claim every row in result { is_whole_run(row, board) }

  spans = board.spans()
  var listed = List<Row>(), part_counts = Map<ShotName, Int>(), start = 0
  for at, panel in board.panels {
    invariant every i in start..at {
      at < board.panels.size and board.panels[i].shot == board.panels[at].shot
    }

    end = at + 1
    if end < board.panels.size and board.panels[end].shot == panel.shot { continue }

    part = panel.shot.map(shot => next_part(edit part_counts, shot))
    listed.push(Row {
      part,
      start,
      end,
      span: Span { first: spans[start].first, last: spans[at].last },
    })

    start = end
  }

  listed
}

fn next_part(edit part_counts: Map<ShotName, Int>, shot: ShotName) -> Part {
  edit count = part_counts.get_or_insert(shot, 0)
  count += 1
  Part { shot, number: count }
}
