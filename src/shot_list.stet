// Divides the story into rows, each an unbroken run of panels that are in one shot or in none.
import ./board { Board }
import ./panel { ShotName }
import ./timeline { Span }

// A shot's parts are numbered from 1, in story order.
pub data Part { shot: ShotName, number: Int }

pub data Row {
  part: Part?,  // none for panels that are in no shot
  start: Size,  // the position of its first panel
  end: Size,    // the position after its last
  span: Span,
}

pub fn rows(board: Board) -> List<Row> {
  spans = board.spans()
  var listed = List<Row>(), part_counts = Map<ShotName, Int>(), start = 0
  for at, panel in board.panels {
    end = at + 1
    if end < board.panels.size and board.panels[end].shot == panel.shot { continue }

    part = panel.shot.map(shot => next_part(edit part_counts, shot))
    listed.push(Row {
      part,
      start,
      end,
      span: Span { first: spans[start].first, last: spans[at].last },
    })

    start = end
  }

  listed
}

fn next_part(edit part_counts: Map<ShotName, Int>, shot: ShotName) -> Part {
  edit count = part_counts.get_or_insert(shot, 0)
  count += 1
  Part { shot, number: count }
}
