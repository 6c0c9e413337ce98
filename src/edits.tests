import ./accepting
import ./clearing
import ./settling
import ./sketches { Letter, after_exports, asked, export, notes, spelled }

test "a shelved panel whose last note is removed stays until the next export" {
  var board = after_exports("ABC ANbC")
  board.shelf[0].frames = none
  remove_note(edit board.shelf[0], 1)
  expect notes(board) == "1--3/-" and asked(board) == "@2: 2.png 3.png"

  board = board.after_export(export("ANbC"))
  expect notes(board) == "1--3/" and asked(board) == ""
}

type Story = List<Letter> where it.size <= 6
type Action = export(Story) | note(u8) | settle(u8, u8) | dismiss(u8) | accept | clear

fn pick(board: Board, choice: u8) -> PanelId? {
  all = board.panels + board.shelf
  if all.is_empty() { none } else { all[choice % all.size].id }
}

test "whatever the artist does, each note is in exactly one place" (actions: List<Action>) {
  var board = Board {}.after_export(export("abc")), written = List<Text>()
  for step, action in actions {
    match action {
      :export(story) => board = board.after_export(export(spelled(story)))
      :note(choice) => {
        id = pick(board, choice) else continue
        add_note(edit board.known_panel(id), "{step}")
        written.push("{step}")
      }
      :settle(first, second) => {
        (some(source), some(target)) = (pick(board, first), pick(board, second)) else continue
        _ = settling.settle(edit board, source, target) catch _ {}
      }
      :dismiss(choice) => {
        id = pick(board, choice) else continue
        settling.dismiss(edit board, id) catch _ {}
      }
      :accept => _ = accepting.accept_suggestions(edit board)
      :clear => _ = clearing.clear_shelf(edit board)
    }

    expect board.is_consistent()
    expect (board.panels + board.shelf).flat_map(panel => copy panel.notes).sorted()
      == written.sorted()
  }
}
