import server/scenarios { check_all_or_nothing, check_concurrent }
import ./accepting
import ./clearing
import ./settling
import ./sketches { Letter, after_exports, asked, export, notes, spelled }
import ./studio { shown, with_board }

test "a shelved panel whose last note is removed stays until the next export" {
  var board = after_exports("ABC ANbC")
  board.shelf[0].frames = none
  remove_note(edit board.shelf[0], 1)
  expect notes(board) == "1--3/-" and asked(board) == "@2: 2.png 3.png"

  board = board.after_export(export("ANbC"))
  expect notes(board) == "1--3/" and asked(board) == ""
}

type Story = List<Letter> where it.size <= 6
type Action = export(Story) | note(u8) | settle(u8, u8) | dismiss(u8) | accept | clear

fn pick(board: Board, choice: u8) -> PanelId? {
  all = board.panels + board.shelf
  if all.is_empty() { none } else { all[choice % all.size].id }
}

test "whatever the artist does, each note is in exactly one place" (actions: List<Action>) {
  var board = Board {}.after_export(export("abc")), written = List<Text>()
  for step, action in actions {
    match action {
      :export(story) => board = board.after_export(export(spelled(story)))
      :note(choice) => {
        id = pick(board, choice) else continue
        add_note(edit board.known_panel(id), "{step}")
        written.push("{step}")
      }
      :settle(first, second) => {
        (some(source), some(target)) = (pick(board, first), pick(board, second)) else continue
        _ = settling.settle(edit board, source, target) catch _ {}
      }
      :dismiss(choice) => {
        id = pick(board, choice) else continue
        settling.dismiss(edit board, id) catch _ {}
      }
      :accept => _ = accepting.accept_suggestions(edit board)
      :clear => _ = clearing.clear_shelf(edit board)
    }

    expect board.is_consistent()
    expect (board.panels + board.shelf).flat_map(panel => copy panel.notes).sorted()
      == written.sorted()
  }
}

test "a note is added once, and removed by its number" with scenarios {
  with_board("A", () => {
    for command in ["note @1 pan", "note @1 zoom", "note @1 zoom", "unnote @1 1"] {
      studio.run(command)
    }

    expect shown().ends_with("frames 1-24\n    1. zoom")
  })
}

test "unnote removes the note that show gives that number" with scenarios {
  with_board("A", () => {
    for note in ["pan", "zoom", "cut"] { studio.run("note @1 {note}") }
    expect shown().ends_with("frames 1-24\n    1. pan\n    2. zoom\n    3. cut")
    studio.run("unnote @1 2")
    expect shown().ends_with("frames 1-24\n    1. pan\n    2. cut")
  })
}

test "whatever fails, a note is saved whole or not at all" with scenarios {
  with_board("A", () => check_all_or_nothing("note 1.png pan", reads: ["show"]))
}

test "an edit isn't lost to a scan or another edit at the same time" with scenarios {
  other = each("scan out", "frames @2 6", "shot a @1 @2", "show")
  with_board("AB", () => {
    studio.export("NAB")
    check_concurrent("note @2 pan", other, reads: ["show"])
  })
}
