import ./edits { remove_note }
import ./settling { dismiss }
import ./sketches { after_exports, asked, notes, shot_names, with_shots }

test "clearing takes the panels that no question is about, including a dismissed one" {
  var board = with_shots("abcdef", "ABCDEF BCDE BxyDE")
  expect shot_names(board) == "b--de/caf" and asked(board) == "@3: 2.png 3.png"
  expect clear_shelf(edit board).map(panel => panel.id) == [1, 6]
  expect shot_names(board) == "b--de/c" and asked(board) == "@3: 2.png 3.png"

  dismiss(edit board, 3)
  expect clear_shelf(edit board).map(panel => panel.id) == [3] and shot_names(board) == "b--de/"
}

test "clearing leaves a cut panel until its last note has been removed" {
  var board = after_exports("ABC A")
  expect clear_shelf(edit board).is_empty() and notes(board) == "1/23"

  remove_note(edit board.shelf[1], 1)
  expect clear_shelf(edit board).map(panel => panel.id) == [3] and notes(board) == "1/2"
}
