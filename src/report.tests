import ./sketches { after_exports }

test "names and notes can't add lines or control the terminal" {
  var board = after_exports("A")
  board.panels[0].name = "\u{1b}[2J.png"
  board.panels[0].notes = ["pan\nTo settle:"]
  expect listing(board).lines().size == 3 and not listing(board).contains("\u{1b}")
  expect not fitted_line(Fitted { panel: board.panels[0], was: 6 }).contains("\u{1b}")
}
