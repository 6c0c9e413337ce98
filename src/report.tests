import ./sketches { after_exports, with_shots }

test "names and notes can't add lines or control the terminal" {
  var board = after_exports("A")
  board.panels[0].name = "\u{1b}[2J.png"
  board.panels[0].notes = ["pan\nTo settle:"]
  expect listing(board).lines().size == 3 and not listing(board).contains("\u{1b}")
  expect not fitted_line(Fitted { panel: board.panels[0], was: 6 }).contains("\u{1b}")
  expect not shelved_line(board.panels[0]).contains("\u{1b}")
}

test "a shelved panel's line is the same by itself as in the listing, whatever its name" {
  var board = with_shots("-a", "AB A")
  board.shelf[0].name = each("2.png", "é.png", "a\nb\t\\.png", "\u{1b}[2J.png")
  expect listing(board).lines().last() == shelved_line(board.shelf[0])
}

test "the shot list has its header, even for an empty board" {
  expect shots_csv(Board {}) == ["shot,part,panels,frames,in,out"]
}

test "the shot list numbers each shot's parts, and goes by the board's rate" {
  var board = Board { ..with_shots("aab--abc", "ABCDEFGH ABCDEFG"), rate: 25 }
  board.panels[1].frames = 1476
  expect shots_csv(board).join("\n") == """
    shot,part,panels,frames,in,out
    a,1,2,1500,00:00:00:00,00:01:00:00
    b,1,1,24,00:01:00:00,00:01:00:24
    ,,2,48,00:01:00:24,00:01:02:22
    a,2,1,24,00:01:02:22,00:01:03:21
    b,2,1,24,00:01:03:21,00:01:04:20
    """
}

test "a row can be longer than any one panel can" {
  var board = with_shots("--", "AB")
  for edit panel in board.panels { panel.frames = 4_294_967_295 }
  expect shots_csv(board)[1..] == [",,2,8589934590,00:00:00:00,99420:32:21:06"]
}

test "a line break in a note is shown as one space, in the story and on the shelf" {
  line_break = each("\n", "\r\n", "\r", "\u{b}", "\u{c}", "\u{85}", "\u{2028}", "\u{2029}")
  var board = after_exports("AB A")
  for id in [1, 2] {
    board.known_panel(id).notes = ["a{line_break}b{line_break}{line_break}c\t"]
  }

  expect listing(board).count("\n    1. a b  c\u{fffd}") == 2
}
