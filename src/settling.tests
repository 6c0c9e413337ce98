import ./edits { find }
import ./sketches { after_exports, asked, export, notes, shot_names, with_shots }

pub fn settle_names(edit board: Board, source: Str, target: Str) {
  (source_id, target_id) = (find(board, source), find(board, target))
  _ = settle(edit board, source_id, target_id)
}

test "settling moves a shelved panel's notes and frame count" {
  var board = after_exports("ABC ANbC")
  settle_names(edit board, "@2", "3.png")
  expect notes(board) == "1-23/" and asked(board) == "" and board.panels[2].frames == 2
}

test "settling corrects a wrong redraw" {
  var board = after_exports("ABC NBC NABC")
  settle_names(edit board, "1.png", "2.png")
  expect notes(board) == "-123/" and asked(board) == "" and board.panels[0].frames is none
}

test "the target keeps its own notes and frame count" {
  var board = after_exports("ABCD AbD")
  settle_names(edit board, "@2", "2.png")
  expect notes(board) == "124/3" and asked(board) == ""
  settle_names(edit board, "@3", "2.png")
  expect notes(board) == "12+34/" and board.panels[1].frames == 2
}

test "settling passes on a shot unless the target has its own, and one in the story keeps it too" {
  (names, exports, expected, is_reported) = each(
    ("a-", "AB B", "a/", false),
    ("aa", "AB B", "a/", false),
    ("ab", "AB B", "b/", true),
    ("a-", "AB", "aa/", false),
    ("ab", "AB", "ab/", false),
    ("-b", "AB", "-b/", false),
  )

  var board = with_shots(names, exports)
  dropped = settle(edit board, 1, 2)
  expect shot_names(board) == expected and (dropped.shot is not none) == is_reported
}

test "a panel whose only candidate is taken is asked about the ones that were passed over" {
  var board = after_exports("ABCD AcbD")
  expect asked(board) == "@2: 2.png, @3: 3.png"
  settle_names(edit board, "@2", "3.png")
  expect notes(board) == "1-24/3" and asked(board) == "@3: 2.png"
}

test "a redraw is no longer in doubt once its old drawing is settled as another panel" {
  var board = after_exports("AXBXC AxBYC AxXBNMC")
  expect asked(board) == "@2: 3.png, @4: 3.png 5.png 6.png"
  settle_names(edit board, "@4", "3.png")
  expect asked(board) == ""
}

test "a panel can't be settled as itself, or as a shelved one" {
  var board = after_exports("AB A")
  expect settle(edit board, 1, 1) fails :same_panel
  expect settle(edit board, 1, 2) fails :shelved_target
  expect board == after_exports("AB A")
}

test "a dismissed question leaves the notes on the shelf" {
  var board = after_exports("ABC ANbC")
  dismiss(edit board, 2)
  expect notes(board) == "1--3/2" and asked(board.after_export(export("ANbC"))) == ""
  expect dismiss(edit board, 2) fails :no_question
}

test "dismissing one question leaves the others" {
  var board = after_exports("ABCD AbcD")
  dismiss(edit board, 3)
  expect asked(board) == "@2: 2.png"
}
