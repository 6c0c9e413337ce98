import ./edits { add_note }
import ./settling { dismiss, settle_names }
import ./sketches { after_exports, asked, export, notes, shot_names, with_shots }

test "accepting leaves the questions that need a choice" {
  var board = after_exports("ABCDEFGHI abCxFyzHI")
  expect accept_suggestions(edit board).settled == 2
  expect notes(board) == "123-6--89/457"
}

test "accepting leaves a suggestion from another part of the story, which settle still takes" {
  var board = after_exports("ABCD NABC")
  expect accept_suggestions(edit board).settled == 0
  expect notes(board) == "-123/4" and asked(board) == "@4: 1.png"

  settle_names(edit board, "@4", "1.png")
  expect notes(board) == "4123/"
}

test "accepting settles a suggestion in the panel's place" {
  var board = after_exports("ABCD CD AbCD")
  expect accept_suggestions(edit board).settled == 1 and notes(board) == "1234/"
}

test "accepting settles a suggestion elsewhere only while it shows the shelved panel's drawing" {
  // The two Xs are both cut, so neither returns by itself.
  (later, expected) = each(("ABCX", "1352/4"), ("ABCx", "135-/24"))
  var board = after_exports("AXBXC ABC ABCX")
  dismiss(edit board, 4)
  board = board.after_export(export(later))
  expect asked(board) == "@2: 4.png"

  _ = accept_suggestions(edit board)
  expect notes(board) == expected
}

test "accepting leaves a question about a panel in the story, which settle still takes" {
  var board = after_exports("ABC NBC NBCA")  // A was taken as redrawn, and has come back.
  expect accept_suggestions(edit board).settled == 0 and notes(board) == "123-/"

  settle_names(edit board, "@1", "4.png")
  expect notes(board) == "-231/"
}

test "accepting goes by where the suggestion is now" {
  var board = after_exports("ABCD ACD AbCD ACbD")
  expect accept_suggestions(edit board).settled == 0 and asked(board) == "@2: 3.png"
}

test "accepting leaves a panel that an older board shelved, since it has no place" {
  var board = Board { ..after_exports("ABCD AbcD"), departures: [] }
  expect accept_suggestions(edit board).settled == 0 and notes(board) == "1--4/23"
}

test "accepting doesn't settle onto a panel that's itself in question" {
  var board = after_exports("ABCD AbcD")
  add_note(edit board.panels[1], "b")
  for letters in ["AxcD", "AxcDb"] { board = board.after_export(export(letters)) }
  expect asked(board) == "@5: 5.png, @2: 2.png, @3: 3.png"

  expect accept_suggestions(edit board).settled == 1
  expect notes(board) == "1b34-/2" and asked(board) == "@5: 5.png, @2: 2.png"
}

test "accepting puts a shot's redraws in that shot" {
  var board = with_shots("aabb", "ABCD ABcd")
  expect accept_suggestions(edit board).settled == 2 and shot_names(board) == "aabb/"
}

test "a wrong redraw is still questioned after its notes have been settled onto another" {
  var board = after_exports("ABCD ANCD AncD")
  expect accept_suggestions(edit board).settled == 2
  returned = board.after_export(export("AnBcD"))
  expect notes(returned) == "12-34/" and asked(returned) == "@5: 3.png"
}
