// What `accept` prints of a dropped frame count or shot is tested along with `settle`, in
// settling.tests. places.tests compares `accept` with its model of the shelf's places.
import server/scenarios { CommandResult, read_file, run_command }
import ./edits { add_note }
import ./older_boards
import ./settling { dismiss, settle_names }
import ./sketches { after_exports, asked, export, notes, shot_names, with_shots }
import ./studio { scan, scan_lines, shown, with_board, with_saved_board }

test "accepting leaves the questions that need a choice" {
  var board = after_exports("ABCDEFGHI abCxFyzHI")
  expect accept_suggestions(edit board).settled == 2
  expect notes(board) == "123-6--89/457"
}

test "accepting leaves a suggestion from another part of the story, which settle still takes" {
  var board = after_exports("ABCD NABC")
  expect accept_suggestions(edit board).settled == 0
  expect notes(board) == "-123/4" and asked(board) == "@4: 1.png"

  settle_names(edit board, "@4", "1.png")
  expect notes(board) == "4123/"
}

test "accepting settles a suggestion in the panel's place" {
  var board = after_exports("ABCD CD AbCD")
  expect accept_suggestions(edit board).settled == 1 and notes(board) == "1234/"
}

test "accepting settles a suggestion elsewhere only while it shows the shelved panel's drawing" {
  // The two Xs are both cut, so neither returns by itself.
  (later, expected) = each(("ABCX", "1352/4"), ("ABCx", "135-/24"))
  var board = after_exports("AXBXC ABC ABCX")
  dismiss(edit board, 4)
  board = board.after_export(export(later))
  expect asked(board) == "@2: 4.png"

  _ = accept_suggestions(edit board)
  expect notes(board) == expected
}

test "accepting leaves a question about a panel in the story, which settle still takes" {
  var board = after_exports("ABC NBC NBCA")  // A was taken as redrawn, and has come back.
  expect accept_suggestions(edit board).settled == 0 and notes(board) == "123-/"

  settle_names(edit board, "@1", "4.png")
  expect notes(board) == "-231/"
}

test "accepting goes by where the suggestion is now" {
  var board = after_exports("ABCD ACD AbCD ACbD")
  expect accept_suggestions(edit board).settled == 0 and asked(board) == "@2: 3.png"
}

test "accepting leaves a panel that an older board shelved, since it has no place" {
  var board = Board { ..after_exports("ABCD AbcD"), departures: [] }
  expect accept_suggestions(edit board).settled == 0 and notes(board) == "1--4/23"
}

test "accepting doesn't settle onto a panel that's itself in question" {
  var board = after_exports("ABCD AbcD")
  add_note(edit board.panels[1], "b")
  for letters in ["AxcD", "AxcDb"] { board = board.after_export(export(letters)) }
  expect asked(board) == "@5: 5.png, @2: 2.png, @3: 3.png"

  expect accept_suggestions(edit board).settled == 1
  expect notes(board) == "1b34-/2" and asked(board) == "@5: 5.png, @2: 2.png"
}

test "accepting puts a shot's redraws in that shot" {
  var board = with_shots("aabb", "ABCD ABcd")
  expect accept_suggestions(edit board).settled == 2 and shot_names(board) == "aabb/"
}

test "a wrong redraw is still questioned after its notes have been settled onto another" {
  var board = after_exports("ABCD ANCD AncD")
  expect accept_suggestions(edit board).settled == 2
  returned = board.after_export(export("AnBcD"))
  expect notes(returned) == "12-34/" and asked(returned) == "@5: 3.png"
}

test "accept leaves a panel in the story alone when a drawing that it once showed turns up"
    with scenarios {
  (first, annotated, later) = each(("ABCD", "AXCD", "AXCDB"), ("A_CD", "A_CD", "ABCD ABCD_ ABCDE"))
  with_board(first, () => {
    studio.export(annotated)
    for command in ["scan out", "note 2.png 'She turns'", "frames 2.png 36", "shot a 2.png"] {
      studio.run(command)
    }

    for letters in later.split(' ') { scan(letters) }

    before = shown()
    expect before.contains("@2 2.png  frames 25-60  shot a\n    1. She turns\n")
    expect before.ends_with("Is @2 now @5 5.png?")
    expect run_command("accept") == CommandResult { stdout: "0 settled, 1 left\n" }
    expect shown() == before
  })
}

test "accept goes by a shelved panel's place and its last drawing, and not by an earlier one"
    with scenarios {
  with_saved_board(older_boards.before_profiles_with_redraws, () => {
    expect scan_lines("_CAXCEfgHIB")
      == "11 panels, 276 frames, 00:00:11:12 at 24 fps, 3 on the shelf, 4 to settle"
    expect run_command("accept") == CommandResult { stdout: "2 settled, 2 left\n" }
    expect shown() == """
      11 panels, 246 frames, 00:00:10:06 at 24 fps, 1 on the shelf, 2 to settle
      00:00:00:00  @11 1.png  frames 1-24
      00:00:01:00  @12 2.png  frames 25-30
      00:00:01:06  @1 3.png  frames 31-54
      00:00:02:06  @2 4.png  frames 55-90
          1. She turns
      00:00:03:18  @3 5.png  frames 91-114
      00:00:04:18  @5 6.png  frames 115-138
      00:00:05:18  @13 7.png  frames 139-150
      00:00:06:06  @14 8.png  frames 151-174
      00:00:07:06  @8 9.png  frames 175-198
      00:00:08:06  @10 10.png  frames 199-222
      00:00:09:06  @15 11.png  frames 223-246

      On the shelf:
      @4 was 4.png  24 frames
          1. The door opens

      To settle:
      Is @2 now @15 11.png?
      Is @4 now @11 1.png?
      """
    expect read_file("storyboard/board.json")?.contains(`"The door\nopens"`) == true
  })
}
