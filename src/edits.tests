import ./clearing
import ./sketches { Letter, after_exports, asked, export, notes, shot_names, spelled, with_shots }

fn settle_names(edit board: Board, source: Str, target: Str) {
  (source_id, target_id) = (find(board, source), find(board, target))
  _ = settle(edit board, source_id, target_id)
}

test "settling moves a shelved panel's notes and frame count" {
  var board = after_exports("ABC ANbC")
  settle_names(edit board, "@2", "3.png")
  expect notes(board) == "1-23/" and asked(board) == "" and board.panels[2].frames == 2
}

test "settling corrects a wrong redraw" {
  var board = after_exports("ABC NBC NABC")
  settle_names(edit board, "1.png", "2.png")
  expect notes(board) == "-123/" and asked(board) == "" and board.panels[0].frames is none
}

test "a wrong redraw is still questioned after its notes have been settled onto another" {
  var board = after_exports("ABCD ANCD AncD")
  expect accept_suggestions(edit board).settled == 2
  returned = board.after_export(export("AnBcD"))
  expect notes(returned) == "12-34/" and asked(returned) == "@5: 3.png"
}

test "the target keeps its own notes and frame count" {
  var board = after_exports("ABCD AbD")
  settle_names(edit board, "@2", "2.png")
  expect notes(board) == "124/3" and asked(board) == ""
  settle_names(edit board, "@3", "2.png")
  expect notes(board) == "12+34/" and board.panels[1].frames == 2
}

test "a panel whose only candidate is taken is asked about the ones that were passed over" {
  var board = after_exports("ABCD AcbD")
  expect asked(board) == "@2: 2.png, @3: 3.png"
  settle_names(edit board, "@2", "3.png")
  expect notes(board) == "1-24/3" and asked(board) == "@3: 2.png"
}

test "a redraw is no longer in doubt once its old drawing is settled as another panel" {
  var board = after_exports("AXBXC AxBYC AxXBNMC")
  expect asked(board) == "@2: 3.png, @4: 3.png 5.png 6.png"
  settle_names(edit board, "@4", "3.png")
  expect asked(board) == ""
}

test "a panel can't be settled as itself, or as a shelved one" {
  var board = after_exports("AB A")
  expect settle(edit board, 1, 1) fails :same_panel
  expect settle(edit board, 1, 2) fails :shelved_target
  expect board == after_exports("AB A")
}

test "accepting leaves the questions that need a choice" {
  var board = after_exports("ABCDEFGHI abCxFyzHI")
  expect accept_suggestions(edit board).settled == 2
  expect notes(board) == "123-6--89/457"
}

test "accepting leaves a suggestion from another part of the story, which settle still takes" {
  var board = after_exports("ABCD NABC")
  expect accept_suggestions(edit board).settled == 0
  expect notes(board) == "-123/4" and asked(board) == "@4: 1.png"

  settle_names(edit board, "@4", "1.png")
  expect notes(board) == "4123/"
}

test "accepting settles a suggestion in the panel's place" {
  var board = after_exports("ABCD CD AbCD")
  expect accept_suggestions(edit board).settled == 1 and notes(board) == "1234/"
}

test "accepting settles a suggestion elsewhere only while it shows the shelved panel's drawing" {
  // The two Xs are both cut, so neither returns by itself.
  (later, expected) = each(("ABCX", "1352/4"), ("ABCx", "135-/24"))
  var board = after_exports("AXBXC ABC ABCX")
  dismiss(edit board, 4)
  board = board.after_export(export(later))
  expect asked(board) == "@2: 4.png"

  _ = accept_suggestions(edit board)
  expect notes(board) == expected
}

test "accepting leaves a question about a panel in the story, which settle still takes" {
  var board = after_exports("ABC NBC NBCA")  // A was taken as redrawn, and has come back.
  expect accept_suggestions(edit board).settled == 0 and notes(board) == "123-/"

  settle_names(edit board, "@1", "4.png")
  expect notes(board) == "-231/"
}

test "accepting goes by where the suggestion is now" {
  var board = after_exports("ABCD ACD AbCD ACbD")
  expect accept_suggestions(edit board).settled == 0 and asked(board) == "@2: 3.png"
}

test "accepting leaves a panel that an older board shelved, since it has no place" {
  var board = Board { ..after_exports("ABCD AbcD"), departures: [] }
  expect accept_suggestions(edit board).settled == 0 and notes(board) == "1--4/23"
}

test "accepting doesn't settle onto a panel that's itself in question" {
  var board = after_exports("ABCD AbcD")
  add_note(edit board.panels[1], "b")
  for letters in ["AxcD", "AxcDb"] { board = board.after_export(export(letters)) }
  expect asked(board) == "@5: 5.png, @2: 2.png, @3: 3.png"

  expect accept_suggestions(edit board).settled == 1
  expect notes(board) == "1b34-/2" and asked(board) == "@5: 5.png, @2: 2.png"
}

test "a dismissed question leaves the notes on the shelf" {
  var board = after_exports("ABC ANbC")
  dismiss(edit board, 2)
  expect notes(board) == "1--3/2" and asked(board.after_export(export("ANbC"))) == ""
  expect dismiss(edit board, 2) fails :no_question
}

test "dismissing one question leaves the others" {
  var board = after_exports("ABCD AbcD")
  dismiss(edit board, 3)
  expect asked(board) == "@2: 2.png"
}

test "a shelved panel whose last note is removed stays until the next export" {
  var board = after_exports("ABC ANbC")
  board.shelf[0].frames = none
  remove_note(edit board.shelf[0], 1)
  expect notes(board) == "1--3/-" and asked(board) == "@2: 2.png 3.png"

  board = board.after_export(export("ANbC"))
  expect notes(board) == "1--3/" and asked(board) == ""
}

test "settling passes on a shot unless the target has its own, and one in the story keeps it too" {
  (names, exports, expected, is_reported) = each(
    ("a-", "AB B", "a/", false),
    ("aa", "AB B", "a/", false),
    ("ab", "AB B", "b/", true),
    ("a-", "AB", "aa/", false),
    ("ab", "AB", "ab/", false),
    ("-b", "AB", "-b/", false),
  )

  var board = with_shots(names, exports)
  dropped = settle(edit board, 1, 2)
  expect shot_names(board) == expected and (dropped.shot is not none) == is_reported
}

test "accepting puts a shot's redraws in that shot" {
  var board = with_shots("aabb", "ABCD ABcd")
  expect accept_suggestions(edit board).settled == 2 and shot_names(board) == "aabb/"
}

type Story = List<Letter> where it.size <= 6
type Action = export(Story) | note(u8) | settle(u8, u8) | dismiss(u8) | accept | clear

fn pick(board: Board, choice: u8) -> PanelId? {
  all = board.panels + board.shelf
  if all.is_empty() { none } else { all[choice % all.size].id }
}

test "whatever the artist does, each note is in exactly one place" (actions: List<Action>) {
  var board = Board {}.after_export(export("abc")), written = List<Text>()
  for step, action in actions {
    match action {
      :export(story) => board = board.after_export(export(spelled(story)))
      :note(choice) => {
        id = pick(board, choice) else continue
        add_note(edit board.known_panel(id), "{step}")
        written.push("{step}")
      }
      :settle(first, second) => {
        (some(source), some(target)) = (pick(board, first), pick(board, second)) else continue
        _ = settle(edit board, source, target) catch _ {}
      }
      :dismiss(choice) => {
        id = pick(board, choice) else continue
        dismiss(edit board, id) catch _ {}
      }
      :accept => _ = accept_suggestions(edit board)
      :clear => _ = clearing.clear_shelf(edit board)
    }

    expect board.is_consistent()
    expect (board.panels + board.shelf).flat_map(panel => copy panel.notes).sorted()
      == written.sorted()
  }
}
