import server/scenarios { CommandResult, run_command }
import ./edits { find }
import ./sketches { after_exports, asked, export, notes, shot_names, with_shots }
import ./studio { block_page, each_disk_fault, saved_board, scan, shown, with_board }

pub fn settle_names(edit board: Board, source: Str, target: Str) {
  (source_id, target_id) = (find(board, source), find(board, target))
  _ = settle(edit board, source_id, target_id)
}

test "settling moves a shelved panel's notes and frame count" {
  var board = after_exports("ABC ANbC")
  settle_names(edit board, "@2", "3.png")
  expect notes(board) == "1-23/" and asked(board) == "" and board.panels[2].frames == 2
}

test "settling corrects a wrong redraw" {
  var board = after_exports("ABC NBC NABC")
  settle_names(edit board, "1.png", "2.png")
  expect notes(board) == "-123/" and asked(board) == "" and board.panels[0].frames is none
}

test "the target keeps its own notes and frame count" {
  var board = after_exports("ABCD AbD")
  settle_names(edit board, "@2", "2.png")
  expect notes(board) == "124/3" and asked(board) == ""
  settle_names(edit board, "@3", "2.png")
  expect notes(board) == "12+34/" and board.panels[1].frames == 2
}

test "settling passes on a shot unless the target has its own, and one in the story keeps it too" {
  (names, exports, expected, is_reported) = each(
    ("a-", "AB B", "a/", false),
    ("aa", "AB B", "a/", false),
    ("ab", "AB B", "b/", true),
    ("a-", "AB", "aa/", false),
    ("ab", "AB", "ab/", false),
    ("-b", "AB", "-b/", false),
  )

  var board = with_shots(names, exports)
  dropped = settle(edit board, 1, 2)
  expect shot_names(board) == expected and (dropped.shot is not none) == is_reported
}

test "a panel whose only candidate is taken is asked about the ones that were passed over" {
  var board = after_exports("ABCD AcbD")
  expect asked(board) == "@2: 2.png, @3: 3.png"
  settle_names(edit board, "@2", "3.png")
  expect notes(board) == "1-24/3" and asked(board) == "@3: 2.png"
}

test "a redraw is no longer in doubt once its old drawing is settled as another panel" {
  var board = after_exports("AXBXC AxBYC AxXBNMC")
  expect asked(board) == "@2: 3.png, @4: 3.png 5.png 6.png"
  settle_names(edit board, "@4", "3.png")
  expect asked(board) == ""
}

test "a panel can't be settled as itself, or as a shelved one" {
  var board = after_exports("AB A")
  expect settle(edit board, 1, 1) fails :same_panel
  expect settle(edit board, 1, 2) fails :shelved_target
  expect board == after_exports("AB A")
}

test "a dismissed question leaves the notes on the shelf" {
  var board = after_exports("ABC ANbC")
  dismiss(edit board, 2)
  expect notes(board) == "1--3/2" and asked(board.after_export(export("ANbC"))) == ""
  expect dismiss(edit board, 2) fails :no_question
}

test "dismissing one question leaves the others" {
  var board = after_exports("ABCD AbcD")
  dismiss(edit board, 3)
  expect asked(board) == "@2: 2.png"
}

test "the artist settles, accepts and dismisses questions" with scenarios {
  with_board("ABCDEFG", () => {
    for id in [1, 4, 6] { studio.run("note @{id} 'from {id}'") }
    studio.export("abCwxEyzG")
    expect run_command("scan out").stdout.ends_with("3 on the shelf, 3 to settle\n")
    expect run_command("accept").stdout == "1 settled, 2 left\n"
    studio.run("settle @4 5.png")
    studio.run("dismiss @6")
    expect shown().contains("1.png  frames 1-24\n    1. from 1\n")
    expect shown().contains("5.png  frames 97-120\n    1. from 4\n")
    expect shown().ends_with("On the shelf:\n@6 was 6.png  24 frames\n    1. from 6")
  })
}

test "settle says which frame count it dropped" with scenarios {
  with_board("AB", () => {
    for command in ["frames @1 36", "frames @2 30"] { studio.run(command) }
    expect run_command("settle 1.png 2.png")
      == CommandResult { stdout: "Frame count: kept 30 on @2, dropped 36 from @1\n" }
  })
}

// Leaves it asking if @1 is now @3, and if @2 is now @4, with these frame counts on the four.
fn with_two_questions(counts: [Int?], scene: fn()) {
  with_board("AB", () => {
    for id in [1, 2] { studio.run("note @{id} pan") }
    scan("ab")
    for at, count in counts {
      if count is some(frames) { studio.run("frames @{at + 1} {frames}") }
    }

    scene()
  })
}

test "each frame count that was set is still on the board, or the artist is told" with scenarios {
  counts: List<Int?> = [each(none, 36), each(none, 24), each(none, 30, 36), each(none, 12)]
  (command, settled, total) = each(("settle @1 @3", 1, ""), ("accept", 2, "2 settled, 0 left\n"))
  with_two_questions(counts, () => {
    outcome = run_command(command)
    board = saved_board()
    var told = ""
    for source in 1..=settled {
      kept = board.known_panel(source + 2).length()
      if counts[source - 1] is some(had) and had != kept {
        told += "Frame count: kept {kept} on @{source + 2}, dropped {had} from @{source}\n"
      }
    }

    expect outcome == CommandResult { stdout: told + total }
  })
}

test "whichever call to the disk fails, the artist is told just if a frame count was dropped"
    with scenarios {
  command = each("settle @1 @3", "accept")
  fault = each_disk_fault(studio.edit_disk_call_limit)
  with_two_questions([36, none, 30], () => {
    outcome = fault.during(() => run_command(command))

    was_told = outcome.stdout.starts_with("Frame count: kept 30 on @3, dropped 36 from @1\n")
    expect was_told == not shown().contains("@1 was 1.png  36 frames")
  })
}

test "a dropped shot is reported after its panel's frame count, even if the page then fails"
    with scenarios {
  lines = [
    "Frame count: kept 30 on @3, dropped 36 from @1",
    "Shot: kept sh020 on @3, dropped sh010 from @1",
    "Frame count: kept 12 on @4, dropped 6 from @2",
    "Shot: kept sh020 on @4, dropped sh010 from @2",
  ]

  (command, line_count) = each(("settle @1 @3", 2), ("accept", 4))
  is_blocked = each(false, true)
  with_board("AB", () => {
    studio.run("shot sh010 @1 @2")
    scan("ab")
    studio.run("shot sh020 @3 @4")
    for at, count in [36, 6, 30, 12] { studio.run("frames @{at + 1} {count}") }
    if is_blocked { block_page() }

    outcome = run_command(command)
    total = if command == "accept" and not is_blocked { "2 settled, 0 left\n" } else { "" }
    expect outcome.stdout == "{lines[..line_count].join("\n")}\n{total}"
    expect outcome.exit_code == if is_blocked { 1 } else { 0 }
  })
}
