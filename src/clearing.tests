import server/scenarios { CommandResult, check_concurrent, run_command }
import ./edits { remove_note }
import ./settling { dismiss }
import ./sketches { after_exports, asked, notes, shot_names, with_shots }
import ./studio { each_disk_fault, export, in_studio, saved, scan, scan_lines, shown, with_board }

test "clearing takes the panels that no question is about, including a dismissed one" {
  var board = with_shots("abcdef", "ABCDEF BCDE BxyDE")
  expect shot_names(board) == "b--de/caf" and asked(board) == "@3: 2.png 3.png"
  expect clear_shelf(edit board).map(panel => panel.id) == [1, 6]
  expect shot_names(board) == "b--de/c" and asked(board) == "@3: 2.png 3.png"

  dismiss(edit board, 3)
  expect clear_shelf(edit board).map(panel => panel.id) == [3] and shot_names(board) == "b--de/"
}

test "clearing leaves a cut panel until its last note has been removed" {
  var board = after_exports("ABC A")
  expect clear_shelf(edit board).is_empty() and notes(board) == "1/23"

  remove_note(edit board.shelf[1], 1)
  expect clear_shelf(edit board).map(panel => panel.id) == [3] and notes(board) == "1/2"
}

// Leaves @2, @4 and @3 on the shelf, in that order, with no question. Only @4 has a note.
fn with_cut_panels(scene: fn()) {
  with_board("ABCD", () => {
    for command in ["frames @2 1", "frames @3 1200", "shot a @3", "note @4 Slam"] {
      studio.run(command)
    }

    for letters in ["ABD", "AB", "A"] { scan(letters) }

    scene()
  })
}

const cut_lines = "@2 was 2.png  1 frame\n@3 was 3.png  1,200 frames  shot a\n"

test "clear lists the cut panels as show did, leaves one that has a note, and rewrites the page"
    with scenarios {
  with_cut_panels(() => {
    expect shown().ends_with("""
      On the shelf:
      @2 was 2.png  1 frame
      @4 was 3.png  24 frames
          1. Slam
      @3 was 3.png  1,200 frames  shot a
      """)
    expect studio.on_page() == "A, B, D, C"

    expect run_command("clear") == CommandResult { stdout: "{cut_lines}2 cleared, 1 left\n" }
    expect shown().ends_with("On the shelf:\n@4 was 3.png  24 frames\n    1. Slam")
    expect studio.on_page() == "A, D"

    before = saved()
    expect run_command("clear") == CommandResult { stdout: "0 cleared, 1 left\n" }
    expect saved() == before
  })
}

test "whichever call to the disk fails, clear lists the panels just if it cleared them"
    with scenarios {
  fault = each_disk_fault(studio.edit_disk_call_limit)
  with_cut_panels(() => {
    before = shown()
    outcome = fault.during(() => run_command("clear"))

    listed = if shown() == before { "" } else { cut_lines }
    total = if outcome.exit_code == 0 { "2 cleared, 1 left\n" } else { "" }
    expect outcome.stdout == listed + total
  })
}

test "clear takes its turn with a scan or another edit" with scenarios {
  other = each("scan out", "note @2 pan", "settle @3 @1", "clear")
  with_cut_panels(() => {
    export("AB")
    check_concurrent("clear", other, reads: ["show"])
  })
}

test "a cleared panel doesn't return and isn't asked about, and a dismissed one can be cleared"
    with scenarios {
  in_studio(() => {
    _ = scan_lines("ABCDEFG")
    for command in ["note @1 Wide", "shot sh010 @1 @3", "shot sh020 @4"] { studio.run(command) }
    for (id, count) in [(1, 12), (2, 36), (3, 10), (5, 30), (7, 18)] {
      studio.run("frames @{id} {count}")
    }

    expect run_command("clear") == CommandResult { stdout: "0 cleared, 0 left\n" }
    expect scan_lines("ACFG") == "4 panels, 64 frames, 00:00:02:16 at 24 fps, 3 on the shelf"
    expect scan_lines("ACFgh")
      == "5 panels, 94 frames, 00:00:03:22 at 24 fps, 4 on the shelf, 1 to settle"
    listed = """
      @2 was 2.png  36 frames  shot sh010
      @4 was 4.png  24 frames  shot sh020
      @5 was 5.png  30 frames
      3 cleared, 1 left
      """
    expect run_command("clear") == CommandResult { stdout: "{listed}\n" }

    expect scan_lines("ABCNFgh")
      == "7 panels, 142 frames, 00:00:05:22 at 24 fps, 1 on the shelf, 1 to settle"
    expect shown() == """
      7 panels, 142 frames, 00:00:05:22 at 24 fps, 1 on the shelf, 1 to settle
      00:00:00:00  @1 1.png  frames 1-12  shot sh010
          1. Wide
      00:00:00:12  @10 2.png  frames 13-36  shot sh010
      00:00:01:12  @3 3.png  frames 37-46  shot sh010
      00:00:01:22  @11 4.png  frames 47-70
      00:00:02:22  @6 5.png  frames 71-94
      00:00:03:22  @8 6.png  frames 95-118
      00:00:04:22  @9 7.png  frames 119-142

      On the shelf:
      @7 was 4.png  18 frames

      To settle:
      Is @7 now @8 6.png or @9 7.png?
      """

    expect run_command("dismiss @7") == CommandResult {}
    expect run_command("clear")
      == CommandResult { stdout: "@7 was 4.png  18 frames\n1 cleared, 0 left\n" }
  })
}

test "a cleared panel keeps no added panel out of a shot" with scenarios {
  (command, shot) = each(("show", ""), ("clear", "  shot a"))
  with_board("ABC", () => {
    for setup in ["shot a @1 @3", "shot b @2"] { studio.run(setup) }
    scan("AC")
    studio.run(command)
    scan("ANC")
    expect shown().contains("@4 2.png  frames 25-48{shot}\n")
  })
}
