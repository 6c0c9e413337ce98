import shlex
import server/scenarios {
  CommandResult, check_all_or_nothing, check_concurrent, read_file, run_command, write_file,
}
import ./older_boards
import ./sketches { Format }
import ./studio {
  block_page, commands_on_page, each_disk_fault, export, in_studio, picture, saved, saved_board,
  saved_page, scan, scan_lines, shown, with_board, with_saved_board,
}

test "a scan takes in an insert, and ignores other files" with scenarios {
  with_board("AB", () => {
    export("ANB")
    write_file("out/list.txt", "A N B")
    expect run_command("scan out")
      == CommandResult { stdout: "3 panels, 72 frames, 00:00:03:00 at 24 fps\n" }
    expect shown() == """
      3 panels, 72 frames, 00:00:03:00 at 24 fps
      00:00:00:00  @1 1.png  frames 1-24
      00:00:01:00  @3 2.png  frames 25-48
      00:00:02:00  @2 3.png  frames 49-72
      """
  })
}

test "a mistyped folder is reported, and changes nothing" with scenarios {
  with_board("AB", () => {
    before = shown()
    expect run_command("scan oot")
      == CommandResult { exit_code: 1, stderr: "panels: \"oot\": no such file or folder\n" }
    expect run_command("--board other show").exit_code == 1
    expect shown() == before
  })
}

test "a scan refuses a folder with no panels, and the next export finds the board as it was"
    with scenarios {
  with_board("ABCXX", () => {
    for command in ["frames 2.png 36", "frames 4.png 6"] { studio.run(command) }
    export("")
    write_file("out/export.log", "done")
    write_file("out/.hidden.png", "A")
    expect run_command("scan out --quiet 1ms")
      == CommandResult { exit_code: 1, stderr: "panels: no panels in out\n" }

    studio.run("note 2.png 'She turns'")
    expect shown() == """
      5 panels, 114 frames, 00:00:04:18 at 24 fps
      00:00:00:00  @1 1.png  frames 1-24
      00:00:01:00  @2 2.png  frames 25-60
          1. She turns
      00:00:02:12  @3 3.png  frames 61-84
      00:00:03:12  @4 4.png  frames 85-90
      00:00:03:18  @5 5.png  frames 91-114
      """

    export("NAbCXX")
    expect run_command("scan out --quiet 1ms")
      == CommandResult { stdout: "6 panels, 138 frames, 00:00:05:18 at 24 fps\n" }
    expect shown() == """
      6 panels, 138 frames, 00:00:05:18 at 24 fps
      00:00:00:00  @6 1.png  frames 1-24
      00:00:01:00  @1 2.png  frames 25-48
      00:00:02:00  @2 3.png  frames 49-84
          1. She turns
      00:00:03:12  @3 4.png  frames 85-108
      00:00:04:12  @4 5.png  frames 109-114
      00:00:04:18  @5 6.png  frames 115-138
      """
  })
}

test "a scan of a folder with no panels leaves the board, the page and the pictures"
    with scenarios {
  command = each("scan out", "scan out --thumbnail shrink")
  with_board("AB", () => {
    before = saved()
    export("")
    write_file("out/folder.png/1.png", "A")
    expect run_command(command)
      == CommandResult { exit_code: 1, stderr: "panels: no panels in out\n" }
    expect saved() == before
  })
}

test "a scan of a folder with no panels doesn't start a board" with scenarios {
  in_studio(() => {
    write_file("out/export.log", "done")
    expect run_command("scan out")
      == CommandResult { exit_code: 1, stderr: "panels: no panels in out\n" }
    expect read_file("storyboard/board.json") is none
    expect read_file("storyboard/preview.html") is none
  })
}

test "a damaged board isn't overwritten" with scenarios {
  damaged = each("my notes", `{"questions": [{"panel": 7, "candidates": [8]}]}`)
  with_board("AB", () => {
    write_file("storyboard/board.json", damaged)
    outcome = run_command("scan out")
    expect outcome.exit_code == 1 and outcome.stderr.contains("is damaged")
    expect read_file("storyboard/board.json") == damaged
  })
}

test "whatever fails during a scan, the board is the old one or the new one" with scenarios {
  with_board("AB", () => {
    export("NAB")
    check_all_or_nothing("scan out", reads: ["show"])
  })
}

test "notes and timings follow an insert, a redraw and a cut" with scenarios {
  with_board("ABCD", () => {
    for command in ["rate 12", "frames 2.png 6", "note 2.png 'She turns'", "note @4 Slam"] {
      studio.run(command)
    }

    scan("NAbC")
    expect shown() == """
      4 panels, 78 frames, 00:00:06:06 at 12 fps, 1 on the shelf, 1 to settle
      00:00:00:00  @5 1.png  frames 1-24
      00:00:02:00  @1 2.png  frames 25-48
      00:00:04:00  @2 3.png  frames 49-54
          1. She turns
      00:00:04:06  @3 4.png  frames 55-78

      On the shelf:
      @4 was 4.png  24 frames
          1. Slam

      To settle:
      Is @4 now @5 1.png?
      """
  })
}

test "a note is added once, and removed by its number" with scenarios {
  with_board("A", () => {
    for command in ["note @1 pan", "note @1 zoom", "note @1 zoom", "unnote @1 1"] {
      studio.run(command)
    }

    expect shown().ends_with("frames 1-24\n    1. zoom")
  })
}

test "unnote removes the note that show gives that number" with scenarios {
  with_board("A", () => {
    for note in ["pan", "zoom", "cut"] { studio.run("note @1 {note}") }
    expect shown().ends_with("frames 1-24\n    1. pan\n    2. zoom\n    3. cut")
    studio.run("unnote @1 2")
    expect shown().ends_with("frames 1-24\n    1. pan\n    2. cut")
  })
}

table Mistake     | command: Str           | exit_code: Int {
  unknown_name    | "note 9.png pan"       | 1
  unknown_id      | "frames @9 12"         | 1
  blank_note      | "note @1 ' '"          | 1
  missing_note    | "unnote @1 1"          | 1
  note_zero       | "unnote @1 0"          | 1
  no_frames       | "frames @1 0"          | 2
  too_many_frames | "frames @1 4294967296" | 2
  fit_to_nothing  | "fit a 0"              | 2
  fit_too_long    | "fit a 4294967296"     | 2
  fit_bad_name    | "fit _a 24"            | 2
  no_rate         | "rate 0"               | 2
  clear_one_panel | "clear @1"             | 2
}

test "a mistaken edit is refused" with scenarios {
  with_board("A", () => {
    before = shown()
    for mistake in Mistake.all {
      expect run_command(mistake.command).exit_code == mistake.exit_code
    }

    expect shown() == before
  })
}

test "a count or a rate that's out of range is refused with the range that's allowed"
    with scenarios {
  (command, name, most) = each(
    ("frames 1.png", "COUNT", 4294967295),
    ("fit a", "COUNT", 4294967295),
    ("rate", "FPS", 65535),
  )

  with_board("A", () => {
    studio.run("shot a @1")
    for number in [1, most] { studio.run("{command} {number}") }
    for number in [Int.min_value(), -1, 0, most + 1, Int.max_value()] {
      expect run_command("{command} {number}") == CommandResult {
        exit_code: 2,
        stderr: "panels: {name}: must be from 1 to {most} (see --help)\n",
      }
    }
  })
}

test "whatever fails, a note is saved whole or not at all" with scenarios {
  with_board("A", () => check_all_or_nothing("note 1.png pan", reads: ["show"]))
}

test "an edit isn't lost to a scan or another edit at the same time" with scenarios {
  other = each("scan out", "frames @2 6", "shot a @1 @2", "show")
  with_board("AB", () => {
    export("NAB")
    check_concurrent("note @2 pan", other, reads: ["show"])
  })
}

test "the artist settles, accepts and dismisses questions" with scenarios {
  with_board("ABCDEFG", () => {
    for id in [1, 4, 6] { studio.run("note @{id} 'from {id}'") }
    export("abCwxEyzG")
    expect run_command("scan out").stdout.ends_with("3 on the shelf, 3 to settle\n")
    expect run_command("accept").stdout == "1 settled, 2 left\n"
    studio.run("settle @4 5.png")
    studio.run("dismiss @6")
    expect shown().contains("1.png  frames 1-24\n    1. from 1\n")
    expect shown().contains("5.png  frames 97-120\n    1. from 4\n")
    expect shown().ends_with("On the shelf:\n@6 was 6.png  24 frames\n    1. from 6")
  })
}

test "settle says which frame count it dropped" with scenarios {
  with_board("AB", () => {
    for command in ["frames @1 36", "frames @2 30"] { studio.run(command) }
    expect run_command("settle 1.png 2.png")
      == CommandResult { stdout: "Frame count: kept 30 on @2, dropped 36 from @1\n" }
  })
}

// Leaves it asking if @1 is now @3, and if @2 is now @4, with these frame counts on the four.
fn with_two_questions(counts: [Int?], scene: fn()) {
  with_board("AB", () => {
    for id in [1, 2] { studio.run("note @{id} pan") }
    scan("ab")
    for at, count in counts {
      if count is some(frames) { studio.run("frames @{at + 1} {frames}") }
    }

    scene()
  })
}

test "each frame count that was set is still on the board, or the artist is told" with scenarios {
  counts: List<Int?> = [each(none, 36), each(none, 24), each(none, 30, 36), each(none, 12)]
  (command, settled, total) = each(("settle @1 @3", 1, ""), ("accept", 2, "2 settled, 0 left\n"))
  with_two_questions(counts, () => {
    outcome = run_command(command)
    board = saved_board()
    var told = ""
    for source in 1..=settled {
      kept = board.known_panel(source + 2).length()
      if counts[source - 1] is some(had) and had != kept {
        told += "Frame count: kept {kept} on @{source + 2}, dropped {had} from @{source}\n"
      }
    }

    expect outcome == CommandResult { stdout: told + total }
  })
}

test "whichever call to the disk fails, the artist is told just if a frame count was dropped"
    with scenarios {
  command = each("settle @1 @3", "accept")
  fault = each_disk_fault(studio.edit_disk_call_limit)
  with_two_questions([36, none, 30], () => {
    outcome = fault.during(() => run_command(command))

    was_told = outcome.stdout.starts_with("Frame count: kept 30 on @3, dropped 36 from @1\n")
    expect was_told == not shown().contains("@1 was 1.png  36 frames")
  })
}

test "a drawing is kept while its panel is on the board or the shelf" with scenarios {
  with_board("ABC", () => {
    studio.run("note 2.png pan")
    write_file("storyboard/pictures/mine.png", "M")
    scan("A")
    expect read_file(picture("A")) == "A" and read_file(picture("B")) == "B"
    expect read_file(picture("C")) is none
    expect read_file("storyboard/pictures/mine.png") == "M"
  })
}

test "the board's own pictures can't be the exports" with scenarios {
  with_board("A", () => {
    expect run_command("scan storyboard/pictures").stderr.contains("own pictures")
  })
}

test "an edit rewrites the page, even with no follower running" with scenarios {
  with_board("AB", () => {
    studio.run("frames 1.png 6")
    expect saved_page().contains("24 frames (7–30)")
  })
}

test "a dropped shot is reported after its panel's frame count, even if the page then fails"
    with scenarios {
  lines = [
    "Frame count: kept 30 on @3, dropped 36 from @1",
    "Shot: kept sh020 on @3, dropped sh010 from @1",
    "Frame count: kept 12 on @4, dropped 6 from @2",
    "Shot: kept sh020 on @4, dropped sh010 from @2",
  ]

  (command, line_count) = each(("settle @1 @3", 2), ("accept", 4))
  is_blocked = each(false, true)
  with_board("AB", () => {
    studio.run("shot sh010 @1 @2")
    scan("ab")
    studio.run("shot sh020 @3 @4")
    for at, count in [36, 6, 30, 12] { studio.run("frames @{at + 1} {count}") }
    if is_blocked { block_page() }

    outcome = run_command(command)
    total = if command == "accept" and not is_blocked { "2 settled, 0 left\n" } else { "" }
    expect outcome.stdout == "{lines[..line_count].join("\n")}\n{total}"
    expect outcome.exit_code == if is_blocked { 1 } else { 0 }
  })
}

test "accept leaves a panel in the story alone when a drawing that it once showed turns up"
    with scenarios {
  (first, annotated, later) = each(("ABCD", "AXCD", "AXCDB"), ("A_CD", "A_CD", "ABCD ABCD_ ABCDE"))
  with_board(first, () => {
    export(annotated)
    for command in ["scan out", "note 2.png 'She turns'", "frames 2.png 36", "shot a 2.png"] {
      studio.run(command)
    }

    for letters in later.split(' ') { scan(letters) }

    before = shown()
    expect before.contains("@2 2.png  frames 25-60  shot a\n    1. She turns\n")
    expect before.ends_with("Is @2 now @5 5.png?")
    expect run_command("accept") == CommandResult { stdout: "0 settled, 1 left\n" }
    expect shown() == before
  })
}

test "accept goes by a shelved panel's place and its last drawing, and not by an earlier one"
    with scenarios {
  with_saved_board(older_boards.before_profiles_with_redraws, () => {
    expect scan_lines("_CAXCEfgHIB")
      == "11 panels, 276 frames, 00:00:11:12 at 24 fps, 3 on the shelf, 4 to settle"
    expect run_command("accept") == CommandResult { stdout: "2 settled, 2 left\n" }
    expect shown() == """
      11 panels, 246 frames, 00:00:10:06 at 24 fps, 1 on the shelf, 2 to settle
      00:00:00:00  @11 1.png  frames 1-24
      00:00:01:00  @12 2.png  frames 25-30
      00:00:01:06  @1 3.png  frames 31-54
      00:00:02:06  @2 4.png  frames 55-90
          1. She turns
      00:00:03:18  @3 5.png  frames 91-114
      00:00:04:18  @5 6.png  frames 115-138
      00:00:05:18  @13 7.png  frames 139-150
      00:00:06:06  @14 8.png  frames 151-174
      00:00:07:06  @8 9.png  frames 175-198
      00:00:08:06  @10 10.png  frames 199-222
      00:00:09:06  @15 11.png  frames 223-246

      On the shelf:
      @4 was 4.png  24 frames
          1. The door opens

      To settle:
      Is @2 now @15 11.png?
      Is @4 now @11 1.png?
      """
    expect read_file("storyboard/board.json")?.contains(`"The door\nopens"`) == true
  })
}

test "drawings keep their notes when their color profile has a new time in it" with scenarios {
  format = each(Format.all)
  in_studio(() => {
    studio.export_on("monday", "ABCD", format)
    studio.export_on("tuesday", "ACBD", format)
    for command in ["scan monday", "note @2 B", "note @3 C", "scan tuesday"] { studio.run(command) }
    expect run_command("accept") == CommandResult { stdout: "0 settled, 0 left\n" }
    expect shown().replace(".{format.name}", "") == """
      4 panels, 96 frames, 00:00:04:00 at 24 fps
      00:00:00:00  @1 1  frames 1-24
      00:00:01:00  @3 2  frames 25-48
          1. C
      00:00:02:00  @2 3  frames 49-72
          1. B
      00:00:03:00  @4 4  frames 73-96
      """
  })
}

// Leaves the board asking if @2, which is on the shelf, is now @5.
fn raise_question(board_option: Str) {
  for (letters, command) in [("ABCD", "scan out"), ("ABCD", "note @2 pan"), ("AbcD", "scan out")] {
    export(letters)
    studio.run("{command} {board_option}")
  }
}

test "the page's commands name the board if the command that wrote the page did" with scenarios {
  in_studio(() => {
    raise_question("--board two")
    expect commands_on_page("two") == [
      "panels --board two accept",
      "panels --board two dismiss @2",
      "panels --board two settle @2 @5",
      "panels --board two settle @ID FILE",
    ]

    raise_question("--board storyboard")
    expect commands_on_page("storyboard")[0] == "panels --board storyboard accept"
    studio.run("rate 12")
    expect commands_on_page("storyboard")[0] == "panels accept"
  })
}

test "whatever its folder is called, each command on a page edits that board and no other"
    with scenarios {
  folder = each("two", "./two/", "my  film", "Ann's", "-x", "~", `"$HOME";<b>&amp;*`, "é", "a\nb")
  at = each(0..4)
  in_studio(() => {
    option = shlex.quote("--board={folder}")
    raise_question("")
    raise_question(option)
    other = saved()

    commands = commands_on_page(folder.trim_prefix("./").trim_suffix("/"))
    expect commands.size == 4
    words = shlex.split(commands[at]) else panic("a quote is left open")
    expect words[1] == "--board={folder}" or (words[1] == "--board" and words[2] == folder)

    studio.run(commands[at].trim_prefix("panels ").replace("@ID FILE", "@2 2.png"))
    expect not run_command("show {option}").stdout.contains("To settle") and saved() == other
  })
}
