import shlex
import server/scenarios { CommandResult, check_all_or_nothing, read_file, run_command, write_file }
import ./sketches { Format }
import ./studio {
  commands_on_page, export, in_studio, picture, saved, saved_page, scan, shown, with_board,
}

test "a scan takes in an insert, and ignores other files" with scenarios {
  with_board("AB", () => {
    export("ANB")
    write_file("out/list.txt", "A N B")
    expect run_command("scan out")
      == CommandResult { stdout: "3 panels, 72 frames, 00:00:03:00 at 24 fps\n" }
    expect shown() == """
      3 panels, 72 frames, 00:00:03:00 at 24 fps
      00:00:00:00  @1 1.png  frames 1-24
      00:00:01:00  @3 2.png  frames 25-48
      00:00:02:00  @2 3.png  frames 49-72
      """
  })
}

test "a mistyped folder is reported, and changes nothing" with scenarios {
  with_board("AB", () => {
    before = shown()
    expect run_command("scan oot")
      == CommandResult { exit_code: 1, stderr: "panels: \"oot\": no such file or folder\n" }
    expect run_command("--board other show").exit_code == 1
    expect shown() == before
  })
}

test "a scan refuses a folder with no panels, and the next export finds the board as it was"
    with scenarios {
  with_board("ABCXX", () => {
    for command in ["frames 2.png 36", "frames 4.png 6"] { studio.run(command) }
    export("")
    write_file("out/export.log", "done")
    write_file("out/.hidden.png", "A")
    expect run_command("scan out --quiet 1ms")
      == CommandResult { exit_code: 1, stderr: "panels: no panels in out\n" }

    studio.run("note 2.png 'She turns'")
    expect shown() == """
      5 panels, 114 frames, 00:00:04:18 at 24 fps
      00:00:00:00  @1 1.png  frames 1-24
      00:00:01:00  @2 2.png  frames 25-60
          1. She turns
      00:00:02:12  @3 3.png  frames 61-84
      00:00:03:12  @4 4.png  frames 85-90
      00:00:03:18  @5 5.png  frames 91-114
      """

    export("NAbCXX")
    expect run_command("scan out --quiet 1ms")
      == CommandResult { stdout: "6 panels, 138 frames, 00:00:05:18 at 24 fps\n" }
    expect shown() == """
      6 panels, 138 frames, 00:00:05:18 at 24 fps
      00:00:00:00  @6 1.png  frames 1-24
      00:00:01:00  @1 2.png  frames 25-48
      00:00:02:00  @2 3.png  frames 49-84
          1. She turns
      00:00:03:12  @3 4.png  frames 85-108
      00:00:04:12  @4 5.png  frames 109-114
      00:00:04:18  @5 6.png  frames 115-138
      """
  })
}

test "a scan of a folder with no panels leaves the board, the page and the pictures"
    with scenarios {
  command = each("scan out", "scan out --thumbnail shrink")
  with_board("AB", () => {
    before = saved()
    export("")
    write_file("out/folder.png/1.png", "A")
    expect run_command(command)
      == CommandResult { exit_code: 1, stderr: "panels: no panels in out\n" }
    expect saved() == before
  })
}

test "a scan of a folder with no panels doesn't start a board" with scenarios {
  in_studio(() => {
    write_file("out/export.log", "done")
    expect run_command("scan out")
      == CommandResult { exit_code: 1, stderr: "panels: no panels in out\n" }
    expect read_file("storyboard/board.json") is none
    expect read_file("storyboard/preview.html") is none
  })
}

test "a damaged board isn't overwritten" with scenarios {
  damaged = each("my notes", `{"questions": [{"panel": 7, "candidates": [8]}]}`)
  with_board("AB", () => {
    write_file("storyboard/board.json", damaged)
    outcome = run_command("scan out")
    expect outcome.exit_code == 1 and outcome.stderr.contains("is damaged")
    expect read_file("storyboard/board.json") == damaged
  })
}

test "whatever fails during a scan, the board is the old one or the new one" with scenarios {
  with_board("AB", () => {
    export("NAB")
    check_all_or_nothing("scan out", reads: ["show"])
  })
}

test "notes and timings follow an insert, a redraw and a cut" with scenarios {
  with_board("ABCD", () => {
    for command in ["rate 12", "frames 2.png 6", "note 2.png 'She turns'", "note @4 Slam"] {
      studio.run(command)
    }

    scan("NAbC")
    expect shown() == """
      4 panels, 78 frames, 00:00:06:06 at 12 fps, 1 on the shelf, 1 to settle
      00:00:00:00  @5 1.png  frames 1-24
      00:00:02:00  @1 2.png  frames 25-48
      00:00:04:00  @2 3.png  frames 49-54
          1. She turns
      00:00:04:06  @3 4.png  frames 55-78

      On the shelf:
      @4 was 4.png  24 frames
          1. Slam

      To settle:
      Is @4 now @5 1.png?
      """
  })
}

table Mistake     | command: Str           | exit_code: Int {
  unknown_name    | "note 9.png pan"       | 1
  unknown_id      | "frames @9 12"         | 1
  blank_note      | "note @1 ' '"          | 1
  missing_note    | "unnote @1 1"          | 1
  note_zero       | "unnote @1 0"          | 1
  no_frames       | "frames @1 0"          | 2
  too_many_frames | "frames @1 4294967296" | 2
  fit_to_nothing  | "fit a 0"              | 2
  fit_too_long    | "fit a 4294967296"     | 2
  fit_bad_name    | "fit _a 24"            | 2
  no_rate         | "rate 0"               | 2
  clear_one_panel | "clear @1"             | 2
}

test "a mistaken edit is refused" with scenarios {
  with_board("A", () => {
    before = shown()
    for mistake in Mistake.all {
      expect run_command(mistake.command).exit_code == mistake.exit_code
    }

    expect shown() == before
  })
}

test "a count or a rate that's out of range is refused with the range that's allowed"
    with scenarios {
  (command, name, most) = each(
    ("frames 1.png", "COUNT", 4294967295),
    ("fit a", "COUNT", 4294967295),
    ("rate", "FPS", 65535),
  )

  with_board("A", () => {
    studio.run("shot a @1")
    for number in [1, most] { studio.run("{command} {number}") }
    for number in [Int.min_value(), -1, 0, most + 1, Int.max_value()] {
      expect run_command("{command} {number}") == CommandResult {
        exit_code: 2,
        stderr: "panels: {name}: must be from 1 to {most} (see --help)\n",
      }
    }
  })
}

test "a drawing is kept while its panel is on the board or the shelf" with scenarios {
  with_board("ABC", () => {
    studio.run("note 2.png pan")
    write_file("storyboard/pictures/mine.png", "M")
    scan("A")
    expect read_file(picture("A")) == "A" and read_file(picture("B")) == "B"
    expect read_file(picture("C")) is none
    expect read_file("storyboard/pictures/mine.png") == "M"
  })
}

test "the board's own pictures can't be the exports" with scenarios {
  with_board("A", () => {
    expect run_command("scan storyboard/pictures").stderr.contains("own pictures")
  })
}

test "an edit rewrites the page, even with no follower running" with scenarios {
  with_board("AB", () => {
    studio.run("frames 1.png 6")
    expect saved_page().contains("24 frames (7–30)")
  })
}

test "drawings keep their notes when their color profile has a new time in it" with scenarios {
  format = each(Format.all)
  in_studio(() => {
    studio.export_on("monday", "ABCD", format)
    studio.export_on("tuesday", "ACBD", format)
    for command in ["scan monday", "note @2 B", "note @3 C", "scan tuesday"] { studio.run(command) }
    expect run_command("accept") == CommandResult { stdout: "0 settled, 0 left\n" }
    expect shown().replace(".{format.name}", "") == """
      4 panels, 96 frames, 00:00:04:00 at 24 fps
      00:00:00:00  @1 1  frames 1-24
      00:00:01:00  @3 2  frames 25-48
          1. C
      00:00:02:00  @2 3  frames 49-72
          1. B
      00:00:03:00  @4 4  frames 73-96
      """
  })
}

// Leaves the board asking if @2, which is on the shelf, is now @5.
fn raise_question(board_option: Str) {
  for (letters, command) in [("ABCD", "scan out"), ("ABCD", "note @2 pan"), ("AbcD", "scan out")] {
    export(letters)
    studio.run("{command} {board_option}")
  }
}

test "the page's commands name the board if the command that wrote the page did" with scenarios {
  in_studio(() => {
    raise_question("--board two")
    expect commands_on_page("two") == [
      "panels --board two accept",
      "panels --board two dismiss @2",
      "panels --board two settle @2 @5",
      "panels --board two settle @ID FILE",
    ]

    raise_question("--board storyboard")
    expect commands_on_page("storyboard")[0] == "panels --board storyboard accept"
    studio.run("rate 12")
    expect commands_on_page("storyboard")[0] == "panels accept"
  })
}

test "whatever its folder is called, each command on a page edits that board and no other"
    with scenarios {
  folder = each("two", "./two/", "my  film", "Ann's", "-x", "~", `"$HOME";<b>&amp;*`, "é", "a\nb")
  at = each(0..4)
  in_studio(() => {
    option = shlex.quote("--board={folder}")
    raise_question("")
    raise_question(option)
    other = saved()

    commands = commands_on_page(folder.trim_prefix("./").trim_suffix("/"))
    expect commands.size == 4
    words = shlex.split(commands[at]) else panic("a quote is left open")
    expect words[1] == "--board={folder}" or (words[1] == "--board" and words[2] == folder)

    studio.run(commands[at].trim_prefix("panels ").replace("@ID FILE", "@2 2.png"))
    expect not run_command("show {option}").stdout.contains("To settle") and saved() == other
  })
}
