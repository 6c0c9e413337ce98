// Tests of `panels scan`. Those of `panels follow` are in follower.tests.
import server/scenarios { CommandResult, check_all_or_nothing, read_file, run_command, write_file }
import ./sketches { Format }
import ./studio { export, in_studio, saved, scan, shown, with_board }

test "README.md's first board is as it shows" with scenarios {
  in_studio(() => {
    draw(["street", "woman", "door"])
    expect run_command("scan exports")
      == CommandResult { stdout: "3 panels, 72 frames, 00:00:03:00 at 24 fps\n" }
    for command in ["frames 2.svg 36", "note 2.svg 'She turns'"] {
      expect run_command(command) == CommandResult {}
    }

    draw(["street", "car", "woman", "door"])
    summary = "4 panels, 108 frames, 00:00:04:12 at 24 fps"
    expect run_command("scan exports") == CommandResult { stdout: "{summary}\n" }
    expect shown() == """
      {summary}
      00:00:00:00  @1 1.svg  frames 1-24
      00:00:01:00  @4 2.svg  frames 25-48
      00:00:02:00  @2 3.svg  frames 49-84
          1. She turns
      00:00:03:12  @3 4.svg  frames 85-108
      """
  })
}

fn draw(subjects: [Str]) {
  for at, subject in subjects { write_file("exports/{at + 1}.svg", "<svg>{subject}</svg>") }
}

test "a scan takes in an insert, and ignores other files" with scenarios {
  with_board("AB", () => {
    export("ANB")
    write_file("out/list.txt", "A N B")
    expect run_command("scan out")
      == CommandResult { stdout: "3 panels, 72 frames, 00:00:03:00 at 24 fps\n" }
    expect shown() == """
      3 panels, 72 frames, 00:00:03:00 at 24 fps
      00:00:00:00  @1 1.png  frames 1-24
      00:00:01:00  @3 2.png  frames 25-48
      00:00:02:00  @2 3.png  frames 49-72
      """
  })
}

test "notes and timings follow an insert, a redraw and a cut" with scenarios {
  with_board("ABCD", () => {
    for command in ["rate 12", "frames 2.png 6", "note 2.png 'She turns'", "note @4 Slam"] {
      studio.run(command)
    }

    scan("NAbC")
    expect shown() == """
      4 panels, 78 frames, 00:00:06:06 at 12 fps, 1 on the shelf, 1 to settle
      00:00:00:00  @5 1.png  frames 1-24
      00:00:02:00  @1 2.png  frames 25-48
      00:00:04:00  @2 3.png  frames 49-54
          1. She turns
      00:00:04:06  @3 4.png  frames 55-78

      On the shelf:
      @4 was 4.png  24 frames
          1. Slam

      To settle:
      Is @4 now @5 1.png?
      """
  })
}

test "drawings keep their notes when their color profile has a new time in it" with scenarios {
  format = each(Format.all)
  in_studio(() => {
    studio.export_on("monday", "ABCD", format)
    studio.export_on("tuesday", "ACBD", format)
    for command in ["scan monday", "note @2 B", "note @3 C", "scan tuesday"] { studio.run(command) }
    expect run_command("accept") == CommandResult { stdout: "0 settled, 0 left\n" }
    expect shown().replace(".{format.name}", "") == """
      4 panels, 96 frames, 00:00:04:00 at 24 fps
      00:00:00:00  @1 1  frames 1-24
      00:00:01:00  @3 2  frames 25-48
          1. C
      00:00:02:00  @2 3  frames 49-72
          1. B
      00:00:03:00  @4 4  frames 73-96
      """
  })
}

test "whatever fails during a scan, the board is the old one or the new one" with scenarios {
  with_board("AB", () => {
    export("NAB")
    check_all_or_nothing("scan out", reads: ["show"])
  })
}

test "a mistyped folder is reported, and changes nothing" with scenarios {
  with_board("AB", () => {
    before = shown()
    expect run_command("scan oot")
      == CommandResult { exit_code: 1, stderr: "panels: \"oot\": no such file or folder\n" }
    expect run_command("--board other show").exit_code == 1
    expect shown() == before
  })
}

test "a scan refuses a folder with no panels, and the next export finds the board as it was"
    with scenarios {
  with_board("ABCXX", () => {
    for command in ["frames 2.png 36", "frames 4.png 6"] { studio.run(command) }
    export("")
    write_file("out/export.log", "done")
    write_file("out/.hidden.png", "A")
    expect run_command("scan out --quiet 1ms")
      == CommandResult { exit_code: 1, stderr: "panels: no panels in out\n" }

    studio.run("note 2.png 'She turns'")
    expect shown() == """
      5 panels, 114 frames, 00:00:04:18 at 24 fps
      00:00:00:00  @1 1.png  frames 1-24
      00:00:01:00  @2 2.png  frames 25-60
          1. She turns
      00:00:02:12  @3 3.png  frames 61-84
      00:00:03:12  @4 4.png  frames 85-90
      00:00:03:18  @5 5.png  frames 91-114
      """

    export("NAbCXX")
    expect run_command("scan out --quiet 1ms")
      == CommandResult { stdout: "6 panels, 138 frames, 00:00:05:18 at 24 fps\n" }
    expect shown() == """
      6 panels, 138 frames, 00:00:05:18 at 24 fps
      00:00:00:00  @6 1.png  frames 1-24
      00:00:01:00  @1 2.png  frames 25-48
      00:00:02:00  @2 3.png  frames 49-84
          1. She turns
      00:00:03:12  @3 4.png  frames 85-108
      00:00:04:12  @4 5.png  frames 109-114
      00:00:04:18  @5 6.png  frames 115-138
      """
  })
}

test "a scan of a folder with no panels leaves the board, the page and the pictures"
    with scenarios {
  command = each("scan out", "scan out --thumbnail shrink")
  with_board("AB", () => {
    before = saved()
    export("")
    write_file("out/folder.png/1.png", "A")
    expect run_command(command)
      == CommandResult { exit_code: 1, stderr: "panels: no panels in out\n" }
    expect saved() == before
  })
}

test "a scan of a folder with no panels doesn't start a board" with scenarios {
  in_studio(() => {
    write_file("out/export.log", "done")
    expect run_command("scan out")
      == CommandResult { exit_code: 1, stderr: "panels: no panels in out\n" }
    expect read_file("storyboard/board.json") is none
    expect read_file("storyboard/preview.html") is none
  })
}
