import server/scenarios { CommandResult, check_all_or_nothing, read_file, run_command, write_file }
import ./studio { export, shown }

fn with_board(letters: Str, scene: fn()) {
  scenarios.run(main, autostart: false, () => {
    export(letters)
    studio.run("scan out")
    scene()
  })
}

test "a scan takes in an insert, and ignores other files" with scenarios {
  with_board("AB", () => {
    export("ANB")
    write_file("out/list.txt", "A N B")
    expect run_command("scan out")
      == CommandResult { stdout: "3 panels, 72 frames, 00:00:03:00 at 24 fps\n" }
    expect shown() == """
      3 panels, 72 frames, 00:00:03:00 at 24 fps
      00:00:00:00  @1 1.png  frames 1-24
      00:00:01:00  @3 2.png  frames 25-48
      00:00:02:00  @2 3.png  frames 49-72
      """
  })
}

test "a mistyped folder is reported, and changes nothing" with scenarios {
  with_board("AB", () => {
    before = shown()
    expect run_command("scan oot")
      == CommandResult { exit_code: 1, stderr: "panels: \"oot\": no such file or folder\n" }
    expect run_command("--board other show").exit_code == 1
    expect shown() == before
  })
}

test "a damaged board isn't overwritten" with scenarios {
  with_board("AB", () => {
    write_file("storyboard/board.json", "my notes")
    outcome = run_command("scan out")
    expect outcome.exit_code == 1 and outcome.stderr.contains("is damaged")
    expect read_file("storyboard/board.json") == "my notes"
  })
}

test "whatever fails during a scan, the board is the old one or the new one" with scenarios {
  with_board("AB", () => {
    export("NAB")
    check_all_or_nothing("scan out", reads: ["show"])
  })
}
