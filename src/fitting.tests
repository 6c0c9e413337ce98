import server/scenarios { CommandResult, check_concurrent, run_command }
import ./studio { each_disk_fault, expect_refusal, export, saved_board, scan, shown, with_board }

test "fit times each part of a shot, and leaves the shelf and the other panels" with scenarios {
  with_board("ABCD", () => {
    for command in ["shot a @1 @4", "shot A @2", "frames @3 2400"] { studio.run(command) }
    scan("CBA")
    expect run_command("fit a 2425")
      == CommandResult { stdout: "@3 1.png  2400 -> 2401\n@1 3.png  24 -> 24\n" }

    board = saved_board()
    expect (board.panels + board.shelf).map(panel => panel.frames) == [2401, none, 24, none]
  })
}

test "fit says why it refuses" with scenarios {
  with_board("ABCDE", () => {
    for command in ["shot a @1 @3", "shot c @4", "shot d @5"] { studio.run(command) }
    scan("ABCD")
    expect_refusal("fit A 24", "shot A has no panel in the story")
    expect_refusal("fit d 24", "shot d has no panel in the story")
    expect_refusal("fit a 2", "too few frames: shot a has 3 panels, and each needs at least one")

    export("AxyCD")  // It asks if @2, from the shelf, is now @6 or @7, which both join a.
    for command in ["scan out", "shot b @7"] { studio.run(command) }
    for shot in ["a", "b"] {
      expect_refusal(
        "fit {shot} 24",
        "the question about @2 involves shot {shot}; settle or dismiss it first",
      )
    }

    for command in ["fit c 4294967295", "dismiss @2", "fit a 3", "fit b 1"] { studio.run(command) }
  })
}

test "whichever call to the disk fails, fit prints the old lengths just if it replaced them"
    with scenarios {
  fault = each_disk_fault(studio.edit_disk_call_limit)
  with_board("AB", () => {
    for command in ["shot a @1 @2", "frames @1 72"] { studio.run(command) }
    before = shown()
    outcome = fault.during(() => run_command("fit a 8"))

    expect outcome.stdout
      == if shown() == before { "" } else { "@1 1.png  72 -> 6\n@2 2.png  24 -> 2\n" }
  })
}

test "fit takes its turn with a scan or another edit" with scenarios {
  other = each("scan out", "frames @2 6", "unshot @1")
  with_board("AB", () => {
    studio.run("shot a @1 @2")
    export("ANB")
    check_concurrent("fit a 30", other, reads: ["show"])
  })
}
