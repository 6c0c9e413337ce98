import server/scenarios { CommandResult, run_command }
import ./studio { expect_refusal, scan, shown, with_board }

test "shot and unshot print nothing, and show gives each panel's shot" with scenarios {
  with_board("ABCDEF", () => {
    for command in ["shot a 1.png @6", "shot A @2", "unshot @3 4.png", "shot b @5 @5"] {
      expect run_command(command) == CommandResult {}
    }

    scan("ABCDE")
    expect shown() == """
      5 panels, 120 frames, 00:00:05:00 at 24 fps, 1 on the shelf
      00:00:00:00  @1 1.png  frames 1-24  shot a
      00:00:01:00  @2 2.png  frames 25-48  shot A
      00:00:02:00  @3 3.png  frames 49-72
      00:00:03:00  @4 4.png  frames 73-96
      00:00:04:00  @5 5.png  frames 97-120  shot b

      On the shelf:
      @6 was 6.png  24 frames  shot a
      """

    for id in [1, 2, 3, 5, 6] { studio.run("unshot @{id}") }
    expect not shown().contains("shot") and shown().ends_with("@6 was 6.png  24 frames")
  })
}

test "shot and unshot refuse a backward range, and a shelved or unknown panel" with scenarios {
  with_board("ABC", () => {
    studio.run("shot a @1 @3")
    scan("BA")
    expect_refusal("shot b @3", "@3 is on the shelf")
    for command in ["shot b", "unshot"] {
      expect_refusal(
        "{command} @1 @2",
        "the range is backward: its first panel comes after its last",
      )
      expect_refusal("{command} @2 9.png", "there's no panel 9.png")
      for range in ["@1 @3", "@3 @1", "@3 @3"] {
        expect_refusal("{command} {range}", "@3 is on the shelf")
      }
    }
  })
}

test "a name that a shot can't have is a wrong command line" with scenarios {
  with_board("A", () => {
    (longest, too_long) = ("x".repeat(32), "x".repeat(33))
    for name in ["", "_a", "-a", ".a", "a b", "a,b", "a/b", "é", "aé", "a\n", too_long[..]] {
      expect run_command("shot -- '{name}' @1").exit_code == 2
    }

    for name in ["7", "Sq_1-a.B", longest[..]] {
      studio.run("shot {name} @1")
      expect shown().ends_with("  shot {name}")
    }
  })
}
