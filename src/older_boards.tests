// Boards in each earlier format of board.json, which have to keep opening. Each of their drawings
// is a letter and a newline, as `scan_lines` writes them.
import server/scenarios { CommandResult, run_command, write_file }
import ./studio { scan_lines, shown, with_saved_board }

// This has no departures. Its story is ABCD.
const before_places: [u8] = embed "older_boards/before_places.json"

// Its story is ABCDE.
const before_shots: [u8] = embed "older_boards/before_shots.json"

// This is from before color profiles were ignored. Its story is AxyC. On its shelf are B, which may
// now be x or y, and D, which was dismissed.
const before_profiles_with_shots: [u8] = embed "older_boards/before_profiles_with_shots.json"

// So is this. Its story is AXCEFGHI, in which X replaced B. On its shelf are D, which was once
// blank, and a second C.
pub const before_profiles_with_redraws: [u8] =
  embed "older_boards/before_profiles_with_redraws.json"

test "on a board from before places, a late redraw is asked about and accepted, and a title isn't"
    with scenarios {
  with_saved_board(before_places, () => {
    expect scan_lines("CD", 3) == "2 panels, 48 frames, 00:00:02:00 at 24 fps, 2 on the shelf"
    expect scan_lines("AbCD")
      == "4 panels, 84 frames, 00:00:03:12 at 24 fps, 1 on the shelf, 1 to settle"
    expect scan_lines("NAbC")
      == "4 panels, 84 frames, 00:00:03:12 at 24 fps, 2 on the shelf, 2 to settle"

    studio.run("frames 3.png 30")
    expect run_command("accept") == CommandResult {
      stdout: "Frame count: kept 30 on @5, dropped 36 from @2\n1 settled, 1 left\n",
    }

    expect shown() == """
      4 panels, 90 frames, 00:00:03:18 at 24 fps, 1 on the shelf, 1 to settle
      00:00:00:00  @6 1.png  frames 1-24
      00:00:01:00  @1 2.png  frames 25-36
      00:00:01:12  @5 3.png  frames 37-66
          1. She turns
      00:00:02:18  @3 4.png  frames 67-90

      On the shelf:
      @4 was 4.png  24 frames
          1. The end

      To settle:
      Is @4 now @6 1.png?
      """

    studio.run("dismiss @4")
    expect scan_lines("NAbCM") == "5 panels, 114 frames, 00:00:04:18 at 24 fps, 1 on the shelf"
  })
}

test "on a board from before shots, they are named, fitted, redrawn and intercut" with scenarios {
  with_saved_board(before_shots, () => {
    expect run_command("shot sh010 1.png 3.png") == CommandResult {}
    expect run_command("shot sh020 @4 5.png") == CommandResult {}
    expect scan_lines("TANBCde")
      == "7 panels, 168 frames, 00:00:07:00 at 24 fps, 2 on the shelf, 2 to settle"
    expect run_command("fit sh010 50") == CommandResult {
      stdout: "@1 2.png  12 -> 6\n@7 3.png  24 -> 13\n@2 4.png  36 -> 19\n@3 5.png  24 -> 12\n",
    }

    expect run_command("accept") == CommandResult { stdout: "2 settled, 0 left\n" }
    expect scan_lines("TANBMdeC") == "8 panels, 146 frames, 00:00:06:02 at 24 fps"
    listed = """
      shot,part,panels,frames,in,out
      ,,1,24,00:00:00:00,00:00:01:00
      sh010,1,3,38,00:00:01:00,00:00:02:14
      ,,1,24,00:00:02:14,00:00:03:14
      sh020,1,2,48,00:00:03:14,00:00:05:14
      sh010,2,1,12,00:00:05:14,00:00:06:02
      """
    expect run_command("shots") == CommandResult { stdout: "{listed}\n" }
    expect shown() == """
      8 panels, 146 frames, 00:00:06:02 at 24 fps
      00:00:00:00  @6 1.png  frames 1-24
      00:00:01:00  @1 2.png  frames 25-30  shot sh010
      00:00:01:06  @7 3.png  frames 31-43  shot sh010
      00:00:01:19  @2 4.png  frames 44-62  shot sh010
          1. She turns
      00:00:02:14  @10 5.png  frames 63-86
      00:00:03:14  @8 6.png  frames 87-110  shot sh020
      00:00:04:14  @9 7.png  frames 111-134  shot sh020
      00:00:05:14  @3 8.png  frames 135-146  shot sh010
      """
  })
}

test "a board from before profiles is settled and edited, and then all of its files are renamed"
    with scenarios {
  with_saved_board(before_profiles_with_shots, () => {
    expect run_command("fit sh020 50") == CommandResult {
      exit_code: 1,
      stderr: "panels: the question about @2 involves shot sh020; settle or dismiss it first\n",
    }

    dropped = """
      Frame count: kept 30 on @5, dropped 36 from @2
      Shot: kept sh020 on @5, dropped sh010 from @2
      """
    expect run_command("settle @2 2.png") == CommandResult { stdout: "{dropped}\n" }
    for command in ["unnote 1.png 1", "unshot 3.png", "rate 25"] {
      expect run_command(command) == CommandResult {}
    }

    expect run_command("clear") == CommandResult { stdout: "0 cleared, 1 left\n" }

    for at, name in ["p9.png", "P10.PNG", "p10a.jpg", "p100.png", ".p1.png", "script.txt"] {
      write_file("renamed/{name}", ["AxyCHS"[at], '\n'])
    }

    summary = "4 panels, 90 frames, 00:00:03:15 at 25 fps, 1 on the shelf"
    expect run_command("scan renamed --quiet 1ms") == CommandResult { stdout: "{summary}\n" }
    expect shown() == """
      {summary}
      00:00:00:00  @1 p9.png  frames 1-12  shot sh010
          1. Hold
      00:00:00:12  @5 P10.PNG  frames 13-42  shot sh020
          1. She turns
      00:00:01:17  @6 p10a.jpg  frames 43-66
      00:00:02:16  @3 p100.png  frames 67-90  shot sh020

      On the shelf:
      @4 was 4.png  24 frames
          1. Slam
      """
  })
}
