// Tests of the command line itself. Each command's tests are with the module that does its work,
// and those of `scan` are in scan.tests.
import server/scenarios { CommandResult, run_command }
import ./studio { shown, with_board }

table Mistake     | command: Str           | exit_code: Int {
  unknown_name    | "note 9.png pan"       | 1
  unknown_id      | "frames @9 12"         | 1
  blank_note      | "note @1 ' '"          | 1
  missing_note    | "unnote @1 1"          | 1
  note_zero       | "unnote @1 0"          | 1
  no_frames       | "frames @1 0"          | 2
  too_many_frames | "frames @1 4294967296" | 2
  fit_to_nothing  | "fit a 0"              | 2
  fit_too_long    | "fit a 4294967296"     | 2
  fit_bad_name    | "fit _a 24"            | 2
  no_rate         | "rate 0"               | 2
  clear_one_panel | "clear @1"             | 2
}

test "a mistaken edit is refused" with scenarios {
  with_board("A", () => {
    before = shown()
    for mistake in Mistake.all {
      expect run_command(mistake.command).exit_code == mistake.exit_code
    }

    expect shown() == before
  })
}

test "a count or a rate that's out of range is refused with the range that's allowed"
    with scenarios {
  (command, name, most) = each(
    ("frames 1.png", "COUNT", 4294967295),
    ("fit a", "COUNT", 4294967295),
    ("rate", "FPS", 65535),
  )

  with_board("A", () => {
    studio.run("shot a @1")
    for number in [1, most] { studio.run("{command} {number}") }
    for number in [Int.min_value(), -1, 0, most + 1, Int.max_value()] {
      expect run_command("{command} {number}") == CommandResult {
        exit_code: 2,
        stderr: "panels: {name}: must be from 1 to {most} (see --help)\n",
      }
    }
  })
}
