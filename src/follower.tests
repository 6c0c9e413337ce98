import io
import server/scenarios {
  HostProcess, main_host, read_file, remove_file, run_command, set_disk_fault, start_command, wait,
  write_file,
}
import ./sketches { Story, spelled }
import ./studio { export, in_studio, saved, saved_page, shown, with_export }

// Follows the panels ABC, of which B has a note.
fn with_follower(scene: fn(HostProcess)) {
  with_export("ABC", () => {
    process = start_command("follow out")
    wait(3s)
    studio.run("note 2.png pan")
    scene(process)
    process.signal(:term)
    expect process.wait_for_exit(1s) is not none
  })
}

fn noted_file() -> Text {
  lines = shown().lines().map(line => copy line)
  at = lines.find("    1. pan") else panic("the note is gone")
  copy lines[at - 1].words().list()[2]
}

fn update_count(process: HostProcess) -> Int { process.stdout().lines().size }

test "a slow burst is taken in once, after it ends" with scenarios {
  with_follower(process => {
    for at, letter in "NABC".bytes {
      write_file("out/{at + 1}.png", [letter])
      wait(1500ms)
      expect update_count(process) == 1
    }

    wait(10s)
    expect update_count(process) == 2 and noted_file() == "3.png"
  })
}

test "other files don't hold up an export" with scenarios {
  with_follower(_ => {
    export("NABC")
    for second in 0..4 {
      write_file("out/autosave.log", "{second}")
      wait(1s)
    }

    expect noted_file() == "3.png"
  })
}

test "a redraw and duplicates keep their timings and ids when the folder is emptied first"
    with scenarios {
  with_export("ABCXX", () => {
    _ = start_command("follow out")
    wait(3s)
    for command in ["frames 2.png 36", "note 2.png 'She turns'", "frames 4.png 6"] {
      studio.run(command)
    }

    export("")
    wait(5s)
    export("NAbCXX")
    wait(3s)
    expect shown() == """
      6 panels, 138 frames, 00:00:05:18 at 24 fps
      00:00:00:00  @6 1.png  frames 1-24
      00:00:01:00  @1 2.png  frames 25-48
      00:00:02:00  @2 3.png  frames 49-84
          1. She turns
      00:00:03:12  @3 4.png  frames 85-108
      00:00:04:12  @4 5.png  frames 109-114
      00:00:04:18  @5 6.png  frames 115-138
      """
  })
}

test "an export that starts by emptying the folder loses nothing" with scenarios {
  with_follower(process => {
    export("")
    wait(5s)
    expect update_count(process) == 1 and noted_file() == "2.png"
    export("NABC")
    wait(3s)
    expect noted_file() == "3.png" and not shown().contains("shelf")
  })
}

test "a folder that's left empty is reported once each time, and changes nothing" with scenarios {
  with_follower(process => {
    for times in 1..=2 {
      before = saved()
      export("")
      wait(5m)
      expect process.stderr() == "panels: no panels in out; waiting for an export\n".repeat(times)
      expect saved() == before and update_count(process) == times

      export("B")
      wait(3s)
      expect shown().starts_with("1 panel,") and noted_file() == "1.png"
    }
  })
}

test "an export that's deleted before it ends leaves the folder empty again" with scenarios {
  with_follower(process => {
    before = saved()
    export("")
    wait(5s)
    export("N")
    wait(1s)
    export("")
    wait(10s)
    expect process.stderr().count("no panels") == 2 and saved() == before
  })
}

test "a folder that's empty for less than the quiet time isn't reported" with scenarios {
  with_follower(process => {
    export("")
    wait(1s)
    export("NABC")
    wait(3s)
    expect process.stderr() == "" and noted_file() == "3.png"
  })
}

test "following a folder with no panels starts an empty board and page" with scenarios {
  in_studio(() => {
    write_file("out/export.log", "done")
    process = start_command("follow out")
    wait(10s)
    expect process.stdout() == "" and process.stderr().count("no panels") == 1
    expect saved_page().contains("0 panels")

    studio.run("rate 12")
    export("A")
    wait(3s)
    expect process.stdout() == "1 panel, 24 frames, 00:00:02:00 at 12 fps\n"
  })
}

test "an export that can't be saved is tried again, and reported once" with scenarios {
  with_follower(process => {
    export("NABC")
    set_disk_fault(:full)
    wait(20s)
    set_disk_fault(:ok)
    wait(6s)
    expect noted_file() == "3.png" and process.stderr().count("still trying") == 1
  })
}

test "a board has one follower at a time" with scenarios {
  with_follower(_ => {
    outcome = run_command(each("follow out", "scan out"))
    expect outcome.exit_code == 1 and outcome.stderr.contains("already")
  })
}

fn delete_board() { main_host().run_function(() => io.remove_tree("storyboard")) }

test "a follower whose folder was deleted leaves the next follower's board alone" with scenarios {
  with_follower(first => {
    delete_board()
    export("XY", "other")
    _ = start_command("follow other")
    wait(3s)
    studio.run("note 1.png zoom")
    before = saved()

    export("NABC")
    wait(5s)
    expect saved() == before
    expect first.exit_code() == 1
    expect first.stderr() == "panels: \"storyboard\" is already being followed\n"
  })
}

test "a follower whose folder is away says so once, and holds the board that's put back"
    with scenarios {
  is_copy = each(false, true)
  with_follower(process => {
    main_host().run_function(() => io.rename("storyboard", "aside"))
    export("NABC")
    wait(20s)
    expect process.stderr().count("still trying") == 1
    expect not main_host().run_function(() => io.exists("storyboard"))

    if is_copy {
      write_file("storyboard/board.json", read_file("aside/board.json") else panic("it's gone"))
    } else {
      main_host().run_function(() => io.rename("aside", "storyboard"))
    }

    wait(6s)
    expect noted_file() == "3.png" and studio.on_page() == "N, A, B, C"
    expect run_command("scan out").stderr.contains("already being followed")
  })
}

test "a follower whose lock file is deleted goes on, unless another has taken its place"
    with scenarios {
  has_rival = each(false, true)
  with_follower(first => {
    remove_file("storyboard/follower.lock")
    export("ABC", "other")
    if has_rival { _ = start_command("follow other") }
    export("CAB")  // The board already has these drawings' copies.
    wait(6s)
    expect noted_file() == if has_rival { "2.png" } else { "3.png" }
    expect first.exit_code() == if has_rival { 1 } else { none }
  })
}

test "a scan whose folder is taken over while it waits leaves the new board alone" with scenarios {
  with_export("AB", () => {
    export("XY", "other")
    scan = start_command("scan out --quiet 10s")
    wait(1s)
    delete_board()
    _ = start_command("follow other")
    wait(3s)
    before = saved()
    expect scan.wait_for_exit(1m) == 1 and scan.stderr().contains("already being followed")
    expect saved() == before
  })
}

type Number = Int where 1 <= it <= 5
type Edit = note(Number) | frames(Number) | dismiss(Number) | accept
type Pause = Int where 0 <= it <= 24  // in quarters of a second, on both sides of --quiet
type Round { pause: Pause, change: Edit, restarts: Bool, story: Story }
type Rounds = List<Round> where 1 <= it.size <= 3

fn Edit.command(self) -> Text {
  match self {
    :note(number) => "note {number}.png pan{number}"
    :frames(number) => "frames {number}.png {number}"
    :dismiss(number) => "dismiss @{number}"
    :accept => "accept"
  }
}

fn export_twice(story: Story) {
  for folder in ["out", "overwritten"] { export(spelled(story), folder) }
  wait(3s)
}

// The commands on the twin's page name its folder.
fn saved_twin() -> List<(Text, Text)> {
  saved("twin").map(((name, contents)) => (copy name, contents.replace(" --board twin", "")))
}

// Two boards get the same exports and edits, but only one's folder is emptied before each export.
test "emptying the folder never changes what an export does" (first: Story, rounds: Rounds)
    with scenarios {
  in_studio(() => {
    export_twice(first)
    var process = start_command("follow out")
    _ = start_command("--board twin follow overwritten")
    wait(3s)
    for round in rounds {
      export("")
      if round.restarts {
        process.signal(:term)
        expect process.wait_for_exit(1s) is not none
        process = start_command("follow out")
      }

      wait(250ms * round.pause)
      command = round.change.command()
      expect run_command(command) == run_command("--board twin {command}")
      expect saved() == saved_twin()

      export_twice(round.story)
      expect saved() == saved_twin()
      expect shown().starts_with("{round.story.size} panel")
    }
  })
}
