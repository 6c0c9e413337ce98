import file_details
import sim
import server/scenarios {
  main_host, read_file, remove_file, start_command, wait, wait_for, write_file,
}
import ./studio { export, in_studio, on_page, picture, scan, with_board, with_export }

// A scan of three panels has read them all, and listed them again, by this file operation.
const last_operation = 120

test "an export that lands while another is being read replaces it, and isn't mixed with it"
    with scenarios {
  (letters, expected) = each(("NABC", "N, A, B, C"), ("CAB", "C, A, B"), ("BC", "B, C"))
  operation = each(1..=last_operation)
  with_export("ABC", () => {
    (_, was_reading) = sim.pause_at_file_operation(
      operation,
      1m,
      () => studio.run("scan out --quiet 1ms"),
      _ => {
        export(letters)
        read_file(picture("C")) is none
      },
    )

    expect on_page() == expected or on_page() == "A, B, C"
    if operation == 1 or was_reading == true { expect on_page() == expected }
    if operation == last_operation { expect on_page() == "A, B, C" }
  })
}

// Moving a folder leaves its files' versions as they were.
fn swap_folders() {
  main_host().run_function(() => {
    io.rename("out", "aside")
    io.rename("other", "out")
    io.rename("aside", "other")
  })
}

test "a folder that's swapped during the reading, and swapped back, has its own drawings"
    with scenarios {
  operation = each(1..=last_operation)
  with_export("ABC", () => {
    export("XYZ", "other")
    process = start_command("scan out --quiet 750ms")
    (_, swapped) = sim.pause_at_file_operation(
      operation,
      1m,
      () => wait_for(2s, () => read_file("out/1.png") == "X"),
      _ => swap_folders(),
    )

    if operation == last_operation { expect read_file("storyboard/board.json") is not none }

    // The folder is missing partway through a swap, which a scan would rightly report.
    process.signal(:stop)
    if swapped is not none { swap_folders() }
    process.signal(:cont)
    expect process.wait_for_exit(5s) == 0 and on_page() == "A, B, C"
  })
}

test "a rewrite is seen even if it keeps the file's size and modified time" with scenarios {
  with_export("AB", () => {
    _ = start_command("follow out")
    wait(3s)
    main_host().run_function(() => {
      file = io.open_to_write("out/2.png")
      before = file_details.metadata_of(file)
      file.write_at(0, "b")
      file_details.set_metadata(file, modified: before.modified)
      after = file_details.metadata_of(file)
      expect (after.size, after.inode, after.modified)
        == (before.size, before.inode, before.modified)
    })

    wait(3s)
    expect on_page() == "A, b"
  })
}

test "a longer --quiet waits out a longer pause" with scenarios {
  with_export("A", () => {
    process = start_command("follow out --quiet 10s")
    wait(9s)
    export("AB")
    wait(9s)
    expect process.stdout() == ""
    wait(2s)
    expect process.stdout() == "2 panels, 48 frames, 00:00:02:00 at 24 fps\n"
  })
}

test "each picture in the folder is a panel, in its name's order, and nothing else is"
    with scenarios {
  in_studio(() => {
    for name in ["p10.JPG", "p9.svg", "p10a.png", "P11.png", ".p1.png", "p2.txt", "p3.png/p4.png"] {
      write_file("out/{name}", name)
    }

    main_host().run_function(() => {
      file_details.make_symlink("p9.svg", "out/p12.svg")
      file_details.make_symlink("nowhere", "out/p13.png")
    })

    studio.run("scan out")
    expect on_page() == "p9.svg, p10.JPG, p10a.png, P11.png, p9.svg"

    // A browser needs the extension to show the copy.
    expect read_file(picture("p9.svg").replace(".png", ".svg")) == "p9.svg"
  })
}

test "a folder that's brought back has its drawings copied again" with scenarios {
  with_export("AB", () => {
    export("XY", "other")
    process = start_command("follow out")
    for expected in ["A, B", "X, Y", "A, B"] {
      wait(3s)
      expect on_page() == expected
      process.signal(:stop)
      swap_folders()
      process.signal(:cont)
    }
  })
}

test "a scan that has nowhere to copy the drawings says so" with scenarios {
  with_export("AB", () => {
    write_file("storyboard/follower.lock", "")
    main_host().run_function(() => file_details.make_symlink("nowhere", "storyboard/pictures"))

    process = start_command("scan out")
    expect process.wait_for_exit(1m) == 1 and process.stderr().contains("storyboard/pictures")
  })
}

test "the next export replaces a copy that was deleted, though its file is as it was"
    with scenarios {
  with_export("A", () => {
    _ = start_command("follow out")
    wait(3s)
    remove_file(picture("A"))
    write_file("out/2.png", "B")
    wait(3s)
    expect on_page() == "A, B"
  })
}

// Holds a file open for writing while the scene plays.
fn with_open(name: Str, scene: fn(io.File) fails io.Error) {
  main_host().run_function(() => scene(io.open_to_write("out/{name}")))
}

test "a file that's open but unchanged doesn't hold up a new scan or follow" with scenarios {
  command = each("scan out", "follow out")
  with_board("ABC", () => {
    with_open("2.png", _ => {
      write_file("out/4.png", "D")
      process = start_command(command)
      wait(3s)
      expect process.stdout() == "4 panels, 96 frames, 00:00:04:00 at 24 fps\n"
      expect process.stderr() == ""
    })
  })
}

// The board's story is ABC, and D was shelved as 4.png.
table OpenFile  | letters: Str | file: Str | is_changed: Bool {
  as_it_was     | "ABCN"       | "2.png"   | false
  among_redraws | "aBc"        | "2.png"   | false
  redrawn       | "AbC"        | "2.png"   | true
  renumbered    | "ACB"        | "2.png"   | true
  added         | "ABCNM"      | "5.png"   | true
  shelved       | "ABCD"       | "4.png"   | true
}

test "at the start, an open file holds up the export just if the story lacks it under that name"
    with scenarios {
  (open, command) = (each(OpenFile.all), each("scan out", "follow out"))
  with_export("ABCD", () => {
    for setup in ["scan out", "note 4.png pan"] { studio.run(setup) }
    scan("ABC")
    if each(false, true) { remove_file(picture("B")) }

    export(open.letters)
    process = start_command(command)
    message = if open.is_changed { held_up(open.file) } else { "" }
    with_open(open.file, _ => {
      wait(1500ms)
      expect process.stderr() == ""
      wait(10s)
      expect process.stderr() == message and process.stdout().is_empty() == open.is_changed
    })

    wait(3s)
    expect process.stdout().starts_with("{open.letters.size} panels")
    expect process.stderr() == message and not on_page().contains("missing")
  })
}

fn held_up(names: Str) -> Text { "panels: waiting for what's open for writing: {names}\n" }

test "an open file has changed if there's no board, or if it's written to after the start"
    with scenarios {
  has_board = each(false, true)
  with_export("AB", () => {
    if has_board { studio.run("scan out") }
    with_open("2.png", file => {
      process = start_command("scan out")
      wait(1s)
      if has_board { file.write_at(0, "B") }
      wait(10s)
      expect process.stdout() == "" and process.stderr() == held_up("2.png")
    })
  })
}

test "each export that's held up is reported once, even if the last one was abandoned"
    with scenarios {
  is_abandoned = each(false, true)
  with_export("A", () => {
    process = start_command("follow out")
    for times in 1..=2 {
      wait(5s)
      with_open("2.png", first => with_open("10.png", second => {
        first.write_at(0, "{times}")
        for at in 0..3 {
          second.write_at(at, "{times}")
          wait(5s)
        }

        expect process.stderr() == held_up("2.png, 10.png").repeat(times)
        if is_abandoned {
          for name in ["2.png", "10.png"] { remove_file("out/{name}") }
        }
      }))
    }
  })
}

test "an export that's held up straight after another is reported too" with scenarios {
  with_export("A", () => {
    process = start_command("follow out")
    wait(3s)
    for number in [2, 3] {
      with_open("{number}.png", file => {
        file.write_at(0, "{number}")
        wait(5s)
      })

      // The next export begins before the folder has been quiet again.
      wait_for(5s, () => process.stdout().contains("{number} panels"))
    }

    expect process.stderr() == held_up("2.png") + held_up("3.png")
  })
}

test "an open but unchanged file doesn't hold up a follower that starts over" with scenarios {
  with_export("AB", () => {
    process = start_command("follow out")
    wait(3s)
    with_open("2.png", _ => {
      io.rename("out", "aside")
      wait(3s)
      io.rename("aside", "out")
      write_file("out/3.png", "C")
      wait(6s)
      expect process.stderr().contains("still trying") and on_page() == "A, B, C"
    })
  })
}
