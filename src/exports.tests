import sim
import server/scenarios { main_host, read_file, start_command, wait, wait_for, write_file }
import ./main as program
import ./studio { export, on_page, picture }

// A scan of three panels has read them all, and listed them again, by this file operation.
const last_operation = 120

test "an export that lands while another is being read replaces it, and isn't mixed with it"
    with scenarios {
  (letters, expected) = each(("NABC", "N, A, B, C"), ("CAB", "C, A, B"), ("BC", "B, C"))
  operation = each(1..=last_operation)
  scenarios.run(program.main, autostart: false, () => {
    export("ABC")
    (_, was_reading) = sim.pause_at_file_operation(
      operation,
      1m,
      () => studio.run("scan out --quiet 1ms"),
      _ => {
        export(letters)
        read_file(picture("C")) is none
      },
    )

    expect on_page() == expected or on_page() == "A, B, C"
    if operation == 1 or was_reading == true { expect on_page() == expected }
    if operation == last_operation { expect on_page() == "A, B, C" }
  })
}

// Moving a folder leaves its files' versions as they were.
fn swap_folders() {
  main_host().run_function(() => {
    io.rename("out", "aside")
    io.rename("other", "out")
    io.rename("aside", "other")
  })
}

test "a folder that's swapped during the reading, and swapped back, has its own drawings"
    with scenarios {
  operation = each(1..=last_operation)
  scenarios.run(program.main, autostart: false, () => {
    export("ABC")
    export("XYZ", "other")
    process = start_command("scan out --quiet 750ms")
    (_, swapped) = sim.pause_at_file_operation(
      operation,
      1m,
      () => wait_for(2s, () => read_file("out/1.png") == "X"),
      _ => swap_folders(),
    )

    if operation == last_operation { expect read_file("storyboard/board.json") is not none }

    // The folder is missing partway through a swap, which a scan would rightly report.
    process.signal(:stop)
    if swapped is not none { swap_folders() }
    process.signal(:cont)
    expect process.wait_for_exit(5s) == 0 and on_page() == "A, B, C"
  })
}

test "a rewrite is seen even if it keeps the file's size and modified time" with scenarios {
  scenarios.run(program.main, autostart: false, () => {
    export("AB")
    _ = start_command("follow out")
    wait(3s)
    main_host().run_function(() => {
      file = io.open_to_write("out/2.png")
      before = file_details.metadata_of(file)
      file.write_at(0, "b")
      file_details.set_metadata(file, modified: before.modified)
      after = file_details.metadata_of(file)
      expect (after.size, after.inode, after.modified)
        == (before.size, before.inode, before.modified)
    })

    wait(3s)
    expect on_page() == "A, b"
  })
}
