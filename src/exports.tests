import sim
import server/scenarios { main_host, start_command, wait, write_file }
import ./main as program
import ./studio { export, on_page }

// A scan of three panels has read them all, and listed them again, by this file operation.
const last_operation = 90

test "an export that lands while another is being read is never mixed with it" with scenarios {
  (letters, expected) = each(("NABC", "N, A, B, C"), ("CAB", "C, A, B"), ("BC", "B, C"))
  operation = each(1..=last_operation)
  scenarios.run(program.main, autostart: false, () => {
    export("ABC")
    _ = sim.pause_at_file_operation(
      operation,
      1m,
      () => studio.run("scan out --quiet 1ms"),
      _ => export(letters),
    )

    expect on_page() == expected or on_page() == "A, B, C"
    if operation == 1 { expect on_page() == expected }
    if operation == last_operation { expect on_page() == "A, B, C" }
  })
}

test "a rewrite is seen even if it keeps the file's size and modified time" with scenarios {
  scenarios.run(program.main, autostart: false, () => {
    export("AB")
    _ = start_command("follow out")
    wait(3s)
    main_host().run_function(() => {
      file = io.open_to_write("out/2.png")
      before = file_details.metadata_of(file)
      file.write_at(0, "b")
      file_details.set_metadata(file, modified: before.modified)
      after = file_details.metadata_of(file)
      expect (after.size, after.inode, after.modified)
        == (before.size, before.inode, before.modified)
    })

    wait(3s)
    expect on_page() == "A, b"
  })
}
