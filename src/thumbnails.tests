import file_details
import server/scenarios {
  check_concurrent, main_host, power_loss, read_file, run_command, start_command, wait, write_file,
}
import ./sketches { drawing_of, spelled }
import ./studio { each_disk_fault, export, on_page, saved, saved_board, saved_page, with_export }

// Stands in for a thumbnail command. It writes half of its output, and takes 10 s over the rest. It
// fails on the drawing F, hangs on H, and writes nothing for E or if it's run as `idle`. As
// `quick`, it takes no time.
fn shrink(name: Str) -> u8 {
  [input, output] = Env.args() else return 2
  {
    drawing = io.read_text("{input}")
    io.append_lines("runs", "{drawing}\n")
    if drawing == "E" or name == "idle" { return 0 }
    io.save("{output}", "small")
    if name != "quick" {
      _ = tasks.sleep(if drawing == "H" { 1h } else { 10s })
    }

    if drawing == "F" { return 3 }
    io.open_to_write("{output}").add(" {drawing}")
  } catch _ {
    return 1
  }

  0
}

fn runs() -> Text { (read_file("runs") else "").lines().sorted().join("") }

test "only new and changed drawings are run" with scenarios {
  with_export("ABA", other_programs: shrink, () => {
    studio.run("scan out --thumbnail shrink")
    export("NAbA")
    studio.run("scan out --thumbnail shrink")
    expect runs() == "ABNb"
    expect on_page() == "small N, small A, small b, small A"
  })
}

test "under a follower, a cleared panel leaves the page at once, and its pictures at the next export"
    with scenarios {
  with_export("ABCC", other_programs: shrink, () => {
    _ = start_command("follow out --thumbnail quick")
    wait(5s)
    studio.run("shot a @2 @4")
    export("AC")
    wait(5s)
    for id in 2..=4 { studio.run("dismiss @{id}") }
    expect on_page() == "small A, small C, small B, small C, small C"

    expect run_command("clear").stdout.ends_with("3 cleared, 0 left\n")
    expect on_page() == "small A, small C"

    export("AC")
    wait(5s)
    expect saved()[2..].map(((_, contents)) => copy contents).sorted()
      == ["A", "C", "small A", "small C"]
  })
}

test "the page and edits don't wait for thumbnails, which are made a few at a time" with scenarios {
  with_export("ABC", other_programs: shrink, () => {
    _ = start_command("follow out --thumbnail shrink --jobs 2")
    wait(5s)
    expect runs() == "AB" and on_page() == "A, B, C"
    studio.run("note 1.png 'whip pan'")
    wait(10s)
    expect on_page() == "small A, small B, C"
    expect saved_page().contains("whip pan")
  })
}

test "a redraw abandons its run, and a renamed drawing's run goes on" with scenarios {
  with_export("HA", other_programs: shrink, () => {
    process = start_command("follow out --thumbnail shrink --jobs 2")
    wait(3s)
    export("Ah")
    wait(15s)
    expect runs() == "AHh" and on_page() == "small A, small h"
    expect process.stderr() == ""
  })
}

test "thumbnails go on while the folder is empty, and aren't made again" with scenarios {
  with_export("ABC", other_programs: shrink, () => {
    _ = start_command("follow out --thumbnail shrink --jobs 1")
    wait(15s)
    expect runs() == "AB"
    export("")
    wait(25s)
    expect runs() == "ABC" and on_page() == "small A, small B, small C"
    export("NABC")
    wait(15s)
    expect runs() == "ABCN" and on_page() == "small N, small A, small B, small C"
  })
}

test "a run that fails, hangs or writes nothing is reported, and leaves the drawing"
    with scenarios {
  with_export("FHEA", other_programs: shrink, () => {
    outcome = run_command("scan out --thumbnail shrink")
    expect outcome.exit_code == 1 and outcome.stderr.count("no thumbnail for") == 3
    expect outcome.stderr.contains("exited with 3") and outcome.stderr.contains("took too long")
    expect on_page() == "F, H, E, small A"
  })
}

// Stands in for a broken command, whose name says what it leaves at the output's path.
fn botch(name: Str) -> u8 {
  [_, output] = Env.args() else return 2
  (leaves, ending) = name.cut('-')
  {
    match leaves {
      "shrink" => return shrink(name)
      "nothing" => {}
      "empty_file" => io.save("{output}", "")
      "broken_link" => file_details.make_symlink("nowhere", "{output}")
      "folder" => {
        io.make_folders("{output}")
        io.save("{output}/small.png", "small")
      }
      else => return 2
    }
  } catch _ {
    return 1
  }

  if ending == "fails" { 3 } else { 0 }
}

test "an empty file isn't a thumbnail" with scenarios {
  with_export("A", other_programs: botch, () => {
    outcome = run_command("scan out --thumbnail empty_file")
    expect on_page() == "A" and outcome.exit_code == 1
    expect outcome.stderr.contains("no thumbnail for 1.png: the command wrote no picture")
  })
}

test "whatever a broken command leaves is reported, isn't shown and doesn't hinder the next export"
    with scenarios {
  leaves = each("nothing", "empty_file", "broken_link", "folder")
  ending = each("succeeds", "fails")
  next = each("A", "B")
  with_export("A", other_programs: botch, () => {
    outcome = run_command("scan out --thumbnail {leaves}-{ending}")
    expect on_page() == "A" and outcome.exit_code == 1
    expect outcome.stderr.contains("no thumbnail for 1.png")

    export(next)
    studio.run("scan out --thumbnail shrink")
    expect on_page() == "small {next}"
  })
}

test "a follower that's stopped halfway through a thumbnail makes it again" with scenarios {
  with_export("A", other_programs: shrink, () => {
    process = start_command("follow out --thumbnail shrink")
    wait(5s)
    process.signal(each(:term, :kill))
    expect process.wait_for_exit(2s) is not none
    wait(1m)
    expect on_page() == "A"
    studio.run("scan out --thumbnail shrink")
    expect runs() == "AA" and on_page() == "small A"
  })
}

test "half a thumbnail from an earlier run isn't shown if the next run writes nothing"
    with scenarios {
  with_export("A", other_programs: shrink, () => {
    expect run_command("scan out --thumbnail shrink --timeout 5s").exit_code == 1
    expect read_file("storyboard/pictures/{draft_name(drawing_of("A"))}") == "small"

    outcome = run_command("scan out --thumbnail idle")
    expect outcome.exit_code == 1 and outcome.stderr.contains("no thumbnail for 1.png")
    expect runs() == "AA" and on_page() == "A"
  })
}

test "a failed thumbnail is tried again at the next export, and not before" with scenarios {
  with_export("F", other_programs: shrink, () => {
    process = start_command("follow out --thumbnail shrink")
    wait(1m)
    expect runs() == "F" and process.stderr().count("no thumbnail for 1.png") == 1
    export("AF")
    wait(15s)
    expect runs() == "AFF" and on_page() == "small A, F"
  })
}

test "a power cut leaves a thumbnail whole, though its command didn't sync it" with scenarios {
  with_export("A", other_programs: shrink, () => {
    studio.run("scan out --thumbnail shrink")
    power_loss()
    studio.run("scan out --thumbnail shrink")
    expect runs() == "A" and on_page() == "small A"
  })
}

test "an edit isn't lost from the page to a thumbnail that finishes at the same time"
    with scenarios {
  with_export("A", other_programs: shrink, () => {
    studio.run("scan out")
    check_concurrent("scan out --quiet 1ms --thumbnail shrink", "note @1 pan")
  })
}

test "whatever is deleted from the pictures, any export makes the page whole again" with scenarios {
  drawing = drawing_of("A")
  deleted: List<Text> = each(
    ["pictures"],
    ["pictures/{thumbnail_name(drawing)}"],
    ["pictures/{thumbnail_name(drawing)}", "pictures/{copy_name(drawing, "1.png")}"],
  )
  (changed, expected) = each(("2.png", "small A, small N"), ("3.png", "small A, small B, small N"))
  with_export("AB", other_programs: shrink, () => {
    process = start_command("follow out --thumbnail quick")
    wait(5s)
    main_host().run_function(() => {
      for name in deleted { io.Folder.open_to_edit("storyboard").remove_tree(name) }
    })

    write_file("out/{changed}", "N")
    wait(5s)
    expect on_page() == expected and process.stderr() == ""
  })
}

type Removal = deleted | moved | emptied

fn Removal.clear_board(self) {
  main_host().run_function(() => {
    if self is :moved { io.rename("storyboard", "aside") } else { io.remove_tree("storyboard") }
    if self is :emptied { io.make_folders("storyboard") }
  })
}

// The twin board has the second follower's exports, and no first follower.
test "whenever another follower takes over its folder, a follower writes nothing there and exits"
    with scenarios {
  removal = each(Removal.all)
  command = each("follow out", "follow out --thumbnail shrink --jobs 1")
  moment = each(0..=20)  // in the wait for an export, each of two runs, and the wait for the page
  with_export("A", other_programs: shrink, () => {
    export("XY", "other")
    first = start_command(command)
    wait(3s)
    export("AB")
    wait(1010ms * moment)

    removal.clear_board()
    for top in ["storyboard", "twin"] { _ = start_command("--board {top} follow other") }
    wait(15s)
    export("NAB")
    wait(15s)
    expect saved() == saved("twin")
    expect first.exit_code() == 1 and first.stderr().ends_with("is already being followed\n")
  })
}

// The second in which it takes in two panels has fewer calls to the disk than this.
const disk_call_limit = 250

test "whichever call to the disk fails, the follower keeps following" with scenarios {
  fault = each_disk_fault(disk_call_limit)
  with_export("A", other_programs: shrink, () => {
    process = start_command("follow out --quiet 1ms --thumbnail quick")
    wait(1s)
    export("AB")
    fault.during(() => wait(1s))
    if fault.is_past_the_end { expect on_page() == "small A, small B" }

    export("NAB")
    wait(4s)
    expect process.exit_code() is none and on_page() == "small N, small A, small B"
  })
}

type Letter = a | b | c | fails_halfway
type Story = List<Letter> where 1 <= it.size <= 3
type Seconds = Int where 1 <= it <= 14  // on both sides of --quiet, and of a run's length
type Rounds = List<(Story, Seconds)> where 1 <= it.size <= 4

Letter is Shown {
  fn text(self) -> Text {
    if self is :fails_halfway { "F" } else { @name }
  }
}

// Expects each picture on the page to be its own panel's drawing, or all of that one's thumbnail.
fn expect_own_pictures() {
  board = saved_board()
  shown = on_page().split_text(", ").map(picture => drawing_of(picture.trim_prefix("small ")))
  expect shown == board.panels.map(panel => panel.drawing)
}

test "however exports and runs overlap, each panel shows its own picture, and gets a thumbnail" (
  rounds: Rounds,
) with scenarios {
  with_export("ab", other_programs: shrink, () => {
    _ = start_command("follow out --thumbnail shrink --jobs 2")
    wait(3s)
    for (story, seconds) in rounds {
      export(spelled(story))
      for _ in 0..seconds {
        wait(1s)
        main_host().run_function(() => {
          _lock = io.lock("storyboard/")  // The board and its page are saved one after the other.
          expect_own_pictures()
        })
      }
    }

    wait(30s)
    (story, _) = rounds[rounds.size - 1]
    expect on_page()
      == story
        .map(letter => if letter is :fails_halfway { "F" } else { "small {letter.name}" })
        .join(", ")
  })
}
