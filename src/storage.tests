import file_details
import server/scenarios { main_host, read_file, run_command, start_command, wait, write_file }
import ./questions { Question }
import ./sketches { after_exports }
import ./studio {
  block_page, each_disk_fault, export, in_studio, on_page, saved, scan, with_board, with_export,
}

const board_path = "storyboard/board.json"

type Damage =
  | empty
  | cut_off
  | misspelled_field
  | bad_shot_name
  | repeated_id
  | shelved_twice
  | also_shelved
  | reused_id
  | no_id_left
  | unknown_panel
  | shelved_candidate
  | own_candidate
  | repeated_question

fn damaged_board(damage: Damage) -> Text {
  var board = after_exports("ABCD AbcD")  // It asks if @2 is now @5, and if @3 is now @6.
  match damage {
    :empty => return ""
    :cut_off => return json.encode(board).first_bytes(100)
    :misspelled_field => return json.encode(board).replace("notes", "note")
    :bad_shot_name => return json.encode(board).replace(`"notes"`, `"shot":"a,b","notes"`)
    :repeated_id => board.panels[3].id = 1
    :shelved_twice => board.shelf.push(board.shelf[0])
    :also_shelved => board.shelf.push(board.panels[0])
    :reused_id => board.next_id = 6
    :no_id_left => board.next_id = Int.max_value()
    :unknown_panel => board.questions[0].panel = 9
    :shelved_candidate => board.questions[0].candidates = [3]
    :own_candidate => board.questions.push(Question { panel: 1, candidates: [1] })
    :repeated_question => board.questions[1].panel = 2
  }

  json.encode(board)
}

test "a damaged board isn't overwritten" with scenarios {
  damaged = each("my notes", `{"questions": [{"panel": 7, "candidates": [8]}]}`)
  with_board("AB", () => {
    write_file("storyboard/board.json", damaged)
    outcome = run_command("scan out")
    expect outcome.exit_code == 1 and outcome.stderr.contains("is damaged")
    expect read_file("storyboard/board.json") == damaged
  })
}

test "a damaged board stops every command from starting, and is left as it is" with scenarios {
  damage = each(Damage.all)
  with_board("AB", () => {
    export("NAB")
    write_file(board_path, damaged_board(damage))
    before = saved()
    for command in [
      "follow out", "scan out", "show", "frames @1 6", "note @1 pan", "unnote @1 1", "rate 12",
      "settle @2 @5", "accept", "dismiss @2", "shot a @1", "unshot @1", "fit a 9", "shots",
      "clear",
    ] {
      process = start_command(command)
      expect process.wait_for_exit(1s) == 1 and process.stderr().contains("is damaged")
    }

    expect saved() == before
  })
}

// Returns where each number in some JSON starts and ends.
fn numbers_in(text: Str) -> List<(Size, Size)> {
  var found = List<(Size, Size)>()
  for start in 1..text.size {
    if text[start].is_digit() and text[start - 1] is ':' | '[' | ',' {
      found.push((start, text.skip(start, ascii_set("0123456789"))))
    }
  }

  found
}

test "whichever number is edited by hand, a command works or reports a damaged board"
    with scenarios {
  sound = json.encode(after_exports("ABDC AyzC"))
  (start, end) = each(numbers_in(sound))
  number = each(0, 1, 4, 9, 4294967295, Int.max_value() - 2, Int.max_value() - 1, Int.max_value())
  with_export("AMyzNC", () => {
    edited = "{sound[..start]}{number}{sound[end..]}"
    for command in ["scan out --quiet 1ms", "accept"] {
      write_file(board_path, edited)
      outcome = run_command(command)
      if outcome.exit_code == 0 {
        studio.run("show")
      } else {
        expect outcome.exit_code == 1 and outcome.stderr.contains("is damaged")
        expect read_file(board_path) == edited
      }
    }
  })
}

test "a running follower reports a damaged board once, and goes on when it's mended"
    with scenarios {
  with_export("AB", () => {
    process = start_command("follow out")
    wait(3s)
    for at, (letters, expected) in [("NAB", "N, A, B"), ("BA", "B, A")] {
      backup = read_file(board_path) else panic("there's no board")
      write_file(board_path, "my notes")
      export(letters)
      wait(20s)
      expect read_file(board_path) == "my notes" and process.stderr().count("is damaged") == at + 1

      write_file(board_path, backup)
      wait(6s)
      expect on_page() == expected
    }
  })
}

test "a page that can't be written is reported, and the edit is kept" with scenarios {
  with_board("A", () => {
    block_page()
    outcome = run_command("note @1 pan")
    expect outcome.exit_code == 1 and outcome.stderr.contains("saved, but not its page")
    expect studio.shown().ends_with("1. pan")
  })
}

test "a missing exports folder stops a command from starting, and leaves no board" with scenarios {
  command = each("follow oot", "scan oot")
  in_studio(() => {
    process = start_command(command)
    expect process.wait_for_exit(1s) == 1
    expect process.stderr() == "panels: \"oot\": no such file or folder\n"
    expect not main_host().run_function(() => io.exists("storyboard"))
  })
}

const hex_name = "abababababababababababababababababababababababababababababababab"

test "a folder with my own page or pictures isn't made a board" with scenarios {
  (folder, mine) = each(("site", "site/preview.html"), (".", "pictures/{hex_name}.jpg"))
  with_export("ABC", () => {
    write_file(mine, "Mine")
    for command in ["scan", "follow"] {
      process = start_command("{command} out --quiet 1ms --board {folder}")
      exit_code = process.wait_for_exit(1s)
      expect read_file(mine) == "Mine"
      expect exit_code == 1 and process.stdout() == "" and process.stderr().contains("not a board")
    }
  })
}

test "a board is started beside my other files, or where one was started before" with scenarios {
  folder = each(".", "restarted")
  with_export("ABC", () => {
    write_file("script.txt", "Mine")
    for name in ["follower.lock", "preview.html", "pictures/{hex_name}.png"] {
      write_file("restarted/{name}", "")
    }

    expect run_command("scan out --quiet 1ms --board {folder}")
      == scenarios.CommandResult { stdout: "3 panels, 72 frames, 00:00:03:00 at 24 fps\n" }
    expect read_file("script.txt") == "Mine"
  })
}

test "a scan that finds no panels still makes its folder a board's" with scenarios {
  in_studio(() => {
    write_file("out/export.log", "done")
    expect run_command("scan out").exit_code == 1
    expect read_file("storyboard/follower.lock") is not none

    write_file("storyboard/preview.html", "Mine")
    scan("A")
    expect on_page() == "A"
  })
}

type Thing = nothing | file | empty_folder | folder | link | broken_link

fn Thing.make(self, name: Str) {
  path: Path = "site/{name}"
  main_host().run_function(() => {
    io.make_folders("site")
    match self {
      :nothing => {}
      :file => io.save(path, "Mine")
      :empty_folder => io.make_folders(path)
      :folder => write_file("site/{name}/{hex_name}.png", "Mine")
      :link => file_details.make_symlink("../out", path)
      :broken_link => file_details.make_symlink("nowhere", path)
    }
  })
}

// Returns the name of everything in site/, and each file's contents.
fn site() -> List<(Text, Text?)> {
  main_host().run_function(() => io.walk("site", _ => true).map(entry => {
    (copy entry.name, if entry.stat.kind is :file { read_file("site/{entry.name}") } else { none })
  }))
}

test "whatever I have under a board's names, nothing in its folder is made or changed"
    with scenarios {
  (page, pictures, command) = (each(Thing.all), each(Thing.all), each("scan", "follow"))
  if page is :nothing and pictures is :nothing { return }
  with_export("ABC", () => {
    page.make("preview.html")
    pictures.make("pictures")
    before = site()
    process = start_command("{command} out --board site")
    expect process.wait_for_exit(5s) == 1 and process.stderr().contains("not a board")
    expect site() == before
  })
}

// A lock file would let the next command take the folder for a board.
test "a follower makes nothing in a folder of mine that has replaced its own" with scenarios {
  name = each("preview.html", "pictures")
  with_export("AB", () => {
    process = start_command("follow out --board site")
    wait(3s)
    main_host().run_function(() => io.rename("site", "aside"))
    Thing.folder.make(name)
    before = site()
    export("ABC")
    wait(20s)
    expect site() == before
    expect process.stderr().count("not a board") == 1 and process.exit_code() is none
  })
}

// A first scan of one panel has fewer calls to the disk than this.
const disk_call_limit = 200

test "wherever a first scan fails, what it leaves isn't taken for my own files" with scenarios {
  fault = each_disk_fault(disk_call_limit)
  with_export("A", () => {
    _ = fault.during(() => run_command("scan out --quiet 1ms"))

    studio.run("scan out --quiet 1ms")
    expect on_page() == "A"
  })
}
