import codec
import io
import json
import sha256
import server/scenarios { main_host, run_command, write_file }
import ./sketches { Format, Story, after_exports, asked, drawing_of, notes, spelled }
import ./studio { each_disk_fault, export_on, in_studio, saved_board }

// These pictures have no other metadata, so they were known by all of their bytes.
fn former_fingerprint(picture: [u8]) -> Fingerprint { codec.hex(sha256.sha256(picture)) }

type Copies = intact | missing | cut_short

// Saves what these exports make as an older version did, with "monday" in each color profile. The
// shelved panels have `shelf_day` instead. Each thumbnail holds its drawing's letter.
fn save_older_board(exports: Str, format: Format, copies: Copies, shelf_day: Str = "monday") {
  letters = Map.of(exports.bytes, letter => (drawing_of([letter]), letter))
  var board = after_exports(exports)
  for edit panel in board.panels { make_older(edit panel, letters, format, copies, "monday") }
  for edit panel in board.shelf { make_older(edit panel, letters, format, copies, shelf_day) }
  write_file("storyboard/board.json", json.encode(board).replace(`,"ignores_profiles":false`, ""))
}

fn make_older(
  edit panel: Panel,
  letters: Map<Fingerprint, u8>,
  format: Format,
  copies: Copies,
  day: Str,
) {
  letter = letters[panel.drawing]
  picture = format.picture(letter, ["{day}"])
  panel.name = panel.name.replace("png", format.name)
  panel.drawing = former_fingerprint(picture)
  for edit drawing in panel.earlier_drawings {
    drawing = former_fingerprint(format.picture(letters[drawing], ["{day}"]))
  }

  if copies is :missing { return }
  size = picture.size - if copies is :cut_short { 1 } else { 0 }
  write_file("storyboard/pictures/{copy_name(panel.drawing, panel.name)}", picture[..size])
  write_file("storyboard/pictures/{thumbnail_name(panel.drawing)}", [letter])
}

fn scan_on(day: Str, letters: Str, format: Format) -> Board {
  export_on(day, letters, format)
  studio.run("scan {day} --quiet 1ms")
  saved_board()
}

test "an older board with profiles takes in exports just as one without them does" (
  stories: [Story; 4],
  format: Format,
) with scenarios {
  history = "abcde {spelled(stories[0])} {spelled(stories[1])}"
  in_studio(() => {
    save_older_board(history, format, :intact)

    // An earlier drawing that has no copy can't be recognized under another profile.
    var plain = after_exports(history)
    kept = (plain.panels + plain.shelf).map(panel => copy panel.drawing)
    for id in (plain.panels + plain.shelf).map(panel => panel.id) {
      for edit drawing in plain.known_panel(id).earlier_drawings {
        if not kept.has(drawing) { drawing = drawing_of("former {drawing}") }
      }
    }

    for at, day in ["tuesday", "wednesday"] {
      letters = spelled(stories[2 + at])
      board = scan_on(day, letters, format)
      plain = plain.after_export(sketches.export(letters))
      expect board.panels.map(panel => panel.id) == plain.panels.map(panel => panel.id)
      expect notes(board) == notes(plain) and board.questions == plain.questions
    }
  })
}

test "an older board's story and shelf are recognized, and keep their pictures" with scenarios {
  format = each(Format.all)
  in_studio(() => {
    save_older_board("ABCDE ABC", format, :intact)
    board = scan_on("tuesday", "DACB", format)
    expect notes(board) == "4132/5" and asked(board) == ""
    expect studio.on_page() == "D, A, C, B, E"
    expect studio.saved().count(((name, _)) => name.starts_with("pictures/")) == 10
    expect notes(scan_on("wednesday", "EDACB", format)) == "54132/"
  })
}

test "what an older board took for two drawings becomes one" with scenarios {
  in_studio(() => {
    save_older_board("AXBXC ABC ABCX", :png, :intact, shelf_day: "sunday")
    studio.run("dismiss @4")
    expect asked(scan_on("tuesday", "ABCX", :png)) == "@2: 4.png"
    expect run_command("accept").stdout == "1 settled, 0 left\n"
  })
}

test "with no good copy, a drawing is recognized whenever it comes with the profile that it had"
    with scenarios {
  (format, copies) = (each(Format.all), each(Copies.all))
  in_studio(() => {
    save_older_board("ABCD ABC AXC", format, copies)
    expect notes(scan_on("monday", "CXA", format)) == "321/4"

    board = scan_on("monday", "DCXAB", format)
    expect notes(board) == "4321-/" and asked(board) == "@2: 5.{format.name}"
  })
}

// Upgrading a board of two panels has fewer calls to the disk than this.
const disk_call_limit = 350

test "whichever call to the disk fails during an upgrade, the next export finishes it"
    with scenarios {
  fault = each_disk_fault(disk_call_limit)
  in_studio(() => {
    save_older_board("AB A", :png, :intact)
    export_on("tuesday", "A", :png)
    _ = fault.during(() => run_command("scan tuesday --quiet 1ms"))

    expect notes(scan_on("wednesday", "BA", :png)) == "21/" and studio.on_page() == "B, A"
  })
}

test "an open file whose only change is its profile holds up no scan, even of an older board"
    with scenarios {
  (copies, day) = each((Copies.intact, "tuesday"), (Copies.missing, "monday"))
  in_studio(() => {
    save_older_board("ABC", :png, copies)
    for folder in [day, "wednesday"] {
      export_on(folder, "ABCD", :png)
      main_host().run_function(() => {
        _open = io.open_to_write("./{folder}/2.png")
        expect scenarios.start_command("scan {folder}").wait_for_exit(5s) == 0
      })
    }
  })
}
