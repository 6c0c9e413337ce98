// Helpers for tests, in which a letter stands for a drawing, so that "ABC" is three panels.
import ./board { Board }
import ./fingerprint { Fingerprint }
import ./panel { ExportedFile, Panel, ShotName }

// These are for generated stories. A test that needs other letters or lengths declares its own.
pub type Letter = a | b | c | d | e
pub type Story = List<Letter> where 1 <= it.size <= 5

pub fn spelled<L: Shown>(story: [L]) -> Text { story.map(letter => "{letter}").join("") }

expect spelled([Letter.b, :a, :b]) == "bab"

pub fn drawing_of(file: [u8]) -> Fingerprint { fingerprint.read(file).current }

pub fn drawings(letters: Str) -> List<Fingerprint> {
  letters.bytes.map(letter => drawing_of([letter]))
}

// Numbers the files from 1.png, as a drawing program does.
pub fn export(letters: Str) -> List<ExportedFile> {
  all = drawings(letters)
  List.filled_by(all.size, at => ExportedFile { name: "{at + 1}.png", drawing: all[at] })
}

// Returns a board whose first panel has the note "1" and 1 frame, its second "2" and 2, and so on.
pub fn annotated(letters: Str) -> Board {
  var start = Board {}.after_export(export(letters))
  for edit panel in start.panels {
    panel.notes = ["{panel.id}"]
    panel.frames = panel.id
  }

  start
}

// Plays exports such as "ABC NABC", having annotated the first.
pub fn after_exports(exports: Str) -> Board {
  words = exports.split(' ').list()
  var current = annotated(words[0])
  for letters in words[1..] { current = current.after_export(export(letters)) }
  current
}

fn notes_of(panels: [Panel]) -> Text {
  panels.map(panel => if panel.notes.is_empty() { "-" } else { panel.notes.join("+") }).join("")
}

// Shows where the notes are: on the panels, and after a slash, on the shelf.
pub fn notes(shown: Board) -> Text { "{notes_of(shown.panels)}/{notes_of(shown.shelf)}" }

pub fn asked(shown: Board) -> Text {
  shown.questions
    .map(question => {
      names = question.candidates.map(id => copy shown.known_panel(id).name)
      "@{question.panel}: {names.join(" ")}"
    })
    .join(", ")
}

// Plays exports such as "ABC NABC". The first has no notes, and has shots such as "aa-", which puts
// two panels in shot a and one in none.
pub fn with_shots(names: Str, exports: Str) -> Board {
  words = exports.split(' ').list()
  var current = Board {}.after_export(export(words[0]))
  for at, name in names.bytes { current.panels[at].shot = ShotName.of("{Char(name)}") }
  for letters in words[1..] { current = current.after_export(export(letters)) }
  current
}

fn shots_of(panels: [Panel]) -> Text { panels.map(panel => "{panel.shot else "-"}").join("") }

// Shows each panel's shot, and after a slash, each shelved panel's.
pub fn shot_names(shown: Board) -> Text { "{shots_of(shown.panels)}/{shots_of(shown.shelf)}" }

pub fn png_chunk(kind: Str, contents: [u8]) -> List<u8> {
  concat([u32(contents.size).be_bytes(), kind, contents, "crc."])
}

pub fn jpeg_segment(marker: u8, contents: [u8]) -> List<u8> {
  concat([[0xff, marker], u16(contents.size + 2).be_bytes(), contents])
}

pub type Format = png | jpg

// Returns a picture of a letter. Its color profile has these parts, and it has none without any.
pub fn Format.picture(self, letter: u8, profile: [Text]) -> List<u8> {
  match self {
    :png => concat([
      [0x89, 'P', 'N', 'G', '\r', '\n', 0x1a, '\n'],
      png_chunk("IHDR", "size"),
      profile.flat_map(part => png_chunk("iCCP", part)),
      png_chunk("IDAT", [letter]),
    ])
    :jpg => concat([
      [0xff, 0xd8],
      profile.flat_map(part => jpeg_segment(0xe2, "ICC_PROFILE\0{part}")),
      jpeg_segment(0xc0, "size"),
      [0xff, 0xda, letter],
    ])
  }
}
