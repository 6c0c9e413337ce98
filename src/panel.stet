// A panel, which keeps its identity while its file is renamed and redrawn.
import ./fingerprint { Fingerprint }
import ./timeline { Frames }

pub type PanelId = Int where it >= 1

pub type ShotName = Text
  where is_shot_name(it),
    "must be 1 to 32 ASCII letters, digits, _, - or ., starting with a letter or digit"

fn is_shot_name(name: Str) -> Bool {
  1 <= name.size <= 32
    and (name[0].is_letter() or name[0].is_digit())
    and name.bytes.all(byte => byte.is_letter() or byte.is_digit() or byte is '_' | '-' | '.')
}

const default_frames: Frames = 24

pub data ExportedFile {
  name: Text,
  drawing: Fingerprint,
  former: Fingerprint? = none,  // An older board may know the drawing by this.
}

pub fn ExportedFile.new(name: Str, contents: [u8]) -> ExportedFile {
  found = fingerprint.read(contents)
  ExportedFile { name, drawing: found.current, former: found.former }
}

pub data Panel {
  id: PanelId,
  name: Text,
  drawing: Fingerprint,
  earlier_drawings: List<Fingerprint> = [],  // These show when a redraw was a wrong guess.
  frames: Frames? = none,                    // This is none until the artist sets it.
  notes: List<Text> = [],
  shot: ShotName? = none,
}

pub fn Panel.label(self) -> Text { "@{@id} {@name}" }

pub fn Panel.length(self) -> Frames { @frames else default_frames }

// Whether anything of the artist's would be lost with this panel.
pub fn Panel.is_annotated(self) -> Bool {
  @frames is not none or not @notes.is_empty() or @shot is not none
}

pub fn Panel.has_shown(self, drawing: Fingerprint) -> Bool {
  @drawing == drawing or @earlier_drawings.has(drawing)
}

// Whether a drawing that this panel showed before a redraw has turned up as the other panel.
pub fn Panel.was_redrawn_from(self, other: Panel) -> Bool {
  @earlier_drawings.any(drawing => other.has_shown(drawing))
}

pub fn Panel.shares_a_drawing(self, other: Panel) -> Bool {
  claim result == any drawing: Fingerprint { @has_shown(drawing) and other.has_shown(drawing) }

  other.has_shown(@drawing) or @was_redrawn_from(other)
}

// Whether it knows of each drawing that the other panel's notes were moved from by a guess.
pub spec fn Panel.remembers_redraws(self, other: Panel) -> Bool {
  every drawing in other.earlier_drawings { @drawing == drawing or @earlier_drawings.has(drawing) }
}

pub spec fn Panel.continues(self, earlier: Panel) -> Bool {
  @id == earlier.id
    and @notes == earlier.notes
    and @frames == earlier.frames
    and @shot == earlier.shot
    and @remembers_redraws(earlier)
    and (@drawing == earlier.drawing or @earlier_drawings.has(earlier.drawing))
}

pub fn Panel.exported_as(self, file: ExportedFile) -> Panel {
  claim result.continues(self) and result.name == file.name and result.drawing == file.drawing

  earlier_drawings = (@earlier_drawings + [@drawing]).filter(drawing => drawing != file.drawing)
  Panel { ..self, name: file.name, drawing: file.drawing, earlier_drawings }
}
