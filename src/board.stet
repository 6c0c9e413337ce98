// The storyboard, and how an export changes it.
import json { Json }
import ./joining
import ./matching { has_no_duplicate }
import ./pairs { Pairs }
import ./panel { ExportedFile, Panel, PanelId }
import ./places { Departure }
import ./questions { Question }
import ./timeline { FrameRate, Span }

pub data Board {
  rate: FrameRate = 24,
  panels: List<Panel> = [],  // These are in story order.
  // The panels that have notes, a frame count or a shot, and that no file is known to be.
  shelf: List<Panel> = [],
  departures: List<Departure> = [],  // These give the shelved panels their places.
  questions: List<Question> = [],
  next_id: PanelId = 1,
  ignores_profiles: Bool = false,  // Until it does, its fingerprints may be former ones.
}

pub Board is Json { is_saved = true }

pub fn Board.panel(self, id: Int) -> edit Panel? {
  if @panels.find_where(panel => panel.id == id) is some(at) { return @panels[at] }
  @shelf.first_where(panel => panel.id == id)
}

// Looks up an id that came from this board.
pub fn Board.known_panel(self, id: PanelId) -> edit Panel {
  @panel(id) else panic("the id isn't on this board")
}

pub spec fn Board.has_distinct_ids(self) -> Bool {
  @panels.all_distinct(panel => panel.id)
    and @shelf.all_distinct(panel => panel.id)
    and every placed in @panels { @shelf.all(shelved => shelved.id != placed.id) }
}

pub spec fn Board.has_id(self, id: PanelId) -> Bool {
  @panels.any(panel => panel.id == id) or @shelf.any(panel => panel.id == id)
}

pub spec fn Board.has_note(self, note: Text) -> Bool {
  @panels.any(panel => panel.notes.has(note)) or @shelf.any(panel => panel.notes.has(note))
}

// No note is discarded, anywhere on the board.
pub spec fn Board.keeps_notes_of(self, earlier: Board) -> Bool {
  every note: Text {
    if earlier.has_note(note) { @has_note(note) }
  }
}

pub spec fn Board.asks_about(self, id: PanelId) -> Bool {
  @questions.any(question => question.panel == id)
}

// Whether the ids fit together. They may not if the saved board was edited by hand.
pub fn Board.is_consistent(self) -> Bool {
  claim if result {
    @has_distinct_ids() and @questions.all_distinct(question => question.panel)
  }

  claim if result {
    every question in @questions { question.candidates.all(id => id < @next_id) }
  }

  claim if result {
    @panels.all(panel => panel.id < @next_id) and @shelf.all(panel => panel.id < @next_id)
  }

  placed = Set.of(@panels.map(panel => panel.id))
  all = placed.union(Set.of(@shelf.map(panel => panel.id)))
  all.size == @panels.size + @shelf.size
    and all.all(id => id < @next_id)
    and Set.of(@questions.map(question => question.panel)).size == @questions.size
    and @questions.all(question => {
      all.has(question.panel)
        and question.candidates.all(id => placed.has(id) and id != question.panel)
    })
}

// Whether this many panels could be added, with an id to spare. Only editing by hand uses them up.
pub fn Board.has_ids_for(self, count: Size) -> Bool { @next_id < Int.max_value() - count }

// How long the story's first `count` panels last.
pub spec fn Board.frames_before(self, count: Int) -> Int {
  if 0 <= count <= @panels.size { @panels[..count].sum(panel => panel.frames else 24) } else { 0 }
}

// Returns a span for each panel.
pub fn Board.spans(self) -> List<Span> {
  claim result.size == @panels.size
  claim every i in 1..result.size { result[i].first == result[i - 1].last + 1 }
  claim every i, span in result { span.last - span.first + 1 == (@panels[i].frames else 24) }
  claim every i, span in result {
    span.first == @frames_before(i) + 1 and span.last == @frames_before(i + 1)
  }

  timeline.lay_out(@panels.map(panel => panel.length()))
}

pub spec fn Board.keeps(self, earlier: Panel) -> Bool {
  @panels.any(panel => panel.continues(earlier)) or @shelf.any(panel => panel.continues(earlier))
}

spec fn has_something_to_lose(panel: Panel) -> Bool {
  panel.notes.size > 0 or panel.frames is not none or panel.shot is not none
}

pub fn Board.after_export(self, files: [ExportedFile]) -> Board {
  proved require @has_ids_for(files.size)

  // There's one panel for each file, in the files' order.
  claim result.panels.size == files.size
  claim every at, file in files {
    result.panels[at].name == file.name and result.panels[at].drawing == file.drawing
  }

  claim result.rate == @rate

  // An unchanged drawing with no duplicate keeps its notes, frame count and shot, under any name.
  claim every now in 0..files.size {
    every was in 0..@panels.size {
      if files[now].drawing == @panels[was].drawing
          and has_no_duplicate(@panels.map(panel => panel.drawing), was)
          and has_no_duplicate(files.map(file => file.drawing), now) {
        result.panels[now].continues(@panels[was])
      }
    }
  }

  // No note, frame count or shot is discarded, whether by this export or after an earlier one.
  claim every panel in @panels + @shelf {
    if has_something_to_lose(panel) { result.keeps(panel) }
  }

  // No panel's shot changes, and one that's in none stays in none.
  claim every was in @panels + @shelf {
    every now in result.panels + result.shelf {
      if @is_consistent() and now.id == was.id { now.shot == was.shot }
    }
  }

  // If a panel with something to lose leaves the story while any file is new, it's asked about.
  claim every panel in @panels {
    if has_something_to_lose(panel)
        and not result.panels.any(now => now.id == panel.id)
        and result.panels.any(now => not @has_id(now.id)) {
      result.asks_about(panel.id)
    }
  }

  // So is one that showed a new file's drawing before a redraw, or is left on the shelf with it.
  claim every panel in @panels + @shelf {
    every added in result.panels {
      if has_something_to_lose(panel)
          and not @has_id(added.id)
          and (panel.earlier_drawings.has(added.drawing)
            or (panel.drawing == added.drawing
              and not result.panels.any(now => now.id == panel.id))) {
        result.asks_about(panel.id)
      }
    }
  }

  // So is one that stays on the shelf while a new panel turns up in its place, unless dismissed.
  claim every panel in @shelf {
    every at, added in result.panels {
      if has_something_to_lose(panel)
          and not result.panels.any(now => now.id == panel.id)
          and not @has_id(added.id)
          and places.is_in_place(at, result.panels.map(now => now.id), panel.id, @departures)
          and not places.is_dismissed(panel.id, @departures) {
        result.asks_about(panel.id)
      }
    }
  }

  claim places.are_recorded(self, result.shelf, result.departures)

  // A question stays open while its panel is on the shelf and a candidate is in the story.
  claim every question in @questions {
    every panel in @shelf {
      if @is_consistent()
          and panel.id == question.panel
          and has_something_to_lose(panel)
          and not result.panels.any(now => now.id == panel.id)
          and result.panels.any(now => question.candidates.has(now.id)) {
        result.asks_about(panel.id)
      }
    }
  }

  // A suggested drawing that it showed before a redraw keeps it in question, wherever it now is.
  claim every question in @questions {
    every panel in @panels + @shelf {
      every now in result.panels {
        if @is_consistent()
            and panel.id == question.panel
            and has_something_to_lose(panel)
            and question.candidates.has(now.id)
            and panel.earlier_drawings.has(now.drawing) {
          result.asks_about(panel.id)
        }
      }
    }
  }

  // A new panel never gets an id that has been used.
  claim result.next_id >= @next_id and result.has_ids_for(0)
  claim every panel in result.panels { @has_id(panel.id) or @next_id <= panel.id < result.next_id }

  // Each question suggests up to six panels that are in the story.
  claim every question in result.questions {
    1 <= question.candidates.size <= 6
      and question.candidates.all(id => result.panels.any(panel => panel.id == id))
  }

  known = copy @panels + copy @shelf
  found = matching.match_export(@panels, @shelf, files)
  var (panels, next_id) = panels_for(files, known, found, @next_id)
  shelf = left_over(known, found)
  departures = places.after_export(self, shelf)
  joining.join_shots(edit panels, found.panel_of, shelf, departures)
  Board {
    rate: @rate,
    panels,
    shelf,
    departures,
    questions: questions.after_export(self, found, panels),
    next_id,
    ignores_profiles: @ignores_profiles,
  }
}

// Returns each file's panel, which is a new one if the file has no match, and the next unused id.
fn panels_for(
  files: [ExportedFile],
  known: [Panel],
  found: Pairs,
  first_id: PanelId,
) -> (List<Panel>, PanelId) {
  require found.file_of.size == known.size and found.panel_of.size == files.size
  proved require first_id < Int.max_value() - files.size
  claim result.0.size == files.size
  claim every at, panel in result.0 {
    panel.name == files[at].name
      and panel.drawing == files[at].drawing
      and if found.panel_of[at] is some(was) { panel.continues(known[was]) }
  }

  claim first_id <= result.1 <= first_id + files.size
  claim every at, panel in result.0 {
    if found.panel_of[at] is none { first_id <= panel.id < result.1 }
  }

  var panels = List<Panel>(), next_id = first_id
  for at, file in files {
    if found.panel_of[at] is some(was) {
      panels.push(known[was].exported_as(file))
    } else {
      panels.push(Panel { id: next_id, name: file.name, drawing: file.drawing })
      next_id += 1
    }
  }

  (panels, next_id)
}

fn left_over(known: [Panel], found: Pairs) -> List<Panel> {
  require found.file_of.size == known.size
  claim every at, panel in known {
    if found.file_of[at] is none and panel.is_annotated() { result.has(panel) }
  }

  claim every panel in result { known.has(panel) }

  var shelf = List<Panel>()
  for at, panel in known {
    if found.file_of[at] is none and panel.is_annotated() { shelf.push(panel) }
  }

  shelf
}
