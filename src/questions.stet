// Lists the matches that are too uncertain to make, with the likeliest answers. Throughout,
// `known` has the earlier story's panels and then those on its shelf, `panels` has each file's
// panel, and a file is given by its position.
import ./board { Board }
import ./guesses { is_in_doubt }
import ./neighbors
import ./pairs { Pairs }
import ./panel { Panel, PanelId }
import ./places
import ./shortlist { max_candidates }

// Asks whether a panel's notes, frame count and shot belong to one of the candidates.
pub data Question { panel: PanelId, candidates: List<PanelId> }

// Returns the questions that an export raises or leaves open.
pub fn after_export(earlier: Board, found: Pairs, panels: [Panel]) -> List<Question> {
  claim every at, panel in earlier.panels + earlier.shelf {
    if panel.is_annotated() and is_in_doubt(panel, at, earlier.panels.size, found, panels) {
      result.any(question => question.panel == panel.id)
    }
  }

  claim every at, panel in earlier.panels + earlier.shelf {
    if stays_open(earlier, panel, at, found, panels) {
      result.any(question => question.panel == panel.id)
    }
  }

  claim every at, panel in earlier.panels + earlier.shelf {
    if has_newcomer(earlier, panel, at, found, panels) {
      result.any(question => question.panel == panel.id)
    }
  }

  claim every question in result {
    1 <= question.candidates.size <= max_candidates
      and question.candidates.all(id => panels.any(panel => panel.id == id))
  }

  known = copy earlier.panels + copy earlier.shelf
  guessed = guesses.possible_files(known, earlier.panels.size, found, panels)
  carried = carry_over(earlier, known, found, panels, guessed)
  newcomers = find_newcomers(earlier, known, found, panels)

  var questions = List<Question>()
  for at, panel in known {
    invariant every done in 0..at {
      if known[done].is_annotated()
          and guessed[done].size + carried[done].size + newcomers[done].size > 0 {
        questions.any(question => question.panel == known[done].id)
      }
    }

    if not panel.is_annotated() { continue }

    files = shortlist.pick(panel, panels, guessed[at], carried[at], newcomers[at])
    candidates = files.map(file => panels[file].id)
    if not candidates.is_empty() { questions.push(Question { panel: panel.id, candidates }) }
  }

  questions
}

// Whether the known panel at this position has a candidate with a match, and either has no match
// itself or was redrawn from that candidate.
pub spec fn stays_open(
  earlier: Board,
  panel: Panel,
  at: Int,
  found: Pairs,
  panels: [Panel],
) -> Bool {
  earlier.has_distinct_ids()
    and earlier.questions.all_distinct(question => question.panel)
    and panel.is_annotated()
    and any question in earlier.questions {
      question.panel == panel.id and any position, candidate in earlier.panels + earlier.shelf {
        question.candidates.has(candidate.id)
          and found.file_of.get(position) is some(some(file))
          and (found.file_of.get(at) is some(none)
            or (file < panels.size and panel.was_redrawn_from(panels[file])))
      }
    }
}

// Returns the files that each known panel's open question still suggests.
fn carry_over(
  earlier: Board,
  known: [Panel],
  found: Pairs,
  panels: [Panel],
  guessed: [List<Size>],
) -> List<List<Size>> {
  proved require known == earlier.panels + earlier.shelf
  claim result.size == known.size
  claim every at, panel in known {
    if stays_open(earlier, panel, at, found, panels) { result[at].size > 0 }
  }

  files_of = files_by_id(known, found, guessed)
  open = Map.of(earlier.questions, question => (question.panel, copy question.candidates))
  List.filled_by(known.size, at => {
    candidates = open.get(known[at].id) else return List<Size>()
    files = candidates.flat_map(id => copy files_of[id])
    has_returned = at >= earlier.panels.size and found.file_of[at] is not none

    // A return from the shelf shows where a panel is, but not that its redraw was a right guess.
    if has_returned {
      files.filter(file => known[at].was_redrawn_from(panels[file]))
    } else {
      files
    }
  })
}

// Maps each known panel to its file. If it has been lost track of, the guesses about it stand in.
fn files_by_id(known: [Panel], found: Pairs, guessed: [List<Size>]) -> Map<PanelId, List<Size>> {
  claim every at, panel in known {
    if known.all_distinct(other => other.id) and found.file_of.get(at) is some(some(file)) {
      result.get(panel.id) is some(files) and files.has(file)
    }
  }

  var files_of = Map<PanelId, List<Size>>()
  for at, panel in known {
    files_of[panel.id] = if found.file_of[at] is some(file) { [file] } else { guessed[at] }
  }

  files_of
}

// Whether the known panel at this position stays on the shelf, with an added file in its place.
pub spec fn has_newcomer(
  earlier: Board,
  panel: Panel,
  at: Int,
  found: Pairs,
  panels: [Panel],
) -> Bool {
  panel.is_annotated()
    and at >= earlier.panels.size
    and found.file_of.get(at) is some(none)
    and not places.is_dismissed(panel.id, earlier.departures)
    and any file, partner in found.panel_of {
      partner is none
        and places.is_in_place(file, panels.map(now => now.id), panel.id, earlier.departures)
    }
}

// Returns each known panel's newcomers. Those are a few of the files that were added in its place,
// if it stays on the shelf and wasn't dismissed.
fn find_newcomers(
  earlier: Board,
  known: [Panel],
  found: Pairs,
  panels: [Panel],
) -> List<List<Size>> {
  claim result.size == known.size
  claim every at, panel in known {
    if has_newcomer(earlier, panel, at, found, panels) { result[at].size > 0 }
  }

  story = places.Story.new(panels)
  added = neighbors.unmatched(found.panel_of)
  List.filled_by(known.size, at => {
    stays_shelved = at >= earlier.panels.size and found.file_of[at] is none
    if stays_shelved
        and story.place_of(known[at].id, earlier.departures) is some(place)
        and not place.is_dismissed {
      shortlist.nearest(added.filter(file => place.has(file)), place.likeliest)
    } else {
      []
    }
  })
}

// Closes the source's question. Now that the target is identified, it's no longer a likely answer
// to the others. A shelved panel that's left with none may be one of the source's other candidates.
pub fn answer(edit open: List<Question>, shelf: [Panel], source: PanelId, target: PanelId) {
  claim every question in old open {
    if question.panel != source and question.candidates.any(id => id != target) {
      open.any(still => still.panel == question.panel)
    }
  }

  var passed_over: List<PanelId> =
    copy open.first_where(question => question.panel == source)?.candidates else []
  passed_over.retain(id => id != target)
  for edit question in open {
    question.candidates.retain(id => id != target)
    if question.candidates.is_empty() and shelf.any(panel => panel.id == question.panel) {
      question.candidates = passed_over
    }
  }

  open.retain(question => question.panel != source and not question.candidates.is_empty())
}
