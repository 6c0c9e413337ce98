// Works out which earlier panel each exported file is. Throughout, `before` has the drawings of the
// board's panels and `after` those of the files, both in story order.
import ./fingerprint { Fingerprint }
import ./neighbors
import ./pairs { Pairs }
import ./panel { ExportedFile, Panel }

pub spec fn has_no_duplicate(drawings: [Fingerprint], at: Int) -> Bool {
  0 <= at < drawings.size
    and every other in 0..drawings.size { other == at or drawings[other] != drawings[at] }
}

// The result's panel positions are those of `panels + shelf`.
pub fn match_export(panels: [Panel], shelf: [Panel], files: [ExportedFile]) -> Pairs {
  claim result.file_of.size == panels.size + shelf.size and result.panel_of.size == files.size
  claim every now in 0..files.size {
    every was in 0..panels.size {
      if files[now].drawing == panels[was].drawing
          and has_no_duplicate(panels.map(panel => panel.drawing), was)
          and has_no_duplicate(files.map(file => file.drawing), now) {
        result.panel_of[now] == was
      }
    }
  }

  before = panels.map(panel => panel.drawing)
  after = files.map(file => file.drawing)
  var found = by_content(before, after)
  found.add_panels(shelf.size)
  neighbors.pair_duplicates(edit found, before, after)
  restore_from_shelf(edit found, panels, shelf, after)
  neighbors.pair_redraws(edit found, panels + shelf, panels.size, after)
  found
}

// Pairs each shelved panel whose drawing has come back, unless there's a second copy of it or a
// second panel that it could be.
fn restore_from_shelf(edit found: Pairs, panels: [Panel], shelf: [Panel], after: [Fingerprint]) {
  claim found.extends(old found)

  var contested = Set<Fingerprint>()
  for at, panel in panels {
    if not panel.is_annotated() { continue }
    if found.file_of[at] is none { contested.add(panel.drawing) }
    contested.extend(panel.earlier_drawings)
  }

  for panel in shelf {
    if panel.is_annotated() { contested.extend(panel.earlier_drawings) }
  }

  files = sole_positions(after)
  for drawing, position in sole_positions(shelf.map(panel => panel.drawing)) {
    shelved = position else continue
    some(some(file)) = files.get(drawing) else continue
    if found.panel_of[file] is none and not contested.has(drawing) {
      found.add(panels.size + shelved, file)
    }
  }
}

// Maps each drawing to its position, or to none if it's there more than once.
fn sole_positions(drawings: [Fingerprint]) -> Map<Fingerprint, Size?> {
  claim every at, drawing in drawings {
    result.has(drawing) and (result[drawing] == at) == has_no_duplicate(drawings, at)
  }

  claim every drawing, position in result {
    if position is some(at) { at < drawings.size and drawings[at] == drawing }
  }

  var positions = Map<Fingerprint, Size?>()
  for at, drawing in drawings {
    invariant every seen, position in positions {
      drawings[..at].has(seen)
        and if position is some(sole) { sole < at and drawings[sole] == seen }
    }

    invariant every i in 0..at {
      positions.has(drawings[i])
        and (positions[drawings[i]] == i) == has_no_duplicate(drawings[..at], i)
    }

    positions[drawing] = if positions.has(drawing) { none } else { at }
  }

  positions
}

// Pairs the drawings that appear once on each side, wherever they've moved.
fn by_content(before: [Fingerprint], after: [Fingerprint]) -> Pairs {
  claim result.file_of.size == before.size and result.panel_of.size == after.size
  claim every file in 0..after.size {
    every panel in 0..before.size {
      (result.panel_of[file] == panel)
        == (before[panel] == after[file]
          and has_no_duplicate(before, panel)
          and has_no_duplicate(after, file))
    }
  }

  panels = sole_positions(before)
  files = sole_positions(after)
  var found = Pairs.new(before.size, after.size)
  for file, drawing in after {
    invariant every i, partner in found.panel_of {
      partner
        == if i < file and files[after[i]] == i and panels.has(after[i]) {
          panels[after[i]]
        } else {
          none
        }
    }

    if files[drawing] == file and panels.get(drawing) is some(some(panel)) {
      found.add(panel, file)
    }
  }

  found
}
