// Works out which earlier panel each exported file is. Throughout, `before` has the drawings of the
// board's panels and `after` those of the files, both in story order.
import ./fingerprint { Fingerprint }
import ./pairs { Pairs }

pub spec fn has_no_duplicate(drawings: [Fingerprint], at: Int) -> Bool {
  0 <= at < drawings.size
    and every other in 0..drawings.size { other == at or drawings[other] != drawings[at] }
}

// Maps each drawing to its position, or to none if it's there more than once.
fn sole_positions(drawings: [Fingerprint]) -> Map<Fingerprint, Size?> {
  claim every at, drawing in drawings {
    result.has(drawing) and (result[drawing] == at) == has_no_duplicate(drawings, at)
  }

  claim every drawing, position in result {
    if position is some(at) { at < drawings.size and drawings[at] == drawing }
  }

  var positions = Map<Fingerprint, Size?>()
  for at, drawing in drawings {
    invariant every seen, position in positions {
      drawings[..at].has(seen)
        and if position is some(sole) { sole < at and drawings[sole] == seen }
    }

    invariant every i in 0..at {
      positions.has(drawings[i])
        and (positions[drawings[i]] == i) == has_no_duplicate(drawings[..at], i)
    }

    positions[drawing] = if positions.has(drawing) { none } else { at }
  }

  positions
}

// Pairs the drawings that appear once on each side, wherever they've moved.
pub fn by_content(before: [Fingerprint], after: [Fingerprint]) -> Pairs {
  claim result.file_of.size == before.size and result.panel_of.size == after.size
  claim every file in 0..after.size {
    every panel in 0..before.size {
      (result.panel_of[file] == panel)
        == (before[panel] == after[file]
          and has_no_duplicate(before, panel)
          and has_no_duplicate(after, file))
    }
  }

  panels = sole_positions(before)
  files = sole_positions(after)
  var found = Pairs.new(before.size, after.size)
  for file, drawing in after {
    invariant found.file_of.size == before.size and found.panel_of.size == after.size
    invariant every i, partner in found.panel_of {
      partner
        == if i < file and files[after[i]] == i and panels.has(after[i]) {
          panels[after[i]]
        } else {
          none
        }
    }

    if files[drawing] == file and panels.get(drawing) is some(some(panel)) {
      found.add(panel, file)
    }
  }

  found
}
