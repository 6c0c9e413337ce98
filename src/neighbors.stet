// Matches duplicates and redrawn panels by the matched panels on either side of them.
import ./fingerprint { Fingerprint }
import ./pairs { Pairs }
import ./panel { Panel }

// The positions of a run of unmatched panels, and of the unmatched files that are now beside that
// run's neighbors. It's enclosed if those files are all that lies between the two neighbors. The
// ends of the story count as neighbors.
pub data Gap { panels: List<Size>, files: List<Size>, is_enclosed: Bool }

pub fn gaps(found: Pairs, panel_count: Size) -> List<Gap> {
  claim every at, file in found.file_of {
    if at < panel_count and file is none { result.any(gap => gap.panels.has(at)) }
  }

  var all = List<Gap>()
  var starting_at = Map<Int, List<Size>>()
  var ending_before = Map<Int, List<Size>>()
  for run in unmatched_runs(found.panel_of) {
    starting_at[run[0]] = run
    ending_before[run[0] + run.size] = run
  }

  for panels in unmatched_runs(found.file_of[..panel_count]) {
    (left, right) = (panels[0] - 1, panels[0] + panels.size)
    start = if left < 0 { 0 } else { file_of_neighbor(found, left) + 1 }
    end = if right == panel_count { found.panel_of.size } else { file_of_neighbor(found, right) }
    after_left: List<Size> = starting_at.get(start) else []
    before_right: List<Size> = ending_before.get(end) else []
    is_enclosed = start + after_left.size == end
    files = if is_enclosed { after_left } else { after_left + before_right }
    all.push(Gap { panels, files, is_enclosed })
  }

  all
}

fn file_of_neighbor(found: Pairs, panel: Int) -> Size {
  found.file_of[panel] else panic("a run of unmatched panels ends at a matched one")
}

pub fn unmatched(partners: [Size?]) -> List<Size> {
  claim every at, partner in partners {
    if partner is none { result.has(at) }
  }

  var positions = List<Size>()
  for at, partner in partners {
    if partner is none { positions.push(at) }
  }

  positions
}

fn unmatched_runs(partners: [Size?]) -> List<List<Size>> {
  claim every at, partner in partners {
    if partner is none { result.any(run => run.has(at)) }
  }

  var runs = List<List<Size>>()
  positions = unmatched(partners)
  for done, at in positions {
    invariant every position in positions[..done] { runs.any(run => run.has(position)) }

    if at > 0 and partners[at - 1] is none { runs[runs.size - 1].push(at) } else { runs.push([at]) }
  }

  runs
}

// Pairs copies of a drawing within each gap, and then a copy that's the last one left on each side.
// Each new pair is a neighbor that may settle more.
pub fn pair_duplicates(edit found: Pairs, before: [Fingerprint], after: [Fingerprint]) {
  claim found.extends(old found)

  loop {
    var settled = gaps(found, before.size)
      .filter(gap => gap.is_enclosed)
      .flat_map(gap => copies_in_order(gap, before, after))
    if settled.is_empty() { settled = last_copies(found, before, after) }
    if settled.is_empty() { return }
    for (panel, file) in settled { found.add(panel, file) }
  }
}

// Pairs the drawings that the gap has as many copies of as it had, unless they've been reordered.
fn copies_in_order(gap: Gap, before: [Fingerprint], after: [Fingerprint]) -> List<(Size, Size)> {
  var surplus = Map<Str, Int>()
  for panel in gap.panels { surplus.get_or_insert(before[panel], 0) -= 1 }
  for file in gap.files { surplus.get_or_insert(after[file], 0) += 1 }

  panels = gap.panels.filter(panel => surplus[before[panel]] == 0)
  files = gap.files.filter(file => surplus[after[file]] == 0)
  copies = List.filled_by(panels.size, i => (panels[i], files[i]))
  if copies.all(((panel, file)) => before[panel] == after[file]) { copies } else { [] }
}

fn last_copies(found: Pairs, before: [Fingerprint], after: [Fingerprint]) -> List<(Size, Size)> {
  files = unmatched(found.panel_of).group_by(file => copy after[file])
  unmatched(found.file_of[..before.size])
    .group_by(panel => copy before[panel])
    .filter_map((drawing, panels) => {
      copies = try files.get(drawing)
      if panels.size == 1 and copies.size == 1 { (panels[0], copies[0]) } else { none }
    })
}

// Pairs a panel with the one file that's in its place, unless either of their drawings suggests
// another match. `known` has the board's `panel_count` panels, and then those on the shelf.
pub fn pair_redraws(edit found: Pairs, known: [Panel], panel_count: Size, after: [Fingerprint]) {
  claim found.extends(old found)

  unmatched_drawings = Set.of(unmatched(found.panel_of).map(file => copy after[file]))
  for gap in gaps(found, panel_count) {
    if not gap.is_enclosed or gap.panels.size != 1 or gap.files.size != 1 { continue }
    panel = known[gap.panels[0]]
    drawing = after[gap.files[0]]
    may_have_moved = unmatched_drawings.has(panel.drawing)
    may_be_another = known.any(other => other.id != panel.id and other.has_shown(drawing))
    if not may_have_moved and not may_be_another { found.add(gap.panels[0], gap.files[0]) }
  }
}
