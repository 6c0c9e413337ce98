// Works out which shots the panels that an export added are in. Throughout, `origins` has each
// panel's position before the export, or none if it was added.
import ./panel { Panel, ShotName }
import ./places { Departure }

// Whether the panel at this position was added, and the nearest that wasn't is in this shot on
// each side.
spec fn is_enclosed(at: Int, shot: ShotName, panels: [Panel], origins: [Size?]) -> Bool {
  0 <= at < panels.size
    and origins.size == panels.size
    and origins[at] is none
    and origins[..at].find_last_where(origin => origin is not none) is some(left)
    and origins[at..].find_where(origin => origin is not none) is some(distance)
    and panels[left].shot == shot
    and panels[at + distance].shot == shot
}

spec fn keeps_out(
  shelved: Panel,
  at: Int,
  shot: ShotName,
  panels: [Panel],
  departures: [Departure],
) -> Bool {
  shelved.shot is not none
    and shelved.shot != shot
    and places.is_in_place(at, panels.map(panel => panel.id), shelved.id, departures)
    and not places.is_dismissed(shelved.id, departures)
}

// The rest of the arguments are as the export leaves them.
pub fn join_shots(
  edit panels: List<Panel>,
  origins: [Size?],
  shelf: [Panel],
  departures: [Departure],
) {
  require origins.size == panels.size

  // Nothing changes but the shots of added panels.
  claim panels.size == old panels.size
  claim every at, was in old panels {
    panels[at] == Panel { ..was, shot: panels[at].shot }
      and (origins[at] is none or panels[at].shot == was.shot)
  }

  // A panel joins just the shot that encloses it, and only if no shelved panel keeps it out.
  claim every at, was in old panels {
    every shot: ShotName {
      if was.shot is none {
        (panels[at].shot == shot)
          == (is_enclosed(at, shot, old panels, origins)
            and not shelf.any(shelved => keeps_out(shelved, at, shot, old panels, departures)))
      }
    }
  }

  var joins = enclosed(panels, origins)
  if joins.is_empty() { return }

  // A panel in a shelved one's place may be its redraw, and `settle` never replaces a shot.
  story = places.Story.new(panels)
  spec found = joins
  for done, shelved in shelf {
    invariant every join: Join {
      joins.has(join)
        == (found.has(join)
          and not shelf[..done].any(
            other => keeps_out(other, join.at, join.shot, panels, departures)
          ))
    }

    if shelved.shot is some(shot)
        and story.place_of(shelved.id, departures) is some(place)
        and not place.is_dismissed {
      joins.retain(join => join.shot == shot or not place.has(join.at))
    }
  }

  for done, join in joins {
    invariant every at, was in old panels {
      panels[at] == Panel { ..was, shot: panels[at].shot }
        and (panels[at].shot == was.shot
          or (panels[at].shot is some(shot) and joins.has(Join { at, shot })))
    }

    invariant every made in joins[..done] { panels[made.at].shot == made.shot }

    panels[join.at].shot = join.shot
  }
}

data Join { at: Size, shot: ShotName }

// Returns the added panels that have the same shot on both sides.
fn enclosed(panels: [Panel], origins: [Size?]) -> List<Join> {
  require origins.size == panels.size
  claim every join: Join {
    result.has(join) == is_enclosed(join.at, join.shot, panels, origins)
  }

  var joins = List<Join>(), start = 0
  for end, origin in origins {
    invariant 0 <= start <= end and (start == 0 or origins[start - 1] is not none)
    invariant every at in start..end { origins[at] is none }
    invariant every join: Join {
      joins.has(join) == (join.at < start and is_enclosed(join.at, join.shot, panels, origins))
    }

    if origin is none { continue }

    if start > 0 and panels[end].shot is some(shot) and panels[start - 1].shot == shot {
      for at in start..end { joins.push(Join { at, shot }) }
    }

    start = end + 1
  }

  joins
}
