// Works out which shots the panels that an export added are in. Throughout, `origins` has each
// panel's position before the export, or none if it was added.
import ./panel { Panel, ShotName }
import ./places { Departure }

// The rest of the arguments are as the export leaves them.
pub fn join_shots(
  edit panels: List<Panel>,
  origins: [Size?],
  shelf: [Panel],
  departures: [Departure],
) {
  require origins.size == panels.size

  var joins = enclosed(panels, origins)
  if joins.is_empty() { return }

  // A panel in a shelved one's place may be its redraw, and `settle` never replaces a shot.
  story = places.Story.new(panels)
  for shelved in shelf {
    if shelved.shot is some(shot)
        and story.place_of(shelved.id, departures) is some(place)
        and not place.is_dismissed {
      joins.retain(join => join.shot == shot or not place.has(join.at))
    }
  }

  for join in joins { panels[join.at].shot = join.shot }
}

data Join { at: Size, shot: ShotName }

// Returns the added panels that have the same shot on both sides.
fn enclosed(panels: [Panel], origins: [Size?]) -> List<Join> {
  require origins.size == panels.size

  var joins = List<Join>(), start = 0
  for end, origin in origins {
    if origin is none { continue }
    if start > 0 and panels[end].shot is some(shot) and panels[start - 1].shot == shot {
      for at in start..end { joins.push(Join { at, shot }) }
    }

    start = end + 1
  }

  joins
}
