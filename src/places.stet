// Where each shelved panel was in the story.
//
// A panel's neighbors are those that were on either side when it left, or the story's ends. While
// one is out of the story, the next one outward stands in. Its place is the unbroken run of newer
// panels just after the first neighbor, and that just before the second.
import ./board { Board }
import ./panel { Panel, PanelId }

// The panels that one export shelved share this, since a slow export can shelve a whole film.
pub data Departure {
  story: List<PanelId>,           // as it was before that export
  first_new_id: PanelId,          // Panels from this one on are newer.
  shelved: List<PanelId>,         // those that haven't returned since
  dismissed: List<PanelId> = [],  // those that aren't asked about by their place
}

// Returns the departures of the panels that an export leaves on the shelf.
pub fn after_export(earlier: Board, shelf: [Panel]) -> List<Departure> {
  claim are_recorded(earlier, shelf, result)

  story = earlier.panels.map(panel => panel.id)
  latest = Departure { story, first_new_id: earlier.next_id, shelved: story }
  only_for(Set.of(shelf.map(panel => panel.id)), [latest] + copy earlier.departures)
}

fn only_for(ids: Set<PanelId>, departures: [Departure]) -> List<Departure> {
  claim every id: PanelId {
    if ids.has(id) { has_same_record(id, departures, result) }
  }

  var kept = List<Departure>()
  for at, departure in departures {
    invariant every id: PanelId {
      if ids.has(id) {
        has_same_record(id, departures[..at], kept)
          and (departure_of(id, departures[..at]) is none) == (departure_of(id, kept) is none)
      }
    }

    shelved = departure.shelved.filter(id => ids.has(id))
    dismissed = departure.dismissed.filter(id => ids.has(id))
    if not shelved.is_empty() { kept.push(Departure { ..departure, shelved, dismissed }) }
  }

  kept
}

pub fn dismiss(edit departures: List<Departure>, id: PanelId) {
  claim every other: PanelId {
    other == id or has_same_record(other, old departures, departures)
  }

  for edit departure in departures {
    if departure.shelved.has(id) { departure.dismissed.push_unique(id) }
  }
}

spec fn departure_of(id: PanelId, departures: [Departure]) -> Departure? {
  departures.first_where(departure => departure.shelved.has(id))
}

// Whether the panel at this position in the story is in a shelved panel's place: it's newer, and so
// is every panel between it and one of the neighbors.
pub spec fn is_in_place(at: Int, story: [PanelId], id: PanelId, departures: [Departure]) -> Bool {
  departure = departure_of(id, departures) else return false
  was = departure.story.find(id) else return false
  first = departure.story[..was].last_where(other => story.has(other))
  second = departure.story[was + 1..].first_where(other => story.has(other))
  start = if first is some(neighbor) and story.find(neighbor) is some(now) { now + 1 } else { 0 }
  end = if second is some(neighbor) and story.find(neighbor) is some(now) {
    now
  } else {
    story.size
  }

  0 <= at < story.size
    and ((start <= at and every i in start..=at { story[i] >= departure.first_new_id })
      or (at < end and every i in at..end { story[i] >= departure.first_new_id }))
}

pub spec fn is_dismissed(id: PanelId, departures: [Departure]) -> Bool {
  departure_of(id, departures) is some(departure) and departure.dismissed.has(id)
}

spec fn has_same_record(id: PanelId, before: [Departure], after: [Departure]) -> Bool {
  if departure_of(id, before) is some(was) {
    departure_of(id, after) is some(now)
      and now.story == was.story
      and now.first_new_id == was.first_new_id
      and now.dismissed.has(id) == was.dismissed.has(id)
  }
}

// A panel that leaves has the story that it left, and isn't dismissed. The others keep theirs.
pub spec fn are_recorded(earlier: Board, shelf: [Panel], departures: [Departure]) -> Bool {
  every panel in shelf {
    if earlier.panels.any(was => was.id == panel.id) {
      departure_of(panel.id, departures) is some(now)
        and now.story == earlier.panels.map(was => was.id)
        and now.first_new_id == earlier.next_id
        and not now.dismissed.has(panel.id)
    } else {
      has_same_record(panel.id, earlier.departures, departures)
    }
  }
}

// The panels that are in the story now.
pub type Story { pub readonly ids: List<PanelId>, members: Set<PanelId> }
  claim every id: PanelId { @members.has(id) == @ids.has(id) }

pub fn Story.new(panels: [Panel]) -> Story {
  ids = panels.map(panel => panel.id)
  Story { ids, members: Set.of(ids) }
}

// Positions in the story, of which the end isn't one.
data Run { start: Size, end: Size }

pub type Place {
  after_first: Run,
  before_second: Run,
  pub likeliest: Size,  // the position that's as far past the first neighbor as the panel was
  pub is_dismissed: Bool,
}

pub fn Place.has(self, at: Int) -> Bool {
  @after_first.start <= at < @after_first.end or @before_second.start <= at < @before_second.end
}

// Returns none for a panel that's in the story, or that was shelved before places were kept.
pub fn Story.place_of(self, id: PanelId, departures: [Departure]) -> Place? {
  claim every at: Int {
    (result is some(place) and place.has(at)) == is_in_place(at, @ids, id, departures)
  }

  claim if result is some(place) { place.is_dismissed == is_dismissed(id, departures) }

  departure = try departures.first_where(departure => departure.shelved.has(id))
  was = try departure.story.find(id)
  (before, after) = (departure.story[..was], departure.story[was + 1..])
  first = before.find_last_where(neighbor => @members.has(neighbor))
  second = after.find_where(neighbor => @members.has(neighbor))
  start = if first is some(at) { @position_of(before[at]) + 1 } else { 0 }
  end = if second is some(at) { @position_of(after[at]) } else { @ids.size }
  Place {
    after_first: @run_from(start, departure.first_new_id),
    before_second: @run_up_to(end, departure.first_new_id),
    likeliest: start + if first is some(at) { was - at - 1 } else { was },
    is_dismissed: departure.dismissed.has(id),
  }
}

pub fn Story.position_of(self, id: PanelId) -> Size {
  @ids.find(id) else panic("the panel isn't in the story")
}

fn Story.run_from(self, start: Size, first_new_id: PanelId) -> Run {
  older = @ids[start..].find_where(id => id < first_new_id)
  Run { start, end: if older is some(offset) { start + offset } else { @ids.size } }
}

fn Story.run_up_to(self, end: Size, first_new_id: PanelId) -> Run {
  older = @ids[..end].find_last_where(id => id < first_new_id)
  Run { start: if older is some(at) { at + 1 } else { 0 }, end }
}
