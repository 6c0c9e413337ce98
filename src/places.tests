import ./board { Board }
import ./edits
import ./panel { PanelId }
import ./sketches { annotated, export }

// What the artist knows of a panel on the shelf. The board's own record of it isn't used here.
data Absence {
  before: List<PanelId>,  // the panels that were before it when it left, the nearest first
  after: List<PanelId>,   // likewise, those that were after it
  older: Set<PanelId>,    // every panel that was on the board then
  is_dismissed: Bool = false,
}

// A board, and a plain model of its shelf's places.
data Watched { board: Board, absences: Map<PanelId, Absence> = Map() }

fn story_of(board: Board) -> List<PanelId> { board.panels.map(panel => panel.id) }

fn run_after(story: [PanelId], neighbors: [PanelId], older: Set<PanelId>) -> List<PanelId> {
  var at = 0, run = List<PanelId>()
  if neighbors.first_where(id => story.has(id)) is some(neighbor) {
    at = (story.find(neighbor) else panic("it's in the story")) + 1
  }

  while at < story.size and not older.has(story[at]) {
    run.push(story[at])
    at += 1
  }

  run
}

fn Watched.place_of(self, id: PanelId) -> Set<PanelId> {
  absence = @absences.get(id) else return Set()
  story = story_of(@board)
  Set.of(run_after(story, absence.before, absence.older))
    .union(Set.of(run_after(story.reversed(), absence.after, absence.older)))
}

fn suggestions(board: Board, id: PanelId) -> List<PanelId> {
  copy board.questions.first_where(question => question.panel == id)?.candidates else []
}

fn Watched.take_in(edit self, letters: Str) {
  earlier = copy @board
  @board = earlier.after_export(export(letters))
  story = story_of(earlier)
  older = Set.of((earlier.panels + earlier.shelf).map(panel => panel.id))
  for panel in @board.panels { _ = @absences.swap_remove(panel.id) }
  for panel in @board.shelf {
    if story.find(panel.id) is some(at) {
      @absences[panel.id] = Absence {
        before: story[..at].reversed(),
        after: copy story[at + 1..],
        older,
      }

      continue
    }

    place = @place_of(panel.id)
    added = @board.panels.filter(now => not older.has(now.id))
    due = added.filter(now => place.has(now.id) and not @absences[panel.id].is_dismissed)
    suggested = suggestions(@board, panel.id)
    expect suggested.size == 6 or due.all(now => suggested.has(now.id))

    // With no question before, only its place or its drawings give a reason for one.
    if suggestions(earlier, panel.id).is_empty() {
      reasons = due + added.filter(now => panel.has_shown(now.drawing))
      expect suggested.all(id => reasons.any(now => now.id == id))
    }
  }
}

type Position = Int where 0 <= it <= 7
type Letter = a | b | c | d | e | n | m

type Change =
  | cut(Position)
  | stop_at(Position)
  | insert(Position, Letter)
  | insert_new(Position)
  | move(Position, Position)

type Reply = nothing | dismiss(Position) | settle(Position, Position) | note(Position)
type Changes = List<Change> where it.size <= 3
type Rounds = List<(Changes, Reply)> where it.size <= 8

fn Change.apply(self, edit story: List<u8>, edit unused: List<u8>) {
  match self {
    :cut(at) => if story.size > 1 { _ = story.remove(at % story.size) }
    :stop_at(at) => story.truncate(at + 1)
    :insert(at, letter) => story.insert(at % (story.size + 1), letter.name[0])
    :insert_new(at) => story.insert(at % (story.size + 1), unused.pop() else panic("it has enough"))
    :move(from, to) => {
      moved = story.remove(from % story.size)
      story.insert(to % (story.size + 1), moved)
    }
  }
}

fn Watched.reply(edit self, reply: Reply) {
  asked = @board.questions.map(question => question.panel)
  story = story_of(@board)
  match reply {
    :nothing => {}
    :dismiss(choice) => if not asked.is_empty() {
      id = asked[choice % asked.size]
      edits.dismiss(edit @board, id)
      if edit @absences.get(id) is some(absence) { absence.is_dismissed = true }
    }
    :settle(choice, at) => if not asked.is_empty() {
      (source, target) = (asked[choice % asked.size], story[at % story.size])
      if source != target { edits.settle(edit @board, source, target) }
    }
    :note(at) => edits.add_note(edit @board.panels[at % story.size], "later")
  }
}

fn play(rounds: Rounds, after_each: fn(Watched)) {
  var watched = Watched { board: annotated("abcde") }
  watched.board.panels[2].notes = []  // This one is never shelved, so it can't return.
  watched.board.panels[2].frames = none

  var story = copy "abcde".bytes, unused = copy "ABCDEFGHIJKLMNOPQRSTUVWXYZ".bytes
  for (changes, reply) in rounds {
    for change in changes { change.apply(edit story, edit unused) }
    watched.take_in(story.utf8_lossy())
    after_each(watched)
    watched.reply(reply)
  }
}

test "a shelved panel is asked about just the panels that are added in its place, until dismissed" (
  rounds: Rounds,
) {
  play(rounds, _ => {})
}
