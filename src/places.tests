import ./accepting
import ./board { Board }
import ./clearing
import ./edits
import ./panel { Panel, PanelId, ShotName }
import ./settling
import ./sketches { after_exports, annotated, asked, export, notes, with_shots }

test "a panel that's added in a shelved panel's place is suggested, and never matched" {
  later = after_exports("ABC AC ANC")
  expect asked(later) == "@2: 2.png" and notes(later) == "1-3/2"
  expect asked(after_exports("ABC BC NBCM")) == "@1: 1.png"
  expect asked(after_exports("ABC AB NABM")) == "@3: 4.png"
}

test "a place is beside each neighbor, and ends at an older panel" {
  expect asked(after_exports("ABCDE ACDE AwDxEyCz")) == "@2: 2.png 6.png"
  expect asked(after_exports("ABCD ACD xCDAy")) == "@2: 1.png 5.png"
  expect asked(after_exports("ABCD NACD ANCD ANxCD")) == "@2: 2.png 3.png"
}

test "the next panel outward stands in for a neighbor until that returns" {
  expect asked(after_exports("ABCDE ABDE ADE AxEyD")) == "@2: 2.png 4.png, @3: 2.png 4.png"
  expect asked(after_exports("ABCDE ABDE ADE AxByDE")) == "@3: 4.png"
}

test "new panels in its place join a panel's open question, which has six at most" {
  expect asked(after_exports("ABC AxyC AzxyC")) == "@2: 3.png 4.png 2.png"
  expect asked(after_exports("ABC NAC NAstuvwxyC")) == "@2: 1.png 3.png 4.png 5.png 6.png 7.png"
}

test "a full question makes room for a new panel in its place, but not at a copy's expense" {
  expect asked(after_exports("ABC stuvwxAC stuvwxAbC")) == "@2: 1.png 2.png 3.png 4.png 5.png 8.png"
  expect asked(after_exports("AXC AXXXXXXC AXXXXXXnC")) == "@2: 2.png 3.png 4.png 5.png 6.png 7.png"
}

test "in a long run of new panels, those nearest to where the panel was are suggested" {
  var board = Board {}.after_export(export("ABCDEFGHIJKLMN"))
  board.panels[9].frames = 36
  for letters in ["A", "ABCDEFGHIjKLMN"] { board = board.after_export(export(letters)) }
  expect asked(board) == "@10: 7.png 8.png 9.png 10.png 11.png 12.png"
}

test "a dismissed panel isn't asked about by its place until it has returned and left again" {
  var board = after_exports("ABC AC AxC")
  settling.dismiss(edit board, 2)
  for letters in ["AxyC", "ABC", "AC"] {
    board = board.after_export(export(letters))
    expect asked(board) == ""
  }

  expect asked(board.after_export(export("AzC"))) == "@2: 2.png"
}

test "a dismissed panel is still asked about copies of its drawing" {
  var board = after_exports("ABC AC AxC")
  settling.dismiss(edit board, 2)
  expect asked(board.after_export(export("BAxyCB"))) == "@2: 1.png 6.png"
}

test "what an older board has on its shelf has no place" {
  board = Board { ..after_exports("ABC AC"), departures: [] }
  expect asked(board.after_export(export("AbC"))) == ""
}

test "an earlier story is only kept while a panel that left it is on the shelf" {
  expect after_exports("ABCD AD").departures.size == 1
  expect after_exports("ABCD AD ABD ABCD").departures.is_empty()
}

test "a cleared panel's earlier story isn't kept past the next export" {
  var board = with_shots("-a-", "ABC AC")
  _ = clearing.clear_shelf(edit board)
  expect board.after_export(export("AC")).departures.is_empty()
}

// What the artist knows of a panel on the shelf. The board's own record of it isn't used here.
data Absence {
  before: List<PanelId>,  // the panels that were before it when it left, the nearest first
  after: List<PanelId>,   // likewise, those that were after it
  older: Set<PanelId>,    // every panel that was on the board then
  is_dismissed: Bool = false,
}

// A board, and a plain model of its shelf's places.
data Watched {
  board: Board,
  absences: Map<PanelId, Absence> = Map(),
  cleared: Set<PanelId> = Set(),
}

fn story_of(board: Board) -> List<PanelId> { board.panels.map(panel => panel.id) }

fn run_after(story: [PanelId], neighbors: [PanelId], older: Set<PanelId>) -> List<PanelId> {
  var at = 0, run = List<PanelId>()
  if neighbors.first_where(id => story.has(id)) is some(neighbor) {
    at = (story.find(neighbor) else panic("it's in the story")) + 1
  }

  while at < story.size and not older.has(story[at]) {
    run.push(story[at])
    at += 1
  }

  run
}

fn Watched.place_of(self, id: PanelId) -> Set<PanelId> {
  absence = @absences.get(id) else return Set()
  story = story_of(@board)
  Set.of(run_after(story, absence.before, absence.older))
    .union(Set.of(run_after(story.reversed(), absence.after, absence.older)))
}

fn suggestions(board: Board, id: PanelId) -> List<PanelId> {
  copy board.questions.first_where(question => question.panel == id)?.candidates else []
}

fn Watched.take_in(edit self, letters: Str) {
  earlier = copy @board
  @board = earlier.after_export(export(letters))
  story = story_of(earlier)
  older = Set.of((earlier.panels + earlier.shelf).map(panel => panel.id))
  for panel in @board.panels { _ = @absences.swap_remove(panel.id) }
  for panel in @board.shelf {
    if story.find(panel.id) is some(at) {
      @absences[panel.id] = Absence {
        before: story[..at].reversed(),
        after: copy story[at + 1..],
        older,
      }

      continue
    }

    place = @place_of(panel.id)
    added = @board.panels.filter(now => not older.has(now.id))
    due = added.filter(now => place.has(now.id) and not @absences[panel.id].is_dismissed)
    suggested = suggestions(@board, panel.id)
    expect suggested.size == 6 or due.all(now => suggested.has(now.id))
    expect due.is_empty()
      or due.any(now => suggested.has(now.id))
      or suggested.all(id => have_shared_a_drawing(panel, @board.known_panel(id)))

    // With no question before, only its place or its drawings give a reason for one.
    if suggestions(earlier, panel.id).is_empty() {
      reasons = due + added.filter(now => panel.has_shown(now.drawing))
      expect suggested.all(id => reasons.any(now => now.id == id))
    }
  }

  for id in @cleared { expect @board.panel(id) is none }
  for panel in earlier.panels + earlier.shelf { expect @board.panel(panel.id)?.shot == panel.shot }
  for at, panel in @board.panels {
    if not older.has(panel.id) { expect panel.shot == @shot_to_join(at, older) }
  }
}

fn Watched.shot_to_join(self, at: Size, older: Set<PanelId>) -> ShotName? {
  left = try @board.panels[..at].last_where(panel => older.has(panel.id))
  right = try @board.panels[at..].first_where(panel => older.has(panel.id))
  is_kept_out = @board.shelf.any(shelved => {
    shelved.shot is not none
      and shelved.shot != left.shot
      and not @absences[shelved.id].is_dismissed
      and @place_of(shelved.id).has(@board.panels[at].id)
  })

  if left.shot == right.shot and not is_kept_out { left.shot } else { none }
}

type Position = Int where 0 <= it <= 7
type Letter = a | b | c | d | e | n | m

type Change =
  | cut(Position)
  | stop_at(Position)
  | insert(Position, Letter)
  | insert_new(Position)
  | move(Position, Position)

type Reply =
  | nothing
  | dismiss(Position)
  | settle(Position, Position)
  | note(Position)
  | unnote_and_clear(Position)

type Changes = List<Change> where it.size <= 3
type Rounds = List<(Changes, Reply)> where it.size <= 8

fn Change.apply(self, edit story: List<u8>, edit unused: List<u8>) {
  match self {
    :cut(at) => if story.size > 1 { _ = story.remove(at % story.size) }
    :stop_at(at) => story.truncate(at + 1)
    :insert(at, letter) => story.insert(at % (story.size + 1), letter.name[0])
    :insert_new(at) => story.insert(at % (story.size + 1), unused.pop() else panic("it has enough"))
    :move(from, to) => {
      moved = story.remove(from % story.size)
      story.insert(to % (story.size + 1), moved)
    }
  }
}

fn Watched.reply(edit self, reply: Reply) {
  open = @board.questions.map(question => question.panel)
  story = story_of(@board)
  match reply {
    :nothing => {}
    :dismiss(choice) => if not open.is_empty() {
      id = open[choice % open.size]
      settling.dismiss(edit @board, id)
      if edit @absences.get(id) is some(absence) { absence.is_dismissed = true }
    }
    :settle(choice, at) => if not open.is_empty() {
      (source, target) = (open[choice % open.size], story[at % story.size])
      if source != target { _ = settling.settle(edit @board, source, target) }
    }
    :note(at) => edits.add_note(edit @board.panels[at % story.size], "later")
    :unnote_and_clear(choice) => if not @board.shelf.is_empty() {
      @board.shelf[choice % @board.shelf.size].notes = []
      cut = @board.shelf.filter(panel => not open.has(panel.id) and panel.notes.is_empty())
      expect clearing.clear_shelf(edit @board) == cut
      @cleared.extend(cut.map(panel => panel.id))
    }
  }
}

fn play(rounds: Rounds, shots: Str, after_each: fn(Watched)) {
  var watched = Watched { board: annotated("abcde") }
  watched.board.panels[2].notes = []  // With no shot, this one is never shelved, so can't return.
  watched.board.panels[2].frames = none
  for at, name in shots.bytes { watched.board.panels[at].shot = ShotName.of("{Char(name)}") }

  var story = copy "abcde".bytes, unused = copy "ABCDEFGHIJKLMNOPQRSTUVWXYZ".bytes
  for (changes, reply) in rounds {
    for change in changes { change.apply(edit story, edit unused) }
    watched.take_in(story.utf8_lossy())
    after_each(watched)
    watched.reply(reply)
  }
}

test "a shelved panel is asked about just the panels that are added in its place, until dismissed" (
  rounds: Rounds,
) {
  play(rounds, "-----", _ => {})
}

test "an export changes no panel's shot, and added panels join just those that they should" (
  rounds: Rounds,
) {
  play(rounds, each("aaaaa", "ababa", "aabaa", "a-aba", "aa-bb"), _ => {})
}

fn have_shared_a_drawing(first: Panel, second: Panel) -> Bool {
  Set.of(first.earlier_drawings + [first.drawing])
    .has_any(Set.of(second.earlier_drawings + [second.drawing]))
}

fn check_accept(rounds: Rounds) {
  play(rounds, each("-----", "aabaa"), watched => {
    before = watched.board
    var after = copy before
    _ = accepting.accept_suggestions(edit after)

    mentions = before.questions.flat_map(question => question.candidates + [question.panel])
    for question in before.questions {
      (source, target) = (question.panel, question.candidates[0])
      is_sole = question.candidates.size == 1 and mentions.count(id => id == target) == 1
      is_related = watched.place_of(source).has(target)
        or before.known_panel(source).drawing == before.known_panel(target).drawing
      notes_written = before.known_panel(source).notes
      if is_sole and is_related and not story_of(before).has(source) {
        expect notes_written.all(note => after.known_panel(target).notes.has(note))
        expect suggestions(after, source).is_empty()
      } else {
        expect after.questions.has(question)
        expect after.known_panel(source) == before.known_panel(source)
      }
    }
  })
}

test "accept settles just a shelved panel, onto a sole suggestion with its place or its drawing" (
  rounds: Rounds,
) {
  check_accept(rounds)
}

// Generated rounds seldom get as far as this.
test "accept keeps to that wherever a replaced drawing comes back, and whatever is cut" {
  at = Position(each(0..5))
  check_accept([
    ([:cut(at), :insert_new(at)], :nothing),
    ([:cut(each(0..5))], :nothing),
    ([:insert(each(0..5), Letter.all[at])], :nothing),
  ])
}
