import ./panel { ExportedFile }
import ./sketches { after_exports, annotated, asked, export, notes, spelled }

test "certain matches and plain cuts raise no question" {
  expect asked(after_exports(each("ABC NAbC", "ABC AC", "AXBC AXBXC", "ABC AC NAC"))) == ""
}

test "a question suggests the files in the gap that a panel left" {
  expect asked(after_exports("ABC ANbC")) == "@2: 2.png 3.png"
  expect asked(after_exports("ABCD AbcD")) == "@2: 2.png, @3: 3.png"
  expect asked(after_exports("ABCD AbD")) == "@2: 2.png, @3: 2.png"
  expect asked(after_exports("ABCD CDNAb")) == "@2: 5.png"
  expect asked(after_exports("ABCD NDbCA")) == "@2: 3.png"
}

test "a redraw is asked about when it comes in a later export than the one that shelved its panel" {
  expect asked(after_exports(each("ABCD CD AbCD", "ABCD A AbCD"))) == "@2: 2.png"
}

test "a question suggests a panel's duplicates, or else any new drawing" {
  expect asked(after_exports("AXB AXXB")) == "@2: 2.png 3.png"
  expect asked(after_exports("AB A BAB")) == "@2: 1.png 3.png"
  expect asked(after_exports("ABCD ACDb")) == "@2: 4.png"
}

test "a question has only a few candidates, which are the nearest" {
  expect after_exports("X XXXXXXXXX").questions[0].candidates.size == 6
  expect asked(after_exports("ABCDEFGHIJ stuvwxyzABCDEFGHJ"))
    == "@9: 3.png 4.png 5.png 6.png 7.png 8.png"
}

test "a redraw is questioned when the old drawing comes back" {
  expect asked(after_exports("ABC NBC NABC")) == "@1: 2.png"
  expect asked(after_exports("ABC NBC NAC NAB NABC")) == "@1: 2.png"
  expect asked(after_exports("ABC NBC MBC MABC")) == "@1: 2.png"
}

test "a drawing that comes back is questioned if both a redraw and a shelved panel have shown it" {
  returned = after_exports("AXBXC AxBC AxXBC")
  expect notes(returned) == "12-35/4" and asked(returned) == "@2: 3.png, @4: 3.png"
  expect asked(after_exports("AXBXC AxBC ABC AXBC")) == "@2: 2.png, @4: 2.png"
}

test "a redraw with nothing to lose doesn't keep a panel on the shelf" {
  var redrawn = after_exports("AXBXC AxBC")
  redrawn.panels[1] = Panel { ..redrawn.panels[1], notes: [], frames: none }
  returned = redrawn.after_export(export("AxXBC"))
  expect notes(returned) == "1-435/" and asked(returned) == ""
}

test "a question follows its candidates through later exports" {
  expect asked(after_exports("ABCD AbcD NAbcD")) == "@2: 3.png, @3: 4.png"

  // The guess about each lost candidate comes first, and then the other newcomer to the place.
  expect asked(after_exports("ABCD AbcD AxyD")) == "@2: 2.png 3.png, @3: 3.png 2.png"
}

test "a question ends when its drawing returns or its candidates go" {
  expect asked(after_exports(each("ABC AxyC AxyBC", "ABC AxyC AC"))) == ""
}

test "a redraw is still in question after it has been cut and brought back" {
  returned = after_exports("ABC NBC NABC ABC NABC")
  expect notes(returned) == "1-23/" and asked(returned) == "@1: 2.png"
  expect asked(after_exports("ABC NBC NABC ABC aBC NaBC")) == "@1: 2.png"

  // The files that were only in its gap are no longer suggested.
  expect asked(after_exports("ABC NBC NABC xyABC NxyABC")) == "@1: 4.png"
  expect asked(after_exports("ABC NBC xyBC NxyBC")) == ""
}

test "new files don't crowd the drawing that came back out of its question" {
  expect asked(after_exports("ABC NBC NABC stuvwxABC")) == "@1: 7.png 1.png 2.png 3.png 4.png 5.png"
  expect asked(after_exports("ABC NBC NABC stuvwxABC ABC")) == "@1: 1.png"
}

test "nothing is asked about a panel that has nothing to lose" {
  expect Board {}.after_export(export("ABC")).after_export(export("AxyC")).questions.is_empty()
}

type Letter = a | b | c | d | e | f
type Story = List<Letter> where it.size <= 8

test "after any exports, ids are distinct and a panel that might be a new file is asked about" (
  stories: List<Story>,
) {
  var current = Board {}
  for story in stories {
    next = current.after_export(export(spelled(story)))
    ids = (next.panels + next.shelf).map(panel => panel.id)
    expect Set.of(ids).size == ids.size and next.is_consistent()

    has_new_file = next.panels.any(panel => current.panel(panel.id) is none)
    for shelved in next.shelf {
      if has_new_file and current.panels.has(shelved) {
        expect next.questions.any(question => question.panel == shelved.id)
      }
    }

    current = next
    for edit panel in current.panels {
      if panel.id % 3 != 0 { panel.notes = ["{panel.id}"] }
    }
  }
}

// Every story of one to three panels, from three drawings.
fn short_stories() -> List<List<ExportedFile>> {
  letters: List<Text> = ["A", "X", "x"]
  pairs = letters.flat_map(first => letters.map(last => first + last))
  triples = pairs.flat_map(first => letters.map(last => first + last))
  (letters + pairs + triples).map(story => export(story))
}

test "a panel's drawing never comes back unnoticed: the panel gets it, or is asked about" {
  start = annotated(each("X", "XA", "XX", "XAX", "AXX"))
  stories = short_stories()
  for first in stories {
    middle = start.after_export(first)
    away = start.panels.filter(panel => not first.any(file => file.drawing == panel.drawing))
    if away.is_empty() { continue }
    for second in stories {
      end = middle.after_export(second)
      for panel in away.filter(panel => second.any(file => file.drawing == panel.drawing)) {
        copies = end.panels.filter(now => now.drawing == panel.drawing).map(now => now.id)
        question = end.questions.first_where(question => question.panel == panel.id)
        expect copies.has(panel.id) or question?.candidates.any(id => copies.has(id)) == true
      }
    }
  }
}

// Tries every run of this many more exports. No story has a duplicate, so a drawing's owner is
// clear.
fn expect_owners_found(start: Board, current: Board, stories: [List<ExportedFile>], exports: Int) {
  for owner in start.panels {
    now = current.panels.first_where(panel => panel.drawing == owner.drawing) else continue
    question = current.questions.first_where(question => question.panel == owner.id)
    expect now.id == owner.id or question?.candidates.has(now.id) == true
  }

  if exports == 0 { return }
  for story in stories {
    expect_owners_found(start, current.after_export(story), stories, exports - 1)
  }
}

test "a drawing that's in the story has the notes that were written on it, or is suggested" {
  start = annotated("AB")
  stories = "A B N AB NB NAB ANB BNA stuvwxAB".words().map(letters => export(letters))
  expect_owners_found(start, start, stories, 4)
}
