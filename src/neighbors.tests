import ./sketches { after_exports, annotated, export, notes, spelled }

test "a redrawn panel is found between its neighbors, even when it's renumbered" {
  expect notes(after_exports(each("ABC AbC", "ABC aBc", "ABC AbC ABC"))) == "123/"
  expect notes(after_exports("ABC NAbC")) == "-123/"
  expect notes(after_exports("ABCDE DEAbC")) == "45123/"
  expect notes(after_exports("A a")) == "1/"
}

test "a redraw isn't guessed beside an insert, a cut, a move or another redraw" {
  expect notes(after_exports("ABC ANbC")) == "1--3/2"
  expect notes(after_exports("ABCD AbD")) == "1-4/23"
  expect notes(after_exports("ABC CAb")) == "31-/2"
  expect notes(after_exports("ABCD AbcD")) == "1--4/23"
}

test "another panel's drawing isn't taken for a redraw" {
  expect notes(after_exports("ABCD ABC ADC")) == "143/2"
  expect notes(after_exports("ABCD aBCD aBAD")) == "12-4/3"
  expect notes(after_exports("ABCDE ABCBE")) == "123-5/4"
}

test "a panel isn't taken as redrawn while copies of its drawing are unmatched" {
  expect notes(after_exports("AXB ANBXX")) == "1-3--/2"
}

test "duplicates are told apart by their neighbors" {
  expect notes(after_exports("AXBXC NAXBXC")) == "-12345/"
  expect notes(after_exports("AXBXC ABXC")) == "1345/2"
  expect notes(after_exports("AXBC AXBXC")) == "123-4/"
  expect notes(after_exports("AXBCXD CXDAXB")) == "456123/"
  expect notes(after_exports("XX XNX")) == "1-2/"
  expect notes(after_exports("XYXY XYxY")) == "1234/"
  expect notes(after_exports("AXBCXD AXCXDB")) == "124563/"
}

test "duplicates that their neighbors can't tell apart aren't guessed" {
  expect notes(after_exports("AXB AXXB")) == "1--3/2"
  expect notes(after_exports("AXXB AXB")) == "1-4/23"
  expect notes(after_exports("XYXY YXYX")) == "----/1234"
  expect notes(after_exports("AXBXC CXBXA")) == "5-3-1/24"
}

test "an export that paused while a drawing had two names sorts itself out" {
  expect notes(after_exports("ABC BBC BCC BC")) == "23/1"
}

type Letter = a | b | c | d

test "an insert anywhere leaves every other panel as it was, even among duplicates" (
  story: List<Letter>,
  place: u8,
) {
  letters = spelled(story)
  at = Int(place) % (letters.size + 1)
  start = annotated(letters)
  expect start.after_export(export(letters)) == start

  var panels = start.after_export(export("{letters[..at]}N{letters[at..]}")).panels
  expect not panels.remove(at).is_annotated()
  expect panels.map(panel => (panel.frames, copy panel.notes))
    == start.panels.map(panel => (panel.frames, copy panel.notes))
}
