import ./sketches { after_exports, asked, notes, shot_names, with_shots }

test "notes and frame counts follow their drawings when an insert renumbers the files" {
  inserted = after_exports("ABC ANBC")
  expect notes(inserted) == "1-23/"
  expect inserted.panels.map(panel => "{panel.id} {panel.name}")
    == ["1 1.png", "4 2.png", "2 3.png", "3 4.png"]
  expect inserted.spans().map(span => (span.first, span.last))
    == [(1, 1), (2, 25), (26, 27), (28, 30)]
}

test "a vanished panel waits on the shelf until its drawing comes back" {
  expect notes(after_exports("ABC AC")) == "13/2"
  expect notes(after_exports("ABC AC CA")) == "31/2"
  expect notes(after_exports("ABC AC CA BCA")) == "231/"
  expect after_exports("ABC  ABC") == after_exports("ABC")
}

test "a drawing isn't restored if it's unclear which copy is which" {
  expect notes(after_exports("AB A BAB")) == "-1-/2"
  expect notes(after_exports("AXX A AX")) == "1-/23"
  expect notes(after_exports("AXBXCXD ABXCXD XABCD")) == "-1357/462"
}

test "a panel keeps its shot when it's renumbered, redrawn or moved" {
  expect shot_names(with_shots("aab-", "ABCD NAbCD")) == "-aab-/"
  expect shot_names(with_shots("aab-", "ABCD ADBC")) == "a-ab/"
  expect shot_names(with_shots("aab-", "ABCD ACBD")) == "aba-/"
}

test "a shot alone shelves a panel, brings it back and raises questions, as a note does" {
  exports = each("ABC AC", "ABC AC CBA", "ABC AxyC", "ABC AC ANC", "ABC NBC NABC", "XAX xA xAX")
  (noted, grouped) = (after_exports(exports), with_shots("123", exports))
  expect shot_names(grouped) == notes(noted) and asked(grouped) == asked(noted)
}
