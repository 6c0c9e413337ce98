import ./sketches { after_exports }

test "the page has each shot's timing and notes" {
  page = render(after_exports("AB ANB"), Set()).into_text()
  expect page.contains("@2 3.png</p><p><b>00:00:01:01</b> 2 frames (26–27)</p><ol><li>2</li></ol>")
  expect not page.contains("To settle") and not page.contains("On the shelf")
}

test "the page has the questions, and the shelf's notes" {
  page = render(after_exports("ABC ANbC"), Set()).into_text()
  expect page.contains(each("panels settle @2 @4", "panels settle @2 @5", "panels dismiss @2"))
  expect page.cut_text("On the shelf").1?.contains("<li>2</li>") == true
}

test "names and notes can't add markup" {
  var board = after_exports("A")
  board.panels[0].name = "\"><marquee>.png"
  board.panels[0].notes = ["<marquee>"]
  expect not render(board, Set()).text().contains("<marquee>")
}

test "the player is given the frame rate and each shot's frames" {
  page = render(Board { ..after_exports("AB"), rate: 30 }, Set()).into_text()
  expect page.contains(`data-rate="30"`) and page.contains("data-first='2' data-last='3'")
}

test "the page's timecodes go by the board's rate" {
  page = render(Board { ..after_exports("AB NAB"), rate: 10 }, Set()).into_text()
  expect page.contains("<b>00:00:02:05</b> 2 frames (26–27)")
}
