import shlex
import server/scenarios { run_command }
import ./sketches { after_exports, with_shots }
import ./studio { between, commands_on_page, export, in_studio, saved, saved_page, with_board }

test "the page has each panel's timing and notes" {
  page = render(after_exports("AB ANB"), Set()).into_text()
  expect page.contains("@2 3.png</p><p><b>00:00:01:01</b> 2 frames (26–27)</p><ol><li>2</li></ol>")
  expect not page.contains("To settle") and not page.contains("On the shelf")
}

test "the page has the questions, and the shelf's notes" {
  page = render(after_exports("ABC ANbC"), Set()).into_text()
  expect page.contains(each("panels settle @2 @4", "panels settle @2 @5", "panels dismiss @2"))
  expect page.cut_text("On the shelf").1?.contains("<li>2</li>") == true
}

test "names and notes can't add markup" {
  var board = after_exports("A")
  board.panels[0].name = "\"><marquee>.png"
  board.panels[0].notes = ["<marquee>"]
  expect not render(board, Set()).text().contains("<marquee>")
}

test "the player is given the frame rate and each panel's frames" {
  page = render(Board { ..after_exports("AB"), rate: 30 }, Set()).into_text()
  expect page.contains(`data-rate="30"`) and page.contains("data-first='2' data-last='3'")
}

test "the page's timecodes go by the board's rate" {
  page = render(Board { ..after_exports("AB NAB"), rate: 10 }, Set()).into_text()
  expect page.contains("<b>00:00:02:05</b> 2 frames (26–27)")
}

// Returns each group's heading, and the panels in it.
fn groups_on_page(board: Board) -> List<Text> {
  between(render(board, Set()).text(), "<section", "</section>").map(group => {
    "{between(group, "<h3>", "</h3>").join("")} {between(group, `"name">`, " ").join(" ")}"
  })
}

test "the page groups its panels as the shot list does" {
  expect groups_on_page(Board { ..with_shots("aa-ba-", "ABCDEF"), rate: 12 }) == [
    "a, part 1 <small>00:00:00:00, 48 frames</small> @1 @2",
    "No shot <small>00:00:04:00, 24 frames</small> @3",
    "b <small>00:00:06:00, 24 frames</small> @4",
    "a, part 2 <small>00:00:08:00, 24 frames</small> @5",
    "No shot <small>00:00:10:00, 24 frames</small> @6",
  ]
}

test "the page has groups only if a panel has a shot" {
  expect groups_on_page(after_exports("ABC AB")).is_empty()
  expect groups_on_page(with_shots("--a", "ABC AB"))
    == ["No shot <small>00:00:00:00, 48 frames</small> @1 @2"]
}

test "a panel's shot shows in a question, on the shelf and in the card that the player copies" {
  var board = with_shots("ab-", "ABC AxyC")
  board.panels[1].shot = "x"
  page = render(board, Set()).into_text()
  (opening, expected) = each(
    ("<div class='cards question'>", "b+x"),
    (`<div class="cards shelf">`, "b"),
    ("<div data-first=", "a,x,,"),
  )

  shots = between(page, opening, "</div>").map(cards => between(cards, ">shot ", "<").join("+"))
  expect shots.join(",") == expected
  expect page.contains(`list.querySelectorAll("[data-first]")`)
}

data Window {
  is_hidden: Bool = false,
  is_playing: Bool = false,
  has_selection: Bool,
  has_focus: Bool,
}

// Works out a JavaScript expression of true, false, !, &&, || and parentheses.
fn evaluate(expression: Str) -> Bool {
  if expression.cut(')') is (opened, some(after)) {
    (before, some(inner)) = opened.cut_last('(') else panic("a parenthesis isn't opened")
    return evaluate("{before}{evaluate(inner)}{after}")
  }

  expression.split_text("||").any(clause => clause.split_text("&&").all(term => {
    match term.trim() {
      "true" | "!false" => true
      "false" | "!true" => false
      else => panic("the test doesn't know {term}")
    }
  }))
}

// The tests have no browser, so this fills in the condition that the page's script reloads on.
fn reloads(window: Window) -> Bool {
  page = render(after_exports("A"), Set()).into_text()
  expect page.count("location.reload()") == 1
  before_reload = page.cut_text("location.reload()").0
  condition = before_reload.split_text("if ").last()?.cut('\{').0 else panic("there's no condition")
  evaluate(
    condition
      .replace("document.hidden", "{window.is_hidden}")
      .replace("stage.open", "{window.is_playing}")
      .replace("getSelection().isCollapsed", "{not window.has_selection}")
      .replace("document.hasFocus()", "{window.has_focus}")
  )
}

test "the page reloads after the artist has copied a command and gone to another window" {
  expect reloads(Window { has_selection: true, has_focus: false })
}

test "a page that's showing holds off reloading only to play, or for a selection that's in use" {
  (is_playing, has_selection, has_focus) = (each(false, true), each(false, true), each(false, true))
  is_in_use = is_playing or (has_selection and has_focus)
  expect reloads(Window { is_playing, has_selection, has_focus }) == not is_in_use
  expect not reloads(Window { is_hidden: true, is_playing, has_selection, has_focus })
}

test "an edit rewrites the page, even with no follower running" with scenarios {
  with_board("AB", () => {
    studio.run("frames 1.png 6")
    expect saved_page().contains("24 frames (7–30)")
  })
}

// Leaves the board asking if @2, which is on the shelf, is now @5.
fn raise_question(board_option: Str) {
  for (letters, command) in [("ABCD", "scan out"), ("ABCD", "note @2 pan"), ("AbcD", "scan out")] {
    export(letters)
    studio.run("{command} {board_option}")
  }
}

test "the page's commands name the board if the command that wrote the page did" with scenarios {
  in_studio(() => {
    raise_question("--board two")
    expect commands_on_page("two") == [
      "panels --board two accept",
      "panels --board two dismiss @2",
      "panels --board two settle @2 @5",
      "panels --board two settle @ID FILE",
    ]

    raise_question("--board storyboard")
    expect commands_on_page("storyboard")[0] == "panels --board storyboard accept"
    studio.run("rate 12")
    expect commands_on_page("storyboard")[0] == "panels accept"
  })
}

test "whatever its folder is called, each command on a page edits that board and no other"
    with scenarios {
  folder = each("two", "./two/", "my  film", "Ann's", "-x", "~", `"$HOME";<b>&amp;*`, "é", "a\nb")
  at = each(0..4)
  in_studio(() => {
    option = shlex.quote("--board={folder}")
    raise_question("")
    raise_question(option)
    other = saved()

    commands = commands_on_page(folder.trim_prefix("./").trim_suffix("/"))
    expect commands.size == 4
    words = shlex.split(commands[at]) else panic("a quote is left open")
    expect words[1] == "--board={folder}" or (words[1] == "--board" and words[2] == folder)

    studio.run(commands[at].trim_prefix("panels ").replace("@ID FILE", "@2 2.png"))
    expect not run_command("show {option}").stdout.contains("To settle") and saved() == other
  })
}
