// Builds the preview page.
import markup
import shlex
import system
import ./board { Board }
import ./panel { Panel, ShotName }
import ./pictures
import ./questions { Question }
import ./report
import ./shot_list { Row }
import ./timeline { Span }

const style: Html = embed "preview_style.html"
const player: Html = embed "preview_player.html"

type Page {
  board: read Board,
  picture_names: read Set<Text>,
  command: Text,  // what each command on the page starts with
}

// A drawing stands in for its thumbnail if that isn't among `picture_names`. `given_as` is the
// value of --board, if there was one.
pub fn render(board: Board, picture_names: Set<Text>, given_as: Text? = none) -> Html {
  page = Page { board, picture_names, command: command_start(given_as) }
  """
    <!doctype html>
    <html lang="en">
    <head>
    <meta charset="utf-8">
    <meta name="viewport" content="width=device-width, initial-scale=1">
    <title>Storyboard</title>
    {style}
    </head>
    <body>
    <h1>Storyboard</h1>
    <p>{report.summary(board)}</p>
    {page.questions()}
    {page.story()}
    {page.shelf()}
    {player}
    </body>
    </html>
    """
}

fn command_start(given_as: Text?) -> Text {
  folder = given_as else return "panels"
  separator = if folder.starts_with("-") { "=" } else { " " }
  "panels --board{separator}{shell_word(folder)}"
}

// What can't be copied from a page, such as a byte that isn't UTF-8, is left to the shell's printf.
fn shell_word(word: Str) -> Text {
  var quoted = ""
  for char in shlex.quote(word).chars {
    if char.is_unsafe_to_print() and char != '\n' {
      escapes = system.raw_name_bytes("{char}").map(byte => "\\{Int(byte).to_radix(8, 3)}")
      quoted += "'\"$(printf '{escapes.join("")}')\"'"
    } else {
      quoted.push_char(char)
    }
  }

  quoted
}

fn Page.story(self) -> Html {
  spans = @board.spans()
  cards = List.filled_by(spans.size, at => @timed_card(@board.panels[at], spans[at]))
  has_shots = @board.panels.any(panel => panel.shot is not none)
    or @board.shelf.any(panel => panel.shot is not none)
  contents = if has_shots { @groups(cards) } else { cards }
  """
    <h2>Shots</h2>
    <p><button id="play">Play</button> or click a drawing to play from there.</p>
    <div id="shots" class="cards" data-rate="{@board.rate}">{contents}</div>
    """
}

// Groups the story's cards as the shot list does.
fn Page.groups(self, cards: [Html]) -> List<Html> {
  rows = shot_list.rows(@board)
  intercut = Set.of(rows.filter_map(row => {
    part = try row.part
    if part.number > 1 { copy part.shot } else { none }
  }))

  rows.map(row => {
    timing = "{row.span.start_time(@board.rate)}, {report.frame_count(row.span.length())}"
    group: Html = """
      <section class="cards"><h3>{title(row, intercut)} <small>{timing}</small></h3>
      {cards[row.start..row.end]}</section>
      """
    group
  })
}

fn title(row: Row, intercut: Set<ShotName>) -> Text {
  part = row.part else return "No shot"
  if intercut.has(part.shot) { "{part.shot}, part {part.number}" } else { part.shot }
}

fn Page.timed_card(self, panel: Panel, span: Span) -> Html {
  start = span.start_time(@board.rate)
  timing: Html = "<b>{start}</b> {report.frame_count(panel.length())} ({span.first}–{span.last})"
  "<div data-first='{span.first}' data-last='{span.last}'>{@card(panel, timing)}</div>\n"
}

fn Page.questions(self) -> Html {
  if @board.questions.is_empty() { return "" }
  """
    <h2>To settle</h2>
    <p>Run the command under the right drawing. <code>{@command} accept</code> settles all the questions that have one clear answer.</p>
    {@board.questions.map(question => @question(question))}
    """
}

fn Page.question(self, question: Question) -> Html {
  id = question.panel
  choices = question.candidates.map(candidate => {
    @card(@board.known_panel(candidate), "<code>{@command} settle @{id} @{candidate}</code>")
  })

  asked = @card(@board.known_panel(id), "If none: <code>{@command} dismiss @{id}</code>")
  "<h3>Is @{id} now one of these?</h3><div class='cards question'>\n{asked}{choices}</div>\n"
}

fn Page.shelf(self) -> Html {
  if @board.shelf.is_empty() { return "" }
  cards = @board.shelf.map(panel => @card(panel, "{report.frame_count(panel.length())}"))
  """
    <h2>On the shelf</h2>
    <p>These panels vanished or couldn't be matched. <code>{@command} settle @ID FILE</code> moves one's notes and frame count to a file.</p>
    <div class="cards shelf">{cards}</div>
    """
}

fn Page.card(self, panel: Panel, detail: Html) -> Html {
  thumbnail = pictures.thumbnail_name(panel.drawing)
  picture = if @picture_names.has(thumbnail) {
    thumbnail
  } else {
    pictures.copy_name(panel.drawing, panel.name)
  }

  shot: Html = if panel.shot is some(name) { "<p class='shot'>shot {name}</p>" } else { "" }
  """
    <figure><img src="./pictures/{picture}" alt="{panel.name}" loading="lazy">
    <figcaption><p class="name">{panel.label()}</p><p>{detail}</p>{shot}<ol>{panel.notes.map(note_item)}</ol></figcaption></figure>
    """
}

fn note_item(note: Text) -> Html { "<li>{note}</li>" }
