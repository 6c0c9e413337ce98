// Describes a board as text, for the terminal.
import printf
import ./board { Board }
import ./fitting { Fitted }
import ./panel { Panel }
import ./settling { Dropped }
import ./shot_list
import ./timeline

pub fn summary(shown: Board) -> Text {
  frames = shown.spans().last()?.last else 0
  counts = "{shown.panels.size.with_noun("panel", "panels")}, {frame_count(frames)}"
  var line = "{counts}, {timeline.timecode(frames, shown.rate)} at {shown.rate} fps"
  if not shown.shelf.is_empty() { line += ", {shown.shelf.size} on the shelf" }
  if not shown.questions.is_empty() { line += ", {shown.questions.size} to settle" }
  line
}

pub fn frame_count(frames: Int) -> Text { frames.with_noun("frame", "frames") }

pub fn dropped_lines(dropped: Dropped) -> List<Text> {
  var lines = List<Text>()
  if dropped.count is some(count) {
    lines.push(
      "Frame count: kept {count.kept} on @{count.target}, dropped {count.dropped} from @{count.source}"
    )
  }

  if dropped.shot is some(shot) {
    lines.push(
      "Shot: kept {shot.kept} on @{shot.target}, dropped {shot.dropped} from @{shot.source}"
    )
  }

  lines
}

pub fn fitted_line(fitted: Fitted) -> Text {
  printf.replace_control_chars("{fitted.panel.label()}  {fitted.was} -> {fitted.panel.length()}")
}

pub fn shelved_line(panel: Panel) -> Text {
  printf.replace_control_chars(
    "@{panel.id} was {panel.name}  {frame_count(panel.length())}{shot_suffix(panel)}"
  )
}

pub fn listing(shown: Board) -> Text {
  var lines: List<Text> = [summary(shown)]
  for at, span in shown.spans() {
    panel = shown.panels[at]
    timing = "{span.start_time(shown.rate)}  {panel.label()}  frames {span.first}-{span.last}"
    lines.push(timing + shot_suffix(panel))
    lines.append(note_lines(panel))
  }

  if not shown.shelf.is_empty() { lines.extend(["", "On the shelf:"]) }
  for panel in shown.shelf {
    lines.push(shelved_line(panel))
    lines.append(note_lines(panel))
  }

  if not shown.questions.is_empty() { lines.extend(["", "To settle:"]) }
  for question in shown.questions {
    choices = question.candidates.map(id => shown.known_panel(id).label())
    lines.push("Is @{question.panel} now {choices.join(" or ")}?")
  }

  lines.map(line => printf.replace_control_chars(line)).join("\n")
}

fn shot_suffix(panel: Panel) -> Text {
  if panel.shot is some(name) { "  shot {name}" } else { "" }
}

fn note_lines(panel: Panel) -> List<Text> {
  List.filled_by(panel.notes.size, at => "    {at + 1}. {on_one_line(panel.notes[at])}")
}

fn on_one_line(note: Str) -> Text {
  var line = ""
  for char in note.replace("\r\n", "\n").chars {
    is_line_break = char is '\n'..='\r' | '\u{85}' | '\u{2028}' | '\u{2029}'
    line.push_char(if is_line_break { ' ' } else { char })
  }

  line
}

// No cell needs quoting, since a shot's name can't have a comma, a quote or a line break.
pub fn shots_csv(shown: Board) -> List<Text> {
  var lines: List<Text> = ["shot,part,panels,frames,in,out"]
  for row in shot_list.rows(shown) {
    name = if row.part is some(part) { "{part.shot},{part.number}" } else { "," }
    times = "{row.span.start_time(shown.rate)},{timeline.timecode(row.span.last, shown.rate)}"
    lines.push("{name},{row.end - row.start},{row.span.length()},{times}")
  }

  lines
}
