// Helpers for tests that run the whole program on a simulated machine.
import io
import json
import server/scenarios {
  CommandResult, main_host, read_file, remove_file, run_command, write_file,
}
import ./board { Board }
import ./main as program
import ./sketches { Format, drawing_of }

// Plays a scene on a machine that has `panels` and no files. `other_programs` stands in for any
// program that `panels` runs.
pub fn in_studio(
  other_programs: concurrent fn(Str) -> u8 = scenarios.no_other_programs,
  scene: fn(),
) {
  scenarios.run(program.main, autostart: false, other_programs: other_programs, scene)
}

// The scene starts with these panels in out/, and no board.
pub fn with_export(
  letters: Str,
  other_programs: concurrent fn(Str) -> u8 = scenarios.no_other_programs,
  scene: fn(),
) {
  in_studio(other_programs, () => {
    export(letters)
    scene()
  })
}

// The scene starts with a board of these panels.
pub fn with_board(letters: Str, scene: fn()) {
  in_studio(() => {
    scan(letters)
    scene()
  })
}

// The scene starts with this text as board.json.
pub fn with_saved_board(board: [u8], scene: fn()) {
  in_studio(() => {
    write_file("storyboard/board.json", board)
    scene()
  })
}

// Writes out/1.png and so on, each holding one letter, and removes the files after the last.
pub fn export(letters: Str, folder: Str = "out") {
  for at, letter in letters.bytes { write_file("{folder}/{at + 1}.png", [letter]) }
  var extra = letters.size + 1
  while read_file("{folder}/{extra}.png") is not none {
    remove_file("{folder}/{extra}.png")
    extra += 1
  }
}

// Writes a folder that's named for the day, of pictures that have the day in their color profile.
pub fn export_on(day: Str, letters: Str, format: Format) {
  for at, letter in letters.bytes {
    write_file("{day}/{at + 1}.{format.name}", format.picture(letter, ["{day}"]))
  }
}

// Runs a command that has to succeed.
pub fn run(arguments: Str) {
  outcome = run_command(arguments)
  expect outcome.stderr == "" and outcome.exit_code == 0
}

// Runs a command that has to fail for this reason, and change nothing.
pub fn expect_refusal(command: Str, reason: Str) {
  before = saved()
  expect run_command(command) == CommandResult { exit_code: 1, stderr: "panels: {reason}\n" }
  expect saved() == before
}

// Exports these panels, and takes them in.
pub fn scan(letters: Str) {
  export(letters)
  run("scan out")
}

// Scans a new folder of drawings that each end with a newline, and returns what that prints.
pub fn scan_lines(letters: Str, first_number: Int = 1) -> Text {
  for at, letter in letters.bytes {
    write_file("{letters}/{first_number + at}.png", [letter, '\n'])
  }

  outcome = run_command("scan {letters} --quiet 1ms")
  expect outcome.exit_code == 0 and outcome.stderr == ""
  copy outcome.stdout.trim_end()
}

pub fn shown() -> Text { run_command("show").stdout.trim_end() }

pub fn picture(letter: Str) -> Text { "storyboard/pictures/{drawing_of(letter)}.png" }

// Returns every file in a board's folder, with its contents.
pub fn saved(board: Path = "storyboard") -> List<(Text, Text)> {
  main_host().run_function(() => {
    pictures = io.list_names("{board}/pictures").map(name => "pictures/{name}")
    names: List<Text> = ["board.json", "preview.html"]
    (names + pictures).map(name => {
      (copy name, read_file("{board.display()}/{name}") else "missing")
    })
  })
}

pub fn saved_board() -> Board {
  json.decode<Board>(read_file("storyboard/board.json") else panic("there's no board"))
}

pub fn saved_page(folder: Str = "storyboard") -> Text {
  read_file("{folder}/preview.html") else panic("there's no page")
}

// Returns each piece of a page that's between these two marks.
pub fn between(page: Str, opening: Str, closing: Str) -> List<Text> {
  page.split_text(opening).list()[1..].map(rest => copy rest.cut_text(closing).0)
}

// Returns what's in each picture on the page.
pub fn on_page() -> Text {
  between(saved_page(), `<img src="./`, `"`)
    .map(path => read_file("storyboard/{path}") else "missing")
    .join(", ")
}

// Returns each command on a board's page, as it would be copied.
pub fn commands_on_page(folder: Str) -> List<Text> {
  between(saved_page(folder), "<code>", "</code>").map(command => {
    command
      .replace("&#39;", "'")
      .replace("&quot;", `"`)
      .replace("&lt;", "<")
      .replace("&gt;", ">")
      .replace("&amp;", "&")
  })
}

// Leaves a folder where the page should be written.
pub fn block_page() {
  remove_file("storyboard/preview.html")
  write_file("storyboard/preview.html/in_the_way", "")
}

// A call to the disk that's going to fail.
pub data DiskFault { call: Int, is_past_the_end: Bool }

// An edit has fewer calls to the disk than this.
pub const edit_disk_call_limit = 80

// Repeats the test for each call to the disk, in an action that makes fewer than `limit`.
pub fn each_disk_fault(limit: Int) -> DiskFault {
  call = each(0..=limit)
  DiskFault { call, is_past_the_end: call == limit }
}

// It fails the test if the action has outgrown the limit, since some calls would go untried.
pub fn DiskFault.during<R>(self, action: fn() -> R) -> R {
  main_host().edit_disk(disk => { disk.failing_calls = [@call] })
  outcome = action()
  was_reached = main_host().edit_disk(disk => replace(edit disk.failing_calls, []).is_empty())
  if @is_past_the_end { expect not was_reached }
  outcome
}
