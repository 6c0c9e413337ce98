// Helpers for tests that run the whole program on a simulated machine.
import server/scenarios { read_file, remove_file, run_command, write_file }
import ./fingerprint

// Writes out/1.png and so on, each holding one letter, and removes the files after the last.
pub fn export(letters: Str) {
  for at, letter in letters.bytes { write_file("out/{at + 1}.png", [letter]) }
  var extra = letters.size + 1
  while read_file("out/{extra}.png") is not none {
    remove_file("out/{extra}.png")
    extra += 1
  }
}

// Runs a command that has to succeed.
pub fn run(arguments: Str) {
  outcome = run_command(arguments)
  expect outcome.stderr == "" and outcome.exit_code == 0
}

pub fn shown() -> Text { run_command("show").stdout.trim_end() }

pub fn picture(letter: Str) -> Text { "storyboard/pictures/{fingerprint.of(letter)}.png" }
