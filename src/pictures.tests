import server/scenarios { read_file, run_command, write_file }
import ./studio { picture, scan, with_board }

test "a drawing is kept while its panel is on the board or the shelf" with scenarios {
  with_board("ABC", () => {
    studio.run("note 2.png pan")
    write_file("storyboard/pictures/mine.png", "M")
    scan("A")
    expect read_file(picture("A")) == "A" and read_file(picture("B")) == "B"
    expect read_file(picture("C")) is none
    expect read_file("storyboard/pictures/mine.png") == "M"
  })
}

test "the board's own pictures can't be the exports" with scenarios {
  with_board("A", () => {
    expect run_command("scan storyboard/pictures").stderr.contains("own pictures")
  })
}
