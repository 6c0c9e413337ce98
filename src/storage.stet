// The folder that a board is kept in.
import error
import io
import json
import ./board { Board }

pub data BoardFolder { top: Path }

fn BoardFolder.board_file(self) -> Path { "{@top}/board.json" }

// Starts an empty board, unless there's one already.
pub fn BoardFolder.create(self) {
  io.make_folders(@top)
  _lock = @take_turn()
  if not io.exists(@board_file()) { @save(Board {}) }
}

pub fn BoardFolder.load(self) -> Board {
  saved = json.decode_saved<Board>(io.read(@board_file())) catch json.Error(e) {
    fail error.other("{@board_file().display()} is damaged: {e}")
  }

  if not saved.is_consistent() {
    fail error.other("{@board_file().display()} is damaged: an id is repeated or unknown")
  }

  saved
}

// Applies a change to the latest saved board, while other commands wait.
pub fn BoardFolder.change<E>(self, apply: fn(edit Board) fails E) -> Board {
  claim before BoardFolder.load(_) { io.lock returned _ }
  claim before BoardFolder.save(_, _) { BoardFolder.load returned _ }

  _lock = @take_turn()
  var current = @load()
  apply(edit current)
  @save(current)
  current
}

fn BoardFolder.take_turn(self) -> io.Lock { io.lock("{@top}/") }

fn BoardFolder.save(self, current: Board) {
  io.save(@board_file(), "{json.pretty(json.encode(current))}\n")
}
