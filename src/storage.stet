// The folder that a board is kept in.
import error
import io
import json
import ./board { Board }
import ./hold { Hold }
import ./pictures { Pictures }
import ./preview

pub data BoardFolder {
  top: Path,
  given_as: Text?,  // the value of --board, for the page's commands
  hold: Hold? = none,
}

fn BoardFolder.board_file(self) -> Path { "{@top}/board.json" }
fn BoardFolder.lock_file(self) -> Path { "{@top}/follower.lock" }
fn BoardFolder.page_file(self) -> Path { "{@top}/preview.html" }

pub fn BoardFolder.pictures(self) -> Pictures {
  Pictures { folder: "{@top}/pictures", hold: @hold }
}

// While this lasts, it keeps out any other command that takes in exports.
pub data Held { folder: BoardFolder, lock: io.Lock }

pub fn BoardFolder.already_followed(self) -> error.Error {
  error.other("{@top.display()} is already being followed")
}

pub fn BoardFolder.open_for_exports(self, exports: Path) -> Held {
  @refuse_if_not_a_board()    // This comes first, since the artist's pictures may be a link.
  _ = io.list_names(exports)  // A mistyped folder shouldn't leave a new board behind.
  if io.is_within(exports, @pictures().folder) {
    fail error.other("the exports can't be in the board's own pictures folder")
  }

  io.make_folders(@top)
  held = @take_hold() else fail @already_followed()
  if io.exists(@board_file()) { _ = @load() }  // A damaged board stops the command here.
  held
}

// Returns none if another command holds the board. It fails if there's no board, since the artist
// may be about to put one back or to start another.
pub fn BoardFolder.reopen_for_exports(self) -> Held? {
  held = try @take_hold()
  _ = @load()
  held
}

fn BoardFolder.take_hold(self) -> Held? {
  // A folder is only taken if it was a board's, or has nothing that a board would write over.
  claim before io.lock(_, _) {
    io.exists(@board_file()) returned true
      or io.exists(@lock_file()) returned true
      or (io.exists(@page_file()) returned false and io.exists(@pictures().folder) returned false)
  }

  @refuse_if_not_a_board()
  path = @lock_file()
  lock = io.lock(path, 0s) catch io.Error { reason: :busy, .. } { return none }
  Held { folder: BoardFolder { ..self, hold: Hold(path, lock) }, lock }
}

// The lock file is made first, so looking for it last never refuses a board that's being started.
fn BoardFolder.refuse_if_not_a_board(self) {
  if not io.exists(@page_file()) and not io.exists(@pictures().folder) { return }
  if io.exists(@board_file()) or io.exists(@lock_file()) { return }
  fail error.other("{@top.display()} is not a board, but has a preview.html or pictures of its own")
}

// Saves an empty board, unless there's one already. Returns whether it did.
pub fn BoardFolder.start_board(self) -> Bool {
  claim before BoardFolder.save(_, _) {
    last io.exists(path) returned false and path == @board_file()
  }

  _lock = @take_turn()
  if io.exists(@board_file()) { return false }
  @save(Board {})
  true
}

pub fn BoardFolder.load(self) -> Board {
  claim if succeeds { result.is_consistent() and result.has_distinct_ids() }
  claim if succeeds {
    any io.read(path, _) returned text {
      path == @board_file() and json.decode_saved<Board>(text) returns decoded and result == decoded
    }
  }

  saved = json.decode_saved<Board>(io.read(@board_file())) catch json.Error(e) {
    fail @damaged("{e}")
  }

  if not saved.is_consistent() { fail @damaged("an id is repeated or unknown") }
  if not saved.has_ids_for(0) { fail @out_of_ids() }
  saved
}

fn BoardFolder.damaged(self, problem: LogLine) -> error.Error {
  error.other("{@board_file().display()} is damaged: {problem}")
}

pub fn BoardFolder.out_of_ids(self) -> error.Error { @damaged("next_id is too large") }

// Applies a change to the latest saved board and rewrites the page, while other commands wait.
pub fn BoardFolder.change<E>(self, apply: fn(edit Board) fails E) -> Board {
  @change_and_tell(apply, _ => {}).0
}

// Calls `tell` with what the change returned as soon as it's saved, whatever fails after that.
// If nothing fails, it returns that too, after the board.
pub fn BoardFolder.change_and_tell<R, E>(
  self,
  apply: fn(edit Board) -> R fails E,
  tell: fn(R),
) -> (Board, R) {
  claim before BoardFolder.load(_) { io.lock returned _ }
  claim before BoardFolder.save(_, _) { BoardFolder.load returned _ }

  _lock = @take_turn()
  var current = @load()
  outcome = apply(edit current)
  @save(current) catch e {
    if @may_hold(current) { tell(outcome) }
    fail e
  }

  tell(outcome)
  @save_page(current) catch io.Error(e) {
    fail error.other("the board was saved, but not its page: {e}")
  }

  (current, outcome)
}

// A save can fail, or be interrupted, after the new board has replaced the old one.
fn BoardFolder.may_hold(self, current: Board) -> Bool {
  (as_cleanup(() => @load()) == current) catch _ { true }
}

pub fn BoardFolder.refresh_page(self) {
  _lock = @take_turn()
  @save_page(@load())
}

fn BoardFolder.save_page(self, current: Board) {
  claim before io.save(_, _) { hold.confirm(@hold) returned _ }

  page = preview.render(current, @pictures().names(), @given_as)
  hold.confirm(@hold)
  io.save(@page_file(), page.text())
}

fn BoardFolder.take_turn(self) -> io.Lock { io.lock("{@top}/") }

fn BoardFolder.save(self, current: Board) {
  require current.is_consistent()  // Otherwise a bug would leave a board that no command can load.
  claim before io.save(_, _) { hold.confirm(@hold) returned _ }
  claim if succeeds {
    any io.save(path, text, _) returned _ {
      path == @board_file() and json.means_as_saved(text, current)
    }
  }

  contents = "{json.pretty(json.encode(current))}\n"
  hold.confirm(@hold)
  io.save(@board_file(), contents)
}
