// Runs the artist's thumbnail command on each drawing that has no thumbnail.
import children { Children }
import cli
import error
import exec { any_argument }
import io
import queue
import tasks
import ./exports { Export }
import ./fingerprint { Fingerprint }
import ./hold { Lost }
import ./panel { ExportedFile }
import ./pictures { copy_name, draft_name, thumbnail_name }
import ./schedule { JobLimit, Schedule }
import ./storage { BoardFolder }

pub data Options { program: cli.Setting, max_running: JobLimit, time_limit: Duration }

pub type Incomplete {}

pub Incomplete is Shown {
  fn text(self) -> LogLine { "some thumbnails are missing from the page" }
}

// How long an abandoned command has to clean up before it's killed.
const grace = 1s

// Thumbnails that finish within this time share one rewrite of the page.
const page_interval = 1s

type Runner {
  folder: BoardFolder,
  options: Options,
  schedule: Schedule,
  commands: Children<Fingerprint>,
  names: Map<Fingerprint, Text> = Map(),  // the running drawings' names, for messages
  page_due: MonotonicTime? = none,
  failures: Int = 0,
}

// Makes thumbnails for the latest export in the queue, until the queue is closed and they're done.
// It also fails if the hold on the board is lost. Any other failure would end the follower, so each
// is reported where it happens.
pub fn run(
  folder: BoardFolder,
  options: Options,
  exports: concurrent fn(take queue.Request<Export>) -> queue.Response<Export>,
) fails Incomplete | Lost {
  claim never uses Runner.publish except [Runner.end]

  var runner = Runner {
    folder,
    options,
    schedule: Schedule.new(options.max_running),
    commands: Children<Fingerprint>.new(max_queued_bytes: 0),
  }

  var is_open = true
  while (is_open or not runner.commands.is_empty()) and not tasks.is_canceled() {
    expects_more = is_open
    (_, next) = tasks.limit_waits(
      page_interval,
      () => tasks.race(
        () => runner.commands.wait(),
        () => {
          if not expects_more { _ = tasks.sleep(forever) }
          queue.pop(exports)
        },
      ),
    )

    // Exports come first, so that a run that has just become obsolete isn't published.
    if next is :done { is_open = false }
    if next is :ok(files) { runner.aim_at(files) }
    for files in queue.drain(exports) { runner.aim_at(files) }
    runner.advance() catch lost {
      runner.commands.stop_all()
      fail lost
    }
  }

  runner.commands.stop_all()
  if runner.failures > 0 { fail Incomplete {} }
}

fn Runner.advance(edit self) fails Lost {
  // A running command writes to the board's folder too. Each write of ours reports a failing disk.
  if not @commands.is_empty() {
    hold.confirm(@folder.hold) catch io.Error(_) {}
  }

  while @commands.next() is some(event) {
    if event is :exited(drawing, outcome) { @end(drawing, outcome.status) }
  }

  @start_commands()
  @refresh_page_if_due()
}

fn Runner.aim_at(edit self, files: Export) {
  missing = files.filter(file => @needs_thumbnail(file.drawing))
  for obsolete in @schedule.want(missing) { @commands.stop(obsolete) }
}

// If the disk can't say, a run will either make the thumbnail or report the trouble.
fn Runner.needs_thumbnail(self, drawing: Fingerprint) -> Bool {
  (not io.exists(@folder.pictures().path(thumbnail_name(drawing)))) catch _ { true }
}

fn Runner.start_commands(edit self) {
  while not tasks.is_canceled() and @schedule.start_next() is some(file) {
    @start(file) catch e {
      if e is Lost(lost) { fail lost }
      _ = @schedule.end(file.drawing)
      @report_failure(file.name, "{e}")
    }
  }
}

fn Runner.start(edit self, file: ExportedFile) {
  claim before io.remove_tree(_, _) { hold.confirm(old @folder.hold) returned _ }

  input = @folder.pictures().path(copy_name(file.drawing, file.name))
  draft = @folder.pictures().path(draft_name(file.drawing))
  hold.confirm(@folder.hold)
  io.remove_tree(draft, durable: false)  // An earlier run may have left half of one.

  started = exec.start(
    "{@options.program.setting()} {any_argument(input)} {any_argument(draft)}",
    exec.Start { error: :inherit, group: :tree(0s) },
  )
  if not @commands.add(file.drawing, started, @options.time_limit, exec.StopOptions { grace }) {
    panic("the schedule never starts a drawing that's running")
  }

  @names[file.drawing] = file.name
}

fn Runner.end(edit self, drawing: Fingerprint, status: exec.ExitStatus) {
  // Only a run that succeeded, and wasn't abandoned, gives a drawing its thumbnail.
  claim before Runner.publish(_, published) {
    published == drawing and status == :exited(0) and last Schedule.end returned :finished
  }

  name = @names.swap_remove(drawing) else panic("every run was given a name")
  if @schedule.end(drawing) is :abandoned { return }
  match status {
    :exited(0) => @publish(drawing) catch e {
      if e is Lost(lost) { fail lost }
      @report_failure(name, "{e}")
    }
    :exited(code) => @report_failure(name, "the command exited with {code}")
    :killed(signal) => @report_failure(name, "the command was killed by signal {signal}")
    :timed_out => @report_failure(name, "the command took too long")
    :needs_terminal | :too_large | :canceled => @report_failure(name, "the command was stopped")
    :not_runnable => @report_failure(name, "the command can't be run")
    :failed(reason) => @report_failure(name, "the command can't be run: {reason}")
  }
}

fn Runner.publish(edit self, drawing: Fingerprint) {
  claim before io.rename(_, _) { hold.confirm(old @folder.hold) returned _ }

  draft = @folder.pictures().path(draft_name(drawing))
  hold.confirm(@folder.hold)
  has_picture = io.stat(draft) is some(written) and written.kind is :file and written.size > 0
  if not has_picture { fail error.other("the command wrote no picture") }

  io.rename(draft, @folder.pictures().path(thumbnail_name(drawing)))
  @page_due = @page_due else (Clock.monotonic() + page_interval)
}

fn Runner.report_failure(edit self, name: Str, reason: LogLine) {
  if tasks.is_canceled() { return }
  Log.line("panels: no thumbnail for {name}: {reason}")
  @failures += 1
}

fn Runner.refresh_page_if_due(edit self) {
  due = @page_due else return
  if tasks.is_canceled() or (Clock.monotonic() < due and not @commands.is_empty()) { return }
  @page_due = none
  @folder.refresh_page() catch e {
    if e is Lost(lost) { fail lost }
    Log.line("panels: the page doesn't have the latest thumbnails: {e}")
    @failures += 1
  }
}
