// Shows the board to supervisors. Each display is a task of its own that follows the latest board,
// so one that's slow or broken holds up neither the others nor the control loop.
import cores
import io
import tasks
import ./board { Board }

// The board's file is rewritten at least this often, so its time shows that the keeper is alive.
const refresh = 5s

const changed = tasks.Notify.new()

pub shared port Posted = Latest { post, board, differs_from }

pub type Latest { current: Board = Board.empty() }

pub fn Latest.new() -> Latest { Latest {} }

fn Latest.post(edit self, take board: Board) {
  @current = board
  changed.wake_all()
}

fn Latest.board(self) -> Board { @current }
fn Latest.differs_from(self, shown: Board) -> Bool { @current != shown }

// A log line holds up its whole thread until it's read, so each is written by another thread.
pub locked port LogThreads = cores.Crew<LogLine>

pub fn write_log_line(take line: LogLine) { Log.line(line) }

// The line is dropped if every thread is still waiting for an earlier one to be read.
pub fn log(take line: LogLine) { _ = LogThreads.start(line) }

// Prints each row that changes, until it's canceled. A reader that falls behind skips to the
// latest.
pub fn print_news() {
  var shown = Board.empty()
  while changed.wait_until(forever, () => Posted.differs_from(shown)) {
    latest = Posted.board()
    io.write_stdout(latest.news_since(shown, Clock.now())) catch e {
      if not tasks.is_canceled() { log("dust-keeper: carrying on without printing: {e}") }
      return
    }

    shown = latest
  }
}

// Keepers that stand in for each other may share this file.
pub type BoardFile {
  path: Path,
  // The time on the last page that this keeper tried to save. Any later page is another's.
  last_page_at: Moment? = none,
}

// Keeps the whole board in a file until it's canceled, and returns that file for a last page.
pub fn keep_in_file(path: Path) -> BoardFile {
  var file = BoardFile { path }, was_failing = false
  while not tasks.is_canceled() {
    latest = Posted.board()
    {
      file.save(latest)
      was_failing = false
    } catch e {
      if not was_failing and not tasks.is_canceled() {
        log("dust-keeper: can't save the board: {e}")
      }

      was_failing = true
    }

    _ = changed.wait_until(refresh, () => Posted.differs_from(latest))
  }

  file
}

// Other threads make the calls, or a disk that hangs would stop every task.
pub fn BoardFile.save(edit self, latest: Board) {
  if not latest.is_in_control and @is_kept_by_another() { return }

  now = Clock.now()
  @last_page_at = now
  (path, page) = (@path, latest.page(now))
  cores.without_blocking(() => io.save(path, page, durable: false))
}

fn BoardFile.is_kept_by_another(self) -> Bool {
  // If the file can't be read, it's no use to supervisors either.
  path = @path
  page = cores.without_blocking(() => io.read(path)) catch io.Error(_) { return false }
  saved_at = board.time_of_page(page) else return false
  is_own = @last_page_at is some(own) and saved_at <= own
  now = Clock.now()
  not is_own and now - refresh * 2 < saved_at < now + refresh * 2
}
