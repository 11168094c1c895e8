// Shows the board to supervisors. Each display is a task of its own that follows the latest board,
// so one that's slow or broken holds up neither the others nor the control loop.
import io
import tasks
import ./board { Board }

const changed = tasks.Notify.new()

pub shared port Posted = Latest { post, board, differs_from }

pub type Latest { current: Board = Board.empty() }

pub fn Latest.new() -> Latest { Latest {} }

fn Latest.post(edit self, take board: Board) {
  @current = board
  changed.wake_all()
}

fn Latest.board(self) -> Board { @current }
fn Latest.differs_from(self, shown: Board) -> Bool { @current != shown }

// Prints each row that changes, until it's canceled. A reader that falls behind skips to the
// latest.
pub fn print_news() {
  var shown = Board.empty()
  while changed.wait_until(forever, () => Posted.differs_from(shown)) {
    latest = Posted.board()
    io.write_stdout(latest.news_since(shown, Clock.now())) catch e {
      if not tasks.is_canceled() { Log.line("dust-keeper: carrying on without printing: {e}") }
      return
    }

    shown = latest
  }
}
