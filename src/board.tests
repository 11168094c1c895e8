import ./helpers { demo, steady }

// The board after a new keeper has seen these readings, 2 s apart.
fn board_after(readings: [Reading]) -> Board {
  var keeper = Keeper(demo()), board = Board.empty()
  for at, reading in readings {
    (plan, sent) = keeper.step(demo(), reading, MonotonicTime.distant_past() + 2s * at)
    board = Board.of_step(demo(), reading, keeper, plan, sent)
  }

  board
}

fn Board.status_of(self, subject: Str) -> Str? {
  @rows.first_where(row => row.subject == subject)?.status
}

test "the page shows who is cleared, who must wait and what has failed" {
  before = steady("planer east-end small large", running: "planer saw")
  var after = copy before
  after.fans[1].position = :off
  expect board_after([before, after]).page(Moment.epoch()) == """
    As of 1970-01-01T00:00:00.000Z

    controller      in contact
    machine saw     must wait: the fans have too little air to spare
    machine sander  idle
    machine planer  cleared to run
    gate saw        closed
    gate sander     closed
    gate planer     open
    gate east-end   open
    gate main-end   closed
    fan small       running
    fan large       starting (FAILED: won't run)

    """
}

test "a machine is told which gate or duct holds it up" {
  before = steady("saw sander east-end", running: "saw sander")
  expect board_after([before]).status_of("machine saw")
    == "must wait: the gates and fans are getting ready"

  var after = copy before
  for gate in [1, 3] { after.gates[gate].position = :off }
  board = board_after([before, after])
  expect board.status_of("machine saw") == "must wait: duct east can't reach its minimum flow"
  expect board.status_of("machine sander") == "must wait: its gate is stuck"
  expect board.status_of("gate sander") == "opening (STUCK: won't open)"
}

test "a needless fan with no gap is never said to be running on" {
  before = steady("planer east-end small", running: "planer")
  after = steady("planer east-end small large", running: "planer")
  expect board_after([before, after]).status_of("fan large") == "running"
}

test "the news has only the rows that changed" {
  busy = steady("planer east-end small", running: "planer")
  earlier = board_after([busy])
  expect earlier.news_since(earlier, Moment.epoch()) == ""
  expect board_after([busy, steady("planer east-end small")]).news_since(earlier, Moment.epoch())
    == "1970-01-01T00:00:00.000Z machine planer: stopped, and its ducts are being cleared\n"
}
