// dust-keeper PLANT --controller URL [--board FILE]
//
// Opens duct gates and runs extraction fans as machines start and stop, until it's told to stop.
import cli
import client
import cores
import io
import settings
import sockets
import tasks
import ./board { Board }
import ./control
import ./controller { Controller }
import ./displays { BoardFile, Latest, LogThreads, Posted }
import ./plant { Plant }

// The plant is only ever sent Orders, which the orders module has proved safe.
claim never uses network except [Controller.read, Controller.send]

// Keeps enough air moving through a factory's dust extraction ducts.
data Options {
  plant: cli.File,          // the ducts, machines, gates and fans, in JSON
  controller: cli.Setting,  // the address of the plant's controller
  board: cli.File?,         // keep the whole board in this file, for supervisors
}

Options is cli.Cli {
  plant as "PLANT", controller as "--controller URL", board as "--board FILE"
}

// How long the keeper has to stand down, after a signal.
const grace = 8s

fn keep(layout: Plant, link: Controller, board_file: Path?) {
  // A plain print or log line holds up every task until it's read, so the tasks make none.
  claim never uses Log except [displays.write_log_line, Controller.read, Controller.send]
  claim never uses Console except [io.write_stdout]
  claim never uses Stderr

  with LogThreads = cores.Crew<LogLine>.new(max_threads: 8) {
    cores.with_threads(
      LogThreads,
      () => run_tasks(layout, link, board_file),
      displays.write_log_line,
    )
  }
}

fn run_tasks(layout: Plant, link: Controller, board_file: Path?) {
  // The pool is quiet because the board reports failed calls, and a log can block.
  with Posted = Latest(), Http = client.new_pool(quiet: true) {
    (_, _, saved_to) = tasks.all(
      () => control.run(layout, link),
      displays.print_news,
      () => board_file.map(path => displays.keep_in_file(path)),
    )

    tasks.uncanceled(grace, () => finish(layout, link, saved_to))
  }
}

fn finish(layout: Plant, link: Controller, take board_file: BoardFile?) {
  var may_have_cleared = false
  control.stand_down(layout, link) catch e {
    may_have_cleared = true
    displays.log(
      "dust-keeper: any clearances will lapse within {controller.lease}, as withdrawing them failed: {e}"
    )
  }

  if edit board_file is some(file) {
    last = Board.out_of_control(layout, "the keeper has stopped", may_have_cleared)
    file.save(last) catch e { displays.log("dust-keeper: can't save the board: {e}") }
  }

  displays.log("dust-keeper: stopped, leaving the gates and fans as they are")
}

fn main() -> u8 {
  options = cli.read<Options>("dust-keeper") catch e { return cli.report(e) }
  text = io.read(options.plant.path()) catch e { return io.report(2, "dust-keeper: {e}") }
  layout = plant.parse(text) catch e { return io.report(2, "dust-keeper: {options.plant}: {e}") }
  url = settings.parse_url(options.controller.setting())
    else return io.report(2, "dust-keeper: --controller has to be an http or https URL")
  link = Controller.at(url) catch e { return io.report(2, "dust-keeper: --controller: {e}") }

  board_file = options.board?.path()
  if board_file is some(path)
      and (io.is_same_file(path, options.plant.path()) catch e {
        return io.report(2, "dust-keeper: {e}")
      }) {
    return io.report(2, "dust-keeper: --board would overwrite the plant file")
  }

  (_, received) =
    sockets.until_signal([:int, :term, :hup], grace, () => keep(layout, link, board_file))
  if received is some(signal) { Signals.exit_with_signal(signal) }
  0
}
