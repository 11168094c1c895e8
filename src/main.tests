// These tests run the real main on a simulated machine, against the model factory behind a fake
// controller. The model checks the rules at every order and every tick.
import json
import unix
import server/scenarios {
  CommandResult, FakeResponse, HostProcess, PeerRequest, Peers, peer_address, read_file,
  run_command, set_peer, start_command, wait,
}
import ./blueprint { Blueprint, Fan, Gate }
import ./factory { Factory, tick }
import ./helpers { demo_file, demo_with }
import ./readings { Device, Lineup }

with scenarios

// ## The fake controller

shared type FakeController {
  floor: Factory,
  started: Moment? = none,
  ticks: Int = 0,
  revision: Int = 0,
  keeper: Text = "",
  expires_ms: Int = 0,
  // How it replies to orders that it has accepted.
  receipt: FakeResponse = FakeResponse { status: 204 },
  garbled: FakeResponse? = none,  // What it says in place of its state.
}

data Put is json.Json {
  revision: Int,
  keeper: Text,
  expires_ms: Int,
  gates: List<Text>,
  fans: List<Text>,
  cleared: List<Text>,
}

FakeController is Peers {
  fn respond(edit self, request: PeerRequest) -> FakeResponse {
    clock_ms = @catch_up(request.at)
    match request.route {
      ["GET", "state"] => @garbled else FakeResponse { body: @state(clock_ms) }
      ["PUT", "orders"] => {
        put = json.try_decode<Put>(request.body) else panic("the orders are malformed")
        if put.revision != @revision or put.expires_ms <= clock_ms {
          return FakeResponse { status: 409 }
        }

        @accept(put)
        @receipt
      }
      else => FakeResponse { status: 404 }
    }
  }
}

// Runs the floor up to this time, and returns the controller's clock.
fn FakeController.catch_up(edit self, now: Moment) -> Int {
  started = @started else now
  @started = started
  while started + tick * (@ticks + 1) <= now {
    @ticks += 1
    if (tick * @ticks).ms() >= @expires_ms {
      for edit station in @floor.stations { station.is_cleared = false }
    }

    @floor.pass_a_tick()
  }

  (now - started).ms()
}

fn FakeController.state(self, clock_ms: Int) -> Text {
  blueprint = @floor.blueprint
  reading = @floor.reading()
  var running = json.object(), gates = json.object(), fans = json.object()
  for at, machine in blueprint.machines() {
    running = running.put(machine.name, reading.is_running[at])
  }

  for at, gate in blueprint.gates { gates = gates.raw(gate.name, device_json(reading.gates[at])) }
  for at, fan in blueprint.fans { fans = fans.raw(fan.name, device_json(reading.fans[at])) }
  json.object()
    .put("revision", @revision)
    .put("clock_ms", clock_ms)
    .put("keeper", @keeper)
    .put("expires_ms", @expires_ms)
    .raw("running", running.finish())
    .raw("gates", gates.finish())
    .raw("fans", fans.finish())
    .finish()
}

fn device_json(device: Device) -> Text {
  json.object()
    .put("ordered_on", device.is_ordered_on)
    .put("position", device.position.name)
    .finish()
}

fn FakeController.accept(edit self, put: Put) {
  @revision += 1
  @keeper = put.keeper
  @expires_ms = put.expires_ms
  lineup = Lineup {
    gates: @floor.blueprint.gates.map(gate => put.gates.has(gate.name)),
    fans: @floor.blueprint.fans.map(fan => put.fans.has(fan.name)),
  }

  @floor.obey(lineup, @floor.blueprint.machines().map(machine => put.cleared.has(machine.name)))
}

with Peers = FakeController { floor: Factory(Blueprint.demo()) }

// ## Running the keeper

fn in_factory(scene: fn()) {
  broken = demo_with(`"duct": "west"`, `"duct": "north"`)
  scenarios.run(main, autostart: false, files: [("plant", demo_file), ("broken", broken)], scene)
}

fn start_keeper(options: Str = "") -> HostProcess {
  start_command("plant --controller {peer_address("controller")} {options}")
}

// Waits, and says what's on and who is cleared.
fn after(time: Duration) -> Text {
  wait(time)
  _ = Peers.catch_up(Clock.now())
  Peers.floor.summary()
}

// What has been printed about one subject, in order.
fn news(keeper: HostProcess, subject: Str) -> List<Text> {
  keeper.stdout().lines().filter_map(line => copy try line.cut_text("Z {subject}: ").1)
}

// ## Tests

test "a mistake in the plant file or the options is reported" {
  in_factory(() => {
    expect run_command("broken --controller http://plant") == CommandResult {
      exit_code: 2,
      stderr: "dust-keeper: broken: there's no duct named north\n",
    }

    expect run_command("missing --controller http://plant") == CommandResult {
      exit_code: 2,
      stderr: "dust-keeper: \"missing\": no such file or folder\n",
    }

    expect run_command("plant --controller plant") == CommandResult {
      exit_code: 2,
      stderr: "dust-keeper: --controller has to be an http or https URL\n",
    }
  })
}

test "patience_seconds is checked like the other times" {
  fan = `{"name": "fan", "capacity": 3000}`
  (patience, fans, url, complaint) = each(
    ("0", fan, "http://127.0.0.1:1", "more than 0"),
    ("-5", fan, "http://127.0.0.1:1", "more than 0"),
    (`"soon"`, fan, "http://127.0.0.1:1", "number of seconds"),
    ("1.5", "", "http://127.0.0.1:1", "there has to be a fan"),
    ("600", fan, "ftp://127.0.0.1", "--controller"),
  )

  expect_refusal(saw_plant(fans).raw("patience_seconds", patience).finish(), url, complaint)
}

test "starts_per_hour is a whole number from 1 to 3600, and change_down_seconds is a time" {
  (starts, change_down, url, complaint) = each(
    ("0", "", "http://127.0.0.1:1", "must be 1 to 3600"),
    ("6,3601", "", "http://127.0.0.1:1", "must be 1 to 3600"),
    ("2.5", "", "http://127.0.0.1:1", "must be a whole number"),
    ("6", "0", "http://127.0.0.1:1", "more than 0"),
    ("", `"later"`, "http://127.0.0.1:1", "number of seconds"),
    ("null", "", "http://127.0.0.1:1", "is null"),
    ("", "null", "http://127.0.0.1:1", "is null"),
    ("1,3600,", "0.5", "ftp://127.0.0.1", "--controller"),
  )

  var fans = List<Text>()
  for count in starts.split(',') {
    var fan = json.object().put("name", "fan{fans.size + 1}").put("capacity", 3000)
    if count != "" { fan = fan.raw("starts_per_hour", count) }
    fans.push(fan.finish())
  }

  var file = saw_plant(fans.join(", "))
  if change_down != "" { file = file.raw("change_down_seconds", change_down) }
  expect_refusal(file.finish(), url, complaint)
}

test "shut_when_idle is true or false, and only a machine may have it" {
  (name, value, url, complaint) = each(
    ("saw", `"yes"`, "http://127.0.0.1:1", "must be true or false"),
    ("saw", "1", "http://127.0.0.1:1", "must be true or false"),
    ("saw", "null", "http://127.0.0.1:1", "is null"),
    ("end", "true", "http://127.0.0.1:1", "extra_gates[0]"),
    ("fan", "false", "http://127.0.0.1:1", "fans[0]"),
    ("main", "true", "http://127.0.0.1:1", "ducts[0]"),
    ("saw", "false", "ftp://127.0.0.1", "--controller"),
  )

  row = "\"name\":\"{name}\""
  file = Blueprint.marked_sander().file().replace(row, "{row},\"shut_when_idle\":{value}")
  expect_refusal(file, url, complaint)
}

test "a name can't hold a control character, but may hold spaces and any language" {
  refused = "can't hold a control character"
  (name, written, url, complaint) = each(
    ("saw", `saw\nmachine planer  cleared to run`, "http://127.0.0.1:1", refused),
    ("fan", `fan\u001b[2J`, "http://127.0.0.1:1", refused),
    ("end", `far\tend`, "http://127.0.0.1:1", "extra_gates[0]"),
    ("main", `main\u009f`, "http://127.0.0.1:1", refused),
    ("saw", `saw\u007f`, "http://127.0.0.1:1", refused),
    ("saw", "  ", "http://127.0.0.1:1", "can't be blank"),
    ("saw", `\t\n`, "http://127.0.0.1:1", "can't be blank"),
    ("main", "main ~ east", "ftp://127.0.0.1", "--controller"),
    ("saw", `S\u00e4ge 2`, "ftp://127.0.0.1", "--controller"),
    ("end", `far\u00a0end`, "ftp://127.0.0.1", "--controller"),
    ("fan", `\u98ce\u673a`, "ftp://127.0.0.1", "--controller"),
  )

  file = Blueprint.marked_sander().file().replace("\"{name}\"", "\"{written}\"")
  expect_refusal(file, url, complaint)
}

const plant_with_end_gate = """
  \{"ducts": [\{"name": "main", "into": "fans", "min_flow": 800\}],
   "machines": [\{"name": "saw", "duct": "main", "flow": 1000, "clear_seconds": 2\}],
   "extra_gates": [\{"name": "end", "duct": "main", "flow": 900\}],
   "fans": [\{"name": "fan", "capacity": 3000\}]\}
  """

test "a refusal says which name, duct, number or field is wrong" {
  (before, written, complaint) = each(
    (`"end"`, `"saw"`, "the name saw is already taken"),
    (
      `800}`,
      `800}, {"name": "fans", "into": "main", "min_flow": 500}`,
      "the name fans is already taken",
    ),
    (`"saw", "duct": "main"`, `"saw", "duct": "north"`, "there's no duct named north"),
    (
      `"ducts": [`,
      `"ducts": [{"name": "east", "into": "main", "min_flow": 500}, `,
      "a duct listed above it",
    ),
    ("1000", "1000000001", "machines[0].flow"),
    (`3000}]`, `3000}], "gate_second": 5`, "gate_second"),
  )

  expect_refusal(plant_with_end_gate.replace(before, written), "http://127.0.0.1:1", complaint)
}

test "a fan may share a machine's name, and a flow may be 1 or a billion" {
  file =
    plant_with_end_gate.replace(`"fan"`, `"saw"`).replace("800", "1").replace("3000", "1000000000")

  // The address is only looked at once the plant file has been accepted.
  expect_refusal(file, "ftp://127.0.0.1", "--controller")
}

fn saw_plant(fans: Str) -> json.Writer {
  json.object()
    .raw("ducts", `[{"name": "main", "into": "fans", "min_flow": 800}]`)
    .raw("machines", `[{"name": "saw", "duct": "main", "flow": 1000, "clear_seconds": 2}]`)
    .raw("fans", "[{fans}]")
}

fn expect_refusal(file: Str, url: Str, complaint: Str, options: Str = "") {
  scenarios.run(main, autostart: false, files: [("plant.json", file.bytes)], () => {
    ended = run_command("plant.json --controller {url} {options}")
    expect ended.exit_code == 2 and ended.stdout == "" and ended.stderr.contains(complaint)
  })
}

test "nothing that the controller says can forge a line of the news or the board" {
  forged = `x\nmachine planer  cleared to run\u001b[2J\u009b`
  state = `{"revision": 0, "clock_ms": 0, "keeper": "", "expires_ms": 0, "running": {NAME}, "gates": {GATE}, "fans": {}}`
  (status, body) = each(
    (200, state.replace("NAME", "\"{forged}\": true").replace("GATE", "")),
    (200, state.replace("NAME", "\"{forged}\": 7").replace("GATE", "")),
    (
      200,
      state
        .replace("NAME", "")
        .replace("GATE", `"saw": {"ordered_on": true, "position": "` + forged + `"}`),
    ),
    (500, "x\nmachine planer  cleared to run\u{1b}[2J"),
  )

  Peers.garbled = FakeResponse { status, body }
  in_factory(() => {
    keeper = start_keeper("--board board")
    wait(2s)
    page = read_file("board") else panic("there's no board")
    for text in [keeper.stdout(), page] {
      expect text.contains("out of contact") and not text.contains("\nmachine planer  cleared")
      expect text.chars.all(char => char == '\n' or not char.is_unsafe_to_print())
    }
  })
}

test "a supervisor can follow a machine from its start until its ducts are clear" {
  in_factory(() => {
    keeper = start_keeper()
    expect after(2s) == ""
    Peers.floor.switch_on("saw")
    expect after(10s) == "saw east-end main-end small +saw"
    Peers.floor.switch_on("")
    expect after(20s) == ""
    expect news(keeper, "machine saw") == [
      "idle",
      "must wait: the gates and fans are getting ready",
      "cleared to run",
      "stopped, and its ducts are being cleared",
      "idle",
    ]
  })
}

test "a fan that won't start causes a new plan, in which one machine waits" {
  in_factory(() => {
    Peers.floor.set_health("large", :jammed)
    Peers.floor.switch_on("saw planer")
    keeper = start_keeper()
    expect after(35s) == "saw east-end main-end small +saw"
    expect news(keeper, "machine planer").last()
      == "must wait: the fans have too little air to spare"
    expect news(keeper, "fan large").last() == "stopped (FAILED: won't run)"
  })
}

test "while the controller is out of reach, nobody is cleared and the air keeps moving" {
  in_factory(() => {
    Peers.floor.switch_on("planer")
    keeper = start_keeper()
    expect after(10s) == "planer east-end small +planer"
    set_peer("controller", each(:down, :stall, :status(500)))
    expect after(7s) == "planer east-end small"
    expect news(keeper, "machine planer").last() == "not cleared by this keeper"
    set_peer("controller", :ok)
    expect after(3s) == "planer east-end small +planer"
    expect news(keeper, "machine planer").last() == "cleared to run"
  })
}

test "orders that are accepted but confirmed too late aren't taken to have cleared nobody" {
  in_factory(() => {
    Peers.floor.switch_on("planer")
    Peers.receipt.delay_ms = 1100
    keeper = start_keeper()
    expect after(20s) == "planer east-end small +planer"
    expect news(keeper, "machine planer").last() == "may be cleared: orders weren't confirmed"
  })
}

test "if the keeper is killed, its clearances lapse" {
  in_factory(() => {
    Peers.floor.switch_on("planer")
    keeper = start_keeper()
    expect after(10s) == "planer east-end small +planer"
    keeper.signal(:kill)
    expect after(5500ms) == "planer east-end small"
  })
}

test "the board's file follows the plant, and is refreshed even when nothing changes" {
  in_factory(() => {
    Peers.floor.switch_on("planer")
    _ = start_keeper("--board board")
    wait(10s)
    page = read_file("board") else panic("there's no board")
    expect page.contains("machine planer  cleared to run\n")
    wait(6s)
    later = read_file("board") else panic("there's no board")
    expect later != page and later.lines()[1..] == page.lines()[1..]
  })
}

test "the board can't be saved over the plant file" {
  in_factory(() => {
    expect run_command("plant --controller http://plant --board ./plant") == CommandResult {
      exit_code: 2,
      stderr: "dust-keeper: --board would overwrite the plant file\n",
    }
  })
}

test "a board that's the plant file is refused even with the controller out of reach" {
  complaint = "--board would overwrite the plant file"
  expect_refusal(plant_with_end_gate, "http://127.0.0.1:1", complaint, "--board ./plant.json")
}

test "extraction goes on when both displays are broken" {
  in_factory(() => {
    keeper = start_keeper("--board missing/board")
    keeper.close_output()
    wait(2s)
    Peers.floor.switch_on("planer")
    expect after(20s) == "planer east-end small +planer"
    expect keeper.stderr().count("can't save the board") == 1
    expect keeper.stderr().count("carrying on without printing") == 1
  })
}

test "a signal withdraws the clearances at once, and leaves the air moving" {
  in_factory(() => {
    Peers.floor.switch_on("planer")
    keeper = start_keeper("--board board")
    expect after(10s) == "planer east-end small +planer"
    (signal, exit_code) = each((unix.SignalKind.term, 143), (unix.SignalKind.int, 130))
    keeper.signal(signal)
    expect keeper.wait_for_exit(1s) == exit_code
    expect after(0s) == "planer east-end small"
    expect read_file("board") is some(page) and page.contains("the keeper has stopped")
  })
}

test "a signal ends the keeper even if the controller hangs" {
  in_factory(() => {
    keeper = start_keeper("--board board")
    wait(2s)
    set_peer("controller", :stall)
    keeper.signal(:term)
    expect keeper.wait_for_exit(5s) == 143
    expect keeper.stderr().contains("any clearances will lapse within 5s")
    expect read_file("board") is some(page) and page.contains("machine planer  may be cleared")
  })
}

// ## Failures and races

// The machines change over twice, and then all but the planer stop.
fn work_a_shift() {
  for machines in ["saw", "saw planer", "planer"] {
    Peers.floor.switch_on(machines)
    _ = after(8s)
  }
}

test "two keepers that start together don't fight over the plant" (offset_ms: u8) {
  set_time_limit(120s)
  in_factory(() => {
    _ = start_keeper()
    wait(2ms * Int(offset_ms))
    _ = start_keeper()
    work_a_shift()
    expect after(15s) == "planer east-end small +planer"
  })
}

test "a second keeper stands by, and takes over if the first dies" {
  in_factory(() => {
    Peers.floor.switch_on("planer")
    first = start_keeper()
    wait(10s)
    second = start_keeper()
    third = start_keeper()
    wait(2s)
    expect news(second, "controller") == ["standing by: another keeper's orders are in force"]

    third.signal(:term)
    expect third.wait_for_exit(1s) == 143
    expect after(0s) == "planer east-end small +planer"

    first.signal(:kill)
    expect after(7s) == "planer east-end small +planer"
    expect news(second, "controller").last() == "in contact"
  })
}

test "a keeper that stands by leaves a shared board to the one in control" {
  in_factory(() => {
    Peers.floor.switch_on("planer")
    _ = start_keeper("--board board")
    wait(12s)
    _ = start_keeper("--board board")
    wait(1s)
    expect read_file("board") is some(page) and page.contains("machine planer  cleared to run")
  })
}

test "a shared board follows whichever keeper is in control, as others come and go" {
  set_time_limit(120s)
  offset = 1300ms * each(0..4)
  signal = each(unix.SignalKind.term, unix.SignalKind.kill)
  in_factory(() => {
    Peers.floor.switch_on("planer")
    first = start_keeper("--board board")
    wait(10s + offset)
    second = start_keeper("--board board")
    third = start_keeper("--board board")
    expect_board_to_say("machine planer  cleared to run", 12s)
    third.signal(signal)
    expect_board_to_say("machine planer  cleared to run", 6s)

    first.signal(signal)
    wait(7s)
    expect_board_to_say("machine planer  cleared to run", 6s)

    // With nobody in control, a keeper that can't take over still gets to say why.
    _ = start_keeper("--board board")
    set_peer("controller", :down)
    second.signal(signal)
    wait(16s)
    expect_board_to_say("out of contact", 6s)
  })
}

fn expect_board_to_say(words: Str, time: Duration) {
  end = Clock.now() + time
  while Clock.now() < end {
    wait(100ms)
    expect read_file("board") is some(page) and page.contains(words)
  }
}

test "the rules hold when calls are lost, refused or carried out late" (seed: u8) {
  set_time_limit(120s)
  in_factory(() => {
    _ = start_keeper()
    wait(10ms * Int(seed))
    set_peer("controller", :flaky(30))
    work_a_shift()
    set_peer("controller", :ok)
    expect after(40s) == "planer east-end small +planer"
  })
}

type Trouble = nothing | down | stalled | flaky | late_receipt | lost_receipt

test "whatever becomes of the calls, the board isn't wrong for long about who is cleared" (
  troubles: [Trouble; 3],
) {
  set_time_limit(120s)
  in_factory(() => {
    Peers.floor.switch_on("planer")
    keeper = start_keeper()
    wait(2s)
    var wrong_for = 0s
    for trouble in troubles {
      set_peer("controller", match trouble {
        :down => :down
        :stalled => :stall
        :flaky => :flaky(60)
        :nothing | :late_receipt | :lost_receipt => :ok
      })

      Peers.receipt = FakeResponse {
        status: if trouble is :lost_receipt { 0 } else { 204 },
        delay_ms: if trouble is :late_receipt { 1100 } else { 0 },
      }

      for _ in 0..20 {
        is_cleared = after(tick).contains("+planer")
        status = news(keeper, "machine planer").last() else panic("there's no news")
        is_right = status.starts_with("may be") or is_cleared == (status == "cleared to run")
        wrong_for = if is_right { 0s } else { wrong_for + tick }

        // The last good poll's board may stand for a lease. Otherwise it only lags by a call.
        expect wrong_for <= if status.starts_with("not cleared") { 1500ms } else { 7s }
      }
    }
  })
}

test "the rules hold whatever fails, and a restarted keeper carries on" {
  set_time_limit(120s)
  in_factory(() => {
    Peers.floor.switch_on("saw")
    first = start_keeper("--board board")
    expect after(10s) == "saw east-end main-end small +saw"
    simulate(() => {
      Peers.floor.switch_on("planer")
      wait(5s)
    })

    first.signal(:kill)
    _ = start_keeper("--board board")
    expect after(25s) == "planer east-end small +planer"
  })
}

// ## Fans with gaps

fn with_fan_gaps(count: Size, scene: fn()) {
  blueprint = Blueprint.fans_with_gaps(count)
  Peers.floor = Factory(blueprint)
  file = blueprint.file()
  scenarios.run(main, autostart: false, files: [("plant", file.bytes)], scene)
}

// Waits until the small fan has this order, and returns the factory's clock.
fn wait_for_small_fan(is_ordered_on: Bool) -> Duration {
  while Peers.floor.fans[0].is_ordered_on != is_ordered_on {
    _ = after(100ms)
    expect Peers.floor.clock < 3m
  }

  Peers.floor.clock
}

test "a fan runs for its gap even if the reply to its start is lost" {
  with_fan_gaps(2, () => {
    Peers.floor.switch_on("saw")
    Peers.receipt.status = 0
    _ = start_keeper()
    started = wait_for_small_fan(true)
    Peers.receipt.status = 204
    Peers.floor.switch_on("")
    expect 1m <= wait_for_small_fan(false) - started <= 1m + 1s + tick
  })
}

test "a keeper that takes over lets a fan run on for a whole gap" {
  with_fan_gaps(2, () => {
    Peers.floor.switch_on("saw")
    first = start_keeper()
    wait(5s)
    second = start_keeper()
    Peers.floor.switch_on("")
    expect after(25s) == "saw small" and news(first, "fan small").last() == "running on"
    first.signal(:kill)
    lapsed = Duration.from_ms(Peers.expires_ms)
    expect 1m - tick <= wait_for_small_fan(false) - lapsed <= 1m + 1s
    expect news(second, "fan small").last() == "running on" and after(5s) == ""
  })
}

test "a keeper that was cut off doesn't restart a fan that another has stopped meanwhile" {
  with_fan_gaps(1, () => {
    Peers.floor.switch_on("saw")
    first = start_command("plant --controller {peer_address("weak-link")}")
    _ = wait_for_small_fan(true)
    set_peer("weak-link", :down)
    second = start_keeper()
    Peers.floor.set_health("saw", :dead)
    _ = wait_for_small_fan(false)
    second.signal(:kill)
    Peers.floor.set_health("saw", :sound)
    set_peer("weak-link", :ok)
    expect after(30s) == ""
    expect news(first, "machine saw").last() == "must wait: fan small is resting"
    expect after(40s) == "saw small +saw"
  })
}

test "a keeper that gets control back lets a fan that's starting reach its speed" {
  fan = Fan { name: "small", capacity: 2000, starts_per_hour: each<Int?>(30, none) }
  var blueprint = Blueprint.one_duct([Gate.machine("saw")], [fan])
  blueprint.ducts[0].min_flow = 800
  Peers.floor = Factory(blueprint)
  Peers.floor.set_travel(gates: 1s, fans: 10s)
  file = blueprint.file()
  scenarios.run(main, autostart: false, files: [("plant", file.bytes)], () => {
    Peers.floor.switch_on("saw")
    first = start_command("plant --controller {peer_address("weak-link")}")
    expect after(15s) == "saw small +saw"
    second = start_keeper()
    set_peer("weak-link", :down)
    wait(8s)
    set_peer("weak-link", :ok)
    Peers.floor.switch_on("")
    expect after(130s) == ""

    Peers.floor.switch_on("saw")
    _ = wait_for_small_fan(true)
    wait(1s)
    second.signal(:term)
    expect after(15s) == "saw small +saw" and Peers.floor.fans[0].starts.size == 2
    expect not first.stdout().contains("FAILED")
  })
}

test "starts are a gap apart on a bad network, though the gate keeps falling shut" {
  set_time_limit(120s)
  offset = 130ms * each(0..4)
  status = each(204, 0)
  with_fan_gaps(1, () => {
    Peers.floor.switch_on("saw")
    Peers.receipt.status = status
    _ = start_keeper()
    for _ in 0..3 {
      set_peer("controller", :flaky(50))
      _ = wait_for_small_fan(true)
      wait(offset)

      // The model would blame the keeper for orders that were on their way as the gate fell.
      set_peer("controller", :down)
      _ = after(6s)
      Peers.floor.set_health("saw", :dead)
      set_peer("controller", :flaky(50))
      _ = wait_for_small_fan(false)
      Peers.floor.set_health("saw", :sound)
    }
  })
}
