// The HTTP interface of the controller that's wired to the machines, gates and fans. README.md
// describes it.
import json { Json }
import uuid
import web
import ./orders { Orders }
import ./plant { Plant }
import ./readings { Device, Position, Reading }

// Clearances lapse this long after the reading that they were based on, and so does the keeper's
// hold on the controller.
pub const lease = 5s

const call_timeout = 1s

pub type Controller { api: web.Client, keeper_id: Text }

pub fn Controller.at(url: Url) -> Controller {
  // Nothing is sent twice. The next poll starts again from a fresh reading.
  api = web.Client { site: web.site(url), timeout: call_timeout }
  Controller { api, keeper_id: "{uuid.v4(Random.bytes(16))}" }
}

// Says which reading some orders are based on, so that the controller can refuse them if they
// arrive late, or if other orders came first.
pub type Stamp { revision: Int, clock_ms: ClockMs }

type ClockMs = Int where 0 <= it <= 1 << 53

data StateReply is Json {
  revision: Int,
  clock_ms: ClockMs,
  // These two are from the last orders that it accepted.
  keeper: Text,
  expires_ms: Int,
  running: Map<Text, Bool>,
  gates: Map<Text, DeviceReply>,
  fans: Map<Text, DeviceReply>,
}

data DeviceReply { ordered_on: Bool, position: Position }

data OrdersRequest is Json {
  revision: Int,
  keeper: Text,
  expires_ms: Int,
  gates: List<Text>,
  fans: List<Text>,
  cleared: List<Text>,
}

// The controller and the plant file disagree about what there is. Even a gate that's only unknown
// could be drawing air, so such a reading is never used.
pub type Mismatch = not_reported(Text) | not_in_plant(Text)

pub Mismatch is Shown {
  fn text(self) -> LogLine {
    match self {
      :not_reported(name) => "it doesn't report {name}"
      :not_in_plant(name) => "it reports {name}, which isn't in the plant file"
    }
  }
}

// Two keepers would undo each other's orders at every poll, so the later one has to stand by.
pub data Occupied {}

pub Occupied is Shown {
  fn text(self) -> LogLine { "another keeper's orders are in force" }
}

pub fn Controller.read(self, plant: Plant) -> (Reading, Stamp) {
  state = @api.get_json<StateReply>("/state")
  if state.keeper != @keeper_id and state.clock_ms < state.expires_ms { fail Occupied {} }
  reading = Reading {
    is_running: in_order(state.running, plant.machines.map(machine => machine.name)),
    gates: in_order(state.gates, plant.gates.map(gate => gate.name)).map(gate => gate.device()),
    fans: in_order(state.fans, plant.fans.map(fan => fan.name)).map(fan => fan.device()),
  }

  (reading, Stamp { revision: state.revision, clock_ms: state.clock_ms })
}

pub fn Controller.send(self, plant: Plant, next: Orders, stamp: Stamp) {
  request = OrdersRequest {
    revision: stamp.revision,
    keeper: @keeper_id,
    expires_ms: stamp.clock_ms + lease.ms(),
    gates: chosen(plant.gates.map(gate => gate.name), next.lineup.gates),
    fans: chosen(plant.fans.map(fan => fan.name), next.lineup.fans),
    cleared: chosen(plant.machines.map(machine => machine.name), next.is_cleared),
  }

  _ = @api.request("/orders", web.Request { method: "PUT", body: :json(json.encode(request)) })
}

fn DeviceReply.device(self) -> Device { Device { is_ordered_on: @ordered_on, position: @position } }

fn in_order<T: Copy + Owned>(reported: Map<Text, T>, names: [Text]) -> List<T> {
  known = Set.of(names)
  for name, _ in reported {
    if not known.has(name) { fail Mismatch.not_in_plant(name) }
  }

  var values = List<T>()
  for name in names {
    values.push(reported.get(name) else fail Mismatch.not_reported(name))
  }

  values
}

fn chosen(names: [Text], is_chosen: [Bool]) -> List<Text> {
  var picked = List<Text>()
  for at, name in names {
    if is_chosen[at] { picked.push(name) }
  }

  picked
}
