// The HTTP interface of the controller that's wired to the machines, gates and fans. README.md
// describes it.
import json { Json }
import uuid
import web
import ./orders { Orders }
import ./plant { Plant }
import ./readings { Device, Position, Reading }

// Clearances lapse this long after the reading that they were based on, and so does the keeper's
// control of the plant.
pub const lease = 5s

const call_timeout = 1s

pub type Controller { api: web.Client, keeper_id: Text }

pub fn Controller.at(url: Url) -> Controller {
  // Nothing is sent twice. The next poll starts again from a fresh reading.
  api = web.Client { site: web.site(url), timeout: call_timeout }
  Controller { api, keeper_id: "{uuid.v4(Random.bytes(16))}" }
}

// Says which reading some orders are based on, so that the controller can refuse them if they
// arrive late, or if other orders came first.
pub type Stamp { revision: Int, clock_ms: ClockMs }

type ClockMs = Int where 0 <= it <= 1 << 53

data StateReply is Json {
  revision: Int,
  clock_ms: ClockMs,
  // These two are from the last orders that it accepted.
  keeper: Text,
  expires_ms: Int,
  running: Map<Text, Bool>,
  gates: Map<Text, DeviceReply>,
  fans: Map<Text, DeviceReply>,
}

data DeviceReply { ordered_on: Bool, position: Position }

data OrdersRequest is Json {
  revision: Int,
  keeper: Text,
  expires_ms: Int,
  gates: List<Text>,
  fans: List<Text>,
  cleared: List<Text>,
}

// The controller and the plant file disagree about what there is. Even a gate that's only unknown
// could be drawing air, so such a reading is never used.
pub type Mismatch = not_reported(Text) | not_in_plant(Text)

pub Mismatch is Shown {
  fn text(self) -> LogLine {
    match self {
      :not_reported(name) => "it doesn't report {name}"
      :not_in_plant(name) => "it reports {name}, which isn't in the plant file"
    }
  }
}

// Two keepers would undo each other's orders at every poll, so the later one has to stand by.
pub data Occupied {}

pub Occupied is Shown {
  fn text(self) -> LogLine { "another keeper's orders are in force" }
}

pub fn Controller.read(self, plant: Plant) -> (Reading, Stamp) {
  claim if succeeds { last StateReply.reading returned read and read == result.0 }

  state = @api.get_json<StateReply>("/state")
  if state.keeper != @keeper_id and state.clock_ms < state.expires_ms { fail Occupied {} }
  (state.reading(plant, @keeper_id), Stamp { revision: state.revision, clock_ms: state.clock_ms })
}

pub fn Controller.send(self, plant: Plant, next: Orders, stamp: Stamp) {
  request = @request_for(plant, next, stamp)
  _ = @api.request("/orders", web.Request { method: "PUT", body: :json(json.encode(request)) })
}

spec fn is_reported(replies: Map<Text, DeviceReply>, name: Str, device: Device) -> Bool {
  replies.get(name) is some(reply)
    and reply.ordered_on == device.is_ordered_on
    and reply.position == device.position
}

fn StateReply.reading(self, plant: Plant, our_id: Str) -> Reading {
  claim if succeeds { result.fits(plant) }
  claim if succeeds {
    result.revision == @revision and result.are_orders_ours == (@keeper == our_id)
  }

  // Each machine, gate and fan gets what was reported under its own name.
  claim if succeeds {
    every at, machine in plant.machines { @running.get(machine.name) == result.is_running[at] }
  }

  claim if succeeds {
    every at, gate in plant.gates { is_reported(@gates, gate.name, result.gates[at]) }
  }

  claim if succeeds {
    every at, fan in plant.fans { is_reported(@fans, fan.name, result.fans[at]) }
  }

  Reading {
    is_running: in_order(@running, plant.machines.map(machine => machine.name)),
    gates: in_order(@gates, plant.gates.map(gate => gate.name)).map(gate => gate.device()),
    fans: in_order(@fans, plant.fans.map(fan => fan.name)).map(fan => fan.device()),
    revision: @revision,
    are_orders_ours: @keeper == our_id,
  }
}

fn Controller.request_for(self, plant: Plant, next: Orders, stamp: Stamp) -> OrdersRequest {
  require next.lineup.fits(plant), next.is_cleared.size == plant.machines.size

  // Clearances last 5 s from the reading that they're based on (rule 7).
  claim result.revision == stamp.revision and result.expires_ms == stamp.clock_ms + 5000

  // It names all that's to be open, running and cleared, and nothing else.
  claim every name: Text {
    result.gates.has(name)
      == any at, gate in plant.gates { gate.name == name and next.lineup.gates[at] }
  }

  claim every name: Text {
    result.fans.has(name) == any at, fan in plant.fans { fan.name == name and next.lineup.fans[at] }
  }

  claim every name: Text {
    result.cleared.has(name)
      == any at, machine in plant.machines { machine.name == name and next.is_cleared[at] }
  }

  OrdersRequest {
    revision: stamp.revision,
    keeper: @keeper_id,
    expires_ms: stamp.clock_ms + lease.ms(),
    gates: chosen(plant.gates.map(gate => gate.name), next.lineup.gates),
    fans: chosen(plant.fans.map(fan => fan.name), next.lineup.fans),
    cleared: chosen(plant.machines.map(machine => machine.name), next.is_cleared),
  }
}

fn DeviceReply.device(self) -> Device { Device { is_ordered_on: @ordered_on, position: @position } }

fn in_order<T: Copy + Owned>(reported: Map<Text, T>, names: [Text]) -> List<T> {
  claim if succeeds {
    result.size == names.size and every at, name in names {
      reported.get(name) is some(value) and identical(value, result[at])
    }
  }

  known = Set.of(names)
  for name, _ in reported {
    if not known.has(name) { fail Mismatch.not_in_plant(name) }
  }

  var values = List<T>()
  for name in names {
    values.push(reported.get(name) else fail Mismatch.not_reported(name))
  }

  values
}

fn chosen(names: [Text], is_chosen: [Bool]) -> List<Text> {
  var picked = List<Text>()
  for at, name in names {
    if is_chosen[at] { picked.push(name) }
  }

  picked
}
