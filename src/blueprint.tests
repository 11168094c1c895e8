// The tests' own description of a factory. The model takes its ducts and flows from here, while the
// keeper only gets a plant file, so a slip in reading that file can't fool them both.
import json
import random

pub data Duct { name: Text, into: Size?, min_flow: Int }

// An extra gate has no machine, and so no clearing time.
pub data Gate { name: Text, duct: Size, flow: Int, clear_time: Duration?, shut_when_idle: Bool }

pub fn Gate.machine(
  name: Str,
  flow: Int = 1000,
  duct: Size = 0,
  clear_time: Duration = 2s,
  shut_when_idle: Bool = false,
) -> Gate {
  Gate { name, duct, flow, clear_time, shut_when_idle }
}

pub fn Gate.extra(name: Str, flow: Int, duct: Size = 0) -> Gate {
  Gate { name, duct, flow, clear_time: none, shut_when_idle: false }
}

pub data Fan { name: Text, capacity: Int, starts_per_hour: Int? = none }

// Would starts this far apart come to more than it may have in an hour?
pub fn Fan.is_too_soon(self, apart: Duration) -> Bool {
  @starts_per_hour is some(starts) and apart * starts < 1h
}

// The machines' gates come first, so a machine and its gate have the same number.
pub data Blueprint {
  ducts: List<Duct>,
  gates: List<Gate>,
  fans: List<Fan>,
  gate_time: Duration = 10s,
  fan_time: Duration = 20s,
  retry_time: Duration = 1m,
  patience: Duration = 2m,
  change_down: Duration = 0s,
}

pub fn Blueprint.machines(self) -> [Gate] {
  @gates[..@gates.partition_point(gate => gate.clear_time is not none)]
}

pub fn Blueprint.add_machine(edit self, machine: Gate) { @gates.insert(@machines().size, machine) }

pub fn Blueprint.clear_time(self, machine: Size) -> Duration {
  @gates[machine].clear_time else panic("that's an extra gate")
}

pub fn Blueprint.part_names(self) -> List<Text> {
  @gates.map(gate => gate.name) + @fans.map(fan => fan.name)
}

// A copy of demo/plant.json, made by hand.
pub fn Blueprint.demo() -> Blueprint {
  (main, east, west, saw_drop) = (0, 1, 2, 3)
  Blueprint {
    ducts: [
      Duct { name: "main", into: none, min_flow: 2500 },
      Duct { name: "east", into: main, min_flow: 1400 },
      Duct { name: "west", into: main, min_flow: 2000 },
      Duct { name: "saw-drop", into: east, min_flow: 1000 },
    ],
    gates: [
      Gate.machine("saw", 1200, duct: saw_drop, clear_time: 10s),
      Gate.machine("sander", 800, duct: east, clear_time: 20s),
      Gate.machine("planer", 2200, duct: west, clear_time: 10s),
      Gate.extra("east-end", 600, duct: east),
      Gate.extra("main-end", 700, duct: main),
    ],
    fans: [Fan { name: "small", capacity: 3000 }, Fan { name: "large", capacity: 5000 }],
  }
}

// The small fan can supply either machine, and the large one both.
pub fn Blueprint.two_fans() -> Blueprint {
  Blueprint {
    ducts: [Duct { name: "main", into: none, min_flow: 800 }],
    gates: [Gate.machine("saw", 1000), Gate.machine("planer", 2500)],
    fans: [Fan { name: "small", capacity: 3000 }, Fan { name: "large", capacity: 5000 }],
    gate_time: 2s,
    fan_time: 3s,
    retry_time: 6s,
  }
}

// Each fan has a gap of a minute.
pub fn Blueprint.fans_with_gaps(count: Size = 2) -> Blueprint {
  var blueprint = Blueprint { ..Blueprint.two_fans(), change_down: 30s }
  blueprint.fans.truncate(count)
  for edit fan in blueprint.fans { fan.starts_per_hour = 60 }
  blueprint
}

// The saw and the marked sander each need a second gate.
pub fn Blueprint.marked_sander() -> Blueprint {
  Blueprint {
    ducts: [Duct { name: "main", into: none, min_flow: 1500 }],
    gates: [
      Gate.machine("saw", 1000),
      Gate.machine("sander", 600, shut_when_idle: true),
      Gate.machine("planer", 2000),
      Gate.extra("end", 900),
    ],
    fans: [Fan { name: "fan", capacity: 5000 }],
  }
}

// One duct with a minimum of 1000.
pub fn Blueprint.one_duct(machines: [Gate], fans: [Fan]) -> Blueprint {
  Blueprint { ducts: [Duct { name: "main", into: none, min_flow: 1000 }], gates: machines, fans }
}

// A random plant of up to eight gates, which is few enough that the keeper's search is complete.
pub fn Blueprint.small(edit rng: random.Rng) -> Blueprint {
  gate_count = 1 + max(rng.below(8), rng.below(8))
  Blueprint.random(edit rng, gate_count, max_flow: 9)
}

// A small plant in which machines often wait: its fan can supply about half of them, and its ducts
// need the air of one or two gates.
pub fn Blueprint.crowded(edit rng: random.Rng) -> Blueprint {
  var drawn = Blueprint.random(edit rng, 8, max_flow: 9)
  machine_count = 5 + rng.below(4)
  for at, edit gate in drawn.gates {
    gate = numbered_gate(at, machine_count, gate.duct, gate.flow)
  }

  for edit duct in drawn.ducts { duct.min_flow = min(duct.min_flow, 1 + rng.below(9)) }
  drawn.fans = [Fan { name: "fan", capacity: 10 + rng.below(12) }]
  drawn
}

// A random plant that's too large for the keeper to try every choice of gates.
pub fn Blueprint.large(edit rng: random.Rng) -> Blueprint {
  gate_count = 14 + rng.below(10)
  Blueprint.random(edit rng, gate_count, max_flow: 10_000)
}

// A large plant in which the search often gives up. Its trunk needs exactly what the fans can
// supply, and the gates with even numbers are one way to make that up.
pub fn Blueprint.tight(edit rng: random.Rng) -> Blueprint {
  var drawn = Blueprint.large(edit rng)
  for edit duct in drawn.ducts[1..] { duct.into = duct.into else 0 }

  flows = drawn.flows(drawn.even_gates())
  for at, edit duct in drawn.ducts { duct.min_flow = 1 + rng.below(flows[at] / 2 + 1) }
  drawn.ducts[0].min_flow = flows[0]
  drawn.fans = [
    Fan { name: "fan0", capacity: flows[0] / 3 },
    Fan { name: "fan1", capacity: flows[0] - flows[0] / 3 },
  ]

  drawn
}

// A small plant in which most fans have gaps, of 5 s to a minute.
pub fn Blueprint.small_with_gaps(edit rng: random.Rng) -> Blueprint {
  var drawn = Blueprint.small(edit rng)
  for edit fan in drawn.fans {
    if rng.below(4) > 0 { fan.starts_per_hour = 3600 / (5 + rng.below(56)) }
  }

  if rng.below(4) > 0 { drawn.change_down = 1s + 1s * rng.below(30) }
  drawn
}

// A plant with many ways to choose its fans, about half of which have gaps.
pub fn Blueprint.many_fans(edit rng: random.Rng) -> Blueprint {
  var drawn = Blueprint.one_duct([], [])
  for n in 0..3 + rng.below(4) {
    drawn.add_machine(Gate.machine("machine{n}", 500 + 100 * rng.below(40)))
    var fan = Fan { name: "fan{n}", capacity: 1000 + 500 * rng.below(10) }
    if rng.below(2) == 0 { fan.starts_per_hour = 3600 / (5 + rng.below(56)) }
    drawn.fans.push(fan)
  }

  if rng.below(2) == 0 { drawn.change_down = 1s + 1s * rng.below(20) }
  drawn
}

// A plant with enough machines to keep switching for minutes. Its ducts may need several gates
// each, and its fans can supply from half of the gates to twice over.
pub fn Blueprint.busy(edit rng: random.Rng) -> Blueprint {
  var drawn = Blueprint { ducts: [], gates: [], fans: [] }
  needs_extras = rng.below(2) == 0
  for n in 0..1 + rng.below(3) {
    drawn.ducts.push(Duct {
      name: "duct{n}",
      into: if n == 0 { none } else { rng.below(n) },
      min_flow: if needs_extras { 500 + 100 * rng.below(40) } else { 500 },
    })
  }

  for n in 0..24 + rng.below(4) {
    drawn.gates.push(numbered_gate(n, 24, n % drawn.ducts.size, 500 + 100 * rng.below(20)))
  }

  fan_count = 1 + rng.below(6)
  share = drawn.gates.sum(gate => gate.flow) / fan_count
  for n in 0..fan_count {
    var fan = Fan { name: "fan{n}", capacity: share / 2 + rng.below(share * 3 / 2) }
    if rng.below(4) == 0 { fan.starts_per_hour = 30 }
    drawn.fans.push(fan)
  }

  drawn
}

// A small plant of any kind, in which about half of the machines are marked.
pub fn Blueprint.marked(edit rng: random.Rng) -> Blueprint {
  var drawn = match rng.below(3) {
    0 => Blueprint.small(edit rng)
    1 => Blueprint.crowded(edit rng)
    else => Blueprint.small_with_gaps(edit rng)
  }

  drawn.mark_machines(edit rng)
  drawn
}

pub fn Blueprint.mark_machines(edit self, edit rng: random.Rng) {
  for at in 0..@machines().size { @gates[at].shut_when_idle = rng.below(2) == 0 }
}

pub fn Blueprint.even_gates(self) -> List<Bool> { List.filled_by(@gates.size, at => at % 2 == 0) }

// Any number of the ducts may lead straight to the fans. A few have no gates, or a minimum that
// can't be met, and the fans can often supply only some of the gates.
fn Blueprint.random(edit rng: random.Rng, gate_count: Int, max_flow: Int) -> Blueprint {
  var drawn = Blueprint { ducts: [], gates: [], fans: [] }
  for n in 0..1 + rng.below(6) {
    into: Size? = match if n == 0 { 0 } else { rng.below(4) } {
      0 => none
      1 => rng.below(n)
      else => n - 1
    }

    drawn.ducts.push(Duct { name: "duct{n}", into, min_flow: 1 })
  }

  machine_count = 1 + rng.below(gate_count)
  for n in 0..gate_count {
    var gate = numbered_gate(n, machine_count, rng.below(drawn.ducts.size), 1 + rng.below(max_flow))
    if n < machine_count { gate.clear_time = 1s + 1s * rng.below(12) }
    drawn.gates.push(gate)
  }

  most = drawn.flows(List.filled(gate_count, true))
  for at, edit duct in drawn.ducts {
    duct.min_flow = 1 + min(rng.below(most[at] + 2), rng.below(most[at] + 2))
  }

  fan_count = 1 + rng.below(4)
  share = drawn.gates.sum(gate => gate.flow).ceil_div(fan_count)
  for n in 0..fan_count {
    drawn.fans.push(Fan { name: "fan{n}", capacity: 1 + share / 3 + rng.below(share + 1) })
  }

  drawn.gate_time = 3s + 1s * rng.below(8)
  drawn.fan_time = 5s + 1s * rng.below(16)
  if rng.below(4) > 0 { drawn.patience = 1s + 1s * rng.below(30) }
  drawn
}

fn numbered_gate(number: Int, machine_count: Int, duct: Size, flow: Int) -> Gate {
  if number < machine_count {
    Gate.machine("machine{number}", flow, duct)
  } else {
    Gate.extra("extra{number}", flow, duct)
  }
}

// The plant file that describes it.
pub fn Blueprint.file(self) -> Text {
  require @gates.map(gate => gate.clear_time is none).is_sorted()

  var machines = List<Text>(), extra_gates = List<Text>()
  for gate in @gates {
    var row = named(gate.name).put("duct", @ducts[gate.duct].name).put("flow", gate.flow)
    if gate.shut_when_idle { row = row.put("shut_when_idle", true) }
    match gate.clear_time {
      some(time) => machines.push(row.put("clear_seconds", time.seconds()).finish())
      none => extra_gates.push(row.finish())
    }
  }

  ducts = @ducts.map(duct => {
    into = if duct.into is some(below) { @ducts[below].name } else { "fans" }
    named(duct.name).put("into", into).put("min_flow", duct.min_flow).finish()
  })

  var file = json.object()
    .raw_list("ducts", ducts)
    .raw_list("machines", machines)
    .raw_list("extra_gates", extra_gates)
    .raw_list("fans", @fans.map(fan => fan.row()))
    .put("gate_seconds", @gate_time.seconds())
    .put("fan_seconds", @fan_time.seconds())
    .put("retry_seconds", @retry_time.seconds())
    .put("patience_seconds", @patience.seconds())
  if @change_down > 0s {
    file = file.put("change_down_seconds", @change_down.seconds())
  }

  file.finish()
}

fn Fan.row(self) -> Text {
  var row = named(@name).put("capacity", @capacity)
  if @starts_per_hour is some(starts) { row = row.put("starts_per_hour", starts) }
  row.finish()
}

fn named(name: Str) -> json.Writer { json.object().put("name", name) }

// ## A plain model of rule 3, which calls none of the keeper's code

// The flow in each duct, with just these gates open.
pub fn Blueprint.flows(self, is_open: [Bool]) -> List<Int> {
  var flows = List.filled(@ducts.size, 0)
  for at, gate in @gates {
    if is_open[at] { flows[gate.duct] += gate.flow }
  }

  for at, duct in reverse @ducts {
    if duct.into is some(below) { flows[below] += flows[at] }
  }

  flows
}

// The ducts from a machine to the fans.
pub fn Blueprint.path(self, machine: Size) -> List<Size> {
  var path: List<Size> = [@gates[machine].duct]
  while @ducts[path[path.size - 1]].into is some(below) { path.push(below) }
  path
}

// With just these gates open, does every duct from the machine to the fans meet its minimum?
pub fn Blueprint.is_path_swept(self, is_open: [Bool], machine: Size) -> Bool {
  if not is_open[machine] { return false }
  flows = @flows(is_open)
  @path(machine).all(duct => flows[duct] >= @ducts[duct].min_flow)
}

pub fn Blueprint.is_small(self) -> Bool { @gates.size <= 8 }

// Is there any choice of open gates that passes this test?
pub fn Blueprint.has_choice(self, is_good: fn([Bool]) -> Bool) -> Bool {
  for bits in 0..1 << @gates.size {
    if is_good(List.filled_by(@gates.size, at => (bits >> at) % 2 == 1)) { return true }
  }

  false
}

test "the small plants come in every shape" {
  var rng = random.new(1), plants = List<Blueprint>()
  for _ in 0..100 { plants.push(Blueprint.small(edit rng)) }
  expect plants.count(drawn => drawn.ducts.count(duct => duct.into is none) > 1) >= 20
  expect plants.any(drawn => drawn.path(0).size >= 4)
  expect plants.any(drawn => drawn.gates.size == drawn.machines().size)
  expect Set.of(plants.map(drawn => drawn.gates.size)).size == 8
  expect Set.of(plants.map(drawn => drawn.fans.size)).size == 4
}
