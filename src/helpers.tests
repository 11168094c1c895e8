// The demo's plant, which most tests use, and small random ones.
import json
import random
import ./plant { Plant }
import ./readings { Device, Lineup, Reading }

pub const demo_file: [u8] = embed "../demo/plant.json"

pub fn demo() -> Plant { plant.parse(demo_file) }

// The demo's plant file, with one piece of its text replaced.
pub fn demo_with(before: Str, after: Str) -> List<u8> {
  expect demo_file.contains(before)
  demo_file.replace(before, after)
}

// The demo's lineup in which just these gates and fans are on, as in "saw east-end small".
pub fn lineup(names: Str) -> Lineup {
  plant = demo()
  Lineup {
    gates: plant.gates.map(gate => names.words().has(gate.name)),
    fans: plant.fans.map(fan => names.words().has(fan.name)),
  }
}

// A reading of the demo, in which these gates and fans are on and nothing is moving.
pub fn steady(names: Str, running: Str = "") -> Reading {
  Lineup { gates, fans } = lineup(names)
  Reading {
    is_running: demo().machines.map(machine => running.words().has(machine.name)),
    gates: gates.map(is_on => settled(is_on)),
    fans: fans.map(is_on => settled(is_on)),
  }
}

fn settled(is_on: Bool) -> Device {
  Device { is_ordered_on: is_on, position: if is_on { :on } else { :off } }
}

// A random plant with four ducts, four machines, three extra gates and three fans.
pub fn random_plant(edit rng: random.Rng) -> Plant {
  var ducts = List<Text>(), machines = List<Text>(), extras = List<Text>(), fans = List<Text>()
  for n in 0..4 {
    into = if n == 0 { "fans" } else { "duct{rng.below(n)}" }
    ducts.push(row("duct{n}").put("into", into).put("min_flow", 1 + rng.below(16 - 3 * n)).finish())
    machines.push(random_gate("machine{n}", edit rng).put("clear_seconds", 2 + 2 * n).finish())
  }

  for n in 0..3 {
    extras.push(random_gate("extra{n}", edit rng).finish())
    fans.push(row("fan{n}").put("capacity", 3 + rng.below(10)).finish())
  }

  file = json.object().raw_list("ducts", ducts).raw_list("machines", machines)
  plant.parse(file.raw_list("extra_gates", extras).raw_list("fans", fans).finish())
}

fn row(name: Str) -> json.Writer { json.object().put("name", name) }

fn random_gate(name: Str, edit rng: random.Rng) -> json.Writer {
  row(name).put("duct", "duct{rng.below(4)}").put("flow", 1 + rng.below(9))
}

// A plain model of rule 3, which calls none of the keeper's code: with just these gates open, does
// every duct from the machine to the fans meet its minimum?
pub fn is_path_swept(plant: Plant, is_open: [Bool], machine: Size) -> Bool {
  var flows = List.filled(plant.ducts.size, 0)
  for at, gate in plant.gates {
    if is_open[at] { flows[gate.duct] += gate.flow }
  }

  for at, duct in reverse plant.ducts {
    if duct.into is some(below) { flows[below] += flows[at] }
  }

  gate = plant.machines[machine].gate
  var next: Size? = plant.gates[gate].duct
  while next is some(duct) {
    if flows[duct] < plant.ducts[duct].min_flow { return false }
    next = plant.ducts[duct].into
  }

  is_open[gate]
}
