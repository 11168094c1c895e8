// The demo's plant, which most tests use.
import ./plant { Plant }
import ./readings { Device, Lineup, Reading }

pub const demo_file: [u8] = embed "../demo/plant.json"

pub fn demo() -> Plant { plant.parse(demo_file) }

// The demo's plant file, with one piece of its text replaced.
pub fn demo_with(before: Str, after: Str) -> List<u8> {
  expect demo_file.contains(before)
  demo_file.replace(before, after)
}

// The demo's lineup in which just these gates and fans are on, as in "saw east-end small".
pub fn lineup(names: Str) -> Lineup {
  plant = demo()
  Lineup {
    gates: plant.gates.map(gate => names.words().has(gate.name)),
    fans: plant.fans.map(fan => names.words().has(fan.name)),
  }
}

// A reading of the demo, in which these gates and fans are on and nothing is moving.
pub fn steady(names: Str, running: Str = "") -> Reading {
  Lineup { gates, fans } = lineup(names)
  Reading {
    is_running: demo().machines.map(machine => running.words().has(machine.name)),
    gates: gates.map(is_on => settled(is_on)),
    fans: fans.map(is_on => settled(is_on)),
  }
}

fn settled(is_on: Bool) -> Device {
  Device { is_ordered_on: is_on, position: if is_on { :on } else { :off } }
}
