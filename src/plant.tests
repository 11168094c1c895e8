import random
import ./blueprint { Blueprint }
import ./helpers { demo, demo_with }

fn expect_as_drawn(plant: Plant, drawn: Blueprint) {
  expect plant.ducts.map(duct => (duct.name, duct.into, Int(duct.min_flow)))
    == drawn.ducts.map(duct => (duct.name, duct.into, duct.min_flow))
  expect plant.gates.map(gate => (gate.name, gate.duct, Int(gate.flow)))
    == drawn.gates.map(gate => (gate.name, gate.duct, gate.flow))
  expect plant.fans.map(fan => ("{fan.name}", Int(fan.capacity)))
    == drawn.fans.map(fan => (fan.name, fan.capacity))
  expect plant.machines.map(machine => machine.clear_time)
    == drawn.gates.filter_map(gate => gate.clear_time)
  expect plant.timing.gate_travel == drawn.gate_time and plant.timing.fan_change == drawn.fan_time
  for at, machine in plant.machines {
    expect machine.name == drawn.gates[at].name and machine.gate == at
    expect plant.path_of(at) == drawn.path(at)
  }
}

test "the demo's file is read as it was copied by hand" {
  expect_as_drawn(demo(), Blueprint.demo())
}

test "a random plant's file is read as it was drawn" (seed: u64, is_large: Bool) {
  var rng = random.new(seed)
  drawn = if is_large { Blueprint.large(edit rng) } else { Blueprint.small(edit rng) }
  expect_as_drawn(parse(drawn.file()), drawn)
}

test "a machine's path leads from its own duct to the fans" {
  plant = demo()
  expect plant.path_of(0).map(duct => plant.ducts[duct].name) == ["saw-drop", "east", "main"]
  expect plant.gates.map(gate => gate.name) == ["saw", "sander", "planer", "east-end", "main-end"]
  expect plant.machines[1] == Machine { name: "sander", gate: 1, clear_time: 20s }
}

test "the times have defaults, which the file can change" {
  expect demo().timing
    == Timing { gate_travel: 10s, fan_change: 20s, retry_after: 1m, patience: 2m, change_down: 0s }
  times = `"gate_seconds": 1.5, "fan_seconds": 4, "retry_seconds": 9, "patience_seconds": 7, "change_down_seconds": 0.5, "fans": [`
  expect parse(demo_with(`"fans": [`, times)).timing == Timing {
    gate_travel: 1500ms,
    fan_change: 4s,
    retry_after: 9s,
    patience: 7s,
    change_down: 500ms,
  }
}

test "a fan's gap is an hour divided by its starts, if it has any" {
  (starts, gap) = each((1, 1h), (32, 112500ms), (3600, 1s))
  limited = parse(demo_with("5000", "5000, \"starts_per_hour\": {starts}"))
  expect limited.fans.map(fan => fan.gap()) == [0s, gap]
}

test "a machine is only marked if the file says so" {
  is_marked = each(false, true)
  file = demo_with(`"name": "sander"`, "\"name\": \"sander\", \"shut_when_idle\": {is_marked}")
  expect parse(file).machines.map(machine => machine.shut_when_idle) == [false, is_marked, false]
}

test "ducts that loop or lead nowhere are refused" {
  into = each(`"main"`, `"east"`, `"nowhere"`)
  expect parse(demo_with(`"into": "fans"`, "\"into\": {into}")) fails Mistake.duct_out_of_order(
    "main"
  )
}

test "a gate has to be on a duct" {
  expect parse(demo_with(`"duct": "west"`, `"duct": "north"`)) fails Mistake.unknown_duct("north")
}

test "a name can't be used twice" {
  expect parse(demo_with(`"east-end"`, `"saw"`)) fails Mistake.repeated_name("saw")
  expect parse(demo_with(`"large"`, `"small"`)) fails Mistake.repeated_name("small")
  expect parse(demo_with(`"west"`, `"fans"`)) fails Mistake.repeated_name("fans")
}

test "whichever part it names, a name is refused just if it holds a control character" {
  name = each("saw-drop", "planer", "main-end", "small")
  for code in 0..0x180 {
    file = demo_with("\"{name}\"", "\"a\\u{code.hex(4)}b\"")
    if code <= 0x1f or 0x7f <= code <= 0x9f {
      expect parse(file) fails json.Error { .. }
    } else {
      _ = parse(file)
    }
  }
}

test "a plant needs a fan" {
  expect parse(`{"ducts": [], "machines": [], "fans": []}`) fails Mistake.no_fans
}

test "a number that's out of range or missing, or a misspelled field, is refused" {
  expect parse(demo_with("2500", each("0", "-1", "1000000001"))) fails json.Error { .. }
  expect parse(demo_with(`"clear_seconds": 20`, `"clear_seconds": 0`)) fails json.Error { .. }
  expect parse(demo_with(`, "min_flow": 2500`, "")) fails json.Error { .. }
  expect parse(demo_with("extra_gates", "extra_gate")) fails json.Error { .. }
}
