// The factory's ducts, gates, machines and fans, as its plant file describes them. Other modules
// refer to each by its position in the Plant's list.
import json { Json }
import time

// Air flow, in whichever unit the plant file uses throughout.
pub type Flow = Int where 1 <= it <= 1_000_000_000

// ## The file

// What a duct's `into` says if the duct leads straight to the fans.
const fan_inlet = "fans"

type NotBlank = Text where not it.is_blank(), "can't be blank"

// Names are printed as they are, so a line break or an escape code could forge a line of the news.
type Name = NotBlank where not it.chars.any(is_control), "can't hold a control character"

fn is_control(char: Char) -> Bool { Int(char) is 0..=0x1f | 0x7f..=0x9f }

type Period = time.Seconds where it > 0s, "must be more than 0"
type StartsPerHour = Int where 1 <= it <= 3600, "must be 1 to 3600"

data DuctRow { name: Name, into: Name, min_flow: Flow }

data MachineRow {
  name: Name,
  duct: Name,
  flow: Flow,
  clear_seconds: Period,
  shut_when_idle: Bool = false,
}

data GateRow { name: Name, duct: Name, flow: Flow }

data PlantFile {
  ducts: List<DuctRow>,
  machines: List<MachineRow>,
  extra_gates: List<GateRow> = [],
  fans: List<Fan>,
  gate_seconds: Period = 10s,
  fan_seconds: Period = 20s,
  retry_seconds: Period = 60s,
  patience_seconds: Period = 120s,
  change_down_seconds: Period? = none,
}

PlantFile is Json { null_is_none = false }
Fan is Json { null_is_none = false }

pub type Mistake = repeated_name(Text) | unknown_duct(Text) | duct_out_of_order(Text) | no_fans

pub Mistake is Shown {
  fn text(self) -> LogLine {
    match self {
      :repeated_name(name) => "the name {name} is already taken"
      :unknown_duct(name) => "there's no duct named {name}"
      :duct_out_of_order(name) => "duct {name} has to lead into \"fans\" or a duct listed above it"
      :no_fans => "there has to be a fan"
    }
  }
}

// ## The plant

// `into` is the next duct on the way to the fans, if there is one.
pub data Duct { name: Text, into: Size?, min_flow: Flow }

// When it's open, a gate draws `flow` through every duct on its `path`, which starts at `duct`.
pub data Gate { name: Text, duct: Size, path: List<Size>, flow: Flow }

// A machine that's `shut_when_idle` is called marked.
pub data Machine { name: Text, gate: Size, clear_time: Duration, shut_when_idle: Bool = false }

pub data Fan { name: Name, capacity: Flow, starts_per_hour: StartsPerHour? = none }

// The least time from one of its starts to the next.
pub fn Fan.gap(self) -> Duration {
  if @starts_per_hour is some(starts) { 1h / starts } else { 0s }
}

pub data Timing {
  gate_travel: Duration,  // A gate that takes longer to move is stuck.
  fan_change: Duration,   // A fan that takes longer to start or stop has failed.
  retry_after: Duration,  // How long faulty gates and fans are left alone.
  patience: Duration,     // How long a machine waits before air is held for it.
  change_down: Duration,  // How long a running fan is left out before others start in its place.
}

pub type Plant {
  pub readonly ducts: List<Duct>,
  pub readonly gates: List<Gate>,
  pub readonly machines: List<Machine>,
  pub readonly fans: List<Fan>,
  pub readonly timing: Timing,
  // For each duct, the gates whose air flows through it.
  pub readonly gates_feeding: List<List<Size>>,
}
  claim every machine in @machines { machine.gate < @gates.size }
  claim every gate in @gates { is_path(@ducts, gate.duct, gate.path) }

// The path starts at `first`, and follows the ducts all the way to the fans without skipping or
// repeating any.
spec fn is_path(ducts: [Duct], first: Size, path: [Size]) -> Bool {
  path.size > 0
    and path[0] == first
    and every duct in path { duct < ducts.size }
    and every at in 1..path.size { ducts[path[at - 1]].into == path[at] }
    and every at in 0..path.size {
      every earlier in 0..at { path[at] < path[earlier] }
    }
    and ducts[path[path.size - 1]].into is none
}

// The duct has the row's minimum, and leads where the row says.
spec fn is_duct_of(ducts: [Duct], duct: Duct, row: DuctRow) -> Bool {
  duct.name == row.name and duct.min_flow == row.min_flow and match duct.into {
    some(below) => below < ducts.size and ducts[below].name == row.into
    none => row.into == "fans"
  }
}

spec fn is_gate_of(ducts: [Duct], gate: Gate, name: Str, duct: Str, flow: Int) -> Bool {
  gate.name == name
    and gate.flow == flow
    and gate.duct < ducts.size
    and ducts[gate.duct].name == duct
}

spec fn has_no_loops(ducts: [Duct]) -> Bool {
  every at, duct in ducts {
    if duct.into is some(below) { below < at }
  }
}

pub fn parse(text: [u8]) -> Plant { from_file(json.decode_strict<PlantFile>(text)) }

fn from_file(file: PlantFile) -> Plant {
  // The plant has all that the file lists, with the file's numbers and connections, and no more.
  claim if succeeds {
    result.ducts.size == file.ducts.size
      and every at, row in file.ducts { is_duct_of(result.ducts, result.ducts[at], row) }
  }

  claim if succeeds {
    result.machines.size == file.machines.size
      and result.gates.size == file.machines.size + file.extra_gates.size
  }

  claim if succeeds {
    every at, row in file.machines {
      result.machines[at] == Machine {
        name: row.name,
        gate: at,
        clear_time: row.clear_seconds,
        shut_when_idle: row.shut_when_idle,
      } and is_gate_of(result.ducts, result.gates[at], row.name, row.duct, row.flow)
    }
  }

  claim if succeeds {
    every at, row in file.extra_gates {
      is_gate_of(result.ducts, result.gates[file.machines.size + at], row.name, row.duct, row.flow)
    }
  }

  claim if succeeds {
    result.fans == file.fans
      and result.timing.gate_travel == file.gate_seconds
      and result.timing.fan_change == file.fan_seconds
      and result.timing.retry_after == file.retry_seconds
      and result.timing.patience == file.patience_seconds
      and result.timing.change_down == (file.change_down_seconds else 0s)
  }

  if file.fans.is_empty() { fail Mistake.no_fans }
  check_names(file.ducts.map(row => row.name) + [fan_inlet])
  check_names(file.machines.map(row => row.name) + file.extra_gates.map(row => row.name))
  check_names(file.fans.map(fan => fan.name))

  ducts = link_ducts(file.ducts)
  var gates = List<Gate>(), machines = List<Machine>()
  for row in file.machines {
    machines.push(Machine {
      name: row.name,
      gate: gates.size,
      clear_time: row.clear_seconds,
      shut_when_idle: row.shut_when_idle,
    })

    gates.push(place_gate(ducts, GateRow { name: row.name, duct: row.duct, flow: row.flow }))
  }

  for row in file.extra_gates { gates.push(place_gate(ducts, row)) }

  timing = Timing {
    gate_travel: file.gate_seconds,
    fan_change: file.fan_seconds,
    retry_after: file.retry_seconds,
    patience: file.patience_seconds,
    change_down: file.change_down_seconds else 0s,
  }

  Plant {
    gates_feeding: gates_by_duct(ducts.size, gates),
    ducts,
    gates,
    machines,
    fans: file.fans,
    timing,
  }
}

fn check_names(names: [Text]) {
  var seen = Set<Text>()
  for name in names {
    if not seen.add(name) { fail Mistake.repeated_name(name) }
  }
}

// A duct can only lead into an earlier one, which rules out loops.
fn link_ducts(rows: [DuctRow]) -> List<Duct> {
  claim if succeeds { has_no_loops(result) }

  var ducts = List<Duct>()
  for row in rows {
    into = ducts.find_where(duct => duct.name == row.into)
    if into is none and row.into != fan_inlet { fail Mistake.duct_out_of_order(row.name) }
    ducts.push(Duct { name: row.name, into, min_flow: row.min_flow })
  }

  ducts
}

fn place_gate(ducts: [Duct], row: GateRow) -> Gate {
  proved require has_no_loops(ducts)

  duct = ducts.find_where(each => each.name == row.duct) else fail Mistake.unknown_duct(row.duct)
  Gate { name: row.name, duct, path: path_from(ducts, duct), flow: row.flow }
}

fn path_from(ducts: [Duct], first: Size) -> List<Size> {
  proved require has_no_loops(ducts)
  claim is_path(ducts, first, result)

  var path: List<Size> = [first]
  while ducts[path[path.size - 1]].into is some(next) {
    invariant every at in 1..path.size {
      path[at - 1] < ducts.size and ducts[path[at - 1]].into == path[at]
    }

    path.push(next)
  }

  path
}

fn gates_by_duct(duct_count: Size, gates: [Gate]) -> List<List<Size>> {
  var feeding = List.filled(duct_count, List<Size>())
  for at, gate in gates {
    for duct in gate.path { feeding[duct].push(at) }
  }

  feeding
}

// The ducts that carry a machine's dust, from its gate to the fans.
pub fn Plant.path_of(self, machine: Size) -> [Size] { @gates[@machines[machine].gate].path }
