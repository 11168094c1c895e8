// What supervisors see: a row for the controller, and for each machine, gate and fan.
import time
import unicode
import ./keeper { Keeper, Need }
import ./orders { Orders }
import ./planner { Plan, Refusal }
import ./plant { Plant }
import ./readings { Device, Position, Reading }

pub type Board { rows: List<Row>, pub readonly is_in_control: Bool = false }
data Row { subject: Text, status: Text }

pub fn Board.empty() -> Board { Board { rows: [] } }

// The board after the controller has accepted these orders.
pub fn Board.of_step(
  plant: Plant,
  reading: Reading,
  keeper: Keeper,
  plan: Plan,
  sent: Orders,
) -> Board {
  var rows: List<Row> = [Row { subject: "controller", status: "in contact" }]
  for at, machine in plant.machines {
    reason = reason_to_wait(plant, plan.refused.get(at))
    status = machine_status(keeper.needs[at], sent.is_cleared[at], reason)
    rows.push(Row { subject: "machine {machine.name}", status })
  }

  for at, gate in plant.gates {
    status = gate_motion(reading.gates[at]) + gate_fault(keeper.faults.missed_by_gate(at))
    rows.push(Row { subject: "gate {gate.name}", status })
  }

  for at, fan in plant.fans {
    status = fan_motion(reading.fans[at], plan.fans.running_on.has(at), plan.resting.has(at))
      + fan_fault(keeper.faults.missed_by_fan(at))
    rows.push(Row { subject: "fan {fan.name}", status })
  }

  Board { rows, is_in_control: true }
}

// The board while the keeper isn't in control, and so can't vouch for any machine.
pub fn Board.out_of_control(plant: Plant, why: Str, may_have_cleared: Bool) -> Board {
  status = if may_have_cleared {
    "may be cleared: orders weren't confirmed"
  } else {
    "not cleared by this keeper"
  }

  machines = plant.machines.map(machine => Row { subject: "machine {machine.name}", status })
  Board { rows: [Row { subject: "controller", status: why }] + machines }
}

fn machine_status(need: Need, is_cleared: Bool, reason: Str) -> Text {
  match need {
    :idle => "idle"
    :running => if is_cleared { "cleared to run" } else { "must wait: {reason}" }
    :dusty => "stopped, and its ducts are waiting to be cleared: {reason}"
    :clearing(_) => "stopped, and its ducts are being cleared"
  }
}

fn reason_to_wait(plant: Plant, refusal: Refusal?) -> Text {
  match refusal {
    none => "the gates and fans are getting ready"
    some(:gate_stuck) => "its gate is stuck"
    some(:duct_too_slow(duct)) => "duct {plant.ducts[duct].name} can't reach its minimum flow"
    some(:too_little_air) => "the fans have too little air to spare"
    some(:no_choice_found) => "no choice of gates was found"
    some(:held_for(machine)) => "air is being held for {plant.machines[machine].name}"
    some(:fan_resting(fan)) => "fan {plant.fans[fan].name} is resting"
  }
}

fn gate_motion(gate: Device) -> Str {
  if gate.is_ordered_on {
    if gate.position is :on { "open" } else { "opening" }
  } else {
    if gate.position is :off { "closed" } else { "closing" }
  }
}

fn fan_motion(fan: Device, is_running_on: Bool, is_resting: Bool) -> Str {
  match (fan.is_ordered_on, fan.position) {
    (true, :on) => if is_running_on { "running on" } else { "running" }
    (true, _) => "starting"
    (false, :off) => if is_resting { "stopped (resting)" } else { "stopped" }
    (false, _) => "stopping"
  }
}

fn gate_fault(missed: Position?) -> Str {
  position = missed else return ""
  if position is :on { " (STUCK: won't open)" } else { " (STUCK: won't close)" }
}

fn fan_fault(missed: Position?) -> Str {
  position = missed else return ""
  if position is :on { " (FAILED: won't run)" } else { " (FAILED: won't stop)" }
}

// The whole board, as a table.
pub fn Board.page(self, now: Moment) -> Text {
  "As of {now}\n\n" + unicode.format_table(@rows.map(row => [row.subject, row.status]), [])
}

// Returns none if it isn't a board's page.
pub fn time_of_page(page: [u8]) -> Moment? {
  time.parse(try page.cut('\n').0.strip_prefix("As of "))
}

// A line for each row that's new or has changed.
pub fn Board.news_since(self, earlier: Board, now: Moment) -> Text {
  known = Set.of(earlier.rows)
  var news = ""
  for row in @rows {
    if not known.has(row) { news.add("{now} {row.subject}: {row.status}\n") }
  }

  news
}
