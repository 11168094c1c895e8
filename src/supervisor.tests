// A supervisor who reads the board's news at every poll, and walks the floor to check it (rule 6).
import ./board { Board }
import ./factory { Factory, Part, tick }
import ./readings { Device }

pub type Supervisor {
  shown: Board = Board.empty(),
  statuses: Map<Text, Text> = Map(),
  gates: List<Notes>,
  fans: List<Notes>,
  // How long each machine has been told that things are getting ready, with nothing new happening.
  kept_waiting: List<Duration>,
  has_checked_room: Bool = false,
  // The machines that aren't idle, earliest first, and for how many polls each has had to wait.
  arrivals: List<Size> = [],
  polls_waited: List<Int>,
  // What the fans had to serve at the last poll, and those that were started since it changed.
  work: Work? = none,
  started_for_work: List<Size> = [],
}

data Work { machines: List<Size>, planned_gates: List<Bool>, gates: List<Device?> }

// What the supervisor has seen of one gate or fan.
type Notes {
  last: Device? = none,
  late_for: Duration = 0s,
  fault: Text = "",
  faulty_for: Duration = 0s,
  found_on_at: Duration? = none,  // When a fan's last start was first to be seen.
}

// The board's words for a gate or a fan.
data Words { on: Str, to_on: Str, off: Str, to_off: Str, never_on: Str, never_off: Str }

const gate_words = Words {
  on: "open",
  to_on: "opening",
  off: "closed",
  to_off: "closing",
  never_on: "(STUCK: won't open)",
  never_off: "(STUCK: won't close)",
}

const fan_words = Words {
  on: "running",
  to_on: "starting",
  off: "stopped",
  to_off: "stopping",
  never_on: "(FAILED: won't run)",
  never_off: "(FAILED: won't stop)",
}

pub fn Supervisor.new(floor: Factory) -> Supervisor {
  Supervisor {
    gates: List.filled(floor.gates.size, Notes {}),
    fans: List.filled(floor.fans.size, Notes {}),
    kept_waiting: List.filled(floor.stations.size, 0s),
    polls_waited: List.filled(floor.stations.size, 0),
  }
}

pub fn Supervisor.status_of(self, subject: Str) -> Text {
  @statuses.get(subject) else panic("the board has a row for everything")
}

pub fn Supervisor.is_held_back(self, floor: Factory, machine: Size) -> Bool {
  @status_of("machine {floor.blueprint.gates[machine].name}").contains("air is being held")
}

// It's the gate of a marked machine that's idle.
fn Supervisor.is_to_be_shut(self, floor: Factory, gate: Size) -> Bool {
  floor.blueprint.gates[gate].shut_when_idle and not @arrivals.has(gate)
}

pub fn Supervisor.gates_to_be_shut(self, floor: Factory) -> List<Size> {
  List.filled_by(@gates.size, at => Size(at)).filter(gate => @is_to_be_shut(floor, gate))
}

// Something has been switched, broken or mended, so the keeper may have to start again.
pub fn Supervisor.note_an_event(edit self) {
  for edit time in @kept_waiting { time = 0s }
}

// Call this with the floor as the keeper read it.
pub fn Supervisor.check_parts(edit self, board: Board, floor: Factory) {
  if board != @shown {
    for line in board.news_since(@shown, Moment.epoch()).lines() {
      (subject, status) = line.trim_prefix("{Moment.epoch()} ").cut_text(": ")
      @statuses[subject] = status else ""
    }

    @shown = board
    @has_checked_room = false
  }

  for at, gate in floor.blueprint.gates {
    status = @status_of("gate {gate.name}")
    @gates[at].check(floor.gates[at], status, gate_words, floor.blueprint.gate_time)
  }

  for at, fan in floor.blueprint.fans {
    if floor.fans[at].is_ordered_on and @fans[at].last?.is_ordered_on != true {
      @fans[at].found_on_at = floor.clock
    }

    status = @status_of("fan {fan.name}")
    plain = status.replace("running on", "running").trim_suffix(" (resting)")
    @fans[at].check(floor.fans[at], plain, fan_words, floor.blueprint.fan_time)
    expect status.ends_with(" (resting)") == (plain == "stopped" and @is_in_gap(floor, at))
    if status.starts_with("running on") { expect @is_in_gap(floor, at, ago: tick) }
  }

  for at, machine in floor.blueprint.machines() {
    status = @status_of("machine {machine.name}")
    if status == "idle" {
      @arrivals.retain(other => other != at)
    } else {
      _ = @arrivals.push_unique(at)
    }

    @polls_waited[at] = if status.starts_with("must wait") { @polls_waited[at] + 1 } else { 0 }
  }
}

fn Supervisor.is_in_gap(self, floor: Factory, fan: Size, ago: Duration = 0s) -> Bool {
  @fans[fan].found_on_at is some(start)
    and floor.blueprint.fans[fan].is_too_soon(floor.clock - ago - start)
}

fn Supervisor.is_resting(self, floor: Factory, fan: Size) -> Bool {
  @is_in_gap(floor, fan) and @fans[fan].last?.is_ordered_on == false
}

fn Notes.check(edit self, part: Part, status: Str, words: Words, time_allowed: Duration) {
  (motion, rest) = status.cut(' ')
  expect motion == match (part.is_ordered_on, part.is_in_place()) {
    (true, true) => words.on
    (true, false) => words.to_on
    (false, true) => words.off
    (false, false) => words.to_off
  }

  // Only a part that has been broken shows a fault, and just until it does what it failed to do.
  fault = rest else ""
  if fault != @fault and fault != "" {
    expect part.has_been_broken and not part.is_in_place()
    expect fault == if part.is_ordered_on { words.never_on } else { words.never_off }
  }

  is_disproved = if @fault == words.never_on { part.is_on() } else { part.progress == 0 }
  if @fault != "" {
    expect if is_disproved { fault != @fault } else { fault != "" }
  }

  // A part shows a fault once its time is up, or at once if it moves by itself.
  has_same_order = @last?.is_ordered_on == part.is_ordered_on
  if part.is_in_place() {
    @late_for = time_allowed
  } else {
    @late_for = if has_same_order { @late_for + tick } else { 0s }
    if @late_for >= time_allowed { expect fault != "" }
  }

  @faulty_for = if fault == @fault { @faulty_for + tick } else { 0s }
  @fault = fault
  @last = part.sense()
}

// It isn't on, and it failed so lately that it can't be having another try.
fn Notes.is_out_of_use(self, part: Part, retry_time: Duration) -> Bool {
  @fault != "" and @faulty_for < retry_time and not part.is_on()
}

// While a fan turns, a gate has to be open or on its way, unless they've all failed (rule 1). Call
// this once the floor has had the orders.
pub fn Supervisor.check_inlet(self, floor: Factory) {
  if floor.fans.any(fan => fan.progress > 0) and @gates.any(gate => gate.fault == "") {
    expect any at, gate in floor.gates {
      gate.is_ordered_on and not @gates[at].is_out_of_use(gate, floor.blueprint.retry_time)
    }
  }
}

// An idle, marked machine's gate is only opened for a fan that has no other (rules 1 and 11), and
// only stays open if nothing can take its place. Call this once the floor has had the orders.
pub fn Supervisor.check_shut_gates(self, floor: Factory, is_air_held: Bool) {
  to_be_shut = @gates_to_be_shut(floor)
  open = to_be_shut.filter(gate => floor.gates[gate].is_ordered_on)
  for gate in open {
    served = @served(floor)
    is_inlet = served.is_empty() and @fans.any(fan => fan.last?.is_steadily_off() == false)
    may_open = List.filled_by(@gates.size, at => @gates[at].fault == "" and not to_be_shut.has(at))
    if @gates[gate].last?.is_ordered_on == false { expect is_inlet and not may_open.has(true) }
    if @has_checked_room or not @is_at_rest(floor) { continue }

    if served.is_empty() {
      expect is_inlet and open.size == 1

      // Any other gate is a waiting machine's, which might get air by this one.
      with_it = List.filled_by(@gates.size, at => at == gate or not to_be_shut.has(at))
      for at, is_other in may_open {
        if is_other {
          expect @arrivals.has(at) and floor.blueprint.is_path_swept(with_it, at)
        }
      }
    } else if floor.blueprint.is_small() {
      // During a hold, a waiting machine's gate isn't opened for those that have air (rule 8).
      barred = if is_air_held { copy to_be_shut + copy @arrivals } else { copy to_be_shut }
      expect not @sees_stand_in(floor, gate, served, barred)
    }
  }
}

// Could the machines keep their air without this gate, by opening sound ones before it closes?
fn Supervisor.sees_stand_in(
  self,
  floor: Factory,
  gate: Size,
  served: [Size],
  barred: [Size],
) -> Bool {
  blueprint = floor.blueprint
  var supply = 0
  for at, fan in blueprint.fans {
    if @fans[at].fault == "" and not @is_resting(floor, at) { supply += fan.capacity }
  }

  blueprint.has_choice(is_open => {
    var demand = 0
    for at, other in floor.gates {
      may_open = @gates[at].fault == "" and not barred.has(at)
      if is_open[at] and not other.is_on() and not may_open { return false }
      if is_open[at] or other.is_on() { demand += blueprint.gates[at].flow }
    }

    not is_open[gate]
      and demand <= supply
      and served.all(machine => blueprint.is_path_swept(is_open, machine))
  })
}

// No machine's air relies on a fan that's said to be running on, and no fan runs for any other
// reason once the machines are idle. Call this once the floor has had the orders.
pub fn Supervisor.check_running_on(self, floor: Factory) {
  var supply = 0, demand = 0
  for at, fan in floor.blueprint.fans {
    if floor.fans[at].is_on() and not @status_of("fan {fan.name}").starts_with("running on") {
      supply += fan.capacity
      if floor.fans[at].is_ordered_on { expect not @arrivals.is_empty() }
    }
  }

  for at, gate in floor.blueprint.gates {
    if floor.gates[at].progress > 0 { demand += gate.flow }
  }

  if floor.stations.any(station => station.is_cleared) { expect demand <= supply }
}

// No fan is started while the running ones will do, unless it may be time to change down or a
// waiting machine needs a failed one, and no needless one outlasts its gap. Call this once the
// floor has had the orders.
pub fn Supervisor.check_fans_in_use(self, floor: Factory, planned_gates: [Bool]) {
  blueprint = floor.blueprint
  var running = List<Size>(), spare = 0
  for at, fan in @fans {
    if fan.last?.is_ordered_on == true and fan.fault == "" {
      running.push(at)
      spare += blueprint.fans[at].capacity
    }
  }

  for at, gate in @gates {
    if planned_gates[at] or gate.last?.is_steadily_off() == false {
      spare -= blueprint.gates[at].flow
    }
  }

  free = running.filter(fan => not @is_in_gap(floor, fan))
  is_air_short = @statuses.any((_, status) => {
    ["too little air to spare", "was found", "is resting"].any(reason => status.ends_with(reason))
  })

  has_started = any at, fan in floor.fans {
    is_needed_try = is_air_short and @fans[at].fault == fan_words.never_on
    fan.is_ordered_on and @fans[at].last?.is_ordered_on == false and not is_needed_try
  }

  if has_started and spare >= 0 {
    expect free.any(
      fan => @fans[fan].found_on_at is some(start) and floor.clock - start >= blueprint.change_down
    )
  }

  if free.any(fan => blueprint.fans[fan].capacity <= spare) { expect not @is_at_rest(floor) }
}

// While nothing has failed, a fan that's started stays on until the work changes or another fan's
// gap ends. Call this once the floor has had the orders.
pub fn Supervisor.check_fans_settle(edit self, floor: Factory, planned_gates: [Bool]) {
  if (floor.gates + floor.fans).any(part => part.has_been_broken) { return }

  work = Work { machines: @arrivals, planned_gates, gates: @gates.map(gate => gate.last) }
  if @work != work { @started_for_work.clear() }
  @work = work
  for at in 0..@fans.size {
    if @is_in_gap(floor, at, ago: tick) and not @is_in_gap(floor, at) {
      @started_for_work.retain(fan => fan == at)
    }
  }

  expect @started_for_work.all(fan => floor.fans[fan].is_ordered_on)

  // A fan that's started to carry a changeover stays on for its gap, and may make another needless.
  started = List
    .filled_by(@fans.size, at => Size(at))
    .filter(fan => floor.fans[fan].is_ordered_on and @fans[fan].last?.is_ordered_on == false)
  has_old_gate = any at, gate in @gates {
    not planned_gates[at] and gate.last?.is_steadily_off() == false
  }

  for fan in started {
    has_rival =
      started.any(other => other != fan and floor.blueprint.fans[other].starts_per_hour is not none)
    if not (has_old_gate and has_rival) { @started_for_work.push(fan) }
  }
}

// Call this once the floor has had the orders.
pub fn Supervisor.check_machines(edit self, floor: Factory) {
  for at, machine in floor.blueprint.machines() {
    station = floor.stations[at]
    (state, reason) = @status_of("machine {machine.name}").cut_text(": ")
    if station.is_switched_on {
      expect state == if station.is_cleared { "cleared to run" } else { "must wait" }
    } else if state == "idle" {
      expect station.dust == 0s  // Rule 4.
    } else if state == "stopped, and its ducts are being cleared" {
      expect floor.has_air(at)
    } else {
      expect state == "stopped, and its ducts are waiting to be cleared"
    }

    expect (reason is not none) == state.contains("wait")
    if reason is some(why) { @check_reason(floor, at, why) }

    is_getting_ready = reason == "the gates and fans are getting ready"
    @kept_waiting[at] = if is_getting_ready { @kept_waiting[at] + tick } else { 0s }
    expect @kept_waiting[at] <= time_to_get_ready(floor)
  }

  @has_checked_room = true
}

// Time for a few changeovers, and for each broken part to be tried before and after a retry.
fn time_to_get_ready(floor: Factory) -> Duration {
  gates = floor.gates.count(gate => gate.has_been_broken)
  fans = floor.fans.count(fan => fan.has_been_broken)
  changeover = slowest(floor.gates) + slowest(floor.fans)
  max(20s, changeover * 3)
    + ((floor.blueprint.gate_time + 5s) * gates + (floor.blueprint.fan_time + 5s) * fans) * 2
}

fn slowest(parts: [Part]) -> Duration {
  tick * (parts.map(part => part.travel).max() else panic("every blueprint has a gate and a fan"))
}

fn Supervisor.check_reason(self, floor: Factory, machine: Size, reason: Str) {
  blueprint = floor.blueprint
  if reason == "its gate is stuck" {
    expect @gates[machine].fault != "" and not floor.gates[machine].is_on()
  } else if reason.starts_with("duct ") {
    flows = blueprint.flows(List.filled_by(@gates.size, at => {
      (@gates[at].fault == "" or floor.gates[at].is_on()) and not @is_to_be_shut(floor, at)
    }))

    expect blueprint.path(machine).any(duct => {
      reason == "duct {blueprint.ducts[duct].name} can't reach its minimum flow"
        and flows[duct] < blueprint.ducts[duct].min_flow
    })
  } else {
    // No gate or duct is known to be in the way.
    may_open = List.filled_by(@gates.size, at => {
      not @gates[at].is_out_of_use(floor.gates[at], blueprint.retry_time)
        and not @is_to_be_shut(floor, at)
    })

    expect blueprint.is_path_swept(may_open, machine)
    if reason == "no choice of gates was found" {
      expect not blueprint.is_small()
    } else if reason.strip_prefix("air is being held for ") is some(name) {
      @check_hold(floor, machine, name)
    } else if reason.ends_with(" is resting") {
      @check_rest(floor, machine, reason)
    } else if reason != "the gates and fans are getting ready" {
      expect reason == "the fans have too little air to spare"
      if blueprint.is_small() and not @has_checked_room and @is_at_rest(floor) {
        expect not @sees_room_for(floor, machine)

        // Nor would the resting fans make room, unless another machine would have it first.
        has_rival = @statuses.any((_, status) => status.ends_with(" is resting"))
          or @arrivals.any(other => {
            other != machine and tick * @polls_waited[other] > blueprint.patience
          })

        if not has_rival { expect not @sees_room_for(floor, machine, once_rested: true) }
      }
    }
  }
}

// It names the sound fan that's free soonest, and the rest is all that keeps the machine
// waiting.
fn Supervisor.check_rest(self, floor: Factory, machine: Size, reason: Str) {
  expect (floor.gates + floor.fans).any(part => part.has_been_broken)  // Rule 10.

  var resting = List<(Duration, Size)>()
  for at, fan in floor.blueprint.fans {
    if @is_resting(floor, at) and @fans[at].fault == "" {
      (some(start), some(starts)) =
        (@fans[at].found_on_at, fan.starts_per_hour) else panic("it's in its gap")
      resting.push((start + 1h / starts, at))
    }
  }

  expect resting.min() is some((_, soonest))
    and reason == "fan {floor.blueprint.fans[soonest].name} is resting"
  if floor.blueprint.is_small() and not @has_checked_room and @is_at_rest(floor) {
    expect not @sees_room_for(floor, machine)
    if @gates.all(gate => gate.fault == "") {
      expect @sees_room_for(floor, machine, once_rested: true)
    }
  }
}

// Air is only held for a machine that has waited long enough. That's only the reason if there's
// room for this one, and it's later, or can't do without a later one's gate.
fn Supervisor.check_hold(self, floor: Factory, machine: Size, held_name: Str) {
  blueprint = floor.blueprint
  held = blueprint.machines().find_where(other => other.name == held_name)
    else panic("it names a machine")
  expect tick * (@polls_waited[held] - 1) >= blueprint.patience
  place = @arrivals.find(held) else panic("a machine that must wait isn't idle")
  later = @arrivals[place + 1..]

  // Its gate isn't opened as an extra gate, unless that's to let the held machine in.
  if floor.gates[machine].is_ordered_on and @gates[machine].last?.is_ordered_on == false {
    expect @status_of("machine {held_name}").ends_with("getting ready")
  }

  is_sound = not (floor.gates + floor.fans).any(part => part.has_been_broken)
  if blueprint.is_small() and is_sound and not @has_checked_room and @is_at_rest(floor) {
    expect @sees_room_for(floor, machine)
    if not later.has(machine) {
      expect not @sees_room_for(
        floor,
        machine,
        without: later.filter(other => not floor.gates[other].is_on()),
      )
    }
  }
}

// Nothing was on its way at the reading, and the orders have started nothing.
fn Supervisor.is_at_rest(self, floor: Factory) -> Bool {
  (floor.gates + floor.fans).all(part => part.is_in_place())
    and (@gates + @fans).map(notes => notes.last)
      == (floor.gates + floor.fans).map(part => some(part.sense()))
    and not @statuses.any((_, status) => status.ends_with("getting ready"))
}

// The machines that are said to have air.
pub fn Supervisor.served(self, floor: Factory) -> List<Size> {
  var served = List<Size>()
  for at, other in floor.blueprint.machines() {
    status = @status_of("machine {other.name}")
    if status == "cleared to run" or status.ends_with("are being cleared") { served.push(at) }
  }

  served
}

// Could the sound gates and fans give the machine air, as well as the machines that have it?
pub fn Supervisor.sees_room_for(
  self,
  floor: Factory,
  machine: Size,
  without: [Size] = [],
  once_rested: Bool = false,
) -> Bool {
  floor.has_room_for(
    machine,
    @served(floor),
    List.filled_by(@gates.size, at => @gates[at].fault == "" and not without.has(at)),
    List.filled_by(
      @fans.size,
      at => @fans[at].fault == "" and (once_rested or not @is_resting(floor, at)),
    ),
    @gates_to_be_shut(floor),
  )
}
