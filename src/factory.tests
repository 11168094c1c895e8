// A model of the factory floor, with gates and fans that take time to move and that can break. It
// checks the rules at every order and every tick, and calls none of the keeper's code to do so.
import ./blueprint { Blueprint }
import ./readings { Device, Lineup, Reading }

pub const tick = 500ms

// A jammed part doesn't move. A dead one is off, like a fan that has tripped or a gate that has
// fallen shut. A forced one is on, like a gate that someone has wedged open.
pub type Health = sound | jammed | dead | forced

// A gate or a fan, which is fully on once `progress` reaches `travel`.
pub data Part {
  travel: Int,
  progress: Int = 0,
  is_ordered_on: Bool = false,
  health: Health = :sound,
  has_been_broken: Bool = false,
  starts: List<Duration> = [],  // When a fan was ordered on, by the factory's clock.
}

pub fn Part.is_on(self) -> Bool { @progress == @travel }

pub fn Part.is_in_place(self) -> Bool {
  @progress == if @is_ordered_on { @travel } else { 0 }
}

pub data Station {
  is_switched_on: Bool = false,
  is_cleared: Bool = false,
  // How much longer its ducts need air, without a break, to be rid of its dust.
  dust: Duration = 0s,
  // It was cleared, and no fault has taken its air since, so it's owed air until its dust is gone.
  is_promised_air: Bool = false,
}

pub data Factory {
  blueprint: Blueprint,
  stations: List<Station>,
  gates: List<Part>,
  fans: List<Part>,
  clock: Duration = 0s,
  // When the present keeper began. It can't know of the starts before that.
  keeper_since: Duration = 0s,
  revision: Int = 0,
}

pub fn Factory.new(blueprint: Blueprint) -> Factory {
  Factory {
    blueprint,
    stations: List.filled(blueprint.machines().size, Station {}),
    gates: List.filled_by(blueprint.gates.size, at => Part { travel: 2 + at % 3 }),
    fans: List.filled_by(blueprint.fans.size, at => Part { travel: 4 + at }),
  }
}

// Sets how long every gate and fan takes to move. Call this while they're all off.
pub fn Factory.set_travel(edit self, gates: Duration, fans: Duration) {
  for edit gate in @gates { gate.travel = gates.ms() / tick.ms() }
  for edit fan in @fans { fan.travel = fans.ms() / tick.ms() }
}

pub fn Factory.reading(self) -> Reading {
  Reading {
    is_running: @stations.map(station => station.is_switched_on),
    gates: @gates.map(gate => gate.sense()),
    fans: @fans.map(fan => fan.sense()),
    revision: @revision,
  }
}

pub fn Part.sense(self) -> Device {
  Device {
    is_ordered_on: @is_ordered_on,
    position: if @is_on() { :on } else if @progress == 0 { :off } else { :moving },
  }
}

pub fn Factory.obey(edit self, lineup: Lineup, is_cleared: [Bool]) {
  @revision += 1
  closes_a_gate = any at in 0..@gates.size { @gates[at].is_ordered_on and not lineup.gates[at] }
  keeps_a_gate = any at, gate in @gates { gate.is_ordered_on and gate.is_on() and lineup.gates[at] }
  for at, edit gate in @gates { gate.is_ordered_on = lineup.gates[at] }

  has_inlet = @gates.any(gate => gate.is_ordered_on and gate.is_on())
  for at in 0..@fans.size { @order_fan(at, lineup.fans[at], keeps_a_gate) }
  if lineup.fans.has(true) { expect has_inlet }  // Rule 1.
  if closes_a_gate {
    expect has_inlet or @fans.all(fan => fan.progress == 0)            // Rule 1.
    expect @gates.all(gate => gate.is_on() or not gate.is_ordered_on)  // Rule 2.
  }

  for at in 0..@stations.size {
    @stations[at].is_cleared = is_cleared[at]
    if is_cleared[at] {
      expect @has_air(at)  // Rule 3.
      @stations[at].is_promised_air = true
      @stations[at].dust = @blueprint.clear_time(at)
    }
  }
}

fn Factory.order_fan(edit self, at: Size, is_to_run: Bool, keeps_a_gate: Bool) {
  edit fan = @fans[at]
  if fan.is_ordered_on == is_to_run { return }
  fan.is_ordered_on = is_to_run
  is_in_gap = fan.starts.last() is some(start)
    and start >= @keeper_since
    and @blueprint.fans[at].is_too_soon(@clock - start)
  if is_to_run {
    expect not is_in_gap  // Rule 9.
    fan.starts.push(@clock)
  } else if is_in_gap {
    // Only a fault leaves a fan resting (rule 10).
    expect fan.has_been_broken or (not keeps_a_gate and @gates.any(gate => gate.has_been_broken))
  }
}

pub fn Factory.pass_a_tick(edit self) {
  @clock += tick
  for edit gate in @gates { gate.move() }
  for edit fan in @fans { fan.move() }
  for at in 0..@stations.size {
    has_air = @has_air(at)
    edit station = @stations[at]
    if station.is_promised_air { expect has_air }  // Rules 4 and 5.
    is_cutting = station.is_cleared and station.is_switched_on
    if is_cutting or (station.dust > 0s and not has_air) {
      station.dust = @blueprint.clear_time(at)
    } else {
      station.dust = max(station.dust - tick, 0s)
    }

    if station.dust == 0s { station.is_promised_air = false }
  }
}

fn Part.move(edit self) {
  if @health is :sound {
    @progress = (@progress + if @is_ordered_on { 1 } else { -1 }).clamp(0, @travel)
  }
}

pub fn Factory.has_air(self, machine: Size) -> Bool {
  var spare = 0
  for at, fan in @fans {
    if fan.is_on() { spare += @blueprint.fans[at].capacity }
  }

  for at, gate in @gates {
    if gate.progress > 0 { spare -= @blueprint.gates[at].flow }
  }

  spare >= 0 and @blueprint.is_path_swept(@gates.map(gate => gate.is_on()), machine)
}

// Could the machine have air as well as those that are `served`, by opening more of the good gates
// and running all the good fans? Those that are `to_be_shut` aren't opened, or counted for it.
pub fn Factory.has_room_for(
  self,
  machine: Size,
  served: [Size],
  is_good_gate: [Bool],
  is_good_fan: [Bool],
  to_be_shut: [Size],
) -> Bool {
  var capacity = 0
  for at, fan in @blueprint.fans {
    if is_good_fan[at] { capacity += fan.capacity }
  }

  @blueprint.has_choice(is_open => {
    var demand = 0
    for at, gate in @blueprint.gates {
      if is_open[at] and not is_good_gate[at] { return false }
      if is_open[at] and to_be_shut.has(at) and not @gates[at].sense().is_steadily_on() {
        return false
      }

      counts_until_closed = not served.is_empty() or not is_good_gate[at]
      if is_open[at] or (counts_until_closed and @gates[at].progress > 0) { demand += gate.flow }
    }

    demand <= capacity
      and @blueprint.is_path_swept(without(is_open, to_be_shut), machine)
      and served.all(other => @blueprint.is_path_swept(is_open, other))
  })
}

fn without(is_open: [Bool], gates: [Size]) -> List<Bool> {
  List.filled_by(is_open.size, at => is_open[at] and not gates.has(at))
}

// The open gates that the cleared machines could do without.
pub fn Factory.needless_gates(self) -> List<Text> {
  is_open = @gates.map(gate => gate.is_on())
  var names = List<Text>()
  for at, gate in @blueprint.gates {
    is_needed = any machine, station in @stations {
      station.is_cleared and not @blueprint.is_path_swept(without(is_open, [at]), machine)
    }

    if is_open[at] and not is_needed { names.push(gate.name) }
  }

  names
}

// Puts these gates and all the fans on at once, as if by hand.
pub fn Factory.start_up(edit self, is_open: [Bool]) {
  for at, edit gate in @gates {
    if is_open[at] {
      gate = Part { ..gate, progress: gate.travel, is_ordered_on: true }
    }
  }

  for edit fan in @fans {
    fan = Part { ..fan, progress: fan.travel, is_ordered_on: true }
  }
}

// Leaves just these machines switched on.
pub fn Factory.switch_on(edit self, names: Str) {
  for at, machine in @blueprint.machines() {
    @stations[at].is_switched_on = names.words().has(machine.name)
  }
}

pub fn Factory.set_health(edit self, name: Str, health: Health) {
  edit part = if @blueprint.gates.find_where(gate => gate.name == name) is some(at) {
    @gates[at]
  } else {
    @fans[@blueprint.fans.find_where(fan => fan.name == name) else panic("there's no such part")]
  }

  part.health = health
  if health is not :sound { part.has_been_broken = true }
  progress = match health {
    :sound | :jammed => part.progress
    :dead => 0
    :forced => part.travel
  }

  if progress == part.progress { return }
  part.progress = progress
  for at in 0..@stations.size {
    if not @can_count_on_air(at) { @stations[at].is_promised_air = false }
  }
}

// Would the machine have air at the worst moment, as the gates and fans carry out their orders?
fn Factory.can_count_on_air(self, machine: Size) -> Bool {
  var worst = copy self
  for edit gate in worst.gates {
    if not gate.is_in_place() { gate.progress = 1 }  // It draws air, and isn't open.
  }

  for edit fan in worst.fans {
    if not fan.is_ordered_on { fan.progress = 0 }
  }

  worst.has_air(machine)
}

// The gates and fans that aren't fully off, and then the machines that are cleared.
pub fn Factory.summary(self) -> Text {
  var names = List<Text>()
  for at, gate in @blueprint.gates {
    if @gates[at].progress > 0 { names.push(gate.name) }
  }

  for at, fan in @blueprint.fans {
    if @fans[at].progress > 0 { names.push(fan.name) }
  }

  for at, machine in @blueprint.machines() {
    if @stations[at].is_cleared { names.push("+{machine.name}") }
  }

  names.join(" ")
}

// ## Tests of the model itself

// The demo, with the saw and the planer cleared, and a fan to spare.
fn busy_floor() -> Factory {
  var floor = Factory(Blueprint.demo())
  floor.switch_on("saw planer")
  floor.start_up([true, false, true, true, false])
  floor.obey(floor.reading().lineup(), [true, false, true])
  floor
}

test "a part that dies only ends the promises that relied on it" {
  (part, promised) = each(
    ("main-end", [true, false, true]),
    ("small", [true, false, true]),
    ("east-end", [false, false, true]),
    ("large", [false, false, false]),
  )

  var floor = busy_floor()
  floor.set_health(part, :dead)
  expect floor.stations.map(station => station.is_promised_air) == promised
}

test "broken spells of clearing don't add up" {
  var floor = busy_floor()
  floor.switch_on("")
  for _ in 0..19 { floor.pass_a_tick() }
  expect floor.stations[0].dust == tick
  floor.set_health("large", :dead)
  floor.pass_a_tick()
  expect floor.stations[0].dust == 10s
}
