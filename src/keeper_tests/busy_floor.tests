// Machines keep being switched while slow gates are still moving.
import random
import ../blueprint { Blueprint, Fan, Gate }
import ../factory { tick }
import ../rig { Rig }

// These machines and then m1 to m<count>, with gates that take 5 s to move, and fans 1.5 s.
fn with_slow_gates(machines: [Gate], count: Int, fans: [Fan], patience: Duration = 2m) -> Rig {
  numbered = List.filled_by(count, at => Gate.machine("m{at + 1}"))
  var rig = Rig(Blueprint { ..Blueprint.one_duct(copy machines + numbered, fans), patience })
  rig.floor.set_travel(gates: 5s, fans: 1500ms)
  rig
}

// Switches on m<first> to m40, one every 4 s, and expects each to be cleared within 15 s.
fn Rig.start_a_shift(edit self, first: Int, check: fn(Rig, Duration)) {
  began = @now
  while @now - began < 3m {
    for number in first..=40 {
      since = @now - began - 4s * (number - first)
      if since == 0s { @switch(@machine("m{number}"), true) }
      if since >= 15s { expect @is_cleared("m{number}") }
    }

    _ = @run(tick)
    check(self, @now - began)
  }
}

fn two_large_fans() -> List<Fan> {
  [Fan { name: "a", capacity: 100_000 }, Fan { name: "b", capacity: 100_000 }]
}

test "a spare fan starts while other machines keep being switched on" {
  var rig = with_slow_gates([], 40, two_large_fans())
  expect rig.work("m1", 10s) == "m1 a +m1"
  rig.floor.set_health("a", :dead)
  rig.start_a_shift(2, (seen, time) => {
    if time >= 15s { expect seen.is_cleared("m1") }
  })
}

test "at the start of a shift, no machine waits for all the later ones" {
  var rig = with_slow_gates([], 40, two_large_fans())
  rig.start_a_shift(1, (_, _) => {})
  expect rig.start_counts() == [1, 0]
}

test "a machine whose fan is at speed doesn't wait for the fans of later ones" {
  var rig =
    with_slow_gates([], 40, List.filled_by(40, at => Fan { name: "fan{at}", capacity: 1000 }))
  rig.floor.set_travel(gates: 5s, fans: 6s)
  expect rig.work("m1", 20s) == "m1 fan0 +m1"
  rig.start_a_shift(2, (_, _) => {})
}

test "a mended fan that a machine needs is retried while others keep being switched" {
  fans = [Fan { name: "small", capacity: 45_000 }, Fan { name: "large", capacity: 100_000 }]
  var rig = with_slow_gates([Gate.machine("planer", 50_000)], 40, fans, patience: 1h)
  is_shift_starting = each(true, false)
  if not is_shift_starting {
    for number in 2..=40 { rig.switch(rig.machine("m{number}"), true) }
  }

  rig.switch(rig.machine("m1"), true)
  rig.floor.set_health("large", :dead)
  _ = rig.run(10s)
  rig.switch(rig.machine("planer"), true)
  _ = rig.run(25s)
  rig.floor.set_health("large", :sound)

  // The retry is due a minute after the fan failed, and may wait 85 s more for a lull.
  for number in 2..=40 {
    rig.switch(rig.machine("m{number}"), is_shift_starting)
    _ = rig.run(4s)
  }

  expect rig.is_cleared("planer")
}

test "a machine that's too large for the fans keeps nobody waiting while gates close" {
  var fans: List<Fan> = [Fan { name: "fan", capacity: 40_000 }]
  has_dead_fan = each(false, true)
  if has_dead_fan { fans.push(Fan { name: "dead", capacity: 60_000 }) }
  var rig = with_slow_gates([Gate.machine("planer", 50_000), Gate.machine("saw")], 30, fans)
  if has_dead_fan { rig.floor.set_health("dead", :dead) }
  for number in 1..=30 { rig.switch(rig.machine("m{number}"), true) }
  expect rig.run(10s).count("+") == 30
  rig.switch(rig.machine("planer"), true)
  _ = rig.run(30s)
  rig.switch(rig.machine("planer"), false)

  began = rig.now
  while rig.now - began < 2m {
    for number in 1..=29 {
      if rig.now - began == 4s * (number - 1) { rig.switch(rig.machine("m{number}"), false) }
    }

    if rig.now - began == 5s { rig.switch(rig.machine("saw"), true) }
    _ = rig.run(tick)
    expect not rig.status("saw").contains("too little air")
    if rig.now - began >= 20s { expect rig.status("saw") == "cleared to run" }
  }
}

test "an idle, marked machine's gate closes while others keep being switched on" {
  sander = Gate.machine("sander", shut_when_idle: true)
  var rig = with_slow_gates([sander], 40, [Fan { name: "fan", capacity: 100_000 }])
  expect rig.work("sander m1", 10s) == "sander m1 fan +sander +m1"
  rig.switch(rig.machine("sander"), false)
  rig.start_a_shift(2, (seen, time) => {
    expect seen.is_cleared("m1") and (seen.status("sander") == "idle") == (time > 2s)
    if time >= 12s { expect not seen.floor.gates[0].is_ordered_on }
  })
}

// A busy plant, and how long its gates and its fans take to move.
fn draw_busy_floor(blueprint: Blueprint, edit rng: random.Rng) -> (Rig, Duration, Duration) {
  var rig = Rig(blueprint)
  (gates, fans) = (1s + tick * rng.below(18), 1s + tick * rng.below(30))
  rig.floor.set_travel(gates, fans)
  (rig, gates, fans)
}

// Runs for a poll. About once in every `beat`, one of the machines from `first` on is switched.
fn Rig.bustle(edit self, edit rng: random.Rng, beat: Duration, first: Size, to_on: Bool) {
  if rng.below(beat.ms()) < tick.ms()
      and @floor.stations[first..].find_where(each => each.is_switched_on != to_on) is some(at) {
    @switch(first + at, to_on)
  }

  _ = @run(tick)
}

type Start = from_rest | after_a_trip | beside_others

test "whoever is switched on afterward, the first machine gets air about as soon" (
  seed: u64,
  start: Start,
) {
  var rng = random.new(seed)
  var (rig, travel, _) = draw_busy_floor(Blueprint.busy(edit rng), edit rng)
  earlier = 1 + rng.below(4)
  for at in 1..earlier { rig.switch(at, true) }
  if start is :beside_others { _ = rig.run(30s) }
  rig.switch(0, true)
  if start is :after_a_trip {
    _ = rig.run(30s)
    fan = rig.floor.fans.find_where(each => each.is_on()) else return
    rig.floor.set_health(rig.plant.fans[fan].name, :dead)
  }

  _ = rig.run(tick)
  var quiet = copy rig
  while not quiet.floor.stations[0].is_cleared {
    if not quiet.status("machine0").ends_with("getting ready") { return }
    _ = quiet.run(tick)
  }

  // A newcomer's gate may take the place of an extra gate, which then has to close.
  has_extras = rig.floor.blueprint.ducts.any(duct => duct.min_flow > 500)
  deadline = quiet.now + if has_extras { travel * 2 } else { 0s }
  while not rig.floor.stations[0].is_cleared {
    expect rig.now < deadline
    rig.bustle(edit rng, travel / 3, earlier, to_on: true)
  }
}

test "a machine that the usable fans can't supply makes no difference to the others" (
  seed: u64,
  has_dead_fan: Bool,
) {
  var rng = random.new(seed)
  var drawn = Blueprint { ..Blueprint.busy(edit rng), retry_time: 1h }
  drawn.gates[0].flow = drawn.fans.sum(fan => fan.capacity) + 1 + rng.below(1000)
  drawn.gates[0].shut_when_idle = true  // So that it's never an extra gate.
  if has_dead_fan { drawn.fans.push(Fan { name: "dead", capacity: 1_000_000 }) }
  var (without, _, _) = draw_busy_floor(drawn, edit rng)
  if has_dead_fan {
    // It's seen running, and then trips.
    without.floor.set_health("dead", :forced)
    without.floor.fans[drawn.fans.size - 1].is_ordered_on = true
    _ = without.run(tick, are_orders_lost: true)
    without.floor.set_health("dead", :dead)
    _ = without.run(30s)
  }

  // It's switched on, and later off, in just one of two plants that are otherwise alike.
  var with_it = copy without
  with_it.switch(0, true)
  for poll in 0..200 {
    if poll == 100 { with_it.switch(0, false) }
    if rng.below(3) == 0 {
      machine = 1 + rng.below(23)
      without.toggle(machine)
      with_it.toggle(machine)
    }

    expect with_it.run(tick) == without.run(tick)
    for at in 1..24 {
      expect with_it.status("machine{at}") == without.status("machine{at}")
    }
  }
}

// Some machines have air, and the other gates would be enough for them.
fn Rig.can_do_without_marked_gates(self) -> Bool {
  to_be_shut = @supervisor.gates_to_be_shut(@floor)
  usable = List.filled_by(@floor.gates.size, at => not to_be_shut.has(at))
  served = @supervisor.served(@floor)
  not served.is_empty() and served.all(machine => @floor.blueprint.is_path_swept(usable, machine))
}

fn expect_marked_gates_to_close(seed: u64) {
  var rng = random.new(seed)
  var drawn = Blueprint.busy(edit rng)
  drawn.mark_machines(edit rng)

  // The fans can supply every gate, but may have to be started to do so.
  for edit fan in drawn.fans {
    fan.capacity = drawn.gates.sum(gate => gate.flow).ceil_div(drawn.fans.size)
  }

  var (rig, travel, fan_time) = draw_busy_floor(drawn, edit rng)

  // It may wait for the gates that were opening already, and for a stand-in and its fan.
  stand_in_time = if drawn.ducts.any(duct => duct.min_flow > 500) {
    fan_time + travel + 1s
  } else {
    0s
  }

  var open_for = List.filled(24, 0s), waited_for = List.filled(24, 0s)
  odds = 1 + rng.below(6)
  for _ in 0..240 {
    if rng.below(odds) == 0 { rig.toggle(rng.below(24)) }

    _ = rig.run(tick)
    needless = if rig.can_do_without_marked_gates() {
      rig.supervisor.gates_to_be_shut(rig.floor)
    } else {
      []
    }

    for at in 0..24 {
      is_open = rig.floor.gates[at].is_ordered_on
      open_for[at] = if is_open and needless.has(at) { open_for[at] + tick } else { 0s }
      expect open_for[at] <= travel + tick + stand_in_time

      // While the fan is at speed, a newcomer waits for one gate's travel at most before its own
      // opens.
      is_put_off = not is_open
        and rig.status("machine{at}").ends_with("getting ready")
        and rig.floor.fans.all(fan => fan.is_on())
      waited_for[at] = if is_put_off { waited_for[at] + tick } else { 0s }
      if drawn.fans.size == 1 { expect waited_for[at] <= travel + tick }
    }
  }
}

test "however busy the floor, marked gates close in time, and newcomers still get their turn" (
  seed: u64,
) {
  expect_marked_gates_to_close(seed)
}
