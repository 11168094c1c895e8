// Gates that stick, and fans that fail or come on by themselves.
import random
import ../blueprint { Blueprint, Duct, Fan, Gate }
import ../factory { tick }
import ../rig { Rig, running }

test "when a fan fails, the machine that came last waits, and gets its turn later" {
  var rig = running("planer")
  expect rig.work("planer saw", 10s) == "saw planer east-end large +saw +planer"
  rig.floor.set_health("large", :dead)
  expect not rig.run(tick).contains("+")
  expect rig.run(10s) == "planer east-end small +planer"
  expect rig.work("saw", 25s) == "saw east-end main-end small +saw"
}

test "a stuck extra gate is replaced, and used again once it's mended" {
  var rig = Rig(Blueprint.demo())
  rig.floor.set_health("east-end", :jammed)
  expect rig.work("planer", 20s) == "planer main-end small +planer"
  rig.floor.set_health("east-end", :sound)
  expect rig.run(1m) == "planer east-end small +planer"
}

test "a stuck gate is replaced even if the running fan can't supply both it and its stand-in" {
  var rig = Rig(Blueprint {
    ducts: [
      Duct { name: "east", into: none, min_flow: 10 },
      Duct { name: "west", into: none, min_flow: 8 },
    ],
    gates: [
      Gate.machine("saw", 10, clear_time: 10s),
      Gate.machine("drill", 5, duct: 1, clear_time: 10s),
      Gate.extra("stuck", 3, duct: 1),
      Gate.extra("stand-in", 4, duct: 1),
    ],
    fans: [Fan { name: "small", capacity: 20 }, Fan { name: "large", capacity: 30 }],
  })

  rig.floor.set_health("stuck", :jammed)
  expect rig.work("saw", 10s) == "saw small +saw"
  expect rig.work("saw drill", 25s) == "saw drill stand-in small +saw +drill"
}

test "a fan that takes over a minute to start can stand in for a dead one" {
  var rig = Rig(Blueprint { ..Blueprint.demo(), fan_time: 90s })
  rig.floor.fans[1].travel = 140  // The large fan takes 70 s.
  rig.floor.set_health("small", :dead)
  expect rig.work("planer", 3m) == "planer east-end large +planer"
}

test "a mended fan is used again, though an unused gate's sensor keeps flickering" {
  var rig = running("planer")
  rig.floor.set_health("large", :dead)
  expect rig.work("planer saw", 30s) == "planer east-end small +planer"
  rig.floor.set_health("large", :sound)
  for _ in 0..4 {
    rig.flicker("main-end")
    _ = rig.run(45s)
  }

  expect rig.floor.summary() == "saw planer east-end large +saw +planer"
}

test "a machine whose gate is stuck open can still run" {
  var rig = running("saw")
  rig.floor.set_health("saw", :jammed)
  expect rig.work("", 30s) == "saw"
  expect rig.work("saw", 10s) == "saw east-end main-end small +saw"
}

test "a gate opens for a fan that comes on by itself, and closes once it has stopped" {
  var rig = running("")
  rig.floor.set_health("large", :forced)
  expect rig.run(tick) == "main-end large"
  expect rig.run(3m) == "main-end large"
  expect rig.supervisor.status_of("fan large") == "stopping (FAILED: won't stop)"
  rig.floor.set_health("large", :sound)
  expect rig.run(10s) == ""
}

test "if the gate that opens for a stray fan sticks, the next one opens" {
  var rig = running("")
  rig.floor.set_health("main-end", :jammed)
  rig.floor.set_health("large", :forced)
  expect rig.run(15s) == "east-end large"
  expect rig.supervisor.status_of("gate main-end").ends_with("(STUCK: won't open)")
}

test "a machine's gates take over from the one that opened for a stray fan" {
  var rig = running("")
  rig.floor.set_health("large", :forced)
  expect rig.run(5s) == "main-end large"
  expect rig.work("planer", 10s) == "planer east-end small large +planer"
}

// ## Random plants

// A retry may borrow the spare air for a while, so it's enough to be cleared at some point.
fn Rig.expect_nobody_left_out(edit self, time: Duration, flickering: Str? = none) {
  var is_left_out = @floor.stations.map(station => station.is_switched_on)
  end = @now + time
  var next_flicker = @now
  while @now < end {
    if flickering is some(name) and @now >= next_flicker {
      @flicker(name)
      next_flicker += 30s
    }

    _ = @run(2s)
    for machine, station in @floor.stations {
      if is_left_out[machine] and (station.is_cleared or not @waits_needlessly(machine)) {
        is_left_out[machine] = false
      }
    }
  }

  expect not is_left_out.has(true)
}

test "gates and fans that stay broken don't keep a machine from air that it could have" (
  seed: u64,
) {
  var rng = random.new(seed)
  var rig = Rig(Blueprint.small(edit rng))
  rig.live_through_events(edit rng, true)
  _ = rig.run(5m)
  rig.expect_nobody_left_out(3m)
}

test "mended gates and fans come back into use, whichever part keeps flickering" (seed: u64) {
  var rng = random.new(seed)
  var rig = Rig(Blueprint.small(edit rng))
  parts = rig.floor.blueprint.part_names()
  for part in parts {
    if rng.below(3) == 0 { rig.floor.set_health(part, :dead) }
  }

  for machine in 0..rig.floor.stations.size { rig.switch(machine, true) }
  _ = rig.run(40s)
  rig.mend()
  rig.expect_nobody_left_out(4m, flickering: parts[rng.below(parts.size)])
}

test "whatever the plant's times, sound gates and fans get to stand in for broken ones" (
  seed: u64,
) {
  var rng = random.new(seed)
  var rig = Rig(Blueprint { ..Blueprint.small(edit rng), retry_time: 1s + 1s * rng.below(20) })

  // Sound parts take as long as the plant file allows them, or up to 2 s less.
  blueprint = rig.floor.blueprint
  for edit gate in rig.floor.gates {
    gate.travel = blueprint.gate_time.seconds() * 2 - rng.below(5)
  }

  for edit fan in rig.floor.fans { fan.travel = blueprint.fan_time.seconds() * 2 - rng.below(5) }
  for part in blueprint.part_names() {
    if rng.below(4) == 0 { rig.floor.set_health(part, :dead) }
  }

  for machine in 0..rig.floor.stations.size {
    rig.switch(machine, true)
    _ = rig.run(1s * rng.below(60))
  }

  rig.expect_nobody_left_out(8m)
}

test "whichever gates are dead, the best of the others opens for a stray fan" (seed: u64) {
  var rng = random.new(seed)
  var rig = Rig(Blueprint { ..Blueprint.small(edit rng), retry_time: 1s + 1s * rng.below(90) })
  blueprint = rig.floor.blueprint
  machine_count = blueprint.machines().size
  var extras = List<Gate>(), machines = List<Gate>()
  for at, gate in blueprint.gates {
    if rng.below(3) == 0 {
      rig.floor.set_health(gate.name, :dead)
    } else if at < machine_count {
      machines.push(gate)
    } else {
      extras.push(gate)
    }
  }

  fan = blueprint.fans[rng.below(blueprint.fans.size)].name
  rig.floor.set_health(fan, :forced)
  sound = if extras.is_empty() { machines } else { extras }
  expected = if sound.min_by(gate => -gate.flow) is some(best) { "{best.name} {fan}" } else { fan }
  dead_count = rig.floor.gates.count(gate => gate.health is :dead)
  expect rig.run(tick + (blueprint.gate_time + tick) * dead_count) == expected
  for _ in 0..60 { expect rig.run(2s) == expected }

  rig.floor.set_health(fan, :sound)
  expect rig.run(10s) == ""
}

// Busy days seldom leave the keeper alone with one fault, just as it's changing over.
test "whichever gate or fan is jammed, machines that start in turn get air or a reason" (
  seed: u64,
) {
  var rng = random.new(seed)
  blueprint = Blueprint.small(edit rng)
  for part in blueprint.part_names() {
    var rig = Rig(blueprint)
    rig.floor.set_health(part, :jammed)
    for machine in 0..rig.floor.stations.size {
      rig.switch(machine, true)
      _ = rig.run(8s)
    }

    _ = rig.run(80s)
  }
}
