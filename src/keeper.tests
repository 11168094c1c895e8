import random
import ./blueprint { Blueprint, Duct, Fan, Gate }
import ./factory { Factory, Health, Part, tick }
import ./planner { SetAside }
import ./readings { Device }
import ./rig { Rig, has_room_for }

// The demo, some time after these machines were switched on.
fn running(machines: Str) -> Rig {
  var rig = Rig(Blueprint.demo())
  _ = rig.work(machines, 10s)
  rig
}

test "a machine gets air when it starts, and keeps it for its clearing time after it stops" {
  var rig = running("saw")
  expect rig.floor.summary() == "saw east-end main-end small +saw"
  expect rig.work("", 10s) == "saw east-end main-end small"
  expect rig.run(5s) == ""
}

test "extra gates give way to machines, and come back afterward" {
  var rig = running("saw")
  expect rig.work("saw sander planer", 10s) == "saw sander planer large +saw +sander +planer"
  expect rig.work("planer", 30s) == "planer east-end small +planer"
}

test "an extra gate that another has made needless doesn't keep a machine waiting" {
  var rig = Rig(Blueprint {
    ducts: [
      Duct { name: "main", into: none, min_flow: 2700 },
      Duct { name: "east", into: 0, min_flow: 1000 },
    ],
    gates: [
      Gate.machine("saw", 800, duct: 1, clear_time: 10s),
      Gate.machine("drill", 1000, clear_time: 10s),
      Gate.extra("narrow", 300, duct: 1),
      Gate.extra("wide", 2000, duct: 1),
    ],
    fans: [Fan { name: "fan", capacity: 4000 }],
  })

  _ = rig.work("saw", 10s)
  expect rig.work("saw drill", 10s) == "saw drill wide fan +saw +drill"
}

test "when a fan fails, the machine that came last waits, and gets its turn later" {
  var rig = running("planer")
  expect rig.work("planer saw", 10s) == "saw planer east-end large +saw +planer"
  rig.floor.set_health("large", :dead)
  expect not rig.run(tick).contains("+")
  expect rig.run(10s) == "planer east-end small +planer"
  expect rig.work("saw", 25s) == "saw east-end main-end small +saw"
}

test "when there's air for just one machine, they take turns in the order that they came" {
  var rig = Rig(Blueprint {
    ducts: [Duct { name: "main", into: none, min_flow: 10 }],
    gates: ["a", "b", "c", "d"].map(name => Gate.machine(name, 10, clear_time: 1s)),
    fans: [Fan { name: "fan", capacity: 10 }],
  })

  order = each(["a", "b", "c", "d"], ["d", "c", "b", "a"], ["b", "d", "a", "c"])
  pause = each(5s, 5s + tick)
  for count in 1..=order.size { _ = rig.work(order[..count].join(" "), pause) }

  for turn, name in order {
    expect rig.work(order[turn..].join(" "), 15s) == "{name} fan +{name}"
  }
}

test "a stuck extra gate is replaced, and used again once it's mended" {
  var rig = Rig(Blueprint.demo())
  rig.floor.set_health("east-end", :jammed)
  expect rig.work("planer", 20s) == "planer main-end small +planer"
  rig.floor.set_health("east-end", :sound)
  expect rig.run(1m) == "planer east-end small +planer"
}

test "a stuck gate is replaced even if the running fan can't supply both it and its stand-in" {
  var rig = Rig(Blueprint {
    ducts: [
      Duct { name: "east", into: none, min_flow: 10 },
      Duct { name: "west", into: none, min_flow: 8 },
    ],
    gates: [
      Gate.machine("saw", 10, clear_time: 10s),
      Gate.machine("drill", 5, duct: 1, clear_time: 10s),
      Gate.extra("stuck", 3, duct: 1),
      Gate.extra("stand-in", 4, duct: 1),
    ],
    fans: [Fan { name: "small", capacity: 20 }, Fan { name: "large", capacity: 30 }],
  })

  rig.floor.set_health("stuck", :jammed)
  expect rig.work("saw", 10s) == "saw small +saw"
  expect rig.work("saw drill", 25s) == "saw drill stand-in small +saw +drill"
}

test "a fan that takes over a minute to start can stand in for a dead one" {
  var rig = Rig(Blueprint { ..Blueprint.demo(), fan_time: 90s })
  rig.floor.fans[1].travel = 140  // The large fan takes 70 s.
  rig.floor.set_health("small", :dead)
  expect rig.work("planer", 3m) == "planer east-end large +planer"
}

test "a mended fan is used again, though an unused gate's sensor keeps flickering" {
  var rig = running("planer")
  rig.floor.set_health("large", :dead)
  expect rig.work("planer saw", 30s) == "planer east-end small +planer"
  rig.floor.set_health("large", :sound)
  for _ in 0..4 {
    rig.flicker("main-end")
    _ = rig.run(45s)
  }

  expect rig.floor.summary() == "saw planer east-end large +saw +planer"
}

test "a machine whose gate is stuck open can still run" {
  var rig = running("saw")
  rig.floor.set_health("saw", :jammed)
  expect rig.work("", 30s) == "saw"
  expect rig.work("saw", 10s) == "saw east-end main-end small +saw"
}

test "a gate opens for a fan that comes on by itself, and closes once it has stopped" {
  var rig = running("")
  rig.floor.set_health("large", :forced)
  expect rig.run(tick) == "main-end large"
  expect rig.run(3m) == "main-end large"
  expect rig.supervisor.status_of("fan large") == "stopping (FAILED: won't stop)"
  rig.floor.set_health("large", :sound)
  expect rig.run(10s) == ""
}

test "if the gate that opens for a stray fan sticks, the next one opens" {
  var rig = running("")
  rig.floor.set_health("main-end", :jammed)
  rig.floor.set_health("large", :forced)
  expect rig.run(15s) == "east-end large"
  expect rig.supervisor.status_of("gate main-end").ends_with("(STUCK: won't open)")
}

test "a machine's gates take over from the one that opened for a stray fan" {
  var rig = running("")
  rig.floor.set_health("large", :forced)
  expect rig.run(5s) == "main-end large"
  expect rig.work("planer", 10s) == "planer east-end small large +planer"
}

test "clearing starts over if the air fails" {
  var rig = running("saw")
  _ = rig.work("", 8s)
  rig.floor.set_health("small", :dead)
  expect rig.run(12s) == "saw east-end main-end large"
  expect rig.run(10s) == ""
}

test "a new keeper carries on, and clears the ducts of a machine that has just stopped" {
  var rig = running("saw planer")
  rig.switch(rig.machine("saw"), false)
  rig.restart()
  expect rig.run(10s - tick) == "saw planer east-end large +planer"
  expect rig.run(10s) == "planer east-end small +planer"
}

test "time without readings doesn't count as clearing" {
  var rig = running("saw")
  _ = rig.work("", 1s)
  rig.now += 1m
  expect rig.run(10s) == "saw east-end main-end small"
}

// The saw's gate and the six narrow ones draw exactly the duct's minimum.
fn sixteen_extra_gates(capacity: Int) -> Rig {
  extras = List.filled_by(16, at => Gate.extra("extra{at}", if at < 10 { 700 } else { 500 }))

  Rig(Blueprint {
    ducts: [Duct { name: "main", into: none, min_flow: 4000 }],
    gates: [Gate.machine("saw", 1000)] + extras,
    fans: [Fan { name: "fan", capacity }],
  })
}

test "fans that are large enough aren't blamed when the search gives up" {
  (capacity, status) = each(
    (3900, "must wait: the fans have too little air to spare"),
    (4050, "must wait: no choice of gates was found"),
    (4100, "cleared to run"),
  )

  var rig = sixteen_extra_gates(capacity)
  _ = rig.work("saw", 10s)
  expect rig.supervisor.status_of("machine saw") == status
}

// ## Holding air

// The fan can supply the drill and the saw together, or the planer alone.
fn workshop() -> Blueprint {
  Blueprint {
    ducts: [Duct { name: "main", into: none, min_flow: 800 }],
    gates: [Gate.machine("drill", 1000), Gate.machine("saw", 1000), Gate.machine("planer", 2500)],
    fans: [Fan { name: "fan", capacity: 3000 }],
    patience: 10s,
  }
}

test "two small machines that take turns don't keep a large one waiting all day" {
  var rig = Rig(Blueprint { ..workshop(), patience: 2m })
  _ = rig.work("drill", 5s)
  for _ in 0..9 {
    for machines in ["drill saw", "saw", "drill saw", "drill"] {
      _ = rig.work("planer {machines}", 5s)
    }
  }

  expect rig.floor.summary() == "planer fan +planer"
}

// The planer waits behind the drill, the saw passes it, and then the drill stops and starts again.
fn drill_starts_again(blueprint: Blueprint = workshop()) -> Rig {
  var rig = Rig(blueprint)
  expect rig.work("drill", 5s) == "drill fan +drill"
  _ = rig.work("drill planer", 15s)
  expect rig.work("drill planer saw", 3s) == "drill saw fan +drill +saw"
  expect rig.work("planer saw", 5s) == "saw fan +saw"
  _ = rig.work("drill planer saw", 3s)
  rig
}

test "air is held for a machine once no earlier one is in its way" {
  var rig = drill_starts_again()
  expect rig.status("drill") == "must wait: air is being held for planer"
  expect rig.work("drill planer", 2s) == "saw fan"
  expect rig.run(5s) == "planer fan +planer"
  expect rig.status("drill") == "must wait: the fans have too little air to spare"
}

test "a hold ends when its machine is switched off" {
  var rig = drill_starts_again()
  expect rig.work("drill saw", 3s) == "drill saw fan +drill +saw"
}

test "no air is held for a machine that's too large for the fans, or that's still patient" {
  (flow, patience) = each((3500, 10s), (2500, 600s))
  var blueprint = Blueprint { ..workshop(), patience }
  blueprint.gates[2].flow = flow
  expect drill_starts_again(blueprint).status("drill") == "cleared to run"
}

test "no air is held for a machine whose gate is stuck" {
  var rig = Rig(workshop())
  rig.floor.set_health("planer", :jammed)
  _ = rig.work("planer", 15s)
  _ = rig.work("planer saw", 5s)
  expect rig.work("planer saw drill", 3s) == "drill saw fan +drill +saw"
}

// The planer has waited for this long, behind a saw that was switched on later.
fn planer_has_waited(time: Duration) -> Rig {
  var rig = Rig(workshop())
  _ = rig.work("drill", 5s)
  _ = rig.work("drill planer", tick)
  _ = rig.work("drill planer saw", 2s)
  _ = rig.work("planer saw", time - 2s - tick)
  rig
}

test "a hold begins after exactly the plant's patience, and a break starts that over" {
  (time, has_break, is_held) =
    each((10s - tick, false, false), (10s, false, true), (20s, true, false))
  var rig = planer_has_waited(time)
  if has_break { _ = rig.work("saw", tick) }
  expect rig.work("drill planer saw", 3s).contains("+drill") == not is_held
}

test "a gap between readings doesn't end a hold" {
  var rig = drill_starts_again()
  rig.now += 1m
  expect rig.run(5s) == "saw fan +saw"
}

test "a held-back machine's dust waits too" {
  var rig = drill_starts_again()
  expect rig.work("planer saw", 5s) == "saw fan +saw"
  expect rig.status("drill")
    == "stopped, and its ducts are waiting to be cleared: air is being held for planer"
}

test "a machine that's switched on while its ducts are being cleared is cleared, despite a hold" {
  var rig = drill_starts_again()
  _ = rig.work("drill planer", 1s)
  expect rig.work("drill planer saw", tick) == "saw fan +saw"
}

test "an earlier machine's extra gate is in the way, unless a smaller one will replace it" {
  (end_flow, status) =
    each((500, "must wait: air is being held for planer"), (600, "cleared to run"))
  var rig = Rig(Blueprint {
    ducts: [
      Duct { name: "east", into: none, min_flow: 1000 },
      Duct { name: "west", into: none, min_flow: 100 },
    ],
    gates: [
      Gate.machine("drill", 500),
      Gate.machine("planer", 2000, duct: 1),
      Gate.machine("saw", 1000),
      Gate.machine("sander", 1200, duct: 1),
      Gate.machine("lathe", 100, duct: 1),
      Gate.extra("end", end_flow),
    ],
    fans: [Fan { name: "fan", capacity: 3000 }],
    patience: 10s,
  })

  // The drill will need the saw's gate until the sander's has closed, and can then have the end
  // one.
  rig.floor.start_up([true, false, true, true, false, false])
  expect rig.work("drill planer saw sander", 20s) == "drill saw sander fan +drill +saw +sander"
  _ = rig.work("drill planer saw sander lathe", 3s)
  expect rig.status("lathe") == status
}

test "a held-back machine doesn't get air by serving as an extra gate" {
  var rig = Rig(Blueprint {
    ducts: [Duct { name: "main", into: none, min_flow: 1500 }],
    gates: [
      Gate.machine("sander", 1500),
      Gate.machine("planer", 2500),
      Gate.machine("drill", 750),
      Gate.machine("saw", 800),
      Gate.machine("lathe", 700),
    ],
    fans: [Fan { name: "fan", capacity: 3050 }],
    patience: 10s,
  })

  _ = rig.work("sander", 5s)
  _ = rig.work("sander planer drill saw", 10s)
  expect rig.work("planer drill saw", 5s) == "drill saw fan +drill +saw"

  // The saw needs a second gate, and the lathe's would fit best.
  expect rig.work("planer saw lathe", 10s) == "drill saw fan +saw"
  expect rig.status("lathe") == "must wait: air is being held for planer"
  expect rig.work("planer lathe", 10s) == "planer fan +planer"
}

test "a held-back machine's gate does open if the held machine can't do without it" {
  var blueprint = workshop()
  blueprint.ducts.push(Duct { name: "east", into: 0, min_flow: 2900 })
  blueprint.gates[2].duct = 1
  blueprint.add_machine(Gate.machine("lathe", 400, duct: 1))
  var rig = drill_starts_again(blueprint)
  expect rig.work("planer saw lathe", 5s) == "saw fan +saw"
  expect rig.work("planer lathe", 10s) == "planer lathe fan +planer +lathe"
}

// A sander and then the planer wait behind the drill, which stops once the saw has passed them.
fn two_large_machines(sander_flow: Int, patience: Duration = 10s) -> Rig {
  var blueprint = Blueprint { ..workshop(), patience }
  blueprint.add_machine(Gate.machine("sander", sander_flow))
  blueprint.add_machine(Gate.machine("lathe", 800))
  var rig = Rig(blueprint)
  for machines in ["drill", "drill sander", "drill sander planer", "drill sander planer saw"] {
    _ = rig.work(machines, 5s)
  }

  _ = rig.work("sander planer saw", 5s)
  rig
}

test "the board names the earliest machine that air is held for" {
  (sander_flow, held) = each((2500, "sander"), (3500, "planer"))
  var rig = two_large_machines(sander_flow)
  _ = rig.work("sander planer saw drill", 3s)
  expect rig.status("drill") == "must wait: air is being held for {held}"
}

test "an earlier machine that would be let in first is in the way" {
  var rig = two_large_machines(2500, patience: 25s)

  // The sander's patience starts over, so the planer's ends first.
  _ = rig.work("planer saw", tick)
  _ = rig.work("sander planer saw", 12s)
  _ = rig.work("sander planer saw drill", 3s)
  expect rig.status("drill") == "cleared to run"
}

test "an earlier machine that keeps being switched off and on doesn't keep ending a hold" {
  var rig = two_large_machines(2500)
  for machines in ["planer", "sander planer", "planer", "sander planer"] {
    _ = rig.work("{machines} saw drill", 3s)
    expect rig.status("drill") == "must wait: air is being held for planer"
  }
}

test "a hold goes on while an earlier machine's dust has its turn" {
  var rig = two_large_machines(2100)  // The lathe would fit beside the sander.
  expect rig.work("planer lathe", 15s) == "planer fan +planer"
}

// ## Failed fans come last

// The plant has come to rest, and these fans are dead, marked and due for another try.
fn with_dead_fans(blueprint: Blueprint, names: Str) -> Rig {
  var rig = Rig(blueprint)
  rig.floor.start_up(List.filled_by(blueprint.gates.size, at => at == 0))
  _ = rig.run(tick, are_orders_lost: true)
  for name in names.words() { rig.floor.set_health(name, :dead) }
  _ = rig.run(3m)
  for name in names.words() { expect rig.fan_status(name).ends_with("(FAILED: won't run)") }
  rig
}

test "a sound fan starts at once, and a failed one is only tried once the machine is cleared" {
  var rig = Rig(each(Blueprint.two_fans(), Blueprint.spared_fans()))
  rig.floor.set_health("small", :dead)
  expect rig.work("saw", 10s) == "saw large +saw"
  expect rig.work("", 70s) == ""

  _ = rig.work("saw", 1s + tick)
  expect rig.floor.reading().lineup().fans == [false, true]
  expect rig.run(2s) == "saw large"
  expect rig.fan_status("small") == "stopped (FAILED: won't run)"

  var is_tried = false
  for _ in 0..130 {
    expect rig.run(tick) == "saw large +saw"
    if rig.fan_status("small") == "starting (FAILED: won't run)" { is_tried = true }
  }

  expect is_tried
  rig.floor.set_health("small", :sound)
  expect rig.run(2m) == "saw small +saw"
}

test "a machine doesn't wait for a failed fan that only another one needs" {
  var blueprint = Blueprint { ..Blueprint.two_fans(), fan_time: 20s }
  blueprint.gates[1].flow = 4000
  var rig = with_dead_fans(blueprint, "large")
  _ = rig.work("planer", each(0s, tick, 5s))
  expect rig.work("planer saw", 5s) == "saw small +saw"
  expect rig.fan_status("large") == "starting (FAILED: won't run)"
  rig.floor.set_health("large", :sound)
  expect rig.run(10s) == "saw planer large +saw +planer"
}

test "a machine stops waiting for a failed fan once the sound one has room" {
  var blueprint = Blueprint { ..Blueprint.two_fans(), fan_time: 20s }
  blueprint.add_machine(Gate.machine("drill", 500))
  blueprint.ducts[0].min_flow = 500
  var rig = with_dead_fans(blueprint, "large")
  _ = rig.work("drill saw", 10s)
  _ = rig.work("drill saw planer", 2s)
  expect rig.work("drill planer", 6s) == "planer drill small +planer +drill"
  expect rig.fan_status("large") == "starting (FAILED: won't run)"
}

test "air is still held for a machine whose failed fan is being retried" {
  var blueprint = Blueprint { ..Blueprint.two_fans(), fan_time: 20s, patience: 2s }
  blueprint.gates[1].flow = 4000
  var rig = with_dead_fans(blueprint, "large")
  _ = rig.work("planer", 5s)
  _ = rig.work("planer saw", 5s)
  expect rig.status("saw") == "must wait: air is being held for planer"
}

test "with no hold, nobody waits for a failed fan while the sound ones have room" (seed: u64) {
  expect_no_wait_for_dead_fans(seed)
}

test "nobody waits behind a change of extra gates that needs a failed fan" {
  expect_no_wait_for_dead_fans(1515)
}

test "nobody waits for a failed fan to supply old gates that could be changed" {
  expect_no_wait_for_dead_fans(50)
}

fn expect_no_wait_for_dead_fans(seed: u64) {
  var rng = random.new(seed)
  drawn = Blueprint {
    ..Blueprint.small(edit rng),
    fan_time: 1m,
    patience: 1h,
    retry_time: 1s + 1s * rng.below(9),
  }

  var dead = List<Text>()
  for fan in drawn.fans {
    if rng.below(2) == 0 { dead.push(fan.name) }
  }

  var rig = with_dead_fans(drawn, dead.join(" "))
  var left_out_for = List.filled(drawn.machines().size, 0s)
  for _ in 0..100 {
    if rng.below(4) == 0 { rig.toggle(rng.below(rig.floor.stations.size)) }

    _ = rig.run(2s)
    for at, station in rig.floor.stations {
      is_left_out = station.is_switched_on
        and not station.is_cleared
        and rig.supervisor.sees_room_for(rig.floor, at)
      left_out_for[at] = if is_left_out { left_out_for[at] + 2s } else { 0s }
      expect left_out_for[at] <= 16s  // That's a few changeovers, and a try takes a minute.
    }
  }
}

// ## Sparing the motors

// The saw has made a cut, and the small fan is running on.
fn after_a_cut() -> Rig {
  var rig = Rig(Blueprint.spared_fans())
  expect rig.work("saw", 5s) == "saw small +saw"
  expect rig.work("", 15s) == "saw small"
  rig
}

test "a fan runs on between cuts, with its gates open, until its gap has passed" {
  var rig = after_a_cut()
  expect rig.status("saw") == "idle" and rig.supervisor.status_of("gate saw") == "open"
  expect rig.fan_status("small") == "running on"
  expect rig.work("saw", tick) == "saw small +saw" and rig.fan_status("small") == "running"
  _ = rig.run(5s)

  // The gap is counted from the next reading.
  rig.switch(rig.machine("saw"), false)
  expect rig.run_until(rig.floor.fans[0].starts[0] + tick + 1m) == "saw small"
  expect rig.floor.fans[0].is_ordered_on
  expect rig.run(tick) == "saw small" and not rig.floor.fans[0].is_ordered_on
  expect rig.run(3s) == "" and rig.start_counts() == [1, 0]
}

test "a running-on fan's gates give way to another machine's, and no fan starts or stops" {
  var rig = after_a_cut()
  expect rig.work("planer", 3s) == "planer small +planer" and rig.start_counts() == [1, 0]
}

test "a running-on fan's gates don't let a machine past a hold" {
  var blueprint = workshop()
  blueprint.fans[0].starts_per_hour = 1
  var rig = drill_starts_again(blueprint)
  _ = rig.work("drill planer", 2s + tick * each(1..6))
  expect rig.status("saw") == "idle"
  for _ in 0..10 {
    expect not rig.work("drill planer saw", tick).contains("+saw")
  }

  expect rig.floor.summary() == "planer fan +planer"
}

test "a machine that finds air at a running-on fan's gates keeps it, and delays no hold" {
  var blueprint = workshop()
  blueprint.fans = [Fan { name: "fan", capacity: 3500, starts_per_hour: 1 }]
  var rig = Rig(blueprint)
  rig.floor.set_health("planer", :jammed)
  _ = rig.work("saw", 5s)
  _ = rig.work("planer", 72s)
  expect rig.keeper.queue.held_for == 2 and rig.supervisor.status_of("gate saw") == "open"

  expect rig.work("planer saw", tick) == "saw fan +saw"
  rig.mend()
  expect rig.run(2s + tick) == "saw planer fan +saw +planer"
}

test "a running-on fan's gates keep nobody waiting who would be served from rest" (
  seed: u64,
  has_marks: Bool,
) {
  var rng = random.new(seed)
  var drawn = if rng.below(2) == 0 {
    Blueprint.small(edit rng)
  } else {
    Blueprint.crowded(edit rng)
  }

  for edit fan in drawn.fans { fan.starts_per_hour = 1 }
  if has_marks { drawn.mark_machines(edit rng) }
  var rig = Rig(drawn)
  for _ in 0..8 {
    machine = rng.below(drawn.machines().size)
    _ = rig.work(drawn.gates[machine].name, tick)
    has_room = has_room_for(Factory(drawn), machine, rig.supervisor.gates_to_be_shut(rig.floor))

    // Earlier dust that was waiting for this machine's gate goes first.
    has_rival =
      drawn.gates[machine].shut_when_idle and rig.keeper.queue.served.any(other => other != machine)
    _ = rig.run(8s - tick)
    if has_rival {
      _ = rig.run(2m)
    } else {
      expect rig.floor.stations[machine].is_cleared == has_room
    }

    _ = rig.work("", 15s)
  }
}

test "a fan isn't running on while it carries the air for one that's starting" {
  var rig = Rig(Blueprint.spared_fans())
  _ = rig.work("planer", 5s)
  _ = rig.work("planer saw", 2s)
  expect rig.fan_status("small") == "running" and rig.fan_status("large") == "starting"
  _ = rig.run(3s)
  expect rig.fan_status("small") == "running on" and rig.fan_status("large") == "running"
}

test "short cuts beside the planer don't keep changing the fans, which change down afterward" {
  var rig = Rig(Blueprint.spared_fans())
  expect rig.work("planer", 5s + 1s * each(0..20)) == "planer small +planer"
  for cut in 0..15 {
    for second in 0..20 {
      seen = rig.work(if second < 12 { "planer" } else { "planer saw" }, 1s)
      expect seen.contains("+planer")
      if cut >= 9 { expect seen.contains("planer large +") }
    }
  }

  // The saw's clearing takes 2 s.
  expect rig.work("planer", 32s) == "planer large +planer" and rig.start_counts() == [1, 1]
  expect rig.run(tick) == "planer small large +planer"
  while not rig.floor.fans[0].is_on() {
    expect rig.run(tick) == "planer small large +planer" and rig.floor.fans[1].is_ordered_on
  }

  expect rig.run(tick).contains("+planer") and not rig.floor.fans[1].is_ordered_on
  expect rig.run(5s) == "planer small +planer" and rig.start_counts() == [2, 1]
}

test "a change down waits for both the delay and the running fan's gap" {
  (starts_per_hour, change_down, due) = each<(Int?, Duration, Duration)>(
    (60, 30s, 62s),
    (60, 0s, 62s),
    (360, 30s, 42s),
    (none, 30s, 42s),
    (none, 0s, 12s),
  )

  var blueprint = Blueprint { ..Blueprint.two_fans(), change_down }
  blueprint.fans[1].starts_per_hour = starts_per_hour
  var rig = Rig(blueprint)
  _ = rig.work("planer saw", 10s)
  expect rig.work("planer", 1m) == "planer small +planer" and rig.floor.fans[0].starts == [due]
}

test "a needless fan stops once its gap has passed, even if it's the usual choice" {
  var rig = Rig(Blueprint.spared_fans())
  _ = rig.work("planer", 50s)
  _ = rig.work("planer saw", 5s)
  _ = rig.work(each("planer", "planer saw"), 7s)
  expect rig.floor.reading().lineup().fans == [true, true]
  expect rig.run(tick).contains("+planer") and rig.floor.reading().lineup().fans == [false, true]
}

test "a fan isn't started if one that has to run on can do its share" {
  var blueprint = Blueprint.spared_fans()
  blueprint.fans.push(Fan { name: "tiny", capacity: 2000 })
  blueprint.gates[0].flow = 2500
  blueprint.gates[1].flow = 4500
  var rig = Rig(blueprint)
  _ = rig.work("saw", 5s)
  expect rig.work("saw planer", 10s) == "saw planer small large +saw +planer"
  expect rig.start_counts() == [1, 1, 0]
}

test "a fan that's started for more work stays on during another's gap" {
  blueprint = Blueprint.one_duct(
    [Gate.machine("saw", 2200), Gate.machine("planer", 1800)],
    [
      Fan { name: "small", capacity: 1900, starts_per_hour: 12 },
      Fan { name: "medium", capacity: 2700 },
      Fan { name: "large", capacity: 3300 },
    ],
  )

  var rig = Rig(Blueprint { ..blueprint, change_down: each(0s, 20s) })
  _ = rig.work("saw", 5s)
  _ = rig.work("saw planer", 5s)
  while rig.floor.clock < 6m + 5s { expect rig.run(tick).ends_with("+saw +planer") }
  expect rig.start_counts() == [1, 1, 1]
}

test "the fan that less work calls for stays on during another's gap" {
  var rig = Rig(
    Blueprint.one_duct(
      [Gate.machine("saw", 1500), Gate.machine("drill", 1500), Gate.machine("planer", 5000)],
      [
        Fan { name: "a", capacity: 2000, starts_per_hour: 30 },
        Fan { name: "b", capacity: 2000 },
        Fan { name: "large", capacity: 5000 },
      ],
    )
  )

  _ = rig.work("saw drill planer", 6s)
  while rig.floor.clock < 3m + 6s { expect rig.work("saw drill", tick).ends_with("+saw +drill") }
  expect rig.start_counts() == [1, 1, 1] and rig.floor.summary() == "saw drill large +saw +drill"
}

test "a fan that's running on is stopped if it fails, or if its gate falls shut" {
  var rig = after_a_cut()
  rig.floor.set_health(each("small", "saw"), :dead)
  _ = rig.run(tick)
  expect not rig.floor.fans[0].is_ordered_on and rig.run(10s) == ""
}

test "a gate that was ordered closed isn't counted on to stay open for a fan, even if it's stuck" {
  var rig = after_a_cut()
  rig.floor.set_health("planer", :forced)
  _ = rig.run(1s)
  rig.floor.set_health("saw", :dead)
  expect rig.run(5s) == "planer" and rig.fan_status("small") == "stopped (resting)"
}

test "a fan that was stopped within its gap rests until that has passed" {
  var rig = Rig(Blueprint.spared_fans(1))
  _ = rig.work("saw", 11s)
  rig.floor.set_health("saw", :dead)
  _ = rig.run(3s)
  rig.floor.set_health("saw", :sound)
  expect rig.run(10s) == "" and rig.fan_status("small") == "stopped (resting)"
  expect rig.status("saw") == "must wait: fan small is resting"

  // The saw's gate has to open first.
  expect rig.run_until(65s) == "saw small +saw" and rig.floor.fans[0].starts == [1s, 62s + tick]
}

// These fans have been started and then stopped, each this long after the one before.
fn with_resting_fans(blueprint: Blueprint, fans: [Size], apart: Duration = 0s) -> Rig {
  var rig = Rig(blueprint)
  rig.floor.set_health("saw", :dead)
  for fan in fans {
    rig.floor.fans[fan].is_ordered_on = true
    _ = rig.run(apart)
  }

  _ = rig.run(5s)
  rig.mend()
  rig
}

test "the board names the resting fan that's free soonest, or the first listed" {
  (apart, name) = each((0s, "small"), (1s, "large"))
  var rig = with_resting_fans(Blueprint.spared_fans(), [1, 0], apart)
  _ = rig.work("saw", 1s)
  expect rig.status("saw") == "must wait: fan {name} is resting"
  _ = rig.work("", 1s)
  expect rig.status("saw")
    == "stopped, and its ducts are waiting to be cleared: fan {name} is resting"
}

test "a resting fan isn't blamed for a machine that would wait anyway" {
  var rig = with_resting_fans(Blueprint.spared_fans(1), [0])
  _ = rig.work("saw planer", 1s)
  expect rig.status("saw") == "must wait: fan small is resting"
  expect rig.status("planer") == "must wait: the fans have too little air to spare"
}

test "no air is held for a machine that only waits for a resting fan" {
  var blueprint = workshop()
  blueprint.fans.push(Fan { name: "large", capacity: 5000, starts_per_hour: 1 })
  var rig = with_resting_fans(blueprint, [1])
  for machines in ["drill", "drill planer", "drill planer saw", "planer saw"] {
    _ = rig.work(machines, 10s)
  }

  expect rig.work("drill planer saw", 3s) == "drill saw fan +drill +saw"
  expect rig.status("planer") == "must wait: fan large is resting"
}

test "a dead fan's retries are a gap apart" {
  var rig = Rig(Blueprint.spared_fans(1))
  rig.floor.set_health("small", :dead)
  _ = rig.work("saw", 5m)
  expect rig.start_counts() == [5] and rig.fan_status("small") == "stopped (FAILED: won't run)"
  expect rig.status("saw") == "must wait: the fans have too little air to spare"
  rig.floor.set_health("small", :sound)
  expect rig.run(15s) == "saw small +saw" and rig.start_counts() == [6]
}

test "a new keeper counts a fan's gap from its first reading" {
  var rig = after_a_cut()
  rig.restart()
  _ = rig.run(1m - tick)
  expect rig.floor.fans[0].is_ordered_on and rig.fan_status("small") == "running on"
  _ = rig.run(tick)
  expect not rig.floor.fans[0].is_ordered_on
}

// Shows the keeper an open gate for the saw, and returns whether the small fan is to run.
fn Rig.see(
  edit self,
  after: Duration,
  revision: Int,
  are_orders_ours: Bool,
  is_fan_on: Bool = false,
) -> Bool {
  @now += after
  var reading = Reading { ..@floor.reading(), is_running: [true, false], revision, are_orders_ours }
  reading.gates[0] = Device { is_ordered_on: true, position: :on }
  if is_fan_on { reading.fans[0] = reading.gates[0] }
  @keeper.step(@plant, reading, @now).1.lineup.fans[0]
}

test "an order that wasn't accepted isn't a start, however long the keeper was cut off" {
  var rig = Rig(Blueprint.spared_fans(1))
  are_orders_ours = each(false, true)
  for after in [0s, tick, 10s, 10m] { expect rig.see(after, 7, are_orders_ours) }
}

test "a start still counts if another keeper may have undone it before the next reading" {
  var rig = Rig(Blueprint.spared_fans(1))
  expect rig.see(0s, 7, true)
  expect not rig.see(20s, 30, false)
  expect not rig.see(45s - tick, 31, true)
  expect rig.see(tick, 32, true)
}

test "after a break, a running fan's gap counts from now only if another keeper has had control" {
  (are_orders_ours, gap_left) = each((true, 45s), (false, 1m))
  var rig = Rig(Blueprint.spared_fans(1))
  expect rig.see(0s, 7, true)
  if each(false, true) { expect rig.see(5s, 8, true, is_fan_on: true) } else { rig.now += 5s }
  expect rig.see(15s, 9, are_orders_ours, is_fan_on: true)
  expect rig.keeper.fan_state(rig.plant, 0, rig.now).gap_left == gap_left
}

// ## Keeping an idle machine's gate shut

const too_slow = "must wait: duct main can't reach its minimum flow"

// There's no planer, and no extra gate.
fn saw_and_sander() -> Blueprint {
  var blueprint = Blueprint.marked_sander()
  blueprint.gates.truncate(2)
  blueprint
}

test "an idle machine's gate only serves as an extra gate if the machine isn't marked" {
  (is_marked, extra) = each((true, "end"), (false, "sander"))
  var blueprint = Blueprint.marked_sander()
  blueprint.gates[1].shut_when_idle = is_marked
  var rig = Rig(blueprint)
  expect rig.work("saw", 5s) == "saw {extra} fan +saw"
}

test "a marked machine gets air to run, and to have its ducts cleared" {
  var rig = Rig(Blueprint.marked_sander())
  expect rig.work("sander", 5s) == "sander end fan +sander"
  expect rig.work("", 2s) == "sander end fan" and rig.floor.gates[1].is_ordered_on
  expect rig.run(1s + tick) == "end fan" and rig.run(5s) == ""
}

test "a machine that needs a marked one's gate waits until that one is switched on" {
  var blueprint = saw_and_sander()
  blueprint.gates[0].shut_when_idle = each(false, true)
  var rig = Rig(blueprint)
  expect rig.work("saw", each(5s, 3m)) == "" and rig.status("saw") == too_slow
  expect rig.start_counts() == [0]
  expect rig.work("saw sander", 5s) == "saw sander fan +saw +sander"
}

test "another gate takes over from a marked machine's once it's idle" {
  var rig = Rig(Blueprint.marked_sander())
  expect rig.work("saw sander", 5s) == "saw sander fan +saw +sander"
  expect rig.work("saw", 2s) == "saw sander fan +saw"
  expect rig.run(3s) == "saw end fan +saw"
}

test "a marked machine's gate stays open for as long as another's air depends on it" {
  // The fan can't supply the sander's gate and the end one at once.
  var weak = Blueprint.marked_sander()
  weak.fans[0].capacity = 2000
  var rig = Rig(each(saw_and_sander(), weak))
  _ = rig.work("saw sander", 5s)
  expect rig.work("saw", 1m) == "saw sander fan +saw" and rig.status("sander") == "idle"
  expect rig.work("", 2s) == "saw sander fan" and rig.run(1s + tick) == "saw fan"
}

// The saw needs two more gates, so it can't do without both of the marked ones.
fn two_marked_machines() -> Blueprint {
  Blueprint {
    ducts: [
      Duct { name: "main", into: none, min_flow: 1500 },
      Duct { name: "west", into: none, min_flow: 500 },
    ],
    gates: [
      Gate.machine("saw", 400),
      Gate.machine("drill", 500),
      Gate.machine("sander", 600, shut_when_idle: true),
      Gate.machine("buffer", 600, shut_when_idle: true),
      Gate.machine("lathe", 500, duct: 1),
    ],
    fans: [Fan { name: "fan", capacity: 5000 }],
  }
}

test "only the marked gates that are needed stay open, and they keep nobody else waiting" {
  var rig = Rig(two_marked_machines())
  expect rig.work("saw sander buffer", 5s) == "saw sander buffer fan +saw +sander +buffer"
  expect rig.work("saw", 10s) == "saw drill buffer fan +saw"
  expect rig.work("saw lathe", 5s) == "saw drill buffer lathe fan +saw +lathe"
}

test "a newcomer can't count on a marked gate that's left open for another machine" {
  var blueprint = saw_and_sander()
  blueprint.add_machine(Gate.machine("drill", 100))
  var rig = Rig(blueprint)
  _ = rig.work("saw sander", 5s)
  _ = rig.work("saw", 5s)
  expect rig.work("saw drill", 5s) == "saw sander fan +saw" and rig.status("drill") == too_slow
}

test "an idle, marked machine's gate that's stuck open isn't counted on, or ordered open" {
  var rig = Rig(saw_and_sander())
  _ = rig.run(1s)
  rig.floor.set_health("sander", :forced)
  expect rig.work("saw", 5s) == "sander" and rig.status("saw") == too_slow
  expect not rig.floor.gates[1].is_ordered_on
}

test "a marked machine's gate closes while a fan runs on, and the others stay open" {
  var blueprint = Blueprint.marked_sander()
  blueprint.fans[0].starts_per_hour = 60
  var rig = Rig(blueprint)
  _ = rig.work("planer", 5s)
  expect rig.work("planer sander", 10s) == "sander planer fan +sander +planer"
  expect rig.work("", 2s) == "sander planer fan" and rig.floor.gates[1].is_ordered_on
  expect rig.run(1s + tick) == "planer fan" and rig.fan_status("fan") == "running on"
}

test "another gate opens for a fan that's running on, if only a marked machine's was open" {
  var blueprint = Blueprint.marked_sander()
  blueprint.ducts[0].min_flow = 600
  blueprint.fans[0].starts_per_hour = 60
  var rig = Rig(blueprint)
  expect rig.work("sander", 5s) == "sander fan +sander"
  expect rig.work("", 5s) == "end fan" and rig.fan_status("fan") == "running on"
  expect rig.work("sander", 5s) == "sander fan +sander" and rig.start_counts() == [1]
}

test "a fan that's running on keeps one marked machine's gate, if there's no other" {
  (machines, kept) = each(("saw sander", "saw"), ("sander", "sander"))
  var blueprint = saw_and_sander()
  blueprint.ducts[0].min_flow = 600
  blueprint.gates[0].shut_when_idle = true
  blueprint.fans[0].starts_per_hour = 60
  var rig = Rig(blueprint)
  _ = rig.work(machines, 5s)
  expect rig.work("", 50s) == "{kept} fan" and rig.run(15s) == ""
}

test "a waiting machine doesn't get air by taking over from a marked gate for a running-on fan" {
  var blueprint = saw_and_sander()
  blueprint.gates[0].shut_when_idle = true
  blueprint.gates[1].flow = 1500
  blueprint.fans[0].starts_per_hour = 60
  var rig = Rig(blueprint)
  _ = rig.work("sander", 5s)
  _ = rig.work("", 5s)
  expect rig.work("saw", 10s) == "sander fan" and rig.status("saw") == too_slow
  expect rig.run(1m) == ""
}

test "a marked machine's gate only opens for a stray fan while all the others have failed" {
  var blueprint = saw_and_sander()
  blueprint.gates[1].flow = 3000
  var rig = Rig(blueprint)
  rig.floor.set_health("fan", :forced)
  expect rig.run(5s) == "saw fan"
  rig.floor.set_health("saw", :dead)
  expect rig.run(5s) == "sander fan"
  rig.floor.set_health("saw", :sound)
  expect rig.run_until(85s) == "saw fan"  // The retry is a minute after the fan was marked.
}

// The saw needs the sander's gate, and the two don't fit beside the drill, which comes second.
fn saw_waits_for_sander(time: Duration) -> Rig {
  var blueprint = Blueprint { ..saw_and_sander(), patience: 10s }
  blueprint.ducts.push(Duct { name: "west", into: none, min_flow: 200 })
  blueprint.gates[1].flow = 1500
  blueprint.add_machine(Gate.machine("drill", 3000, duct: 1))
  blueprint.add_machine(Gate.machine("lathe", 200, duct: 1))
  var rig = Rig(blueprint)
  expect rig.work("saw drill", time) == "drill fan +drill"
  rig
}

test "no air is held for a machine that would lose a later one's gate once that had finished" {
  var rig = saw_waits_for_sander(5s)
  expect rig.work("saw drill sander", 10s) == "sander drill fan +sander +drill"
  expect rig.work("saw drill sander lathe", 3s).contains("+lathe")
}

test "air is held for a machine that needs the gate of a marked one that's held back" {
  var rig = saw_waits_for_sander(15s)
  expect rig.work("saw drill sander", 5s) == "drill fan +drill"
  expect rig.status("sander") == "must wait: air is being held for saw"
  expect rig.work("saw sander", 10s) == "saw sander fan +saw +sander"
}

test "the gate that will take over from a later, marked machine's is in the way of a hold" {
  (end_flow, is_held) = each((700, true), (900, false))
  var blueprint = Blueprint { ..Blueprint.marked_sander(), patience: 10s }
  blueprint.gates[3].flow = end_flow
  blueprint.add_machine(Gate.machine("lathe", 200))
  blueprint.fans[0].capacity = 3700
  var rig = Rig(blueprint)
  rig.floor.set_health("planer", :dead)
  _ = rig.work("saw planer", 15s)
  _ = rig.work("saw planer sander lathe", 5s)
  rig.mend()
  expect rig.run(1m) == "saw sander lathe fan +saw +sander +lathe"
  expect (rig.keeper.queue.held_for is not none) == is_held
}

// ## A busy floor

// These machines and then m1 to m<count>, with gates that take 5 s to move, and fans 1.5 s.
fn with_slow_gates(machines: [Gate], count: Int, fans: [Fan], patience: Duration = 2m) -> Rig {
  numbered = List.filled_by(count, at => Gate.machine("m{at + 1}"))
  var rig = Rig(Blueprint { ..Blueprint.one_duct(copy machines + numbered, fans), patience })
  rig.floor.set_travel(gates: 5s, fans: 1500ms)
  rig
}

// Switches on m<first> to m40, one every 4 s, and expects each to be cleared within 15 s.
fn Rig.start_a_shift(edit self, first: Int, check: fn(Rig, Duration)) {
  began = @now
  while @now - began < 3m {
    for number in first..=40 {
      since = @now - began - 4s * (number - first)
      if since == 0s { @switch(@machine("m{number}"), true) }
      if since >= 15s { expect @is_cleared("m{number}") }
    }

    _ = @run(tick)
    check(self, @now - began)
  }
}

fn two_large_fans() -> List<Fan> {
  [Fan { name: "a", capacity: 100_000 }, Fan { name: "b", capacity: 100_000 }]
}

test "a spare fan starts while other machines keep being switched on" {
  var rig = with_slow_gates([], 40, two_large_fans())
  expect rig.work("m1", 10s) == "m1 a +m1"
  rig.floor.set_health("a", :dead)
  rig.start_a_shift(2, (seen, time) => {
    if time >= 15s { expect seen.is_cleared("m1") }
  })
}

test "at the start of a shift, no machine waits for all the later ones" {
  var rig = with_slow_gates([], 40, two_large_fans())
  rig.start_a_shift(1, (_, _) => {})
  expect rig.start_counts() == [1, 0]
}

test "a machine whose fan is at speed doesn't wait for the fans of later ones" {
  var rig =
    with_slow_gates([], 40, List.filled_by(40, at => Fan { name: "fan{at}", capacity: 1000 }))
  rig.floor.set_travel(gates: 5s, fans: 6s)
  expect rig.work("m1", 20s) == "m1 fan0 +m1"
  rig.start_a_shift(2, (_, _) => {})
}

test "a mended fan that a machine needs is retried while others keep being switched" {
  fans = [Fan { name: "small", capacity: 45_000 }, Fan { name: "large", capacity: 100_000 }]
  var rig = with_slow_gates([Gate.machine("planer", 50_000)], 40, fans, patience: 1h)
  is_shift_starting = each(true, false)
  if not is_shift_starting {
    for number in 2..=40 { rig.switch(rig.machine("m{number}"), true) }
  }

  rig.switch(rig.machine("m1"), true)
  rig.floor.set_health("large", :dead)
  _ = rig.run(10s)
  rig.switch(rig.machine("planer"), true)
  _ = rig.run(25s)
  rig.floor.set_health("large", :sound)

  // The retry is due a minute after the fan was marked, and may wait 85 s more for a lull.
  for number in 2..=40 {
    rig.switch(rig.machine("m{number}"), is_shift_starting)
    _ = rig.run(4s)
  }

  expect rig.is_cleared("planer")
}

test "a machine that's too large for the fans keeps nobody waiting while gates close" {
  var fans: List<Fan> = [Fan { name: "fan", capacity: 40_000 }]
  has_dead_fan = each(false, true)
  if has_dead_fan { fans.push(Fan { name: "dead", capacity: 60_000 }) }
  var rig = with_slow_gates([Gate.machine("planer", 50_000), Gate.machine("saw")], 30, fans)
  if has_dead_fan { rig.floor.set_health("dead", :dead) }
  for number in 1..=30 { rig.switch(rig.machine("m{number}"), true) }
  expect rig.run(10s).count("+") == 30
  rig.switch(rig.machine("planer"), true)
  _ = rig.run(30s)
  rig.switch(rig.machine("planer"), false)

  began = rig.now
  while rig.now - began < 2m {
    for number in 1..=29 {
      if rig.now - began == 4s * (number - 1) { rig.switch(rig.machine("m{number}"), false) }
    }

    if rig.now - began == 5s { rig.switch(rig.machine("saw"), true) }
    _ = rig.run(tick)
    expect not rig.status("saw").contains("too little air")
    if rig.now - began >= 20s { expect rig.status("saw") == "cleared to run" }
  }
}

test "an idle, marked machine's gate closes while others keep being switched on" {
  sander = Gate.machine("sander", shut_when_idle: true)
  var rig = with_slow_gates([sander], 40, [Fan { name: "fan", capacity: 100_000 }])
  expect rig.work("sander m1", 10s) == "sander m1 fan +sander +m1"
  rig.switch(rig.machine("sander"), false)
  rig.start_a_shift(2, (seen, time) => {
    expect seen.is_cleared("m1") and (seen.status("sander") == "idle") == (time > 2s)
    if time >= 12s { expect not seen.floor.gates[0].is_ordered_on }
  })
}

// A busy plant, and how long its gates and its fans take to move.
fn draw_busy_floor(blueprint: Blueprint, edit rng: random.Rng) -> (Rig, Duration, Duration) {
  var rig = Rig(blueprint)
  (gates, fans) = (1s + tick * rng.below(18), 1s + tick * rng.below(30))
  rig.floor.set_travel(gates, fans)
  (rig, gates, fans)
}

// Runs for a poll. About once in every `beat`, one of the machines from `first` on is switched.
fn Rig.bustle(edit self, edit rng: random.Rng, beat: Duration, first: Size, to_on: Bool) {
  if rng.below(beat.ms()) < tick.ms()
      and @floor.stations[first..].find_where(each => each.is_switched_on != to_on) is some(at) {
    @switch(first + at, to_on)
  }

  _ = @run(tick)
}

type Start = from_rest | after_a_trip | beside_others

test "whoever is switched on afterward, the first machine gets air about as soon" (
  seed: u64,
  start: Start,
) {
  var rng = random.new(seed)
  var (rig, travel, _) = draw_busy_floor(Blueprint.busy(edit rng), edit rng)
  earlier = 1 + rng.below(4)
  for at in 1..earlier { rig.switch(at, true) }
  if start is :beside_others { _ = rig.run(30s) }
  rig.switch(0, true)
  if start is :after_a_trip {
    _ = rig.run(30s)
    fan = rig.floor.fans.find_where(each => each.is_on()) else return
    rig.floor.set_health(rig.plant.fans[fan].name, :dead)
  }

  _ = rig.run(tick)
  var quiet = copy rig
  while not quiet.floor.stations[0].is_cleared {
    if not quiet.status("machine0").ends_with("getting ready") { return }
    _ = quiet.run(tick)
  }

  // A newcomer's gate may take the place of an extra gate, which then has to close.
  has_extras = rig.floor.blueprint.ducts.any(duct => duct.min_flow > 500)
  deadline = quiet.now + if has_extras { travel * 2 } else { 0s }
  while not rig.floor.stations[0].is_cleared {
    expect rig.now < deadline
    rig.bustle(edit rng, travel / 3, earlier, to_on: true)
  }
}

test "a machine that the usable fans can't supply makes no difference to the others" (
  seed: u64,
  has_dead_fan: Bool,
) {
  var rng = random.new(seed)
  var drawn = Blueprint { ..Blueprint.busy(edit rng), retry_time: 1h }
  drawn.gates[0].flow = drawn.fans.sum(fan => fan.capacity) + 1 + rng.below(1000)
  drawn.gates[0].shut_when_idle = true  // So that it's never an extra gate.
  if has_dead_fan { drawn.fans.push(Fan { name: "dead", capacity: 1_000_000 }) }
  var (without, _, _) = draw_busy_floor(drawn, edit rng)
  if has_dead_fan {
    // It's seen running, and then trips.
    without.floor.set_health("dead", :forced)
    without.floor.fans[drawn.fans.size - 1].is_ordered_on = true
    _ = without.run(tick, are_orders_lost: true)
    without.floor.set_health("dead", :dead)
    _ = without.run(30s)
  }

  // It's switched on, and later off, in just one of two plants that are otherwise alike.
  var with_it = copy without
  with_it.switch(0, true)
  for poll in 0..200 {
    if poll == 100 { with_it.switch(0, false) }
    if rng.below(3) == 0 {
      machine = 1 + rng.below(23)
      without.toggle(machine)
      with_it.toggle(machine)
    }

    expect with_it.run(tick) == without.run(tick)
    for at in 1..24 {
      expect with_it.status("machine{at}") == without.status("machine{at}")
    }
  }
}

// Some machines have air, and the other gates would be enough for them.
fn Rig.can_do_without_marked_gates(self) -> Bool {
  to_be_shut = @supervisor.gates_to_be_shut(@floor)
  usable = List.filled_by(@floor.gates.size, at => not to_be_shut.has(at))
  served = @supervisor.served(@floor)
  not served.is_empty() and served.all(machine => @floor.blueprint.is_path_swept(usable, machine))
}

fn expect_marked_gates_to_close(seed: u64) {
  var rng = random.new(seed)
  var drawn = Blueprint.busy(edit rng)
  drawn.mark_machines(edit rng)

  // The fans can supply every gate, but may have to be started to do so.
  for edit fan in drawn.fans {
    fan.capacity = drawn.gates.sum(gate => gate.flow).ceil_div(drawn.fans.size)
  }

  var (rig, travel, fan_time) = draw_busy_floor(drawn, edit rng)

  // It may wait for the gates that were opening already, and for a stand-in and its fan.
  stand_in_time = if drawn.ducts.any(duct => duct.min_flow > 500) {
    fan_time + travel + 1s
  } else {
    0s
  }

  var open_for = List.filled(24, 0s), waited_for = List.filled(24, 0s)
  odds = 1 + rng.below(6)
  for _ in 0..240 {
    if rng.below(odds) == 0 { rig.toggle(rng.below(24)) }

    _ = rig.run(tick)
    needless = if rig.can_do_without_marked_gates() {
      rig.supervisor.gates_to_be_shut(rig.floor)
    } else {
      []
    }

    for at in 0..24 {
      is_open = rig.floor.gates[at].is_ordered_on
      open_for[at] = if is_open and needless.has(at) { open_for[at] + tick } else { 0s }
      expect open_for[at] <= travel + tick + stand_in_time

      // While the fan is at speed, a newcomer waits for one gate's travel at most before its own
      // opens.
      is_put_off = not is_open
        and rig.status("machine{at}").ends_with("getting ready")
        and rig.floor.fans.all(fan => fan.is_on())
      waited_for[at] = if is_put_off { waited_for[at] + tick } else { 0s }
      if drawn.fans.size == 1 { expect waited_for[at] <= travel + tick }
    }
  }
}

test "however busy the floor, marked gates close in time, and newcomers still get their turn" (
  seed: u64,
) {
  expect_marked_gates_to_close(seed)
}

// ## Keepers that take turns

// Whether each gate and then each fan is marked, and whether it's set aside.
fn Keeper.verdicts(self) -> List<(Bool, Bool)> {
  SetAside { gates, fans } = @faults.set_aside()
  List.filled_by(gates.size, at => (@faults.missed_by_gate(at) is not none, gates[at]))
    + List.filled_by(fans.size, at => (@faults.missed_by_fan(at) is not none, fans[at]))
}

fn Rig.parts(self) -> List<Part> { @floor.gates + @floor.fans }

// The keeper has control for a while, just after another. Machines are switched, but nothing
// breaks.
fn Rig.take_a_turn(edit self, edit rng: random.Rng) {
  @floor.keeper_since = @floor.clock
  before = @keeper.verdicts()
  var late_for = List.filled(before.size, 0s)
  for poll in 0..1 + rng.below(60) {
    if rng.below(8) == 0 { @toggle(rng.below(@floor.stations.size)) }

    reading = Reading { ..@floor.reading(), are_orders_ours: poll > 0 }
    (_, next) = @keeper.step(@plant, reading, @now)
    seen = @parts()
    @floor.obey(next.lineup, next.is_cleared)
    for at, (is_marked, is_set_aside) in @keeper.verdicts() {
      part = seen[at]
      is_gate = at < @floor.gates.size
      allowed = if is_gate { @floor.blueprint.gate_time } else { @floor.blueprint.fan_time }
      if part.health is :sound {
        expect before[at].0 or not is_marked
        expect before[at].1 or not is_set_aside
      }

      if poll == 0 and part.is_ordered_on and not part.is_on() { expect not is_set_aside }
      if late_for[at] >= allowed and not part.is_in_place() { expect is_marked }
      is_late = not part.is_in_place() and @parts()[at].is_ordered_on == part.is_ordered_on
      late_for[at] = if is_late { late_for[at] + tick } else { 0s }
    }

    @floor.pass_a_tick()
    @now += tick
  }
}

test "after any change of keepers, each part has its whole time to obey, and no more" (seed: u64) {
  var rng = random.new(seed)
  var rig = Rig(Blueprint.sparing(edit rng))
  blueprint = rig.floor.blueprint
  rig.floor.set_travel(
    blueprint.gate_time - tick * rng.below(3),
    blueprint.fan_time - tick * rng.below(3),
  )
  names = blueprint.part_names()
  var standby = Keeper(rig.plant)
  for _ in 0..20 {
    rig.take_a_turn(edit rng)

    // The other keeper waits for these orders to expire, and may find a part jammed or mended.
    for edit station in rig.floor.stations { station.is_cleared = false }
    for _ in 0..10 { rig.floor.pass_a_tick() }
    rig.now += 5s
    swap(edit rig.keeper, edit standby)
    rig.mend()
    if rng.below(2) == 0 { rig.floor.set_health(names[rng.below(names.size)], :jammed) }
  }
}

// ## Random days in random plants

fn Rig.live_through_events(edit self, edit rng: random.Rng, has_faults: Bool) {
  parts = @floor.blueprint.part_names()
  for _ in 0..30 {
    if has_faults and rng.below(3) == 0 {
      @floor.set_health(parts[rng.below(parts.size)], Health.all[rng.below(Health.all.size)])
      @supervisor.note_an_event()
    } else {
      @toggle(rng.below(@floor.stations.size))
    }

    match rng.below(10) {
      0 => @restart()
      1 => _ = @run(tick * (1 + rng.below(4)), are_orders_lost: true)
      else => {}
    }

    _ = @run(tick * if rng.below(4) == 0 { rng.below(60) } else { rng.below(6) })
  }
}

fn Rig.mend_and_settle(edit self, time_to_settle: Duration = 3m, time_still: Duration = 10s) {
  @mend()
  settled = @run(time_to_settle)
  end = @now + time_still
  while @now < end { expect @run(tick) == settled }
  expect @floor.needless_gates() == []
}

// A retry may borrow the spare air for a while, so it's enough to be cleared at some point.
fn Rig.expect_nobody_left_out(edit self, time: Duration, flickering: Str? = none) {
  var is_left_out = @floor.stations.map(station => station.is_switched_on)
  end = @now + time
  var next_flicker = @now
  while @now < end {
    if flickering is some(name) and @now >= next_flicker {
      @flicker(name)
      next_flicker += 30s
    }

    _ = @run(2s)
    for machine, station in @floor.stations {
      if is_left_out[machine] and (station.is_cleared or not @waits_needlessly(machine)) {
        is_left_out[machine] = false
      }
    }
  }

  expect not is_left_out.has(true)
}

test "whichever fans have gaps, they settle after each change in the work" (seed: u64) {
  expect_fans_to_settle(seed)
}

test "the fans settle when one with a gap is started to carry a changeover" {
  expect_fans_to_settle(12619827421880252689)
}

fn expect_fans_to_settle(seed: u64) {
  var rng = random.new(seed)
  var rig = Rig(Blueprint.many_fans(edit rng))
  for _ in 0..20 {
    for machine in 0..rig.floor.stations.size {
      if rng.below(3) == 0 { rig.toggle(machine) }
    }

    _ = rig.run(tick * (1 + rng.below(60)))
  }

  rig.mend_and_settle()
}

test "in a tight plant, the fans are blamed exactly when they're too small" (seed: u64) {
  var rng = random.new(seed)
  var drawn = Blueprint.tight(edit rng)
  shortfall = if rng.below(2) == 0 { 0 } else { 1 + rng.below(100) }
  drawn.fans[1].capacity -= shortfall

  // The machine waits for air first to run, and then to be rid of its dust.
  var rig = Rig(drawn)
  for switched_on in ["machine0", ""] {
    _ = rig.work(switched_on, 2s)
    status = rig.supervisor.status_of("machine machine0")
    expect status.ends_with("the fans have too little air to spare") == (shortfall > 0)
  }
}

test "machines keep their air even if the search can't find the gates that give it" {
  var rng = random.new(1), kept_unfound = 0
  for _ in 0..20 {
    var rig = Rig(Blueprint.tight(edit rng))
    rig.switch(0, true)
    is_found = rig.run(10s).contains("+machine0")

    // A new keeper finds the plant already running.
    rig = Rig(rig.floor.blueprint)
    rig.switch(0, true)
    rig.floor.start_up(rig.floor.blueprint.even_gates())
    expect rig.run(tick).contains("+machine0") and rig.run(30s).contains("+machine0")
    if not is_found { kept_unfound += 1 }
  }

  expect kept_unfound >= 3
}

test "gates and fans that stay broken don't keep a machine from air that it could have" (
  seed: u64,
) {
  var rng = random.new(seed)
  var rig = Rig(Blueprint.small(edit rng))
  rig.live_through_events(edit rng, true)
  _ = rig.run(5m)
  rig.expect_nobody_left_out(3m)
}

test "mended gates and fans come back into use, whichever part keeps flickering" (seed: u64) {
  var rng = random.new(seed)
  var rig = Rig(Blueprint.small(edit rng))
  parts = rig.floor.blueprint.part_names()
  for part in parts {
    if rng.below(3) == 0 { rig.floor.set_health(part, :dead) }
  }

  for machine in 0..rig.floor.stations.size { rig.switch(machine, true) }
  _ = rig.run(40s)
  rig.mend()
  rig.expect_nobody_left_out(4m, flickering: parts[rng.below(parts.size)])
}

test "whatever the plant's times, sound gates and fans get to stand in for broken ones" (
  seed: u64,
) {
  var rng = random.new(seed)
  var rig = Rig(Blueprint { ..Blueprint.small(edit rng), retry_time: 1s + 1s * rng.below(20) })

  // Sound parts take as long as the plant file allows them, or up to 2 s less.
  blueprint = rig.floor.blueprint
  for edit gate in rig.floor.gates {
    gate.travel = blueprint.gate_time.seconds() * 2 - rng.below(5)
  }

  for edit fan in rig.floor.fans { fan.travel = blueprint.fan_time.seconds() * 2 - rng.below(5) }
  for part in blueprint.part_names() {
    if rng.below(4) == 0 { rig.floor.set_health(part, :dead) }
  }

  for machine in 0..rig.floor.stations.size {
    rig.switch(machine, true)
    _ = rig.run(1s * rng.below(60))
  }

  rig.expect_nobody_left_out(8m)
}

test "whichever gates are dead, the best of the others opens for a stray fan" (seed: u64) {
  var rng = random.new(seed)
  var rig = Rig(Blueprint { ..Blueprint.small(edit rng), retry_time: 1s + 1s * rng.below(90) })
  blueprint = rig.floor.blueprint
  machine_count = blueprint.machines().size
  var extras = List<Gate>(), machines = List<Gate>()
  for at, gate in blueprint.gates {
    if rng.below(3) == 0 {
      rig.floor.set_health(gate.name, :dead)
    } else if at < machine_count {
      machines.push(gate)
    } else {
      extras.push(gate)
    }
  }

  fan = blueprint.fans[rng.below(blueprint.fans.size)].name
  rig.floor.set_health(fan, :forced)
  sound = if extras.is_empty() { machines } else { extras }
  expected = if sound.min_by(gate => -gate.flow) is some(best) { "{best.name} {fan}" } else { fan }
  dead_count = rig.floor.gates.count(gate => gate.health is :dead)
  expect rig.run(tick + (blueprint.gate_time + tick) * dead_count) == expected
  for _ in 0..60 { expect rig.run(2s) == expected }

  rig.floor.set_health(fan, :sound)
  expect rig.run(10s) == ""
}

// The others work in overlapping spells. None starts while its gate is open, since README.md lets
// such a machine go first.
fn Rig.take_turns(edit self, edit rng: random.Rng, besides: Size) {
  for at in 0..@floor.stations.size {
    if at == besides { continue }
    if @floor.stations[at].is_switched_on {
      @switch(at, rng.below(12) > 0)
    } else {
      @switch(at, @floor.gates[at].sense().is_steadily_off())
    }
  }

  _ = @run(2s)
}

fn expect_air_despite_turns(seed: u64) {
  var rng = random.new(seed)
  var drawn = Blueprint.small(edit rng)
  waiter = rng.below(drawn.machines().size)

  // The fans can serve it with little to spare, if its ducts allow that at all.
  drawn.gates[waiter].flow += 20
  drawn.fans = [Fan { name: "fan", capacity: drawn.gates[waiter].flow }]
  var rig = Rig(drawn)
  while not has_room_for(rig.floor, waiter) {
    if drawn.fans[0].capacity > drawn.gates.sum(gate => gate.flow) { return }
    drawn.fans[0].capacity += 1
    rig = Rig(drawn)
  }

  for _ in 0..5 { rig.take_turns(edit rng, besides: waiter) }
  rig.switch(waiter, true)
  end = rig.now + 10m
  while not rig.floor.stations[waiter].is_cleared {
    expect rig.now < end
    rig.take_turns(edit rng, besides: waiter)
  }
}

test "however the others take turns, a machine that the plant can serve gets air" (seed: u64) {
  expect_air_despite_turns(seed)
}

test "a machine gets air on a day when an earlier one is often switched off and on" {
  expect_air_despite_turns(48646868416178669)
}

// Switches the machines on one at a time, in a random order, and some of the first ones off again.
// Returns those that are left on, earliest first.
fn Rig.crowd_in(edit self, edit rng: random.Rng) -> List<Size> {
  var order = List.filled_by(@floor.stations.size, at => Size(at))
  rng.shuffle(edit order)
  for machine in order {
    @switch(machine, true)
    _ = @run(4s)
  }

  leaving = rng.below(order.size / 2 + 1)
  for machine in order[..leaving] { @switch(machine, false, excuses_waits: false) }
  _ = @run(1m)
  order[leaving..]
}

// Switches off those of these machines that are cleared, and lets the plant settle.
fn Rig.finish(edit self, machines: [Size]) {
  for machine in machines {
    if @floor.stations[machine].is_cleared { @switch(machine, false) }
  }

  _ = @run(1m)
}

// With extra gates it's only a forecast, since the ones that stay open depend on who finishes when.
test "without extra gates, air is held for just the earliest machine that the earlier ones leave room for" (
  seed: u64,
) {
  var rng = random.new(seed)
  var drawn = Blueprint { ..Blueprint.crowded(edit rng), patience: 30s }
  for edit duct in drawn.ducts { duct.min_flow = 1 }
  var rig = Rig(drawn)
  order = rig.crowd_in(edit rng)

  var room = drawn.fans[0].capacity
  for place, machine in order {
    flow = drawn.gates[machine].flow
    if rig.floor.stations[machine].is_cleared {
      room -= flow
    } else if flow <= room {
      expect rig.keeper.queue.held_for == machine
      rig.finish(order[place + 1..])
      expect rig.floor.stations[machine].is_cleared
      return
    }
  }

  expect rig.keeper.queue.held_for is none
}

test "air is never held once there's no later machine left to finish" (seed: u64, has_marks: Bool) {
  var rng = random.new(seed)
  var drawn = Blueprint { ..Blueprint.crowded(edit rng), patience: 30s }
  if has_marks { drawn.mark_machines(edit rng) }
  var rig = Rig(drawn)
  order = rig.crowd_in(edit rng)
  while rig.keeper.queue.held_for is some(held) {
    later = order[(order.find(held) else panic("it's switched on")) + 1..]
    expect later.any(machine => rig.floor.stations[machine].is_cleared)
    rig.finish(later)
  }
}

// Busy days seldom leave the keeper alone with one fault, just as it's changing over.
test "whichever gate or fan is jammed, machines that start in turn get air or a reason" (
  seed: u64,
) {
  var rng = random.new(seed)
  blueprint = Blueprint.small(edit rng)
  for part in blueprint.part_names() {
    var rig = Rig(blueprint)
    rig.floor.set_health(part, :jammed)
    for machine in 0..rig.floor.stations.size {
      rig.switch(machine, true)
      _ = rig.run(8s)
    }

    _ = rig.run(80s)
  }
}

// ## Whole days

// For each kind of plant, how many spells of random events its day has, how long it then gets to
// settle, and how long it has to stay still.
table Day   | spells: Int | time_to_settle: Duration | time_still: Duration {
  small     | 1           | 3m                       | 10s
  crowded   | 3           | 3m                       | 10s
  with_gaps | 2           | 6m                       | 12s
  marked    | 2           | 6m                       | 12s
  large     | 1           | 3m                       | 10s
  tight     | 1           | 3m                       | 10s
}

fn Day.draw_plant(self, edit rng: random.Rng) -> Blueprint {
  match self {
    :small => Blueprint.small(edit rng)
    :crowded => Blueprint { ..Blueprint.crowded(edit rng), patience: 1s + 1s * rng.below(10) }
    :with_gaps => Blueprint.sparing(edit rng)
    :marked => Blueprint.marked(edit rng)
    :large => Blueprint.large(edit rng)
    :tight => Blueprint.tight(edit rng)
  }
}

// May a fault have left this machine's dust in the ducts, even though all has been mended?
fn Day.excuses_dust(self, rig: Rig, machine: Size) -> Bool {
  match self {
    :small | :crowded | :with_gaps => false
    // It may take an idle, marked machine's gate to clear it.
    :marked => not rig.waits_needlessly(machine)
    // The search may not find the machine's gates again. The board says so.
    :large | :tight => rig.status("machine{machine}")
      == "stopped, and its ducts are waiting to be cleared: no choice of gates was found"
  }
}

// The rules hold all day. Once all is mended the plant settles, and at the end it comes to rest.
fn expect_a_good_day(day: Day, seed: u64, has_faults: Bool) {
  var rng = random.new(seed)
  var rig = Rig(day.draw_plant(edit rng))
  for _ in 0..day.spells { rig.live_through_events(edit rng, has_faults) }
  rig.mend_and_settle(day.time_to_settle, day.time_still)

  // Only a small plant's search is sure to find any choice of gates that there is.
  for machine, station in rig.floor.stations {
    if rig.floor.blueprint.is_small() and station.is_switched_on and not station.is_cleared {
      expect not rig.waits_needlessly(machine)
    }
  }

  expect rig.work("", 2m) == ""
  for machine, station in rig.floor.stations {
    expect station.dust == 0s or (has_faults and day.excuses_dust(rig, machine))
  }
}

test "the rules hold all day, and once all is mended the plant settles and nobody waits needlessly" (
  seed: u64,
  has_faults: Bool,
) {
  expect_a_good_day(:small, seed, has_faults)
}

test "the rules hold all day in a crowded plant, where air is often held" (
  seed: u64,
  has_faults: Bool,
) {
  expect_a_good_day(:crowded, seed, has_faults)
}

test "the rules hold all day where motors are spared, and the plant settles all the same" (
  seed: u64,
  has_faults: Bool,
) {
  expect_a_good_day(:with_gaps, seed, has_faults)
}

test "the rules hold all day where machines are marked, and nobody waits needlessly" (
  seed: u64,
  has_faults: Bool,
) {
  expect_a_good_day(:marked, seed, has_faults)
}

test "a held-back machine's gate doesn't take over from a marked one" {
  expect_a_good_day(:marked, each(872, 2441), has_faults: false)
}

test "a failed fan is tried for a waiting machine, though the running ones supply the open gates" {
  expect_a_good_day(:marked, 8965002632155220829, has_faults: true)
}

// These days are slow, so there are only a few. To search further, make the seed a parameter.
test "the rules hold all day in a large plant, even where the search gives up" {
  set_time_limit(120s)
  seed = u64(each(0..10))
  has_faults = each(false, true)
  expect_a_good_day(each(Day.large, Day.tight), seed, has_faults)
}
