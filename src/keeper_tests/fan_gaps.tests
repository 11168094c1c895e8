// Fans whose starts are limited: running on, changing down and resting.
import random
import ../blueprint { Blueprint, Fan, Gate }
import ../factory { Factory, tick }
import ../keeper { held_for, served_by }
import ../rig { Rig, has_room_for }
import ./holds { drill_starts_again, workshop }

// The saw has made a cut, and the small fan is running on.
fn after_a_cut() -> Rig {
  var rig = Rig(Blueprint.fans_with_gaps())
  expect rig.work("saw", 5s) == "saw small +saw"
  expect rig.work("", 15s) == "saw small"
  rig
}

test "a fan runs on between cuts, with its gates open, until its gap has passed" {
  var rig = after_a_cut()
  expect rig.status("saw") == "idle" and rig.supervisor.status_of("gate saw") == "open"
  expect rig.fan_status("small") == "running on"
  expect rig.work("saw", tick) == "saw small +saw" and rig.fan_status("small") == "running"
  _ = rig.run(5s)

  // The gap is counted from the next reading.
  rig.switch(rig.machine("saw"), false)
  expect rig.run_until(rig.floor.fans[0].starts[0] + tick + 1m) == "saw small"
  expect rig.floor.fans[0].is_ordered_on
  expect rig.run(tick) == "saw small" and not rig.floor.fans[0].is_ordered_on
  expect rig.run(3s) == "" and rig.start_counts() == [1, 0]
}

test "a running-on fan's gates give way to another machine's, and no fan starts or stops" {
  var rig = after_a_cut()
  expect rig.work("planer", 3s) == "planer small +planer" and rig.start_counts() == [1, 0]
}

test "a running-on fan's gates don't let a machine past a hold" {
  var blueprint = workshop()
  blueprint.fans[0].starts_per_hour = 1
  var rig = drill_starts_again(blueprint)
  _ = rig.work("drill planer", 2s + tick * each(1..6))
  expect rig.status("saw") == "idle"
  for _ in 0..10 {
    expect not rig.work("drill planer saw", tick).contains("+saw")
  }

  expect rig.floor.summary() == "planer fan +planer"
}

test "a machine that finds air at a running-on fan's gates keeps it, and delays no hold" {
  var blueprint = workshop()
  blueprint.fans = [Fan { name: "fan", capacity: 3500, starts_per_hour: 1 }]
  var rig = Rig(blueprint)
  rig.floor.set_health("planer", :jammed)
  _ = rig.work("saw", 5s)
  _ = rig.work("planer", 72s)
  expect held_for(rig.keeper) == 2 and rig.supervisor.status_of("gate saw") == "open"

  expect rig.work("planer saw", tick) == "saw fan +saw"
  rig.mend()
  expect rig.run(2s + tick) == "saw planer fan +saw +planer"
}

test "a running-on fan's gates keep nobody waiting who would be served from rest" (
  seed: u64,
  has_marks: Bool,
) {
  var rng = random.new(seed)
  var drawn = if rng.below(2) == 0 {
    Blueprint.small(edit rng)
  } else {
    Blueprint.crowded(edit rng)
  }

  for edit fan in drawn.fans { fan.starts_per_hour = 1 }
  if has_marks { drawn.mark_machines(edit rng) }
  var rig = Rig(drawn)
  for _ in 0..8 {
    machine = rng.below(drawn.machines().size)
    _ = rig.work(drawn.gates[machine].name, tick)
    has_room = has_room_for(Factory(drawn), machine, rig.supervisor.gates_to_be_shut(rig.floor))

    // Earlier dust that was waiting for this machine's gate goes first.
    has_rival =
      drawn.gates[machine].shut_when_idle and served_by(rig.keeper).any(other => other != machine)
    _ = rig.run(8s - tick)
    if has_rival {
      _ = rig.run(2m)
    } else {
      expect rig.floor.stations[machine].is_cleared == has_room
    }

    _ = rig.work("", 15s)
  }
}

test "a fan isn't running on while it carries the air for one that's starting" {
  var rig = Rig(Blueprint.fans_with_gaps())
  _ = rig.work("planer", 5s)
  _ = rig.work("planer saw", 2s)
  expect rig.fan_status("small") == "running" and rig.fan_status("large") == "starting"
  _ = rig.run(3s)
  expect rig.fan_status("small") == "running on" and rig.fan_status("large") == "running"
}

test "short cuts beside the planer don't keep changing the fans, which change down afterward" {
  var rig = Rig(Blueprint.fans_with_gaps())
  expect rig.work("planer", 5s + 1s * each(0..20)) == "planer small +planer"
  for cut in 0..15 {
    for second in 0..20 {
      seen = rig.work(if second < 12 { "planer" } else { "planer saw" }, 1s)
      expect seen.contains("+planer")
      if cut >= 9 { expect seen.contains("planer large +") }
    }
  }

  // The saw's clearing takes 2 s.
  expect rig.work("planer", 32s) == "planer large +planer" and rig.start_counts() == [1, 1]
  expect rig.run(tick) == "planer small large +planer"
  while not rig.floor.fans[0].is_on() {
    expect rig.run(tick) == "planer small large +planer" and rig.floor.fans[1].is_ordered_on
  }

  expect rig.run(tick).contains("+planer") and not rig.floor.fans[1].is_ordered_on
  expect rig.run(5s) == "planer small +planer" and rig.start_counts() == [2, 1]
}

test "a change down waits for both the delay and the running fan's gap" {
  (starts_per_hour, change_down, due) = each<(Int?, Duration, Duration)>(
    (60, 30s, 62s),
    (60, 0s, 62s),
    (360, 30s, 42s),
    (none, 30s, 42s),
    (none, 0s, 12s),
  )

  var blueprint = Blueprint { ..Blueprint.two_fans(), change_down }
  blueprint.fans[1].starts_per_hour = starts_per_hour
  var rig = Rig(blueprint)
  _ = rig.work("planer saw", 10s)
  expect rig.work("planer", 1m) == "planer small +planer" and rig.floor.fans[0].starts == [due]
}

test "a needless fan stops once its gap has passed, even if it's the usual choice" {
  var rig = Rig(Blueprint.fans_with_gaps())
  _ = rig.work("planer", 50s)
  _ = rig.work("planer saw", 5s)
  _ = rig.work(each("planer", "planer saw"), 7s)
  expect rig.floor.reading().lineup().fans == [true, true]
  expect rig.run(tick).contains("+planer") and rig.floor.reading().lineup().fans == [false, true]
}

test "a fan isn't started if one that has to run on can do its share" {
  var blueprint = Blueprint.fans_with_gaps()
  blueprint.fans.push(Fan { name: "tiny", capacity: 2000 })
  blueprint.gates[0].flow = 2500
  blueprint.gates[1].flow = 4500
  var rig = Rig(blueprint)
  _ = rig.work("saw", 5s)
  expect rig.work("saw planer", 10s) == "saw planer small large +saw +planer"
  expect rig.start_counts() == [1, 1, 0]
}

test "a fan that's started for more work stays on during another's gap" {
  blueprint = Blueprint.one_duct(
    [Gate.machine("saw", 2200), Gate.machine("planer", 1800)],
    [
      Fan { name: "small", capacity: 1900, starts_per_hour: 12 },
      Fan { name: "medium", capacity: 2700 },
      Fan { name: "large", capacity: 3300 },
    ],
  )

  var rig = Rig(Blueprint { ..blueprint, change_down: each(0s, 20s) })
  _ = rig.work("saw", 5s)
  _ = rig.work("saw planer", 5s)
  while rig.floor.clock < 6m + 5s { expect rig.run(tick).ends_with("+saw +planer") }
  expect rig.start_counts() == [1, 1, 1]
}

test "the fan that less work calls for stays on during another's gap" {
  var rig = Rig(
    Blueprint.one_duct(
      [Gate.machine("saw", 1500), Gate.machine("drill", 1500), Gate.machine("planer", 5000)],
      [
        Fan { name: "a", capacity: 2000, starts_per_hour: 30 },
        Fan { name: "b", capacity: 2000 },
        Fan { name: "large", capacity: 5000 },
      ],
    )
  )

  _ = rig.work("saw drill planer", 6s)
  while rig.floor.clock < 3m + 6s { expect rig.work("saw drill", tick).ends_with("+saw +drill") }
  expect rig.start_counts() == [1, 1, 1] and rig.floor.summary() == "saw drill large +saw +drill"
}

test "a fan that's running on is stopped if it fails, or if its gate falls shut" {
  var rig = after_a_cut()
  rig.floor.set_health(each("small", "saw"), :dead)
  _ = rig.run(tick)
  expect not rig.floor.fans[0].is_ordered_on and rig.run(10s) == ""
}

test "a gate that was ordered closed isn't counted on to stay open for a fan, even if it's stuck" {
  var rig = after_a_cut()
  rig.floor.set_health("planer", :forced)
  _ = rig.run(1s)
  rig.floor.set_health("saw", :dead)
  expect rig.run(5s) == "planer" and rig.fan_status("small") == "stopped (resting)"
}

test "a fan that was stopped within its gap rests until that has passed" {
  var rig = Rig(Blueprint.fans_with_gaps(1))
  _ = rig.work("saw", 11s)
  rig.floor.set_health("saw", :dead)
  _ = rig.run(3s)
  rig.floor.set_health("saw", :sound)
  expect rig.run(10s) == "" and rig.fan_status("small") == "stopped (resting)"
  expect rig.status("saw") == "must wait: fan small is resting"

  // The saw's gate has to open first.
  expect rig.run_until(65s) == "saw small +saw" and rig.floor.fans[0].starts == [1s, 62s + tick]
}

// These fans have been started and then stopped, each this long after the one before.
fn with_resting_fans(blueprint: Blueprint, fans: [Size], apart: Duration = 0s) -> Rig {
  var rig = Rig(blueprint)
  rig.floor.set_health("saw", :dead)
  for fan in fans {
    rig.floor.fans[fan].is_ordered_on = true
    _ = rig.run(apart)
  }

  _ = rig.run(5s)
  rig.mend()
  rig
}

test "the board names the resting fan that's free soonest, or the first listed" {
  (apart, name) = each((0s, "small"), (1s, "large"))
  var rig = with_resting_fans(Blueprint.fans_with_gaps(), [1, 0], apart)
  _ = rig.work("saw", 1s)
  expect rig.status("saw") == "must wait: fan {name} is resting"
  _ = rig.work("", 1s)
  expect rig.status("saw")
    == "stopped, and its ducts are waiting to be cleared: fan {name} is resting"
}

test "a resting fan isn't blamed for a machine that would wait anyway" {
  var rig = with_resting_fans(Blueprint.fans_with_gaps(1), [0])
  _ = rig.work("saw planer", 1s)
  expect rig.status("saw") == "must wait: fan small is resting"
  expect rig.status("planer") == "must wait: the fans have too little air to spare"
}

test "no air is held for a machine that only waits for a resting fan" {
  var blueprint = workshop()
  blueprint.fans.push(Fan { name: "large", capacity: 5000, starts_per_hour: 1 })
  var rig = with_resting_fans(blueprint, [1])
  for machines in ["drill", "drill planer", "drill planer saw", "planer saw"] {
    _ = rig.work(machines, 10s)
  }

  expect rig.work("drill planer saw", 3s) == "drill saw fan +drill +saw"
  expect rig.status("planer") == "must wait: fan large is resting"
}

test "a dead fan's retries are a gap apart" {
  var rig = Rig(Blueprint.fans_with_gaps(1))
  rig.floor.set_health("small", :dead)
  _ = rig.work("saw", 5m)
  expect rig.start_counts() == [5] and rig.fan_status("small") == "stopped (FAILED: won't run)"
  expect rig.status("saw") == "must wait: the fans have too little air to spare"
  rig.floor.set_health("small", :sound)
  expect rig.run(15s) == "saw small +saw" and rig.start_counts() == [6]
}

test "a new keeper counts a fan's gap from its first reading" {
  var rig = after_a_cut()
  rig.restart()
  _ = rig.run(1m - tick)
  expect rig.floor.fans[0].is_ordered_on and rig.fan_status("small") == "running on"
  _ = rig.run(tick)
  expect not rig.floor.fans[0].is_ordered_on
}

// ## Random plants

test "whichever fans have gaps, they settle after each change in the work" (seed: u64) {
  expect_fans_to_settle(seed)
}

test "the fans settle when one with a gap is started to carry a changeover" {
  expect_fans_to_settle(12619827421880252689)
}

fn expect_fans_to_settle(seed: u64) {
  var rng = random.new(seed)
  var rig = Rig(Blueprint.many_fans(edit rng))
  for _ in 0..20 {
    for machine in 0..rig.floor.stations.size {
      if rng.below(3) == 0 { rig.toggle(machine) }
    }

    _ = rig.run(tick * (1 + rng.below(60)))
  }

  rig.mend_and_settle()
}
