// A fan that has failed is only tried once the sound ones have done what they can.
import random
import ../blueprint { Blueprint, Gate }
import ../factory { tick }
import ../rig { Rig }

// The plant has come to rest, and these fans are dead, known to be faulty and due for another try.
fn with_dead_fans(blueprint: Blueprint, names: Str) -> Rig {
  var rig = Rig(blueprint)
  rig.floor.start_up(List.filled_by(blueprint.gates.size, at => at == 0))
  _ = rig.run(tick, are_orders_lost: true)
  for name in names.words() { rig.floor.set_health(name, :dead) }
  _ = rig.run(3m)
  for name in names.words() { expect rig.fan_status(name).ends_with("(FAILED: won't run)") }
  rig
}

test "a sound fan starts at once, and a failed one is only tried once the machine is cleared" {
  var rig = Rig(each(Blueprint.two_fans(), Blueprint.fans_with_gaps()))
  rig.floor.set_health("small", :dead)
  expect rig.work("saw", 10s) == "saw large +saw"
  expect rig.work("", 70s) == ""

  _ = rig.work("saw", 1s + tick)
  expect rig.floor.reading().lineup().fans == [false, true]
  expect rig.run(2s) == "saw large"
  expect rig.fan_status("small") == "stopped (FAILED: won't run)"

  var is_tried = false
  for _ in 0..130 {
    expect rig.run(tick) == "saw large +saw"
    if rig.fan_status("small") == "starting (FAILED: won't run)" { is_tried = true }
  }

  expect is_tried
  rig.floor.set_health("small", :sound)
  expect rig.run(2m) == "saw small +saw"
}

test "a machine doesn't wait for a failed fan that only another one needs" {
  var blueprint = Blueprint { ..Blueprint.two_fans(), fan_time: 20s }
  blueprint.gates[1].flow = 4000
  var rig = with_dead_fans(blueprint, "large")
  _ = rig.work("planer", each(0s, tick, 5s))
  expect rig.work("planer saw", 5s) == "saw small +saw"
  expect rig.fan_status("large") == "starting (FAILED: won't run)"
  rig.floor.set_health("large", :sound)
  expect rig.run(10s) == "saw planer large +saw +planer"
}

test "a machine stops waiting for a failed fan once the sound one has room" {
  var blueprint = Blueprint { ..Blueprint.two_fans(), fan_time: 20s }
  blueprint.add_machine(Gate.machine("drill", 500))
  blueprint.ducts[0].min_flow = 500
  var rig = with_dead_fans(blueprint, "large")
  _ = rig.work("drill saw", 10s)
  _ = rig.work("drill saw planer", 2s)
  expect rig.work("drill planer", 6s) == "planer drill small +planer +drill"
  expect rig.fan_status("large") == "starting (FAILED: won't run)"
}

test "air is still held for a machine whose failed fan is being retried" {
  var blueprint = Blueprint { ..Blueprint.two_fans(), fan_time: 20s, patience: 2s }
  blueprint.gates[1].flow = 4000
  var rig = with_dead_fans(blueprint, "large")
  _ = rig.work("planer", 5s)
  _ = rig.work("planer saw", 5s)
  expect rig.status("saw") == "must wait: air is being held for planer"
}

test "with no hold, nobody waits for a failed fan while the sound ones have room" (seed: u64) {
  expect_no_wait_for_dead_fans(seed)
}

test "nobody waits behind a change of extra gates that needs a failed fan" {
  expect_no_wait_for_dead_fans(1515)
}

test "nobody waits for a failed fan to supply old gates that could be changed" {
  expect_no_wait_for_dead_fans(50)
}

fn expect_no_wait_for_dead_fans(seed: u64) {
  var rng = random.new(seed)
  drawn = Blueprint {
    ..Blueprint.small(edit rng),
    fan_time: 1m,
    patience: 1h,
    retry_time: 1s + 1s * rng.below(9),
  }

  var dead = List<Text>()
  for fan in drawn.fans {
    if rng.below(2) == 0 { dead.push(fan.name) }
  }

  var rig = with_dead_fans(drawn, dead.join(" "))
  var left_out_for = List.filled(drawn.machines().size, 0s)
  for _ in 0..100 {
    if rng.below(4) == 0 { rig.toggle(rng.below(rig.floor.stations.size)) }

    _ = rig.run(2s)
    for at, station in rig.floor.stations {
      is_left_out = station.is_switched_on
        and not station.is_cleared
        and rig.supervisor.sees_room_for(rig.floor, at)
      left_out_for[at] = if is_left_out { left_out_for[at] + 2s } else { 0s }
      expect left_out_for[at] <= 16s  // That's a few changeovers, and a try takes a minute.
    }
  }
}
