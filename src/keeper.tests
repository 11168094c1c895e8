// Clearing, the queue, and what a keeper remembers between polls. The folder keeper_tests has a
// file for each other subject.
import random
import ./blueprint { Blueprint, Duct, Fan, Gate }
import ./factory { Part, tick }
import ./faults { SetAside }
import ./readings { Device }
import ./rig { Rig, running }

// These show the other files what the keeper remembers of its last plan.
pub fn held_for(keeper: Keeper) -> Size? { keeper.queue.held_for }
pub fn served_by(keeper: Keeper) -> [Size] { keeper.queue.served }

test "a machine gets air when it starts, and keeps it for its clearing time after it stops" {
  var rig = running("saw")
  expect rig.floor.summary() == "saw east-end main-end small +saw"
  expect rig.work("", 10s) == "saw east-end main-end small"
  expect rig.run(5s) == ""
}

test "extra gates give way to machines, and come back afterward" {
  var rig = running("saw")
  expect rig.work("saw sander planer", 10s) == "saw sander planer large +saw +sander +planer"
  expect rig.work("planer", 30s) == "planer east-end small +planer"
}

test "an extra gate that another has made needless doesn't keep a machine waiting" {
  var rig = Rig(Blueprint {
    ducts: [
      Duct { name: "main", into: none, min_flow: 2700 },
      Duct { name: "east", into: 0, min_flow: 1000 },
    ],
    gates: [
      Gate.machine("saw", 800, duct: 1, clear_time: 10s),
      Gate.machine("drill", 1000, clear_time: 10s),
      Gate.extra("narrow", 300, duct: 1),
      Gate.extra("wide", 2000, duct: 1),
    ],
    fans: [Fan { name: "fan", capacity: 4000 }],
  })

  _ = rig.work("saw", 10s)
  expect rig.work("saw drill", 10s) == "saw drill wide fan +saw +drill"
}

test "when there's air for just one machine, they take turns in the order that they came" {
  var rig = Rig(Blueprint {
    ducts: [Duct { name: "main", into: none, min_flow: 10 }],
    gates: ["a", "b", "c", "d"].map(name => Gate.machine(name, 10, clear_time: 1s)),
    fans: [Fan { name: "fan", capacity: 10 }],
  })

  order = each(["a", "b", "c", "d"], ["d", "c", "b", "a"], ["b", "d", "a", "c"])
  pause = each(5s, 5s + tick)
  for count in 1..=order.size { _ = rig.work(order[..count].join(" "), pause) }

  for turn, name in order {
    expect rig.work(order[turn..].join(" "), 15s) == "{name} fan +{name}"
  }
}

test "clearing starts over if the air fails" {
  var rig = running("saw")
  _ = rig.work("", 8s)
  rig.floor.set_health("small", :dead)
  expect rig.run(12s) == "saw east-end main-end large"
  expect rig.run(10s) == ""
}

test "a new keeper carries on, and clears the ducts of a machine that has just stopped" {
  var rig = running("saw planer")
  rig.switch(rig.machine("saw"), false)
  rig.restart()
  expect rig.run(10s - tick) == "saw planer east-end large +planer"
  expect rig.run(10s) == "planer east-end small +planer"
}

test "time without readings doesn't count as clearing" {
  var rig = running("saw")
  _ = rig.work("", 1s)
  rig.now += 1m
  expect rig.run(10s) == "saw east-end main-end small"
}

// ## Counting a fan's starts

// Shows the keeper an open gate for the saw, and returns whether the small fan is to run.
fn Rig.see(
  edit self,
  after: Duration,
  revision: Int,
  are_orders_ours: Bool,
  is_fan_on: Bool = false,
) -> Bool {
  @now += after
  var reading = Reading { ..@floor.reading(), is_running: [true, false], revision, are_orders_ours }
  reading.gates[0] = Device { is_ordered_on: true, position: :on }
  if is_fan_on { reading.fans[0] = reading.gates[0] }
  @keeper.step(@plant, reading, @now).1.lineup.fans[0]
}

test "an order that wasn't accepted isn't a start, however long the keeper was cut off" {
  var rig = Rig(Blueprint.fans_with_gaps(1))
  are_orders_ours = each(false, true)
  for after in [0s, tick, 10s, 10m] { expect rig.see(after, 7, are_orders_ours) }
}

test "a start still counts if another keeper may have undone it before the next reading" {
  var rig = Rig(Blueprint.fans_with_gaps(1))
  expect rig.see(0s, 7, true)
  expect not rig.see(20s, 30, false)
  expect not rig.see(45s - tick, 31, true)
  expect rig.see(tick, 32, true)
}

test "after a break, a running fan's gap counts from now only if another keeper has had control" {
  (are_orders_ours, gap_left) = each((true, 45s), (false, 1m))
  var rig = Rig(Blueprint.fans_with_gaps(1))
  expect rig.see(0s, 7, true)
  if each(false, true) { expect rig.see(5s, 8, true, is_fan_on: true) } else { rig.now += 5s }
  expect rig.see(15s, 9, are_orders_ours, is_fan_on: true)
  expect rig.keeper.fan_state(rig.plant, 0, rig.now).gap_left == gap_left
}

// ## Keepers that take turns

// Whether each gate and then each fan is faulty, and whether it's set aside.
fn Keeper.verdicts(self) -> List<(Bool, Bool)> {
  SetAside { gates, fans } = @faults.set_aside()
  List.filled_by(gates.size, at => (@faults.missed_by_gate(at) is not none, gates[at]))
    + List.filled_by(fans.size, at => (@faults.missed_by_fan(at) is not none, fans[at]))
}

fn Rig.parts(self) -> List<Part> { @floor.gates + @floor.fans }

// The keeper has control for a while, just after another. Machines are switched, but nothing
// breaks.
fn Rig.take_a_turn(edit self, edit rng: random.Rng) {
  @floor.keeper_since = @floor.clock
  before = @keeper.verdicts()
  var late_for = List.filled(before.size, 0s)
  for poll in 0..1 + rng.below(60) {
    if rng.below(8) == 0 { @toggle(rng.below(@floor.stations.size)) }

    reading = Reading { ..@floor.reading(), are_orders_ours: poll > 0 }
    (_, next) = @keeper.step(@plant, reading, @now)
    seen = @parts()
    @floor.obey(next.lineup, next.is_cleared)
    for at, (is_faulty, is_set_aside) in @keeper.verdicts() {
      part = seen[at]
      is_gate = at < @floor.gates.size
      allowed = if is_gate { @floor.blueprint.gate_time } else { @floor.blueprint.fan_time }
      if part.health is :sound {
        expect before[at].0 or not is_faulty
        expect before[at].1 or not is_set_aside
      }

      if poll == 0 and part.is_ordered_on and not part.is_on() { expect not is_set_aside }
      if late_for[at] >= allowed and not part.is_in_place() { expect is_faulty }
      is_late = not part.is_in_place() and @parts()[at].is_ordered_on == part.is_ordered_on
      late_for[at] = if is_late { late_for[at] + tick } else { 0s }
    }

    @floor.pass_a_tick()
    @now += tick
  }
}

test "after any change of keepers, each part has its whole time to obey, and no more" (seed: u64) {
  var rng = random.new(seed)
  var rig = Rig(Blueprint.small_with_gaps(edit rng))
  blueprint = rig.floor.blueprint
  rig.floor.set_travel(
    blueprint.gate_time - tick * rng.below(3),
    blueprint.fan_time - tick * rng.below(3),
  )
  names = blueprint.part_names()
  var standby = Keeper(rig.plant)
  for _ in 0..20 {
    rig.take_a_turn(edit rng)

    // The other keeper waits for these orders to expire, and may find a part jammed or mended.
    for edit station in rig.floor.stations { station.is_cleared = false }
    for _ in 0..10 { rig.floor.pass_a_tick() }
    rig.now += 5s
    swap(edit rig.keeper, edit standby)
    rig.mend()
    if rng.below(2) == 0 { rig.floor.set_health(names[rng.below(names.size)], :jammed) }
  }
}
