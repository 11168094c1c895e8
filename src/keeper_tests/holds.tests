// Holding air for a machine that has waited too long.
import random
import ../blueprint { Blueprint, Duct, Fan, Gate }
import ../factory { tick }
import ../keeper { held_for }
import ../rig { Rig, has_room_for }

// The fan can supply the drill and the saw together, or the planer alone.
pub fn workshop() -> Blueprint {
  Blueprint {
    ducts: [Duct { name: "main", into: none, min_flow: 800 }],
    gates: [Gate.machine("drill", 1000), Gate.machine("saw", 1000), Gate.machine("planer", 2500)],
    fans: [Fan { name: "fan", capacity: 3000 }],
    patience: 10s,
  }
}

test "two small machines that take turns don't keep a large one waiting all day" {
  var rig = Rig(Blueprint { ..workshop(), patience: 2m })
  _ = rig.work("drill", 5s)
  for _ in 0..9 {
    for machines in ["drill saw", "saw", "drill saw", "drill"] {
      _ = rig.work("planer {machines}", 5s)
    }
  }

  expect rig.floor.summary() == "planer fan +planer"
}

// The planer waits behind the drill, the saw passes it, and then the drill stops and starts again.
pub fn drill_starts_again(blueprint: Blueprint = workshop()) -> Rig {
  var rig = Rig(blueprint)
  expect rig.work("drill", 5s) == "drill fan +drill"
  _ = rig.work("drill planer", 15s)
  expect rig.work("drill planer saw", 3s) == "drill saw fan +drill +saw"
  expect rig.work("planer saw", 5s) == "saw fan +saw"
  _ = rig.work("drill planer saw", 3s)
  rig
}

test "air is held for a machine once no earlier one is in its way" {
  var rig = drill_starts_again()
  expect rig.status("drill") == "must wait: air is being held for planer"
  expect rig.work("drill planer", 2s) == "saw fan"
  expect rig.run(5s) == "planer fan +planer"
  expect rig.status("drill") == "must wait: the fans have too little air to spare"
}

test "a hold ends when its machine is switched off" {
  var rig = drill_starts_again()
  expect rig.work("drill saw", 3s) == "drill saw fan +drill +saw"
}

test "no air is held for a machine that's too large for the fans, or that's still patient" {
  (flow, patience) = each((3500, 10s), (2500, 600s))
  var blueprint = Blueprint { ..workshop(), patience }
  blueprint.gates[2].flow = flow
  expect drill_starts_again(blueprint).status("drill") == "cleared to run"
}

test "no air is held for a machine whose gate is stuck" {
  var rig = Rig(workshop())
  rig.floor.set_health("planer", :jammed)
  _ = rig.work("planer", 15s)
  _ = rig.work("planer saw", 5s)
  expect rig.work("planer saw drill", 3s) == "drill saw fan +drill +saw"
}

// The planer has waited for this long, behind a saw that was switched on later.
fn planer_has_waited(time: Duration) -> Rig {
  var rig = Rig(workshop())
  _ = rig.work("drill", 5s)
  _ = rig.work("drill planer", tick)
  _ = rig.work("drill planer saw", 2s)
  _ = rig.work("planer saw", time - 2s - tick)
  rig
}

test "a hold begins after exactly the plant's patience, and a break starts that over" {
  (time, has_break, is_held) =
    each((10s - tick, false, false), (10s, false, true), (20s, true, false))
  var rig = planer_has_waited(time)
  if has_break { _ = rig.work("saw", tick) }
  expect rig.work("drill planer saw", 3s).contains("+drill") == not is_held
}

test "a break in the readings doesn't end a hold" {
  var rig = drill_starts_again()
  rig.now += 1m
  expect rig.run(5s) == "saw fan +saw"
}

test "a held-back machine's dust waits too" {
  var rig = drill_starts_again()
  expect rig.work("planer saw", 5s) == "saw fan +saw"
  expect rig.status("drill")
    == "stopped, and its ducts are waiting to be cleared: air is being held for planer"
}

test "a machine that's switched on while its ducts are being cleared is cleared, despite a hold" {
  var rig = drill_starts_again()
  _ = rig.work("drill planer", 1s)
  expect rig.work("drill planer saw", tick) == "saw fan +saw"
}

test "an earlier machine's extra gate is in the way, unless a smaller one will replace it" {
  (end_flow, status) =
    each((500, "must wait: air is being held for planer"), (600, "cleared to run"))
  var rig = Rig(Blueprint {
    ducts: [
      Duct { name: "east", into: none, min_flow: 1000 },
      Duct { name: "west", into: none, min_flow: 100 },
    ],
    gates: [
      Gate.machine("drill", 500),
      Gate.machine("planer", 2000, duct: 1),
      Gate.machine("saw", 1000),
      Gate.machine("sander", 1200, duct: 1),
      Gate.machine("lathe", 100, duct: 1),
      Gate.extra("end", end_flow),
    ],
    fans: [Fan { name: "fan", capacity: 3000 }],
    patience: 10s,
  })

  // The drill will need the saw's gate until the sander's has closed, and can then have the end
  // one.
  rig.floor.start_up([true, false, true, true, false, false])
  expect rig.work("drill planer saw sander", 20s) == "drill saw sander fan +drill +saw +sander"
  _ = rig.work("drill planer saw sander lathe", 3s)
  expect rig.status("lathe") == status
}

test "a held-back machine doesn't get air by serving as an extra gate" {
  var rig = Rig(Blueprint {
    ducts: [Duct { name: "main", into: none, min_flow: 1500 }],
    gates: [
      Gate.machine("sander", 1500),
      Gate.machine("planer", 2500),
      Gate.machine("drill", 750),
      Gate.machine("saw", 800),
      Gate.machine("lathe", 700),
    ],
    fans: [Fan { name: "fan", capacity: 3050 }],
    patience: 10s,
  })

  _ = rig.work("sander", 5s)
  _ = rig.work("sander planer drill saw", 10s)
  expect rig.work("planer drill saw", 5s) == "drill saw fan +drill +saw"

  // The saw needs a second gate, and the lathe's would fit best.
  expect rig.work("planer saw lathe", 10s) == "drill saw fan +saw"
  expect rig.status("lathe") == "must wait: air is being held for planer"
  expect rig.work("planer lathe", 10s) == "planer fan +planer"
}

test "a held-back machine's gate does open if the held machine can't do without it" {
  var blueprint = workshop()
  blueprint.ducts.push(Duct { name: "east", into: 0, min_flow: 2900 })
  blueprint.gates[2].duct = 1
  blueprint.add_machine(Gate.machine("lathe", 400, duct: 1))
  var rig = drill_starts_again(blueprint)
  expect rig.work("planer saw lathe", 5s) == "saw fan +saw"
  expect rig.work("planer lathe", 10s) == "planer lathe fan +planer +lathe"
}

// A sander and then the planer wait behind the drill, which stops once the saw has passed them.
fn two_large_machines(sander_flow: Int, patience: Duration = 10s) -> Rig {
  var blueprint = Blueprint { ..workshop(), patience }
  blueprint.add_machine(Gate.machine("sander", sander_flow))
  blueprint.add_machine(Gate.machine("lathe", 800))
  var rig = Rig(blueprint)
  for machines in ["drill", "drill sander", "drill sander planer", "drill sander planer saw"] {
    _ = rig.work(machines, 5s)
  }

  _ = rig.work("sander planer saw", 5s)
  rig
}

test "the board names the earliest machine that air is held for" {
  (sander_flow, held) = each((2500, "sander"), (3500, "planer"))
  var rig = two_large_machines(sander_flow)
  _ = rig.work("sander planer saw drill", 3s)
  expect rig.status("drill") == "must wait: air is being held for {held}"
}

test "an earlier machine that would be let in first is in the way" {
  var rig = two_large_machines(2500, patience: 25s)

  // The sander's patience starts over, so the planer's ends first.
  _ = rig.work("planer saw", tick)
  _ = rig.work("sander planer saw", 12s)
  _ = rig.work("sander planer saw drill", 3s)
  expect rig.status("drill") == "cleared to run"
}

test "an earlier machine that keeps being switched off and on doesn't keep ending a hold" {
  var rig = two_large_machines(2500)
  for machines in ["planer", "sander planer", "planer", "sander planer"] {
    _ = rig.work("{machines} saw drill", 3s)
    expect rig.status("drill") == "must wait: air is being held for planer"
  }
}

test "a hold goes on while an earlier machine's dust has its turn" {
  var rig = two_large_machines(2100)  // The lathe would fit beside the sander.
  expect rig.work("planer lathe", 15s) == "planer fan +planer"
}

// ## Random plants

// The others work in overlapping spells. None starts while its gate is open, since README.md lets
// such a machine go first.
fn Rig.take_turns(edit self, edit rng: random.Rng, besides: Size) {
  for at in 0..@floor.stations.size {
    if at == besides { continue }
    if @floor.stations[at].is_switched_on {
      @switch(at, rng.below(12) > 0)
    } else {
      @switch(at, @floor.gates[at].sense().is_steadily_off())
    }
  }

  _ = @run(2s)
}

fn expect_air_despite_turns(seed: u64) {
  var rng = random.new(seed)
  var drawn = Blueprint.small(edit rng)
  waiter = rng.below(drawn.machines().size)

  // The fans can serve it with little to spare, if its ducts allow that at all.
  drawn.gates[waiter].flow += 20
  drawn.fans = [Fan { name: "fan", capacity: drawn.gates[waiter].flow }]
  var rig = Rig(drawn)
  while not has_room_for(rig.floor, waiter) {
    if drawn.fans[0].capacity > drawn.gates.sum(gate => gate.flow) { return }
    drawn.fans[0].capacity += 1
    rig = Rig(drawn)
  }

  for _ in 0..5 { rig.take_turns(edit rng, besides: waiter) }
  rig.switch(waiter, true)
  end = rig.now + 10m
  while not rig.floor.stations[waiter].is_cleared {
    expect rig.now < end
    rig.take_turns(edit rng, besides: waiter)
  }
}

test "however the others take turns, a machine that the plant can serve gets air" (seed: u64) {
  expect_air_despite_turns(seed)
}

test "a machine gets air on a day when an earlier one is often switched off and on" {
  expect_air_despite_turns(48646868416178669)
}

// Switches the machines on one at a time, in a random order, and some of the first ones off again.
// Returns those that are left on, earliest first.
fn Rig.crowd_in(edit self, edit rng: random.Rng) -> List<Size> {
  var order = List.filled_by(@floor.stations.size, at => Size(at))
  rng.shuffle(edit order)
  for machine in order {
    @switch(machine, true)
    _ = @run(4s)
  }

  leaving = rng.below(order.size / 2 + 1)
  for machine in order[..leaving] { @switch(machine, false, excuses_waits: false) }
  _ = @run(1m)
  order[leaving..]
}

// Switches off those of these machines that are cleared, and lets the plant settle.
fn Rig.finish(edit self, machines: [Size]) {
  for machine in machines {
    if @floor.stations[machine].is_cleared { @switch(machine, false) }
  }

  _ = @run(1m)
}

// With extra gates it's only a forecast, since the ones that stay open depend on who finishes when.
test "without extra gates, air is held for just the earliest machine that the earlier ones leave room for" (
  seed: u64,
) {
  var rng = random.new(seed)
  var drawn = Blueprint { ..Blueprint.crowded(edit rng), patience: 30s }
  for edit duct in drawn.ducts { duct.min_flow = 1 }
  var rig = Rig(drawn)
  order = rig.crowd_in(edit rng)

  var room = drawn.fans[0].capacity
  for place, machine in order {
    flow = drawn.gates[machine].flow
    if rig.floor.stations[machine].is_cleared {
      room -= flow
    } else if flow <= room {
      expect held_for(rig.keeper) == machine
      rig.finish(order[place + 1..])
      expect rig.floor.stations[machine].is_cleared
      return
    }
  }

  expect held_for(rig.keeper) is none
}

test "air is never held once there's no later machine left to finish" (seed: u64, has_marks: Bool) {
  var rng = random.new(seed)
  var drawn = Blueprint { ..Blueprint.crowded(edit rng), patience: 30s }
  if has_marks { drawn.mark_machines(edit rng) }
  var rig = Rig(drawn)
  order = rig.crowd_in(edit rng)
  while held_for(rig.keeper) is some(held) {
    later = order[(order.find(held) else panic("it's switched on")) + 1..]
    expect later.any(machine => rig.floor.stations[machine].is_cleared)
    rig.finish(later)
  }
}
