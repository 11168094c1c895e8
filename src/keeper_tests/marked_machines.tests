// Keeping an idle machine's gate shut.
import ../blueprint { Blueprint, Duct, Fan, Gate }
import ../factory { tick }
import ../keeper { held_for }
import ../rig { Rig }

const too_slow = "must wait: duct main can't reach its minimum flow"

// There's no planer, and no extra gate.
fn saw_and_sander() -> Blueprint {
  var blueprint = Blueprint.marked_sander()
  blueprint.gates.truncate(2)
  blueprint
}

test "an idle machine's gate only serves as an extra gate if the machine isn't marked" {
  (is_marked, extra) = each((true, "end"), (false, "sander"))
  var blueprint = Blueprint.marked_sander()
  blueprint.gates[1].shut_when_idle = is_marked
  var rig = Rig(blueprint)
  expect rig.work("saw", 5s) == "saw {extra} fan +saw"
}

test "a marked machine gets air to run, and to have its ducts cleared" {
  var rig = Rig(Blueprint.marked_sander())
  expect rig.work("sander", 5s) == "sander end fan +sander"
  expect rig.work("", 2s) == "sander end fan" and rig.floor.gates[1].is_ordered_on
  expect rig.run(1s + tick) == "end fan" and rig.run(5s) == ""
}

test "a machine that needs a marked one's gate waits until that one is switched on" {
  var blueprint = saw_and_sander()
  blueprint.gates[0].shut_when_idle = each(false, true)
  var rig = Rig(blueprint)
  expect rig.work("saw", each(5s, 3m)) == "" and rig.status("saw") == too_slow
  expect rig.start_counts() == [0]
  expect rig.work("saw sander", 5s) == "saw sander fan +saw +sander"
}

test "another gate takes over from a marked machine's once it's idle" {
  var rig = Rig(Blueprint.marked_sander())
  expect rig.work("saw sander", 5s) == "saw sander fan +saw +sander"
  expect rig.work("saw", 2s) == "saw sander fan +saw"
  expect rig.run(3s) == "saw end fan +saw"
}

test "a marked machine's gate stays open for as long as another's air depends on it" {
  // The fan can't supply the sander's gate and the end one at once.
  var weak = Blueprint.marked_sander()
  weak.fans[0].capacity = 2000
  var rig = Rig(each(saw_and_sander(), weak))
  _ = rig.work("saw sander", 5s)
  expect rig.work("saw", 1m) == "saw sander fan +saw" and rig.status("sander") == "idle"
  expect rig.work("", 2s) == "saw sander fan" and rig.run(1s + tick) == "saw fan"
}

// The saw needs two more gates, so it can't do without both of the marked ones.
fn two_marked_machines() -> Blueprint {
  Blueprint {
    ducts: [
      Duct { name: "main", into: none, min_flow: 1500 },
      Duct { name: "west", into: none, min_flow: 500 },
    ],
    gates: [
      Gate.machine("saw", 400),
      Gate.machine("drill", 500),
      Gate.machine("sander", 600, shut_when_idle: true),
      Gate.machine("buffer", 600, shut_when_idle: true),
      Gate.machine("lathe", 500, duct: 1),
    ],
    fans: [Fan { name: "fan", capacity: 5000 }],
  }
}

test "only the marked gates that are needed stay open, and they keep nobody else waiting" {
  var rig = Rig(two_marked_machines())
  expect rig.work("saw sander buffer", 5s) == "saw sander buffer fan +saw +sander +buffer"
  expect rig.work("saw", 10s) == "saw drill buffer fan +saw"
  expect rig.work("saw lathe", 5s) == "saw drill buffer lathe fan +saw +lathe"
}

test "a newcomer can't count on a marked gate that's left open for another machine" {
  var blueprint = saw_and_sander()
  blueprint.add_machine(Gate.machine("drill", 100))
  var rig = Rig(blueprint)
  _ = rig.work("saw sander", 5s)
  _ = rig.work("saw", 5s)
  expect rig.work("saw drill", 5s) == "saw sander fan +saw" and rig.status("drill") == too_slow
}

test "an idle, marked machine's gate that's stuck open isn't counted on, or ordered open" {
  var rig = Rig(saw_and_sander())
  _ = rig.run(1s)
  rig.floor.set_health("sander", :forced)
  expect rig.work("saw", 5s) == "sander" and rig.status("saw") == too_slow
  expect not rig.floor.gates[1].is_ordered_on
}

test "a marked machine's gate closes while a fan runs on, and the others stay open" {
  var blueprint = Blueprint.marked_sander()
  blueprint.fans[0].starts_per_hour = 60
  var rig = Rig(blueprint)
  _ = rig.work("planer", 5s)
  expect rig.work("planer sander", 10s) == "sander planer fan +sander +planer"
  expect rig.work("", 2s) == "sander planer fan" and rig.floor.gates[1].is_ordered_on
  expect rig.run(1s + tick) == "planer fan" and rig.fan_status("fan") == "running on"
}

test "another gate opens for a fan that's running on, if only a marked machine's was open" {
  var blueprint = Blueprint.marked_sander()
  blueprint.ducts[0].min_flow = 600
  blueprint.fans[0].starts_per_hour = 60
  var rig = Rig(blueprint)
  expect rig.work("sander", 5s) == "sander fan +sander"
  expect rig.work("", 5s) == "end fan" and rig.fan_status("fan") == "running on"
  expect rig.work("sander", 5s) == "sander fan +sander" and rig.start_counts() == [1]
}

test "a fan that's running on keeps one marked machine's gate, if there's no other" {
  (machines, kept) = each(("saw sander", "saw"), ("sander", "sander"))
  var blueprint = saw_and_sander()
  blueprint.ducts[0].min_flow = 600
  blueprint.gates[0].shut_when_idle = true
  blueprint.fans[0].starts_per_hour = 60
  var rig = Rig(blueprint)
  _ = rig.work(machines, 5s)
  expect rig.work("", 50s) == "{kept} fan" and rig.run(15s) == ""
}

test "a waiting machine doesn't get air by taking over from a marked gate for a running-on fan" {
  var blueprint = saw_and_sander()
  blueprint.gates[0].shut_when_idle = true
  blueprint.gates[1].flow = 1500
  blueprint.fans[0].starts_per_hour = 60
  var rig = Rig(blueprint)
  _ = rig.work("sander", 5s)
  _ = rig.work("", 5s)
  expect rig.work("saw", 10s) == "sander fan" and rig.status("saw") == too_slow
  expect rig.run(1m) == ""
}

test "a marked machine's gate only opens for a stray fan while all the others have failed" {
  var blueprint = saw_and_sander()
  blueprint.gates[1].flow = 3000
  var rig = Rig(blueprint)
  rig.floor.set_health("fan", :forced)
  expect rig.run(5s) == "saw fan"
  rig.floor.set_health("saw", :dead)
  expect rig.run(5s) == "sander fan"
  rig.floor.set_health("saw", :sound)
  expect rig.run_until(85s) == "saw fan"  // The retry is a minute after the fan failed.
}

// The saw needs the sander's gate, and the two don't fit beside the drill, which comes second.
fn saw_waits_for_sander(time: Duration) -> Rig {
  var blueprint = Blueprint { ..saw_and_sander(), patience: 10s }
  blueprint.ducts.push(Duct { name: "west", into: none, min_flow: 200 })
  blueprint.gates[1].flow = 1500
  blueprint.add_machine(Gate.machine("drill", 3000, duct: 1))
  blueprint.add_machine(Gate.machine("lathe", 200, duct: 1))
  var rig = Rig(blueprint)
  expect rig.work("saw drill", time) == "drill fan +drill"
  rig
}

test "no air is held for a machine that would lose a later one's gate once that had finished" {
  var rig = saw_waits_for_sander(5s)
  expect rig.work("saw drill sander", 10s) == "sander drill fan +sander +drill"
  expect rig.work("saw drill sander lathe", 3s).contains("+lathe")
}

test "air is held for a machine that needs the gate of a marked one that's held back" {
  var rig = saw_waits_for_sander(15s)
  expect rig.work("saw drill sander", 5s) == "drill fan +drill"
  expect rig.status("sander") == "must wait: air is being held for saw"
  expect rig.work("saw sander", 10s) == "saw sander fan +saw +sander"
}

test "the gate that will take over from a later, marked machine's is in the way of a hold" {
  (end_flow, is_held) = each((700, true), (900, false))
  var blueprint = Blueprint { ..Blueprint.marked_sander(), patience: 10s }
  blueprint.gates[3].flow = end_flow
  blueprint.add_machine(Gate.machine("lathe", 200))
  blueprint.fans[0].capacity = 3700
  var rig = Rig(blueprint)
  rig.floor.set_health("planer", :dead)
  _ = rig.work("saw planer", 15s)
  _ = rig.work("saw planer sander lathe", 5s)
  rig.mend()
  expect rig.run(1m) == "saw sander lathe fan +saw +sander +lathe"
  expect (held_for(rig.keeper) is not none) == is_held
}
