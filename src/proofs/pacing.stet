// The terms for what's claimed of a leg.
part of planner

// On the way to the target, it opens and starts nothing else, and lets go of no fan that's in it.
spec fn is_leg_toward(
  leg: Lineup,
  target: Lineup,
  reading: Reading,
  offers: [Offer],
  sound: [Size],
) -> Bool {
  opens_nothing_else(leg.gates, target, reading, offers)
    and leg.fans.size == reading.fans.size
    and (if target.gates.has(true) { leg.gates.has(true) })
    and every at, fan in reading.fans {
      if target.fans[at] {
        leg.fans[at] or not fan.is_ordered_on
      } else if leg.fans[at] {
        fan.is_ordered_on and sound.has(at)
      }
    }
}

spec fn opens_nothing_else(
  gates: [Bool],
  target: Lineup,
  reading: Reading,
  offers: [Offer],
) -> Bool {
  gates.size == reading.gates.size and every at, gate in reading.gates {
    if gates[at] {
      target.gates[at] or (gate.is_ordered_on and offers[at] is not :unusable)
    }
  }
}

// The machines have air by gates that are on offer, and the target's are enough for them too.
spec fn can_keep_air(
  plant: Plant,
  reading: Reading,
  target: Lineup,
  offers: [Offer],
  machines: [Size],
) -> Bool {
  sweeps_all(plant, target.gates, machines)
    and (every machine in machines { has_air(plant, reading, reading.lineup(), machine) })
    and every at, gate in reading.gates {
      if gate.is_steadily_on() { offers[at] is not :unusable }
    }
}

// These gates are enough for the machines. They're the target's, or else they leave out no usable
// gate that's ordered open, unless it's `shutting`.
spec fn keeps_air_by(
  plant: Plant,
  reading: Reading,
  target: Lineup,
  offers: [Offer],
  machines: [Size],
  shutting: [Size],
  gates: [Bool],
) -> Bool {
  sweeps_all(plant, gates, machines)
    and (gates == target.gates or every at, gate in reading.gates {
      if gate.is_ordered_on and not gates[at] { offers[at] is :unusable or shutting.has(at) }
    })
}

spec fn sweeps_all(plant: Plant, gates: [Bool], machines: [Size]) -> Bool {
  every machine in machines {
    machine < plant.machines.size and sweeps(plant, gates, machine)
  }
}
