// The terms for what's claimed of a leg.
part of planner

// On the way to the target, it opens and starts nothing else, and lets go of no fan that's in it.
spec fn is_leg_toward(poll: Poll, leg: Lineup, target: Lineup, offers: [Offer]) -> Bool {
  opens_nothing_else(leg.gates, target, poll.reading, offers)
    and leg.fans.size == poll.reading.fans.size
    and (if target.gates.has(true) { leg.gates.has(true) })
    and every at, fan in poll.reading.fans {
      if target.fans[at] {
        leg.fans[at] or not fan.is_ordered_on
      } else if leg.fans[at] {
        fan.is_ordered_on and poll.roster.sound.has(at)
      }
    }
}

spec fn opens_nothing_else(
  gates: [Bool],
  target: Lineup,
  reading: Reading,
  offers: [Offer],
) -> Bool {
  gates.size == reading.gates.size and every at, gate in reading.gates {
    if gates[at] {
      target.gates[at] or (gate.is_ordered_on and offers[at] is not :unusable)
    }
  }
}

// The open gates are on offer, and the target's are enough for the machines that have air.
spec fn can_keep_air(poll: Poll, target: Lineup, offers: [Offer]) -> Bool {
  sweeps_all(poll.plant, target.gates, poll.aired) and every at, gate in poll.reading.gates {
    if gate.is_steadily_on() { offers[at] is not :unusable }
  }
}

// These gates are enough for the machines that have air. They're the target's, or else they leave
// out no usable gate that's ordered open, unless it's `shutting`.
spec fn keeps_air_by(
  poll: Poll,
  target: Lineup,
  offers: [Offer],
  shutting: [Size],
  gates: [Bool],
) -> Bool {
  sweeps_all(poll.plant, gates, poll.aired)
    and (gates == target.gates or every at, gate in poll.reading.gates {
      if gate.is_ordered_on and not gates[at] { offers[at] is :unusable or shutting.has(at) }
    })
}

spec fn sweeps_all(plant: Plant, gates: [Bool], machines: [Size]) -> Bool {
  every machine in machines {
    machine < plant.machines.size and sweeps(plant, gates, machine)
  }
}
