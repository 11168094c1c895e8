// Moves the plant toward the present leg of a plan, one safe step at each poll. Only this module
// can make Orders, so its claims cover whatever is sent to the controller, whichever leg was
// chosen.
part proofs/orders

import ./airflow { can_fans_keep_up, has_air, is_supplied, stays_open, sweeps }
import ./plant { Plant }
import ./readings { Lineup, Reading }
import ./subsets { intersection, union }

pub type Orders { pub readonly lineup: Lineup, pub readonly is_cleared: List<Bool> }

spec fn keeps_a_gate_open(reading: Reading, next: Lineup) -> Bool {
  any at in 0..reading.gates.size {
    reading.gates[at].position is :on and reading.gates[at].is_ordered_on and next.gates[at]
  }
}

spec fn closes_a_gate(reading: Reading, next: Lineup) -> Bool {
  any at in 0..reading.gates.size { reading.gates[at].is_ordered_on and not next.gates[at] }
}

// `is_in_use` says that a machine relies on the air that's moving now, so the step mustn't overload
// the fans even for a moment.
pub fn toward(plant: Plant, reading: Reading, leg: Lineup, is_in_use: Bool) -> Orders {
  require reading.fits(plant), leg.fits(plant)
  claim result.lineup.fits(plant) and result.is_cleared.size == plant.machines.size

  // A fan is never started, or kept running, against closed gates.
  claim if result.lineup.fans.has(true) { keeps_a_gate_open(reading, result.lineup) }

  // The last open gate is never closed on a fan that may be turning.
  claim if closes_a_gate(reading, result.lineup) and not keeps_a_gate_open(reading, result.lineup) {
    every fan in reading.fans { fan.position is :off and not fan.is_ordered_on }
  }

  // New gates open before old ones close.
  claim if closes_a_gate(reading, result.lineup) {
    every at in 0..plant.gates.size {
      if leg.gates[at] or result.lineup.gates[at] { reading.gates[at].position is :on }
    }
  }

  // The leg's gates are only put off while another gate stays open.
  claim every at in 0..plant.gates.size {
    if leg.gates[at] {
      result.lineup.gates[at] or keeps_a_gate_open(reading, result.lineup)
    }
  }

  // A fan that the leg keeps is only stopped if no gate is open.
  claim every at, fan in reading.fans {
    if fan.is_ordered_on and leg.fans[at] and reading.gates.any(gate => gate.is_steadily_on()) {
      result.lineup.fans[at]
    }
  }

  // Nothing is opened or started that the leg doesn't have.
  claim every at, gate in reading.gates {
    if result.lineup.gates[at] { leg.gates[at] or gate.is_ordered_on }
  }

  claim every at, fan in reading.fans {
    if result.lineup.fans[at] { leg.fans[at] or fan.is_ordered_on }
  }

  // A machine is cleared exactly when it's switched on and every duct on its path has its minimum.
  claim every machine in 0..plant.machines.size {
    result.is_cleared[machine]
      == (reading.is_running[machine] and has_air(plant, reading, result.lineup, machine))
  }

  // No step on the way takes the air from a machine that the leg provides for.
  claim every machine in 0..plant.machines.size {
    if is_in_use
        and has_air(plant, reading, reading.lineup(), machine)
        and sweeps(plant, leg.gates, machine) {
      has_air(plant, reading, result.lineup, machine)
    }
  } by {
    keeps_air(plant, reading, reading.lineup(), leg, result.lineup, is_in_use, machine)
  }

  lineup = next_lineup(plant, reading, leg, is_in_use)
  with_air = airflow.machines_with_air(plant, reading, lineup)
  Orders { lineup, is_cleared: intersection(reading.is_running, with_air) }
}

// Every gate that's open stays open, or else all of the leg's are open and stay so.
spec fn keeps_old_or_new_gates(
  reading: Reading,
  in_force: Lineup,
  leg: Lineup,
  next: Lineup,
) -> Bool {
  (every at in 0..reading.gates.size {
    if stays_open(reading, in_force, at) { next.gates[at] }
  })
    or every at in 0..reading.gates.size {
      if leg.gates[at] { stays_open(reading, next, at) }
    }
}

fn next_lineup(plant: Plant, reading: Reading, leg: Lineup, is_in_use: Bool) -> Lineup {
  require reading.fits(plant), leg.fits(plant)
  claim result.fits(plant)
  claim if result.fans.has(true) { keeps_a_gate_open(reading, result) }
  claim if closes_a_gate(reading, result) {
    result.gates == leg.gates
      and (every at in 0..plant.gates.size {
        if leg.gates[at] { stays_open(reading, result, at) }
      })
      and (leg.gates.has(true)
        or every fan in reading.fans { fan.position is :off and not fan.is_ordered_on })
  }

  claim every at in 0..plant.gates.size {
    if leg.gates[at] { result.gates[at] or keeps_a_gate_open(reading, result) }
  }

  claim keeps_old_or_new_gates(reading, reading.lineup(), leg, result)
  claim if is_in_use
      and is_supplied(plant, reading, reading.lineup())
      and keeps_a_gate_open(reading, result) {
    is_supplied(plant, reading, result)
  }

  in_force = reading.lineup()
  open = reading.gates.map(gate => gate.is_steadily_on())
  are_gates_ready = every at in 0..open.size { open[at] or not leg.gates[at] }
  may_close =
    are_gates_ready and (leg.gates.has(true) or reading.fans.all(fan => fan.is_steadily_off()))
  gates = if may_close { leg.gates } else { union(in_force.gates, leg.gates) }

  has_inlet = any at in 0..open.size { open[at] and gates[at] }
  if not has_inlet {
    return Lineup { gates, fans: List.filled(plant.fans.size, false) }
  }

  if not is_in_use {
    // There's no flow to keep up, so no fan starts until all the gates are open.
    return Lineup {
      gates,
      fans: if are_gates_ready { leg.fans } else { intersection(in_force.fans, leg.fans) },
    }
  }

  // Old fans stop, and new gates open, only once the fans that are at speed can spare the air.
  on_new_fans = Lineup { gates, fans: leg.fans }
  if can_fans_keep_up(plant, reading, on_new_fans) { return on_new_fans }

  on_all_fans = Lineup { gates, fans: union(in_force.fans, leg.fans) }
  if can_fans_keep_up(plant, reading, on_all_fans) { return on_all_fans }

  Lineup { gates: in_force.gates, fans: on_all_fans.fans }
}
