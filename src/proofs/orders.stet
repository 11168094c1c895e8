// Why a step keeps the air on a machine.
part of orders

proof fn keeps_air(
  plant: Plant,
  reading: Reading,
  in_force: Lineup,
  leg: Lineup,
  next: Lineup,
  is_in_use: Bool,
  machine: Size,
) {
  require reading.fits(plant), in_force.fits(plant), leg.fits(plant), next.fits(plant)
  require machine < plant.machines.size
  require keeps_old_or_new_gates(reading, in_force, leg, next)
  require if is_in_use
      and is_supplied(plant, reading, in_force)
      and keeps_a_gate_open(reading, next) {
    is_supplied(plant, reading, next)
  }

  claim if is_in_use
      and has_air(plant, reading, in_force, machine)
      and sweeps(plant, leg.gates, machine) {
    has_air(plant, reading, next, machine)
  }

  if is_in_use
      and has_air(plant, reading, in_force, machine)
      and sweeps(plant, leg.gates, machine) {
    // The machine's own gate stays open, so the fans keep up.
    prove keeps_a_gate_open(reading, next)
    if every at in 0..reading.gates.size {
      if leg.gates[at] { stays_open(reading, next, at) }
    } {
      // The leg's gates are all open, and take over.
      airflow.sweeping_gives_air(plant, reading, next, leg.gates, machine)
    } else {
      // Until then, no gate closes.
      airflow.more_gates_keep_air(plant, reading, in_force, next, machine)
    }
  }
}
