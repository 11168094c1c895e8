// Why a step keeps the air on a machine.
part of orders

proof fn keeps_air(
  plant: Plant,
  reading: Reading,
  held: Lineup,
  target: Lineup,
  next: Lineup,
  is_in_use: Bool,
  machine: Size,
) {
  require reading.fits(plant), held.fits(plant), target.fits(plant), next.fits(plant)
  require machine < plant.machines.size
  require keeps_old_or_new_gates(reading, held, target, next)
  require if is_in_use and is_supplied(plant, reading, held) and keeps_a_gate_open(reading, next) {
    is_supplied(plant, reading, next)
  }

  claim if is_in_use
      and has_air(plant, reading, held, machine)
      and sweeps(plant, target.gates, machine) {
    has_air(plant, reading, next, machine)
  }

  if is_in_use and has_air(plant, reading, held, machine) and sweeps(plant, target.gates, machine) {
    // The machine's own gate stays open, so the fans keep up.
    prove keeps_a_gate_open(reading, next)
    if every at in 0..reading.gates.size {
      if target.gates[at] { stays_open(reading, next, at) }
    } {
      // The target's gates are all open, and take over.
      airflow.sweeping_gives_air(plant, reading, next, target.gates, machine)
    } else {
      // Until then, no gate closes.
      airflow.more_gates_keep_air(plant, reading, held, next, machine)
    }
  }
}
