// Lemmas about who has air.
part of airflow

// The gates that give a machine air sweep its ducts.
pub proof fn air_sweeps(
  plant: Plant,
  reading: Reading,
  next: Lineup,
  is_open: [Bool],
  machine: Size,
) {
  require reading.fits(plant), next.fits(plant), machine < plant.machines.size
  require is_open.size == plant.gates.size
  require every gate in 0..plant.gates.size {
    if stays_open(reading, next, gate) { is_open[gate] }
  }

  claim if has_air(plant, reading, next, machine) { sweeps(plant, is_open, machine) }
}

// Gates that sweep a machine's ducts give it air, if they stay open and the fans keep up.
pub proof fn sweeping_gives_air(
  plant: Plant,
  reading: Reading,
  next: Lineup,
  is_open: [Bool],
  machine: Size,
) {
  require reading.fits(plant), next.fits(plant), machine < plant.machines.size
  require is_open.size == plant.gates.size
  require every gate in 0..plant.gates.size {
    if is_open[gate] { stays_open(reading, next, gate) }
  }

  require is_supplied(plant, reading, next)
  claim if sweeps(plant, is_open, machine) { has_air(plant, reading, next, machine) }
}

// Opening more gates takes nobody's air, as long as the fans keep up.
pub proof fn more_gates_keep_air(
  plant: Plant,
  reading: Reading,
  in_force: Lineup,
  next: Lineup,
  machine: Size,
) {
  require reading.fits(plant), in_force.fits(plant), next.fits(plant), machine < plant.machines.size
  require every gate in 0..plant.gates.size {
    if stays_open(reading, in_force, gate) { next.gates[gate] }
  }

  require is_supplied(plant, reading, next)
  claim if has_air(plant, reading, in_force, machine) { has_air(plant, reading, next, machine) }
}

// Nor does it slow any duct.
pub proof fn more_gates_sweep(plant: Plant, fewer: [Bool], more: [Bool], machine: Size) {
  require fewer.size == plant.gates.size,
    more.size == plant.gates.size,
    machine < plant.machines.size
  require every gate in 0..plant.gates.size {
    if fewer[gate] { more[gate] }
  }

  claim if sweeps(plant, fewer, machine) { sweeps(plant, more, machine) }
}

// An open gate draws air through every duct on its path.
pub proof fn open_gate_draws(plant: Plant, is_open: [Bool], gate: Size) {
  require is_open.size == plant.gates.size, gate < plant.gates.size, is_open[gate]
  claim every duct in plant.gates[gate].path { flow_through(plant, is_open, duct) > 0 }
}

// Moving one gate changes the flow in the ducts on its path, and in no others.
pub proof fn one_gate_moves(plant: Plant, before: [Bool], after: [Bool], gate: Size) {
  require before.size == plant.gates.size, gate < plant.gates.size
  require after == before.with_item_at(gate, not before[gate])
  claim every duct in 0..plant.ducts.size {
    change = if plant.gates[gate].path.has(duct) { plant.gates[gate].flow } else { 0 }
    flow_through(plant, after, duct)
      == flow_through(plant, before, duct) + if after[gate] { change } else { -change }
  }
}
