// Works out which machines have enough air.
//
// An open gate draws its rated flow, as long as the fans can supply all the gates that draw. Gates
// and fans take time to obey, so each answer is for the worst moment between a reading and the
// `next` lineup.
part proofs/airflow

import ./plant { Plant }
import ./readings { Device, Lineup, Position, Reading }

// ## The rule

// A gate is counted on only if it's open, and neither the last order nor the next closes it.
pub spec fn stays_open(reading: Reading, next: Lineup, gate: Int) -> Bool {
  reading.gates[gate].position is :on and reading.gates[gate].is_ordered_on and next.gates[gate]
}

spec fn least_flow(plant: Plant, reading: Reading, next: Lineup, duct: Int) -> Int {
  range_list(0, plant.gates.size).sum(gate => {
    passes = stays_open(reading, next, gate) and plant.gates[gate].path.has(duct)
    if passes { plant.gates[gate].flow } else { 0 }
  })
}

spec fn most_demand(plant: Plant, reading: Reading, next: Lineup) -> Int {
  range_list(0, plant.gates.size).sum(gate => {
    now = reading.gates[gate]
    stays_closed = now.position is :off and not now.is_ordered_on and not next.gates[gate]
    if stays_closed { 0 } else { plant.gates[gate].flow }
  })
}

spec fn least_supply(plant: Plant, reading: Reading, next: Lineup) -> Int {
  range_list(0, plant.fans.size).sum(fan => {
    now = reading.fans[fan]
    keeps_running = now.position is :on and now.is_ordered_on and next.fans[fan]
    if keeps_running { plant.fans[fan].capacity } else { 0 }
  })
}

pub spec fn is_supplied(plant: Plant, reading: Reading, next: Lineup) -> Bool {
  most_demand(plant, reading, next) <= least_supply(plant, reading, next)
}

// The machine's gate is open, the fans supply every gate that may draw, and every duct on the
// machine's path meets its minimum.
pub spec fn has_air(plant: Plant, reading: Reading, next: Lineup, machine: Int) -> Bool {
  gate = plant.machines[machine].gate
  stays_open(reading, next, gate)
    and is_supplied(plant, reading, next)
    and every duct in plant.gates[gate].path {
      least_flow(plant, reading, next, duct) >= plant.ducts[duct].min_flow
    }
}

// What a duct carries once just these gates are open.
pub spec fn flow_through(plant: Plant, is_open: [Bool], duct: Int) -> Int {
  range_list(0, plant.gates.size).sum(gate => {
    if is_open[gate] and plant.gates[gate].path.has(duct) { plant.gates[gate].flow } else { 0 }
  })
}

// These gates include the machine's, and bring every duct on its path up to its minimum.
pub spec fn sweeps(plant: Plant, is_open: [Bool], machine: Int) -> Bool {
  gate = plant.machines[machine].gate
  is_open[gate] and every duct in plant.gates[gate].path {
    flow_through(plant, is_open, duct) >= plant.ducts[duct].min_flow
  }
}

// Whatever the flows add up to, nobody has air behind a closed gate, or with no fan at speed.
pub proof fn air_takes_a_gate_and_a_fan(
  plant: Plant,
  reading: Reading,
  next: Lineup,
  machine: Size,
) {
  require reading.fits(plant), next.fits(plant), machine < plant.machines.size
  require has_air(plant, reading, next, machine)
  claim reading.gates[plant.machines[machine].gate].position is :on
  claim any fan in 0..plant.fans.size { reading.fans[fan].position is :on and next.fans[fan] }
}

// A gate or a fan has taken its order, and hasn't left a position that it was to stay in.
spec fn obeys(before: Device, is_to_be_on: Bool, after: Device) -> Bool {
  is_to_stay = before.is_ordered_on == is_to_be_on
    and before.position == if is_to_be_on { Position.on } else { :off }
  after.is_ordered_on == is_to_be_on and (not is_to_stay or after.position == before.position)
}

// The air that some orders promise is there at any later reading, however slowly the gates and fans
// move, unless one of them moves by itself. So what `Keeper.step` claims of one poll carries over
// to the next.
pub proof fn air_lasts(
  plant: Plant,
  reading: Reading,
  next: Lineup,
  later: Reading,
  machine: Size,
) {
  require reading.fits(plant), next.fits(plant), later.fits(plant), machine < plant.machines.size
  require every at, gate in reading.gates { obeys(gate, next.gates[at], later.gates[at]) }
  require every at, fan in reading.fans { obeys(fan, next.fans[at], later.fans[at]) }
  claim if has_air(plant, reading, next, machine) { has_air(plant, later, later.lineup(), machine) }

  prove most_demand(plant, later, later.lineup()) <= most_demand(plant, reading, next)
  prove least_supply(plant, reading, next) <= least_supply(plant, later, later.lineup())
  prove every duct in 0..plant.ducts.size {
    least_flow(plant, reading, next, duct) <= least_flow(plant, later, later.lineup(), duct)
  }
}

// ## The code

pub fn can_fans_keep_up(plant: Plant, reading: Reading, next: Lineup) -> Bool {
  require reading.fits(plant), next.fits(plant)
  claim result == is_supplied(plant, reading, next)

  var demand = 0, supply = 0
  for at, gate in plant.gates {
    if next.gates[at] or not reading.gates[at].is_steadily_off() { demand += gate.flow }
  }

  for at, fan in plant.fans {
    if next.fans[at] and reading.fans[at].is_steadily_on() { supply += fan.capacity }
  }

  demand <= supply
}

fn duct_flow(plant: Plant, reading: Reading, next: Lineup, duct: Size) -> Int {
  require reading.fits(plant), next.fits(plant)
  claim result == least_flow(plant, reading, next, duct)

  var flow = 0
  for at, gate in plant.gates {
    if next.gates[at] and reading.gates[at].is_steadily_on() and gate.path.has(duct) {
      flow += gate.flow
    }
  }

  flow
}

// Returns, for each machine, whether it has air.
pub fn machines_with_air(plant: Plant, reading: Reading, next: Lineup) -> List<Bool> {
  require reading.fits(plant), next.fits(plant)
  claim result.size == plant.machines.size
  claim every machine in 0..result.size {
    result[machine] == has_air(plant, reading, next, machine)
  }

  are_fans_enough = can_fans_keep_up(plant, reading, next)
  is_fast_enough = List.filled_by(
    plant.ducts.size,
    duct => duct_flow(plant, reading, next, duct) >= plant.ducts[duct].min_flow,
  )

  plant.machines.map(machine => {
    are_fans_enough
      and next.gates[machine.gate]
      and reading.gates[machine.gate].is_steadily_on()
      and plant.gates[machine.gate].path.all(duct => is_fast_enough[duct])
  })
}

// Returns, for each machine, whether these gates are enough for it.
pub fn machines_swept(plant: Plant, is_open: [Bool]) -> List<Bool> {
  require is_open.size == plant.gates.size
  claim result.size == plant.machines.size
  claim every machine in 0..result.size { result[machine] == sweeps(plant, is_open, machine) }

  var flows = List.filled(plant.ducts.size, 0)
  for at in 0..plant.gates.size {
    invariant flows.size == plant.ducts.size and every duct in 0..flows.size {
      flows[duct] == range_list(0, at).sum(other => {
        if is_open[other] and plant.gates[other].path.has(duct) {
          plant.gates[other].flow
        } else {
          0
        }
      })
    }

    if is_open[at] { add_flow(edit flows, plant, at) }
  }

  prove every duct in 0..flows.size { flows[duct] == flow_through(plant, is_open, duct) }

  plant.machines.map(machine => {
    is_open[machine.gate]
      and plant.gates[machine.gate].path.all(duct => flows[duct] >= plant.ducts[duct].min_flow)
  })
}

fn add_flow(edit flows: List<Int>, plant: Plant, gate: Size) {
  require flows.size == plant.ducts.size, gate < plant.gates.size
  claim flows.size == plant.ducts.size and every duct in 0..flows.size {
    flows[duct]
      == (old flows)[duct]
        + if plant.gates[gate].path.has(duct) { plant.gates[gate].flow } else { 0 }
  }

  for duct in plant.gates[gate].path { flows[duct] += plant.gates[gate].flow }
}
