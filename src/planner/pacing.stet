// Old gates close, and fans start from rest, once all the gates that are aimed for are open. On a
// busy floor that might never be, so the orders aim for one leg of the plan at a time.
part of planner

// The idle, marked machines' gates that are ordered open and aren't among these, oldest first.
fn gates_to_shut(poll: Poll, gates: [Bool]) -> List<Size> {
  claim every gate in result { is_to_be_shut(poll.plant, poll.in_need, gate) }

  Poll { plant, reading, queue, in_need, .. } = poll
  var shutting = List<Size>()
  for at, machine in plant.machines {
    is_unwanted = reading.gates[machine.gate].is_ordered_on and not gates[machine.gate]
    if machine.shut_when_idle and not in_need.has(at) and is_unwanted {
      shutting.push(machine.gate)
    }
  }

  shutting.sorted_by(gate => queue.shutting.find(gate) else queue.shutting.size)
}

// Returns the target itself, unless its new gates would hold up a fan, a machine or a marked gate.
fn Budget.next_leg(self, poll: Poll, target: Lineup, served: [Size], shutting: [Size]) -> Lineup {
  require target.fits(poll.plant), @offers.size == poll.plant.gates.size
  proved require can_keep_air(poll, target, @offers)
  claim is_leg_toward(poll, result, target, @offers)
  claim poll.aired.is_empty() or keeps_air_by(poll, target, @offers, shutting, result.gates)

  Poll { reading, queue, aired, .. } = poll
  has_new_gate = any at, gate in reading.gates { target.gates[at] and not gate.is_ordered_on }
  if not has_new_gate { return target }
  if aired.is_empty() and @leg_to_first_air(poll, target, served) is some(leg) { return leg }

  // The gates that were put off while a marked one closed go next, even if another is to close.
  has_shut_one = queue.shutting.any(gate => not reading.gates[gate].is_ordered_on)
  gates = if not shutting.is_empty() and not has_shut_one {
    @gates_while_shutting(poll, target, shutting)
  } else if not aired.is_empty() and not is_within_supply(poll, target.gates) {
    @gates_while_fans_start(poll, target, served)
  } else {
    return target
  }

  if not gates.has(true) { return target }

  // With nobody to give air to, these gates are no reason to start a fan.
  fans = if aired.is_empty() {
    intersection(target.fans, reading.lineup().fans)
  } else {
    target.fans
  }

  Lineup { gates, fans }
}

// The gates to aim for, so that marked ones only wait for stand-ins and those that are opening.
fn Budget.gates_while_shutting(self, poll: Poll, target: Lineup, shutting: [Size]) -> List<Bool> {
  require target.fits(poll.plant), @offers.size == poll.plant.gates.size
  proved require can_keep_air(poll, target, @offers)
  claim opens_nothing_else(result, target, poll.reading, @offers)
  claim keeps_air_by(poll, target, @offers, shutting, result)

  Poll { plant, reading, aired, .. } = poll
  ordered = @ordered_for_aired(reading)
  prove every machine in aired { sweeps(plant, ordered, machine) } by {
    airflow.air_sweeps(plant, reading, reading.lineup(), ordered, machine)
  }

  fewer = prune_listed_gates(plant, aired, ordered, shutting)
  if shutting.any(gate => not fewer[gate]) { return fewer }

  // Stand-ins have to open. The other new gates go with them, unless they'd wait for a fan.
  if is_within_supply(poll, target.gates) { return target.gates }

  all_gates = union(target.gates, without(ordered, shutting))
  prove every machine in aired { sweeps(plant, all_gates, machine) } by {
    airflow.more_gates_sweep(plant, target.gates, all_gates, machine)
  }

  prune_listed_gates(plant, aired, all_gates, only_in(plant, target.gates, ordered))
}

// The gates to aim for, so that the next machine doesn't wait for the fans of those behind it.
fn Budget.gates_while_fans_start(self, poll: Poll, target: Lineup, served: [Size]) -> List<Bool> {
  require target.fits(poll.plant), @offers.size == poll.plant.gates.size
  proved require can_keep_air(poll, target, @offers)
  claim opens_nothing_else(result, target, poll.reading, @offers)
  claim keeps_air_by(poll, target, @offers, [], result)

  Poll { plant, reading, aired, .. } = poll
  ordered = @ordered_for_newcomers(reading)
  is_swept = airflow.machines_swept(plant, ordered)
  next = served.first_where(machine => not is_swept[machine] and not aired.has(machine))
    else return target.gates
  all_gates = union(ordered, target.gates)
  needed = prune_listed_gates(plant, [next], all_gates, only_in(plant, target.gates, ordered))
  gates = union(needed, @ordered_for_aired(reading))
  prove every machine in aired { sweeps(plant, gates, machine) } by {
    airflow.air_sweeps(plant, reading, reading.lineup(), gates, machine)
  }

  gates
}

// While nobody has air, the machines at the head of the queue get it by the gates that are ordered
// open already. Returns none if they can't, or if the rest of the target wouldn't hold them up.
fn Budget.leg_to_first_air(self, poll: Poll, target: Lineup, served: [Size]) -> Lineup? {
  require target.fits(poll.plant), @offers.size == poll.plant.gates.size
  claim if result is some(leg) { is_leg_toward(poll, leg, target, @offers) }

  Poll { plant, reading, .. } = poll
  ordered = @ordered_for_newcomers(reading)
  is_swept = airflow.machines_swept(plant, ordered)
  first = served[..served.find_where(machine => not is_swept[machine]) else served.size]
  if first.is_empty() { return none }

  // A failed fan that's being retried is only counted on if the target can't do without it.
  var planned = poll.roster.sound.filter(fan => target.fans[fan])
  if not @can_supply(plant, planned, target.gates) {
    planned = @usable_fans.filter(fan => target.fans[fan])
  }

  all_gates = union(ordered, target.gates)
  if @can_supply(plant, planned.filter(fan => reading.fans[fan].is_ordered_on), all_gates) {
    return none
  }

  gates = prune_listed_gates(plant, first, ordered, only_in(plant, ordered, target.gates))
  prove gates[plant.machines[first[0]].gate]

  // Fans that are on their way aren't changed for the sake of later machines.
  started = poll.roster.sound.filter(fan => reading.fans[fan].is_ordered_on)
  if @can_supply(plant, started, gates) {
    wanted = union(target.fans, subsets.of(plant.fans.size, started))
    fans = intersection(wanted, reading.lineup().fans)
    return Lineup { gates, fans }
  }

  if @can_supply(plant, planned, gates) { Lineup { gates, fans: target.fans } } else { none }
}

// The gates that are ordered open, and that a machine with air may count on. That includes any
// that are left open, since its air may depend on them (rule 5).
fn Budget.ordered_for_aired(self, reading: Reading) -> List<Bool> {
  List.filled_by(
    reading.gates.size,
    at => reading.gates[at].is_ordered_on and @offers[at] is not :unusable,
  )
}

// The same for a newcomer, which is never let in on the strength of a gate that's left open.
fn Budget.ordered_for_newcomers(self, reading: Reading) -> List<Bool> {
  List.filled_by(
    reading.gates.size,
    at => reading.gates[at].is_ordered_on and @offers[at].is_usable,
  )
}

// The fans that are at speed can supply these gates, as well as those that aren't closed.
fn is_within_supply(poll: Poll, gates: [Bool]) -> Bool {
  airflow.can_fans_keep_up(poll.plant, poll.reading, Lineup { ..poll.reading.lineup(), gates })
}

fn Budget.can_supply(self, plant: Plant, fans: [Size], gates: [Bool]) -> Bool {
  fan_choice.capacity(plant, fans) >= @demand(plant, gates).lasting
}

// Leaves out each of the `listed` gates in turn, if the machines can do without it. It never opens
// a stand-in.
fn prune_listed_gates(plant: Plant, machines: [Size], gates: [Bool], listed: [Size]) -> List<Bool> {
  require gates.size == plant.gates.size
  claim result.size == gates.size
  claim every at, is_open in gates { result[at] == is_open or (is_open and listed.has(at)) }
  claim if sweeps_all(plant, gates, machines) { sweeps_all(plant, result, machines) }

  var kept = copy gates
  for gate in listed {
    fewer = without(kept, [gate])
    is_swept = airflow.machines_swept(plant, fewer)
    if machines.all(machine => is_swept[machine]) { kept = fewer }
  }

  kept
}

// Those of these gates that aren't among the others, largest first.
fn only_in(plant: Plant, gates: [Bool], others: [Bool]) -> List<Size> {
  numbers_where(plant.gates.size, at => gates[at] and not others[at])
    .sorted_by(at => -plant.gates[at].flow)
}
