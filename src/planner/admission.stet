// Lets machines in, in their order, and gives each of the others its reason to wait.
part of planner

// Who is to have air, with which gates, and why the rest of the queue isn't.
type Admission {
  served: List<Size>,
  gates: List<Bool>,
  refused: Map<Size, Refusal> = Map(),
  // What the fans would have to supply to let in a machine that waits for a failed one, if any
  // does.
  hoped_for: Demand? = none,
}

// Its gates are usable and enough, and it keeps to the hold.
spec fn Admission.is_whole(self, poll: Poll, offers: [Offer], hold: Hold?) -> Bool {
  Poll { plant, reading, with_air, .. } = poll
  @gates.size == plant.gates.size
    and (every each in @served { each < plant.machines.size and sweeps(plant, @gates, each) })
    and (every at, offer in offers {
      if @gates[at] { offer is not :unusable }
    })
    and if hold is some(held) {
      (every each in @served { with_air[each] or not held.held_back.has(each) })
        and (@served.has(held.machine) or opens_none_of(plant, reading, @gates, held.held_back))
    }
}

// Each of the machines is served, or else has no air and is given a reason.
spec fn Admission.answers(self, machines: [Size], with_air: [Bool]) -> Bool {
  every each in machines {
    @served.has(each) or (@refused.has(each) and with_air.get(each) == false)
  }
}

// A plan's machines all wait for its fans. So it only counts on one whose fault is "won't run" once
// the sound ones have done all that they can.
fn Budget.admit_sound_first(self, poll: Poll, hold: Hold?) -> Admission {
  require @offers.size == poll.plant.gates.size
  proved require every at, gate in poll.reading.gates {
    if gate.is_steadily_on() { @offers[at] is not :unusable }
  }

  proved require if hold is some(held) { held.is_drawn_from(poll.queue) }
  claim result.is_whole(poll, @offers, hold)
  claim result.answers(poll.in_need, poll.with_air)

  Poll { plant, with_air, .. } = poll
  hopeful = @admit(poll, hold)
  is_settled =
    hopeful.served.all(machine => with_air[machine]) and not @has_gate_to_close(hopeful.gates)
  if poll.roster.sound == @usable_fans or is_settled { return hopeful }

  var sure = @with_fans(plant, poll.roster.sound).admit(poll, hold)

  // An old gate that's closing may leave the sound fans enough air.
  is_making_room = any at, is_still_drawing in @is_still_drawing {
    is_still_drawing and not sure.gates[at] and not hopeful.gates[at]
  }

  if sure.served.all(machine => with_air[machine]) and not is_making_room { return hopeful }

  // A busy floor may never let that machine in for a try, so its fan is tried meanwhile.
  if hopeful.served.any(machine => not sure.served.has(machine)) {
    sure.hoped_for = @demand(plant, hopeful.gates)
  }

  sure
}

// Lets in each machine that fits, in the queue's order, beside those that have air.
fn Budget.admit(self, poll: Poll, hold: Hold?) -> Admission {
  require @offers.size == poll.plant.gates.size
  proved require every at, gate in poll.reading.gates {
    if gate.is_steadily_on() { @offers[at] is not :unusable }
  }

  proved require if hold is some(held) { held.is_drawn_from(poll.queue) }
  claim result.is_whole(poll, @offers, hold)
  claim result.answers(poll.in_need, poll.with_air)

  Poll { plant, queue, with_air, in_need, aired, .. } = poll

  // During a hold, this has to choose just as `after_changeover` does, or the hold might never end.
  keeping = @keeping_closed(poll, if hold is none { [] } else { queue.waiting })
  gates = keeping.replace_left_open(plant, aired, keeping.gates_to_keep(poll, aired))
  budget = @leaving_open(gates)

  var so_far = Admission { served: copy aired, gates: copy gates }

  // While room is being made for a machine, those behind it wait for the same reason as it does.
  var reason_to_yield: Refusal? = none, short_of_air = List<Size>()
  for place, machine in in_need {
    invariant so_far.is_whole(poll, @offers, hold)
    invariant so_far.answers(in_need[..place], with_air)
    invariant every each in aired { so_far.served.has(each) }

    if with_air[machine] { continue }

    group = copy so_far.served + [machine]
    outcome = budget.gates_for(plant, group)
    :found(without_hold) = outcome else {
      refusal = @refusal(plant, machine, has_given_up: outcome is :gave_up)
      so_far.refused[machine] = refusal
      if refusal is :too_little_air | :no_choice_found { short_of_air.push(machine) }
      continue
    }

    var wider = without_hold
    if hold is some(held) {
      wider = budget.gates_during(poll, held, group, machine, without_hold) else {
        so_far.refused[machine] = :held_for(held.machine)
        continue
      }
    }

    // The air that old gates are about to give up mustn't go to someone further back.
    if place >= queue.served.size and reason_to_yield is none {
      reason_to_yield = budget.reason_to_make_room(plant, so_far, short_of_air)
      short_of_air.clear()
    }

    if reason_to_yield is some(reason) {
      so_far.refused[machine] = reason
    } else {
      so_far.served.push(machine)
      so_far.gates = wider
    }
  }

  so_far
}

// These gates are all on offer, and are enough for the machines.
spec fn Budget.provides(self, plant: Plant, gates: [Bool], machines: [Size]) -> Bool {
  gates.size == plant.gates.size
    and @offers.size == plant.gates.size
    and (every each in machines { each < plant.machines.size and sweeps(plant, gates, each) })
    and every at, offer in @offers {
      if gates[at] { offer is not :unusable }
    }
}

// Machines that have air keep it, if need be with the very gates that are open now.
fn Budget.gates_to_keep(self, poll: Poll, aired: [Size]) -> List<Bool> {
  require @offers.size == poll.plant.gates.size
  claim if (every each in aired {
    each < poll.plant.machines.size
      and has_air(poll.plant, poll.reading, poll.reading.lineup(), each)
  })
      and every at, gate in poll.reading.gates {
        not gate.is_steadily_on() or @offers[at] is not :unusable
      } {
    @provides(poll.plant, result, aired)
  }

  Poll { plant, reading, .. } = poll
  all_shut = @leaving_open(List.filled(plant.gates.size, false))
  if all_shut.gates_for(plant, aired) is :found(gates) { return gates }
  if @gates_for(plant, aired) is :found(gates) { return gates }

  open = reading.gates.map(gate => gate.is_steadily_on())
  prove every machine in 0..plant.machines.size {
    if has_air(plant, reading, reading.lineup(), machine) { sweeps(plant, open, machine) }
  } by {
    airflow.air_sweeps(plant, reading, reading.lineup(), open, machine)
  }

  open
}

// Searches for stand-ins for each of these gates that's left open, and keeps it if none are found.
fn Budget.replace_left_open(self, plant: Plant, aired: [Size], gates: [Bool]) -> List<Bool> {
  proved require @provides(plant, gates, aired)
  claim @provides(plant, result, aired)

  var kept = copy gates
  for at, offer in @offers {
    if offer is not :left_open or not kept[at] { continue }
    others = without(kept, [at])
    if @leaving_open(others).gates_for(plant, aired) is :found(fewer) { kept = fewer }
  }

  kept
}

fn Budget.refusal(self, plant: Plant, machine: Size, has_given_up: Bool) -> Refusal {
  if not @offers[plant.machines[machine].gate].is_usable { return :gate_stuck }
  for duct in plant.path_of(machine) {
    usable = plant.gates_feeding[duct].filter(gate => @offers[gate].is_usable)
    if usable.sum(gate => plant.gates[gate].flow) < plant.ducts[duct].min_flow {
      return :duct_too_slow(duct)
    }
  }

  if has_given_up { :no_choice_found } else { :too_little_air }
}

// The reason of the first of these machines that would fit once the old gates had closed.
fn Budget.reason_to_make_room(self, plant: Plant, so_far: Admission, refused: [Size]) -> Refusal? {
  if refused.is_empty() or not @has_gate_to_close(so_far.gates) { return none }

  var roomier = copy self
  for at, edit offer in roomier.offers {
    if not @is_still_drawing[at] or so_far.gates[at] { continue }
    roomier.spare_air += plant.gates[at].flow
    if offer is :already_drawing { offer = :available }
  }

  machine = try refused.first_where(each => roomier.can_serve(plant, copy so_far.served + [each]))
  so_far.refused[machine]
}

// The machines that don't fit, and that would be let in if the resting fans joined the sound ones.
fn Budget.kept_by_rest(self, poll: Poll) -> List<Size> {
  Poll { plant, queue, aired, .. } = poll
  if poll.roster.resting.is_empty() { return [] }

  rested = @with_fans(plant, copy poll.roster.sound + copy poll.roster.resting)
  var served_now = copy aired, served_then = copy aired

  // A fault can leave a later machine ahead of an overdue one, which a hold would put right.
  for machine in Set.of(queue.served + copy queue.up_to_last_overdue() + queue.waiting) {
    if aired.has(machine) or not rested.can_serve(plant, copy served_then + [machine]) { continue }
    served_then.push(machine)
    if @can_serve(plant, copy served_now + [machine]) { served_now.push(machine) }
  }

  served_then.filter(machine => not served_now.has(machine))
}

// The fan isn't blamed for a machine that a hold keeps back anyway.
fn Admission.blame_rest(edit self, fan: Size, machines: [Size], hold: Hold?) {
  claim every machine, _ in old @refused { @refused.has(machine) }

  for machine in machines {
    is_held_back = hold is some(held) and held.held_back.has(machine)
    if @refused.has(machine) and not is_held_back { @refused[machine] = :fan_resting(fan) }
  }
}
