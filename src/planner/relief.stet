// Lets air in to a fan that no machine needs.
part of planner

// The gates that let air in to a fan that no machine needs, until it has stopped. It only falls
// back on one that the budget leaves out if there's no other (rule 1).
fn Budget.relief_gates(self, poll: Poll, hold: Hold?) -> List<Bool> {
  require @offers.size == poll.plant.gates.size, poll.set_aside.gates.size >= poll.plant.gates.size
  claim result.size == poll.plant.gates.size
  claim result.has(true)
    == any at in 0..result.size { poll.set_aside.leaves_gate(poll.reading, at) }
  claim every at in 0..result.size {
    if result[at] { poll.set_aside.leaves_gate(poll.reading, at) }
  }

  claim every at, gate in poll.reading.gates {
    if result[at] and not gate.is_ordered_on and not @offers[at].is_usable {
      every other, offer in @offers {
        not poll.reading.gates[other].is_steadily_on()
          and not (offer.is_usable and poll.set_aside.leaves_gate(poll.reading, other))
      }
    }
  }

  // It opens no gate if a usable one is ordered open.
  claim if any at, offer in @offers {
    offer.is_usable
      and poll.set_aside.leaves_gate(poll.reading, at)
      and poll.reading.gates[at].is_ordered_on
  } {
    every at, gate in poll.reading.gates {
      if result[at] { gate.is_ordered_on }
    }
  }

  // No held-back machine's gate opens for a fan that may run on.
  claim if hold is some(held) and poll.reading.gates.any(gate => gate.is_steadily_on()) {
    opens_none_of(poll.plant, poll.reading, result, held.held_back)
  }

  Poll { plant, reading, set_aside, .. } = poll
  var offers = copy @offers
  if reading.gates.any(gate => gate.is_steadily_on()) {
    var barred = @served_by_left_open(plant)
    if hold is some(held) { barred.extend(held.held_back) }
    offers = @keeping_closed(poll, barred).offers
  }

  working = numbers_where(plant.gates.size, at => set_aside.leaves_gate(reading, at))
  var kept = working.filter(at => offers[at].is_usable and reading.gates[at].is_ordered_on)
  if kept.is_empty() {
    // One that's open already is best, then an extra gate, and then the largest.
    best = working.min_by(at => {
      gate = reading.gates[at]
      rank = (gate.position is not :on, at < plant.machines.size, -plant.gates[at].flow)
      (not offers[at].is_usable, not gate.is_ordered_on, rank)
    })

    if best is some(gate) { kept.push(gate) }
  }

  subsets.of(plant.gates.size, kept)
}

// The newcomers that could have air by counting on a gate that's left open. If one's gate took over
// from that gate, it might get air first, and so keep them both open.
fn Budget.served_by_left_open(self, plant: Plant) -> List<Size> {
  if not @offers.has(:left_open) { return [] }

  counting = Budget { ..self, newcomers: [] }
  @newcomers.filter(machine => counting.can_serve(plant, [machine]))
}
