// What a plan has to work with: the gates that are on offer, and the air that the fans can spare.
part of planner

type Budget {
  offers: List<Offer>,
  usable_fans: List<Size>,
  // The machines that need air, and have none.
  newcomers: List<Size>,
  // The gates that draw air, or may, whatever the plan says.
  is_leaking: List<Bool>,
  // The other gates that count against the fans until they're closed. Even one that's stuck shut
  // does, while it's still ordered open.
  is_still_drawing: List<Bool>,
  // What the usable fans can supply besides.
  spare_air: Int,
}

// New gates open before old ones close. So while the air is in use, the fans have to supply both,
// and every gate that isn't closed yet counts against the budget. The reading is the poll's own,
// or a forecast.
fn Budget.new(poll: Poll, reading: Reading, is_in_use: Bool) -> Budget {
  claim result.offers.size == reading.gates.size and poll.set_aside.gates.size >= reading.gates.size
  claim every at, gate in reading.gates {
    if poll.set_aside.gates[at] and gate.position is not :on {
      result.offers[at] is :unusable
    } else {
      result.offers[at].is_usable
    }
  }

  var offers = List<Offer>(), is_leaking = List<Bool>(), is_still_drawing = List<Bool>()
  var spare_air = fan_choice.capacity(poll.plant, poll.roster.usable)
  for at, gate in reading.gates {
    is_stuck = poll.set_aside.gates[at]
    is_drawing = is_in_use and not gate.is_steadily_off()
    offers.push(offer(is_stuck, gate.position is :on, is_drawing))
    is_leaking.push(is_stuck and gate.position is not :off)
    is_still_drawing.push(is_drawing and not is_leaking[at])
    if is_leaking[at] or is_still_drawing[at] { spare_air -= poll.plant.gates[at].flow }
  }

  Budget {
    offers,
    usable_fans: poll.roster.usable,
    newcomers: poll.newcomers,
    is_leaking,
    is_still_drawing,
    spare_air,
  }
}

// The budget if just these fans were usable.
fn Budget.with_fans(self, plant: Plant, fans: [Size]) -> Budget {
  gain = fan_choice.capacity(plant, fans) - fan_choice.capacity(plant, @usable_fans)
  Budget { ..self, usable_fans: fans, spare_air: @spare_air + gain }
}

table offer(is_stuck: Bool, is_open: Bool, is_drawing: Bool) -> Offer {
  true  | true  | _     => :stuck_open
  true  | false | _     => :unusable
  false | _     | true  => :already_drawing
  false | _     | false => :available
}

// The budget without the marked machines' gates, if all but these machines are idle.
fn Budget.shutting_idle(self, plant: Plant, reading: Reading, in_need: [Size]) -> Budget {
  require reading.fits(plant), @offers.size == plant.gates.size
  claim result.offers.size == @offers.size
  claim every at, gate in reading.gates {
    result.offers[at]
      == if is_to_be_shut(plant, in_need, at) {
        if gate.is_steadily_on() { Offer.left_open } else { :unusable }
      } else {
        @offers[at]
      }
  }

  var budget = copy self
  for at, machine in plant.machines {
    if machine.shut_when_idle and not in_need.has(at) {
      is_open = reading.gates[machine.gate].is_steadily_on()
      budget.offers[machine.gate] = if is_open { :left_open } else { :unusable }
    }
  }

  budget
}

// The budget once the gates that are left open have closed, apart from any of these.
fn Budget.leaving_open(self, gates: [Bool]) -> Budget {
  claim result.offers.size == @offers.size
  claim every at, offer in @offers {
    if offer is :unusable { result.offers[at] is :unusable }
  }

  var budget = copy self
  for at, edit offer in budget.offers {
    if offer is :left_open and not gates[at] { offer = :unusable }
  }

  budget
}

// The budget without these machines' closed gates. Opening one as an extra gate could give it air.
fn Budget.keeping_closed(self, poll: Poll, machines: [Size]) -> Budget {
  require @offers.size == poll.plant.gates.size
  claim result.offers.size == @offers.size
  claim every at, offer in result.offers {
    offer == @offers[at] or (offer is :unusable and not poll.reading.gates[at].is_ordered_on)
  }

  claim every machine in machines {
    machine < poll.plant.machines.size and {
      gate = poll.plant.machines[machine].gate
      poll.reading.gates[gate].is_ordered_on or result.offers[gate] is :unusable
    }
  }

  var budget = copy self
  for machine in machines {
    gate = poll.plant.machines[machine].gate
    if not poll.reading.gates[gate].is_ordered_on { budget.offers[gate] = :unusable }
  }

  budget
}

fn Budget.gates_for(self, plant: Plant, machines: [Size]) -> Outcome {
  gate_search.choose(plant, machines, @offers, @spare_air, @newcomers)
}

fn Budget.can_serve(self, plant: Plant, machines: [Size]) -> Bool {
  @gates_for(plant, machines) is :found(_)
}

fn Budget.has_gate_to_close(self, gates: [Bool]) -> Bool {
  any at in 0..gates.size { @is_still_drawing[at] and not gates[at] }
}

fn Budget.demand(self, plant: Plant, gates: [Bool]) -> Demand {
  var lasting = 0, passing = 0
  for at, gate in plant.gates {
    if gates[at] or @is_leaking[at] {
      lasting += gate.flow
    } else if @is_still_drawing[at] {
      passing += gate.flow
    }
  }

  Demand { lasting, passing }
}
