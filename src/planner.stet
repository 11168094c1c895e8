// Decides which machines get air, and with which gates and fans. The orders module decides each
// step toward a plan, and who is cleared.
part holding, pacing, proofs/pacing

import ./airflow { has_air, sweeps }
import ./fan_choice { Choice, Demand }
import ./fan_roster { FanState, Roster }
import ./faults { SetAside }
import ./gate_search { Offer, Outcome }
import ./plant { Plant }
import ./queue { Queue }
import ./readings { Lineup, Reading }
import ./subsets { intersection, numbers_where, union, without }

pub type Refusal =
  | gate_stuck
  | duct_too_slow(duct: Size)
  | too_little_air
  | no_choice_found
  | held_for(machine: Size)
  | fan_resting(fan: Size)

pub data Plan {
  target: Lineup,
  // What the orders aim for now: the target, or a leg on the way to it that later gates wait for.
  leg: Lineup,
  is_in_use: Bool,  // A machine in the queue has air now.
  served: List<Size>,
  refused: Map<Size, Refusal>,  // The rest of the queue, in order.
  hold: Hold?,
  shutting: List<Size>,
  fans: Choice,
  // The fans that it does without for their gaps, and that aren't faulty.
  resting: List<Size>,
}

// The gate belongs to a marked machine, and not to one of these.
pub spec fn is_to_be_shut(plant: Plant, in_need: [Size], gate: Int) -> Bool {
  any at, machine in plant.machines {
    machine.gate == gate and machine.shut_when_idle and not in_need.has(at)
  }
}

pub fn make(
  plant: Plant,
  reading: Reading,
  queue: Queue,
  set_aside: SetAside,
  fan_states: [FanState],
) -> Plan {
  require reading.fits(plant),
    fan_states.size == plant.fans.size,
    set_aside.fans.size == plant.fans.size
  claim result.target.fits(plant) and result.leg.fits(plant)

  // A leg opens and starts nothing that the target doesn't, and stops none of the target's fans.
  claim every at, gate in reading.gates {
    if result.leg.gates[at] and not result.target.gates[at] {
      gate.is_ordered_on and set_aside.leaves_gate(reading, at)
    }
  }

  claim every at, fan in reading.fans {
    if result.leg.fans[at] and not result.target.fans[at] {
      fan.is_ordered_on and (fan.position is :on or not set_aside.fans[at])
    }
  }

  claim every at, fan in reading.fans {
    if result.target.fans[at] and fan.is_ordered_on { result.leg.fans[at] }
  }

  claim if result.target.gates.has(true) { result.leg.gates.has(true) }

  // It's enough for whoever has air, and only closes a gate early if that one has failed, or is an
  // idle, marked machine's.
  claim every machine in queue.in_need() {
    if has_air(plant, reading, reading.lineup(), machine) {
      sweeps(plant, result.leg.gates, machine)
    }
  }

  claim if result.is_in_use and result.leg.gates != result.target.gates {
    every at, gate in reading.gates {
      if gate.is_ordered_on and not result.leg.gates[at] {
        set_aside.gates[at] or is_to_be_shut(plant, queue.in_need(), at)
      }
    }
  }

  // Whoever is in the queue and has air is served, and the others are served or given a reason.
  claim every machine in queue.in_need() {
    machine < plant.machines.size
      and if has_air(plant, reading, reading.lineup(), machine) {
        result.is_in_use and result.served.has(machine)
      } else {
        result.served.has(machine) or result.refused.has(machine)
      }
  }

  // The plan's gates are enough for every machine that it serves.
  claim every machine in result.served {
    machine < plant.machines.size and sweeps(plant, result.target.gates, machine)
  }

  // It never waits for a gate or a fan that has been set aside.
  claim set_aside.gates.size >= reading.gates.size
  claim every at, gate in reading.gates {
    if result.target.gates[at] and set_aside.gates[at] { gate.position is :on }
  }

  claim every at, fan in reading.fans {
    if result.target.fans[at] and set_aside.fans[at] { fan.position is :on }
  }

  // Within its gap, a fan isn't started, and is only stopped if it has failed or no gate is open.
  claim every at, fan in reading.fans {
    if fan_states[at].gap_left > 0s and result.target.fans[at] { fan.is_ordered_on }
  }

  claim every at, fan in reading.fans {
    if fan_states[at].gap_left > 0s and fan.is_ordered_on and not result.target.fans[at] {
      set_aside.fans[at] or not reading.gates.any(gate => gate.is_steadily_on())
    }
  }

  // While a fan may be turning, it has a gate, if any is usable.
  claim if reading.fans.any(fan => fan.position is not :off)
      and any at, gate in reading.gates { gate.position is :on or not set_aside.gates[at] } {
    result.target.gates.has(true)
  }

  // During a hold, a later machine that's waiting is only served if it has air already. Nor is its
  // gate opened, unless the held machine is let in too, or no fan is to run (rule 8).
  claim if result.hold is some(hold) { hold.is_drawn_from(queue) }
  claim if result.hold is some(hold) {
    every machine in result.served {
      if hold.held_back.has(machine) { has_air(plant, reading, reading.lineup(), machine) }
    }
  }

  claim if result.hold is some(hold)
      and not result.served.has(hold.machine)
      and result.target.fans.has(true) {
    opens_none_of(plant, reading, result.target.gates, hold.held_back)
  }

  // An idle, marked machine's gate is only opened for a stray fan that has no other (rule 11).
  claim every at, gate in reading.gates {
    if is_to_be_shut(plant, queue.in_need(), at)
        and result.target.gates[at]
        and not gate.is_ordered_on {
      result.served.is_empty()
        and not result.target.fans.has(true)
        and reading.fans.any(fan => not fan.is_steadily_off())
        and every other in 0..plant.gates.size {
          if set_aside.leaves_gate(reading, other) { is_to_be_shut(plant, queue.in_need(), other) }
        }
    }
  }

  with_air = airflow.machines_with_air(plant, reading, reading.lineup())
  in_need = queue.in_need()
  aired = in_need.filter(machine => with_air[machine])
  newcomers = in_need.filter(machine => not with_air[machine])
  is_in_use = not aired.is_empty()

  Roster { usable: usable_fans, sound, resting } = Roster(reading, set_aside, fan_states)
  budget = Budget.new(plant, reading, set_aside, usable_fans, newcomers, is_in_use)
    .shutting_idle(plant, reading, in_need)
  kept_by_rest = budget.kept_by_rest(plant, queue, aired, sound, resting)
  hold = budget.find_hold(plant, reading, queue, set_aside, with_air, kept_by_rest)
  var admitted = budget.admit_sound_first(plant, reading, queue, hold, with_air, sound)
  if resting.min_by(fan => fan_states[fan].gap_left) is some(soonest) {
    admitted.blame_rest(soonest, kept_by_rest, hold)
  }

  prove if not admitted.served.is_empty() {
    admitted.gates[plant.machines[admitted.served[0]].gate]
  }

  var open = admitted.gates, fans = Choice {}
  if not admitted.served.is_empty() {
    demand = budget.demand(plant, open)
    fans = fan_choice.choose(
      plant, reading, fan_states, usable_fans, demand, is_in_use, admitted.hoped_for,
    )
  } else if not reading.fans.all(fan => fan.is_steadily_off()) {
    open = budget.relief_gates(plant, reading, set_aside, hold)

    // A fan only runs on if a gate stays open for it.
    if reading.gates.any(gate => gate.is_steadily_on()) {
      fans =
        fan_choice.choose(plant, reading, fan_states, usable_fans, Demand { lasting: 0 }, is_in_use)
    }
  }

  target = Lineup { gates: open, fans: subsets.of(plant.fans.size, fans.to_run) }
  shutting = gates_to_shut(plant, reading, queue, open)
  leg = budget.next_leg(plant, reading, queue, target, admitted.served, aired, sound, shutting)

  Plan {
    target,
    leg,
    is_in_use,
    served: admitted.served,
    refused: admitted.refused,
    hold,
    shutting,
    fans,
    resting,
  }
}

// Who is to have air, with which gates, and why the rest of the queue isn't.
type Admission {
  served: List<Size>,
  gates: List<Bool>,
  refused: Map<Size, Refusal> = Map(),
  // What the fans would have to supply to let in a machine that waits for a failed one, if any
  // does.
  hoped_for: Demand? = none,
}

// Its gates are usable and enough, and it keeps to the hold.
spec fn Admission.is_whole(
  self,
  plant: Plant,
  reading: Reading,
  offers: [Offer],
  hold: Hold?,
  with_air: [Bool],
) -> Bool {
  @gates.size == plant.gates.size
    and (every each in @served { each < plant.machines.size and sweeps(plant, @gates, each) })
    and (every at, offer in offers {
      if @gates[at] { offer is not :unusable }
    })
    and if hold is some(held) {
      (every each in @served { with_air[each] or not held.held_back.has(each) })
        and (@served.has(held.machine) or opens_none_of(plant, reading, @gates, held.held_back))
    }
}

// Each of the machines is served, or else has no air and is given a reason.
spec fn Admission.answers(self, machines: [Size], with_air: [Bool]) -> Bool {
  every each in machines {
    @served.has(each) or (@refused.has(each) and with_air.get(each) == false)
  }
}

// A plan's machines all wait for its fans. So it only counts on one whose fault is "won't run" once
// the sound ones have done all that they can.
fn Budget.admit_sound_first(
  self,
  plant: Plant,
  reading: Reading,
  queue: Queue,
  hold: Hold?,
  with_air: [Bool],
  sound: [Size],
) -> Admission {
  require reading.fits(plant),
    @offers.size == plant.gates.size,
    with_air.size == plant.machines.size
  proved require every at, is_aired in with_air {
    is_aired == has_air(plant, reading, reading.lineup(), at)
  }

  proved require every at, gate in reading.gates {
    if gate.is_steadily_on() { @offers[at] is not :unusable }
  }

  proved require if hold is some(held) { held.is_drawn_from(queue) }
  claim result.is_whole(plant, reading, @offers, hold, with_air)
  claim result.answers(queue.in_need(), with_air)

  hopeful = @admit(plant, reading, queue, hold, with_air)
  is_settled =
    hopeful.served.all(machine => with_air[machine]) and not @has_gate_to_close(hopeful.gates)
  if sound == @usable_fans or is_settled { return hopeful }

  var sure = @with_fans(plant, sound).admit(plant, reading, queue, hold, with_air)

  // An old gate that's closing may leave the sound fans enough air.
  is_making_room = any at, is_still_drawing in @is_still_drawing {
    is_still_drawing and not sure.gates[at] and not hopeful.gates[at]
  }

  if sure.served.all(machine => with_air[machine]) and not is_making_room { return hopeful }

  // A busy floor may never let that machine in for a try, so its fan is tried meanwhile.
  if hopeful.served.any(machine => not sure.served.has(machine)) {
    sure.hoped_for = @demand(plant, hopeful.gates)
  }

  sure
}

// Lets in each machine that fits, in the queue's order, beside those that have air.
fn Budget.admit(
  self,
  plant: Plant,
  reading: Reading,
  queue: Queue,
  hold: Hold?,
  with_air: [Bool],
) -> Admission {
  require reading.fits(plant),
    @offers.size == plant.gates.size,
    with_air.size == plant.machines.size
  proved require every at, is_aired in with_air {
    is_aired == has_air(plant, reading, reading.lineup(), at)
  }

  proved require every at, gate in reading.gates {
    if gate.is_steadily_on() { @offers[at] is not :unusable }
  }

  proved require if hold is some(held) { held.is_drawn_from(queue) }
  claim result.is_whole(plant, reading, @offers, hold, with_air)
  claim result.answers(queue.in_need(), with_air)

  in_need = queue.in_need()
  aired = in_need.filter(machine => with_air[machine])

  // During a hold, this has to choose just as `after_changeover` does, or the hold might never end.
  keeping = @keeping_closed(plant, reading, if hold is none { [] } else { queue.waiting })
  gates = keeping.replace_left_open(plant, aired, keeping.gates_to_keep(plant, reading, aired))
  budget = @leaving_open(gates)

  var so_far = Admission { served: copy aired, gates: copy gates }

  // While room is being made for a machine, those behind it wait for the same reason as it does.
  var reason_to_yield: Refusal? = none, short_of_air = List<Size>()
  for place, machine in in_need {
    invariant so_far.is_whole(plant, reading, @offers, hold, with_air)
    invariant so_far.answers(in_need[..place], with_air)
    invariant every each in aired { so_far.served.has(each) }

    if with_air[machine] { continue }

    group = copy so_far.served + [machine]
    outcome = budget.gates_for(plant, group)
    :found(usual) = outcome else {
      refusal = @refusal(plant, machine, has_given_up: outcome is :gave_up)
      so_far.refused[machine] = refusal
      if refusal is :too_little_air | :no_choice_found { short_of_air.push(machine) }
      continue
    }

    var wider = usual
    if hold is some(held) {
      wider = budget.gates_during(held, plant, reading, group, machine, usual) else {
        so_far.refused[machine] = :held_for(held.machine)
        continue
      }
    }

    // The air that old gates are about to give up mustn't go to someone further back.
    if place >= queue.served.size and reason_to_yield is none {
      reason_to_yield = budget.reason_to_make_room(plant, so_far, short_of_air)
      short_of_air.clear()
    }

    if reason_to_yield is some(reason) {
      so_far.refused[machine] = reason
    } else {
      so_far.served.push(machine)
      so_far.gates = wider
    }
  }

  so_far
}

// The reason of the first of these machines that would fit once the old gates had closed.
fn Budget.reason_to_make_room(self, plant: Plant, so_far: Admission, refused: [Size]) -> Refusal? {
  if refused.is_empty() or not @has_gate_to_close(so_far.gates) { return none }

  var roomier = copy self
  for at, edit offer in roomier.offers {
    if not @is_still_drawing[at] or so_far.gates[at] { continue }
    roomier.spare_air += plant.gates[at].flow
    if offer is :already_drawing { offer = :available }
  }

  machine = try refused.first_where(each => roomier.can_serve(plant, copy so_far.served + [each]))
  so_far.refused[machine]
}

// The machines that don't fit, and that would be let in if the resting fans joined the sound ones.
fn Budget.kept_by_rest(
  self,
  plant: Plant,
  queue: Queue,
  aired: [Size],
  sound: [Size],
  resting: [Size],
) -> List<Size> {
  if resting.is_empty() { return [] }

  rested = @with_fans(plant, copy sound + copy resting)
  var served_now = copy aired, served_then = copy aired

  // A fault can leave a later machine ahead of an overdue one, which a hold would put right.
  for machine in Set.of(queue.served + copy queue.up_to_last_overdue() + queue.waiting) {
    if aired.has(machine) or not rested.can_serve(plant, copy served_then + [machine]) { continue }
    served_then.push(machine)
    if @can_serve(plant, copy served_now + [machine]) { served_now.push(machine) }
  }

  served_then.filter(machine => not served_now.has(machine))
}

// The fan isn't blamed for a machine that a hold keeps back anyway.
fn Admission.blame_rest(edit self, fan: Size, machines: [Size], hold: Hold?) {
  claim every machine, _ in old @refused { @refused.has(machine) }

  for machine in machines {
    is_held_back = hold is some(held) and held.held_back.has(machine)
    if @refused.has(machine) and not is_held_back { @refused[machine] = :fan_resting(fan) }
  }
}

// What a plan has to work with.
type Budget {
  offers: List<Offer>,
  usable_fans: List<Size>,
  // The machines that need air, and have none.
  newcomers: List<Size>,
  // The gates that draw air, or may, whatever the plan says.
  is_leaking: List<Bool>,
  // The other gates that count against the fans until they're closed. Even one that's stuck shut
  // does, while it's still ordered open.
  is_still_drawing: List<Bool>,
  // What the usable fans can supply besides.
  spare_air: Int,
}

// New gates open before old ones close. So while the air is in use, the fans have to supply both,
// and every gate that isn't closed yet counts against the budget.
fn Budget.new(
  plant: Plant,
  reading: Reading,
  set_aside: SetAside,
  usable_fans: [Size],
  newcomers: [Size],
  is_in_use: Bool,
) -> Budget {
  claim result.offers.size == reading.gates.size and set_aside.gates.size >= reading.gates.size
  claim every at, gate in reading.gates {
    if set_aside.gates[at] and gate.position is not :on {
      result.offers[at] is :unusable
    } else {
      result.offers[at].is_usable
    }
  }

  var offers = List<Offer>(), is_leaking = List<Bool>(), is_still_drawing = List<Bool>()
  var spare_air = fan_choice.capacity(plant, usable_fans)
  for at, gate in reading.gates {
    is_stuck = set_aside.gates[at]
    is_drawing = is_in_use and not gate.is_steadily_off()
    offers.push(offer(is_stuck, gate.position is :on, is_drawing))
    is_leaking.push(is_stuck and gate.position is not :off)
    is_still_drawing.push(is_drawing and not is_leaking[at])
    if is_leaking[at] or is_still_drawing[at] { spare_air -= plant.gates[at].flow }
  }

  Budget { offers, usable_fans, newcomers, is_leaking, is_still_drawing, spare_air }
}

// The budget if just these fans were usable.
fn Budget.with_fans(self, plant: Plant, fans: [Size]) -> Budget {
  gain = fan_choice.capacity(plant, fans) - fan_choice.capacity(plant, @usable_fans)
  Budget { ..self, usable_fans: fans, spare_air: @spare_air + gain }
}

table offer(is_stuck: Bool, is_open: Bool, is_drawing: Bool) -> Offer {
  true  | true  | _     => :stuck_open
  true  | false | _     => :unusable
  false | _     | true  => :already_drawing
  false | _     | false => :available
}

// The budget without the marked machines' gates, if all but these machines are idle.
fn Budget.shutting_idle(self, plant: Plant, reading: Reading, in_need: [Size]) -> Budget {
  require reading.fits(plant), @offers.size == plant.gates.size
  claim result.offers.size == @offers.size
  claim every at, gate in reading.gates {
    result.offers[at]
      == if is_to_be_shut(plant, in_need, at) {
        if gate.is_steadily_on() { Offer.left_open } else { :unusable }
      } else {
        @offers[at]
      }
  }

  var budget = copy self
  for at, machine in plant.machines {
    if machine.shut_when_idle and not in_need.has(at) {
      is_open = reading.gates[machine.gate].is_steadily_on()
      budget.offers[machine.gate] = if is_open { :left_open } else { :unusable }
    }
  }

  budget
}

// The budget once the gates that are left open have closed, apart from any of these.
fn Budget.leaving_open(self, gates: [Bool]) -> Budget {
  claim result.offers.size == @offers.size
  claim every at, offer in @offers {
    if offer is :unusable { result.offers[at] is :unusable }
  }

  var budget = copy self
  for at, edit offer in budget.offers {
    if offer is :left_open and not gates[at] { offer = :unusable }
  }

  budget
}

fn Budget.gates_for(self, plant: Plant, machines: [Size]) -> Outcome {
  gate_search.choose(plant, machines, @offers, @spare_air, @newcomers)
}

// These gates are all on offer, and are enough for the machines.
spec fn Budget.provides(self, plant: Plant, gates: [Bool], machines: [Size]) -> Bool {
  gates.size == plant.gates.size
    and @offers.size == plant.gates.size
    and (every each in machines { each < plant.machines.size and sweeps(plant, gates, each) })
    and every at, offer in @offers {
      if gates[at] { offer is not :unusable }
    }
}

// Machines that have air keep it, if need be with the very gates that are open now.
fn Budget.gates_to_keep(self, plant: Plant, reading: Reading, aired: [Size]) -> List<Bool> {
  require reading.fits(plant), @offers.size == plant.gates.size
  claim if (every each in aired {
    each < plant.machines.size and has_air(plant, reading, reading.lineup(), each)
  })
      and every at, gate in reading.gates {
        not gate.is_steadily_on() or @offers[at] is not :unusable
      } {
    @provides(plant, result, aired)
  }

  all_shut = @leaving_open(List.filled(plant.gates.size, false))
  if all_shut.gates_for(plant, aired) is :found(gates) { return gates }
  if @gates_for(plant, aired) is :found(gates) { return gates }

  open = reading.gates.map(gate => gate.is_steadily_on())
  prove every machine in 0..plant.machines.size {
    if has_air(plant, reading, reading.lineup(), machine) { sweeps(plant, open, machine) }
  } by {
    airflow.air_sweeps(plant, reading, reading.lineup(), open, machine)
  }

  open
}

// Searches for stand-ins for each of these gates that's left open, and keeps it if none are found.
fn Budget.replace_left_open(self, plant: Plant, aired: [Size], gates: [Bool]) -> List<Bool> {
  proved require @provides(plant, gates, aired)
  claim @provides(plant, result, aired)

  var kept = copy gates
  for at, offer in @offers {
    if offer is not :left_open or not kept[at] { continue }
    others = without(kept, [at])
    if @leaving_open(others).gates_for(plant, aired) is :found(fewer) { kept = fewer }
  }

  kept
}

// The gates that let air in to a fan that no machine needs, until it has stopped. It only falls
// back on one that the budget leaves out if there's no other (rule 1).
fn Budget.relief_gates(
  self,
  plant: Plant,
  reading: Reading,
  set_aside: SetAside,
  hold: Hold?,
) -> List<Bool> {
  require reading.fits(plant),
    @offers.size == plant.gates.size,
    set_aside.gates.size >= plant.gates.size
  claim result.size == plant.gates.size
  claim result.has(true) == any at in 0..plant.gates.size { set_aside.leaves_gate(reading, at) }
  claim every at in 0..plant.gates.size {
    if result[at] { set_aside.leaves_gate(reading, at) }
  }

  claim every at, gate in reading.gates {
    if result[at] and not gate.is_ordered_on and not @offers[at].is_usable {
      every other, offer in @offers {
        not reading.gates[other].is_steadily_on()
          and not (offer.is_usable and set_aside.leaves_gate(reading, other))
      }
    }
  }

  // It opens no gate if a usable one is ordered open.
  claim if any at, offer in @offers {
    offer.is_usable and set_aside.leaves_gate(reading, at) and reading.gates[at].is_ordered_on
  } {
    every at, gate in reading.gates {
      if result[at] { gate.is_ordered_on }
    }
  }

  // No held-back machine's gate opens for a fan that may run on.
  claim if hold is some(held) and reading.gates.any(gate => gate.is_steadily_on()) {
    opens_none_of(plant, reading, result, held.held_back)
  }

  var offers = copy @offers
  if reading.gates.any(gate => gate.is_steadily_on()) {
    var barred = @served_by_left_open(plant)
    if hold is some(held) { barred.extend(held.held_back) }
    offers = @keeping_closed(plant, reading, barred).offers
  }

  working = numbers_where(plant.gates.size, at => set_aside.leaves_gate(reading, at))
  var kept = working.filter(at => offers[at].is_usable and reading.gates[at].is_ordered_on)
  if kept.is_empty() {
    // One that's open already is best, then an extra gate, and then the largest.
    best = working.min_by(at => {
      gate = reading.gates[at]
      rank = (gate.position is not :on, at < plant.machines.size, -plant.gates[at].flow)
      (not offers[at].is_usable, not gate.is_ordered_on, rank)
    })

    if best is some(gate) { kept.push(gate) }
  }

  subsets.of(plant.gates.size, kept)
}

// The newcomers that could have air by counting on a gate that's left open. If one's gate took over
// from that gate, it might get air first, and so keep them both open.
fn Budget.served_by_left_open(self, plant: Plant) -> List<Size> {
  if not @offers.has(:left_open) { return [] }

  counting = Budget { ..self, newcomers: [] }
  @newcomers.filter(machine => counting.can_serve(plant, [machine]))
}

fn Budget.has_gate_to_close(self, gates: [Bool]) -> Bool {
  any at in 0..gates.size { @is_still_drawing[at] and not gates[at] }
}

fn Budget.refusal(self, plant: Plant, machine: Size, has_given_up: Bool) -> Refusal {
  if not @offers[plant.machines[machine].gate].is_usable { return :gate_stuck }
  for duct in plant.path_of(machine) {
    usable = plant.gates_feeding[duct].filter(gate => @offers[gate].is_usable)
    if usable.sum(gate => plant.gates[gate].flow) < plant.ducts[duct].min_flow {
      return :duct_too_slow(duct)
    }
  }

  if has_given_up { :no_choice_found } else { :too_little_air }
}

fn Budget.demand(self, plant: Plant, gates: [Bool]) -> Demand {
  var lasting = 0, passing = 0
  for at, gate in plant.gates {
    if gates[at] or @is_leaking[at] {
      lasting += gate.flow
    } else if @is_still_drawing[at] {
      passing += gate.flow
    }
  }

  Demand { lasting, passing }
}
