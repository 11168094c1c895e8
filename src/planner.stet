// Decides which machines get air, and with which gates and fans. The orders module decides each
// step toward a plan, and who is cleared.
part planner/admission, planner/budget, planner/holding, planner/pacing, planner/relief
part proofs/pacing

import ./airflow { has_air, sweeps }
import ./fan_choice { Choice, Demand }
import ./fan_roster { FanState }
import ./faults { SetAside }
import ./gate_search { Offer, Outcome }
import ./plant { Plant }
import ./poll { Poll }
import ./queue { Queue }
import ./readings { Lineup, Reading }
import ./subsets { intersection, numbers_where, union, without }

pub type Refusal =
  | gate_stuck
  | duct_too_slow(duct: Size)
  | too_little_air
  | no_choice_found
  | held_for(machine: Size)
  | fan_resting(fan: Size)

pub data Plan {
  target: Lineup,
  // What the orders aim for now: the target, or a leg on the way to it that later gates wait for.
  leg: Lineup,
  is_in_use: Bool,  // A machine in the queue has air now.
  served: List<Size>,
  refused: Map<Size, Refusal>,  // The rest of the queue, in order.
  hold: Hold?,
  shutting: List<Size>,
  fans: Choice,
  // The fans that it does without for their gaps, and that aren't faulty.
  resting: List<Size>,
}

// The gate belongs to a marked machine, and not to one of these.
pub spec fn is_to_be_shut(plant: Plant, in_need: [Size], gate: Int) -> Bool {
  any at, machine in plant.machines {
    machine.gate == gate and machine.shut_when_idle and not in_need.has(at)
  }
}

pub fn make(
  plant: Plant,
  reading: Reading,
  queue: Queue,
  set_aside: SetAside,
  fan_states: [FanState],
) -> Plan {
  require reading.fits(plant),
    fan_states.size == plant.fans.size,
    set_aside.fans.size == plant.fans.size
  spec in_need = queue.served + queue.waiting
  claim result.target.fits(plant) and result.leg.fits(plant)

  // A leg opens and starts nothing that the target doesn't, and stops none of the target's fans.
  claim every at, gate in reading.gates {
    if result.leg.gates[at] and not result.target.gates[at] {
      gate.is_ordered_on and set_aside.leaves_gate(reading, at)
    }
  }

  claim every at, fan in reading.fans {
    if result.leg.fans[at] and not result.target.fans[at] {
      fan.is_ordered_on and (fan.position is :on or not set_aside.fans[at])
    }
  }

  claim every at, fan in reading.fans {
    if result.target.fans[at] and fan.is_ordered_on { result.leg.fans[at] }
  }

  claim if result.target.gates.has(true) { result.leg.gates.has(true) }

  // It's enough for whoever has air, and only closes a gate early if that one has failed, or is an
  // idle, marked machine's.
  claim every machine in in_need {
    if has_air(plant, reading, reading.lineup(), machine) {
      sweeps(plant, result.leg.gates, machine)
    }
  }

  claim if result.is_in_use and result.leg.gates != result.target.gates {
    every at, gate in reading.gates {
      if gate.is_ordered_on and not result.leg.gates[at] {
        set_aside.gates[at] or is_to_be_shut(plant, in_need, at)
      }
    }
  }

  // Whoever is in the queue and has air is served, and the others are served or given a reason.
  claim every machine in in_need {
    machine < plant.machines.size
      and if has_air(plant, reading, reading.lineup(), machine) {
        result.is_in_use and result.served.has(machine)
      } else {
        result.served.has(machine) or result.refused.has(machine)
      }
  }

  // The plan's gates are enough for every machine that it serves.
  claim every machine in result.served {
    machine < plant.machines.size and sweeps(plant, result.target.gates, machine)
  }

  // It never waits for a gate or a fan that has been set aside.
  claim set_aside.gates.size >= reading.gates.size
  claim every at, gate in reading.gates {
    if result.target.gates[at] and set_aside.gates[at] { gate.position is :on }
  }

  claim every at, fan in reading.fans {
    if result.target.fans[at] and set_aside.fans[at] { fan.position is :on }
  }

  // Within its gap, a fan isn't started, and is only stopped if it has failed or no gate is open.
  claim every at, fan in reading.fans {
    if fan_states[at].gap_left > 0s and result.target.fans[at] { fan.is_ordered_on }
  }

  claim every at, fan in reading.fans {
    if fan_states[at].gap_left > 0s and fan.is_ordered_on and not result.target.fans[at] {
      set_aside.fans[at] or not reading.gates.any(gate => gate.is_steadily_on())
    }
  }

  // While a fan may be turning, it has a gate, if any is usable.
  claim if reading.fans.any(fan => fan.position is not :off)
      and any at, gate in reading.gates { gate.position is :on or not set_aside.gates[at] } {
    result.target.gates.has(true)
  }

  // During a hold, a later machine that's waiting is only served if it has air already. Nor is its
  // gate opened, unless the held machine is let in too, or no fan is to run (rule 8).
  claim if result.hold is some(hold) { hold.is_drawn_from(queue) }
  claim if result.hold is some(hold) {
    every machine in result.served {
      if hold.held_back.has(machine) { has_air(plant, reading, reading.lineup(), machine) }
    }
  }

  claim if result.hold is some(hold)
      and not result.served.has(hold.machine)
      and result.target.fans.has(true) {
    opens_none_of(plant, reading, result.target.gates, hold.held_back)
  }

  // An idle, marked machine's gate is only opened for a stray fan that has no other (rule 11).
  claim every at, gate in reading.gates {
    if is_to_be_shut(plant, in_need, at) and result.target.gates[at] and not gate.is_ordered_on {
      result.served.is_empty()
        and not result.target.fans.has(true)
        and reading.fans.any(fan => not fan.is_steadily_off())
        and every other in 0..plant.gates.size {
          if set_aside.leaves_gate(reading, other) { is_to_be_shut(plant, in_need, other) }
        }
    }
  }

  poll = Poll(plant, reading, queue, set_aside, fan_states)
  budget = Budget.new(poll, reading, poll.is_in_use()).shutting_idle(plant, reading, poll.in_need)
  kept_by_rest = budget.kept_by_rest(poll)
  hold = budget.find_hold(poll, kept_by_rest)
  var admitted = budget.admit_sound_first(poll, hold)
  if poll.roster.resting.min_by(fan => fan_states[fan].gap_left) is some(soonest) {
    admitted.blame_rest(soonest, kept_by_rest, hold)
  }

  prove if not admitted.served.is_empty() {
    admitted.gates[plant.machines[admitted.served[0]].gate]
  }

  var open = admitted.gates, fans = Choice {}
  if not admitted.served.is_empty() {
    fans = fan_choice.choose(poll, budget.demand(plant, open), admitted.hoped_for)
  } else if not reading.fans.all(fan => fan.is_steadily_off()) {
    open = budget.relief_gates(poll, hold)

    // A fan only runs on if a gate stays open for it.
    if reading.gates.any(gate => gate.is_steadily_on()) {
      fans = fan_choice.choose(poll, Demand { lasting: 0 })
    }
  }

  target = Lineup { gates: open, fans: subsets.of(plant.fans.size, fans.to_run) }
  shutting = gates_to_shut(poll, open)
  leg = budget.next_leg(poll, target, admitted.served, shutting)

  Plan {
    target,
    leg,
    is_in_use: poll.is_in_use(),
    served: admitted.served,
    refused: admitted.refused,
    hold,
    shutting,
    fans,
    resting: poll.roster.resting,
  }
}
