// Holds air for a machine that has waited too long, so that later ones can't keep passing it.
part of planner

// While air is held for `machine`, the later ones that are waiting are held back.
pub data Hold { machine: Size, held_back: List<Size> }

// It's for an overdue machine, and holds back just the waiting machines that are later.
spec fn Hold.is_drawn_from(self, queue: Queue) -> Bool {
  queue.overdue.has(@machine) and any place, machine in queue.arrivals {
    machine == @machine
      and @held_back == queue.arrivals[place + 1..].filter(other => queue.waiting.has(other))
  }
}

// These gates include none of the machines' that isn't ordered open already.
pub spec fn opens_none_of(plant: Plant, reading: Reading, gates: [Bool], machines: [Size]) -> Bool {
  every machine in machines {
    machine < plant.machines.size
      and if gates[plant.machines[machine].gate] {
        reading.gates[plant.machines[machine].gate].is_ordered_on
      }
  }
}

// Finds the earliest overdue machine that would be let in once the later ones had finished. A hold
// for any other would only keep back machines that this one keeps back already.
fn Budget.find_hold(self, poll: Poll, kept_by_rest: [Size]) -> Hold? {
  claim if result is some(hold) {
    hold.is_drawn_from(poll.queue) and not kept_by_rest.has(hold.machine)
  }

  Poll { plant, reading, queue, with_air, .. } = poll
  contenders = queue.up_to_last_overdue()
  if contenders.is_empty() { return none }

  // Earlier dust that's waiting can't prevent a hold, as it could be there all day. Once a hold has
  // begun, an earlier machine only ends it by running with air, or the later ones would slip in
  // each time that one had its dust cleared, or was switched off and on.
  is_holding = queue.held_for is some(held) and queue.overdue.has(held)

  // The earlier machines that have air, and those that would be let in first.
  var aired = List<Size>(), rivals = List<Size>()
  var alone = @once_alone(poll, aired), is_stale = false
  for place, machine in contenders {
    if with_air[machine] and (reading.is_running[machine] or not is_holding) {
      aired.push(machine)
      is_stale = true
    } else if reading.is_running[machine] {
      if is_stale {
        alone = @once_alone(poll, aired)
        while not rivals.is_empty() and not alone.can_serve(plant, copy aired + copy rivals) {
          _ = rivals.pop()
        }

        is_stale = false
      }

      // A machine that the last plan served is being let in as things are.
      group = copy aired + copy rivals + [machine]
      if (queue.served.has(machine) and @can_serve(plant, group)) or alone.can_serve(plant, group) {
        if queue.overdue.has(machine) and not kept_by_rest.has(machine) {
          later = queue.arrivals[place + 1..]
          return Hold { machine, held_back: later.filter(other => queue.waiting.has(other)) }
        }

        if not is_holding { rivals.push(machine) }
      }
    }
  }

  none
}

// What a plan would have to work with, once all but these machines had finished. The gates that
// they then keep open still count, since they're never swapped to make room.
fn Budget.once_alone(self, poll: Poll, aired: [Size]) -> Budget {
  // The first changeover frees air, with which the next plan may find smaller gates.
  first =
    @shutting_idle(poll.plant, poll.reading, copy aired + @newcomers).after_changeover(poll, aired)
  second = first.after_changeover(poll, aired)
  if second.spare_air > first.spare_air { second } else { first }
}

fn Budget.after_changeover(self, poll: Poll, aired: [Size]) -> Budget {
  kept = @keeping_closed(poll, poll.queue.waiting).gates_to_keep(poll, aired)
  var future = copy poll.reading
  for at, edit gate in future.gates {
    gate.is_ordered_on = kept[at]
    if not poll.set_aside.gates[at] {
      gate.position = if kept[at] { :on } else { :off }
    }
  }

  Budget.new(poll, future, is_in_use: true)
    .shutting_idle(poll.plant, future, copy aired + @newcomers)
}

// Chooses gates for a group in place of `without_hold`, so that no held-back machine gets new air.
// Returns none if the hold keeps its newcomer out.
fn Budget.gates_during(
  self,
  poll: Poll,
  hold: Hold,
  group: [Size],
  newcomer: Size,
  without_hold: [Bool],
) -> List<Bool>? {
  if hold.held_back.has(newcomer) { return none }
  if @keeping_closed(poll, hold.held_back).gates_for(poll.plant, group) is :found(gates) {
    return gates
  }

  // The held machine may need one of their gates itself. They then get air with it.
  if group.has(hold.machine) { without_hold } else { none }
}
