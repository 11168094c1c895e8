// Holds air for a machine that has waited too long, so that later ones can't keep passing it.
part of planner

// While air is held for `machine`, none of the `later` ones is newly given any.
pub data Hold { machine: Size, later: List<Size> }

// Finds the earliest overdue machine that would be let in once the later ones had finished. A hold
// for any other would only keep back machines that this one keeps back already.
fn Budget.find_hold(
  self,
  plant: Plant,
  reading: Reading,
  queue: Queue,
  set_aside: SetAside,
  with_air: [Bool],
) -> Hold? {
  last = try queue.arrivals.find_last_where(machine => queue.overdue.has(machine))

  // The earlier machines that have air, and those that would be let in first. Waiting dust isn't in
  // anyone's way: no air is ever held for it, so it could be there all day.
  var aired = List<Size>(), rivals = List<Size>()
  var alone = @once_alone(plant, reading, set_aside, aired), is_stale = false
  for place, machine in queue.arrivals[..=last] {
    if with_air[machine] {
      aired.push(machine)
      is_stale = true
    } else if reading.is_running[machine] {
      if is_stale {
        alone = @once_alone(plant, reading, set_aside, aired)
        while not rivals.is_empty() and not alone.can_serve(plant, copy aired + copy rivals) {
          _ = rivals.pop()
        }

        is_stale = false
      }

      // A machine that the last plan served is being let in as things are.
      group = copy aired + copy rivals + [machine]
      if (queue.served.has(machine) and @can_serve(plant, group)) or alone.can_serve(plant, group) {
        if queue.overdue.has(machine) {
          return Hold { machine, later: queue.arrivals[place + 1..] }
        }

        rivals.push(machine)
      }
    }
  }

  none
}

// What a plan would have to work with, once all but these machines had finished. The gates that
// they then keep open still count, since they're never swapped to make room.
fn Budget.once_alone(
  self,
  plant: Plant,
  reading: Reading,
  set_aside: SetAside,
  aired: [Size],
) -> Budget {
  var budget = copy self, future = copy reading

  // The first changeover frees air, with which the next plan may choose other gates.
  for _ in 0..2 {
    kept = budget.gates_to_keep(plant, future, aired)
    for at, edit gate in future.gates {
      gate.is_ordered_on = kept[at]
      if not set_aside.gates[at] {
        gate.position = if kept[at] { :on } else { :off }
      }
    }

    budget = Budget.new(plant, future, set_aside, is_in_use: true)
  }

  budget
}

fn Budget.can_serve(self, plant: Plant, machines: [Size]) -> Bool {
  @gates_for(plant, machines) is :found(_)
}
