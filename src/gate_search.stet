// Chooses the gates to open for a group of machines: their own, and enough others to bring every
// duct on their paths up to its minimum.
import ./airflow { flow_through, sweeps }
import ./plant { Plant }

// Fitting gates within the fans' capacity is a subset-sum problem. So that a poll never takes long,
// the search gives up after undoing this many choices, which is enough to try every combination of
// eight gates.
const max_undone = 256

// What it would take to use a gate. One that's `left_open` is an idle, marked machine's, and has
// yet to be closed.
pub table Offer   | is_usable: Bool | adds_demand: Bool {
  available       | true            | true
  already_drawing | true            | false
  stuck_open      | true            | false
  unusable        | false           | false
  left_open       | false           | false
}

// If the search gave up, there may still be a choice that fits.
pub type Outcome = found(gates: List<Bool>) | impossible | gave_up

type Search {
  offers: List<Offer>,
  // The ducts that carry dust, each one before the duct that it leads into.
  ducts: List<Size>,
  is_open: List<Bool>,
  flows: List<Int>,
  // The part of each duct's flow that doesn't count toward its minimum.
  uncounted: List<Size>,
  spare_air: Int,
  undone: Int = 0,
  has_given_up: Bool = false,
}

// The running totals are the flows with just the chosen gates open.
spec fn Search.adds_up(self, plant: Plant) -> Bool {
  @offers.size == plant.gates.size
    and @is_open.size == plant.gates.size
    and @flows.size == plant.ducts.size
    and every duct in 0..plant.ducts.size { @flows[duct] == flow_through(plant, @is_open, duct) }
}

spec fn Search.meets_minimums(self, plant: Plant) -> Bool {
  every duct in @ducts {
    duct < plant.ducts.size and @flows[duct] >= plant.ducts[duct].min_flow
  }
}

// Looks for gates to open that add at most `spare_air` demand. Those of the machines that are
// `newcomers` can't count on a gate that's left open.
pub fn choose(
  plant: Plant,
  machines: [Size],
  offers: [Offer],
  spare_air: Int,
  newcomers: [Size] = [],
) -> Outcome {
  require offers.size == plant.gates.size
  claim if result is :found(gates) { gates.size == plant.gates.size }

  // The search may give up, but gates that it does choose are enough, and can all be opened.
  claim if result is :found(gates) {
    every machine in machines {
      machine < plant.machines.size and sweeps(plant, gates, machine)
    }
  }

  claim if result is :found(gates) {
    every at, offer in offers {
      if gates[at] { offer is not :unusable }
    }
  }

  var search = Search {
    offers,
    ducts: [],
    is_open: List.filled(plant.gates.size, false),
    flows: List.filled(plant.ducts.size, 0),
    uncounted: List.filled(plant.ducts.size, 0),
    spare_air,
  }

  for at, machine in machines {
    invariant search.adds_up(plant) and search.offers == offers and search.ducts == []
    invariant every done in machines[..at] {
      done < plant.machines.size and search.is_open[plant.machines[done].gate]
    }

    invariant every gate, offer in offers {
      if search.is_open[gate] { offer is not :unusable }
    }

    gate = plant.machines[machine].gate
    if not search.can_open(plant, gate) { return :impossible }
    search.set_gate(plant, gate, true)
  }

  for duct in reverse 0..plant.ducts.size {
    invariant every done in duct..plant.ducts.size {
      if search.flows[done] > 0 { search.ducts.has(done) }
    }

    invariant every listed in search.ducts { listed < plant.ducts.size }

    if search.flows[duct] > 0 { search.ducts.push(duct) }
  }

  prove every machine in machines {
    every duct in plant.gates[plant.machines[machine].gate].path { search.flows[duct] > 0 }
  } by {
    airflow.open_gate_draws(plant, search.is_open, plant.machines[machine].gate)
  }

  is_own = search.is_open
  if offers.has(:left_open) {
    search.add_left_open(plant, machines.filter(machine => newcomers.has(machine)))
  }

  if search.ducts.any(duct => search.is_out_of_reach(plant, duct)) { return :impossible }
  if not search.top_up(plant) {
    return if search.has_given_up { :gave_up } else { :impossible }
  }

  search.prune_extra_gates(plant, is_own)
  :found(search.is_open)
}

// Their flow doesn't count in the ducts that carry a newcomer's dust.
fn Search.add_left_open(edit self, plant: Plant, newcomers: [Size]) {
  proved require @adds_up(plant)
  claim @adds_up(plant) and @ducts == old @ducts and @offers == old @offers
  claim every gate in 0..plant.gates.size {
    @is_open[gate] == ((old @is_open)[gate] or @offers[gate] is :left_open)
  }

  var has_newcomer = List.filled(plant.ducts.size, false)
  for machine in newcomers {
    for duct in plant.path_of(machine) { has_newcomer[duct] = true }
  }

  for at, gate in plant.gates {
    if @is_open[at] or @offers[at] is not :left_open { continue }
    @set_gate(plant, at, true)
    for duct in gate.path {
      if has_newcomer[duct] { @uncounted[duct] += gate.flow }
    }
  }
}

// How much more flow a duct needs. It's too slow if that's above 0.
fn Search.shortfall(self, plant: Plant, duct: Size) -> Int {
  plant.ducts[duct].min_flow + @uncounted[duct] - @flows[duct]
}

// The duct would be too slow even with all the spare air, and all that its gates draw already.
fn Search.is_out_of_reach(self, plant: Plant, duct: Size) -> Bool {
  shortfall = @shortfall(plant, duct) - @spare_air
  shortfall > 0
    and shortfall > plant.gates_feeding[duct].sum(gate => {
      if @can_open(plant, gate) and not @offers[gate].adds_demand {
        plant.gates[gate].flow
      } else {
        0
      }
    })
}

// Opens gates until no duct is too slow. If it can't, it leaves the gates as they were.
// Branches come first, since air that's let into one also flows through the ducts below it.
fn Search.top_up(edit self, plant: Plant) -> Bool {
  proved require @adds_up(plant) and every duct in @ducts { duct < plant.ducts.size }
  claim @adds_up(plant) and @ducts == old @ducts and @offers == old @offers
  claim if result {
    every duct in @ducts { @flows[duct] >= plant.ducts[duct].min_flow }
  }

  claim every gate in 0..plant.gates.size {
    if @is_open[gate] != (old @is_open)[gate] {
      result and @is_open[gate] and @offers[gate] is not :unusable
    }
  }

  slow = @ducts.find_where(duct => @shortfall(plant, duct) > 0) else return true
  gate = @best_gate(plant, @ducts[slow]) else return false
  @set_gate(plant, gate, true)
  if @top_up(plant) { return true }

  @set_gate(plant, gate, false)
  if @undone >= max_undone {
    @has_given_up = true
    return false
  }

  @undone += 1
  offer = replace(edit @offers[gate], :unusable)
  is_found = @top_up(plant)
  @offers[gate] = offer
  is_found
}

// A gate that was opened for one duct can make an earlier one needless. The largest go first, and
// any that are stuck open last, since closing those saves no air.
fn Search.prune_extra_gates(edit self, plant: Plant, is_own: [Bool]) {
  proved require @adds_up(plant) and @meets_minimums(plant) and is_own.size == plant.gates.size
  claim @adds_up(plant) and @meets_minimums(plant) and @ducts == old @ducts
  claim every gate in 0..plant.gates.size {
    if @is_open[gate] != (old @is_open)[gate] { not @is_open[gate] and not is_own[gate] }
  }

  in_order = List
    .filled_by(plant.gates.size, at => at)
    .sorted_by(at => (@offers[at] is :stuck_open, -plant.gates[at].flow))
  for gate in in_order {
    if is_own[gate] or not @is_open[gate] { continue }
    @set_gate(plant, gate, false)
    if @ducts.any(duct => @shortfall(plant, duct) > 0) { @set_gate(plant, gate, true) }
  }
}

// Returns none if even all the gates that are left wouldn't be enough for this duct.
fn Search.best_gate(self, plant: Plant, duct: Size) -> Size? {
  claim if result is some(gate) {
    gate < @is_open.size and not @is_open[gate] and @offers[gate] is not :unusable
  }

  shortfall = @shortfall(plant, duct)
  var best: Size? = none, best_rank = (true, (true, Int.max_value())), total = 0
  for gate in plant.gates_feeding[duct] {
    if not @can_open(plant, gate) { continue }
    total += plant.gates[gate].flow
    rank = (@offers[gate] is not :stuck_open, misfit(plant.gates[gate].flow, shortfall))
    if rank < best_rank {
      best = gate
      best_rank = rank
    }
  }

  if total < shortfall { none } else { best }
}

// Orders the ways to make up a shortfall: the smallest that's enough, and failing that the largest.
pub fn misfit(flow: Int, shortfall: Int) -> (Bool, Int) {
  (flow < shortfall, (flow - shortfall).abs())
}

fn Search.can_open(self, plant: Plant, gate: Size) -> Bool {
  not @is_open[gate] and @offers[gate].is_usable and @demand_of(plant, gate) <= @spare_air
}

fn Search.demand_of(self, plant: Plant, gate: Size) -> Int {
  if @offers[gate].adds_demand { plant.gates[gate].flow } else { 0 }
}

fn Search.set_gate(edit self, plant: Plant, gate: Size, is_open: Bool) {
  proved require @adds_up(plant) and gate < plant.gates.size and @is_open[gate] != is_open
  claim @adds_up(plant) and @is_open == (old @is_open).with_item_at(gate, is_open)

  sign = if is_open { 1 } else { -1 }
  @is_open[gate] = is_open
  @spare_air -= sign * @demand_of(plant, gate)
  for at, duct in plant.gates[gate].path {
    invariant every other in 0..@flows.size {
      @flows[other]
        == (old @flows)[other]
          + if plant.gates[gate].path[..at].has(other) { sign * plant.gates[gate].flow } else { 0 }
    }

    @flows[duct] += sign * plant.gates[gate].flow
  }

  proof airflow.one_gate_moves(plant, old @is_open, @is_open, gate)
}
