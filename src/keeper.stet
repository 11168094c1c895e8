// What the keeper remembers from one poll to the next, and what it does with each reading.
import ./airflow { has_air }
import ./fan_roster { FanState }
import ./faults { Faults }
import ./motors { Motor, NewOrders }
import ./orders { Orders }
import ./planner { Plan }
import ./plant { Plant }
import ./queue { Queue }
import ./readings { Lineup, Reading }

// After a longer break in the readings, nothing is assumed about what the machines did meanwhile.
const max_time_between_readings = 3s

// Why a machine needs air.
pub type Need =
  | idle                            // It doesn't.
  | running                         // It's switched on.
  | dusty                           // It has stopped, and its ducts are waiting to be cleared.
  | clearing(since: MonotonicTime)  // It has stopped, and has had air ever since that time.

pub type Keeper {
  pub readonly needs: List<Need>,
  pub readonly faults: Faults,
  motors: List<Motor>,
  queue: Queue = Queue {},
  // For each machine that's switched on and has no air, since when every reading has shown it so.
  waiting_since: Map<Size, MonotonicTime> = Map(),
  // These two are of the previous reading, all through a step.
  last_reading_at: MonotonicTime? = none,
  last_revision: Int? = none,
}

pub fn Keeper.new(plant: Plant) -> Keeper {
  Keeper {
    needs: List.filled(plant.machines.size, Need.idle),
    faults: Faults.new(plant),
    motors: List.filled(plant.fans.size, Motor()),
  }
}

// The last reading was no more than 3 s ago.
spec fn Keeper.was_watching(self, now: MonotonicTime) -> Bool {
  @last_reading_at is some(then) and now - then <= 3s
}

// A gate that has been set aside is only of use if it's open.
spec fn Keeper.can_use_gate(self, reading: Reading, gate: Int) -> Bool {
  reading.gates[gate].position is :on or @faults.set_aside().gates.get(gate) == false
}

// It's the gate of a marked machine that's idle.
spec fn Keeper.is_to_be_shut(self, plant: Plant, gate: Int) -> Bool {
  any at, machine in plant.machines {
    machine.gate == gate and machine.shut_when_idle and @needs[at] is :idle
  }
}

// Another keeper has given orders since the last reading.
spec fn Keeper.is_taken_over(self, reading: Reading) -> Bool {
  not reading.are_orders_ours and @last_revision != reading.revision
}

// How a machine's need may change at a reading (rule 4).
spec fn may_follow(
  before: Keeper,
  need: Need,
  plant: Plant,
  reading: Reading,
  in_force: Lineup,
  now: MonotonicTime,
  at: Int,
) -> Bool {
  machine = plant.machines[at]
  gate = reading.gates[machine.gate]
  is_being_cleared = has_air(plant, reading, in_force, at)
  if reading.is_running[at] { return need is :running }
  match (before.needs[at], need) {
    (_, :running) => false
    (:idle, :idle) => before.was_watching(now) or (gate.position is :off and not gate.is_ordered_on)
    (:clearing(since), :idle) =>
      before.was_watching(now) and is_being_cleared and now - since >= machine.clear_time
    (_, :idle) => false
    (was, :clearing(since)) =>
      is_being_cleared and (since == now or (before.was_watching(now) and was == need))
    (_, :dusty) => not is_being_cleared
  }
}

// It doesn't matter whether the last orders arrived, since the reading says which are in force.
pub fn Keeper.step(
  edit self,
  plant: Plant,
  reading: Reading,
  now: MonotonicTime,
) -> (Plan, Orders) {
  require reading.fits(plant), @needs.size == plant.machines.size, @motors.size == plant.fans.size
  claim @motors.size == plant.fans.size and @last_revision == reading.revision
  claim @needs.size == plant.machines.size and @last_reading_at == now

  // The orders are for this reading, so all that's claimed of `toward` holds of them.
  claim result.1 == orders.toward(plant, reading, result.0.leg, result.0.is_in_use)

  // A machine needs air from when it's switched on until every reading for its whole clearing time
  // has shown it stopped, with air.
  claim every at, need in @needs {
    may_follow(old self, need, plant, reading, reading.lineup(), now, at)
  }

  // A machine that has air, and still needs it, keeps it, whatever the others do (rules 4 and 5).
  claim every at, need in @needs {
    if need is not :idle and has_air(plant, reading, reading.lineup(), at) {
      has_air(plant, reading, result.1.lineup, at)
    }
  }

  // No machine that needs air is forgotten: the plan provides for it, or says why not (rule 6).
  claim every at, need in @needs {
    if need is not :idle {
      airflow.sweeps(plant, result.0.target.gates, at) or result.0.refused.has(at)
    }
  }

  // The plan doesn't wait for a gate or a fan that this keeper has set aside (rule 6).
  claim every at, gate in reading.gates {
    if result.0.target.gates[at] and @faults.set_aside().gates.get(at) == true {
      gate.position is :on
    }
  }

  claim every at, fan in reading.fans {
    if result.0.target.fans[at] and @faults.set_aside().fans.get(at) == true { fan.position is :on }
  }

  // While a fan may be turning, a usable gate is ordered open, if there is one (rule 1).
  claim if reading.fans.any(fan => fan.position is not :off)
      and any at in 0..plant.gates.size { @can_use_gate(reading, at) } {
    any at in 0..plant.gates.size { result.1.lineup.gates[at] and @can_use_gate(reading, at) }
  }

  // The orders for a hold leave the held-back machines' gates closed (rule 8).
  claim if result.0.hold is some(hold)
      and not result.0.served.has(hold.machine)
      and result.0.target.fans.has(true) {
    planner.opens_none_of(plant, reading, result.1.lineup.gates, hold.held_back)
  }

  // An idle, marked machine's gate is never opened for another machine, but only for a fan that's
  // to stop and has no other (rules 1 and 11).
  claim every at, gate in reading.gates {
    if @is_to_be_shut(plant, at) and result.1.lineup.gates[at] and not gate.is_ordered_on {
      result.0.served.is_empty()
        and not result.0.target.fans.has(true)
        and reading.fans.any(fan => not fan.is_steadily_off())
        and every other in 0..plant.gates.size {
          if @can_use_gate(reading, other) { @is_to_be_shut(plant, other) }
        }
    }
  }

  // Starts are counted, and no fan is started again until it's free (rule 9).
  claim every at, motor in @motors {
    motors.counts_starts(
      (old @motors)[at],
      motor.free_at,
      plant.fans[at],
      reading.fans[at],
      (old self).is_taken_over(reading),
      now,
    ) and motor.was_ordered_on == reading.fans[at].is_ordered_on
  }

  claim every at, fan in reading.fans {
    if result.1.lineup.fans[at] and not fan.is_ordered_on {
      now >= @motors[at].free_at and @motors[at].start_expires_at == now + 5s
    } else if old @last_revision == reading.revision {
      @motors[at].start_expires_at == (old @motors)[at].start_expires_at
    }
  }

  // Until then, it's only stopped if it has failed or no gate is open (rule 10).
  claim every at, fan in reading.fans {
    if fan.is_ordered_on and now < @motors[at].free_at and not result.1.lineup.fans[at] {
      @faults.set_aside().fans.get(at) == true
        or not reading.gates.any(gate => gate.is_steadily_on())
    }
  }

  new_orders = @new_orders(reading)
  if new_orders is :anothers { @faults.take_over(reading) }
  @faults.observe(plant, reading, now)
  @update_motors(plant, reading, new_orders, now)
  @update_needs(plant, reading, now)
  @update_queue()
  @update_overdue(plant, reading, now)

  fan_states = List.filled_by(plant.fans.size, at => @fan_state(plant, at, now))
  plan = planner.make(plant, reading, @queue, @faults.set_aside(), fan_states)
  prove every at, need in @needs {
    if need is not :idle { @queue.in_need().has(at) }
  }

  prove every at, need in @needs {
    if need is not :idle {
      plan.served.has(at)
        or (plan.refused.has(at) and not has_air(plant, reading, reading.lineup(), at))
    }
  }

  @queue = Queue {
    ..@queue,
    served: plan.served,
    waiting: plan.refused.keys(),
    held_for: plan.hold?.machine,
    shutting: plan.shutting,
  }

  next = orders.toward(plant, reading, plan.leg, plan.is_in_use)
  @note_fans(plan.fans.usual, next.lineup.fans, now)
  @last_reading_at = now
  @last_revision = reading.revision

  prove every at in 0..plant.gates.size {
    if plan.target.gates[at] { @can_use_gate(reading, at) }
  }

  prove if plan.target.gates.has(true) {
    any at in 0..plant.gates.size { next.lineup.gates[at] and @can_use_gate(reading, at) }
  }

  (plan, next)
}

fn Keeper.new_orders(self, reading: Reading) -> NewOrders {
  if @last_revision == reading.revision {
    :nobodys
  } else if reading.are_orders_ours {
    :ours
  } else {
    :anothers
  }
}

fn Keeper.update_motors(
  edit self,
  plant: Plant,
  reading: Reading,
  new_orders: NewOrders,
  now: MonotonicTime,
) {
  require reading.fits(plant), @motors.size == plant.fans.size
  claim @motors.size == plant.fans.size
  claim every at, motor in @motors {
    motors.counts_starts(
      (old @motors)[at],
      motor.free_at,
      plant.fans[at],
      reading.fans[at],
      new_orders is :anothers,
      now,
    ) and motor.was_ordered_on == reading.fans[at].is_ordered_on
  }

  claim if new_orders is :nobodys {
    every at, motor in @motors { motor.start_expires_at == (old @motors)[at].start_expires_at }
  }

  for at, edit motor in @motors {
    motor.observe(plant.fans[at], reading.fans[at], new_orders, now)
  }
}

fn Keeper.note_fans(edit self, usual: [Size], is_to_run: [Bool], now: MonotonicTime) {
  require is_to_run.size == @motors.size
  claim @motors.size == is_to_run.size
  claim every at, before in old @motors {
    @motors[at].free_at == before.free_at
      and @motors[at].was_ordered_on == before.was_ordered_on
      and @motors[at].start_expires_at
        == if is_to_run[at] and not before.was_ordered_on {
          some(now + 5s)
        } else {
          before.start_expires_at
        }
  }

  for at, edit motor in @motors {
    motor.note_choice(usual.has(at), now)
    motor.note_order(is_to_run[at], now)
  }
}

fn Keeper.fan_state(self, plant: Plant, fan: Size, now: MonotonicTime) -> FanState {
  FanState {
    missed: @faults.missed_by_fan(fan),
    gap_left: max(@motors[fan].free_at - now, 0s),
    was_in_gap: plant.fans[fan].gap() > 0s
      and @last_reading_at is some(then)
      and then < @motors[fan].free_at,
    is_change_due: @motors[fan].left_out_for(now) >= plant.timing.change_down,
  }
}

fn Keeper.update_needs(edit self, plant: Plant, reading: Reading, now: MonotonicTime) {
  require reading.fits(plant), @needs.size == plant.machines.size
  claim @needs.size == plant.machines.size
  claim every at, need in @needs {
    may_follow(old self, need, plant, reading, reading.lineup(), now, at)
  }

  was_watching = @last_reading_at is some(then) and now - then <= max_time_between_readings
  with_air = airflow.machines_with_air(plant, reading, reading.lineup())
  for at, machine in plant.machines {
    // Any machine whose gate is open may have run while nobody was looking.
    if not was_watching and not reading.gates[machine.gate].is_steadily_off() {
      @needs[at] = :dusty
    }

    @needs[at] =
      next_need(@needs[at], reading.is_running[at], with_air[at], machine.clear_time, now)
  }
}

fn next_need(
  need: Need,
  is_running: Bool,
  is_aired: Bool,
  clear_time: Duration,
  now: MonotonicTime,
) -> Need {
  claim (result is :running) == is_running

  // A need only ends once the machine has been stopped, with air, for its whole clearing time.
  claim if result is :idle and need is not :idle {
    is_aired and need is :clearing(since) and now - since >= clear_time
  }

  // That time starts over whenever the machine runs or its air fails.
  claim if result is :clearing(since) { is_aired and (since == now or need == :clearing(since)) }

  if is_running { return :running }
  match need {
    :idle => :idle
    _ if not is_aired => :dusty
    :running | :dusty => :clearing(now)
    :clearing(since) => if now - since >= clear_time { :idle } else { need }
  }
}

fn Keeper.update_queue(edit self) {
  claim every at, need in @needs {
    (need is not :idle) == (@queue.served.has(at) or @queue.waiting.has(at))
  }

  queued = Set.of(@queue.in_need())
  for machine in 0..@needs.size {
    if not queued.has(machine) {
      @queue.waiting.push(machine)
      @queue.arrivals.push(machine)
    }
  }

  @queue.served.retain(machine => @needs[machine] is not :idle)
  @queue.waiting.retain(machine => @needs[machine] is not :idle)
  @queue.arrivals.retain(machine => @needs[machine] is not :idle)
}

// A break in the readings doesn't end a wait, or a poor link could put off a hold for good.
fn Keeper.update_overdue(edit self, plant: Plant, reading: Reading, now: MonotonicTime) {
  require reading.fits(plant)

  with_air = airflow.machines_with_air(plant, reading, reading.lineup())
  @queue.overdue.clear()
  for machine, is_running in reading.is_running {
    if is_running and not with_air[machine] {
      since = @waiting_since.get_or_insert(machine, now)
      if now - since >= plant.timing.patience { @queue.overdue.push(machine) }
    } else {
      _ = @waiting_since.swap_remove(machine)
    }
  }
}
