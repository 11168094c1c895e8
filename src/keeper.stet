// What the keeper remembers from one poll to the next, and what it does with each reading.
import ./airflow
import ./faults { Faults }
import ./orders { Orders }
import ./planner { Plan, Queue }
import ./plant { Plant }
import ./readings { Reading }

// After a longer gap between readings, nothing is assumed about what the machines did meanwhile.
const max_gap = 3s

// Why a machine needs air.
pub type Need =
  | idle                            // It doesn't.
  | running                         // It's switched on.
  | dusty                           // It has stopped, and its ducts are waiting to be cleared.
  | clearing(since: MonotonicTime)  // It has stopped, and has had air ever since that time.

pub type Keeper {
  pub readonly needs: List<Need>,
  pub readonly faults: Faults,
  queue: Queue = Queue {},
  last_reading_at: MonotonicTime? = none,
}

pub fn Keeper.new(plant: Plant) -> Keeper {
  Keeper { needs: List.filled(plant.machines.size, Need.idle), faults: Faults.new(plant) }
}

// It doesn't matter whether the last orders arrived, since the reading says which are in force.
pub fn Keeper.step(
  edit self,
  plant: Plant,
  reading: Reading,
  now: MonotonicTime,
) -> (Plan, Orders) {
  @faults.observe(plant, reading, now)
  @update_needs(plant, reading, now)
  @update_queue()

  plan = planner.make(plant, reading, @queue, @faults.set_aside())
  @queue = Queue { served: plan.served, waiting: plan.refused.keys() }
  next = orders.toward(plant, reading, plan.target, plan.is_in_use)
  (plan, next)
}

fn Keeper.update_needs(edit self, plant: Plant, reading: Reading, now: MonotonicTime) {
  was_watching = @last_reading_at is some(then) and now - then <= max_gap
  @last_reading_at = now

  has_air = airflow.machines_with_air(plant, reading, reading.lineup())
  for at, machine in plant.machines {
    // Any machine whose gate is open may have run while nobody was looking.
    if not was_watching and not reading.gates[machine.gate].is_steadily_off() {
      @needs[at] = :dusty
    }

    @needs[at] = next_need(@needs[at], reading.is_running[at], has_air[at], machine.clear_time, now)
  }
}

fn next_need(
  need: Need,
  is_running: Bool,
  has_air: Bool,
  clear_time: Duration,
  now: MonotonicTime,
) -> Need {
  claim (result is :running) == is_running

  // A need only ends once the machine has been stopped, with air, for its whole clearing time.
  claim if result is :idle and need is not :idle {
    has_air and need is :clearing(since) and now - since >= clear_time
  }

  // That time starts over whenever the machine runs or its air fails.
  claim if result is :clearing(since) { has_air and (since == now or need == :clearing(since)) }

  if is_running { return :running }
  match need {
    :idle => :idle
    _ if not has_air => :dusty
    :running | :dusty => :clearing(now)
    :clearing(since) => if now - since >= clear_time { :idle } else { need }
  }
}

fn Keeper.update_queue(edit self) {
  queued = Set.of(@queue.served + @queue.waiting)
  for machine in 0..@needs.size {
    if not queued.has(machine) { @queue.waiting.push(machine) }
  }

  @queue.served.retain(machine => @needs[machine] is not :idle)
  @queue.waiting.retain(machine => @needs[machine] is not :idle)
}
