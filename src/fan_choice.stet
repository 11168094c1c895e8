// Chooses the fans that supply a plan's gates.
import ./airflow
import ./gate_search
import ./plant { Plant }
import ./poll { Poll }
import ./readings { Reading }

// What a plan's gates draw, and what the old ones draw besides until they've closed.
pub data Demand { lasting: Int, passing: Int = 0 }

pub fn Demand.peak(self) -> Int { @lasting + @passing }
fn Demand.after_changeover(self) -> Demand { Demand { lasting: @lasting } }

pub fn capacity(plant: Plant, fans: [Size]) -> Int { fans.sum(fan => plant.fans[fan].capacity) }

pub data Choice {
  to_run: List<Size> = [],
  running_on: List<Size> = [],  // Those that only run because their gaps haven't passed.
  usual: List<Size> = [],       // The fewest that would do, with no thought for gaps or faults.
}

// `hoped_for` is the demand that would let in a machine that waits for a failed fan, if any does.
pub fn choose(poll: Poll, demand: Demand, hoped_for: Demand? = none) -> Choice {
  claim every fan in result.to_run { poll.roster.usable.has(fan) }
  claim every fan in poll.roster.usable {
    fan < poll.fan_states.size and if poll.fan_states[fan].gap_left > 0s { result.to_run.has(fan) }
  }

  usual = fewest(poll, poll.roster.usable, demand.after_changeover())
  pool = Pool(poll, demand, usual)
  suppliers = pool.suppliers(poll, demand)

  // A failed fan is wanted for a waiting machine, or to change down to.
  var wanted = if hoped_for is some(more) { fewest(poll, poll.roster.usable, more) } else { [] }
  if suppliers.any(fan => not pool.may_stay.has(fan)) { wanted.extend(usual) }
  on_trial = fans_on_trial(poll, demand, suppliers, wanted)

  to_run = poll.roster.usable.filter(
    fan => suppliers.has(fan) or on_trial.has(fan) or poll.fan_states[fan].is_in_gap()
  )
  Choice { to_run, running_on: pool.running_on(poll, demand, suppliers), usual }
}

// The fans that may be relied on for a demand. Each list is part of the one before.
type Pool {
  fans: List<Size>,  // The sound ones if they can supply it, or else all that are usable.
  running: List<Size>,
  may_stay: List<Size>,   // Those that it isn't time to change down from.
  must_stay: List<Size>,  // Those that are within their gaps.
}

fn Pool.new(poll: Poll, demand: Demand, usual: [Size]) -> Pool {
  Poll { plant, reading, fan_states, roster, .. } = poll
  fans = if capacity(plant, roster.sound) >= demand.peak() { roster.sound } else { roster.usable }
  running = fans.filter(fan => reading.fans[fan].is_ordered_on)
  must_stay = running.filter(fan => fan_states[fan].is_in_gap())
  may_stay =
    running.filter(fan => usual.has(fan) or must_stay.has(fan) or not fan_states[fan].is_change_due)
  Pool { fans, running, may_stay, must_stay }
}

// No fan is started while the running ones will do, except to change down from one of them.
fn Pool.needs_no_start(self, plant: Plant, demand: Demand) -> Bool {
  capacity(plant, @running) >= demand.peak() and capacity(plant, @may_stay) >= demand.lasting
}

// The fans for the plan's gates, and any more that it takes to carry the changeover.
fn Pool.suppliers(self, poll: Poll, demand: Demand) -> List<Size> {
  candidates = if @needs_no_start(poll.plant, demand) {
    copy @running
  } else {
    fewest(poll, @fans, demand)
  }

  fewest(poll, candidates, demand, including: @lasting_suppliers(poll, demand))
}

// The fans that are to supply the plan's gates once the old ones have closed.
fn Pool.lasting_suppliers(self, poll: Poll, demand: Demand) -> List<Size> {
  lasting = demand.after_changeover()

  // Where changing down ends. That's the usual choice, unless the pool leaves out a failed fan.
  goal = fewest(poll, @fans, lasting)
  irreplaceable = @running.filter(fan => goal.has(fan) or @must_stay.has(fan))
  is_change_put_off =
    @needs_no_start(poll.plant, demand) and capacity(poll.plant, irreplaceable) < demand.lasting

  // Fans are only added to those that no change down would replace, and those are used first. So
  // one that's started is still needed at the next poll.
  candidates = if is_change_put_off {
    copy @may_stay
  } else {
    fewest(poll, goal, lasting, including: irreplaceable)
  }

  fewest(poll, candidates, lasting, including: @must_stay)
}

// The fans that only run because of their gaps, which includes the reading that ends one.
fn Pool.running_on(self, poll: Poll, demand: Demand, suppliers: [Size]) -> List<Size> {
  needed = fewest(poll, suppliers, demand)

  // Until the needed fans are at speed, the others carry the air.
  if poll.is_in_use() and not are_at_speed(poll.reading, needed) { return [] }

  @running.filter(
    fan => (@must_stay.has(fan) or poll.fan_states[fan].was_in_gap) and not needed.has(fan)
  )
}

// A failed fan that's wanted is retried once nobody else would wait for it. A try that has begun
// goes on, or a busy plant could call it off every time.
fn fans_on_trial(poll: Poll, demand: Demand, suppliers: [Size], wanted: [Size]) -> List<Size> {
  Poll { plant, reading, fan_states, roster, .. } = poll
  may_retry =
    are_at_speed(reading, suppliers) and airflow.can_fans_keep_up(plant, reading, reading.lineup())
  roster.usable.filter(fan => {
    is_under_way = reading.fans[fan].is_ordered_on and demand.lasting > 0
    fan_states[fan].wont_run() and (is_under_way or (may_retry and wanted.has(fan)))
  })
}

fn are_at_speed(reading: Reading, fans: [Size]) -> Bool {
  fans.all(fan => reading.fans[fan].is_steadily_on())
}

// Chooses the fewest fans that supply the lasting demand, and then any that are needed just until
// the old gates have closed.
fn fewest(poll: Poll, candidates: [Size], demand: Demand, including: [Size] = []) -> List<Size> {
  claim every fan in result { candidates.has(fan) or including.has(fan) }

  Poll { plant, reading, .. } = poll
  var fans = copy including, supply = capacity(plant, including)
  while supply < demand.peak() {
    is_passing = supply >= demand.lasting
    shortfall = (if is_passing { demand.peak() } else { demand.lasting }) - supply
    best = candidates.filter(fan => not fans.has(fan)).min_by(fan => {
      needs_start = not reading.fans[fan].is_ordered_on
      (
        is_passing and needs_start,
        gate_search.misfit(plant.fans[fan].capacity, shortfall),
        needs_start,
      )
    })

    fan = best else panic("the budget keeps the gates within what the fans can supply")
    fans.push(fan)
    supply += plant.fans[fan].capacity
  }

  fans
}
