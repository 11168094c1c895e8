// Chooses the fans that supply a plan's gates.
import ./airflow
import ./gate_search
import ./plant { Plant }
import ./poll { Poll }
import ./readings { Reading }

// What a plan's gates draw, and what the old ones draw besides until they've closed.
pub data Demand { lasting: Int, passing: Int = 0 }

pub fn Demand.peak(self) -> Int { @lasting + @passing }

pub fn capacity(plant: Plant, fans: [Size]) -> Int { fans.sum(fan => plant.fans[fan].capacity) }

pub data Choice {
  to_run: List<Size> = [],
  running_on: List<Size> = [],  // Those that only run because their gaps haven't passed.
  usual: List<Size> = [],       // The fewest that would do, with no thought for gaps or faults.
}

pub fn choose(poll: Poll, demand: Demand, hoped_for: Demand? = none) -> Choice {
  claim every fan in result.to_run { poll.roster.usable.has(fan) }
  claim every fan in poll.roster.usable {
    fan < poll.fan_states.size and if poll.fan_states[fan].gap_left > 0s { result.to_run.has(fan) }
  }

  Poll { plant, reading, .. } = poll
  lasting = Demand { lasting: demand.lasting }
  usual = fewest(plant, reading, poll.roster.usable, lasting)
  sound = poll.roster.sound
  pool = if capacity(plant, sound) >= demand.peak() { sound[..] } else { poll.roster.usable }
  running = pool.filter(fan => reading.fans[fan].is_ordered_on)
  in_gap = running.filter(fan => poll.fan_states[fan].is_in_gap())

  // No fan is started while the running ones will do, except to change down from one of them.
  staying = running.filter(
    fan => usual.has(fan) or in_gap.has(fan) or not poll.fan_states[fan].is_change_due
  )
  will_do = capacity(plant, running) >= demand.peak() and capacity(plant, staying) >= demand.lasting
  candidates = if will_do { copy running } else { fewest(plant, reading, pool, demand) }

  // Fans are only added to those that no change down would replace, and those are used first. So
  // one that's started is still needed at the next poll.
  best = fewest(plant, reading, pool, lasting)
  settled = running.filter(fan => best.has(fan) or in_gap.has(fan))
  kept = if will_do and capacity(plant, settled) < demand.lasting {
    copy staying
  } else {
    fewest(plant, reading, best, lasting, including: settled)
  }

  lasting_fans = fewest(plant, reading, kept, lasting, including: in_gap)
  suppliers = fewest(plant, reading, candidates, demand, including: lasting_fans)

  // A failed fan is retried for a waiting machine or as a change down, once nobody else would wait
  // for it. A try that has begun goes on, or a busy plant could call it off every time.
  var wanted = if hoped_for is some(more) {
    fewest(plant, reading, poll.roster.usable, more)
  } else {
    []
  }

  if suppliers.any(fan => not staying.has(fan)) { wanted.extend(usual) }
  may_retry =
    are_at_speed(reading, suppliers) and airflow.can_fans_keep_up(plant, reading, reading.lineup())
  on_trial = poll.roster.usable.filter(fan => {
    is_under_way = reading.fans[fan].is_ordered_on and demand.lasting > 0
    poll.fan_states[fan].wont_run() and (is_under_way or (may_retry and wanted.has(fan)))
  })

  to_run = poll.roster.usable.filter(
    fan => suppliers.has(fan) or on_trial.has(fan) or poll.fan_states[fan].is_in_gap()
  )

  // Until the needed fans are at speed, the others carry the air. A fan is still running on at the
  // reading that ends its gap.
  needed = fewest(plant, reading, suppliers, demand)
  is_carrying = poll.is_in_use() and not are_at_speed(reading, needed)
  running_on = running.filter(fan => {
    (in_gap.has(fan) or poll.fan_states[fan].was_in_gap) and not is_carrying and not needed.has(fan)
  })

  Choice { to_run, running_on, usual }
}

fn are_at_speed(reading: Reading, fans: [Size]) -> Bool {
  fans.all(fan => reading.fans[fan].is_steadily_on())
}

// Chooses the fewest fans that supply the lasting demand, and then any that are needed just until
// the old gates have closed.
fn fewest(
  plant: Plant,
  reading: Reading,
  candidates: [Size],
  demand: Demand,
  including: [Size] = [],
) -> List<Size> {
  claim every fan in result { candidates.has(fan) or including.has(fan) }

  var fans = copy including, supply = capacity(plant, including)
  while supply < demand.peak() {
    is_passing = supply >= demand.lasting
    shortfall = (if is_passing { demand.peak() } else { demand.lasting }) - supply
    best = candidates.filter(fan => not fans.has(fan)).min_by(fan => {
      needs_start = not reading.fans[fan].is_ordered_on
      (
        is_passing and needs_start,
        gate_search.misfit(plant.fans[fan].capacity, shortfall),
        needs_start,
      )
    })

    fan = best else panic("the budget keeps the gates within what the fans can supply")
    fans.push(fan)
    supply += plant.fans[fan].capacity
  }

  fans
}
