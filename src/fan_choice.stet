// Chooses the fans that supply a plan's gates.
import ./airflow
import ./gate_search
import ./plant { Plant }
import ./readings { Position, Reading }

// What the keeper knows of a fan, beyond the reading.
pub data FanState {
  missed: Position? = none,  // Where it last failed to get to, if it's marked as failed.
}

pub fn FanState.wont_run(self) -> Bool { @missed == :on }

// What a plan's gates draw, and what the old ones draw besides until they've closed.
pub data Demand { lasting: Int, passing: Int = 0 }

pub fn Demand.peak(self) -> Int { @lasting + @passing }

pub fn capacity(plant: Plant, fans: [Size]) -> Int { fans.sum(fan => plant.fans[fan].capacity) }

pub fn choose(
  plant: Plant,
  reading: Reading,
  states: [FanState],
  usable: [Size],
  demand: Demand,
) -> List<Size> {
  claim every fan in result { usable.has(fan) }

  usual = fewest(plant, reading, usable, Demand { lasting: demand.lasting })
  sound = usable.filter(fan => not states[fan].wont_run())
  pool = if capacity(plant, sound) >= demand.peak() { sound[..] } else { usable }
  suppliers = fewest(plant, reading, pool, demand)

  // A failed fan is retried once nobody would wait for it. A try that has begun goes on, or a busy
  // plant could call it off every time.
  may_retry =
    are_at_speed(reading, suppliers) and airflow.can_fans_keep_up(plant, reading, reading.lineup())
  usable.filter(fan => {
    is_tried = reading.fans[fan].is_ordered_on or (may_retry and usual.has(fan))
    suppliers.has(fan) or (states[fan].wont_run() and is_tried)
  })
}

fn are_at_speed(reading: Reading, fans: [Size]) -> Bool {
  fans.all(fan => reading.fans[fan].is_steadily_on())
}

// Chooses the fewest fans that supply the lasting demand, and then any that are needed just until
// the old gates have closed.
fn fewest(plant: Plant, reading: Reading, candidates: [Size], demand: Demand) -> List<Size> {
  claim every fan in result { candidates.has(fan) }

  var fans = List<Size>(), supply = 0
  while supply < demand.peak() {
    is_passing = supply >= demand.lasting
    shortfall = (if is_passing { demand.peak() } else { demand.lasting }) - supply
    best = candidates.filter(fan => not fans.has(fan)).min_by(fan => {
      needs_start = not reading.fans[fan].is_ordered_on
      (
        is_passing and needs_start,
        gate_search.misfit(plant.fans[fan].capacity, shortfall),
        needs_start,
      )
    })

    fan = best else panic("the budget keeps the gates within what the fans can supply")
    fans.push(fan)
    supply += plant.fans[fan].capacity
  }

  fans
}
