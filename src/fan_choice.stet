// Chooses the fans that supply a plan's gates.
import ./gate_search
import ./plant { Plant }
import ./readings { Reading }

// What a plan's gates draw, and what the old ones draw besides until they've closed.
pub data Demand { lasting: Int, passing: Int = 0 }

pub fn Demand.peak(self) -> Int { @lasting + @passing }

pub fn capacity(plant: Plant, fans: [Size]) -> Int { fans.sum(fan => plant.fans[fan].capacity) }

// Chooses the fewest fans that supply the lasting demand, and then any that are needed just until
// the old gates have closed.
pub fn fewest(plant: Plant, reading: Reading, candidates: [Size], demand: Demand) -> List<Size> {
  claim every fan in result { candidates.has(fan) }

  var fans = List<Size>(), supply = 0
  while supply < demand.peak() {
    is_passing = supply >= demand.lasting
    shortfall = (if is_passing { demand.peak() } else { demand.lasting }) - supply
    best = candidates.filter(fan => not fans.has(fan)).min_by(fan => {
      needs_start = not reading.fans[fan].is_ordered_on
      (
        is_passing and needs_start,
        gate_search.misfit(plant.fans[fan].capacity, shortfall),
        needs_start,
      )
    })

    fan = best else panic("the budget keeps the gates within what the fans can supply")
    fans.push(fan)
    supply += plant.fans[fan].capacity
  }

  fans
}
