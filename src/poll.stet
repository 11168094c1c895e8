// The facts about one poll, which every part of a plan starts from.
import ./airflow { has_air }
import ./fan_roster { FanState, Roster }
import ./faults { SetAside }
import ./plant { Plant }
import ./queue { Queue }
import ./readings { Reading }

pub type Poll {
  pub readonly plant: read Plant,
  pub readonly reading: read Reading,
  pub readonly queue: read Queue,
  pub readonly set_aside: read SetAside,
  pub readonly fan_states: [FanState],
  pub readonly roster: Roster,
  // For each machine, whether it has air under the lineup that's in force.
  pub readonly with_air: List<Bool>,
  // The whole queue, those in it that have air, and those that have none, all in its order.
  pub readonly in_need: List<Size>,
  pub readonly aired: List<Size>,
  pub readonly newcomers: List<Size>,
}
  claim @reading.fits(@plant) and @with_air.size == @plant.machines.size
  claim every at, is_aired in @with_air {
    is_aired == has_air(@plant, @reading, @reading.lineup(), at)
  }
  claim every machine in @aired { machine < @with_air.size and @with_air[machine] }
  claim @in_need == @queue.served + @queue.waiting
  claim every machine in @in_need {
    machine < @with_air.size and if @with_air[machine] { @aired.has(machine) }
  }

pub fn Poll.new(
  plant: Plant,
  reading: Reading,
  queue: Queue,
  set_aside: SetAside,
  fan_states: [FanState],
) -> Poll {
  require reading.fits(plant)

  with_air = airflow.machines_with_air(plant, reading, reading.lineup())
  in_need = queue.in_need()
  aired = in_need.filter(machine => with_air[machine])
  newcomers = in_need.filter(machine => not with_air[machine])
  roster = Roster(reading, set_aside, fan_states)
  Poll { plant, reading, queue, set_aside, fan_states, roster, with_air, in_need, aired, newcomers }
}

// A machine relies on the air that's moving now.
pub fn Poll.is_in_use(self) -> Bool { not @aired.is_empty() }
