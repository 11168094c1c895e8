// What one poll of the controller says about the plant.
import ./plant { Plant }

// A gate is on when it's fully open, and a fan when it's at full speed.
pub type Position = off | moving | on

// A gate or a fan: what it was last told to do, and where its sensors say it is.
pub data Device { is_ordered_on: Bool = false, position: Position = :off }

pub fn Device.is_steadily_on(self) -> Bool { @is_ordered_on and @position is :on }
pub fn Device.is_steadily_off(self) -> Bool { not @is_ordered_on and @position is :off }

// The lists are in the same order as the Plant's.
pub data Reading {
  is_running: List<Bool>,
  gates: List<Device>,
  fans: List<Device>,
  // Which orders the controller last accepted, and whether this keeper gave them.
  revision: Int = 0,
  are_orders_ours: Bool = true,
}

pub fn Reading.fits(self, plant: Plant) -> Bool {
  @is_running.size == plant.machines.size
    and @gates.size == plant.gates.size
    and @fans.size == plant.fans.size
}

// Which gates are to be open, and which fans are to run.
pub data Lineup { gates: List<Bool>, fans: List<Bool> }

pub fn Lineup.fits(self, plant: Plant) -> Bool {
  @gates.size == plant.gates.size and @fans.size == plant.fans.size
}

// The lineup that's in force.
pub fn Reading.lineup(self) -> Lineup {
  claim result.gates.size == @gates.size and result.fans.size == @fans.size
  claim every at, gate in @gates { result.gates[at] == gate.is_ordered_on }
  claim every at, fan in @fans { result.fans[at] == fan.is_ordered_on }

  Lineup {
    gates: @gates.map(gate => gate.is_ordered_on),
    fans: @fans.map(fan => fan.is_ordered_on),
  }
}
