// Sorts the fans by what a plan may ask of them.
import ./faults { SetAside }
import ./readings { Device, Position, Reading }
import ./subsets { numbers_where }

// What the keeper knows of a fan, beyond the reading.
pub data FanState {
  missed: Position? = none,  // Where it last failed to get to, if it's faulty.
  gap_left: Duration = 0s,   // How long until its gap has passed.
  was_in_gap: Bool = false,  // Its gap hadn't passed at the last reading.
  // If the usual choice leaves it out now, it will have done so for `change_down_seconds` on end.
  is_change_due: Bool = true,
}

pub fn FanState.wont_run(self) -> Bool { @missed == :on }
pub fn FanState.is_in_gap(self) -> Bool { @gap_left > 0s }

// It was stopped within its gap, so it mustn't be started.
fn FanState.is_resting(self, fan: Device) -> Bool { @is_in_gap() and not fan.is_ordered_on }

pub data Roster {
  usable: List<Size>,   // Those that may be told to run.
  sound: List<Size>,    // The usable ones, apart from any whose fault is "won't run".
  resting: List<Size>,  // Those that have no fault, and would be usable but for their gaps.
}

pub fn Roster.new(reading: Reading, set_aside: SetAside, states: [FanState]) -> Roster {
  // A fan that wouldn't stop is still good for air.
  working = numbers_where(
    reading.fans.size,
    fan => not set_aside.fans[fan] or reading.fans[fan].position is :on,
  )
  usable = working.filter(fan => not states[fan].is_resting(reading.fans[fan]))
  Roster {
    usable,
    sound: usable.filter(fan => not states[fan].wont_run()),
    resting: working.filter(fan => not usable.has(fan) and states[fan].missed is none),
  }
}
