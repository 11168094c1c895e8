// Notices gates that stick and fans that fail, sets them aside for a while, and then gives them
// another try.
import ./plant { Plant, Timing }
import ./planner { SetAside }
import ./readings { Device, Position, Reading }

pub type Faults {
  gates: List<Watch>,
  fans: List<Watch>,
  // All faults share one retry time. With one each, a retry could always be under way, and hold up
  // the healthy machines for good.
  retry_at: MonotonicTime? = none,
}

// What's known of one gate or fan.
type Watch {
  last: Device? = none,
  // When its present order was first seen, or it was last given another try.
  since: MonotonicTime = MonotonicTime.distant_past(),
  // Where it failed to get to, or to stay. That's remembered until it's seen there.
  missed: Position? = none,
  is_set_aside: Bool = false,
}

pub fn Faults.new(plant: Plant) -> Faults {
  Faults {
    gates: List.filled(plant.gates.size, Watch {}),
    fans: List.filled(plant.fans.size, Watch {}),
  }
}

pub fn Faults.observe(edit self, plant: Plant, reading: Reading, now: MonotonicTime) {
  if @is_time_to_retry(plant, reading, now) {
    @retry_at = none
    for edit watch in @gates { watch.retry(now) }
    for edit watch in @fans { watch.retry(now) }
  }

  var has_new_fault = false
  for at, edit watch in @gates {
    if watch.observe(reading.gates[at], plant.timing.gate_travel, now) { has_new_fault = true }
  }

  for at, edit watch in @fans {
    if watch.observe(reading.fans[at], plant.timing.fan_change, now) { has_new_fault = true }
  }

  if has_new_fault { @retry_at = now + plant.timing.retry_after }
}

// A retry brings back the old plan, so it waits for the new one to be in place. Otherwise a slow
// stand-in would be called off every time. A busy plant may never be still, so that wait is
// limited.
fn Faults.is_time_to_retry(self, plant: Plant, reading: Reading, now: MonotonicTime) -> Bool {
  due = @retry_at else return false
  is_still = are_still(@gates, reading.gates) and are_still(@fans, reading.fans)
  now >= due and (is_still or now - due >= longest_changeover(plant.timing))
}

// Nothing has changed since the last reading, and only faulty parts are out of place.
fn are_still(watches: [Watch], devices: [Device]) -> Bool {
  every at, device in devices {
    watches[at].last == device
      and (device.is_steadily_on() or device.is_steadily_off() or watches[at].is_set_aside)
  }
}

// Making room for a machine and then serving it takes up to five moves, one after the other, with a
// poll between each and the next.
fn longest_changeover(timing: Timing) -> Duration {
  timing.gate_travel * 3 + timing.fan_change * 2 + 15s
}

pub fn Faults.set_aside(self) -> SetAside {
  SetAside {
    gates: @gates.map(watch => watch.is_set_aside),
    fans: @fans.map(watch => watch.is_set_aside),
  }
}

// The position that a faulty gate or fan last failed to reach, or none if it's sound.
pub fn Faults.missed_by_gate(self, gate: Size) -> Position? { @gates[gate].missed }
pub fn Faults.missed_by_fan(self, fan: Size) -> Position? { @fans[fan].missed }

// Returns true if the device has just failed. It's judged by the order that the controller says it
// has, so an order that was lost on the way never counts against it.
fn Watch.observe(edit self, device: Device, time_allowed: Duration, now: MonotonicTime) -> Bool {
  wanted: Position = if device.is_ordered_on { :on } else { :off }
  had_obeyed = @last == Device { ..device, position: wanted }
  if @last?.is_ordered_on != device.is_ordered_on { @since = now }
  @last = device

  if @missed == device.position {
    @missed = none
    @is_set_aside = false
  }

  has_failed = device.position != wanted and (had_obeyed or now - @since >= time_allowed)
  if @is_set_aside or not has_failed { return false }
  @missed = wanted
  @is_set_aside = true
  true
}

fn Watch.retry(edit self, now: MonotonicTime) {
  if @is_set_aside { @since = now }
  @is_set_aside = false
}
