// Notices gates that stick and fans that fail, sets them aside for a while, and then gives them
// another try. Such a part is called faulty until it's seen to do what it failed to do.
import ./plant { Plant, Timing }
import ./readings { Device, Position, Reading }

pub type Faults { gates: List<Watch>, fans: List<Watch> }

// What's known of one gate or fan.
type Watch {
  last: Device? = none,
  // When its present order was first seen, or it was last given another try.
  since: MonotonicTime = MonotonicTime.distant_past(),
  // Where it failed to get to, or to stay. That's remembered until it's seen there.
  missed: Position? = none,
  // When it last failed, unless it has since recovered or been given another try.
  set_aside_at: MonotonicTime? = none,
}

fn Watch.is_set_aside(self) -> Bool { @set_aside_at is not none }

pub fn Faults.new(plant: Plant) -> Faults {
  Faults {
    gates: List.filled(plant.gates.size, Watch {}),
    fans: List.filled(plant.fans.size, Watch {}),
  }
}

pub fn Faults.observe(edit self, plant: Plant, reading: Reading, now: MonotonicTime) {
  if @is_time_to_retry(plant, reading, now) {
    for edit watch in @gates { watch.retry(now) }
    for edit watch in @fans { watch.retry(now) }
  }

  for at, edit watch in @gates {
    watch.observe(reading.gates[at], plant.timing.gate_travel, now)
  }

  for at, edit watch in @fans {
    watch.observe(reading.fans[at], plant.timing.fan_change, now)
  }
}

// Another keeper has given orders, so those in this reading may be new, however they look.
pub fn Faults.take_over(edit self, reading: Reading) {
  for at, edit watch in @gates { watch.take_over(reading.gates[at]) }
  for at, edit watch in @fans { watch.take_over(reading.fans[at]) }
}

fn Faults.is_time_to_retry(self, plant: Plant, reading: Reading, now: MonotonicTime) -> Bool {
  // The parts that are set aside are all retried together. With a time for each, a retry could
  // always be under way, and hold up the healthy machines for good.
  latest = (@gates + @fans).filter_map(watch => watch.set_aside_at).max() else return false
  due = latest + plant.timing.retry_after

  // A retry brings back the old plan, so it waits for the new one to be in place, or a slow
  // stand-in would be called off every time. A busy plant may never be still, so that wait is
  // limited.
  is_still = are_still(@gates, reading.gates) and are_still(@fans, reading.fans)
  now >= due and (is_still or now - due >= longest_changeover(plant.timing))
}

// Nothing has changed since the last reading, and only faulty parts are out of place.
fn are_still(watches: [Watch], devices: [Device]) -> Bool {
  every at, device in devices {
    watches[at].last == device
      and (device.is_steadily_on() or device.is_steadily_off() or watches[at].is_set_aside())
  }
}

// Making room for a machine and then serving it takes up to five moves, one after the other, with a
// poll between each and the next.
fn longest_changeover(timing: Timing) -> Duration {
  timing.gate_travel * 3 + timing.fan_change * 2 + 15s
}

// The gates and fans that have failed lately, and aren't expected to obey.
pub data SetAside { gates: List<Bool>, fans: List<Bool> }

// A gate that has been set aside is only of use if it's open.
pub fn SetAside.leaves_gate(self, reading: Reading, gate: Int) -> Bool {
  reading.gates[gate].position is :on or not @gates[gate]
}

pub fn Faults.set_aside(self) -> SetAside {
  SetAside {
    gates: @gates.map(watch => watch.is_set_aside()),
    fans: @fans.map(watch => watch.is_set_aside()),
  }
}

// The position that a faulty gate or fan last failed to reach, or none if it's sound.
pub fn Faults.missed_by_gate(self, gate: Size) -> Position? { @gates[gate].missed }
pub fn Faults.missed_by_fan(self, fan: Size) -> Position? { @fans[fan].missed }

// A device is judged by the order that the controller says it has, so an order that was lost on the
// way never counts against it.
fn Watch.observe(edit self, device: Device, time_allowed: Duration, now: MonotonicTime) {
  wanted: Position = if device.is_ordered_on { :on } else { :off }
  had_obeyed = @last == Device { ..device, position: wanted }
  if @last?.is_ordered_on != device.is_ordered_on { @since = now }
  @last = device

  if @missed == device.position {
    @missed = none
    @set_aside_at = none
  }

  has_failed = device.position != wanted and (had_obeyed or now - @since >= time_allowed)
  if has_failed and not @is_set_aside() {
    @missed = wanted
    @set_aside_at = now
  }
}

fn Watch.retry(edit self, now: MonotonicTime) {
  if @is_set_aside() { @since = now }
  @set_aside_at = none
}

// One that was set aside would have its order to open or run withdrawn, so it gets another try.
fn Watch.take_over(edit self, device: Device) {
  @last = none
  if device.is_ordered_on and device.position is not :on { @set_aside_at = none }
}
