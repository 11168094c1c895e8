// Keeps track of when each fan's motor may be started again, and how long it could have been
// done without.
import ./plant { Fan }
import ./readings { Device }

pub type Motor {
  pub readonly was_ordered_on: Bool = false,
  // When the gap after its last start has passed.
  pub readonly free_at: MonotonicTime = MonotonicTime.distant_past(),
  // Since when it has been running, and left out of the usual choice of fans.
  left_out_since: MonotonicTime? = none,
}

pub fn Motor.new() -> Motor { Motor {} }

// A start is known by the order that the controller says the fan has, so it counts even if the
// reply was lost or the fan never turns.
pub fn Motor.observe(edit self, fan: Fan, device: Device, now: MonotonicTime) {
  if device.is_ordered_on and not @was_ordered_on { @free_at = now + fan.gap() }
  @was_ordered_on = device.is_ordered_on
}

pub fn Motor.left_out_for(self, now: MonotonicTime) -> Duration { now - (@left_out_since else now) }

pub fn Motor.note_choice(edit self, is_chosen: Bool, now: MonotonicTime) {
  @left_out_since = if @was_ordered_on and not is_chosen { @left_out_since else now } else { none }
}
