// Keeps track of when each fan's motor may be started again, and how long it could have been
// done without.
import ./controller { lease }
import ./plant { Fan }
import ./readings { Device }

// Whose orders the controller has accepted last, if it has accepted any since the last reading.
pub type NewOrders = nobodys | ours | anothers

pub type Motor {
  pub readonly was_ordered_on: Bool = false,
  // When the gap after its last start has passed.
  pub readonly free_at: MonotonicTime = MonotonicTime.distant_past(),
  // When the last order to start it expires, while no reading has shown what became of that.
  pub readonly start_expires_at: MonotonicTime? = none,
  // Since when it has been running, and left out of the usual choice of fans.
  left_out_since: MonotonicTime? = none,
}

pub fn Motor.new() -> Motor { Motor {} }

// Every start that a reading shows, or may hide, keeps the fan from being free for a whole gap.
pub spec fn counts_starts(
  before: Motor,
  free_at: MonotonicTime,
  fan: Fan,
  device: Device,
  is_taken_over: Bool,
  now: MonotonicTime,
) -> Bool {
  gap = if fan.starts_per_hour is some(starts) { 3600s / starts } else { 0s }
  is_found_on = device.is_ordered_on and (is_taken_over or not before.was_ordered_on)
  free_at >= before.free_at
    // Our order was accepted before it expired, and before this reading, if at all.
    and (if before.start_expires_at is some(expiry) and (is_found_on or is_taken_over) {
      free_at >= min(expiry, now) + gap
    })
    and if is_found_on and (is_taken_over or before.start_expires_at is none) {
      free_at >= now + gap
    }
}

// A start is known by the order that the controller says the fan has, so it counts even if the
// reply was lost or the fan never turns.
pub fn Motor.observe(
  edit self,
  fan: Fan,
  device: Device,
  new_orders: NewOrders,
  now: MonotonicTime,
) {
  if @latest_start(device, new_orders, now) is some(start) {
    @free_at = max(@free_at, start + fan.gap())
  }

  @was_ordered_on = device.is_ordered_on

  // Once the controller has accepted any orders, it refuses the others that are on their way.
  if new_orders is not :nobodys { @start_expires_at = none }
}

// The latest that it may have been started since the last reading, or none if it wasn't.
fn Motor.latest_start(
  self,
  device: Device,
  new_orders: NewOrders,
  now: MonotonicTime,
) -> MonotonicTime? {
  ours = @start_expires_at.map(expiry => min(expiry, now))
  if new_orders is :anothers {
    // That keeper may have stopped it after our start, or started it again.
    if device.is_ordered_on { now } else { ours }
  } else if device.is_ordered_on and not @was_ordered_on {
    ours else now
  } else {
    none
  }
}

pub fn Motor.note_order(edit self, is_to_run: Bool, now: MonotonicTime) {
  if is_to_run and not @was_ordered_on { @start_expires_at = now + lease }
}

pub fn Motor.left_out_for(self, now: MonotonicTime) -> Duration { now - (@left_out_since else now) }

pub fn Motor.note_choice(edit self, is_chosen: Bool, now: MonotonicTime) {
  @left_out_since = if @was_ordered_on and not is_chosen { @left_out_since else now } else { none }
}
