import ./helpers { demo, lineup, steady }

const saw = 0
const small = 0

fn Faults.see(edit self, reading: Reading, after: Duration) {
  @observe(demo(), reading, MonotonicTime.distant_past() + 1h + after)
}

fn Faults.has_set_aside(self, names: Str) -> Bool {
  @set_aside() == SetAside { gates: lineup(names).gates, fans: lineup(names).fans }
}

// A reading in which these gates and fans have been ordered on, and haven't moved.
fn ordered(names: Str) -> Reading {
  var reading = steady(names)
  for edit gate in reading.gates { gate.position = :off }
  for edit fan in reading.fans { fan.position = :off }
  reading
}

test "a gate and a fan each get their own time, from when the order is first seen" {
  var faults = Faults.new(demo())
  faults.see(steady(""), 0s)
  faults.see(ordered("saw small"), 100s)
  faults.see(ordered("saw small"), 109s)
  expect faults.has_set_aside("")
  faults.see(ordered("saw small"), 110s)
  expect faults.has_set_aside("saw") and faults.missed_by_gate(saw) == :on
  faults.see(ordered("saw small"), 120s)
  expect faults.has_set_aside("saw small") and faults.missed_by_fan(small) == :on
}

test "a fan that stops by itself has failed at once" {
  var faults = Faults.new(demo())
  faults.see(steady("small"), 0s)
  faults.see(ordered("small"), 1s)
  expect faults.has_set_aside("small")
}

test "a fault is retried after a minute, and remembered until the device works" {
  var faults = Faults.new(demo())
  faults.see(ordered("saw"), 0s)
  faults.see(ordered("saw"), 10s)
  faults.see(steady(""), 69s)
  expect faults.has_set_aside("saw")
  faults.see(steady(""), 70s)
  expect faults.has_set_aside("") and faults.missed_by_gate(saw) == :on
  faults.see(steady("saw"), 75s)
  expect faults.missed_by_gate(saw) is none
}

test "a gate that won't close is stuck until it does" {
  var faults = Faults.new(demo()), reading = steady("")
  reading.gates[saw].position = :on
  for after in [0s, 10s, 70s, 79s] { faults.see(reading, after) }
  expect faults.has_set_aside("")  // It's being given another try.
  faults.see(reading, 80s)
  expect faults.has_set_aside("saw") and faults.missed_by_gate(saw) == :off
  faults.see(steady(""), 81s)
  expect faults.has_set_aside("") and faults.missed_by_gate(saw) is none
}

test "a retry waits for a sound part that's on its way, but not for a plant that's never still" {
  var faults = Faults.new(demo())
  faults.see(ordered("saw"), 0s)
  faults.see(ordered("saw"), 10s)
  for second in 11..155 {
    faults.see(ordered(if second / 5 % 2 == 0 { "planer" } else { "sander" }), 1s * second)
  }

  expect faults.has_set_aside("saw")
  faults.see(ordered("sander"), 155s)
  expect faults.has_set_aside("")
}
