import ./helpers { demo, demo_with, lineup, steady }
import ./plant
import ./readings { Device }

// The names of the demo's machines that have air.
fn with_air(reading: Reading, next: Lineup? = none) -> Text {
  is_aired = machines_with_air(demo(), reading, next else reading.lineup())
  var names = List<Text>()
  for at, machine in demo().machines {
    if is_aired[at] { names.push(machine.name) }
  }

  names.join(" ")
}

test "every duct on the path has to meet its minimum" {
  expect with_air(steady("saw east-end main-end small")) == "saw"  // The main is at exactly 2500.
  expect with_air(steady("saw east-end small")) == ""              // The main is too slow.
  expect with_air(steady("saw planer large")) == "planer"          // The east branch is too slow.
}

test "one unit short isn't enough" {
  stricter = plant.parse(demo_with("2500", "2501"))
  reading = steady("saw east-end main-end small")
  expect machines_with_air(stricter, reading, reading.lineup()) == [false, false, false]
}

test "nobody has air unless the fans supply every open gate" {
  expect with_air(steady("sander planer small")) == "planer"  // That's exactly its 3000.
  expect with_air(steady("saw sander planer small")) == ""
  expect with_air(steady("saw sander planer small large")) == "saw sander planer"
}

test "a gate that's on its way adds to the demand, and not to the flow" {
  var reading = steady("planer east-end small")
  expect with_air(reading) == "planer"
  expect with_air(reading, lineup("planer east-end main-end small")) == ""
  expect with_air(reading, lineup("planer small")) == ""

  reading.gates[each(3, 4)] = Device { is_ordered_on: each(true, false), position: :moving }
  expect with_air(reading) == ""
}

test "a fan that's starting or about to stop supplies nothing" {
  var reading = steady("planer east-end small")
  expect with_air(reading, lineup("planer east-end large")) == ""
  reading.fans[0].position = :moving
  expect with_air(reading) == ""
}
