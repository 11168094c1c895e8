import ./helpers { demo, lineup, steady }

fn step(reading: Reading, target: Str, is_in_use: Bool = false) -> Lineup {
  toward(demo(), reading, lineup(target), is_in_use).lineup
}

test "from rest, all the gates open, then the fan starts, and then the machine is cleared" {
  target = "planer east-end small"
  expect step(steady(""), target) == lineup("planer east-end")
  expect step(steady("planer"), target) == lineup("planer east-end")
  expect step(steady("planer east-end"), target) == lineup(target)

  starting = toward(demo(), steady("planer east-end", running: "planer"), lineup(target), false)
  expect starting.is_cleared == [false, false, false]
  at_speed = toward(demo(), steady(target, running: "planer saw"), lineup(target), true)
  expect at_speed.is_cleared == [false, false, true]
}

test "the fans come to a stop before the last gates close" {
  expect step(steady("planer east-end small"), "") == lineup("planer east-end")

  var coasting = steady("planer east-end")
  coasting.fans[0].position = :moving
  expect step(coasting, "") == lineup("planer east-end")
  expect step(steady("planer east-end"), "") == lineup("")
}

test "an old gate stays open until the new one is" {
  target = "planer main-end large"
  expect step(steady("planer east-end large"), target, true) == lineup("{target} east-end")

  var opening = steady("planer east-end main-end large")
  opening.gates[4].position = :moving
  expect step(opening, target, true) == lineup("{target} east-end")
  expect step(steady("planer east-end main-end large"), target, true) == lineup(target)
}

test "while a machine runs, a larger fan gets to speed before more gates open" {
  target = "saw planer east-end large"
  expect step(steady("planer east-end small"), target, true)
    == lineup("planer east-end small large")
  expect step(steady("planer east-end small large"), target, true) == lineup(target)
}

test "the old fan runs on until the new one is at speed" {
  target = "planer east-end small"
  expect step(steady("planer east-end large"), target, true) == lineup("{target} large")
  expect step(steady("{target} large"), target, true) == lineup(target)
}

test "the fans stop if every gate falls shut" {
  var reading = steady("planer east-end small")
  for edit gate in reading.gates { gate.position = :off }
  expect step(reading, "planer east-end small", each(true, false)) == lineup("planer east-end")
}
