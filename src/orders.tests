import ./helpers { demo, lineup, steady }

fn step(reading: Reading, leg: Str, is_in_use: Bool = false) -> Lineup {
  toward(demo(), reading, lineup(leg), is_in_use).lineup
}

test "from rest, all the gates open, then the fan starts, and then the machine is cleared" {
  leg = "planer east-end small"
  expect step(steady(""), leg) == lineup("planer east-end")
  expect step(steady("planer"), leg) == lineup("planer east-end")
  expect step(steady("planer east-end"), leg) == lineup(leg)

  starting = toward(demo(), steady("planer east-end", running: "planer"), lineup(leg), false)
  expect starting.is_cleared == [false, false, false]
  at_speed = toward(demo(), steady(leg, running: "planer saw"), lineup(leg), true)
  expect at_speed.is_cleared == [false, false, true]
}

test "the fans come to a stop before the last gates close" {
  expect step(steady("planer east-end small"), "") == lineup("planer east-end")

  var coasting = steady("planer east-end")
  coasting.fans[0].position = :moving
  expect step(coasting, "") == lineup("planer east-end")
  expect step(steady("planer east-end"), "") == lineup("")
}

test "an old gate stays open until the new one is" {
  leg = "planer main-end large"
  expect step(steady("planer east-end large"), leg, true) == lineup("{leg} east-end")

  var opening = steady("planer east-end main-end large")
  opening.gates[4].position = :moving
  expect step(opening, leg, true) == lineup("{leg} east-end")
  expect step(steady("planer east-end main-end large"), leg, true) == lineup(leg)
}

test "while a machine runs, a larger fan gets to speed before more gates open" {
  leg = "saw planer east-end large"
  expect step(steady("planer east-end small"), leg, true) == lineup("planer east-end small large")
  expect step(steady("planer east-end small large"), leg, true) == lineup(leg)
}

test "the old fan runs on until the new one is at speed" {
  leg = "planer east-end small"
  expect step(steady("planer east-end large"), leg, true) == lineup("{leg} large")
  expect step(steady("{leg} large"), leg, true) == lineup(leg)
}

test "the fans stop if every gate falls shut" {
  var reading = steady("planer east-end small")
  for edit gate in reading.gates { gate.position = :off }
  expect step(reading, "planer east-end small", each(true, false)) == lineup("planer east-end")
}
