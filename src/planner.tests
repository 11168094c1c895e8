import ./blueprint { Blueprint, Duct, Fan, Gate }
import ./factory { Factory }
import ./helpers { demo, demo_with, lineup, steady }
import ./plant
import ./readings { Device, Position }

const saw = 0
const sander = 1
const planer = 2

fn plan(
  reading: Reading,
  waiting: List<Size>,
  set_aside: Str = "",
  layout: Plant = demo(),
) -> Plan {
  Lineup { gates, fans } = lineup(set_aside)
  make(layout, reading, Queue { waiting }, SetAside { gates, fans }, [FanState {}, FanState {}])
}

test "the fewest and smallest fans supply the total airflow" {
  expect plan(steady(""), []).target == lineup("")
  expect plan(steady(""), [saw]).target == lineup("saw east-end main-end small")
  expect plan(steady(""), [saw, sander, planer]).target == lineup("saw sander planer large")

  weaker = plant.parse(demo_with("5000", "3500"))
  expect plan(steady(""), [saw, sander, planer], layout: weaker).target
    == lineup("saw sander planer small large")
}

test "of two equal fans, the one that's running stays" {
  twins = plant.parse(demo_with("5000", "3000"))
  now = "planer east-end {each("small", "large")}"
  expect plan(steady(now), [planer], layout: twins).target == lineup(now)
}

test "a second fan carries the changeover, and is then let go" {
  expect plan(steady("saw east-end main-end small"), [saw, sander]).target
    == lineup("saw sander east-end small large")
  expect plan(steady("saw sander east-end small large"), [saw, sander]).target
    == lineup("saw sander east-end small")
}

test "when air is short, it goes to whoever asked first" {
  (first, second) = each((saw, planer), (planer, saw))
  short = plan(steady(""), [first, second], set_aside: "large")
  expect short.served == [first] and short.refused[second] == :too_little_air
}

test "a machine that has air keeps it, wherever it is in the queue" {
  short = plan(steady("planer east-end small"), [saw, planer], set_aside: "large")
  expect short.served == [planer] and short.target == lineup("planer east-end small")
}

test "a newcomer waits if the fans can't supply the old gates and the new together" {
  short = plan(steady("saw east-end main-end small"), [saw, sander], set_aside: "large")
  expect short.served == [saw] and short.refused[sander] == :too_little_air
}

test "nobody jumps the queue while an old gate is closing" {
  // Once the extra gate has closed there's room for the saw or the sander, but not for both.
  layout = plant.parse(demo_with("5000", "4000").replace("1400", "600").replace("2500", "2000"))
  closing = plan(steady("planer main-end large"), [planer, saw, sander], "small", layout)
  expect closing.served == [planer] and closing.target == lineup("planer large")
  expect plan(steady("planer large"), [planer, saw, sander], "small", layout).served
    == [planer, saw]
}

test "nobody jumps the queue while a stuck gate's order is being withdrawn" {
  layout = plant.parse(demo_with("5000", "4000").replace("1400", "600").replace("2500", "2000"))
  var reading = steady("planer main-end large")
  reading.gates[4].position = :off
  expect plan(reading, [planer, saw, sander], "main-end small", layout).served == [planer]
}

test "the fans aren't blamed while room is made for a machine that the search gave up on" {
  // The saw's duct needs all that's left beside the drill and the old gate, in 500s and not 700s.
  machines = [
    Gate.machine("drill", 100),
    Gate.machine("saw", 1000, duct: 1),
    Gate.machine("lathe", 100),
  ]
  extras =
    List.filled_by(16, at => Gate.extra("extra{at}", if at < 10 { 700 } else { 500 }, duct: 1))

  drawn = Blueprint {
    ducts: [
      Duct { name: "west", into: none, min_flow: 100 },
      Duct { name: "east", into: none, min_flow: 4000 },
    ],
    gates: machines + [Gate.extra("old", 100)] + extras,
    fans: [Fan { name: "fan", capacity: 4200 }],
  }

  var floor = Factory(drawn)
  floor.start_up(drawn.gates.map(gate => gate.name is "drill" | "old"))
  sound = SetAside { gates: List.filled(drawn.gates.size, false), fans: [false] }
  made = make(plant.parse(drawn.file()), floor.reading(), Queue { waiting: [0, 1, 2] }, sound, [
    FanState {},
  ])
  expect made.served == [0] and made.refused.values() == [:no_choice_found, :no_choice_found]
}

test "a refusal names a stuck gate or a duct that can't be made fast enough" {
  expect plan(steady(""), [saw], set_aside: "saw").refused[saw] == :gate_stuck
  expect plan(steady(""), [saw], set_aside: "sander east-end").refused[saw] == :duct_too_slow(1)
  expect plan(steady(""), [saw], set_aside: "small large").refused[saw] == :too_little_air
}

test "a duct that can just reach its minimum isn't blamed" {
  expect plan(steady(""), [sander], set_aside: "saw small large").refused[sander] == :too_little_air
}

test "a resting fan is blamed for an overdue machine before a later one that's ahead of it" {
  queue = Queue { waiting: [saw, planer], arrivals: [planer, saw], overdue: [planer] }
  Lineup { gates, fans } = lineup("large")
  made = make(demo(), steady(""), queue, SetAside { gates, fans }, [
    FanState { gap_left: 1s },
    FanState {},
  ])
  expect made.refused[planer] == :fan_resting(0) and made.refused[saw] == :too_little_air
}

test "a fan that won't stop is still used" {
  var reading = steady("")
  reading.fans[1].position = :on
  expect plan(reading, [planer], set_aside: "small large").target == lineup("planer east-end large")
}

test "a stray fan gets the largest usable extra gate, or else the largest machine's gate" {
  (set_aside, opened) = each(
    ("", "main-end"),
    ("main-end", "east-end"),
    ("main-end east-end", "planer"),
    ("main-end east-end planer", "saw"),
    ("main-end east-end planer saw sander", ""),
  )

  var reading = steady("")
  reading.fans[1].position = each(Position.on, Position.moving)
  expect plan(reading, [], set_aside).target == lineup(opened)
}

test "of two equal gates, a stray fan gets the first" {
  twins = plant.parse(demo_with("700", "600"))
  expect plan(steady("large"), [], layout: twins).target == lineup("east-end")
}

test "no other gate opens for a stray fan if one is open, even if that's stuck" {
  expect plan(steady("sander large"), []).target == lineup("sander")

  var reading = steady("large")
  reading.gates[sander].position = :on
  expect plan(reading, [], set_aside: "sander").target == lineup("sander")
}

test "a gate that's stuck partway takes air, and is never counted on" {
  var reading = steady("")
  reading.gates[saw] = Device { position: :moving }
  expect plan(reading, [planer], set_aside: "saw").target == lineup("planer east-end large")
}
