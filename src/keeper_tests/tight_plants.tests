// Plants in which the search for gates may give up.
import random
import ../blueprint { Blueprint, Duct, Fan, Gate }
import ../factory { tick }
import ../rig { Rig }

// The saw's gate and the six narrow ones draw exactly the duct's minimum.
fn sixteen_extra_gates(capacity: Int) -> Rig {
  extras = List.filled_by(16, at => Gate.extra("extra{at}", if at < 10 { 700 } else { 500 }))

  Rig(Blueprint {
    ducts: [Duct { name: "main", into: none, min_flow: 4000 }],
    gates: [Gate.machine("saw", 1000)] + extras,
    fans: [Fan { name: "fan", capacity }],
  })
}

test "fans that are large enough aren't blamed when the search gives up" {
  (capacity, status) = each(
    (3900, "must wait: the fans have too little air to spare"),
    (4050, "must wait: no choice of gates was found"),
    (4100, "cleared to run"),
  )

  var rig = sixteen_extra_gates(capacity)
  _ = rig.work("saw", 10s)
  expect rig.supervisor.status_of("machine saw") == status
}

test "in a tight plant, the fans are blamed exactly when they're too small" (seed: u64) {
  var rng = random.new(seed)
  var drawn = Blueprint.tight(edit rng)
  shortfall = if rng.below(2) == 0 { 0 } else { 1 + rng.below(100) }
  drawn.fans[1].capacity -= shortfall

  // The machine waits for air first to run, and then to be rid of its dust.
  var rig = Rig(drawn)
  for switched_on in ["machine0", ""] {
    _ = rig.work(switched_on, 2s)
    status = rig.supervisor.status_of("machine machine0")
    expect status.ends_with("the fans have too little air to spare") == (shortfall > 0)
  }
}

test "machines keep their air even if the search can't find the gates that give it" {
  var rng = random.new(1), kept_unfound = 0
  for _ in 0..20 {
    var rig = Rig(Blueprint.tight(edit rng))
    rig.switch(0, true)
    is_found = rig.run(10s).contains("+machine0")

    // A new keeper finds the plant already running.
    rig = Rig(rig.floor.blueprint)
    rig.switch(0, true)
    rig.floor.start_up(rig.floor.blueprint.even_gates())
    expect rig.run(tick).contains("+machine0") and rig.run(30s).contains("+machine0")
    if not is_found { kept_unfound += 1 }
  }

  expect kept_unfound >= 3
}
