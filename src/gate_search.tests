import random
import ./blueprint { Blueprint }
import ./helpers { demo, lineup }
import ./plant

const saw = 0
const sander = 1
const planer = 2

fn gates_for(
  machines: [Size],
  offers: [Offer] = [:available; 5],
  spare_air: Int = 8000,
) -> Outcome {
  choose(demo(), machines, offers, spare_air)
}

test "extra gates open only where a duct would be too slow" {
  expect gates_for([]) == :found(lineup("").gates)
  expect gates_for([saw]) == :found(lineup("saw east-end main-end").gates)
  expect gates_for([planer]) == :found(lineup("planer east-end").gates)
  expect gates_for([saw, sander, planer]) == :found(lineup("saw sander planer").gates)
}

test "an idle machine's gate stands in for an extra gate that's stuck" {
  expect gates_for([saw], [:available, :available, :available, :unusable, :available])
    == :found(lineup("saw sander main-end").gates)
}

test "a gate that's stuck open is used before any other is opened" {
  expect gates_for([planer], [:stuck_open, :available, :available, :available, :available])
    == :found(lineup("planer saw").gates)
}

test "a gate that's left open only counts for a machine that isn't a newcomer" {
  offers: List<Offer> = [:available, :left_open, :available, :unusable, :available]
  expect gates_for([saw], offers) == :found(lineup("saw sander main-end").gates)
  expect choose(demo(), [saw], offers, 8000, newcomers: [saw]) is :impossible
  expect choose(demo(), [saw, planer], offers, 8000, newcomers: [planer])
    == :found(lineup("saw sander planer").gates)
}

test "the gates have to fit within the spare air" {
  expect gates_for([saw], spare_air: 2500) is :found(_)
  expect gates_for([saw], spare_air: 2499) is :impossible
}

test "in a small plant, a choice is found whenever there is one" (seed: u64) {
  var rng = random.new(seed)
  for _ in 0..20 {
    drawn = Blueprint.small(edit rng)
    var offers = List<Offer>(), machines = List<Size>()
    for _ in drawn.gates {
      offers.push(if rng.below(3) > 0 { :available } else { Offer.all[rng.below(4)] })
    }

    for machine in 0..drawn.machines().size {
      if rng.below(3) == 0 { machines.push(machine) }
    }

    spare_air = rng.below(25)
    outcome = choose(plant.parse(drawn.file()), machines, offers, spare_air)
    if outcome is :found(gates) {
      expect is_good(drawn, machines, offers, spare_air, gates)
    } else {
      expect outcome is :impossible
      expect not drawn.has_choice(is_open => is_good(drawn, machines, offers, spare_air, is_open))
    }
  }
}

test "in a tight plant the search may give up, but what it does find is good" {
  var rng = random.new(1), found = 0, missed = 0
  for _ in 0..60 {
    drawn = Blueprint.tight(edit rng)
    offers = List.filled(drawn.gates.size, Offer.available)
    spare_air = drawn.fans.sum(fan => fan.capacity)
    expect is_good(drawn, [0], offers, spare_air, drawn.even_gates())
    outcome = choose(plant.parse(drawn.file()), [0], offers, spare_air)
    if outcome is :found(gates) {
      expect is_good(drawn, [0], offers, spare_air, gates)
      found += 1
    } else {
      expect outcome is :gave_up
      missed += 1
    }
  }

  expect found >= 10 and missed >= 10
}

test "a minimum that's beyond the spare air is settled, unless gates that draw already make it up" {
  drawing = each(Offer.already_drawing, Offer.stuck_open)
  var rng = random.new(1)
  for _ in 0..30 {
    drawn = Blueprint.tight(edit rng)
    layout = plant.parse(drawn.file())
    var offers = List.filled(drawn.gates.size, Offer.available)
    offers[2] = drawing
    spare_air = drawn.ducts[0].min_flow - drawn.gates[2].flow
    expect choose(layout, [0], offers, spare_air) is not :impossible
    expect choose(layout, [0], offers, spare_air - 1) is :impossible
  }
}

test "no gate is chosen that the machines could do without" (seed: u64, is_large: Bool) {
  var rng = random.new(seed)
  for _ in 0..10 {
    drawn = if is_large { Blueprint.large(edit rng) } else { Blueprint.small(edit rng) }
    machines: List<Size> = [rng.below(drawn.machines().size)]
    offers = List.filled(drawn.gates.size, Offer.available)
    spare_air = drawn.fans.sum(fan => fan.capacity)
    :found(gates) = choose(plant.parse(drawn.file()), machines, offers, spare_air) else continue
    for at, is_open in gates {
      without = List.filled_by(gates.size, other => gates[other] and other != at)
      if is_open {
        expect not is_good(drawn, machines, offers, spare_air, without)
      }
    }
  }
}

fn is_good(
  drawn: Blueprint,
  machines: [Size],
  offers: [Offer],
  spare_air: Int,
  is_open: [Bool],
) -> Bool {
  var demand = 0
  for at, gate in drawn.gates {
    if is_open[at] and offers[at] is :unusable { return false }
    if is_open[at] and offers[at] is :available { demand += gate.flow }
  }

  demand <= spare_air and machines.all(machine => drawn.is_path_swept(is_open, machine))
}
