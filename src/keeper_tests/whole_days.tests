// Random days, in each kind of random plant.
import random
import ../blueprint { Blueprint }
import ../rig { Rig }

// For each kind of plant, how many spells of random events its day has, how long it then gets to
// settle, and how long it has to stay still.
table Day   | spells: Int | time_to_settle: Duration | time_still: Duration {
  small     | 1           | 3m                       | 10s
  crowded   | 3           | 3m                       | 10s
  with_gaps | 2           | 6m                       | 12s
  marked    | 2           | 6m                       | 12s
  large     | 1           | 3m                       | 10s
  tight     | 1           | 3m                       | 10s
}

fn Day.draw_plant(self, edit rng: random.Rng) -> Blueprint {
  match self {
    :small => Blueprint.small(edit rng)
    :crowded => Blueprint { ..Blueprint.crowded(edit rng), patience: 1s + 1s * rng.below(10) }
    :with_gaps => Blueprint.small_with_gaps(edit rng)
    :marked => Blueprint.marked(edit rng)
    :large => Blueprint.large(edit rng)
    :tight => Blueprint.tight(edit rng)
  }
}

// May a fault have left this machine's dust in the ducts, even though all has been mended?
fn Day.excuses_dust(self, rig: Rig, machine: Size) -> Bool {
  match self {
    :small | :crowded | :with_gaps => false
    // It may take an idle, marked machine's gate to clear it.
    :marked => not rig.waits_needlessly(machine)
    // The search may not find the machine's gates again. The board says so.
    :large | :tight => rig.status("machine{machine}")
      == "stopped, and its ducts are waiting to be cleared: no choice of gates was found"
  }
}

// The rules hold all day. Once all is mended the plant settles, and at the end it comes to rest.
fn expect_a_good_day(day: Day, seed: u64, has_faults: Bool) {
  var rng = random.new(seed)
  var rig = Rig(day.draw_plant(edit rng))
  for _ in 0..day.spells { rig.live_through_events(edit rng, has_faults) }
  rig.mend_and_settle(day.time_to_settle, day.time_still)

  // Only a small plant's search is sure to find any choice of gates that there is.
  for machine, station in rig.floor.stations {
    if rig.floor.blueprint.is_small() and station.is_switched_on and not station.is_cleared {
      expect not rig.waits_needlessly(machine)
    }
  }

  expect rig.work("", 2m) == ""
  for machine, station in rig.floor.stations {
    expect station.dust == 0s or (has_faults and day.excuses_dust(rig, machine))
  }
}

test "the rules hold all day, and once all is mended the plant settles and nobody waits needlessly" (
  seed: u64,
  has_faults: Bool,
) {
  expect_a_good_day(:small, seed, has_faults)
}

test "the rules hold all day in a crowded plant, where air is often held" (
  seed: u64,
  has_faults: Bool,
) {
  expect_a_good_day(:crowded, seed, has_faults)
}

test "the rules hold all day where fans have gaps, and the plant settles all the same" (
  seed: u64,
  has_faults: Bool,
) {
  expect_a_good_day(:with_gaps, seed, has_faults)
}

test "the rules hold all day where machines are marked, and nobody waits needlessly" (
  seed: u64,
  has_faults: Bool,
) {
  expect_a_good_day(:marked, seed, has_faults)
}

test "a held-back machine's gate doesn't take over from a marked one" {
  expect_a_good_day(:marked, each(872, 2441), has_faults: false)
}

test "a failed fan is tried for a waiting machine, though the running ones supply the open gates" {
  expect_a_good_day(:marked, 8965002632155220829, has_faults: true)
}

// These days are slow, so there are only a few. To search further, make the seed a parameter.
test "the rules hold all day in a large plant, even where the search gives up" {
  set_time_limit(120s)
  seed = u64(each(0..10))
  has_faults = each(false, true)
  expect_a_good_day(each(Day.large, Day.tight), seed, has_faults)
}
