import ./factory { Factory, tick }
import ./helpers { demo }

// A keeper that's wired straight to the model, which checks the rules as it runs.
type Rig { floor: Factory, keeper: Keeper, now: MonotonicTime = MonotonicTime.distant_past() + 1h }

fn Rig.new(plant: Plant) -> Rig { Rig { floor: Factory(plant), keeper: Keeper(plant) } }

fn Rig.run(edit self, time: Duration) -> Text {
  end = @now + time
  while @now < end {
    (_, next) = @keeper.step(@floor.plant, @floor.reading(), @now)
    @floor.obey(next.lineup, next.is_cleared)
    @floor.pass_a_tick()
    @now += tick
  }

  @floor.summary()
}

// The demo, some time after these machines were switched on.
fn running(machines: Str) -> Rig {
  var rig = Rig(demo())
  rig.floor.switch_on(machines)
  _ = rig.run(10s)
  rig
}

test "a machine gets air when it starts, and keeps it for its clearing time after it stops" {
  var rig = running("saw")
  expect rig.floor.summary() == "saw east-end main-end small +saw"
  rig.floor.switch_on("")
  expect rig.run(10s) == "saw east-end main-end small"
  expect rig.run(5s) == ""
}

test "extra gates give way to machines, and come back afterward" {
  var rig = running("saw")
  rig.floor.switch_on("saw sander planer")
  expect rig.run(10s) == "saw sander planer large +saw +sander +planer"
  rig.floor.switch_on("planer")
  expect rig.run(30s) == "planer east-end small +planer"
}

test "when a fan fails, the machine that came last waits, and gets its turn later" {
  var rig = running("planer")
  rig.floor.switch_on("planer saw")
  expect rig.run(10s) == "saw planer east-end large +saw +planer"
  rig.floor.set_health("large", :dead)
  expect not rig.run(tick).contains("+")
  expect rig.run(10s) == "planer east-end small +planer"
  rig.floor.switch_on("saw")
  expect rig.run(25s) == "saw east-end main-end small +saw"
}

test "a stuck extra gate is replaced, and used again once it's mended" {
  var rig = Rig(demo())
  rig.floor.set_health("east-end", :jammed)
  rig.floor.switch_on("planer")
  expect rig.run(20s) == "planer main-end small +planer"
  rig.floor.set_health("east-end", :sound)
  expect rig.run(1m) == "planer east-end small +planer"
}

test "a machine whose gate is stuck open can still run" {
  var rig = running("saw")
  rig.floor.set_health("saw", :jammed)
  rig.floor.switch_on("")
  expect rig.run(30s) == "saw"
  rig.floor.switch_on("saw")
  expect rig.run(10s) == "saw east-end main-end small +saw"
}

test "clearing starts over if the air fails" {
  var rig = running("saw")
  rig.floor.switch_on("")
  _ = rig.run(8s)
  rig.floor.set_health("small", :dead)
  expect rig.run(12s) == "saw east-end main-end large"
  expect rig.run(10s) == ""
}

test "a new keeper carries on, and clears the ducts of a machine that has just stopped" {
  var rig = running("saw planer")
  rig.floor.switch_on("planer")
  rig.keeper = Keeper(demo())
  expect rig.run(10s) == "saw planer east-end large +planer"
  expect rig.run(10s) == "planer east-end small +planer"
}

test "time without readings doesn't count as clearing" {
  var rig = running("saw")
  rig.floor.switch_on("")
  _ = rig.run(1s)
  rig.now += 1m
  expect rig.run(10s) == "saw east-end main-end small"
}
