// A keeper that's wired straight to the model factory. That checks the rules as it runs, and a
// supervisor checks the board.
import random
import ./blueprint { Blueprint }
import ./board { Board }
import ./factory { Factory, Health, tick }
import ./keeper { Keeper }
import ./plant { Plant }
import ./supervisor { Supervisor }

pub data Rig {
  floor: Factory,
  plant: Plant,
  keeper: Keeper,
  supervisor: Supervisor,
  now: MonotonicTime = MonotonicTime.distant_past() + 1h,
}

pub fn Rig.new(blueprint: Blueprint) -> Rig {
  parsed = plant.parse(blueprint.file())
  floor = Factory(blueprint)
  Rig { floor, plant: parsed, keeper: Keeper(parsed), supervisor: Supervisor(floor) }
}

// The demo, some time after these machines were switched on.
pub fn running(machines: Str) -> Rig {
  var rig = Rig(Blueprint.demo())
  _ = rig.work(machines, 10s)
  rig
}

// ## Passing time

// Polls at every tick, and returns the floor's summary at the end.
pub fn Rig.run(edit self, time: Duration, are_orders_lost: Bool = false) -> Text {
  end = @now + time
  while @now < end {
    reading = @floor.reading()
    (plan, next) = @keeper.step(@plant, reading, @now)
    @supervisor.check_parts(Board.of_step(@plant, reading, @keeper, plan, next), @floor)
    if not are_orders_lost {
      @floor.obey(next.lineup, next.is_cleared)
      @supervisor.check_inlet(@floor)
      @supervisor.check_shut_gates(@floor, is_air_held: plan.hold is not none)
      @supervisor.check_running_on(@floor)
      @supervisor.check_fans_in_use(@floor, plan.target.gates)
      @supervisor.check_fans_settle(@floor, plan.target.gates)
      @supervisor.check_machines(@floor)
    }

    @floor.pass_a_tick()
    @now += tick
  }

  @floor.summary()
}

pub fn Rig.run_until(edit self, clock: Duration) -> Text { @run(clock - @floor.clock) }

// ## Switching machines

// The supervisor then gives the keeper its time to get ready afresh, unless `excuses_waits` is
// false.
pub fn Rig.switch(edit self, machine: Size, is_on: Bool, excuses_waits: Bool = true) {
  @floor.stations[machine].is_switched_on = is_on
  if excuses_waits { @supervisor.note_an_event() }
}

pub fn Rig.toggle(edit self, machine: Size) {
  @switch(machine, not @floor.stations[machine].is_switched_on)
}

// Leaves just these machines switched on, for this long.
pub fn Rig.work(edit self, machines: Str, time: Duration) -> Text {
  for machine in 0..@floor.stations.size {
    @switch(machine, machines.words().has(@floor.blueprint.gates[machine].name))
  }

  @run(time)
}

// ## Faults and restarts

// For one reading, a gate's or a fan's sensor shows the opposite of where it is.
pub fn Rig.flicker(edit self, name: Str) {
  is_on = @floor.summary().words().has(name)
  @floor.set_health(name, if is_on { :dead } else { :forced })
  _ = @run(tick)
  @floor.set_health(name, if is_on { :forced } else { :dead })
  @floor.set_health(name, :sound)
  @supervisor.note_an_event()
}

pub fn Rig.mend(edit self) {
  for edit gate in @floor.gates { gate.health = :sound }
  for edit fan in @floor.fans { fan.health = :sound }
}

// As README.md says, a new keeper can't know of dust that's waiting behind a closed gate.
pub fn Rig.restart(edit self) {
  @keeper = Keeper(@plant)
  @floor.keeper_since = @floor.clock
  @supervisor = Supervisor(@floor)
  for at in 0..@floor.stations.size {
    if @floor.gates[at].sense().is_steadily_off() { @floor.stations[at].dust = 0s }
  }

  _ = @run(tick)
}

// ## Random days

pub fn Rig.live_through_events(edit self, edit rng: random.Rng, has_faults: Bool) {
  parts = @floor.blueprint.part_names()
  for _ in 0..30 {
    if has_faults and rng.below(3) == 0 {
      @floor.set_health(parts[rng.below(parts.size)], Health.all[rng.below(Health.all.size)])
      @supervisor.note_an_event()
    } else {
      @toggle(rng.below(@floor.stations.size))
    }

    match rng.below(10) {
      0 => @restart()
      1 => _ = @run(tick * (1 + rng.below(4)), are_orders_lost: true)
      else => {}
    }

    _ = @run(tick * if rng.below(4) == 0 { rng.below(60) } else { rng.below(6) })
  }
}

pub fn Rig.mend_and_settle(edit self, time_to_settle: Duration = 3m, time_still: Duration = 10s) {
  @mend()
  settled = @run(time_to_settle)
  end = @now + time_still
  while @now < end { expect @run(tick) == settled }
  expect @floor.needless_gates() == []
}

// ## Looking at the floor and the board

pub fn Rig.machine(self, name: Str) -> Size {
  @floor.blueprint.machines().find_where(each => each.name == name)
    else panic("there's no such machine")
}

pub fn Rig.is_cleared(self, machine: Str) -> Bool { @floor.stations[@machine(machine)].is_cleared }

pub fn Rig.status(self, machine: Str) -> Text { @supervisor.status_of("machine {machine}") }

pub fn Rig.fan_status(self, fan: Str) -> Text { @supervisor.status_of("fan {fan}") }

pub fn Rig.start_counts(self) -> List<Int> { @floor.fans.map(fan => fan.starts.size) }

// Could the machine have air, by opening more of the sound gates and running all the sound fans?
pub fn has_room_for(floor: Factory, machine: Size, to_be_shut: [Size] = []) -> Bool {
  var served = List<Size>()
  for at, station in floor.stations {
    if station.is_cleared { served.push(at) }
  }

  floor.has_room_for(
    machine,
    served,
    floor.gates.map(gate => gate.health is :sound),
    floor.fans.map(fan => fan.health is :sound),
    to_be_shut,
  )
}

pub fn Rig.waits_needlessly(self, machine: Size) -> Bool {
  has_room_for(@floor, machine, @supervisor.gates_to_be_shut(@floor))
    and not @supervisor.is_held_back(@floor, machine)
}
