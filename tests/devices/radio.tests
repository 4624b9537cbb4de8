// Devices at their own paces, on a radio that loses, delays, repeats and garbles packets, come to
// rest on a settled network's pattern.
import random
import ../helpers/plans { Plan, Settings, Tile, some_plans }
import ../helpers/swarms { Tiled, device_for, readings }
import ../helpers/trials { Event, Trial, busy_trial, random_event }

const max_delay = 6

data Flight { to: Int, packet: List<u8>, is_garbled: Bool }

// The trial's network says which devices there are, and which are in range of each other.
data Air {
  trial: Trial,
  rng: random.Rng,

  // Each device ticks once in at most this many moments.
  slowest: Int,
  patience: Int,
  now: Int = 0,
  devices: Map<Int, Tiled> = Map(),
  paces: Map<Int, Int> = Map(),
  arrivals: Map<Int, List<Flight>> = Map(),
  lost_in_a_row: Map<(Int, Int), Int> = Map(),
}

fn Air.new(take trial: Trial, seed: u32, slowest: Int, patience: Int) -> Air {
  var air = Air { trial, rng: random.new(seed), slowest, patience }
  for id in air.trial.wall.ids() { air.restart(id) }
  air
}

// The devices' dwells differ, and are all less than the quiet that `expect_rest` waits for.
fn Air.restart(edit self, id: Int) {
  @devices[id] = device_for(@trial, id, @patience, dwell: 1 + id.floor_mod(4))
  @paces[id] = 1 + @rng.below(@slowest)
}

// Packets that are on their way still arrive, even from a device that has gone.
fn Air.apply(edit self, event: Event) {
  @trial.apply(event)
  match event {
    :put(id, tile) => if @devices.has(id) { @devices[id].set_input(tile) } else { @restart(id) }
    :remove(id) => @devices.swap_remove(id)
    :link(_, _) | :unlink(_, _) | :round => {}
  }
}

// Lets a moment pass, and returns whether any tick reported a change.
fn Air.pass(edit self) -> Bool {
  @now += 1
  var has_changed = false
  for id in @devices.keys() {
    if (@now + id) % @paces[id] == 0 {
      if @devices[id].tick() { has_changed = true }
      packet = @devices[id].packet()
      for to in @trial.wall.neighbors(id) { @send(id, to, packet) }
    }

    @deliver()
  }

  has_changed
}

// Never loses three in a row, so a chance of 46% loses four in ten. Some of those arrive garbled.
fn Air.send(edit self, sender: Int, to: Int, packet: [u8]) {
  edit lost = @lost_in_a_row.get_or_insert((sender, to), 0)
  is_lost = lost < 2 and @rng.below(100) < 46
  lost = if is_lost { lost + 1 } else { 0 }

  var flight = Flight { to, packet, is_garbled: is_lost }
  if is_lost {
    if @rng.below(4) > 0 { return }
    flight.packet[@rng.below(packet.size)] ^= u8(1 + @rng.below(255))
  }

  for _ in 0..if @rng.below(5) == 0 { 2 } else { 1 } {
    @arrivals.get_or_insert(@now + @rng.below(max_delay + 1), []).push(flight)
  }
}

fn Air.deliver(edit self) {
  for flight in @arrivals.swap_remove(@now) else [] {
    edit device = @devices.get(flight.to) else continue
    if flight.is_garbled {
      expect device.hear(flight.packet) fails :damaged
    } else {
      device.hear(flight.packet)
    }
  }
}

// Runs until nothing has changed for longer than any packet can be on its way and then be held.
fn Air.expect_rest(edit self) {
  var quiet = 0
  while quiet < 2 * (max_delay + @patience * @slowest) {
    quiet = if @pass() { 0 } else { quiet + 1 }
    expect @now < 20_000
  }

  _ = @trial.wall.settle(1000)
  expect @devices.keys().sorted() == @trial.wall.ids()
  for id, device in @devices {
    expect device.neighbors() == @trial.wall.neighbors(id)
    expect readings(@trial, device) == @trial.readings(id)
  }
}

// Leaders, their ids, the border of those, and the region between two corners.
const wall_plan: Plan = [
  :starts,
  :ends,
  :everywhere,
  :leaders(2, 4, 0),
  :own_id,
  :copy_nearest(4, 3, 4),
  :border(5),
  :between(0, 1, 2, 30),
  :shade(5),
]

test "a wall comes to rest, though five devices restart and five go silent" {
  var trial = Trial.new(wall_plan)
  for id in 0..100 {
    trial.apply(:put(id, Tile { is_start: id == 0, is_end: id == 99, shade: 0 }))
    if id % 10 > 0 { trial.apply(:link(id, id - 1)) }
    if id >= 10 { trial.apply(:link(id, id - 10)) }
  }

  var air = Air.new(trial, u32(each(0..20)), slowest: 3, patience: 24)
  var unlucky = trial.wall.ids()
  air.rng.shuffle(edit unlucky)
  moments = List.filled_by(10, _ => air.rng.below(60))
  for now in 0..60 {
    for at, moment in moments {
      if moment != now { continue }
      if at < 5 { air.restart(unlucky[at]) } else { air.apply(:remove(unlucky[at])) }
    }

    _ = air.pass()
  }

  air.expect_rest()
  expect air.devices.size == 95
}

test "any recipe comes to rest on any shape, at any pace, after any history" (
  settings: Settings,
  seed: u32,
) {
  var rng = random.new(seed)
  plan = rng.choice(some_plans(settings, edit rng)) else panic("there are no plans")

  // That's just enough patience for two lost packets and a late one.
  slowest = 1 + rng.below(8)
  var air = Air.new(busy_trial(plan, edit rng), seed, slowest, 3 * slowest + max_delay + 1)
  for _ in 0..100 {
    air.apply(random_event(edit rng))
    if rng.below(4) == 0 and rng.choice(air.devices.keys()) is some(id) { air.restart(id) }
    _ = air.pass()
  }

  air.expect_rest()
}
