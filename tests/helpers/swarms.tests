// Runs a plan on devices, to compare with a trial's network.
import patterns { Device, Dwell, Patience }
import random
import ./plans { Tile, build }
import ./trials { Event, Trial, blank }

pub type Tiled = Device<Tile, Int>

// Makes a device for one of a trial's nodes, from a recipe that's built again.
pub fn device_for(trial: Trial, id: Int, patience: Patience, dwell: Dwell = 1) -> Tiled {
  look = trial.fields[trial.look].as_paint()
  Device.new(build(trial.plan).recipe, look, blank, id, trial.world.tiles[id], patience, dwell)
}

// What a device has for each field, as `Trial.readings` gives it for a node.
pub fn readings(trial: Trial, device: Tiled) -> List<Int?> {
  List.filled_by(trial.fields.size, at => match trial.fields[at] {
    :region(region) => if device.is_in(region) { 1 } else { none }
    :number(number) => device.number(number)
    :paint(_) => if at == trial.look and device.value() != blank { device.value() } else { none }
  })
}

// A device with a patience of 1 for each of a trial's nodes. They all hear, and then all tick.
pub data Swarm { dwell: Dwell = 1, devices: Map<Int, Tiled> = Map() }

// Does to the devices what an event has just done to the trial. Returns whether any tick reported a
// change.
pub fn Swarm.follow(edit self, trial: Trial, event: Event, edit rng: random.Rng) -> Bool {
  match event {
    :put(id, tile) => if @devices.has(id) {
      @devices[id].set_input(tile)
    } else {
      @devices[id] = device_for(trial, id, patience: 1, @dwell)
    }
    :remove(id) => @devices.swap_remove(id)
    :link(_, _) | :unlink(_, _) => {}
    :round => return @step(trial, edit rng)
  }

  false
}

fn Swarm.step(edit self, trial: Trial, edit rng: random.Rng) -> Bool {
  packets = Map.of_pairs(@devices.map((id, device) => (id, device.packet())))
  var has_changed = false
  for id, edit device in @devices {
    var senders = trial.wall.neighbors(id)
    rng.shuffle(edit senders)
    for sender in senders { device.hear(packets[sender]) }
    expect device.neighbors() == trial.wall.neighbors(id)
    if device.tick() { has_changed = true }
  }

  has_changed
}
