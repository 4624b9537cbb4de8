// Runs a plan on devices, to compare with a trial's network.
import patterns { Device, Dwell, Patience }
import ./plans { Tile, build }
import ./trials { Trial, blank }

pub type Tiled = Device<Tile, Int>

// Makes a device for one of a trial's nodes, from a recipe that's built again.
pub fn device_for(trial: Trial, id: Int, patience: Patience, dwell: Dwell = 1) -> Tiled {
  look = trial.fields[trial.look].as_paint()
  Device.new(build(trial.plan).recipe, look, blank, id, trial.world.tiles[id], patience, dwell)
}

// What a device has for each field, as `Trial.readings` gives it for a node.
pub fn readings(trial: Trial, device: Tiled) -> List<Int?> {
  List.filled_by(trial.fields.size, at => match trial.fields[at] {
    :region(region) => if device.is_in(region) { 1 } else { none }
    :number(number) => device.number(number)
    :paint(_) => if at == trial.look and device.value() != blank { device.value() } else { none }
  })
}
