// The coat that the tests of devices and dwells use. It has stripes by depth from the collar.
import bytes { Anywhere, Bytes }
import patterns { Device, Dwell, Hops, Network, Number, Paint, Patience, Recipe, Region, Same }
import ./lines { in_a_line }

pub type Color = dark | red | gold

Color is Bytes

// Its input is whether it's the collar.
pub type Light = Device<Bool, Color>

pub data Coat { recipe: Recipe<Bool, Color>, collar: Region, depth: Number, look: Paint }

fn is_collar(input: Bool) -> Bool { input }

pub fn Coat.new(cap: Hops = 20) -> Coat {
  var recipe = Recipe<Bool, Color>.new()
  collar = recipe.marked(is_collar)
  depth = recipe.distance(collar, cap)
  look = recipe.stripes(depth, width: 2, values: [:red, :gold])
  Coat { recipe, collar, depth, look }
}

// Nodes 10 to 15 in a line, of which 10 is the collar.
pub fn Coat.network(self, dwell: Dwell) -> Network<Bool, Color> {
  inputs = List.filled_by(6, at => at == 0)
  in_a_line(Network.new(@recipe, @look, :dark, dwell), inputs, first_id: 10)
}

pub fn colors(lights: Network<Bool, Color>) -> Text {
  lights.ids().map(id => lights.value(id).name).join(" ")
}

pub fn run(edit lights: Network<Bool, Color>, rounds: Int) {
  for _ in 0..rounds { lights.step() }
}

pub fn Coat.light(
  self,
  id: Int,
  is_collar: Bool = false,
  patience: Patience = 1,
  dwell: Dwell = 1,
) -> Light {
  Light.new(@recipe, @look, :dark, id, is_collar, patience, dwell)
}

// Devices 10 to 15, of which 10 is the collar.
pub fn Coat.line(self, dwell: Dwell = 1) -> List<Light> {
  List.filled_by(6, at => @light(10 + at, at == 0, dwell: dwell))
}

pub fn device_colors(line: [Light]) -> Text { line.map(light => light.value().name).join(" ") }

pub fn packet_after(ticks: Int, take light: Light) -> List<u8> {
  for _ in 0..ticks { _ = light.tick() }
  light.packet()
}

pub fn depths_in_next(ticks: Size, edit light: Light, coat: Coat) -> List<Int?> {
  List.filled_by(ticks, _ => {
    _ = light.tick()
    light.number(coat.depth)
  })
}

// Each device in a line hears those beside it, and then all tick. The one at `cut` and the one
// before it don't hear each other. Returns whether any tick reported a change.
pub fn step<Input: Owned, Value: Owned + Copy + Same + Bytes<Anywhere>>(
  edit line: [Device<Input, Value>],
  cut: Int? = none,
) -> Bool {
  for at in 1..line.size {
    if at == cut { continue }
    line[at].hear(line[at - 1].packet())
    line[at - 1].hear(line[at].packet())
  }

  var has_changed = false
  for edit device in line {
    if device.tick() { has_changed = true }
  }

  has_changed
}
