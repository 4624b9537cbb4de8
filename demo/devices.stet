// Six lights on a coat each run by themselves, on a radio that loses every third packet. Then two
// of them drift out of each other's range.
import bytes { Bytes }
import patterns { Device, Recipe }

data Light { is_collar: Bool }
type Color = dark | red | gold

Color is Bytes

fn is_collar(light: Light) -> Bool { light.is_collar }

// A radio may bring any bytes at all. Refused ones change nothing, so they're as good as lost.
fn receive(edit light: Device<Light, Color>, packet: [u8]) {
  claim never panics
  claim terminates

  light.hear(packet) catch _ {}
}

// The light at `gap` and the one before it can't hear each other.
fn run(edit coat: [Device<Light, Color>], gap: Int?) {
  for moment in 0..60 {
    for id in 0..coat.size {
      _ = coat[id].tick()
      packet = coat[id].packet()
      for other in [id - 1, id + 1] {
        is_in_range = 0 <= other < coat.size and max(id, other) != gap
        if is_in_range and (moment + id) % 3 != 0 { receive(edit coat[other], packet) }
      }
    }
  }

  Console.print(coat.map(light => light.value().name).join(" "))
}

fn main() {
  var recipe = Recipe<Light, Color>.new()
  depth = recipe.distance(recipe.marked(is_collar), cap: 20)
  look = recipe.stripes(depth, width: 2, values: [:red, :gold])

  var coat = List.filled_by(6, id => {
    Device.new(recipe, look, blank: :dark, id, Light { is_collar: id == 0 }, patience: 3)
  })

  run(edit coat, gap: none)
  run(edit coat, gap: 3)
}
