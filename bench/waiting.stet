// Times a wait for one field, and exits with 1 if it's too slow.
import patterns { Network, Recipe }

fn is_first(id: Int) -> Bool { id == 0 }

fn main() -> u8 {
  var recipe = Recipe<Int, Int>.new()
  depth = recipe.distance(recipe.marked(is_first), cap: 50_001)
  look = recipe.stripes(depth, width: 3, values: [1, 2])
  var strip = Network.new(recipe, look, blank: 0)
  for id in 0..50_000 {
    strip.add(id, id)
    if id > 0 { strip.link(id - 1, id) }
  }

  start = Clock.monotonic()
  var rounds = 0
  while Clock.monotonic() - start < 2s and not strip.progress().is_settled(depth) {
    strip.step()
    rounds += 1
  }

  time = Clock.monotonic() - start
  Console.print("a strip of 50,000: {rounds} rounds in {time}")
  if rounds == 50_000 and time < 2s { 0 } else { 1 }
}
