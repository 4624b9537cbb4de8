// Times a square wall as it grows a pattern and heals. Its argument is the length of a side.
import patterns { Network, Recipe }

fn is_node(input: Int, id: Int) -> Bool { input == id }

fn timed<E>(what: Str, work: fn() -> Text fails E) fails E {
  start = Clock.monotonic()
  outcome = work()
  Console.print("{what}: {outcome} in {Clock.monotonic() - start}")
}

fn main() {
  side = Env.args().first()?.to_int() else 100
  var recipe = Recipe<Int, Int>.new()
  corner = recipe.marked(is_node(_, 0))
  route = recipe.between(corner, recipe.marked(is_node(_, side - 1)), slack: 6, cap: 2 * side)
  leaders = recipe.leaders(recipe.everywhere(), spacing: 8)
  cells = recipe.stripes(recipe.copy_nearest(recipe.own_id(), leaders, cap: 8), 1, [1, 2, 3])
  rings = recipe.stripes(recipe.distance(corner, cap: 2 * side), 4, [4, 5])
  look = recipe.choose(route, rings, cells)

  var wall = Network.new(recipe, look, blank: 0)
  for id in 0..side * side {
    wall.add(id, id)
    if id % side > 0 { wall.link(id, id - 1) }
    if id >= side { wall.link(id, id - side) }
  }

  max_rounds = 100 * side + 100
  timed("grow", () => "{wall.settle(max_rounds)} rounds")
  wall.remove(side * side / 2 + side / 2)
  timed("report", () => "{wall.progress().settling(look).size} nodes")
  timed("lose a tile", () => "{wall.settle(max_rounds)} rounds")
  wall.remove(0)
  timed("lose the source", () => "{wall.settle(max_rounds)} rounds")
}
