// Times waits for one field, and exits with 1 if any is too slow.
import patterns { Field, Network, Recipe }

// A light's input is its id.
type Lights = Network<Int, Int>

fn is_node(input: Int, id: Int) -> Bool { input == id }

// Rows of lights, each linked to those beside, above and below it.
fn wall(take lights: Lights, width: Int, height: Int) -> Lights {
  var filled = lights
  for id in 0..width * height {
    filled.add(id, id)
    if id % width > 0 { filled.link(id - 1, id) }
    if id >= width { filled.link(id - width, id) }
  }

  filled
}

fn is_long_strip_quick() -> Bool {
  var recipe = Recipe<Int, Int>.new()
  depth = recipe.distance(recipe.marked(is_node(_, 0)), cap: 50_001)
  look = recipe.stripes(depth, width: 3, values: [1, 2])
  var strip = wall(Network.new(recipe, look, blank: 0), 50_000, 1)

  start = Clock.monotonic()
  var rounds = 0
  while Clock.monotonic() - start < 2s and not strip.is_field_settled(depth) {
    strip.step()
    rounds += 1
  }

  time = Clock.monotonic() - start
  Console.print("a strip of 50,000: {rounds} rounds in {time}")
  rounds == 50_000 and time < 2s
}

// Whether asking before each round takes about as long as the rounds do. The margin is for a busy
// machine.
fn keeps_pace<Kind>(what: Str, take lights: Lights, field: Field<Kind>) -> Bool {
  var growing = lights, asking = 0s, stepping = 0s, is_quick = true
  while is_quick and not growing.is_settled() {
    start = Clock.monotonic()
    _ = growing.is_field_settled(field)
    asked = Clock.monotonic()
    growing.step()
    asking += asked - start
    stepping += Clock.monotonic() - asked
    is_quick = asking < stepping * 4 + 1s
  }

  Console.print("  {what}: {asking} to ask, {stepping} to step")
  is_quick
}

// Each piece that can carry a change far is built on a wave that crosses the whole wall.
fn does_every_field_keep_pace(width: Int, height: Int) -> Bool {
  cap = width + height
  var recipe = Recipe<Int, Int>.new()
  corner = recipe.marked(is_node(_, 0))
  depth = recipe.distance(corner, cap)
  owner = recipe.copy_nearest(recipe.own_id(), corner, cap)
  route = recipe.between(recipe.marked(is_node(_, width - 1)), corner, slack: 2, cap)
  leaders = recipe.leaders(recipe.present(depth), spacing: 3)
  look = recipe.stripes(depth, width: 3, values: [1, 2])
  lights = wall(Network.new(recipe, look, blank: 0, dwell: 5), width, height)

  Console.print("{width} by {height}")
  [
    keeps_pace("marked", lights, corner),
    keeps_pace("distance", lights, depth),
    keeps_pace("copy_nearest", lights, owner),
    keeps_pace("between", lights, route),
    keeps_pace("leaders", lights, leaders),
    keeps_pace("the look", lights, look),
  ].all(is_quick => is_quick)
}

fn main() -> u8 {
  verdicts = [
    is_long_strip_quick(),
    does_every_field_keep_pace(20_000, 1),
    does_every_field_keep_pace(200, 200),
  ]

  if verdicts.has(false) { 1 } else { 0 }
}
