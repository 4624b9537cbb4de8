// A wall of tiles grows spots around evenly spaced leaders, and a striped ribbon between two pins.
// Then it's torn, and heals.
import patterns { Network, NodeId, Paint, Progress, Recipe, Region }

const width = 64
const height = 17

// All that a tile knows about itself. It doesn't know where it is.
type Tile = plain | first_pin | second_pin

type Wall = Network<Tile, Char>

fn is_kind(tile: Tile, kind: Tile) -> Bool { tile == kind }

data Design { pins: Region, route: Region, leaders: Region, look: Paint }

fn design(edit recipe: Recipe<Tile, Char>) -> Design {
  first = recipe.marked(is_kind(_, :first_pin))
  second = recipe.marked(is_kind(_, :second_pin))
  route = recipe.between(first, second, slack: 2, cap: 100)
  ribbon = recipe.only_in(recipe.stripes(recipe.distance(first, cap: 100), 3, ['#', '=']), route)

  // Spots keep clear of the ribbon, so they move when it does.
  leaders = recipe.leaders(recipe.outside(recipe.near(route, 2)), spacing: 6)
  spots = recipe.stripes(recipe.distance(leaders, cap: 1), 1, ['@', 'o'])

  pins = recipe.overlay(first, second)
  look = recipe.choose(pins, recipe.solid('P'), recipe.overlay(ribbon, spots))
  Design { pins, route, leaders, look }
}

fn id_at(x: Int, y: Int) -> NodeId { y * width + x }

// Each tile is linked to those beside, above and below it.
fn add_tile(edit wall: Wall, x: Int, y: Int) {
  wall.add(id_at(x, y), :plain)
  for (other_x, other_y) in [(x - 1, y), (x + 1, y), (x, y - 1), (x, y + 1)] {
    other = id_at(other_x, other_y)
    if 0 <= other_x < width and wall.has(other) { wall.link(id_at(x, y), other) }
  }
}

fn show(title: Str, wall: Wall) {
  Console.print(title)
  for y in 0..height {
    var row = ""
    for id in id_at(0, y)..id_at(width, y) {
      row.push_char(if wall.has(id) { wall.value(id) } else { ' ' })
    }

    Console.print(row)
  }

  Console.print("")
}

fn describe(progress: Progress, region: Region) -> Text {
  if progress.is_settled(region) { return "settled" }
  "settling, with news at {progress.changing(region).size.with_noun("tile", "tiles")}"
}

fn main() {
  var recipe = Recipe<Tile, Char>.new()
  Design { pins, route, leaders, look } = design(edit recipe)
  var wall = Wall.new(recipe, look, blank: '.')
  for y in 0..height {
    for x in 0..width { add_tile(edit wall, x, y) }
  }

  wall.set_input(id_at(3, 8), :first_pin)
  wall.set_input(id_at(60, 8), :second_pin)
  show("Grown in {wall.settle(max_rounds: 1000)} rounds:", wall)

  for y in 0..=9 {
    for x in 30..34 { wall.remove(id_at(x, y)) }
  }

  for _ in 0..40 { wall.step() }
  show("Torn, and 40 rounds later:", wall)
  progress = wall.progress()
  Console.print("Pins: {describe(progress, pins)}")
  Console.print("Route: {describe(progress, route)}")
  Console.print("Leaders: {describe(progress, leaders)}\n")

  show("Healed in {wall.settle(max_rounds: 1000)} more rounds:", wall)

  for y in 0..=9 {
    for x in 30..34 { add_tile(edit wall, x, y) }
  }

  show("Patched with new tiles, and as it was in {wall.settle(max_rounds: 1000)} rounds:", wall)
}
