// A field belongs to the recipes that were built by the same calls, and any other refuses it.
import patterns { Network, Number, Paint, Recipe, Region }
import ./helpers/lines { in_a_line, settled }
import ./helpers/refusals { is_refused }
import ./helpers/values { own_value }

// Each light's input is its id.
type Design = Recipe<Int, Int>

fn is_collar(id: Int) -> Bool { id == 10 }
fn is_hem(id: Int) -> Bool { id == 15 }

data Fade { recipe: Design, sources: Region, depth: Number, look: Paint }

fn fade(take is_source: fn(Int) -> Bool, cap: Int) -> Fade {
  var recipe = Design.new()
  sources = recipe.marked(is_source)
  depth = recipe.distance(sources, cap)
  look = recipe.shade(depth, own_value)
  Fade { recipe, sources, depth, look }
}

fn settled_coat(take recipe: Design, look: Paint) -> Network<Int, Int> {
  empty = Network.new(recipe, look, blank: -1)
  settled(in_a_line(empty, [10, 11, 12, 13, 14, 15], first_id: 10), max_rounds: 99)
}

test "a recipe of other pieces refuses the day's fields" {
  day = fade(is_collar, 20)
  var night = Design.new()
  _ = night.everywhere()
  look = night.shade(night.own_id(), own_value)
  coat = settled_coat(night, look)
  expect is_refused(() => _ = coat.number(day.depth, 10))
  expect is_refused(() => _ = coat.is_in(day.sources, 10))
  expect is_refused(() => _ = coat.progress().settling(day.depth))
}

test "a recipe with another function refuses the day's fields" {
  (day, night) = (fade(is_collar, 20), fade(is_hem, 20))
  coat = settled_coat(night.recipe, night.look)
  expect is_refused(() => _ = coat.number(day.depth, 10))
}

test "a recipe with another cap shares only the fields before it" {
  (day, night) = (fade(is_collar, 20), fade(is_collar, 3))
  coat = settled_coat(night.recipe, night.look)
  expect is_refused(() => _ = coat.number(day.depth, 10))
  expect coat.is_in(day.sources, 10)
}

test "a recipe that's built again shares its fields, whatever is added later" {
  day = fade(is_collar, 20)
  var night = fade(is_collar, 20)
  _ = night.recipe.own_id()
  coat = settled_coat(night.recipe, night.look)
  expect coat.ids().map(id => coat.number(day.depth, id)) == [0, 1, 2, 3, 4, 5]
}

test "a piece refuses a field from another recipe, and so does a new network" {
  day = fade(is_collar, 20)
  expect is_refused(() => {
    var night = Design.new()
    _ = night.solid(7)
    _ = night.distance(day.sources, cap: 20)
  })

  var night = Design.new()
  _ = night.solid(7)
  _ = night.distance(night.marked(is_hem), cap: 20)
  expect is_refused(() => _ = Network.new(night, day.look, blank: -1))
}
