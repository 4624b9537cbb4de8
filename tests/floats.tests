// Values that hold floats, for which `==` doesn't say whether anything has changed.
import patterns { Network, Paint, Recipe }

const nan = 0.0 / 0.0

// Has a node for each input, numbered from 0, and each linked to the next.
fn strip(take recipe: Recipe<F64, F64>, look: Paint, inputs: [F64]) -> Network<F64, F64> {
  var lights = Network.new(recipe, look, blank: -1.0)
  for id, input in inputs {
    lights.add(id, input)
    if id > 0 { lights.link(id - 1, id) }
  }

  _ = lights.settle(99)
  lights
}

fn is_lit(input: F64) -> Bool { input > 0.0 }
fn own_level(input: F64) -> F64 { input }
fn ripple(hops: Int) -> F64 { F64(hops).sin() / F64(hops) }

test "a ripple settles, though its formula gives a NaN under the collar" {
  var recipe = Recipe<F64, F64>.new()
  collar = recipe.marked(is_lit)
  look = recipe.choose(collar, recipe.solid(1.0), recipe.shade(recipe.distance(collar, 9), ripple))
  lights = strip(recipe, look, [1.0, 1.0, 0.0, 0.0])
  expect lights.ids().map(id => lights.value(id)) == [1.0, 1.0, ripple(1), ripple(2)]
  expect lights.is_settled() and lights.progress().is_settled(look)
}

test "a node shows the new sign of a zero" {
  var recipe = Recipe<F64, F64>.new()
  look = recipe.painted(own_level)
  var lights = strip(recipe, look, [0.0])
  lights.set_input(0, -0.0)
  _ = lights.settle(99)
  expect 1.0 / lights.value(0) == -F64.infinity()
}

test "there's no border between two NaNs, or between two zeros" {
  var recipe = Recipe<F64, F64>.new()
  look = recipe.painted(own_level)
  edge = recipe.border(look)
  lights = strip(recipe, look, [nan, nan, nan, 0.0, -0.0, 0.0])
  expect lights.ids().filter(id => lights.is_in(edge, id)) == [2, 3]
}
