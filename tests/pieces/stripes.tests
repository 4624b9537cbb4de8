// The `stripes` piece. The dwell that hides passing stripes is in tests/dwells/choosing.tests.
import ../helpers/letters { Letters, is_letter, picture, settled_line }

fn offset_from_m(letter: Char) -> Int { Int(letter) - Int('m') }

test "stripes repeat along a distance, and are blank beyond it" {
  var recipe = Letters.new()
  depth = recipe.distance(recipe.marked(is_letter(_, 'S')), 7)
  look = recipe.stripes(depth, 2, ['r', 'g', 'b'])
  var lights = settled_line(recipe, look, "S.........")
  expect picture(lights) == "rrggbbrr.."

  lights.remove(3)
  lights.link(2, 4)
  _ = lights.settle(99)
  expect picture(lights) == "rrggbbrr."
}

test "stripes keep their width through negative numbers" {
  var recipe = Letters.new()
  look = recipe.stripes(recipe.measured(offset_from_m), 2, ['r', 'g', 'b'])
  expect picture(settled_line(recipe, look, "ijklmnop")) == "ggbbrrgg"
}
